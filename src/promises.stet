// What players rely on, proved for every contest. None of this runs. The numbers come from the
// brief, and not from the constants that the code uses.
part of contest

// A player has one broadcast for each round so far, and each is the history at exactly their delay.
pub proof fn broadcasts_match_history(contest: Contest, seat: Int) {
  require 0 <= seat < contest.seat_count()

  spec broadcasts = contest.sight(seat).broadcasts
  spec delay = contest.dealt.delays[seat]
  claim 0 <= delay <= 3 and broadcasts.size == min(contest.turn + 1, 8)
  claim every round in 0..broadcasts.size {
    broadcasts[round] == contest.dealt.history[3 + round - delay]
  }
}

// Everyone sees one garment from each player for each closed round, out of that player's broadcast.
pub proof fn shows_are_honest(contest: Contest, seat: Int, rival: Int) {
  require 0 <= seat < contest.seat_count() and 0 <= rival < contest.seat_count()

  spec shown = contest.sight(seat).aliens[rival].shown
  claim shown.size == min(contest.turn, 8)
  claim every round in 0..shown.size { contest.sight(rival).broadcasts[round].has(shown[round]) }
  claim every round, garment in shown {
    garment.kind == contest.picks[rival][round].kind
      and garment.index
        == worn(contest.dealt.history[3 + round - contest.dealt.delays[rival]], garment.kind)
  }
}

spec fn worn(outfit: Outfit, kind: Kind) -> Int {
  match kind {
    :hat => outfit.hat
    :coat => outfit.coat
    :shoes => outfit.shoes
  }
}

// A game is scored on the delays that it was played with, and on what each player really did.
pub proof fn outcome_is_true(contest: Contest, seat: Int) {
  require 0 <= seat < contest.seat_count() and contest.turn == 9
  claim contest.outcome() is some(end)
    and end.history == contest.dealt.history
    and end.endings.size == contest.seat_count()
    and end.endings[seat].delay == contest.dealt.delays[seat]
    and end.endings[seat].guesses == contest.guesses[seat]
    and end.endings[seat].calls == (contest.calls.get(seat) else [])
    and end.endings[seat].scoops == range_list(0, 8).count(round => is_scoop(contest, seat, round))
}

spec fn is_scoop(contest: Contest, seat: Int, round: Int) -> Bool {
  if not (0 <= seat < contest.picks.size and 0 < round < 8) { return false }
  (kind, step) = (contest.picks[seat][round].kind, 3 + round - contest.dealt.delays[seat])
  worn(contest.dealt.history[step], kind) != worn(contest.dealt.history[step - 1], kind)
}

// A player who hasn't moved is given just their own time, and everyone sees whether they're away.
pub proof fn each_is_given_their_time(contest: Contest, seat: Int, viewer: Int) {
  require 0 <= seat < contest.seat_count() and 0 <= viewer < contest.seat_count()
  claim contest.sight(viewer).aliens[seat].is_away == counts_as_away(contest, seat)
  claim if not has_moved_in(contest, seat, contest.turn) {
    contest.sight(seat).due == contest.turn_began + time_allowed(contest, seat)
  }
}

// However much a player has missed, nobody can rush a turn past them. If they chose in either of
// the last two rounds, they have as long as anyone.
pub proof fn nobody_is_rushed(contest: Contest, seat: Int, rival: Int, now: Moment) {
  require 0 <= seat < contest.seat_count() and not has_moved_in(contest, seat, contest.turn)
  require is_valid(contest, rival, :go_on(contest.turn), now)

  spec full_time = if contest.pace is :live { 2m } else { 24h }
  spec recent = contest.picks[seat][max(contest.turn - 2, 0)..min(contest.turn, 8)]
  claim now >= contest.turn_began + if contest.pace is :live { 30s } else { 6h }
  claim if recent.size < 2 or recent.any(pick => pick.is_chosen) {
    now >= contest.turn_began + full_time
  }
}

// Whatever the others do later in a turn, none of them may go on without a player before the time
// that the player was given.
pub proof fn nobody_is_left_early(
  contest: Contest,
  seat: Int,
  later: Contest,
  rival: Int,
  now: Moment,
) {
  require 0 <= seat < contest.seat_count() and 0 <= rival < contest.seat_count()
  require later.seat_count() == contest.seat_count() and later.pace == contest.pace
  require later.turn == contest.turn and later.turn_began == contest.turn_began
  require identical(later.picks[seat], contest.picks[seat])
  require not has_moved_in(contest, seat, contest.turn)
  claim if is_valid(later, rival, :go_on(later.turn), now) { now >= contest.sight(seat).due }
}

// A player who has moved is given just the time from which they may go on.
pub proof fn nobody_waits_too_long(contest: Contest, seat: Int, now: Moment) {
  require 0 <= seat < contest.seat_count() and contest.turn <= 8
  require has_moved_in(contest, seat, contest.turn)
  claim is_valid(contest, seat, :go_on(contest.turn), now) == (now >= contest.sight(seat).due)
}

// Two contests look the same from a seat if they agree on what it may know. So a Sight gives away
// nothing else about the delays, the history, or the others' broadcasts, sealed picks, guesses and
// calls.
pub proof fn sight_keeps_secrets(a: Contest, b: Contest, seat: Int) {
  require 0 <= seat < a.seat_count() and a.seat_count() == b.seat_count()
  require a.turn == b.turn and a.turn_began == b.turn_began and a.pace == b.pace
  require identical(a.picks[seat], b.picks[seat]) and identical(a.guesses[seat], b.guesses[seat])
  require identical(a.calls.get(seat), b.calls.get(seat))
  require every round in 0..min(a.turn + 1, 8) {
    a.broadcast(seat, round) == b.broadcast(seat, round)
  }

  require every other in 0..a.seat_count() { acted_alike(a, b, other) }
  claim a.sight(seat) == b.sight(seat)
}

// This seat showed the same garments in both, and moved in the same turns.
spec fn acted_alike(a: Contest, b: Contest, seat: Int) -> Bool {
  (every round in 0..min(a.turn, 8) { a.shown(seat, round) == b.shown(seat, round) })
    and (every round in 0..8 {
      a.picks[seat][round].is_chosen == b.picks[seat][round].is_chosen
    })
    and (a.guesses[seat] is none) == (b.guesses[seat] is none)
}

// Whether a move is refused, and in what words, depends only on what its player can already see. So
// nobody learns a secret by trying moves that fail.
pub proof fn refusals_keep_secrets(a: Contest, b: Contest, seat: Int, move: Move, now: Moment) {
  require 0 <= seat < a.seat_count() and seat < b.seat_count()
  require a.sight(seat) == b.sight(seat)
  claim refusal_of(a, seat, move, now) == refusal_of(b, seat, move, now)
}

pub fn refusal_of(take contest: Contest, seat: Int, move: Move, now: Moment) -> Refusal? {
  contest.make_move(seat, move, now) catch refusal { return refusal }
  none
}

// A call, whether it's made or refused, changes nothing that a rival sees. Its own player sees the
// call as they sent it, and nothing else that's new, so not whether it's right.
pub proof fn calls_are_sealed(
  contest: Contest,
  seat: Int,
  viewer: Int,
  round: Round,
  about: Int,
  bet: Delay,
  now: Moment,
) {
  require 0 <= seat < contest.seat_count() and 0 <= viewer < contest.seat_count()

  spec before = contest.sight(viewer)
  spec after = after_trying(contest, seat, :call(round, about, bet), now).sight(viewer)
  claim after == Sight { ..before, my_calls: after.my_calls }
  claim after.my_calls.size == before.my_calls.size
  claim every called, call in after.my_calls {
    call
      == if viewer == seat
          and called == about
          and is_valid(contest, seat, :call(round, about, bet), now) {
            some(Call { round, bet })
          } else {
            before.my_calls[called]
          }
  }
}

fn after_trying(take contest: Contest, seat: Int, move: Move, now: Moment) -> Contest {
  _ = contest.make_move(seat, move, now) catch _ {}
  contest
}

// A robot never loses points by calling, whatever its rivals show.
pub proof fn robots_call_rightly(contest: Contest, seat: Int, about: Int) {
  require 0 <= seat < contest.seat_count() and 0 <= about < contest.seat_count()
  require contest.has_late_player()

  spec seen = contest.sight(seat)
  claim if seen.my_calls.get(about) is some(none) and robots.calls(seen)[about] is some(call) {
    call.bet == contest.dealt.delays[about]
  }

  robots.calls_agree_with(seen, contest.dealt.delays, about)
}

// The logbook never crosses out a garment when a rival's row is slid to where it truly belongs.
pub proof fn truth_never_clashes(contest: Contest, seat: Int, rival: Int, round: Int) {
  require 0 <= seat < contest.seat_count() and 0 <= rival < contest.seat_count()
  require 0 <= round < min(contest.turn, 8)

  spec seen = contest.sight(seat)
  spec lead = contest.dealt.delays[seat] - contest.dealt.delays[rival]
  claim sleuthing.verdict(seen.broadcasts, round + lead, seen.aliens[rival].shown[round])
    != :clashes
}
