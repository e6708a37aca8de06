import ../share/fashion { Rail, sample_wardrobe }
import ./deal { deal_of }
import ./dice { is_even, seeded }

// Each outfit is written as `deal_of` reads it.
const sample_history = [111, 211, 221, 222, 322, 323, 333, 433, 443, 444, 544]

fn digits(outfit: Outfit) -> Int { outfit.hat * 100 + outfit.coat * 10 + outfit.shoes + 111 }

// The three seats run two, zero and three steps late.
pub fn sample_contest(
  take is_robot: List<Bool> = [false, false, false],
  seed: Int = 1,
  has_calls: Bool = true,
) -> Contest {
  var dice = seeded(seed)
  Contest(deal_of(sample_history, [2, 0, 3]), is_robot, :live, has_calls, Moment.epoch(), edit dice)
}

pub fn redealt(take contest: Contest) -> Contest {
  contest.dealt.delays[0] = 1
  contest
}

// Edits that no move makes.
pub type Tampering =
  | guess_for(seat: Int)
  | skip_turns(Int)
  | begin_at(Duration)
  | slow_down
  | drop_delays
  | set_call(seat: Int, about: Int, call: Call?)
  | drop_calls

pub fn tampered(take contest: Contest, tampering: Tampering) -> Contest {
  match tampering {
    :guess_for(seat) => contest.guesses[seat] = some([0, 0, 0])
    :skip_turns(count) => contest.turn += count
    :begin_at(time) => contest.turn_began = Moment.epoch() + time
    :slow_down => contest.pace = :slow
    :drop_delays => contest.dealt.delays = [0, 0, 0]
    :set_call(seat, about, call) => contest.calls[seat][about] = call
    :drop_calls => contest.calls = []
  }

  contest
}

pub fn moved(take contest: Contest, seat: Int, move: Move, at: Duration = 0s) -> Contest {
  contest.make_move(seat, move, Moment.epoch() + at)
  contest
}

// The first seat always shows its hat, the second its coat and the third its shoes.
pub fn after_rounds(count: Int, take contest: Contest) -> Contest {
  for round in 0..count {
    for seat, kind in Kind.all {
      if not contest.is_robot[seat] { contest = moved(contest, seat, :show(round, kind)) }
    }
  }

  contest
}

test "each seat receives the history at its own delay" {
  contest = after_rounds(8, sample_contest())
  expect contest.sight(0).broadcasts.map(digits) == [211, 221, 222, 322, 323, 333, 433, 443]
  expect contest.sight(1).broadcasts.map(digits) == [222, 322, 323, 333, 433, 443, 444, 544]
  expect contest.sight(2).broadcasts.map(digits) == [111, 211, 221, 222, 322, 323, 333, 433]
  expect after_rounds(2, sample_contest()).sight(0).broadcasts.map(digits) == [211, 221, 222]
}

test "a choice can be changed, and is hidden until everyone has chosen" {
  var contest = moved(sample_contest(), 0, :show(0, :hat))
  contest = moved(contest, 0, :show(0, :shoes))
  contest = moved(contest, 1, :show(0, :shoes))
  expect contest.sight(0).my_pick == :shoes and contest.sight(2).my_pick is none
  expect contest.sight(2).aliens.map(it => it.has_moved) == [true, true, false]
  expect contest.sight(2).aliens.all(it => it.shown.is_empty())

  contest = moved(contest, 2, :show(0, :hat))
  expect contest.sight(2).aliens.map(it => (it.shown[0].kind, it.shown[0].index))
    == [(Kind.shoes, 0), (Kind.shoes, 1), (Kind.hat, 0)]
}

test "a garment can only be shown in the round that's open" {
  expect moved(
    after_rounds(2, sample_contest()),
    0,
    :show(each(-1, 1, 3, 99), :hat),
  ) fails Refusal.round_not_open
  expect moved(
    after_rounds(8, sample_contest()),
    0,
    :show(each(7, 8), :hat),
  ) fails Refusal.round_not_open
}

test "nobody waits for a robot" {
  expect moved(sample_contest([false, true, true]), 0, :show(0, :hat)).sight(0).turn == 1
}

test "guesses come after eight rounds, with one for each seat" {
  expect moved(after_rounds(each(0, 7), sample_contest()), 0, :guess([
    0, 0, 0,
  ])) fails Refusal.too_soon_to_guess
  ready = after_rounds(8, sample_contest())
  expect moved(ready, 0, :guess(List.filled(each(0, 2, 4), 0))) fails Refusal.wrong_guess_count
}

test "the last guess ends the game, and then nothing changes" {
  var contest = moved(after_rounds(8, sample_contest()), 0, :guess([1, 1, 1]))
  contest = moved(contest, 0, :guess([2, 0, 3]))
  contest = moved(contest, 1, :guess([0, 0, 0]))
  expect contest.outcome() is none and contest.sight(2).my_guesses is none

  contest = moved(contest, 2, :guess([3, 2, 1]))
  expect contest.outcome()?.endings == [
    Ending { delay: 2, guesses: some([2, 0, 3]), scoops: 2, calls: [none, none, none] },
    Ending { delay: 0, guesses: some([0, 0, 0]), scoops: 2, calls: [none, none, none] },
    Ending { delay: 3, guesses: some([3, 2, 1]), scoops: 2, calls: [none, none, none] },
  ]
  expect moved(contest, 1, :guess([2, 0, 3])) fails Refusal.is_over
}

test "only a garment that has just come in is a scoop" {
  kind = each(Kind.hat, Kind.coat, Kind.shoes)
  contest = moved(sample_contest([false, true, true]), 0, :show(0, kind))
  expect contest.sight(0).scoop_count() == 0
  expect (moved(contest, 0, :show(1, kind)).sight(0).scoop_count() == 1) == (kind is :coat)
}

test "a robot guesses from its own sight, once the rounds are over" {
  contest = after_rounds(8, sample_contest([false, true, false]))
  expect contest.guesses[1] == robots.guesses(contest.sight(1))
  expect contest.sight(0).aliens.map(it => it.has_moved) == [false, true, false]
}

test "a player who has moved may go on without the rest, once their time is up" {
  waiting = moved(sample_contest(), 0, :show(0, :hat), at: 1m)
  expect moved(waiting, 0, :go_on(0), at: 119s) fails Refusal.still_has_time
  expect moved(waiting, 1, :go_on(0), at: 2m) fails Refusal.move_first

  next = moved(waiting, 0, :go_on(0), at: 2m)
  expect next.sight(0).due == Moment.epoch() + 4m
  expect next.sight(2).broadcasts[0].has(next.sight(0).aliens[2].shown[0])
  expect moved(next, 0, :go_on(0), at: 1h) fails Refusal.already_gone_on
}

test "going on from a turn that isn't open is refused in the same way at every delay" {
  contest = after_rounds(2, sample_contest())
  expect moved(contest, each(0..3), :go_on(each(-1, 1, 3, 99))) fails Refusal.already_gone_on
}

test "a late move counts if nobody has gone on" {
  expect moved(sample_contest(), 0, :show(0, :hat), at: 9000h).sight(0).my_pick == :hat
}

// The first seat chooses, and can go on after just this long, and not a moment sooner.
fn gone_on_after(time: Duration, take contest: Contest) -> Contest {
  (round, began) = (contest.turn, contest.turn_began - Moment.epoch())
  waiting = moved(contest, 0, :show(round, :hat), at: began)
  expect moved(waiting, 0, :go_on(round), at: began + time - 1ms) fails Refusal.still_has_time
  moved(waiting, 0, :go_on(round), at: began + time)
}

test "a player who has missed two rounds has a quarter of the time, but all of it to guess" {
  (pace, full, short, to_guess) = each((Pace.live, 2m, 30s, 6m), (Pace.slow, 24h, 6h, 72h))
  var contest = Contest { ..sample_contest([false, false, true]), pace }
  for round in 0..8 {
    expect contest.sight(0).aliens.map(it => it.is_away) == [false, round >= 2, false]
    contest = gone_on_after(if round < 2 { full } else { short }, contest)
  }

  began = contest.turn_began - Moment.epoch()
  contest = moved(contest, 0, :guess([2, 0, 3]), at: began)
  expect moved(contest, 0, :go_on(8), at: began + to_guess - 1ms) fails Refusal.still_has_time
  expect moved(contest, 0, :go_on(8), at: began + to_guess).turn == game_over
}

test "choosing a garment ends being away, until two more rounds are missed" {
  var contest = gone_on_after(2m, gone_on_after(2m, sample_contest([false, false, true])))
  contest = moved(contest, 1, :show(2, :hat), at: 4m + 10s)
  expect not contest.sight(0).aliens[1].is_away
  contest = moved(contest, 0, :show(2, :hat), at: 4m + 10s)
  for time in [2m, 2m, 30s] { contest = gone_on_after(time, contest) }
  expect contest.turn == 6
}

test "a player who is away doesn't shorten anyone else's time" {
  var contest = sample_contest()
  for round in 0..2 {
    contest = gone_on_after(2m, moved(contest, 2, :show(round, :hat)))
  }

  contest = moved(contest, 0, :show(2, :hat), at: 4m)
  expect moved(contest, 0, :go_on(2), at: 4m + 40s) fails Refusal.still_has_time
  contest = moved(contest, 2, :show(2, :hat), at: 4m + 50s)
  expect moved(contest, each(0, 2), :go_on(2), at: 4m + 50s).turn == 3
}

test "even a player who was away has the full time to guess" {
  var contest = gone_on_after(2m, gone_on_after(2m, after_rounds(5, sample_contest())))
  expect contest.sight(0).aliens.map(it => it.is_away) == [false, true, true]
  contest = gone_on_after(30s, contest)
  began = contest.turn_began - Moment.epoch()
  contest = moved(contest, 0, :guess([2, 0, 3]), at: began)
  expect moved(contest, 0, :go_on(8), at: began + 6m - 1s) fails Refusal.still_has_time
  expect moved(contest, 0, :go_on(8), at: began + 6m).outcome() is some(end)
    and end.endings[1].guesses is none
}

test "a robot chooses by its own broadcasts" {
  contest = after_rounds(8, sample_contest([true, false, false]))
  (seen, planned) = (contest.sight(0), contest.picks[0].map(pick => pick.kind))
  var same_dice = seeded(1)
  expect planned == robots.plan(seen.broadcasts, edit same_dice)
}

test "each seat is credited with its own scoops" {
  var contest = sample_contest()
  for round in 0..8 {
    for seat in 0..3 { contest = moved(contest, seat, :show(round, :coat)) }
  }

  for seat in 0..3 { contest = moved(contest, seat, :guess([0, 0, 0])) }
  expect contest.outcome() is some(end) and end.endings.map(it => it.scoops) is [3, 2, 2]
}

test "a missed round shows any garment as often as another, whatever the player's delay" {
  contests = List.filled_by(900, seed => sample_contest(seed: seed))
  for seat in 0..3 {
    for round in 1..8 {
      pairs = contests.map(it => {
        Int(it.shown(seat, round - 1).kind) * 3 + Int(it.shown(seat, round).kind)
      })

      expect is_even(pairs, 9)
    }
  }
}

// ## Calls

test "a player calls several seats in a round, before or after choosing, and only they see it" {
  uncalled = moved(after_rounds(2, sample_contest()), 1, :show(2, :hat))
  var contest = moved(after_rounds(2, sample_contest()), 1, :call(2, 1, 3))
  contest = moved(moved(contest, 1, :show(2, :hat)), 1, :call(2, 0, 2))
  expect contest.sight(1).my_calls
    == [some(Call { round: 2, bet: 2 }), some(Call { round: 2, bet: 3 }), none]
  expect Sight { ..contest.sight(1), my_calls: [none, none, none] } == uncalled.sight(1)
  expect contest.sight(0) == uncalled.sight(0) and contest.sight(2) == uncalled.sight(2)
}

test "a second call on a seat is refused, in that round or a later one, but not a rival's" {
  round = each(0, 3)
  contest = after_rounds(round, moved(sample_contest(), 0, :call(0, 1, 2)))
  expect moved(contest, 0, :call(round, 1, each(2, 0))) fails Refusal.already_called
  expect moved(contest, 2, :call(round, 1, 2)) succeeds
}

test "a call needs a game with calls, the round that's open and a seat that's there" {
  expect moved(sample_contest(has_calls: false), 0, :call(0, 1, 2)) fails Refusal.has_no_calls
  contest = after_rounds(2, sample_contest())
  for round in [-1, 1, 3, 99] {
    expect moved(contest, 0, :call(round, 1, 2)) fails Refusal.call_not_in_time
  }

  for about in [-1, 3] {
    expect moved(contest, 0, :call(2, about, 2)) fails Refusal.no_such_seat
  }

  for round in [7, 8] {
    expect moved(
      after_rounds(8, sample_contest()),
      0,
      :call(round, 1, 2),
    ) fails Refusal.call_not_in_time
  }
}

test "a call leaves a player away and the round open, and scores though they make no guesses" {
  var contest = gone_on_after(2m, gone_on_after(2m, sample_contest([false, false, true])))
  contest = moved(contest, 0, :show(2, :hat), at: 4m)
  contest = moved(contest, 1, :call(2, 0, 2), at: 4m + 10s)
  expect contest.turn == 2
    and contest.sight(0).aliens[1] is Alien { has_moved: false, is_away: true, .. }
  for _ in 2..8 { contest = gone_on_after(30s, contest) }
  contest = moved(moved(contest, 0, :guess([2, 0, 3])), 0, :go_on(8), at: 1h)
  expect contest.outcome() is some(end) and scoring.score_all(end.endings)[1].calls == 6
}

// A game of robots and one person, who chooses at random and makes no calls.
fn played_out(seed: Int, robots: Int, wardrobe: Wardrobe, has_calls: Bool = true) -> Outcome {
  var dice = seeded(seed), choices = seeded(-1 - seed)
  is_robot = List.filled_by(robots + 1, seat => seat > 0)
  dealt = Deal(wardrobe, is_robot.size, edit dice)
  var contest = Contest(dealt, is_robot, :live, has_calls, Moment.epoch(), edit dice)
  for round in 0..8 {
    contest = moved(contest, 0, :show(round, any_kind(edit choices)))
  }

  moved(contest, 0, :guess(List.filled(is_robot.size, 0))).outcome() else panic("all have guessed")
}

test "in 500 games, the calls of three robots add up to more than zero" {
  set_time_limit(2m)
  var totals = List.filled(4, 0)
  for seed in 0..500 {
    for seat, score in scoring.score_all(played_out(seed, 3, sample_wardrobe()).endings) {
      totals[seat] += score.calls
    }
  }

  expect totals[0] == 0 and totals[1..].all(total => total > 0)
}

test "no robot makes a wrong call, whatever the table and the wardrobe" (seed: u32) {
  (robots, rail) = (1 + Int(seed) % 5, Rail(List.filled_by(2 + Int(seed) % 7, i => "Style {i}")))
  endings = played_out(seed, robots, Wardrobe { hats: rail, coats: rail, shoes: rail }).endings
  for ending in endings {
    for about, call in ending.calls { expect call is none or call?.bet == endings[about].delay }
  }
}

test "a game without calls goes just as one with them, but no robot makes any" (seed: u32) {
  end = played_out(seed, 2, sample_wardrobe())
  expect played_out(seed, 2, sample_wardrobe(), has_calls: false)
    == Outcome { ..end, endings: end.endings.map(it => Ending { ..it, calls: [] }) }
}
