// The rules for moves as NOTES.md gives them, for the claims and `State.rules` to judge by. They
// share no helper or constant with the code that makes moves, or one slip would change both.
part of contest

pub spec fn is_valid(contest: Contest, seat: Int, move: Move, now: Moment) -> Bool {
  if not (0 <= seat < contest.picks.size) { return false }
  match move {
    :show(round, _) => round == contest.turn and round < 8
    :guess(delays) => contest.turn == 8 and delays.size == contest.picks.size
    :go_on(turn) => turn == contest.turn and turn <= 8 and may_go_on(contest, seat, now)
    :call(round, about, _) =>
      round == contest.turn and round < 8 and contest.calls.get(seat)?.get(about) is some(none)
  }
}

// The player's picks, guesses and calls have this move in them, and are otherwise as they were. A
// robot makes its own guesses and calls.
pub spec fn is_saved(was: Contest, now: Contest, seat: Int, move: Move) -> Bool {
  if not (0 <= seat < min(was.picks.size, now.picks.size)) { return false }
  picks_agree = every round in 0..8 {
    now.picks[seat][round] == match move {
      :show(chosen_round, kind) if chosen_round == round => Pick { kind, is_chosen: true }
      else => was.picks[seat][round]
    }
  }

  guessed = if move is :guess(delays) { some(delays) } else { was.guesses[seat] }
  calls_agree = every about in 0..was.picks.size {
    match move {
      :call(round, called, bet) if called == about =>
        call_on(now, seat, about) is some(made) and made.round == round and made.bet == bet
      else => call_on(now, seat, about) == call_on(was, seat, about)
    }
  }

  picks_agree and (was.is_robot[seat] or (now.guesses[seat] == guessed and calls_agree))
}

spec fn call_on(contest: Contest, seat: Int, about: Int) -> Call? {
  try (try contest.calls.get(seat)).get(about)
}

// A robot guesses once, as the last round closes, from the Sight that a person in its seat would
// have.
spec fn robots_guessed_fairly(was: Contest, now: Contest, mover: Int) -> Bool {
  now.picks.size == was.picks.size and every seat, is_robot in was.is_robot {
    if is_robot and seat != mover {
      now.guesses[seat]
        == if was.turn == 7 and now.turn == 8 {
          some(robots.guesses(now.sight(seat)))
        } else {
          was.guesses[seat]
        }
    }
  }
}

// A robot calls only as a round opens, from the Sight that a person in its seat would then have.
spec fn robots_called_fairly(was: Contest, now: Contest, mover: Int) -> Bool {
  now.calls.size == was.calls.size
    and now.picks.size == was.picks.size
    and every seat, made in was.calls {
      if was.is_robot[seat] and seat != mover {
        now.calls[seat]
          == if was.turn < now.turn < 8 {
            robots.calls(Sight { ..now.sight(seat), my_calls: made })
          } else {
            made
          }
      }
    }
}

// A round waits for each player who hasn't chosen, and the guesses always get their full time.
fn may_go_on(contest: Contest, seat: Int, now: Moment) -> Bool {
  has_moved_in(contest, seat, contest.turn)
    and now >= contest.turn_began
    and every other in 0..contest.picks.size {
      (contest.turn < 8 and has_moved_in(contest, other, contest.turn))
        or now >= contest.turn_began + time_allowed(contest, other)
    }
}

fn has_moved_in(contest: Contest, seat: Int, turn: Int) -> Bool {
  if turn < 8 { contest.picks[seat][turn].is_chosen } else { contest.guesses[seat] is not none }
}

fn have_all_moved_in(contest: Contest, turn: Turn) -> Bool {
  every seat in 0..contest.picks.size { has_moved_in(contest, seat, turn) }
}

// How long a player who hasn't moved has, from the start of the turn.
fn time_allowed(contest: Contest, seat: Int) -> Duration {
  (away, round, guesses) = match contest.pace {
    :live => (30s, 2m, 6m)
    :slow => (6h, 24h, 72h)
  }

  if contest.turn >= 8 { return guesses }
  if counts_as_away(contest, seat) { away } else { round }
}

// They missed both of the last two rounds, and haven't chosen in this one.
fn counts_as_away(contest: Contest, seat: Int) -> Bool {
  round = contest.turn
  2 <= round < 8 and every recent in round - 2..=round { not has_moved_in(contest, seat, recent) }
}
