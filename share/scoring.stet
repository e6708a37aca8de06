// What a game is played for.
import json { Json }
import ./timeline { Delay, Round, round_count }

pub const own_delay_points = 5
pub const rival_points = 2
pub const fooling_points = 2
pub const scoop_points = 1
pub const max_scoops = 3
pub const wrong_call_cost = 8

// Each field is a number of points.
pub data Score { own_delay: Int, rivals: Int, fooling: Int, scoops: Int, calls: Int }

pub fn Score.total(self) -> Int { @own_delay + @rivals + @fooling + @scoops + @calls }

// In this round, a player bet that a seat has this delay.
pub data Call { round: Round, bet: Delay }

// It's saved, and its player is sent all of it. So it mustn't say whether it's right.
pub Call is Json

// One player's call on each seat, if they've made it. It's empty in a game without calls.
pub type Calls = List<Call?>

pub fn right_call_points(round: Round) -> Int { round_count - round }

pub fn Call.points(self, truth: Delay) -> Int {
  claim result == call_is_worth(self, truth)

  // A right call always gains, and a wrong one costs as much as any could gain.
  claim if @bet == truth { 1 <= result <= 8 } else { result == -8 }

  if @bet == truth { right_call_points(@round) } else { -wrong_call_cost }
}

// How one seat ended the game. `guesses` has a delay for each seat, if they made any.
pub data Ending { delay: Delay, guesses: List<Delay>?, scoops: Size, calls: Calls = [] }

pub fn score_all(endings: [Ending]) -> List<Score> {
  claim result.size == endings.size
  claim every seat, points in result { is_earned(points, endings, seat) }

  List.filled_by(endings.size, seat => score(endings, seat))
}

fn score(endings: [Ending], seat: Int) -> Score {
  claim is_earned(result, endings, seat)

  var rivals = 0, fooling = 0
  for other in 0..endings.size {
    invariant rivals == 2 * rivals_read(endings, seat, other)
    invariant fooling == 2 * rivals_fooled(endings, seat, other)

    if other == seat { continue }
    if is_right(endings, seat, about: other) == true { rivals += rival_points }
    if is_right(endings, other, about: seat) == false { fooling += fooling_points }
  }

  var calls = 0
  for about, call in endings[seat].calls {
    invariant calls == won_by_calls(endings, seat, about)

    if call is some(made) { calls += made.points(endings[about].delay) }
  }

  Score {
    own_delay: if is_right(endings, seat, about: seat) == true { own_delay_points } else { 0 },
    rivals,
    fooling,
    scoops: min(endings[seat].scoops, max_scoops) * scoop_points,
    calls,
  }
}

// Returns none if the guesser made no guesses.
fn is_right(endings: [Ending], guesser: Int, about: Int) -> Bool? {
  guesses = try endings[guesser].guesses
  guesses[about] == endings[about].delay
}

// The winner's place is 1, and equal totals share a place.
pub fn place(scores: [Score], seat: Int) -> Int {
  claim (result == 1) == every other in scores { other.total() <= scores[seat].total() }

  1 + scores.count(other => other.total() > scores[seat].total())
}

// The scoring as NOTES.md gives it. It shares no helper or constant with the code.
spec fn is_earned(points: Score, endings: [Ending], seat: Int) -> Bool {
  mine = endings.get(seat) else return false
  points.own_delay == (if guessed_right(endings, seat, seat) { 5 } else { 0 })
    and points.rivals == 2 * rivals_read(endings, seat, endings.size)
    and points.fooling == 2 * rivals_fooled(endings, seat, endings.size)
    and points.scoops == min(mine.scoops, 3)
    and points.calls == won_by_calls(endings, seat, mine.calls.size)
}

spec fn call_is_worth(call: Call, truth: Delay) -> Int {
  if call.bet == truth { [8, 7, 6, 5, 4, 3, 2, 1][call.round] } else { -8 }
}

// These three count among the seats before `end`.
spec fn won_by_calls(endings: [Ending], seat: Int, end: Int) -> Int {
  range_list(0, end).sum(about => match (endings.get(seat)?.calls.get(about), endings.get(about)) {
    (some(some(call)), some(called)) => call_is_worth(call, called.delay)
    else => 0
  })
}

spec fn rivals_read(endings: [Ending], seat: Int, end: Int) -> Int {
  range_list(0, end).count(other => other != seat and guessed_right(endings, seat, other))
}

spec fn rivals_fooled(endings: [Ending], seat: Int, end: Int) -> Int {
  range_list(0, end).count(other => {
    other != seat
      and endings.get(other)?.guesses is not none
      and not guessed_right(endings, other, seat)
  })
}

spec fn guessed_right(endings: [Ending], guesser: Int, about: Int) -> Bool {
  endings.get(guesser)?.guesses?.get(about) is some(guess) and endings.get(about)?.delay == guess
}
