// What a game is played for.
import ./timeline { Delay }

pub const own_delay_points = 5
pub const rival_points = 2
pub const fooling_points = 2
pub const scoop_points = 1
pub const max_scoops = 3

// Each field is a number of points.
pub data Score { own_delay: Int, rivals: Int, fooling: Int, scoops: Int }

pub fn Score.total(self) -> Int { @own_delay + @rivals + @fooling + @scoops }

// How one seat ended the game. `guesses` has a delay for each seat, if they made any.
pub data Ending { delay: Delay, guesses: List<Delay>?, scoops: Size }

pub fn score_all(endings: [Ending]) -> List<Score> {
  claim result.size == endings.size
  claim every seat, points in result { is_earned(points, endings, seat) }

  List.filled_by(endings.size, seat => score(endings, seat))
}

fn score(endings: [Ending], seat: Int) -> Score {
  claim is_earned(result, endings, seat)

  var rivals = 0, fooling = 0
  for other in 0..endings.size {
    invariant rivals == 2 * rivals_read(endings, seat, other)
    invariant fooling == 2 * rivals_fooled(endings, seat, other)

    if other == seat { continue }
    if is_right(endings, seat, about: other) == true { rivals += rival_points }
    if is_right(endings, other, about: seat) == false { fooling += fooling_points }
  }

  Score {
    own_delay: if is_right(endings, seat, about: seat) == true { own_delay_points } else { 0 },
    rivals,
    fooling,
    scoops: min(endings[seat].scoops, max_scoops) * scoop_points,
  }
}

// Returns none if the guesser made no guesses.
fn is_right(endings: [Ending], guesser: Int, about: Int) -> Bool? {
  guesses = try endings[guesser].guesses
  guesses[about] == endings[about].delay
}

// The winner's place is 1, and equal totals share a place.
pub fn place(scores: [Score], seat: Int) -> Int {
  claim (result == 1) == every other in scores { other.total() <= scores[seat].total() }

  1 + scores.count(other => other.total() > scores[seat].total())
}

// The scoring as NOTES.md gives it. It shares no helper or constant with the code.
spec fn is_earned(points: Score, endings: [Ending], seat: Int) -> Bool {
  mine = endings.get(seat) else return false
  points.own_delay == (if guessed_right(endings, seat, seat) { 5 } else { 0 })
    and points.rivals == 2 * rivals_read(endings, seat, endings.size)
    and points.fooling == 2 * rivals_fooled(endings, seat, endings.size)
    and points.scoops == min(mine.scoops, 3)
}

// These two count among the seats before `end`.
spec fn rivals_read(endings: [Ending], seat: Int, end: Int) -> Int {
  range_list(0, end).count(other => other != seat and guessed_right(endings, seat, other))
}

spec fn rivals_fooled(endings: [Ending], seat: Int, end: Int) -> Int {
  range_list(0, end).count(other => {
    other != seat
      and endings.get(other)?.guesses is not none
      and not guessed_right(endings, other, seat)
  })
}

spec fn guessed_right(endings: [Ending], guesser: Int, about: Int) -> Bool {
  endings.get(guesser)?.guesses?.get(about) is some(guess) and endings.get(about)?.delay == guess
}
