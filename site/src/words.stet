// How the page words the game's numbers.
import ../../share/timeline { game_over, round_count }

// `turn` is none in the lobby.
pub fn stage(turn: Int?) -> Text {
  match turn {
    none => "In the lobby"
    some(round) if round < round_count => "Round {round + 1} of {round_count}"
    some(later) => if later == game_over { "Finished" } else { "Guessing" }
  }
}

// In groups of four, for reading aloud.
pub fn code(letters: Str) -> Text {
  letters.bytes.chunks(4).map(group => group.utf8_lossy()).join(" ")
}

pub fn place(number: Int) -> Text {
  match number {
    1 => "1st"
    2 => "2nd"
    3 => "3rd"
    else => "{number}th"
  }
}

// A total, which calls can take below zero.
pub fn points(total: Int) -> Text {
  if total < 0 { "−{-total}" } else { "{total}" }
}

// Points that were won or lost, with their sign.
pub fn gain(won: Int) -> Text {
  if won < 0 { points(won) } else { "+{won}" }
}

pub fn lead(rounds: Int) -> Text {
  if rounds == 0 { return "level with you" }
  if rounds > 0 { "{rounds} ahead of you" } else { "{-rounds} behind you" }
}

pub fn delay(steps: Int) -> Text {
  if steps == 0 { "on time" } else { "{steps.with_noun("step", "steps")} late" }
}

// In the largest unit that has fully passed.
pub fn duration(time: Duration) -> Text {
  seconds = time.ms() / 1000
  if time >= 1h { return (seconds / 3600).with_noun("hour", "hours") }
  if time >= 1m { return (seconds / 60).with_noun("minute", "minutes") }
  seconds.with_noun("second", "seconds")
}

pub fn own_result(truth: Int, guess: Int?) -> Text {
  news = "Your news was {delay(truth)}"
  guessed = guess else return "{news}."
  if guessed == truth {
    "{news}, just as you guessed."
  } else {
    "{news}, but you guessed {guessed}."
  }
}

pub fn victory(winners: [Text]) -> Text {
  last = winners.size - 1
  if last == 0 { return "{winners[0]} wins!" }
  "{winners[..last].join(", ")} and {winners[last]} share the win!"
}
