// How the page words the game's numbers.
import ../../share/timeline { game_over, round_count }

// `turn` is none in the lobby.
pub fn stage(turn: Int?) -> Text {
  match turn {
    none => "In the lobby"
    some(round) if round < round_count => "Round {round + 1} of {round_count}"
    some(later) => if later == game_over { "Finished" } else { "Guessing" }
  }
}

pub fn place(number: Int) -> Text {
  match number {
    1 => "1st"
    2 => "2nd"
    3 => "3rd"
    else => "{number}th"
  }
}

pub fn lead(rounds: Int) -> Text {
  if rounds == 0 { return "level with you" }
  if rounds > 0 { "{rounds} ahead of you" } else { "{-rounds} behind you" }
}
