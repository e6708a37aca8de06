// How long a game is, and how late its news can be. The code counts rounds from 0.

pub const round_count = 8
pub const max_delay = 3

// The history begins early enough for the most delayed player to have a first broadcast.
pub const history_size = max_delay + round_count

pub type Delay = Int where 0 <= it <= max_delay, "Choose a delay from 0 to 3."

pub type Round = Int where 0 <= it < round_count

// Returns the position in the history of what a player receives in this round.
pub fn step_at(round: Int, delay: Delay) -> Int { max_delay + round - delay }

// A game has a turn for each round, and then one for the guesses.
pub type Turn = Int where 0 <= it <= game_over

pub const guessing_turn = round_count
pub const game_over = guessing_turn + 1
