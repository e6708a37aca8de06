// What a host decides about a game, apart from its wardrobe.

pub const min_players = 2
pub const max_players = 6

pub type Title = Text
  where not it.is_blank() and it.char_count() <= 60, "Enter a name of up to 60 characters."

// The times are how long a player has before the others may go on without them.
pub table Pace | label: Str | detail: Str         | round_time: Duration | guessing_time: Duration {
  live         | "Live"     | "2 minutes a round" | 2m                   | 6m
  slow         | "Slow"     | "a day a round"     | 24h                  | 72h
}

// How long a player who is away has for a round.
pub fn Pace.away_time(self) -> Duration { @round_time / 4 }
