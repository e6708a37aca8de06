// All that one player knows of a game that's being played. The page and the robots both work from
// this.
import ./fashion { Garment, is_new, Kind, Outfit }
import ./scoring { Calls, Ending }
import ./timeline { Delay, Turn }

// `broadcasts` has one for each round so far, and `aliens` one for each seat. From `due`, the
// player may go on without the rest, or be left behind if they haven't moved.
pub data Sight {
  seat: Int,
  turn: Turn,
  due: Moment,
  broadcasts: List<Outfit>,
  aliens: List<Alien>,
  my_pick: Kind?,
  my_guesses: List<Delay>?,
  my_calls: Calls,
}

// What everyone knows of a player. `shown` has a garment for each round that has closed.
pub data Alien { shown: List<Garment>, has_moved: Bool, is_away: Bool }

pub fn Sight.has_moved(self) -> Bool { @aliens[@seat].has_moved }

// A scoop is a garment that was shown in the round when it came into the player's broadcast.
pub fn Sight.scoop_count(self) -> Size {
  shown = @aliens[@seat].shown
  are_scoops = List.filled_by(shown.size, round => is_new(@broadcasts, round, shown[round].kind))
  are_scoops.count(is_scoop => is_scoop)
}

// What every player learns at the end. `endings` has one for each seat.
pub data Outcome { history: List<Outfit>, endings: List<Ending> }
