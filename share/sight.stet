// All that one player knows of a game that's being played. The page and the robots both work from
// this.
import ./fashion { Garment, Kind, Outfit }
import ./timeline { Turn }

// `broadcasts` has one for each round so far, and `aliens` one for each seat.
pub data Sight {
  seat: Int,
  turn: Turn,
  broadcasts: List<Outfit>,
  aliens: List<Alien>,
  my_pick: Kind?,
}

// What everyone knows of a player. `shown` has a garment for each round that has closed.
pub data Alien { shown: List<Garment>, has_moved: Bool }
