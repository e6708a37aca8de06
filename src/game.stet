// The part of a game that's no secret: how it was set up, and who has a seat.
import server/store
import ../share/fashion { Wardrobe }
import ../share/setup { max_players, Pace, Title }

pub type Player = person(id: Text) | robot(name: Text)

// A player's seat is their position in `players`.
pub data Game {
  title: Title,
  host_id: Text,
  pace: Pace,
  wardrobe: Wardrobe,
  created: Moment,
  players: List<Player>,
} where players.size <= max_players

pub fn Game.seat_of(self, user_id: Str) -> Int? { @players.find(:person(user_id)) }

pub data GameIndexes { player: store.Index<Text> }

pub GameIndexes is store.Indexes<Text, Game> {
  fn add_keys(edit self, _code: Text, game: Game) {
    for player in game.players {
      if player is :person(id) { @player.add(id) }
    }
  }
}
