// The part of a game that's no secret: how it was set up, and who has a seat.
import server/store
import ../share/fashion { Wardrobe }
import ../share/setup { max_players, Pace, Title }

pub type Player = person(id: Text) | robot(name: Text)

// A player's seat is their position in `players`.
pub data Game {
  title: Title,
  host_id: Text,
  pace: Pace,
  wardrobe: Wardrobe,
  created: Moment,
  players: List<Player>,
  removed: Set<Text> = Set(),  // the ids of the people whom the host has removed
  has_calls: Bool = false,     // A game that was saved before there were calls has none.
} where players.size <= max_players and players.has(:person(host_id)) and are_distinct(players)

fn are_distinct(players: [Player]) -> Bool {
  every i in 0..players.size {
    every j in 0..i { players[i] != players[j] }
  }
}

pub fn Game.seat_of(self, user_id: Str) -> Int? { @players.find(:person(user_id)) }

pub fn Game.has_setup_of(self, other: Game) -> Bool {
  @title == other.title
    and @host_id == other.host_id
    and @pace == other.pace
    and @wardrobe == other.wardrobe
    and @has_calls == other.has_calls
}

// `hosted` has each game's host, and when they opened it.
pub data GameIndexes { player: store.Index<Text>, hosted: store.Index<(Text, Moment)> }

pub GameIndexes is store.Indexes<Text, Game> {
  fn add_keys(edit self, _code: Text, game: Game) {
    @hosted.add((game.host_id, game.created))
    for player in game.players {
      if player is :person(id) { @player.add(id) }
    }
  }
}
