// Getting a game ready.
import calls
import server/backend { After, Tx, User }
import ../share/fashion { Wardrobe }
import ../share/setup { Pace, Title }
import ./codes
import ./game { Game }
import ./state { State }

// Opens a lobby with the caller in its first seat, and returns its code.
export mutation host(
  _user: User,
  title: Title,
  pace: Pace,
  wardrobe: Wardrobe,
) -> After<NewGame, Text> {
  After(NewGame { code: codes.draw(), title, pace, wardrobe })
}

data NewGame { code: Text, title: Title, pace: Pace, wardrobe: Wardrobe }

NewGame is backend.Change {
  fn save(self, user: User, edit db: State, edit tx: Tx) -> Text {
    if db.games.has(@code) {
      fail calls.invalid("Another game drew the same code. Try again.")
    }

    db.games.insert(@code, Game {
      title: @title,
      host_id: user.id,
      pace: @pace,
      wardrobe: @wardrobe,
      created: tx.now,
      players: [:person(user.id)],
    })

    @code
  }
}
