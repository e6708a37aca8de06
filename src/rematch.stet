// Playing again. The first player to ask opens a lobby, and the others who ask are seated in it.
import server/backend { After, Tx, User }
import ./access
import ./codes
import ./game { Game, Player }
import ./lobby
import ./state { State }

// Returns the rematch's code.
export mutation ask(_user: User, code: Text) -> After<Rematch, Text> {
  After(Rematch { code, new_code: codes.draw() })
}

data Rematch { code: Text, new_code: Text }

Rematch is backend.Change {
  fn save(self, _user: User, edit db: State, edit tx: Tx) -> Text {
    last = access.finished_game(db, tx.user_id, @code)
    if access.rematch_code(db, @code) is some(opened) {
      lobby.take_seat(edit db, tx.user_id, opened)
      return opened
    }

    players = [Player.person(tx.user_id)] + last.players.filter(player => player is :robot(_))
    next = Game { ..last, host_id: tx.user_id, created: tx.now, players, removed: Set() }
    lobby.open(edit db, @new_code, next)
    db.rematches.put(@code, @new_code)
    @new_code
  }
}
