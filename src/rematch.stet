// Playing again. A player who asks is taken to a rematch that will have them, or else opens one.
import server/backend { After, Tx, User }
import ./access
import ./codes
import ./game { Game, Player }
import ./lineage
import ./lobby
import ./state { Rematches, State }

// Returns the rematch's code.
export mutation ask(_user: User, code: Text) -> After<Rematch, Text> {
  After(Rematch { code, new_code: codes.draw() })
}

data Rematch { code: Text, new_code: Text }

Rematch is backend.Change {
  fn save(self, _user: User, edit db: State, edit tx: Tx) -> Text {
    // A player is only ever sent to a game that they have a seat in.
    claim if succeeds {
      db.games.row(result) is some(next) and next.players.has(:person(tx.user_id))
    }

    // Once their game is over, they're only refused if they had to open a rematch and couldn't.
    claim if fails and access.finished_game(old db, tx.user_id, @code) succeeds {
      access.rematch_for(old db, tx.user_id, @code) is none
    }

    last = access.finished_game(db, tx.user_id, @code)
    if access.rematch_for(db, tx.user_id, @code) is some(opened) {
      lobby.take_seat(edit db, tx.user_id, opened)
      return opened
    }

    players = [Player.person(tx.user_id)] + last.players.filter(player => player is :robot(_))
    next = Game { ..last, host_id: tx.user_id, created: tx.now, players, removed: Set() }

    // Those that were called off are dropped here, so opening and calling off can't fill the
    // server.
    codes = lineage.rematch_codes(db, @code) + [copy @new_code]
    lobby.open(edit db, @new_code, next)
    db.rematches.put(@code, Rematches { codes })
    @new_code
  }
}
