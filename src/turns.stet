// A player's moves. moves.stet says when each is allowed.
import server/backend { Tx }
import ../share/fashion { Kind }
import ../share/timeline { Delay }
import ./access
import ./state { State }

export mutation show(edit db: State, edit tx: Tx, code: Text, round: Int, kind: Kind) {
  access.make_move(edit db, tx.user_id, code, :show(round, kind), tx.now)
}

// `delays` has a guess for each seat, including the caller's own.
export mutation guess(edit db: State, edit tx: Tx, code: Text, delays: List<Delay>) {
  access.make_move(edit db, tx.user_id, code, :guess(delays), tx.now)
}

// Closes a turn without the players who haven't moved.
export mutation go_on(edit db: State, edit tx: Tx, code: Text, turn: Int) {
  access.make_move(edit db, tx.user_id, code, :go_on(turn), tx.now)
}
