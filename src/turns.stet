// A player's moves and calls. moves.stet says when each is allowed.
import server/backend { Tx }
import ../share/fashion { Kind }
import ../share/timeline { Delay }
import ./access
import ./contest { Move }
import ./state { State }

export mutation show(edit db: State, edit tx: Tx, code: Text, round: Int, kind: Kind) {
  claim is_played(old db, db, old tx, code, :show(round, kind), succeeds)

  access.make_move(edit db, tx.user_id, code, :show(round, kind), tx.now)
}

// `delays` has a guess for each seat, including the sender's own.
export mutation guess(edit db: State, edit tx: Tx, code: Text, delays: List<Delay>) {
  claim is_played(old db, db, old tx, code, :guess(delays), succeeds)

  access.make_move(edit db, tx.user_id, code, :guess(delays), tx.now)
}

// Closes a turn without the players who haven't moved.
export mutation go_on(edit db: State, edit tx: Tx, code: Text, turn: Int) {
  claim is_played(old db, db, old tx, code, :go_on(turn), succeeds)

  access.make_move(edit db, tx.user_id, code, :go_on(turn), tx.now)
}

// Bets that the seat `about` has this delay.
export mutation call(edit db: State, edit tx: Tx, code: Text, round: Int, about: Int, bet: Delay) {
  claim is_played(old db, db, old tx, code, :call(round, about, bet), succeeds)

  access.make_move(edit db, tx.user_id, code, :call(round, about, bet), tx.now)
}

// A move is accepted just when it's valid for the sender's own seat, and is then saved there.
spec fn is_played(
  before: State,
  after: State,
  tx: Tx,
  code: Str,
  move: Move,
  is_accepted: Bool,
) -> Bool {
  was = before.contest(code) else return not is_accepted
  seat = before.games.row(code)?.players.find(:person(tx.user_id)) else return not is_accepted
  if not is_accepted { return not contest.is_valid(was, seat, move, tx.now) }
  contest.is_valid(was, seat, move, tx.now)
    and after.contest(code) is some(now)
    and contest.is_saved(was, now, seat, move)
}
