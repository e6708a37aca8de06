// Proves that no reply depends on a game's secrets. Each function makes a request, swaps a game's
// contest for one that looks the same to the user, and makes the request again. Nothing runs this.
import server/backend { Tx, User }
import server/private_rows { Private }
import ./access
import ./contest { Contest, Move }
import ./games
import ./lineage
import ./my_games
import ./running_score
import ./state { State }
import ./turns

// A player has the same Sight of both, and neither is over. To a stranger, any two look the same.
spec fn looks_same(db: State, user_id: Str, code: Str, other: Contest) -> Bool {
  real = db.contest(code) else return false
  seat = db.games.row(code)?.players.find(:person(user_id)) else return true
  seat < min(real.seat_count(), other.seat_count())
    and real.sight(seat) == other.sight(seat)
    and real.sight(seat).turn <= 8
}

type Reply<T, E> = answered(T) | refused(E)

fn reply<T, E>(request: fn() -> T fails E) -> Reply<T, E> {
  :answered(request() catch refusal { return :refused(refusal) })
}

pub fn game_keeps_secrets(
  edit db: State,
  user: User,
  asked: Text,
  code: Text,
  other: Contest,
) -> ProofOnly<Bool> fails nothing {
  proved require looks_same(db, user.id, code, other)
  claim result

  before = reply(() => games.one(user, db, asked))
  db.contests.put(code, Private(code, other))
  prove identical(access.sight(db, user.id, asked), access.sight(old db, user.id, asked))
  prove every any_code: Text {
    identical(access.outcome(db, user.id, any_code), access.outcome(old db, user.id, any_code))
  }

  // A running score looks at earlier games too, but only by their outcomes.
  prove identical(lineage.earlier_codes(db, asked), lineage.earlier_codes(old db, asked))
  prove every any_code: Text {
    identical(
      running_score.played(db, user.id, any_code),
      running_score.played(old db, user.id, any_code),
    )
  }

  prove identical(
    lineage.earlier_codes(db, asked).map(it => running_score.played(db, user.id, it)),
    lineage.earlier_codes(old db, asked).map(it => running_score.played(old db, user.id, it)),
  )
  after = reply(() => games.one(user, db, asked))
  proof_only(identical(before, after))
}

pub fn list_keeps_secrets(edit db: State, user: User, code: Text, other: Contest) -> ProofOnly<Bool>
    fails nothing {
  proved require looks_same(db, user.id, code, other)
  claim result

  before = reply(() => my_games.list(user, db))
  db.contests.put(code, Private(code, other))
  prove every asked: Text {
    identical(access.sight(db, user.id, asked), access.sight(old db, user.id, asked))
  }

  prove every asked: Text {
    identical(access.outcome(db, user.id, asked), access.outcome(old db, user.id, asked))
  }

  after = reply(() => my_games.list(user, db))
  proof_only(identical(before, after))
}

pub fn moves_keep_secrets(
  edit db: State,
  edit tx: Tx,
  asked: Text,
  move: Move,
  code: Text,
  other: Contest,
) -> ProofOnly<Bool> fails nothing {
  proved require looks_same(db, tx.user_id, code, other)
  claim result

  proof if db.contest(code) is some(real)
      and db.games.row(code)?.seat_of(tx.user_id) is some(seat) {
    contest.refusals_keep_secrets(real, other, seat, move, tx.now)
  }

  before = reply(() => try_move(db, edit tx, asked, move))
  db.contests.put(code, Private(code, other))
  prove identical(
    db.contest(asked),
    if asked == code { some(other) } else { (old db).contest(asked) },
  )
  after = reply(() => try_move(db, edit tx, asked, move))
  proof_only(identical(before, after))
}

fn try_move(db: State, edit tx: Tx, code: Text, move: Move) {
  var trial = copy db
  match move {
    // allow(lost-edit): only the reply is compared.
    :show(round, kind) => turns.show(edit trial, edit tx, code, round, kind)
    :guess(delays) => turns.guess(edit trial, edit tx, code, delays)
    :go_on(turn) => turns.go_on(edit trial, edit tx, code, turn)
    :call(round, about, bet) => turns.call(edit trial, edit tx, code, round, about, bet)
  }
}

// Asking for a rematch only looks inside a contest by `access.finished_game`.
pub fn rematch_keeps_secrets(
  edit db: State,
  user_id: Str,
  asked: Text,
  code: Text,
  other: Contest,
) -> ProofOnly<Bool> fails nothing {
  proved require looks_same(db, user_id, code, other)
  claim result

  before = reply(() => access.finished_game(db, user_id, asked))
  db.contests.put(code, Private(code, other))
  prove identical(access.outcome(db, user_id, asked), access.outcome(old db, user_id, asked))
  after = reply(() => access.finished_game(db, user_id, asked))
  proof_only(identical(before, after))
}
