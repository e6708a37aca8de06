// The games that a user has a seat in.
import fields
import server/backend { User }
import ../share/scoring
import ./access
import ./games
import ./state { State }

// `turn` is none in the lobby.
pub data Ongoing { key code: Text, title: Text, players: Text, turn: Int?, is_my_move: Bool }

pub data Finished {
  key code: Text,
  title: Text,
  players: Text,
  created: Moment,
  place: Int,
  points: Int,
}

pub Finished is fields.Fields

pub data MyGames { ongoing: List<Ongoing> = [], finished: List<Finished> = [] }

// Each list has the newest first.
export query list(user: User, db: State) -> MyGames {
  var mine = MyGames {}
  for (code, saved) in access.own_games(db, user.id).sorted_by(it => it.1.created).reversed() {
    (title, players) = (saved.title, games.names_in(db, saved).join(", "))
    seen = access.sight(db, user.id, code)
    if access.outcome(db, user.id, code) is some(outcome) and seen?.seat is some(seat) {
      scores = scoring.score_all(outcome.endings)
      (place, points) = (scoring.place(scores, seat), scores[seat].total())
      mine.finished.push(Finished { code, title, players, created: saved.created, place, points })
    } else {
      is_my_move = seen is some(it) and not it.has_moved()
      mine.ongoing.push(Ongoing { code, title, players, turn: seen?.turn, is_my_move })
    }
  }

  mine
}
