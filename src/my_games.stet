// The games that a user has a seat in.
import fields
import server/backend { User }
import ../share/scoring
import ../share/sight { Outcome, Sight }
import ./access
import ./game { Game }
import ./games
import ./state { State }

// `turn` is none in the lobby.
pub data Ongoing { key code: Text, title: Text, players: Text, turn: Int?, is_my_move: Bool }

pub data Finished {
  key code: Text,
  title: Text,
  players: Text,
  created: Moment,
  place: Int,
  points: Int,
}

pub Finished is fields.Fields

pub data MyGames { ongoing: List<Ongoing> = [], finished: List<Finished> = [] }

// All that the user may know of one game.
data Known { code: Text, saved: Game, names: List<Text>, seen: Sight?, ended: Outcome? }

export query list(user: User, db: State) -> MyGames {
  summarize(access.own_games(db, user.id).map(((code, saved)) => Known {
    code,
    saved,
    names: games.names_in(db, saved),
    seen: access.sight(db, user.id, code),
    ended: access.outcome(db, user.id, code),
  }))
}

// Each list has the newest first.
fn summarize(known: [Known]) -> MyGames {
  var mine = MyGames {}
  for Known { code, saved, names, seen, ended } in known
      .sorted_by(it => it.saved.created)
      .reversed() {
    (title, players) = (saved.title, names.join(", "))
    if ended is some(outcome) and seen?.seat is some(seat) {
      scores = scoring.score_all(outcome.endings)
      (place, points) = (scoring.place(scores, seat), scores[seat].total())
      mine.finished.push(Finished { code, title, players, created: saved.created, place, points })
    } else {
      is_my_move = seen is some(it) and not it.has_moved()
      mine.ongoing.push(Ongoing { code, title, players, turn: seen?.turn, is_my_move })
    }
  }

  mine
}
