// What the page shows of a game.
import server/backend { User }
import ../share/fashion { Wardrobe }
import ../share/names { key_of, read_differently, seat_suffix }
import ../share/setup { Pace }
import ../share/sight { Outcome, Sight }
import ./access
import ./account
import ./game { Game, Player }
import ./running_score { RunningScore }
import ./state { State }

// Whoever has a seat.
pub data Occupant { player: Player, name: Text, is_host: Bool, is_mine: Bool }

// `sight` is none in the lobby, and `outcome` is none until the game is over. `has_rematch` says
// whether there's one that the user is in, or could join.
pub data GamePage {
  code: Text,
  title: Text,
  pace: Pace,
  wardrobe: Wardrobe,
  has_calls: Bool,
  seats: List<Occupant>,
  was_removed: Bool,
  sight: Sight?,
  outcome: Outcome?,
  has_rematch: Bool,
  running_score: RunningScore?,
}

export query one(user: User, db: State, code: Text) -> GamePage {
  // Anyone can see a lobby, but only its players can see a game that has started.
  claim succeeds
    == (db.games.row(code) is some(found)
      and (db.contests.row(code) is none or found.players.has(:person(user.id))))

  // They see it from their own seat.
  claim if succeeds and db.contest(code) is some(contest) {
    result.sight is some(seen)
      and db.is_in_seat(user.id, code, seen.seat)
      and seen == contest.sight(seen.seat)
      and result.outcome == contest.outcome()
  }

  claim if succeeds and db.contest(code) is none { result.sight is none and result.outcome is none }

  // The running score is the user's own, and its rows belong to the seats that are sent with it.
  claim if succeeds and db.games.row(code) is some(found) {
    result.seats.size == found.players.size
      and every seat, occupant in result.seats { occupant.player == found.players[seat] }
      and result.running_score == running_score.of(db, user.id, code, found.players)
  }

  saved = access.game(db, user.id, code)
  GamePage {
    code,
    title: saved.title,
    pace: saved.pace,
    wardrobe: saved.wardrobe,
    has_calls: saved.has_calls,
    seats: occupants_of(user, saved, names_in(db, saved)),
    was_removed: saved.removed.has(user.id),
    sight: access.sight(db, user.id, code),
    outcome: access.outcome(db, user.id, code),
    has_rematch: access.rematch_for(db, user.id, code) is not none,
    running_score: running_score.of(db, user.id, code, saved.players),
  }
}

fn occupants_of(user: User, saved: Game, names: [Text]) -> List<Occupant> {
  List.filled_by(names.size, seat => {
    player = saved.players[seat]
    Occupant {
      player,
      name: names[seat],
      is_host: player == :person(saved.host_id),
      is_mine: player == :person(user.id),
    }
  })
}

pub fn names_in(db: State, saved: Game) -> List<Text> {
  numbered(saved.players.map(player => name_of(db, player)))
}

// Players who have the same name get their seats' numbers too, so that rivals can tell them apart.
fn numbered(names: [Text]) -> List<Text> {
  keys = names.map(name => key_of(name))
  with_numbers = List.filled_by(names.size, seat => "{names[seat]}{seat_suffix(seat)}")
  shown = List.filled_by(names.size, seat => {
    if keys.count(other => other == keys[seat]) > 1 { with_numbers[seat] } else { names[seat] }
  })

  // A third player's own name may be "Sam (1)".
  if read_differently(shown) { shown } else { with_numbers }
}

fn name_of(db: State, player: Player) -> Text {
  match player {
    :person(id) => account.name_of(db, id)
    :robot(name) => name
  }
}
