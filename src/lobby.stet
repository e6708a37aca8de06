// Getting a game ready.
import calls
import server/backend { After, Tx, User }
import server/private_rows { Private }
import ../share/fashion { Kind, rail_problem, Wardrobe }
import ../share/setup { max_players, min_players, Pace, Title }
import ./access
import ./codes
import ./contest { Contest }
import ./deal { Deal }
import ./dice { Dice }
import ./game { Game, Player }
import ./state { max_games_a_day, State }

// Opens a lobby with the user in its first seat, and returns its code.
export mutation host(
  _user: User,
  title: Title,
  pace: Pace,
  wardrobe: Wardrobe,
  has_calls: Bool = true,
) -> After<NewGame, Text> {
  for kind in Kind.all {
    if rail_problem(wardrobe.rail(kind)) is some(problem) { fail calls.invalid(problem) }
  }

  After(NewGame { code: codes.draw(), title, pace, wardrobe, has_calls })
}

data NewGame { code: Text, title: Title, pace: Pace, wardrobe: Wardrobe, has_calls: Bool }

NewGame is backend.Change {
  fn save(self, _user: User, edit db: State, edit tx: Tx) -> Text {
    open(edit db, @code, Game {
      title: @title,
      host_id: tx.user_id,
      pace: @pace,
      wardrobe: @wardrobe,
      created: tx.now,
      players: [:person(tx.user_id)],
      has_calls: @has_calls,
    })

    @code
  }
}

pub fn open(edit db: State, code: Str, take hosted: Game) {
  if db.games.has(code) {
    fail calls.invalid("Another game drew the same code. Try again.")
  }

  if db.hosted_in_last_day(hosted.host_id, hosted.created) >= max_games_a_day {
    fail calls.invalid("You've hosted {max_games_a_day} games in a day. Try again tomorrow.")
  }

  db.games.insert(code, hosted)
}

export mutation join(edit db: State, edit tx: Tx, code: Text) {
  take_seat(edit db, tx.user_id, code)
}

// Does nothing if they already have one.
pub fn take_seat(edit db: State, user_id: Str, code: Str) {
  if access.game(db, user_id, code).seat_of(user_id) is not none { return }
  saved = access.game_to_join(db, user_id, code)
  add_player(edit db, code, saved, :person(user_id))
}

export mutation leave(edit db: State, edit tx: Tx, code: Text) {
  saved = access.lobby(db, tx.user_id, code)
  remove_player(edit db, code, saved, :person(tx.user_id))
}

const robot_names: List<Text> = ["Zorp", "Blix", "Quux", "Vreep", "Mox"]
const no_seat_left = "All {max_players} seats are taken."

export mutation add_robot(edit db: State, edit tx: Tx, code: Text) {
  saved = access.own_lobby(db, tx.user_id, code)
  name = robot_names.first_where(it => not saved.players.has(:robot(it)))
    else fail calls.invalid(no_seat_left)
  add_player(edit db, code, saved, :robot(name))
}

// A person is removed for good. Returns false if the player had no seat, as when they've just left.
export mutation remove(edit db: State, edit tx: Tx, code: Text, player: Player) -> Bool {
  var saved = access.own_lobby(db, tx.user_id, code)
  if not saved.players.has(player) { return false }
  if player is :person(id) { saved.removed.add(id) }
  remove_player(edit db, code, saved, player)
  true
}

export mutation call_off(edit db: State, edit tx: Tx, code: Text) {
  _ = access.own_lobby(db, tx.user_id, code)
  db.games.remove(code)
}

fn add_player(edit db: State, code: Str, saved: Game, player: Player) {
  if saved.players.size >= max_players { fail calls.invalid(no_seat_left) }
  db.games.put(code, Game { ..saved, players: saved.players + [player] })
}

fn remove_player(edit db: State, code: Str, saved: Game, player: Player) {
  if player == :person(saved.host_id) {
    fail calls.invalid("The host can't leave, but can call the game off.")
  }

  db.games.put(code, Game { ..saved, players: saved.players.filter(other => other != player) })
}

// Deals the history and the delays, for whoever has a seat by then.
export mutation start(_user: User, code: Text) -> After<Start, ()> {
  claim succeeds and any dice.roll returned rolled { result.value == Start { code, rolled } }

  After(Start { code, rolled: dice.roll() })
}

data Start { code: Text, rolled: Dice }

Start is backend.Change {
  fn save(self, _user: User, edit db: State, edit tx: Tx) {
    // The deal takes the first rolls, and the picks take those that it leaves.
    claim if succeeds {
      db.games.row(@code) is some(started)
        and db.contest(@code) is some(begun)
        and begun.is_drawn(started.wardrobe, @rolled)
    }

    saved = access.own_lobby(db, tx.user_id, @code)
    if saved.players.size < min_players {
      fail calls.invalid("You need a rival. Invite someone, or add a robot.")
    }

    var rolled = copy @rolled
    dealt = Deal(saved.wardrobe, saved.players.size, edit rolled)
    is_robot = saved.players.map(player => player is :robot(_))
    contest = Contest(dealt, is_robot, saved.pace, saved.has_calls, tx.now, edit rolled)
    db.contests.insert(@code, Private(@code, contest))
  }
}
