// Who may see and do what. Queries and mutations get their rows from these functions, and don't
// test the user themselves.
import calls
import ./game { Game }
import ./state { State }

// Knowing a game's code is an invitation to it.
pub fn game(db: State, code: Str) -> Game {
  db.games.get(code)
    else fail calls.not_found("There's no game with that code. It may have been called off.")
}

pub fn is_host(saved: Game, user_id: Str) -> Bool { saved.host_id == user_id }

pub fn own_lobby(db: State, user_id: Str, code: Str) -> Game {
  saved = game(db, code)
  if not is_host(saved, user_id) { fail calls.forbidden("Only the host can do that.") }
  saved
}
