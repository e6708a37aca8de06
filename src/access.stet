// Who may see and do what. Queries and mutations get their rows from these functions, and don't
// test the user themselves.
import calls
import server/private_rows { Private }
import ../share/notices { removal_notice }
import ../share/setup { max_players }
import ../share/sight { Outcome, Sight }
import ./contest { Contest, Move }
import ./game { Game }
import ./lineage
import ./state { State }

// ## Games

// Knowing a game's code is an invitation to it, until it starts.
pub fn game(db: State, user_id: Str, code: Str) -> Game {
  saved = db.games.get(code)
    else fail calls.not_found("There's no game with that code. It may have been called off.")
  if db.contests.has(code) and saved.seat_of(user_id) is none {
    if saved.removed.has(user_id) { fail calls.forbidden(removal_notice) }
    fail calls.forbidden("That game has started without you.")
  }

  saved
}

// Someone whom the host has removed can still look at the lobby, but can't sit down.
pub fn game_to_join(db: State, user_id: Str, code: Str) -> Game {
  saved = game(db, user_id, code)
  if saved.removed.has(user_id) { fail calls.forbidden(removal_notice) }
  saved
}

pub fn lobby(db: State, user_id: Str, code: Str) -> Game {
  saved = game(db, user_id, code)
  if db.contests.has(code) { fail calls.invalid("The game has already started.") }
  saved
}

pub fn own_lobby(db: State, user_id: Str, code: Str) -> Game {
  saved = lobby(db, user_id, code)
  if saved.host_id != user_id { fail calls.forbidden("Only the host can do that.") }
  saved
}

pub fn finished_game(db: State, user_id: Str, code: Str) -> Game {
  saved = game(db, user_id, code)
  if outcome(db, user_id, code) is none { fail calls.invalid("This game isn't over yet.") }
  saved
}

// The oldest rematch in which the user has a seat, or else the oldest that would give them one.
pub fn rematch_for(db: State, user_id: Str, code: Str) -> Text? {
  claim if result is some(next) {
    db.games.row(next) is some(found)
      and (found.players.has(:person(user_id)) or has_seat_free(db, user_id, next))
  }

  codes = lineage.rematch_codes(db, code)
  codes.first_where(next => db.games.get(next)?.seat_of(user_id) is not none)
    else codes.first_where(next => has_seat_free(db, user_id, next))
}

fn has_seat_free(db: State, user_id: Str, code: Str) -> Bool {
  saved = db.games.get(code) else return false
  not db.contests.has(code) and saved.players.size < max_players and not saved.removed.has(user_id)
}

// The games in which the user has a seat, each with its code.
pub fn own_games(db: State, user_id: Str) -> List<(Text, Game)> {
  db.games.all_with_key(it => it.player, user_id).to_list()
}

// ## Contests
// A Contest never leaves this file, so no export can look from another seat.

// Returns none unless the game has started and the user is playing.
pub fn sight(db: State, user_id: Str, code: Str) -> Sight? {
  (contest, seat) = try seated(db, user_id, code)
  contest.sight(seat)
}

// Returns none unless the game is over and the user played.
pub fn outcome(db: State, user_id: Str, code: Str) -> Outcome? {
  (contest, _) = try seated(db, user_id, code)
  contest.outcome()
}

pub fn make_move(edit db: State, user_id: Str, code: Str, move: Move, now: Moment) {
  _ = game(db, user_id, code)
  (saved, seat) = seated(db, user_id, code) else fail calls.invalid("The game hasn't started yet.")
  var contest = saved
  contest.make_move(seat, move, now) catch refusal { fail calls.invalid(refusal.message) }
  db.contests.put(code, Private(code, contest))
}

fn seated(db: State, user_id: Str, code: Str) -> (Contest, Int)? {
  seat = try (try db.games.get(code)).seat_of(user_id)
  stored = try db.contests.get(code)
  (try stored.read(private_rows.read_as(code)), seat)
}
