// Adding up the results of a game and of those that it's a rematch of.
import ../share/scoring { Score }
import ./access
import ./game { Player }
import ./state { State }

pub data Tally { seat: Int, games: Int, wins: Int, points: Int }

// `tallies` has one for each seat, with the leader's first. Only a game's players may see its
// results, so those that the reader `missed` are left out, and the rest are `counted`.
pub data RunningScore { tallies: List<Tally>, counted: Int, missed: Int }

// A finished game. Each list has an item for each of its seats.
data Played { players: List<Player>, scores: List<Score> }

// Returns none during the rounds and the guesses, and for a game that isn't a rematch.
pub fn of(db: State, user_id: Str, code: Str, players: [Player]) -> RunningScore? {
  is_over = access.outcome(db, user_id, code) is not none
  if db.contests.has(code) and not is_over { return none }
  earlier = access.earlier_codes(db, code)
  if earlier.is_empty() { return none }

  codes = if is_over { [Text(code)] + earlier } else { earlier }
  known = codes.filter_map(it => played(db, user_id, it))
  tallies = List.filled_by(players.size, seat => tally(seat, players[seat], known))
  RunningScore {
    tallies: tallies.sorted_by(it => (-it.points, it.seat)),
    counted: known.size,
    missed: codes.size - known.size,
  }
}

// Returns none unless the game is over and the user played.
fn played(db: State, user_id: Str, code: Str) -> Played? {
  outcome = try access.outcome(db, user_id, code)
  Played { players: (try db.games.get(code)).players, scores: scoring.score_all(outcome.endings) }
}

fn tally(seat: Int, player: Player, known: [Played]) -> Tally {
  var games = 0, wins = 0, points = 0
  for Played { players, scores } in known {
    seat_then = players.find(player) else continue
    games += 1
    if scoring.place(scores, seat_then) == 1 { wins += 1 }
    points += scores[seat_then].total()
  }

  Tally { seat, games, wins, points }
}
