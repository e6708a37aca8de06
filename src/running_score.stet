// Adding up the results of a game and of those that it's a rematch of.
import fields
import ../share/scoring { Score }
import ./access
import ./game { Player }
import ./lineage
import ./state { State }

pub data Tally { seat: Int, games: Int, wins: Int, points: Int }

pub Tally is fields.Fields

// `tallies` has one for each seat, with the leader's first. Only a game's players may see its
// results, so those that the reader `missed` are left out, and the rest are `counted`.
pub data RunningScore { tallies: List<Tally>, counted: Int, missed: Int }

// A finished game. Each list has an item for each of its seats.
pub data Played { players: List<Player>, scores: List<Score> }

// Returns none during the rounds and the guesses, and for a game that isn't a rematch.
pub fn of(db: State, user_id: Str, code: Str, players: [Player]) -> RunningScore? {
  spec is_in_play = db.contests.row(code) is not none and not has_finished(db, user_id, code)
  claim (result is none) == (is_in_play or every last: Text { not db.is_rematch(code, of: last) })
  claim if result is some(score) { is_ranked(score.tallies, players.size) }
  claim if result is some(score) {
    every row in score.tallies {
      is_sum(row, players[row.seat], results_up_to(db, user_id, code))
    }
  }

  latest = played(db, user_id, code)
  if db.contests.has(code) and latest is none { return none }
  earlier = lineage.earlier_codes(db, code).map(it => played(db, user_id, it))
  if earlier.is_empty() { return none }

  prove db.is_rematch(code, of: lineage.earlier_codes(db, code)[0])
  add_up(players, latest, earlier)
}

// Returns none unless the game is over and the user played.
pub fn played(db: State, user_id: Str, code: Str) -> Played? {
  claim (result is not none) == has_finished(db, user_id, code)
  claim if result is some(found) {
    db.games.row(code)?.players == found.players
      and db.contest(code)?.outcome() is some(ended)
      and found.scores == scoring.score_all(ended.endings)
  }

  outcome = try access.outcome(db, user_id, code)
  Played { players: (try db.games.get(code)).players, scores: scoring.score_all(outcome.endings) }
}

fn add_up(players: [Player], latest: Played?, earlier: [Played?]) -> RunningScore {
  claim is_ranked(result.tallies, players.size)
  claim every row in result.tallies { is_sum(row, players[row.seat], [latest] + earlier) }

  results = [latest] + earlier
  tallies = List.filled_by(players.size, seat => tally(seat, players[seat], results))
  RunningScore {
    tallies: tallies.sorted_by(it => (-it.points, it.seat)),
    counted: results.count(it => it is not none),
    missed: earlier.count(it => it is none),
  }
}

fn tally(seat: Int, player: Player, results: [Played?]) -> Tally {
  claim result.seat == seat and is_sum(result, player, results)

  var games = 0, wins = 0, points = 0
  for done, known in results {
    invariant is_sum(Tally { seat, games, wins, points }, player, results[..done])

    Played { players, scores } = known else continue
    seat_then = players.find(player) else continue
    games += 1
    if scoring.place(scores, seat_then) == 1 { wins += 1 }
    points += scores[seat_then].total()
  }

  Tally { seat, games, wins, points }
}

// ## The running score as NOTES.md gives it

spec fn has_finished(db: State, user_id: Str, code: Str) -> Bool {
  db.contest(code)?.outcome() is not none
    and db.games.row(code) is some(found)
    and found.players.has(:person(user_id))
}

spec fn results_up_to(db: State, user_id: Str, code: Str) -> [Played?] {
  [played(db, user_id, code)] + lineage.earlier_codes(db, code).map(it => played(db, user_id, it))
}

// Each seat has one row. The most points come first, and equal points go in seat order.
spec fn is_ranked(rows: [Tally], seat_count: Int) -> Bool {
  rows.size == seat_count
    and every row in rows { 0 <= row.seat < seat_count }
    and every seat in 0..seat_count {
      any row in rows { row.seat == seat }
    }
    and every i in 1..rows.size {
      rows[i - 1].points > rows[i].points
        or (rows[i - 1].points == rows[i].points and rows[i - 1].seat <= rows[i].seat)
    }
}

spec fn is_sum(row: Tally, player: Player, results: [Played?]) -> Bool {
  row.games == results.count(known => score_in(known, player) is not none)
    and row.wins == results.count(known => has_won(known, player))
    and row.points == results.sum(known => score_in(known, player)?.total() else 0)
}

spec fn score_in(known: Played?, player: Player) -> Score? {
  Played { players, scores } = try known
  scores.get(try players.find(player))
}

spec fn has_won(known: Played?, player: Player) -> Bool {
  (some(own), some(all)) = (score_in(known, player), known?.scores) else return false
  every other in all { other.total() <= own.total() }
}
