// Each player's points in a finished game, and where they came from.
import fields
import extra/data_table
import ../../share/scoring { Score }
import ../../share/sight { Outcome }
import ../../src/games { GamePage }
import ./players { PlayerTag }
import ./total { Total }
import ./words

pub data Standing { seat: Int, name: Text, place: Int, delay: Int, score: Score, total: Int }

pub Standing is fields.Fields

pub fn standings_of(game: GamePage, outcome: Outcome) -> List<Standing> {
  scores = scoring.score_all(outcome.endings)
  List.filled_by(scores.size, seat => Standing {
    seat,
    name: game.seats[seat].name,
    place: scoring.place(scores, seat),
    delay: outcome.endings[seat].delay,
    score: scores[seat],
    total: scores[seat].total(),
  })
}

pub view ScoresTable(game: GamePage, standings: List<Standing>) {
  live columns = [
    data_table.column("name", "Alien", cell_class: "wrap"),
    data_table.column("place", "Place", cell_class: "card-top"),
    data_table.column("delay", "True delay"),
    data_table.column("score.own_delay", "Knew their own"),
    data_table.column("score.rivals", "Read rivals"),
    data_table.column("score.fooling", "Fooled rivals"),
    data_table.column("score.scoops", "Scoops"),
    data_table.column("score.calls", "Calls"),
    data_table.column("total", "Points"),
  ].filter(column => game.has_calls or column.field != "score.calls")
  live scores = data_table.table(standings, it => "{it.seat}", @columns, default_sort: "place")

  <data_table.Table table={@scores} label="Scores" class="scores">
    view cell(standing, field) {
      match field {
        "name" => <PlayerTag game={game} seat={standing.seat}/>
        "place" => "{words.place(standing.place)}"
        "delay" => "{words.delay(standing.delay)}"
        "score.calls" => "{words.gain(standing.score.calls)}"
        "total" => <Total points={standing.total}/>
        else => "+{@scores.cell_text(standing, field)}"
      }
    }
  </data_table.Table>
}
