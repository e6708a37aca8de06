// Every call in a finished game, and what it won or lost.
import fields
import extra/data_table
import ../../share/setup { max_players }
import ../../share/sight { Outcome }
import ../../src/games { GamePage }
import ./players { PlayerTag }
import ./words

data ScoredCall { caller: Int, about: Int, round: Int, bet: Int, points: Int }

ScoredCall is fields.Fields

fn scored_calls(outcome: Outcome) -> List<ScoredCall> {
  var scored = List<ScoredCall>()
  for caller, ending in outcome.endings {
    for about, made in ending.calls {
      call = made else continue
      points = call.points(outcome.endings[about].delay)
      scored.push(ScoredCall { caller, about, round: call.round + 1, bet: call.bet, points })
    }
  }

  scored.sorted_by(it => (it.caller, it.round))
}

pub view CallsTable(game: GamePage, outcome: Outcome) {
  live columns = [
    data_table.column("caller", "Caller", cell_class: "wrap", has_data: false),
    data_table.column("about", "Called", cell_class: "wrap", has_data: false),
    data_table.column("round", "Round", sortable: false),
    data_table.column("bet", "Delay", sortable: false),
    data_table.column("points", "Points", sortable: false, cell_class: "card-top"),
  ]
  live listed = data_table.table(
    scored_calls(outcome),
    it => "{it.caller}-{it.about}",
    @columns,
    // so that one page has them all
    query: data_table.Query { page_size: max_players * max_players },
  )

  <data_table.Table table={@listed} label="Calls" class="all-calls" empty="Nobody made a call.">
    view cell(call, field) {
      match field {
        "caller" => <PlayerTag game={game} seat={call.caller}/>
        "about" => <PlayerTag game={game} seat={call.about}/>
        "round" => "{call.round}"
        "bet" => "{words.delay(call.bet)}"
        else => <span class="badge" class.success={call.points > 0} class.danger={call.points < 0}>
          {words.gain(call.points)}
        </span>
      }
    }
  </data_table.Table>
}
