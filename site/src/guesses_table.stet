// What each player guessed of each seat, beside the truth.
import extra/data_table
import ../../share/sight { Outcome }
import ../../src/games { GamePage }
import ./players { PlayerTag }
import ./scores_table { Standing }

// Each row is a guesser, and each further column has the number of a seat for its field.
pub view GuessesTable(game: GamePage, outcome: Outcome, standings: List<Standing>) {
  live columns = [data_table.column("name", "Guesser", sortable: false, cell_class: "wrap")]
    + standings.map(
      it => data_table.column("{it.seat}", "{it.name} was {it.delay}", has_data: false)
    )
  live guesses = data_table.table(standings, it => "{it.seat}", @columns)

  <data_table.Table table={@guesses} label="Guesses" class="guesses">
    view cell(guesser, field) {
      if field.to_int() is some(about) {
        match outcome.endings[guesser.seat].guesses?.get(about) {
          none => <span class="muted">"No guess"</span>
          some(guess) if guess == outcome.endings[about].delay => <span class="badge success">
            "{guess}, right"
          </span>
          some(guess) => <span class="badge danger">"{guess}, wrong"</span>
        }
      } else {
        <PlayerTag game={game} seat={guesser.seat}/>
      }
    }
  </data_table.Table>
}
