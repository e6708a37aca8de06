// Who is ahead over a game and those before it, for a rematch's lobby and its results.
import extra/data_table
import ../../src/games { GamePage }
import ../../src/running_score { Tally }
import ./players { PlayerTag }
import ./total { Total }

pub view RunningTable(game: GamePage) {
  score = game.running_score else return

  <section class="running">
    <hgroup>
      <h2>"Running score"</h2>
      if score.counted == 0 {
        <p>"You didn't play in any earlier game, and only its players can see a game's results."</p>
      } else if score.missed > 0 {
        <p>"This leaves out {score.missed.with_noun("game", "games")} that you didn't play in."</p>
      }
    </hgroup>
    if score.counted > 0 { <Tallies game={game} tallies={score.tallies}/> }
  </section>
}

view Tallies(game: GamePage, tallies: List<Tally>) {
  live columns = [
    data_table.column("name", "Alien", cell_class: "wrap", has_data: false),
    data_table.column("games", "Games", sortable: false),
    data_table.column("wins", "Wins", sortable: false),
    data_table.column("points", "Points", sortable: false, cell_class: "card-top"),
  ]
  live listed = data_table.table(tallies, it => "{it.seat}", @columns)

  <data_table.Table table={@listed} label="Running score" class="running-score">
    view cell(tally, field) {
      match field {
        "name" => <PlayerTag game={game} seat={tally.seat}/>
        "points" => <Total points={tally.points}/>
        else => "{@listed.cell_text(tally, field)}"
      }
    }
  </data_table.Table>
}
