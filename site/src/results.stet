// The end of a game: who won, and why.
import router
import ../../share/sight { Outcome, Sight }
import ../../share/sleuthing { Lead }
import ../../src/games { GamePage }
import ../../src/rematch
import ./calls_table { CallsTable }
import ./guesses_table { GuessesTable }
import ./logbook { Logbook }
import ./players { Face }
import ./running_table { RunningTable }
import ./runway { Runway }
import ./scores_table { ScoresTable, standings_of }
import ./words

pub view Results(game: GamePage, seen: Sight, outcome: Outcome) {
  live standings = standings_of(game, outcome)
  live winners = @standings.filter(it => it.place == 1)
  live mine = outcome.endings[seen.seat]
  var leads = outcome.endings.map(ending => Lead(@mine.delay - ending.delay))

  <div class="card verdict">
    <div class="row">
      for winner in @winners key winner.seat {
        <Face game={game} seat={winner.seat}/>
      }
    </div>
    <hgroup>
      <h2>{words.victory(@winners.map(it => it.name))}</h2>
      <p>{words.own_result(@mine.delay, @mine.guesses?.get(seen.seat))}</p>
    </hgroup>
    <button
      class="primary end"
      on.click={
        code = await Server.rematch.ask(game.code)
        router.push("/games/{code}")
      }
    >
      if game.has_rematch { "Join the rematch" } else { "Play again" }
    </button>
  </div>
  <section>
    <h2>"Scores"</h2>
    <ScoresTable game={game} standings={@standings}/>
  </section>
  <RunningTable game={game}/>
  <section>
    <h2>"What Earth really wore"</h2>
    <Runway game={game} outcome={outcome} my_seat={seen.seat}/>
  </section>
  <section>
    <h2>"Who guessed what"</h2>
    <GuessesTable game={game} outcome={outcome} standings={@standings}/>
  </section>
  if game.has_calls {
    <section>
      <h2>"Who called what"</h2>
      <CallsTable game={game} outcome={outcome}/>
    </section>
  }
  <section>
    <h2>"Your logbook, as it truly lines up"</h2>
    <Logbook game={game} seen={seen} leads={@leads} on.slide={@leads[value.0] = value.1}/>
  </section>
}
