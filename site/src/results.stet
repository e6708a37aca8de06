// The end of a game: who won, and why.
import fields
import router
import extra/data_table
import ../../share/scoring { Score }
import ../../share/setup { max_players }
import ../../share/sight { Outcome, Sight }
import ../../share/sleuthing { Lead }
import ../../src/games { GamePage }
import ../../src/rematch
import ../../src/running_score { Tally }
import ./logbook { Logbook }
import ./players { Face, PlayerTag }
import ./runway { Runway }
import ./words

data Standing { seat: Int, name: Text, place: Int, delay: Int, score: Score, total: Int }

Standing is fields.Fields

pub view Results(game: GamePage, seen: Sight, outcome: Outcome) {
  live standings = standings_of(game, outcome)
  live winners = @standings.filter(it => it.place == 1)
  live mine = outcome.endings[seen.seat]
  var leads = outcome.endings.map(ending => Lead(@mine.delay - ending.delay))

  <div class="card verdict">
    <div class="row">
      for winner in @winners key winner.seat {
        <Face game={game} seat={winner.seat}/>
      }
    </div>
    <hgroup>
      <h2>{words.victory(@winners.map(it => it.name))}</h2>
      <p>{words.own_result(@mine.delay, @mine.guesses?.get(seen.seat))}</p>
    </hgroup>
    <button
      class="primary end"
      on.click={
        code = await Server.rematch.ask(game.code)
        router.push("/games/{code}")
      }
    >
      if game.has_rematch { "Join the rematch" } else { "Play again" }
    </button>
  </div>
  <section>
    <h2>"Scores"</h2>
    <Scores game={game} standings={@standings}/>
  </section>
  <RunningTable game={game}/>
  <section>
    <h2>"What Earth really wore"</h2>
    <Runway game={game} outcome={outcome} my_seat={seen.seat}/>
  </section>
  <section>
    <h2>"Who guessed what"</h2>
    <Guesses game={game} outcome={outcome} standings={@standings}/>
  </section>
  if game.has_calls {
    <section>
      <h2>"Who called what"</h2>
      <AllCalls game={game} outcome={outcome}/>
    </section>
  }
  <section>
    <h2>"Your logbook, as it truly lines up"</h2>
    <Logbook game={game} seen={seen} leads={@leads} on.slide={@leads[value.0] = value.1}/>
  </section>
}

fn standings_of(game: GamePage, outcome: Outcome) -> List<Standing> {
  scores = scoring.score_all(outcome.endings)
  List.filled_by(scores.size, seat => Standing {
    seat,
    name: game.seats[seat].name,
    place: scoring.place(scores, seat),
    delay: outcome.endings[seat].delay,
    score: scores[seat],
    total: scores[seat].total(),
  })
}

view Scores(game: GamePage, standings: List<Standing>) {
  live columns = [
    data_table.column("name", "Alien", cell_class: "wrap"),
    data_table.column("place", "Place", cell_class: "card-top"),
    data_table.column("delay", "True delay"),
    data_table.column("score.own_delay", "Knew their own"),
    data_table.column("score.rivals", "Read rivals"),
    data_table.column("score.fooling", "Fooled rivals"),
    data_table.column("score.scoops", "Scoops"),
    data_table.column("score.calls", "Calls"),
    data_table.column("total", "Points"),
  ].filter(column => game.has_calls or column.field != "score.calls")
  live scores = data_table.table(standings, it => "{it.seat}", @columns, default_sort: "place")

  <data_table.Table table={@scores} label="Scores" class="scores">
    view cell(standing, field) {
      match field {
        "name" => <PlayerTag game={game} seat={standing.seat}/>
        "place" => "{words.place(standing.place)}"
        "delay" => "{words.delay(standing.delay)}"
        "score.calls" => "{words.gain(standing.score.calls)}"
        "total" => <Total points={standing.total}/>
        else => "+{@scores.cell_text(standing, field)}"
      }
    }
  </data_table.Table>
}

// Who is ahead over a game and those before it. A rematch's lobby has this too.
pub view RunningTable(game: GamePage) {
  score = game.running_score else return

  <section class="running">
    <hgroup>
      <h2>"Running score"</h2>
      if score.counted == 0 {
        <p>"You didn't play in any earlier game, and only its players can see a game's results."</p>
      } else if score.missed > 0 {
        <p>"This leaves out {score.missed.with_noun("game", "games")} that you didn't play in."</p>
      }
    </hgroup>
    if score.counted > 0 { <Tallies game={game} tallies={score.tallies}/> }
  </section>
}

data TallyRow { tally: Tally }

TallyRow is fields.Fields

view Tallies(game: GamePage, tallies: List<Tally>) {
  live columns = [
    data_table.column("name", "Alien", cell_class: "wrap", has_data: false),
    data_table.column("tally.games", "Games", sortable: false),
    data_table.column("tally.wins", "Wins", sortable: false),
    data_table.column("tally.points", "Points", sortable: false, cell_class: "card-top"),
  ]
  live listed =
    data_table.table(tallies.map(tally => TallyRow { tally }), it => "{it.tally.seat}", @columns)

  <data_table.Table table={@listed} label="Running score" class="running-score">
    view cell(row, field) {
      match field {
        "name" => <PlayerTag game={game} seat={row.tally.seat}/>
        "tally.points" => <Total points={row.tally.points}/>
        else => "{@listed.cell_text(row, field)}"
      }
    }
  </data_table.Table>
}

// Each row is a guesser, and each further column has the number of a seat for its field.
view Guesses(game: GamePage, outcome: Outcome, standings: List<Standing>) {
  live columns = [data_table.column("name", "Guesser", sortable: false, cell_class: "wrap")]
    + standings.map(
      it => data_table.column("{it.seat}", "{it.name} was {it.delay}", has_data: false)
    )
  live guesses = data_table.table(standings, it => "{it.seat}", @columns)

  <data_table.Table table={@guesses} label="Guesses" class="guesses">
    view cell(guesser, field) {
      if field.to_int() is some(about) {
        match outcome.endings[guesser.seat].guesses?.get(about) {
          none => <span class="muted">"No guess"</span>
          some(guess) if guess == outcome.endings[about].delay => <span class="badge success">
            "{guess}, right"
          </span>
          some(guess) => <span class="badge danger">"{guess}, wrong"</span>
        }
      } else {
        <PlayerTag game={game} seat={guesser.seat}/>
      }
    }
  </data_table.Table>
}

data ScoredCall { caller: Int, about: Int, round: Int, bet: Int, points: Int }

ScoredCall is fields.Fields

fn scored_calls(outcome: Outcome) -> List<ScoredCall> {
  var scored = List<ScoredCall>()
  for caller, ending in outcome.endings {
    for about, made in ending.calls {
      call = made else continue
      points = call.points(outcome.endings[about].delay)
      scored.push(ScoredCall { caller, about, round: call.round + 1, bet: call.bet, points })
    }
  }

  scored.sorted_by(it => (it.caller, it.round))
}

view AllCalls(game: GamePage, outcome: Outcome) {
  live columns = [
    data_table.column("caller", "Caller", cell_class: "wrap", has_data: false),
    data_table.column("about", "Called", cell_class: "wrap", has_data: false),
    data_table.column("round", "Round", sortable: false),
    data_table.column("bet", "Delay", sortable: false),
    data_table.column("points", "Points", sortable: false, cell_class: "card-top"),
  ]
  live listed = data_table.table(
    scored_calls(outcome),
    it => "{it.caller}-{it.about}",
    @columns,
    // so that one page has them all
    query: data_table.Query { page_size: max_players * max_players },
  )

  <data_table.Table table={@listed} label="Calls" class="all-calls" empty="Nobody made a call.">
    view cell(call, field) {
      match field {
        "caller" => <PlayerTag game={game} seat={call.caller}/>
        "about" => <PlayerTag game={game} seat={call.about}/>
        "round" => "{call.round}"
        "bet" => "{words.delay(call.bet)}"
        else => <span class="badge" class.success={call.points > 0} class.danger={call.points < 0}>
          {words.gain(call.points)}
        </span>
      }
    }
  </data_table.Table>
}

view Total(points: Int) {
  <strong class="total" class.below-zero={points < 0}>{words.points(points)}</strong>
}
