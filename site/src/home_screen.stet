// The first screen: ways into a game, and the games that the user has a seat in.
import calls
import router
import extra/data_table
import ../../src/my_games { Finished, Ongoing }
import ./how_to_play { Banner, HowToPlay }
import ./layout { Shell }
import ./words

view HomeScreen() at "/" in Shell {
  live mine = await Server.my_games.list()

  fn find(code: Text) {
    letters = code.upper_ascii().bytes.filter(it => it is 'A'..='Z' | '0'..='9').utf8_lossy()
    if letters.is_empty() { fail calls.invalid("Enter a game's code.", field: "code") }
    router.push("/games/{letters}")
  }

  <main class="flow">
    <Banner title="How far behind the times are you?">
      <div class="row">
        <a class="button primary" href="/host">"Host a game"</a>
        <span class="muted">"or"</span>
        <form class="row" on.submit={find(form)}>
          <input
            name="code"
            aria-label="Game code"
            placeholder="Game code"
            autocomplete="off"
            required
          />
          <button>"Join"</button>
        </form>
      </div>
    </Banner>
    <section>
      <h2>"On the air"</h2>
      if @mine.ongoing.is_empty() {
        <p class="muted">
          "You aren't in a game. Host one for your friends, or to practice against robots."
        </p>
      } else {
        <ul class="tiles">
          for game in @mine.ongoing { <OngoingCard game={game}/> }
        </ul>
      }
    </section>
    if not @mine.finished.is_empty() {
      <section>
        <h2>"Past games"</h2>
        <PastGames finished={@mine.finished}/>
      </section>
    }
    <section>
      <h2>"How to play"</h2>
      <HowToPlay/>
    </section>
  </main>
}

view OngoingCard(game: Ongoing) {
  <li>
    <a class="card ongoing" href="/games/{game.code}">
      <strong>{game.title}</strong>
      <small class="muted">{game.players}</small>
      <span class="row">
        <span class="badge">{words.stage(game.turn)}</span>
        if game.is_my_move { <span class="badge warning">"Your move"</span> }
      </span>
    </a>
  </li>
}

view PastGames(finished: List<Finished>) {
  live columns = [
    data_table.column("title", "Game", cell_class: "wrap"),
    data_table.column("players", "Aliens", sortable: false, cell_class: "wrap"),
    data_table.column("created", "Hosted"),
    data_table.column("place", "Your place"),
    data_table.column("points", "Your points"),
  ]
  live past = data_table.table(finished, game => game.code, @columns, default_sort: "-created")

  <data_table.Table table={@past} label="Past games" class="past">
    view cell(game, field) {
      match field {
        "title" => <a class="row-link" href="/games/{game.code}">{game.title}</a>
        "place" => "{words.place(game.place)}"
        "points" => "{words.points(game.points)}"
        else => "{@past.cell_text(game, field)}"
      }
    }
  </data_table.Table>
  if @past.page_count > 1 { <data_table.Footer table={@past}/> }
}
