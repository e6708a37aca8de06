// One game, at whatever stage it has reached.
import ../../share/sight { Sight }
import ../../share/timeline { round_count }
import ../../src/games { GamePage }
import ./crew { Crew }
import ./layout { Shell }
import ./lobby_view { Lobby }
import ./round_view { Round }
import ./words

view GameScreen(code: Text) at "/games/{code}" in Shell {
  live game = await Server.games.one(code)

  <title>{@game.title}</title>
  <main class="flow">
    <header>
      <div class="row">
        <h1>{@game.title}</h1>
        <span class="badge primary stage" role="status">{words.stage(@game.sight?.turn)}</span>
      </div>
    </header>
    match @game.sight {
      none => <Lobby game={@game}/>
      some(seen) => <Playing game={@game} seen={seen}/>
    }
  </main>
}

view Playing(game: GamePage, seen: Sight) {
  <div class="desk">
    if seen.turn < round_count { <Round game={game} seen={seen}/> }
    <Crew game={game} seen={seen}/>
  </div>
}
