// One game, at whatever stage it has reached.
import ../../src/games
import ./layout { Shell }
import ./lobby_view { Lobby }

view GameScreen(code: Text) at "/games/{code}" in Shell {
  live game = await Server.games.one(code)

  <title>{@game.title}</title>
  <main class="flow">
    <header>
      <h1>{@game.title}</h1>
    </header>
    if @game.sight is none { <Lobby game={@game}/> }
  </main>
}
