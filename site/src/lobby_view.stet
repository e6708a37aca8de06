// A game that hasn't started, as its host, a player or someone who is invited sees it.
import browser
import icons { Icon }
import router
import widgets/dialog
import widgets/toasts
import ../../share/fashion { Garment, Kind, Wardrobe }
import ../../share/notices { removal_notice }
import ../../share/setup { max_players, min_players }
import ../../src/games { GamePage, Occupant }
import ../../src/lobby
import ./pictures { GarmentTag }
import ./players { Face }
import ./running_table { RunningTable }
import ./words

pub view Lobby(game: GamePage) {
  live is_hosting = game.seats.any(it => it.is_mine and it.is_host)

  <div class="card invitation">
    <div>
      <p class="muted">"Rivals join with this code"</p>
      <p class="code">{words.code(game.code)}</p>
    </div>
    <button on.click={copy_link()}><Icon name={icons.link}/>"Copy link"</button>
    <div class="row end">
      if @is_hosting { <HostButtons game={game}/> } else { <GuestButtons game={game}/> }
    </div>
  </div>
  <section>
    <header>
      <hgroup>
        <h2>"Aliens"</h2>
        <p>"{game.seats.size} of {max_players} seats taken, with {game.pace.detail}."</p>
        <p>
          if game.has_calls { "This game has calls." } else { "This game has no calls." }
        </p>
      </hgroup>
      if @is_hosting and game.seats.size < max_players {
        <button on.click={await Server.lobby.add_robot(game.code)}>
          <Icon name={icons.bot}/>"Add a robot"
        </button>
      }
    </header>
    <ul class="tiles">
      for seat, occupant in game.seats key occupant.player {
        <SeatCard
          game={game}
          seat={seat}
          occupant={occupant}
          may_remove={@is_hosting and not occupant.is_host}
        />
      }
    </ul>
  </section>
  <RunningTable game={game}/>
  <section>
    <h2>"Earth's wardrobe"</h2>
    <Rails wardrobe={game.wardrobe}/>
  </section>
}

action copy_link() {
  skip if running

  if await Clipboard.write("{window.origin}{router.url}") {
    toasts.show("Link copied.", kind: :success)
  } else {
    toasts.show("This browser wouldn't copy it. Send them this page's address.", kind: :warning)
  }
}

view HostButtons(game: GamePage) {
  live needs_rival = game.seats.size < min_players

  if @needs_rival {
    <span class="muted">"You need a rival, even if it's a robot."</span>
  }
  <button
    class="ghost"
    on.click={
      if await dialog.confirm("Call this game off?", accept: "Call it off", is_destructive: true) {
        await Server.lobby.call_off(game.code)
        router.replace("/")
      }
    }
  >
    "Call off"
  </button>
  <button class="primary" disabled={@needs_rival} on.click={await Server.lobby.start(game.code)}>
    "Start the broadcasts"
  </button>
}

view GuestButtons(game: GamePage) {
  if game.seats.any(it => it.is_mine) {
    <span role="status">"You're in. Waiting for the host to start."</span>
    <button on.click={await Server.lobby.leave(game.code)}>"Leave"</button>
  } else if game.was_removed {
    <span role="status">{removal_notice}</span>
  } else if game.seats.size < max_players {
    <button class="primary" on.click={await Server.lobby.join(game.code)}>"Take a seat"</button>
  } else {
    <span>"This game is full."</span>
  }
}

view SeatCard(game: GamePage, seat: Int, occupant: Occupant, may_remove: Bool) {
  <li class="card seat">
    <Face game={game} seat={seat}/>
    <strong>{occupant.name}</strong>
    if occupant.is_host { <span class="badge">"Host"</span> }
    if occupant.is_mine { <span class="badge primary">"You"</span> }
    if may_remove {
      <button
        class="ghost icon end"
        aria-label="Remove {occupant.name}"
        on.click={await remove(game.code, occupant)}
      >
        <Icon name={icons.x}/>
      </button>
    }
  </li>
}

fn remove(code: Str, occupant: Occupant) {
  is_sure = occupant.player is :robot(_)
    or await dialog.confirm(
      "Remove {occupant.name}?",
      detail: "They can never take a seat in this game again.",
      accept: "Remove them",
      is_destructive: true,
    )

  if is_sure and not await Server.lobby.remove(code, occupant.player) {
    toasts.show("{occupant.name} had already gone, so nobody was removed.", kind: :warning)
  }
}

view Rails(wardrobe: Wardrobe) {
  <div class="columns">
    for kind in Kind.all {
      <ul class="card rail" aria-label={kind.plural}>
        for index in 0..wardrobe.rail(kind).size {
          <li><GarmentTag wardrobe={wardrobe} garment={Garment { kind, index }}/></li>
        }
      </ul>
    }
  </div>
}
