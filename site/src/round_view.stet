// This round's broadcast, and the choice of what to show from it.
import ../../share/fashion { is_new, Kind }
import ../../share/scoring { max_scoops, scoop_points }
import ../../share/sight { Sight }
import ../../src/games { GamePage }
import ../../src/turns
import ./pictures { GarmentTag }
import ./television { Television }

pub view Round(game: GamePage, seen: Sight) {
  live scoops = min(seen.scoop_count(), max_scoops)

  <div class="card round">
    <Television
      key={seen.turn}
      seat={seen.seat}
      wardrobe={game.wardrobe}
      outfit={seen.broadcasts[seen.turn]}
    />
    <div class="choices">
      <h2>"Show the group one garment"</h2>
      if seen.my_calls.has(none) { <CallReminder seen={seen}/> }
      for kind in Kind.all { <Choice game={game} seen={seen} kind={kind}/> }
      <small class="muted">
        if seen.turn == 0 {
          "From the next round, one of these will change each time."
        } else {
          "Showing the new one is a scoop, but it can give your delay away. "
          <span class="scoops">"Scoops scored: {@scoops} of {max_scoops}."</span>
        }
      </small>
    </div>
  </div>
}

// There's a line either way, so that a rival's move doesn't shift the garments under the pointer.
view CallReminder(seen: Sight) {
  if not seen.has_moved() and seen.aliens.count(alien => not alien.has_moved) == 1 {
    <small class="warning" role="status">
      "Your choice will close this round, so make any calls first."
    </small>
  } else {
    <small class="muted">"You can call a delay before or after you choose a garment."</small>
  }
}

view Choice(game: GamePage, seen: Sight, kind: Kind) {
  <button
    class="plain choice choice-{kind.name}"
    aria-pressed={seen.my_pick == kind}
    on.click={await Server.turns.show(game.code, seen.turn, kind)}
  >
    <GarmentTag wardrobe={game.wardrobe} garment={seen.broadcasts[seen.turn].garment(kind)}/>
    <span class="row end">
      if is_new(seen.broadcasts, seen.turn, kind) {
        <span class="badge warning">
          if seen.scoop_count() < max_scoops { "Scoop +{scoop_points}" } else { "New" }
        </span>
      }
      if seen.my_pick == kind { <span class="badge success">"Chosen"</span> }
    </span>
  </button>
}
