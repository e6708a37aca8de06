// The whole history, with a bar under the stretch of it that each player received.
import ../../share/fashion { is_new, Kind }
import ../../share/sight { Outcome }
import ../../share/timeline { step_at }
import ../../src/games { GamePage }
import ./pictures { DressedAlien }
import ./words

pub view Runway(game: GamePage, outcome: Outcome, my_seat: Int) {
  <div class="card runway" role="group" aria-label="The history of fashions" tabindex="0">
    for step, outfit in outcome.history key step {
      <figure>
        <DressedAlien seat={my_seat} wardrobe={game.wardrobe} outfit={outfit}/>
        <figcaption>
          match Kind.all.first_where(kind => is_new(outcome.history, step, kind)) {
            some(kind) => "{game.wardrobe.name_of(outfit.garment(kind))}"
            none => "At first"
          }
        </figcaption>
      </figure>
    }
    for seat, ending in outcome.endings key seat {
      <div class="stretch seat-{seat} from-step-{step_at(0, ending.delay)}">
        "{game.seats[seat].name}: {words.delay(ending.delay)}"
      </div>
    }
  </div>
}
