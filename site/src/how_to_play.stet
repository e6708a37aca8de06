// The game, explained to someone who is new to it.
import icons { Icon }
import widgets/dialog
import ../../share/fashion { Outfit, Wardrobe }
import ../../share/scoring {
  fooling_points, max_scoops, own_delay_points, rival_points, right_call_points, scoop_points,
  wrong_call_cost,
}
import ../../share/setup { Pace }
import ../../share/timeline { round_count }
import ./pictures { DressedAlien }
import ./words

// A heading, beside four aliens who are each one step further behind.
pub view Banner(title: Str, children: view()) {
  <div class="banner">
    <div class="stack">
      <h1>{title}</h1>
      <p class="muted">
        "Earth's fashion news takes a while to cross the galaxy, and nobody knows how late theirs is. "
        "Compare outfits with your fellow aliens, and work it out."
      </p>
      children()
    </div>
    <Parade/>
  </div>
}

view Parade() {
  live wardrobe = Wardrobe {
    hats: ["Gold crown", "Red fez"],
    coats: ["Purple cape", "Teal blazer"],
    shoes: ["Pink skates", "Green wellies"],
  }

  <div class="parade">
    for delay, outfit in parade_outfits key delay {
      <figure>
        <DressedAlien seat={delay} wardrobe={@wardrobe} outfit={outfit}/>
        <figcaption>{words.delay(delay)}</figcaption>
      </figure>
    }
  </div>
}

const parade_outfits = [
  Outfit { hat: 0, coat: 0, shoes: 0 },
  Outfit { hat: 1, coat: 0, shoes: 0 },
  Outfit { hat: 1, coat: 1, shoes: 0 },
  Outfit { hat: 1, coat: 1, shoes: 1 },
]

pub view HowToPlay() {
  <ol class="tiles steps">
    <Step title="Watch your broadcast">
      "Earth's fashion changes one garment at a time. Your news runs 0 to 3 steps late, by the same "
      "amount all game. Someone is always on time, and someone is late, but rivals may share a delay."
    </Step>
    <Step title="Show one garment">
      "Each round, everyone shows their hat, coat or shoes, and nobody can lie. "
      "The one that has just changed is a scoop. "
      "Your first {max_scoops} score {scoop_points} point each, but help rivals to date your news."
    </Step>
    <Step title="See who foresees you">
      "If a rival's hat only reaches your news two rounds later, they're likely two or more steps "
      "ahead of you. Whoever is furthest ahead is on time."
    </Step>
    <Step title="Call a delay early">
      "In any round you can call anyone's delay, even your own, once each. A right call wins "
      "{right_call_points(0)} points in round 1, down to {right_call_points(round_count - 1)} in round {round_count}, "
      "and a wrong one loses {wrong_call_cost}. Calls are sealed until the end, and can't be changed."
    </Step>
    <Step title="Guess, after eight rounds">
      "Score {own_delay_points} points for your own delay, {rival_points} for each rival's, and "
      "{fooling_points} for each rival who gets yours wrong."
    </Step>
  </ol>
  <ul class="notes muted">
    <li>
      "A round has {words.duration(Pace.live.round_time)} in a live game, or "
      "{words.duration(Pace.slow.round_time)} in a slow one, and then the others may go on without you. "
      "If you miss two in a row you're away, and have only {words.duration(Pace.live.away_time())} or "
      "{words.duration(Pace.slow.away_time())} a round until you choose a garment again. "
      "Everyone has the full time for the guesses."
    </li>
    <li>
      "A call isn't a move, so you still have to choose a garment. If yours would close the round, call "
      "first. Your guesses can differ from your calls, and a total can be below zero. Robots call too. "
      "The host can turn calls off, and the lobby says whether a game has them."
    </li>
    <li>
      "The logbook puts an eye on each garment that you showed. A rival's garment that you slide past "
      "the first or last round is neither a match nor a clash."
    </li>
    <li>
      "The host plays too, and knows no more than you. Someone whom they remove from the lobby can't "
      "come back to that game, but someone who left by themselves can."
    </li>
    <li>"After a game you can join its rematch, or open another if there's no seat for you."</li>
    <li>
      "A rematch's lobby and results have a running score, which adds up each alien's games, wins and "
      "points, back to the first game. A shared first place is a win for each. You aren't shown games "
      "that you didn't play in, so yours leaves those out."
    </li>
  </ul>
}

view Step(title: Str, children: view()) {
  <li class="card"><h3>{title}</h3><p class="muted">children()</p></li>
}

pub view HelpButton() {
  var is_open = false

  <button class="ghost end" on.click={@is_open = true}>
    <Icon name={icons.book_open}/>"How to play"
  </button>
  if @is_open {
    <dialog.Dialog aria-label="The rules" class="help" on.close={@is_open = false}>
      <div class="stack">
        <div class="row">
          <h2>"How to play"</h2>
          <button class="end" on.click={@is_open = false}>"Close"</button>
        </div>
        <HowToPlay/>
      </div>
    </dialog.Dialog>
  }
}
