// The last turn, in which a player guesses everyone's delay.
import storage
import widgets/toasts
import ../../share/scoring { Call, own_delay_points, rival_points }
import ../../share/sight { Sight }
import ../../share/sleuthing { Lead }
import ../../share/timeline { Delay, max_delay }
import ../../src/games { GamePage }
import ../../src/turns
import ./call_list { MyCall }
import ./players { Face, Name }

// What's in a player's form, and how that compares with the guesses that they last sent.
pub helper guess_draft(code: Text, seen: Sight) {
  // These are the changes that haven't been sent, by seat. The rest show what the server has.
  live unsent = storage.slot("guesses-{code}", Map<Int, Delay>())

  pub live chosen = List.filled_by(seen.aliens.size, seat => {
    if @unsent.value.has(seat) { @unsent.value.get(seat) } else { seen.my_guesses?.get(seat) }
  })

  live guesses = @chosen.filter_map(delay => delay)
  pub live is_sent = seen.my_guesses == @guesses
  pub live has_unsent_changes = seen.my_guesses is not none and not @is_sent

  pub fn pick(seat: Int, delay: Delay) {
    @unsent.change(it => { it[seat] = delay })
  }

  pub fn send() {
    sent = copy @guesses
    await Server.turns.guess(code, sent)
    @unsent.change(it => it.retain((seat, delay) => delay != sent[seat]))
  }
}

// `leads` is how the player has slid the logbook's rows.
pub view GuessForm(game: GamePage, seen: Sight, draft: guess_draft, leads: List<Lead>) {
  fn copy_from_logbook() {
    if sleuthing.delays_from(leads) is some(delays) {
      for seat, delay in delays { draft.pick(seat, delay) }
    } else {
      toasts.show(
        "Your logbook has two aliens more than {max_delay} steps apart, which can't be.",
        kind: :warning,
      )
    }
  }

  <form class="card" on.submit={await draft.send()}>
    <hgroup>
      <h2>"How many steps late is everyone?"</h2>
      <p>
        "Someone is on time, and someone is late. Your own delay is worth {own_delay_points} points, "
        "and each rival's is worth {rival_points}."
      </p>
    </hgroup>
    for seat, delay in draft.chosen key seat {
      <DelayPicker
        game={game}
        seat={seat}
        chosen={delay}
        call={seen.my_calls.get(seat) else none}
        on.pick={draft.pick(seat, value)}
      />
    }
    <footer>
      <button type="button" on.click={copy_from_logbook()}>"Copy from my logbook"</button>
      <button class="primary" disabled={draft.is_sent or draft.chosen.has(none)}>
        if draft.is_sent { "Guesses sent" } else { "Send my guesses" }
      </button>
      if draft.has_unsent_changes {
        <p class="alert warning unsent" role="alert">
          "Your changes aren't sent. Until you send them, your earlier guesses count."
        </p>
      }
    </footer>
  </form>
}

view DelayPicker(game: GamePage, seat: Int, chosen: Delay?, call: Call?, on.pick: Delay) {
  live name = game.seats[seat].name

  <div class="picker">
    <Face game={game} seat={seat}/>
    <Name game={game} seat={seat}/>
    if call is some(made) { <div class="called"><MyCall call={made}/></div> }
    <div class="segmented">
      for delay in 0..=max_delay {
        <button
          type="button"
          aria-label="{@name} is {delay} late"
          aria-pressed={chosen == delay}
          on.click={on.pick(delay)}
        >
          "{delay}"
        </button>
      }
    </div>
  </div>
}
