// Who has moved in this turn, and what to do about those who haven't.
import locale
import tab
import ../../share/server_time { ServerTime }
import ../../share/setup { Pace }
import ../../share/sight { Alien, Sight }
import ../../share/timeline { round_count }
import ../../src/games { GamePage }
import ../../src/turns
import ./pictures { GarmentTag }
import ./players { Face, Name }
import ./words

// `has_unsent_changes` is about the player's own guesses.
pub view Crew(game: GamePage, seen: Sight, has_unsent_changes: Bool) {
  // Robots never go on without anyone.
  live has_company = game.seats.count(it => it.player is :person(_)) > 1

  <div class="card crew">
    <div class="row">
      <h2>"Aliens"</h2>
      if seen.turn > 0 {
        <small class="muted end">"Shown in round {seen.turn}"</small>
      }
    </div>
    <ul>
      for seat, alien in seen.aliens key seat {
        <CrewMember
          game={game}
          seat={seat}
          alien={alien}
          has_unsent_changes={has_unsent_changes and seat == seen.seat}
        />
      }
    </ul>
    if @has_company {
      <Deadline code={game.code} pace={game.pace} seen={seen}/>
    }
  </div>
}

view CrewMember(game: GamePage, seat: Int, alien: Alien, has_unsent_changes: Bool) {
  <li>
    <Face game={game} seat={seat}/>
    <div>
      <Name game={game} seat={seat}/>
      if has_unsent_changes {
        <small class="status warning">"Changes not sent"</small>
      } else if alien.has_moved {
        <small class="status success">"Ready"</small>
      } else if alien.is_away {
        <small class="status warning">"Away"</small>
      } else {
        <small class="status">"Thinking"</small>
      }
    </div>
    if alien.shown.last() is some(garment) {
      <GarmentTag wardrobe={game.wardrobe} garment={garment}/>
    }
  </li>
}

port Timekeeper at "/" {
  time() within 5s -> ServerTime at "GET /time"
}

view Deadline(code: Str, pace: Pace, seen: Sight) {
  var server_time: Moment? = none

  task keep_time {
    run while tab.visible and not Server.session_ended
    restart on seen.due

    loop {
      // In an outage the countdown stops, and the layout says that the page is out of date.
      @server_time = some((await Timekeeper.time()).now) catch _ { @server_time }
      await sleep(2s)
    }
  }

  now = @server_time else return

  if seen.aliens[seen.seat].is_away {
    <small class="warning">
      "You missed the last two rounds, so you have {words.duration(pace.away_time())} from the start of "
      "this one. The others may go on without you {time_until(seen.due, now, in_seconds: true)}."
    </small>
  } else if not seen.has_moved() {
    <small class={if now >= seen.due { "warning" } else { "muted" }}>
      "The others may go on without you {time_until(seen.due, now)}."
    </small>
  } else if now >= seen.due {
    <button on.click={await Server.turns.go_on(code, seen.turn)}>"Go on without them"</button>
    <small class="muted">
      if seen.turn < round_count {
        "Whoever isn't ready will show a garment at random."
      } else {
        "Whoever isn't ready will make no guesses."
      }
    </small>
  } else {
    <small class="muted">
      "You can change your mind until everyone is ready. "
      "Their time is up {time_until(seen.due, now)}."
    </small>
  }
}

// `relative_time` calls the whole last minute "now", and that's half of a live round.
fn time_until(due: Moment, now: Moment, in_seconds: Bool = false) -> Text {
  if now >= due { return "now" }
  if due - now > 1m { return locale.relative_time(due, now) }
  seconds = (due - now).ms().ceil_div(1000)
  if in_seconds { "in under {seconds.with_noun("second", "seconds")}" } else { "in under a minute" }
}
