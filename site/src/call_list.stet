// The calls that a player has made, and those that they can still make in this round.
import widgets/dialog
import ../../share/scoring { Call, right_call_points, wrong_call_cost }
import ../../share/sight { Sight }
import ../../share/timeline { Delay, max_delay, Round }
import ../../src/games { GamePage }
import ../../src/turns
import ./players { Face, Name }
import ./words

// A call that waits for the player's answer. It keeps its round, even if that closes meanwhile.
data Question { about: Int, call: Call }

pub view CallList(game: GamePage, seen: Sight) {
  var asking: Question? = none

  action send(question: Question) {
    overlap if running

    @asking = none
    await Server.turns.call(game.code, question.call.round, question.about, question.call.bet)
  }

  if Round.of(seen.turn) is some(round) {
    <div class="card calls">
      <hgroup>
        <h2>"Call a delay"</h2>
        <p>"{stakes(round)} You can call each alien once, and calls stay sealed until the end."</p>
      </hgroup>
      <ul class="tiles">
        for about, call in seen.my_calls key about {
          <CallRow
            game={game}
            about={about}
            call={call}
            on.pick={@asking = Question { about, call: Call { round, bet: value } }}
          />
        }
      </ul>
    </div>
  }
  if @asking is some(question) {
    <Confirm game={game} question={question} on.accept={send(question)} on.cancel={@asking = none}/>
  }
}

// `dialog.confirm` would go with the list as the last round closes, and not say why.
view Confirm(game: GamePage, question: Question, on.accept, on.cancel) {
  live called = game.seats[question.about]

  <dialog.AlertDialog
    class="confirm"
    aria-labelledby="call-question"
    aria-describedby="call-stakes"
    on.close={on.cancel()}
  >
    <h2 id="call-question">
      "Call {if @called.is_mine { "yourself" } else { @called.name }} {words.delay(question.call.bet)}?"
    </h2>
    <p id="call-stakes">"{stakes(question.call.round)} It can't be changed or taken back."</p>
    <div class="confirm-buttons">
      <button on.click={on.cancel()}>"Cancel"</button>
      <button class="primary" on.click={on.accept()}>"Make the call"</button>
    </div>
  </dialog.AlertDialog>
}

view CallRow(game: GamePage, about: Int, call: Call?, on.pick: Delay) {
  live name = game.seats[about].name

  <li>
    <Face game={game} seat={about}/>
    <Name game={game} seat={about}/>
    if call is some(made) {
      <MyCall call={made}/>
    } else {
      <div class="segmented">
        for bet in 0..=max_delay {
          <button aria-label="Call {@name} {bet} late" on.click={on.pick(bet)}>"{bet}"</button>
        }
      </div>
    }
  </li>
}

pub view MyCall(call: Call) {
  <span class="badge my-call">"You called {call.bet} in round {call.round + 1}"</span>
}

fn stakes(round: Round) -> Text {
  prize = right_call_points(round).with_noun("point", "points")
  "In round {round + 1} a call wins {prize} if it's right, and loses {wrong_call_cost} if it's wrong."
}
