// Calls, as the server takes them.
import tasks
import server/scenarios { TestClient, kill, move_clock, start, stored_rows }
import ../share/scoring { Call }
import ../share/sight { Sight }
import ../share/timeline { Delay }
import ./account { joined, signed_in }
import ./helpers {
  dealt_to, go_on_alone, hosted_by, outcome_of, play_out, play_rounds, sight_of, started_by,
}
import ./main { play }
import ./turns

with scenarios

fn expect_refusal(player: TestClient, code: Str, round: Int, about: Int, reason: Str) {
  before = stored_rows("contests")
  expect player.send(Server.turns.call(code, round, about, 1)) fails e
    and e.message.contains(reason)
  expect stored_rows("contests") == before
}

test "a call that breaks a rule is refused, and changes nothing" {
  play(() => {
    players = [joined("ann"), joined("bo")]
    (ann, code) = (players[0], started_by(players))
    expect_refusal(ann, hosted_by(ann), 0, 0, "hasn't started")
    expect_refusal(ann, started_by(players, has_calls: false), 0, 1, "has no calls")
    expect_refusal(joined("mal"), code, 0, 1, "started without you")
    for about in [-1, 2] { expect_refusal(ann, code, 0, about, "no such seat") }

    ann.send(Server.turns.call(code, 0, 1, 2))
    expect_refusal(ann, code, 0, 1, "already called")
    play_rounds(players, code, 1, showing: :shoes)
    expect_refusal(ann, code, 1, 1, "already called")
    for round in [0, 2] { expect_refusal(ann, code, round, 0, "isn't open") }

    play_rounds(players, code, 8, showing: :shoes)
    for round in [7, 8] { expect_refusal(ann, code, round, 0, "isn't open") }
    play_out(players, code)
    for round in [7, 9] { expect_refusal(ann, code, round, 0, "is over") }
    expect outcome_of(ann, code).endings.map(it => it.calls)
      == [[none, some(Call { round: 0, bet: 2 })], [none, none]]
  })
}

test "a call's delay is from 0 to 3" {
  play(() => {
    (ann, bet) = (joined("ann"), each(-1, 3, 4))
    code = started_by([copy ann], robots: 1)
    reply = ann.with_header("idempotency-key", "first-request")
      .post("/_calls/turns/call", "\{\"code\":\"{code}\",\"round\":0,\"about\":1,\"bet\":{bet}}")
    expect reply.contains("Choose a delay from 0 to 3.") == (bet != 3)
    expect (sight_of(ann, code).my_calls[1] is none) == (bet != 3)
  })
}

test "after a restart a player has their call on another device, with no sign that it's right" {
  play(() => {
    players = [joined("ann"), joined("bo")]
    (code, bet) = (dealt_to(players, [0, 2]), Delay(each(0, 3)))
    play_rounds(players, code, 1, showing: :shoes)
    before = sight_of(players[1], code)
    players[1].send(Server.turns.call(code, 1, 0, bet))
    kill()
    start([])
    expect sight_of(signed_in("bo"), code)
      == Sight { ..before, my_calls: [some(Call { round: 1, bet }), none] }
  })
}

test "a player who is away stays away after a call, and has no more time" {
  play(() => {
    players = [joined("ann"), joined("bo")]
    (ann, code) = (players[0], dealt_to(players, [0, 2]))
    for round in 0..2 { go_on_alone(ann, code, round, after: 2m) }
    ann.send(Server.turns.show(code, 2, :hat))
    move_clock(10s)
    players[1].send(Server.turns.call(code, 2, 0, 0))
    seen = sight_of(players[1], code)
    expect seen.turn == 2 and seen.aliens[1].is_away
    move_clock(19s)
    expect ann.send(Server.turns.go_on(code, 2)) fails e and e.message.contains("still have time")
    move_clock(1s)
    ann.send(Server.turns.go_on(code, 2))

    play_out(players, code)
    expect scoring.score_all(outcome_of(ann, code).endings).map(it => it.calls) == [0, 6]
  })
}

test "two calls on one seat race with the round's end, and at most one is made, in that round" {
  play(() => {
    players = [joined("ann"), joined("bo")]
    code = started_by(players)
    play_rounds(players[..1], code, 1)
    steps = [
      (0, Server.turns.call(code, 0, 1, 0)),
      (0, Server.turns.call(code, 0, 1, 1)),
      (1, Server.turns.show(code, 0, :hat)),
    ]
    simulate(only: [], () => {
      are_saved = tasks.map_index(3, i => players[steps[i].0].post_call(steps[i].1).status() == 200)
      seen = sight_of(players[0], code)
      expect are_saved[2] and seen.turn == 1 and not (are_saved[0] and are_saved[1])
      expect seen.my_calls[1] == are_saved[..2].find(true).map(bet => Call { round: 0, bet })
    })
  })
}

test "a call that's sent again after a crash is made once, and isn't refused as a second" {
  play(() => {
    ann = joined("ann")
    code = started_by([ann], robots: 1)
    with_one_key = ann.with_header("idempotency-key", "first-request")
    _ = simulate(() => with_one_key.post_call(Server.turns.call(code, 0, 1, 2)))
    with_one_key.send(Server.turns.call(code, 0, 1, 2))
    expect sight_of(ann, code).my_calls == [none, some(Call { round: 0, bet: 2 })]
  })
}
