import server/access_test { Customer }
import server/scenarios { Reply, TestClient, anonymous, wait }
import server/two_worlds
import ./account { joined, signed_in }
import ./deal { Deal, deal_of, rolls_giving }
import ./dice
import ./helpers { hosted_by, known_deal, lobby_of, play_rounds, sight_of, started_by }
import ./lobby
import ./main { play }
import ./people { invited }
import ./rematch
import ./turns

// This fails if a user can see or change what's another's, or use what's only for staff. It finds
// each export by itself.
test "each route keeps users apart" with scenarios {
  set_time_limit(5m)
  access_test.run(play, set_up_users, [
    :shared("/_calls/account/join"),
    :shared("/_calls/reset/*"),

    // A lobby is open to whoever has its code.
    :shared("/_calls/games/one /_calls/lobby/join /_calls/lobby/leave"),
  ])
}

// The test above lets a `:shared` route send anything. This one plays a scene twice, changing only
// a secret, and fails if any route then sends an outsider something different.
test "only staff can tell what a member's email address is" with scenarios {
  set_time_limit(5m)
  two_worlds.run(play, worlds => {
    (admin, (bo, _)) = (signed_in("admin"), invited("bo"))
    make_examples(bo, admin)
    _ = worlds.secretly_either(
      owner: admin,
      outsiders: [bo, anonymous()],
      () => admin.post_call(Server.people.invite("Ann", "ann@example.com", :member)),
      () => admin.post_call(Server.people.invite("Ann", "amy@example.com", :member)),
    )
  })
}

test "a rival can't tell which garment a player has chosen, until the round closes" with scenarios {
  set_time_limit(5m)
  two_worlds.run(play, worlds => {
    players = three_players()
    code = started_by(players)
    play_rounds(players, code, 1)
    _ = worlds.secretly_either(
      owner: players[1],
      outsiders: [players[0], anonymous()],
      () => players[1].post_call(Server.turns.show(code, 1, :hat)),
      () => players[1].post_call(Server.turns.show(code, 1, :shoes)),
    )
    try_refused_requests(players[0], code, 1)
    players[0].send(Server.turns.show(code, 1, :hat))
  })
}

test "a rival can't tell what a player has guessed, until the game ends" with scenarios {
  set_time_limit(5m)
  two_worlds.run(play, worlds => {
    players = three_players()
    code = started_by(players)
    play_rounds(players, code, 8)
    _ = worlds.secretly_either(
      owner: players[1],
      outsiders: [players[0], anonymous()],
      () => players[1].post_call(Server.turns.guess(code, [0, 1, 2])),
      () => players[1].post_call(Server.turns.guess(code, [3, 0, 0])),
    )
    try_refused_requests(players[0], code, 8)
    players[0].send(Server.turns.guess(code, [0, 0, 0]))
  })
}

test "a rival can't tell whether a player has made a call, until the game ends" with scenarios {
  set_time_limit(5m)
  two_worlds.run(play, worlds => {
    players = three_players()
    code = started_by(players)
    play_rounds(players, code, 1)
    _ = worlds.secretly(
      owner: players[1],
      outsiders: [players[0], anonymous()],
      () => players[1].post_call(Server.turns.call(code, 1, 0, 2)),
    )
    players[0].send(Server.turns.call(code, 1, 0, 2))
    try_refused_requests(players[0], code, 1)
    play_rounds(players, code, 8, showing: :shoes)
    try_refused_requests(players[0], code, 8)
  })
}

// The second seat gets the same eight broadcasts from each, though it's on time in one and three
// steps late in the other. The shoes never change, so showing them gives nothing away.
fn on_time_deal() -> Deal { known_deal([2, 0, 1]) }

fn late_deal() -> Deal {
  deal_of([111, 211, 221, 321, 331, 431, 441, 141, 121, 521, 511], [0, 3, 2])
}

test "a player can't tell the delays or the rest of the history, until the game ends"
    with scenarios {
  set_time_limit(5m)
  two_worlds.run(play, worlds => {
    players = three_players()
    (ann, bo) = (players[0], players[1])
    code = lobby_of(players)
    _ = worlds.secretly_either(
      owner: ann,
      outsiders: [bo, signed_in("admin"), anonymous()],
      () => post_start(on_time_deal(), ann, code),
      () => post_start(late_deal(), ann, code),
    )
    for round in 0..8 {
      expect sight_of(bo, code).broadcasts == late_deal().history[..=round]
      if round < 3 {
        bo.send(Server.turns.call(code, round, round, on_time_deal().delays[round]))
      }

      try_refused_requests(bo, code, round)
      for player in players { player.send(Server.turns.show(code, round, :shoes)) }
    }

    bo.send(Server.turns.guess(code, on_time_deal().delays))
    try_refused_requests(bo, code, 8)
  })
}

// This is `start_with` for two_worlds, which needs the whole reply.
fn post_start(wanted: Deal, host: TestClient, code: Str) -> Reply {
  dice.load(rolls_giving(wanted))
  host.post_call(Server.lobby.start(code))
}

// Cy is invited, so that two_worlds has seen a password being set.
fn three_players() -> List<TestClient> {
  (ann, bo) = (joined("ann"), joined("bo"))
  make_examples(ann, bo)
  [ann, bo, invited("cy").0]
}

// two_worlds can't make up arguments for these writes until it has seen each of them work.
fn make_examples(user: TestClient, rival: TestClient) {
  left = hosted_by(rival)
  user.send(Server.lobby.join(left))
  user.send(Server.lobby.leave(left))
  finish_and_ask_again(user, rival)
}

// A refusal could give a secret away too, so this tries the open turn and those beside it.
fn try_refused_requests(player: TestClient, code: Str, turn: Int) {
  for request in [
    Server.lobby.leave(code),
    Server.turns.guess(code, [0]),
    Server.turns.show(code, turn - 1, :hat),
    Server.turns.show(code, turn + 1, :hat),
    Server.turns.go_on(code, turn - 1),
    Server.turns.go_on(code, turn),
    Server.turns.go_on(code, turn + 1),
    Server.turns.call(code, turn - 1, 0, 0),
    Server.turns.call(code, turn, 3, 0),
  ] {
    expect player.send(request) fails e and e.kind is :invalid
  }
}

// List what a lower role may use after `except`, so that a route that's added later is refused too.
const only_for_admins = """
  /_calls/people/* except /_calls/people/list /_calls/people/invite /_calls/people/withdraw
  /_calls/people/set_disabled
  """

// This runs for each of two users, on one server. If the test can't make an export work, it
// prints a line to add here, and a release waits for that.
fn set_up_users(name: Str) -> Customer {
  (user, signed_out, admin) = (joined(name), joined("old-{name}"), signed_in("admin"))
  expect signed_out.post("/_calls/sign_out", "").status() == 204
  ((clerk, _), (leaver, leaver_id)) =
    (invited("clerk-{name}", :staff), invited("left-{name}", :staff))
  set_up_games(user, leaver)
  Customer {
    people: [user],
    staff: [copy admin, copy clerk],  // They may see every user's data.
    staff_only: ["/_calls/people/*"],
    refused: [(signed_out, "/_calls/account/my_name"), (clerk, only_for_admins)],
    leavers: [(leaver, admin.new_call(Server.people.set_disabled(leaver_id, true)))],
  }
}

// Makes a game at each stage, so that every route has one to work on.
fn set_up_games(user: TestClient, rival: TestClient) {
  finish_and_ask_again(user, rival)
  _ = started_by([copy user, copy rival])
  user.send(Server.lobby.add_robot(hosted_by(user, :slow, has_calls: false)))
}

fn finish_and_ask_again(user: TestClient, rival: TestClient) {
  players = [copy user, copy rival]
  finished = started_by(players)
  user.send(Server.turns.call(finished, 0, 1, 2))
  play_rounds(players, finished, 8)
  user.send(Server.turns.guess(finished, [0, 1]))
  wait(6m)
  user.send(Server.turns.go_on(finished, 8))
  _ = user.send(Server.rematch.ask(finished))
}
