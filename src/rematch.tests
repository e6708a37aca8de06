import tasks
import test_tabs { css }
import server/scenarios { TestClient, becomes_true, wait }
import ./account { joined }
import ./games
import ./lobby { hosted_by }
import ./main { play }
import ./turns { play_rounds, started_by }

fn finished_by(players: [TestClient]) -> Text {
  code = started_by(players, robots: 1)
  play_rounds(players, code, 8)
  for player in players {
    player.send(Server.turns.guess(code, List.filled(players.size + 1, 0)))
  }

  code
}

test "one player opens a rematch with the same robots, and another joins it"
    with scenarios, test_tabs {
  play(() => {
    players = [joined("ann"), joined("bo")]
    address = "/games/{finished_by(players)}"
    (ann, bo) = (players[0].open_tab(address), players[1].open_tab(address))
    bo.click("Play again")
    expect bo.is_enabled("Start the broadcasts")
    expect becomes_true(2s, () => ann.is_visible("Join the rematch"))
    wait(1s)
    ann.click("Join the rematch")
    expect ann.texts(css(".seat strong")) == ["bo", "Zorp", "ann"]
  })
}

test "those who miss a rematch can open another" with scenarios, test_tabs {
  play(() => {
    players = ["ann", "bo", "cy", "di"].map(name => joined(name))
    code = finished_by(players)
    anns = players[0].send(Server.rematch.ask(code))
    expect players[1].send(Server.rematch.ask(code)) == anns
    players[0].send(Server.lobby.start(anns))

    cy = players[2].open_tab("/games/{code}")
    expect cy.texts(css(".verdict button")) == ["Play again"]
    cy.click("Play again")
    expect cy.texts(css(".seat strong")) == ["cy", "Zorp"] and cy.is_enabled("Start the broadcasts")

    di = players[3].open_tab("/games/{code}")
    di.click("Join the rematch")
    expect di.texts(css(".seat strong")) == ["cy", "Zorp", "di"]

    bo = players[1].open_tab("/games/{code}")
    bo.click("Join the rematch")
    expect bo.address() == "/games/{anns}" and bo.is_visible("Round 1 of 8")
  })
}

test "two players who ask at once end up in one lobby" with scenarios {
  play(() => {
    players = [joined("ann"), joined("bo")]
    code = finished_by(players)
    simulate(only: [], () => {
      opened = tasks.map_index(2, i => players[i].send(Server.rematch.ask(code)))
      expect opened[0] == opened[1] and players[0].send(Server.games.one(opened[0])).seats.size == 3
    })
  })
}

test "a rematch is only for players, once their game is over" with scenarios {
  play(() => {
    (ann, bo) = (joined("ann"), joined("bo"))
    code = finished_by([copy ann, copy bo])
    expect joined("mal").send(Server.rematch.ask(code)) fails e and e.kind is :forbidden

    // One that's called off can be opened again, but one that has started takes nobody else.
    bo.send(Server.lobby.call_off(bo.send(Server.rematch.ask(code))))
    next = ann.send(Server.rematch.ask(code))
    ann.send(Server.lobby.start(next))
    expect ann.send(Server.rematch.ask(code)) == next
    expect bo.send(Server.rematch.ask(code)) fails e
      and e.message == "That game has started without you."
    expect ann.send(Server.rematch.ask(next)) fails e and e.message == "This game isn't over yet."
  })
}

test "a player who has hosted all that they may can't open a rematch, but can join one"
    with scenarios {
  set_time_limit(2m)
  play(() => {
    (ann, bo) = (joined("ann"), joined("bo"))
    code = finished_by([copy ann, copy bo])
    for _ in 1..200 { _ = hosted_by(ann) }
    expect ann.send(Server.rematch.ask(code)) fails e and e.message.contains("200 games")
    opened = bo.send(Server.rematch.ask(code))
    expect ann.send(Server.rematch.ask(code)) == opened
  })
}
