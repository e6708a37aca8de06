import tasks
import server/scenarios { TestClient, anonymous, kill, move_clock, start }
import ../share/fashion { sample_wardrobe }
import ./account { joined }
import ./helpers { hosted_by, page_of, play_out, remove_seat }
import ./main { play }
import ./rematch
import ./turns

test "anyone who is signed in can host, and each game has its own code" with scenarios {
  play(() => {
    ann = joined("ann")
    (first, second) = (hosted_by(ann), hosted_by(ann))
    expect first.size == 12 and first != second
    expect hosted_by(anonymous()) fails e and e.kind is :signed_out
  })
}

test "the server refuses a bad wardrobe, even without the form" with scenarios {
  play(() => {
    ann = joined("ann")
    for (hats, is_good) in [(`["a","b"]`, true), (`["a"]`, false), (`["a","A"]`, false)] {
      wardrobe = `{"coats":["a","b"],"shoes":["a","b"],"hats":` + hats + "}"
      reply = ann.with_header("idempotency-key", "key-{hats.size}-{is_good}")
        .post("/_calls/lobby/host", `{"title":"T","pace":"live","wardrobe":` + wardrobe + "}")
      expect (reply.status() == 200) == is_good
      expect reply.contains("Enter 2 to 8 different names") != is_good
    }
  })
}

fn names_in(client: TestClient, code: Str) -> List<Text> {
  page_of(client, code).seats.map(it => it.name)
}

test "whoever has the code takes one seat, and can leave it" with scenarios {
  play(() => {
    (ann, bo) = (joined("ann"), joined("bo"))
    code = hosted_by(ann)
    for _ in 0..2 { bo.send(Server.lobby.join(code)) }
    expect names_in(ann, code) == ["ann", "bo"]
    bo.send(Server.lobby.leave(code))
    expect names_in(ann, code) == ["ann"]
    expect ann.send(Server.lobby.leave(code)) fails e and e.message.contains("The host can't leave")
    expect bo.send(Server.lobby.join("WRONG")) fails e and e.kind is :not_found
  })
}

test "only the host adds robots, removes players and calls the game off" with scenarios {
  play(() => {
    (ann, bo) = (joined("ann"), joined("bo"))
    code = hosted_by(ann)
    bo.send(Server.lobby.join(code))
    for _ in 0..2 { ann.send(Server.lobby.add_robot(code)) }
    for request in [Server.lobby.add_robot(code), Server.lobby.call_off(code)] {
      expect bo.send(request) fails e and e.message == "Only the host can do that."
    }

    expect bo.send(Server.lobby.remove(code, :robot("Zorp"))) fails e
      and e.message == "Only the host can do that."

    remove_seat(ann, code, 1)
    expect names_in(ann, code) == ["ann", "Zorp", "Blix"]
    ann.send(Server.lobby.call_off(code))
    expect names_in(ann, code) fails e and e.kind is :not_found
  })
}

test "someone whom the host removes can't come back, but someone who left can" with scenarios {
  play(() => {
    (ann, bo, cy) = (joined("ann"), joined("bo"), joined("cy"))
    code = hosted_by(ann)
    bo.send(Server.lobby.join(code))
    cy.send(Server.lobby.join(code))
    remove_seat(ann, code, 1)
    cy.send(Server.lobby.leave(code))
    kill()
    start([])
    expect bo.send(Server.lobby.join(code)) fails e
      and e.message == "The host removed you from this game."
    cy.send(Server.lobby.join(code))
    expect names_in(ann, code) == ["ann", "cy"]

    // It holds for that game alone.
    ann.send(Server.lobby.start(code))
    expect names_in(bo, code) fails e and e.message == "The host removed you from this game."
    play_out([copy ann, copy cy], code)
    next = ann.send(Server.rematch.ask(code))
    bo.send(Server.lobby.join(next))
    expect names_in(ann, next) == ["ann", "bo"]
  })
}

test "someone who joins again as they're removed ends up with no seat" with scenarios {
  play(() => {
    (ann, bo) = (joined("ann"), joined("bo"))
    code = hosted_by(ann)
    bo.send(Server.lobby.join(code))
    removal = Server.lobby.remove(code, page_of(ann, code).seats[1].player)
    simulate(only: [], () => {
      statuses = tasks.map_index(3, i => {
        if i == 0 {
          ann.post_call(removal).status()
        } else {
          bo.post_call(Server.lobby.join(code)).status()
        }
      })

      expect statuses[0] == 200 and statuses[1..].all(status => status is 200 | 403)
      expect names_in(ann, code) == ["ann"]
    })
  })
}

test "players with the same name can be told apart" with scenarios {
  play(() => {
    zorp = joined("Zorp")
    code = hosted_by(zorp)
    for _ in 0..2 { zorp.send(Server.lobby.add_robot(code)) }
    expect names_in(zorp, code) == ["Zorp (1)", "Zorp (2)", "Blix"]
  })
}

test "a stray space doesn't make a name different" with scenarios {
  play(() => {
    (sam, other) = (joined("Sam"), joined("other", shown_as: "Sam "))
    code = hosted_by(sam)
    other.send(Server.lobby.join(code))
    expect names_in(sam, code) == ["Sam (1)", "Sam  (2)"]
  })
}

test "nobody can take the name that a numbered player is given" with scenarios {
  play(() => {
    (zorp, mal) = (joined("Zorp"), joined("mal", shown_as: "Zorp (1)"))
    code = hosted_by(zorp)
    zorp.send(Server.lobby.add_robot(code))
    mal.send(Server.lobby.join(code))
    expect names_in(zorp, code) == ["Zorp (1)", "Zorp (2)", "Zorp (1) (3)"]
  })
}

test "a wardrobe can't have two names that look the same, or one that can't be seen"
    with scenarios {
  play(() => {
    wardrobe = Wardrobe { ..sample_wardrobe(), hats: ["Red fez", each("Red  fez", "\u{200b}")] }
    expect joined("ann").send(Server.lobby.host("Friday night", :live, wardrobe)) fails e
      and e.kind is :invalid
  })
}

test "three people race for the last seat, and one gets it" with scenarios {
  play(() => {
    ann = joined("ann")
    code = hosted_by(ann)
    for _ in 0..4 { ann.send(Server.lobby.add_robot(code)) }
    racers = ["bo", "cy", "di"].map(name => joined(name))
    simulate(only: [], () => {
      replies = tasks.map_index(racers.size, i => racers[i].post_call(Server.lobby.join(code)))
      expect replies.count(reply => reply.status() == 200) == 1
      expect replies.count(reply => reply.contains("All 6 seats are taken.")) == 2
    })

    expect ann.send(Server.lobby.add_robot(code)) fails e and e.message == "All 6 seats are taken."
  })
}

test "the host starts a game once they have a rival, and then its seats are fixed" with scenarios {
  play(() => {
    (ann, bo) = (joined("ann"), joined("bo"))
    code = hosted_by(ann)
    expect ann.send(Server.lobby.start(code)) fails e and e.message.contains("You need a rival")
    bo.send(Server.lobby.join(code))
    expect bo.send(Server.lobby.start(code)) fails e and e.kind is :forbidden
    expect bo.send(Server.turns.show(code, 0, :hat)) fails e
      and e.message == "The game hasn't started yet."

    ann.send(Server.lobby.start(code))
    expect bo.send(Server.lobby.leave(code)) fails e
      and e.message == "The game has already started."
    removal = Server.lobby.remove(code, page_of(ann, code).seats[1].player)
    for request in [
      Server.lobby.start(code),
      Server.lobby.add_robot(code),
      Server.lobby.call_off(code),
    ] {
      expect ann.send(request) fails e and e.message == "The game has already started."
    }

    expect ann.send(removal) fails e and e.message == "The game has already started."
  })
}

test "one account can't fill the server with games, and it holds up nobody else" with scenarios {
  set_time_limit(2m)
  play(() => {
    (mal, ann) = (joined("mal"), joined("ann"))
    for _ in 0..200 { _ = hosted_by(mal) }
    move_clock(23h)
    expect hosted_by(mal) fails e and e.message.contains("200 games")
    expect hosted_by(ann) succeeds
    move_clock(1h)
    expect hosted_by(mal) succeeds
  })
}

test "a game that's called off makes room for just one more that day" with scenarios {
  set_time_limit(2m)
  play(() => {
    (ann, refusal) = (joined("ann"), "You've hosted 200 games in a day. Try again tomorrow.")
    lobbies = List.filled_by(200, _ => hosted_by(ann))
    expect hosted_by(ann) fails e and e.message == refusal
    ann.send(Server.lobby.call_off(lobbies[100]))
    expect hosted_by(ann) succeeds
    expect hosted_by(ann) fails e and e.message == refusal
  })
}
