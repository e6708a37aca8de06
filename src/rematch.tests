import random
import tasks
import test_tabs { css }
import server/scenarios { TestClient, becomes_true, kill, start, wait }
import ../share/fashion { Wardrobe }
import ./account { joined }
import ./helpers { finished_by, hosted_by, page_of, play_out, remove_seat, seat_guests }
import ./main { play }

test "one player opens a rematch with the same robots, and another joins it"
    with scenarios, test_tabs {
  play(() => {
    players = [joined("ann"), joined("bo")]
    address = "/games/{finished_by(players, robots: 1)}"
    (ann, bo) = (players[0].open_tab(address), players[1].open_tab(address))
    bo.click("Play again")
    expect bo.is_enabled("Start the broadcasts")
    expect becomes_true(2s, () => ann.is_visible("Join the rematch"))
    wait(1s)
    ann.click("Join the rematch")
    expect ann.texts(css(".seat strong")) == ["bo", "Zorp", "ann"]
  })
}

test "a rematch has its game's name, wardrobe and pace, and only its new host in a seat"
    with scenarios, test_tabs {
  play(() => {
    players = [joined("ann"), joined("bo")]
    wardrobe = Wardrobe {
      hats: ["Colander", "Red fez"],
      coats: ["Cape", "Parka"],
      shoes: ["Clogs", "Heels"],
    }

    code = players[0].send(Server.lobby.host("Mars Gala", :slow, wardrobe))
    seat_guests(players, code)
    players[0].send(Server.lobby.start(code))
    play_out(players, code)

    bo = players[1].open_tab("/games/{code}")
    bo.click("Play again")
    expect bo.texts(css("h1")) == ["Mars Gala"]
    expect bo.texts(css(".rail li")) == ["Colander", "Red fez", "Cape", "Parka", "Clogs", "Heels"]
    expect bo.is_visible("1 of 6 seats taken, with a day a round.")
    expect bo.texts(css(".seat strong")) == ["bo"]
      and bo.texts(css(".seat .badge")) == ["Host", "You"]
  })
}

test "a rematch has calls just if its game had" with scenarios {
  play(() => {
    (ann, has_calls) = (joined("ann"), each(true, false))
    next = ann.send(Server.rematch.ask(finished_by([copy ann], robots: 1, has_calls: has_calls)))
    expect page_of(ann, next).has_calls == has_calls
  })
}

test "those who miss a rematch can open another" with scenarios, test_tabs {
  play(() => {
    players = ["ann", "bo", "cy", "di"].map(name => joined(name))
    code = finished_by(players, robots: 1)
    anns = players[0].send(Server.rematch.ask(code))
    expect players[1].send(Server.rematch.ask(code)) == anns
    players[0].send(Server.lobby.start(anns))

    cy = players[2].open_tab("/games/{code}")
    expect cy.texts(css(".verdict button")) == ["Play again"]
    cy.click("Play again")
    expect cy.texts(css(".seat strong")) == ["cy", "Zorp"] and cy.is_enabled("Start the broadcasts")

    di = players[3].open_tab("/games/{code}")
    di.click("Join the rematch")
    expect di.texts(css(".seat strong")) == ["cy", "Zorp", "di"]

    bo = players[1].open_tab("/games/{code}")
    bo.click("Join the rematch")
    expect bo.address() == "/games/{anns}" and bo.is_visible("Round 1 of 8")
  })
}

test "a player joins the oldest rematch that has room and hasn't removed them"
    with scenarios, test_tabs {
  play(() => {
    players = ["ann", "bo", "cy"].map(name => joined(name))
    (ann, code) = (players[0], finished_by(players, robots: 1))
    anns = ann.send(Server.rematch.ask(code))
    expect players[1].send(Server.rematch.ask(code)) == anns
    remove_seat(ann, anns, 2)
    bo = players[1].open_tab("/games/{code}")
    bo.click("Play again")
    expect bo.texts(css(".seat strong")) == ["bo", "Zorp"]

    is_full = each(false, true)
    if is_full {
      for _ in 0..4 { ann.send(Server.lobby.add_robot(anns)) }
    }

    cy = players[2].open_tab("/games/{code}")
    cy.click("Join the rematch")
    expect cy.texts(css(".seat strong")) == [if is_full { "bo" } else { "ann" }, "Zorp", "cy"]
  })
}

test "three players race for a rematch's last seat, and the other two share a new one"
    with scenarios {
  play(() => {
    players = ["ann", "bo", "cy", "di"].map(name => joined(name))
    code = finished_by(players, robots: 1)
    anns = players[0].send(Server.rematch.ask(code))
    for _ in 0..3 { players[0].send(Server.lobby.add_robot(anns)) }
    simulate(only: [], () => {
      given = tasks.map_index(3, i => players[i + 1].send(Server.rematch.ask(code)))
      expect given.count(it => it == anns) == 1 and Set.of(given).size == 2
    })
  })
}

test "two players who ask at once end up in one lobby" with scenarios {
  play(() => {
    players = [joined("ann"), joined("bo")]
    code = finished_by(players, robots: 1)
    simulate(only: [], () => {
      opened = tasks.map_index(2, i => players[i].send(Server.rematch.ask(code)))
      expect opened[0] == opened[1] and page_of(players[0], opened[0]).seats.size == 3
    })
  })
}

test "a rematch is only for players, once their game is over" with scenarios {
  play(() => {
    (ann, bo) = (joined("ann"), joined("bo"))
    code = finished_by([copy ann, copy bo], robots: 1)
    expect joined("mal").send(Server.rematch.ask(code)) fails e and e.kind is :forbidden

    // One that's called off can be opened again, but one that has started takes nobody else.
    bo.send(Server.lobby.call_off(bo.send(Server.rematch.ask(code))))
    next = ann.send(Server.rematch.ask(code))
    ann.send(Server.lobby.start(next))
    expect ann.send(Server.rematch.ask(code)) == next
    expect bo.send(Server.rematch.ask(code)) != next
    expect bo.send(Server.lobby.join(next)) fails e
      and e.message == "That game has started without you."
    expect ann.send(Server.rematch.ask(next)) fails e and e.message == "This game isn't over yet."
  })
}

test "a player who has hosted all that they may can't open a rematch, but can join one"
    with scenarios {
  set_time_limit(2m)
  play(() => {
    (ann, bo) = (joined("ann"), joined("bo"))
    code = finished_by([copy ann, copy bo], robots: 1)
    for _ in 1..200 { _ = hosted_by(ann) }
    expect ann.send(Server.rematch.ask(code)) fails e and e.message.contains("200 games")
    opened = bo.send(Server.rematch.ask(code))
    expect ann.send(Server.rematch.ask(code)) == opened

    // A second rematch counts as the first does.
    remove_seat(bo, opened, 2)
    expect ann.send(Server.rematch.ask(code)) fails e and e.message.contains("200 games")
  })
}

// ## Against a plain list of a game's rematches, oldest first
// Each person is their seat in the finished game, and the first in `people` is the host.

data Model {
  code: Text,
  people: List<Int>,
  robots: Int = 1,
  removed: List<Int> = [],
  has_started: Bool = false,
}

fn Model.seat_count(self) -> Int { @people.size + @robots }

fn Model.would_seat(self, person: Int) -> Bool {
  not @has_started and @seat_count() < 6 and not @removed.has(person)
}

fn offered_to(person: Int, rematches: [Model]) -> Int? {
  rematches.find_where(it => it.people.has(person))
    else rematches.find_where(it => it.would_seat(person))
}

fn press_button(players: [TestClient], person: Int, code: Str, edit rematches: List<Model>) {
  given = players[person].send(Server.rematch.ask(code))
  if offered_to(person, rematches) is some(at) {
    expect given == rematches[at].code
    if not rematches[at].people.has(person) { rematches[at].people.push(person) }
  } else {
    expect rematches.all(it => it.code != given)
    rematches.push(Model { code: given, people: [person] })
  }
}

type Happening = join_by_code | leave | removal | fill | free_a_seat | start | call_off

// Does nothing if the lobby wouldn't allow it.
fn happen(
  what: Happening,
  players: [TestClient],
  person: Int,
  edit rematches: List<Model>,
  at: Int,
) {
  edit model = rematches[at]
  if model.has_started { return }
  (code, host, guest) = (copy model.code, players[model.people[0]], players[person])
  is_guest = model.people[1..].has(person)
  match what {
    :join_by_code if model.would_seat(person) and not model.people.has(person) => {
      guest.send(Server.lobby.join(code))
      model.people.push(person)
    }
    :leave if is_guest => {
      guest.send(Server.lobby.leave(code))
      model.people.retain(it => it != person)
    }
    :removal if is_guest => {
      seats = page_of(guest, code).seats
      remove_seat(host, code, seats.find_where(it => it.is_mine) else panic("they're a guest"))
      model.people.retain(it => it != person)
      model.removed.push(person)
    }
    :fill => while model.seat_count() < 6 {
      host.send(Server.lobby.add_robot(code))
      model.robots += 1
    }
    :free_a_seat if model.robots > 1 => {
      seats = page_of(host, code).seats
      remove_seat(host, code, seats.find_where(it => it.player is :robot(_)) else panic("no robot"))
      model.robots -= 1
    }
    :start => {
      host.send(Server.lobby.start(code))
      model.has_started = true
    }
    :call_off => {
      host.send(Server.lobby.call_off(code))
      rematches.remove(at)
    }
    else => {}
  }
}

test "whatever has become of a game's rematches, the button does what it says" with scenarios {
  set_time_limit(2m)
  play(() => {
    names: List<Text> = ["ann", "bo", "cy", "di"]
    players = names.map(name => joined(name))
    code = finished_by(players, robots: 1)
    var rng = random.new(each(0..12)), rematches = List<Model>()
    for step in 0..40 {
      person = rng.below(4)
      if rematches.is_empty() or rng.below(3) == 0 {
        press_button(players, person, code, edit rematches)
      } else {
        (what, at) = (Happening.all[rng.below(Happening.all.size)], rng.below(rematches.size))
        happen(what, players, person, edit rematches, at)
      }

      if step == 20 {
        kill()
        start([])
      }

      for seat, player in players {
        expect page_of(player, code).has_rematch == (offered_to(seat, rematches) is not none)
      }

      for model in rematches {
        seats = page_of(players[model.people[0]], model.code).seats
        people = seats.filter(it => it.player is :person(_)).map(it => it.name)
        expect people == model.people.map(it => names[it]) and seats.size == model.seat_count()
      }
    }
  })
}
