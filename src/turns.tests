import tasks
import server/scenarios { TestClient, kill, move_clock, start, wait }
import ../share/fashion { Outfit }
import ./account { joined, signed_in }
import ./games
import ./helpers {
  finished_by, go_on_alone, lobby_of, outcome_of, page_of, play_rounds, sight_of, started_by,
}
import ./lobby
import ./main { play }

test "what's revealed at the end explains every broadcast, even after a restart" with scenarios {
  play(() => {
    players = ["ann", "bo", "cy"].map(name => joined(name))
    code = started_by(players, robots: 3)
    first_broadcasts = players.map(player => sight_of(player, code).broadcasts)
    kill()
    start([])
    play_rounds(players, code, 8)
    for player in players {
      expect page_of(player, code).outcome is none
      player.send(Server.turns.guess(code, [0, 1, 2, 3, 0, 1]))
    }

    end = outcome_of(players[0], code)
    expect end.endings.any(it => it.delay == 0)
    for seat, player in players {
      first = 3 - end.endings[seat].delay
      expect first_broadcasts[seat] == [end.history[first]]
      expect sight_of(player, code).broadcasts == end.history[first..first + 8]
    }
  })
}

test "games with the same setup get their own history and delays, even after a restart"
    with scenarios {
  play(() => {
    players = [joined("ann")]
    var histories = Set<List<Outfit>>(), delays = Set<List<Delay>>()
    for _ in 0..4 {
      end = outcome_of(players[0], finished_by(players, robots: 5))
      histories.add(end.history)
      delays.add(end.endings.map(it => it.delay))
      kill()
      start([])
    }

    // There are only a few thousand ways to deal the delays, so two games may well share one.
    expect histories.size == 4 and delays.size > 1
  })
}

test "a stranger can't see or play a game that has started, and nor can an admin" with scenarios {
  play(() => {
    code = started_by([joined("ann")], robots: 1)
    for stranger in [joined("mal"), signed_in("admin")] {
      expect page_of(stranger, code) fails e and e.kind is :forbidden
      for request in [
        Server.lobby.join(code),
        Server.turns.show(code, 0, :hat),
        Server.turns.guess(code, [0, 0]),
        Server.turns.go_on(code, 0),
        Server.turns.call(code, 0, 0, 0),
      ] {
        expect stranger.send(request) fails e and e.message == "That game has started without you."
      }
    }
  })
}

test "three players choose at once, and the round closes once" with scenarios {
  play(() => {
    players = ["ann", "bo", "cy"].map(name => joined(name))
    code = started_by(players)
    simulate(only: [], () => {
      replies =
        tasks.map_index(3, i => players[i].post_call(Server.turns.show(code, 0, Kind.all[i])))
      expect replies.all(reply => reply.status() == 200)
    })

    seen = sight_of(players[0], code)
    expect seen.turn == 1 and seen.aliens.map(it => it.shown[0].kind) == Kind.all
  })
}

test "two players go on at once after a day, and skip only one round" with scenarios {
  play(() => {
    players = ["ann", "bo", "cy"].map(name => joined(name))
    code = started_by(players, pace: :slow)
    play_rounds(players[..2], code, 1)
    wait(23h)
    expect players[0].send(Server.turns.go_on(code, 0)) fails e
      and e.message == "The others still have time to move."
    wait(1h)
    simulate(only: [], () => {
      replies = tasks.map_index(2, i => players[i].post_call(Server.turns.go_on(code, 0)))
      expect replies.count(reply => reply.status() == 200) == 1
    })

    expect players[2].send(Server.turns.show(code, 0, :hat)) fails e
      and e.message.contains("isn't open any more")
    expect sight_of(players[2], code).turn == 1
  })
}

test "one missed round doesn't cost a player the next" with scenarios {
  play(() => {
    players = [joined("ann"), joined("bo")]
    (ann, code) = (players[0], started_by(players))
    go_on_alone(ann, code, 0, after: 2m)
    ann.send(Server.turns.show(code, 1, :hat))
    move_clock(119s)
    expect ann.send(Server.turns.go_on(code, 1)) fails e
      and e.message == "The others still have time to move."
    expect not sight_of(ann, code).aliens[1].is_away
    move_clock(1s)
    expect ann.send(Server.turns.go_on(code, 1)) succeeds
  })
}

test "a late choice races with going on, and just one of them closes the round" with scenarios {
  play(() => {
    players = [joined("ann"), joined("bo")]
    code = started_by(players)
    play_rounds(players[..1], code, 1)
    move_clock(2m)
    moves = [Server.turns.go_on(code, 0), Server.turns.show(code, 0, :coat)]
    simulate(only: [], () => {
      are_saved = tasks.map_index(2, i => players[i].post_call(moves[i]).status() == 200)
      seen = sight_of(players[0], code)
      expect are_saved[0] != are_saved[1] and seen.turn == 1
      expect are_saved[0] or seen.aliens[1].shown[0].kind is :coat

      // If that choice was too late, then missing one more round makes two.
      go_on_alone(players[0], code, 1, after: 2m)
      expect sight_of(players[0], code).aliens[1].is_away == are_saved[0]
    })
  })
}

test "someone who joins as the game starts is dealt in, or else turned away" with scenarios {
  play(() => {
    players = [joined("ann"), joined("bo")]
    code = lobby_of(players[..1], robots: 1)
    steps = [Server.lobby.start(code), Server.lobby.join(code)]
    simulate(only: [], () => {
      replies = tasks.map_index(2, i => players[i].post_call(steps[i]))
      is_in = replies[1].status() == 200
      expect is_in or replies[1].contains("That game has started without you.")
      expect sight_of(players[0], code).aliens.size == if is_in { 3 } else { 2 }
      expect players[1].post_call(Server.games.one(code)).status() == if is_in { 200 } else { 403 }
    })
  })
}

test "a move is made once, even if the server crashes or its disk fails" with scenarios {
  play(() => {
    ann = joined("ann")
    code = started_by([ann], robots: 1)
    with_one_key = ann.with_header("idempotency-key", "first-request")
    _ = simulate(() => with_one_key.post_call(Server.turns.show(code, 0, :coat)))
    with_one_key.send(Server.turns.show(code, 0, :coat))
    expect sight_of(ann, code).aliens[0].shown.map(it => it.kind) == [Kind.coat]
  })
}
