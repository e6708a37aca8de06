// These tests break each rule in `State.rules` on purpose. The mutations never do, so nothing else
// would notice if a rule were weakened or removed.
import ../share/fashion { Kind, sample_wardrobe, Wardrobe }
import ../share/scoring { Call }
import ./contest { after_rounds, moved, redealt, sample_contest, tampered, Tampering }

fn anns_game(take players: List<Player>) -> Game {
  Game {
    title: "Friday night",
    host_id: "ann",
    pace: :live,
    wardrobe: sample_wardrobe(),
    created: Moment.epoch(),
    players,
    has_calls: true,
  }
}

fn in_second_round() -> Contest { after_rounds(1, sample_contest()) }

// Returns whether the rules let `user_id` make this edit, starting from a State in which Ann has
// a lobby with Bo in it, another with Bo and Cy, one that she has removed Bo from, and a game with
// Bo and Cy whose contest is `was`, and which has a rematch.
fn is_allowed(
  user_id: Str,
  role: Int = 0,
  was: Contest = in_second_round(),
  at: Duration = 0s,
  make_edit: fn(edit State),
) -> Bool {
  var before = State {}
  before.games.insert("lobby", anns_game([:person("ann"), :person("bo")]))
  before.games.insert("ready", anns_game([:person("ann"), :person("bo"), :person("cy")]))
  before.games.insert("without-bo", Game { ..anns_game([:person("ann")]), removed: Set.of(["bo"]) })
  before.games.insert("started", anns_game([:person("ann"), :person("bo"), :person("cy")]))
  before.contests.insert("started", Private("started", was))
  before.games.insert("rematch", anns_game([:person("ann")]))
  before.rematches.insert("started", Rematches { codes: ["rematch"] })
  var after = copy before, tx = saved_state.fake_tx(user_id, Moment.epoch() + at, role)
  make_edit(edit after)
  saved_state.run_rules(before, after, edit tx)
  tx.broken_rule is none  // It's an Error, whose text() is the rule's message, or else its name.
}

test "only staff can set someone else's name" {
  expect is_allowed("ann", current => current.names.put("ann", "Ann"))
  expect not is_allowed("bo", current => current.names.put("ann", "Ann"))
  expect is_allowed("bo", Role.staff.rank(), current => current.names.put("ann", "Ann"))
}

test "a game's name, host, pace, wardrobe and choice of calls never change" {
  was = anns_game([:person("ann"), :person("bo")])
  changed = each(
    Game { ..was, title: "Saturday" },
    Game { ..was, host_id: "bo" },
    Game { ..was, pace: :slow },
    Game { ..was, has_calls: not was.has_calls },
    Game { ..was, wardrobe: Wardrobe { ..was.wardrobe, hats: ["Fez", "Cap"] } },
  )
  expect not is_allowed("ann", current => current.games.put("lobby", changed))
}

test "only its host opens a game or calls it off" {
  hosted = anns_game([:person("ann")])
  expect is_allowed("ann", current => current.games.put("new", hosted))
  expect not is_allowed("bo", current => current.games.put("new", hosted))
  expect is_allowed("ann", current => current.games.remove("lobby"))
  expect not is_allowed("bo", current => current.games.remove("lobby"))
}

test "nobody hosts more than a day's share of games" {
  hosted = anns_game([:person("ann")])
  more = each(195, 196)  // Ann has five already.
  is_saved = is_allowed("ann", current => {
    for number in 0..more { current.games.put("new-{number}", hosted) }
  })

  expect is_saved == (more == 195)

  // Nor can a game be given an earlier date, so that it doesn't count.
  expect not is_allowed("ann", at: 25h, current => current.games.put("new", hosted))
}

// Whether `user_id` may leave these players in the seats after Ann's.
fn may_seat(user_id: Str, others: [Player], code: Str = "lobby", removed: [Text] = []) -> Bool {
  reseated = Game { ..anns_game([Player.person("ann")] + others), removed: Set.of(removed) }
  is_allowed(user_id, current => current.games.put(code, reseated))
}

test "people seat themselves, and only the host changes other seats" {
  user = each("ann", "bo", "cy")
  expect may_seat(user, [:person("bo"), :person("cy")]) == (user == "cy")
  expect may_seat(user, [:person("bo"), :robot("Zorp")]) == (user == "ann")
  expect may_seat(user, [], removed: if user == "bo" { [] } else { ["bo"] }) == (user != "cy")
}

test "a game remembers just the people whom its host removed" {
  expect not may_seat("ann", [])
  expect not may_seat("bo", [], removed: ["bo"])
  expect not may_seat("ann", [:person("bo")], removed: [each("bo", "cy")])
  expect not may_seat("ann", [], code: "without-bo")
  expect not may_seat("ann", [], code: "new", removed: ["bo"])
}

test "a person who was removed never gets a seat again" {
  user = each("bo", "cy")
  expect may_seat(user, [:person(user)], code: "without-bo", removed: ["bo"]) == (user == "cy")
}

test "a game that has started keeps its seats, and isn't called off" {
  expect not may_seat("ann", [:person("bo")], code: "started", removed: ["cy"])
  expect not may_seat("ann", [:person("cy"), :person("bo")], code: "started")
  expect not is_allowed("ann", current => current.games.remove("started"))
}

fn may_save(
  user_id: Str,
  saved: Contest,
  code: Str = "started",
  was: Contest = in_second_round(),
  at: Duration = 0s,
) -> Bool {
  is_allowed(user_id, was: was, at: at, current => current.contests.put(code, Private(code, saved)))
}

test "only its host starts a game" {
  expect may_save("ann", sample_contest(), code: "ready")
  expect not may_save("bo", sample_contest(), code: "ready")
  expect not may_save("ann", sample_contest(), code: "missing")
}

test "a game starts with its own seats, no moves made, and someone late" {
  expect not may_save("ann", sample_contest(), code: "lobby")
  unfair = each(
    sample_contest([false, true, false]),
    moved(sample_contest(), 1, :show(0, :hat)),
    tampered(sample_contest(), :guess_for(1)),
    tampered(sample_contest(), :skip_turns(1)),
    tampered(sample_contest(), :begin_at(-1h)),
    tampered(sample_contest(), :slow_down),
    tampered(sample_contest(), :drop_delays),
    sample_contest(has_calls: false),
    moved(sample_contest(), 0, :call(0, 1, 2)),
  )
  expect not may_save("ann", unfair, code: "ready")
}

test "the history and the delays never change" {
  expect not may_save("ann", redealt(in_second_round()))
  expect not is_allowed("ann", current => current.contests.remove("started"))
}

test "a turn that has closed never changes" {
  var replayed = sample_contest()
  for seat, kind in [Kind.coat, Kind.coat, Kind.shoes] {
    replayed = moved(replayed, seat, :show(0, kind))
  }

  expect not may_save("ann", replayed)
}

test "only players move, and each only for themselves" {
  user = each("ann", "bo", "mal")
  expect may_save(user, moved(in_second_round(), 1, :show(1, :hat))) == (user == "bo")
}

test "nobody guesses for another person" {
  user = each("ann", "bo")
  expect may_save(user, tampered(in_second_round(), :guess_for(1))) == (user == "bo")
}

test "turns close one at a time, once all have moved or time is up" {
  waiting = moved(in_second_round(), 0, :show(1, :hat))
  (user, turns, at) = (each("ann", "bo"), each(1, 2), each(119s, 2m))
  skipped = tampered(tampered(waiting, :skip_turns(turns)), :begin_at(at))
  expect may_save(user, skipped, was: waiting, at: at)
    == (user == "ann" and turns == 1 and at == 2m)
}

test "a turn can't close before the time of a player who has missed rounds is up" {
  (missed, time) = each((1, 2m), (2, 30s))
  var waiting = moved(sample_contest(), 0, :show(0, :hat))
  for round in 0..missed {
    waiting = moved(waiting, 0, :go_on(round), at: 2m * (round + 1))
    waiting = moved(waiting, 0, :show(round + 1, :hat))
  }

  early = each(0s, 1s)
  at = 2m * missed + time - early
  skipped = tampered(tampered(waiting, :skip_turns(1)), :begin_at(at))
  expect may_save("ann", skipped, was: waiting, at: at) == (early == 0s)
}

test "nobody can shorten or stretch a turn" {
  waiting = moved(in_second_round(), 0, :show(1, :hat))
  next = each(waiting, moved(waiting, 0, :go_on(1), at: 2m))
  expect may_save("ann", next, was: waiting, at: 2m)
  retimed = tampered(next, each(:begin_at(-1m), :begin_at(1h), :slow_down))
  expect not may_save("ann", retimed, was: waiting, at: 2m)
}

test "a call is made only by its own player, for the round that's open" {
  (user, round) = (each("ann", "bo", "mal"), each(0, 1, 2))
  called = tampered(in_second_round(), :set_call(1, 0, Call { round, bet: 2 }))
  expect may_save(user, called) == (user == "bo" and round == 1)
}

test "a call never changes or goes, and a game never gains or loses its calls" {
  was = moved(in_second_round(), 1, :call(1, 0, 2))
  tampering =
    each(Tampering.set_call(1, 0, Call { round: 1, bet: 3 }), :set_call(1, 0, none), :drop_calls)
  expect not may_save("bo", tampered(was, tampering), was: was)
  expect not may_save("bo", in_second_round(), was: tampered(in_second_round(), :drop_calls))
}

// Whether `user_id` may open the game "new", and leave these listed as a game's rematches.
fn may_list(user_id: Str, codes: List<Text>, of: Str = "started") -> Bool {
  opened = Game { ..anns_game([:person("ann")]), host_id: user_id, players: [:person(user_id)] }
  is_allowed(user_id, current => {
    current.games.put("new", opened)
    current.rematches.put(of, Rematches { codes })
  })
}

test "only a game's players open its rematch" {
  user = each("cy", "mal")
  expect may_list(user, ["rematch", "new"]) == (user == "cy")
}

test "a game becomes a rematch only as it opens, and stays one" {
  expect not may_list("ann", ["rematch", each("lobby", "started", "missing")])
  expect not may_list("ann", ["new"])
  expect not may_list("ann", ["new"], of: "new")
  expect not is_allowed("ann", current => current.rematches.remove("started"))
  expect is_allowed("ann", current => {
    current.games.remove("rematch")
    current.rematches.remove("started")
  })
}

test "a robot's call comes only as a round opens, and nobody else's does" {
  was = after_rounds(1, sample_contest([false, true, false]))
  (seat, has_closed) = (each(1, 2), each(true, false))
  waiting = moved(was, 2, :show(1, :hat))
  next = if has_closed { moved(waiting, 0, :show(1, :hat)) } else { waiting }
  called = tampered(next, :set_call(seat, 0, Call { round: next.sight(0).turn, bet: 2 }))
  expect may_save("ann", called, was: waiting) == (seat == 1 and has_closed)
}
