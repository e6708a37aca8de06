// What scenes share, to bring a game to any stage and read it back. screens/page_helpers.tests has
// those for the page. A scene gets its server from main.tests, and its users from account.tests.
//
// `players` has the people in a game, in seat order, so the first is its host.
import server/scenarios { TestClient, move_clock }
import ../share/fashion { Kind, sample_wardrobe }
import ../share/setup { Pace }
import ../share/sight { Outcome, Sight }
import ../share/timeline { Delay }
import ./deal { Deal, deal_of, rolls_giving }
import ./dice
import ./games { GamePage }
import ./lobby
import ./rematch
import ./turns

// ## Lobbies
// Those that open one return its code.

pub fn hosted_by(client: TestClient, pace: Pace = :live, has_calls: Bool = true) -> Text {
  client.send(Server.lobby.host("Friday night", pace, sample_wardrobe(), has_calls: has_calls))
}

pub fn lobby_of(
  players: [TestClient],
  robots: Int = 0,
  pace: Pace = :live,
  has_calls: Bool = true,
) -> Text {
  code = hosted_by(players[0], pace, has_calls: has_calls)
  seat_guests(players, code)
  for _ in 0..robots { players[0].send(Server.lobby.add_robot(code)) }
  code
}

pub fn rematch_of(last: Str, players: [TestClient]) -> Text {
  code = players[0].send(Server.rematch.ask(last))
  seat_guests(players, code)
  code
}

// Everyone but the host joins by the code.
pub fn seat_guests(players: [TestClient], code: Str) {
  for guest in players[1..] { guest.send(Server.lobby.join(code)) }
}

pub fn remove_seat(host: TestClient, code: Str, seat: Int) {
  expect host.send(Server.lobby.remove(code, page_of(host, code).seats[seat].player))
}

// ## Starting

// Returns the code of a game that has been dealt at random.
pub fn started_by(
  players: [TestClient],
  robots: Int = 0,
  pace: Pace = :live,
  has_calls: Bool = true,
) -> Text {
  code = lobby_of(players, robots: robots, pace: pace, has_calls: has_calls)
  players[0].send(Server.lobby.start(code))
  code
}

// Returns the code of a game that has been given `known_deal(delays)`.
pub fn dealt_to(players: [TestClient], delays: List<Delay>) -> Text {
  code = lobby_of(players)
  start_with(known_deal(delays), players[0], code)
  code
}

pub fn start_with(wanted: Deal, host: TestClient, code: Str) {
  dice.load(rolls_giving(wanted))
  host.send(Server.lobby.start(code))
}

// The shoes never change, so they're never a scoop. The hat changes at every other step, so always
// showing it makes at least three.
pub fn known_deal(take delays: List<Delay>) -> Deal {
  deal_of([541, 531, 131, 111, 211, 221, 321, 331, 431, 441, 141], delays)
}

// ## Playing

// Plays the open round and the rest of the first `count`. Unless they're all `showing` one kind,
// each player shows a hat, a coat and shoes in turn, and each seat begins one further on.
pub fn play_rounds(players: [TestClient], code: Str, count: Int, showing: Kind? = none) {
  for round in sight_of(players[0], code).turn..count {
    for seat, player in players {
      player.send(Server.turns.show(code, round, showing else Kind.all[(round + seat) % 3]))
    }
  }
}

pub fn go_on_alone(player: TestClient, code: Str, round: Int, after: Duration) {
  player.send(Server.turns.show(code, round, :hat))
  move_clock(after)
  player.send(Server.turns.go_on(code, round))
}

// Plays any rounds that are left, and ends the game with everyone guessing that nobody is late.
pub fn play_out(players: [TestClient], code: Str) {
  play_rounds(players, code, 8)
  seat_count = page_of(players[0], code).seats.size
  for player in players {
    player.send(Server.turns.guess(code, List.filled(seat_count, 0)))
  }
}

// Returns the code of a game that has been dealt at random and played out.
pub fn finished_by(players: [TestClient], robots: Int = 0, has_calls: Bool = true) -> Text {
  code = started_by(players, robots: robots, has_calls: has_calls)
  play_out(players, code)
  code
}

// ## What a player is sent

pub fn page_of(player: TestClient, code: Str) -> GamePage { player.send(Server.games.one(code)) }

pub fn sight_of(player: TestClient, code: Str) -> Sight {
  page_of(player, code).sight else panic("it hasn't started")
}

pub fn outcome_of(player: TestClient, code: Str) -> Outcome {
  page_of(player, code).outcome else panic("it isn't over")
}
