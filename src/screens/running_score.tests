import test_tabs { BrowserTab, css }
import server/scenarios { TestClient, becomes_true, kill, start, wait }
import ../../share/scoring
import ../../share/timeline { Delay }
import ../account { joined }
import ../helpers {
  finished_by, known_deal, lobby_of, outcome_of, play_out, rematch_of, start_with,
}
import ../lobby
import ../main { play }
import ../turns
import ./page_helpers { rows_in }

with scenarios, test_tabs

// ## Games that end as a test wants
// `players` is always in seat order, and each one's delay is their seat's number.

fn delays_by_seat(count: Int) -> List<Delay> { List.filled_by(count, seat => Delay(seat)) }

// What a player's calls have to score. Right guesses add 7 between two players, and 9 among three.
// Someone who is to end with -16 makes no guesses.
table calls_for(player_count: Int, total: Int) -> List<Int> {
  2 | 21  => [8, 6]
  2 | 7   => []
  2 | 3   => [-8, 4]
  2 | -16 => [-8, -8]
  3 | 12  => [3]
  3 | 11  => [2]
  3 | 1   => [-8]
  _ | _   => panic("no test needs that total")
}

fn play_rounds_for(totals: [Int], players: [TestClient], code: Str) {
  for round in 0..8 {
    for seat, player in players {
      for about, worth in calls_for(players.size, totals[seat]) {
        if worth == 8 - round {
          player.send(Server.turns.call(code, round, about, Delay(about)))
        }

        if worth == -8 and round == 0 { player.send(Server.turns.call(code, round, about, 3)) }
      }

      player.send(Server.turns.show(code, round, :shoes))
    }
  }
}

fn guess_for(totals: [Int], players: [TestClient], code: Str) {
  truth = delays_by_seat(players.size)
  for seat, player in players {
    if totals[seat] != -16 { player.send(Server.turns.guess(code, truth)) }
  }

  if totals.find(-16) is some(silent) {
    wait(6m)
    players[1 - silent].send(Server.turns.go_on(code, 8))
  }
}

fn finish_with(totals: [Int], players: [TestClient], code: Str) {
  start_with(known_deal(delays_by_seat(players.size)), players[0], code)
  play_rounds_for(totals, players, code)
  guess_for(totals, players, code)
}

fn finished_with(totals: [Int], players: [TestClient]) -> Text {
  code = lobby_of(players)
  finish_with(totals, players, code)
  code
}

// ## What the page shows

const tallies = ".running-score"

fn rows_for(player: TestClient, code: Str) -> List<Text> {
  tab = player.open_tab("/games/{code}")
  rows = rows_in(tab, tallies)
  tab.close()
  rows
}

fn expect_none_at(stage: Str, player: TestClient, code: Str) {
  tab = player.open_tab("/games/{code}")
  expect tab.is_visible(stage) and not tab.screen().contains("Running score")
  tab.close()
}

test "a running score adds up three games, in the lobby and the results of each rematch" {
  set_time_limit(2m)
  play(() => {
    (ann, bo) = (joined("ann"), joined("bo"))
    (ann_first, bo_first) = ([copy ann, copy bo], [copy bo, copy ann])
    first = lobby_of(ann_first)
    expect_none_at("In the lobby", ann, first)
    finish_with([21, 3], ann_first, first)
    expect_none_at("Finished", ann, first)

    second = rematch_of(first, bo_first)
    for player in ann_first {
      expect rows_for(player, second) == ["ann|1|1|21", "bo|1|0|3"]
    }

    start_with(known_deal([0, 1]), bo, second)
    expect_none_at("Round 1 of 8", ann, second)
    play_rounds_for([-16, 7], bo_first, second)
    expect_none_at("Guessing", ann, second)
    guess_for([-16, 7], bo_first, second)
    for (player, past) in [(ann, "7|21"), (bo, "−16|3")] {
      tab = player.open_tab("/games/{second}")
      expect tab.texts(css(".running-score thead th")) == ["Alien", "Games", "Wins", "Points"]
      expect rows_in(tab, tallies) == ["ann|2|2|28", "bo|2|0|−13"]
      expect tab.texts(css(".scores .total")) == ["7", "−16"]
      expect tab.texts(css(".total.below-zero")) == ["−16", "−13"]
      tab.visit("/")
      expect tab.texts(css(".past tbody tr > :last-child")).join("|") == past
      tab.close()
    }

    third = rematch_of(second, ann_first)
    finish_with([7, 7], ann_first, third)
    expect rows_for(bo, third) == ["ann|3|3|35", "bo|3|1|−6"]
    kill()
    start([])
    expect rows_for(bo, third) == ["ann|3|3|35", "bo|3|1|−6"]
    expect rows_for(bo, second) == ["ann|2|2|28", "bo|2|0|−13"]
    expect_none_at("Finished", bo, first)
  })
}

test "only those who have a seat get a row, and another rematch of the same game doesn't count" {
  play(() => {
    (ann, bo, cy) = (joined("ann"), joined("bo"), joined("cy"))
    first = finished_with([1, 12, 11], [copy ann, copy bo, copy cy])
    anns = rematch_of(first, [copy ann, copy bo])
    ann.send(Server.lobby.add_robot(anns))
    expect rows_for(ann, anns) == ["bo|1|1|12", "ann|1|0|1", "Zorp|0|0|0"]
    expect ann.open_tab("/games/{anns}").count(css(".below-zero")) == 0
    ann.send(Server.lobby.start(anns))
    play_out([copy ann, copy bo], anns)

    cys = rematch_of(first, [copy cy, copy bo])
    for player in [bo, cy] { expect rows_for(player, cys) == ["bo|1|1|12", "cy|1|0|11"] }
  })
}

test "a robot keeps its own figures as robots are removed and added" {
  play(() => {
    ann = joined("ann")
    first = lobby_of([copy ann], robots: 2)
    start_with(known_deal([0, 1, 2]), ann, first)
    play_out([copy ann], first)
    totals = scoring.score_all(outcome_of(ann, first).endings).map(it => it.total())
    expect totals[1] != totals[2]  // Or else a mix-up wouldn't show.
    rows = List.filled_by(3, seat => {
      wins = if totals[seat] == totals.max() { 1 } else { 0 }
      "{["ann", "Zorp", "Blix"][seat]}|1|{wins}|{totals[seat]}"
    })

    tab = ann.open_tab("/games/{first}")
    tab.click("Play again")
    expect rows_in(tab, tallies).sorted() == rows.sorted()
    wait(1s)
    tab.click("Remove Zorp")
    expect rows_in(tab, tallies).sorted() == [rows[2], rows[0]]
    wait(1s)
    tab.click("Add a robot")
    expect tab.texts(css(".seat strong")) == ["ann", "Blix", "Zorp"]
    expect rows_in(tab, tallies).sorted() == rows.sorted()
  })
}

test "two people with one name each have their own figures, under their seats' numbers" {
  play(() => {
    (winner, loser) = (joined("sam", shown_as: "Sam"), joined("sammy", shown_as: "Sam"))
    first = finished_with([7, -16], [copy winner, copy loser])
    tab = loser.open_tab("/games/{rematch_of(first, [copy loser, copy winner])}")
    expect tab.texts(css(".seat strong")) == ["Sam (1)", "Sam (2)"]
    expect rows_in(tab, tallies) == ["Sam (2)|1|1|7", "Sam (1)|1|0|−16"]
    expect tab.count(css(".running-score tbody tr:first-child .seat-1")) == 1
  })
}

test "equal points go in seat order, and an open lobby's rows follow its seats" {
  play(() => {
    (ann, bo) = (joined("ann"), joined("bo"))
    second = rematch_of(finished_with([7, 7], [copy ann, copy bo]), [copy bo])
    tab = bo.open_tab("/games/{second}")
    expect rows_in(tab, tallies) == ["bo|1|1|7"]
    ann.send(Server.lobby.join(second))
    expect becomes_true(2s, () => rows_in(tab, tallies) == ["bo|1|1|7", "ann|1|1|7"])
    ann.send(Server.lobby.leave(second))
    expect becomes_true(2s, () => rows_in(tab, tallies) == ["bo|1|1|7"])
  })
}

test "a newcomer isn't shown the games that they missed, nor given the points of a robot's name" {
  play(() => {
    (ann, zorp) = (joined("ann"), joined("zorp", shown_as: "Zorp"))
    first = finished_by([copy ann], robots: 1)
    second = rematch_of(first, [copy ann, copy zorp])
    expect ann.send(Server.lobby.remove(second, :robot("Zorp")))
    expect rows_for(ann, second)[1] == "Zorp|0|0|0"
    tab = zorp.open_tab("/games/{second}")
    expect tab.has_text(css(".running"), "You didn't play in any earlier game")
    expect tab.count(css(".running table")) == 0

    finish_with([3, 21], [copy ann, copy zorp], second)
    expect becomes_true(2s, () => rows_in(tab, tallies) == ["Zorp|1|1|21", "ann|1|0|3"])
    expect tab.texts(css(".running p")) == ["This leaves out 1 game that you didn't play in."]
    anns = ann.open_tab("/games/{second}")
    expect rows_in(anns, tallies).any(row => row.starts_with("ann|2|"))
      and anns.count(css(".running p")) == 0
  })
}
