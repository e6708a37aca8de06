// Whether the logbook can be read at each width. These measure the page in Chromium.
import test_tabs { BoundingBox, BrowserTab, css }
import server/scenarios { TestClient }
import ../account { joined }
import ../main { play }
import ../turns { play_rounds, started_by }
import ./fit { count_in_view }

with scenarios, test_tabs

fn ann_and(rivals: [Text]) -> List<TestClient> {
  [joined("ann")] + List.filled_by(rivals.size, at => joined("p{at}", shown_as: rivals[at]))
}

fn guess_on_time(players: [TestClient], code: Str) {
  for player in players {
    player.send(Server.turns.guess(code, List.filled(players.size, 0)))
  }
}

// The target shows in the head of this seat's row, with nothing cut off.
fn expect_in_full_view(tab: BrowserTab, seat: Int, target: Str) {
  (part, head) = (tab.bounding_box(target), tab.bounding_box(css(".rival.seat-{seat}")))
  expect not tab.overflows_horizontally(target)
  expect 0.0 <= head.x <= part.x and part.x + part.width <= head.x + head.width + 0.5
}

fn expect_number(tab: BrowserTab, seat: Int) {
  number = css(".rival.seat-{seat} :not(:has(*))", showing: "({seat + 1})")
  expect_in_full_view(tab, seat, number)
}

// It's big enough to see, and in its seat's color.
fn expect_face(tab: BrowserTab, seat: Int) {
  face = css(".rival.seat-{seat} .face.seat-{seat}")
  expect tab.is_visible(face) and tab.bounding_box(face).width >= 24.0
  expect_in_full_view(tab, seat, face)
}

test "rivals who share a name have their seats' numbers in full view" {
  set_time_limit(2m)
  play(() => {
    players = ann_and(["Christopher", "Christopher", "Christopher Smith", "Christopher Smith"])
    code = started_by(players)
    for stage in ["Round 1 of 8", "Finished"] {
      if stage == "Finished" {
        play_rounds(players, code, 8)
        guess_on_time(players, code)
      }

      tab = players[0].open_tab("/games/{code}")
      expect tab.is_visible(stage)
      for width in [320, 390, 834, 1280] {
        tab.resize(width, 900)
        for seat in 1..=4 { expect_number(tab, seat) }
      }

      tab.close()
    }
  })
}

test "rivals whose names begin alike have the faces that they have in the list of aliens" {
  set_time_limit(2m)
  play(() => {
    names: List<Text> = ["Christopher Smith", "Christopher Jones"]
    players = ann_and(names)
    code = started_by(players)
    play_rounds(players, code, 8)
    tab = players[0].open_tab("/games/{code}")
    for width in [320, 390] {
      tab.resize(width, 900)
      for at, name in names {
        expect_face(tab, at + 1)
        expect tab.texts(css(".crew li:has(.face.seat-{at + 1}) strong")) == [name]
      }

      expect count_in_view(tab, ".logbook .garment-icon", width) == 24 + 16
    }
  })
}

test "whatever the names, every row has its face, the start of its name and any number in view" {
  set_time_limit(2m)
  play(() => {
    long = "W".repeat(99)

    // Each has the rivals' names, and then the seats that get numbers.
    (names, numbered): (List<Text>, List<Int>) = each(
      (["{long}a", "{long}b", "{long}c", "{long}c"], [3, 4]),
      (["שרה ".repeat(20), "שרה ".repeat(20), "\u{202e}{long}", "\u{202e}{long}"], [1, 2, 3, 4]),
      (["Sam", "Sam", "Sam (2)", "👽".repeat(20)], [1, 2, 3, 4, 5]),
      (["ann", "Zorp", "Bo", "Cy"], [1, 2, 5]),
    )
    players = ann_and(names)
    code = started_by(players, robots: 1)
    play_rounds(players, code, 8)
    tab = players[0].open_tab("/games/{code}")
    for _ in 0..3 {
      tab.click(css(".rival.seat-1 button:first-of-type"))
      tab.click(css(".rival.seat-2 button:last-of-type"))
    }

    for width in [320, 390, 600, 832, 834, 1280] {
      tab.resize(width, 900)
      tab.scroll_by(css(".logbook thead"), 1000.0, 0.0)
      for seat in 1..=5 {
        expect_face(tab, seat)
        if numbered.has(seat) { expect_number(tab, seat) }
        name = css(".rival.seat-{seat} .name")
        expect tab.bounding_box(name).width >= 60.0 or not tab.overflows_horizontally(name)
      }
    }
  })
}
