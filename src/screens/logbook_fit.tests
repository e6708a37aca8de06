// Whether the logbook can be read at each width. These measure the page in Chromium.
import test_tabs { BoundingBox, BrowserTab, css }
import server/scenarios { TestClient }
import ../../share/fashion { is_new, Kind, max_rail_size, Rail, sample_wardrobe, Wardrobe }
import ../account { joined }
import ../helpers { play_out, play_rounds, seat_guests, sight_of, started_by }
import ../lobby
import ../main { play }
import ../turns
import ./page_helpers { code_in, count_in_view, slide }

with scenarios, test_tabs

fn ann_and(rivals: [Text]) -> List<TestClient> {
  [joined("ann")] + List.filled_by(rivals.size, at => joined("p{at}", shown_as: rivals[at]))
}

// The target shows in the head of this seat's row, with nothing cut off.
fn expect_in_full_view(tab: BrowserTab, seat: Int, target: Str) {
  (part, head) = (tab.bounding_box(target), tab.bounding_box(css(".rival.seat-{seat}")))
  expect not tab.overflows_horizontally(target)
  expect 0.0 <= head.x <= part.x and part.x + part.width <= head.x + head.width + 0.5
}

fn expect_number(tab: BrowserTab, seat: Int) {
  number = css(".rival.seat-{seat} :not(:has(*))", showing: "({seat + 1})")
  expect_in_full_view(tab, seat, number)
}

// It's big enough to see, and in its seat's color.
fn expect_face(tab: BrowserTab, seat: Int) {
  face = css(".rival.seat-{seat} .face.seat-{seat}")
  expect tab.is_visible(face) and tab.bounding_box(face).width >= 24.0
  expect_in_full_view(tab, seat, face)
}

test "rivals who share a name have their seats' numbers in full view" {
  set_time_limit(2m)
  play(() => {
    players = ann_and(["Christopher", "Christopher", "Christopher Smith", "Christopher Smith"])
    code = started_by(players)
    for stage in ["Round 1 of 8", "Finished"] {
      if stage == "Finished" { play_out(players, code) }

      tab = players[0].open_tab("/games/{code}")
      expect tab.is_visible(stage)
      for width in [320, 390, 834, 1280] {
        tab.resize(width, 900)
        for seat in 1..=4 { expect_number(tab, seat) }
      }

      tab.close()
    }
  })
}

test "rivals whose names begin alike have the faces that they have in the list of aliens" {
  set_time_limit(2m)
  play(() => {
    names: List<Text> = ["Christopher Smith", "Christopher Jones"]
    players = ann_and(names)
    code = started_by(players)
    play_rounds(players, code, 8)
    tab = players[0].open_tab("/games/{code}")
    for width in [320, 390] {
      tab.resize(width, 900)
      for at, name in names {
        expect_face(tab, at + 1)
        expect tab.texts(css(".crew li:has(.face.seat-{at + 1}) strong")) == [name]
      }

      expect count_in_view(tab, ".logbook .garment-icon", width) == 24 + 16
    }
  })
}

test "whatever the names, every row has its face, the start of its name and any number in view" {
  set_time_limit(2m)
  play(() => {
    long = "W".repeat(99)

    // Each has the rivals' names, and then the seats that get numbers.
    (names, numbered): (List<Text>, List<Int>) = each(
      (["{long}a", "{long}b", "{long}c", "{long}c"], [3, 4]),
      (["שרה ".repeat(20), "שרה ".repeat(20), "\u{202e}{long}", "\u{202e}{long}"], [1, 2, 3, 4]),
      (["Sam", "Sam", "Sam (2)", "👽".repeat(20)], [1, 2, 3, 4, 5]),
      (["ann", "Zorp", "Bo", "Cy"], [1, 2, 5]),
    )
    players = ann_and(names)
    code = started_by(players, robots: 1)
    play_rounds(players, code, 8)
    tab = players[0].open_tab("/games/{code}")
    for _ in 0..3 {
      tab.click(css(".rival.seat-1 button:first-of-type"))
      tab.click(css(".rival.seat-2 button:last-of-type"))
    }

    for width in [320, 390, 600, 832, 834, 1280] {
      tab.resize(width, 900)
      tab.scroll_by(css(".logbook thead"), 1000.0, 0.0)
      for seat in 1..=5 {
        expect_face(tab, seat)
        if numbered.has(seat) { expect_number(tab, seat) }
        name = css(".rival.seat-{seat} .name")
        expect tab.bounding_box(name).width >= 60.0 or not tab.overflows_horizontally(name)
      }
    }
  })
}

// Opens a lobby with a ready-made wardrobe, and returns its code.
fn host_with(tab: BrowserTab, preset: Str) -> Text {
  tab.visit("/host")
  tab.click(preset)
  tab.click("Open the lobby")
  code_in(tab)
}

// The host shows each garment that's new, so that it has both marks.
fn play_to_guesses(players: [TestClient], code: Str) {
  seat_guests(players, code)
  players[0].send(Server.lobby.start(code))
  for round in 0..8 {
    broadcasts = sight_of(players[0], code).broadcasts
    kind = Kind.all.first_where(it => is_new(broadcasts, round, it)) else :hat
    for player in players { player.send(Server.turns.show(code, round, kind)) }
  }
}

const garment_names = ".logbook .garment > span"

// A name that's only there for screen readers is a pixel wide.
fn shows_names(tab: BrowserTab) -> Bool {
  tab.bounding_boxes(css(garment_names)).all(box => box.width > 1.0)
}

// In pixels, more than one line of a garment's name and less than two.
const line_height = 16.0

// A name that has more lines than words has been broken inside one.
fn expect_whole_words(tab: BrowserTab) {
  boxes = tab.bounding_boxes(css(garment_names))
  for at, name in tab.texts(css(garment_names)) {
    expect boxes[at].height <= line_height * F64(name.words().list().size)
  }
}

fn overlap(a: BoundingBox, b: BoundingBox) -> Bool {
  a.x < b.x + b.width and b.x < a.x + a.width and a.y < b.y + b.height and b.y < a.y + a.height
}

fn expect_eyes_clear(tab: BrowserTab) {
  (eyes, marks) =
    (tab.bounding_boxes(css(".is-new .eye")), tab.bounding_boxes(css(".is-new .mark")))
  expect eyes.size == 7 and not eyes.any(eye => marks.any(mark => overlap(eye, mark)))
}

fn expect_readable_on_tablets(tab: BrowserTab) {
  for width in [834, 932, 1024, 1280] {
    tab.resize(width, 900)
    expect_whole_words(tab)
    expect_eyes_clear(tab)
  }
}

test "a tablet's logbook breaks no ready-made garment's words, and no eye covers a mark" {
  set_time_limit(2m)
  play(() => {
    players = ann_and(["Bo", "Cy"])
    tab = players[0].open_tab("/")
    code = host_with(tab, each("Earth classics", "Fancy dress"))
    play_to_guesses(players, code)
    tab.reload()
    expect_readable_on_tablets(tab)
    expect shows_names(tab)
    for (rival, lead) in [("Bo", -3), ("Cy", 3)] {
      slide(tab, rival, lead)
      expect_readable_on_tablets(tab)
    }

    play_out(players, code)
    tab.reload()
    expect tab.is_visible("Finished")
    expect_readable_on_tablets(tab)
    for button in ["Slide Bo left", "Slide Cy right"] {
      while tab.is_enabled(button) { tab.click(button) }
      expect_readable_on_tablets(tab)
    }
  })
}

// Every word in the ready-made wardrobes, with the widest first, as a lobby draws them.
fn ready_made_words(host: TestClient, tab: BrowserTab) -> List<Text> {
  var words = List<Text>()
  tab.visit("/host")
  for preset in tab.texts(css("form > .row > button")) {
    tab.click(preset)
    for name in tab.texts(css(".rail :has(> .garment-icon)")) {
      for word in name.words() {
        if not words.has(word) { words.push(word) }
      }
    }
  }

  var widths = Map<Text, F64>()
  for some_words in words.chunks(max_rail_size - 1) {
    wardrobe = Wardrobe { ..sample_wardrobe(), hats: Rail(some_words + ["x"]) }
    tab.visit("/games/{host.send(Server.lobby.host("Words", :live, wardrobe))}")
    boxes = tab.bounding_boxes(css("[aria-label=Hats] .garment > span"))
    for at, word in some_words { widths[word] = boxes[at].width }
  }

  words.sort_with((a, b) => widths[a] > widths[b])
  words
}

// Names have the least room in this window, since a pixel less hides them.
fn narrowest_with_names(tab: BrowserTab) -> Int {
  var hidden = 320, shown = 1600
  while shown - hidden > 1 {
    width = (hidden + shown) / 2
    tab.resize(width, 900)
    if shows_names(tab) { shown = width } else { hidden = width }
  }

  shown
}

test "wherever the logbook shows names, it has room for the widest ready-made word" {
  set_time_limit(3m)
  play(() => {
    players = ann_and(["Bo", "Cy"])
    tab = players[0].open_tab("/")
    words = ready_made_words(players[0], tab)
    expect words.has("stilettos") and words.has("trench")

    // Some garment changes, so both of these are in the logbook.
    widest = Rail(words[..2])
    wardrobe = Wardrobe { hats: widest, coats: widest, shoes: widest }
    code = players[0].send(Server.lobby.host("Long words", :live, wardrobe))
    play_to_guesses(players, code)
    tab.visit("/games/{code}")
    for columns in 8..=14 {
      if columns > 11 { slide(tab, "Cy", 1) } else if columns > 8 { slide(tab, "Bo", -1) }
      expect tab.count(css(".logbook thead th")) == 1 + columns
      narrowest = narrowest_with_names(tab)
      for width in [320, 833, narrowest - 1, narrowest] {
        tab.resize(width, 900)
        expect_whole_words(tab)
        expect_eyes_clear(tab)
      }
    }
  })
}
