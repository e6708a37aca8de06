// What scenes share, to work the page and read it. ../helpers.tests brings a game to any stage.
import test_tabs { BrowserTab, css }
import server/scenarios { TestClient }
import ../../share/fashion { Outfit, sample_wardrobe }
import ../account { joined }
import ../helpers { play_rounds, started_by }

// Ann, Bo and Cy, and the code of their game.
pub fn ready_to_guess(has_calls: Bool = true) -> (List<TestClient>, Text) {
  players = ["ann", "bo", "cy"].map(name => joined(name))
  code = started_by(players, has_calls: has_calls)
  play_rounds(players, code, 8)
  (players, code)
}

// Moves a rival's row in the logbook, to the right if `steps` is above zero.
pub fn slide(tab: BrowserTab, name: Str, steps: Int) {
  for _ in 0..steps.abs() {
    tab.click("Slide {name} {if steps < 0 { "left" } else { "right" }}")
  }
}

// The code of the game that's open.
pub fn code_in(tab: BrowserTab) -> Text {
  tab.address().strip_prefix("/games/") else panic("no game is open")
}

// The cells of each row of a table, with bars between them.
pub fn rows_in(tab: BrowserTab, table: Str) -> List<Text> {
  List.filled_by(tab.count(css("{table} tbody tr")), row => {
    tab.texts(css("{table} tbody tr:nth-child({row + 1}) > *")).join("|")
  })
}

// The delays that are chosen in the form for guesses.
pub fn chosen_in(tab: BrowserTab) -> List<Text> { tab.texts(css(".picker [aria-pressed=true]")) }

// What "Aliens" says of each seat.
pub fn statuses(tab: BrowserTab) -> List<Text> { tab.texts(css(".crew .status")) }

// How many of the matches lie wholly inside the window, from side to side.
pub fn count_in_view(tab: BrowserTab, selector: Str, width: Int) -> Int {
  tab.bounding_boxes(css(selector)).count(box => box.x >= 0.0 and box.x + box.width <= F64(width))
}

// The names of an outfit's hat, coat and shoes.
pub fn names_of(outfit: Outfit) -> List<Text> {
  wardrobe = sample_wardrobe()
  [wardrobe.hats[outfit.hat], wardrobe.coats[outfit.coat], wardrobe.shoes[outfit.shoes]]
}
