// These measure the page in Chromium, since the simulated browser has no layout.
import test_tabs { BrowserTab, css }
import server/scenarios { TestClient }
import ../account { joined }
import ../main { play }
import ../turns { play_rounds, started_by }

with scenarios, test_tabs

fn open_at_width(width: Int, player: TestClient, address: Str) -> BrowserTab {
  tab = player.open_tab(address)
  tab.resize(width, 900)
  tab
}

fn finish(players: [TestClient], code: Str) {
  play_rounds(players, code, 8)
  for player in players {
    player.send(Server.turns.guess(code, List.filled(players.size, 0)))
  }
}

// How many of the matches lie wholly inside the window, from side to side.
fn count_in_view(tab: BrowserTab, selector: Str, width: Int) -> Int {
  tab.bounding_boxes(css(selector)).count(box => box.x >= 0.0 and box.x + box.width <= F64(width))
}

test "one long name doesn't hide anyone's results" {
  play(() => {
    players = [joined("ann", shown_as: "W".repeat(100)), joined("bo"), joined("cy")]
    code = started_by(players)
    finish(players, code)
    tab = open_at_width(1280, players[1], "/games/{code}")
    expect count_in_view(tab, ".scores .total", 1280) == 3
    expect count_in_view(tab, ".guesses .badge", 1280) == 9
    expect not tab.overflows_horizontally(css("html, .scores, .guesses, .runway, .stretch"))
  })
}
