// These measure the page in Chromium, since the simulated browser has no layout.
import test_tabs { BrowserTab, css }
import server/scenarios { TestClient }
import ../../share/fashion { sample_wardrobe }
import ../account { joined }
import ../helpers { finished_by, play_out, play_rounds, rematch_of, seat_guests, started_by }
import ../lobby
import ../main { play }
import ../turns
import ./page_helpers { count_in_view, slide }

with scenarios, test_tabs

fn open_at_width(width: Int, player: TestClient, address: Str) -> BrowserTab {
  tab = player.open_tab(address)
  tab.resize(width, 900)
  tab
}

test "one long name doesn't hide anyone's results" {
  play(() => {
    players = [joined("ann", shown_as: "W".repeat(100)), joined("bo"), joined("cy")]
    code = finished_by(players)
    tab = open_at_width(1280, players[1], "/games/{code}")
    expect count_in_view(tab, ".scores .total", 1280) == 3
    expect count_in_view(tab, ".guesses .badge", 1280) == 9
    expect not tab.overflows_horizontally(css("html, .scores, .guesses, .runway, .stretch"))
  })
}

// Each of these has to hold all that's in it. The last sort button's padding reaches out of its
// header by design, whatever the names.
const boxes = """
  html, header, dialog, .card, .stretch, .scores, .guesses, .logbook, .past, .all-calls,
  td, th:not(:last-child:has(button))
  """

fn expect_to_fit(tab: BrowserTab) { expect not tab.overflows_horizontally(css(boxes)) }

test "a full table of the longest names fits every screen of a game" {
  set_time_limit(2m)
  play(() => {
    (width, piece) = (each(1280, 1024), each("W", "Wam "))
    players = List.filled_by(6, seat => joined("p{seat}", shown_as: piece.repeat(100)[..100]))
    code = players[0].send(Server.lobby.host("W".repeat(60), :live, sample_wardrobe()))
    seat_guests(players, code)
    address = "/games/{code}"
    tab = open_at_width(width, players[0], address)
    expect_to_fit(tab)
    tab.click(css(".seat:nth-child(2) button"))
    expect_to_fit(tab)
    tab.click("Cancel")

    players[0].send(Server.lobby.start(code))
    expect_to_fit_at(tab, address, "Round 1 of 8")
    tab.click(css(".calls li:nth-child(2) button:first-child"))
    expect_to_fit(tab)
    tab.click("Cancel")
    call_every_seat(players, code)
    expect_to_fit_at(tab, address, "Call a delay")
    play_rounds(players, code, 8)
    expect_to_fit_at(tab, address, "Send my guesses")
    expect_to_fit_at(tab, "/", "Your move")
    play_out(players, code)
    expect_to_fit_at(tab, "/", "Past games")
    expect_to_fit_at(tab, address, "Scores")
    expect count_in_view(tab, ".scores .total", width) == 6
    expect count_in_view(tab, ".guesses .badge", width) == 36
    expect count_in_view(tab, ".all-calls .badge", width) == 36
  })
}

fn call_every_seat(players: [TestClient], code: Str) {
  for player in players {
    for about in 0..players.size { player.send(Server.turns.call(code, 0, about, 3)) }
  }
}

test "every call fits a phone or a tablet, as it's made, beside the guesses and in the results" {
  set_time_limit(2m)
  play(() => {
    (width, name) = each((320, "W".repeat(100)), (390, "Sam"), (820, "Wam ".repeat(25)))
    players = List.filled_by(6, seat => joined("p{seat}", shown_as: name))
    code = started_by(players)
    tab = open_at_width(width, players[0], "/games/{code}")
    expect count_in_view(tab, ".calls button", width) == 24
    call_every_seat(players, code)
    tab.reload()
    expect count_in_view(tab, ".calls .my-call", width) == 6
    play_rounds(players, code, 8)
    tab.reload()
    expect count_in_view(tab, ".picker .my-call", width) == 6
    expect not tab.overflows_horizontally(css("html, .picker, .picker .called"))
    play_out(players, code)
    tab.reload()
    expect count_in_view(tab, ".all-calls .badge", width) == 36
    expect count_in_view(tab, ".scores .total", width) == 6
    expect tab.bounding_boxes(css(".all-calls .name")).all(box => box.width >= 140.0)
    expect not tab.overflows_horizontally(css("html, .scores, .all-calls, .all-calls td"))
  })
}

test "a running score of six of the longest names keeps every figure in view" {
  set_time_limit(2m)
  play(() => {
    name = each("W".repeat(100), "Wam ".repeat(25))
    players = List.filled_by(6, seat => joined("p{seat}", shown_as: name))
    first = started_by(players)
    call_every_seat(players, first)
    play_out(players, first)
    second = rematch_of(first, players)
    for is_over in [false, true] {
      if is_over {
        players[0].send(Server.lobby.start(second))
        play_out(players, second)
      }

      tab = players[0].open_tab("/games/{second}")
      for width in [320, 390, 820, 1280] {
        tab.resize(width, 900)
        expect count_in_view(tab, ".running-score tbody tr > :not(:first-child)", width) == 18
        expect tab.bounding_boxes(css(".running-score .name")).all(box => box.width >= 140.0)
        expect not tab.overflows_horizontally(css("html, .running-score, .running-score tr > *"))
      }

      tab.close()
    }
  })
}

fn expect_to_fit_at(tab: BrowserTab, address: Str, landmark: Str) {
  tab.visit(address)
  expect tab.is_visible(landmark)
  expect_to_fit(tab)
}

test "a logbook whose rows are slid past its ends keeps every garment in view" {
  set_time_limit(2m)
  play(() => {
    players = [joined("ann"), joined("bo"), joined("cy")]
    code = started_by(players)
    play_rounds(players, code, 8)
    tab = players[0].open_tab("/games/{code}")
    slide(tab, "bo", 3)

    // The narrowest screens have room for any rows that could be true, which are three apart at
    // most.
    for (lead, widths) in [(0, [320, 840]), (-3, [390, 1024])] {
      slide(tab, "cy", lead)
      for width in widths {
        tab.resize(width, 900)
        expect count_in_view(tab, ".logbook .garment-icon", width) == 24 + 16
        expect not tab.overflows_horizontally(css("html, .logbook"))
      }
    }
  })
}

// In pixels, enough for the whole hint, or for a name like "Yellow raincoat".
const room_to_type = 140.0

test "every row has room to type, whatever its garments leave over" {
  set_time_limit(2m)
  play(() => {
    tab = joined("ann").open_tab("/host")
    for preset in ["Earth classics", "Fancy dress", "Bare essentials"] {
      tab.click(preset)
      for width in 320..=1280 by 40 {
        tab.resize(width, 900)
        fields = tab.bounding_boxes(css(".rail input[placeholder]"))
        expect fields.size == 3 and fields.all(field => field.width >= room_to_type)
        expect not tab.overflows_horizontally(css("html, .rail"))
      }
    }
  })
}

test "the top bar's title stays inside the bar, at any width" {
  set_time_limit(2m)
  play(() => {
    tab = joined("ann", shown_as: "W".repeat(100)).open_tab("/")
    for width in [320, 340, 360, 375, 390, 480, 780, 1280] {
      tab.resize(width, 900)
      (bar, title) = (tab.bounding_box(css(".shell > header")), tab.bounding_box(css(".brand")))
      expect bar.y <= title.y and title.y + title.height <= bar.y + bar.height
      expect not tab.overflows_horizontally(css("html, .shell > header, .brand"))
    }
  })
}

test "the guess form keeps a short name on one line, on any phone" {
  set_time_limit(2m)
  play(() => {
    ann = joined("ann")
    code = started_by([copy ann], robots: 5)
    ann.send(Server.turns.call(code, 0, 1, 3))
    play_rounds([copy ann], code, 8)
    tab = open_at_width(1280, ann, "/games/{code}")
    expect tab.texts(css(".picker > strong"))[..2] == ["ann (you)", "Zorp"]
    one_line = tab.bounding_boxes(css(".picker > strong"))[0].height
    for width in [320, 340, 360, 375, 390] {
      tab.resize(width, 900)
      expect tab.bounding_boxes(css(".picker > strong")).all(box => box.height <= one_line)
      expect count_in_view(tab, ".picker button", width) == 24
      expect not tab.overflows_horizontally(css("html, .picker"))
    }
  })
}

test "a warning of unsent changes is next to the button, and squeezes no garment's name" {
  set_time_limit(2m)
  play(() => {
    players = [joined("ann"), joined("bo")]
    code = started_by(players)
    play_rounds(players, code, 8)
    players[0].send(Server.turns.guess(code, [0, 1]))
    tab = players[0].open_tab("/games/{code}")
    garment = css(".crew li:first-child .garment")
    for width in [320, 390, 1024] {
      tab.resize(width, 1400)
      tab.click("ann is 0 late")
      room = tab.bounding_box(garment).width
      tab.click("ann is 1 late")
      expect tab.is_visible("Changes not sent") and count_in_view(tab, ".unsent", width) == 1
      (button, warning) = (tab.bounding_box("Send my guesses"), tab.bounding_box(css(".unsent")))
      expect 0.0 <= warning.y - (button.y + button.height) <= 16.0
      expect tab.bounding_box(garment).width == room
      expect not tab.overflows_horizontally(css("html, .card"))
    }
  })
}
