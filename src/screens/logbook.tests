import test_tabs { BrowserTab, css }
import server/scenarios { TestClient }
import ../../share/fashion { Kind, sample_wardrobe, Wardrobe }
import ../account { joined }
import ../helpers { play_rounds, sight_of, started_by }
import ../lobby
import ../main { play }
import ../turns
import ./page_helpers { names_of, slide }

with scenarios, test_tabs

fn received_by(player: TestClient, code: Str) -> List<List<Text>> {
  sight_of(player, code).broadcasts.map(names_of)
}

test "the logbook has a player's broadcasts, and marks a rival's row wherever it's slid" {
  play(() => {
    players = [joined("ann"), joined("bo")]
    code = started_by(players)
    play_rounds(players, code, 5)
    (mine, theirs) = (received_by(players[0], code), received_by(players[1], code))
    tab = players[0].open_tab("/games/{code}")
    for i, kind in Kind.all {
      expect tab.texts(css(".my-{kind.name} .garment")) == mine.map(names => names[i])
    }

    expect tab.count(css(".entry.is-new")) == 5
    slide(tab, "bo", -3)
    expect tab.is_visible("3 behind you") and tab.is_disabled("Slide bo left")
    for lead in -3..=3 {
      var matching = List<Text>(), clashing = List<Text>()
      for round in 0..5 {
        (kind, received) = ((round + 1) % 3, mine.get(round + lead) else continue)
        shown = theirs[round][kind]
        if received[kind] == shown { matching.push(shown) } else { clashing.push(shown) }
      }

      expect tab.texts(css(".matches .garment")) == matching
      expect tab.texts(css(".clashes .garment")) == clashing
      expect tab.has_text(css(".fit"), "{matching.size} match")
      expect tab.has_text(css(".fit"), "{clashing.size} clash")
      if lead < 3 { slide(tab, "bo", 1) }
    }

    tab.reload()
    expect tab.is_visible("3 ahead of you") and tab.is_disabled("Slide bo right")
    tab.visit("/games/{started_by(players)}")
    expect tab.is_visible("level with you")
  })
}

test "the logbook marks the garment that a player showed in each closed round, and no other" {
  play(() => {
    players = [joined("ann"), joined("bo")]
    code = started_by(players)
    play_rounds(players, code, 4)
    players[0].send(Server.turns.show(code, 4, :coat))
    tab = players[0].open_tab("/games/{code}")
    expect tab.count(css("[aria-label=shown]")) == 4
    for round, kind in ["hat", "coat", "shoes", "hat"] {
      expect tab.count(css("tr > :nth-child({round + 2}) .my-{kind} [aria-label=shown]")) == 1
    }
  })
}

test "a garment that's slid past either end stays readable, and neither matches nor clashes" {
  play(() => {
    players = [joined("ann"), joined("bo")]
    code = started_by(players)
    (closed, lead, past, headings) = each(
      (4, -2, [0, 1][..], "<1 <1 1 2 3 4 5 6 7 8"),
      (8, 3, [5, 6, 7][..], "1 2 3 4 5 6 7 8 >8 >8 >8"),
    )
    play_rounds(players, code, closed)
    theirs = received_by(players[1], code)
    shown = List.filled_by(closed, round => theirs[round][(round + 1) % 3])
    tab = players[0].open_tab("/games/{code}")
    slide(tab, "bo", lead)
    expect tab.texts(css(".logbook thead th"))[1..].join(" ") == headings
    expect tab.texts(css(".entry.seat-1 .garment")) == shown
    expect tab.texts(css(".unknown .garment")) == past.map(round => shown[round])
    expect tab.texts(css(".unknown .mark")) == past.map(round => "R{round + 1}")

    (matches, clashes) = (tab.count(css(".matches")), tab.count(css(".clashes")))
    expect matches + clashes == closed - past.size
    expect tab.has_text(css(".fit"), "{matches} match")
      and tab.has_text(css(".fit"), "{clashes} clash")

    slide(tab, "bo", -lead)
    expect tab.texts(css(".logbook thead th"))[1..].join(" ") == "1 2 3 4 5 6 7 8"
  })
}

test "the logbook numbers the pictures of garments that look alike, and no others" {
  play(() => {
    ann = joined("ann")
    wardrobe = Wardrobe { ..sample_wardrobe(), coats: ["Black jacket", "Black tuxedo"] }
    code = ann.send(Server.lobby.host("Black tie", :live, wardrobe))
    ann.send(Server.lobby.add_robot(code))
    ann.send(Server.lobby.start(code))
    play_rounds([copy ann], code, 8)
    tab = ann.open_tab("/games/{code}")
    expect tab.texts(css(".my-coat .twin-number"))
      == sight_of(ann, code).broadcasts.map(outfit => "{outfit.coat + 1}")
    expect tab.count(css(".my-hat .twin-number")) == 0
  })
}
