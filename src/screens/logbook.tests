import test_tabs { BrowserTab, css }
import server/scenarios { TestClient }
import ../../share/fashion { Kind, sample_wardrobe, Wardrobe }
import ../account { joined }
import ../lobby
import ../main { play }
import ../turns { play_rounds, sight_of, started_by }
import ./rounds { names_of }

with scenarios, test_tabs

pub fn slide(tab: BrowserTab, name: Str, lead: Int) {
  for _ in 0..lead.abs() {
    tab.click("Slide {name} {if lead < 0 { "left" } else { "right" }}")
  }
}

fn received_by(player: TestClient, code: Str) -> List<List<Text>> {
  sight_of(player, code).broadcasts.map(names_of)
}

test "the logbook has a player's broadcasts, and marks a rival's row wherever it's slid" {
  play(() => {
    players = [joined("ann"), joined("bo")]
    code = started_by(players)
    play_rounds(players, code, 5)
    (mine, theirs) = (received_by(players[0], code), received_by(players[1], code))
    tab = players[0].open_tab("/games/{code}")
    for i, kind in Kind.all {
      expect tab.texts(css(".my-{kind.name} .garment")) == mine.map(names => names[i])
    }

    expect tab.count(css(".entry.is-new")) == 5
    slide(tab, "bo", -3)
    expect tab.is_visible("3 behind you") and tab.is_disabled("Slide bo left")
    for lead in -3..=3 {
      var matching = List<Text>(), clashing = List<Text>()
      for round in 0..5 {
        (kind, received) = ((round + 1) % 3, mine.get(round + lead) else continue)
        shown = theirs[round][kind]
        if received[kind] == shown { matching.push(shown) } else { clashing.push(shown) }
      }

      expect tab.texts(css(".matches .garment")) == matching
      expect tab.texts(css(".clashes .garment")) == clashing
      expect tab.has_text(css(".fit"), "{matching.size} match")
      expect tab.has_text(css(".fit"), "{clashing.size} clash")
      if lead < 3 { slide(tab, "bo", 1) }
    }

    tab.reload()
    expect tab.is_visible("3 ahead of you") and tab.is_disabled("Slide bo right")
    tab.visit("/games/{started_by(players)}")
    expect tab.is_visible("level with you")
  })
}

test "the logbook numbers the pictures of garments that look alike, and no others" {
  play(() => {
    ann = joined("ann")
    wardrobe = Wardrobe { ..sample_wardrobe(), coats: ["Black jacket", "Black tuxedo"] }
    code = ann.send(Server.lobby.host("Black tie", :live, wardrobe))
    ann.send(Server.lobby.add_robot(code))
    ann.send(Server.lobby.start(code))
    play_rounds([copy ann], code, 8)
    tab = ann.open_tab("/games/{code}")
    expect tab.texts(css(".my-coat .twin-number"))
      == sight_of(ann, code).broadcasts.map(outfit => "{outfit.coat + 1}")
    expect tab.count(css(".my-hat .twin-number")) == 0
  })
}
