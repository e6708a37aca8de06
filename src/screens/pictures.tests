import test_tabs { BrowserTab, css }
import server/scenarios
import ../account { joined }
import ../helpers { play_rounds }
import ../lobby
import ../main { play }
import ./page_helpers { code_in }

with scenarios, test_tabs

table Color | fill: Str {
  grey      | "#aab3c5"
  brown     | "#b07a4a"
  white     | "#f4f1fa"
  black     | "#67657f"
  blue      | "#4d96ff"
}

// Each picture on the screen, as its color, any number and then the name that's beside it.
fn pictures_in(tab: BrowserTab, place: Str) -> List<Text> {
  pictures = Color.all.flat_map(color => {
    tab.texts(css("{place} :has(> .garment-icon [fill='{color.fill}'])"))
      .map(text => "{color.name}: {text}")
  })

  expect pictures.size == tab.count(css("{place} .garment-icon"))
  pictures
}

test "a garment has its own color in the host's form, the lobby and the logbook" {
  play(() => {
    ann = joined("ann")
    tab = ann.open_tab("/host")
    tab.click("Bare essentials")
    for name in [
      "Black bowler", "Red beret", "Tan trench", "Denim jacket", "White sneakers", "Yellow boots",
    ] {
      tab.click("Remove: {name}")
    }

    rails: List<(Text, List<Text>)> = [
      ("Hats", ["Grey tweed cap", "Tweed cap"]),
      ("Coats", ["White denim jacket", "Black denim jacket", "Tan denim jacket", "Denim jacket"]),
      ("Shoes", ["Black leather boots", "Brown leather boots", "Leather boots"]),
    ]
    for (rail, names) in rails {
      for name in names {
        tab.type(rail, name)
        tab.press("enter")
      }
    }

    expected: List<Text> = [
      "grey: Grey tweed cap",
      "brown: Tweed cap",
      "brown: Tan denim jacket",
      "brown: 1 Brown leather boots",
      "brown: 2 Leather boots",
      "white: White denim jacket",
      "black: Black denim jacket",
      "black: Black leather boots",
      "blue: Denim jacket",
    ]
    expect pictures_in(tab, ".rail") == expected
    tab.click("Open the lobby")
    expect pictures_in(tab, ".rail") == expected

    code = code_in(tab)
    ann.send(Server.lobby.add_robot(code))
    ann.send(Server.lobby.start(code))
    play_rounds([copy ann], code, 8)
    tab.reload()
    logged = pictures_in(tab, ".logbook")
    expect logged.size == 24 + 8 and logged.all(picture => expected.has(picture))
  })
}
