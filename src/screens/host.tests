import test_tabs { BrowserTab }
import server/scenarios
import ../../share/fashion { Wardrobe }
import ../account { joined }
import ../games
import ../main { play }

fn code_in(tab: BrowserTab) -> Text {
  tab.address().strip_prefix("/games/") else panic("no game is open")
}

test "a host enters garments of their own, and is told of a mistake" with scenarios, test_tabs {
  play(() => {
    ann = joined("ann")
    tab = ann.open_tab("/host")
    tab.type("Name of the game", "Mars Gala")
    tab.type("Pace", "slow")
    tab.click("Bare essentials")
    tab.click("Remove: Red beret")
    tab.click("Open the lobby")
    expect tab.is_visible("Enter at least 2, so that fashions can change.")
    expect tab.address() == "/host"

    tab.type("Hats", "Colander")
    tab.press("enter")
    tab.click("Open the lobby")
    page = ann.send(Server.games.one(code_in(tab)))
    expect page.title == "Mars Gala" and page.pace is :slow
    expect page.wardrobe == Wardrobe {
      hats: ["Black bowler", "Colander"],
      coats: ["Tan trench", "Denim jacket"],
      shoes: ["White sneakers", "Yellow boots"],
    }
  })
}
