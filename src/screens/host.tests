import test_tabs { BrowserTab, css }
import server/scenarios { TestClient }
import ../../share/fashion { Wardrobe }
import ../account { joined }
import ../helpers { page_of }
import ../main { play }
import ../my_games
import ./page_helpers { code_in }

test "a host enters garments of their own, and is told of a mistake" with scenarios, test_tabs {
  play(() => {
    ann = joined("ann")
    tab = ann.open_tab("/host")
    tab.type("Name of the game", "Mars Gala")
    tab.type("Pace", "slow")
    tab.click("Bare essentials")
    tab.click("Remove: Red beret")
    tab.click("Open the lobby")
    expect tab.is_visible("Enter at least 2, so that fashions can change.")
    expect tab.address() == "/host"

    tab.type("Hats", "Colander")
    tab.press("enter")
    tab.click("Open the lobby")
    page = page_of(ann, code_in(tab))
    expect page.title == "Mars Gala" and page.pace is :slow
    expect page.wardrobe == Wardrobe {
      hats: ["Black bowler", "Colander"],
      coats: ["Tan trench", "Denim jacket"],
      shoes: ["White sneakers", "Yellow boots"],
    }
  })
}

// Ann has named a slow game, and added a hat of her own.
fn half_entered(ann: TestClient) -> BrowserTab {
  tab = ann.open_tab("/host")
  tab.type("Name of the game", "Mars Gala")
  tab.type("Pace", "slow")
  tab.click("Bare essentials")
  tab.type("Hats", "Colander")
  tab.press("enter")
  tab
}

test "what a host has entered outlasts a reload or a visit elsewhere, until the lobby opens"
    with scenarios, test_tabs {
  play(() => {
    ann = joined("ann")
    tab = half_entered(ann)
    if each(true, false) {
      tab.reload()
    } else {
      tab.click("Your account")
      tab.back()
    }

    tab.click("Open the lobby")
    page = page_of(ann, code_in(tab))
    expect page.wardrobe.hats == ["Black bowler", "Red beret", "Colander"]
    expect page.title == "Mars Gala" and page.pace is :slow

    tab.visit("/host")
    expect tab.value("Name of the game") == "Earth Fashion Week" and tab.is_visible("Red fez")
  })
}

test "a host is asked before a ready-made wardrobe replaces their own" with scenarios, test_tabs {
  play(() => {
    tab = half_entered(joined("ann"))
    tab.click("Fancy dress")
    expect tab.count(css("dialog")) == 1
    is_sure = each(false, true)
    tab.click(if is_sure { "Replace them" } else { "Cancel" })
    expect tab.is_visible("Remove: Colander") != is_sure
    expect tab.is_visible("Remove: Pink tiara") == is_sure
  })
}

test "a game has calls unless its host turns them off, and the lobby says which"
    with scenarios, test_tabs {
  play(() => {
    (tab, has_calls) = (joined("ann").open_tab("/host"), each(true, false))
    if not has_calls { tab.click(css("[type=checkbox]")) }
    tab.reload()
    expect tab.is_checked(css("[type=checkbox]")) == has_calls
    tab.click("Open the lobby")
    guest = joined("bo").open_tab(tab.address())
    expect guest.is_visible("This game has calls.") == has_calls
    expect guest.is_visible("This game has no calls.") != has_calls
  })
}

test "no lobby opens with too long a name or too many hats, and one opens at those limits"
    with scenarios, test_tabs {
  play(() => {
    ann = joined("ann")
    tab = ann.open_tab("/host")
    tab.type("Name of the game", "x".repeat(61))
    tab.click("Open the lobby")
    expect tab.is_visible("Enter a name of up to 60 characters.")
    expect tab.address() == "/host" and ann.send(Server.my_games.list()).ongoing.is_empty()

    tab.type("Name of the game", "x".repeat(60))
    for hat in ["Colander", "Bowler", "Tiara", "Stetson"] {
      tab.type("Hats", hat)
      tab.press("enter")
    }

    tab.click("Open the lobby")
    expect tab.is_visible("There's only room for 8.") and tab.is_visible("Mend the wardrobe first.")
    expect tab.address() == "/host" and ann.send(Server.my_games.list()).ongoing.is_empty()

    tab.click("Remove: Bowler")
    tab.click("Open the lobby")
    page = page_of(ann, code_in(tab))
    expect page.title == "x".repeat(60)
    expect page.wardrobe.hats == [
      "Red fez", "Blue beret", "Black top hat", "Gold crown", "Green beanie", "Colander", "Tiara",
      "Stetson",
    ]
  })
}
