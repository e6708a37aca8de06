import test_tabs { css }
import server/scenarios { becomes_true, wait }
import ../account { joined }
import ../helpers { hosted_by }
import ../main { play }

with scenarios, test_tabs

test "a guest finds a lobby by its code, and the host sees them come and go" {
  play(() => {
    ann = joined("ann")
    code = hosted_by(ann)
    (host, guest) = (ann.open_tab("/games/{code}"), joined("bo").open_tab("/"))
    shown = "{code[..4]} {code[4..8]} {code[8..]}"
    expect host.is_visible(shown) and host.is_disabled("Start the broadcasts")
    host.click("Copy link")
    expect host.copied() is some(link)
      and link.starts_with("http")
      and link.ends_with("/games/{code}")

    guest.type("Game code", " {shown.lower_ascii()}")
    guest.click("Join")
    expect guest.texts(css("[aria-label=Coats] li")) == ["Parka", "Cape", "Blazer", "Poncho"]
    guest.click("Take a seat")
    expect not guest.is_visible("Add a robot") and not guest.is_visible("Start the broadcasts")
    expect becomes_true(2s, () => host.texts(css(".seat strong")) == ["ann", "bo"])
    expect host.is_enabled("Start the broadcasts")

    guest.click("Leave")
    expect becomes_true(2s, () => host.texts(css(".seat strong")) == ["ann"])
  })
}

test "a host fills the seats with robots, frees one, and calls the game off" {
  play(() => {
    ann = joined("ann")
    address = "/games/{hosted_by(ann)}"
    host = ann.open_tab(address)
    for _ in 0..5 { host.click("Add a robot") }
    guest = joined("bo").open_tab(address)
    expect guest.is_visible("This game is full.") and not host.is_visible("Add a robot")

    host.click("Remove Blix")
    expect host.texts(css(".seat strong")) == ["ann", "Zorp", "Quux", "Vreep", "Mox"]
    expect host.is_visible("5 of 6 seats taken, with 2 minutes a round.")
    host.click("Add a robot")
    expect host.texts(css(".seat strong")) == ["ann", "Zorp", "Quux", "Vreep", "Mox", "Blix"]

    host.click("Call off")
    host.click("Call it off")
    wait(2s)
    expect host.address() == "/" and host.count(css(".ongoing")) == 0
    expect guest.is_visible("There's no game with that code. It may have been called off.")
  })
}

test "the host is asked before removing a person, who is then told and offered no seat" {
  play(() => {
    ann = joined("ann")
    address = "/games/{hosted_by(ann)}"
    guest = joined("bo").open_tab(address)
    guest.click("Take a seat")
    host = ann.open_tab(address)
    host.click("Remove bo")
    expect host.has_text(css("dialog"), "They can never take a seat in this game again.")
    is_sure = each(false, true)
    host.click(if is_sure { "Remove them" } else { "Cancel" })
    wait(3s)
    expect host.texts(css(".seat strong")).has("bo") != is_sure
    expect guest.is_visible("The host removed you from this game.") == is_sure
    expect guest.is_visible("Leave") != is_sure and not guest.is_visible("Take a seat")
  })
}

test "someone who leaves just as the host confirms isn't removed, and the host is told" {
  play(() => {
    ann = joined("ann")
    address = "/games/{hosted_by(ann)}"
    guest = joined("bo").open_tab(address)
    guest.click("Take a seat")
    wait(1s)
    host = ann.open_tab(address)
    host.click("Remove bo")
    guest.click("Leave")
    host.click("Remove them")  // Their page hasn't heard yet.
    expect host.has_text(css("body"), "bo had already gone, so nobody was removed.")
    wait(1s)
    guest.click("Take a seat")
    expect guest.is_visible("Leave")
  })
}
