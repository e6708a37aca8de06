// Changing guesses that have already been sent.
import test_tabs { BrowserTab, css }
import server/scenarios { becomes_true, wait }
import ../main { play }
import ../turns { outcome_of }
import ./ending { chosen_in, ready_to_guess }
import ./logbook { slide }

with scenarios, test_tabs

const warning = "Your changes aren't sent. Until you send them, your earlier guesses count."

fn fill_in(tab: BrowserTab, delays: [Int]) {
  for seat, name in ["ann", "bo", "cy"] { tab.click("{name} is {delays[seat]} late") }
}

fn is_warned(tab: BrowserTab) -> Bool { tab.has_text(css("form footer"), warning) }

fn statuses(tab: BrowserTab) -> List<Text> { tab.texts(css(".crew .status")) }

test "a player is warned of changes that they haven't sent, and their earlier guesses are scored" {
  play(() => {
    (players, code) = ready_to_guess()
    (ann, bo) = (players[0].open_tab("/games/{code}"), players[1].open_tab("/games/{code}"))
    fill_in(ann, [0, 1, 1])
    expect not is_warned(ann) and statuses(ann)[0] == "Thinking"
    ann.click("Send my guesses")
    expect not is_warned(ann) and statuses(ann)[0] == "Ready"

    fill_in(ann, [1, 0, 1])
    expect is_warned(ann) and statuses(ann) == ["Changes not sent", "Thinking", "Thinking"]
    ann.reload()
    expect is_warned(ann) and statuses(ann)[0] == "Changes not sent"
    wait(2s)
    expect not is_warned(bo) and statuses(bo) == ["Ready", "Thinking", "Thinking"]

    players[1].send(Server.turns.guess(code, [0, 0, 0]))
    expect becomes_true(2s, () => statuses(ann) == ["Changes not sent", "Ready", "Thinking"])
    players[2].send(Server.turns.guess(code, [0, 0, 0]))
    expect outcome_of(players[0], code).endings[0].guesses is some([0, 1, 1])
  })
}

test "the warning goes when the changes are undone or sent, and a copy from the logbook is one" {
  play(() => {
    (players, code) = ready_to_guess()
    ann = players[0].open_tab("/games/{code}")
    fill_in(ann, [0, 1, 1])
    ann.click("Send my guesses")
    fill_in(ann, [1, 0, 1])
    fill_in(ann, [0, 1, 1])
    expect not is_warned(ann) and ann.is_disabled("Guesses sent")

    slide(ann, "bo", 2)
    ann.click("Copy from my logbook")
    expect chosen_in(ann) == ["2", "0", "2"] and is_warned(ann)
    ann.click("Send my guesses")
    expect not is_warned(ann) and statuses(ann)[0] == "Ready"

    for rival in players[1..] { rival.send(Server.turns.guess(code, [0, 0, 0])) }
    expect outcome_of(players[0], code).endings[0].guesses is some([2, 0, 2])
  })
}
