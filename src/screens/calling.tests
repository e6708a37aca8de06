import test_tabs { BrowserTab, css }
import server/scenarios { becomes_true, wait }
import ../../share/scoring
import ../account { joined }
import ../helpers { dealt_to, outcome_of, play_out, play_rounds, sight_of, started_by }
import ../main { play }
import ../turns
import ./page_helpers { rows_in }

with scenarios, test_tabs

const warning = "Your choice will close this round, so make any calls first."

fn call(tab: BrowserTab, name: Str, bet: Int) {
  tab.click("Call {name} {bet} late")
  tab.click("Make the call")
}

test "the page asks before a call, and says what it would win or lose" {
  play(() => {
    players = [joined("ann"), joined("bo")]
    code = started_by(players)
    (round, label, question, prize) = each(
      (0, "Call ann 0 late", "Call yourself on time?", "8 points"),
      (7, "Call bo 2 late", "Call bo 2 steps late?", "1 point"),
    )
    play_rounds(players, code, round, showing: :shoes)
    tab = players[0].open_tab("/games/{code}")
    tab.click(label)
    expect tab.has_text(css("dialog"), question)
    expect tab.has_text(
      css("dialog"),
      "In round {round + 1} a call wins {prize} if it's right, and loses 8 if it's wrong.",
    )
    is_sure = each(false, true)
    tab.click(if is_sure { "Make the call" } else { "Cancel" })
    expect tab.is_visible(label) != is_sure
    expect sight_of(players[0], code).my_calls.any(it => it is not none) == is_sure
  })
}

test "a player sees their own calls on any device, in the rounds and beside their guesses" {
  play(() => {
    players = [joined("ann"), joined("bo"), joined("cy")]
    code = started_by(players)
    (ann, bo) = (players[0].open_tab("/games/{code}"), players[1].open_tab("/games/{code}"))
    call(bo, "cy", 3)
    play_rounds(players, code, 2, showing: :shoes)
    wait(2s)
    bo.click(css(".choice-hat"))
    call(bo, "bo", 1)

    phone = players[1].open_tab("/games/{code}", browser: "phone")
    mine: List<Text> = ["You called 1 in round 3", "You called 3 in round 1"]
    expect phone.texts(css(".calls li:not(:first-child) .my-call")) == mine
    expect phone.count(css(".calls button")) == 4

    play_rounds(players, code, 8, showing: :shoes)
    wait(2s)
    expect phone.texts(css(".picker:has(.my-call) strong")) == ["bo (you)", "cy"]
    expect phone.texts(css(".my-call")) == mine and phone.count(css(".calls")) == 0
    expect ann.is_visible("Guessing") and ann.count(css(".my-call")) == 0
  })
}

test "a call that arrives after its round is refused, and can be made again for less" {
  play(() => {
    players = [joined("ann"), joined("bo")]
    code = dealt_to(players, [0, 2])
    play_rounds(players, code, 2, showing: :shoes)
    tab = players[1].open_tab("/games/{code}")
    tab.set_network(:late_request(2s))
    call(tab, "ann", 0)
    play_rounds(players, code, 3, showing: :shoes)
    tab.set_network(:ok)
    wait(10s)
    expect tab.has_text(css("body"), "That round isn't open any more, so your call wasn't made.")

    call(tab, "ann", 0)
    play_out(players, code)
    expect scoring.score_all(outcome_of(players[1], code).endings)[1].calls == 5
  })
}

test "a call isn't moved to the next turn if its round closes while the page is asking" {
  play(() => {
    players = [joined("ann"), joined("bo")]
    (code, round) = (started_by(players), each(2, 7))
    play_rounds(players, code, round, showing: :shoes)
    tab = players[1].open_tab("/games/{code}")
    tab.click("Call ann 0 late")
    play_rounds(players, code, round + 1, showing: :shoes)
    wait(3s)
    expect tab.has_text(css("dialog"), "In round {round + 1} a call")
    tab.click("Make the call")
    expect tab.has_text(css("body"), "That round isn't open any more, so your call wasn't made.")
    expect sight_of(players[1], code).my_calls == [none, none]
  })
}

test "one answer makes one call, whatever the network does" {
  set_time_limit(2m)
  play(() => {
    ann = joined("ann")
    tab = ann.open_tab("/games/{started_by([ann], robots: 1)}")
    tab.click("Call Zorp 2 late")
    tab.set_network(each(:ok, :lost_request(1), :lost_reply(1), :repeat(5s)))
    tab.double_click("Make the call")
    wait(45s)
    expect tab.texts(css(".my-call")) == ["You called 2 in round 1"]
      and tab.is_visible("Round 1 of 8")
    expect not tab.has_text(css("body"), "already called")
  })
}

test "someone who plays robots is warned to call first, and a call leaves the round open" {
  play(() => {
    ann = joined("ann")
    tab = ann.open_tab("/games/{started_by([ann], robots: 2)}")
    for name in ["Zorp", "ann", "Blix"] {
      expect tab.is_visible(warning)
      call(tab, name, 1)
      expect tab.is_visible("Round 1 of 8")
    }

    expect tab.count(css(".my-call")) == 3 and not tab.is_visible(warning)
  })
}

test "only the last player to choose is warned" {
  play(() => {
    players = [joined("ann"), joined("bo")]
    code = started_by(players)
    (ann, bo) = (players[0].open_tab("/games/{code}"), players[1].open_tab("/games/{code}"))
    expect not ann.is_visible(warning) and not bo.is_visible(warning)
    ann.click(css(".choice-hat"))
    expect becomes_true(2s, () => bo.is_visible(warning)) and not ann.is_visible(warning)
  })
}

test "a rival's open page is sent nothing as a call is made, not even the time" {
  play(() => {
    players = [joined("ann"), joined("bo")]
    code = started_by(players)
    play_rounds(players, code, 1, showing: :shoes)
    tab = players[0].open_tab(if each(true, false) { "/games/{code}" } else { "/" })
    wait(4500ms)  // This is between two ticks of the countdown.
    before = tab.received_text()
    players[1].send(Server.turns.call(code, 1, 0, 2))
    wait(1s)
    expect tab.received_text() == before
  })
}

test "a game without calls offers none" {
  play(() => {
    ann = joined("ann")
    tab = ann.open_tab("/games/{started_by([ann], robots: 1, has_calls: false)}")
    expect tab.is_visible("Round 1 of 8") and not tab.screen().lower_ascii().contains("call")
  })
}

test "the results have a column for calls, and list each with its points" {
  play(() => {
    players = [joined("ann"), joined("bo")]
    code = dealt_to(players, [0, 2])
    for (round, caller, about, bet) in [(1, 0, 0, 0), (2, 1, 1, 1), (4, 0, 1, 2), (7, 1, 0, 0)] {
      play_rounds(players, code, round, showing: :hat)
      players[caller].send(Server.turns.call(code, round, about, bet))
    }

    play_rounds(players, code, 8, showing: :hat)
    for player in players { player.send(Server.turns.guess(code, [0, 2])) }
    tab = players[each(0, 1)].open_tab("/games/{code}")
    expect tab.texts(css(".scores thead th"))[7] == "Calls"
    expect rows_in(tab, ".scores")
      == ["ann|1st|on time|+5|+2|+0|+3|+11|21", "bo|2nd|2 steps late|+5|+2|+0|+3|−7|3"]
    expect rows_in(tab, ".all-calls") == [
      "ann|ann|2|on time|+7",
      "ann|bo|5|2 steps late|+4",
      "bo|bo|3|1 step late|−8",
      "bo|ann|8|on time|+1",
    ]
  })
}

test "a total below zero shows in the results and in past games" {
  play(() => {
    players = [joined("ann"), joined("bo")]
    code = dealt_to(players, [0, 3])
    players[1].send(Server.turns.call(code, 0, 1, 0))
    players[1].send(Server.turns.call(code, 0, 0, 1))
    play_rounds(players, code, 8, showing: :shoes)
    players[0].send(Server.turns.guess(code, [0, 3]))
    wait(6m)
    players[0].send(Server.turns.go_on(code, 8))

    tab = players[1].open_tab("/games/{code}")
    expect rows_in(tab, ".scores")
      == ["ann|1st|on time|+5|+2|+0|+0|+0|7", "bo|2nd|3 steps late|+0|+0|+0|+0|−16|−16"]
    tab.visit("/")
    expect tab.texts(css(".past tbody tr > *"))[3..] == ["2nd", "−16"]
  })
}

test "a call can decide who wins" {
  play(() => {
    players = [joined("ann"), joined("bo"), joined("cy")]
    code = dealt_to(players, [0, 1, 1])
    play_rounds(players, code, 3, showing: :shoes)
    players[0].send(Server.turns.call(code, 3, 1, 2))
    players[1].send(Server.turns.call(code, 3, 2, 1))
    play_rounds(players, code, 8, showing: :shoes)
    for seat, player in players {
      player.send(Server.turns.guess(code, [0, 1, if seat == 1 { 3 } else { 1 }]))
    }

    tab = players[0].open_tab("/games/{code}")
    expect tab.is_visible("bo wins!") and tab.texts(css(".scores .name")) == ["bo", "cy", "ann"]
    expect tab.texts(css(".scores .total")) == ["12", "11", "1"]
  })
}
