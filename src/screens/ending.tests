import test_tabs { BrowserTab, css }
import server/scenarios { TestClient, becomes_true, wait }
import ../../share/sight { Outcome }
import ../account { joined }
import ../helpers { dealt_to, outcome_of, play_rounds, sight_of, started_by }
import ../main { play }
import ../turns
import ./page_helpers { chosen_in, names_of, ready_to_guess, slide }

with scenarios, test_tabs

const names: List<Text> = ["ann", "bo", "cy"]
const delays: List<Text> = ["on time", "1 step late", "2 steps late", "3 steps late"]

test "a player copies their guesses from the logbook, changes one, and sends them" {
  play(() => {
    (players, code) = ready_to_guess()
    tab = players[1].open_tab("/games/{code}")
    tab.click("bo is 1 late")
    expect tab.is_disabled("Send my guesses")
    slide(tab, "ann", 2)
    slide(tab, "cy", -2)
    tab.click("Copy from my logbook")
    expect tab.has_text(css("body"), "more than 3 steps apart") and chosen_in(tab) == ["1"]

    slide(tab, "cy", 1)
    tab.click("Copy from my logbook")
    expect chosen_in(tab) == ["0", "2", "3"]
    tab.click("Send my guesses")
    expect tab.is_disabled("Guesses sent")
    tab.click("cy is 1 late")
    tab.click("Send my guesses")
    expect sight_of(players[1], code).my_guesses is some([0, 2, 1])

    // They change their mind again, on another device.
    players[1].send(Server.turns.guess(code, [3, 0, 0]))
    expect becomes_true(2s, () => chosen_in(tab) == ["3", "0", "0"])
  })
}

test "guesses that haven't been sent outlast a reload, and stay with their game" {
  play(() => {
    (players, code) = ready_to_guess()
    tab = players[1].open_tab("/games/{code}")
    tab.click("ann is 0 late")
    tab.click("cy is 3 late")
    tab.reload()
    expect chosen_in(tab) == ["0", "3"]

    another = started_by(players)
    play_rounds(players, another, 8)
    tab.visit("/games/{another}")
    expect tab.is_visible("Guessing") and chosen_in(tab).is_empty()
  })
}

// Ann says that nobody is late, Bo says that the delays are 1, 2 and 3, and Cy runs out of time.
fn end_with_mixed_guesses(players: [TestClient], code: Str) -> Outcome {
  players[0].send(Server.turns.guess(code, [0, 0, 0]))
  players[1].send(Server.turns.guess(code, [1, 2, 3]))
  wait(6m)
  players[0].send(Server.turns.go_on(code, 8))
  outcome_of(players[0], code)
}

// Each seat's points after those guesses, for its own delay, rivals read, rivals fooled and scoops.
fn points_in(end: Outcome) -> List<List<Int>> {
  ann = end.endings.map(it => if it.delay == 0 { 1 } else { 0 })
  bo = List.filled_by(3, seat => if end.endings[seat].delay == seat + 1 { 1 } else { 0 })
  scoops = end.endings.map(it => min(Int(it.scoops), 3))
  [
    [5 * ann[0], 2 * (ann[1] + ann[2]), 2 * (1 - bo[0]), scoops[0]],
    [5 * bo[1], 2 * (bo[0] + bo[2]), 2 * (1 - ann[1]), scoops[1]],
    [0, 0, 2 * (2 - ann[2] - bo[2]), scoops[2]],
  ]
}

// What each seat is told of its own delay after those guesses.
fn verdict_for(seat: Int, truth: Int) -> Text {
  remark = match (seat, truth) {
    (0, 0) | (1, 2) => ", just as you guessed"
    (0, _) => ", but you guessed 0"
    (1, _) => ", but you guessed 2"
    else => ""
  }

  "Your news was {delays[truth]}{remark}."
}

test "the scores add up, and the first screen remembers a player's own" {
  play(() => {
    has_calls = each(false, true)
    (players, code) = ready_to_guess(has_calls)
    end = end_with_mixed_guesses(players, code)
    totals = points_in(end).map(points => points.sum())
    for seat, player in players {
      tab = player.open_tab("/games/{code}")
      place = ["1st", "2nd", "3rd"][totals.count(other => other > totals[seat])]
      parts = points_in(end)[seat].map(points => "+{points}").join("|")
        + if has_calls { "|+0" } else { "" }
      row = "{names[seat]}|{place}|{delays[end.endings[seat].delay]}|{parts}|{totals[seat]}|"
      expect "{tab.texts(css(".scores tbody tr > *")).join("|")}|".contains(row)
      expect tab.is_visible("Nobody made a call.") == has_calls
      expect tab.screen().lower_ascii().contains("call") == has_calls
      expect tab.has_text(css(".verdict h2"), names[seat]) == (place == "1st")
      expect tab.texts(css(".verdict p")) == [verdict_for(seat, end.endings[seat].delay)]

      tab.visit("/")
      expect tab.texts(css("tbody tr > *"))[3..].join("|") == "{place}|{totals[seat]}"
    }
  })
}

test "the end shows the history, what each player received of it, and every guess" {
  play(() => {
    (players, code) = ready_to_guess()
    tab = players[2].open_tab("/games/{code}")
    end = end_with_mixed_guesses(players, code)
    expect becomes_true(2s, () => tab.is_visible("Finished"))

    (history, captions) = (end.history.map(names_of), tab.texts(css("figcaption")))
    for step in 1..11 {
      expect history[step].has(captions[step]) and not history[step - 1].has(captions[step])
      for i, kind in ["hat", "coat", "shoes"] {
        is_redrawn = color_on_runway(tab, step, kind) != color_on_runway(tab, step - 1, kind)
        expect is_redrawn == (history[step][i] == captions[step])
      }
    }

    expect tab.count(css(".clashes")) == 0 and tab.count(css(".matches")) >= 2 * 5

    marks = tab.texts(css(".guesses .badge"))
    expect tab.count(css(".guesses .muted", text: "No guess")) == 3
    for seat, ending in end.endings {
      bars = tab.texts(css(".from-step-{3 - ending.delay}"))
      expect bars.has("{names[seat]}: {delays[ending.delay]}")
      expect marks[seat] == mark(0, ending.delay)
        and marks[3 + seat] == mark(seat + 1, ending.delay)
    }
  })
}

fn mark(guess: Int, truth: Int) -> Text {
  if guess == truth { "{guess}, right" } else { "{guess}, wrong" }
}

fn color_on_runway(tab: BrowserTab, step: Int, kind: Str) -> Text? {
  tab.attribute(css("figure:nth-child({step + 1}) .worn-{kind} path:first-child"), "fill")
}

test "two players with equal points share the win, and both are first in their past games" {
  play(() => {
    players = [joined("ann"), joined("bo")]
    code = dealt_to(players, [0, 2])
    play_rounds(players, code, 8, showing: :shoes)
    for player in players { player.send(Server.turns.guess(code, [0, 2])) }
    tab = players[each(0, 1)].open_tab("/games/{code}")
    expect tab.is_visible("ann and bo share the win!") and tab.count(css(".verdict .face")) == 2
    expect tab.texts(css(".scores .total")) == ["7", "7"]
    tab.visit("/")
    expect tab.texts(css(".past tbody tr > *"))[3..] == ["1st", "7"]
  })
}

test "the results' logbook opens as it truly lines up, however it was slid before" {
  play(() => {
    players = [joined("ann"), joined("bo")]
    code = dealt_to(players, [0, 2])
    play_rounds(players, code, 8, showing: :shoes)
    tab = players[0].open_tab("/games/{code}")
    slide(tab, "bo", 1)
    expect tab.is_visible("1 ahead of you")
    for player in players { player.send(Server.turns.guess(code, [0, 2])) }
    expect becomes_true(2s, () => tab.is_visible("ann and bo share the win!"))
    expect tab.is_visible("2 behind you") and tab.texts(css(".fit")) == ["6 matches, 0 clashes"]

    slide(tab, "bo", 1)
    expect tab.is_visible("1 behind you")
    tab.reload()
    expect tab.is_visible("2 behind you")
  })
}
