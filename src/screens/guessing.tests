// Changing guesses that have already been sent.
import test_tabs { BrowserTab, css }
import server/scenarios { becomes_true, wait }
import ../../share/timeline { Delay }
import ../account { joined }
import ../helpers { dealt_to, outcome_of, page_of, play_rounds }
import ../main { play }
import ../turns
import ./page_helpers { chosen_in, ready_to_guess, rows_in, slide, statuses }

with scenarios, test_tabs

const warning = "Your changes aren't sent. Until you send them, your earlier guesses count."

fn fill_in(tab: BrowserTab, delays: [Int]) {
  for seat, name in ["ann", "bo", "cy"] { tab.click("{name} is {delays[seat]} late") }
}

fn is_warned(tab: BrowserTab) -> Bool { tab.has_text(css("form footer"), warning) }

test "a player is warned of changes that they haven't sent, and their earlier guesses are scored" {
  play(() => {
    (players, code) = ready_to_guess()
    (ann, bo) = (players[0].open_tab("/games/{code}"), players[1].open_tab("/games/{code}"))
    fill_in(ann, [0, 1, 1])
    expect not is_warned(ann) and statuses(ann)[0] == "Thinking"
    ann.click("Send my guesses")
    expect not is_warned(ann) and statuses(ann)[0] == "Ready"

    fill_in(ann, [1, 0, 1])
    expect is_warned(ann) and statuses(ann) == ["Changes not sent", "Thinking", "Thinking"]
    ann.reload()
    expect is_warned(ann) and statuses(ann)[0] == "Changes not sent"
    wait(2s)
    expect not is_warned(bo) and statuses(bo) == ["Ready", "Thinking", "Thinking"]

    players[1].send(Server.turns.guess(code, [0, 0, 0]))
    expect becomes_true(2s, () => statuses(ann) == ["Changes not sent", "Ready", "Thinking"])
    players[2].send(Server.turns.guess(code, [0, 0, 0]))
    expect outcome_of(players[0], code).endings[0].guesses is some([0, 1, 1])
  })
}

test "the warning goes when the changes are undone or sent, and a copy from the logbook is one" {
  play(() => {
    (players, code) = ready_to_guess()
    ann = players[0].open_tab("/games/{code}")
    fill_in(ann, [0, 1, 1])
    ann.click("Send my guesses")
    fill_in(ann, [1, 0, 1])
    fill_in(ann, [0, 1, 1])
    expect not is_warned(ann) and ann.is_disabled("Guesses sent")

    slide(ann, "bo", 2)
    ann.click("Copy from my logbook")
    expect chosen_in(ann) == ["2", "0", "2"] and is_warned(ann)
    ann.click("Send my guesses")
    expect not is_warned(ann) and statuses(ann)[0] == "Ready"

    for rival in players[1..] { rival.send(Server.turns.guess(code, [0, 0, 0])) }
    expect outcome_of(players[0], code).endings[0].guesses is some([2, 0, 2])
  })
}

// Few choices, so that a form often comes back to what was sent.
type Pick { seat: Int where 0 <= it <= 2, delay: Int where 0 <= it <= 1 }

type Step =
  | pick(Pick)
  | copy_logbook
  | reload
  | send
  | send_from_another_device(Pick)
  | pick_while_sending(Pick, is_reply_late: Bool)

type Steps = List<Step> where it.size <= 8

fn form_in(tab: BrowserTab) -> List<Int> { chosen_in(tab).filter_map(text => text.to_int()) }

fn choose(tab: BrowserTab, pick: Pick) {
  tab.click("{["ann", "bo", "cy"][pick.seat]} is {pick.delay} late")
}

fn expect_page_to_say(tab: BrowserTab, is_sent: Bool) {
  expect tab.is_visible("Guesses sent") == is_sent
  expect is_warned(tab) != is_sent
  expect statuses(tab)[0] == if is_sent { "Ready" } else { "Changes not sent" }
}

test "whatever a player does, their page says whether its guesses are the ones that will be scored" (
  steps: Steps,
) {
  set_time_limit(2m)
  play(() => {
    (players, code) = ready_to_guess()
    ann = players[0].open_tab("/games/{code}")
    fill_in(ann, [0, 0, 1])
    ann.click("Send my guesses")
    var last_sent = form_in(ann)
    known_to_bo = page_of(players[1], code)
    for step in steps {
      can_send = form_in(ann) != last_sent
      match step {
        :pick(pick) => choose(ann, pick)
        :copy_logbook => ann.click("Copy from my logbook")
        :reload => ann.reload()
        :send => if can_send {
          last_sent = form_in(ann)
          ann.click("Send my guesses")
        }
        :send_from_another_device(pick) => {
          last_sent[pick.seat] = pick.delay
          players[0].send(Server.turns.guess(code, last_sent.map(delay => Delay(delay))))
        }
        :pick_while_sending(pick, is_reply_late) => if can_send {
          last_sent = form_in(ann)
          ann.set_network(if is_reply_late { :late_reply(1s) } else { :late_request(1s) })
          ann.click("Send my guesses")
          choose(ann, pick)
          if form_in(ann) != last_sent { expect_page_to_say(ann, is_sent: false) }
        }
      }

      wait(2s)
      expect_page_to_say(ann, is_sent: form_in(ann) == last_sent)
      expect page_of(players[1], code) == known_to_bo
    }

    for rival in players[1..] { rival.send(Server.turns.guess(code, [0, 0, 0])) }
    expect outcome_of(players[0], code).endings[0].guesses == last_sent.map(delay => Delay(delay))
  })
}

test "a player who goes on with changes unsent is scored on what they sent, and the rest on nothing" {
  set_time_limit(2m)
  play(() => {
    players = [joined("ann"), joined("bo")]
    code = dealt_to(players, [0, 1])
    play_rounds(players, code, 8, showing: :shoes)
    ann = players[0].open_tab("/games/{code}")
    for label in ["ann is 0 late", "bo is 1 late", "Send my guesses", "bo is 3 late"] {
      ann.click(label)
    }

    wait(5m + 50s)
    expect not ann.is_visible("Go on without them")
    wait(12s)
    expect ann.is_visible("Whoever isn't ready will make no guesses.")
    expect statuses(ann) == ["Changes not sent", "Thinking"]
    ann.click("Go on without them")
    expect ann.is_visible("Finished") and ann.texts(css(".scores .total")) == ["7", "0"]
    expect rows_in(ann, ".guesses") == ["ann|0, right|1, right", "bo|No guess|No guess"]
  })
}
