import clock { FakeClock }
import test_tabs { BrowserTab, css }
import server/scenarios { TestClient, becomes_true, move_clock, wait }
import ../../share/fashion { Outfit, sample_wardrobe }
import ../../share/setup { Pace }
import ../account { joined }
import ../helpers { go_on_alone, sight_of, started_by }
import ../main { play }
import ../turns
import ./page_helpers { names_of, statuses }

with scenarios, test_tabs

test "each player chooses from their own broadcast, and then sees what the other showed" {
  play(() => {
    players = [joined("ann"), joined("bo")]
    code = started_by(players)
    (ann, bo) = (players[0].open_tab("/games/{code}"), players[1].open_tab("/games/{code}"))
    first = players.map(player => names_of(sight_of(player, code).broadcasts[0]))
    expect ann.texts(css(".choice .garment")) == first[0]
    expect bo.texts(css(".choice .garment")) == first[1]

    ann.click(css(".choice-hat"))
    ann.click(css(".choice-coat"))
    expect ann.texts(css(".choice[aria-pressed=true] .garment")) == [first[0][1]]
    expect becomes_true(2s, () => statuses(bo) == ["Ready", "Thinking"])
    expect bo.count(css(".crew .garment")) == 0

    bo.click(css(".choice-shoes"))
    expect becomes_true(2s, () => ann.is_visible("Round 2 of 8"))
    expect ann.texts(css(".crew .garment")) == [first[0][1], first[1][2]]
    expect ann.texts(css(".choice .garment")) == names_of(sight_of(players[0], code).broadcasts[1])
    for kind in ["hat", "coat", "shoes"] {
      for name in ["d", "fill"] {
        expect ann.attribute(css(".television .worn-{kind} path:first-child"), name) is some(worn)
          and ann.attribute(css(".choice-{kind} path:first-child"), name) == worn
      }
    }
  })
}

test "the garment that has changed is offered as a scoop, three times" {
  play(() => {
    ann = joined("ann")
    tab = ann.open_tab("/games/{started_by([ann], robots: 1)}")
    before = tab.texts(css(".choice .garment"))
    expect not tab.is_visible("Scoop +1")
    tab.click(css(".choice-hat"))
    for i, kind in ["hat", "coat", "shoes"] {
      has_changed = tab.texts(css(".choice .garment"))[i] != before[i]
      expect tab.has_text(css(".choice-{kind}"), "Scoop +1") == has_changed
    }

    for scored in 1..=3 {
      tab.click(css(".choice .badge", text: "Scoop +1"))
      expect tab.is_visible("Scoops scored: {scored} of 3.")
    }

    tab.click(css(".choice .badge", text: "New"))
    expect tab.is_visible("Scoops scored: 3 of 3.")

    // The list of aliens has the latest garment, and not the hat from the first round.
    coat = tab.texts(css(".choice-coat .garment"))
    tab.click(css(".choice-coat"))
    expect tab.texts(css(".crew .garment"))[0] == coat[0]
  })
}

test "a player goes on without a rival who has gone, and waits less once they're away" {
  play(() => {
    players = [joined("ann"), joined("bo")]
    tab = players[0].open_tab("/games/{started_by(players)}")
    for (time, status) in [(2m, "Thinking"), (2m, "Thinking"), (30s, "Away")] {
      expect statuses(tab) == ["Thinking", status]
      expect not tab.is_visible("Go on without them")
      tab.click(css(".choice-hat"))
      wait(time - 10s)
      expect not tab.is_visible("Go on without them")
      wait(12s)
      tab.click("Go on without them")
    }

    expect tab.is_visible("Round 4 of 8")
  })
}

test "one press plays one round, whatever the network does" {
  play(() => {
    ann = joined("ann")
    tab = ann.open_tab("/games/{started_by([ann], robots: 1)}")
    tab.set_network(each(:ok, :lost_request(1), :lost_reply(1), :repeat(5s)))
    tab.double_click(css(".choice-hat"))
    wait(45s)
    expect tab.is_visible("Round 2 of 8")
  })
}

test "a change of mind that arrives late is refused, and doesn't land in the next round" {
  play(() => {
    players = [joined("ann"), joined("bo")]
    code = started_by(players)
    tab = players[0].open_tab("/games/{code}")
    tab.click(css(".choice-hat"))
    tab.set_network(:late_request(2s))
    tab.click(css(".choice-coat"))
    players[1].send(Server.turns.show(code, 0, :hat))
    wait(10s)
    expect tab.has_text(css("body"), "That round isn't open any more, so your choice wasn't saved.")
    seen = sight_of(players[0], code)
    expect seen.my_pick is none and seen.aliens[0].shown[0].kind is :hat
  })
}

test "the rules are at hand during a game" {
  play(() => {
    ann = joined("ann")
    tab = ann.open_tab("/games/{started_by([ann], robots: 1)}")
    tab.click("How to play")
    expect tab.has_text(
      css("dialog"),
      "Score 5 points for your own delay, 2 for each rival's, and 2 for",
    )
    expect tab.has_text(css("dialog"), "you're away, and have only 30 seconds or 6 hours a round")
    expect tab.has_text(
      css("dialog"),
      "A right call wins 8 points in round 1, down to 1 in round 8, and a wrong one loses 8.",
    )
    for rule in [
      "can turn calls off",
      "left by themselves can",
      "may share a delay",
      "nobody can lie",
      "can't come back",
      "open another",
    ] {
      expect tab.has_text(css("dialog"), rule)
    }

    tab.click("Close")
    expect tab.count(css("dialog")) == 0
  })
}

test "a player who is still thinking is told how long they have" {
  play(() => {
    players = [joined("ann"), joined("bo")]
    tab = players[0].open_tab("/games/{started_by(players)}")
    wait(50s)
    expect tab.is_visible("The others may go on without you in 1 minute.")
    wait(72s)
    expect tab.is_visible("The others may go on without you now.")
  })
}

test "a player who has missed rounds is told the time that they have, and no more" {
  play(() => {
    players = [joined("ann"), joined("bo")]
    (pace, after_one, allowed, after_two) = each(
      (Pace.live, "1 minute", "30 seconds", "under 20 seconds"),
      (Pace.slow, "23 hours", "6 hours", "5 hours"),
    )
    code = started_by(players, pace: pace)
    go_on_alone(players[0], code, 0, after: pace.round_time)
    expect warning_after(10s, players[1], code)
      == ["The others may go on without you in {after_one}."]

    go_on_alone(players[0], code, 1, after: pace.round_time)
    expect warning_after(10s, players[1], code) == [
      "You missed the last two rounds, so you have {allowed} from the start of this one. "
        + "The others may go on without you in {after_two}.",
    ]
  })
}

fn warning_after(time: Duration, player: TestClient, code: Str) -> List<Text> {
  wait(time)
  tab = player.open_tab("/games/{code}")
  warning = tab.texts(css(".crew > small"))
  tab.close()
  warning
}

// Opens a game on a device whose clock is this far ahead of the server's.
fn open_with_clock(player: TestClient, code: Str, ahead: Duration) -> BrowserTab {
  with Clock = FakeClock { ms: (Clock.now() + ahead).ms() } { player.open_tab("/games/{code}") }
}

test "a device whose clock is slow doesn't promise a player more time" {
  play(() => {
    players = [joined("ann"), joined("bo")]
    code = started_by(players)
    wait(10s)
    tab = open_with_clock(players[0], code, -10m)
    expect tab.is_visible("The others may go on without you in 1 minute.")
  })
}

test "a turn's last minute isn't taken for its end" {
  play(() => {
    players = [joined("ann"), joined("bo")]
    tab = players[0].open_tab("/games/{started_by(players)}")
    tab.click(css(".choice-hat"))
    wait(70s)
    expect tab.has_text(css(".crew"), "Their time is up in under a minute.")
  })
}

test "the page says that time is up just when the server does, whatever the device's clock" {
  set_time_limit(2m)
  play(() => {
    players = [joined("ann"), joined("bo")]
    (pace, ahead, left) = (each(Pace.live, Pace.slow), each(-3h, 0s, 3h), each(90s, 20s, -20s))
    code = started_by(players, pace: pace)
    players[0].send(Server.turns.show(code, 0, :hat))
    move_clock(pace.round_time - left)
    (waiting, thinking) =
      (open_with_clock(players[0], code, ahead), open_with_clock(players[1], code, ahead))
    says_up = [
      waiting.is_visible("Go on without them"),
      not waiting.has_text(css(".crew"), "Their time is up in "),
      thinking.is_visible("The others may go on without you now."),
    ]

    is_up = players[0].post_call(Server.turns.go_on(code, 0)).status() == 200
    expect is_up == (left < 0s) and says_up == [is_up, is_up, is_up]
  })
}

test "the countdown catches up after an outage" {
  play(() => {
    players = [joined("ann"), joined("bo")]
    tab = players[0].open_tab("/games/{started_by(players)}")
    tab.click(css(".choice-hat"))
    tab.set_network(:offline)
    wait(2m)
    tab.set_network(:ok)
    expect becomes_true(3s, () => tab.is_visible("Go on without them"))
  })
}

test "someone who plays only robots has no countdown, and can take as long as they like" {
  play(() => {
    ann = joined("ann")
    tab = ann.open_tab("/games/{started_by([ann], robots: 2)}")
    for time in [0s, 10m] {
      wait(time)
      expect tab.is_visible("Round 1 of 8") and statuses(tab) == ["Thinking", "Ready", "Ready"]
      expect not tab.has_text(css(".crew"), "without") and tab.count(css(".crew > small")) == 0
    }

    tab.click(css(".choice-hat"))
    expect tab.is_visible("Round 2 of 8")
  })
}
