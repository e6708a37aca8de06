import test_tabs { css }
import server/scenarios
import ../account { joined }
import ../helpers { hosted_by, play_rounds, started_by }
import ../main { play }

with scenarios, test_tabs

test "the first screen lists a player's own games, newest first, and says where it's their move" {
  play(() => {
    players = [joined("ann"), joined("bo")]
    play_rounds(players, started_by(players), 8)
    play_rounds(players[..1], started_by(players, robots: 1), 1)
    _ = hosted_by(players[0])

    (ann, bo) = (players[0].open_tab("/"), players[1].open_tab("/"))
    expect ann.texts(css(".ongoing small")) == ["ann", "ann, bo, Zorp", "ann, bo"]
    expect ann.texts(css(".ongoing .badge"))
      == ["In the lobby", "Round 1 of 8", "Guessing", "Your move"]
    expect bo.texts(css(".ongoing .badge"))
      == ["Round 1 of 8", "Your move", "Guessing", "Your move"]
    expect joined("cy").open_tab("/").has_text(css("main"), "You aren't in a game.")
  })
}

test "a code that's only a space is asked for again" {
  play(() => {
    tab = joined("ann").open_tab("/")
    tab.type("Game code", " ")
    tab.click("Join")
    expect tab.is_visible("Enter a game's code.") and tab.address() == "/"
  })
}

test "whatever is typed for a code, the page says what's wrong with it" {
  play(() => {
    tab = joined("ann").open_tab("/")
    pieces: List<Text> = ["", " ", ".", "/", "?#%", "é", "b"]
    tab.type("Game code", "{pieces[each(1..7)]}{pieces[each(0..3)]}")
    tab.click("Join")
    expect tab.is_visible("Enter a game's code.")
      or tab.is_visible("There's no game with that code. It may have been called off.")
  })
}
