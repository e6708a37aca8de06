// Which games are rematches of which. It's the same for every user, and has only their codes.
import ./state { State }

// The codes of a game's rematches that haven't been called off, oldest first.
pub fn rematch_codes(db: State, code: Str) -> List<Text> {
  opened = db.rematches.get(code) else return []
  opened.codes.filter(next => db.games.has(next))
}

// The code of the game that this one is a rematch of, then of the game that that one was a rematch
// of, and so on back to the first.
pub fn earlier_codes(db: State, code: Str) -> List<Text> {
  claim is_line(db, code, result)

  // No game comes twice, and nor is this one among them.
  claim not result.has(code) and every i in 0..result.size {
    every j in 0..i { result[i] != result[j] }
  }

  var codes = List<Text>()
  while db.rematches.find(it => it.rematch, codes.last() else code) is some((earlier, _)) {
    codes.push(earlier)
  }

  proof never_repeats(db, code, codes)
  codes
}

// Each game in the line is a rematch of the next and of no other, and the last isn't a rematch.
pub spec fn is_line(db: State, code: Str, earlier: [Text]) -> Bool {
  every i in 0..=earlier.size {
    every other: Text {
      db.is_rematch(if i == 0 { code } else { earlier[i - 1] }, of: other)
        == (earlier.get(i) == other)
    }
  }
}

// A line that came back to a game would go round again, and so could have no last game.
proof fn never_repeats(db: State, code: Str, earlier: [Text]) {
  require is_line(db, code, earlier)
  claim not earlier.has(code)
  claim every i in 0..earlier.size {
    every j in 0..i { earlier[i] != earlier[j] }
  }

  if earlier.is_empty() { return }
  never_repeats(db, earlier[0], earlier[1..])
  prove db.is_rematch(code, of: earlier[0])
  prove every i in 1..=earlier.size { not db.is_rematch(earlier[i - 1], of: earlier[0]) }
}
