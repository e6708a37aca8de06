// Comparing the names that people type, as a reader of the page would.
import unicode

// Two names have the same key if they differ only in case, in spacing, or in marks that can't be
// seen. It's empty if there's nothing to see.
pub fn key_of(name: Str) -> Text {
  var visible = ""
  for char in name.chars {
    if not unicode.is_default_ignorable(char) { visible.push_char(char) }
  }

  unicode.name_key(unicode.words(visible).join(" "))
}

pub fn read_differently(names: [Text]) -> Bool {
  Set.of(names.map(name => key_of(name))).size == names.size
}

// What follows a player's name if another's reads the same.
pub fn seat_suffix(seat: Int) -> Text { " ({seat + 1})" }
