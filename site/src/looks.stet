// A host types only a garment's name, so its picture is chosen by the words in that.
import unicode
import ../../share/fashion { Kind }
import ../../share/names { key_of }
import ./cuts { Cut, cuts_of }

// Garments that have the same cut and dye are numbered, since a phone's logbook has no names.
pub data Look { cut: Cut, dye: Dye, number: Int? }

pub table Dye | fill: Literal | colors: Str                        | materials: Str {
  red         | "#f2545b"     | "red crimson scarlet ruby cherry"  | ""
  blue        | "#4d96ff"     | "blue navy cobalt"                 | "denim"
  yellow      | "#ffd23f"     | "yellow gold golden lemon mustard" | ""
  green       | "#3fbf6f"     | "green emerald lime olive"         | ""
  purple      | "#a875ff"     | "purple violet lilac plum"         | ""
  orange      | "#ff9141"     | "orange copper amber coral"        | ""
  teal        | "#2fd4cf"     | "teal turquoise cyan mint"         | ""
  pink        | "#ff8fcb"     | "pink rose magenta"                | ""
  white       | "#f4f1fa"     | "white ivory cream pearl"          | ""
  brown       | "#b07a4a"     | "brown tan"                        | "leather wooden tweed"
  silver      | "#aab3c5"     | "silver gray grey"                 | "chrome tinfoil"
  black       | "#67657f"     | "black midnight"                   | ""
}

pub fn look_of(kind: Kind, rail: [Text], index: Int) -> Look {
  words = rail.map(name => words_in(name))
  named = words.map(it => dye_named_in(it))
  drawings = List.filled_by(rail.size, at => (cut_of(kind, words[at], at), dye_of(named, at)))
  (cut, dye) = drawings[index]
  number = drawings[..=index].count(other => other == (cut, dye))
  has_twin = drawings.count(other => other == (cut, dye)) > 1
  Look { cut, dye, number: if has_twin { number } else { none } }
}

fn dye_named_in(words: [Text]) -> Dye? {
  Dye.all.first_where(dye => mentions(words, dye.colors))
    else Dye.all.first_where(dye => mentions(words, dye.materials))
}

fn cut_of(kind: Kind, words: [Text], index: Int) -> Cut {
  choices = cuts_of(kind)
  choices.first_where(it => mentions(words, it.words)) else choices[index % choices.size]
}

// A name that doesn't say its color gets one that no other on the rail has. Those only run out on a
// rail that's too long, while it's being typed.
fn dye_of(named: [Dye?], index: Int) -> Dye {
  if named[index] is some(dye) { return dye }
  spare = Dye.all.filter(dye => not named.has(some(dye)))
  spare.get(named[..index].count(dye => dye is none)) else :silver
}

// An apostrophe inside a word, as in "cap'n", or a mark that can't be seen, doesn't end the word.
fn words_in(name: Str) -> List<Text> {
  straight = name.replace("’", "'")
  pieces = unicode.split_where(straight, char => {
    not (unicode.is_word_char(char) or char == '\'' or unicode.is_default_ignorable(char))
  })

  pieces.map(piece => unicode.trim_where(key_of(piece), char => char == '\''))
}

fn mentions(words: [Text], keywords: Str) -> Bool {
  keywords.words().list().any(keyword => {
    words.any(word => word.strip_prefix(keyword) is some("" | "s" | "'s"))
  })
}
