// A host types only a garment's name, so its picture is chosen by the words in that.
import unicode
import ../../share/fashion { Kind }
import ./cuts { Cut, cuts_of }

pub data Look { cut: Cut, dye: Dye }

pub table Dye | fill: Literal | words: Str {
  red         | "#f2545b"     | "red crimson scarlet ruby cherry"
  blue        | "#4d96ff"     | "blue navy denim cobalt"
  yellow      | "#ffd23f"     | "yellow gold golden lemon mustard"
  green       | "#3fbf6f"     | "green emerald lime olive"
  purple      | "#a875ff"     | "purple violet lilac plum"
  orange      | "#ff9141"     | "orange copper amber coral"
  teal        | "#2fd4cf"     | "teal turquoise cyan mint"
  pink        | "#ff8fcb"     | "pink rose magenta"
  white       | "#f4f1fa"     | "white ivory cream pearl"
  brown       | "#b07a4a"     | "brown tan leather wooden tweed"
  silver      | "#aab3c5"     | "silver gray grey chrome tinfoil"
  black       | "#67657f"     | "black midnight"
}

// A name that doesn't say what it looks like gets a color that no other on the rail has.
pub fn look_of(kind: Kind, rail: [Text], index: Int) -> Look {
  choices = cuts_of(kind)
  cut = choices.first_where(it => mentions(rail[index], it.words))
    else choices[index % choices.size]
  Look { cut, dye: named_dye(rail[index]) else spare_dye(rail, index) }
}

fn named_dye(name: Str) -> Dye? { Dye.all.first_where(dye => mentions(name, dye.words)) }

// The colors only run out on a rail that's too long, while it's being typed.
fn spare_dye(rail: [Text], index: Int) -> Dye {
  named = rail.map(name => named_dye(name))
  spare = Dye.all.filter(dye => not named.has(some(dye)))
  spare.get(named[..index].count(dye => dye is none)) else :silver
}

fn mentions(name: Str, keywords: Str) -> Bool {
  padded = " {unicode.lower(name).replace("-", " ")} "
  keywords.words().list().any(word => padded.contains(" {word} ") or padded.contains(" {word}s "))
}
