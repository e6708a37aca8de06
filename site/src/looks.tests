import ./presets

test "a garment is drawn as its name says" {
  look = look_of(:shoes, ["Clogs", "GOLDEN roller-skates"], 1)
  expect look.dye is :yellow and look.cut.words.contains("skate")
}

test "garments that name no color get ones that the rail doesn't have" {
  rail: List<Text> = ["Tailored thing", "Red fez", "Mystery", "Yellow cap"]
  expect List.filled_by(4, index => look_of(:hat, rail, index).dye)
    is [:blue, :red, :green, :yellow]
}

test "two garments of one color and style have different pictures" {
  rail: List<Text> = ["Black jacket", "Black tuxedo"]
  expect look_of(:coat, rail, 0) != look_of(:coat, rail, 1)
}

test "no two garments on a rail look alike, whatever they're called" (
  kind: Kind,
  picks: List<(u8, u8)>,
) {
  colors: List<Text> = ["Red", "Ruby", "Blue", "Silver", "Plain"]
  styles: List<Text> = ["cap", "beret", "jacket", "tuxedo", "boots", "wellies", "thing"]
  rail = picks.map(((color, style)) => "{colors[color % 5]} {styles[style % 7]}")
  looks = List.filled_by(rail.size, index => look_of(kind, rail, index))
  expect looks.all(look => looks.count(other => other == look) == 1)
}

// Each garment's color, the first word for its style, and its number if it has one.
fn drawn(kind: Kind, rail: List<Text>) -> List<Text> {
  List.filled_by(rail.size, index => {
    look = look_of(kind, rail, index)
    "{look.dye.name} {look.cut.words.cut(' ').0}{look.number.map(number => " {number}") else ""}"
  })
}

test "a material gives the color only if the name has none" {
  expect drawn(:hat, ["Grey tweed cap", "Tweed cap"]) == ["silver beret", "brown beret"]
  expect drawn(:coat, [
    "White denim jacket", "Black denim jacket", "Tan denim jacket", "Denim jacket",
  ]) == ["white blazer", "black blazer", "brown blazer", "blue blazer"]
  expect drawn(:shoes, ["Black leather boots", "Brown leather boots", "Leather boots"])
    == ["black boot", "brown boot 1", "brown boot 2"]
}

test "a color or a style counts in brackets or quotes, or with an 's" {
  expect drawn(:hat, ["Bowler (blue)", "Bowler (red)", "Witch's hat", "“Pink” fez", "Tailored cap"])
    == ["blue bowler", "red bowler", "yellow wizard", "pink fez", "green beret"]
  expect drawn(:hat, ["Witch’s hat"]) == ["red wizard"]
  expect drawn(:coat, ["Cape [black]"]) == ["black cape"]
}

expect drawn(:coat, ["Midnight blue cape"]) == ["blue cape"]

test "the ready-made wardrobes are drawn as they always have been" {
  rails = presets.all.flat_map(preset => Kind.all.map(kind => drawn(kind, preset.rails[Int(kind)])))
  expect rails.map(rail => rail.join(", ")) == [
    "red fez, blue beret, black top, yellow crown, green beanie",
    "yellow trench, purple cape, orange parka, teal blazer, pink poncho",
    "green boot, red heel, blue sneaker, brown clog, pink skate",
    "purple wizard, brown cowboy, silver bowler, pink crown, blue beret",
    "red cape, white trench, black blazer, teal kimono, yellow parka",
    "orange flipper, silver boot, pink slipper, teal skate, yellow heel",
    "black bowler, red beret",
    "brown trench, blue blazer",
    "white sneaker, yellow boot",
  ]
}

// The words that a host may use, listed apart from the page's own table.
fn colors_for(dye: Dye) -> Str {
  match dye {
    :red => "red crimson scarlet ruby cherry"
    :blue => "blue navy cobalt"
    :yellow => "yellow gold golden lemon mustard"
    :green => "green emerald lime olive"
    :purple => "purple violet lilac plum"
    :orange => "orange copper amber coral"
    :teal => "teal turquoise cyan mint"
    :pink => "pink rose magenta"
    :white => "white ivory cream pearl"
    :brown => "brown tan"
    :silver => "silver gray grey"
    :black => "black midnight"
  }
}

table Material | dye: Dye {
  leather      | :brown
  denim        | :blue
  tweed        | :brown
  wooden       | :brown
  tinfoil      | :silver
  chrome       | :silver
}

fn one_of(words: Str, pick: u8) -> Text {
  choices = words.words().list()
  choices[Int(pick) % choices.size]
}

// Ways to write a word that leave it the same word.
type Writing = plain | capitals | owner | curly_owner | between(u8, u8)

const marks = `()[]{}<>"'“”‘’«»„.,;:!?¿/\|&+*#_-–—…·™（）「」★`

fn mark(pick: u8) -> Text {
  all = unicode.char_indices(marks).list()
  "{all[Int(pick) % all.size].1}"
}

fn written(word: Str, writing: Writing) -> Text {
  match writing {
    :plain => word
    :capitals => unicode.upper(word)
    :owner => "{word}'s"
    :curly_owner => "({word}’s)"
    :between(before, after) => "{mark(before)}{word}{mark(after)}"
  }
}

// What a host means by a name. The picks choose among words that mean the same.
type Meaning { dye: Dye?, materials: List<Material>, style: u8, pick: u8, first_word: u8 }

fn Meaning.cut(self, kind: Kind) -> Cut { cuts_of(kind)[Int(@style) % cuts_of(kind).size] }

fn Meaning.words(self, kind: Kind) -> List<Text> {
  var words = @materials.map(material => "{material.name}")
  if @dye is some(dye) { words.push(one_of(colors_for(dye), @pick)) }
  words.push(one_of(@cut(kind).words, @pick))
  first = Int(@first_word) % words.size
  List.filled_by(words.size, at => words[(first + at) % words.size])
}

test "every garment is drawn as its host meant it, and looks like no other on its rail" (
  kind: Kind,
  garments: List<(Meaning, Writing)>,
) {
  rail = garments.map(
    ((meaning, writing)) => meaning.words(kind).map(word => written(word, writing)).join(" ")
  )
  looks = List.filled_by(rail.size, index => look_of(kind, rail, index))
  for index, (meaning, _) in garments {
    look = looks[index]
    expect look.cut == meaning.cut(kind) and looks.count(other => other == look) == 1
    if meaning.dye is some(dye) {
      expect look.dye == dye
    } else if not meaning.materials.is_empty() {
      expect meaning.materials.any(material => material.dye == look.dye)
    }
  }
}

test "any punctuation parts two words, with no space" {
  for (_, between) in unicode.char_indices(marks) {
    // An apostrophe joins them, as in "cap'n".
    is_apostrophe = between is '\'' | '’'
    expect (drawn(:hat, ["Pink{between}fez"]) == ["pink fez"]) != is_apostrophe
  }
}

test "part of a longer word is neither a color, a material nor a style" (
  kind: Kind,
  meaning: Meaning,
) {
  (before, after) = each(
    ("tailo", ""),
    ("", "ish"),
    ("é", ""),
    ("", "\u{301}"),
    ("", "2"),
    ("", "'n"),
    ("tailo\u{ad}", ""),
  )
  name = meaning.words(kind).map(word => "{before}{word}{after}").join(" ")
  for unknown in ["Thing", "Red thing"] {
    expect look_of(kind, [unknown, name], 1) == look_of(kind, [unknown, "Mystery"], 1)
  }
}
