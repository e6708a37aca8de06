pub fn sample_wardrobe() -> Wardrobe {
  Wardrobe {
    hats: ["Fez", "Beret", "Top hat", "Crown", "Beanie"],
    coats: ["Parka", "Cape", "Blazer", "Poncho"],
    shoes: ["Clogs", "Boots", "Skates", "Heels"],
  }
}

expect rail_problem(["Fez", "Beret"]) is none
expect rail_problem(["Fez"]) == "Enter at least 2, so that fashions can change."
expect rail_problem(List.filled_by(8, i => "Hat {i}")) is none
expect rail_problem(List.filled_by(9, i => "Hat {i}")) == "There's only room for 8."
expect rail_problem(["Béret", "Fez", "BÉRET "]) == "Two of these have the same name."
expect rail_problem(["Fez", " "]) == "Give each a name of 1 to 30 characters."
expect rail_problem(["Fez", "é".repeat(30)]) is none
expect rail_problem(["Fez", "é".repeat(31)]) == "Give each a name of 1 to 30 characters."

test "a host can use any Rail whose names can be told apart, and nothing else" (names: List<Text>) {
  is_readable = read_differently(names) and not names.any(name => key_of(name).is_empty())
  expect (rail_problem(names) is none) == (Rail.of(names) is not none and is_readable)
}

// Ways to type a name that leave it the same to a reader.
pub type Disguise = plain | padded | two_spaces | hard_space | hidden_mark | capitals | loose_accent

pub fn disguised(name: Str, disguise: Disguise) -> Text {
  match disguise {
    :plain => name
    :padded => " {name} "
    :two_spaces => name.replace(" ", "  ")
    :hard_space => name.replace(" ", "\u{a0}")
    :hidden_mark => "\u{200e}{name.replace("r", "r\u{ad}")}\u{200b}"
    :capitals => unicode.upper(name)
    :loose_accent => name.replace("é", "e\u{301}")
  }
}

test "two garments are the same just if they read the same, however they're typed" (
  first: Disguise,
  second: Disguise,
) {
  other = each("Red béret", "Red beret", "Redbéret", "")
  problem = rail_problem([disguised("Red béret", first), disguised(other, second)])
  expect problem == match other {
    "Red béret" => some("Two of these have the same name.")
    "" => some("Give each a name of 1 to 30 characters.")
    else => none
  }
}
