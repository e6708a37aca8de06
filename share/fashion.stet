// What there is to wear.
import unicode
import ./names { key_of, read_differently }

pub table Kind | label: Str | plural: Str {
  hat          | "Hat"      | "Hats"
  coat         | "Coat"     | "Coats"
  shoes        | "Shoes"    | "Shoes"
}

pub const min_rail_size = 2
pub const max_rail_size = 8
const max_name_length = 30

// The names of the garments of one kind. Saved games have to fit this, so a stricter rule for new
// ones goes in `rail_problem`.
pub type Rail = List<Text>
  where min_rail_size <= it.size <= max_rail_size
      and it.all(name => is_name(name))
      and are_different(it), "Enter 2 to 8 different names, of up to 30 characters each."

fn is_name(text: Str) -> Bool {
  not unicode.trim(text).is_empty() and text.char_count() <= max_name_length
}

fn are_different(names: [Text]) -> Bool {
  Set.of(names.map(name => unicode.name_key(name))).size == names.size
}

pub data Wardrobe { hats: Rail, coats: Rail, shoes: Rail }

pub fn Wardrobe.rail(self, kind: Kind) -> Rail {
  match kind {
    :hat => @hats
    :coat => @coats
    :shoes => @shoes
  }
}

// Returns why a host can't use these names, or none if they can.
pub fn rail_problem(names: [Text]) -> Text? {
  if names.size < min_rail_size {
    return "Enter at least {min_rail_size}, so that fashions can change."
  }

  if names.size > max_rail_size { return "There's only room for {max_rail_size}." }
  if not names.all(name => is_name(name) and not key_of(name).is_empty()) {
    return "Give each a name of 1 to {max_name_length} characters."
  }

  if not read_differently(names) { return "Two of these have the same name." }
  none
}

// `index` is the garment's position on the rail of its kind.
pub data Garment { kind: Kind, index: Int }

pub fn Wardrobe.name_of(self, garment: Garment) -> Text { @rail(garment.kind)[garment.index] }

// A position on each rail.
pub data Outfit { hat: Int, coat: Int, shoes: Int }

pub fn Outfit.garment(self, kind: Kind) -> Garment {
  index = match kind {
    :hat => @hat
    :coat => @coat
    :shoes => @shoes
  }

  Garment { kind, index }
}

pub fn Outfit.has(self, garment: Garment) -> Bool { @garment(garment.kind) == garment }

// Whether the garment of this kind in `outfits[at]` has just come in. Nothing has in the first.
pub fn is_new(outfits: [Outfit], at: Int, kind: Kind) -> Bool {
  at > 0 and not outfits[at - 1].has(outfits[at].garment(kind))
}
