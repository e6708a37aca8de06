// What there is to wear.
import unicode

pub table Kind | label: Str | plural: Str {
  hat          | "Hat"      | "Hats"
  coat         | "Coat"     | "Coats"
  shoes        | "Shoes"    | "Shoes"
}

pub const min_rail_size = 2
pub const max_rail_size = 8
const max_name_length = 30

// The names of the garments of one kind.
pub type Rail = List<Text>
  where min_rail_size <= it.size <= max_rail_size and names_problem(it) is none,
    "Enter 2 to 8 different names, of up to 30 characters each."

pub data Wardrobe { hats: Rail, coats: Rail, shoes: Rail }

pub fn Wardrobe.rail(self, kind: Kind) -> Rail {
  match kind {
    :hat => @hats
    :coat => @coats
    :shoes => @shoes
  }
}

// Returns why these names don't make a Rail, or none if they do.
pub fn rail_problem(names: [Text]) -> Text? {
  if names.size < min_rail_size {
    return "Enter at least {min_rail_size}, so that fashions can change."
  }

  if names.size > max_rail_size { return "There's only room for {max_rail_size}." }
  names_problem(names)
}

fn names_problem(names: [Text]) -> Text? {
  var seen = Set<Text>()
  for name in names {
    name_key = unicode.name_key(name)
    if name_key.is_empty() { return "Each garment needs a name." }
    if name.char_count() > max_name_length {
      return "Keep each name to {max_name_length} characters."
    }

    if not seen.add(name_key) { return "“{name}” is there twice." }
  }

  none
}

// `index` is the garment's position on the rail of its kind.
pub data Garment { kind: Kind, index: Int }

pub fn Wardrobe.name_of(self, garment: Garment) -> Text { @rail(garment.kind)[garment.index] }

// A position on each rail.
pub data Outfit { hat: Int, coat: Int, shoes: Int }

pub fn Outfit.garment(self, kind: Kind) -> Garment {
  index = match kind {
    :hat => @hat
    :coat => @coat
    :shoes => @shoes
  }

  Garment { kind, index }
}

pub fn Outfit.has(self, garment: Garment) -> Bool { @garment(garment.kind) == garment }

// Whether the garment of this kind in `outfits[at]` has just come in. Nothing has in the first.
pub fn is_new(outfits: [Outfit], at: Int, kind: Kind) -> Bool {
  at > 0 and not outfits[at - 1].has(outfits[at].garment(kind))
}
