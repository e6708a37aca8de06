// Wardrobes for a host to start from.

// `rails` has the names of the hats, the coats and the shoes.
pub data Preset { key name: Text, rails: List<List<Text>> }

pub const classics = Preset {
  name: "Earth classics",
  rails: [
    ["Red fez", "Blue beret", "Black top hat", "Gold crown", "Green beanie"],
    ["Yellow raincoat", "Purple cape", "Orange parka", "Teal blazer", "Pink poncho"],
    ["Green wellies", "Ruby heels", "Blue sneakers", "Wooden clogs", "Pink skates"],
  ],
}

const fancy_dress = Preset {
  name: "Fancy dress",
  rails: [
    ["Violet wizard hat", "Tan stetson", "Tinfoil helmet", "Pink tiara", "Navy cap"],
    ["Crimson cloak", "White lab coat", "Black tuxedo", "Mint kimono", "Gold puffer"],
    ["Orange flippers", "Silver moon boots", "Rose slippers", "Teal skates", "Gold stilettos"],
  ],
}

const essentials = Preset {
  name: "Bare essentials",
  rails: [
    ["Black bowler", "Red beret"],
    ["Tan trench", "Denim jacket"],
    ["White sneakers", "Yellow boots"],
  ],
}

pub const all: List<Preset> = [classics, fancy_dress, essentials]
