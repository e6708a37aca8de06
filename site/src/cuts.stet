// The shapes that garments are drawn in. Each is two SVG paths, placed to fit the alien in
// pictures.stet.
import ../../share/fashion { Kind }

// A garment has this cut if its name has one of the `words`.
pub data Cut { words: Literal, cloth: Literal, trim: Literal }

pub fn cuts_of(kind: Kind) -> List<Cut> {
  match kind {
    :hat => hats
    :coat => coats
    :shoes => shoes
  }
}

const hats: List<Cut> = [
  Cut {
    words: "top topper stovepipe",
    cloth: "M43 10h34l-2 31h12a3 3 0 0 1 0 7H33a3 3 0 0 1 0-7h12z",
    trim: "M44.5 33h31l-.5 8H45z",
  },
  Cut {
    words: "fez pillbox bucket",
    cloth: "M47 18h26l6 28q-19 4-38 0z",
    trim: "M60 18q21-3 23 12l3 11h-8l1-11q-3-9-19-12z",
  },
  Cut {
    words: "beret cap tam",
    cloth: "M30 38q2-17 30-17l1-5h4l-1 5q28 2 27 16q-1 6-12 8H41q-12-1-11-7z",
    trim: "M40 42q20-4 40 0v6q-20-4-40 0z",
  },
  Cut {
    words: "crown tiara coronet",
    cloth: "M39 47l-5-28l15 12l11-19l11 19l15-12l-5 28z",
    trim: "M60 31l5 6l-5 6l-5-6z",
  },
  Cut {
    words: "beanie bobble woolly toque",
    cloth: "M37 42q0-26 23-26t23 26z",
    trim: "M35 39h50v10H35zM54 11a6 6 0 1 0 12 0a6 6 0 1 0-12 0",
  },
  Cut {
    words: "cowboy stetson sombrero fedora sun panama",
    cloth: "M24 34q8 7 19 6l4-22q6-3 13 1q7-4 13-1l4 22q11 1 19-6q-2 16-36 16T24 34z",
    trim: "M44 34h32l1 6q-17 3-34 0z",
  },
  Cut {
    words: "wizard witch party cone",
    cloth: "M64 4l13 37l12 4q-29 9-58 0l12-4z",
    trim: "M61 24l2 5l5 1l-4 3l1 5l-4-3l-5 3l2-5l-4-3l5-1z",
  },
  Cut {
    words: "bowler derby cloche helmet bonnet",
    cloth: "M40 41q0-24 20-24t20 24h8q0 7-8 7H40q-8 0-8-7z",
    trim: "M40.5 35h39l.5 6H40z",
  },
]

const coats: List<Cut> = [
  Cut {
    words: "trench raincoat overcoat mac duster lab",
    cloth: "M48 86h24l12 5l13 36l-10 4l-8-21l4 40H37l4-40l-8 21l-10-4l13-36z",
    trim: "M48 86l12 12l12-12l4 12l-16 7l-16-7zM40 118h40v6H40z",
  },
  Cut {
    words: "blazer jacket tuxedo tailcoat cardigan suit",
    cloth: "M48 86h24l13 4l12 37l-10 4l-8-21l1 28l-15 3l-5-7l-5 7l-15-3l1-28l-8 21l-10-4l12-37z",
    trim: "M50 86h20l-10 29zM58 123a2 2 0 1 0 4 0a2 2 0 1 0-4 0",
  },
  Cut {
    words: "parka puffer anorak fur hoodie",
    cloth: "M46 87h28q14 2 16 14q7 6 5 13q6 8 2 14l-11 3l-3-9q5 10 0 20H37q-5-10 0-20l-3 9l-11-3q-4-6 2-14q-2-7 5-13q2-12 16-14z",
    trim: "M58 98h4v44h-4zM43 84h34q6 14-17 15q-23-1-17-15z",
  },
  Cut {
    words: "cape cloak mantle",
    cloth: "M48 86h24q18 18 27 62q-13-6-20 2q-10-6-19 0q-9-6-19 0q-7-8-20-2q9-44 27-62z",
    trim: "M60 98l9 49q-5 0-9 3q-4-3-9-3zM56 94a4 4 0 1 0 8 0a4 4 0 1 0-8 0",
  },
  Cut {
    words: "poncho shawl serape",
    cloth: "M48 86h24l28 36l-40 28l-40-28z",
    trim: "M30 109l30 21l30-21l5 7l-35 24l-35-24z",
  },
  Cut {
    words: "kimono robe gown bathrobe kaftan",
    cloth: "M48 86h24l27 20l-5 24l-16-9l2 30H40l2-30l-16 9l-5-24z",
    trim: "M48 86h6l6 11l6-11h6l-12 22zM42 113h36v10H42z",
  },
]

// These are of one shoe, and the other is its mirror image.
const shoes: List<Cut> = [
  Cut {
    words: "boot wellies wellington galoshes",
    cloth: "M63 157h13v16q14 2 14 12H63z",
    trim: "M62 154h15v6H62z",
  },
  Cut {
    words: "sneaker trainer loafer brogue",
    cloth: "M63 168h11q4 5 13 6q5 1 5 7H63z",
    trim: "M62 180h31v5H62z",
  },
  Cut {
    words: "heel stiletto pump",
    cloth: "M63 165h8q7 11 18 14q3 2 2 6H78l-11-10v10h-4z",
    trim: "M79 176a3 3 0 1 0 6 0a3 3 0 1 0-6 0",
  },
  Cut {
    words: "skate roller rollerblade",
    cloth: "M63 158h12v10q15 2 15 10H63z",
    trim: "M64 182a4 4 0 1 0 8 0a4 4 0 1 0-8 0M81 182a4 4 0 1 0 8 0a4 4 0 1 0-8 0",
  },
  Cut {
    words: "clog sabot mule",
    cloth: "M63 171h12q10 3 20-4q0 17-14 18H63z",
    trim: "M73 171l6 1l-2 8h-5z",
  },
  Cut {
    words: "flipper fin",
    cloth: "M63 171h11l24 1l-3 5l4 4l-4 4H63z",
    trim: "M62 168h13v6H62z",
  },
  Cut {
    words: "slipper sandal moccasin",
    cloth: "M63 175q27-6 28 10H63z",
    trim: "M78 173a5 5 0 1 0 10 0a5 5 0 1 0-10 0",
  },
]
