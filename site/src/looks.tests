test "a garment is drawn as its name says" {
  look = look_of(:shoes, ["Clogs", "GOLDEN roller-skates"], 1)
  expect look.dye is :yellow and look.cut.words.contains("skate")
}

test "garments that name no color get ones that the rail doesn't have" {
  rail: List<Text> = ["Tailored thing", "Red fez", "Mystery", "Yellow cap"]
  expect List.filled_by(4, index => look_of(:hat, rail, index).dye)
    is [:blue, :red, :green, :yellow]
}

test "two garments of one color and style have different pictures" {
  rail: List<Text> = ["Black jacket", "Black tuxedo"]
  expect look_of(:coat, rail, 0) != look_of(:coat, rail, 1)
}

test "no two garments on a rail look alike, whatever they're called" (
  kind: Kind,
  picks: List<(u8, u8)>,
) {
  colors: List<Text> = ["Red", "Ruby", "Blue", "Silver", "Plain"]
  styles: List<Text> = ["cap", "beret", "jacket", "tuxedo", "boots", "wellies", "thing"]
  rail = picks.map(((color, style)) => "{colors[color % 5]} {styles[style % 7]}")
  looks = List.filled_by(rail.size, index => look_of(kind, rail, index))
  expect looks.all(look => looks.count(other => other == look) == 1)
}
