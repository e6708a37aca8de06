test "a garment is drawn as its name says" {
  look = look_of(:shoes, ["Clogs", "GOLDEN roller-skates"], 1)
  expect look.dye is :yellow and look.cut.words.contains("skate")
}

test "garments that name no color get ones that the rail doesn't have" {
  rail: List<Text> = ["Tailored thing", "Red fez", "Mystery", "Yellow cap"]
  expect List.filled_by(4, index => look_of(:hat, rail, index).dye)
    is [:blue, :red, :green, :yellow]
}

test "two garments of one color and style have different pictures" {
  rail: List<Text> = ["Black jacket", "Black tuxedo"]
  expect look_of(:coat, rail, 0) != look_of(:coat, rail, 1)
}
