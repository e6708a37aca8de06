import ./dice { seeded }

const broadcasts = [
  Outfit { hat: 0, coat: 0, shoes: 0 },
  Outfit { hat: 0, coat: 0, shoes: 1 },
  Outfit { hat: 1, coat: 0, shoes: 1 },
  Outfit { hat: 1, coat: 1, shoes: 1 },
]

test "a robot shows its oldest garment, or its newest if it's feeling bold" {
  expect choose(broadcasts[..3], is_bold: false) is :coat
  expect choose(broadcasts[..3], is_bold: true) is :hat
  expect choose(broadcasts, is_bold: false) is :shoes
}

test "a robot's choices don't depend on later broadcasts" (seed: Int, later: Outfit) {
  var dice = seeded(seed), same_dice = seeded(seed)
  expect plan(broadcasts[..] + [later], edit dice)[..4] == plan(broadcasts, edit same_dice)
}
