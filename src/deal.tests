import ../share/fashion { sample_wardrobe }
import ./dice { seeded }

test "even the smallest wardrobe changes one garment at a time" (seed: Int) {
  wardrobe = Wardrobe { hats: ["a", "b"], coats: ["a", "b"], shoes: ["a", "b"] }
  var dice = seeded(seed)
  history = Deal(wardrobe, 2, edit dice).history
  expect history.size == 11
  for step in 1..11 {
    expect Kind.all.count(kind => fashion.is_new(history, step, kind)) == 1
  }
}

test "any seat can have any delay, and every garment gets worn" {
  var seat_delays = Set<(Int, Int)>(), worn = Set<(Int, Int)>()
  for seed in 0..100 {
    var dice = seeded(seed)
    dealt = Deal(sample_wardrobe(), 6, edit dice)
    expect dealt.delays.has(0)
    for seat, delay in dealt.delays { seat_delays.add((seat, delay)) }
    for kind in Kind.all { worn.add((Int(kind), dealt.history[10].garment(kind).index)) }
  }

  expect seat_delays.size == 6 * 4 and worn.size == 5 + 4 + 4
}

test "of two players, one is on time and the other is late" (seed: Int) {
  var dice = seeded(seed)
  expect Deal(sample_wardrobe(), 2, edit dice).delays.count(delay => delay == 0) == 1
}
