import ../share/fashion { sample_wardrobe }
import ./dice { is_even, seeded }

test "even the smallest wardrobe changes one garment at a time" (seed: Int) {
  wardrobe = Wardrobe { hats: ["a", "b"], coats: ["a", "b"], shoes: ["a", "b"] }
  var dice = seeded(seed)
  history = Deal(wardrobe, 2, edit dice).history
  expect history.size == 11
  for step in 1..11 {
    expect Kind.all.count(kind => fashion.is_new(history, step, kind)) == 1
  }
}

test "any seat can have any delay, and every garment gets worn" {
  var seat_delays = Set<(Int, Int)>(), worn = Set<(Int, Int)>()
  for seed in 0..100 {
    var dice = seeded(seed)
    dealt = Deal(sample_wardrobe(), 6, edit dice)
    expect dealt.delays.has(0)
    for seat, delay in dealt.delays { seat_delays.add((seat, delay)) }
    for kind in Kind.all { worn.add((Int(kind), dealt.history[10].garment(kind).index)) }
  }

  expect seat_delays.size == 6 * 4 and worn.size == 5 + 4 + 4
}

test "of two players, one is on time and the other is late" (seed: Int) {
  var dice = seeded(seed)
  expect Deal(sample_wardrobe(), 2, edit dice).delays.count(delay => delay == 0) == 1
}

// Deals for three players, from 2 hats, 3 coats and 2 pairs of shoes.
fn many_deals(count: Int) -> List<Deal> {
  wardrobe = Wardrobe { hats: ["a", "b"], coats: ["a", "b", "c"], shoes: ["a", "b"] }
  List.filled_by(count, seed => {
    var dice = seeded(seed)
    Deal(wardrobe, 3, edit dice)
  })
}

test "no broadcast dates a player's news, by its outfit or by what has just changed" {
  deals = many_deals(8000)
  for delay in 0..=3 {
    histories = deals.filter(dealt => dealt.delays[0] == delay).map(dealt => dealt.history)
    for round in 0..8 {
      at = 3 + round - delay
      expect is_even(histories.map(it => it[at].hat * 6 + it[at].coat * 2 + it[at].shoes), 12)
      if round > 0 { expect is_even(histories.map(it => changed_kind(it, at)), 3) }
    }
  }
}

fn changed_kind(history: [Outfit], step: Int) -> Int {
  Kind.all.find_where(kind => fashion.is_new(history, step, kind)) else panic("one kind changes")
}

test "a seat says nothing of its delay, and a late one is as likely to be 1, 2 or 3 steps late" {
  var seats_by_delay = List.filled(4, List<Int>()), extra_steps = List<Int>()
  for dealt in many_deals(4000) {
    for seat, delay in dealt.delays {
      seats_by_delay[delay].push(seat)
      if delay > 0 { extra_steps.push(delay - 1) }
    }
  }

  expect seats_by_delay.all(seats => is_even(seats, 3)) and is_even(extra_steps, 3)
}

// An outfit is written as three digits, for its hat, its coat and its shoes, each counting from 1.
pub fn deal_of(outfits: [Int], take delays: List<Delay>) -> Deal {
  history = outfits.map(n => Outfit { hat: n / 100 - 1, coat: n / 10 % 10 - 1, shoes: n % 10 - 1 })
  Deal { history, delays }
}

// The rolls that give this deal, in the order that they're used.
pub fn rolls_giving(wanted: Deal) -> List<Int> {
  Deal { history, delays } = wanted
  var rolls: List<Int> = [history[0].hat, history[0].coat, history[0].shoes]
  for step in 1..history.size {
    kind = Kind.all[changed_kind(history, step)]
    (was, now) = (history[step - 1].garment(kind).index, history[step].garment(kind).index)
    rolls.extend([Int(kind), position_without(was, now)])
  }

  on_time = delays.find(0) else panic("someone is on time")
  late = delays.find_where(delay => delay > 0) else panic("someone is late")
  for delay in delays { rolls.push(delay) }
  rolls + [on_time, position_without(on_time, late), delays[late] - 1]
}

fn position_without(taken: Int, position: Int) -> Int {
  if position > taken { position - 1 } else { position }
}
