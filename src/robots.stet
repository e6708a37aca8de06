// How a robot plays: what it shows, what it guesses and when it calls.
import ../share/fashion { Garment, is_new, Kind, Outfit }
import ../share/scoring { Call, Calls }
import ../share/sight { Sight }
import ../share/sleuthing { fit, Lead, verdict }
import ../share/timeline { Delay, max_delay, round_count }
import ./dice { Dice }

// ## Showing

// Returns a kind for each broadcast, which is chosen without looking at later ones. A robot's nerve
// has it take none of its scoops, about a quarter, or about half.
pub fn plan(broadcasts: [Outfit], edit dice: Dice) -> List<Kind> {
  claim result.size == broadcasts.size and dice.is_after(old dice, 1 + broadcasts.size)
  claim every round, kind in result { is_planned(kind, broadcasts[..round + 1], old dice, 0) }

  nerve = dice.below(3)
  List.filled_by(
    broadcasts.size,
    round => choose(broadcasts[..round + 1], is_bold: dice.below(4) < nerve),
  )
}

// A choice comes from the robot's broadcasts so far and two rolls, and from nothing else.
pub spec fn is_planned(kind: Kind, so_far: [Outfit], dice: Dice, used: Int) -> Bool {
  kind == choose(so_far, is_bold: dice.draw(used + so_far.size, 4) < dice.draw(used, 3))
}

// The garment that has been in fashion longest fits the most delays, so it gives the least away.
fn choose(so_far: [Outfit], is_bold: Bool) -> Kind {
  oldest_first = Kind.all.sorted_by(kind => arrival(so_far, kind))
  oldest_first[if is_bold { oldest_first.size - 1 } else { 0 }]
}

// The round in which the latest garment of this kind came in.
fn arrival(so_far: [Outfit], kind: Kind) -> Int {
  for round in reverse 0..so_far.size {
    if is_new(so_far, round, kind) { return round }
  }

  0
}

// ## Guessing

const all_leads: List<Lead> = [0, 1, -1, 2, -2, 3, -3]

// A robot judges each rival alone, by the lead that fits best. A person who compares one rival with
// another can do better.
pub fn guesses(seen: Sight) -> List<Delay> {
  claim result.size == seen.aliens.size

  leads = seen.aliens.map(alien => likeliest_lead(seen.broadcasts, alien.shown))
  furthest = leads.max() else 0
  leads.map(lead => Delay(min(furthest - lead, max_delay)))
}

// Who has moved or guessed makes no difference to a robot.
pub proof fn guesses_go_by_garments(a: Sight, b: Sight) {
  require a.broadcasts == b.broadcasts and a.aliens.size == b.aliens.size
  require every seat, alien in a.aliens { alien.shown == b.aliens[seat].shown }
  claim guesses(a) == guesses(b)
}

fn likeliest_lead(broadcasts: [Outfit], shown: [Garment]) -> Lead {
  best = all_leads.min_by(lead => {
    found = fit(broadcasts, shown, lead)
    (found.clashes, -found.matches)
  })

  best else panic("there are leads to choose from")
}

// ## Calling

// A robot's calls, with those that it adds in this round. A wrong call costs as much as any right
// one wins, so it waits until a seat has only one delay left.
pub fn calls(seen: Sight) -> Calls {
  require seen.my_calls.size <= seen.aliens.size
  claim never panics
  claim result.size == seen.my_calls.size
  claim every about, call in result {
    call == seen.my_calls[about] or (seen.my_calls[about] is none and call?.round == seen.turn)
  }

  if seen.turn >= round_count or seen.my_calls.all(call => call is not none) {
    return seen.my_calls
  }

  leads = possible_leads(seen)
  List.filled_by(seen.my_calls.size, about => {
    if seen.my_calls[about] is some(made) { return made }
    [bet] = all_delays.filter(delay => is_possible(leads, about, delay)) else return none
    Call { round: seen.turn, bet }
  })
}

// A robot's new call agrees with any delays that could be true, for all that it has seen.
pub proof fn calls_agree_with(seen: Sight, delays: [Delay], about: Int) {
  require delays.size == seen.aliens.size
    and 0 <= seen.seat < delays.size
    and 0 <= about < delays.size
  require seen.my_calls.size <= delays.size
  require delays.has(0) and delays.any(delay => delay > 0)
  require every rival, alien in seen.aliens {
    every round, garment in alien.shown {
      verdict(seen.broadcasts, round + delays[seen.seat] - delays[rival], garment) != :clashes
    }
  }

  claim if seen.my_calls.get(about) is some(none) and calls(seen)[about] is some(call) {
    call.bet == delays[about]
  }

  spec mine = delays[seen.seat]
  spec leads = possible_leads(seen)
  prove every seat, delay in delays {
    fit(seen.broadcasts, seen.aliens[seat].shown, mine - delay).clashes == 0
  }

  prove every lead: Lead { all_leads.has(lead) }
  prove every seat, delay in delays { leads[seat].has(mine - delay) }
  prove every theirs in leads { has_delay_in(theirs, mine, 0, max_delay) }
  prove every seat, delay in delays {
    if delay == 0 {
      has_delay_in(leads[seat], mine, 0, 0)
    } else {
      has_delay_in(leads[seat], mine, 1, max_delay)
    }
  }

  prove is_possible_if(leads, about, delays[about], mine)
  prove is_possible(leads, about, delays[about])
  prove all_delays.filter(delay => is_possible(leads, about, delay)).has(delays[about])
}

const all_delays: List<Delay> = [0, 1, 2, 3]

// For each seat, the leads at which nothing that it has shown clashes.
fn possible_leads(seen: Sight) -> List<List<Lead>> {
  claim never panics

  List.filled_by(seen.aliens.size, seat => {
    if seat == seen.seat { return [0] }
    all_leads.filter(lead => fit(seen.broadcasts, seen.aliens[seat].shown, lead).clashes == 0)
  })
}

// Whether this seat could have this delay, given each seat's possible leads.
fn is_possible(leads: [List<Lead>], seat: Int, delay: Delay) -> Bool {
  require 0 <= seat < leads.size
  claim never panics

  any mine in 0..=max_delay { is_possible_if(leads, seat, delay, mine) }
}

// The same, if your own is `mine`. Everyone needs a delay that fits. If this seat is on time then
// another is late, and otherwise another is on time.
fn is_possible_if(leads: [List<Lead>], seat: Int, delay: Delay, mine: Delay) -> Bool {
  require 0 <= seat < leads.size
  claim never panics

  (low, high) = if delay == 0 { (1, max_delay) } else { (0, 0) }
  leads[seat].has(mine - delay)
    and leads.all(theirs => has_delay_in(theirs, mine, 0, max_delay))
    and any other, theirs in leads { other != seat and has_delay_in(theirs, mine, low, high) }
}

// Whether one of these leads would be a delay from `low` to `high`, if your own is `mine`.
fn has_delay_in(leads: [Lead], mine: Delay, low: Int, high: Int) -> Bool {
  leads.any(lead => low <= mine - lead <= high)
}
