// Working out delays from what a player has seen. The logbook and the robots both do it this way.
import ./fashion { Garment, Outfit }
import ./sight { Sight }
import ./timeline { Delay, max_delay }

// How many rounds sooner than you a rival gets the same news. It's negative if they get it later.
pub type Lead = Int where -max_delay <= it <= max_delay

pub type Verdict = matches | clashes | unknown

// Compares a garment with your broadcast for `round`, if you have one.
pub fn verdict(broadcasts: [Outfit], round: Int, garment: Garment) -> Verdict {
  outfit = broadcasts.get(round) else return :unknown
  if outfit.has(garment) { :matches } else { :clashes }
}

pub data Fit { matches: Int, clashes: Int }

// Tries the idea that the rival who has shown these garments has this lead.
pub fn fit(broadcasts: [Outfit], shown: [Garment], lead: Lead) -> Fit {
  verdicts = List.filled_by(shown.size, round => verdict(broadcasts, round + lead, shown[round]))
  Fit {
    matches: verdicts.count(it => it is :matches),
    clashes: verdicts.count(it => it is :clashes),
  }
}

// Turns each seat's lead, with 0 for your own, into its delay. That works because whoever is
// furthest ahead has none. Returns none if the leads are too far apart to be true.
pub fn delays_from(leads: [Lead]) -> List<Delay>? {
  furthest = try leads.max()
  if leads.any(lead => furthest - lead > max_delay) { return none }
  leads.map(lead => Delay(furthest - lead))
}

const all_leads: List<Lead> = [0, 1, -1, 2, -2, 3, -3]

// A robot judges each rival alone, by the lead that fits best. A person who compares one rival with
// another can do better.
pub fn robot_guesses(seen: Sight) -> List<Delay> {
  claim result.size == seen.aliens.size

  leads = seen.aliens.map(alien => likeliest_lead(seen.broadcasts, alien.shown))
  furthest = leads.max() else 0
  leads.map(lead => Delay(min(furthest - lead, max_delay)))
}

// Who has moved or guessed makes no difference to a robot.
pub proof fn guesses_go_by_garments(a: Sight, b: Sight) {
  require a.broadcasts == b.broadcasts and a.aliens.size == b.aliens.size
  require every seat, alien in a.aliens { alien.shown == b.aliens[seat].shown }
  claim robot_guesses(a) == robot_guesses(b)
}

fn likeliest_lead(broadcasts: [Outfit], shown: [Garment]) -> Lead {
  best = all_leads.min_by(lead => {
    found = fit(broadcasts, shown, lead)
    (found.clashes, -found.matches)
  })

  best else panic("there are leads to choose from")
}
