// Comparing a rival's garments with a player's own broadcasts, to find how far ahead they are. The
// logbook and the robots both do it this way.
import ./fashion { Garment, Outfit }
import ./timeline { Delay, max_delay }

// How many rounds sooner than you a rival gets the same news. It's negative if they get it later.
pub type Lead = Int where -max_delay <= it <= max_delay

pub type Verdict = matches | clashes | unknown

// Compares a garment with your broadcast for `round`, if you have one.
pub fn verdict(broadcasts: [Outfit], round: Int, garment: Garment) -> Verdict {
  outfit = broadcasts.get(round) else return :unknown
  if outfit.has(garment) { :matches } else { :clashes }
}

pub data Fit { matches: Int, clashes: Int }

// Tries the idea that the rival who has shown these garments has this lead.
pub fn fit(broadcasts: [Outfit], shown: [Garment], lead: Lead) -> Fit {
  verdicts = List.filled_by(shown.size, round => verdict(broadcasts, round + lead, shown[round]))
  Fit {
    matches: verdicts.count(it => it is :matches),
    clashes: verdicts.count(it => it is :clashes),
  }
}

// Turns each seat's lead, with 0 for your own, into its delay. That works because whoever is
// furthest ahead has none. Returns none if the leads are too far apart to be true.
pub fn delays_from(leads: [Lead]) -> List<Delay>? {
  furthest = try leads.max()
  if leads.any(lead => furthest - lead > max_delay) { return none }
  leads.map(lead => Delay(furthest - lead))
}
