// A game that has started. Its fields are private, so other modules learn of it only through a
// player's Sight, and change it only by a Move.
import ../share/fashion { Garment, Kind, Outfit }
import ../share/sight { Alien, Sight }
import ../share/timeline { round_count, step_at, Turn }
import ./deal { any_kind, Deal }
import ./dice { Dice }

// Each pick starts as a random one. That's a robot's choice, and a person's is made over it.
data Pick { kind: Kind, is_chosen: Bool }

type Picks = List<Pick> where it.size == round_count

// Each list has an item for each seat.
pub type Contest { dealt: Deal, is_robot: List<Bool>, picks: List<Picks>, turn: Turn }
  where is_robot.size == dealt.delays.size and picks.size == dealt.delays.size

pub fn Contest.new(take dealt: Deal, take is_robot: List<Bool>, edit dice: Dice) -> Contest {
  var picks = List<Picks>()
  for is_chosen in is_robot {
    picks.push(List.filled_by(round_count, _ => Pick { kind: any_kind(edit dice), is_chosen }))
  }

  Contest { dealt, is_robot, picks, turn: 0 }
}

pub fn Contest.seat_count(self) -> Size { @dealt.delays.size }

// ## What players see

pub fn Contest.sight(self, seat: Int) -> Sight {
  is_choosing = @turn < round_count
  Sight {
    seat,
    turn: @turn,
    broadcasts: List.filled_by(min(@turn + 1, round_count), round => @broadcast(seat, round)),
    aliens: List.filled_by(@seat_count(), other => @alien(other)),
    my_pick: if is_choosing and @has_moved(seat) { @picks[seat][@turn].kind } else { none },
  }
}

fn Contest.broadcast(self, seat: Int, round: Int) -> Outfit {
  @dealt.history[step_at(round, @dealt.delays[seat])]
}

fn Contest.alien(self, seat: Int) -> Alien {
  Alien {
    shown: List.filled_by(min(@turn, round_count), round => @shown(seat, round)),
    has_moved: @has_moved(seat),
  }
}

// Only the kind is saved, so there's no way to show a garment that wasn't in the broadcast.
fn Contest.shown(self, seat: Int, round: Int) -> Garment {
  @broadcast(seat, round).garment(@picks[seat][round].kind)
}

fn Contest.has_moved(self, seat: Int) -> Bool {
  @turn < round_count and @picks[seat][@turn].is_chosen
}

// ## What players do

// A move names its turn, so that one from a screen that's behind can't land in the next.
pub type Move = show(round: Int, kind: Kind)

pub table Refusal | message: Str {
  round_not_open  | "That round isn't open any more, so your choice wasn't saved."
}

pub fn Contest.make_move(edit self, seat: Int, move: Move) {
  match move {
    :show(round, kind) => @show(seat, round, kind)
  }

  if @has_everyone_moved() { @turn += 1 }
}

fn Contest.show(edit self, seat: Int, round: Int, kind: Kind) {
  if round != @turn or round >= round_count { fail Refusal.round_not_open }
  @picks[seat][round] = Pick { kind, is_chosen: true }
}

fn Contest.has_everyone_moved(self) -> Bool {
  every seat in 0..@seat_count() { @has_moved(seat) }
}
