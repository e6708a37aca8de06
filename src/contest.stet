// A game that has started. Its fields are private, so other modules learn of it only through a
// player's Sight or its final Outcome, and change it only by a Move.
part fair_play
part moves
part opening
part promises
part rulebook

import server/store
import ../share/fashion { Garment, Kind, Outfit, Wardrobe }
import ../share/scoring { Call, Calls, Ending }
import ../share/setup { Pace }
import ../share/sight { Alien, Outcome, Sight }
import ../share/sleuthing
import ../share/timeline { Delay, game_over, guessing_turn, Round, round_count, step_at, Turn }
import ./deal { any_kind, Deal }
import ./dice { Dice }
import ./game { Game }
import ./robots

// A person's picks start as random ones, which stand for any round that they miss.
data Pick { kind: Kind, is_chosen: Bool }

type Picks = List<Pick> where it.size == round_count

// Each list has an item for each seat, except that `calls` is empty in a game without them.
pub type Contest {
  dealt: Deal,
  is_robot: List<Bool>,
  picks: List<Picks>,
  guesses: List<List<Delay>?>,
  turn: Turn,
  turn_began: Moment,
  pace: Pace,
  calls: List<Calls> = [],
}
  where is_robot.size == dealt.delays.size
    and picks.size == dealt.delays.size
    and guesses.size == dealt.delays.size
    and (calls.is_empty() or calls.size == dealt.delays.size)
    and calls.all(it => it.size == dealt.delays.size)

pub Contest is store.Row

pub fn Contest.new(
  take dealt: Deal,
  take is_robot: List<Bool>,
  pace: Pace,
  has_calls: Bool,
  now: Moment,
  edit dice: Dice,
) -> Contest {
  require is_robot.size == dealt.delays.size
  claim result.dealt == dealt and result.are_picks_drawn(old dice, 0)
  claim result.is_robot == is_robot and result.guesses.all(it => it is none)
  claim result.turn == 0 and result.turn_began == now and result.pace == pace
  claim result.calls.is_empty() != has_calls and result.has_no_call_made()

  var picks = List<Picks>()
  for seat in 0..is_robot.size {
    invariant picks.size == seat and dice.is_after(old dice, rolls_for(is_robot[..seat]))
    invariant every done in 0..seat { are_drawn(picks[done], done, dealt, is_robot, old dice, 0) }

    kinds = if is_robot[seat] {
      first = step_at(0, dealt.delays[seat])
      robots.plan(dealt.history[first..first + round_count], edit dice)
    } else {
      List.filled_by(round_count, _ => any_kind(edit dice))
    }

    picks.push(kinds.map(kind => Pick { kind, is_chosen: is_robot[seat] }))
  }

  guesses: List<List<Delay>?> = List.filled(is_robot.size, none)
  none_made: Calls = List.filled(is_robot.size, none)
  calls = List.filled(if has_calls { is_robot.size } else { 0 }, none_made)
  Contest { dealt, is_robot, picks, guesses, turn: 0, turn_began: now, pace, calls }
}

pub fn Contest.seat_count(self) -> Size { @dealt.delays.size }

// ## What players see

pub fn Contest.sight(self, seat: Int) -> Sight {
  require 0 <= seat < @seat_count()
  claim never panics

  is_choosing = @turn < round_count
  Sight {
    seat,
    turn: @turn,
    due: @due(seat),
    broadcasts: List.filled_by(min(@turn + 1, round_count), round => @broadcast(seat, round)),
    aliens: List.filled_by(@seat_count(), other => @alien(other)),
    my_pick: if is_choosing and @has_moved(seat) { @picks[seat][@turn].kind } else { none },
    my_guesses: @guesses[seat],
    my_calls: @calls_by(seat),
  }
}

fn Contest.calls_by(self, seat: Int) -> Calls {
  if @calls.is_empty() { [] } else { @calls[seat] }
}

fn Contest.broadcast(self, seat: Int, round: Int) -> Outfit {
  @dealt.history[step_at(round, @dealt.delays[seat])]
}

fn Contest.alien(self, seat: Int) -> Alien {
  Alien {
    shown: List.filled_by(min(@turn, round_count), round => @shown(seat, round)),
    has_moved: @has_moved(seat),
    is_away: @is_away(seat),
  }
}

// Only the kind is saved, so there's no way to show a garment that wasn't in the broadcast.
fn Contest.shown(self, seat: Int, round: Int) -> Garment {
  @broadcast(seat, round).garment(@picks[seat][round].kind)
}

fn Contest.has_moved(self, seat: Int) -> Bool {
  if @turn < round_count { @picks[seat][@turn].is_chosen } else { @guesses[seat] is not none }
}

// Someone who missed the last two rounds is away until they choose again, or the guesses begin.
fn Contest.is_away(self, seat: Int) -> Bool {
  2 <= @turn < round_count and @picks[seat][@turn - 2..=@turn].all(pick => not pick.is_chosen)
}

// From this moment the player may go on without the rest, or be left behind if they haven't moved.
fn Contest.due(self, seat: Int) -> Moment {
  if @turn >= guessing_turn { return @turn_began + @pace.guessing_time }
  if not @has_moved(seat) { return @turn_began + @time_owed(seat) }
  owed = List.filled_by(@seat_count(), other => @time_owed(other))
  @turn_began + (owed.max() else panic("a game has players"))
}

// How long the others have to wait for this player, from the start of the round.
fn Contest.time_owed(self, seat: Int) -> Duration {
  if @has_moved(seat) { return 0s }
  if @is_away(seat) { @pace.away_time() } else { @pace.round_time }
}

// Returns none until the game is over.
pub fn Contest.outcome(self) -> Outcome? {
  claim (result is none) == (@turn != game_over)

  if @turn != game_over { return none }
  endings = List.filled_by(@seat_count(), seat => Ending {
    delay: @dealt.delays[seat],
    guesses: @guesses[seat],
    scoops: @sight(seat).scoop_count(),
    calls: @calls_by(seat),
  })

  Outcome { history: @dealt.history, endings }
}
