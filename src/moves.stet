// What players do.
part of contest

// Anything that a player sends during play. It names its turn, so that one from a screen that's
// behind can't land in the next. That includes a call, so that it's checked and saved like the
// rest, but a player has only *moved*, in the game's sense, once they've sent a garment or guesses.
pub type Move =
  | show(round: Int, kind: Kind)
  | guess(delays: List<Delay>)
  | go_on(turn: Int)
  | call(round: Int, about: Int, bet: Delay)

pub table Refusal   | message: Str {
  is_over           | "This game is over, so nothing more can be changed."
  round_not_open    | "That round isn't open any more, so your choice wasn't saved."
  too_soon_to_guess | "Guesses come after the eighth round."
  wrong_guess_count | "Guess one delay for each player."
  already_gone_on   | "The game has already moved on."
  move_first        | "Make your own move first."
  still_has_time    | "The others still have time to move."
  has_no_calls      | "This game has no calls."
  call_not_in_time  | "That round isn't open any more, so your call wasn't made."
  no_such_seat      | "This game has no such seat."
  already_called    | "You've already called that alien, and a call can't be changed."
}

pub fn Contest.make_move(edit self, seat: Int, move: Move, now: Moment) {
  require 0 <= seat < @seat_count()
  claim if succeeds { @keeps_deal_of(old self) }
  claim if succeeds { @keeps_past_of(old self) }
  claim if succeeds { @keeps_others_of(old self, seat) }
  claim if succeeds { @keeps_time_of(old self, seat, now) }
  claim if succeeds { @keeps_calls_of(old self, seat) }

  // Refusing every move would keep those too, so these say which are accepted, and what's saved.
  claim succeeds == is_valid(old self, seat, move, now)
  claim if fails { identical(self, old self) } else { is_saved(old self, self, seat, move) }

  // A call changes nothing but the calls, so nobody's readiness, absence or time.
  claim if move is :call(..) { identical(self, Contest { ..old self, calls: @calls }) }

  // One turn closes if the player went on, or was the last to move, and otherwise none does.
  claim if succeeds and move is not :call(..) {
    if move is :go_on(_) or have_all_moved_in(self, old @turn) {
      @turn == old @turn + 1 and @turn_began == now
    } else {
      @turn == old @turn and @turn_began == old @turn_began
    }
  }

  claim if succeeds { robots_guessed_fairly(old self, self, seat) }
  claim if succeeds { robots_called_fairly(old self, self, seat) }

  if @turn == game_over { fail Refusal.is_over }
  match move {
    :show(round, kind) => @show(seat, round, kind)
    :guess(delays) => @guess(seat, delays)
    :go_on(turn) => @check_may_go_on(seat, turn, now)
    :call(round, about, bet) => @call(seat, round, about, bet)
  }

  closes_turn = match move {
    :show(..) | :guess(_) => @has_everyone_moved()
    :go_on(_) => true
    :call(..) => false  // A call makes nobody ready, so the round stays open.
  }

  if closes_turn { @close_turn(now) }
}

fn Contest.show(edit self, seat: Int, round: Int, kind: Kind) {
  if round != @turn or round >= round_count { fail Refusal.round_not_open }
  @picks[seat][round] = Pick { kind, is_chosen: true }
}

fn Contest.guess(edit self, seat: Int, take delays: List<Delay>) {
  if @turn != guessing_turn { fail Refusal.too_soon_to_guess }
  if delays.size != @seat_count() { fail Refusal.wrong_guess_count }
  @guesses[seat] = delays
}

fn Contest.call(edit self, seat: Int, round: Int, about: Int, bet: Delay) {
  if @calls.is_empty() { fail Refusal.has_no_calls }
  if round != @turn or round >= round_count { fail Refusal.call_not_in_time }
  if not (0 <= about < @seat_count()) { fail Refusal.no_such_seat }
  if @calls[seat][about] is not none { fail Refusal.already_called }
  @calls[seat][about] = Call { round, bet }
}

fn Contest.check_may_go_on(self, seat: Int, turn: Int, now: Moment) {
  if turn != @turn { fail Refusal.already_gone_on }
  if not @has_moved(seat) { fail Refusal.move_first }
  if now < @due(seat) { fail Refusal.still_has_time }
}

fn Contest.has_everyone_moved(self) -> Bool {
  every seat in 0..@seat_count() { @has_moved(seat) }
}

fn Contest.close_turn(edit self, now: Moment) {
  @turn += 1
  @turn_began = now
  if @turn == guessing_turn { @let_robots_guess() }
  if @turn < round_count { @let_robots_call() }
}

fn Contest.let_robots_call(edit self) {
  @calls = List.filled_by(@calls.size, seat => {
    if @is_robot[seat] { robots.calls(@sight(seat)) } else { @calls[seat] }
  })
}

fn Contest.let_robots_guess(edit self) {
  claim every seat, is_robot in @is_robot {
    if is_robot { @guesses[seat] == some(robots.guesses(@sight(seat))) }
  }

  @guesses = List.filled_by(@seat_count(), seat => {
    if @is_robot[seat] { some(robots.guesses(@sight(seat))) } else { @guesses[seat] }
  })

  prove every seat in 0..@seat_count() {
    robots.guesses(@sight(seat)) == robots.guesses((old self).sight(seat))
  } by {
    robots.guesses_go_by_garments(@sight(seat), (old self).sight(seat))
  }
}
