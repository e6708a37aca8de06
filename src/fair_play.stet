// How a contest begins, and how it may differ after a change. `State.rules` asks these about every
// save.
part of contest

// It has the game's seats, pace and choice of calls, and its first round opens now. No person has a
// move in it yet, and nobody has a call.
pub fn Contest.is_start_of(self, game: Game, now: Moment) -> Bool {
  if @turn != 0 or @turn_began != now or @pace != game.pace { return false }
  if @seat_count() != game.players.size { return false }
  if @calls.is_empty() == game.has_calls or not @has_no_call_made() { return false }
  every seat, player in game.players {
    @is_robot[seat] == (player is :robot(_))
      and @guesses[seat] is none
      and @picks[seat].all(pick => pick.is_chosen == @is_robot[seat])
  }
}

fn Contest.has_no_call_made(self) -> Bool { @calls.all(made => made.all(call => call is none)) }

pub fn Contest.has_late_player(self) -> Bool { @dealt.delays.any(delay => delay > 0) }

pub fn Contest.keeps_deal_of(self, was: Contest) -> Bool { @dealt == was.dealt }

// The turns that had closed are still closed, and still have the same moves.
pub fn Contest.keeps_past_of(self, was: Contest) -> Bool {
  if was.turn == game_over { return self == was }
  if @turn < was.turn or @seat_count() != was.seat_count() { return false }
  every seat in 0..@seat_count() {
    every round in 0..min(was.turn, round_count) { @picks[seat][round] == was.picks[seat][round] }
  }
}

// No move has changed but those of `mover`, and the guesses that robots make for themselves.
pub fn Contest.keeps_others_of(self, was: Contest, mover: Int) -> Bool {
  if @is_robot != was.is_robot { return false }
  every seat in 0..@seat_count() {
    seat == mover
      or (@picks[seat] == was.picks[seat]
        and (@is_robot[seat] or @guesses[seat] == was.guesses[seat]))
  }
}

// No call has changed or gone, and each new one is for the round that's open. It's `mover`'s own,
// or one that a robot made as that round opened.
pub fn Contest.keeps_calls_of(self, was: Contest, mover: Int) -> Bool {
  if @calls.size != was.calls.size { return false }
  every seat, made in @calls {
    every about, call in made {
      earlier = was.calls[seat][about]
      may_call = if @turn == was.turn { seat == mover } else { @is_robot[seat] }
      call == earlier or (earlier is none and call?.round == @turn and may_call)
    }
  }
}

// At most one turn has closed, and only if everyone had moved or `mover` was free to go on. The
// next turn gets all of its time.
pub fn Contest.keeps_time_of(self, was: Contest, mover: Int, now: Moment) -> Bool {
  if @pace != was.pace { return false }
  if @turn == was.turn { return @turn_began == was.turn_began }
  @turn == was.turn + 1
    and @turn_began == now
    and (have_all_moved_in(self, was.turn) or may_go_on(was, mover, now))
}
