// What each change has to keep, table by table. A rule with `keeps_rule` is proved of every change
// as well as checked on it, and one with `guard_rule` is only checked.
part of state

// ## Names

fn check_names(before: State, after: State, edit tx: Tx) {
  only_own = after.names.all_changes(before.names, (member_id, _, _) => member_id == tx.user_id)
  tx.guard_rule("only staff can set someone else's name", only_own or tx.role >= Role.staff.rank())
}

// ## Games
// The old row is none for a game that has just opened, and the new row for one that's called off.

fn check_games(before: State, after: State, edit tx: Tx) {
  setup_is_fixed = tx.keeps_rule(
    "a game's name, host, pace, wardrobe and choice of calls never change",
    after.games.all_changes(before.games, (_, was, now) => keeps_setup(was, now)),
  )
  proved require setup_is_fixed

  only_host_opens = tx.keeps_rule(
    "only its host opens a game or calls it off",
    after.games.all_changes(before.games, (_, was, now) => may_open_or_end(tx.user_id, was, now)),
  )
  proved require only_host_opens

  tx.guard_rule(
    "nobody hosts more than a day's share of games",
    after.games.all_changes(before.games, (_, was, now) => is_in_share(after, tx.now, was, now)),
  )

  seating_is_fair = tx.keeps_rule(
    "people seat themselves, and only the host changes other seats",
    after.games.all_changes(before.games, (_, was, now) => may_reseat(tx.user_id, was, now)),
  )
  proved require seating_is_fair

  removals_are_kept = tx.keeps_rule(
    "a game remembers just the people whom its host removed",
    after.games.all_changes(before.games, (_, was, now) => records_removals(tx.user_id, was, now)),
  )
  proved require removals_are_kept

  removed_stay_out = tx.keeps_rule(
    "a person who was removed never gets a seat again",
    after.games.all_changes(before.games, (_, was, now) => keeps_removed_out(was, now)),
  )
  proved require removed_stay_out

  seats_are_fixed = tx.keeps_rule(
    "a game that has started keeps its seats, and isn't called off",
    after.games.all_changes(before.games, (code, was, _) => is_new_or_lobby(after, code, was)),
  )
  proved require seats_are_fixed
}

fn keeps_setup(old_game: Game?, new_game: Game?) -> Bool {
  (some(was), some(now)) = (old_game, new_game) else return true
  now.has_setup_of(was)
}

fn may_open_or_end(user_id: Str, old_game: Game?, new_game: Game?) -> Bool {
  match (old_game, new_game) {
    (some(game), none) | (none, some(game)) => game.host_id == user_id
    else => true
  }
}

// A new game has the true time, or it could be dated so that it didn't count.
fn is_in_share(after: State, time: Moment, old_game: Game?, new_game: Game?) -> Bool {
  (none, some(game)) = (old_game, new_game) else return true
  game.created == time and after.hosted_in_last_day(game.host_id, time) <= max_games_a_day
}

fn may_reseat(user_id: Str, old_game: Game?, new_game: Game?) -> Bool {
  now = new_game else return true
  old_players = old_game?.players else []
  (user, is_host) = (Player.person(user_id), now.host_id == user_id)
  now.players.all(it => old_players.has(it) or it == user or (is_host and it is :robot(_)))
    and old_players.all(it => now.players.has(it) or it == user or is_host)
}

// `removed` starts empty, loses nobody, and gains just those whom someone else has unseated.
fn records_removals(user_id: Str, old_game: Game?, new_game: Game?) -> Bool {
  now = new_game else return true
  was = old_game else return now.removed.size == 0
  was.removed.all(id => now.removed.has(id))
    and now.removed.all(id => was.removed.has(id) or is_unseated(id, user_id, was, now))
    and was.players.all(player => match player {
      :person(id) => now.removed.has(id) or not is_unseated(id, user_id, was, now)
      :robot(_) => true
    })
}

fn is_unseated(id: Str, by_id: Str, was: Game, now: Game) -> Bool {
  id != by_id and was.players.has(:person(id)) and not now.players.has(:person(id))
}

fn keeps_removed_out(old_game: Game?, new_game: Game?) -> Bool {
  (some(was), some(now)) = (old_game, new_game) else return true
  was.removed.all(id => was.players.has(:person(id)) or not now.players.has(:person(id)))
}

fn is_new_or_lobby(after: State, code: Str, old_game: Game?) -> Bool {
  old_game is none or not after.contests.has(code)
}

// ## Contests
// fair_play.stet has the methods that look inside one.

fn check_contests(before: State, after: State, edit tx: Tx) {
  only_host_starts = tx.keeps_rule(
    "only its host starts a game",
    all_starts(before, after, (game, _) => game.host_id == tx.user_id),
  )
  proved require only_host_starts

  start_is_fair = tx.keeps_rule(
    "a game starts with its own seats, no moves made, and someone late",
    all_starts(before, after, (game, it) => it.is_start_of(game, tx.now) and it.has_late_player()),
  )
  proved require start_is_fair

  deal_is_fixed = tx.keeps_rule(
    "the history and the delays never change",
    all_edits(before, after, (_, was, now) => now.keeps_deal_of(was)),
  )
  proved require deal_is_fixed

  past_is_fixed = tx.keeps_rule(
    "a turn that has closed never changes",
    all_edits(before, after, (_, was, now) => now.keeps_past_of(was)),
  )
  proved require past_is_fixed

  only_own_moves = tx.keeps_rule(
    "only players move, and each only for themselves",
    all_moves(before, after, tx.user_id, (seat, was, now) => now.keeps_others_of(was, seat)),
  )
  proved require only_own_moves

  turns_in_time = tx.keeps_rule(
    "turns close one at a time, once all have moved or time is up",
    all_moves(before, after, tx.user_id, (seat, was, now) => now.keeps_time_of(was, seat, tx.now)),
  )
  proved require turns_in_time

  calls_are_fixed = tx.keeps_rule(
    "a call is made by its own player in the open round, and never changes",
    all_moves(before, after, tx.user_id, (seat, was, now) => now.keeps_calls_of(was, seat)),
  )
  proved require calls_are_fixed
}

// Each new contest has a game, and `allows` is true of the two.
fn all_starts(before: State, after: State, allows: fn(Game, Contest) -> Bool) -> Bool {
  after.contests.all_changes(before.contests, (code, old_row, new_row) => {
    (none, some(row)) = (old_row, new_row) else return true
    after.games.get(code) is some(game) and allows(game, unlocked(row))
  })
}

// No contest is removed. For each that's edited, `allows` is true of its code, what it was, and
// what it is now.
fn all_edits(before: State, after: State, allows: fn(Str, Contest, Contest) -> Bool) -> Bool {
  after.contests.all_changes(before.contests, (code, old_row, new_row) => {
    was = old_row else return true
    now = new_row else return false
    allows(code, unlocked(was), unlocked(now))
  })
}

// The same, but the user has to have a seat in the game, which `allows` gets in place of the code.
fn all_moves(
  before: State,
  after: State,
  user_id: Str,
  allows: fn(Int, Contest, Contest) -> Bool,
) -> Bool {
  all_edits(before, after, (code, was, now) => {
    after.games.get(code)?.seat_of(user_id) is some(seat) and allows(seat, was, now)
  })
}

fn unlocked(row: Private<Contest>) -> read Contest {
  row.read(private_rows.read_as(row.owner)) else panic("its owner can read it")
}

// ## Rematches

fn check_rematches(before: State, after: State, edit tx: Tx) {
  only_players_open = tx.keeps_rule(
    "only a game's players open its rematch",
    after.rematches.all_changes(before.rematches, (code, _, _) => {
      after.games.get(code)?.seat_of(tx.user_id) is not none
    }),
  )
  proved require only_players_open

  // So a game's line of earlier games never changes, and can't run in a circle.
  line_is_fixed = tx.keeps_rule(
    "a game becomes a rematch only as it opens, and stays one",
    after.rematches.all_changes(before.rematches, (code, was, now) => {
      before.games.has(code)
        and keeps_rematches(before, after, was?.codes else [], now?.codes else [])
    }),
  )
  proved require line_is_fixed
}

// The list loses only games that were called off, and gains only those that have just opened.
fn keeps_rematches(before: State, after: State, was: [Text], now: [Text]) -> Bool {
  was.all(next => now.has(next) or not after.games.has(next))
    and now.all(next => was.has(next) or (after.games.has(next) and not before.games.has(next)))
}
