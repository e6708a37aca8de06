// What the server saves, and the rules that it follows. Rows are held in memory, and each change is
// synced to a log on disk before the reply is sent.
import server/members
import server/private_rows { Private }
import server/saved_state
import server/store
import ./contest { Contest }
import ./game { Game, GameIndexes, Player }
import ./roles { Role }

// A form shows the message that follows each `where`.
pub type UserName = Text
  where not it.is_blank() and it.char_count() <= 100, "Enter a name of up to 100 characters."

pub type State {
  // By user id. Show these to others, and not email addresses.
  pub names: store.Table<Text, UserName> = store.Table(),
  pub games: store.Table<Text, Game, store.InMemory, GameIndexes> = store.Table(),  // by code

  // A game has a row here once it has started. Its code is both the key and the owner.
  pub contests: store.Table<Text, Private<Contest>> = store.Table(),

  // By the finished game's code.
  pub rematches: store.Table<Text, Rematches, store.InMemory, RematchIndexes> = store.Table(),
}

pub State is store.Tables

// The oldest is first. Some may have been called off since.
pub data Rematches { codes: List<Text> }

pub Rematches is store.Row {
  version = 2
  fn upgrade(take only_code: Text) -> Rematches { Rematches { codes: [only_code] } }
}

// `rematch` leads from a rematch's code back to the one game that it's a rematch of.
pub data RematchIndexes { rematch: store.Index<Text> }

pub RematchIndexes is store.Indexes<Text, Rematches> {
  fn add_keys(edit self, _code: Text, opened: Rematches) {
    claim every next: Text {
      @rematch.has(next) == ((old @rematch).has(next) or opened.codes.has(next))
    }

    for next in opened.codes { @rematch.add_unique(next) }
  }
}

// Games are kept for good, so without a limit one account could fill the server.
pub const max_games_a_day = 200

pub fn State.hosted_in_last_day(self, user_id: Str, now: Moment) -> Int {
  @games.all_by(it => it.hosted).after((user_id, now - 24h)).through((user_id, now)).count()
}

// How a claim looks inside a game. Code can't call this.
pub spec fn State.contest(self, code: Str) -> Contest? {
  (try @contests.row(code)).read(private_rows.read_as(code))
}

pub spec fn State.is_in_seat(self, user_id: Str, code: Str, seat: Int) -> Bool {
  @games.row(code)?.players.get(seat) is some(:person(id)) and id == user_id
}

pub spec fn State.is_rematch(self, code: Str, of: Str) -> Bool {
  @rematches.row(of) is some(opened) and opened.codes.has(code)
}

pub const database = saved_state.Database<State>.new()

// Users sign in with an email address that they've shown is theirs. Their session is in a cookie.
pub const store_options: saved_state.Options = saved_state.Options {
  members: members.Options {
    token_transport: :cookie,
    names: :confirmed_emails,
    // So that an admin who leaves can be removed by another.
    top_role: Role.admin.rank(),
  },
}

pub State is saved_state.Stored {
  keeps_members = true
  keeps_jobs = true
  staff_role = Role.staff.rank()  // The lowest rank for an export that takes `Staff`.

  // This runs after every change, whichever mutation, job or sign-up made it. If a rule is broken,
  // nothing is saved. state.tests breaks each one on purpose.
  fn rules(before: State, after: State, edit tx: saved_state.Tx) {
    // A new table won't compile until it's listed here. Give it a rule, or write `name: _`.
    State { names, games, contests, rematches } = after

    only_own_name = names.all_changes(before.names, (member_id, _, _) => member_id == tx.user_id)
    tx.guard_rule(
      "only staff can set someone else's name",
      only_own_name or tx.role >= Role.staff.rank(),
    )

    setup_is_fixed = games.all_changes(before.games, (_, old_game, new_game) => {
      (some(was), some(now)) = (old_game, new_game) else return true
      now.has_setup_of(was)
    })

    kept_setup_is_fixed = tx.keeps_rule(
      "a game's name, host, pace, wardrobe and choice of calls never change",
      setup_is_fixed,
    )
    proved require kept_setup_is_fixed

    only_host = games.all_changes(
      before.games,
      (_, old_game, new_game) => match (old_game, new_game) {
        (some(game), none) | (none, some(game)) => game.host_id == tx.user_id
        else => true
      },
    )
    kept_only_host = tx.keeps_rule("only its host opens a game or calls it off", only_host)
    proved require kept_only_host

    within_limit = games.all_changes(before.games, (_, old_game, new_game) => {
      (none, some(game)) = (old_game, new_game) else return true
      game.created == tx.now and after.hosted_in_last_day(game.host_id, tx.now) <= max_games_a_day
    })

    tx.guard_rule("nobody hosts more than a day's share of games", within_limit)

    fair_seating = games.all_changes(before.games, (_, old_game, new_game) => {
      now = new_game else return true
      may_reseat(tx.user_id, old_game?.players else [], now)
    })

    kept_fair_seating =
      tx.keeps_rule("people seat themselves, and only the host changes other seats", fair_seating)
    proved require kept_fair_seating

    removals_are_kept = games.all_changes(before.games, (_, old_game, new_game) => {
      now = new_game else return true
      was = old_game else return now.removed.size == 0
      records_removals(tx.user_id, was, now)
    })

    kept_removals_are_kept =
      tx.keeps_rule("a game remembers just the people whom its host removed", removals_are_kept)
    proved require kept_removals_are_kept

    removed_stay_out = games.all_changes(before.games, (_, old_game, new_game) => {
      (some(was), some(now)) = (old_game, new_game) else return true
      was.removed.all(id => was.players.has(:person(id)) or not now.players.has(:person(id)))
    })

    kept_removed_stay_out =
      tx.keeps_rule("a person who was removed never gets a seat again", removed_stay_out)
    proved require kept_removed_stay_out

    seats_are_fixed = games.all_changes(
      before.games,
      (code, old_game, _) => old_game is none or not contests.has(code),
    )
    kept_seats_are_fixed = tx.keeps_rule(
      "a game that has started keeps its seats, and isn't called off",
      seats_are_fixed,
    )
    proved require kept_seats_are_fixed

    host_starts = contests.all_changes(before.contests, (code, old_row, _) => {
      old_row is not none or games.get(code)?.host_id == tx.user_id
    })

    kept_host_starts = tx.keeps_rule("only its host starts a game", host_starts)
    proved require kept_host_starts

    fair_start = contests.all_changes(before.contests, (code, old_row, new_row) => {
      (none, some(row)) = (old_row, new_row) else return true
      started = games.get(code) else return false
      opened(row).is_start_of(started, tx.now) and opened(row).has_late_player()
    })

    kept_fair_start =
      tx.keeps_rule("a game starts with its own seats, no moves made, and someone late", fair_start)
    proved require kept_fair_start

    deal_is_fixed = contests.all_changes(before.contests, (_, old_row, new_row) => {
      is_fair(old_row, new_row, (was, now) => now.keeps_deal_of(was))
    })

    kept_deal_is_fixed = tx.keeps_rule("the history and the delays never change", deal_is_fixed)
    proved require kept_deal_is_fixed

    past_is_fixed = contests.all_changes(before.contests, (_, old_row, new_row) => {
      is_fair(old_row, new_row, (was, now) => now.keeps_past_of(was))
    })

    kept_past_is_fixed = tx.keeps_rule("a turn that has closed never changes", past_is_fixed)
    proved require kept_past_is_fixed

    only_own_moves = contests.all_changes(before.contests, (code, old_row, new_row) => {
      seat = games.get(code)?.seat_of(tx.user_id)
      is_fair(
        old_row,
        new_row,
        (was, now) => seat is some(mover) and now.keeps_others_of(was, mover),
      )
    })

    kept_only_own_moves =
      tx.keeps_rule("only players move, and each only for themselves", only_own_moves)
    proved require kept_only_own_moves

    turns_in_time = contests.all_changes(before.contests, (code, old_row, new_row) => {
      seat = games.get(code)?.seat_of(tx.user_id)
      is_fair(
        old_row,
        new_row,
        (was, now) => seat is some(mover) and now.keeps_time_of(was, mover, tx.now),
      )
    })

    kept_turns_in_time =
      tx.keeps_rule("turns close one at a time, once all have moved or time is up", turns_in_time)
    proved require kept_turns_in_time

    calls_are_fixed = contests.all_changes(before.contests, (code, old_row, new_row) => {
      seat = games.get(code)?.seat_of(tx.user_id)
      is_fair(
        old_row,
        new_row,
        (was, now) => seat is some(mover) and now.keeps_calls_of(was, mover),
      )
    })

    kept_calls_are_fixed = tx.keeps_rule(
      "a call is made by its own player in the open round, and never changes",
      calls_are_fixed,
    )
    proved require kept_calls_are_fixed

    own_rematch = rematches.all_changes(before.rematches, (code, _, _) => {
      games.get(code)?.seat_of(tx.user_id) is not none
    })

    kept_own_rematch = tx.keeps_rule("only a game's players open its rematch", own_rematch)
    proved require kept_own_rematch

    // So a game's line of earlier games never changes, and can't run in a circle.
    line_is_fixed = rematches.all_changes(before.rematches, (code, old_row, new_row) => {
      (was, now) = (old_row?.codes else [], new_row?.codes else [])
      before.games.has(code)
        and was.all(next => now.has(next) or not games.has(next))
        and now.all(next => was.has(next) or (games.has(next) and not before.games.has(next)))
    })

    kept_line_is_fixed =
      tx.keeps_rule("a game becomes a rematch only as it opens, and stays one", line_is_fixed)
    proved require kept_line_is_fixed
  }
}

fn may_reseat(user_id: Str, old_players: [Player], now: Game) -> Bool {
  (user, is_host) = (Player.person(user_id), now.host_id == user_id)
  now.players.all(it => old_players.has(it) or it == user or (is_host and it is :robot(_)))
    and old_players.all(it => now.players.has(it) or it == user or is_host)
}

// `removed` loses nobody, and gains just those whose seats someone else has taken away.
fn records_removals(user_id: Str, was: Game, now: Game) -> Bool {
  was.removed.all(id => now.removed.has(id))
    and now.removed.all(id => was.removed.has(id) or is_unseated(id, user_id, was, now))
    and was.players.all(player => match player {
      :person(id) => now.removed.has(id) or not is_unseated(id, user_id, was, now)
      :robot(_) => true
    })
}

fn is_unseated(id: Str, by_id: Str, was: Game, now: Game) -> Bool {
  id != by_id and was.players.has(:person(id)) and not now.players.has(:person(id))
}

// A contest may be added, but once it's there it has to stay, and each edit has to be allowed.
fn is_fair(
  old_row: Private<Contest>?,
  new_row: Private<Contest>?,
  allows: fn(Contest, Contest) -> Bool,
) -> Bool {
  was = old_row else return true
  now = new_row else return false
  allows(opened(was), opened(now))
}

fn opened(row: Private<Contest>) -> read Contest {
  row.read(private_rows.read_as(row.owner)) else panic("its owner can read it")
}
