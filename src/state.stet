// What the server saves. Rows are held in memory, and each change is synced to a log on disk before
// the reply is sent.
part state_rules

import server/members
import server/private_rows { Private }
import server/saved_state { Tx }
import server/store
import ./contest { Contest }
import ./game { Game, GameIndexes, Player }
import ./roles { Role }

// A form shows the message that follows each `where`.
pub type UserName = Text
  where not it.is_blank() and it.char_count() <= 100, "Enter a name of up to 100 characters."

pub type State {
  // By user id. Show these to others, and not email addresses.
  pub names: store.Table<Text, UserName> = store.Table(),
  pub games: store.Table<Text, Game, store.InMemory, GameIndexes> = store.Table(),  // by code

  // A game has a row here once it has started. Its code is both the key and the owner.
  pub contests: store.Table<Text, Private<Contest>> = store.Table(),

  // By the finished game's code.
  pub rematches: store.Table<Text, Rematches, store.InMemory, RematchIndexes> = store.Table(),
}

pub State is store.Tables

// The oldest is first. Some may have been called off since.
pub data Rematches { codes: List<Text> }

pub Rematches is store.Row {
  version = 2
  fn upgrade(take only_code: Text) -> Rematches { Rematches { codes: [only_code] } }
}

// `rematch` leads from a rematch's code back to the one game that it's a rematch of.
pub data RematchIndexes { rematch: store.Index<Text> }

pub RematchIndexes is store.Indexes<Text, Rematches> {
  fn add_keys(edit self, _code: Text, opened: Rematches) {
    claim every next: Text {
      @rematch.has(next) == ((old @rematch).has(next) or opened.codes.has(next))
    }

    for next in opened.codes { @rematch.add_unique(next) }
  }
}

// Games are kept for good, so without a limit one account could fill the server.
pub const max_games_a_day = 200

pub fn State.hosted_in_last_day(self, user_id: Str, now: Moment) -> Int {
  @games.all_by(it => it.hosted).after((user_id, now - 24h)).through((user_id, now)).count()
}

// How a claim looks inside a game. Code can't call this.
pub spec fn State.contest(self, code: Str) -> Contest? {
  (try @contests.row(code)).read(private_rows.read_as(code))
}

pub spec fn State.is_in_seat(self, user_id: Str, code: Str, seat: Int) -> Bool {
  @games.row(code)?.players.get(seat) is some(:person(id)) and id == user_id
}

pub spec fn State.is_rematch(self, code: Str, of: Str) -> Bool {
  @rematches.row(of) is some(opened) and opened.codes.has(code)
}

pub const database = saved_state.Database<State>.new()

// Users sign in with an email address that they've shown is theirs. Their session is in a cookie.
pub const store_options: saved_state.Options = saved_state.Options {
  members: members.Options {
    token_transport: :cookie,
    names: :confirmed_emails,
    // So that an admin who leaves can be removed by another.
    top_role: Role.admin.rank(),
  },
}

pub State is saved_state.Stored {
  keeps_members = true
  keeps_jobs = true
  staff_role = Role.staff.rank()  // The lowest rank for an export that takes `Staff`.

  // This runs after every change, whichever mutation, job or sign-up made it. If a rule is broken,
  // nothing is saved. state.tests breaks each one on purpose.
  fn rules(before: State, after: State, edit tx: Tx) {
    // A new table won't compile until it's listed here. Give it its rules in state_rules.stet.
    State { names: _, games: _, contests: _, rematches: _ } = after

    check_names(before, after, edit tx)
    check_games(before, after, edit tx)
    check_contests(before, after, edit tx)
    check_rematches(before, after, edit tx)

    // Those functions' `proved require` lines only pass on to each mutation, which has to prove
    // them, if this one has such a line too (stet doc SPEC.18.2).
    proved require true
  }
}
