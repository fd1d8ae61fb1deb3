// What the server saves. Rows are held in memory, and each change is synced to a log on disk before
// the reply is sent. rules.stet says which changes are allowed.
import server/members
import server/private_rows { Private }
import server/saved_state
import server/store
import ../share/games { Week, WeekNumber }
import ../share/naming { PoolName, TeamId }
import ./roles { Role }
import ./rules

// A form shows the message that follows each `where`.
pub type UserName = Text
  where not it.is_blank() and it.char_count() <= 100, "Enter a name of up to 100 characters."

// Whoever has the `invitation` may join.
pub data Pool { name: PoolName, commissioner_id: Text, invitation: Text, teams: List<Text> }

pub data PoolIndexes { invitation: store.Index<Text> }

pub PoolIndexes is store.Indexes<Text, Pool> {
  fn add_keys(edit self, _id: Text, pool: Pool) { @invitation.add_unique(pool.invitation) }
}

pub data Player { joined_at: Moment }

pub data PlayerIndexes { user: store.Index<Text> }

pub PlayerIndexes is store.Indexes<(Text, Text), Player> {
  fn add_keys(edit self, key: (Text, Text), _player: Player) { @user.add(key.1) }
}

pub data Pick { team: TeamId }

// Who is still in isn't saved. It's worked out from the picks and the results, so it can't disagree
// with them.
pub type State {
  // By user id. Show these to others, and not email addresses.
  pub names: store.Table<Text, UserName> = store.Table(),

  // By pool id.
  pub pools: store.Table<Text, Pool, store.InMemory, PoolIndexes> = store.Table(),

  // By pool id and user id.
  pub players: store.Table<(Text, Text), Player, store.InMemory, PlayerIndexes> = store.Table(),

  // By pool id and week number.
  pub weeks: store.Table<(Text, Int), Week> = store.Table(),

  // By pool id, user id and week number. Each is owned by its player.
  pub picks: store.Table<(Text, Text, Int), Private<Pick>> = store.Table(),
}

pub State is store.Tables

pub const database = saved_state.Database<State>.new()

// Users sign in with an email address that they've shown is theirs. Their session is in a cookie.
pub const store_options: saved_state.Options = saved_state.Options {
  members: members.Options {
    token_transport: :cookie,
    names: :confirmed_emails,
    // So that an admin who leaves can be removed by another. Any admin can then demote or disable
    // the rest, so say that in your README.
    top_role: Role.admin.rank(),
  },
}

pub State is saved_state.Stored {
  keeps_members = true
  keeps_jobs = true
  staff_role = Role.staff.rank()  // The lowest rank for an export that takes `Staff`.

  fn rules(before: State, after: State, edit tx: saved_state.Tx) {
    // A new table won't compile until it's listed here. Give it rules too.
    State { names: _, pools: _, players: _, weeks: _, picks: _ } = after

    rules.for_names(before, after, edit tx)
    rules.for_pools(before, after, edit tx)
    rules.for_players(before, after, edit tx)
    rules.for_weeks(before, after, edit tx)
    rules.for_picks(before, after, edit tx)
  }

  fn invariants(before: State, after: State, edit checks: saved_state.Checks) {
    rules.for_all_rows(before, after, edit checks)
  }
}

pub fn State.is_commissioner(self, pool_id: Str, user_id: Str) -> Bool {
  @pools.get(pool_id) is some(pool) and pool.commissioner_id == user_id
}

// Whether that week's deadline has passed.
pub fn State.is_locked(self, pool_id: Str, number: Int, now: Moment) -> Bool {
  // The rules and the exports both call this, so only this claim would notice a mistake in it.
  claim result == (@weeks.row((pool_id, number)) is some(saved) and saved.deadline <= now)

  @weeks.get((pool_id, number)) is some(week) and week.is_locked(now)
}

pub fn State.has_started(self, pool_id: Str, now: Moment) -> Bool { @is_locked(pool_id, 1, now) }

// A pool's weeks, in order.
pub fn State.weeks_of(self, pool_id: Str) -> List<Week> { @weeks.all().under(pool_id).values() }
