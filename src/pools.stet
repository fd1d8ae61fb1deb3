// Starting a pool, naming it and its teams, and deleting it.
import calls { Edit }
import unicode
import server/backend { Now, Tx, User }
import ../share/games { first_open }
import ../share/naming { PoolName, TeamId, TeamName, find_team, max_teams }
import ./access
import ./state { Player, Pool, State }

// Only the commissioner is given the `invitation`.
pub data About {
  name: PoolName,
  teams: List<Text>,
  is_commissioner: Bool,
  has_started: Bool,
  next_deadline: Moment?,
  invitation: Text?,
}

export query about(user: User, db: State, now: Now, pool_id: Text) -> About {
  member = access.member(db, user, pool_id)
  About {
    name: member.pool.name,
    teams: member.pool.teams,
    is_commissioner: member.is_commissioner(),
    has_started: db.has_started(pool_id, now),
    next_deadline: first_open(db.weeks_of(pool_id), now)?.deadline,
    invitation: member.invitation(),
  }
}

// Returns the new pool's id.
export mutation start(
  user: User,
  edit db: State,
  edit tx: Tx,
  name: PoolName,
  teams: List<TeamName>,
) -> Text {
  if teams.size < 2 { fail calls.invalid("Enter at least two teams.") }
  pool = Pool { name, commissioner_id: user.id, invitation: tx.new_id(), teams: team_list(teams) }
  pool_id = tx.new_id()
  db.pools.insert(pool_id, pool)
  db.players.insert((pool_id, user.id), Player { joined_at: tx.now })
  pool_id
}

export mutation rename(
  user: User,
  edit db: State,
  pool_id: Text,
  name: Edit<PoolName>,
) -> PoolName {
  var pool = access.commissioner(db, user, pool_id).pool
  pool.name = name.over(pool.name)
  db.pools.put(pool_id, pool)
  pool.name
}

export mutation add_team(user: User, edit db: State, pool_id: Text, name: TeamName) {
  var pool = access.commissioner(db, user, pool_id).pool
  push_team(edit pool.teams, name)
  db.pools.put(pool_id, pool)
}

// Going by the old name means that a screen which is out of date can't undo a newer change.
export mutation rename_team(
  user: User,
  edit db: State,
  now: Now,
  pool_id: Text,
  old_name: Text,
  new_name: TeamName,
) {
  var pool = access.commissioner(db, user, pool_id).pool
  if db.has_started(pool_id, now) {
    fail calls.invalid("The first deadline has passed, so the teams' names are fixed.")
  }

  team =
    find_team(pool.teams, old_name) else fail calls.invalid("That team has already been renamed.")
  check_name_is_free(pool.teams, new_name, except: team)
  pool.teams[team] = unicode.trim(new_name)
  db.pools.put(pool_id, pool)
}

export mutation delete(user: User, edit db: State, pool_id: Text) {
  _ = access.commissioner(db, user, pool_id)
  db.pools.remove(pool_id)
  _ = db.players.remove_range(:under(pool_id))
  _ = db.weeks.remove_range(:under(pool_id))
  _ = db.picks.remove_range(:under(pool_id))
}

fn team_list(names: [TeamName]) -> List<Text> {
  var teams = List<Text>()
  for name in names { push_team(edit teams, name) }
  teams
}

fn push_team(edit teams: List<Text>, name: Str) {
  if teams.size >= max_teams {
    fail calls.invalid("A pool can have up to {max_teams} teams.")
  }

  check_name_is_free(teams, name)
  teams.push(unicode.trim(name))
}

fn check_name_is_free(teams: [Text], name: Str, except: TeamId? = none) {
  if find_team(teams, name) is some(other) and other != except {
    fail calls.invalid("There's already a team called {teams[other]}.")
  }
}
