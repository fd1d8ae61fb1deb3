// Starting a pool, naming it and its teams, and deleting it.
import calls { Edit }
import unicode
import server/backend { Now, Tx, User }
import ../share/games { first_open }
import ../share/naming { PoolName, TeamName, find_team, max_teams }
import ../share/stages { Stage, renaming_refusal }
import ./access
import ./state { Player, Pool, State }

// Only the commissioner is given the `invitation`.
pub data About {
  name: PoolName,
  teams: List<Text>,
  is_commissioner: Bool,
  stage: Stage,
  next_lock: Moment?,  // The next kickoff or deadline at which anything locks.
  invitation: Text?,
}

export query about(user: User, db: State, now: Now, pool_id: Text) -> About {
  member = access.member(db, user, pool_id)
  About {
    name: member.pool.name,
    teams: member.pool.teams,
    is_commissioner: member.is_commissioner(),
    stage: db.stage(pool_id, now),
    next_lock: first_open(db.weeks_of(pool_id), now)?.next_lock(now),
    invitation: member.invitation(),
  }
}

// Returns the new pool's id.
export mutation start(
  user: User,
  edit db: State,
  edit tx: Tx,
  name: PoolName,
  teams: List<TeamName>,
) -> Text {
  if teams.size < 2 { fail calls.invalid("Enter at least two teams.") }
  pool = Pool {
    name,
    commissioner_id: user.id,
    invitation: tx.new_id(),
    teams: with_teams([], teams),
  }

  pool_id = tx.new_id()
  db.pools.insert(pool_id, pool)
  db.players.insert((pool_id, user.id), Player { joined_at: tx.now })
  pool_id
}

export mutation rename(
  user: User,
  edit db: State,
  pool_id: Text,
  name: Edit<PoolName>,
) -> PoolName {
  var pool = access.commissioner(db, user, pool_id).pool
  pool.name = name.over(pool.name)
  db.pools.put(pool_id, pool)
  pool.name
}

export mutation add_team(user: User, edit db: State, pool_id: Text, name: TeamName) {
  var pool = access.commissioner(db, user, pool_id).pool
  pool.teams = with_teams(pool.teams, [name])
  db.pools.put(pool_id, pool)
}

// Going by the old name means that a screen which is out of date can't undo a newer change.
export mutation rename_team(
  user: User,
  edit db: State,
  now: Now,
  pool_id: Text,
  old_name: Text,
  new_name: TeamName,
) {
  var pool = access.commissioner(db, user, pool_id).pool
  if renaming_refusal(db.stage(pool_id, now)) is some(reason) { fail calls.invalid(reason) }
  team =
    find_team(pool.teams, old_name) else fail calls.invalid("That team has already been renamed.")
  if find_team(pool.teams, new_name) is some(other) and other != team {
    fail name_is_taken(pool.teams[other])
  }

  pool.teams[team] = unicode.trim(new_name)
  db.pools.put(pool_id, pool)
}

export mutation delete(user: User, edit db: State, pool_id: Text) {
  _ = access.commissioner(db, user, pool_id)
  db.pools.remove(pool_id)
  _ = db.players.remove_range(:under(pool_id))
  _ = db.weeks.remove_range(:under(pool_id))
  _ = db.picks.remove_range(:under(pool_id))
}

// Every other change waits for this, so it works out each name's key just once.
fn with_teams(take teams: List<Text>, names: [TeamName]) -> List<Text> {
  if teams.size + names.size > max_teams {
    fail calls.invalid("A pool can have up to {max_teams} teams.")
  }

  var places = Map<Text, Int>()
  for place, team in teams { places[unicode.name_key(team)] = place }
  for name in names {
    key = unicode.name_key(name)
    if places.get(key) is some(other) { fail name_is_taken(teams[other]) }
    places[key] = teams.size
    teams.push(unicode.trim(name))
  }

  teams
}

fn name_is_taken(name: Str) -> calls.CallError {
  calls.invalid("There's already a team called {name}.")
}
