// Starting a pool, and listing a person's own.
import calls
import unicode
import server/backend { Tx, User }
import ../share/naming { PoolName, TeamName, find_team, max_teams }
import ./state { Pool, State }

export query mine(user: User, db: State) -> List<Text> {
  db.pools.all()
    .values()
    .filter(pool => pool.commissioner_id == user.id)
    .map(pool => Text(pool.name))
}

// Returns the new pool's id.
export mutation start(
  user: User,
  edit db: State,
  edit tx: Tx,
  name: PoolName,
  teams: List<TeamName>,
) -> Text {
  if teams.size < 2 {
    fail calls.invalid("Enter at least two teams.", field: "teams")
  }

  var pool = Pool { name, commissioner_id: user.id, invitation: tx.new_id(), teams: [] }
  for team in teams { add_team(edit pool.teams, team) }
  pool_id = tx.new_id()
  db.pools.insert(pool_id, pool)
  pool_id
}

fn add_team(edit teams: List<Text>, name: Str) {
  if teams.size >= max_teams {
    fail calls.invalid("A pool can have up to {max_teams} teams.")
  }

  if find_team(teams, name) is some(other) {
    fail calls.invalid("There's already a team called {teams[other]}.")
  }

  teams.push(unicode.trim(name))
}
