// The first screen, which lists a person's pools.
import icons { Icon }
import ../../src/board { Summary }
import ./deadlines { Deadline, RefreshAt }
import ./layout { HomeLayout }
import ./outcomes

view HomeScreen() at "/" in HomeLayout {
  live summaries = await Server.board.my_pools()

  <title>"Your pools"</title>
  <header>
    <h1>"Your pools"</h1>
    <a class="button primary" href="/new"><Icon name={icons.plus}/>"Start a pool"</a>
  </header>
  if @summaries.is_empty() {
    <p class="empty">
      "You aren't in a pool yet. Start one, or open the invitation that a friend has sent you."
    </p>
  }
  <ul class="tiles">
    for pool in @summaries { <li><PoolCard pool={pool}/></li> }
  </ul>
}

view PoolCard(pool: Summary) {
  <a class="turf stack pool-card" href="/pools/{pool.id}" aria-label={pool.name}>
    <h2>{pool.name}</h2>
    <p>"{pool.alive_count} of {pool.player_count} still standing"</p>
    match pool.status {
      :won => <span class="badge gold">"You won"</span>
      :out(number) => <span class="badge">"Out in week {number}"</span>
      :locked(number) => <span class="badge">"Week {number} pick is locked"</span>
      :picked(number) => <span class="badge">"Week {number} pick is in"</span>
      :to_pick(number) => <span class="badge gold">"Week {number} needs your pick"</span>
      :no_games(number) => <span class="badge">"Week {number} has no games on"</span>
      :no_games_left(number) => <span class="badge">"Week {number} has no games left to pick"</span>
      :no_team_left(number) => <span class="badge">{outcomes.describe_no_team_left(number)}</span>
      :no_open_week => <span class="badge">"You're in"</span>
    }
    if pool.deadline is some(deadline) and pool.status is not :no_team_left(_) {
      <small>
        if pool.status is :locked(_) { "Secret until " } else { "Locks " } <Deadline at={deadline}/>
      </small>
    }
  </a>
  <RefreshAt deadline={pool.deadline}/>
}
