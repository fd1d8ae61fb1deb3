// The first screen, which lists a person's pools.
import icons { Icon }
import ../../share/prospects { Prospect }
import ../../src/board { Summary }
import ./deadlines { Deadline, RefreshAt }
import ./layout { HomeLayout }
import ./outcomes

view HomeScreen() at "/" in HomeLayout {
  live summaries = await Server.board.my_pools()

  <title>"Your pools"</title>
  <header>
    <h1>"Your pools"</h1>
    <a class="button primary" href="/new"><Icon name={icons.plus}/>"Start a pool"</a>
  </header>
  if @summaries.is_empty() {
    <p class="empty">
      "You aren't in a pool yet. Start one, or open the invitation that a friend has sent you."
    </p>
  }
  <ul class="tiles">
    for pool in @summaries { <li><PoolCard pool={pool}/></li> }
  </ul>
}

view PoolCard(pool: Summary) {
  <a class="turf stack pool-card" href="/pools/{pool.id}" aria-label={pool.name}>
    <h2>{pool.name}</h2>
    <p>"{pool.alive_count} of {pool.player_count} still standing"</p>
    match pool.status {
      :out(last_week) => <span class="badge">"Out in week {last_week}"</span>
      :won => <span class="badge gold">"You won"</span>
      :no_open_week => <span class="badge">"You're in"</span>
      :playing(number, deadline, prospect) => <NextWeek
        number={number}
        deadline={deadline}
        prospect={prospect}
      />
    }
  </a>
}

view NextWeek(number: Int, deadline: Moment, prospect: Prospect) {
  match prospect {
    :to_pick(last_chance) => {
      <span class="badge gold">"Week {number} needs your pick"</span>
      <Countdown label="Locks" to={last_chance}/>
    }
    // A pick whose game is off still gets me through, so having no other team isn't news here.
    :picked(pick) | :no_team_left(some(pick)) => {
      <span class="badge">"Week {number} pick is in"</span>
      <Countdown label="Locks" to={pick.locks_at}/>
    }
    :locked(_) => {
      <span class="badge">"Week {number} pick is locked"</span>
      <Countdown label="Secret until" to={deadline}/>
    }
    :no_games(pick, why) => {
      <span class="badge">{outcomes.describe_no_games(number, why)}</span>
      <Countdown label="Locks" to={pick?.locks_at else deadline}/>
    }
    :no_team_left(none) => {
      <span class="badge">{outcomes.describe_no_team_left(number)}</span>
      <RefreshAt deadline={deadline}/>
    }
  }
}

// A time at which the card will have something else to say.
view Countdown(label: Str, to: Moment) {
  <small>"{label} " <Deadline at={to}/></small>
  <RefreshAt deadline={to}/>
}
