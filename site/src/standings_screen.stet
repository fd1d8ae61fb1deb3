// A pool's first screen: who is still in, and how they got there.
import locale
import ../../share/seasons { Season }
import ../../share/survival { Entry, Round }
import ../../src/board
import ../../src/pools
import ./outcomes { OutcomeIcon }
import ./pool_layout { PoolLayout }
import ./scoreboard { Scoreboard }
import ./standings_grid { StandingsGrid }
import ./team_styles { TeamName }

view StandingsScreen(pool_id: Text) at "/pools/{pool_id}" in PoolLayout {
  live pool = await Server.pools.about(pool_id)
  live season = await Server.board.season(pool_id)

  <title>{@season.pool_name}</title>
  <Scoreboard season={@season}/>
  if @pool.is_commissioner and @pool.stage is not :past_first_deadline {
    <div class="card row">
      <p class="grow">
        <b>"You're the commissioner."</b>" Everyone has to join before the first deadline."
      </p>
      <a class="button" href="/pools/{pool_id}/games">"Enter the games"</a>
      <a class="button" href="/pools/{pool_id}/about">"Invite friends"</a>
    </div>
  }
  for i, round in @season.rounds key i {
    if round.verdict is :all_lost {
      <p class="alert warning">"Everyone lost in week {i + 1}, so they all stayed in."</p>
    }
    if round.verdict is :waiting {
      <p class="alert">{describe_wait(@season.rounds, i + 1)}</p>
    }
  }
  <StandingsGrid season={@season}/>
  if @season.rounds.last() is some(round) {
    <section>
      <h2>"Who backed whom in week {@season.rounds.size}"</h2>
      <Backers season={@season} round={round}/>
    </section>
  }
}

fn describe_wait(rounds: [Round], number: Int) -> Text {
  entries = rounds[number - 1].entries
  var text = "Week {number} is waiting for results."
  if entries.any(it => it.outcome.is_loss()) and not entries.any(it => it.outcome.is_safe()) {
    text += " Nobody goes out until someone is through."
  }

  if number < rounds.size { text += " Later weeks won't count until it's settled." }
  text
}

// The entries for each team, with the most popular first.
fn camps_in(round: Round) -> List<List<Entry>> {
  camps = round.entries.group_by(entry => entry.team).values()
  camps.sorted_by(camp => (camp[0].team is none, -camp.size))
}

view Backers(season: Season, round: Round) {
  <ul class="backers">
    for camp in camps_in(round) key camp[0].player {
      Entry { team, outcome, .. } = camp[0]
      <li class="outcome-{outcome.name}">
        if team is some(picked) {
          <TeamName teams={season.teams} team={picked}/>
        } else {
          <span class="muted">{outcomes.describe_no_pick(season, season.rounds.size)}</span>
        }
        <div class="bar" style.width="{100 * camp.size / round.entries.size}%">
          <b>{camp.size}</b><OutcomeIcon outcome={outcome}/>
        </div>
        <small class="muted">
          {locale.list(camp.map(entry => season.players[entry.player].name))}
        </small>
      </li>
    }
  </ul>
}
