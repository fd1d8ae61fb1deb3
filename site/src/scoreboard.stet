// The top of the standings: how many are left, and what the viewer should do next.
import icons { Icon }
import ../../share/games { Week }
import ../../share/naming { TeamId }
import ../../share/seasons { Season }
import ./deadlines { Deadline }
import ./outcomes

pub view Scoreboard(season: Season) {
  live alive_count = season.still_in().size

  <div class="turf scoreboard">
    <div class="stack">
      <p class="eyebrow">{season.pool_name}</p>
      match season.winner() {
        some(winner) => <h1>"{season.players[winner].name} is the last fan standing"</h1>
        none => <h1>"{@alive_count} of {season.players.size} still standing"</h1>
      }
      <div class="crowd" aria-hidden="true">
        for i in 0..season.players.size {
          <span class.standing={i < @alive_count}><Icon name={icons.person_standing}/></span>
        }
      </div>
    </div>
    <div class="stack my-status"><MyStatus season={season}/></div>
  </div>
}

view MyStatus(season: Season) {
  if season.out_in(season.me) is some(last_week) {
    <h2>"You went out in week {last_week}"</h2>
    <p>"There's always next season."</p>
  } else if season.winner() is not none {
    <h2><Icon name={icons.trophy}/>" You won!"</h2>
    <p>"You outlasted them all in {season.rounds.size.with_noun("week", "weeks")}."</p>
  } else if season.next_week is some(number) {
    if season.my_pick(number) is some(team) and season.is_locked(number, team) {
      <LockedPick name={season.teams[team]} team={team} week={season.week(number)}/>
    } else if season.my_pick(number) is none and season.have_i_run_out(number) {
      <h2>{outcomes.describe_no_team_left(number)}</h2>
      <p>{outcomes.describe_running_out(season.week(number))}</p>
    } else {
      <NextPick season={season} week={season.week(number)}/>
    }
  } else {
    <h2>"You're in"</h2>
    match season.rounds.last()?.verdict {
      none => <p>"Picking starts once there are games."</p>
      some(:waiting | :held_up) => <p>"There are results still to come."</p>
      some(:settled | :all_lost) => <p>
        "Those who are left share the lead, unless more weeks are added."
      </p>
    }
  }
}

view LockedPick(name: Str, team: TeamId, week: Week) {
  <h2>"You have {name} in week {week.number}"</h2>
  <p>
    <b>"Your pick is locked."</b>" {outcomes.describe_locked_pick(name, week.outcome_for(team))}"
  </p>
  <p>"It stays secret, and nobody goes out, until " <Deadline at={week.deadline}/> "."</p>
}

view NextPick(season: Season, week: Week) {
  live pick = season.my_pick(week.number)
  live has_no_games = season.has_no_games(week.number)

  match @pick {
    some(team) => <h2>"You have {season.teams[team]} in week {week.number}"</h2>
    none if @has_no_games => <h2>{outcomes.describe_no_games(week)}</h2>
    none => <h2>"Week {week.number} needs your pick"</h2>
  }
  if week.outcome_for(@pick) is :called_off { <p><b>"Their game is off."</b></p> }
  if @has_no_games {
    <p>
      if @pick is none {
        "If that's still so at the deadline, you're through."
      } else {
        "{outcomes.describe_no_games(week)}."
      }
    </p>
  }
  <p>"Locks " <Deadline at={season.my_lock(week.number)}/></p>
  if season.have_i_run_out(week.number) {
    <p>"{outcomes.describe_no_team_left(week.number)}."</p>
  } else if not @has_no_games {
    <a class="button" class.gold={@pick is none} href="/pools/{season.pool_id}/picks">
      if @pick is none { "Make your pick" } else { "Change your pick" }
    </a>
  }
}
