// The top of the standings: how many are left, and what the viewer should do next.
import icons { Icon }
import ../../share/games { Week }
import ../../share/prospects { MyPick, Prospect, my_status }
import ../../share/seasons { Season }
import ./deadlines { Deadline, SecretUntil }
import ./outcomes

pub view Scoreboard(season: Season) {
  live alive_count = season.still_in().size

  <div class="turf scoreboard">
    <div class="stack">
      <p class="eyebrow">{season.pool_name}</p>
      match season.winner() {
        some(winner) => <h1>"{season.players[winner].name} is the last fan standing"</h1>
        none => <h1>"{@alive_count} of {season.players.size} still standing"</h1>
      }
      <div class="crowd" aria-hidden="true">
        for i in 0..season.players.size {
          <span class.standing={i < @alive_count}><Icon name={icons.person_standing}/></span>
        }
      </div>
    </div>
    <div class="stack my-status"><MyStatus season={season}/></div>
  </div>
}

view MyStatus(season: Season) {
  match my_status(season) {
    :out(last_week) => {
      <h2>"You went out in week {last_week}"</h2>
      <p>"There's always next season."</p>
    }
    :won => {
      <h2><Icon name={icons.trophy}/>" You won!"</h2>
      <p>"You outlasted them all in {season.rounds.size.with_noun("week", "weeks")}."</p>
    }
    :no_open_week => {
      <h2>"You're in"</h2>
      match season.rounds.last()?.verdict {
        none => <p>"Picking starts once there are games."</p>
        some(:waiting | :held_up) => <p>"There are results still to come."</p>
        some(:settled | :all_lost) => <p>
          "Those who are left share the lead, unless more weeks are added."
        </p>
      }
    }
    :playing(number, _, prospect) => <NextPick
      season={season}
      week={season.week(number)}
      prospect={prospect}
    />
  }
}

view NextPick(season: Season, week: Week, prospect: Prospect) {
  match prospect {
    :to_pick(last_chance) => {
      <h2>"Week {week.number} needs your pick"</h2>
      <Locks at={last_chance}/>
      <a class="button gold" href="/pools/{season.pool_id}/picks">"Make your pick"</a>
    }
    :picked(pick) => {
      <OpenPick teams={season.teams} week={week} pick={pick}/>
      <Locks at={pick.locks_at}/>
      <a class="button" href="/pools/{season.pool_id}/picks">"Change your pick"</a>
    }
    :locked(pick) => {
      name = season.teams[pick.team]
      <YouHave name={name} number={week.number}/>
      <p>
        <b>"Your pick is locked."</b>
        " {outcomes.describe_locked_pick(name, week.outcome_for(pick.team))}"
      </p>
      <SecretUntil deadline={week.deadline}/>
    }
    :no_games(none, why) => {
      <h2>{outcomes.describe_no_games(week.number, why)}</h2>
      <p>"If that's still so at the deadline, you're through."</p>
      <Locks at={week.deadline}/>
    }
    :no_games(some(pick), why) => {
      <OpenPick teams={season.teams} week={week} pick={pick}/>
      <p>"{outcomes.describe_no_games(week.number, why)}."</p>
      <Locks at={pick.locks_at}/>
    }
    :no_team_left(none) => {
      <h2>{outcomes.describe_no_team_left(week.number)}</h2>
      <p>{outcomes.describe_running_out(week)}</p>
    }
    :no_team_left(some(pick)) => {
      <OpenPick teams={season.teams} week={week} pick={pick}/>
      <Locks at={pick.locks_at}/>
      <p>"{outcomes.describe_no_team_left(week.number)}."</p>
    }
  }
}

// A pick that hasn't locked.
view OpenPick(teams: [Text], week: Week, pick: MyPick) {
  <YouHave name={teams[pick.team]} number={week.number}/>
  if week.outcome_for(pick.team) is :called_off { <p><b>"Their game is off."</b></p> }
}

view YouHave(name: Str, number: Int) { <h2>"You have {name} in week {number}"</h2> }

view Locks(at: Moment) { <p>"Locks " <Deadline at={at}/></p> }
