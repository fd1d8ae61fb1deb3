// Where a player picks for this week, and pencils in later ones.
import icons { Icon }
import ../../share/games { Game, Week, WeekNumber }
import ../../share/naming { TeamId }
import ../../share/prospects { my_prospect }
import ../../share/seasons { Season }
import ../../src/board
import ./deadlines { Deadline, Kickoff, SecretUntil, describe }
import ./outcomes { OutcomeIcon }
import ./pick_button { PickButton }
import ./pool_layout { Heading, PoolLayout }
import ./team_styles { TeamName }
import ./week_tabs { WeekTabs }

view PicksScreen(pool_id: Text, edit week: Int? = none) at "/pools/{pool_id}/picks" in PoolLayout {
  live season = await Server.board.season(pool_id)
  live week_count = @season.weeks.size
  live number = max(1, min(@week else (@season.next_week else @week_count), @week_count))

  <Heading title="My picks" pool_name={@season.pool_name}>
    <a class="button" href="/pools/{pool_id}/picks/planner">
      <Icon name={icons.pencil}/>"Plan the season"
    </a>
  </Heading>
  if @season.picking_refusal() is some(reason) { <p class="alert">{reason}</p> }
  if @week_count == 0 {
    <p class="empty">"The commissioner hasn't added any games yet."</p>
  } else {
    <WeekTabs count={@week_count} selected={@number} on.select={@week = value}>
      view summary(n) {
        if @season.weeks.get(n - 1) is some(shown) { <WeekLabel season={@season} week={shown}/> }
      }
      <WeekPicker key={@number} season={@season} week={@season.week(@number)}/>
    </WeekTabs>
  }
}

view WeekLabel(season: Season, week: Week) {
  <small>
    "Week {week.number}"
    if season.entry(season.me, week.number) is some(entry) {
      <OutcomeIcon outcome={entry.outcome}/>
    } else if week.number == season.next_week and season.is_my_pick_locked(week.number) {
      <span class="outcome-icon" role="img" aria-label="locked"><Icon name={icons.lock}/></span>
    } else if week.number != season.next_week and season.my_pick(week.number) is not none {
      <Icon name={icons.pencil}/>
    }
  </small>
  match season.my_pick(week.number) {
    some(team) => <TeamName teams={season.teams} team={team}/>
    none => <span class="muted">{outcomes.describe_no_pick(season, week.number)}</span>
  }
}

view WeekHeading(season: Season, week: Week) {
  live prospect = my_prospect(season, week.number)

  match @prospect {
    :to_pick(last_chance) => {
      <PickPrompt season={season} week={week} until={last_chance}/>
      if season.my_choices(week.number).any(team => week.lock_for(team) < last_chance) {
        <p>"If you pick a game that kicks off sooner, your pick locks then."</p>
      }
    }
    :picked(pick) => <PickPrompt season={season} week={week} until={pick.locks_at}/>
    :locked(pick) => {
      <h2>"Your week {week.number} pick is locked"</h2>
      <p>{outcomes.describe_locked_pick(season.teams[pick.team], week.outcome_for(pick.team))}</p>
      <SecretUntil deadline={week.deadline}/>
    }
    :no_games(_, why) => {
      <h2>{outcomes.describe_no_games(week.number, why)}</h2>
      <p>
        "If that's still so on " <Deadline at={week.deadline}/>
        ", anyone with no pick is through, and spends no team."
      </p>
    }
    :no_team_left(pick) => {
      <h2>{outcomes.describe_no_team_left(week.number)}</h2>
      if pick is none { <p>{outcomes.describe_running_out(week)}</p> }
    }
  }
  if @prospect is :no_games(some(pick), _) | :no_team_left(some(pick)) {
    <p>"You can take your pick back until " <Deadline at={pick.locks_at}/> "."</p>
  }
}

// For a week whose pick I can make or change.
view PickPrompt(season: Season, week: Week, until: Moment) {
  if week.number == season.next_week {
    <h2>"Who wins in week {week.number}?"</h2>
    if until == week.deadline {
      <p>"Your pick is secret, and yours to change, until " <Deadline at={until}/> "."</p>
    } else {
      <p>"Your pick is yours to change until " <Deadline at={until}/> "."</p>
      <p>"It stays secret until " <Deadline at={week.deadline}/> "."</p>
    }
  } else {
    <h2>"Pencil in week {week.number}"</h2>
    <p>
      if season.weeks.get(week.number - 2) is some(previous) and until <= previous.deadline {
        "Every team that you could pick is down for an earlier week. You can move one until "
      } else {
        "Only you can see it. It stands as your pick unless you change it by "
      }
      <Deadline at={until}/> "."
    </p>
  }
}

view WeekPicker(season: Season, week: Week) {
  live can_change = season.may_pick(week.number) and not season.is_my_pick_locked(week.number)
  live open_pick = if @can_change { season.my_pick(week.number) } else { none }

  <hgroup>
    if season.may_pick(week.number) {
      <WeekHeading season={season} week={week}/>
    } else {
      <h2>"Week {week.number}'s games"</h2>
      <p>"Deadline: " <Deadline at={week.deadline}/></p>
    }
  </hgroup>
  if @open_pick is some(team) and week.outcome_for(team) is :called_off {
    <p class="alert warning">
      "Your team's game is off. Keep them and you survive, but they're spent."
      match season.my_last_chance(week.number) {
        some(at) if at < week.lock_for(team) => " Or pick another team by {describe(at)}."
        some(_) => " Or pick another team."
        none => {}
      }
    </p>
  }
  if week.games.is_empty() and not season.may_pick(week.number) {
    <p class="empty">"Week {week.number} has no games."</p>
  }
  <ul class="tiles">
    for game in week.games_by_kickoff() key game.home {
      <li class="matchup">
        <Kickoff at={game.kickoff} is_locked={season.is_locked(week.number, game.home)}/>
        <Side season={season} number={week.number} game={game} team={game.away}/>
        <small class="muted">"at"</small>
        <Side season={season} number={week.number} game={game} team={game.home}/>
      </li>
    }
    if @open_pick is some(team) and week.game_of(team) is none {
      <li class="matchup removed">
        <PickButton season={season} number={week.number} game={none} team={team}>
          <TeamName teams={season.teams} team={team}/>
          <small>"game removed, press to take this pick back"</small>
        </PickButton>
      </li>
    }
  </ul>
}

view Side(season: Season, number: WeekNumber, game: Game, team: TeamId) {
  <PickButton season={season} number={number} game={game} team={team}>
    <TeamName teams={season.teams} team={team}/>
    <small>{note_on(season, number, game, team)}</small>
  </PickButton>
}

fn note_on(season: Season, number: WeekNumber, game: Game, team: TeamId) -> Text {
  if not season.is_on_offer(number, game) {
    outcome = outcomes.describe(game.outcome_for(team))
    is_locked_in = number == season.next_week
      and season.my_pick(number) == team
      and season.is_locked(number, team)
    return if is_locked_in { "your locked pick, {outcome}" } else { outcome }
  }

  if season.used_in(season.me, team) is some(used) { return "used in week {used}" }
  if season.my_week_for(team) is some(held) {
    return if held == season.next_week and season.is_locked(held, team) {
      "locked in for week {held}"
    } else if held == season.next_week {
      "your week {held} pick"
    } else {
      "penciled for week {held}"
    }
  }

  rival_count = season.rivals().size
  if rival_count == 0 { return "unused" }
  "open to {season.rivals_with(team)} of {rival_count.with_noun("rival", "rivals")}"
}
