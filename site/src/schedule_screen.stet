// Where the commissioner enters weeks, games, kickoffs and results.
import calls
import icons { Icon }
import widgets/dialog
import ../../share/games { Game, Result }
import ../../share/listed_weeks { ListedWeek }
import ../../share/naming { TeamId }
import ../../src/pools
import ../../src/schedule
import ./deadlines { Deadline, Kickoff }
import ./pool_layout { Heading, PoolLayout }
import ./schedule_forms { DeadlineDialog, KickoffDialog, NewGameForms, NewWeekDialog }
import ./team_styles { TeamName }
import ./week_tabs { WeekTabs }

view ScheduleScreen(
  pool_id: Text,
  edit week: Int? = none,
) at "/pools/{pool_id}/games" in PoolLayout {
  live pool = await Server.pools.about(pool_id)
  live weeks = await Server.schedule.list(pool_id)
  var is_adding = false

  // This is a var so that entering a week's last result doesn't turn to the next week.
  var first_shown = week_to_work_on(@weeks)
  live number = max(1, min(@week else @first_shown, @weeks.size))

  task choose_again {
    restart on pool_layout.games_presses

    @first_shown = week_to_work_on(@weeks)
  }

  <Heading title="Games and results" pool_name={@pool.name}>
    <button class="primary" on.click={@is_adding = true}>
      <Icon name={icons.plus}/>"Add a week"
    </button>
  </Heading>
  if @weeks.get(@number - 1) is some(listed) {
    <WeekTabs count={@weeks.size} selected={@number} on.select={@week = value}>
      view summary(n) {
        <small>"Week {n}"</small><span>{@weeks.get(n - 1).map(progress) else ""}</span>
      }
      <WeekEditor
        key={@number}
        pool_id={pool_id}
        teams={@pool.teams}
        listed={listed}
        is_last={@number == @weeks.size}
      />
    </WeekTabs>
  } else {
    <p class="empty">"Add the first week and its games, and everyone can start picking."</p>
  }
  if @is_adding {
    <NewWeekDialog
      pool_id={pool_id}
      previous={@weeks.last()?.week}
      on.add={
        @week = value
        @is_adding = false
      }
      on.close={@is_adding = false}
    />
  }
}

// The earliest with a result due, or else the one whose deadline is next, or else the last.
fn week_to_work_on(weeks: [ListedWeek]) -> Int {
  weeks.first_where(it => not it.due_games.is_empty() or not it.is_past_deadline)?.week.number
    else weeks.size
}

fn progress(listed: ListedWeek) -> Text {
  if listed.is_past_deadline {
    due = listed.due_games.size
    return if due == 0 { "Done" } else { "{due.with_noun("result", "results")} due" }
  }

  if listed.week.has_only_early_games() { return "Only early games" }
  if listed.week.is_washed_out() { return "No games on" }
  listed.week.games.size.with_noun("game", "games")
}

view WeekEditor(pool_id: Str, teams: [Text], listed: ListedWeek, is_last: Bool) {
  live week = listed.week
  live decision = calls.deciding_on(@week)
  var is_moving = false

  fn remove() {
    detail = "Its games will go, and so will any picks for it."
    if await dialog.confirm(
      "Remove week {@week.number}?",
      detail,
      accept: "Remove it",
      is_destructive: true,
    ) {
      await Server.schedule.remove_week(pool_id, @decision.seen)
    }
  }

  <div class="row">
    <p class="grow">
      if listed.is_past_deadline { "Picks locked " } else { "Picks lock " }
      <Deadline at={@week.deadline}/>
      if @week.games.any(game => @week.is_early(game)) { ", or at an earlier kickoff" }
    </p>
    if not listed.is_past_deadline {
      <button class="small" on.click={@is_moving = true}>"Move deadline"</button>
      if is_last and listed.kicked_off_teams.is_empty() {
        <button class="ghost small" on.click={await remove()}>"Remove week"</button>
      }
    }
  </div>
  if not listed.is_past_deadline and @week.has_only_early_games() {
    <p class="alert warning">
      "The only games that are on kick off before the deadline. "
      "As things stand, nobody will go out for making no pick in week {@week.number}."
    </p>
  }
  if @week.games.is_empty() {
    <p class="empty">"Week {@week.number} has no games."</p>
  } else if listed.is_past_deadline {
    <p class="muted">
      "Press each winner, or press again to undo. Results are final once the next deadline passes."
    </p>
  } else if @week.games.any(game => listed.is_locked(game) and not listed.stays_off(game)) {
    <p class="muted">
      "A locked game's result can go in now. It puts nobody out before the deadline."
    </p>
  }
  <ul class="list">
    for game in @week.games_by_kickoff() key game.home {
      <GameRow pool_id={pool_id} teams={teams} listed={listed} game={game}/>
    }
  </ul>
  if not listed.is_past_deadline {
    <NewGameForms pool_id={pool_id} teams={teams} week={@week}/>
  }
  if @is_moving {
    <DeadlineDialog pool_id={pool_id} week={@week} on.close={@is_moving = false}/>
  }
}

view GameRow(pool_id: Str, teams: [Text], listed: ListedWeek, game: Game) {
  live is_locked = listed.is_locked(game)
  live stays_off = listed.stays_off(game)
  live decision = calls.deciding_on(game)
  live title = "{teams[game.away]} at {teams[game.home]}"
  var is_timing = false
  live kickoff_action = if game.kickoff is none { "Set kickoff" } else { "Move kickoff" }
  live choices: List<Result> = if @is_locked {
    [:away_won, :home_won, :draw, :called_off]
  } else {
    [:called_off]
  }

  fn toggle(result: Result) {
    await Server.schedule.set_result(
      pool_id,
      listed.week.number,
      @decision.seen,
      if game.result == result { :undecided } else { result },
    )
  }

  fn remove() {
    detail = "For anyone who has picked either team, it will count as called off."
    if await dialog.confirm("Remove {@title}?", detail, accept: "Remove it", is_destructive: true) {
      await Server.schedule.remove_game(pool_id, listed.week.number, @decision.seen)
    }
  }

  <li class="game-row">
    <div class="game-title">
      <p>
        <BackedTeam teams={teams} team={game.away} backed_teams={listed.backed_teams}/>
        <span class="muted">" at "</span>
        <BackedTeam teams={teams} team={game.home} backed_teams={listed.backed_teams}/>
      </p>
      <div class="row">
        <Kickoff at={game.kickoff} is_locked={@is_locked}/>
        if listed.due_games.has(game) { <span class="badge warning">"Result due"</span> }
      </div>
      if @stays_off {
        <small class="muted">"It was off when it locked, so it stays off."</small>
      }
    </div>
    if not @is_locked {
      <button class="small" aria-label="{@kickoff_action} of {@title}" on.click={@is_timing = true}>
        {@kickoff_action}
      </button>
    }
    if listed.final_games.has(game) or @stays_off {
      <span class="badge final-result">"Final: {result_label(teams, game, game.result)}"</span>
    } else {
      <div class="results" class.all-four={@is_locked} role="group" aria-label="Result of {@title}">
        for result in @choices {
          <button
            class="small"
            aria-pressed={game.result == result}
            on.click={await toggle(result)}
          >
            if @is_locked or game.result == result {
              {result_label(teams, game, result)}
            } else {
              "Call it off"
            }
          </button>
        }
      </div>
    }
    if not @is_locked {
      <button class="ghost icon small" aria-label="Remove {@title}" on.click={await remove()}>
        <Icon name={icons.x}/>
      </button>
    }
    if @is_timing {
      <KickoffDialog
        pool_id={pool_id}
        number={listed.week.number}
        game={game}
        title={@title}
        on.close={@is_timing = false}
      />
    }
  </li>
}

view BackedTeam(teams: [Text], team: TeamId, backed_teams: [TeamId]) {
  live count = backed_teams.count(backed => backed == team)

  <span class="backed-team">
    <TeamName teams={teams} team={team}/>
    if @count > 0 {
      " " <span class="badge">{@count.with_noun("backer", "backers")}</span>
    }
  </span>
}

fn result_label(teams: [Text], game: Game, result: Result) -> Text {
  match result {
    :away_won => "{teams[game.away]} won"
    :home_won => "{teams[game.home]} won"
    :draw => "Draw"
    :called_off => "Called off"
    :undecided => "No result"
  }
}
