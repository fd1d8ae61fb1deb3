// The commissioner's forms for deadlines, games and kickoffs.
import calls { Edit }
import editing { Draft }
import locale
import widgets/dialog { Dialog }
import ../../share/games { Game, Matchup, Week, WeekNumber }
import ../../share/naming { TeamId }
import ../../src/schedule
import ./layout { Field }
import ./pasted_games { Mention }

pub view NewWeekDialog(pool_id: Str, previous: Week?, on.add: Int, on.close) {
  live number = (previous?.number else 0) + 1

  <Dialog aria-label="Add a week" on.close={on.close()}>
    // allow(unchecked-edit): this adds a week, and only suggests its deadline.
    <form
      on.submit={
        added = @number
        await Server.schedule.add_week(pool_id, added, form)
        await on.add(added)
      }
    >
      <h2>"Add week {@number}"</h2>
      <Field
        label="Picks lock at"
        name="deadline"
        type="datetime-local"
        value={a_week_after(previous)}
        required
      />
      <p class="muted">
        "Choose a time in your own time zone. "
        "Players need an hour's notice, so it has to be at least an hour away."
      </p>
      <AboutEarlyGames/>
      <footer>
        <button type="button" on.click={on.close()}>"Cancel"</button>
        <button class="primary">"Add the week"</button>
      </footer>
    </form>
  </Dialog>
}

// This goes by the calendar, so the time of day stays the same when the clocks change.
fn a_week_after(previous: Week?) -> Moment? {
  from = try previous?.deadline
  later = from + 168h
  later + ((try locale.utc_offset(from)) - (try locale.utc_offset(later)))
}

pub view DeadlineDialog(pool_id: Str, week: Week, on.close) {
  var draft = Draft.of(week.deadline)

  <Dialog aria-label="Move the deadline" on.close={on.close()}>
    <form
      edits={edit @draft}
      key={week.number}
      on.submit={
        await Server.schedule.move_deadline(pool_id, week.number, form)
        await on.close()
      }
    >
      <h2>"Move week {week.number}'s deadline"</h2>
      <Field label="Picks lock at" type="datetime-local" value={edit @draft} required/>
      <p class="muted">
        "A deadline can be moved until five minutes before it, and stays before the next week's kickoffs. "
        "Players need an hour's notice, so an earlier one has to be at least an hour away."
      </p>
      <AboutEarlyGames/>
      <footer>
        <button type="button" on.click={on.close()}>"Cancel"</button>
        <button class="primary">"Save"</button>
      </footer>
    </form>
  </Dialog>
}

view AboutEarlyGames() {
  <p class="muted">
    "Give any earlier game a kickoff, and it locks then, along with its backers' picks. "
    "The rest lock at this deadline, and all picks stay secret until it. "
    "If only earlier games are on, nobody goes out for making no pick."
  </p>
}

pub view KickoffDialog(pool_id: Str, number: WeekNumber, game: Game, title: Str, on.close) {
  var draft = Draft.of(game.kickoff)

  fn clear() {
    cleared: Edit<Moment?> = Edit.of(game.kickoff, none)
    _ = await Server.schedule.set_kickoff(pool_id, number, game.away, game.home, cleared)
    await on.close()
  }

  <Dialog aria-label="Set the kickoff" on.close={on.close()}>
    <form
      edits={edit @draft}
      key={game.home}
      on.submit={
        await Server.schedule.set_kickoff(pool_id, number, game.away, game.home, form)
        await on.close()
      }
    >
      <h2>{title}</h2>
      <Field label="Kicks off at" type="datetime-local" value={edit @draft}/>
      <p class="muted">
        "The game locks at this time, in your own time zone, or at the deadline if that's first. "
        "Players need an hour's notice if it's to lock sooner than it does now."
      </p>
      <footer>
        if game.kickoff is not none {
          <button type="button" class="ghost" on.click={await clear()}>"Clear kickoff"</button>
        }
        <button type="button" on.click={on.close()}>"Cancel"</button>
        <button class="primary">"Save"</button>
      </footer>
    </form>
  </Dialog>
}

pub view NewGameForms(pool_id: Str, teams: [Text], week: Week) {
  live free_teams =
    List.filled_by(teams.size, i => TeamId(i)).filter(team => week.game_of(team) is none)
  var ignored: List<Mention> = []

  fn add_one(away: TeamId, home: TeamId, kickoff: Moment?) {
    await Server.schedule.add_games(pool_id, week.number, [Matchup { away, home, kickoff }])
  }

  fn add_pasted(lines: Text) {
    @ignored = []
    pasted = pasted_games.parse(teams, lines)
    await Server.schedule.add_games(pool_id, week.number, pasted.map(game => game.matchup))
    @ignored = pasted.flat_map(game => game.ignored)
  }

  // This is outside the forms, since they go once every team has a game.
  if not @ignored.is_empty() {
    <div class="alert warning ignored" role="status">
      <p>"The games were added, but these words were taken for cities, and ignored:"</p>
      <ul>
        for it in @ignored key it.team { <li>"“{it.city}” before {teams[it.team]}"</li> }
      </ul>
    </div>
  }
  if @free_teams.size >= 2 {
    <div class="columns">
      <form
        class="card"
        on.submit={
          await add_one(form)
          form.reset()
        }
      >
        <h3>"Add a game"</h3>
        <TeamSelect label="Away team" name="away" teams={teams} choices={@free_teams}/>
        <TeamSelect label="Home team" name="home" teams={teams} choices={@free_teams}/>
        <Field label="Kickoff (optional)" name="kickoff" type="datetime-local"/>
        <footer><button>"Add the game"</button></footer>
      </form>
      <form
        class="card"
        on.submit={
          await add_pasted(form)
          form.reset()
        }
      >
        <h3>"Or paste the whole week"</h3>
        <label>
          "One game to a line"
          <textarea
            name="lines"
            class="game-list"
            required
            placeholder="{teams[@free_teams[0]]} at {teams[@free_teams[1]]}"
          ></textarea>
        </label>
        <small class="muted">
          "A line may end with its kickoff, in your own time zone: Bears at Lions, 2027-03-04 20:15"
        </small>
        <footer><button>"Add these games"</button></footer>
      </form>
    </div>
  }
}

view TeamSelect(label: Str, teams: [Text], choices: [TeamId], ...select) {
  <label>
    {label}
    <select required ...>
      <option value="">"Choose a team"</option>
      for team in choices { <option value={team}>{teams[team]}</option> }
    </select>
  </label>
}
