// The commissioner's forms for deadlines and games.
import editing { Draft }
import locale
import widgets/dialog { Dialog }
import ../../share/games { Matchup, Week }
import ../../share/naming { TeamId }
import ../../src/schedule
import ./layout { Field }
import ./pasted_games

pub view NewWeekDialog(pool_id: Str, previous: Week?, on.add: Int, on.close) {
  live number = (previous?.number else 0) + 1

  <Dialog aria-label="Add a week" on.close={on.close()}>
    // allow(unchecked-edit): this adds a week, and only suggests its deadline.
    <form
      on.submit={
        added = @number
        await Server.schedule.add_week(pool_id, added, form)
        await on.add(added)
      }
    >
      <h2>"Add week {@number}"</h2>
      <Field
        label="Picks lock at"
        name="deadline"
        type="datetime-local"
        value={a_week_after(previous)}
        required
      />
      <p class="muted">
        "Choose a time before the week's first game, in your own time zone. "
        "Players need an hour's notice, so it has to be at least an hour away."
      </p>
      <footer>
        <button type="button" on.click={on.close()}>"Cancel"</button>
        <button class="primary">"Add the week"</button>
      </footer>
    </form>
  </Dialog>
}

// This goes by the calendar, so the time of day stays the same when the clocks change.
fn a_week_after(previous: Week?) -> Moment? {
  from = try previous?.deadline
  later = from + 168h
  later + ((try locale.utc_offset(from)) - (try locale.utc_offset(later)))
}

pub view DeadlineDialog(pool_id: Str, week: Week, on.close) {
  var draft = Draft.of(week.deadline)

  <Dialog aria-label="Move the deadline" on.close={on.close()}>
    <form
      edits={edit @draft}
      key={week.number}
      on.submit={
        await Server.schedule.move_deadline(pool_id, week.number, form)
        await on.close()
      }
    >
      <h2>"Move week {week.number}'s deadline"</h2>
      <Field label="Picks lock at" type="datetime-local" value={edit @draft} required/>
      <p class="muted">
        "A deadline can be moved until five minutes before it. "
        "Players need an hour's notice, so an earlier one has to be at least an hour away."
      </p>
      <footer>
        <button type="button" on.click={on.close()}>"Cancel"</button>
        <button class="primary">"Save"</button>
      </footer>
    </form>
  </Dialog>
}

pub view NewGameForms(pool_id: Str, teams: [Text], week: Week) {
  live free_teams =
    List.filled_by(teams.size, i => TeamId(i)).filter(team => week.game_of(team) is none)

  fn add_one(away: TeamId, home: TeamId) {
    await Server.schedule.add_games(pool_id, week.number, [Matchup { away, home }])
  }

  fn add_pasted(lines: Text) {
    await Server.schedule.add_games(pool_id, week.number, pasted_games.parse(teams, lines))
  }

  if @free_teams.size >= 2 {
    <div class="columns">
      <form
        class="card"
        on.submit={
          await add_one(form)
          form.reset()
        }
      >
        <h3>"Add a game"</h3>
        <TeamSelect label="Away team" name="away" teams={teams} choices={@free_teams}/>
        <TeamSelect label="Home team" name="home" teams={teams} choices={@free_teams}/>
        <footer><button>"Add the game"</button></footer>
      </form>
      <form
        class="card"
        on.submit={
          await add_pasted(form)
          form.reset()
        }
      >
        <h3>"Or paste the whole week"</h3>
        <label>
          "One game to a line"
          <textarea
            name="lines"
            class="game-list"
            required
            placeholder="{teams[@free_teams[0]]} at {teams[@free_teams[1]]}"
          ></textarea>
        </label>
        <footer><button>"Add these games"</button></footer>
      </form>
    </div>
  }
}

view TeamSelect(label: Str, teams: [Text], choices: [TeamId], ...select) {
  <label>
    {label}
    <select required ...>
      <option value="">"Choose a team"</option>
      for team in choices { <option value={team}>{teams[team]}</option> }
    </select>
  </label>
}
