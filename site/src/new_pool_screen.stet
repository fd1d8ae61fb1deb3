// Starting a pool.
import calls
import router
import widgets/combobox { MultiSelect, Option }
import ../../share/naming { PoolName, TeamName }
import ../../src/pools
import ./layout { Field, HomeLayout }
import ./team_styles { football_teams }

fn football_options() -> List<Option> {
  football_teams.map(((name, _)) => Option { value: name, label: name })
}

view NewPoolScreen() at "/new" in HomeLayout {
  var teams = football_options()

  fn start(name: PoolName) {
    names = @teams.map(
      team => TeamName.of(team.value)
        else fail calls.invalid("Shorten “{team.value}” to 30 characters.")
    )
    pool_id = await Server.pools.start(name, names)
    router.push("/pools/{pool_id}")
  }

  <title>"Start a pool"</title>
  <hgroup>
    <h1>"Start a pool"</h1>
    <p>"You'll be its commissioner, who enters the games and results. You play too."</p>
  </hgroup>

  // allow(unchecked-edit): this adds a pool, so it replaces nothing.
  <form class="card" on.submit={await start(form)}>
    <Field label="Pool name" name="name" placeholder="Sunday Club" required autofocus/>
    <div class="stack">
      <div class="row">
        <label for="teams">"Teams"</label>
        <button type="button" class="ghost small end" on.click={@teams = football_options()}>
          "Use pro football's"
        </button>
        <button type="button" class="ghost small" on.click={@teams = []}>"Clear"</button>
      </div>
      <MultiSelect
        id="teams"
        allows_custom={true}
        options={[]}
        chosen={@teams}
        on.change={@teams = value}
      />
      <small class="muted">
        "{@teams.size.with_noun("team", "teams")}. Any sport will do: type or paste names with commas between them."
      </small>
    </div>
    <footer><button class="primary">"Start the pool"</button></footer>
  </form>
}
