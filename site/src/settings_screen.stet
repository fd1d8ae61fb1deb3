// Where the commissioner renames the pool, looks after its teams, or deletes it.
import editing { Draft }
import router
import widgets/dialog
import widgets/toasts
import ../../share/naming { PoolName }
import ../../share/stages { renaming_refusal }
import ../../src/pools
import ./layout { Field }
import ./pool_layout { Heading, PoolLayout }

view SettingsScreen(pool_id: Text) at "/pools/{pool_id}/about/settings" in PoolLayout {
  live pool = await Server.pools.about(pool_id)

  <Heading title="Settings" pool_name={@pool.name}/>
  if @pool.is_commissioner {
    <div class="columns">
      <NameForm pool_id={pool_id} name={@pool.name}/><NewTeamForm pool_id={pool_id}/>
    </div>
    <div class="columns">
      if renaming_refusal(@pool.stage) is some(reason) {
        <p class="card">{reason}</p>
      } else {
        <TeamNameForm pool_id={pool_id} teams={@pool.teams}/>
      }
      <DeleteCard pool_id={pool_id} name={@pool.name}/>
    </div>
  } else {
    <p class="empty">"Only the commissioner can change the pool's settings."</p>
  }
}

view NameForm(pool_id: Str, name: PoolName) {
  var draft = Draft.of(name)

  <form
    class="card"
    edits={edit @draft}
    key={pool_id}
    on.submit={
      await Server.pools.rename(pool_id, form)
      toasts.show("The pool is renamed.", kind: :success)
    }
  >
    <Field label="Pool name" value={edit @draft} required/>
    <button>"Rename the pool"</button>
  </form>
}

view NewTeamForm(pool_id: Str) {
  <form
    class="card"
    on.submit={
      await Server.pools.add_team(pool_id, form)
      form.reset()
      toasts.show("The team is added.", kind: :success)
    }
  >
    <Field label="Another team" name="name" required/>
    <button>"Add the team"</button>
  </form>
}

view TeamNameForm(pool_id: Str, teams: [Text]) {
  <form
    class="card"
    on.submit={
      await Server.pools.rename_team(pool_id, form)
      form.reset()
      toasts.show("The team is renamed.", kind: :success)
    }
  >
    <label>
      "Team to rename"
      <select name="old_name">
        for team in teams { <option value={team}>{team}</option> }
      </select>
    </label>
    <Field label="Its new name" name="new_name" required/>
    <button>"Rename the team"</button>
  </form>
}

view DeleteCard(pool_id: Str, name: Str) {
  fn delete() {
    if await dialog.confirm(
      "Delete {name}?",
      "This can't be undone.",
      accept: "Delete it",
      is_destructive: true,
    ) {
      await Server.pools.delete(pool_id)
      router.push("/")
    }
  }

  <div class="card stack">
    <p>"Deleting the pool erases its games, results and picks, for everyone in it."</p>
    <button class="danger" on.click={await delete()}>"Delete the pool"</button>
  </div>
}
