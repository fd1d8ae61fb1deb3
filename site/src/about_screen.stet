// A pool's players, its invitation and its rules.
import avatar { Avatar }
import browser
import icons { Icon }
import router
import widgets/dialog
import widgets/toasts
import ../../src/players { ListedPlayer }
import ../../src/pools
import ./house_rules { HouseRules }
import ./pool_layout { Heading, PoolLayout }

view AboutScreen(pool_id: Text) at "/pools/{pool_id}/about" in PoolLayout {
  live pool = await Server.pools.about(pool_id)
  live everyone = await Server.players.list(pool_id)

  <Heading title="The pool" pool_name={@pool.name}>
    if @pool.is_commissioner {
      <a class="button" href="/pools/{pool_id}/about/settings">
        <Icon name={icons.settings}/>"Settings"
      </a>
    }
  </Heading>
  if @pool.stage is not :past_first_deadline and @pool.invitation is some(code) {
    <InvitationCard pool_id={pool_id} code={code}/>
  }
  <div class="columns">
    <section>
      <h2>{@everyone.size.with_noun("player", "players")}</h2>
      <ul class="list">
        for player in @everyone { <PlayerRow pool_id={pool_id} player={player}/> }
      </ul>
    </section>
    <section><h2>"How it works"</h2><HouseRules/></section>
  </div>
}

view InvitationCard(pool_id: Str, code: Str) {
  var origin = ""
  live link = "{@origin}/join/{code}"

  // The server draws the first screen, and can't know what the browser calls this site.
  task read_origin { @origin = window.location.origin }

  fn copy_link() {
    if await Clipboard.write(@link) {
      toasts.show("The link is copied.", kind: :success)
    } else {
      toasts.show("The link couldn't be copied. Select it and copy it yourself.", kind: :error)
    }
  }

  fn renew() {
    if await dialog.confirm(
      "Replace the link?",
      "The old one will stop working.",
      accept: "Replace it",
    ) {
      await Server.players.renew_invitation(pool_id)
    }
  }

  <div class="card stack">
    <hgroup>
      <h2>"Invite your friends"</h2>
      <p>"Anyone with this link can join, until the first deadline."</p>
    </hgroup>
    <div class="row">
      <input class="grow" aria-label="Invitation link" readonly value={@link}/>
      <button class="primary" on.click={await copy_link()}>
        <Icon name={icons.link}/>"Copy link"
      </button>
      <button class="ghost" on.click={await renew()}>"Replace link"</button>
    </div>
  </div>
}

view PlayerRow(pool_id: Str, player: ListedPlayer) {
  fn leave() {
    if await dialog.confirm(
      "Leave this pool?",
      "Your picks will be deleted.",
      accept: "Leave the pool",
      is_destructive: true,
    ) {
      await Server.players.remove(pool_id, player.id)
      router.push("/")
    }
  }

  fn remove() {
    detail = "Their picks will be deleted, and the invitation link will be replaced."
    if await dialog.confirm(
      "Remove {player.name}?",
      detail,
      accept: "Remove them",
      is_destructive: true,
    ) {
      await Server.players.remove(pool_id, player.id)
    }
  }

  <li class="player-row">
    // So that the initials of "Mike (2)" are M2.
    <Avatar name={player.name.replace("(", "")}/>
    <div class="player-name">{player.name}</div>
    if player.is_commissioner { <span class="badge primary">"Commissioner"</span> }
    if player.may_remove and player.is_me {
      <button class="ghost small" on.click={await leave()}>"Leave"</button>
    } else if player.may_remove {
      <button class="ghost small" aria-label="Remove {player.name}" on.click={await remove()}>
        "Remove"
      </button>
    }
  </li>
}
