// The screen that an invitation opens.
import icons { Icon }
import router
import ../../src/players
import ./house_rules { HouseRules }
import ./layout { HomeLayout }

view JoinScreen(code: Text) at "/join/{code}" in HomeLayout {
  live invitation = await Server.players.invitation(code)

  <title>"Join {@invitation.pool_name}"</title>
  <div class="welcome">
    <div class="turf stack">
      <Icon name={icons.trophy}/>
      <h1>{@invitation.pool_name}</h1>
      <p>
        "Run by {@invitation.commissioner}, with {@invitation.player_count.with_noun("player", "players")} so far."
      </p>
      if @invitation.joined_pool_id is some(pool_id) {
        <a class="button gold" href="/pools/{pool_id}">"You're in. Go to the pool"</a>
      } else if @invitation.refusal is some(reason) {
        <p><b>{reason}</b></p>
      } else {
        <button
          class="gold"
          on.click={
            joined_id = await Server.players.join(code)
            router.push("/pools/{joined_id}")
          }
        >
          "Join this pool"
        </button>
      }
    </div>
    <HouseRules/>
  </div>
}
