// The first screen, which lists a person's pools.
import ../../src/pools
import ./layout { Layout }

view HomeScreen() at "/" in Layout {
  live my_pools = await Server.pools.mine()

  <header>
    <h1>"Your pools"</h1>
    <button on.click={Server.sign_out("/")}>"Sign out"</button>
  </header>
  <ul class="list">
    for i, name in @my_pools key i { <li>{name}</li> }
  </ul>
}
