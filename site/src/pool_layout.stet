// Goes around each of a pool's screens.
import icons { Icon }
import router
import ../../src/account
import ../../src/pools
import ./deadlines { RefreshAt }
import ./layout { Frame, Layout }

// Pressing Games while on Games may leave the address as it was, so that screen watches this.
pub var games_presses = 0

pub view PoolLayout(pool_id: Text, children: view()) at "/pools/{pool_id}" in Layout {
  live name = await Server.account.my_name()
  live pool = await Server.pools.about(pool_id)

  <Frame user_name={@name}>
    view links() {
      <nav>
        <SectionLink section="" href="/pools/{pool_id}">
          <Icon name={icons.list_ordered}/>"Standings"
        </SectionLink>
        <SectionLink section="picks" href="/pools/{pool_id}/picks">
          <Icon name={icons.target}/>"My picks"
        </SectionLink>
        <SectionLink section="teams" href="/pools/{pool_id}/teams">
          <Icon name={icons.flag_triangle_right}/>"Teams left"
        </SectionLink>
        if @pool.is_commissioner {
          <SectionLink section="games" href="/pools/{pool_id}/games" on.click={@games_presses += 1}>
            <Icon name={icons.calendar_days}/>"Games"
          </SectionLink>
        }
        <SectionLink section="about" href="/pools/{pool_id}/about">
          <Icon name={icons.users}/>"Pool"
        </SectionLink>
      </nav>
    }
    children()
  </Frame>
  <RefreshAt deadline={@pool.next_lock}/>
}

view SectionLink(section: Str, children: view(), ...a) {
  <a aria-current={if (router.segments().get(2) else "") == section { "page" }} ...>
    children()
  </a>
}

// A screen's title, and any buttons that go beside it.
pub view Heading(title: Str, pool_name: Str, children: view()) {
  <title>"{title} · {pool_name}"</title>
  <header><hgroup><h1>{title}</h1><p>{pool_name}</p></hgroup>children()</header>
}
