// These read back what the page shows of a season, and compare it with answers worked out by hand.
import test_tabs { css }
import server/scenarios { becomes_true, wait }
import ./account { joined }
import ./main { play }
import ./pools
import ./screens { grid }
import ./sunday_club { bears, bills, colts, deadline_of, jets, lions, rams, scheduled_club, wait_until }

with scenarios, test_tabs

test "the grid shows only my own pick, until the deadline passes with the page open" {
  play(() => {
    club = scheduled_club()
    club.pick_all(1, [jets, bears])
    club.pick(club.bo, 2, rams)
    wait_until(deadline_of(1) - 10s)
    tab = club.ann.open_tab("/pools/{club.id}")
    expect grid(tab) == ["Ann (you) Alive | Jets", "Bo Alive | Picked", "Cy Alive | Not yet"]
    expect tab.is_visible("You have Jets in week 1")

    wait(13s)
    expect grid(tab) == [
      "Ann (you) Alive | Not yet | Jets",
      "Bo Alive | Picked | Bears",
      "Cy Alive | Not yet | No pick",
    ]
    expect tab.is_visible("Week 2 needs your pick") and tab.is_visible("3 of 3 still standing")
    expect tab.is_visible(
      "Week 1 is waiting for results. Nobody goes out until someone is through."
    )

    club.enter_winners(1, [bears])
    expect becomes_true(15s, () => tab.is_visible("2 of 3 still standing"))
    expect tab.count(css(".crowd .standing")) == 2 and tab.count(css(".crowd > *")) == 3
  })
}

test "a season with weeks that everyone loses, and a game that's called off" {
  play(() => {
    club = scheduled_club()
    club.play_week(1, [bears, bears, jets], winners: [lions, bills])
    club.play_week(2, [jets, rams, lions], winners: [bills, lions])
    club.enter(2, rams, :called_off)
    club.play_week(3, [], winners: [])
    tab = club.cy.open_tab("/pools/{club.id}")
    expect tab.texts(css(".alert")) == [
      "Everyone lost in week 1, so they all stayed in.",
      "Everyone lost in week 3, so they all stayed in.",
    ]
    expect grid(tab) == [
      "Bo Alive | No pick | Rams | Bears",
      "Cy (you) Alive | No pick | Lions | Jets",
      "Ann Out in week 2 |  | Jets | Bears",
    ]
    expect tab.texts(css(".pick.outcome-won")) == ["Lions"]
      and tab.texts(css(".pick.outcome-called_off")) == ["Rams"]
    expect tab.is_visible("Those who are left share the lead, unless more weeks are added.")
  })
}

test "the last one left wins, and the rest are listed by how long they lasted" {
  play(() => {
    club = scheduled_club()
    club.pick(club.bo, 2, rams)
    club.pick(club.cy, 2, colts)
    club.play_week(1, [bears, lions, lions], winners: [lions])
    tab = club.ann.open_tab("/pools/{club.id}")
    expect tab.texts(css(".backers li > *")) == ["Lions", "2", "Bo and Cy", "Bears", "1", "Ann"]
    expect tab.attribute(css(".outcome-won .bar"), "style")?.contains("66%") == true
    tab.close()

    club.play_week(2, [], winners: [colts])
    cy = club.cy.open_tab("/pools/{club.id}")
    expect cy.is_visible("Cy is the last fan standing")
      and cy.is_visible("You outlasted them all in 2 weeks.")
    expect cy.texts(css("thead th")) == ["Player", "Week 2", "Week 1"]
    expect cy.is_visible("Who backed whom in week 2")
    expect grid(cy) == [
      "Cy (you) Alive | Colts | Lions",
      "Bo Out in week 2 | Rams | Lions",
      "Ann Out in week 1 |  | Bears",
    ]
    expect club.cy.open_tab("/").is_visible("You won")
  })
}

test "a late result holds up the week after it, and then settles both" {
  play(() => {
    club = scheduled_club()
    club.play_week(1, [bears, bears, jets], winners: [bears])
    club.play_week(2, [rams, colts, colts], winners: [colts])
    tab = club.ann.open_tab("/pools/{club.id}")
    expect tab.is_visible(
      "Week 1 is waiting for results. Later weeks won't count until it's settled."
    )
    expect tab.is_visible("3 of 3 still standing")
    club.enter(1, jets, :draw)
    expect becomes_true(15s, () => tab.is_visible("Bo is the last fan standing"))
    expect tab.is_visible("You went out in week 2")
  })
}

test "the list of pools tells each player where they stand" {
  play(() => {
    club = scheduled_club()
    club.play_week(1, [bears, bears, lions], winners: [bears])
    club.pick(club.bo, 2, jets)
    (ann, bo, cy) = (club.ann.open_tab("/"), club.bo.open_tab("/"), club.cy.open_tab("/"))
    expect ann.is_visible("Week 2 needs your pick")
      and ann.has_text(css(".pool-card"), "Locks Sun, Mar 14, 6:00")
    expect bo.is_visible("Week 2 pick is in")
    expect cy.texts(css(".pool-card > *"))
      == ["Sunday Club", "2 of 3 still standing", "Out in week 1"]
    expect joined("Di")
      .open_tab("/pools/{club.id}")
      .is_visible("You aren't in that pool, or it has been deleted.")
  })
}

test "teams left counts rivals who are still in, and no pick that's still secret" {
  play(() => {
    club = scheduled_club()
    club.play_week(1, [bears, rams, lions], winners: [bears])
    club.enter(1, rams, :called_off)
    club.pick(club.bo, 2, jets)
    tab = club.ann.open_tab("/pools/{club.id}/teams")
    expect tab.texts(css("thead th"))[2..] == ["You", "Bo"]
    expect grid(tab) == [
      "Rams | 0 of 1 | Has it | Used week 1",
      "Bears | 1 of 1 | Used week 1 | Has it",
      "Bills | 1 of 1 | Has it | Has it",
      "Colts | 1 of 1 | Has it | Has it",
      "Jets | 1 of 1 | Has it | Has it",
      "Lions | 1 of 1 | Has it | Has it",
    ]
  })
}

test "the planner lists my unspent teams' open games, and pencils one in" {
  play(() => {
    club = scheduled_club()
    club.play_week(1, [bears, bears, jets], winners: [bears, jets])
    club.enter(3, rams, :called_off)
    tab = club.ann.open_tab("/pools/{club.id}/picks/planner")
    expect grid(tab) == [
      "Bills | v Jets | v Jets",
      "Colts | v Rams | Called off",
      "Jets | at Bills | at Bills",
      "Lions | v Bears | v Bears",
      "Rams | at Colts | Called off",
    ]
    tab.click("Jets in week 3")
    expect club.season(club.ann).my_picks == [bears, none, jets]
    expect tab.texts(css(".penciled[aria-pressed=true]")) == ["at Bills"]
  })
}

test "pressing things at random never breaks the page" {
  set_time_limit(3m)
  play(() => {
    club = scheduled_club()
    club.play_week(1, [bears, bears, lions], winners: [bears])
    club.ann.open_tab("/pools/{club.id}/{each("picks", "games")}").run_random_steps(60)
  })
}
