// These read back the standings and Teams left, and compare them with answers worked out by hand.
import test_tabs { css }
import server/scenarios { becomes_true, wait }
import ./main { play }
import ./screens { grid }
import ./sunday_club {
  bears, bills, club_with_kickoffs, colts, deadline_of, jets, lions, march, rams, scheduled_club,
  wait_until,
}

with scenarios, test_tabs

test "the grid shows only my own pick, until the deadline passes with the page open" {
  play(() => {
    club = scheduled_club()
    club.pick_all(1, [jets, bears])
    club.pick(club.bo, 2, rams)
    wait_until(deadline_of(1) - 10s)
    tab = club.ann.open_tab("/pools/{club.id}")
    expect grid(tab) == ["Ann (you) Alive | Jets", "Bo Alive | Picked", "Cy Alive | Not yet"]
    expect tab.is_visible("You have Jets in week 1")

    wait(13s)
    expect grid(tab) == [
      "Ann (you) Alive | Not yet | Jets",
      "Bo Alive | Picked | Bears",
      "Cy Alive | Not yet | No pick",
    ]
    expect tab.is_visible("Week 2 needs your pick") and tab.is_visible("3 of 3 still standing")
    expect tab.is_visible(
      "Week 1 is waiting for results. Nobody goes out until someone is through."
    )

    club.enter_winners(1, [bears])
    expect becomes_true(15s, () => tab.is_visible("2 of 3 still standing"))
    expect tab.count(css(".crowd .standing")) == 2 and tab.count(css(".crowd > *")) == 3
  })
}

test "a season with weeks that everyone loses, and a game that's called off" {
  play(() => {
    club = scheduled_club()
    club.play_week(1, [bears, bears, jets], winners: [lions, bills])
    club.play_week(2, [jets, rams, lions], winners: [bills, lions])
    club.enter(2, rams, :called_off)
    club.play_week(3, [], winners: [])
    tab = club.cy.open_tab("/pools/{club.id}")
    expect tab.texts(css(".alert")) == [
      "Everyone lost in week 1, so they all stayed in.",
      "Everyone lost in week 3, so they all stayed in.",
    ]
    expect grid(tab) == [
      "Bo Alive | No pick | Rams | Bears",
      "Cy (you) Alive | No pick | Lions | Jets",
      "Ann Out in week 2 |  | Jets | Bears",
    ]
    expect tab.texts(css(".pick.outcome-won")) == ["Lions"]
      and tab.texts(css(".pick.outcome-called_off")) == ["Rams"]
    expect tab.is_visible("Those who are left share the lead, unless more weeks are added.")
  })
}

test "the last one left wins, and the rest are listed by how long they lasted" {
  play(() => {
    club = scheduled_club()
    club.pick(club.bo, 2, rams)
    club.pick(club.cy, 2, colts)
    club.play_week(1, [bears, lions, lions], winners: [lions])
    tab = club.ann.open_tab("/pools/{club.id}")
    expect tab.texts(css(".backers li > *")) == ["Lions", "2", "Bo and Cy", "Bears", "1", "Ann"]
    expect tab.attribute(css(".outcome-won .bar"), "style")?.contains("66%") == true
    tab.close()

    club.play_week(2, [], winners: [colts])
    cy = club.cy.open_tab("/pools/{club.id}")
    expect cy.is_visible("Cy is the last fan standing")
      and cy.is_visible("You outlasted them all in 2 weeks.")
    expect cy.texts(css("thead th")) == ["Player", "Week 2", "Week 1"]
    expect cy.is_visible("Who backed whom in week 2")
    expect grid(cy) == [
      "Cy (you) Alive | Colts | Lions",
      "Bo Out in week 2 | Rams | Lions",
      "Ann Out in week 1 |  | Bears",
    ]
    expect club.cy.open_tab("/").is_visible("You won")
  })
}

test "a late result holds up the week after it, and then settles both" {
  play(() => {
    club = scheduled_club()
    club.play_week(1, [bears, bears, jets], winners: [bears])
    club.play_week(2, [rams, colts, colts], winners: [colts])
    tab = club.ann.open_tab("/pools/{club.id}")
    expect tab.is_visible(
      "Week 1 is waiting for results. Later weeks won't count until it's settled."
    )
    expect tab.is_visible("3 of 3 still standing")
    club.enter(1, jets, :draw)
    expect becomes_true(15s, () => tab.is_visible("Bo is the last fan standing"))
    expect tab.is_visible("You went out in week 2")
  })
}

test "only an early loser is shown that they've lost" {
  set_time_limit(2m)
  play(() => {
    club = club_with_kickoffs()
    club.pick_all(1, [jets, bears, rams])
    wait_until(march(5, 12))
    club.enter_winners(1, [lions])
    expect club.bo.open_tab("/pools/{club.id}").has_text(css(".my-status"), "Bears lost")
    tab = club.ann.open_tab("/pools/{club.id}")
    expect tab.is_visible("3 of 3 still standing")
    expect grid(tab) == ["Ann (you) Alive | Jets", "Bo Alive | Picked", "Cy Alive | Picked"]
    tab.click("Teams left")
    expect grid(tab).has("Bears | 2 of 2 | Has it | Has it | Has it")
  })
}

test "teams left counts rivals who are still in, and no pick that's still secret" {
  play(() => {
    club = scheduled_club()
    club.play_week(1, [bears, rams, lions], winners: [bears])
    club.enter(1, rams, :called_off)
    club.pick(club.bo, 2, jets)
    tab = club.ann.open_tab("/pools/{club.id}/teams")
    expect tab.texts(css("thead th"))[2..] == ["You", "Bo"]
    expect grid(tab) == [
      "Rams | 0 of 1 | Has it | Used week 1",
      "Bears | 1 of 1 | Used week 1 | Has it",
      "Bills | 1 of 1 | Has it | Has it",
      "Colts | 1 of 1 | Has it | Has it",
      "Jets | 1 of 1 | Has it | Has it",
      "Lions | 1 of 1 | Has it | Has it",
    ]
  })
}

test "pressing things at random never breaks the page" {
  set_time_limit(3m)
  play(() => {
    club = scheduled_club()
    club.play_week(1, [bears, bears, lions], winners: [bears])
    club.ann.open_tab("/pools/{club.id}/{each("picks", "games")}").run_random_steps(60)
  })
}
