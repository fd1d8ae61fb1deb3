// What the players' screens show of kickoffs, locked games and locked picks.
import test_tabs { css }
import server/scenarios { becomes_true, wait }
import ../share/games { Matchup }
import ./main { play }
import ./screens { grid, on_offer, plain_texts, week_summaries }
import ./sunday_club { bears, bills, club_with_kickoffs, colts, deadline_of, jets, lions, march, new_club, rams, wait_until }
import ./pools

with scenarios, test_tabs

test "My picks lists games by kickoff, in the viewer's time zone" {
  play(() => {
    club = new_club()
    club.add_week(1, games: [
      Matchup { away: jets, home: bills },
      Matchup { away: rams, home: colts, kickoff: march(8, 20) },
      Matchup { away: bears, home: lions, kickoff: march(4, 20) },
    ])
    (zone, times) = each(
      ("Europe/London", ["Thu, Mar 4, 8:00 PM", "Mon, Mar 8, 8:00 PM"]),
      ("Asia/Tokyo", ["Fri, Mar 5, 5:00 AM", "Tue, Mar 9, 5:00 AM"]),
    )
    tab = club.tab_in(zone, "Bo", "picks")
    expect tab.texts(css(".matchup .team-name")).join(" ") == "Bears Lions Rams Colts Jets Bills"
    expect plain_texts(tab, ".kickoff").join("; ") == times.join("; ")
  })
}

test "My picks says that a pick can be changed until its own game locks" {
  play(() => {
    club = club_with_kickoffs()
    tab = club.bo.open_tab("/pools/{club.id}/picks")
    expect tab.is_visible("If you pick a game that kicks off sooner, your pick locks then.")
    tab.click("Rams in week 1")
    expect tab.has_text(css("main"), "yours to change, until Sun, Mar 7, 6:00")
    tab.click("Bears in week 1")
    expect tab.has_text(css("main"), "yours to change until Thu, Mar 4, 8:00")
    expect tab.has_text(css("main"), "It stays secret until Sun, Mar 7, 6:00")
    tab.visit("/pools/{club.id}/picks?week=2")
    tab.click("Lions in week 2")
    expect tab.has_text(css("main"), "unless you change it by Thu, Mar 11, 8:00")
  })
}

test "an open screen locks my pick at its kickoff, and then shows its result" {
  play(() => {
    club = club_with_kickoffs()
    club.pick(club.bo, 1, bears)
    wait_until(march(4, 20) - 10s)
    tab = club.bo.open_tab("/pools/{club.id}/picks")
    expect tab.count(css(on_offer)) == 6 and tab.count(css(".lock")) == 0
    wait(13s)
    expect tab.texts(css("main h2")) == ["Your week 1 pick is locked"]
    expect tab.count(css(on_offer)) == 0 and tab.count(css(".lock")) == 1
    expect tab.count(css(".week-summary [aria-label=locked]")) == 1

    club.enter_winners(1, [lions])
    expect becomes_true(15s, () => tab.is_visible("Bears lost, but you stay in if everyone loses."))
    expect tab.texts(css(".matchup button small"))[..2] == ["your locked pick, lost", "won"]
    tab.visit("/pools/{club.id}/picks?week=2")
    expect tab.is_disabled("Bears in week 2") and tab.is_visible("locked in for week 1")
    tab.click("Colts in week 2")
    expect club.season(club.bo).my_picks == [bears, colts, none]
  })
}

test "the others are offered just the games that haven't locked" {
  play(() => {
    club = club_with_kickoffs()
    wait_until(march(4, 20))
    tab = club.cy.open_tab("/pools/{club.id}/picks")
    expect tab.texts(css("{on_offer} .team-name")) == ["Rams", "Colts", "Jets", "Bills"]
    expect tab.texts(css("main h2")) == ["Who wins in week 1?"]
  })
}

test "a locked pick whose game is off isn't offered another team" {
  play(() => {
    club = club_with_kickoffs()
    club.pick(club.bo, 1, bears)
    club.enter(1, bears, :called_off)
    wait_until(march(5, 12))
    tab = club.bo.open_tab("/pools/{club.id}/picks")
    expect tab.is_visible("Their game is off, so you survive, but they're spent.")
    expect tab.count(css(on_offer)) == 0 and tab.count(css(".alert")) == 0
  })
}

test "the planner marks a locked game and my locked pick, and offers nothing that would move it" {
  play(() => {
    club = club_with_kickoffs()
    club.pick(club.bo, 1, bears)
    wait_until(march(4, 20) - 10s)
    tab = club.bo.open_tab("/pools/{club.id}/picks/planner")
    expect tab.count(css(on_offer)) == 18
    wait(13s)
    expect grid(tab).filter(row => row.contains("Locked"))
      == ["Bears | Locked pick | at Lions | at Lions", "Lions | Locked | v Bears | v Bears"]
    expect tab.is_disabled("Jets in week 1") and tab.is_disabled("Bears in week 3")
    expect tab.count(css(on_offer)) == 10
  })
}

test "the standings and the list of pools give my game's time, and notice it passing" {
  set_time_limit(2m)
  play(() => {
    club = club_with_kickoffs()
    club.pick(club.bo, 1, bears)
    wait_until(march(4, 20) - 10s)
    (home, standings) = (club.bo.open_tab("/"), club.bo.open_tab("/pools/{club.id}"))
    expect [home, standings].all(tab => tab.has_text(css("main"), "Locks Thu, Mar 4, 8:00"))
    expect standings.is_visible("Change your pick")
    wait(13s)
    expect home.is_visible("Week 1 pick is locked")
    expect home.has_text(css("main"), "Secret until Sun, Mar 7, 6:00")
    expect standings.is_visible("Your pick is locked. Their game has kicked off.")
    expect not standings.is_visible("Change your pick")
  })
}

test "only an early loser is shown that they've lost" {
  set_time_limit(2m)
  play(() => {
    club = club_with_kickoffs()
    club.pick_all(1, [jets, bears, rams])
    wait_until(march(5, 12))
    club.enter_winners(1, [lions])
    expect club.bo.open_tab("/pools/{club.id}").has_text(css(".my-status"), "Bears lost")
    tab = club.ann.open_tab("/pools/{club.id}")
    expect tab.is_visible("3 of 3 still standing")
    expect grid(tab) == ["Ann (you) Alive | Jets", "Bo Alive | Picked", "Cy Alive | Picked"]
    tab.click("Teams left")
    expect grid(tab).has("Bears | 2 of 2 | Has it | Has it | Has it")
  })
}

test "a pick is asked for until the last game that's on kicks off, and then on no screen" {
  set_time_limit(2m)
  play(() => {
    club = club_with_kickoffs()
    for team in [jets, rams] { club.enter(1, team, :called_off) }
    wait_until(march(4, 20) - 10s)
    (home, tab) = (club.cy.open_tab("/"), club.cy.open_tab("/pools/{club.id}"))
    for screen in [home, tab] {
      expect screen.is_visible("Week 1 needs your pick")
      expect screen.has_text(css("main"), "Locks Thu, Mar 4, 8:00")
    }

    wait(13s)
    nothing_left = "Week 1 has no games left to pick"
    expect [home, tab].all(it => it.is_visible(nothing_left) and it.count(css(".gold")) == 0)
    expect grid(tab)[2] == "Cy (you) Alive | No games"
    tab.click("My picks")
    expect tab.texts(css("main h2")) == [nothing_left] and tab.count(css(on_offer)) == 0
    expect week_summaries(tab) == ["No games", "No pick", "No pick"]
  })
}

test "the house rules explain kickoffs" {
  play(() => {
    club = new_club()
    expect club.bo.open_tab("/pools/{club.id}/about")
      .has_text(css(".house-rules"), "A game locks at its kickoff")
  })
}

test "a pick whose game was removed can be taken back on the page, until the deadline" {
  set_time_limit(2m)
  play(() => {
    club = club_with_kickoffs()
    club.pick_all(1, [rams, bears, rams])
    wait_until(march(3, 12))
    club.enter(1, bears, :called_off)
    for team in [rams, jets] { club.remove_game(1, team) }

    wait_until(march(5, 12))
    tab = club.ann.open_tab("/pools/{club.id}/{each("picks", "picks/planner")}")
    tab.click("Rams in week 1")
    tab.click("Take it back")
    expect club.season(club.ann).my_picks == [none, none, none]
    expect not tab.is_visible("Rams in week 1")
    tab.close()

    wait_until(deadline_of(1) - 10s)
    late = club.cy.open_tab("/pools/{club.id}/picks?week=1")
    expect late.has_text(css("main"), "You can take your pick back until Sun, Mar 7, 6:00")
    expect late.is_enabled("Rams in week 1")
    wait(13s)
    expect not late.is_visible("Rams in week 1")
  })
}
