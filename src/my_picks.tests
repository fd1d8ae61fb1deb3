// Picking on My picks and in the planner, and what they show of each game.
import test_tabs { css }
import server/scenarios { becomes_true, wait }
import ../share/games { Matchup }
import ./main { play }
import ./screens { grid, on_offer, plain_texts, week_summaries }
import ./sunday_club {
  bears, bills, club_with_kickoffs, colts, deadline_of, jets, lions, march, new_club, rams,
  scheduled_club, wait_until,
}

with scenarios, test_tabs

test "a player picks, pencils in a later week, and moves that team forward" {
  play(() => {
    club = scheduled_club()
    tab = club.bo.open_tab("/pools/{club.id}/picks?week=3")
    tab.click("Bears in week 3")
    tab.visit("/pools/{club.id}/picks")
    tab.click("Jets in week 1")
    expect week_summaries(tab) == ["Jets", "No pick", "Bears"]
    expect tab.texts(css(".matchup button small"))[..3]
      == ["penciled for week 3", "open to 2 of 2 rivals", "your week 1 pick"]

    tab.click("Bears in week 1")
    expect tab.is_visible("That leaves you with no team for week 3.")
    tab.click("Move them")
    expect week_summaries(tab) == ["Bears", "No pick", "No pick"]
    wait(1s)
    tab.click("Bears in week 1")
    tab.click("Take it back")
    expect club.season(club.bo).my_picks == [none, none, none]
  })
}

test "each team says whether it's spent, or how many remaining rivals have it" {
  play(() => {
    club = scheduled_club()
    club.play_week(1, [jets, bears, lions], winners: [jets, bears])
    club.pick(club.bo, 2, rams)
    club.enter(2, rams, :called_off)
    tab = club.bo.open_tab("/pools/{club.id}/picks")
    expect tab.texts(css(".matchup button small")) == [
      "used in week 1",
      "open to 1 of 1 rival",
      "open to 0 of 1 rival",
      "open to 1 of 1 rival",
      "called off",
      "called off",
    ]
    expect tab.is_disabled("Bears in week 2") and tab.is_disabled("Colts in week 2")
    expect not tab.is_disabled("Jets in week 2")
      and tab.has_text(css(".alert"), "Your team's game is off.")

    loser = club.cy.open_tab("/pools/{club.id}/picks")
    expect loser.is_visible("You went out in week 1, so you can't pick any more.")
    expect loser.is_disabled("Jets in week 2")
  })
}

test "a past week shows how each team did" {
  play(() => {
    club = scheduled_club()
    club.play_week(1, [bears, bears], winners: [bears])
    club.enter(1, jets, :draw)
    club.enter(1, rams, :called_off)
    tab = club.ann.open_tab("/pools/{club.id}/picks?week=1")
    expect tab.texts(css(".matchup button small"))
      == ["won", "lost", "drew", "drew", "called off", "called off"]
    expect tab.is_disabled("Bears in week 1")
  })
}

test "My picks lists games by kickoff, in the viewer's time zone" {
  play(() => {
    club = new_club()
    club.add_week(1, games: [
      Matchup { away: jets, home: bills },
      Matchup { away: rams, home: colts, kickoff: march(8, 20) },
      Matchup { away: bears, home: lions, kickoff: march(4, 20) },
    ])
    (zone, times) = each(
      ("Europe/London", ["Thu, Mar 4, 8:00 PM", "Mon, Mar 8, 8:00 PM"]),
      ("Asia/Tokyo", ["Fri, Mar 5, 5:00 AM", "Tue, Mar 9, 5:00 AM"]),
    )
    tab = club.tab_in(zone, "Bo", "picks")
    expect tab.texts(css(".matchup .team-name")).join(" ") == "Bears Lions Rams Colts Jets Bills"
    expect plain_texts(tab, ".kickoff").join("; ") == times.join("; ")
  })
}

test "a pick whose game was removed can be taken back on the page, until the deadline" {
  set_time_limit(2m)
  play(() => {
    club = club_with_kickoffs()
    club.pick_all(1, [rams, bears, rams])
    wait_until(march(3, 12))
    club.enter(1, bears, :called_off)
    for team in [rams, jets] { club.remove_game(1, team) }

    wait_until(march(5, 12))
    tab = club.ann.open_tab("/pools/{club.id}/{each("picks", "picks/planner")}")
    tab.click("Rams in week 1")
    tab.click("Take it back")
    expect club.season(club.ann).my_picks == [none, none, none]
    expect not tab.is_visible("Rams in week 1")
    tab.close()

    wait_until(deadline_of(1) - 10s)
    late = club.cy.open_tab("/pools/{club.id}/picks?week=1")
    expect late.has_text(css("main"), "You can take your pick back until Sun, Mar 7, 6:00")
    expect late.is_enabled("Rams in week 1")
    wait(13s)
    expect not late.is_visible("Rams in week 1")
  })
}

// ## Once a game locks

test "an open screen locks my pick at its kickoff, and then shows its result" {
  play(() => {
    club = club_with_kickoffs()
    club.pick(club.bo, 1, bears)
    wait_until(march(4, 20) - 10s)
    tab = club.bo.open_tab("/pools/{club.id}/picks")
    expect tab.count(css(on_offer)) == 6 and tab.count(css(".lock")) == 0
    wait(13s)
    expect tab.texts(css("main h2")) == ["Your week 1 pick is locked"]
    expect tab.count(css(on_offer)) == 0 and tab.count(css(".lock")) == 1
    expect tab.count(css(".week-summary [aria-label=locked]")) == 1

    club.enter_winners(1, [lions])
    expect becomes_true(15s, () => tab.is_visible("Bears lost, but you stay in if everyone loses."))
    expect tab.texts(css(".matchup button small"))[..2] == ["your locked pick, lost", "won"]
    tab.visit("/pools/{club.id}/picks?week=2")
    expect tab.is_disabled("Bears in week 2") and tab.is_visible("locked in for week 1")
    tab.click("Colts in week 2")
    expect club.season(club.bo).my_picks == [bears, colts, none]
  })
}

test "the others are offered just the games that haven't locked" {
  play(() => {
    club = club_with_kickoffs()
    wait_until(march(4, 20))
    tab = club.cy.open_tab("/pools/{club.id}/picks")
    expect tab.texts(css("{on_offer} .team-name")) == ["Rams", "Colts", "Jets", "Bills"]
    expect tab.texts(css("main h2")) == ["Who wins in week 1?"]
  })
}

// ## The planner

test "the planner lists my unspent teams' open games, and pencils one in" {
  play(() => {
    club = scheduled_club()
    club.play_week(1, [bears, bears, jets], winners: [bears, jets])
    club.enter(3, rams, :called_off)
    tab = club.ann.open_tab("/pools/{club.id}/picks/planner")
    expect grid(tab) == [
      "Bills | v Jets | v Jets",
      "Colts | v Rams | Called off",
      "Jets | at Bills | at Bills",
      "Lions | v Bears | v Bears",
      "Rams | at Colts | Called off",
    ]
    tab.click("Jets in week 3")
    expect club.season(club.ann).my_picks == [bears, none, jets]
    expect tab.texts(css(".penciled[aria-pressed=true]")) == ["at Bills"]
  })
}

test "the planner marks a locked game and my locked pick, and offers nothing that would move it" {
  play(() => {
    club = club_with_kickoffs()
    club.pick(club.bo, 1, bears)
    wait_until(march(4, 20) - 10s)
    tab = club.bo.open_tab("/pools/{club.id}/picks/planner")
    expect tab.count(css(on_offer)) == 18
    wait(13s)
    expect grid(tab).filter(row => row.contains("Locked"))
      == ["Bears | Locked pick | at Lions | at Lions", "Lions | Locked | v Bears | v Bears"]
    expect tab.is_disabled("Jets in week 1") and tab.is_disabled("Bears in week 3")
    expect tab.count(css(on_offer)) == 10
  })
}

// ## On a bad network

test "a pick is saved once, whatever the network does" {
  play(() => {
    club = scheduled_club()
    tab = club.bo.open_tab("/pools/{club.id}/picks")
    tab.set_network(each(:lost_request(1), :lost_reply(1), :repeat(20s)))
    tab.click("Jets in week 1")
    wait(10s)
    expect week_summaries(tab)[0] == "Jets"
    tab.click("Rams in week 1")
    wait(45s)
    expect club.season(club.bo).my_picks == [rams, none, none]
  })
}

test "a pick that arrives just after the deadline is refused, and the player is told" {
  play(() => {
    club = scheduled_club()
    wait_until(deadline_of(1) - 1s)
    tab = club.bo.open_tab("/pools/{club.id}/picks")
    tab.set_network(:late_request(1500ms))
    tab.click("Jets in week 1")
    wait(5s)
    expect tab.has_text(css("body"), "Week 1's deadline has passed.")
    expect club.season(club.bo).my_picks == [none, none, none]
  })
}
