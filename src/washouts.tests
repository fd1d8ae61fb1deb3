// Weeks that have no game on at their deadline.
import test_tabs { css, in_row }
import server/scenarios { becomes_true, kill, start, wait }
import ../share/games { Result }
import ./main { play }
import ./screens { grid, week_summaries }
import ./sunday_club {
  bears, club_with_kickoffs, deadline_of, jets, lions, march, new_club, pass_deadline, rams,
  scheduled_club, wait_until,
}

with scenarios, test_tabs

test "nobody goes out for making no pick when every game was called off" {
  play(() => {
    club = scheduled_club()
    club.pick(club.bo, 1, bears)
    club.call_off_all(1)
    pass_deadline(1)
    expect club.still_in() == ["Ann", "Bo", "Cy"]
  })
}

test "in a washed-out week, only those who had picked spend a team" {
  play(() => {
    club = scheduled_club()
    club.pick(club.bo, 1, bears)
    wait_until(march(6, 18))
    for team in [bears, jets] { club.enter(1, team, :called_off) }
    club.remove_game(1, rams)
    pass_deadline(1)

    tab = club.cy.open_tab("/pools/{club.id}")
    expect grid(tab) == [
      "Ann Alive | Not yet | No games",
      "Bo Alive | Not yet | Bears",
      "Cy (you) Alive | Not yet | No games",
    ]
    expect tab.count(css(".pick.outcome-no_games")) == 2 and tab.count(css(".alert")) == 0
    expect tab.texts(css(".backers li > *")) == ["Bears", "1", "Bo", "No games", "2", "Ann and Cy"]
    tab.click("Teams left")
    expect grid(tab).filter(row => row.contains("Used"))
      == ["Bears | 1 of 2 | Has it | Has it | Used week 1"]
    expect club.pick(club.bo, 2, bears) fails e and e.message == "You used Bears in week 1."
    club.pick(club.cy, 2, bears)
  })
}

test "a week that never had a game isn't one that everyone lost" {
  play(() => {
    club = new_club()
    club.add_empty_week(1)
    pass_deadline(1)
    tab = club.cy.open_tab("/pools/{club.id}")
    expect tab.texts(css(".pick.outcome-no_games")) == ["No games", "No games", "No games"]
    expect tab.count(css(".alert")) == 0
  })
}

test "a later result judges the picks that were made, and the week stays washed out" {
  play(() => {
    club = club_with_kickoffs()
    club.pick_all(1, [lions, bears])
    wait_until(march(6, 18))
    club.call_off_all(1)  // That's after Bears at Lions has locked, so it can be corrected.
    wait_until(march(8, 18))
    club.enter(1, lions, each(Result.undecided, :called_off, :away_won))
    club.enter_winners(1, [lions])
    kill()
    start([])
    expect grid(club.cy.open_tab("/pools/{club.id}")) == [
      "Ann Alive | Not yet | Lions",
      "Cy (you) Alive | Not yet | No games",
      "Bo Out in week 1 |  | Bears",
    ]
  })
}

test "calling every game off after the deadline doesn't save someone with no pick" {
  play(() => {
    club = scheduled_club()
    club.pick_all(1, [lions, bears])
    pass_deadline(1)
    wait(each(0s, 1m))
    club.call_off_all(1)
    expect club.still_in() == ["Ann", "Bo"]
    expect grid(club.ann.open_tab("/pools/{club.id}"))[2] == "Cy Out in week 1 |  | No pick"
  })
}

test "if one game is put back on, a pick is asked for, and no pick is a loss again" {
  play(() => {
    club = scheduled_club()
    club.pick_all(1, [lions, bears])
    wait_until(march(6, 18))
    club.call_off_all(1)
    (home, standings) = (club.cy.open_tab("/"), club.cy.open_tab("/pools/{club.id}"))
    expect [home, standings].all(tab => tab.is_visible("Week 1 has no games on"))
    club.enter(1, rams, :undecided)
    for tab in [home, standings] {
      expect becomes_true(15s, () => tab.is_visible("Week 1 needs your pick"))
      tab.close()
    }

    pass_deadline(1)
    expect club.still_in() == ["Ann", "Bo"]
  })
}

test "no pick is a loss even for someone who has spent both teams of the only game" {
  play(() => {
    club = scheduled_club()
    club.play_week(1, [jets, jets, bears], winners: [jets, bears])
    club.play_week(2, [rams, rams, lions], winners: [rams, lions])
    for team in [jets, rams] { club.enter(3, team, :called_off) }
    club.play_week(3, [bears, bears], winners: [bears])
    expect club.still_in() == ["Ann", "Bo"]
  })
}

test "someone who waited for Sunday is through if only an early game was played" {
  play(() => {
    club = club_with_kickoffs()
    club.pick_all(1, [lions, bears])
    wait_until(march(5, 12))
    club.enter_winners(1, [lions])
    wait_until(march(6, 18))
    is_monday_on = each(false, true)
    club.enter(1, jets, :called_off)
    if not is_monday_on { club.enter(1, rams, :called_off) }
    pass_deadline(1)

    tab = club.ann.open_tab("/pools/{club.id}")
    if is_monday_on {
      expect tab.is_visible("Ann is the last fan standing")
      expect grid(tab)[2] == "Cy Out in week 1 | No pick"
    } else {
      expect grid(tab) == [
        "Ann (you) Alive | Not yet | Lions",
        "Cy Alive | Not yet | No games",
        "Bo Out in week 1 |  | Bears",
      ]
    }
  })
}

test "a game that kicks off exactly at the deadline is on, and one a minute before isn't" {
  play(() => {
    club = scheduled_club()
    club.pick_all(1, [lions, lions])
    for team in [jets, rams] { club.enter(1, team, :called_off) }
    lead = each(0m, 1m)
    club.set_kickoff(1, lions, deadline_of(1) - lead)
    pass_deadline(1)
    club.enter_winners(1, [lions])
    expect club.still_in().has("Cy") == (lead == 1m)
  })
}

test "the commissioner is warned while the only games that are on are early" {
  play(() => {
    club = club_with_kickoffs()
    wait_until(march(6, 12))
    club.enter_winners(1, [lions])
    club.enter(1, rams, :called_off)
    tab = club.open_games()
    expect tab.count(css(".alert")) == 0
    tab.click(in_row("Jets", "Call it off"))
    expect tab.has_text(css(".alert"), "nobody will go out for making no pick in week 1")
    expect week_summaries(tab) == ["Only early games", "3 games", "3 games"]
    club.enter(1, rams, :undecided)
    expect becomes_true(15s, () => tab.count(css(".alert")) == 0)
  })
}
