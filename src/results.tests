// Entering and correcting results, and when that's too early or too late.
import calls { CallError }
import test_tabs { css, in_row }
import server/backend { fake_user }
import server/scenarios { wait }
import ../share/games { Game, Result }
import ./board
import ./main { play }
import ./picks
import ./schedule
import ./screens { week_summaries }
import ./sunday_club {
  bears, bills, club_with_kickoffs, colts, jets, lions, march, pass_deadline, rams,
  rows_with_kickoffs, saved_game, scheduled_club, wait_until,
}

with scenarios

test "a game can be called off before the deadline, but not won" {
  play(() => {
    club = scheduled_club()
    expect club.enter(1, bears, each(:away_won, :home_won, :draw)) fails e
      and e.message == "Results can't be entered until week 1's deadline has passed."
    club.enter(1, bears, :called_off)
  })
}

test "an early result shows rivals nothing, and puts nobody out until the deadline" {
  play(() => {
    club = club_with_kickoffs()
    club.pick_all(1, [jets, bears, rams])
    wait_until(march(4, 19, 59))
    expect club.enter_winners(1, [lions]) fails e
      and e.message == "That result can't be entered until the game has kicked off."
    wait_until(march(5, 12))
    club.enter_winners(1, [lions])
    expect club.enter_winners(1, [jets]) fails e
      and e.message == "Results can't be entered until week 1's deadline has passed."
    club.pick(club.bo, 2, colts)
    for season in [club.season(club.ann), club.season(club.cy)] {
      expect season.rounds.is_empty() and season.players.all(fan => fan.has_picked)
    }

    pass_deadline(1)
    expect club.still_in() == ["Ann", "Bo", "Cy"]
    winner = each(jets, bills)
    club.enter_winners(1, [winner])
    expect club.still_in().join(" ") == if winner == jets { "Ann Cy" } else { "Ann Bo Cy" }
    club.enter_winners(1, [colts])
    expect club.still_in().join(" ") == if winner == jets { "Ann" } else { "Ann Bo Cy" }
  })
}

test "a result can be corrected until it has stood through a later deadline" {
  play(() => {
    club = scheduled_club()
    pass_deadline(1)
    club.enter(1, colts, :called_off)
    club.enter(1, colts, :undecided)
    club.enter_winners(1, [bears])
    club.enter_winners(1, [lions])

    pass_deadline(2)
    expect club.enter_winners(1, [bears]) fails e and e.message.starts_with("That result is final")
    club.enter_winners(1, [jets])
    wait(1h)
    club.enter_winners(1, [bills])
  })
}

test "a result that was entered on another device isn't overwritten unseen" {
  play(() => {
    club = scheduled_club()
    pass_deadline(1)
    as_it_was = club.game(1, bears)
    club.enter_winners(1, [bears])
    expect club.ann.send(Server.schedule.set_result(club.id, 1, as_it_was, :draw)) fails e
      and e.code == "changed_elsewhere"
  })
}

test "the commissioner enters results and undoes one, and later they're final" with test_tabs {
  play(() => {
    club = scheduled_club()
    club.pick_all(1, [lions, jets, rams])
    pass_deadline(1)
    tab = club.open_games()
    tab.click("Lions won")
    tab.click("Jets won")
    tab.click(in_row("Rams won", "Called off"))
    expect club.week(1).games.map(game => game.result) == [:home_won, :away_won, :called_off]
    expect week_summaries(tab) == ["Done", "3 games", "3 games"]
    tab.click("Jets won")
    expect tab.is_visible("1 result due")
    tab.close()

    pass_deadline(2)
    later = club.ann.open_tab("/pools/{club.id}/games?week=1")
    expect later.texts(css(".game-row > .badge")) == ["Final: Lions won", "Final: Called off"]
  })
}

// ## A game that's off when it locks

const stays_off = "Bears at Lions was off when it locked, so it stays off."

test "someone who kept a team whose game was off survives, whatever is entered afterwards" {
  play(() => {
    club = scheduled_club()
    club.pick_all(1, [jets, bears, jets])
    wait_until(march(6, 12))
    club.enter(1, bears, :called_off)
    wait_until(march(8, 12))
    club.enter_winners(1, [jets])

    // Calling it off again would date that after the lock, and so let it be corrected.
    for result in Result.all {
      expect club.enter(1, bears, result) fails e and e.message == stays_off
    }

    expect club.still_in() == ["Ann", "Bo", "Cy"]
    expect club.pick(club.bo, 2, bears) fails e and e.message == "You used Bears in week 1."
  })
}

test "a game that was called off only after it locked can still put its backer out" {
  play(() => {
    club = scheduled_club()
    club.pick_all(1, [jets, bears, jets])
    wait_until(march(8, 12))
    club.enter(1, bears, :called_off)
    club.enter_winners(1, [jets, lions])
    expect club.still_in() == ["Ann", "Cy"]
  })
}

test "an early game stays off from its kickoff, though the deadline is days away" {
  play(() => {
    club = scheduled_club()
    club.set_kickoff(1, bears, march(4, 20))
    club.pick_all(1, [jets, bears, jets])
    wait_until(march(3, 12))
    club.enter(1, bears, :called_off)
    wait_until(march(4, 20))
    for result in Result.all {
      expect club.enter(1, bears, result) fails e and e.message == stays_off
    }

    pass_deadline(1)
    club.enter_winners(1, [jets])
    expect club.still_in() == ["Ann", "Bo", "Cy"]
  })
}

test "a game stays off if it's called off a moment before its kickoff, but not exactly then" {
  var db = rows_with_kickoffs()
  (ann, kickoff, lead) = (fake_user("ann"), march(4, 20), each(1ms, 0ms))
  schedule.set_result(ann, edit db, kickoff - lead, "club", 1, saved_game(db, bears), :called_off)
  (off, result) = (saved_game(db, bears), each(Result.undecided, :home_won))
  if lead == 0ms {
    schedule.set_result(ann, edit db, kickoff, "club", 1, off, result)
  } else {
    expect schedule.set_result(ann, edit db, kickoff, "club", 1, off, result) fails CallError(e)
      and e.message == stays_off
  }
}

test "as a game that's off locks, Games says that it stays off, and offers no result"
    with test_tabs {
  play(() => {
    club = scheduled_club()
    club.set_kickoff(1, bears, march(4, 20))
    club.enter(1, bears, :called_off)
    wait_until(march(4, 20) - 10s)
    tab = club.open_games()
    why = "It was off when it locked, so it stays off."
    expect tab.is_enabled("Called off") and not tab.is_visible(why)
    wait(13s)
    expect tab.is_visible(why) and tab.is_visible("Final: Called off")
    expect tab.count(css(".game-row:first-child button")) == 0
    expect not tab.has_text(css("main"), "result can go in now")
    tab.close()

    pass_deadline(1)
    club.enter(1, jets, :called_off)
    later = club.ann.open_tab("/pools/{club.id}/games?week=1")
    expect later.count(css(".game-row", showing: why)) == 1 and not later.is_visible("Lions won")
    later.click("Bills won")
    expect club.game(1, jets).value.result is :home_won
  })
}

test "a result that an earlier release saved for a game that was off stands, and so does its washout" {
  var db = rows_with_kickoffs()
  for (id, team) in [("ann", jets), ("bo", bills)] {
    picks.choose(fake_user(id), edit db, march(2, 12), "club", 1, team)
  }

  expect db.weeks.update(("club", 1), week => {
    week.games = [Game { away: jets, home: bills, result: :away_won, changed_at: march(8, 12) }]
    week.is_noted_as_washout = true
  })

  (ann, tuesday) = (fake_user("ann"), march(9, 12))
  expect board.season(ann, db, tuesday, "club").still_in() == [0, 2]  // Ann and Cy.
  schedule.set_result(ann, edit db, tuesday, "club", 1, saved_game(db, jets), :home_won)
  expect board.season(ann, db, tuesday, "club").still_in() == [1, 2]
}
