// What Games shows of each team's backers, and of the results that are due.
import test_tabs { BrowserTab, css }
import server/scenarios { becomes_true, wait }
import ./main { play }
import ./screens { backer_counts, shown_week, week_summaries }
import ./sunday_club {
  bears, bills, club_of_four, club_with_kickoffs, colts, deadline_of, jets, lions, march,
  pass_deadline, rams, scheduled_club, wait_until,
}

with scenarios, test_tabs

// The home team of each game that's marked.
fn marked(tab: BrowserTab) -> List<Text> {
  tab.texts(css(".game-row:has(.warning) .backed-team:last-child .team"))
}

// ## Counts

test "each backed team has a count, which stays once the result is in" {
  play(() => {
    (club, _) = club_of_four([bears, bears, lions, jets])
    wait_until(march(8, 12))
    tab = club.open_games()
    expect tab.texts(css(".game-row p"))
      == ["Bears 2 backers at Lions 1 backer", "Jets 1 backer at Bills", "Rams at Colts"]
    tab.click("Bears won")
    tab.click("Jets won")
    expect backer_counts(tab) == ["Bears 2 backers", "Lions 1 backer", "Jets 1 backer"]
    tab.close()

    pass_deadline(2)
    later = club.ann.open_tab("/pools/{club.id}/games?week=1")
    expect later.is_visible("Final: Bears won")
    expect backer_counts(later) == ["Bears 2 backers", "Lions 1 backer", "Jets 1 backer"]
  })
}

test "a game that has kicked off shows no backer until the deadline, and then needs no reload" {
  play(() => {
    club = club_with_kickoffs()
    club.pick_all(1, [bears, lions, rams])
    wait_until(deadline_of(1) - 10s)
    tab = club.open_games()
    expect tab.is_visible("Bears won") and backer_counts(tab) == [] and marked(tab) == []
    wait(13s)
    expect backer_counts(tab) == ["Bears 1 backer", "Lions 1 backer", "Rams 1 backer"]
    expect marked(tab) == ["Lions", "Colts"] and week_summaries(tab)[0] == "2 results due"
  })
}

test "what someone had penciled in before they went out isn't counted" {
  play(() => {
    (club, _) = club_of_four([bears, bears, lions, jets])
    club.pick_all(2, [bills, bills, colts])
    pass_deadline(1)
    club.enter_winners(1, [bears, jets])
    pass_deadline(2)
    tab = club.open_games()
    expect backer_counts(tab) == ["Bills 2 backers"] and marked(tab) == ["Bills"]
    expect week_summaries(tab) == ["Done", "1 result due", "3 games"]
  })
}

// ## What's due

test "a week is done once its backed games have results, and undoing one makes it due again" {
  play(() => {
    (club, _) = club_of_four([bears, bears, lions, jets])
    wait_until(march(8, 12))
    tab = club.open_games()
    expect shown_week(tab) == "Week 1"
      and week_summaries(tab) == ["2 results due", "3 games", "3 games"]
    expect marked(tab) == ["Lions", "Bills"]
    expect tab.texts(css(".game-row .warning")) == ["Result due", "Result due"]

    tab.click("Bears won")
    expect week_summaries(tab)[0] == "1 result due" and marked(tab) == ["Bills"]
    tab.click("Jets won")
    expect week_summaries(tab)[0] == "Done" and shown_week(tab) == "Week 1" and marked(tab) == []
    expect club.still_in().sorted() == ["Ann", "Bo", "Di"]
    afresh = club.ann.open_tab("/pools/{club.id}")
    expect afresh.is_visible("3 of 4 still standing") and afresh.count(css(".alert")) == 0
    afresh.click("Games")
    expect shown_week(afresh) == "Week 2"

    standings = club.season(club.ann).rounds
    tab.click("Colts won")
    expect club.game(1, colts).value.result is :home_won
    expect club.season(club.ann).rounds == standings
    tab.click("Jets won")
    expect week_summaries(tab)[0] == "1 result due" and marked(tab) == ["Bills"]

    // Another screen keeps up too, and stays on its week.
    expect becomes_true(15s, () => week_summaries(afresh)[0] == "1 result due")
    expect shown_week(afresh) == "Week 2"
  })
}

test "a game that's called off shows its backers, and isn't due" {
  play(() => {
    (club, _) = club_of_four([jets, jets, jets, jets])
    wait_until(march(6, 12))
    club.enter(1, jets, :called_off)
    wait_until(march(8, 12))
    tab = club.ann.open_tab("/pools/{club.id}/games?week=1")
    expect backer_counts(tab) == ["Jets 4 backers"]
      and marked(tab) == []
      and week_summaries(tab)[0] == "Done"
    expect club.still_in().size == 4
  })
}

test "a week in which nobody picked is done, and has no counts or marks" {
  play(() => {
    (club, _) = club_of_four([])
    wait_until(march(8, 12))
    tab = club.ann.open_tab("/pools/{club.id}/games?week=1")
    expect week_summaries(tab)[0] == "Done" and backer_counts(tab) == [] and marked(tab) == []
    expect club.still_in().size == 4
  })
}

test "no result is due for a game that was removed" {
  play(() => {
    (club, _) = club_of_four([bears, rams, bears, bears])
    wait_until(march(3, 12))
    club.remove_game(1, rams)
    wait_until(march(8, 12))
    tab = club.open_games()
    expect backer_counts(tab) == ["Bears 3 backers"] and week_summaries(tab)[0] == "1 result due"
    tab.click("Lions won")
    expect week_summaries(tab)[0] == "Done"
    tab.click("Standings")
    expect tab.is_visible("Bo is the last fan standing")
  })
}

test "a late result, and its correction, change who is counted in the next week" {
  play(() => {
    (club, _) = club_of_four([bears, bears, lions, lions])
    club.pick_all(2, [jets, jets, rams])
    pass_deadline(2)
    tab = club.ann.open_tab("/pools/{club.id}/games?week=2")
    expect backer_counts(tab) == ["Jets 2 backers", "Rams 1 backer"]
    club.enter_winners(1, [bears])
    expect becomes_true(15s, () => backer_counts(tab) == ["Jets 2 backers"])
      and marked(tab) == ["Bills"]
    club.enter_winners(1, [lions])
    expect becomes_true(15s, () => backer_counts(tab) == ["Rams 1 backer"])
      and marked(tab) == ["Colts"]
  })
}

test "nothing is due once the pool has been won, whatever was penciled in" {
  play(() => {
    club = scheduled_club()
    club.pick_all(2, [jets, rams, colts])
    club.play_week(1, [bears, lions, lions], winners: [bears])
    pass_deadline(2)
    tab = club.ann.open_tab("/pools/{club.id}/games?week=2")
    expect backer_counts(tab) == [] and week_summaries(tab) == ["Done", "Done", "3 games"]
  })
}
