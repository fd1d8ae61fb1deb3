// Which week My picks and Games open on, and turn to.
import test_tabs { css }
import server/scenarios { wait }
import ./main { play }
import ./screens { backer_counts, shown_week, week_summaries }
import ./sunday_club {
  bears, club_of_four, deadline_of, jets, march, pass_deadline, rams, scheduled_club, wait_until,
}

with scenarios, test_tabs

test "a screen opens on the next week, or on the nearest to the one in its address" {
  play(() => {
    club = scheduled_club()
    club.play_week(1, [bears, bears, bears], winners: [bears])
    (query, week) = each(("", "Week 2"), ("?week=99", "Week 3"), ("?week=0", "Week 1"))
    expect shown_week(club.ann.open_tab("/pools/{club.id}/{each("picks", "games")}{query}")) == week
  })
}

test "with no result due, Games opens on the next week, or else on the last" {
  play(() => {
    (club, _) = club_of_four([])
    wait_until(march(8, 12))
    tab = club.open_games()
    expect shown_week(tab) == "Week 2" and week_summaries(tab)[0] == "Done"
    tab.click(css("#week-1"))
    expect shown_week(tab) == "Week 1"
    tab.close()

    pass_deadline(3)
    later = club.open_games()
    expect shown_week(later) == "Week 3" and week_summaries(later) == ["Done", "Done", "Done"]
  })
}

test "Games opens on the earliest week that has a result due" {
  play(() => {
    (club, di) = club_of_four([bears, bears, bears, bears])
    wait_until(march(9, 12))
    club.pick_all(2, [jets, jets, rams])
    club.pick(di, 2, rams)
    wait_until(march(15, 12))
    tab = club.open_games()
    expect week_summaries(tab) == ["1 result due", "2 results due", "3 games"]
    expect shown_week(tab) == "Week 1"
    tab.click("Bears won")
    expect shown_week(tab) == "Week 1"
    tab.reload()
    expect shown_week(tab) == "Week 2"
      and backer_counts(tab) == ["Jets 2 backers", "Rams 2 backers"]
  })
}

test "pressing Games while on Games turns to the week that has results due" {
  play(() => {
    club = scheduled_club()
    club.pick_all(1, [bears, bears, bears])
    club.pick_all(2, [jets, jets, rams])
    wait_until(march(14, 17, 55))
    tab = club.open_games()
    tab.click("Bears won")
    expect shown_week(tab) == "Week 1"
    wait_until(march(14, 18, 5))
    expect shown_week(tab) == "Week 1"
      and week_summaries(tab) == ["Done", "2 results due", "3 games"]
    if each(true, false) { tab.click(css("#week-2")) }
    tab.click("Games")
    expect shown_week(tab) == "Week 2"

    tab.click("Jets won")
    tab.click("Rams won")
    expect shown_week(tab) == "Week 2" and week_summaries(tab)[1] == "Done"
    tab.click("Games")
    expect shown_week(tab) == "Week 3"
  })
}

test "the week that My picks shows isn't carried over to Games" {
  play(() => {
    club = scheduled_club()
    club.play_week(1, [bears, bears], winners: [bears])
    tab = club.ann.open_tab("/pools/{club.id}/picks?week=1")
    tab.click("Games")
    expect shown_week(tab) == "Week 2"
  })
}

// ## Against a reload

type Happening = first_tab | last_tab | result | deadline | own_link

test "a section's own link chooses the week as a reload does, after any two things have happened" {
  set_time_limit(3m)
  play(() => {
    club = scheduled_club()
    for i, team in [bears, jets, rams] { club.pick_all(i + 1, [team, team, team]) }
    wait_until(deadline_of(2) - 1m)
    (label, section) = each(("Games", "games"), ("My picks", "picks"))
    tab = club.ann.open_tab("/pools/{club.id}/{section}")
    for happening in [each(Happening.all), each(Happening.all)] {
      match happening {
        :first_tab => tab.click(css("#week-1"))
        :last_tab => tab.click(css("#week-3"))
        :result => {
          is_due = club.game(1, bears).value.result is :undecided
          club.enter(1, bears, if is_due { :away_won } else { :undecided })
          wait(15s)
        }
        :deadline => wait(2m)
        :own_link => tab.click(label)
      }
    }

    tab.click(label)
    expect shown_week(tab) == shown_week(club.ann.open_tab("/pools/{club.id}/{section}"))
  })
}
