// How long a player with no pick is given, and what they're told if they have no team left.
import test_tabs { BrowserTab, css }
import server/scenarios { TestClient, wait }
import ../share/games { Matchup }
import ./board { grid }
import ./main { play }
import ./schedule
import ./sunday_club {
  Club, bears, bills, colts, deadline_of, jets, lions, march, new_club, pass_deadline, plain_texts,
  rams, wait_until,
}

with scenarios, test_tabs

// Week 3 has just Bears at Lions on Thursday the 18th, and Jets at Bills. It's the Monday before,
// and Bo has spent the Jets and one more team.
fn club_in_week_3(also_spent: Int) -> Club {
  club = new_club()
  for number in 1..=2 { club.add_week(number, deadline_of(number)) }
  club.ann.send(Server.schedule.add_week(club.id, 3, deadline_of(3)))
  club.ann.send(Server.schedule.add_games(club.id, 3, [
    Matchup { away: bears, home: lions, kickoff: march(18, 20) },
    Matchup { away: jets, home: bills },
  ]))
  club.add_week(4, deadline_of(4))
  club.play_week(1, [rams, jets, rams], winners: [rams, jets])
  club.play_week(2, [colts, also_spent, colts], winners: [colts, also_spent])
  wait_until(march(15, 12))
  club
}

// The list of pools, the standings and My picks.
fn open_screens(club: Club, player: TestClient) -> List<BrowserTab> {
  [
    player.open_tab("/"),
    player.open_tab("/pools/{club.id}"),
    player.open_tab("/pools/{club.id}/picks"),
  ]
}

fn expect_to_be_asked(club: Club, player: TestClient, until: Str) {
  [home, standings, picks] = open_screens(club, player) else never
  for tab in [home, standings] {
    expect tab.is_visible("Week 3 needs your pick") and tab.has_text(css("main"), "Locks {until}")
  }

  expect standings.is_visible("Make your pick")
  expect picks.texts(css("main h2")) == ["Who wins in week 3?"]
  expect plain_texts(picks, "[role=tabpanel] hgroup p")[0].contains("until {until}")
  for tab in [home, standings, picks] { tab.close() }
}

const no_team_left = "You have no team left to pick in week 3"

test "each player is given until the last game locks in which they could pick a team" {
  set_time_limit(2m)
  play(() => {
    club = club_in_week_3(also_spent: bills)
    expect_to_be_asked(club, club.bo, until: "Thu, Mar 18, 8:00")
    expect_to_be_asked(club, club.ann, until: "Sun, Mar 21, 6:00")
  })
}

test "once my last chance has gone, no screen asks for a pick, or says that I'm through" {
  set_time_limit(2m)
  play(() => {
    club = club_in_week_3(also_spent: bills)
    wait_until(march(18, 20) - 10s)
    [home, standings, picks] = open_screens(club, club.bo) else never
    expect standings.is_visible("Make your pick")
    wait(13s)
    expect home.texts(css(".pool-card > *"))[2..] == [no_team_left]
    expect standings.texts(css(".my-status > *"))
      == [no_team_left, "Having no pick counts as a loss."]
    expect grid(standings)[1] == "Bo (you) Alive | No team left | Bills | Jets"
    expect picks.texts(css("[role=tabpanel] hgroup > *"))
      == [no_team_left, "Having no pick counts as a loss."]
    for tab in [home, standings, picks] {
      expect tab.count(css(".gold, .pick-button:not([disabled])")) == 0
      tab.close()
    }

    for player in [club.ann, club.cy] { club.pick(player, 3, jets) }
    pass_deadline(3)
    club.enter_winners(3, [jets])
    expect club.still_in() == ["Ann", "Cy"]
  })
}

test "a team that I could still move from a later week counts" {
  set_time_limit(2m)
  play(() => {
    club = club_in_week_3(also_spent: bears)
    club.pick(club.bo, 4, bills)
    expect_to_be_asked(club, club.bo, until: "Sun, Mar 21, 6:00")
    wait_until(march(19, 12))
    expect_to_be_asked(club, club.bo, until: "Sun, Mar 21, 6:00")
  })
}
