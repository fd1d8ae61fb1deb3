// A team's name wraps, and is never cut short.
import test_tabs { BrowserTab, css }
import server/scenarios
import ../share/games { Matchup }
import ../share/naming { TeamName }
import ./main { play }
import ./pools
import ./schedule
import ./sunday_club { Club, bears, bills, colts, deadline_of, jets, lions, new_club, rams }

with scenarios, test_tabs

const city = 6
const united = 7

const clubs: List<TeamName> = [
  "Manchester City",
  "Manchester United",
  "Borussia Mönchengladbach Women",
  "Wolverhampton Wanderers Women",
]

// Two of three weeks have been played. Ann and Bo won with the first two of these teams, and the
// other two meet in each week.
fn club_with(names: [TeamName]) -> Club {
  club = new_club()
  for name in names[..2] { club.ann.send(Server.pools.add_team(club.id, name)) }
  club.ann.send(Server.pools.rename_team(club.id, "Rams", names[2]))
  club.ann.send(Server.pools.rename_team(club.id, "Colts", names[3]))
  for number in 1..=3 {
    club.ann.send(Server.schedule.add_week(club.id, number, deadline_of(number)))
    club.ann.send(Server.schedule.add_games(club.id, number, [
      Matchup { away: city, home: bears },
      Matchup { away: lions, home: united },
      Matchup { away: jets, home: bills },
      Matchup { away: rams, home: colts },
    ]))
  }

  club.play_week(1, [city, united, jets], winners: [city, united, jets])
  club.play_week(2, [united, city, bills], winners: [city, united, bills])
  club
}

fn is_cut(tab: BrowserTab, selector: Str) -> Bool { tab.overflows_horizontally(css(selector)) }

test "real clubs' names are whole in the grids and in My picks" {
  set_time_limit(2m)
  play(() => {
    club = club_with(clubs)
    tab = club.cy.open_tab("/pools/{club.id}")
    tab.resize(each(390, 660, 844, 1366), 900)
    for screen in ["", "teams", "picks", "picks/planner"] {
      tab.visit("/pools/{club.id}/{screen}")
      expect clubs[..2].all(name => tab.texts(css(".team-name")).has(name))
      expect (screen, is_cut(tab, "html, td, .team-name, .pick-button")) == (screen, false)
    }

    expect tab.texts(css(".pick-button")).has("at Wolverhampton Wanderers Women")
  })
}

test "Games shows all four of a game's result buttons, with no sideways scrolling" {
  set_time_limit(2m)
  play(() => {
    club = club_with(clubs)
    tab = club.ann.open_tab("/pools/{club.id}/games?week=2")
    for width in [390, 660, 844, 1366] {
      tab.resize(width, 900)
      buttons = tab.bounding_boxes(css(".results button"))
      expect buttons.size == 16
      expect (width, buttons.all(box => box.x >= 0 and box.x + box.width <= F64(width)))
        == (width, true)
      expect (width, is_cut(tab, "html, .game-row, .results button")) == (width, false)
    }
  })
}
