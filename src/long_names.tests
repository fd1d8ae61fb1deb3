// A team's name wraps, and is never cut short.
import test_tabs { BrowserTab, css }
import server/scenarios
import ../share/games { Matchup }
import ../share/naming { TeamName }
import ./main { play }
import ./pools
import ./screens { paste }
import ./sunday_club { Club, bears, bills, colts, jets, lions, march, new_club, rams, wait_until }

with scenarios, test_tabs

const city = 6
const united = 7

const clubs: List<TeamName> = [
  "Manchester City",
  "Manchester United",
  "Borussia Mönchengladbach Women",
  "Wolverhampton Wanderers Women",
]

// Two of three weeks have been played. Ann and Bo won with the first two of these teams, and the
// other two meet in each week.
fn club_with(names: [TeamName]) -> Club {
  club = new_club()
  for name in names[..2] { club.ann.send(Server.pools.add_team(club.id, name)) }
  club.ann.send(Server.pools.rename_team(club.id, "Rams", names[2]))
  club.ann.send(Server.pools.rename_team(club.id, "Colts", names[3]))
  for number in 1..=3 {
    club.add_week(number, games: [
      Matchup { away: city, home: bears },
      Matchup { away: lions, home: united },
      Matchup { away: jets, home: bills },
      Matchup { away: rams, home: colts },
    ])
  }

  club.play_week(1, [city, united, jets], winners: [city, united, jets])
  club.play_week(2, [united, city, bills], winners: [city, united, bills])
  club
}

fn is_cut(tab: BrowserTab, selector: Str) -> Bool { tab.overflows_horizontally(css(selector)) }

test "real clubs' names are whole in the grids and in My picks" {
  set_time_limit(2m)
  play(() => {
    club = club_with(clubs)
    tab = club.cy.open_tab("/pools/{club.id}")
    tab.resize(each(390, 660, 844, 1366), 900)
    for screen in ["", "teams", "picks", "picks/planner"] {
      tab.visit("/pools/{club.id}/{screen}")
      expect clubs[..2].all(name => tab.texts(css(".team-name")).has(name))
      expect (screen, is_cut(tab, "html, td, .team-name, .pick-button")) == (screen, false)
    }

    expect tab.texts(css(".pick-button")).has("at Wolverhampton Wanderers Women")
  })
}

test "Games shows all four of a game's result buttons, with no sideways scrolling" {
  set_time_limit(2m)
  play(() => {
    club = club_with(clubs)
    tab = club.ann.open_tab("/pools/{club.id}/games?week=2")
    for width in [390, 660, 844, 1366] {
      tab.resize(width, 900)
      buttons = tab.bounding_boxes(css(".results button"))
      expect buttons.size == 16
      expect (width, buttons.all(box => box.x >= 0 and box.x + box.width <= F64(width)))
        == (width, true)
      expect (width, is_cut(tab, "html, .game-row, .results button")) == (width, false)
    }
  })
}

// ## Every screen

// These are on either side of each width at which the layout changes.
const widths = [390, 511, 512, 639, 640, 660, 768, 769, 844, 1024, 1366, 1920]

// Whatever holds text. That leaves out the boxes that scroll the grids and the row of weeks.
const holders = ":is(html, main, dialog, form, ul, li, td, th, h1, h2, p, button, select, span, small):not(.sr-only, .crowd *)"

fn expect_nothing_cut(tab: BrowserTab, showing: Str) {
  for width in widths {
    tab.resize(width, 900)
    expect (showing, width, is_cut(tab, holders)) == (showing, width, false)
    if tab.count(css(".team-name")) > 0 {
      is_too_wide = tab.bounding_boxes(css(".team-name")).any(box => box.width > F64(width - 32))
      expect (showing, width, is_too_wide) == (showing, width, false)
    }
  }
}

// The longest that are allowed, in the widest letter, with and without a place to break.
fn widest_names(gap: Str) -> List<TeamName> {
  List.filled_by(4, i => TeamName("{"W".repeat(14)}{gap}{"W".repeat(14)}{i}"))
}

test "nothing is cut short on any of a pool's screens, at any width" {
  set_time_limit(5m)
  play(() => {
    club = club_with(each(clubs, widest_names(" "), widest_names("W")))
    club.pick(club.ann, 3, colts)
    for number in 4..=12 { club.add_week(number) }
    tab = club.ann.open_tab("/pools/{club.id}")
    weeks = ["picks", "games"].flat_map(screen => [1, 2, 3].map(n => "{screen}?week={n}"))
    for screen in weeks + ["", "teams", "picks/planner", "about/settings"] {
      tab.visit("/pools/{club.id}/{screen}")
      expect_nothing_cut(tab, screen)
    }
  })
}

test "nor is it in a question, a notice or a refusal that names a team" {
  set_time_limit(5m)
  play(() => {
    names = each(clubs, widest_names("W"))
    club = club_with(names)
    club.pick(club.ann, 3, colts)
    club.add_empty_week(4)
    (away, home) = (names[2], names[3])
    tab = club.ann.open_tab("/pools/{club.id}/games?week=4")
    for line in ["8pm {away} at {home}", "{"W".repeat(40)} {away} at {home}"] {
      paste(tab, line)
      expect_nothing_cut(tab, line)
    }

    tab.type("Away team", names[0])
    expect_nothing_cut(tab, "a chosen team")
    for button in ["Set kickoff of {away} at {home}", "Remove {away} at {home}"] {
      tab.click(button)
      expect_nothing_cut(tab, button)
      tab.click("Cancel")
    }

    tab.visit("/pools/{club.id}/picks?week=4")
    tab.click("{home} in week 4")
    expect_nothing_cut(tab, "moving a team")
    tab.visit("/pools/{club.id}/picks?week=3")
    tab.click("{away} in week 3")
    expect tab.is_visible("Your week 3 pick is {away}.")
    expect_nothing_cut(tab, "the notice of a pick")

    tab.visit("/new")
    tab.type("Teams", away)
    tab.press("enter")
    expect tab.has_text(css("form"), "33 teams")
    expect_nothing_cut(tab, "a new pool's teams")
    tab.close()

    club.set_kickoff(3, rams, march(18, 20))
    wait_until(march(19, 12))
    club.enter_winners(3, [rams])
    for screen in ["", "picks"] {
      later = club.ann.open_tab("/pools/{club.id}/{screen}")
      expect later.has_text(css("main"), "{away} won.")
      expect_nothing_cut(later, "an early result")
    }
  })
}
