// What fits a screen, as measured in Chromium. A name wraps, and is never cut short.
import test_tabs { BrowserTab, css }
import server/scenarios
import ../share/games { Matchup }
import ../share/naming { TeamName }
import ./account { joined }
import ./main { play }
import ./pools
import ./screens { paste }
import ./sunday_club {
  Club, bears, bills, club_of_four, club_with_kickoffs, colts, jets, lions, march, new_club, rams,
  rename, scheduled_club, wait_until,
}

with scenarios, test_tabs

fn is_cut(tab: BrowserTab, selector: Str) -> Bool { tab.overflows_horizontally(css(selector)) }

// ## On a phone

// Whether all of the table's nth column is in view, with nothing in it cut short.
fn shows_whole_column(tab: BrowserTab, n: Int) -> Bool {
  cells: Text = ".board tr:not([aria-hidden]) > :nth-child({n})"
  frame = tab.bounding_box(css(".board"))
  tab.bounding_boxes(css(cells)).all(cell => cell.x + cell.width <= frame.x + frame.width)
    and not is_cut(tab, "html, {cells}, {cells} *")
}

test "a phone shows the latest played week and the first rival, with no sideways scrolling" {
  set_time_limit(2m)
  play(() => {
    club = scheduled_club()
    name = each("Lions", "Commanders", "WWWWWWWWWWWWWWWWWWWWWWWWWWWWWW")
    club.ann.send(Server.pools.rename_team(club.id, "Lions", name))
    club.play_week(1, [bears, bears, jets], winners: [bears, jets])
    club.play_week(2, [rams, lions, lions], winners: [rams, lions])
    tab = club.ann.open_tab("/pools/{club.id}")
    tab.resize(390, 844)
    expect tab.texts(css("tr > :nth-child(3)")) == ["Week 2", "Rams", name, name]
    expect tab.count(css("td:nth-child(3) [aria-label=won]")) == 3
    expect [1, 2, 3].all(n => shows_whole_column(tab, n))

    tab.click("Teams left")
    expect tab.texts(css("tr > :nth-child(4)"))
      == ["Bo", "Used week 2", "Used week 1", "Has it", "Has it", "Has it", "Has it"]
    expect [1, 2, 3, 4].all(n => shows_whole_column(tab, n))
  })
}

test "My picks and Games fit a phone, before a kickoff and after it" {
  set_time_limit(2m)
  play(() => {
    club = club_with_kickoffs()
    name = each("Lions", "WWWWWWWWWWWWWWWWWWWWWWWWWWWWWW")
    club.ann.send(Server.pools.rename_team(club.id, "Lions", name))
    club.pick(club.ann, 1, lions)
    wait_until(march(5, 12))
    tab = club.ann.open_tab("/pools/{club.id}")
    tab.resize(390, 844)
    for screen in ["picks?week=1", "picks?week=2", "games?week=1", "games?week=2"] {
      tab.visit("/pools/{club.id}/{screen}")
      expect tab.count(css(".kickoff")) == 2
      expect (screen, is_cut(tab, "html, main li, .kickoff")) == (screen, false)
    }
  })
}

test "every count and mark is whole on a phone" {
  set_time_limit(2m)
  play(() => {
    (club, _) = club_of_four([bears, bears, lions, jets])
    padding = "W".repeat(each(0, 25))
    for team in ["Bears", "Lions"] {
      club.ann.send(Server.pools.rename_team(club.id, team, TeamName("{team}{padding}")))
    }

    club.set_kickoff(1, bears, march(4, 20))
    wait_until(march(8, 12))
    tab = club.open_games()
    tab.resize(390, 844)
    badges = tab.bounding_boxes(css(".game-row .badge"))
    expect badges.size == 5 and badges.all(box => box.x >= 0 and box.x + box.width <= 390)
    expect not is_cut(tab, "html, main li, .game-row .badge, [role=tab]")
  })
}

// ## Long names

test "a long name's number isn't cut off" {
  play(() => {
    club = scheduled_club()
    for player in [club.bo, club.cy] { rename(player, "Michael Featherstonehaugh-Cholmondeley") }
    tab = club.ann.open_tab("/pools/{club.id}")
    tab.resize(each(390, 1280), 844)
    expect not is_cut(tab, "td:has(.fan), .fan, .fan b")
    tab.click("Teams left")
    expect not is_cut(tab, "th:nth-child(n + 3), th:nth-child(n + 3) *")
    tab.click("Pool")
    expect not is_cut(tab, "html, .player-name")
  })
}

// The table draws only the rows that it expects to be in view.
test "scrolling reaches every row, though names that wrap make some rows taller" {
  set_time_limit(2m)
  play(() => {
    ann = joined("Ann")
    (from, to) = each((0, 1), (0, 100), (100, 200))
    teams = List.filled_by(
      200,
      i => TeamName(i.zero_pad(3).pad_end(if from <= i < to { 30 } else { 3 }, fill: 'W')),
    )
    id = ann.send(Server.pools.start("Largest", teams))
    (screen, width) = each(("teams", 390), ("picks/planner", 1366))
    tab = ann.open_tab("/pools/{id}/{screen}")
    tab.resize(width, 844)
    names = css(".board .team-name")
    var seen = Set<Text>()
    for _ in 0..50 {
      (frame, shown) = (tab.bounding_box(css(".board")), tab.texts(names))
      for i, box in tab.bounding_boxes(names) {
        if box.overlaps(frame) { _ = seen.add(shown[i]) }
      }

      tab.scroll_by(css(".board"), 0.0, 500.0)
    }

    expect teams.filter(team => not seen.has(team)) == []
  })
}

const city = 6
const united = 7

const clubs: List<TeamName> = [
  "Manchester City",
  "Manchester United",
  "Borussia Mönchengladbach Women",
  "Wolverhampton Wanderers Women",
]

// Two of three weeks have been played. Ann and Bo won with the first two of these teams, and the
// other two meet in each week.
fn club_with(names: [TeamName]) -> Club {
  club = new_club()
  for name in names[..2] { club.ann.send(Server.pools.add_team(club.id, name)) }
  club.ann.send(Server.pools.rename_team(club.id, "Rams", names[2]))
  club.ann.send(Server.pools.rename_team(club.id, "Colts", names[3]))
  for number in 1..=3 {
    club.add_week(number, games: [
      Matchup { away: city, home: bears },
      Matchup { away: lions, home: united },
      Matchup { away: jets, home: bills },
      Matchup { away: rams, home: colts },
    ])
  }

  club.play_week(1, [city, united, jets], winners: [city, united, jets])
  club.play_week(2, [united, city, bills], winners: [city, united, bills])
  club
}

test "real clubs' names are whole in the grids and in My picks" {
  set_time_limit(2m)
  play(() => {
    club = club_with(clubs)
    tab = club.cy.open_tab("/pools/{club.id}")
    tab.resize(each(390, 660, 844, 1366), 900)
    for screen in ["", "teams", "picks", "picks/planner"] {
      tab.visit("/pools/{club.id}/{screen}")
      expect clubs[..2].all(name => tab.texts(css(".team-name")).has(name))
      expect (screen, is_cut(tab, "html, td, .team-name, .pick-button")) == (screen, false)
    }

    expect tab.texts(css(".pick-button")).has("at Wolverhampton Wanderers Women")
  })
}

test "Games shows all four of a game's result buttons, with no sideways scrolling" {
  set_time_limit(2m)
  play(() => {
    club = club_with(clubs)
    tab = club.ann.open_tab("/pools/{club.id}/games?week=2")
    for width in [390, 660, 844, 1366] {
      tab.resize(width, 900)
      buttons = tab.bounding_boxes(css(".results button"))
      expect buttons.size == 16
      expect (width, buttons.all(box => box.x >= 0 and box.x + box.width <= F64(width)))
        == (width, true)
      expect (width, is_cut(tab, "html, .game-row, .results button")) == (width, false)
    }
  })
}

// ## Every screen

// These are on either side of each width at which the layout changes.
const widths = [390, 511, 512, 639, 640, 660, 768, 769, 844, 1024, 1366, 1920]

// Whatever holds text. That leaves out the boxes that scroll the grids and the row of weeks.
const holders = ":is(html, main, dialog, form, ul, li, td, th, h1, h2, p, button, select, span, small):not(.sr-only, .crowd *)"

fn expect_nothing_cut(tab: BrowserTab, showing: Str) {
  for width in widths {
    tab.resize(width, 900)
    expect (showing, width, is_cut(tab, holders)) == (showing, width, false)
    if tab.count(css(".team-name")) > 0 {
      is_too_wide = tab.bounding_boxes(css(".team-name")).any(box => box.width > F64(width - 32))
      expect (showing, width, is_too_wide) == (showing, width, false)
    }
  }
}

// The longest that are allowed, in the widest letter, with and without a place to break.
fn widest_names(gap: Str) -> List<TeamName> {
  List.filled_by(4, i => TeamName("{"W".repeat(14)}{gap}{"W".repeat(14)}{i}"))
}

test "nothing is cut short on any of a pool's screens, at any width" {
  set_time_limit(5m)
  play(() => {
    club = club_with(each(clubs, widest_names(" "), widest_names("W")))
    club.pick(club.ann, 3, colts)
    for number in 4..=12 { club.add_week(number) }
    tab = club.ann.open_tab("/pools/{club.id}")
    weeks = ["picks", "games"].flat_map(screen => [1, 2, 3].map(n => "{screen}?week={n}"))
    for screen in weeks + ["", "teams", "picks/planner", "about/settings"] {
      tab.visit("/pools/{club.id}/{screen}")
      expect_nothing_cut(tab, screen)
    }
  })
}

test "nor is it in a question, a notice or a refusal that names a team" {
  set_time_limit(5m)
  play(() => {
    names = each(clubs, widest_names("W"))
    club = club_with(names)
    club.pick(club.ann, 3, colts)
    club.add_empty_week(4)
    (away, home) = (names[2], names[3])
    tab = club.ann.open_tab("/pools/{club.id}/games?week=4")
    for line in ["8pm {away} at {home}", "{"W".repeat(40)} {away} at {home}"] {
      paste(tab, line)
      expect_nothing_cut(tab, line)
    }

    tab.type("Away team", names[0])
    expect_nothing_cut(tab, "a chosen team")
    for button in ["Set kickoff of {away} at {home}", "Remove {away} at {home}"] {
      tab.click(button)
      expect_nothing_cut(tab, button)
      tab.click("Cancel")
    }

    tab.visit("/pools/{club.id}/picks?week=4")
    tab.click("{home} in week 4")
    expect_nothing_cut(tab, "moving a team")
    tab.visit("/pools/{club.id}/picks?week=3")
    tab.click("{away} in week 3")
    expect tab.is_visible("Your week 3 pick is {away}.")
    expect_nothing_cut(tab, "the notice of a pick")

    tab.visit("/new")
    tab.type("Teams", away)
    tab.press("enter")
    expect tab.has_text(css("form"), "33 teams")
    expect_nothing_cut(tab, "a new pool's teams")
    tab.close()

    club.set_kickoff(3, rams, march(18, 20))
    wait_until(march(19, 12))
    club.enter_winners(3, [rams])
    for screen in ["", "picks"] {
      later = club.ann.open_tab("/pools/{club.id}/{screen}")
      expect later.has_text(css("main"), "{away} won.")
      expect_nothing_cut(later, "an early result")
    }
  })
}
