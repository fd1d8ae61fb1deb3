// Pasting a week's games: how each line is read, and then what Games does with it.
import messages
import test_tabs { BrowserTab, css }
import time
import server/scenarios
import ../share/games { Matchup }
import ../share/naming { TeamName }
import ../site/src/pasted_games { Mention, PastedGame, parse }
import ./main { play }
import ./pools
import ./screens { paste }
import ./sunday_club { Club, club_with_kickoffs, march, new_club }

fn matchups_in(teams: [Text], text: Str) -> List<Matchup> {
  parse(teams, text).map(game => game.matchup)
}

test "a game can be written either way round, in any case, and with cities" {
  teams: List<Text> = ["Bears", "Lions", "Sea Lions"]
  line = each(
    "Bears at Lions",
    " bears  @ LIONS\r\n",
    "Lions vs. Bears",
    "Chicago Bears at Detroit Lions",
  )
  expect matchups_in(teams, line) == [Matchup { away: 0, home: 1 }]
  expect matchups_in(teams, "\nSea Lions v Lions\n\n") == [Matchup { away: 1, home: 2 }]
  expect parse(teams, "Bears at Loins") fails e
    and e.message == "This pool has no team called “Loins”."
  expect parse(teams, "Bears Lions") fails e and e.message.starts_with("“Bears Lions” needs")
}

test "two games on one line aren't read as a third" {
  expect parse(["Bears", "Lions", "Jets", "Bills"], "Bears at Lions, Jets at Bills") fails e
    and e.message == "This pool has no team called “Lions, Jets at Bills”."
}

test "a bad time is refused, with the game that it's for" {
  written = each(
    "2027-02-30 15:00",
    "2027-03-04 24:00",
    "2027-03-04 8:15",
    "2027-03-04 08:15 PM",
    "2027-03-04",
    "2027-03-04 20",  // This isn't a city and the team called 20.
    "2027-03-04 Lions",
    "Thursday, March 4 at 8pm",
  )
  expect parse(["Bears", "Lions", "20"], "Bears at Lions, {written}") fails e
    and e.message.starts_with("Bears at Lions can't kick off at “{written}”.")
}

test "a line with several faults is refused for its teams, or else its time, or else its cities" {
  (line, start) = each(
    ("1. Bears at Loins, 2027-02-30 15:00", "This pool has no team called “Loins”."),
    ("1. Bears at Lions, 2027-02-30 15:00", "1. Bears at Lions can't kick off at"),
    ("1. Bears at Lions, Thursday", "1. Bears at Lions can't kick off at “Thursday”."),
    ("Bears at Lions, 8pm Jets at Bills", "This pool has no team called “Lions, 8pm Jets at"),
    ("Bears at Lions, Thu, 2027-03-04 20:15", "This pool has no team called “Lions, Thu”."),
  )
  expect parse(["Bears", "Lions", "Jets", "Bills"], line) fails e and e.message.starts_with(start)
}

// These can be mistaken for each other, for the word between two teams, or for a kickoff.
const awkward_teams: List<Text> = [
  "Lions", "Sea Lions", "Henry", "Henry V", "Men at Work", "Lions, 2nd XI",
]

type AwkwardTeam = Int where 0 <= it < 6

data WrittenGame {
  away: AwkwardTeam,
  home: AwkwardTeam,
  is_home_first: Bool,
  has_cities: Bool,
  kickoff_minute: u16?,
  ends_line: Bool,
}

fn kickoff_of(game: WrittenGame) -> Moment? {
  (time.parse("2027-02-20T00:00:00Z") else never) + 1m * Int(try game.kickoff_minute)
}

test "pasted games are read as they were meant, or refused if they share a line" (
  games: List<WrittenGame>,
) with messages.Intl = messages.English { offset: -5h } {
  var text = ""
  for game in games {
    city = if game.has_cities { "New York " } else { "" }
    (away, home) = ("{city}{awkward_teams[game.away]}", "{city}{awkward_teams[game.home]}")
    text += if game.is_home_first { "{home} vs {away}" } else { "{away} at {home}" }
    if kickoff_of(game) is some(kickoff) {
      local = kickoff - 5h
      text += ", {time.date(local)} " + "{time.time_of_day(local)}".first_bytes(5)
    }

    text += if game.ends_line { "\n" } else { " " }
  }

  if text.lines().size == games.size {
    expect matchups_in(awkward_teams, text)
      == games.map(it => Matchup { away: it.away, home: it.home, kickoff: kickoff_of(it) })
  } else {
    expect parse(awkward_teams, text) fails e and e.kind is :invalid
  }
}

// What might come before a team's name, and whether it could be part of a city's.
table Stray | word: Str    | is_plain: Bool {
  direction | "West"       | true
  saint     | "St."        | true
  accented  | "São"        | true
  team      | "Henry"      | true
  date      | "2027-03-04" | false
  hour      | "8pm"        | false
  wide      | "８時"       | false
  listed    | "Henry,"     | false
  comma     | ","          | false
}

data WrittenTeam { strays: List<Stray>, team: AwkwardTeam } where strays.size <= 2

fn WrittenTeam.lead(self) -> Text { @strays.map(stray => stray.word).join(" ") }

test "each pasted word is read, or is listed as ignored, or has its line refused" (
  first: WrittenTeam,
  second: WrittenTeam,
  is_home_first: Bool,
  has_kickoff: Bool,
) with messages.Intl = messages.English { offset: 0h } {
  sides = [first, second]
  names = sides.map(side => "{side.lead()} {awkward_teams[side.team]}")
  line = names.join(if is_home_first { " vs " } else { " at " })
    + if has_kickoff { ", 2027-03-04 20:15" } else { "" }
  if sides.all(side => side.strays.all(stray => stray.is_plain)) {
    (away, home) = if is_home_first { (second, first) } else { (first, second) }
    kickoff = if has_kickoff { time.parse("2027-03-04T20:15:00Z") } else { none }
    with_strays = sides.filter(side => not side.strays.is_empty())
    expect parse(awkward_teams, line) == [
      PastedGame {
        matchup: Matchup { away: away.team, home: home.team, kickoff },
        ignored: with_strays.map(side => Mention { city: side.lead(), team: side.team }),
      },
    ]
  } else if names[1].cut_last(',').1?.starts_with(" 2027") == true and not has_kickoff {
    // This ends as a kickoff would begin, so it's refused for its time, or for what's before that.
    expect parse(awkward_teams, line) fails e and e.kind is :invalid
  } else {
    expect parse(awkward_teams, "Lions at Henry\n{line}") fails e
      and e.message.starts_with("“{line.trim()}”")
  }
}

// ## Through the page

// Week 1 has no games.
fn open_empty_week(club: Club) -> BrowserTab {
  club.add_empty_week(1)
  club.open_games()
}

test "a team that the pool doesn't have refuses the paste, which can then be corrected"
    with scenarios, test_tabs {
  play(() => {
    tab = open_empty_week(new_club())
    paste(tab, "Jets at Bills\nColts v Rums")
    expect tab.is_visible("This pool has no team called “Rums”.")
    paste(tab, "Jets at Bills\nColts v Rams")
    expect tab.texts(css(".game-row p")) == ["Jets at Bills", "Rams at Colts"]
  })
}

test "pasted kickoffs are in the commissioner's time zone, and a bad one adds no game"
    with scenarios, test_tabs {
  play(() => {
    club = club_with_kickoffs()
    tab = club.tab_in("America/New_York", "Ann", "games")
    for title in ["Bears at Lions", "Jets at Bills", "Rams at Colts"] {
      tab.click("Remove {title}")
      tab.click("Remove it")
    }

    lines = "Jets at Bills\nRams at Colts, 2027-03-08 15:00\nBears at Lions, "

    // New York's clocks skip the second of these.
    for bad in ["2027-02-30 15:00", "2027-03-14 02:30"] {
      paste(tab, "{lines}{bad}")
      expect tab.has_text(css("main"), "Bears at Lions can't kick off at “{bad}”.")
      expect club.week(1).games.is_empty()
    }

    paste(tab, "{lines}2027-03-04 15:00")
    expect club.week(1).games.map(game => game.kickoff) == [none, march(8, 20), march(4, 20)]
  })
}

test "a digit or a comma before a team's name refuses the whole paste, and that line is quoted"
    with scenarios, test_tabs {
  play(() => {
    club = new_club()
    tab = open_empty_week(club)
    line = each(
      "2027-03-04 20:15 Bears at Lions",
      "Thu 8:15 PM Bears at Lions",
      "Bears at Lions, Jets",
      "Thu, 2027-03-04 20:15 Bears at Lions",
      "1. Bears at Lions, 2027-03-04 20:15",
    )
    paste(tab, "Rams at Colts\n{line}")
    expect club.week(1).games.is_empty()
    expect tab.has_text(css("main"), "“{line}” has a digit or a comma before a team's name.")
  })
}

test "once pasted games are added, the words that were ignored are listed"
    with scenarios, test_tabs {
  play(() => {
    club = new_club()
    for name in ["49ers", "Miami, Ohio", "Virginia", "Texas"] {
      club.ann.send(Server.pools.add_team(club.id, TeamName(name)))
    }

    tab = open_empty_week(club)
    paste(tab, "San Francisco 49ers at Miami, Ohio, 2027-03-04 20:15\nWest Virginia at North Texas")
    expect tab.texts(css(".game-row p")) == ["49ers at Miami, Ohio", "Virginia at Texas"]
    expect club.week(1).games.map(game => game.kickoff) == [march(4, 20, 15), none]
    expect tab.texts(css(".ignored li"))
      == ["“San Francisco” before 49ers", "“West” before Virginia", "“North” before Texas"]

    paste(tab, "Jets at Bills")
    expect club.week(1).games.size == 3 and tab.count(css(".ignored")) == 0
  })
}

test "ignored words aren't listed for a paste that's refused, and are for one that fills the week"
    with scenarios, test_tabs {
  play(() => {
    club = new_club()
    tab = open_empty_week(club)
    paste(tab, "Chicago Bears at Lions\nJets at Bears")
    expect tab.is_visible("Week 1 already has a game for Bears.")
      and tab.count(css(".ignored")) == 0
    paste(tab, "Chicago Bears at Lions\nJets at Bills\nColts v Los Angeles Rams")
    expect not tab.is_visible("Add these games")
    expect tab.texts(css(".ignored li")) == ["“Chicago” before Bears", "“Los Angeles” before Rams"]
  })
}

test "a time that the clocks repeat means the first, and ignored words go when the week is left"
    with scenarios, test_tabs {
  play(() => {
    club = new_club()
    club.add_week(1)
    club.add_empty_week(2, deadline: time.parse("2027-11-07T18:00:00Z"))
    tab = club.tab_in("America/New_York", "Ann", "games?week=2")
    paste(tab, "Chicago Bears at Lions, 2027-11-07 01:30")
    expect club.week(2).games.map(game => game.kickoff) == [time.parse("2027-11-07T05:30:00Z")]
    expect tab.texts(css(".ignored li")) == ["“Chicago” before Bears"]
    for week in ["#week-1", "#week-2"] { tab.click(css(week)) }
    expect tab.texts(css(".game-row p")) == ["Bears at Lions"] and tab.count(css(".ignored")) == 0
  })
}
