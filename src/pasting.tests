// Pasting a week's games.
import test_tabs { BrowserTab, css }
import time
import server/scenarios
import ../share/naming { TeamName }
import ./main { play }
import ./pools
import ./screens { paste }
import ./sunday_club { Club, club_with_kickoffs, march, new_club }

with scenarios, test_tabs

// Week 1 has no games.
fn open_empty_week(club: Club) -> BrowserTab {
  club.add_empty_week(1)
  club.open_games()
}

test "a team that the pool doesn't have refuses the paste, which can then be corrected" {
  play(() => {
    tab = open_empty_week(new_club())
    paste(tab, "Jets at Bills\nColts v Rums")
    expect tab.is_visible("This pool has no team called “Rums”.")
    paste(tab, "Jets at Bills\nColts v Rams")
    expect tab.texts(css(".game-row p")) == ["Jets at Bills", "Rams at Colts"]
  })
}

test "pasted kickoffs are in the commissioner's time zone, and a bad one adds no game" {
  play(() => {
    club = club_with_kickoffs()
    tab = club.tab_in("America/New_York", "Ann", "games")
    for title in ["Bears at Lions", "Jets at Bills", "Rams at Colts"] {
      tab.click("Remove {title}")
      tab.click("Remove it")
    }

    lines = "Jets at Bills\nRams at Colts, 2027-03-08 15:00\nBears at Lions, "

    // New York's clocks skip the second of these.
    for bad in ["2027-02-30 15:00", "2027-03-14 02:30"] {
      paste(tab, "{lines}{bad}")
      expect tab.has_text(css("main"), "Bears at Lions can't kick off at “{bad}”.")
      expect club.week(1).games.is_empty()
    }

    paste(tab, "{lines}2027-03-04 15:00")
    expect club.week(1).games.map(game => game.kickoff) == [none, march(8, 20), march(4, 20)]
  })
}

test "a digit or a comma before a team's name refuses the whole paste, and that line is quoted" {
  play(() => {
    club = new_club()
    tab = open_empty_week(club)
    line = each(
      "2027-03-04 20:15 Bears at Lions",
      "Thu 8:15 PM Bears at Lions",
      "Bears at Lions, Jets",
      "Thu, 2027-03-04 20:15 Bears at Lions",
      "1. Bears at Lions, 2027-03-04 20:15",
    )
    paste(tab, "Rams at Colts\n{line}")
    expect club.week(1).games.is_empty()
    expect tab.has_text(css("main"), "“{line}” has a digit or a comma before a team's name.")
  })
}

test "once pasted games are added, the words that were ignored are listed" {
  play(() => {
    club = new_club()
    for name in ["49ers", "Miami, Ohio", "Virginia", "Texas"] {
      club.ann.send(Server.pools.add_team(club.id, TeamName(name)))
    }

    tab = open_empty_week(club)
    paste(tab, "San Francisco 49ers at Miami, Ohio, 2027-03-04 20:15\nWest Virginia at North Texas")
    expect tab.texts(css(".game-row p")) == ["49ers at Miami, Ohio", "Virginia at Texas"]
    expect club.week(1).games.map(game => game.kickoff) == [march(4, 20, 15), none]
    expect tab.texts(css(".ignored li"))
      == ["“San Francisco” before 49ers", "“West” before Virginia", "“North” before Texas"]

    paste(tab, "Jets at Bills")
    expect club.week(1).games.size == 3 and tab.count(css(".ignored")) == 0
  })
}

test "ignored words aren't listed for a paste that's refused, and are for one that fills the week" {
  play(() => {
    club = new_club()
    tab = open_empty_week(club)
    paste(tab, "Chicago Bears at Lions\nJets at Bears")
    expect tab.is_visible("Week 1 already has a game for Bears.")
      and tab.count(css(".ignored")) == 0
    paste(tab, "Chicago Bears at Lions\nJets at Bills\nColts v Los Angeles Rams")
    expect not tab.is_visible("Add these games")
    expect tab.texts(css(".ignored li")) == ["“Chicago” before Bears", "“Los Angeles” before Rams"]
  })
}

test "a time that the clocks repeat means the first, and ignored words go when the week is left" {
  play(() => {
    club = new_club()
    club.add_week(1)
    club.add_empty_week(2, deadline: time.parse("2027-11-07T18:00:00Z"))
    tab = club.tab_in("America/New_York", "Ann", "games?week=2")
    paste(tab, "Chicago Bears at Lions, 2027-11-07 01:30")
    expect club.week(2).games.map(game => game.kickoff) == [time.parse("2027-11-07T05:30:00Z")]
    expect tab.texts(css(".ignored li")) == ["“Chicago” before Bears"]
    for week in ["#week-1", "#week-2"] { tab.click(css(week)) }
    expect tab.texts(css(".game-row p")) == ["Bears at Lions"] and tab.count(css(".ignored")) == 0
  })
}
