// What Games shows of each team's backers, and of the results that are due.
import test_tabs { BrowserTab, css }
import server/scenarios { TestClient, wait }
import ./account { joined }
import ./main { play }
import ./players
import ./schedule
import ./sunday_club {
  Club, bears, bills, club_with_kickoffs, colts, deadline_of, jets, lions, march, pass_deadline,
  rams, scheduled_club, wait_until,
}

with scenarios, test_tabs

// Di joins too. The picks are Ann's, Bo's, Cy's and Di's for week 1.
fn club_of_four(picks: [Int]) -> (Club, TestClient) {
  (club, di) = (scheduled_club(), joined("Di"))
  _ = di.send(Server.players.join(club.invitation()))
  for i, team in picks { club.pick([club.ann, club.bo, club.cy, di][i], 1, team) }
  (club, di)
}

fn open_games(club: Club) -> BrowserTab { club.ann.open_tab("/pools/{club.id}/games") }

// The teams that have a count.
fn counts(tab: BrowserTab) -> List<Text> { tab.texts(css(".backed-team:has(.badge)")) }

test "each backed team has a count, which stays once the result is in" {
  play(() => {
    (club, _) = club_of_four([bears, bears, lions, jets])
    wait_until(march(8, 12))
    tab = open_games(club)
    expect tab.texts(css(".game-row p"))
      == ["Bears 2 backers at Lions 1 backer", "Jets 1 backer at Bills", "Rams at Colts"]
    tab.click("Bears won")
    tab.click("Jets won")
    expect counts(tab) == ["Bears 2 backers", "Lions 1 backer", "Jets 1 backer"]
    tab.close()

    pass_deadline(2)
    later = club.ann.open_tab("/pools/{club.id}/games?week=1")
    expect later.is_visible("Final: Bears won")
    expect counts(later) == ["Bears 2 backers", "Lions 1 backer", "Jets 1 backer"]
  })
}

test "a game that has kicked off shows no backer until the deadline, and then needs no reload" {
  play(() => {
    club = club_with_kickoffs()
    club.pick_all(1, [bears, lions, rams])
    wait_until(deadline_of(1) - 10s)
    tab = open_games(club)
    expect tab.is_visible("Bears won") and counts(tab) == []
    wait(13s)
    expect counts(tab) == ["Bears 1 backer", "Lions 1 backer", "Rams 1 backer"]
  })
}

test "what someone had penciled in before they went out isn't counted" {
  play(() => {
    (club, _) = club_of_four([bears, bears, lions, jets])
    club.pick_all(2, [bills, bills, colts])
    pass_deadline(1)
    club.enter_winners(1, [bears, jets])
    pass_deadline(2)
    expect counts(open_games(club)) == ["Bills 2 backers"]
  })
}
