import test_tabs { css, open_tab }
import server/private_rows { Private }
import server/scenarios
import ./account { join_by_form, joined }
import ./board
import ./sunday_club { Club, bears, new_club, scheduled_club }
import ./main { play }

with scenarios

test "a new pool is listed for whoever started it, and for nobody else" {
  play(() => {
    (ann, bo) = (joined("ann"), joined("bo"))
    _ = ann.send(Server.pools.start("Sunday Club", ["Bears", "Lions"]))
    expect ann.send(Server.board.my_pools()).map(pool => pool.name) == ["Sunday Club"]
    expect bo.send(Server.board.my_pools()).is_empty()
  })
}

test "a pool needs from 2 to 200 teams, all with different names" {
  play(() => {
    ann = joined("ann")
    expect ann.send(Server.pools.start("Club", ["Bears"])) fails e
      and e.message == "Enter at least two teams."
    expect ann.send(Server.pools.start("Club", ["Bears", " bears"])) fails e
      and e.message == "There's already a team called Bears."
    expect ann.send(Server.pools.start("Club", List.filled_by(201, i => "Team {i}"))) fails e
      and e.message == "A pool can have up to 200 teams."
    _ = ann.send(Server.pools.start("Club", List.filled_by(200, i => "Team {i}")))

    id = ann.send(Server.pools.start("Club", List.filled_by(199, i => "Team {i}")))
    expect ann.send(Server.pools.add_team(id, "TEAM 7")) fails e
      and e.message == "There's already a team called Team 7."
    ann.send(Server.pools.add_team(id, "Bears"))
    expect ann.send(Server.pools.add_team(id, "Lions")) fails e
      and e.message == "A pool can have up to 200 teams."
  })
}

test "the commissioner renames the pool, and adds and renames teams" {
  play(() => {
    Club { id, ann, bo, .. } = new_club()
    _ = ann.send(Server.pools.rename(id, Edit.of("Sunday Club", "Monday Club")))
    ann.send(Server.pools.add_team(id, " Giants "))
    ann.send(Server.pools.rename_team(id, "Jets", "JETS"))
    expect ann.send(Server.pools.rename_team(id, "Rams", "colts")) fails e
      and e.message == "There's already a team called Colts."
    pool = bo.send(Server.pools.about(id))
    expect pool.name == "Monday Club"
    expect pool.teams == ["Bears", "Lions", "JETS", "Bills", "Rams", "Colts", "Giants"]
  })
}

test "only the commissioner changes a pool or deletes it" {
  play(() => {
    Club { id, ann, bo, .. } = new_club()
    expect bo.send(Server.pools.rename(id, Edit.of("Sunday Club", "Bo's"))) fails e
      and e.kind is :forbidden
    expect bo.send(Server.pools.add_team(id, "Giants")) fails e and e.kind is :forbidden
    expect bo.send(Server.pools.rename_team(id, "Jets", "Giants")) fails e and e.kind is :forbidden
    expect bo.send(Server.pools.delete(id)) fails e and e.kind is :forbidden
    ann.send(Server.pools.delete(id))
    expect bo.send(Server.board.my_pools()).is_empty()
  })
}

test "deleting a pool deletes all of its rows, and none of another's" {
  var db = State {}
  for id in ["1", "10"] {
    db.pools.put(id, Pool { name: "Club", commissioner_id: "ann", invitation: id, teams: [] })
    db.players.put((id, "ann"), Player { joined_at: Moment.epoch() })
    db.weeks.put((id, 1), games.Week { number: 1, deadline: Moment.epoch() })
    db.picks.put((id, "ann", 1), Private("ann", state.Pick { team: 0 }))
  }

  delete(backend.fake_user("ann"), edit db, "1")
  expect db.pools.all().keys() == ["10"]
  expect (db.players.size(), db.weeks.size(), db.picks.size()) == (1, 1, 1)
}

// ## Through the page

test "a newcomer starts a pool with pro football's teams, or with their own" with test_tabs {
  play(() => {
    tab = open_tab("/")
    join_by_form(tab, "Ann")
    expect tab.has_text(css("main"), "You aren't in a pool yet.")
    tab.click("Start a pool")
    expect tab.has_text(css("form"), "32 teams.")
    tab.type("Pool name", "Quiz League")
    tab.click("Clear")
    tab.click("Start the pool")
    expect tab.is_visible("Enter at least two teams.")
    tab.paste("Teams", "Owls, Foxes, Hares,")
    expect tab.has_text(css("form"), "3 teams.")
    tab.click("Start the pool")
    tab.visit("/")
    expect tab.texts(css(".pool-card > *")) == ["Quiz League", "1 of 1 still standing", "You're in"]
  })
}

test "the commissioner changes the settings, and deletes a pool that's under way" with test_tabs {
  play(() => {
    club = scheduled_club()
    tab = club.ann.open_tab("/pools/{club.id}/about")
    tab.click("Settings")
    tab.type("Pool name", "Monday Club")
    tab.click("Rename the pool")
    tab.type("Another team", "Gaints")
    tab.click("Add the team")
    tab.type("Team to rename", "Gaints")
    tab.type("Its new name", "Giants")
    tab.click("Rename the team")
    season = club.season(club.bo)
    expect season.pool_name == "Monday Club" and season.teams[5..] == ["Colts", "Giants"]
    tab.close()

    club.play_week(1, [bears], winners: [bears])
    later = club.ann.open_tab("/pools/{club.id}/about/settings")
    expect later.is_visible("The first deadline has passed, so the teams' names are fixed.")
    later.type("Pool name", "Friday Club")
    later.click("Rename the pool")
    later.type("Another team", "Saints")
    later.click("Add the team")
    pool = club.bo.send(Server.pools.about(club.id))
    expect pool.name == "Friday Club" and pool.teams[6..] == ["Giants", "Saints"]

    later.click("Delete the pool")
    later.click("Delete it")
    expect later.address() == "/" and later.has_text(css("main"), "You aren't in a pool yet.")
  })
}
