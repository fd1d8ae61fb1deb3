import tasks
import test_tabs { css }
import server/backend { fake_user }
import server/scenarios { set_disk_fault, wait }
import ./main { play }
import ./screens { paste }
import ./state { Player, Pool }
import ./sunday_club {
  Club, bears, deadline_of, jets, lions, march, new_club, pass_deadline, scheduled_club, wait_until,
}

with scenarios

const too_soon = "Players need an hour's notice, so choose a time at least an hour away."

test "a deadline is in the future, and between its neighbors'" {
  play(() => {
    club = scheduled_club()
    expect club.add_empty_week(4, deadline: deadline_of(0)) fails e and e.message == too_soon
    expect club.add_empty_week(4, deadline: deadline_of(3)) fails e
      and e.message == "Choose a time after week 3's deadline."
    expect club.add_empty_week(4, deadline: deadline_of(9_000)) fails e
      and e.message == "Choose a time in the next five years."
    expect club.add_empty_week(each(3, 5), deadline: deadline_of(4)) fails e
      and e.message == "The weeks have changed since you saw them."
    expect club.move_deadline(1, deadline_of(2)) fails e
      and e.message == "Choose a time before week 2's deadline."
  })
}

test "the commissioner can't pick and then spring the deadline on the others" {
  play(() => {
    club = scheduled_club()
    club.pick(club.ann, 1, bears)
    sprung = Edit.of(deadline_of(1), Clock.now() + 1m)
    _ = club.ann.post_call(Server.schedule.move_deadline(club.id, 1, sprung))
    wait(2m)
    expect club.season(club.bo).may_pick(1)
  })
}

// A scene's requests take a moment to arrive, so this calls the mutations with the exact time.
test "exactly an hour's notice is enough, and a deadline that's no sooner needs none" {
  var db = State {}
  (ann, noon) = (fake_user("ann"), deadline_of(1) - 6h)
  db.pools.put("club", Pool { name: "Club", commissioner_id: "ann", invitation: "", teams: [] })
  db.players.put(("club", "ann"), Player { joined_at: noon })
  expect add_week(ann, edit db, noon, "club", 1, noon + 1h - 1ms) fails calls.CallError(e)
    and e.message == too_soon
  add_week(ann, edit db, noon, "club", 1, noon + 1h)

  // Each time is from noon.
  for (now, to, is_allowed) in [
    (0m, 6h, true),
    (0m, 59m, false),
    (0m, 60m, true),
    (30m, 70m, true),
    (30m, 65m, false),
    (64m, 70m, true),
  ] {
    saved = db.weeks_of("club")[0].deadline
    moving = Edit.of(saved, noon + to)
    if is_allowed {
      expect move_deadline(ann, edit db, noon + now, "club", 1, moving) == noon + to
    } else {
      expect move_deadline(ann, edit db, noon + now, "club", 1, moving) fails calls.CallError(e)
        and e.message == too_soon
      expect db.weeks_of("club")[0].deadline == saved
    }
  }
}

test "a pool has up to 60 weeks" {
  play(() => {
    club = new_club()
    for number in 1..=60 { club.add_empty_week(number) }

    expect club.add_empty_week(61) fails e and e.message == "A pool can have up to 60 weeks."
  })
}

test "once its deadline has passed, a week can't be reopened or have its games changed" {
  play(() => {
    club = scheduled_club()
    pass_deadline(1)
    too_late = "Week 1's deadline has passed."
    expect club.move_deadline(1, deadline_of(1) + 24h) fails e and e.message == too_late
    expect club.add_games(1, []) fails e and e.message == too_late
    expect club.remove_game(1, bears) fails e and e.message == too_late
    expect club.remove_week(1) fails e and e.message == too_late
  })
}

test "a deadline is fixed for its last five minutes, while games and picks can still change" {
  play(() => {
    club = scheduled_club()
    (first, second) = (deadline_of(1), deadline_of(1) + 1m)
    wait_until(first - 5m - 1s)
    _ = club.move_deadline(1, second)
    wait_until(second - 5m)
    expect club.move_deadline(1, second + 1m) fails e
      and e.message == "Week 1 locks within five minutes, so its deadline is fixed."
    club.remove_game(1, jets)
    club.pick(club.bo, 1, bears)
  })
}

// Until a change is on the disk, a query still finds the old deadline.
test "a change that's being saved as the deadline passes can't reopen the week" {
  play(() => {
    club = new_club()
    club.add_week(1)
    club.pick(club.bo, 1, bears)
    later = Edit.of(deadline_of(1), deadline_of(1) + 1h)
    reopening = each(
      club.ann.new_call(Server.schedule.move_deadline(club.id, 1, later)),
      club.ann.new_call(Server.schedule.remove_week(club.id, Seen.of(club.week(1)))),
    )
    wait_until(deadline_of(1) - 1s)
    set_disk_fault(:slow(3s), optional: true)
    _ = tasks.map_index(2, i => if i == 0 {
      _ = reopening.send()
    } else {
      wait(2s)
      expect club.season(club.ann).rounds[0].entries.any(entry => entry.team == bears)
    })

    // Ann has seen Bo's pick.
    expect club.ann.send(Server.schedule.list(club.id)).map(it => it.is_past_deadline) == [true]
  })
}

test "only the last week can be removed" {
  play(() => {
    club = scheduled_club()
    expect club.remove_week(2) fails e and e.message == "Only the last week can be removed."
    club.remove_week(3)
    expect club.ann.send(Server.schedule.list(club.id)).size == 2
  })
}

test "a list of games with a mistake in it adds none of them" {
  play(() => {
    club = new_club()
    club.add_empty_week(1)
    (mistake, message) = each(
      (Matchup { away: jets, home: jets }, "A team can't play itself."),
      (Matchup { away: jets, home: bears }, "Week 1 already has a game for Bears."),
      (Matchup { away: jets, home: 6 }, "That team isn't in this pool."),
    )
    expect club.add_games(1, [Matchup { away: bears, home: lions }, mistake]) fails e
      and e.message == message
    expect club.week(1).games.is_empty()
  })
}

test "a player can't touch the schedule" {
  play(() => {
    club = scheduled_club()
    Club { id, bo, .. } = club
    call = each(
      Server.schedule.add_week(id, 4, deadline_of(4)),
      Server.schedule.remove_week(id, Seen.of(club.week(3))),
      Server.schedule.add_games(id, 1, []),
      Server.schedule.remove_game(id, 1, club.game(1, bears)),
      Server.schedule.set_result(id, 1, club.game(1, bears), :called_off),
    )
    expect bo.send(call) fails e and e.message == "Only the commissioner can do that."
    later = Edit.of(deadline_of(1), deadline_of(1) + 1h)
    expect bo.send(Server.schedule.move_deadline(id, 1, later)) fails e and e.kind is :forbidden
    expect bo.send(Server.schedule.set_kickoff(id, 1, bears, lions, Edit.of(none, none))) fails e
      and e.kind is :forbidden
  })
}

// ## Through the page

test "the commissioner sets up weeks in their own time zone, and fills one with games"
    with test_tabs {
  play(() => {
    club = new_club()
    tab = club.tab_in("America/New_York", "Ann", "games")
    tab.click("Add a week")
    tab.type("Picks lock at", "2027-03-07T13:00")
    tab.click("Add the week")
    expect club.week(1).deadline == deadline_of(1)

    tab.type("Away team", "Bears")
    tab.type("Home team", "Lions")
    tab.click("Add the game")
    paste(tab, "Jets at Bills\nRams at Colts")
    tab.click("Remove Jets at Bills")
    tab.click("Remove it")
    expect tab.texts(css(".game-row p")) == ["Bears at Lions", "Rams at Colts"]

    // New York's clocks go forward on March 14.
    tab.click("Add a week")
    tab.click("Add the week")
    expect club.week(2).deadline == deadline_of(2) - 1h
    tab.click("Move deadline")
    tab.type("Picks lock at", "2027-03-15T20:15")
    tab.click("Save")
    expect tab.has_text(css("main"), "Picks lock Mon, Mar 15, 8:15")
    tab.click("Remove week")
    tab.click("Remove it")
    expect tab.texts(css(".week-summary > *")) == ["Week 1", "2 games"]
  })
}

test "both forms mention the hour's notice, and refuse less" with test_tabs {
  play(() => {
    club = new_club()
    wait_until(march(7, 12))
    tab = club.open_games()
    tab.click("Add a week")
    expect tab.has_text(css("form"), "Players need an hour's notice")
    tab.type("Picks lock at", "2027-03-07T12:59")
    tab.click("Add the week")
    expect tab.is_visible(too_soon) and club.ann.send(Server.schedule.list(club.id)).is_empty()
    tab.type("Picks lock at", "2027-03-07T13:01")
    tab.click("Add the week")

    tab.click("Move deadline")
    expect tab.has_text(css("dialog form"), "Players need an hour's notice")
    tab.type("Picks lock at", "2027-03-07T12:59")
    tab.click("Save")
    expect tab.is_visible(too_soon) and club.week(1).deadline == deadline_of(1) - 6h + 61m
  })
}
