import calls { CallError, Edit, Seen }
import tasks
import server/backend { fake_user }
import server/scenarios { kill, start }
import ./account { joined }
import ./main { play }
import ./players
import ./pools
import ./schedule
import ./sunday_club {
  bears, bills, club_with_kickoffs, deadline_of, jets, lions, march, pass_deadline, rams,
  rows_with_kickoffs, scheduled_club, wait_until,
}

with scenarios

test "a pick can be changed or taken back until the deadline, and not after" {
  play(() => {
    club = scheduled_club()
    club.pick(club.bo, 1, bears)
    wait_until(deadline_of(1) - 1s)
    club.pick(club.bo, 1, jets)
    expect club.bo.send(Server.picks.take_back(club.id, 1, bears)) fails e
      and e.message == "Your pick for week 1 has changed since you saw it."
    club.bo.send(Server.picks.take_back(club.id, 1, jets))
    expect club.season(club.bo).my_picks == [none, none, none]
    club.pick(club.bo, 1, lions)

    pass_deadline(1)
    expect club.pick(club.bo, 1, bears) fails e and e.message == "Week 1's deadline has passed."
    expect club.bo.send(Server.picks.take_back(club.id, 1, lions)) fails e
      and e.message == "Week 1's deadline has passed."
    expect club.season(club.bo).my_picks == [lions, none, none]
  })
}

test "a penciled team moves to another week only if the player says so" {
  play(() => {
    club = scheduled_club()
    club.pick(club.bo, 3, bears)
    expect club.bo.send(Server.picks.choose(club.id, 1, bears, each(none, 2))) fails e
      and e.message == "You already have Bears down for week 3."
    club.bo.send(Server.picks.choose(club.id, 1, bears, 3))
    expect club.season(club.bo).my_picks == [bears, none, none]
  })
}

test "a team stays spent, even if its game was called off or it's renamed" {
  play(() => {
    club = scheduled_club()
    club.pick_all(1, [jets, bears, bills])
    club.ann.send(Server.pools.rename_team(club.id, "Bears", "Cubs"))
    pass_deadline(1)
    club.enter(1, bears, each(:away_won, :called_off))
    club.enter_winners(1, [jets])
    expect club.still_in() == ["Ann", "Bo"]
    expect club.bo.send(Server.picks.choose(club.id, 2, bears, 1)) fails e
      and e.message == "You used Cubs in week 1."
  })
}

test "the commissioner can't trade her losing pick for a rival's by swapping the teams' names" {
  play(() => {
    club = scheduled_club()
    club.pick_all(1, [bears, lions])
    pass_deadline(1)
    _ = club.ann.post_call(Server.pools.rename_team(club.id, "Bears", "Cubs"))
    _ = club.ann.post_call(Server.pools.rename_team(club.id, "Lions", "Bears"))
    _ = club.ann.post_call(Server.pools.rename_team(club.id, "Cubs", "Lions"))
    season = club.season(club.bo)
    expect season.my_pick(1).map(team => season.teams[team]) == "Lions"
  })
}

test "only a team whose game is on can be picked, and only by a player" {
  play(() => {
    club = scheduled_club()
    club.enter(1, bears, :called_off)
    club.remove_game(1, jets)
    expect club.pick(club.bo, 1, bears) fails e and e.message == "That game has been called off."
    expect club.pick(club.bo, 1, jets) fails e and e.message == "Week 1 has no game for Jets."
    expect club.pick(club.bo, 1, 6) fails e and e.message == "That team isn't in this pool."
    expect club.pick(club.bo, 4, jets) fails e and e.message == "Week 4 isn't on the schedule."
    expect club.pick(joined("Di"), 2, jets) fails e and e.kind is :not_found
  })
}

test "someone who is out can't pick until the result is corrected, and nor can a winner" {
  play(() => {
    club = scheduled_club()
    club.play_week(1, [jets, bears, bills], winners: [jets, lions])
    expect club.pick(club.bo, 2, jets) fails e
      and e.message == "You went out in week 1, so you can't pick any more."
    expect club.pick(club.ann, 2, bears) fails e and e.message.starts_with("You've won the pool")
    club.enter_winners(1, [bears])
    club.pick(club.bo, 2, jets)
  })
}

test "picks go with their week, and with their player" {
  play(() => {
    club = scheduled_club()
    club.pick(club.bo, 3, bears)
    club.remove_week(3)
    club.add_empty_week(3)
    expect club.season(club.bo).my_picks == [none, none, none]

    club.pick(club.cy, 1, bears)
    club.cy.send(Server.players.remove(club.id, club.id_of("Cy")))
    _ = club.cy.send(Server.players.join(club.invitation()))
    expect club.season(club.cy).my_picks == [none, none, none]
  })
}

test "if three devices race to use one team in three weeks, one succeeds" {
  play(() => {
    club = scheduled_club()
    simulate(only: [], () => {
      replies =
        tasks.map_index(3, i => club.bo.post_call(Server.picks.choose(club.id, i + 1, bears)))
      expect replies.count(reply => reply.status() == 200) == 1
      expect club.season(club.bo).my_picks.count(pick => pick == bears) == 1
    })
  })
}

test "a pick that races with the removal of its week isn't left holding its team" {
  play(() => {
    club = scheduled_club()
    last_week = Seen.of(club.week(3))
    simulate(only: [], () => {
      statuses = tasks.map_index(3, i => match i {
        0 => club.ann.post_call(Server.schedule.remove_week(club.id, last_week)).status()
        1 => club.bo.post_call(Server.picks.choose(club.id, 3, bears)).status()
        else => club.cy.post_call(Server.picks.choose(club.id, 2, bears)).status()
      })

      expect statuses[0] == 200 and statuses[1] is 200 | 404 and statuses[2] == 200
      club.pick(club.bo, 1, bears)
      expect club.season(club.cy).my_picks == [none, bears]
    })
  })
}

test "a move that's cut short by a crash leaves the team in exactly one week" {
  play(() => {
    club = scheduled_club()
    club.pick(club.bo, 3, bears)
    (same_call, moving) =
      (club.bo.with_header("idempotency-key", "move"), Server.picks.choose(club.id, 1, bears, 3))
    _ = simulate(() => same_call.post_call(moving))
    expect club.season(club.bo).my_picks.count(pick => pick == bears) == 1
    same_call.send(moving)
    kill()
    start([])
    expect club.season(club.bo).my_picks == [bears, none, none]
  })
}

// ## Once a game kicks off

const too_late = "Bears at Lions has kicked off, so neither team can be picked."
const stuck_with_pick = "Bears at Lions has kicked off, so your week 1 pick is locked."

test "a game can be picked until exactly its kickoff, and a later one until the deadline" {
  var db = rows_with_kickoffs()
  cy = fake_user("cy")
  choose(cy, edit db, march(4, 19, 59), "club", 1, lions)
  take_back(cy, edit db, march(4, 20) - 1ms, "club", 1, lions)
  expect choose(cy, edit db, march(4, 20), "club", 1, each(lions, bears)) fails CallError(e)
    and e.message == too_late
  choose(cy, edit db, march(7, 17, 59), "club", 1, rams)
  expect choose(cy, edit db, march(7, 18), "club", 1, jets) fails CallError(e)
    and e.message == "Week 1's deadline has passed."
}

test "a locked pick can't be changed, taken back or moved, even if its game is called off" {
  play(() => {
    club = club_with_kickoffs()
    club.pick(club.bo, 1, bears)
    club.pick(club.bo, 2, jets)
    club.enter(1, bears, each(:undecided, :called_off))
    wait_until(march(4, 20))
    for call in [
      Server.picks.choose(club.id, 1, rams),
      Server.picks.choose(club.id, 1, lions),
      Server.picks.take_back(club.id, 1, bears),
      Server.picks.choose(club.id, 3, bears, 1),
      Server.picks.choose(club.id, 3, bears),
      Server.picks.choose(club.id, 1, jets, 2),
    ] {
      expect club.bo.send(call) fails e and e.message == stuck_with_pick
    }

    expect club.season(club.bo).my_picks == [bears, jets, none]
    club.bo.send(Server.picks.choose(club.id, 3, jets, 2))
  })
}

test "a penciled pick locks too, and none can be moved onto a locked game" {
  play(() => {
    club = club_with_kickoffs()
    club.pick(club.bo, 2, bears)
    club.pick(club.cy, 3, lions)
    club.play_week(1, [jets, jets, jets], winners: [jets])
    wait_until(march(11, 20))
    expect club.pick(club.bo, 2, rams) fails e
      and e.message == "Bears at Lions has kicked off, so your week 2 pick is locked."
    expect club.cy.send(Server.picks.choose(club.id, 2, lions, 3)) fails e and e.message == too_late
    expect club.season(club.cy).my_picks == [jets, none, lions]
  })
}

test "a game that's off locks those who stayed with it, and one that's removed locks nobody" {
  play(() => {
    club = club_with_kickoffs()
    club.pick_all(1, [rams, bears, lions])
    wait_until(march(3, 12))
    club.enter(1, bears, :called_off)
    club.remove_game(1, rams)
    club.pick(club.cy, 1, jets)

    wait_until(march(5, 12))
    expect club.pick(club.bo, 1, jets) fails e and e.message == stuck_with_pick
    club.ann.send(Server.picks.take_back(club.id, 1, rams))
    club.pick(club.ann, 1, bills)

    pass_deadline(1)
    club.enter_winners(1, [jets])
    expect club.still_in() == ["Bo", "Cy"]
    expect club.pick(club.bo, 2, bears) fails e and e.message == "You used Bears in week 1."
    club.pick(club.cy, 2, lions)
  })
}

test "if a kickoff is put back just as it passes, its backer is free only if that was saved" {
  play(() => {
    club = club_with_kickoffs()
    club.pick(club.bo, 1, bears)
    later: Edit<Moment?> = Edit.of(march(4, 20), march(4, 21))
    wait_until(march(4, 20) - 50ms)
    is_ann_late = each(true, false)
    simulate(only: [], () => {
      statuses = tasks.map_index(3, i => {
        if i > 0 or is_ann_late { wait_until(march(4, 20)) }
        match i {
          0 => club.ann.post_call(Server.schedule.set_kickoff(club.id, 1, bears, lions, later))
            .status()
          1 => club.bo.post_call(Server.picks.choose(club.id, 1, jets)).status()
          else => club.cy.post_call(Server.picks.choose(club.id, 1, lions)).status()
        }
      })

      is_put_back = club.game(1, bears).value.kickoff == march(4, 21)
      expect is_put_back == (statuses[0] == 200)
      expect is_put_back or not statuses.has(200)
      expect club.season(club.bo).my_pick(1) == if statuses[1] == 200 { jets } else { bears }
      expect (club.season(club.cy).my_pick(1) == lions) == (statuses[2] == 200)
    })
  })
}
