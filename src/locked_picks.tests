// What a kickoff that's before the deadline does to picks and results, and to who may come and go.
import calls { CallError, Edit }
import tasks
import test_tabs
import server/backend { fake_user }
import server/scenarios
import ./account { joined }
import ./main { play }
import ./picks
import ./players
import ./pools
import ./schedule
import ./sunday_club {
  bears, bills, club_with_kickoffs, colts, jets, lions, march, pass_deadline, rams,
  rows_with_kickoffs, wait_until,
}

with scenarios

const too_late = "Bears at Lions has kicked off, so neither team can be picked."
const is_locked = "Bears at Lions has kicked off, so your week 1 pick is locked."

test "a game can be picked until exactly its kickoff, and a later one until the deadline" {
  var db = rows_with_kickoffs()
  cy = fake_user("cy")
  picks.choose(cy, edit db, march(4, 19, 59), "club", 1, lions)
  picks.take_back(cy, edit db, march(4, 20) - 1ms, "club", 1, lions)
  expect picks.choose(cy, edit db, march(4, 20), "club", 1, each(lions, bears)) fails CallError(e)
    and e.message == too_late
  picks.choose(cy, edit db, march(7, 17, 59), "club", 1, rams)
  expect picks.choose(cy, edit db, march(7, 18), "club", 1, jets) fails CallError(e)
    and e.message == "Week 1's deadline has passed."
}

test "a locked pick can't be changed, taken back or moved, even if its game is called off" {
  play(() => {
    club = club_with_kickoffs()
    club.pick(club.bo, 1, bears)
    club.pick(club.bo, 2, jets)
    club.enter(1, bears, each(:undecided, :called_off))
    wait_until(march(4, 20))
    for call in [
      Server.picks.choose(club.id, 1, rams),
      Server.picks.choose(club.id, 1, lions),
      Server.picks.take_back(club.id, 1, bears),
      Server.picks.choose(club.id, 3, bears, 1),
      Server.picks.choose(club.id, 3, bears),
      Server.picks.choose(club.id, 1, jets, 2),
    ] {
      expect club.bo.send(call) fails e and e.message == is_locked
    }

    expect club.season(club.bo).my_picks == [bears, jets, none]
    club.bo.send(Server.picks.choose(club.id, 3, jets, 2))
  })
}

test "a penciled pick locks too, and none can be moved onto a locked game" {
  play(() => {
    club = club_with_kickoffs()
    club.pick(club.bo, 2, bears)
    club.pick(club.cy, 3, lions)
    club.play_week(1, [jets, jets, jets], winners: [jets])
    wait_until(march(11, 20))
    expect club.pick(club.bo, 2, rams) fails e
      and e.message == "Bears at Lions has kicked off, so your week 2 pick is locked."
    expect club.cy.send(Server.picks.choose(club.id, 2, lions, 3)) fails e and e.message == too_late
    expect club.season(club.cy).my_picks == [jets, none, lions]
  })
}

test "a game that's off locks those who stayed with it, and one that's removed locks nobody" {
  play(() => {
    club = club_with_kickoffs()
    club.pick_all(1, [rams, bears, lions])
    wait_until(march(3, 12))
    club.enter(1, bears, :called_off)
    club.remove_game(1, rams)
    club.pick(club.cy, 1, jets)

    wait_until(march(5, 12))
    expect club.pick(club.bo, 1, jets) fails e and e.message == is_locked
    club.ann.send(Server.picks.take_back(club.id, 1, rams))
    club.pick(club.ann, 1, bills)

    pass_deadline(1)
    club.enter_winners(1, [jets])
    expect club.still_in() == ["Bo", "Cy"]
    expect club.pick(club.bo, 2, bears) fails e and e.message == "You used Bears in week 1."
    club.pick(club.cy, 2, lions)
  })
}

test "an early result shows rivals nothing, and puts nobody out until the deadline" {
  play(() => {
    club = club_with_kickoffs()
    club.pick_all(1, [jets, bears, rams])
    wait_until(march(4, 19, 59))
    expect club.enter_winners(1, [lions]) fails e
      and e.message == "That result can't be entered until the game has kicked off."
    wait_until(march(5, 12))
    club.enter_winners(1, [lions])
    expect club.enter_winners(1, [jets]) fails e
      and e.message == "Results can't be entered until week 1's deadline has passed."
    club.pick(club.bo, 2, colts)
    for season in [club.season(club.ann), club.season(club.cy)] {
      expect season.rounds.is_empty() and season.players.all(fan => fan.has_picked)
    }

    pass_deadline(1)
    expect club.still_in() == ["Ann", "Bo", "Cy"]
    winner = each(jets, bills)
    club.enter_winners(1, [winner])
    expect club.still_in().join(" ") == if winner == jets { "Ann Cy" } else { "Ann Bo Cy" }
    club.enter_winners(1, [colts])
    expect club.still_in().join(" ") == if winner == jets { "Ann" } else { "Ann Bo Cy" }
  })
}

test "once a game has locked, nobody leaves and no team is renamed, but a friend can join"
    with test_tabs {
  play(() => {
    club = club_with_kickoffs()
    club.pick(club.bo, 1, bears)
    wait_until(march(5, 12))
    for (name, player) in [("Bo", club.bo), ("Cy", club.cy)] {
      for caller in [player, club.ann] {
        expect caller.send(Server.players.remove(club.id, club.id_of(name))) fails e
          and e.message == "A game has kicked off, so nobody can leave or be removed."
        expect not caller.send(Server.players.list(club.id)).any(it => it.may_remove)
      }
    }

    names_are_fixed = "A game has kicked off, so the teams' names are fixed."
    expect club.ann.send(Server.pools.rename_team(club.id, "Bears", "Cubs")) fails e
      and e.message == names_are_fixed
    expect club.ann.open_tab("/pools/{club.id}/about/settings").is_visible(names_are_fixed)

    di = joined("Di")
    _ = di.send(Server.players.join(club.invitation()))
    expect club.pick(di, 1, lions) fails e and e.message == too_late
    club.pick(di, 1, jets)
    club.ann.send(Server.pools.delete(club.id))
  })
}

test "if a kickoff is put back just as it passes, its backer is free only if that was saved" {
  play(() => {
    club = club_with_kickoffs()
    club.pick(club.bo, 1, bears)
    later: Edit<Moment?> = Edit.of(march(4, 20), march(4, 21))
    wait_until(march(4, 20) - 50ms)
    is_ann_late = each(true, false)
    simulate(only: [], () => {
      statuses = tasks.map_index(3, i => {
        if i > 0 or is_ann_late { wait_until(march(4, 20)) }
        match i {
          0 => club.ann.post_call(Server.schedule.set_kickoff(club.id, 1, bears, lions, later))
            .status()
          1 => club.bo.post_call(Server.picks.choose(club.id, 1, jets)).status()
          else => club.cy.post_call(Server.picks.choose(club.id, 1, lions)).status()
        }
      })

      is_put_back = club.game(1, bears).value.kickoff == march(4, 21)
      expect is_put_back == (statuses[0] == 200)
      expect is_put_back or not statuses.has(200)
      expect club.season(club.bo).my_pick(1) == if statuses[1] == 200 { jets } else { bears }
      expect (club.season(club.cy).my_pick(1) == lions) == (statuses[2] == 200)
    })
  })
}
