import calls { Seen }
import tasks
import test_tabs { css }
import server/scenarios { kill, start, wait }
import ./account { joined }
import ./main { play }
import ./players
import ./pools
import ./schedule
import ./screens { on_offer, week_summaries }
import ./sunday_club {
  bears, bills, deadline_of, jets, lions, pass_deadline, rams, scheduled_club, wait_until,
}

with scenarios

test "a pick can be changed or taken back until the deadline, and not after" {
  play(() => {
    club = scheduled_club()
    club.pick(club.bo, 1, bears)
    wait_until(deadline_of(1) - 1s)
    club.pick(club.bo, 1, jets)
    expect club.bo.send(Server.picks.take_back(club.id, 1, bears)) fails e
      and e.message == "Your pick for week 1 has changed since you saw it."
    club.bo.send(Server.picks.take_back(club.id, 1, jets))
    expect club.season(club.bo).my_picks == [none, none, none]
    club.pick(club.bo, 1, lions)

    pass_deadline(1)
    expect club.pick(club.bo, 1, bears) fails e and e.message == "Week 1's deadline has passed."
    expect club.bo.send(Server.picks.take_back(club.id, 1, lions)) fails e
      and e.message == "Week 1's deadline has passed."
    expect club.season(club.bo).my_picks == [lions, none, none]
  })
}

test "a penciled team moves to another week only if the player says so" {
  play(() => {
    club = scheduled_club()
    club.pick(club.bo, 3, bears)
    expect club.bo.send(Server.picks.choose(club.id, 1, bears, each(none, 2))) fails e
      and e.message == "You already have Bears down for week 3."
    club.bo.send(Server.picks.choose(club.id, 1, bears, 3))
    expect club.season(club.bo).my_picks == [bears, none, none]
  })
}

test "a team stays spent, even if its game was called off or it's renamed" {
  play(() => {
    club = scheduled_club()
    club.pick_all(1, [jets, bears, bills])
    club.ann.send(Server.pools.rename_team(club.id, "Bears", "Cubs"))
    pass_deadline(1)
    club.enter(1, bears, each(:away_won, :called_off))
    club.enter_winners(1, [jets])
    expect club.still_in() == ["Ann", "Bo"]
    expect club.bo.send(Server.picks.choose(club.id, 2, bears, 1)) fails e
      and e.message == "You used Cubs in week 1."
  })
}

test "the commissioner can't trade her losing pick for a rival's by swapping the teams' names" {
  play(() => {
    club = scheduled_club()
    club.pick_all(1, [bears, lions])
    pass_deadline(1)
    _ = club.ann.post_call(Server.pools.rename_team(club.id, "Bears", "Cubs"))
    _ = club.ann.post_call(Server.pools.rename_team(club.id, "Lions", "Bears"))
    _ = club.ann.post_call(Server.pools.rename_team(club.id, "Cubs", "Lions"))
    season = club.season(club.bo)
    expect season.my_pick(1).map(team => season.teams[team]) == "Lions"
  })
}

test "only a team whose game is on can be picked, and only by a player" {
  play(() => {
    club = scheduled_club()
    club.enter(1, bears, :called_off)
    club.remove_game(1, jets)
    expect club.pick(club.bo, 1, bears) fails e and e.message == "That game has been called off."
    expect club.pick(club.bo, 1, jets) fails e and e.message == "Week 1 has no game for Jets."
    expect club.pick(club.bo, 1, 6) fails e and e.message == "That team isn't in this pool."
    expect club.pick(club.bo, 4, jets) fails e and e.message == "Week 4 isn't on the schedule."
    expect club.pick(joined("Di"), 2, jets) fails e and e.kind is :not_found
  })
}

test "someone who is out can't pick until the result is corrected, and nor can a winner" {
  play(() => {
    club = scheduled_club()
    club.play_week(1, [jets, bears, bills], winners: [jets, lions])
    expect club.pick(club.bo, 2, jets) fails e
      and e.message == "You went out in week 1, so you can't pick any more."
    expect club.pick(club.ann, 2, bears) fails e and e.message.starts_with("You've won the pool")
    club.enter_winners(1, [bears])
    club.pick(club.bo, 2, jets)
  })
}

test "picks go with their week, and with their player" {
  play(() => {
    club = scheduled_club()
    club.pick(club.bo, 3, bears)
    club.remove_week(3)
    club.add_empty_week(3)
    expect club.season(club.bo).my_picks == [none, none, none]

    club.pick(club.cy, 1, bears)
    club.cy.send(Server.players.remove(club.id, club.id_of("Cy")))
    _ = club.cy.send(Server.players.join(club.invitation()))
    expect club.season(club.cy).my_picks == [none, none, none]
  })
}

test "if three devices race to use one team in three weeks, one succeeds" {
  play(() => {
    club = scheduled_club()
    simulate(only: [], () => {
      replies =
        tasks.map_index(3, i => club.bo.post_call(Server.picks.choose(club.id, i + 1, bears)))
      expect replies.count(reply => reply.status() == 200) == 1
      expect club.season(club.bo).my_picks.count(pick => pick == bears) == 1
    })
  })
}

test "a pick that races with the removal of its week isn't left holding its team" {
  play(() => {
    club = scheduled_club()
    last_week = Seen.of(club.week(3))
    simulate(only: [], () => {
      statuses = tasks.map_index(3, i => match i {
        0 => club.ann.post_call(Server.schedule.remove_week(club.id, last_week)).status()
        1 => club.bo.post_call(Server.picks.choose(club.id, 3, bears)).status()
        else => club.cy.post_call(Server.picks.choose(club.id, 2, bears)).status()
      })

      expect statuses[0] == 200 and statuses[1] is 200 | 404 and statuses[2] == 200
      club.pick(club.bo, 1, bears)
      expect club.season(club.cy).my_picks == [none, bears]
    })
  })
}

test "a move that's cut short by a crash leaves the team in exactly one week" {
  play(() => {
    club = scheduled_club()
    club.pick(club.bo, 3, bears)
    (same_call, moving) =
      (club.bo.with_header("idempotency-key", "move"), Server.picks.choose(club.id, 1, bears, 3))
    _ = simulate(() => same_call.post_call(moving))
    expect club.season(club.bo).my_picks.count(pick => pick == bears) == 1
    same_call.send(moving)
    kill()
    start([])
    expect club.season(club.bo).my_picks == [bears, none, none]
  })
}

// ## Through the page

test "a player picks, pencils in a later week, and moves that team forward" with test_tabs {
  play(() => {
    club = scheduled_club()
    tab = club.bo.open_tab("/pools/{club.id}/picks?week=3")
    tab.click("Bears in week 3")
    tab.visit("/pools/{club.id}/picks")
    tab.click("Jets in week 1")
    expect week_summaries(tab) == ["Jets", "No pick", "Bears"]
    expect tab.texts(css(".matchup button small"))[..3]
      == ["penciled for week 3", "open to 2 of 2 rivals", "your week 1 pick"]

    tab.click("Bears in week 1")
    expect tab.is_visible("That leaves you with no team for week 3.")
    tab.click("Move them")
    expect week_summaries(tab) == ["Bears", "No pick", "No pick"]
    wait(1s)
    tab.click("Bears in week 1")
    tab.click("Take it back")
    expect club.season(club.bo).my_picks == [none, none, none]
  })
}

test "each team says whether it's spent, or how many remaining rivals have it" with test_tabs {
  play(() => {
    club = scheduled_club()
    club.play_week(1, [jets, bears, lions], winners: [jets, bears])
    club.pick(club.bo, 2, rams)
    club.enter(2, rams, :called_off)
    tab = club.bo.open_tab("/pools/{club.id}/picks")
    expect tab.texts(css(".matchup button small")) == [
      "used in week 1",
      "open to 1 of 1 rival",
      "open to 0 of 1 rival",
      "open to 1 of 1 rival",
      "called off",
      "called off",
    ]
    expect tab.is_disabled("Bears in week 2") and tab.is_disabled("Colts in week 2")
    expect not tab.is_disabled("Jets in week 2")
      and tab.has_text(css(".alert"), "Your team's game is off.")

    loser = club.cy.open_tab("/pools/{club.id}/picks")
    expect loser.is_visible("You went out in week 1, so you can't pick any more.")
    expect loser.is_disabled("Jets in week 2")
  })
}

test "someone who is out isn't told that a game that's off lets them survive" with test_tabs {
  play(() => {
    club = scheduled_club()
    club.pick(club.bo, 2, rams)
    club.play_week(1, [jets, bears], winners: [jets, lions])
    club.enter(2, rams, :called_off)
    expect club.bo.open_tab("/pools/{club.id}/picks").texts(css(".alert"))
      == ["You went out in week 1, so you can't pick any more."]
  })
}

test "no screen asks a loser or a winner to pick, whatever became of their penciled games"
    with test_tabs {
  set_time_limit(2m)
  play(() => {
    club = scheduled_club()
    club.pick_all(2, [rams, rams])
    club.pick_all(3, [bills, bills])
    club.play_week(1, [jets, bears], winners: [jets, lions])
    club.enter(2, rams, :called_off)
    club.remove_game(3, bills)
    tab = each(club.ann, club.bo, club.cy).open_tab("/")
    expect not tab.is_visible("Week 2 needs your pick")
    tab.visit("/pools/{club.id}")
    expect tab.count(css(".my-status")) == 1 and tab.count(css(".my-status a")) == 0
    for screen in ["picks?week=1", "picks?week=2", "picks?week=3", "picks/planner"] {
      tab.visit("/pools/{club.id}/{screen}")
      expect tab.count(css(".alert")) == 1 and tab.count(css(on_offer)) == 0
    }
  })
}

test "a pick is saved once, whatever the network does" with test_tabs {
  play(() => {
    club = scheduled_club()
    tab = club.bo.open_tab("/pools/{club.id}/picks")
    tab.set_network(each(:lost_request(1), :lost_reply(1), :repeat(20s)))
    tab.click("Jets in week 1")
    wait(10s)
    expect week_summaries(tab)[0] == "Jets"
    tab.click("Rams in week 1")
    wait(45s)
    expect club.season(club.bo).my_picks == [rams, none, none]
  })
}

test "a pick that arrives just after the deadline is refused, and the player is told"
    with test_tabs {
  play(() => {
    club = scheduled_club()
    wait_until(deadline_of(1) - 1s)
    tab = club.bo.open_tab("/pools/{club.id}/picks")
    tab.set_network(:late_request(1500ms))
    tab.click("Jets in week 1")
    wait(5s)
    expect tab.has_text(css("body"), "Week 1's deadline has passed.")
    expect club.season(club.bo).my_picks == [none, none, none]
  })
}

test "a past week shows how each team did" with test_tabs {
  play(() => {
    club = scheduled_club()
    club.play_week(1, [bears, bears], winners: [bears])
    club.enter(1, jets, :draw)
    club.enter(1, rams, :called_off)
    tab = club.ann.open_tab("/pools/{club.id}/picks?week=1")
    expect tab.texts(css(".matchup button small"))
      == ["won", "lost", "drew", "drew", "called off", "called off"]
    expect tab.is_disabled("Bears in week 1")
  })
}
