// What the list of pools, the standings and My picks tell a player about their next pick.
import calls { Seen }
import random
import test_tabs { BrowserTab, css }
import server/backend { fake_user }
import server/scenarios { TestClient, wait }
import ../share/games { Matchup }
import ../share/prospects { my_prospect }
import ./account { joined }
import ./board
import ./main { play }
import ./picks
import ./players
import ./pools
import ./schedule
import ./screens { grid, on_offer, plain_texts, week_summaries }
import ./state { State }
import ./sunday_club {
  Club, bears, bills, club_with_kickoffs, colts, deadline_of, jets, lions, march, new_club,
  pass_deadline, rams, rows_with_kickoffs, scheduled_club, team_names, wait_until,
}

with scenarios, test_tabs

// The list of pools, the standings and My picks.
fn open_screens(club: Club, player: TestClient) -> List<BrowserTab> {
  [
    player.open_tab("/"),
    player.open_tab("/pools/{club.id}"),
    player.open_tab("/pools/{club.id}/picks"),
  ]
}

// ## In or out

test "the list of pools tells each player where they stand" {
  play(() => {
    club = scheduled_club()
    club.play_week(1, [bears, bears, lions], winners: [bears])
    club.pick(club.bo, 2, jets)
    (ann, bo, cy) = (club.ann.open_tab("/"), club.bo.open_tab("/"), club.cy.open_tab("/"))
    expect ann.is_visible("Week 2 needs your pick")
      and ann.has_text(css(".pool-card"), "Locks Sun, Mar 14, 6:00")
    expect bo.is_visible("Week 2 pick is in")
    expect cy.texts(css(".pool-card > *"))
      == ["Sunday Club", "2 of 3 still standing", "Out in week 1"]
    expect joined("Di")
      .open_tab("/pools/{club.id}")
      .is_visible("You aren't in that pool, or it has been deleted.")
  })
}

test "each of my pools has its own status, time and spent teams, and the newest is listed first" {
  play(() => {
    club = scheduled_club()
    club.pick(club.bo, 1, bears)
    wait(1h)

    // Cy is this one's commissioner.
    office_id = club.cy.send(Server.pools.start("Office Pool", team_names))
    office = Club { id: office_id, ann: club.cy, bo: club.bo, cy: club.cy }
    office.add_week(1, deadline: march(6, 18))
    office.add_week(2, deadline: march(13, 18))
    _ = club.bo.send(Server.players.join(office.invitation()))

    tab = club.bo.open_tab("/")
    expect tab.texts(css(".pool-card :is(h2, .badge)"))
      == ["Office Pool", "Week 1 needs your pick", "Sunday Club", "Week 1 pick is in"]
    expect plain_texts(tab, ".pool-card small").map(text => Text(text.cut('(').0))
      == ["Locks Sat, Mar 6, 6:00 PM ", "Locks Sun, Mar 7, 6:00 PM "]
    tab.visit("/pools/{office.id}/picks?week=2")
    tab.click("Bears in week 2")
    expect office.season(club.bo).my_picks == [none, bears]
    expect club.season(club.bo).my_picks == [bears, none, none]
  })
}

test "someone who is out isn't told that a game that's off lets them survive" {
  play(() => {
    club = scheduled_club()
    club.pick(club.bo, 2, rams)
    club.play_week(1, [jets, bears], winners: [jets, lions])
    club.enter(2, rams, :called_off)
    expect club.bo.open_tab("/pools/{club.id}/picks").texts(css(".alert"))
      == ["You went out in week 1, so you can't pick any more."]
  })
}

test "no screen asks a loser or a winner to pick, whatever became of their penciled games" {
  set_time_limit(2m)
  play(() => {
    club = scheduled_club()
    club.pick_all(2, [rams, rams])
    club.pick_all(3, [bills, bills])
    club.play_week(1, [jets, bears], winners: [jets, lions])
    club.enter(2, rams, :called_off)
    club.remove_game(3, bills)
    tab = each(club.ann, club.bo, club.cy).open_tab("/")
    expect not tab.is_visible("Week 2 needs your pick")
    tab.visit("/pools/{club.id}")
    expect tab.count(css(".my-status")) == 1 and tab.count(css(".my-status a")) == 0
    for screen in ["picks?week=1", "picks?week=2", "picks?week=3", "picks/planner"] {
      tab.visit("/pools/{club.id}/{screen}")
      expect tab.count(css(".alert")) == 1 and tab.count(css(on_offer)) == 0
    }
  })
}

// ## When my pick locks

test "My picks says that a pick can be changed until its own game locks" {
  play(() => {
    club = club_with_kickoffs()
    tab = club.bo.open_tab("/pools/{club.id}/picks")
    expect tab.is_visible("If you pick a game that kicks off sooner, your pick locks then.")
    tab.click("Rams in week 1")
    expect tab.has_text(css("main"), "yours to change, until Sun, Mar 7, 6:00")
    tab.click("Bears in week 1")
    expect tab.has_text(css("main"), "yours to change until Thu, Mar 4, 8:00")
    expect tab.has_text(css("main"), "It stays secret until Sun, Mar 7, 6:00")
    tab.visit("/pools/{club.id}/picks?week=2")
    tab.click("Lions in week 2")
    expect tab.has_text(css("main"), "unless you change it by Thu, Mar 11, 8:00")
  })
}

test "the standings and the list of pools give my game's time, and notice it passing" {
  set_time_limit(2m)
  play(() => {
    club = club_with_kickoffs()
    club.pick(club.bo, 1, bears)
    wait_until(march(4, 20) - 10s)
    (home, standings) = (club.bo.open_tab("/"), club.bo.open_tab("/pools/{club.id}"))
    expect [home, standings].all(tab => tab.has_text(css("main"), "Locks Thu, Mar 4, 8:00"))
    expect standings.is_visible("Change your pick")
    wait(13s)
    expect home.is_visible("Week 1 pick is locked")
    expect home.has_text(css("main"), "Secret until Sun, Mar 7, 6:00")
    expect standings.is_visible("Your pick is locked. Their game has kicked off.")
    expect not standings.is_visible("Change your pick")
  })
}

test "a locked pick whose game is off isn't offered another team" {
  play(() => {
    club = club_with_kickoffs()
    club.pick(club.bo, 1, bears)
    club.enter(1, bears, :called_off)
    wait_until(march(5, 12))
    tab = club.bo.open_tab("/pools/{club.id}/picks")
    expect tab.is_visible("Their game is off, so you survive, but they're spent.")
    expect tab.count(css(on_offer)) == 0 and tab.count(css(".alert")) == 0
  })
}

test "an early draw is called a draw, and leaves me standing" {
  set_time_limit(2m)
  play(() => {
    club = scheduled_club()
    club.set_kickoff(1, bears, march(4, 20))
    club.pick(club.bo, 1, bears)
    wait_until(march(5, 12))
    club.enter(1, bears, :draw)
    [home, standings, my_picks] = open_screens(club, club.bo) else never
    for tab in [standings, my_picks] {
      expect tab.has_text(css("main p"), "Bears drew, but you stay in if everyone loses.")
    }

    expect my_picks.texts(css("[aria-pressed=true] > *")) == ["Bears", "your locked pick, drew"]
    expect home.is_visible("Week 1 pick is locked") and home.is_visible("3 of 3 still standing")
  })
}

test "a game that's off locks my pick, and stays off, only from the kickoff that it was moved to" {
  set_time_limit(2m)
  play(() => {
    club = scheduled_club()
    club.set_kickoff(1, bears, march(4, 20))
    club.pick(club.bo, 1, bears)
    wait_until(march(3, 12))
    club.enter(1, bears, :called_off)
    club.set_kickoff(1, bears, march(6, 20))

    wait_until(march(5, 12))
    [home, standings, my_picks] = open_screens(club, club.bo) else never
    expect [home, standings].all(tab => tab.has_text(css("main"), "Locks Sat, Mar 6, 8:00"))
    expect standings.is_visible("Change your pick") and my_picks.is_enabled("Jets in week 1")
    expect my_picks.has_text(css(".alert"), "Or pick another team.")
    expect my_picks.has_text(css("main"), "yours to change until Sat, Mar 6, 8:00")
    for tab in [home, standings, my_picks] { tab.close() }

    wait_until(march(6, 20))
    expect club.bo.open_tab("/pools/{club.id}/picks").is_visible("Your week 1 pick is locked")
    expect club.enter(1, bears, :undecided) fails e
      and e.message == "Bears at Lions was off when it locked, so it stays off."
    expect club.open_games().is_visible("It was off when it locked, so it stays off.")
  })
}

// ## When no game can be picked

test "while a week has no game on, each screen says so, and none asks for a pick" {
  set_time_limit(2m)
  play(() => {
    club = scheduled_club()
    club.pick(club.bo, 1, bears)
    wait_until(march(6, 18))
    for team in [bears, jets] { club.enter(1, team, :called_off) }
    club.remove_game(1, rams)
    club.add_empty_week(4)

    tab = club.cy.open_tab("/")
    expect tab.texts(css(".badge")) == ["Week 1 has no games on"] and tab.count(css(".gold")) == 0
    tab.click("Sunday Club")
    expect tab.texts(css(".my-status h2")) == ["Week 1 has no games on"]
    expect tab.count(css(".my-status a")) == 0
    expect grid(tab) == ["Ann Alive | No games", "Bo Alive | Picked", "Cy (you) Alive | No games"]
    for number in [1, 4] {
      tab.visit("/pools/{club.id}/picks?week={number}")
      expect tab.texts(css("main h2")) == ["Week {number} has no games on"]
      expect tab.count(css(on_offer)) == 0
    }

    expect week_summaries(tab) == ["No games", "No pick", "No pick", "No games"]
    expect week_summaries(club.open_games()) == ["No games on", "3 games", "3 games", "No games on"]
  })
}

test "someone who had picked isn't told to pick again, or that taking it back is a loss" {
  play(() => {
    club = scheduled_club()
    club.pick(club.bo, 1, bears)
    club.call_off_all(1)
    tab = club.bo.open_tab("/pools/{club.id}")
    expect tab.is_visible("You have Bears in week 1") and tab.is_visible("Week 1 has no games on.")
    expect tab.count(css(".my-status a")) == 0
    tab.click("My picks")
    expect tab.texts(css(".alert"))
      == ["Your team's game is off. Keep them and you survive, but they're spent."]
    tab.click("Bears in week 1")
    expect tab.is_visible(
      "If there's still no game on at the deadline, you're through without a pick."
    )
  })
}

test "a pick is asked for until the last game that's on kicks off, and then on no screen" {
  set_time_limit(2m)
  play(() => {
    club = club_with_kickoffs()
    for team in [jets, rams] { club.enter(1, team, :called_off) }
    wait_until(march(4, 20) - 10s)
    (home, tab) = (club.cy.open_tab("/"), club.cy.open_tab("/pools/{club.id}"))
    for screen in [home, tab] {
      expect screen.is_visible("Week 1 needs your pick")
      expect screen.has_text(css("main"), "Locks Thu, Mar 4, 8:00")
    }

    wait(13s)
    nothing_left = "Week 1 has no games left to pick"
    expect [home, tab].all(it => it.is_visible(nothing_left) and it.count(css(".gold")) == 0)
    expect grid(tab)[2] == "Cy (you) Alive | No games"
    tab.click("My picks")
    expect tab.texts(css("main h2")) == [nothing_left] and tab.count(css(on_offer)) == 0
    expect week_summaries(tab) == ["No games", "No pick", "No pick"]
  })
}

test "if my game is off and the rest have kicked off, I can only take my pick back" {
  set_time_limit(2m)
  play(() => {
    club = scheduled_club()
    club.set_kickoff(1, bears, march(4, 20))
    club.pick(club.bo, 1, rams)
    wait_until(march(3, 12))
    for team in [jets, rams] { club.enter(1, team, :called_off) }
    earlier = club.bo.open_tab("/")
    expect earlier.is_visible("Week 1 pick is in")
    earlier.close()

    wait_until(march(5, 12))
    [home, standings, my_picks] = open_screens(club, club.bo) else never
    expect home.is_visible("Week 1 has no games left to pick")
    expect standings.texts(css(".my-status > *"))[..3]
      == ["You have Rams in week 1", "Their game is off.", "Week 1 has no games left to pick."]
    expect not standings.is_visible("Change your pick")
    expect my_picks.has_text(css("main"), "You can take your pick back until Sun, Mar 7, 6:00")
    expect my_picks.texts(css("{on_offer} .team-name")) == ["Rams"]
    my_picks.click("Rams in week 1")
    my_picks.click("Take it back")
    expect club.season(club.bo).my_picks == [none, none, none]
  })
}

test "the list of pools asks for the next pick as soon as a washed-out week has passed" {
  play(() => {
    club = scheduled_club()
    club.call_off_all(1)
    wait_until(deadline_of(1) - 10s)
    tab = club.cy.open_tab("/")
    wait(13s)
    expect tab.is_visible("Week 2 needs your pick")
  })
}

// ## When my teams run short

// Week 3 has just Bears at Lions on Thursday the 18th, and Jets at Bills. It's the Monday before,
// and Bo has spent the Jets and one more team.
fn club_in_week_3(also_spent: Int) -> Club {
  club = new_club()
  for number in 1..=2 { club.add_week(number) }
  club.add_week(3, games: [
    Matchup { away: bears, home: lions, kickoff: march(18, 20) },
    Matchup { away: jets, home: bills },
  ])
  club.add_week(4)
  club.play_week(1, [rams, jets, rams], winners: [rams, jets])
  club.play_week(2, [colts, also_spent, colts], winners: [colts, also_spent])
  wait_until(march(15, 12))
  club
}

fn expect_to_be_asked(club: Club, player: TestClient, until: Str) {
  [home, standings, my_picks] = open_screens(club, player) else never
  for tab in [home, standings] {
    expect tab.is_visible("Week 3 needs your pick") and tab.has_text(css("main"), "Locks {until}")
  }

  expect standings.is_visible("Make your pick")
  expect my_picks.texts(css("main h2")) == ["Who wins in week 3?"]
  expect plain_texts(my_picks, "[role=tabpanel] hgroup p")[0].contains("until {until}")
  for tab in [home, standings, my_picks] { tab.close() }
}

const no_team_left = "You have no team left to pick in week 3"

test "each player is given until the last game locks in which they could pick a team" {
  set_time_limit(2m)
  play(() => {
    club = club_in_week_3(also_spent: bills)
    expect_to_be_asked(club, club.bo, until: "Thu, Mar 18, 8:00")
    expect_to_be_asked(club, club.ann, until: "Sun, Mar 21, 6:00")
  })
}

test "once my last chance has gone, no screen asks for a pick, or says that I'm through" {
  set_time_limit(2m)
  play(() => {
    club = club_in_week_3(also_spent: bills)
    wait_until(march(18, 20) - 10s)
    [home, standings, my_picks] = open_screens(club, club.bo) else never
    expect standings.is_visible("Make your pick")
    wait(13s)
    expect home.texts(css(".pool-card > *"))[2..] == [no_team_left]
    expect standings.texts(css(".my-status > *"))
      == [no_team_left, "Having no pick counts as a loss."]
    expect grid(standings)[1] == "Bo (you) Alive | No team left | Bills | Jets"
    expect my_picks.texts(css("[role=tabpanel] hgroup > *"))
      == [no_team_left, "Having no pick counts as a loss."]
    for tab in [home, standings, my_picks] {
      expect tab.count(css(".gold, {on_offer}")) == 0
      tab.close()
    }

    for player in [club.ann, club.cy] { club.pick(player, 3, jets) }
    pass_deadline(3)
    club.enter_winners(3, [jets])
    expect club.still_in() == ["Ann", "Cy"]
  })
}

test "a team that I could still move from a later week counts" {
  set_time_limit(2m)
  play(() => {
    club = club_in_week_3(also_spent: bears)
    club.pick(club.bo, 4, bills)
    expect_to_be_asked(club, club.bo, until: "Sun, Mar 21, 6:00")
    wait_until(march(19, 12))
    expect_to_be_asked(club, club.bo, until: "Sun, Mar 21, 6:00")
  })
}

test "a team that's down for an earlier week can be penciled in only until it locks there" {
  set_time_limit(2m)
  play(() => {
    club = club_in_week_3(also_spent: bills)
    for team in [bears, rams] { club.remove_game(4, team) }

    // Ann has spent the Colts.
    club.add_games(4, [Matchup { away: bears, home: colts }])
    club.pick(club.ann, 3, bears)
    wait_until(march(18, 20) - 10s)
    tab = club.ann.open_tab("/pools/{club.id}/picks?week=4")
    expect tab.has_text(css("main"), "unless you change it by Sun, Mar 28, 6:00")
    club.enter(4, jets, :called_off)
    wait(3s)
    expect tab.has_text(css("main"), "You can move one until Thu, Mar 18, 8:00")
    wait(10s)
    expect tab.texts(css("main h2")) == ["You have no team left to pick in week 4"]
  })
}

test "with no team left, I'm told that I'd be through only if the week would be washed out" {
  set_time_limit(2m)
  play(() => {
    club = club_in_week_3(also_spent: bills)
    club.enter(3, bears, :called_off)
    club.set_kickoff(3, jets, march(20, 20))
    [_, standings, my_picks] = open_screens(club, club.bo) else never
    for tab in [standings, my_picks] {
      expect tab.is_visible(no_team_left) and tab.has_text(css("main"), "you'd be through")
    }
  })
}

test "if my game is off, I'm offered another team only while I have one" {
  set_time_limit(2m)
  play(() => {
    club = club_in_week_3(also_spent: bills)
    club.add_games(3, [Matchup { away: rams, home: colts }])
    club.pick(club.bo, 3, rams)
    club.enter(3, rams, :called_off)
    wait_until(march(18, 20) - 10s)
    [home, standings, my_picks] = open_screens(club, club.bo) else never
    keep_them = "Your team's game is off. Keep them and you survive, but they're spent."
    expect plain_texts(my_picks, ".alert")
      == ["{keep_them} Or pick another team by Thu, Mar 18, 8:00 PM."]
    expect standings.is_visible("Change your pick")
    wait(13s)
    expect my_picks.texts(css("main h2, .alert")) == [no_team_left, keep_them]
    expect standings.is_visible("{no_team_left}.") and not standings.is_visible("Change your pick")
    expect [home, standings, my_picks].all(tab => not tab.has_text(css("main"), "loss"))
    expect home.is_visible("Week 3 pick is in")
  })
}

// ## Against what the server accepts

// Thursday, Saturday, Sunday's deadline and Monday.
fn times_of(number: Int) -> List<Moment> { [-3, -1, 0, 1].map(day => march(7 * number + day, 18)) }

// Ann plays alone, so that she never wins or goes out. Few teams have games, so she runs short.
fn draw_rows(edit rng: random.Rng) -> State {
  var db = rows_with_kickoffs()
  (ann, now) = (fake_user("ann"), march(1, 9))
  for id in ["bo", "cy"] { db.players.remove(("club", id)) }
  for number in 1..=3 {
    var teams: List<Int> = [bears, lions, jets, bills]
    rng.shuffle(edit teams)
    expect db.weeks.update(("club", number), week => week.games.clear())
    schedule.add_games(ann, edit db, now, "club", number, List.filled_by(2, i => Matchup {
      away: teams[2 * i],
      home: teams[2 * i + 1],
      kickoff: times_of(number).get(rng.below(5)),
    }))

    is_held = board.season(ann, db, now, "club").my_picks.has(teams[0])
    if not is_held and rng.below(5) > 0 {
      picks.choose(ann, edit db, now, "club", number, teams[0])
    }

    seen = Seen.of(db.weeks_of("club")[number - 1].games[rng.below(2)])
    match rng.below(4) {
      0 => schedule.set_result(ann, edit db, now, "club", number, seen, :called_off)
      1 => schedule.remove_game(ann, edit db, now, "club", number, seen)
      else => {}
    }
  }

  db
}

// Whether the server would take any pick for that week, even one that's moved from another.
fn accepts_a_pick(db: State, number: Int, at: Moment) -> Bool {
  for team in [bears, lions, jets, bills] {
    for from in 1..=3 {
      var tried = copy db
      picks.choose(fake_user("ann"), edit tried, at, "club", number, team, from) catch _ {
        continue
      }

      return true
    }
  }

  false
}

test "I'm asked for a pick just while I can make one, and am given the time when that ends" (
  seed: u32,
) {
  var rng = random.new(seed)
  (db, ann) = (draw_rows(edit rng), fake_user("ann"))
  for now in [march(1, 9)] + [1, 2, 3].flat_map(times_of) {
    (season, summary) = (board.season(ann, db, now, "club"), board.my_pools(ann, db, now)[0])
    for number in 1..=3 {
      if not season.is_open(number) or season.my_pick(number) is not none { continue }
      prospect = my_prospect(season, number)
      if prospect is :to_pick(until) {
        expect now < until and [now, until - 1ms].all(at => accepts_a_pick(db, number, at))
        expect not accepts_a_pick(db, number, until)
      } else {
        expect prospect is :no_games(none, _) | :no_team_left(none)
        expect not accepts_a_pick(db, number, now)
      }

      if number == season.next_week {
        expect summary.status == :playing(number, deadline_of(number), prospect)
      }
    }
  }
}
