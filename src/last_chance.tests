// How long a player with no pick is given, and what they're told if they have no team left.
import calls { Seen }
import random
import test_tabs { BrowserTab, css }
import server/backend { fake_user }
import server/scenarios { TestClient, wait }
import ../share/games { Matchup }
import ./board
import ./main { play }
import ./picks
import ./schedule
import ./screens { grid, on_offer, plain_texts }
import ./state { State }
import ./sunday_club {
  Club, bears, bills, colts, jets, lions, march, new_club, pass_deadline, rams, rows_with_kickoffs,
  wait_until,
}

with scenarios, test_tabs

// Week 3 has just Bears at Lions on Thursday the 18th, and Jets at Bills. It's the Monday before,
// and Bo has spent the Jets and one more team.
fn club_in_week_3(also_spent: Int) -> Club {
  club = new_club()
  for number in 1..=2 { club.add_week(number) }
  club.add_week(3, games: [
    Matchup { away: bears, home: lions, kickoff: march(18, 20) },
    Matchup { away: jets, home: bills },
  ])
  club.add_week(4)
  club.play_week(1, [rams, jets, rams], winners: [rams, jets])
  club.play_week(2, [colts, also_spent, colts], winners: [colts, also_spent])
  wait_until(march(15, 12))
  club
}

// The list of pools, the standings and My picks.
fn open_screens(club: Club, player: TestClient) -> List<BrowserTab> {
  [
    player.open_tab("/"),
    player.open_tab("/pools/{club.id}"),
    player.open_tab("/pools/{club.id}/picks"),
  ]
}

fn expect_to_be_asked(club: Club, player: TestClient, until: Str) {
  [home, standings, my_picks] = open_screens(club, player) else never
  for tab in [home, standings] {
    expect tab.is_visible("Week 3 needs your pick") and tab.has_text(css("main"), "Locks {until}")
  }

  expect standings.is_visible("Make your pick")
  expect my_picks.texts(css("main h2")) == ["Who wins in week 3?"]
  expect plain_texts(my_picks, "[role=tabpanel] hgroup p")[0].contains("until {until}")
  for tab in [home, standings, my_picks] { tab.close() }
}

const no_team_left = "You have no team left to pick in week 3"

test "each player is given until the last game locks in which they could pick a team" {
  set_time_limit(2m)
  play(() => {
    club = club_in_week_3(also_spent: bills)
    expect_to_be_asked(club, club.bo, until: "Thu, Mar 18, 8:00")
    expect_to_be_asked(club, club.ann, until: "Sun, Mar 21, 6:00")
  })
}

test "once my last chance has gone, no screen asks for a pick, or says that I'm through" {
  set_time_limit(2m)
  play(() => {
    club = club_in_week_3(also_spent: bills)
    wait_until(march(18, 20) - 10s)
    [home, standings, my_picks] = open_screens(club, club.bo) else never
    expect standings.is_visible("Make your pick")
    wait(13s)
    expect home.texts(css(".pool-card > *"))[2..] == [no_team_left]
    expect standings.texts(css(".my-status > *"))
      == [no_team_left, "Having no pick counts as a loss."]
    expect grid(standings)[1] == "Bo (you) Alive | No team left | Bills | Jets"
    expect my_picks.texts(css("[role=tabpanel] hgroup > *"))
      == [no_team_left, "Having no pick counts as a loss."]
    for tab in [home, standings, my_picks] {
      expect tab.count(css(".gold, {on_offer}")) == 0
      tab.close()
    }

    for player in [club.ann, club.cy] { club.pick(player, 3, jets) }
    pass_deadline(3)
    club.enter_winners(3, [jets])
    expect club.still_in() == ["Ann", "Cy"]
  })
}

test "a team that I could still move from a later week counts" {
  set_time_limit(2m)
  play(() => {
    club = club_in_week_3(also_spent: bears)
    club.pick(club.bo, 4, bills)
    expect_to_be_asked(club, club.bo, until: "Sun, Mar 21, 6:00")
    wait_until(march(19, 12))
    expect_to_be_asked(club, club.bo, until: "Sun, Mar 21, 6:00")
  })
}

test "a team that's down for an earlier week can be penciled in only until it locks there" {
  set_time_limit(2m)
  play(() => {
    club = club_in_week_3(also_spent: bills)
    for team in [bears, rams] { club.remove_game(4, team) }

    // Ann has spent the Colts.
    club.add_games(4, [Matchup { away: bears, home: colts }])
    club.pick(club.ann, 3, bears)
    wait_until(march(18, 20) - 10s)
    tab = club.ann.open_tab("/pools/{club.id}/picks?week=4")
    expect tab.has_text(css("main"), "unless you change it by Sun, Mar 28, 6:00")
    club.enter(4, jets, :called_off)
    wait(3s)
    expect tab.has_text(css("main"), "You can move one until Thu, Mar 18, 8:00")
    wait(10s)
    expect tab.texts(css("main h2")) == ["You have no team left to pick in week 4"]
  })
}

test "with no team left, I'm told that I'd be through only if the week would be washed out" {
  set_time_limit(2m)
  play(() => {
    club = club_in_week_3(also_spent: bills)
    club.enter(3, bears, :called_off)
    club.set_kickoff(3, jets, march(20, 20))
    [_, standings, my_picks] = open_screens(club, club.bo) else never
    for tab in [standings, my_picks] {
      expect tab.is_visible(no_team_left) and tab.has_text(css("main"), "you'd be through")
    }
  })
}

test "if my game is off, I'm offered another team only while I have one" {
  set_time_limit(2m)
  play(() => {
    club = club_in_week_3(also_spent: bills)
    club.add_games(3, [Matchup { away: rams, home: colts }])
    club.pick(club.bo, 3, rams)
    club.enter(3, rams, :called_off)
    wait_until(march(18, 20) - 10s)
    [home, standings, my_picks] = open_screens(club, club.bo) else never
    keep_them = "Your team's game is off. Keep them and you survive, but they're spent."
    expect plain_texts(my_picks, ".alert")
      == ["{keep_them} Or pick another team by Thu, Mar 18, 8:00 PM."]
    expect standings.is_visible("Change your pick")
    wait(13s)
    expect my_picks.texts(css("main h2, .alert")) == [no_team_left, keep_them]
    expect standings.is_visible("{no_team_left}.") and not standings.is_visible("Change your pick")
    expect [home, standings, my_picks].all(tab => not tab.has_text(css("main"), "loss"))
    expect home.is_visible("Week 3 pick is in")
  })
}

// ## Against what the server accepts

// Thursday, Saturday, Sunday's deadline and Monday.
fn times_of(number: Int) -> List<Moment> { [-3, -1, 0, 1].map(day => march(7 * number + day, 18)) }

// Ann plays alone, so that she never wins or goes out. Few teams have games, so she runs short.
fn draw_rows(edit rng: random.Rng) -> State {
  var db = rows_with_kickoffs()
  (ann, now) = (fake_user("ann"), march(1, 9))
  for id in ["bo", "cy"] { db.players.remove(("club", id)) }
  for number in 1..=3 {
    var teams: List<Int> = [bears, lions, jets, bills]
    rng.shuffle(edit teams)
    expect db.weeks.update(("club", number), week => week.games.clear())
    schedule.add_games(ann, edit db, now, "club", number, List.filled_by(2, i => Matchup {
      away: teams[2 * i],
      home: teams[2 * i + 1],
      kickoff: times_of(number).get(rng.below(5)),
    }))

    is_held = board.season(ann, db, now, "club").my_picks.has(teams[0])
    if not is_held and rng.below(5) > 0 {
      picks.choose(ann, edit db, now, "club", number, teams[0])
    }

    seen = Seen.of(db.weeks_of("club")[number - 1].games[rng.below(2)])
    match rng.below(4) {
      0 => schedule.set_result(ann, edit db, now, "club", number, seen, :called_off)
      1 => schedule.remove_game(ann, edit db, now, "club", number, seen)
      else => {}
    }
  }

  db
}

// Whether the server would take any pick for that week, even one that's moved from another.
fn accepts_a_pick(db: State, number: Int, at: Moment) -> Bool {
  for team in [bears, lions, jets, bills] {
    for from in 1..=3 {
      var tried = copy db
      picks.choose(fake_user("ann"), edit tried, at, "club", number, team, from) catch _ {
        continue
      }

      return true
    }
  }

  false
}

test "I'm asked for a pick just while I can make one, and am given the time when that ends" (
  seed: u32,
) {
  var rng = random.new(seed)
  (db, ann) = (draw_rows(edit rng), fake_user("ann"))
  for now in [march(1, 9)] + [1, 2, 3].flat_map(times_of) {
    (season, summary) = (board.season(ann, db, now, "club"), board.my_pools(ann, db, now)[0])
    for number in 1..=3 {
      if not season.is_open(number) or season.my_pick(number) is not none { continue }
      can_pick = accepts_a_pick(db, number, now)
      until = season.my_lock(number)
      expect (season.has_no_games(number) or season.have_i_run_out(number)) == not can_pick
      if can_pick {
        expect now < until and accepts_a_pick(db, number, until - 1ms)
        expect not accepts_a_pick(db, number, until)
      }

      if number == season.next_week {
        expect (summary.status == :to_pick(number)) == can_pick
        expect not can_pick or summary.deadline == until
      }
    }
  }
}
