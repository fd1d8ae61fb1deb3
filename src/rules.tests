// These tests break each rule on purpose. The mutations never do, so nothing else would notice if a
// rule were weakened or removed.
import server/private_rows { Private }
import ../share/games { Game, Result }
import ./state { Pick, Player, Pool }

fn day(number: Int) -> Moment { Moment.epoch() + 24h * number }

fn game(away: Int, home: Int, dated: Int = 1) -> Game {
  Game { away, home, changed_at: day(dated) }
}

// Ann runs a pool whose three deadlines are on days 7, 14 and 21. Bo has team 0 in its first week.
fn sample_state() -> State {
  var db = State {}
  db.pools.put("club", Pool {
    name: "Club",
    commissioner_id: "ann",
    invitation: "1",
    teams: ["Bears", "Lions"],
  })

  for user_id in ["ann", "bo"] { add_player(edit db, user_id) }
  for number in 1..=3 {
    db.weeks.put(("club", number), Week { number, deadline: day(7 * number), games: [game(0, 1)] })
  }

  put_pick(edit db, "bo", 1, 0)
  db
}

fn add_player(edit db: State, user_id: Str) {
  db.players.put(("club", user_id), Player { joined_at: day(0) })
}

fn put_pick(edit db: State, user_id: Str, number: Int, team: Int) {
  db.picks.put(("club", user_id, number), Private(user_id, Pick { team }))
}

fn edit_week(edit db: State, number: Int, change: fn(edit Week)) {
  expect db.weeks.update(("club", number), change)
}

fn move_deadline(edit db: State, number: Int, to_day: Int) {
  edit_week(edit db, number, week => { week.deadline = day(to_day) })
}

// In week 1, Ann has the home team and Bo has the away team.
fn state_with_result(result: Result, entered_on: Int = 8) -> State {
  var db = sample_state()
  put_pick(edit db, "ann", 1, 1)
  enter(edit db, result, entered_on)
  db
}

fn enter(edit db: State, result: Result, dated: Int) {
  edit_week(edit db, 1, week => { week.games[0] = Game { ..game(0, 1, dated), result } })
}

fn is_allowed(user_id: Str, today: Int = 1, role: Int = 0, make_edit: fn(edit State)) -> Bool {
  is_allowed_from(sample_state(), user_id, today: today, role: role, make_edit)
}

fn is_allowed_from(
  before: State,
  user_id: Str,
  today: Int,
  role: Int = 0,
  make_edit: fn(edit State),
) -> Bool {
  var after = copy before, tx = saved_state.fake_tx(user_id, day(today), role)
  make_edit(edit after)
  saved_state.run_rules(before, after, edit tx)
  tx.broken_rule is none
}

test "only staff can set someone else's name" {
  expect is_allowed("ann", db => db.names.put("ann", "Ann"))
  expect not is_allowed("bo", db => db.names.put("ann", "Ann"))
  expect is_allowed("bo", role: Role.staff.rank(), db => db.names.put("ann", "Ann"))
}

test "only its commissioner changes a pool or its weeks" {
  expect is_allowed("ann", db => db.pools.remove("club"))
  expect not is_allowed("bo", db => db.pools.remove("club"))
  expect not is_allowed(each("ann", "bo"), db => {
    _ = db.pools.update("club", pool => { pool.commissioner_id = "bo" })
  })

  expect is_allowed("ann", db => move_deadline(edit db, 1, 8))
  expect not is_allowed("bo", db => move_deadline(edit db, 1, 8))
}

test "a team can be added or renamed, and never removed" {
  count = each(1, 2, 3)
  may_change = is_allowed("ann", db => {
    _ = db.pools.update("club", pool => { pool.teams = List.filled_by(count, i => "Team {i}") })
  })

  expect may_change == (count >= 2)
}

test "no team's name changes after the first deadline, though teams can be added" {
  (today, names) =
    (each(6, 7), each("Cubs Lions", "Lions Bears", "Jets Bears Lions", "Bears Lions Jets"))
  may_change = is_allowed("ann", today: today, db => {
    _ = db.pools.update("club", pool => { pool.teams = names.words().list().map(name => "{name}") })
  })

  expect may_change == (today == 6 or names == "Bears Lions Jets")
}

test "players join by themselves, and come and go only before the first deadline" {
  expect is_allowed("cy", db => add_player(edit db, "cy"))
  expect not is_allowed("ann", db => add_player(edit db, "cy"))
  expect not is_allowed("cy", today: 7, db => add_player(edit db, "cy"))
  expect is_allowed(each("ann", "bo"), db => db.players.remove(("club", "bo")))
  expect not is_allowed("bo", db => db.players.remove(("club", "ann")))
  expect not is_allowed("ann", today: 7, db => db.players.remove(("club", "bo")))
}

test "no deadline moves into the past, or out of it" {
  expect not is_allowed("ann", today: 7, db => move_deadline(edit db, 1, 8))
  expect not is_allowed("ann", today: 5, db => move_deadline(edit db, 1, 5))
  expect is_allowed("ann", today: 20, db => db.weeks.remove(("club", 3)))
  expect not is_allowed("ann", today: 21, db => db.weeks.remove(("club", 3)))
}

test "no week is added, and no deadline is brought forward, with less than an hour's notice" {
  notice = each(30m - 1ms, 30m, 1h - 1ms, 1h)
  was_away: Duration? = each(none, 30m, 24h)
  var before = sample_state()
  before.weeks.remove(("club", 3))
  if was_away is some(away) {
    before.weeks.put(("club", 3), Week { number: 3, deadline: day(20) + away })
  }

  may_save = is_allowed_from(before, "ann", today: 20, db => {
    db.weeks.put(("club", 3), Week { number: 3, deadline: day(20) + notice })
  })

  expect may_save == (notice == 1h or (was_away == 30m and notice >= 30m))
}

test "no week reopens once a query could have shown its picks" {
  time_left = each(1ms, 5m, 5m + 1ms)
  var before = sample_state()
  edit_week(edit before, 3, week => { week.deadline = day(20) + time_left })
  may_put_back = is_allowed_from(before, "ann", today: 20, db => move_deadline(edit db, 3, 22))
  may_remove = is_allowed_from(before, "ann", today: 20, db => db.weeks.remove(("club", 3)))
  expect may_put_back == (time_left > 5m) and may_remove == (time_left > 5m)
}

test "weeks count up from 1, each with a later deadline" {
  expect not is_allowed("ann", db => move_deadline(edit db, 2, each(7, 21)))
  expect not is_allowed("ann", db => db.weeks.remove(("club", 2)))
  (key, number) = (each(4, 5), each(4, 5))
  may_add = is_allowed("ann", db => db.weeks.put(("club", key), Week { number, deadline: day(28) }))
  expect may_add == (key == 4 and number == 4)
}

test "games are entered before the deadline, and played after it" {
  today = each(6, 7)
  may_add = is_allowed(
    "ann",
    today: today,
    db => edit_week(edit db, 1, week => week.games.push(game(2, 3, today))),
  )
  may_play = is_allowed("ann", today: today, db => enter(edit db, :draw, today))

  expect may_add == (today == 6) and may_play == (today == 7)
}

test "no game is added, put back on or made to lock sooner with less than an hour's notice" {
  notice = each(30m - 1ms, 30m, 1h - 1ms, 1h)
  was_away: Duration? = each(none, 30m, 24h)
  was_off = each(true, false)
  var before = sample_state()
  edit_week(edit before, 1, week => {
    week.games.clear()
    if was_away is some(away) {
      result: Result = if was_off { :called_off } else { :undecided }
      week.games.push(Game { ..game(0, 1), result, kickoff: day(4) + away })
    }
  })

  may_save = is_allowed_from(before, "ann", today: 4, db => edit_week(edit db, 1, week => {
    week.games = [Game { ..game(0, 1, dated: 4), kickoff: day(4) + notice }]
  }))

  expect may_save == (notice == 1h or (was_away == 30m and notice >= 30m and not was_off))
}

test "a locked game stays locked, and keeps its teams and its kickoff" {
  today = each(3, 4)
  var before = sample_state()
  for number in [3, 2] { before.weeks.remove(("club", number)) }
  set_kickoff(edit before, 1, 4)
  games: List<Game>? = each(
    none,
    [],
    [game(0, 1, today)],
    [Game { ..game(0, 1, today), kickoff: day(5) }],
    [Game { ..game(0, 2, today), kickoff: day(5) }],
  )
  may_change = is_allowed_from(before, "ann", today, db => match games {
    some(changed) => edit_week(edit db, 1, week => { week.games = changed })
    none => db.weeks.remove(("club", 1))
  })

  expect may_change == (today == 3)
}

test "a game with no kickoff needs an hour's notice of the deadline" {
  time_left = each(1h - 1ms, 1h)
  var before = sample_state()
  edit_week(edit before, 1, week => { week.deadline = day(6) + time_left })
  may_add = is_allowed_from(before, "ann", today: 6, db => {
    edit_week(edit db, 1, week => week.games.push(game(2, 3, dated: 6)))
  })

  expect may_add == (time_left == 1h)
}

test "a kickoff is after the previous week's deadline, whichever of them is moved" {
  to_day = each(7, 8)
  expect is_allowed("ann", db => set_kickoff(edit db, 2, to_day)) == (to_day == 8)
  var before = sample_state()
  set_kickoff(edit before, 2, to_day + 1)
  expect is_allowed_from(before, "ann", today: 1, db => move_deadline(edit db, 1, 8))
    == (to_day == 8)
}

fn set_kickoff(edit db: State, number: Int, to_day: Int) {
  edit_week(edit db, number, week => { week.games[0].kickoff = day(to_day) })
}

test "a game is won or drawn only once it locks, at its kickoff or else its deadline" {
  (kickoff_day, today) = (each(4, 8), each(3, 4, 6, 7))
  var before = sample_state()
  set_kickoff(edit before, 1, kickoff_day)
  result = each(Result.home_won, :draw)
  may_play = is_allowed_from(before, "ann", today, db => edit_week(edit db, 1, week => {
    week.games[0] = Game { ..week.games[0], result, changed_at: day(today) }
  }))

  expect may_play == (today == 7 or today >= kickoff_day)
}

test "a result is dated when it's entered" {
  dated = each(1, 8, 99)
  expect is_allowed("ann", today: 8, db => enter(edit db, :draw, dated)) == (dated == 8)
}

test "a result is final once it has stood through a later deadline" {
  (result, entered_on, today, may_change) = each(
    (Result.home_won, 8, 13, true),
    (Result.home_won, 8, 14, false),
    (Result.draw, 13, 14, false),
    (Result.called_off, 7, 13, true),
    (Result.called_off, 7, 14, false),
    (Result.home_won, 14, 20, true),  // It came late, so it has until the deadline after.
    (Result.home_won, 14, 21, false),
    (Result.undecided, 8, 99, true),
  )
  before = state_with_result(result, entered_on)
  correction = each(Result.away_won, :undecided)
  expect is_allowed_from(before, "ann", today, db => enter(edit db, correction, today))
    == may_change

  // Entering it again would give it a new date, and so reopen it.
  expect is_allowed_from(before, "ann", today, db => enter(edit db, result, today)) == may_change
}

test "a game that was off when it locked stays off, and any other result can be corrected" {
  (kickoff_day, entered_on, was, may_change) = each(
    (4, 3, Result.called_off, false),
    (4, 4, Result.called_off, true),
    (4, 4, Result.home_won, true),  // Its own week's deadline doesn't make it final.
    (8, 6, Result.called_off, false),
    (8, 7, Result.called_off, true),
  )
  var before = state_with_result(was, entered_on)
  set_kickoff(edit before, 1, kickoff_day)
  (today, result) = (each(min(kickoff_day, 7), 7), each(Result.undecided, :away_won, :called_off))
  may_enter = is_allowed_from(before, "ann", today, db => edit_week(edit db, 1, week => {
    week.games[0] = Game { ..week.games[0], result, changed_at: day(today) }
  }))

  expect may_enter == may_change
}

test "only how its games stood at the deadline makes a week washed out" {
  (was_off, is_noted) = (each(true, false), each(true, false))

  // An earlier release noted the washout, and then put the game back on.
  var before = state_with_result(:undecided, entered_on: if was_off { 7 } else { 6 })
  note_washout(edit before, was_off)
  result = each(Result.called_off, :home_won, :undecided)
  may_enter = is_allowed_from(before, "ann", today: 7, db => {
    enter(edit db, result, 7)
    note_washout(edit db, is_noted)
  })

  expect may_enter == (is_noted == was_off)
  expect not is_allowed("ann", today: 6, db => note_washout(edit db, true))
}

fn note_washout(edit db: State, is_noted: Bool) {
  edit_week(edit db, 1, week => { week.is_noted_as_washout = is_noted })
}

test "no team plays twice in a week" {
  expect not is_allowed("ann", db => edit_week(edit db, 1, week => week.games.push(game(1, 2))))
  expect is_allowed("ann", db => edit_week(edit db, 1, week => week.games.push(game(3, 2))))
}

test "only a player changes their picks" {
  expect is_allowed("bo", db => put_pick(edit db, "bo", 1, 1))
  expect not is_allowed("ann", db => put_pick(edit db, "bo", 1, 1))
  expect not is_allowed("ann", db => db.picks.remove(("club", "bo", 1)))
  expect not is_allowed("cy", db => put_pick(edit db, "cy", 1, 1))
}

test "no pick changes after its deadline" {
  expect not is_allowed("bo", today: 7, db => put_pick(edit db, "bo", 1, 1))
  expect not is_allowed("bo", today: 7, db => db.picks.remove(("club", "bo", 1)))
  expect not is_allowed("ann", today: 7, db => put_pick(edit db, "ann", 1, 1))
  expect is_allowed("bo", today: 7, db => put_pick(edit db, "bo", 2, 1))
}

test "once a game locks, nobody gains or sheds a pick of either of its teams" {
  today = each(3, 4)
  var before = sample_state()
  set_kickoff(edit before, 1, 4)
  edit_week(edit before, 1, week => week.games.push(game(2, 3)))
  may_back = is_allowed_from(before, "ann", today, db => put_pick(edit db, "ann", 1, 1))
  may_switch = is_allowed_from(before, "bo", today, db => put_pick(edit db, "bo", 1, each(1, 2)))
  may_drop = is_allowed_from(before, "bo", today, db => db.picks.remove(("club", "bo", 1)))
  expect [may_back, may_switch, may_drop].all(may => may == (today == 3))
  expect is_allowed_from(before, "ann", today, db => put_pick(edit db, "ann", 1, 2))
}

test "once a game has kicked off, people still join, but nobody leaves and no team is renamed" {
  today = each(3, 4)
  var before = sample_state()
  set_kickoff(edit before, 1, 4)
  may_leave = is_allowed_from(before, "bo", today, db => db.players.remove(("club", "bo")))
  may_rename = is_allowed_from(before, "ann", today, db => {
    _ = db.pools.update("club", pool => { pool.teams[0] = "Cubs" })
  })

  expect may_leave == (today == 3) and may_rename == (today == 3)
  expect is_allowed_from(before, "cy", today, db => add_player(edit db, "cy"))
}

test "nobody picks once they're out, or once the pool has a winner" {
  (result, has_rival) = (each(Result.home_won, :undecided, :draw, :called_off), each(true, false))
  var before = state_with_result(result)
  if has_rival {
    add_player(edit before, "cy")
    put_pick(edit before, "cy", 1, 1)
  }

  bo_may = is_allowed_from(before, "bo", today: 9, db => put_pick(edit db, "bo", 2, 1))
  ann_may = is_allowed_from(before, "ann", today: 9, db => put_pick(edit db, "ann", 2, 0))
  expect bo_may == (result is not :home_won) and ann_may == (bo_may or has_rival)
}

test "nobody holds the same team in two weeks" {
  expect not is_allowed("bo", db => put_pick(edit db, "bo", 3, 0))
  expect is_allowed("ann", db => put_pick(edit db, "ann", 3, 0))
}

test "only a team whose game is on can be picked" {
  expect not is_allowed("bo", db => put_pick(edit db, "bo", 2, 2))
  expect not is_allowed("ann", db => {
    edit_week(edit db, 1, week => { week.games[0].result = :called_off })
    put_pick(edit db, "ann", 1, 0)
  })
}
