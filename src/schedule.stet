// The commissioner's weeks, deadlines, games, kickoffs and results. No mutation here reads a pick,
// so no answer or refusal can give one away. The list counts only those that the standings show.
import calls { Edit, Seen }
import server/backend { Now, User }
import ../share/games { Game, Matchup, Result, Week, WeekNumber, max_weeks }
import ../share/listed_weeks { ListedWeek }
import ../share/naming { TeamId }
import ../share/seasons { Season }
import ./access { Member }
import ./board
import ./due_results { follows_standings }
import ./state { State, has_no_team_twice }

export query list(user: User, db: State, now: Now, pool_id: Text) -> List<ListedWeek> {
  season = board.season_for(db, access.commissioner(db, user, pool_id), now)
  season.weeks.map(week => listed_week(season, week, now))
}

fn listed_week(season: Season, week: Week, now: Moment) -> ListedWeek {
  claim identical(result.week, week) and follows_standings(season, result)

  backed_teams = season.backed_teams(week.number)
  ListedWeek {
    week,
    is_past_deadline: week.is_past_deadline(now),
    kicked_off_teams: week.kicked_off_teams(now),
    final_games: week.games.filter(game => is_final(season.weeks, week, game, now)),
    backed_teams,
    due_games: week.games.filter(
      game => game.result is :undecided and backed_teams.any(team => game.has(team))
    ),
  }
}

// ## Weeks

// The page says which `number` it means, so that one which is out of date can't add a week twice.
export mutation add_week(
  user: User,
  edit db: State,
  now: Now,
  pool_id: Text,
  number: Int,
  deadline: Moment,
) {
  _ = access.commissioner(db, user, pool_id)
  follows_on = number == 1 or (number > 1 and db.weeks.has((pool_id, number - 1)))
  if db.weeks.has((pool_id, number)) or not follows_on {
    fail calls.invalid("The weeks have changed since you saw them.")
  }

  week = Week {
    number: WeekNumber.of(number)
      else fail calls.invalid("A pool can have up to {max_weeks} weeks."),
    deadline,
  }

  check_deadline(db, pool_id, week, none, now)
  db.weeks.insert((pool_id, number), week)
}

export mutation move_deadline(
  user: User,
  edit db: State,
  now: Now,
  pool_id: Text,
  number: WeekNumber,
  deadline: Edit<Moment>,
) -> Moment {
  var week = access.movable_week(db, access.commissioner(db, user, pool_id), number, now)
  saved = week.deadline
  week.deadline = deadline.over(saved)
  check_deadline(db, pool_id, week, saved, now)
  db.weeks.put((pool_id, number), week)
  week.deadline
}

const five_years = 24h * (5 * 365)

fn check_deadline(db: State, pool_id: Str, week: Week, moved_from: Moment?, now: Moment) {
  Week { number, deadline, .. } = week
  needs_notice = if moved_from is some(saved) { deadline < saved } else { true }
  if needs_notice and deadline < now + 1h {
    fail calls.invalid("Players need an hour's notice, so choose a time at least an hour away.")
  }

  if deadline > now + five_years { fail calls.invalid("Choose a time in the next five years.") }
  if db.weeks.get((pool_id, number - 1)) is some(earlier) and deadline <= earlier.deadline {
    fail calls.invalid("Choose a time after week {earlier.number}'s deadline.")
  }

  later = db.weeks.get((pool_id, number + 1)) else return
  if deadline >= later.deadline {
    fail calls.invalid("Choose a time before week {later.number}'s deadline.")
  }

  if later.games.any(game => game.kickoff is some(kickoff) and deadline >= kickoff) {
    fail calls.invalid("Choose a time before week {later.number}'s first kickoff.")
  }
}

// allow(mass-assignment): the week that was seen is only compared with the saved one.
export mutation remove_week(user: User, edit db: State, now: Now, pool_id: Text, seen: Seen<Week>) {
  number = seen.value.number
  week = access.movable_week(db, access.commissioner(db, user, pool_id), number, now)
  seen.check_unchanged(week)
  if week.games.any(game => game.has_kicked_off(now)) {
    fail calls.invalid("A game has kicked off, so week {number} can't be removed.")
  }

  if db.weeks.has((pool_id, number + 1)) {
    fail calls.invalid("Only the last week can be removed.")
  }

  db.weeks.remove((pool_id, number))
  remove_picks(edit db, pool_id, db.player_ids(pool_id), number)
}

fn remove_picks(edit db: State, pool_id: Str, player_ids: [Text], number: Int) {
  claim every key: (Text, Text, Int) {
    if key.0 == pool_id and player_ids.has(key.1) and key.2 == number {
      db.picks.row(key) is none
    } else {
      identical(db.picks.row(key), old db.picks.row(key))
    }
  }

  for player_id in player_ids { db.picks.remove((pool_id, player_id, number)) }
}

// ## Games

export mutation add_games(
  user: User,
  edit db: State,
  now: Now,
  pool_id: Text,
  number: WeekNumber,
  matchups: List<Matchup>,
) {
  member = access.commissioner(db, user, pool_id)
  week = access.open_week(db, member, number, now)
  previous_deadline = deadline_before(db, pool_id, number)
  db.weeks.put((pool_id, number), with_games(week, member, matchups, previous_deadline, now))
}

fn deadline_before(db: State, pool_id: Str, number: Int) -> Moment? {
  db.weeks.read((pool_id, number - 1), week => week.deadline)
}

fn with_games(
  take week: Week,
  member: Member,
  matchups: [Matchup],
  previous_deadline: Moment?,
  now: Moment,
) -> Week {
  spec saved_games = week.games
  for Matchup { away, home, kickoff } in matchups {
    invariant every game in week.games {
      (game.result is :undecided and game.changed_at == now) or saved_games.has(game)
    }

    invariant if has_no_team_twice(saved_games) { has_no_team_twice(week.games) }

    if away == home { fail calls.invalid("A team can't play itself.") }
    for team in [away, home] {
      name = member.team_name(team)
      if week.game_of(team) is not none {
        fail calls.invalid("Week {week.number} already has a game for {name}.")
      }
    }

    game = Game { away, home, kickoff, changed_at: now }
    check_notice(member, week, game, now)
    check_kickoff(member, week, game, previous_deadline, now)
    week.games.push(game)
  }

  week
}

// For a game that's being added, put back on, or made to lock sooner.
fn check_notice(member: Member, week: Week, game: Game, now: Moment) {
  if week.lock_of(game) < now + 1h {
    fail calls.invalid(
      "Players need an hour's notice, and {member.title_of(game)} would lock sooner than that."
    )
  }
}

fn check_kickoff(member: Member, week: Week, game: Game, previous_deadline: Moment?, now: Moment) {
  kickoff = game.kickoff else return
  if kickoff > now + five_years {
    fail calls.invalid("{member.title_of(game)} has to kick off in the next five years.")
  }

  if previous_deadline is some(deadline) and kickoff <= deadline {
    fail calls.invalid(
      "{member.title_of(game)} has to kick off after week {week.number - 1}'s deadline."
    )
  }
}

export mutation remove_game(
  user: User,
  edit db: State,
  now: Now,
  pool_id: Text,
  number: WeekNumber,
  seen: Seen<Game>,
) {
  member = access.commissioner(db, user, pool_id)
  var week = access.open_week(db, member, number, now)
  position = position_of(week, seen)
  check_not_kicked_off(member, week.games[position], now)
  _ = week.games.remove(position)
  db.weeks.put((pool_id, number), week)
}

// Sets, moves or clears a kickoff.
export mutation set_kickoff(
  user: User,
  edit db: State,
  now: Now,
  pool_id: Text,
  number: WeekNumber,
  away: TeamId,
  home: TeamId,
  kickoff: Edit<Moment?>,
) -> Moment? {
  member = access.commissioner(db, user, pool_id)
  var week = access.open_week(db, member, number, now)
  position = week.games.find_where(game => game.away == away and game.home == home)
    else fail calls.not_found("That game has been removed.")
  saved = copy week.games[position]
  check_not_kicked_off(member, saved, now)
  game = Game { ..saved, kickoff: kickoff.over(saved.kickoff), changed_at: now }
  if week.lock_of(game) < week.lock_of(saved) { check_notice(member, week, game, now) }
  check_kickoff(member, week, game, deadline_before(db, pool_id, number), now)
  week.games[position] = game
  db.weeks.put((pool_id, number), week)
  game.kickoff
}

// Its result shows that a game has kicked off, even if the clock has since been set back.
fn check_not_kicked_off(member: Member, game: Game, now: Moment) {
  if game.has_kicked_off(now) or game.result.was_played() {
    fail calls.invalid("{member.title_of(game)} has kicked off, so it's locked.")
  }
}

export mutation set_result(
  user: User,
  edit db: State,
  now: Now,
  pool_id: Text,
  number: WeekNumber,
  seen: Seen<Game>,
  result: Result,
) {
  member = access.commissioner(db, user, pool_id)
  var week = access.week(db, member, number)
  position = position_of(week, seen)
  game = copy week.games[position]
  is_locked = now >= week.lock_of(game)
  if result.was_played() and not is_locked {
    if week.is_early(game) {
      fail calls.invalid("That result can't be entered until the game has kicked off.")
    }

    fail calls.invalid("Results can't be entered until week {number}'s deadline has passed.")
  }

  if is_locked and week.is_off_before_lock(game) {
    fail calls.invalid("{member.title_of(game)} was off when it locked, so it stays off.")
  }

  is_put_back_on = result is :undecided and game.result is not :undecided
  if is_put_back_on and not is_locked { check_notice(member, week, game, now) }
  if is_final(db.weeks_of(pool_id), week, game, now) {
    fail calls.invalid("That result is final, since a later week's deadline has passed.")
  }

  week.games[position] = Game { ..game, result, changed_at: now }
  db.weeks.put((pool_id, number), week)
}

fn position_of(week: Week, seen: Seen<Game>) -> Int {
  position = week.games.find_where(game => game.home == seen.value.home)
    else fail calls.not_found("That game has been removed.")
  seen.check_unchanged(week.games[position])
  position
}

// Whether a later deadline has passed while this result stood. Anyone whom it put out couldn't pick
// for that week, so it's too late to bring them back.
fn is_final(weeks: [Week], week: Week, game: Game, now: Moment) -> Bool {
  game.result is not :undecided
    and weeks.any(later => later.number > week.number and game.changed_at < later.deadline <= now)
}
