// Proves that a player who is asked for a pick can make one, until the time that they're given.
import server/backend { User }
import ../share/games { WeekNumber, first_open, max_weeks }
import ../share/naming { TeamId }
import ../share/seasons { Season }
import ./access
import ./board
import ./picks { is_valid_pick }
import ./state { State, has_no_team_twice }
import ./true_season { has_passed, is_true_season, rounds_agree }

// When the list of pools says that a week needs your pick, the server would accept some team from
// you at every moment until the time that it gives. `is_valid_pick` says just when it accepts one.
pub proof fn asked_players_can_pick(
  db: State,
  user: User,
  pool_id: Text,
  now: Moment,
  shown: Season,
  number: WeekNumber,
  until: Moment,
  at: Moment,
  then_shown: Season,
) {
  require has_consistent_weeks_and_picks(db, pool_id, user.id)
  require is_sent(db, user, pool_id, now, shown) and is_sent(db, user, pool_id, at, then_shown)
  require asks_for_pick(shown, number, until)
  claim now < until
  claim if now <= at < until {
    any team in shown.my_choices(number) {
      is_valid_pick(db, user, at, pool_id, number, team, shown.my_week_for(team))
    }
  }

  prove shown.next_week == number and shown.my_pick(number) is none
  prove every team in shown.my_choices(number) { is_free_at(shown, number, team, now) } by {
    choices_are_free(db, pool_id, user.id, now, shown, number, team)
  }

  if now <= at < until {
    // No deadline passes meanwhile, so they're still playing.
    prove at < shown.week(number).deadline
    prove every other: Int {
      has_passed(db, pool_id, other, now) == has_passed(db, pool_id, other, at)
    } by {
      if 1 <= other <= shown.weeks.size {
        prove identical(db.weeks.row((pool_id, other)), some(shown.week(other)))
        prove (shown.week(other).deadline <= now) == (shown.week(other).deadline <= at)
      }
    }

    rounds_agree(pool_id, db, user.id, now, shown, db, user.id, at, then_shown)
    prove shown.me == then_shown.me and then_shown.picking_refusal() is none
    prove every team in shown.my_choices(number) {
      if is_free_at(shown, number, team, at) {
        is_valid_pick(db, user, at, pool_id, number, team, shown.my_week_for(team))
      }
    } by {
      free_teams_are_accepted(db, user, pool_id, now, shown, number, team, at, then_shown)
    }
  }
}

// Whether this is the season that the server works out for a user at that time.
pub spec fn is_sent(db: State, user: User, pool_id: Str, now: Moment, shown: Season) -> Bool {
  access.member(db, user, pool_id) returns member
    and board.season_for(db, member, now) returns _
    and identical(board.season_for(db, member, now), shown)
}

// Whether the list of pools asks for that week's pick, and gives that time.
pub spec fn asks_for_pick(shown: Season, number: WeekNumber, until: Moment) -> Bool {
  board.summarize(shown) returns _
    and board.summarize(shown).status is :playing(asked, _, :to_pick(last_chance))
    and asked == number
    and last_chance == until
}

// Whether a team has a game on, and hasn't locked by then in that week or where it's held.
spec fn is_free_at(shown: Season, number: WeekNumber, team: TeamId, at: Moment) -> Bool {
  team < shown.teams.size
    and shown.week(number).game_of(team)?.result == :undecided
    and at < shown.week(number).lock_for(team)
    and at < shown.week(shown.my_week_for(team) else number).lock_for(team)
}

proof fn choices_are_free(
  db: State,
  pool_id: Str,
  viewer_id: Str,
  now: Moment,
  shown: Season,
  number: WeekNumber,
  team: TeamId,
) {
  require has_consistent_weeks_and_picks(db, pool_id, viewer_id)
    and is_true_season(db, pool_id, viewer_id, now, shown)
  require shown.next_week == number and shown.my_choices(number).has(team)
  claim is_free_at(shown, number, team, now)

  week = shown.week(number)
  prove identical(db.weeks.row((pool_id, number)), some(week)) and has_no_team_twice(week.games)
  prove identical(first_open(shown.weeks, now), some(week))
  prove every game in week.games {
    if game.has_kicked_off(now) { shown.kicked_off_teams.has(game.home) }
  }

  if shown.my_week_for(team) is some(held) {
    prove number <= held <= shown.weeks.size
    if held > number {
      prove identical(db.weeks.row((pool_id, held)), some(shown.week(held)))
      prove identical(db.weeks.row((pool_id, held - 1)), some(shown.week(held - 1)))
      prove now < shown.week(held - 1).deadline
    }
  }
}

proof fn free_teams_are_accepted(
  db: State,
  user: User,
  pool_id: Text,
  now: Moment,
  shown: Season,
  number: WeekNumber,
  team: TeamId,
  at: Moment,
  then_shown: Season,
) {
  require has_consistent_weeks_and_picks(db, pool_id, user.id)
  require is_sent(db, user, pool_id, now, shown) and is_sent(db, user, pool_id, at, then_shown)
  require then_shown.picking_refusal() is none
  require shown.next_week == number and shown.my_pick(number) is none
  require shown.my_week_for(team) returns _ and is_free_at(shown, number, team, at)
  claim is_valid_pick(db, user, at, pool_id, number, team, shown.my_week_for(team))

  prove every i, week in shown.weeks {
    week.number == i + 1 and shown.my_pick(i + 1) == db.saved_pick(pool_id, user.id, i + 1)
  }

  prove every held in 1..=max_weeks {
    if db.saved_pick(pool_id, user.id, held) == team {
      held <= shown.weeks.size and shown.my_pick(shown.weeks[held - 1].number) == team
    }
  }

  prove every held in 1..=max_weeks {
    if db.saved_pick(pool_id, user.id, held) == team { shown.my_week_for(team) == held }
  }
}

// What the proof takes for granted of the saved data.
pub spec fn has_consistent_weeks_and_picks(db: State, pool_id: Str, player_id: Str) -> Bool {
  db.has_weeks_in_order()
    and db.teams_play_once()
    and db.kickoffs_follow_deadlines()
    and holds_teams_once(db, pool_id, player_id)
}

// Each of a player's picks is for a week that exists, and is of a different team.
spec fn holds_teams_once(db: State, pool_id: Str, player_id: Str) -> Bool {
  every number: Int {
    every other: Int {
      if db.saved_pick(pool_id, player_id, number) is some(team) {
        db.weeks.row((pool_id, number)) is not none
          and (other == number or db.saved_pick(pool_id, player_id, other) != team)
      }
    }
  }
}
