// Proves that a player who is asked for a pick can make one, until the time that they're given.
import server/backend { User }
import ../share/games { WeekNumber, max_weeks }
import ../share/naming { TeamId }
import ../share/seasons { Season }
import ../share/survival
import ./access { Member }
import ./board
import ./picks { is_valid_pick }
import ./state { State, has_no_team_twice }
import ./true_season { is_true_season, saved_weeks, shows_kickoffs }

// The list of pools asks for a pick with `to_pick`, and `is_valid_pick` says just when one is
// accepted.
pub proof fn asked_players_can_pick(db: State, user: User, pool_id: Text, now: Moment, at: Moment) {
  require is_sound(db, pool_id, user.id)
  claim if access.member(db, user, pool_id) returns member {
    if board.season_for(db, member, now) returns shown {
      if board.summarize(shown) returns summary {
        if summary.status is :playing(number, _, :to_pick(until)) {
          now < until
            and if now <= at < until {
              if board.season_for(db, member, at) returns _ {
                any team in shown.my_choices(number) {
                  is_valid_pick(db, user, at, pool_id, number, team, shown.my_week_for(team))
                }
              }
            }
        }
      }
    }
  }

  if access.member(db, user, pool_id) returns member {
    if board.season_for(db, member, now) returns shown {
      if board.summarize(shown) returns summary {
        if summary.status is :playing(number, _, :to_pick(until)) {
          prove shown.next_week == number and shown.my_pick(number) is none
          prove every team in shown.my_choices(number) {
            now < shown.week(number).lock_for(team)
              and now < shown.week(shown.my_week_for(team) else number).lock_for(team)
              and team < shown.teams.size
              and shown.week(number).game_of(team)?.result == :undecided
          } by {
            choices_are_unlocked(db, pool_id, user.id, now, shown, number, team)
          }

          if now <= at < until {
            if board.season_for(db, member, at) returns then_shown {
              rounds_stay_until_deadline(db, pool_id, user.id, now, shown, at, then_shown)
              prove then_shown.picking_refusal() is none
              prove every team in shown.my_choices(number) {
                if at < shown.week(number).lock_for(team)
                    and at < shown.week(shown.my_week_for(team) else number).lock_for(team) {
                  is_valid_pick(db, user, at, pool_id, number, team, shown.my_week_for(team))
                }
              } by {
                unlocked_choices_are_valid(db, user, pool_id, member, now, shown, number, team, at)
              }
            }
          }
        }
      }
    }
  }
}

// Nothing changes who is in until the next deadline.
proof fn rounds_stay_until_deadline(
  db: State,
  pool_id: Str,
  viewer_id: Str,
  now: Moment,
  shown: Season,
  at: Moment,
  then_shown: Season,
) {
  require db.is_valid() and is_true_season(db, pool_id, viewer_id, now, shown)
  require is_true_season(db, pool_id, viewer_id, at, then_shown)
  require shown.next_week is some(next) and now <= at < shown.week(next).deadline
  claim identical(shown.rounds, then_shown.rounds) and shown.me == then_shown.me

  prove shown.weeks.size == then_shown.weeks.size
  prove identical(shown.weeks, then_shown.weeks)
  prove shown.next_week == then_shown.next_week

  weeks = saved_weeks(db, pool_id, shown.weeks, shown.next_week)
  survival.later_picks_are_ignored(
    db.player_ids(pool_id).size,
    weeks,
    shown.rounds,
    weeks,
    then_shown.rounds,
    weeks.size,
  )
}

// A team that's offered for the next week has a game on, and hasn't locked there or where it's
// held.
proof fn choices_are_unlocked(
  db: State,
  pool_id: Str,
  viewer_id: Str,
  now: Moment,
  shown: Season,
  number: WeekNumber,
  team: TeamId,
) {
  require is_sound(db, pool_id, viewer_id) and is_true_season(db, pool_id, viewer_id, now, shown)
  require shows_kickoffs(shown, now)
    and shown.next_week == number
    and shown.my_choices(number).has(team)
  claim team < shown.teams.size and shown.week(number).game_of(team)?.result == :undecided
  claim now < shown.week(number).lock_for(team)
  claim if shown.my_week_for(team) is some(held) { now < shown.week(held).lock_for(team) }

  week = shown.week(number)
  prove identical(db.weeks.row((pool_id, number)), some(week)) and has_no_team_twice(week.games)
  if shown.my_week_for(team) is some(held) {
    prove number <= held <= shown.weeks.size
    if held > number {
      prove identical(db.weeks.row((pool_id, held)), some(shown.week(held)))
      prove identical(db.weeks.row((pool_id, held - 1)), some(shown.week(held - 1)))
      prove now < shown.week(held - 1).deadline
    }
  }
}

// The server takes such a team until it locks in either week.
proof fn unlocked_choices_are_valid(
  db: State,
  user: User,
  pool_id: Text,
  member: Member,
  now: Moment,
  shown: Season,
  number: WeekNumber,
  team: TeamId,
  at: Moment,
) {
  require is_sound(db, pool_id, user.id) and is_true_season(db, pool_id, user.id, now, shown)
  require access.member(db, user, pool_id) returns found and identical(found, member)
  require board.season_for(db, member, at).picking_refusal() is none
  require shown.next_week == number and shown.my_pick(number) is none
  require team < member.pool.teams.size and shown.week(number).game_of(team)?.result == :undecided
  require at < shown.week(number).lock_for(team)
  require if shown.my_week_for(team) is some(held) { at < shown.week(held).lock_for(team) }
  claim is_valid_pick(db, user, at, pool_id, number, team, shown.my_week_for(team))

  prove every i, week in shown.weeks {
    week.number == i + 1 and shown.my_pick(i + 1) == db.saved_pick(pool_id, user.id, i + 1)
  }

  prove every held in 1..=max_weeks {
    if db.saved_pick(pool_id, user.id, held) == team {
      held <= shown.weeks.size and shown.my_pick(shown.weeks[held - 1].number) == team
    }
  }

  prove every held in 1..=max_weeks {
    if db.saved_pick(pool_id, user.id, held) == team { shown.my_week_for(team) == held }
  }
}

// What the proof takes for granted of the saved data.
spec fn is_sound(db: State, pool_id: Str, player_id: Str) -> Bool {
  db.is_valid()
    and db.teams_play_once()
    and db.kickoffs_follow_deadlines()
    and holds_teams_once(db, pool_id, player_id)
}

// Each of a player's picks is for a week that exists, and is of a different team.
spec fn holds_teams_once(db: State, pool_id: Str, player_id: Str) -> Bool {
  every number: Int {
    every other: Int {
      if db.saved_pick(pool_id, player_id, number) is some(team) {
        db.weeks.row((pool_id, number)) is not none
          and (other == number or db.saved_pick(pool_id, player_id, other) != team)
      }
    }
  }
}
