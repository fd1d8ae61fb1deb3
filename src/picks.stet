// Making a pick and taking it back. A pick for a later week is what the page calls penciled in.
import calls
import server/backend { Now, User }
import server/private_rows { Private }
import ../share/games { WeekNumber, max_weeks }
import ../share/naming { TeamId }
import ./access { Member }
import ./board
import ./state { Pick, State }

// `moving_from` is the other week that the player has agreed to take this team out of. Without it,
// a screen that's out of date could leave them with no pick for that week, and not tell them.
export mutation choose(
  user: User,
  edit db: State,
  now: Now,
  pool_id: Text,
  number: WeekNumber,
  team: TeamId,
  moving_from: WeekNumber? = none,
) {
  claim succeeds == is_valid_pick(old db, user, now, pool_id, number, team, moving_from)
  claim if succeeds { db.saved_pick(pool_id, user.id, number) == team }

  // Nothing about it is saved in a table that others can read.
  claim identical(db, State { ..old db, picks: db.picks })

  // No other pick changes, unless it's this team and the player has agreed to move it.
  spec is_moved = moving_from is some(from) and (old db).saved_pick(pool_id, user.id, from) == team
  claim if succeeds {
    every key: (Text, Text, Int) {
      key == (pool_id, user.id, number)
        or if is_moved and key.0 == pool_id and key.1 == user.id and key.2 == moving_from {
          db.picks.row(key) is none
        } else {
          identical(db.picks.row(key), old db.picks.row(key))
        }
    }
  }

  member = access.member(db, user, pool_id)
  check_can_back(db, member, number, team, now)
  pick = Private(member.id, Pick { team })
  if moving_from is some(from)
      and not db.is_past_deadline(pool_id, from, now)
      and db.picks.get((pool_id, member.id, from)) == pick {
    check_can_let_go(db, member, from, team, now)
    db.picks.remove((pool_id, member.id, from))
  }

  db.picks.remove((pool_id, member.id, number))
  if week_holding(db, pool_id, member.id, pick) is some(held) {
    name = member.team_name(team)
    if db.is_past_deadline(pool_id, held, now) {
      fail calls.invalid("You used {name} in week {held}.")
    }

    check_can_let_go(db, member, held, team, now)
    fail calls.invalid("You already have {name} down for week {held}.")
  }

  db.picks.put((pool_id, member.id, number), pick)
}

fn check_can_back(db: State, member: Member, number: WeekNumber, team: TeamId, now: Moment) {
  (week, name) = (access.open_week(db, member, number, now), member.team_name(team))
  if board.season_for(db, member, now).picking_refusal() is some(reason) {
    fail calls.forbidden(reason)
  }

  if access.pick(db, member, member.id, number, now) is some(replaced) {
    check_can_let_go(db, member, number, replaced, now)
  }

  if week.kicked_off_game_of(team, now) is some(locked) {
    fail calls.invalid("{member.title_of(locked)} has kicked off, so neither team can be picked.")
  }

  game = week.game_of(team) else fail calls.invalid("Week {number} has no game for {name}.")
  if game.result is not :undecided { fail calls.invalid("That game has been called off.") }
}

// For a team that the caller has down for an open week.
fn check_can_let_go(db: State, member: Member, number: Int, team: TeamId, now: Moment) {
  game = db.weeks.get((member.pool_id, number))?.kicked_off_game_of(team, now) else return
  fail calls.invalid(
    "{member.title_of(game)} has kicked off, so your week {number} pick is locked."
  )
}

fn week_holding(db: State, pool_id: Str, user_id: Str, pick: Private<Pick>) -> WeekNumber? {
  claim match result {
    some(held) => db.picks.row((pool_id, user_id, held)) == pick
      and every earlier in 1..held { db.picks.row((pool_id, user_id, earlier)) != pick }
    none => every other in 1..=max_weeks { db.picks.row((pool_id, user_id, other)) != pick }
  }

  for number in 1..=max_weeks {
    if db.picks.get((pool_id, user_id, number)) == pick { return number }
  }

  none
}

// `team` is the pick that the player saw, so that this can't take back a newer one.
export mutation take_back(
  user: User,
  edit db: State,
  now: Now,
  pool_id: Text,
  number: WeekNumber,
  team: TeamId,
) {
  spec is_open = (old db).weeks.row((pool_id, number)) is some(week) and now < week.deadline
  spec is_held = (old db).saved_pick(pool_id, user.id, number) == team
  spec is_unlocked = is_open and not has_kicked_off(old db, pool_id, number, team, now)
  claim succeeds == ((old db).has_player(pool_id, user.id) and is_unlocked and is_held)
  claim identical(db, State { ..old db, picks: db.picks })
  claim if succeeds { db.picks.row((pool_id, user.id, number)) is none }
  claim if succeeds {
    db.picks.differs_only_at(old db.picks, (pool_id, user.id, number))
  }

  member = access.member(db, user, pool_id)
  _ = access.open_week(db, member, number, now)
  if access.pick(db, member, member.id, number, now) != team {
    fail calls.invalid("Your pick for week {number} has changed since you saw it.")
  }

  check_can_let_go(db, member, number, team, now)
  db.picks.remove((pool_id, member.id, number))
}

// ## What's claimed

// The week is open, the team's game is on, the player is still in, and the team is free to use. No
// game has kicked off for this team, or for the pick that it replaces, or in the week that it
// leaves.
pub spec fn is_valid_pick(
  db: State,
  user: User,
  now: Moment,
  pool_id: Str,
  number: Int,
  team: TeamId,
  moving_from: WeekNumber?,
) -> Bool {
  member = access.member(db, user, pool_id) catch _ { return false }
  week = db.weeks.row((pool_id, number)) else return false
  now < week.deadline
    and team < member.pool.teams.size
    and week.games.first_where(game => team == game.away or team == game.home)?.result == :undecided
    and not has_kicked_off(db, pool_id, number, team, now)
    and not (db.saved_pick(pool_id, user.id, number) is some(replaced)
      and has_kicked_off(db, pool_id, number, replaced, now))
    and board.season_for(db, member, now).picking_refusal() is none
    and every held in 1..=max_weeks {
      if held != number and db.saved_pick(pool_id, user.id, held) == team {
        held == moving_from
          and not db.is_past_deadline(pool_id, held, now)
          and not has_kicked_off(db, pool_id, held, team, now)
      }
    }
}

spec fn has_kicked_off(db: State, pool_id: Str, number: Int, team: TeamId, now: Moment) -> Bool {
  db.weeks.row((pool_id, number)) is some(week) and any game in week.games {
    (team == game.away or team == game.home) and game.kickoff is some(kickoff) and kickoff <= now
  }
}
