// Puts together what a player sees of their pools. Every pick in it comes through access.stet.
import server/backend { Now, User }
import ../share/games { Week, WeekNumber, first_open }
import ../share/naming { TeamId, are_all_different }
import ../share/prospects { Status, my_status }
import ../share/seasons { Fan, Season }
import ../share/survival { LockedWeek }
import ./access { Member }
import ./account
import ./players { roster }
import ./state { State }
import ./true_season { is_next_week, is_true_season, saved_weeks }

export query season(user: User, db: State, now: Now, pool_id: Text) -> Season {
  claim succeeds == db.has_player(pool_id, user.id)
  claim if succeeds and db.has_weeks_in_order() {
    is_true_season(db, pool_id, user.id, now, result)
  }

  claim if succeeds and db.has_weeks_in_order() {
    are_all_different(result.players.map(fan => fan.name))
      and every player, id in db.player_ids(pool_id) {
        roster(db, pool_id).has((id, result.players[player].name))
      }
  }

  shown = season_for(db, access.member(db, user, pool_id), now)
  Season { ..shown, players: with_labels(db, pool_id, shown.players) }
}

// This isn't part of `season_for`, which every pick calls while all other changes wait.
fn with_labels(db: State, pool_id: Str, fans: [Fan]) -> List<Fan> {
  (ids, labels) = (db.player_ids(pool_id), roster(db, pool_id))
  List.filled_by(fans.size, player => {
    (_, label) = labels.first_where(((id, _)) => id == ids[player]) else panic("they're a player")
    Fan { ..fans[player], name: label }
  })
}

pub data Summary { key id: Text, name: Text, player_count: Int, alive_count: Int, status: Status }

export query my_pools(user: User, db: State, now: Now) -> List<Summary> {
  access.memberships(db, user).map(member => summarize(season_for(db, member, now)))
}

pub fn summarize(shown: Season) -> Summary {
  Summary {
    id: shown.pool_id,
    name: shown.pool_name,
    player_count: shown.players.size,
    alive_count: shown.still_in().size,
    status: my_status(shown),
  }
}

// One player's part of the saved data. `picks` has an item for each week, which is none if the
// viewer may not see it.
pub data Sheet { id: Text, name: Text, picks: List<TeamId?>, has_next_pick: Bool }

// Its players have their accounts' names, which may be the same.
pub fn season_for(db: State, member: Member, now: Moment) -> Season {
  claim if db.has_weeks_in_order() { is_true_season(db, member.pool_id, member.id, now, result) }
  claim result.players.map(fan => fan.name)
    == db.player_ids(member.pool_id).map(id => db.names.row(id) else "")
  claim result.pool_id == member.pool_id
    and result.pool_name == member.pool.name
    and result.teams == member.pool.teams

  weeks = db.weeks_of(member.pool_id)
  sheets = sheets_for(db, member, weeks, now)
  shown = season_from(member, weeks, sheets, now)
  spec ids = db.player_ids(member.pool_id)
  prove if db.has_weeks_in_order() { is_next_week(weeks, now, shown.next_week) }
  prove if db.has_weeks_in_order() {
    identical(
      locked_weeks(weeks, sheets, shown.next_week),
      saved_weeks(db, member.pool_id, weeks, shown.next_week),
    )
  }

  prove ids.get(shown.me) == member.id
  prove shown.my_picks == weeks.map(week => db.saved_pick(member.pool_id, member.id, week.number))
  shown
}

pub fn sheets_for(db: State, viewer: Member, weeks: [Week], now: Moment) -> List<Sheet> {
  db.player_ids(viewer.pool_id).map(id => sheet_of(db, viewer, weeks, id, now))
}

fn sheet_of(db: State, viewer: Member, weeks: [Week], id: Str, now: Moment) -> Sheet {
  Sheet {
    id,
    name: account.name_of(db, id),
    picks: weeks.map(week => access.pick(db, viewer, id, week.number, now)),
    has_next_pick: first_open(weeks, now)?.number is some(number)
      and db.picks.has((viewer.pool_id, id, number)),
  }
}

fn season_from(member: Member, weeks: [Week], sheets: [Sheet], now: Moment) -> Season {
  claim result.pool_id == member.pool_id
    and result.pool_name == member.pool.name
    and result.teams == member.pool.teams
  claim identical(result.weeks[..], weeks) and result.next_week == first_open(weeks, now)?.number
  claim result.kicked_off_teams == (first_open(weeks, now)?.kicked_off_teams(now) else [])
  claim identical(
    result.rounds,
    survival.play(sheets.size, locked_weeks(weeks, sheets, result.next_week)),
  )
  claim result.players.size == sheets.size and every player, sheet in sheets {
    result.players[player]
      == Fan { name: sheet.name, has_picked: sheet.has_next_pick and result.still_in().has(player) }
  }

  claim sheets.get(result.me) is some(mine)
    and mine.id == member.id
    and result.my_picks == mine.picks

  next_week = first_open(weeks, now)?.number
  rounds = survival.play(sheets.size, locked_weeks(weeks, sheets, next_week))

  // What someone had penciled in before they went out stays private.
  alive = survival.still_in(sheets.size, rounds.last())
  players = List.filled_by(sheets.size, player => Fan {
    name: sheets[player].name,
    has_picked: sheets[player].has_next_pick and alive.has(player),
  })

  me = sheets.find_where(sheet => sheet.id == member.id) else panic("a member is a player")
  Season {
    pool_id: member.pool_id,
    pool_name: member.pool.name,
    teams: member.pool.teams,
    weeks,
    next_week,
    kicked_off_teams: first_open(weeks, now)?.kicked_off_teams(now) else [],
    players,
    rounds,
    me,
    my_picks: sheets[me].picks,
  }
}

fn locked_weeks(weeks: [Week], sheets: [Sheet], next_week: WeekNumber?) -> List<LockedWeek> {
  count = if next_week is some(number) { number - 1 } else { weeks.size }
  List.filled_by(count, i => LockedWeek {
    week: weeks[i],
    picks: sheets.map(sheet => sheet.picks[i]),
  })
}
