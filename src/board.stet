// Puts together what a player sees of their pools. Every pick in it comes through access.stet.
import server/backend { Now, User }
import ../share/games { Week, first_open }
import ../share/naming { TeamId }
import ../share/seasons { Fan, Season }
import ../share/survival { LockedWeek }
import ./access { Member }
import ./account
import ./state { State }

export query season(user: User, db: State, now: Now, pool_id: Text) -> Season {
  season_for(db, access.member(db, user, pool_id), now)
}

// Each number is a week's.
pub type Status = won | out(Int) | picked(Int) | to_pick(Int) | no_open_week

// `deadline` is the next one that this player has to meet.
pub data Summary {
  key id: Text,
  name: Text,
  player_count: Int,
  alive_count: Int,
  status: Status,
  deadline: Moment?,
}

export query my_pools(user: User, db: State, now: Now) -> List<Summary> {
  access.memberships(db, user).map(member => summarize(season_for(db, member, now)))
}

fn summarize(shown: Season) -> Summary {
  status = status_in(shown)
  Summary {
    id: shown.pool_id,
    name: shown.pool_name,
    player_count: shown.players.size,
    alive_count: shown.still_in().size,
    status,
    deadline: if status is :picked(number) | :to_pick(number) {
      shown.week(number).deadline
    } else {
      none
    },
  }
}

fn status_in(shown: Season) -> Status {
  if shown.out_in(shown.me) is some(last_week) { return :out(last_week) }
  if shown.winner() is not none { return :won }
  number = shown.next_week else return :no_open_week
  if shown.my_pick(number) is none { :to_pick(number) } else { :picked(number) }
}

// One player's part of the saved data. `picks` has an item for each week, which is none if the
// viewer may not see it.
pub data Sheet { id: Text, name: Text, picks: List<TeamId?>, has_next_pick: Bool }

pub fn season_for(db: State, member: Member, now: Moment) -> Season {
  season_from(member, db.weeks_of(member.pool_id), sheets_for(db, member, now), now)
}

pub fn sheets_for(db: State, viewer: Member, now: Moment) -> List<Sheet> {
  db.players.keys_in(:under(viewer.pool_id)).map(key => sheet_of(db, viewer, key.1, now))
}

fn sheet_of(db: State, viewer: Member, id: Str, now: Moment) -> Sheet {
  weeks = db.weeks_of(viewer.pool_id)
  Sheet {
    id,
    name: account.name_of(db, id),
    picks: weeks.map(week => access.pick(db, viewer, id, week.number, now)),
    has_next_pick: first_open(weeks, now)?.number is some(number)
      and db.picks.has((viewer.pool_id, id, number)),
  }
}

fn season_from(member: Member, weeks: [Week], sheets: [Sheet], now: Moment) -> Season {
  next_week = first_open(weeks, now)?.number
  locked_count = if next_week is some(number) { number - 1 } else { weeks.size }
  locked_weeks = List.filled_by(locked_count, i => LockedWeek {
    week: weeks[i],
    picks: sheets.map(sheet => sheet.picks[i]),
  })

  rounds = survival.play(sheets.size, locked_weeks)

  // What someone had penciled in before they went out stays private.
  var players = sheets.map(sheet => Fan { name: sheet.name, has_picked: false })
  for player in survival.still_in(sheets.size, rounds.last()) {
    players[player].has_picked = sheets[player].has_next_pick
  }

  me = sheets.find_where(sheet => sheet.id == member.id) else panic("a member is a player")
  Season {
    pool_id: member.pool_id,
    pool_name: member.pool.name,
    teams: member.pool.teams,
    weeks,
    next_week,
    players,
    rounds,
    me,
    my_picks: sheets[me].picks,
  }
}
