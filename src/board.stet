// Puts together what a player sees of their pools. Every pick in it comes through access.stet.
import server/backend { Now, User }
import ../share/seasons { Fan, Season }
import ../share/survival { LockedWeek }
import ./access { Member }
import ./account
import ./state { State }

export query season(user: User, db: State, now: Now, pool_id: Text) -> Season {
  season_for(db, access.member(db, user, pool_id), now)
}

pub fn season_for(db: State, member: Member, now: Moment) -> Season {
  ids = db.players.keys_in(:under(member.pool_id)).map(((_, id)) => id)
  weeks = db.weeks_of(member.pool_id)
  next_week = weeks.first_where(week => not week.is_locked(now))?.number
  locked_weeks = weeks.filter(week => week.is_locked(now)).map(week => LockedWeek {
    week,
    picks: ids.map(id => access.pick(db, member, id, week.number, now)),
  })

  rounds = survival.play(ids.size, locked_weeks)
  alive_ids = survival.still_in(ids.size, rounds.last()).map(player => ids[player])

  Season {
    pool_id: member.pool_id,
    pool_name: member.pool.name,
    teams: member.pool.teams,
    weeks,
    next_week,
    players: ids.map(id => Fan {
      name: account.name_of(db, id),
      has_picked: alive_ids.has(id)
        and next_week is some(number)
        and db.picks.has((member.pool_id, id, number)),
    }),
    rounds,
    me: ids.find(member.id) else panic("a member is one of the players"),
    my_picks: weeks.map(week => access.pick(db, member, member.id, week.number, now)),
  }
}
