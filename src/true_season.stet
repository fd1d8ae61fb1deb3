// What's claimed of the season that a player is sent, in terms of the saved data.
import ../share/games { Game, Week, WeekNumber, first_open }
import ../share/naming { TeamId }
import ../share/seasons { Fan, Season }
import ../share/survival { LockedWeek }
import ./state { State }

// A season lists the pool's players, and has the viewer's own picks. Its rounds are played from the
// saved picks and results of just those weeks whose deadlines have passed.
pub spec fn is_true_season(
  db: State,
  pool_id: Str,
  viewer_id: Str,
  now: Moment,
  shown: Season,
) -> Bool {
  ids = db.player_ids(pool_id)
  past_weeks = saved_weeks(db, pool_id, shown.weeks, shown.next_week)
  db.has_just_weeks(pool_id, shown.weeks)
    and is_next_week(shown.weeks, now, shown.next_week)
    and shown.kicked_off_teams == teams_kicked_off(first_open(shown.weeks, now)?.games else [], now)
    and shown.players.size == ids.size
    and every player, id in ids {
      shown.players[player].has_picked == has_picked(db, pool_id, shown, player, id)
    }
    and ids.get(shown.me) == viewer_id
    and shown.my_picks == shown.weeks.map(week => db.saved_pick(pool_id, viewer_id, week.number))
    and survival.are_rounds_of(ids.size, past_weeks, shown.rounds)
}

spec fn teams_kicked_off(games: [Game], now: Moment) -> [TeamId] {
  games.filter(game => game.has_kicked_off(now)).flat_map(game => [game.away, game.home])
}

spec fn has_picked(db: State, pool_id: Str, shown: Season, player: Int, id: Str) -> Bool {
  is_in = survival.left_after(shown.players.size, shown.rounds.last()).has(player)
  is_in and shown.next_week is some(number) and db.picks.row((pool_id, id, number)) is not none
}

// The deadlines that have passed are just those before the next week's.
pub spec fn is_next_week(weeks: [Week], now: Moment, next_week: WeekNumber?) -> Bool {
  next = next_week else (weeks.size + 1)
  (next_week is none or next <= weeks.size)
    and every i, week in weeks { (week.deadline <= now) == (i + 1 < next) }
}

// Each week before the next one, with what every player has saved for it.
pub spec fn saved_weeks(
  db: State,
  pool_id: Str,
  weeks: [Week],
  next_week: WeekNumber?,
) -> List<LockedWeek> {
  next = next_week else (weeks.size + 1)
  weeks.first_items(next - 1).map(week => LockedWeek {
    week,
    picks: db.player_ids(pool_id).map(id => db.saved_pick(pool_id, id, week.number)),
  })
}

// ## When two seasons have the same rounds

// Whoever looks, and whenever, the rounds are the same if the same deadlines have passed, and each
// player who was in a round had the same pick, which fared the same.
pub proof fn rounds_agree(
  pool_id: Str,
  db: State,
  viewer_id: Str,
  now: Moment,
  shown: Season,
  other: State,
  other_id: Str,
  at: Moment,
  also_shown: Season,
) {
  require db.has_weeks_in_order() and other.has_weeks_in_order()
  require is_true_season(db, pool_id, viewer_id, now, shown)
  require is_true_season(other, pool_id, other_id, at, also_shown)
  require identical(db.player_ids(pool_id), other.player_ids(pool_id))
  require every number: Int {
    has_passed(db, pool_id, number, now) == has_passed(other, pool_id, number, at)
  }

  require every i in 0..shown.rounds.size {
    every player in survival.left_after(shown.players.size, shown.rounds.get(i - 1)) {
      if db.player_ids(pool_id).get(player) is some(id) {
        fares_alike(db, other, pool_id, id, i + 1)
      }
    }
  }

  claim identical(shown.rounds, also_shown.rounds) and shown.next_week == also_shown.next_week

  player_count = db.player_ids(pool_id).size
  prove shown.weeks.size == also_shown.weeks.size
  prove every i in 0..shown.weeks.size {
    (shown.weeks[i].deadline <= now) == (also_shown.weeks[i].deadline <= at)
  }

  prove shown.next_week == also_shown.next_week
  weeks = saved_weeks(db, pool_id, shown.weeks, shown.next_week)
  other_weeks = saved_weeks(other, pool_id, also_shown.weeks, shown.next_week)
  prove every i in 0..shown.rounds.size {
    survival.agree_for(
      survival.left_after(player_count, shown.rounds.get(i - 1)),
      weeks[i],
      other_weeks[i],
    )
  } by {
    prove shown.weeks[i].number == i + 1 and also_shown.weeks[i].number == i + 1
  }

  survival.later_picks_are_ignored(
    player_count, weeks, shown.rounds, other_weeks, also_shown.rounds, weeks.size,
  )
}

// Whether a week's deadline has passed, or none if there's no such week.
pub spec fn has_passed(db: State, pool_id: Str, number: Int, now: Moment) -> Bool? {
  (try db.weeks.row((pool_id, number))).deadline <= now
}

pub spec fn fares_alike(db: State, other: State, pool_id: Str, id: Str, number: Int) -> Bool {
  pick = db.saved_pick(pool_id, id, number)
  pick == other.saved_pick(pool_id, id, number)
    and db.weeks.row((pool_id, number))?.outcome_for(pick)
      == other.weeks.row((pool_id, number))?.outcome_for(pick)
}

// ## Who goes out

// Nobody goes out before a deadline, or with a team that won, was called off or has yet to play.
// Nor does anyone for making no pick, if every game was off, or had kicked off, before the
// deadline.
pub proof fn only_a_slip_puts_anyone_out(
  db: State,
  pool_id: Str,
  viewer_id: Str,
  now: Moment,
  shown: Season,
  player: Size,
  number: Int,
) {
  require is_true_season(db, pool_id, viewer_id, now, shown) and db.has_weeks_in_order()
  require player < db.player_ids(pool_id).size and shown.out_in(player) == number

  spec pick = db.saved_pick(pool_id, db.player_ids(pool_id)[player], number)
  claim db.weeks.row((pool_id, number)) is some(week)
    and week.deadline <= now
    and week.outcome_for(pick) is :lost | :drew | :missed
  claim if pick is none and db.weeks.row((pool_id, number)) is some(week) {
    any game in week.games {
      (game.result is not :called_off or game.changed_at >= week.deadline)
        and (game.kickoff else week.deadline) >= week.deadline
    }
  }

  past_weeks = saved_weeks(db, pool_id, shown.weeks, shown.next_week)
  survival.leavers_have_lost(
    db.player_ids(pool_id).size,
    past_weeks,
    shown.rounds,
    number - 1,
    player,
  )
}
