// The rules that every change to the saved data has to follow, whichever export made it. If one is
// broken, nothing is saved. The exports refuse first, in words of their own, and a `proved require`
// has `stet prove` show that none of them can get as far as breaking that rule.
import server/saved_state { Checks, Tx }
import ../share/games { Week, max_weeks }
import ./roles { Role }
import ./state { State }

pub fn for_names(before: State, after: State, edit tx: Tx) {
  only_own_name = after.names.all_changes(before.names, (user_id, _, _) => user_id == tx.user_id)
  is_staff = tx.role >= Role.staff.rank()
  tx.guard_rule("only staff can set someone else's name", only_own_name or is_staff)
}

pub fn for_pools(before: State, after: State, edit tx: Tx) {
  only_own = after.pools.all_old_rows(before.pools, pool => pool.commissioner_id == tx.user_id)
    and after.pools.all_new_values(
      before.pools,
      pool => pool.commissioner_id,
      id => id == tx.user_id,
    )
  kept_only_own = tx.keeps_rule("only its commissioner changes a pool", only_own)
  proved require kept_only_own
}

pub fn for_players(before: State, after: State, edit tx: Tx) {
  is_willing = after.players.all_changes(before.players, ((pool_id, user_id), _, player) => {
    user_id == tx.user_id or (player is none and before.is_commissioner(pool_id, tx.user_id))
  })

  kept_is_willing =
    tx.keeps_rule("players join by themselves, and only the commissioner removes one", is_willing)
  proved require kept_is_willing

  in_time = after.players.all_changes(before.players, ((pool_id, _), _, _) => {
    not before.has_started(pool_id, tx.now) or not after.pools.has(pool_id)
  })

  kept_in_time = tx.keeps_rule("nobody joins or leaves after the first deadline", in_time)
  proved require kept_in_time
}

pub fn for_weeks(before: State, after: State, edit tx: Tx) {
  by_commissioner = after.weeks.all_changes(before.weeks, ((pool_id, _), _, _) => {
    before.is_commissioner(pool_id, tx.user_id)
  })

  kept_by_commissioner = tx.keeps_rule("only the commissioner changes a week", by_commissioner)
  proved require kept_by_commissioner

  no_peeking = after.weeks.all_changes(before.weeks, ((pool_id, _), old_week, new_week) => {
    old_week?.deadline == new_week?.deadline
      or (is_ahead(old_week, tx.now) and is_ahead(new_week, tx.now))
      or not after.pools.has(pool_id)
  })

  kept_no_peeking = tx.keeps_rule("no deadline moves into the past, or out of it", no_peeking)
  proved require kept_no_peeking

  games_in_time = after.weeks.all_changes(before.weeks, (_, old_week, new_week) => {
    week = new_week else return true
    if week.is_locked(tx.now) { return old_week.map(matchups) == matchups(week) }
    not week.games.any(game => game.result.was_played())
  })

  tx.guard_rule("games are entered before the deadline, and played after it", games_in_time)
}

fn is_ahead(week: Week?, now: Moment) -> Bool {
  if week is some(found) { now < found.deadline } else { true }
}

fn matchups(week: Week) -> List<(Int, Int)> { week.games.map(game => (game.away, game.home)) }

pub fn for_picks(before: State, after: State, edit tx: Tx) {
  only_own = after.picks.all_changes(before.picks, ((pool_id, user_id, number), _, new_pick) => {
    match new_pick {
      some(pick) =>
        user_id == tx.user_id and pick.owner == user_id and after.players.has((pool_id, user_id))
      // A pick also goes when its player or its week does.
      none => user_id == tx.user_id
        or not after.players.has((pool_id, user_id))
        or not after.weeks.has((pool_id, number))
    }
  })

  kept_only_own = tx.keeps_rule("only a player changes their picks", only_own)
  proved require kept_only_own

  in_time = after.picks.all_changes(before.picks, ((pool_id, _, number), _, _) => {
    not before.is_locked(pool_id, number, tx.now) or not after.pools.has(pool_id)
  })

  kept_in_time = tx.keeps_rule("no pick changes after its deadline", in_time)
  proved require kept_in_time
}

// These are also tested on the rows that a release starts with.
pub fn for_all_rows(before: State, after: State, edit checks: Checks) {
  no_repeats = after.picks.all_changes(before.picks, ((pool_id, user_id, number), _, pick) => {
    if pick is none { return true }
    1 <= number <= max_weeks
      and List
        .filled_by(max_weeks, i => i + 1)
        .all(other => other == number or after.picks.get((pool_id, user_id, other)) != pick)
  })

  kept_no_repeats = checks.keeps_rule("nobody holds the same team in two weeks", no_repeats)
  proved require kept_no_repeats

  in_order = after.weeks.all_changes(
    before.weeks,
    ((pool_id, _), _, _) => are_in_order(after.weeks_of(pool_id)),
  )
  checks.guard_rule("weeks count up from 1, each with a later deadline", in_order)

  one_game_each = after.weeks.all_new_values(before.weeks, matchups, pairs => {
    Set.of(pairs.flat_map(((away, home)) => [away, home])).size == 2 * pairs.size
  })

  checks.guard_rule("no team plays twice in a week", one_game_each)
}

fn are_in_order(weeks: [Week]) -> Bool {
  for i, week in weeks {
    if week.number != i + 1 or (i > 0 and week.deadline <= weeks[i - 1].deadline) { return false }
  }

  true
}
