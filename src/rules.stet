// The rules that every change to the saved data has to follow, whichever export made it. Each
// function says whether one was followed, and state.stet enforces them.
import server/private_rows { Private }
import server/saved_state { Tx }
import ../share/games { Game, Week, max_weeks }
import ./access
import ./board
import ./roles { Role }
import ./state { Pick, State }

// ## People and pools

pub fn names_are_own(before: State, after: State, tx: Tx) -> Bool {
  tx.role >= Role.staff.rank()
    or after.names.all_changes(before.names, (user_id, _, _) => user_id == tx.user_id)
}

pub fn pools_are_own(before: State, after: State, tx: Tx) -> Bool {
  after.pools.all_old_rows(before.pools, pool => pool.commissioner_id == tx.user_id)
    and after.pools.all_new_values(before.pools, it => it.commissioner_id, id => id == tx.user_id)
}

// A pick is a place in the list of teams, so taking one out would change what people had picked.
pub fn teams_stay(before: State, after: State) -> Bool {
  after.pools.all_changes(before.pools, (_, old_pool, new_pool) => {
    (some(was), some(pool)) = (old_pool, new_pool) else return true
    pool.teams.size >= was.teams.size
  })
}

// Players know a team by its name, so another name in its place would change their locked picks.
pub fn team_names_are_in_time(before: State, after: State, tx: Tx) -> Bool {
  after.pools.all_changes(before.pools, (pool_id, old_pool, new_pool) => {
    (some(was), some(pool)) = (old_pool, new_pool) else return true
    pool.teams.first_items(was.teams.size) == was.teams
      or not (before.is_past_first_deadline(pool_id, tx.now)
        or before.has_locked_game(pool_id, tx.now))
  })
}

pub fn players_are_willing(before: State, after: State, tx: Tx) -> Bool {
  after.players.all_changes(before.players, ((pool_id, user_id), _, player) => {
    user_id == tx.user_id or (player is none and before.is_commissioner(pool_id, tx.user_id))
  })
}

pub fn players_are_in_time(before: State, after: State, tx: Tx) -> Bool {
  after.players.all_changes(before.players, ((pool_id, _), _, player) => {
    if is_added_or_deleted(before, after, pool_id) { return true }
    not before.is_past_first_deadline(pool_id, tx.now)
      and (player is not none or not before.has_locked_game(pool_id, tx.now))
  })
}

fn is_added_or_deleted(before: State, after: State, pool_id: Str) -> Bool {
  before.pools.has(pool_id) != after.pools.has(pool_id)
}

// ## Weeks

pub fn weeks_are_commissioners(before: State, after: State, tx: Tx) -> Bool {
  after.weeks.all_changes(before.weeks, ((pool_id, _), _, _) => {
    before.is_commissioner(pool_id, tx.user_id)
  })
}

pub fn past_deadlines_stay(before: State, after: State, tx: Tx) -> Bool {
  after.weeks.all_changes(before.weeks, ((pool_id, _), old_week, new_week) => {
    old_week?.deadline == new_week?.deadline
      or (is_ahead(old_week, tx.now) and is_ahead(new_week, tx.now))
      or not after.pools.has(pool_id)
  })
}

// After any change, players have an hour to pick, or else as long as they had before it.
pub fn deadlines_give_notice(before: State, after: State, tx: Tx) -> Bool {
  after.weeks.all_changes(before.weeks, (_, old_week, new_week) => {
    week = new_week else return true
    week.deadline >= tx.now + 1h or (old_week is some(was) and week.deadline >= was.deadline)
  })
}

const slowest_save = 5m

// Queries don't see a change until it's on the disk. If the old deadline passes meanwhile, they
// show that week's picks, so it mustn't then turn out to be open.
pub fn shown_weeks_stay_locked(before: State, after: State, tx: Tx) -> Bool {
  after.weeks.all_changes(before.weeks, ((pool_id, number), old_week, _) => {
    was = old_week else return true
    tx.now + slowest_save < was.deadline
      or after.is_past_deadline(pool_id, number, was.deadline)
      or not after.pools.has(pool_id)
  })
}

fn is_ahead(week: Week?, now: Moment) -> Bool {
  if week is some(found) { now < found.deadline } else { true }
}

pub fn games_are_in_time(before: State, after: State, tx: Tx) -> Bool {
  after.weeks.all_changes(before.weeks, (_, old_week, new_week) => {
    is_ahead(new_week, tx.now) or old_week.map(matchups) == new_week.map(matchups)
  })
}

// Otherwise its backers' picks could be unlocked, or be saved from a loss.
pub fn locked_games_stay(before: State, after: State, tx: Tx) -> Bool {
  after.weeks.all_changes(before.weeks, ((pool_id, _), old_week, new_week) => {
    was = old_week else return true
    not after.pools.has(pool_id)
      or was.games.all(
        game => tx.now < was.lock_of(game) or is_still_locked(game, new_week, tx.now)
      )
  })
}

fn is_still_locked(old_game: Game, new_week: Week?, now: Moment) -> Bool {
  week = new_week else return false
  week.games.any(
    game => (game.away, game.home, game.kickoff) == (old_game.away, old_game.home, old_game.kickoff)
      and week.lock_of(game) <= now
  )
}

// After any change, players have an hour to pick a game, or else as long as they had before it.
pub fn games_give_notice(before: State, after: State, tx: Tx) -> Bool {
  after.weeks.all_changes(before.weeks, (_, old_week, new_week) => {
    week = new_week else return true
    week.games.all(
      game => week.lock_of(game) >= tx.now + 1h
        or (old_week is some(was)
          and was.games.any(old_game => needs_no_notice(was, old_game, week, game, tx.now)))
    )
  })
}

// It's the same game, it locks no sooner, and it isn't put back on for picking.
fn needs_no_notice(was: Week, old_game: Game, week: Week, game: Game, now: Moment) -> Bool {
  (game.away, game.home) == (old_game.away, old_game.home)
    and week.lock_of(game) >= was.lock_of(old_game)
    and (old_game.result is :undecided
      or game.result is not :undecided
      or week.lock_of(game) <= now)
}

fn matchups(week: Week) -> List<(Int, Int)> { week.games.map(game => (game.away, game.home)) }

pub fn teams_play_once(before: State, after: State) -> Bool {
  after.weeks.all_new_values(before.weeks, matchups, pairs => {
    Set.of(pairs.flat_map(((away, home)) => [away, home])).size == 2 * pairs.size
  })
}

pub fn weeks_are_in_order(before: State, after: State) -> Bool {
  after.weeks.all_changes(before.weeks, ((pool_id, number), _, _) => {
    is_in_order(after, pool_id, number)
      and (number >= max_weeks or is_in_order(after, pool_id, number + 1))
  })
}

fn is_in_order(db: State, pool_id: Str, number: Int) -> Bool {
  week = db.weeks.get((pool_id, number)) else return true
  if week.number != number { return false }
  number == 1
    or (db.weeks.get((pool_id, number - 1)) is some(earlier) and earlier.deadline < week.deadline)
}

pub fn kickoffs_are_in_order(before: State, after: State) -> Bool {
  after.weeks.all_changes(before.weeks, ((pool_id, number), _, _) => {
    kicks_off_in_order(after, pool_id, number)
      and (number >= max_weeks or kicks_off_in_order(after, pool_id, number + 1))
  })
}

fn kicks_off_in_order(db: State, pool_id: Str, number: Int) -> Bool {
  week = db.weeks.get((pool_id, number)) else return true
  earlier = db.weeks.get((pool_id, number - 1)) else return true
  not week.games.any(game => game.kickoff is some(kickoff) and kickoff <= earlier.deadline)
}

// ## Results

// `past_deadlines_stay` says when a whole week may go.
pub fn final_results_stay(before: State, after: State, tx: Tx) -> Bool {
  after.weeks.all_changes(before.weeks, ((pool_id, _), old_week, new_week) => {
    (some(was), some(week)) = (old_week, new_week) else return true
    tx.now < was.deadline
      or was.games.all(
        game => week.games.has(game) or not has_stood(before.weeks_of(pool_id), was, game, tx.now)
      )
  })
}

// This doesn't call `schedule.is_final`, or a mistake there would change the rule too.
fn has_stood(weeks: [Week], week: Week, game: Game, now: Moment) -> Bool {
  passed_since =
    weeks.filter(other => game.changed_at < other.deadline and other.is_past_deadline(now))
  game.result is not :undecided and passed_since.any(other => other.number > week.number)
}

// Its backers were told that they'd survive, and can no longer switch. Every change to a game dates
// it, so one that's dated before its lock is as it was when it locked.
pub fn games_that_locked_off_stay_off(before: State, after: State, tx: Tx) -> Bool {
  after.weeks.all_changes(before.weeks, (_, old_week, new_week) => {
    (some(was), some(week)) = (old_week, new_week) else return true
    was.games.all(game => {
      locked_off = game.result is :called_off and game.changed_at < was.lock_of(game) <= tx.now
      not locked_off or (week.games.has(game) and week.lock_of(game) == was.lock_of(game))
    })
  })
}

// With a false date, a result could be final at once, or never.
pub fn results_are_dated(before: State, after: State, tx: Tx) -> Bool {
  all_new_games(before, after, (_, game) => game.changed_at == tx.now)
}

pub fn results_are_in_time(before: State, after: State, tx: Tx) -> Bool {
  all_new_games(
    before,
    after,
    (week, game) => week.lock_of(game) <= tx.now or game.result is :undecided | :called_off,
  )
}

// Before the deadline it's the games alone that say, and after it nothing changes the answer.
pub fn washouts_are_decided_at_deadline(before: State, after: State, tx: Tx) -> Bool {
  after.weeks.all_changes(before.weeks, (_, old_week, new_week) => {
    week = new_week else return true
    if old_week is some(was) and was.deadline <= tx.now {
      week.outcome_for(none) == was.outcome_for(none)
    } else {
      week.is_noted_as_washout == (old_week?.is_noted_as_washout else false)
    }
  })
}

// Tests each game that was added or edited.
fn all_new_games(before: State, after: State, rule: fn(Week, Game) -> Bool) -> Bool {
  after.weeks.all_changes(before.weeks, (_, old_week, new_week) => {
    week = new_week else return true
    week.games.all(game => rule(week, game) or old_week?.games.has(game) == true)
  })
}

// ## Picks

pub fn picks_are_own(before: State, after: State, tx: Tx) -> Bool {
  after.picks.all_changes(before.picks, ((pool_id, user_id, number), _, new_pick) => {
    is_player = after.players.has((pool_id, user_id))
    match new_pick {
      some(pick) => user_id == tx.user_id and pick.owner == user_id and is_player
      // A pick also goes when its player or its week does.
      none => user_id == tx.user_id or not is_player or not after.weeks.has((pool_id, number))
    }
  })
}

// A player's picks go when they do, and `players_are_in_time` says when that may be.
pub fn picks_are_in_time(before: State, after: State, tx: Tx) -> Bool {
  after.picks.all_changes(before.picks, ((pool_id, user_id, number), _, _) => {
    not before.is_past_deadline(pool_id, number, tx.now)
      or not after.players.has((pool_id, user_id))
  })
}

// Not even its player's leaving, or its week's removal, takes away such a pick.
pub fn locked_picks_stay(before: State, after: State, tx: Tx) -> Bool {
  after.picks.all_changes(before.picks, ((pool_id, user_id, number), old_pick, new_pick) => {
    if not after.pools.has(pool_id) { return true }
    week = before.weeks.get((pool_id, number)) else return true
    week.games.all(
      game => tx.now < week.lock_of(game)
        or not (backs(old_pick, user_id, game) or backs(new_pick, user_id, game))
    )
  })
}

fn backs(pick: Private<Pick>?, user_id: Str, game: Game) -> Bool {
  [game.away, game.home].any(team => pick == Private(user_id, Pick { team }))
}

pub fn pickers_are_still_in(before: State, after: State, tx: Tx) -> Bool {
  after.picks.all_changes(before.picks, ((pool_id, _, _), _, new_pick) => {
    if new_pick is none { return true }
    picker = access.author(before, tx, pool_id) else return false
    board.season_for(before, picker, tx.now).picking_refusal() is none
  })
}

pub fn picks_have_games(before: State, after: State) -> Bool {
  after.picks.all_changes(before.picks, ((pool_id, user_id, number), _, new_pick) => {
    if new_pick is none { return true }
    week = after.weeks.get((pool_id, number)) else return false
    week.games.any(game => game.result is :undecided and backs(new_pick, user_id, game))
  })
}

// Two of a player's picks are equal just when they're of the same team, so this needn't look inside
// them.
pub fn teams_are_held_once(before: State, after: State) -> Bool {
  after.picks.all_changes(before.picks, ((pool_id, user_id, number), _, pick) => {
    if pick is none { return true }
    week_numbers = List.filled_by(max_weeks, i => i + 1)
    1 <= number <= max_weeks
      and week_numbers.all(
        other => other == number or after.picks.get((pool_id, user_id, other)) != pick
      )
  })
}
