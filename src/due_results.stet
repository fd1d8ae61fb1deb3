// Proves that the results which Games says are due are just those that the standings depend on.
import calls { Seen }
import server/backend { Now, User }
import ../share/games { Game, Result, WeekNumber }
import ../share/listed_weeks { ListedWeek }
import ../share/naming { TeamId }
import ../share/seasons { Season }
import ../share/survival { Round }
import ./access
import ./board
import ./schedule
import ./state { State }
import ./true_season { is_true_season, rounds_agree }

// A team's backers are those whom the standings show with it that week, and a game is due just when
// it has one and has no result.
pub spec fn follows_standings(season: Season, listed: ListedWeek) -> Bool {
  entries = season.rounds.get(listed.week.number - 1)?.entries else []
  listed.backed_teams == entries.filter_map(entry => entry.team) and every game: Game {
    listed.due_games.has(game)
      == (listed.week.games.has(game)
        and game.result is :undecided
        and any entry in entries { entry.team == game.away or entry.team == game.home })
  }
}

// Games lists each week, and agrees with the standings that any player is sent.
pub proof fn games_follows_standings(
  db: State,
  commissioner: User,
  viewer: User,
  now: Now,
  pool_id: Text,
) {
  require db.has_weeks_in_order()
  claim if schedule.list(commissioner, db, now, pool_id) returns listed {
    if board.season(viewer, db, now, pool_id) returns shown {
      listed.size == shown.weeks.size and every i, week in shown.weeks {
        identical(listed[i].week, week) and follows_standings(shown, listed[i])
      }
    }
  }

  if access.commissioner(db, commissioner, pool_id) returns member {
    if board.season_for(db, member, now) returns own {
      if board.season(viewer, db, now, pool_id) returns shown {
        // Every player is sent the same rounds and weeks.
        rounds_agree(pool_id, db, commissioner.id, now, own, db, viewer.id, now, shown)
        prove own.weeks.size == shown.weeks.size
        prove identical(own.weeks, shown.weeks)
      }
    }
  }
}

// A week with no result due isn't waiting in any player's standings, and nor is any pick in it.
pub proof fn done_weeks_are_not_awaited(
  db: State,
  commissioner: User,
  viewer: User,
  now: Now,
  pool_id: Text,
) {
  require db.has_weeks_in_order()
  claim if schedule.list(commissioner, db, now, pool_id) returns listed {
    if board.season(viewer, db, now, pool_id) returns shown {
      every i, round in shown.rounds {
        if listed[i].due_games.is_empty() { not awaits_a_result(round) }
      }
    }
  }

  games_follows_standings(db, commissioner, viewer, now, pool_id)
  if schedule.list(commissioner, db, now, pool_id) returns listed {
    if board.season(viewer, db, now, pool_id) returns shown {
      prove every i, round in shown.rounds {
        if listed[i].due_games.is_empty() { not awaits_a_result(round) }
      } by {
        pending_picks_make_results_due(db, pool_id, viewer.id, now, shown, i, listed[i])
      }
    }
  }
}

pub spec fn awaits_a_result(round: Round) -> Bool {
  round.verdict is :waiting or any entry in round.entries { entry.outcome is :pending }
}

// A pick is pending only while its game has no result, and it's a backer of that game.
proof fn pending_picks_make_results_due(
  db: State,
  pool_id: Str,
  viewer_id: Str,
  now: Moment,
  shown: Season,
  i: Int,
  listed: ListedWeek,
) {
  require db.has_weeks_in_order() and is_true_season(db, pool_id, viewer_id, now, shown)
  require 0 <= i < shown.rounds.size
  require identical(listed.week, shown.weeks[i]) and follows_standings(shown, listed)
  claim if awaits_a_result(shown.rounds[i]) { not listed.due_games.is_empty() }

  prove every entry in shown.rounds[i].entries {
    entry.outcome == listed.week.outcome_for(entry.team)
  }

  prove if listed.due_games.is_empty() {
    every game in listed.week.games { not listed.due_games.has(game) }
  }

  prove if listed.due_games.is_empty() {
    every entry in shown.rounds[i].entries { entry.outcome is not :pending }
  }
}

// Entering a result that isn't due leaves every round of every player's standings as it was. So
// nothing else becomes due, and the rest can follow in any order.
pub fn other_results_change_nothing(
  edit db: State,
  commissioner: User,
  viewer: User,
  now: Now,
  pool_id: Text,
  number: WeekNumber,
  seen: Seen<Game>,
  entered: Result,
) -> ProofOnly<Bool> fails nothing {
  proved require db.has_weeks_in_order()
  claim result

  listed = schedule.list(commissioner, db, now, pool_id) catch _ { return proof_only(true) }
  before = board.season(viewer, db, now, pool_id) catch _ { return proof_only(true) }
  is_due = listed.get(number - 1) is some(its_week) and its_week.due_games.has(seen.value)
  if is_due or seen.value.result is not :undecided { return proof_only(true) }
  proof games_follows_standings(db, commissioner, viewer, now, pool_id)
  schedule.set_result(commissioner, edit db, now, pool_id, number, seen, entered) catch _ {
    return proof_only(true)
  }

  prove db.has_weeks_in_order()
  after = board.season(viewer, db, now, pool_id) catch _ { return proof_only(false) }
  prove follows_standings(before, listed[number - 1])
    and identical(listed[number - 1].week, before.weeks[number - 1])
    and before.weeks[number - 1].number == number
  prove before.weeks[number - 1].games.has(seen.value)
  prove every entry in before.rounds.get(number - 1)?.entries else [] {
    entry.team != seen.value.away and entry.team != seen.value.home
  }

  prove only_enters(old db, db, pool_id, number, seen.value, now)
  proof unbacked_games_are_ignored(
    old db,
    db,
    pool_id,
    viewer.id,
    now,
    before,
    after,
    number,
    seen.value,
  )
  proof_only(identical(before.rounds, after.rounds))
}

// Whether all that has changed is how one game's two teams did, as far as a round could tell.
spec fn only_enters(
  db: State,
  after: State,
  pool_id: Str,
  number: Int,
  game: Game,
  now: Moment,
) -> Bool {
  identical(after, State { ..db, weeks: after.weeks })
    and every other: Int {
      other == number
        or identical(db.weeks.row((pool_id, other)), after.weeks.row((pool_id, other)))
    }
    and db.weeks.row((pool_id, number)) is some(was)
    and after.weeks.row((pool_id, number)) is some(week)
    and week.deadline == was.deadline
    and (now < was.deadline or every pick: TeamId? {
      pick == game.away or pick == game.home or week.outcome_for(pick) == was.outcome_for(pick)
    })
}

proof fn unbacked_games_are_ignored(
  db: State,
  after: State,
  pool_id: Str,
  viewer_id: Str,
  now: Moment,
  shown: Season,
  then_shown: Season,
  number: Int,
  game: Game,
) {
  require db.has_weeks_in_order()
    and after.has_weeks_in_order()
    and only_enters(db, after, pool_id, number, game, now)
  require is_true_season(db, pool_id, viewer_id, now, shown)
  require is_true_season(after, pool_id, viewer_id, now, then_shown)
  require every entry in shown.rounds.get(number - 1)?.entries else [] {
    entry.team != game.away and entry.team != game.home
  }

  claim identical(shown.rounds, then_shown.rounds)

  prove identical(after.player_ids(pool_id), db.player_ids(pool_id))

  rounds_agree(pool_id, db, viewer_id, now, shown, after, viewer_id, now, then_shown)
}
