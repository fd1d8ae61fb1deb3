// Says what a user may know of each pick, and proves that their season depends on nothing else.
import server/backend { User }
import ../share/seasons { Season }
import ../share/survival
import ./access
import ./board
import ./state { State }
import ./true_season { is_true_season, rounds_agree, saved_weeks }

type Knowledge = which_team | whether_picked | nothing

spec fn may_know(shown: Season, player: Int, number: Int, now: Moment) -> Knowledge {
  if player == shown.me { return :which_team }
  if shown.out_in(player) is some(last_week) and last_week < number { return :nothing }
  if shown.weeks.get(number - 1) is some(week) and week.deadline <= now { return :which_team }
  if number == shown.next_week { :whether_picked } else { :nothing }
}

// Whether two states differ only in what this user may not know of the picks. That includes all of
// the picks in a pool that they aren't in.
pub spec fn look_alike(db: State, other: State, user: User, now: Moment) -> Bool {
  own_picks_agree = every key: (Text, Text, Int) {
    key.1 != user.id or identical(db.picks.row(key), other.picks.row(key))
  }

  db.has_weeks_in_order()
    and differ_only_in_picks(db, other)
    and own_picks_agree
    and every pool_id: Text {
      if access.member(db, user, pool_id) returns viewer {
        if board.season_for(db, viewer, now) returns shown {
          agree_on_known_picks(db, other, pool_id, shown, now)
        }
      }
    }
}

pub spec fn differ_only_in_picks(db: State, other: State) -> Bool {
  identical(other, State { ..db, picks: other.picks })
}

spec fn agree_on_known_picks(
  db: State,
  other: State,
  pool_id: Str,
  shown: Season,
  now: Moment,
) -> Bool {
  every player, id in db.player_ids(pool_id) {
    every number: Int {
      match may_know(shown, player, number, now) {
        :which_team =>
          identical(db.picks.row((pool_id, id, number)), other.picks.row((pool_id, id, number)))
        :whether_picked => (db.picks.row((pool_id, id, number)) is none)
          == (other.picks.row((pool_id, id, number)) is none)
        :nothing => true
      }
    }
  }
}

pub proof fn seasons_are_alike(db: State, other: State, user: User, now: Moment, pool_id: Text) {
  require look_alike(db, other, user, now)
  claim if access.member(db, user, pool_id) returns viewer {
    if board.season_for(db, viewer, now) returns shown {
      if board.season_for(other, viewer, now) returns also_shown { identical(shown, also_shown) }
    }
  }

  if access.member(db, user, pool_id) returns viewer {
    if board.season_for(db, viewer, now) returns shown {
      if board.season_for(other, viewer, now) returns also_shown {
        true_seasons_agree(db, other, pool_id, user.id, now, shown, also_shown)
      }
    }
  }
}

proof fn true_seasons_agree(
  db: State,
  other: State,
  pool_id: Str,
  viewer_id: Str,
  now: Moment,
  shown: Season,
  also_shown: Season,
) {
  require db.has_weeks_in_order() and differ_only_in_picks(db, other)
  require is_true_season(db, pool_id, viewer_id, now, shown)
  require is_true_season(other, pool_id, viewer_id, now, also_shown)
  require agree_on_known_picks(db, other, pool_id, shown, now)
  require shown.players.map(fan => fan.name) == also_shown.players.map(fan => fan.name)
  claim identical(also_shown, Season {
    ..shown,
    pool_id: also_shown.pool_id,
    pool_name: also_shown.pool_name,
    teams: also_shown.teams,
  })

  ids = db.player_ids(pool_id)
  prove shown.weeks.size == also_shown.weeks.size

  // Whoever plays in a round hadn't gone out before it, so their pick for it is known.
  weeks = saved_weeks(db, pool_id, shown.weeks, shown.next_week)
  prove every i in 0..shown.rounds.size {
    every player in survival.left_after(ids.size, shown.rounds.get(i - 1)) {
      0 <= player < ids.size and may_know(shown, player, i + 1, now) is :which_team
    }
  } by {
    survival.nobody_comes_back(ids.size, weeks, shown.rounds, i)
  }

  rounds_agree(pool_id, db, viewer_id, now, shown, other, viewer_id, now, also_shown)

  // Only those who are still in are shown as having picked.
  survival.nobody_comes_back(ids.size, weeks, shown.rounds, shown.rounds.size)
  prove every player in survival.left_after(ids.size, shown.rounds.last()) {
    shown.out_in(player) is none
      and if shown.next_week is some(next) { may_know(shown, player, next, now) is not :nothing }
  }

  prove every player in 0..ids.size { identical(shown.players[player], also_shown.players[player]) }
  prove identical(shown.players, also_shown.players)
}
