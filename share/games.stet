// A week's games, and how each team did in them.
import json { Json }
import ./naming { TeamId }

pub const max_weeks = 60

pub type WeekNumber = Int where 1 <= it <= max_weeks

pub type Result = undecided | away_won | home_won | draw | called_off

pub data Matchup { away: TeamId, home: TeamId, kickoff: Moment? = none }

// `changed_at` is when the game was added, or its kickoff or its result was last entered.
pub data Game {
  away: TeamId,
  home: TeamId,
  result: Result = :undecided,
  changed_at: Moment,
  kickoff: Moment? = none,
} where away != home

pub fn Game.has(self, team: TeamId) -> Bool { team == @away or team == @home }

pub fn Game.has_kicked_off(self, now: Moment) -> Bool {
  @kickoff is some(kickoff) and kickoff <= now
}

pub fn Result.was_played(self) -> Bool { self is :away_won | :home_won | :draw }

pub data Week {
  key number: WeekNumber,
  deadline: Moment,
  games: List<Game> = [],

  // Earlier releases let a game that was off at the deadline be given a result, and noted a washout
  // here first. Nothing sets this now, so ask `is_washed_out`.
  is_noted_as_washout: Bool = false,
}

// Weeks are saved as they are, and every player in the pool may see all of one.
pub Week is Json

pub fn Week.is_past_deadline(self, now: Moment) -> Bool { now >= @deadline }

// When one of this week's games locks.
pub fn Week.lock_of(self, game: Game) -> Moment {
  // The rules and the exports both call this, so only this claim would notice a mistake in it.
  claim every now: Moment {
    (result <= now) == (@deadline <= now or (game.kickoff is some(kickoff) and kickoff <= now))
  }

  min(game.kickoff else @deadline, @deadline)
}

// Whether one of this week's games is off, and has been since before it locks. Once it has locked,
// that can't be changed.
pub fn Week.is_off_before_lock(self, game: Game) -> Bool {
  game.result is :called_off and game.changed_at < @lock_of(game)
}

pub fn first_open(weeks: [Week], now: Moment) -> read Week? {
  weeks.first_where(week => not week.is_past_deadline(now))
}

pub fn Week.game_of(self, team: TeamId) -> Game? { @games.first_where(game => game.has(team)) }

// When a pick of this team locks, which is at the deadline if its game was removed.
pub fn Week.lock_for(self, team: TeamId) -> Moment {
  @lock_of(@game_of(team) else return @deadline)
}

pub fn Week.kicked_off_game_of(self, team: TeamId, now: Moment) -> Game? {
  @games.first_where(game => game.has(team) and game.has_kicked_off(now))
}

pub fn Week.kicked_off_teams(self, now: Moment) -> List<TeamId> {
  claim every game in @games {
    if game.has_kicked_off(now) { result.has(game.away) and result.has(game.home) }
  }

  @games.filter(game => game.has_kicked_off(now)).flat_map(game => [game.away, game.home])
}

// When a game next locks, or else the week does.
pub fn Week.next_lock(self, now: Moment) -> Moment {
  @games.map(game => @lock_of(game)).filter(lock => lock > now).min() else @deadline
}

// Those that have no kickoff come last, and ties stay as they were entered.
pub fn Week.games_by_kickoff(self) -> List<Game> {
  @games.sorted_by(game => (game.kickoff is none, game.kickoff else @deadline))
}

// Whether one of this week's games kicks off before the deadline.
pub fn Week.is_early(self, game: Game) -> Bool { @lock_of(game) < @deadline }

// Whether no game was on at the deadline, which an early one never is. For an open week, that's as
// things stand.
pub fn Week.is_washed_out(self) -> Bool {
  @is_noted_as_washout
    or @games.all(
      game => @is_early(game) or (game.result is :called_off and game.changed_at < @deadline)
    )
}

// Whether it's washed out though some games aren't off, since they're all early.
pub fn Week.has_only_early_games(self) -> Bool {
  @is_washed_out() and @games.any(game => game.result is not :called_off)
}

// How a player's week went. With no pick, it's `no_games` or `missed`.
pub type Outcome = pending | won | called_off | no_games | lost | drew | missed

pub fn Outcome.is_safe(self) -> Bool { self is :won | :called_off | :no_games }
pub fn Outcome.is_loss(self) -> Bool { self is :lost | :drew | :missed }

pub fn Game.outcome_for(self, team: TeamId) -> Outcome {
  require team == @away or team == @home
  claim (result is :won)
    == (@result is :home_won and team == @home or @result is :away_won and team == @away)
  claim (result is :lost)
    == (@result is :home_won and team == @away or @result is :away_won and team == @home)
  claim (result is :drew) == (@result is :draw)
  claim (result is :called_off) == (@result is :called_off)
  claim (result is :pending) == (@result is :undecided)

  match @result {
    :undecided => :pending
    :called_off => :called_off
    :draw => :drew
    :home_won => if team == @home { :won } else { :lost }
    :away_won => if team == @away { :won } else { :lost }
  }
}

pub fn Week.outcome_for(self, pick: TeamId?) -> Outcome {
  spec had_game_on = not @is_noted_as_washout and any game in @games {
    (game.result is not :called_off or game.changed_at >= @deadline)
      and not (game.kickoff is some(kickoff) and kickoff < @deadline)
  }

  claim (result is :missed) == (pick is none and had_game_on)
  claim (result is :no_games) == (pick is none and not had_game_on)
  claim if pick is some(team) {
    if @games.any(game => team == game.away or team == game.home) {
      any game in @games {
        (team == game.away or team == game.home) and result == game.outcome_for(team)
      }
    } else {
      result is :called_off
    }
  }

  picked = pick else return if @is_washed_out() { :no_games } else { :missed }

  // A team can only be picked while it has a game, so this one's was taken off the schedule.
  found = @game_of(picked) else return :called_off
  found.outcome_for(picked)
}
