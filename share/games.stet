// A week's games, and how each team did in them.
import json { Json }
import ./naming { TeamId }

pub const max_weeks = 60

pub type WeekNumber = Int where 1 <= it <= max_weeks

pub type Result = undecided | away_won | home_won | draw | called_off

pub data Matchup { away: TeamId, home: TeamId }

// `changed_at` is when the game was added, or its result was last entered.
pub data Game { away: TeamId, home: TeamId, result: Result = :undecided, changed_at: Moment }
  where away != home

pub fn Game.has(self, team: TeamId) -> Bool { team == @away or team == @home }

pub fn Result.was_played(self) -> Bool { self is :away_won | :home_won | :draw }

pub data Week { key number: WeekNumber, deadline: Moment, games: List<Game> = [] }

// Weeks are saved as they are, and every player in the pool may see all of one.
pub Week is Json

pub fn Week.is_locked(self, now: Moment) -> Bool { now >= @deadline }

pub fn Week.game_of(self, team: TeamId) -> Game? { @games.first_where(game => game.has(team)) }
