// A week as the commissioner is shown it on Games.
import ./games { Game, Week }
import ./naming { TeamId }

pub data ListedWeek {
  week: Week,
  is_past_deadline: Bool,
  kicked_off_teams: List<TeamId>,
  final_games: List<Game>,
  backed_teams: List<TeamId>,  // A team is here once for each of its backers.
  due_games: List<Game>,       // Those that have a backer and no result.
}

pub fn ListedWeek.is_locked(self, game: Game) -> Bool {
  @is_past_deadline or @kicked_off_teams.has(game.home)
}

pub fn ListedWeek.stays_off(self, game: Game) -> Bool {
  @is_locked(game) and @week.is_off_before_lock(game)
}
