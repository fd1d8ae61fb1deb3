// How a player's week is described.
import icons { Icon }
import ../../share/games { Outcome, Week }
import ../../share/prospects { NoGames }
import ../../share/seasons { Season }

pub table describe(outcome: Outcome) -> Str {
  :pending    => "awaiting the result"
  :won        => "won"
  :called_off => "called off"
  :no_games   => "through without a pick"
  :lost       => "lost"
  :drew       => "drew"
  :missed     => "no pick"
}

// What's shown in place of a team, for a player who has none that week.
pub fn describe_no_pick(season: Season, number: Int) -> Str {
  has_games = if season.is_open(number) {
    season.has_game_on_offer(number)
  } else {
    not season.week(number).is_washed_out()
  }

  if has_games { "No pick" } else { "No games" }
}

// For an open week none of whose games can be picked.
pub fn describe_no_games(number: Int, why: NoGames) -> Text {
  match why {
    :none_on => "Week {number} has no games on"
    :none_left => "Week {number} has no games left to pick"
  }
}

// For an open week that others may still pick for.
pub fn describe_no_team_left(number: Int) -> Text {
  "You have no team left to pick in week {number}"
}

// What that means for a player who has no pick.
pub fn describe_running_out(week: Week) -> Str {
  if week.is_washed_out() {
    "As things stand, no game will be on at the deadline, so you'd be through without a pick."
  } else {
    "Having no pick counts as a loss."
  }
}

// What has become of a pick that locked before its deadline.
pub fn describe_locked_pick(team_name: Str, outcome: Outcome) -> Text {
  match outcome {
    :pending => "Their game has kicked off."
    :called_off => "Their game is off, so you survive, but they're spent."
    :won => "{team_name} won."
    else => "{team_name} {describe(outcome)}, but you stay in if everyone loses."
  }
}

pub view OutcomeIcon(outcome: Outcome) {
  <span class="outcome-icon" role="img" aria-label={describe(outcome)} data-tip={describe(outcome)}>
    match outcome {
      :pending => <Icon name={icons.clock}/>
      :won => <Icon name={icons.check}/>
      :called_off | :no_games => <Icon name={icons.cloud_rain}/>
      :drew => <Icon name={icons.equal}/>
      :lost | :missed => <Icon name={icons.x}/>
    }
  </span>
}
