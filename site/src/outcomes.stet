// How a player's week is described.
import icons { Icon }
import ../../share/games { Outcome, Week }

pub table describe(outcome: Outcome) -> Str {
  :pending    => "awaiting the result"
  :won        => "won"
  :called_off => "called off"
  :no_games   => "through without a pick"
  :lost       => "lost"
  :drew       => "drew"
  :missed     => "no pick"
}

// What's shown in place of a team, for a player who has none that week.
pub fn describe_no_pick(week: Week) -> Str {
  if week.is_washed_out() { "No games" } else { "No pick" }
}

pub view OutcomeIcon(outcome: Outcome) {
  <span class="outcome-icon" role="img" aria-label={describe(outcome)} data-tip={describe(outcome)}>
    match outcome {
      :pending => <Icon name={icons.clock}/>
      :won => <Icon name={icons.check}/>
      :called_off | :no_games => <Icon name={icons.cloud_rain}/>
      :drew => <Icon name={icons.equal}/>
      :lost | :missed => <Icon name={icons.x}/>
    }
  </span>
}
