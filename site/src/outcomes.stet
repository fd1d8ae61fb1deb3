// How a player's week is described.
import icons { Icon }
import ../../share/games { Outcome }

pub table describe(outcome: Outcome) -> Str {
  :pending    => "awaiting the result"
  :won        => "won"
  :called_off => "called off"
  :lost       => "lost"
  :drew       => "drew"
  :missed     => "no pick"
}

pub view OutcomeIcon(outcome: Outcome) {
  <span class="outcome-icon" role="img" aria-label={describe(outcome)} data-tip={describe(outcome)}>
    match outcome {
      :pending => <Icon name={icons.clock}/>
      :won => <Icon name={icons.check}/>
      :called_off => <Icon name={icons.cloud_rain}/>
      :drew => <Icon name={icons.equal}/>
      :lost | :missed => <Icon name={icons.x}/>
    }
  </span>
}
