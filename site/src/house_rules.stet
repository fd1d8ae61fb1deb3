// How the game is played, for anyone who is new to it.
import icons { Icon }

pub view HouseRules() {
  <ul class="house-rules">
    <li>
      <Icon name={icons.target}/>
      <p><b>"Pick one winner a week."</b>" A loss, a draw or no pick puts you out."</p>
    </li>
    <li>
      <Icon name={icons.ban}/>
      <p><b>"Use each team once."</b>" Pencil in later weeks to save the good ones."</p>
    </li>
    <li>
      <Icon name={icons.lock}/>
      <p>
        <b>"A game locks at its kickoff,"</b>
        " or at the week's deadline if that's first. Then nobody can pick it, and its backers can't switch, even if it's called off."
        " You get at least an hour's notice. Once any game has locked, nobody leaves the pool."
      </p>
    </li>
    <li>
      <Icon name={icons.eye_off}/>
      <p>
        <b>"Picks are secret until the deadline,"</b>
        " even from the commissioner. An early result puts nobody out before then."
      </p>
    </li>
    <li>
      <Icon name={icons.cloud_rain}/>
      <p>
        <b>"Game called off?"</b>
        " You survive, but that team is spent. If no game is on at the deadline, you need no pick."
        " One that kicked off earlier doesn't count as on."
      </p>
    </li>
    <li>
      <Icon name={icons.life_buoy}/>
      <p><b>"Everyone loses?"</b>" Then everyone who was left stays in."</p>
    </li>
  </ul>
}
