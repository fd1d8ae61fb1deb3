// The button that picks a team for a week, or takes that pick back.
import widgets/dialog
import widgets/toasts
import ../../share/games { Game, WeekNumber }
import ../../share/naming { TeamId }
import ../../share/seasons { Season }
import ../../src/picks

pub view PickButton(
  season: Season,
  number: WeekNumber,
  game: Game?,  // This is none for a pick whose game was removed.
  team: TeamId,
  children: view(),
) {
  live name = season.teams[team]
  live is_picked = season.my_pick(number) == team
  live is_spent = season.have_i_spent(team)
  live is_available = game is some(found) and season.is_on_offer(number, found) and not @is_spent
  live can_change = season.may_pick(number) and not season.is_my_pick_locked(number)

  fn choose() {
    held = season.my_week_for(team)
    if held is some(other) {
      detail = "That leaves you with no team for week {other}."
      if not await dialog.confirm("Move {@name} to week {number}?", detail, accept: "Move them") {
        return
      }
    }

    await Server.picks.choose(season.pool_id, number, team, held)
    if number == season.next_week {
      toasts.show("Your week {number} pick is {@name}.", kind: :success)
    }
  }

  fn take_back() {
    if number == season.next_week {
      detail = if season.week(number).is_washed_out() {
        "If there's still no game on at the deadline, you're through without a pick."
      } else {
        "If you have no pick at the deadline, that counts as a loss."
      }

      if not await dialog.confirm("Take back {@name}?", detail, accept: "Take it back") { return }
    }

    await Server.picks.take_back(season.pool_id, number, team)
  }

  <button
    class="plain pick-button"
    class.penciled={season.is_open(number) and number != season.next_week}
    aria-label="{@name} in week {number}"
    aria-pressed={@is_picked}
    disabled={not @can_change or not (@is_picked or @is_available)}
    on.click={if @is_picked { await take_back() } else { await choose() }}
  >
    children()
  </button>
}
