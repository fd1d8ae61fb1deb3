// Pressing a section's link shows the week that a reload would, whatever was done there before.
import test_tabs { css }
import server/scenarios { wait }
import ./main { play }
import ./screens { shown_week }
import ./sunday_club { bears, deadline_of, jets, rams, scheduled_club, wait_until }

with scenarios, test_tabs

type Happening = first_tab | last_tab | result | deadline | own_link

test "a section's own link chooses the week as a reload does, after any two things have happened" {
  set_time_limit(3m)
  play(() => {
    club = scheduled_club()
    for i, team in [bears, jets, rams] { club.pick_all(i + 1, [team, team, team]) }
    wait_until(deadline_of(2) - 1m)
    (label, section) = each(("Games", "games"), ("My picks", "picks"))
    tab = club.ann.open_tab("/pools/{club.id}/{section}")
    for happening in [each(Happening.all), each(Happening.all)] {
      match happening {
        :first_tab => tab.click(css("#week-1"))
        :last_tab => tab.click(css("#week-3"))
        :result => {
          is_due = club.game(1, bears).value.result is :undecided
          club.enter(1, bears, if is_due { :away_won } else { :undecided })
          wait(15s)
        }
        :deadline => wait(2m)
        :own_link => tab.click(label)
      }
    }

    tab.click(label)
    expect shown_week(tab) == shown_week(club.ann.open_tab("/pools/{club.id}/{section}"))
  })
}
