// Weeks that have no game on at their deadline.
import server/scenarios
import ./main { play }
import ./sunday_club { bears, pass_deadline, scheduled_club }

with scenarios

test "nobody goes out for making no pick when every game was called off" {
  play(() => {
    club = scheduled_club()
    club.pick(club.bo, 1, bears)
    club.call_off_all(1)
    pass_deadline(1)
    expect club.still_in() == ["Ann", "Bo", "Cy"]
  })
}
