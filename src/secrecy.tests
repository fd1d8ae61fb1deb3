// Each test plays a scene twice, changing only Bo's picks, and fails if any route then sends anyone
// else something different.
import server/scenarios { anonymous }
import server/two_worlds
import ./account { signed_in }
import ./main { play }
import ./picks
import ./players
import ./schedule
import ./sunday_club {
  bears, bills, club_with_kickoffs, jets, lions, march, pass_deadline, rams, scheduled_club,
  wait_until,
}

with scenarios

test "nobody else can tell which team Bo has picked, even by taking its game away" {
  set_time_limit(5m)
  two_worlds.run(play, worlds => {
    club = scheduled_club()
    _ = worlds.secretly_either(
      owner: club.bo,
      outsiders: [club.ann, club.cy, signed_in("admin"), anonymous()],
      () => club.bo.post_call(Server.picks.choose(club.id, 1, bears)),
      () => club.bo.post_call(Server.picks.choose(club.id, 1, jets)),
    )
    club.pick(club.cy, 1, bears)
    _ = club.season(club.ann)
    club.enter(1, bears, :called_off)
    _ = club.season(club.ann)
    club.remove_game(1, bears)
  })
}

test "nobody else can tell that Bo's pick has locked, or that it has lost" {
  set_time_limit(5m)
  two_worlds.run(play, worlds => {
    club = club_with_kickoffs()
    _ = worlds.secretly_either(
      owner: club.bo,
      outsiders: [club.ann, club.cy],
      () => club.bo.post_call(Server.picks.choose(club.id, 1, bears)),
      () => club.bo.post_call(Server.picks.choose(club.id, 1, bills)),
    )
    club.pick(club.cy, 1, rams)
    wait_until(march(5, 12))
    _ = club.season(club.ann)
    _ = club.ann.send(Server.schedule.list(club.id))
    _ = club.ann.post_call(Server.players.remove(club.id, club.id_of("Bo")))
    club.enter_winners(1, [lions])
    _ = club.season(club.cy)
  })
}

test "nobody else can tell that Bo has penciled in a later week" {
  set_time_limit(5m)
  two_worlds.run(play, worlds => {
    club = scheduled_club()
    _ = worlds.secretly(
      owner: club.bo,
      outsiders: [club.ann, club.cy],
      () => club.bo.post_call(Server.picks.choose(club.id, 2, bears)),
    )
    club.pick(club.cy, 2, bears)
  })
}

test "what Bo had penciled in isn't shown once he's out" {
  set_time_limit(5m)
  two_worlds.run(play, worlds => {
    club = scheduled_club()
    _ = worlds.secretly(
      owner: club.bo,
      outsiders: [club.ann],
      () => club.bo.post_call(Server.picks.choose(club.id, 2, rams)),
    )
    club.play_week(1, [lions, bears, bills], winners: [lions, bills])
    _ = club.season(club.ann)
    pass_deadline(2)
    _ = club.ann.send(Server.schedule.list(club.id))
  })
}
