import server/access_test { Customer }
import server/request_search
import server/scenarios { TestClient, anonymous, wait }
import server/two_worlds
import ../share/games { Matchup, Result }
import ../share/naming { TeamName }
import ./account { joined, signed_in }
import ./main { play }
import ./people { invited }
import ./picks
import ./players
import ./pools
import ./schedule
import ./sunday_club { Club, bears, colts, deadline_of, jets, rams }

// This fails if a user can see or change what's another's, or use what's only for staff. It finds
// each export by itself. What the app is meant to share is listed here.
test "each route keeps users apart" with scenarios {
  set_time_limit(5m)
  access_test.run(play, set_up_users, [
    :shared("/_calls/account/join"),
    :shared("/_calls/reset/*"),
    // An invitation works for whoever has it.
    :shared_input("/_calls/players/invitation /_calls/players/join", "code"),
  ])
}

// The test above lets a `:shared` route send anything. This one plays a scene twice, changing only
// a secret, and fails if any route then sends an outsider something different. Copy it for each
// thing that your app hides, such as a private title or a bid.
test "only staff can tell what a member's email address is" with scenarios {
  set_time_limit(5m)
  two_worlds.run(play, worlds => {
    (admin, (bo, _)) = (signed_in("admin"), invited("bo"))
    _ = worlds.secretly_either(
      owner: admin,
      outsiders: [bo, anonymous()],
      () => admin.post_call(Server.people.invite("Ann", "ann@example.com", :member)),
      () => admin.post_call(Server.people.invite("Ann", "amy@example.com", :member)),
    )
  })
}

// List what a lower role may use after `except`, so that a route that's added later is refused too.
const only_for_admins = """
  /_calls/people/* except /_calls/people/list /_calls/people/invite /_calls/people/withdraw
  /_calls/people/set_disabled
  """

// This is called for each of two users, on one server. If the test can't make an export work, it
// prints a line to add here, and a release waits for that.
fn set_up_users(name: Str) -> Customer {
  (user, signed_out, admin) = (joined(name), joined("old-{name}"), signed_in("admin"))
  expect signed_out.post("/_calls/sign_out", "").status() == 204
  ((clerk, _), (leaver, leaver_id)) =
    (invited("clerk-{name}", :staff), invited("left-{name}", :staff))
  _ = set_up_pool(name, user, leaver)
  set_up_pool_under_way(name, user, leaver)
  Customer {
    people: [user],
    staff: [copy admin, copy clerk],
    staff_only: ["/_calls/people/*"],
    refused: [(signed_out, "/_calls/account/my_name"), (clerk, only_for_admins)],
    leavers: [(leaver, admin.new_call(Server.people.set_disabled(leaver_id, true)))],
  }
}

// Returns the pool's id.
fn set_up_pool(name: Str, commissioner: TestClient, player: TestClient) -> Text {
  pool_id = commissioner.send(Server.pools.start("{name}'s pool", [
    "{name} A",
    "{name} B",
    "{name} C",
    "{name} D",
    "{name} E",
    "{name} F",
  ]))
  code = commissioner.send(Server.pools.about(pool_id)).invitation else panic("they have it")
  _ = commissioner.send(Server.players.invitation(code))
  _ = commissioner.send(Server.players.join(code))
  commissioner.send(Server.pools.rename_team(pool_id, "{name} F", "{name} f"))
  _ = player.send(Server.players.join(code))
  commissioner.send(Server.schedule.add_week(pool_id, 1, deadline_of(1)))
  commissioner.send(Server.schedule.add_games(pool_id, 1, [Matchup { away: 0, home: 1 }]))
  commissioner.send(Server.picks.choose(pool_id, 1, 1))
  pool_id
}

// Two of this pool's three deadlines have passed. Week 1's result is final, week 2's can still be
// corrected, and both players are still in.
fn set_up_pool_under_way(name: Str, commissioner: TestClient, rival: TestClient) {
  teams = List.filled_by(6, i => TeamName("{name} {i}"))
  id = commissioner.send(Server.pools.start("{name}'s old pool", teams))
  club = Club { id, ann: commissioner, bo: rival, cy: rival }
  _ = rival.send(Server.players.join(club.invitation()))
  for i, deadline in [Clock.now() + 61m, Clock.now() + 62m, deadline_of(1)] {
    club.add_week(i + 1, deadline: deadline)
  }

  club.pick_all(1, [bears, bears])
  club.pick_all(2, [jets, jets])
  wait(61m)
  club.enter(1, bears, :away_won)
  wait(1m)
  for result in [Result.draw, :home_won, :away_won] { club.enter(2, jets, result) }
  club.pick_all(3, [rams, colts])
}

// This has no staff, who would disable the commissioner as they try their own routes.
test "a player who is removed keeps nothing of the pool" with scenarios {
  set_time_limit(5m)
  access_test.run(play, set_up_removal, [
    :untested("/_calls/account/* /_calls/people/* /_calls/reset/*"),  // The first test has these.
    // Another pool's invitation still works. players.tests shows that this pool's doesn't.
    :outlives_removal("/_calls/players/invitation /_calls/players/join"),
    :shared_input("/_calls/players/invitation /_calls/players/join", "code"),
  ])
}

fn set_up_removal(name: Str) -> Customer {
  (user, (guest, guest_id)) = (joined(name), invited("guest-{name}"))
  pool_id = set_up_pool(name, user, guest)
  removal = user.new_call(Server.players.remove(pool_id, guest_id))
  Customer { people: [user], leavers: [(guest, removal)] }
}

test "no generated request breaks a rule or panics" (seed: request_search.Seed) with scenarios {
  set_time_limit(5m)
  request_search.run(play, seed, set_up_removal)
}
