import server/scenarios
import ./account { joined }
import ./main { play }

with scenarios

test "a new pool is listed for whoever started it, and for nobody else" {
  play(() => {
    (ann, bo) = (joined("ann"), joined("bo"))
    _ = ann.send(Server.pools.start("Sunday Club", ["Bears", "Lions"]))
    expect ann.send(Server.pools.mine()) == ["Sunday Club"]
    expect bo.send(Server.pools.mine()).is_empty()
  })
}

test "a pool needs from 2 to 200 teams, all with different names" {
  play(() => {
    ann = joined("ann")
    expect ann.send(Server.pools.start("Club", ["Bears"])) fails e
      and e.message == "Enter at least two teams."
    expect ann.send(Server.pools.start("Club", ["Bears", " bears"])) fails e
      and e.message == "There's already a team called Bears."
    expect ann.send(Server.pools.start("Club", List.filled_by(201, i => "Team {i}"))) fails e
      and e.message == "A pool can have up to 200 teams."
    _ = ann.send(Server.pools.start("Club", List.filled_by(200, i => "Team {i}")))
  })
}
