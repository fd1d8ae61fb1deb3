// The pool that most scenes are played in. Ann is its commissioner, and Bo and Cy have joined.
import server/scenarios { TestClient }
import ./account { joined }
import ./players
import ./pools

pub const bears = 0
pub const lions = 1
pub const jets = 2
pub const bills = 3
pub const rams = 4
pub const colts = 5

pub data Club { id: Text, ann: TestClient, bo: TestClient, cy: TestClient }

// It has no weeks yet.
pub fn new_club() -> Club {
  ann = joined("Ann")
  id = ann.send(Server.pools.start("Sunday Club", [
    "Bears", "Lions", "Jets", "Bills", "Rams", "Colts",
  ]))
  club = Club { id, ann, bo: joined("Bo"), cy: joined("Cy") }
  _ = club.bo.send(Server.players.join(club.invitation()))
  _ = club.cy.send(Server.players.join(club.invitation()))
  club
}

pub fn Club.invitation(self) -> Text {
  @ann.send(Server.pools.about(@id)).invitation else panic("the commissioner has it")
}

pub fn Club.id_of(self, name: Str) -> Text {
  everyone = @ann.send(Server.players.list(@id))
  everyone.first_where(player => player.name == name)?.id else panic("they aren't in the pool")
}
