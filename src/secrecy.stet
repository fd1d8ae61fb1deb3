// Proves that what a player is shown doesn't depend on a pick that they may not see. Nothing calls
// this. It answers a query, changes the secret, and answers the query again.
import server/backend { Now, User }
import server/private_rows { Private }
import ./access
import ./board
import ./state { Pick, State }

type Answer<T, E> = replied(T) | refused(E)

// A refusal could give a secret away too.
fn answer<T, E>(ask: fn() -> T fails E) -> Answer<T, E> {
  :replied(ask() catch refusal { return :refused(refusal) })
}

pub fn season_hides_picks(
  edit db: State,
  user: User,
  now: Now,
  asked_pool_id: Text,
  key: (Text, Text, Int),
  other_pick: Private<Pick>,
) -> ProofOnly<Bool> fails nothing {
  claim result

  (pool_id, player_id, number) = key
  deadline_has_passed = db.weeks.get((pool_id, number)) is some(week) and week.deadline <= now
  if player_id == user.id or deadline_has_passed or not db.picks.has(key) {
    return proof_only(true)
  }

  before = answer(() => board.season(user, db, now, asked_pool_id))
  db.picks.put(key, other_pick)
  after = answer(() => board.season(user, db, now, asked_pool_id))

  // A season is made from just these two, so it's enough that neither has changed.
  viewer = access.member(db, user, asked_pool_id) catch _ {
    return proof_only(identical(before, after))
  }

  prove identical(db.weeks_of(viewer.pool_id), (old db).weeks_of(viewer.pool_id))
  weeks = db.weeks_of(viewer.pool_id)
  prove identical(
    board.sheets_for(db, viewer, weeks, now),
    board.sheets_for(old db, viewer, weeks, now),
  )
  proof_only(identical(before, after))
}
