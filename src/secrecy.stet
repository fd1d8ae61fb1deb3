// Proves that no query of a pool depends on a pick that its caller may not know of. Nothing calls
// this. It answers each query twice, with different secrets, and compares the answers.
import server/backend { Now, User }
import server/private_rows { Private }
import ./access
import ./board
import ./hidden_picks { look_alike }
import ./players
import ./pools
import ./schedule
import ./state { Pick, State }

type Answer<T, E> = replied(T) | refused(E)

// A refusal could give a secret away too.
fn answer<T, E>(ask: fn() -> T fails E) -> Answer<T, E> {
  :replied(ask() catch refusal { return :refused(refusal) })
}

// The case that matters most, stated without `look_alike`, in case that lets too much through.
pub fn season_hides_picks(
  edit db: State,
  user: User,
  now: Now,
  asked_pool_id: Text,
  key: (Text, Text, Int),
  other_pick: Private<Pick>,
) -> ProofOnly<Bool> fails nothing {
  claim result

  (pool_id, player_id, number) = key
  deadline_has_passed = db.weeks.get((pool_id, number)) is some(week) and week.deadline <= now
  if player_id == user.id or deadline_has_passed or not db.picks.has(key) {
    return proof_only(true)
  }

  before = answer(() => board.season(user, db, now, asked_pool_id))
  db.picks.put(key, other_pick)
  after = answer(() => board.season(user, db, now, asked_pool_id))

  // A season is made from just these two, so it's enough that neither has changed.
  viewer = access.member(db, user, asked_pool_id) catch _ {
    return proof_only(identical(before, after))
  }

  prove identical(db.weeks_of(viewer.pool_id), (old db).weeks_of(viewer.pool_id))
  weeks = db.weeks_of(viewer.pool_id)
  prove identical(
    board.sheets_for(db, viewer, weeks, now),
    board.sheets_for(old db, viewer, weeks, now),
  )
  proof_only(identical(before, after))
}

// ## Every query

// Add a case for each new query that reads a pool.
pub type Query = season | my_pools | players | invitation | about | schedule

// `text` is the pool's id, or the invitation.
pub fn queries_hide_picks(
  db: State,
  other: State,
  user: User,
  now: Now,
  query: Query,
  text: Text,
) -> ProofOnly<Bool> fails nothing {
  proved require look_alike(db, other, user, now)
  claim result

  match query {
    :season => {
      proof hidden_picks.seasons_are_alike(db, other, user, now, text)
      reads_alike(db, other, it => board.season(user, it, now, text))
    }
    :my_pools => my_pools_hides_picks(db, other, user, now)
    :players => reads_alike(db, other, it => players.list(user, it, now, text))
    :invitation => reads_alike(db, other, it => players.invitation(user, it, now, text))
    :about => reads_alike(db, other, it => pools.about(user, it, now, text))
    :schedule => {
      proof hidden_picks.seasons_are_alike(db, other, user, now, text)
      reads_alike(db, other, it => schedule.list(user, it, now, text))
    }
  }
}

fn reads_alike<T, E>(db: State, other: State, ask: fn(State) -> T fails E) -> ProofOnly<Bool> {
  (first, second) = (answer(() => ask(db)), answer(() => ask(other)))
  proof_only(identical(first, second))
}

fn my_pools_hides_picks(db: State, other: State, user: User, now: Now) -> ProofOnly<Bool>
    fails nothing {
  proved require look_alike(db, other, user, now)
  claim result

  answers_agree = reads_alike(db, other, it => board.my_pools(user, it, now))
  members = access.memberships(db, user) catch _ { return answers_agree }
  prove every member in members {
    if board.season_for(db, member, now) returns shown {
      if board.season_for(other, member, now) returns also_shown { identical(shown, also_shown) }
    }
  } by {
    hidden_picks.seasons_are_alike(db, other, user, now, member.pool_id)
  }

  answers_agree
}
