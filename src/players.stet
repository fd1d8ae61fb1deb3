// Joining a pool by its invitation, and leaving it.
import calls
import server/backend { Now, Tx, User }
import ../share/naming { are_all_different, is_fair_label, tell_apart }
import ./access
import ./account
import ./state { Player, State }

const max_players = 200

pub data ListedPlayer {
  key id: Text,
  name: Text,
  is_me: Bool,
  is_commissioner: Bool,
  may_remove: Bool,
}

// What someone may know of a pool before they join it. `refusal` says why they can't.
pub data Invitation {
  pool_name: Text,
  commissioner: Text,
  player_count: Int,
  joined_pool_id: Text?,
  refusal: Text?,
}

// In the order that they joined.
export query list(user: User, db: State, now: Now, pool_id: Text) -> List<ListedPlayer> {
  claim if succeeds { are_all_different(result.map(player => player.name)) }

  member = access.member(db, user, pool_id)
  stage = db.stage(pool_id, now)
  roster(db, pool_id).map(((id, label)) => ListedPlayer {
    id,
    name: label,
    is_me: id == member.id,
    is_commissioner: id == member.pool.commissioner_id,
    may_remove: member.removal_refusal(id, stage) is none,
  })
}

// Each player's id and the name that the pool shows for them, in the order that they joined.
pub fn roster(db: State, pool_id: Str) -> List<(Text, Text)> {
  spec own_names = result.map(((id, _)) => db.names.row(id) else "")
  claim every i in 0..result.size { is_fair_label(own_names, i, result[i].1) }
  claim are_all_different(result.map(((_, label)) => label))

  rows = db.players.all().under(pool_id).to_list().sorted_by(((_, player)) => player.joined_at)
  ids = rows.map((((_, id), _)) => id)
  labels = tell_apart(ids.map(id => account.name_of(db, id)))
  List.filled_by(ids.size, i => (ids[i], labels[i]))
}

export query invitation(user: User, db: State, now: Now, code: Text) -> Invitation {
  (pool_id, pool) = access.invited_pool(db, code)
  Invitation {
    pool_name: pool.name,
    commissioner: account.name_of(db, pool.commissioner_id),
    player_count: db.players.count_under(pool_id),
    joined_pool_id: if db.players.has((pool_id, user.id)) { pool_id } else { none },
    refusal: joining_refusal(db, pool_id, now),
  }
}

fn joining_refusal(db: State, pool_id: Str, now: Moment) -> Text? {
  if db.is_past_first_deadline(pool_id, now) {
    return "The first deadline has passed, so it's too late to join."
  }

  if db.players.count_under(pool_id) >= max_players { return "This pool is full." }
  none
}

// Returns the pool's id.
export mutation join(user: User, edit db: State, now: Now, code: Text) -> Text {
  (pool_id, _) = access.invited_pool(db, code)
  if db.players.has((pool_id, user.id)) { return pool_id }
  if joining_refusal(db, pool_id, now) is some(reason) { fail calls.forbidden(reason) }
  db.players.insert((pool_id, user.id), Player { joined_at: now })
  pool_id
}

// A player leaves by removing themselves.
export mutation remove(user: User, edit db: State, edit tx: Tx, pool_id: Text, player_id: Text) {
  // All of their picks in this pool go with them, and no others.
  claim if succeeds {
    every key: (Text, Text, Int) {
      if key.0 == pool_id and key.1 == player_id {
        db.picks.row(key) is none
      } else {
        identical(db.picks.row(key), old db.picks.row(key))
      }
    }
  }

  member = access.member(db, user, pool_id)
  if member.removal_refusal(player_id, db.stage(pool_id, tx.now)) is some(reason) {
    fail calls.forbidden(reason)
  }

  if not db.players.has((pool_id, player_id)) { fail calls.not_found("They've already left.") }
  db.players.remove((pool_id, player_id))
  _ = db.picks.remove_range(:under((pool_id, player_id)))
  if member.is_commissioner() { replace_invitation(edit db, pool_id, tx.new_id()) }
}

export mutation renew_invitation(user: User, edit db: State, edit tx: Tx, pool_id: Text) {
  _ = access.commissioner(db, user, pool_id)
  replace_invitation(edit db, pool_id, tx.new_id())
}

fn replace_invitation(edit db: State, pool_id: Str, code: Str) {
  _ = db.pools.update(pool_id, pool => { pool.invitation = code })
}
