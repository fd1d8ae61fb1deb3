// Proves that no mutation of a pool gives a pick away, by its reply, its refusal or what it saves.
// Nothing calls this. Each function sends one mutation in two worlds, so add one for each new one.
import calls { Edit, Seen }
import server/backend { Now, Tx, User }
import ../share/games { Game, Matchup, Result, Week, WeekNumber }
import ../share/naming { PoolName, TeamId, TeamName }
import ./hidden_picks { differ_only_in_picks, look_alike }
import ./picks
import ./players
import ./pools
import ./schedule
import ./state { State }

// One caller, time and pool, in two states whose picks may differ in any way.
pub type Worlds { db: State, other: State, user: User, now: Now, pool_id: Text }
  claim differ_only_in_picks(@db, @other)

type Outcome<T, E> = saved(reply: T, after: State) | refused(E)

fn outcome<T, E>(take db: State, send: fn(edit State) -> T fails E) -> Outcome<T, E> {
  reply = send(edit db) catch refusal { return :refused(refusal) }
  :saved(reply, db)
}

fn Worlds.write_alike<T, E>(self, send: fn(edit State) -> T fails E) -> ProofOnly<Bool> {
  @end_alike(outcome(copy @db, send), outcome(copy @other, send))
}

// Whatever was the same in both worlds still is, so no pick was copied to where a query shows it.
fn Worlds.end_alike<T, E>(self, first: Outcome<T, E>, second: Outcome<T, E>) -> ProofOnly<Bool> {
  proof_only(
    if first is :saved(reply, after) and second is :saved(other_reply, other_after) {
      identical(reply, other_reply)
        and differ_only_in_picks(after, other_after)
        and every key: (Text, Text, Int) {
          if identical(@db.picks.row(key), @other.picks.row(key)) {
            identical(after.picks.row(key), other_after.picks.row(key))
          }
        }
    } else {
      identical(first, second)
    }
  )
}

// ## These depend only on the picks that their caller may know of

pub fn choose(both: Worlds, number: WeekNumber, team: TeamId, from: WeekNumber?) -> ProofOnly<Bool>
    fails nothing {
  proved require look_alike(both.db, both.other, both.user, both.now)
  claim result

  proof hidden_picks.seasons_are_alike(both.db, both.other, both.user, both.now, both.pool_id)
  both.write_alike(
    db => picks.choose(both.user, edit db, both.now, both.pool_id, number, team, moving_from: from)
  )
}

pub fn take_back(both: Worlds, number: WeekNumber, team: TeamId) -> ProofOnly<Bool> fails nothing {
  proved require look_alike(both.db, both.other, both.user, both.now)
  claim result

  both.write_alike(db => picks.take_back(both.user, edit db, both.now, both.pool_id, number, team))
}

// ## These depend on no pick at all

pub fn join(both: Worlds, code: Text) -> ProofOnly<Bool> fails nothing {
  claim result

  both.write_alike(db => players.join(both.user, edit db, both.now, code))
}

pub fn remove_player(both: Worlds, edit tx: Tx, edit other_tx: Tx, id: Text) -> ProofOnly<Bool>
    fails nothing {
  proved require identical(tx, other_tx)
  claim result

  both.end_alike(
    outcome(copy both.db, db => players.remove(both.user, edit db, edit tx, both.pool_id, id)),
    outcome(
      copy both.other,
      db => players.remove(both.user, edit db, edit other_tx, both.pool_id, id),
    ),
  )
}

pub fn renew_invitation(both: Worlds, edit tx: Tx, edit other_tx: Tx) -> ProofOnly<Bool>
    fails nothing {
  proved require identical(tx, other_tx)
  claim result

  both.end_alike(
    outcome(
      copy both.db,
      db => players.renew_invitation(both.user, edit db, edit tx, both.pool_id),
    ),
    outcome(
      copy both.other,
      db => players.renew_invitation(both.user, edit db, edit other_tx, both.pool_id),
    ),
  )
}

pub fn start_pool(
  both: Worlds,
  edit tx: Tx,
  edit other_tx: Tx,
  name: PoolName,
  teams: List<TeamName>,
) -> ProofOnly<Bool> fails nothing {
  proved require identical(tx, other_tx)
  claim result

  both.end_alike(
    outcome(copy both.db, db => pools.start(both.user, edit db, edit tx, name, teams)),
    outcome(copy both.other, db => pools.start(both.user, edit db, edit other_tx, name, teams)),
  )
}

pub fn rename_pool(both: Worlds, name: Edit<PoolName>) -> ProofOnly<Bool> fails nothing {
  claim result

  both.write_alike(db => pools.rename(both.user, edit db, both.pool_id, name))
}

pub fn add_team(both: Worlds, name: TeamName) -> ProofOnly<Bool> fails nothing {
  claim result

  both.write_alike(db => pools.add_team(both.user, edit db, both.pool_id, name))
}

pub fn rename_team(both: Worlds, was: Text, name: TeamName) -> ProofOnly<Bool> fails nothing {
  claim result

  both.write_alike(db => pools.rename_team(both.user, edit db, both.now, both.pool_id, was, name))
}

pub fn delete_pool(both: Worlds) -> ProofOnly<Bool> fails nothing {
  claim result

  both.write_alike(db => pools.delete(both.user, edit db, both.pool_id))
}

pub fn add_week(both: Worlds, number: Int, at: Moment) -> ProofOnly<Bool> fails nothing {
  claim result

  both.write_alike(db => schedule.add_week(both.user, edit db, both.now, both.pool_id, number, at))
}

pub fn move_deadline(both: Worlds, number: WeekNumber, to: Edit<Moment>) -> ProofOnly<Bool>
    fails nothing {
  claim result

  both.write_alike(
    db => schedule.move_deadline(both.user, edit db, both.now, both.pool_id, number, to)
  )
}

pub fn remove_week(both: Worlds, seen: Seen<Week>) -> ProofOnly<Bool> fails nothing {
  claim result

  both.write_alike(db => schedule.remove_week(both.user, edit db, both.now, both.pool_id, seen))
}

pub fn add_games(both: Worlds, number: WeekNumber, added: List<Matchup>) -> ProofOnly<Bool>
    fails nothing {
  claim result

  both.write_alike(
    db => schedule.add_games(both.user, edit db, both.now, both.pool_id, number, added)
  )
}

pub fn remove_game(both: Worlds, number: WeekNumber, seen: Seen<Game>) -> ProofOnly<Bool>
    fails nothing {
  claim result

  both.write_alike(
    db => schedule.remove_game(both.user, edit db, both.now, both.pool_id, number, seen)
  )
}

pub fn set_kickoff(
  both: Worlds,
  number: WeekNumber,
  away: TeamId,
  home: TeamId,
  to: Edit<Moment?>,
) -> ProofOnly<Bool> fails nothing {
  claim result

  both.write_alike(
    db => schedule.set_kickoff(both.user, edit db, both.now, both.pool_id, number, away, home, to)
  )
}

pub fn set_result(
  both: Worlds,
  number: WeekNumber,
  seen: Seen<Game>,
  entered: Result,
) -> ProofOnly<Bool> fails nothing {
  claim result

  both.write_alike(
    db => schedule.set_result(both.user, edit db, both.now, both.pool_id, number, seen, entered)
  )
}
