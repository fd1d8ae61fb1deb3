// Who may see and do what. Queries and mutations reach a pool through these functions, and don't
// test the caller themselves.
import calls
import server/backend { User }
import server/private_rows
import server/saved_state { Tx }
import ../share/games { Game, Week }
import ../share/naming { TeamId }
import ../share/stages { Stage }
import ./state { Pool, State }

// A caller who plays in a pool. Only this module can make one, so an export can't skip the check,
// or ask as someone else.
pub check Member { pub readonly id: Text, pub readonly pool_id: Text, pub readonly pool: Pool }

pub fn Member.is_commissioner(self) -> Bool { @pool.commissioner_id == @id }

// A stranger gets the same answer whether or not the pool exists.
pub fn member(db: State, user: User, pool_id: Str) -> Member {
  claim succeeds == db.has_player(pool_id, user.id)
  claim if succeeds {
    result.id == user.id
      and result.pool_id == pool_id
      and identical(db.pools.row(pool_id), some(result.pool))
  }

  find_member(db, user.id, pool_id)
    else fail calls.not_found("You aren't in that pool, or it has been deleted.")
}

// The player who is making a change, for a rule that needs what they can see.
pub fn author(db: State, tx: Tx, pool_id: Str) -> Member? { find_member(db, tx.user_id, pool_id) }

fn find_member(db: State, id: Str, pool_id: Str) -> Member? {
  if not db.players.has((pool_id, id)) { return none }
  Member { id, pool_id, pool: try db.pools.get(pool_id) }
}

pub fn commissioner(db: State, user: User, pool_id: Str) -> Member {
  claim succeeds
    == (db.has_player(pool_id, user.id) and db.pools.row(pool_id)?.commissioner_id == user.id)

  caller = member(db, user, pool_id)
  if not caller.is_commissioner() { fail calls.forbidden("Only the commissioner can do that.") }
  caller
}

// One for each of the user's pools, with the newest first.
pub fn memberships(db: State, user: User) -> List<Member> {
  keys = db.players.all_with_key(it => it.user, user.id).reversed().keys()
  keys.map(((pool_id, _)) => member(db, user, pool_id))
}

// The pool that an invitation is to, and its id.
pub fn invited_pool(db: State, invitation: Str) -> (Text, Pool) {
  db.pools.find(it => it.invitation, invitation)
    else fail calls.not_found("That invitation doesn't work. Ask the commissioner for a new one.")
}

pub fn Member.invitation(self) -> Text? {
  if @is_commissioner() { @pool.invitation } else { none }
}

// Returns why this member may not take that player out of the pool, or none if they may.
pub fn Member.removal_refusal(self, player_id: Str, stage: Stage) -> Str? {
  if player_id != @id and not @is_commissioner() { return "Only the commissioner can do that." }
  if player_id == @pool.commissioner_id { return "The commissioner can't leave their own pool." }

  // It's the same whoever they've picked, or else it would say whose pick is locked.
  match stage {
    :nothing_locked => none
    :kicked_off => "A game has kicked off, so nobody can leave or be removed."
    :past_first_deadline => "The first deadline has passed, so the players are fixed."
  }
}

pub fn Member.team_name(self, team: TeamId) -> Text {
  @pool.teams.get(team) else fail calls.invalid("That team isn't in this pool.")
}

pub fn Member.title_of(self, game: Game) -> Text {
  "{@team_name(game.away)} at {@team_name(game.home)}"
}

pub fn week(db: State, caller: Member, number: Int) -> Week {
  db.weeks.get((caller.pool_id, number))
    else fail calls.not_found("Week {number} isn't on the schedule.")
}

// A week whose deadline is still to come.
pub fn open_week(db: State, caller: Member, number: Int, now: Moment) -> Week {
  found = week(db, caller, number)
  if found.is_past_deadline(now) { fail calls.invalid("Week {number}'s deadline has passed.") }
  found
}

// A week whose deadline may still be moved or removed. A change takes time to save, and if the old
// deadline passed meanwhile, the commissioner could read the picks of a week that then reopened.
pub fn movable_week(db: State, caller: Member, number: Int, now: Moment) -> Week {
  found = open_week(db, caller, number, now)
  if found.is_past_deadline(now + 5m) {
    fail calls.invalid("Week {number} locks within five minutes, so its deadline is fixed.")
  }

  found
}

// A player's pick, if they have one and the caller may see it. Being the commissioner doesn't help.
pub fn pick(db: State, caller: Member, player_id: Str, number: Int, now: Moment) -> TeamId? {
  spec may_see = player_id == caller.id
    or (db.weeks.row((caller.pool_id, number)) is some(saved) and saved.deadline <= now)
  claim result == if may_see { db.saved_pick(caller.pool_id, player_id, number) } else { none }

  if player_id != caller.id and not db.is_past_deadline(caller.pool_id, number, now) { return none }
  stored = try db.picks.get((caller.pool_id, player_id, number))
  stored.read(private_rows.read_as(player_id))?.team
}
