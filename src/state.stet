// What the server saves. Rows are held in memory, and each change is synced to a log on disk before
// the reply is sent. rules.stet says which changes are allowed.
import server/members
import server/private_rows { Private }
import server/saved_state
import server/store
import ../share/games { Game, Week, WeekNumber }
import ../share/naming { PoolName, TeamId }
import ../share/stages { Stage }
import ./roles { Role }
import ./rules

// A form shows the message that follows each `where`.
pub type UserName = Text
  where not it.is_blank() and it.char_count() <= 100, "Enter a name of up to 100 characters."

// Whoever has the `invitation` may join.
pub data Pool { name: PoolName, commissioner_id: Text, invitation: Text, teams: List<Text> }

pub data PoolIndexes { invitation: store.Index<Text> }

pub PoolIndexes is store.Indexes<Text, Pool> {
  fn add_keys(edit self, _id: Text, pool: Pool) { @invitation.add_unique(pool.invitation) }
}

pub data Player { joined_at: Moment }

pub data PlayerIndexes { user: store.Index<Text> }

pub PlayerIndexes is store.Indexes<(Text, Text), Player> {
  fn add_keys(edit self, key: (Text, Text), _player: Player) { @user.add(key.1) }
}

pub data Pick { team: TeamId }

// Who is still in isn't saved. It's worked out from the picks and the results, so it can't disagree
// with them.
pub type State {
  // By user id. Show these to others, and not email addresses.
  pub names: store.Table<Text, UserName> = store.Table(),

  // By pool id.
  pub pools: store.Table<Text, Pool, store.InMemory, PoolIndexes> = store.Table(),

  // By pool id and user id.
  pub players: store.Table<(Text, Text), Player, store.InMemory, PlayerIndexes> = store.Table(),

  // By pool id and week number.
  pub weeks: store.Table<(Text, Int), Week> = store.Table(),

  // By pool id, user id and week number. Each is owned by its player.
  pub picks: store.Table<(Text, Text, Int), Private<Pick>> = store.Table(),
}

pub State is store.Tables

pub const database = saved_state.Database<State>.new()

// Users sign in with an email address that they've shown is theirs. Their session is in a cookie.
pub const store_options: saved_state.Options = saved_state.Options {
  members: members.Options {
    token_transport: :cookie,
    names: :confirmed_emails,
    lifetime: 24h * 365,  // So that a sign-in lasts the season.
    idle_timeout: 24h * 30,
    // So that an admin who leaves can be removed by another. Any admin can then demote or disable
    // the rest, so say that in your README.
    top_role: Role.admin.rank(),
  },
}

pub State is saved_state.Stored {
  keeps_members = true
  keeps_jobs = true
  staff_role = Role.staff.rank()  // The lowest rank for an export that takes `Staff`.

  // If a change breaks a rule, nothing is saved. The exports refuse first, in words of their own,
  // and a `proved require` has `stet prove` show that none of them can get as far as breaking that
  // rule.
  fn rules(before: State, after: State, edit tx: saved_state.Tx) {
    // A new table won't compile until it's listed here. Give it rules too.
    State { names: _, pools: _, players: _, weeks: _, picks: _ } = after

    own_pools =
      tx.keeps_rule("only its commissioner changes a pool", rules.pools_are_own(before, after, tx))
    proved require own_pools

    teams_stay = tx.keeps_rule("no team is removed", rules.teams_stay(before, after))
    proved require teams_stay

    fixed_names = tx.keeps_rule(
      "no team's name changes after the first kickoff or deadline",
      rules.team_names_are_in_time(before, after, tx),
    )
    proved require fixed_names

    willing_players = tx.keeps_rule(
      "players join by themselves, and only the commissioner removes one",
      rules.players_are_willing(before, after, tx),
    )
    proved require willing_players

    players_in_time = tx.keeps_rule(
      "nobody joins after the first deadline, or leaves after the first kickoff or deadline",
      rules.players_are_in_time(before, after, tx),
    )
    proved require players_in_time

    own_weeks = tx.keeps_rule(
      "only the commissioner changes a week",
      rules.weeks_are_commissioners(before, after, tx),
    )
    proved require own_weeks

    fixed_deadlines = tx.keeps_rule(
      "no deadline moves into the past, or out of it",
      rules.past_deadlines_stay(before, after, tx),
    )
    proved require fixed_deadlines

    enough_notice = tx.keeps_rule(
      "no week is added, and no deadline is brought forward, with less than an hour's notice",
      rules.deadlines_give_notice(before, after, tx),
    )
    proved require enough_notice

    stays_locked = tx.keeps_rule(
      "no week reopens once a query could have shown its picks",
      rules.shown_weeks_stay_locked(before, after, tx),
    )
    proved require stays_locked

    fixed_games = tx.keeps_rule(
      "a week's games are fixed at its deadline",
      rules.games_are_in_time(before, after, tx),
    )
    proved require fixed_games

    locked_games = tx.keeps_rule(
      "a locked game stays locked, and keeps its teams and its kickoff",
      rules.locked_games_stay(before, after, tx),
    )
    proved require locked_games

    game_notice = tx.keeps_rule(
      "no game is added, put back on or made to lock sooner with less than an hour's notice",
      rules.games_give_notice(before, after, tx),
    )
    proved require game_notice

    results_in_time = tx.keeps_rule(
      "no game is won or drawn before it locks",
      rules.results_are_in_time(before, after, tx),
    )
    proved require results_in_time

    dated_results = tx.keeps_rule(
      "a result is dated when it's entered",
      rules.results_are_dated(before, after, tx),
    )
    proved require dated_results

    final_results = tx.keeps_rule(
      "a result is final once it has stood through a later deadline",
      rules.final_results_stay(before, after, tx),
    )
    proved require final_results

    stays_off = tx.keeps_rule(
      "a game that was off when it locked stays off",
      rules.games_that_locked_off_stay_off(before, after, tx),
    )
    proved require stays_off

    fixed_washouts = tx.keeps_rule(
      "only how its games stood at the deadline makes a week washed out",
      rules.washouts_are_decided_at_deadline(before, after, tx),
    )
    proved require fixed_washouts

    own_picks =
      tx.keeps_rule("only a player changes their picks", rules.picks_are_own(before, after, tx))
    proved require own_picks

    picks_in_time = tx.keeps_rule(
      "no pick changes after its deadline",
      rules.picks_are_in_time(before, after, tx),
    )
    proved require picks_in_time

    locked_picks = tx.keeps_rule(
      "once a game locks, nobody gains or sheds a pick of either of its teams",
      rules.locked_picks_stay(before, after, tx),
    )
    proved require locked_picks

    pickers_still_in = tx.keeps_rule(
      "nobody picks once they're out, or once the pool has a winner",
      rules.pickers_are_still_in(before, after, tx),
    )
    proved require pickers_still_in

    picks_have_games = tx.keeps_rule(
      "only a team whose game is on can be picked",
      rules.picks_have_games(before, after),
    )
    proved require picks_have_games

    tx.guard_rule("only staff can set someone else's name", rules.names_are_own(before, after, tx))

    if not tx.skips_proof {
      proved require if before.has_weeks_in_order() { after.has_weeks_in_order() }
      proved require if before.teams_play_once() { after.teams_play_once() }
      proved require if before.has_weeks_in_order() and before.kickoffs_follow_deadlines() {
        after.kickoffs_follow_deadlines()
      }
    }
  }

  // These are also tested on the rows that a release starts with.
  fn invariants(before: State, after: State, edit checks: saved_state.Checks) {
    held_once = checks.keeps_rule(
      "nobody holds the same team in two weeks",
      rules.teams_are_held_once(before, after),
    )
    proved require held_once

    checks.guard_rule(
      "weeks count up from 1, each with a later deadline",
      rules.weeks_are_in_order(before, after),
    )
    checks.guard_rule("no team plays twice in a week", rules.teams_play_once(before, after))
    checks.guard_rule(
      "a kickoff is after the previous week's deadline",
      rules.kickoffs_are_in_order(before, after),
    )

    proved require if before.has_weeks_in_order() and checks.have_passed() {
      after.has_weeks_in_order()
    }
  }
}

pub fn State.is_commissioner(self, pool_id: Str, user_id: Str) -> Bool {
  @pools.get(pool_id) is some(pool) and pool.commissioner_id == user_id
}

pub fn State.is_past_deadline(self, pool_id: Str, number: Int, now: Moment) -> Bool {
  // The rules and the exports both call this, so only this claim would notice a mistake in it.
  claim result == (@weeks.row((pool_id, number)) is some(saved) and saved.deadline <= now)

  @weeks.read((pool_id, number), week => week.is_past_deadline(now)) == true
}

pub fn State.is_past_first_deadline(self, pool_id: Str, now: Moment) -> Bool {
  claim result == (@weeks.row((pool_id, 1)) is some(first) and first.deadline <= now)

  @is_past_deadline(pool_id, 1, now)
}

pub fn State.has_locked_game(self, pool_id: Str, now: Moment) -> Bool {
  claim result == any number: Int {
    @weeks.row((pool_id, number)) is some(week) and any game in week.games {
      week.deadline <= now or (game.kickoff is some(kickoff) and kickoff <= now)
    }
  }

  rows = @weeks.all().under(pool_id).to_list()
  prove every row in rows { identical(@weeks.row((pool_id, row.0.1)), some(row.1)) }
  rows.any(((_, week)) => week.games.any(game => week.lock_of(game) <= now))
}

// The rules don't call this, or a mistake here would change them too.
pub fn State.stage(self, pool_id: Str, now: Moment) -> Stage {
  if @is_past_first_deadline(pool_id, now) { return :past_first_deadline }
  if @has_locked_game(pool_id, now) { :kicked_off } else { :nothing_locked }
}

// A pool's weeks, in order.
pub fn State.weeks_of(self, pool_id: Str) -> List<Week> {
  claim if @has_weeks_in_order() { @has_just_weeks(pool_id, result) }

  rows = @weeks.all().under(pool_id).to_list()
  spec numbers = rows.map(row => row.0.1)
  prove every i in 1..rows.size { numbers[i - 1] < numbers[i] }
  prove every number: Int {
    (@weeks.row((pool_id, number)) is not none) == numbers.has(number)
  }

  prove if @has_weeks_in_order() {
    every i in 0..rows.size { rows[i].0.1 == i + 1 }
  } by {
    counts_from_one(numbers, rows.size)
  }

  rows.map(row => row.1)
}

// A pool's players, in the order that a Season has them.
pub fn State.player_ids(self, pool_id: Str) -> List<Text> {
  claim every id: Text { result.has(id) == (@players.row((pool_id, id)) is not none) }
  claim every j in 0..result.size {
    every i in 0..j { result[i] != result[j] }
  }

  @players.keys_in(:under(pool_id)).map(key => key.1)
}

// ## For claims

pub spec fn State.has_player(self, pool_id: Str, user_id: Str) -> Bool {
  @pools.row(pool_id) is not none and @players.row((pool_id, user_id)) is not none
}

// The team that a player has down for a week, whoever may see it.
pub spec fn State.saved_pick(self, pool_id: Str, player_id: Str, number: Int) -> TeamId? {
  claim every team: TeamId {
    (result == team)
      == (@picks.row((pool_id, player_id, number)) == Private(player_id, Pick { team }))
  }

  stored = try @picks.row((pool_id, player_id, number))
  stored.read(private_rows.read_as(player_id))?.team
}

// Each week is saved under its own number, and follows one whose deadline is earlier.
pub spec fn State.has_weeks_in_order(self) -> Bool {
  every key: (Text, Int) {
    if @weeks.row(key) is some(week) {
      week.number == key.1
        and (key.1 == 1
          or (@weeks.row((key.0, key.1 - 1)) is some(earlier) and earlier.deadline < week.deadline))
    }
  }
}

pub proof fn new_state_has_weeks_in_order() { claim State {}.has_weeks_in_order() }

pub spec fn State.teams_play_once(self) -> Bool {
  every key: (Text, Int) {
    if @weeks.row(key) is some(week) { has_no_team_twice(week.games) }
  }
}

pub spec fn State.kickoffs_follow_deadlines(self) -> Bool {
  every key: (Text, Int) {
    if key.1 > 1
        and @weeks.row(key) is some(week)
        and @weeks.row((key.0, key.1 - 1)) is some(earlier) {
      every game in week.games {
        if game.kickoff is some(kickoff) { earlier.deadline < kickoff }
      }
    }
  }
}

pub spec fn has_no_team_twice(games: [Game]) -> Bool {
  every j, game in games {
    every i in 0..j {
      games[i].away != game.away
        and games[i].away != game.home
        and games[i].home != game.away
        and games[i].home != game.home
    }
  }
}

// Whether these are all of a pool's weeks, with week 1 first.
pub spec fn State.has_just_weeks(self, pool_id: Str, weeks: [Week]) -> Bool {
  every i, week in weeks { identical(@weeks.row((pool_id, i + 1)), some(week)) }
    and every number: Int {
      @weeks.row((pool_id, number)) is none or 1 <= number <= weeks.size
    }
}

// Numbers that go up, and leave no gap, are 1, 2, 3 and so on.
proof fn counts_from_one(numbers: [Int], count: Int) {
  require 0 <= count <= numbers.size
  require every i in 1..numbers.size { numbers[i - 1] < numbers[i] }
  require every number in numbers { number == 1 or (number > 1 and numbers.has(number - 1)) }
  claim every i in 0..count { numbers[i] == i + 1 }

  if count > 0 { counts_from_one(numbers, count - 1) }
}
