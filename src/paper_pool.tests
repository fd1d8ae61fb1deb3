// A pool as someone would run it on paper, from NOTES.md and README.md alone. It calls none of the
// server's code.
import ../share/games { Result }
import ../share/naming { TeamId }

pub const player_count = 4

pub data PaperGame {
  away: Int,
  home: Int,
  kickoff: Moment? = none,
  result: Result = :undecided,
  is_final: Bool = false,
  stays_off: Bool = false,  // This is noted as it locks.
}

pub data PaperWeek {
  deadline: Moment,
  games: List<PaperGame> = List.filled_by(3, i => PaperGame { away: 2 * i, home: 2 * i + 1 }),
  picks: List<TeamId?> = List.filled(player_count, none),
  had_no_game_on: Bool = false,  // This is noted as its deadline passes.
}

// Weeks count from 0 here, and the first `past` of them have had their deadline.
pub data PaperPool { now: Moment, weeks: List<PaperWeek>, past: Int = 0 }

pub type Step =
  | pick(player: Int, week: Int, team: Int, moving_from: Int?)
  | take_back(player: Int, week: Int, team: Int)
  | enter(week: Int, game: Int, result: Result)
  | call_off_all(week: Int)
  | add_game(week: Int, away: Int, home: Int, kickoff: Moment?)
  | set_kickoff(week: Int, game: Int, to: Moment?)
  | remove_game(week: Int, game: Int)
  | move_deadline(week: Int, to: Moment)
  | add_week(deadline: Moment)
  | remove_week(week: Int)
  | pass_kickoff(at: Moment)
  | pass_deadline
  | restart

pub fn PaperPool.allows(self, step: Step) -> Bool {
  match step {
    :pick(player, week, team, moving_from) => {
      held = @week_holding(player, team) else week
      is_free = held == week or (held == moving_from and not @is_stuck(player, held))
      is_playing = @alive().has(player) and @alive().size > 1
      game = @weeks[week].game_of(team) else return false
      is_on_offer = game.result is :undecided and not @is_locked(week, game)
      is_on_offer and not @is_stuck(player, week) and is_free and is_playing
    }
    :take_back(player, week, team) =>
      not @is_stuck(player, week) and @weeks[week].picks[player] == team
    :enter(week, game, result) => {
      was = @weeks[week].games[game]
      is_put_back_on = was.result is :called_off and result is :undecided
      if @is_locked(week, was) { return not was.is_final and not was.stays_off }
      result is :undecided | :called_off and (not is_put_back_on or @has_notice(week, was.kickoff))
    }
    :call_off_all(week) => @weeks[week].games.all(game => not game.is_final)
    :add_game(week, away, home, kickoff) => @has_notice(week, kickoff)
      and @is_after_last_week(week, kickoff)
      and away != home
      and [away, home].all(team => @weeks[week].game_of(team) is none)
    :set_kickoff(week, game, to) => {
      was = @weeks[week].games[game]
      is_sooner = to is some(kickoff)
        and kickoff < @weeks[week].deadline
        and not (was.kickoff is some(saved) and saved <= kickoff)
      not @is_locked(week, was)
        and (not is_sooner or @has_notice(week, to))
        and @is_after_last_week(week, to)
    }
    :remove_game(week, game) => not @is_locked(week, @weeks[week].games[game])
    :move_deadline(week, to) => @is_movable(week) and @suits(week, to)
    :add_week(deadline) => @suits(@weeks.size, deadline)
    :remove_week(week) => @is_movable(week)
      and week == @weeks.size - 1
      and not @weeks[week].games.any(game => @is_locked(week, game))
    :pass_kickoff(_) | :pass_deadline | :restart => true
  }
}

pub fn PaperPool.apply(edit self, step: Step) {
  before = copy self
  match step {
    :pick(player, week, team, _) => {
      if @week_holding(player, team) is some(held) { @weeks[held].picks[player] = none }
      @weeks[week].picks[player] = team
    }
    :take_back(player, week, _) => @weeks[week].picks[player] = none
    :enter(week, game, result) => @weeks[week].games[game].result = result
    :call_off_all(week) => {
      for edit game in @weeks[week].games { game.result = :called_off }
    }
    :add_game(week, away, home, kickoff) =>
      @weeks[week].games.push(PaperGame { away, home, kickoff })
    :set_kickoff(week, game, to) => @weeks[week].games[game].kickoff = to
    :remove_game(week, game) => _ = @weeks[week].games.remove(game)
    :move_deadline(week, to) => @weeks[week].deadline = to
    :add_week(deadline) => @weeks.push(PaperWeek { deadline })
    :remove_week(week) => @weeks.truncate(week)
    :pass_kickoff(at) => @now = at
    :pass_deadline => {
      for edit week in @weeks[..@past] {
        for edit game in week.games { game.is_final = game.result is not :undecided }
      }

      @now = @weeks[@past].deadline
      to_come = @weeks[@past].games.filter(game => (game.kickoff else @now) >= @now)
      @weeks[@past].had_no_game_on = not to_come.any(game => game.result is :undecided)
      @past += 1
    }
    :restart => {}
  }

  if step is :pass_kickoff(_) | :pass_deadline {
    for i, week in before.weeks {
      for j, game in week.games {
        has_just_locked = @is_locked(i, game) and not before.is_locked(i, game)
        if has_just_locked { @weeks[i].games[j].stays_off = game.result is :called_off }
      }
    }
  }
}

pub fn PaperPool.is_locked(self, week: Int, game: PaperGame) -> Bool {
  week < @past or (game.kickoff is some(kickoff) and kickoff <= @now)
}

// Whether a player has to keep what they have for a week.
pub fn PaperPool.is_stuck(self, player: Int, week: Int) -> Bool {
  if week < @past { return true }
  team = @weeks[week].picks[player] else return false
  @weeks[week].game_of(team) is some(game) and @is_locked(week, game)
}

fn PaperPool.has_notice(self, week: Int, kickoff: Moment?) -> Bool {
  @weeks[week].deadline - @now >= 1h and not (kickoff is some(at) and at - @now < 1h)
}

fn PaperPool.is_after_last_week(self, week: Int, kickoff: Moment?) -> Bool {
  not (week > 0 and kickoff is some(at) and at <= @weeks[week - 1].deadline)
}

fn PaperPool.is_movable(self, week: Int) -> Bool { @weeks[week].deadline - @now > 5m }

fn PaperPool.suits(self, week: Int, deadline: Moment) -> Bool {
  is_no_sooner = @weeks.get(week) is some(saved) and deadline >= saved.deadline
  (is_no_sooner or deadline - @now >= 1h)
    and @weeks[..week].all(earlier => earlier.deadline < deadline)
    and not (@weeks.get(week + 1) is some(later) and later.deadline <= deadline)
    and @weeks.get(week + 1)?.games.any(game => game.kickoff is some(at) and at <= deadline) != true
}

pub fn PaperPool.week_holding(self, player: Int, team: Int) -> Int? {
  @weeks.find_where(week => week.picks[player] == team)
}

pub fn PaperWeek.game_of(self, team: Int) -> PaperGame? {
  @games.first_where(game => team == game.away or team == game.home)
}

// ## Who is in

type Fate = through | beaten | unknown

fn PaperWeek.fate(self, player: Int) -> Fate {
  team = @picks[player] else return if @had_no_game_on { :through } else { :beaten }
  game = @game_of(team) else return :through
  match game.result {
    :undecided => :unknown
    :called_off => :through
    :home_won if team == game.home => :through
    :away_won if team == game.away => :through
    else => :beaten
  }
}

pub const everyone: List<Int> = List.filled_by(player_count, player => player)

// The week in which each player went out.
pub fn PaperPool.exits(self) -> List<Int?> {
  var exits: List<Int?> = List.filled(player_count, none)
  for i, week in @weeks[..@past] {
    alive = everyone.filter(player => exits[player] is none)
    fates = alive.map(player => week.fate(player))
    for player in alive {
      if week.fate(player) is :beaten and fates.has(:through) { exits[player] = i }
    }

    if fates.has(:unknown) { break }
  }

  exits
}

pub fn PaperPool.alive(self) -> List<Int> {
  exits = @exits()
  everyone.filter(player => exits[player] is none)
}

// A player's pick for each week, as far as the others may see it.
pub fn PaperPool.public_picks(self, player: Int) -> List<TeamId?> {
  exits = @exits()
  won_in = if @alive().size == 1 { exits.filter_map(exit => exit).max() } else { none }
  last_shown = exits[player] else won_in else (@past - 1)
  List.filled_by(@weeks.size, i => if i <= last_shown { @weeks[i].picks[player] } else { none })
}

// ## Which results matter

pub fn PaperPool.backers(self, week: Int, team: Int) -> Int {
  everyone.count(player => @public_picks(player)[week] == team)
}

pub fn PaperPool.is_due(self, week: Int, game: PaperGame) -> Bool {
  game.result is :undecided and @backers(week, game.away) + @backers(week, game.home) > 0
}
