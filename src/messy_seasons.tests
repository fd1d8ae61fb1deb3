// Plays generated seasons through the server's routes, with late and corrected results, removed
// games, washed-out weeks, early games, and moved kickoffs, deadlines and picks. After each step,
// the server has to agree with a pool on paper about whether that was allowed, and about what a
// player is shown.
import random
import server/scenarios { TestClient, kill, start }
import ../share/games { Matchup, Result }
import ./account { joined, signed_in }
import ./main { play }
import ./paper_pool { PaperGame, PaperPool, PaperWeek, Step, player_count }
import ./picks
import ./players
import ./schedule
import ./sunday_club { Club, club_with_kickoffs, deadline_of, games_with_kickoffs, wait_until }

const step_count = 160
const names: List<Text> = ["Ann", "Bo", "Cy", "Di"]

test "the server agrees with a pool on paper, whatever happens" (seed: u32) with scenarios {
  set_time_limit(5m)
  play(() => {
    var club = club_with_kickoffs()
    _ = joined("Di").send(Server.players.join(club.invitation()))
    var clients = names.map(name => signed_in(name))
    var paper = new_paper(), rng = random.new(seed), may_be_in = copy names
    for _ in 0..step_count {
      step = draw_step(paper, edit rng)
      if step is :pass_deadline { may_be_in = club.still_in() }
      is_allowed = paper.allows(step)
      expect (step, is_accepted(club, clients, paper, step)) == (step, is_allowed)
      if is_allowed { paper.apply(step) }
      if step is :pass_deadline | :pass_kickoff(_) {
        clients = names.map(name => signed_in(name))  // Someone may not be drawn for 30 days.
        club.ann = clients[0]
      }

      viewer = if step is :pick(player, _, _, _) | :take_back(player, _, _) {
        player
      } else {
        rng.below(player_count)
      }

      alive = check_season(club, clients[viewer], viewer, paper)
      if step is not :pick(_, _, _, _) { check_schedule(club, paper) }

      // Whoever was out before a deadline couldn't pick for it, so nothing may bring them back.
      expect alive.size > 0 and alive.all(name => may_be_in.has(name))
    }
  })
}

fn new_paper() -> PaperPool {
  PaperPool {
    now: Clock.now(),
    weeks: List.filled_by(3, i => PaperWeek {
      deadline: deadline_of(i + 1),
      games: games_with_kickoffs(i + 1)
        .map(it => PaperGame { away: it.away, home: it.home, kickoff: it.kickoff }),
    }),
  }
}

// ## Drawing steps

// Most are about the weeks on either side of now, and are allowed, so that a season gets somewhere.
fn draw_step(paper: PaperPool, edit rng: random.Rng) -> Step {
  next_deadline = (paper.weeks.last()?.deadline else deadline_of(1)) + 24h * rng.below(8)

  // This is never exactly an hour away, since the server's clock is a little ahead of the paper's.
  soon = paper.now + 7m * rng.below(16)
  if paper.past == paper.weeks.size { return :add_week([next_deadline, soon][rng.below(2)]) }
  (player, team, any_week) = (rng.below(player_count), rng.below(6), rng.below(paper.weeks.size))
  is_odd = rng.below(3) == 0
  coming = if is_odd { any_week } else { paper.past }
  played = if is_odd or paper.past == 0 { any_week } else { paper.past - 1 }
  near_deadline = paper.weeks[coming].deadline + 24h * (rng.below(11) - 8)
  kickoff = [some(near_deadline), some(soon), none][rng.below(3)]
  match rng.below(125) {
    0..=9 if awaited_game(paper) is some((week, game)) =>
      :enter(week, game, Result.all[1 + rng.below(4)])
    10..=24 if paper.weeks[played].games.size > 0 and (paper.past > 0 or is_odd) =>
      :enter(played, rng.below(paper.weeks[played].games.size), Result.all[rng.below(5)])
    25..=28 if paper.weeks[coming].games.size > 0 =>
      :remove_game(coming, rng.below(paper.weeks[coming].games.size))
    29..=33 => :add_game(coming, team, if is_odd { rng.below(6) } else { team ^ 1 }, kickoff)
    34..=37 => :move_deadline(coming, paper.weeks[coming].deadline + 24h * (rng.below(17) - 8))
    38..=41 => :take_back(player, coming, paper.weeks[any_week].picks[player] else team)
    42..=44 => :add_week(next_deadline)
    45..=46 => :remove_week(any_week)
    47 => :restart
    48..=69 if is_picking_over(paper) and rng.below(2) == 0 => :pass_deadline
    70..=72 => :call_off_all(if is_odd and paper.past > 0 { paper.past - 1 } else { paper.past })
    73..=74 => :move_deadline(coming, soon)
    75..=84 if paper.weeks[coming].games.size > 0 =>
      :set_kickoff(coming, rng.below(paper.weeks[coming].games.size), kickoff)
    85..=91 if next_kickoff(paper) is some(at) => :pass_kickoff(at)
    92..=96 if paper.weeks[coming].games.size > 0 =>
      :enter(coming, rng.below(paper.weeks[coming].games.size), Result.all[rng.below(5)])
    else => :pick(
      player,
      coming,
      team,
      [paper.week_holding(player, team), some(any_week), none][rng.below(3)],
    )
  }
}

// The next one that comes before a deadline does.
fn next_kickoff(paper: PaperPool) -> Moment? {
  next = paper.weeks[paper.past]
  next.games.filter_map(game => game.kickoff).filter(at => paper.now < at < next.deadline).min()
}

// All but one have picked for the next deadline, or there's nothing to pick.
fn is_picking_over(paper: PaperPool) -> Bool {
  next = paper.weeks[paper.past]
  next.picks.count(pick => pick is not none) + 1 >= paper.alive().size
    or next.games.all(game => game.result is :called_off or paper.is_locked(paper.past, game))
}

// The first game whose result is due, and that someone has backed.
fn awaited_game(paper: PaperPool) -> (Int, Int)? {
  for i, week in paper.weeks[..paper.past] {
    for j, game in week.games {
      is_backed = week.picks.has(game.away) or week.picks.has(game.home)
      if is_backed and game.result is :undecided { return (i, j) }
    }
  }

  none
}

// ## Taking them

fn is_accepted(club: Club, clients: [TestClient], paper: PaperPool, step: Step) -> Bool {
  send(club, clients, paper, step) catch refusal {
    // A rule that's broken, or a panic, would be of another kind.
    expect refusal.kind is :invalid | :forbidden
    return false
  }

  true
}

fn send(club: Club, clients: [TestClient], paper: PaperPool, step: Step) {
  match step {
    :pick(player, week, team, from) =>
      clients[player].send(Server.picks.choose(club.id, week + 1, team, from.map(it => it + 1)))
    :take_back(player, week, team) =>
      clients[player].send(Server.picks.take_back(club.id, week + 1, team))
    :enter(week, game, result) => club.enter(week + 1, paper.weeks[week].games[game].home, result)
    :call_off_all(week) => club.call_off_all(week + 1)
    :add_game(week, away, home, kickoff) =>
      club.add_games(week + 1, [Matchup { away, home, kickoff }])
    :set_kickoff(week, game, to) =>
      club.set_kickoff(week + 1, paper.weeks[week].games[game].home, to)
    :remove_game(week, game) => club.remove_game(week + 1, paper.weeks[week].games[game].home)
    :move_deadline(week, to) => _ = club.move_deadline(week + 1, to)
    :add_week(deadline) => club.add_week(paper.weeks.size + 1, deadline: deadline)
    :remove_week(week) => club.remove_week(week + 1)
    :pass_kickoff(at) => wait_until(at)
    :pass_deadline => wait_until(paper.weeks[paper.past].deadline)
    :restart => {
      kill()
      start([])
    }
  }
}

// ## Comparing

// Returns the names of those who are still in.
fn check_season(club: Club, client: TestClient, viewer: Int, paper: PaperPool) -> List<Text> {
  (season, exits) = (club.season(client), paper.exits())
  expect season.my_picks == paper.weeks.map(week => week.picks[viewer])
  expect season.players.map(fan => fan.name).sorted() == names
  for place, fan in season.players {
    player = names.find(fan.name) else never
    expect season.out_in(place) == exits[player].map(week => week + 1)
    expect (season.winner() == place) == (paper.alive() == [player])
    expect season.weeks.map(week => season.entry(place, week.number)?.team)
      == paper.public_picks(player)
    has_next_pick = paper.weeks.get(paper.past) is some(next) and next.picks[player] is not none
    expect fan.has_picked == (has_next_pick and exits[player] is none)
  }

  season.still_in().map(place => season.players[place].name)
}

fn check_schedule(club: Club, paper: PaperPool) {
  listed = club.ann.send(Server.schedule.list(club.id))
  expect listed.map(it => it.week.deadline) == paper.weeks.map(week => week.deadline)
  for i, it in listed {
    expect it.is_past_deadline == (i < paper.past)
    expect paper.weeks[i].games == it.week.games.map(game => PaperGame {
      away: game.away,
      home: game.home,
      kickoff: game.kickoff,
      result: game.result,
      is_final: it.final_games.has(game),
      stays_off: it.stays_off(game),
    })

    for team in 0..6 {
      expect it.backed_teams.count(backed => backed == team) == paper.backers(i, team)
    }

    due = paper.weeks[i].games.filter(game => paper.is_due(i, game))
    expect it.due_games.map(game => game.home) == due.map(game => game.home)
  }
}

// ## What the seasons reach

type Event =
  | moved_pick
  | late_result
  | corrected_result
  | comeback
  | final_result
  | result_for_game_that_stays_off
  | call_off_corrected
  | backed_game_removed
  | replaced_game
  | moved_deadline
  | short_notice
  | penciled_week_removed
  | pick_when_out
  | exit_in_third_week
  | washout
  | result_after_washout
  | all_off_after_deadline
  | moved_kickoff
  | sprung_kickoff
  | locked_game_changed
  | locked_game_picked
  | locked_pick_changed
  | early_result
  | washout_with_early_game

test "each awkward case comes up in at least one drawn season in ten" {
  var seasons_with = Event.all.map(_ => Set<Int>())
  for seed in 0..100 {
    var paper = new_paper(), rng = random.new(seed)
    for _ in 0..step_count {
      (before, step) = (copy paper, draw_step(paper, edit rng))
      if paper.allows(step) { paper.apply(step) }
      if event_in(before, step, paper) is some(event) { _ = seasons_with[Int(event)].add(seed) }
    }
  }

  expect Event.all.filter(event => seasons_with[Int(event)].size < 10) == []
}

fn event_in(before: PaperPool, step: Step, after: PaperPool) -> Event? {
  if after.alive().size > before.alive().size { return :comeback }
  match step {
    :pick(player, _, _, _) if not before.alive().has(player) => :pick_when_out
    :enter(week, game, _) if before.weeks[week].games[game].is_final => :final_result
    :enter(week, game, _) if before.weeks[week].games[game].stays_off =>
      :result_for_game_that_stays_off
    :add_week(to) | :move_deadline(_, to) if before.now < to < before.now + 1h => :short_notice
    :set_kickoff(week, game, _) | :remove_game(week, game)
      if week == before.past and before.is_locked(week, before.weeks[week].games[game]) =>
        :locked_game_changed
    :set_kickoff(_, _, some(to)) if before.now < to < before.now + 1h => :sprung_kickoff
    :pick(player, week, _, _) | :take_back(player, week, _)
      if week == before.past and before.is_stuck(player, week) => :locked_pick_changed
    :pick(_, week, team, _)
      if week == before.past
        and before.weeks[week].game_of(team) is some(game)
        and before.is_locked(week, game) => :locked_game_picked
    _ if after == before => none
    _ if after.exits().has(2) and not before.exits().has(2) => :exit_in_third_week
    :pick(player, week, team, _) if (before.week_holding(player, team) else week) != week =>
      :moved_pick
    :pass_deadline
      if after.weeks[before.past].had_no_game_on => if after.weeks[before.past].games.all(
        game => game.result is :called_off
      ) {
        :washout
      } else {
        :washout_with_early_game
      }
    :enter(week, game, :away_won | :home_won | :draw)
      if before.weeks[week].games[game].result is :called_off => :call_off_corrected
    :enter(week, _, :away_won | :home_won | :draw) if week == before.past => :early_result
    :enter(week, _, _) if before.weeks[week].had_no_game_on => :result_after_washout
    :call_off_all(week) if week < before.past and not before.weeks[week].had_no_game_on =>
      :all_off_after_deadline
    :enter(week, _, _) if week + 1 < before.past => :late_result
    :enter(week, game, _) if before.weeks[week].games[game].result is not :undecided =>
      :corrected_result
    :remove_game(week, game) if before.weeks[week].picks.has(before.weeks[week].games[game].home) =>
      :backed_game_removed
    :add_game(_, _, _, _) => :replaced_game
    :set_kickoff(_, _, _) => :moved_kickoff
    :move_deadline(_, _) => :moved_deadline
    :remove_week(week) if before.weeks[week].picks.any(pick => pick is not none) =>
      :penciled_week_removed
    else => none
  }
}
