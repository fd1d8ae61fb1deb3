// A pool's season, as one of its players may see it.
import unicode
import ./games { Game, Week, WeekNumber }
import ./naming { TeamId }
import ./survival { Entry, Round }

// `has_picked` is about the week whose deadline is next.
pub data Fan { name: Text, has_picked: Bool }

pub data Season {
  key pool_id: Text,
  pool_name: Text,
  teams: List<Text>,
  weeks: List<Week>,
  next_week: WeekNumber?,          // The first whose deadline hasn't passed.
  kicked_off_teams: List<TeamId>,  // In that week. No later week's game kicks off before it's over.
  players: List<Fan>,
  rounds: List<Round>,
  me: Int,
  my_picks: List<TeamId?>,  // One for each week, including those that are only penciled in.
}

pub fn Season.week(self, number: Int) -> read Week { @weeks[number - 1] }

pub fn Season.my_pick(self, number: Int) -> TeamId? { @my_picks[number - 1] }

pub fn Season.my_week_for(self, team: TeamId) -> WeekNumber? {
  @weeks.first_where(week => @my_pick(week.number) == team)?.number
}

pub fn Season.is_open(self, number: Int) -> Bool { @next_week is some(next) and number >= next }

pub fn Season.is_locked(self, number: Int, team: TeamId) -> Bool {
  not @is_open(number) or (number == @next_week and @kicked_off_teams.has(team))
}

pub fn Season.is_my_pick_locked(self, number: Int) -> Bool {
  @my_pick(number) is some(team) and @is_locked(number, team)
}

pub fn Season.is_on_offer(self, number: Int, game: Game) -> Bool {
  game.result is :undecided and not @is_locked(number, game.home)
}

pub fn Season.has_game_on_offer(self, number: Int) -> Bool {
  @week(number).games.any(game => @is_on_offer(number, game))
}

pub fn Season.have_i_spent(self, team: TeamId) -> Bool {
  @my_week_for(team) is some(held) and @is_locked(held, team)
}

// Whether I could pick a team for a week, even if I'd have to move it from another.
fn Season.could_i_pick(self, number: Int, team: TeamId) -> Bool {
  game = @week(number).game_of(team) else return false
  @is_on_offer(number, game) and not @have_i_spent(team)
}

fn Season.team_ids(self) -> List<TeamId> { List.filled_by(@teams.size, i => TeamId(i)) }

pub fn Season.have_i_a_choice(self, number: Int) -> Bool {
  @team_ids().any(team => @could_i_pick(number, team))
}

pub fn Season.my_choices(self, number: Int) -> List<TeamId> {
  @team_ids().filter(team => @could_i_pick(number, team))
}

// When the last of my choices can no longer be picked. One that I hold in another week is spent as
// soon as it locks there.
pub fn Season.my_last_chance(self, number: Int) -> Moment? {
  @my_choices(number)
    .map(team => {
      held = @my_week_for(team) else number
      min(@week(number).lock_for(team), @week(held).lock_for(team))
    })
    .max()
}

pub fn Season.still_in(self) -> List<Int> {
  claim result == survival.left_after(@players.size, @rounds.last())

  survival.still_in(@players.size, @rounds.last())
}

pub fn Season.winner(self) -> Int? {
  claim every player: Int {
    (result == player) == (@players.size >= 2 and @still_in() == [player])
  }

  alive = @still_in()
  if survival.has_winner(@players.size, alive) { alive[0] } else { none }
}

// The number of the week in which a player went out.
pub fn Season.out_in(self, player: Int) -> Int? {
  claim (result is none) == every round in @rounds { round.survivors.has(player) }
  claim if result is some(number) {
    1 <= number <= @rounds.size
      and every i in 0..number { @rounds[i].survivors.has(player) == (i + 1 < number) }
  }

  (try @rounds.find_where(round => not round.survivors.has(player))) + 1
}

// Returns why I may not pick any more, or none if I may.
pub fn Season.picking_refusal(self) -> Text? {
  spec is_out = any round in @rounds { not round.survivors.has(@me) }
  spec is_over = @players.size >= 2 and @rounds.last()?.survivors.size == 1
  claim (result is not none) == (is_out or is_over)

  if @out_in(@me) is some(number) {
    return "You went out in week {number}, so you can't pick any more."
  }

  if @winner() is not none {
    return "You've won the pool, so there's nothing left to pick."
  }

  none
}

pub fn Season.may_pick(self, number: Int) -> Bool {
  @is_open(number) and @picking_refusal() is none
}

// It's none until that week's deadline, and if the player was already out.
pub fn Season.entry(self, player: Int, number: Int) -> Entry? {
  (try @rounds.get(number - 1)).entries.first_where(entry => entry.player == player)
}

// The picks that the standings show for a week. There are none until its deadline.
pub fn Season.backed_teams(self, number: Int) -> List<TeamId> {
  round = @rounds.get(number - 1) else return []
  round.entries.filter_map(entry => entry.team)
}

// The number of the week in which a player spent a team.
pub fn Season.used_in(self, player: Int, team: TeamId) -> Int? {
  @weeks.first_where(week => @entry(player, week.number)?.team == team)?.number
}

// What marks me out on my own screen, such as "You", unless someone else is called that.
pub fn Season.name_me(self, wanted: Str) -> Text {
  key = unicode.name_key(wanted)
  if @players.any(fan => unicode.name_key(fan.name) == key) { @players[@me].name } else { wanted }
}

// The others who are still in.
pub fn Season.rivals(self) -> List<Int> { @still_in().filter(player => player != @me) }

// How many of them haven't spent this team.
pub fn Season.rivals_with(self, team: TeamId) -> Int {
  var rivals = Set.of(@rivals())
  for round in @rounds {
    for entry in round.entries {
      if entry.team == team { _ = rivals.swap_remove(entry.player) }
    }
  }

  rivals.size
}
