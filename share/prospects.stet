// What a player should do next. Every screen asks here, and puts the answer in its own words.
import ./games { WeekNumber }
import ./naming { TeamId }
import ./seasons { Season }

// How things stand for me in a pool. `playing` is about the week whose deadline is next.
pub type Status =
  | out(last_week: Int)
  | won
  | no_open_week
  | playing(number: WeekNumber, deadline: Moment, prospect: Prospect)

// What I can do about an open week.
pub type Prospect =
  | to_pick(last_chance: Moment)
  | picked(MyPick)
  | locked(MyPick)
  | no_games(MyPick?, NoGames)  // Nobody can pick. If I already have, my game is off.
  | no_team_left(MyPick?)       // Others can pick, but I can't. If I already have, my game is off.

pub data MyPick { team: TeamId, locks_at: Moment }

// With `none_left`, some games aren't off, but they have all kicked off.
pub type NoGames = none_on | none_left

pub fn my_status(season: Season) -> Status {
  if season.out_in(season.me) is some(last_week) { return :out(last_week) }
  if season.winner() is not none { return :won }
  number = season.next_week else return :no_open_week
  :playing(number, season.week(number).deadline, my_prospect(season, number))
}

// For an open week, while I'm still playing.
pub fn my_prospect(season: Season, number: Int) -> Prospect {
  week = season.week(number)
  pick = season.my_pick(number).map(team => MyPick { team, locks_at: week.lock_for(team) })
  if pick is some(held) and season.is_locked(number, held.team) { return :locked(held) }
  if not season.has_game_on_offer(number) {
    return :no_games(pick, if week.has_only_early_games() { :none_left } else { :none_on })
  }

  match pick {
    some(held) if season.have_i_a_choice(number) => :picked(held)
    none if season.my_last_chance(number) is some(at) => :to_pick(at)
    else => :no_team_left(pick)
  }
}
