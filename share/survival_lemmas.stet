// What follows from `play`'s claim, for the proofs about a whole season.
part of survival

// Whoever was in before a round, and isn't after it, had no pick or one that didn't win.
pub proof fn leavers_have_lost(
  player_count: Size,
  weeks: [LockedWeek],
  rounds: [Round],
  i: Int,
  player: Size,
) {
  require are_rounds_of(player_count, weeks, rounds)
    and 0 <= i < rounds.size
    and player < player_count
  require (i == 0 or rounds[i - 1].survivors.has(player)) and not rounds[i].survivors.has(player)
  claim weeks[i].picks.get(player) is some(pick)
    and weeks[i].week.outcome_for(pick) is :lost | :drew | :missed

  prove left_after(player_count, rounds.get(i - 1)).has(player)
}

pub proof fn nobody_comes_back(
  player_count: Size,
  weeks: [LockedWeek],
  rounds: [Round],
  count: Int,
) {
  require are_rounds_of(player_count, weeks, rounds) and 0 <= count <= rounds.size
  claim every player in left_after(player_count, rounds.get(count - 1)) {
    0 <= player < player_count and every i in 0..count { rounds[i].survivors.has(player) }
  }

  if count > 0 { nobody_comes_back(player_count, weeks, rounds, count - 1) }
}

// The first `count` rounds don't depend on what anyone picked for a week after they went out, or on
// the result of a game that nobody who was still in had backed.
pub proof fn later_picks_are_ignored(
  player_count: Size,
  weeks: [LockedWeek],
  rounds: [Round],
  other_weeks: [LockedWeek],
  other_rounds: [Round],
  count: Size,
) {
  require are_rounds_of(player_count, weeks, rounds)
  require are_rounds_of(player_count, other_weeks, other_rounds) and other_weeks.size == weeks.size
  require every i in 0..rounds.size {
    agree_for(left_after(player_count, rounds.get(i - 1)), weeks[i], other_weeks[i])
  }

  claim identical(rounds.first_items(count), other_rounds.first_items(count))

  if count > 0 {
    i = count - 1
    later_picks_are_ignored(player_count, weeks, rounds, other_weeks, other_rounds, i)
    if i < rounds.size {
      only_one_round_is_fair(
        player_count,
        rounds.get(i - 1),
        weeks[i],
        rounds[i],
        other_weeks[i],
        other_rounds[i],
      )
    }
  }
}

pub spec fn agree_for(players: [Int], locked: LockedWeek, other: LockedWeek) -> Bool {
  every player in players {
    locked.picks.get(player) == other.picks.get(player)
      and if locked.picks.get(player) is some(pick) {
        locked.week.outcome_for(pick) == other.week.outcome_for(pick)
      }
  }
}

proof fn only_one_round_is_fair(
  player_count: Size,
  previous: Round?,
  locked: LockedWeek,
  round: Round,
  other_locked: LockedWeek,
  other: Round,
) {
  require follows_on(player_count, previous, locked, round) and is_fair(round)
  require follows_on(player_count, previous, other_locked, other) and is_fair(other)
  require agree_for(left_after(player_count, previous), locked, other_locked)
  claim identical(round, other)
}
