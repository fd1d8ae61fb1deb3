// Who stays in. A player is known by their place in their pool's list.
import ./games { Outcome, Week }
import ./naming { TeamId }

// A week whose deadline has passed, with each player's pick.
pub data LockedWeek { week: Week, picks: List<TeamId?> }

pub data Entry { key player: Int, team: TeamId?, outcome: Outcome }

pub type Verdict =
  | settled
  | all_lost  // So they all stay in.
  | waiting   // Someone's game has no result yet.
  | held_up   // An earlier week is waiting, so it isn't known who should be in this one.

// One week of a pool. It has an entry for each player who was still in when it began.
pub data Round { entries: List<Entry>, survivors: List<Int>, verdict: Verdict }

// Returns a round for each week, until there's a winner.
pub fn play(player_count: Size, weeks: [LockedWeek]) -> List<Round> {
  claim result.size <= weeks.size
  claim result.size == weeks.size or has_winner(player_count, still_in(player_count, result.last()))
  claim every i in 0..result.size {
    follows_on(player_count, result.get(i - 1), weeks[i], result[i])
  }

  claim every round in result { is_fair(round) }

  // Whatever the rules above say, a pool is never left with nobody in it.
  claim if player_count > 0 {
    every round in result { round.survivors.size > 0 }
  }

  var rounds = List<Round>()
  for done, locked in weeks {
    invariant rounds.size == done
    invariant every i in 0..done {
      follows_on(player_count, rounds.get(i - 1), weeks[i], rounds[i])
    }

    if has_winner(player_count, still_in(player_count, rounds.last())) { break }
    rounds.push(next_round(player_count, rounds.last(), locked))
  }

  rounds
}

fn next_round(player_count: Size, previous: read Round?, locked: LockedWeek) -> Round {
  claim follows_on(player_count, previous, locked, result) and is_fair(result)
  claim if still_in(player_count, previous).size > 0 { result.survivors.size > 0 }

  alive = still_in(player_count, previous)
  entries = alive.map(player => entry_of(locked, player))
  if previous?.verdict is some(:waiting | :held_up) {
    return Round { entries, survivors: alive, verdict: :held_up }
  }

  judge(entries)
}

pub fn still_in(player_count: Size, latest: read Round?) -> List<Int> {
  latest?.survivors else List.filled_by(player_count, player => player)
}

pub fn has_winner(player_count: Int, alive: [Int]) -> Bool { player_count > 1 and alive.size == 1 }

fn entry_of(locked: LockedWeek, player: Int) -> Entry {
  team = locked.picks[player]
  Entry { player, team, outcome: locked.week.outcome_for(team) }
}

fn judge(take entries: List<Entry>) -> Round {
  claim result.entries == entries and is_fair(result) and result.verdict is not :held_up
  claim (result.verdict is :waiting) == entries.any(entry => entry.outcome is :pending)
  claim if entries.size > 0 { result.survivors.size > 0 }

  is_anyone_safe = entries.any(entry => entry.outcome.is_safe())
  staying = entries.filter(entry => not (is_anyone_safe and entry.outcome.is_loss()))
  verdict: Verdict = if entries.any(entry => entry.outcome is :pending) {
    :waiting
  } else if is_anyone_safe {
    :settled
  } else {
    :all_lost
  }

  Round { entries, survivors: staying.map(entry => entry.player), verdict }
}

// ## What's claimed

// A round is played by those who survived the one before, each with their own pick for that week.
spec fn follows_on(player_count: Size, previous: Round?, locked: LockedWeek, round: Round) -> Bool {
  round.entries.map(entry => entry.player) == still_in(player_count, previous)
    and (round.verdict is :held_up) == (previous?.verdict is some(:waiting | :held_up))
    and every entry in round.entries {
      locked.picks.get(entry.player) == some(entry.team)
        and entry.outcome == locked.week.outcome_for(entry.team)
    }
}

// A round's survivors are just those who deserve to be.
spec fn is_fair(round: Round) -> Bool {
  every player: Int {
    round.survivors.has(player)
      == any entry in round.entries { entry.player == player and deserves_to_stay(round, entry) }
  }
}

spec fn deserves_to_stay(round: Round, entry: Entry) -> Bool {
  entry.outcome is :won | :called_off | :pending
    or round.verdict is :held_up
    or every rival in round.entries { rival.outcome is :lost | :drew | :missed | :pending }
}
