// Who stays in. A player is known by their place in their pool's list.
part survival_lemmas

import ./games { Outcome, Week }
import ./naming { TeamId }

// A week whose deadline has passed, with each player's pick.
pub data LockedWeek { week: Week, picks: List<TeamId?> }

pub data Entry { key player: Int, team: TeamId?, outcome: Outcome }

pub type Verdict =
  | settled
  | all_lost  // So they all stay in.
  | waiting   // Someone's game has no result yet.
  | held_up   // An earlier week is waiting, so it isn't known who should be in this one.

// One week of a pool. It has an entry for each player who was still in when it began.
pub data Round { entries: List<Entry>, survivors: List<Int>, verdict: Verdict }

// Returns a round for each week, until there's a winner.
pub fn play(player_count: Size, weeks: [LockedWeek]) -> List<Round> {
  claim are_rounds_of(player_count, weeks, result)

  // Whatever the rules above say, a pool is never left with nobody in it.
  claim if player_count > 0 {
    every round in result { round.survivors.size > 0 }
  }

  var rounds = List<Round>()
  for locked in weeks {
    if has_winner(player_count, still_in(player_count, rounds.last())) { break }
    rounds.push(next_round(player_count, rounds.last(), locked))
  }

  rounds
}

fn next_round(player_count: Size, previous: read Round?, locked: LockedWeek) -> Round {
  claim follows_on(player_count, previous, locked, result) and is_fair(result)
  claim if still_in(player_count, previous).size > 0 { result.survivors.size > 0 }

  alive = still_in(player_count, previous)
  entries = alive.map(player => entry_of(locked, player))
  if previous?.verdict is some(:waiting | :held_up) {
    return Round { entries, survivors: alive, verdict: :held_up }
  }

  judge(entries)
}

pub fn still_in(player_count: Size, latest: read Round?) -> List<Int> {
  claim result == left_after(player_count, latest)

  latest?.survivors else List.filled_by(player_count, player => player)
}

pub fn has_winner(player_count: Int, alive: [Int]) -> Bool { player_count > 1 and alive.size == 1 }

fn entry_of(locked: LockedWeek, player: Int) -> Entry {
  team = locked.picks[player]
  Entry { player, team, outcome: locked.week.outcome_for(team) }
}

fn judge(take entries: List<Entry>) -> Round {
  claim result.entries == entries
    and is_fair(result)
    and result.verdict == due_verdict(none, entries)
  claim if entries.size > 0 { result.survivors.size > 0 }

  is_anyone_safe = entries.any(entry => entry.outcome.is_safe())
  staying = entries.filter(entry => not (is_anyone_safe and entry.outcome.is_loss()))
  verdict: Verdict = if entries.any(entry => entry.outcome is :pending) {
    :waiting
  } else if is_anyone_safe {
    :settled
  } else {
    :all_lost
  }

  Round { entries, survivors: staying.map(entry => entry.player), verdict }
}

// ## What's claimed

// There's a fair round for each week, up to the one that leaves a winner, and none after that.
pub spec fn are_rounds_of(player_count: Size, weeks: [LockedWeek], rounds: [Round]) -> Bool {
  rounds.size <= weeks.size
    and (rounds.size == weeks.size or is_over(player_count, rounds.last()))
    and every i in 0..rounds.size {
      not is_over(player_count, rounds.get(i - 1))
        and follows_on(player_count, rounds.get(i - 1), weeks[i], rounds[i])
        and is_fair(rounds[i])
    }
}

pub spec fn left_after(player_count: Size, latest: Round?) -> [Int] {
  if latest is some(round) { round.survivors } else { range_list(0, player_count) }
}

spec fn is_over(player_count: Size, latest: Round?) -> Bool {
  player_count >= 2 and latest is some(round) and round.survivors.size == 1
}

// A round is played by those who survived the one before, each with their own pick for that week.
spec fn follows_on(player_count: Size, previous: Round?, locked: LockedWeek, round: Round) -> Bool {
  round.entries.map(entry => entry.player) == left_after(player_count, previous)
    and round.verdict == due_verdict(previous, round.entries)
    and every entry in round.entries {
      locked.picks.get(entry.player) == some(entry.team)
        and entry.outcome == locked.week.outcome_for(entry.team)
    }
}

spec fn due_verdict(previous: Round?, entries: [Entry]) -> Verdict {
  if previous?.verdict is some(:waiting | :held_up) { return :held_up }
  if any entry in entries { entry.outcome is :pending } { return :waiting }
  if every entry in entries { entry.outcome is :lost | :drew | :missed } {
    :all_lost
  } else {
    :settled
  }
}

// A round's survivors are just those who deserve to be, each once and in the same order.
spec fn is_fair(round: Round) -> Bool {
  staying = round.entries.filter(entry => deserves_to_stay(round.entries, round.verdict, entry))
  round.survivors == staying.map(entry => entry.player)
}

spec fn deserves_to_stay(entries: [Entry], verdict: Verdict, entry: Entry) -> Bool {
  entry.outcome is :won | :called_off | :no_games | :pending
    or verdict is :held_up
    or every rival in entries { rival.outcome is :lost | :drew | :missed | :pending }
}
