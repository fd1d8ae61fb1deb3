// Who stays in. A player is known by their place in their pool's list.
import ./games { Outcome, Week }
import ./naming { TeamId }

// A week whose deadline has passed, with each player's pick.
pub data LockedWeek { week: Week, picks: List<TeamId?> }

pub data Entry { key player: Int, team: TeamId?, outcome: Outcome }

pub type Verdict =
  | settled
  | all_lost  // So they all stay in.
  | waiting   // Someone's game has no result yet.
  | held_up   // An earlier week is waiting, so it isn't known who should be in this one.

// One week of a pool. It has an entry for each player who was still in when it began.
pub data Round { entries: List<Entry>, survivors: List<Int>, verdict: Verdict }

// Returns a round for each week, until there's a winner.
pub fn play(player_count: Size, weeks: [LockedWeek]) -> List<Round> {
  require every locked in weeks { locked.picks.size == player_count }
  claim result.size <= weeks.size
  claim result.size == weeks.size or has_winner(player_count, still_in(player_count, result))
  claim every i in 0..result.size { follows_on(player_count, result[..i], weeks[i], result[i]) }
  claim every round in result { is_fair(round) }
  claim if player_count > 0 {
    every round in result { round.survivors.size > 0 }
  }

  var rounds = List<Round>()
  for locked in weeks {
    alive = still_in(player_count, rounds)
    if has_winner(player_count, alive) { break }
    entries = alive.map(player => entry_of(locked, player))
    rounds.push(
      if rounds.last()?.verdict is some(:waiting | :held_up) {
        Round { entries, survivors: alive, verdict: :held_up }
      } else {
        judge(entries)
      }
    )
  }

  rounds
}

pub fn still_in(player_count: Size, rounds: [Round]) -> List<Int> {
  rounds.last()?.survivors else List.filled_by(player_count, player => player)
}

pub fn has_winner(player_count: Int, alive: [Int]) -> Bool { player_count > 1 and alive.size == 1 }

fn entry_of(locked: LockedWeek, player: Int) -> Entry {
  team = locked.picks[player]
  Entry { player, team, outcome: locked.week.outcome_for(team) }
}

fn judge(take entries: List<Entry>) -> Round {
  claim result.entries == entries and is_fair(result) and result.verdict is not :held_up
  claim (result.verdict is :waiting) == entries.any(entry => entry.outcome is :pending)
  claim if entries.size > 0 { result.survivors.size > 0 }

  is_anyone_safe = entries.any(entry => entry.outcome.is_safe())
  staying = entries.filter(entry => not (is_anyone_safe and entry.outcome.is_loss()))
  verdict: Verdict = if entries.any(entry => entry.outcome is :pending) {
    :waiting
  } else if is_anyone_safe {
    :settled
  } else {
    :all_lost
  }

  Round { entries, survivors: staying.map(entry => entry.player), verdict }
}

// ## What's claimed

// A round is played by those who survived the earlier ones, each with their own pick for that week.
spec fn follows_on(player_count: Size, earlier: [Round], locked: LockedWeek, round: Round) -> Bool {
  round.entries.map(entry => entry.player) == still_in(player_count, earlier)
    and (round.verdict is :held_up) == (earlier.last()?.verdict is some(:waiting | :held_up))
    and every entry in round.entries {
      entry.team == locked.picks[entry.player]
        and entry.outcome == locked.week.outcome_for(entry.team)
    }
}

// A round's survivors are just those who deserve to be.
spec fn is_fair(round: Round) -> Bool {
  every player: Int {
    round.survivors.has(player)
      == any entry in round.entries { entry.player == player and deserves_to_stay(round, entry) }
  }
}

spec fn deserves_to_stay(round: Round, entry: Entry) -> Bool {
  entry.outcome is :won | :called_off | :pending
    or round.verdict is :held_up
    or every rival in round.entries { rival.outcome is :lost | :drew | :missed | :pending }
}
