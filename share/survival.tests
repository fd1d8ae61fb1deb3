import ./games { Game, Result }

// Each letter is a player's outcome: won, lost, drew, called off, pending or missed.
fn week_of(letters: Str) -> LockedWeek {
  results: List<Result> = [:away_won, :draw, :called_off, :undecided]
  week = Week {
    number: 1,
    deadline: Moment.epoch(),
    games: List.filled_by(4, i => Game {
      away: 2 * i,
      home: 2 * i + 1,
      result: results[i],
      changed_at: Moment.epoch(),
    }),
  }

  LockedWeek { week, picks: letters.bytes.map(team_for) }
}

table team_for(letter: u8) -> TeamId? {
  'W'  => 0
  'L'  => 1
  'D'  => 2
  'C'  => 5
  'P'  => 6
  else => none
}

fn played(weeks: [Str]) -> List<(Verdict, List<Int>)> {
  play(weeks[0].size, weeks.map(week_of)).map(round => (round.verdict, round.survivors))
}

test "a loss, a draw or no pick puts a player out, and a game that's called off doesn't" {
  expect played(["WLDMC"]) == [(:settled, [0, 4])]
}

test "if all who are left lose, they stay in, and those who were out stay out" {
  expect played(["WWWL", "LDMW", "LWWW"])
    == [(:settled, [0, 1, 2]), (:all_lost, [0, 1, 2]), (:settled, [1, 2])]
}

test "a game that's called off can win the pool, after which no week counts" {
  expect played(["LCL", "WLW"]) == [(:settled, [1])]
}

test "a loser is still in until a rival is through" {
  expect played(["LPP"]) == [(:waiting, [0, 1, 2])]
  expect played(["LPW"]) == [(:waiting, [1, 2])]
}

test "later weeks put nobody out while an earlier one is waiting" {
  expect played(["WPL", "LWW", "LWW"])
    == [(:waiting, [0, 1]), (:held_up, [0, 1]), (:held_up, [0, 1])]
}

test "someone who plays alone never wins or goes out" {
  expect played(["W", "L"]) == [(:settled, [0]), (:all_lost, [0])]
}

test "a pick whose game was removed counts as called off" {
  expect week_of("").week.outcome_for(9) is :called_off
}

expect play(3, []).is_empty() and still_in(3, none) == [0, 1, 2]
