// Reads a list of games that the commissioner has typed or pasted, one to a line.
import calls
import unicode
import ../../share/games { Matchup }
import ../../share/naming { TeamId, find_team }

pub fn parse(teams: [Text], text: Str) -> List<Matchup> {
  text.lines().filter(line => not line.is_blank()).map(line => parse_line(teams, line))
}

// A team's name may have an "at" or a "v" in it too, so this tries each of them.
fn parse_line(teams: [Text], line: Str) -> Matchup {
  words = line.words().list()
  var refusal: calls.CallError? = none
  for i, word in words {
    side = side_before(word) else continue
    (first, second) = (team_named(teams, words[..i]), team_named(teams, words[i + 1..])) catch e {
      refusal = refusal else e
      continue
    }

    return match side {
      :away => Matchup { away: first, home: second }
      :home => Matchup { home: first, away: second }
    }
  }

  fail refusal else calls.invalid("“{line.trim()}” needs “at” or “v” between its two teams.")
}

type Side = away | home

// "Bears at Lions" names the visitors first, and "Lions v Bears" names them last.
fn side_before(word: Str) -> Side? {
  match word.lower_ascii() {
    "at" | "@" => :away
    "v" | "vs" | "vs." => :home
    else => none
  }
}

// Published schedules put a city before each name, so leading words are dropped until it's known.
// Dropping an "at" or a "v" would lose part of another game.
fn team_named(teams: [Text], words: [Str]) -> TeamId {
  parts = words.map(word => unicode.trim(word))
  for start in 0..parts.size {
    if find_team(teams, parts[start..].join(" ")) is some(team) { return team }
    if side_before(parts[start]) is not none { break }
  }

  fail calls.invalid("This pool has no team called “{parts.join(" ")}”.")
}

test "a game can be written either way round, in any case, and with cities" {
  teams: List<Text> = ["Bears", "Lions", "Sea Lions"]
  line = each(
    "Bears at Lions",
    " bears  @ LIONS\r\n",
    "Lions vs. Bears",
    "Chicago Bears at Detroit Lions",
  )
  expect parse(teams, line) == [Matchup { away: 0, home: 1 }]
  expect parse(teams, "\nSea Lions v Lions\n\n") == [Matchup { away: 1, home: 2 }]
  expect parse(teams, "Bears at Loins") fails e
    and e.message == "This pool has no team called “Loins”."
  expect parse(teams, "Bears Lions") fails e and e.message.starts_with("“Bears Lions” needs")
}

test "two games on one line aren't read as a third" {
  expect parse(["Bears", "Lions", "Jets", "Bills"], "Bears at Lions, Jets at Bills") fails e
    and e.message == "This pool has no team called “Lions, Jets at Bills”."
}

// These can be mistaken for each other, or for the word between two teams.
const awkward_teams: List<Text> = ["Lions", "Sea Lions", "Henry", "Henry V", "Men at Work"]

type AwkwardTeam = Int where 0 <= it < 5

data WrittenGame {
  away: AwkwardTeam,
  home: AwkwardTeam,
  is_home_first: Bool,
  has_cities: Bool,
  ends_line: Bool,
}

test "pasted games are read as they were meant, or refused if they share a line" (
  games: List<WrittenGame>,
) {
  var text = ""
  for game in games {
    city = if game.has_cities { "New York " } else { "" }
    (away, home) = ("{city}{awkward_teams[game.away]}", "{city}{awkward_teams[game.home]}")
    text += if game.is_home_first { "{home} vs {away}" } else { "{away} at {home}" }
    text += if game.ends_line { "\n" } else { " " }
  }

  if text.lines().size == games.size {
    expect parse(awkward_teams, text) == games.map(it => Matchup { away: it.away, home: it.home })
  } else {
    expect parse(awkward_teams, text) fails e and e.kind is :invalid
  }
}
