// Reads a list of games that the commissioner has typed or pasted, one to a line.
import calls
import locale
import messages
import time
import unicode
import ../../share/games { Matchup }
import ../../share/naming { TeamId, find_team }

// `city` is whatever came before the team's name, and is ignored.
pub data Mention { city: Text, team: TeamId }

// `ignored` has those of its two teams that had such words.
pub data PastedGame { matchup: Matchup, ignored: List<Mention> }

pub fn parse(teams: [Text], text: Str) -> List<PastedGame> {
  text.lines().filter(line => not line.is_blank()).map(line => {
    game = parse_line(teams, line)
    if not game.ignored.all(it => could_be_city(it.city)) { fail stray_words(line) }
    game
  })
}

// A digit is likelier to be part of a kickoff, and a comma to follow another team.
fn could_be_city(words: Str) -> Bool { not words.chars.any(c => c == ',' or unicode.is_digit(c)) }

fn stray_words(line: Str) -> calls.CallError {
  calls.invalid(
    "“{line.trim()}” has a digit or a comma before a team's name. Write one game to a line, with any kickoff at its end."
  )
}

// A line may end with a comma and a kickoff, but a team's name may have a comma in it too.
fn parse_line(teams: [Text], line: Str) -> PastedGame {
  if line.cut_last(',') is (game, some(rest)) and starts_with_year(rest) and has_two_sides(game) {
    var pasted = parse_teams(teams, game)
    pasted.matchup.kickoff = parse_kickoff(rest) else fail bad_time(game, rest)
    return pasted
  }

  parse_teams(teams, line) catch refusal {
    (game, some(rest)) = line.cut(',') else fail refusal
    if is_game(teams, game) and not is_game(teams, rest) { fail bad_time(game, rest) }
    fail refusal
  }
}

fn starts_with_year(text: Str) -> Bool {
  unicode.trim(text).cut('-') is (year, some(_)) and year.size == 4 and year.to_int() is not none
}

fn has_two_sides(text: Str) -> Bool {
  text.words().list().any(word => side_before(word) is not none)
}

// Reads a time such as "2027-03-04 20:15", in the commissioner's own zone.
fn parse_kickoff(text: Str) -> Moment? {
  [date_text, time_text] = unicode.trim(text).words().list() else return none
  (day, of_day) = (try time.Date.parse(date_text), try time.TimeOfDay.parse(time_text))
  kickoff = try locale.moment_at(day, of_day)

  // When the clocks go forward, some times never come.
  if kickoff + (try locale.utc_offset(kickoff)) == day.at(of_day) { kickoff } else { none }
}

fn bad_time(game: Str, written: Str) -> calls.CallError {
  calls.invalid(
    "{game.trim()} can't kick off at “{written.trim()}”. Write a real date and time, such as 2027-03-04 20:15."
  )
}

fn is_game(teams: [Text], text: Str) -> Bool {
  _ = parse_teams(teams, text) catch _ { return false }
  true
}

// A team's name may have an "at" or a "v" in it too, so this tries each of them.
fn parse_teams(teams: [Text], line: Str) -> PastedGame {
  words = line.words().list()
  var refusal: calls.CallError? = none
  for i, word in words {
    side = side_before(word) else continue
    (first, second) = (team_named(teams, words[..i]), team_named(teams, words[i + 1..])) catch e {
      refusal = refusal else e
      continue
    }

    matchup = match side {
      :away => Matchup { away: first.team, home: second.team }
      :home => Matchup { home: first.team, away: second.team }
    }

    return PastedGame { matchup, ignored: [first, second].filter(it => not it.city.is_empty()) }
  }

  fail refusal else calls.invalid("“{line.trim()}” needs “at” or “v” between its two teams.")
}

type Side = away | home

// "Bears at Lions" names the visitors first, and "Lions v Bears" names them last.
fn side_before(word: Str) -> Side? {
  match word.lower_ascii() {
    "at" | "@" => :away
    "v" | "vs" | "vs." => :home
    else => none
  }
}

// Published schedules put a city before each name, so leading words are dropped until it's known.
// Dropping an "at" or a "v" would lose part of another game.
fn team_named(teams: [Text], words: [Str]) -> Mention {
  parts = words.map(word => unicode.trim(word))
  for start in 0..parts.size {
    if find_team(teams, parts[start..].join(" ")) is some(team) {
      return Mention { city: parts[..start].join(" ").trim(), team }
    }

    if side_before(parts[start]) is not none { break }
  }

  fail calls.invalid("This pool has no team called “{parts.join(" ")}”.")
}

fn matchups_in(teams: [Text], text: Str) -> List<Matchup> {
  parse(teams, text).map(game => game.matchup)
}

test "a game can be written either way round, in any case, and with cities" {
  teams: List<Text> = ["Bears", "Lions", "Sea Lions"]
  line = each(
    "Bears at Lions",
    " bears  @ LIONS\r\n",
    "Lions vs. Bears",
    "Chicago Bears at Detroit Lions",
  )
  expect matchups_in(teams, line) == [Matchup { away: 0, home: 1 }]
  expect matchups_in(teams, "\nSea Lions v Lions\n\n") == [Matchup { away: 1, home: 2 }]
  expect parse(teams, "Bears at Loins") fails e
    and e.message == "This pool has no team called “Loins”."
  expect parse(teams, "Bears Lions") fails e and e.message.starts_with("“Bears Lions” needs")
}

test "two games on one line aren't read as a third" {
  expect parse(["Bears", "Lions", "Jets", "Bills"], "Bears at Lions, Jets at Bills") fails e
    and e.message == "This pool has no team called “Lions, Jets at Bills”."
}

test "a bad time is refused, with the game that it's for" {
  written = each(
    "2027-02-30 15:00",
    "2027-03-04 24:00",
    "2027-03-04 8:15",
    "2027-03-04 08:15 PM",
    "2027-03-04",
    "2027-03-04 20",  // This isn't a city and the team called 20.
    "2027-03-04 Lions",
    "Thursday, March 4 at 8pm",
  )
  expect parse(["Bears", "Lions", "20"], "Bears at Lions, {written}") fails e
    and e.message.starts_with("Bears at Lions can't kick off at “{written}”.")
}

// These can be mistaken for each other, for the word between two teams, or for a kickoff.
const awkward_teams: List<Text> = [
  "Lions", "Sea Lions", "Henry", "Henry V", "Men at Work", "Lions, 2nd XI",
]

type AwkwardTeam = Int where 0 <= it < 6

data WrittenGame {
  away: AwkwardTeam,
  home: AwkwardTeam,
  is_home_first: Bool,
  has_cities: Bool,
  kickoff_minute: u16?,
  ends_line: Bool,
}

fn kickoff_of(game: WrittenGame) -> Moment? {
  (time.parse("2027-02-20T00:00:00Z") else never) + 1m * Int(try game.kickoff_minute)
}

test "pasted games are read as they were meant, or refused if they share a line" (
  games: List<WrittenGame>,
) with messages.Intl = messages.English { offset: -5h } {
  var text = ""
  for game in games {
    city = if game.has_cities { "New York " } else { "" }
    (away, home) = ("{city}{awkward_teams[game.away]}", "{city}{awkward_teams[game.home]}")
    text += if game.is_home_first { "{home} vs {away}" } else { "{away} at {home}" }
    if kickoff_of(game) is some(kickoff) {
      local = kickoff - 5h
      text += ", {time.date(local)} " + "{time.time_of_day(local)}".first_bytes(5)
    }

    text += if game.ends_line { "\n" } else { " " }
  }

  if text.lines().size == games.size {
    expect matchups_in(awkward_teams, text)
      == games.map(it => Matchup { away: it.away, home: it.home, kickoff: kickoff_of(it) })
  } else {
    expect parse(awkward_teams, text) fails e and e.kind is :invalid
  }
}

// What might come before a team's name, and whether it could be part of a city's.
table Stray | word: Str    | is_plain: Bool {
  direction | "West"       | true
  saint     | "St."        | true
  accented  | "São"        | true
  team      | "Henry"      | true
  date      | "2027-03-04" | false
  hour      | "8pm"        | false
  wide      | "８時"       | false
  listed    | "Henry,"     | false
  comma     | ","          | false
}

data WrittenTeam { strays: List<Stray>, team: AwkwardTeam } where strays.size <= 2

fn WrittenTeam.lead(self) -> Text { @strays.map(stray => stray.word).join(" ") }

test "each pasted word is read, or is listed as ignored, or has its line refused" (
  first: WrittenTeam,
  second: WrittenTeam,
  is_home_first: Bool,
  has_kickoff: Bool,
) with messages.Intl = messages.English { offset: 0h } {
  sides = [first, second]
  names = sides.map(side => "{side.lead()} {awkward_teams[side.team]}")
  line = names.join(if is_home_first { " vs " } else { " at " })
    + if has_kickoff { ", 2027-03-04 20:15" } else { "" }
  if sides.all(side => side.strays.all(stray => stray.is_plain)) {
    (away, home) = if is_home_first { (second, first) } else { (first, second) }
    kickoff = if has_kickoff { time.parse("2027-03-04T20:15:00Z") } else { none }
    with_strays = sides.filter(side => not side.strays.is_empty())
    expect parse(awkward_teams, line) == [
      PastedGame {
        matchup: Matchup { away: away.team, home: home.team, kickoff },
        ignored: with_strays.map(side => Mention { city: side.lead(), team: side.team }),
      },
    ]
  } else if names[1].cut_last(',').1?.starts_with(" 2027") == true and not has_kickoff {
    // This ends as a kickoff would begin, so it's refused for its time, or for what's before that.
    expect parse(awkward_teams, line) fails e and e.kind is :invalid
  } else {
    expect parse(awkward_teams, "Lions at Henry\n{line}") fails e
      and e.message.starts_with("“{line.trim()}”")
  }
}
