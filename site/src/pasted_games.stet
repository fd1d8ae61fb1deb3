// Reads a list of games that the commissioner has typed or pasted, one to a line.
import calls
import locale
import time
import unicode
import ../../share/games { Matchup }
import ../../share/naming { TeamId, find_team }

// `city` is whatever came before the team's name, and is ignored.
pub data Mention { city: Text, team: TeamId }

// `ignored` has those of its two teams that had such words.
pub data PastedGame { matchup: Matchup, ignored: List<Mention> }

pub fn parse(teams: [Text], text: Str) -> List<PastedGame> {
  text.lines().filter(line => not line.is_blank()).map(line => parse_line(teams, line))
}

// A line is refused for its teams, or else for its kickoff, or else for the words before a name.
fn parse_line(teams: [Text], line: Str) -> PastedGame {
  (title, written_time) = cut_off_kickoff(line)
  var game = find_teams(teams, title) catch refusal {
    if written_time is none { check_for_odd_kickoff(teams, line) }
    fail refusal
  }

  if written_time is some(written) {
    game.matchup.kickoff = parse_kickoff(written) else fail bad_time(title, written)
  }

  if not game.ignored.all(it => could_be_city(it.city)) { fail stray_words(line) }
  game
}

// ## Teams

// A team's name may have an "at" or a "v" in it too, so this tries each of them. If none works, it
// gives the first one's refusal.
fn find_teams(teams: [Text], title: Str) -> PastedGame {
  words = title.words().list()
  var refusal: calls.CallError? = none
  for i, word in words {
    side = side_before(word) else continue
    (first, second) = (team_named(teams, words[..i]), team_named(teams, words[i + 1..])) catch e {
      refusal = refusal else e
      continue
    }

    matchup = match side {
      :away => Matchup { away: first.team, home: second.team }
      :home => Matchup { home: first.team, away: second.team }
    }

    return PastedGame { matchup, ignored: [first, second].filter(it => not it.city.is_empty()) }
  }

  fail refusal else calls.invalid("“{title.trim()}” needs “at” or “v” between its two teams.")
}

type Side = away | home

// "Bears at Lions" names the visitors first, and "Lions v Bears" names them last.
fn side_before(word: Str) -> Side? {
  match word.lower_ascii() {
    "at" | "@" => :away
    "v" | "vs" | "vs." => :home
    else => none
  }
}

// Published schedules put a city before each name, so leading words are dropped until it's known.
// Dropping an "at" or a "v" would lose part of another game.
fn team_named(teams: [Text], words: [Str]) -> Mention {
  parts = words.map(word => unicode.trim(word))
  for start in 0..parts.size {
    if find_team(teams, parts[start..].join(" ")) is some(team) {
      return Mention { city: parts[..start].join(" ").trim(), team }
    }

    if side_before(parts[start]) is not none { break }
  }

  fail calls.invalid("This pool has no team called “{parts.join(" ")}”.")
}

// A digit is likelier to be part of a kickoff, and a comma to follow another team.
fn could_be_city(words: Str) -> Bool { not words.chars.any(c => c == ',' or unicode.is_digit(c)) }

fn stray_words(line: Str) -> calls.CallError {
  calls.invalid(
    "“{line.trim()}” has a digit or a comma before a team's name. Write one game to a line, with any kickoff at its end."
  )
}

// ## Kickoffs

// A kickoff has no comma in it, so it's what follows the last one. But a team's name may have one
// too, so that has to start like a date, and come after both teams.
fn cut_off_kickoff(line: Str) -> (Str, Str?) {
  (title, rest) = line.cut_last(',')
  if rest is some(written) and starts_with_year(written) and has_two_sides(title) {
    return (title, written)
  }

  (line, none)
}

fn starts_with_year(text: Str) -> Bool {
  unicode.trim(text).cut('-') is (year, some(_)) and year.size == 4 and year.to_int() is not none
}

fn has_two_sides(text: Str) -> Bool {
  text.words().list().any(word => side_before(word) is not none)
}

// Reads a time such as "2027-03-04 20:15", in the commissioner's own zone.
fn parse_kickoff(text: Str) -> Moment? {
  [date_text, time_text] = unicode.trim(text).words().list() else return none
  (day, of_day) = (try time.Date.parse(date_text), try time.TimeOfDay.parse(time_text))
  kickoff = try locale.moment_at(day, of_day)

  // When the clocks go forward, some times never come.
  if kickoff + (try locale.utc_offset(kickoff)) == day.at(of_day) { kickoff } else { none }
}

// A kickoff in another form, as in "Bears at Lions, Thursday, March 4", isn't cut off, and so
// spoils the second team's name. This blames the time instead, unless that's really a second game.
// Such a time may have commas of its own, so it's taken to start at the first.
fn check_for_odd_kickoff(teams: [Text], line: Str) {
  (title, some(rest)) = line.cut(',') else return
  if names_two_teams(teams, title) and not names_two_teams(teams, rest) {
    fail bad_time(title, rest)
  }
}

// Whatever words come before their names. This only chooses a refusal, and accepts no line.
fn names_two_teams(teams: [Text], text: Str) -> Bool {
  _ = find_teams(teams, text) catch _ { return false }
  true
}

fn bad_time(title: Str, written: Str) -> calls.CallError {
  calls.invalid(
    "{title.trim()} can't kick off at “{written.trim()}”. Write a real date and time, such as 2027-03-04 20:15."
  )
}
