// The names that people type. A form shows the message that follows each `where`.
import unicode

pub const max_teams = 200

pub type PoolName = Text where fits(it, 60), "Enter a name of up to 60 characters."
pub type TeamName = Text where fits(it, 30), "Give each team a name of up to 30 characters."

// A team is known by its place in its pool's list, so renaming it doesn't make it a new team.
pub type TeamId = Int where 0 <= it < max_teams

fn fits(name: Str, limit: Int) -> Bool {
  not unicode.trim(name).is_empty() and name.char_count() <= limit
}

// Ignores case and any spaces around the name.
pub fn find_team(teams: [Text], name: Str) -> TeamId? {
  wanted = unicode.name_key(name)
  TeamId.of(try teams.find_where(team => unicode.name_key(team) == wanted))
}

expect find_team(["Bears", "Lions"], " LIONS ") == 1
expect find_team(["Bears", "Lions"], "Lion") is none
