// The names that people type. A form shows the message that follows each `where`.
import unicode

pub const max_teams = 200

pub type PoolName = Text where fits(it, 60), "Enter a name of up to 60 characters."
pub type TeamName = Text where fits(it, 30), "Give each team a name of up to 30 characters."

// A team is known by its place in its pool's list, so renaming it doesn't make it a new team.
pub type TeamId = Int where 0 <= it < max_teams

fn fits(name: Str, limit: Int) -> Bool {
  not unicode.trim(name).is_empty() and name.char_count() <= limit
}

// Ignores case and any spaces around the name.
pub fn find_team(teams: [Text], name: Str) -> TeamId? {
  wanted = unicode.name_key(name)
  TeamId.of(try teams.find_where(team => unicode.name_key(team) == wanted))
}

expect find_team(["Bears", "Lions"], " LIONS ") == 1
expect find_team(["Bears", "Lions"], "Lion") is none

// A label for each of a pool's players, given their names in the order that they joined.
pub fn tell_apart(names: [Text]) -> List<Text> {
  claim result.size == names.size and are_all_different(result)

  // The first with each name keeps it, and no later one is given anyone's own name.
  claim every i in 0..names.size { is_fair_label(names, i, result[i]) }

  keys = names.map(name => unicode.name_key(name))
  var taken = Set.of(keys), last_numbers = Map<Text, Int>(), labels = List<Text>()
  for i, name in names {
    invariant labels.size == i and are_all_different(labels)
    invariant every j in 0..i { is_fair_label(names, j, labels[j]) }
    invariant every key: Text { last_numbers.has(key) == keys[..i].has(key) }
    invariant every key in keys { taken.has(key) }
    invariant every given in labels { taken.has(unicode.name_key(given)) }

    if last_numbers.get(keys[i]) is some(last) {
      var number = last + 1
      while taken.has(unicode.name_key(numbered(name, number))) { number += 1 }
      label = numbered(name, number)
      _ = taken.add(unicode.name_key(label))
      last_numbers[keys[i]] = number
      labels.push(label)
    } else {
      last_numbers[keys[i]] = 1
      labels.push(name)
    }
  }

  labels
}

fn numbered(name: Str, number: Int) -> Text { "{unicode.trim(name)} ({number})" }

pub spec fn are_all_different(names: [Text]) -> Bool {
  every j, name in names {
    every i in 0..j { unicode.name_key(names[i]) != unicode.name_key(name) }
  }
}

pub spec fn is_fair_label(names: [Text], player: Int, label: Str) -> Bool {
  if any i in 0..player {
    unicode.name_key(names[i]) == unicode.name_key(names[player])
  } {
    every name in names { unicode.name_key(name) != unicode.name_key(label) }
  } else {
    label == names[player]
  }
}
