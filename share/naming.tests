expect tell_apart([]).is_empty()
expect tell_apart(["Mike", "Bo", " mike ", "MIKE"]) == ["Mike", "Bo", "mike (2)", "MIKE (3)"]
expect tell_apart(["Zo\u{e9}", "Zoe\u{301}", "Zoe"]) == ["Zo\u{e9}", "Zoe\u{301} (2)", "Zoe"]

test "a number is skipped if it would match the name of anyone, even someone who joined later" {
  expect tell_apart(["Mike", "Mike", "mike (2)", "Mike", "Mike (2)"])
    == ["Mike", "Mike (3)", "mike (2)", "Mike (4)", "Mike (2) (2)"]
}

const spellings: List<Text> = [
  "Mike", "mike", " MIKE ", "Mike (2)", "mike (3)", "Mike (5)", "Mike (2) (2)", "Bo",
]

test "namesakes take the free numbers in the order that they joined" (drawn: List<u8>) {
  // A pool is full at 200 players.
  names = drawn.first_items(200).map(it => spellings[Int(it) % spellings.size])
  plain = names.map(name => name.trim().lower_ascii())
  for i, label in tell_apart(names) {
    earlier = plain[..i].count(name => name == plain[i])
    free = List.filled_by(names.size, n => n + 2).filter(n => not plain.has("{plain[i]} ({n})"))
    expect label == if earlier == 0 { names[i] } else { "{names[i].trim()} ({free[earlier - 1]})" }
  }
}
