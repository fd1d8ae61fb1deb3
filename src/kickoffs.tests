// Entering games' kickoffs, and the notice that a game needs.
import calls { CallError, Edit }
import test_tabs { css }
import server/backend { fake_user }
import server/scenarios { wait }
import ../share/games { Game, Matchup, Result }
import ./main { play }
import ./schedule
import ./screens { plain_texts }
import ./state { State }
import ./sunday_club {
  bears, club_with_kickoffs, colts, deadline_of, jets, lions, march, new_club, rams,
  rows_with_kickoffs, saved_game, wait_until,
}

with scenarios

fn too_soon(title: Str) -> Text {
  "Players need an hour's notice, and {title} would lock sooner than that."
}

test "adding a game or putting one back on takes exactly an hour's notice" {
  var db = rows_with_kickoffs()
  (ann, saturday) = (fake_user("ann"), march(6, 12))
  schedule.set_result(ann, edit db, saturday, "club", 1, saved_game(db, jets), :called_off)
  schedule.remove_game(ann, edit db, saturday, "club", 1, saved_game(db, rams))
  off = saved_game(db, jets)
  again = [Matchup { away: rams, home: colts, kickoff: march(8, 20) }]

  late = march(7, 17) + each(1ms, 1m)
  expect schedule.set_result(ann, edit db, late, "club", 1, off, :undecided) fails CallError(e)
    and e.message == too_soon("Jets at Bills")
  expect schedule.add_games(ann, edit db, late, "club", 1, again) fails CallError(e)
    and e.message == too_soon("Rams at Colts")

  schedule.set_result(ann, edit db, march(7, 17), "club", 1, off, :undecided)
  schedule.add_games(ann, edit db, march(7, 17), "club", 1, again)
  expect db.weeks_of("club")[0].games.map(game => game.result) == List.filled(3, :undecided)
}

test "a game goes back on an hour before its kickoff, or at any time if it was off only after it" {
  var db = rows_with_kickoffs()
  ann = fake_user("ann")
  schedule.set_result(ann, edit db, march(3, 12), "club", 1, saved_game(db, bears), :called_off)
  off = saved_game(db, bears)
  late = each(march(4, 19, 1), march(4, 19, 59))
  expect schedule.set_result(ann, edit db, late, "club", 1, off, :undecided) fails CallError(e)
    and e.message == too_soon("Bears at Lions")
  schedule.set_result(ann, edit db, march(4, 19), "club", 1, off, :undecided)
  for result in [Result.called_off, :undecided] {
    schedule.set_result(ann, edit db, march(4, 20), "club", 1, saved_game(db, bears), result)
  }
}

test "a bad kickoff adds none of a list of games, and the refusal says whose it is" {
  play(() => {
    club = new_club()
    (number, kickoff, message) = each(
      (1, march(1, 9, 59), too_soon("Bears at Lions")),
      (1, march(1, 8), too_soon("Bears at Lions")),
      (2, deadline_of(1), "Bears at Lions has to kick off after week 1's deadline."),
      (2, deadline_of(262), "Bears at Lions has to kick off in the next five years."),
    )
    for n in 1..=2 { club.add_empty_week(n) }

    games = [
      Matchup { away: rams, home: colts, kickoff: deadline_of(1) + 1m },
      Matchup { away: bears, home: lions, kickoff },
    ]
    expect club.add_games(number, games) fails e and e.message == message
    expect club.week(number).games.is_empty()
  })
}

test "a deadline stays before the next week's first kickoff, even if that game is off" {
  play(() => {
    club = club_with_kickoffs()
    club.enter(2, bears, each(:undecided, :called_off))
    expect club.move_deadline(1, march(11, 20)) fails e
      and e.message == "Choose a time before week 2's first kickoff."
    expect club.move_deadline(1, march(11, 19, 59)) == march(11, 19, 59)
  })
}

test "a kickoff comes forward with exactly an hour's notice, and goes back until it locks" {
  var db = rows_with_kickoffs()

  // Each is the time, where the Bears' kickoff is moved to, and the refusal.
  moves: List<(Moment, Moment?, Text?)> = [
    (march(4, 12), march(4, 12, 59), too_soon("Bears at Lions")),
    (march(4, 12), march(4, 13), none),
    (march(4, 12, 30), march(4, 13), none),
    (march(4, 12, 58), march(4, 13, 10), none),
    (march(4, 13, 10), march(4, 20), has_kicked_off),
    (march(4, 13, 10), none, has_kicked_off),
  ]
  for (now, to, refusal) in moves {
    was = saved_game(db, bears).value.kickoff
    expect refusal_of_move(edit db, now, bears, to) == refusal
    expect saved_game(db, bears).value.kickoff == if refusal is none { to } else { was }
  }
}

const has_kicked_off = "Bears at Lions has kicked off, so it's locked."

fn refusal_of_move(edit db: State, now: Moment, team: Int, to: Moment?) -> Text? {
  Game { away, home, kickoff, .. } = saved_game(db, team).value
  moving = Edit.of(kickoff, to)
  _ = schedule.set_kickoff(
    fake_user("ann"),
    edit db,
    now,
    "club",
    1,
    away,
    home,
    moving,
  ) catch CallError(e) {
    return e.message
  }

  none
}

test "in the last hour, a kickoff can be set or cleared only if its game locks no sooner" {
  var db = rows_with_kickoffs()
  now = march(7, 17, 30)
  expect refusal_of_move(edit db, now, jets, march(7, 17, 59)) == too_soon("Jets at Bills")
  expect refusal_of_move(edit db, now, jets, deadline_of(1)) is none
  expect refusal_of_move(edit db, now, rams, each(none, march(7, 19))) is none
  expect refusal_of_move(edit db, deadline_of(1), rams, none) == "Week 1's deadline has passed."
}

test "a locked game can't be removed, and nor can its week" {
  play(() => {
    club = club_with_kickoffs()
    club.enter(1, bears, each(:undecided, :called_off))
    wait_until(march(4, 20))
    expect club.remove_game(1, bears) fails e and e.message == has_kicked_off
    club.remove_game(1, rams)
    for number in [3, 2] { club.remove_week(number) }

    expect club.remove_week(1) fails e
      and e.message == "A game has kicked off, so week 1 can't be removed."
  })
}

test "a kickoff is only moved to after the previous deadline, and isn't overwritten unseen" {
  play(() => {
    club = club_with_kickoffs()
    expect club.set_kickoff(2, bears, deadline_of(1)) fails e
      and e.message == "Bears at Lions has to kick off after week 1's deadline."
    club.set_kickoff(2, bears, march(7, 18, 1))
    out_of_date: Edit<Moment?> = Edit.of(march(11, 20), none)
    expect club.ann.send(Server.schedule.set_kickoff(club.id, 2, bears, lions, out_of_date)) fails e
      and e.code == "changed_elsewhere"
    expect club.ann.send(Server.schedule.set_kickoff(club.id, 2, jets, lions, out_of_date)) fails e
      and e.message == "That game has been removed."
    expect club.game(2, bears).value.kickoff == march(7, 18, 1)
  })
}

// ## Through the page

test "the commissioner adds, moves and clears kickoffs, and the games are listed by them"
    with test_tabs {
  play(() => {
    club = new_club()
    club.add_empty_week(1)
    tab = club.tab_in("America/New_York", "Ann", "games")
    for (away, home, kickoff) in [
      ("Jets", "Bills", ""),
      ("Rams", "Colts", "2027-03-08T15:00"),
      ("Bears", "Lions", "2027-03-08T15:00"),
    ] {
      tab.type("Away team", away)
      tab.type("Home team", home)
      tab.type("Kickoff (optional)", kickoff)
      tab.click("Add the game")
    }

    expect club.week(1).games.map(game => game.kickoff) == [none, march(8, 20), march(8, 20)]
    expect tab.texts(css(".game-row p")) == ["Rams at Colts", "Bears at Lions", "Jets at Bills"]

    tab.click("Move kickoff of Bears at Lions")
    tab.type("Kicks off at", "2027-03-01T04:59")
    tab.click("Save")
    expect tab.is_visible(too_soon("Bears at Lions"))
    tab.type("Kicks off at", "2027-03-04T15:00")
    tab.click("Save")
    tab.click("Set kickoff of Jets at Bills")
    tab.type("Kicks off at", "2027-03-09T13:30")
    tab.click("Save")
    tab.click("Move kickoff of Rams at Colts")
    if each(true, false) {
      tab.click("Clear kickoff")
    } else {
      tab.type("Kicks off at", "")
      tab.click("Save")
    }

    expect tab.texts(css(".game-row p")) == ["Bears at Lions", "Jets at Bills", "Rams at Colts"]
    expect plain_texts(tab, ".kickoff") == ["Thu, Mar 4, 3:00 PM", "Tue, Mar 9, 1:30 PM"]
  })
}

test "as a game kicks off, Games asks for its result, and offers no change to it" with test_tabs {
  play(() => {
    club = new_club()
    club.add_week(1)
    club.set_kickoff(1, bears, march(4, 20))
    wait_until(march(4, 20) - 10s)
    tab = club.open_games()
    changes = ["Move kickoff of Bears at Lions", "Remove Bears at Lions", "Remove week"]
    expect changes.all(label => tab.is_visible(label)) and not tab.is_visible("Lions won")
    wait(13s)
    expect not changes.any(label => tab.is_visible(label)) and not tab.is_visible("Jets won")
    expect plain_texts(tab, ".kickoff > *") == ["Thu, Mar 4, 8:00 PM", "Locked"]
    tab.click("Lions won")
    expect club.game(1, bears).value.result is :home_won
  })
}

test "both deadline forms explain early games, and don't ask for a time before the first"
    with test_tabs {
  play(() => {
    club = club_with_kickoffs()
    tab = club.open_games()
    tab.click(each("Add a week", "Move deadline"))
    expect tab.has_text(css("dialog form"), "Give any earlier game a kickoff, and it locks then")
    expect not tab.has_text(css("dialog form"), "first game")
  })
}

test "the house rules explain kickoffs" with test_tabs {
  play(() => {
    club = new_club()
    expect club.bo.open_tab("/pools/{club.id}/about")
      .has_text(css(".house-rules"), "A game locks at its kickoff")
  })
}
