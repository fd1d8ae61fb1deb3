// Compares the standings that the server works out from its tables with a plain model's.
import server/backend { fake_user }
import server/private_rows { Private }
import ../share/games { Game, Result, Week }
import ./board
import ./schedule
import ./state { Pick, Player, Pool, State }

table Fate   | result: Result {
  wins       | :home_won
  loses      | :away_won
  draws      | :draw
  rained_off | :called_off
  forgets    | :home_won
}

// `weeks` has each player's fate in each week. They back the home team in that fate's game.
fn rows_for(weeks: [List<Fate>], player_count: Size) -> State {
  var db = State {}
  ids = List.filled_by(player_count, player => player.zero_pad(3))
  db.pools.put("club", Pool { name: "Club", commissioner_id: ids[0], invitation: "", teams: [] })
  for id in ids {
    db.players.put(("club", id), Player { joined_at: Moment.epoch() })
  }

  for i, fates in weeks {
    games = Fate.all.map(fate => Game {
      away: 2 * Int(fate),
      home: 2 * Int(fate) + 1,
      result: fate.result,
      changed_at: Moment.epoch(),
    })

    db.weeks.put(("club", i + 1), Week { number: i + 1, deadline: Moment.epoch() + 1h * i, games })
    for player, fate in fates {
      if fate is :forgets { continue }
      db.picks.put(("club", ids[player], i + 1), Private(ids[player], Pick {
        team: games[Int(fate)].home,
      }))
    }
  }

  db
}

fn weeks_out_on_server(weeks: [List<Fate>], player_count: Size) -> List<Int?> {
  db = rows_for(weeks, player_count)
  season = board.season(fake_user("000"), db, Moment.epoch() + 100h, "club")
  List.filled_by(player_count, player => season.out_in(player))
}

fn weeks_out_by_model(weeks: [List<Fate>], player_count: Size) -> List<Int?> {
  var out_in: List<Int?> = List.filled(player_count, none)
  for i, fates in weeks {
    alive = List.filled_by(player_count, player => player).filter(player => out_in[player] is none)
    losers = alive.filter(player => fates[player] is :loses | :draws | :forgets)
    if losers.size == alive.size { continue }
    for player in losers { out_in[player] = i + 1 }
  }

  out_in
}

test "any season of four players ends as the model says" (drawn: List<(Fate, Fate, Fate, Fate)>) {
  weeks: List<List<Fate>> = drawn.first_items(60).map(((a, b, c, d)) => [a, b, c, d].list())
  expect weeks_out_on_server(weeks, 4) == weeks_out_by_model(weeks, 4)
}

test "in the largest pool, one player goes out each week" {
  weeks = List.filled_by(60, i => List.filled_by(200, player => if player == i {
    Fate.loses
  } else {
    Fate.wins
  }))

  out_in = weeks_out_on_server(weeks, 200)
  expect out_in[0] == 1 and out_in[59] == 60 and out_in.count(week => week is none) == 140
  listed = schedule.list(fake_user("000"), rows_for(weeks, 200), Moment.epoch() + 100h, "club")
  expect listed.map(it => it.backed_teams.size) == List.filled_by(60, i => 200 - i)
}
