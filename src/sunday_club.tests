// The pool that most scenes are played in. Ann is its commissioner, and Bo and Cy have joined.
import calls { Edit, Seen }
import test_tabs { BrowserTab, open_blank_tab }
import time
import server/backend { fake_user }
import server/scenarios { TestClient, wait }
import ../share/games { Game, Matchup, Result, Week }
import ../share/naming { TeamName }
import ../share/seasons { Season }
import ./account { joined, sign_in_by_form }
import ./board
import ./picks
import ./players
import ./pools
import ./schedule
import ./state { Player, Pool, State }

pub const bears = 0
pub const lions = 1
pub const jets = 2
pub const bills = 3
pub const rams = 4
pub const colts = 5

pub const team_names: List<TeamName> = ["Bears", "Lions", "Jets", "Bills", "Rams", "Colts"]

pub data Club { id: Text, ann: TestClient, bo: TestClient, cy: TestClient }

// It has no weeks yet.
pub fn new_club() -> Club {
  ann = joined("Ann")
  id = ann.send(Server.pools.start("Sunday Club", team_names))
  club = Club { id, ann, bo: joined("Bo"), cy: joined("Cy") }
  _ = club.bo.send(Server.players.join(club.invitation()))
  _ = club.cy.send(Server.players.join(club.invitation()))
  club
}

pub fn Club.invitation(self) -> Text {
  @ann.send(Server.pools.about(@id)).invitation else panic("the commissioner has it")
}

pub fn Club.id_of(self, name: Str) -> Text {
  everyone = @ann.send(Server.players.list(@id))
  everyone.first_where(player => player.name == name)?.id else panic("they aren't in the pool")
}

pub fn rename(player: TestClient, name: Str) {
  was = player.send(Server.account.my_name())
  _ = player.send(Server.account.rename(Edit.of(was, account.UserName(name))))
}

// ## Time

// Sundays at 18:00 UTC, from March 7. A scene starts on the Monday before.
pub fn deadline_of(number: Int) -> Moment {
  (time.parse("2027-03-07T18:00:00Z") else never) + 168h * (number - 1)
}

// A time in March 2027, in UTC. The 4th is week 1's Thursday, and the 7th is its Sunday.
pub fn march(day: Int, hour: Int, minute: Int = 0) -> Moment {
  deadline_of(1) + 24h * (day - 7) + 1h * (hour - 18) + 1m * minute
}

pub fn wait_until(at: Moment) { wait(at - Clock.now()) }

pub fn pass_deadline(number: Int) { wait_until(deadline_of(number)) }

// ## The schedule

const usual_games: List<Matchup> = [
  Matchup { away: bears, home: lions },
  Matchup { away: jets, home: bills },
  Matchup { away: rams, home: colts },
]

// It has three weeks of those games.
pub fn scheduled_club() -> Club {
  club = new_club()
  for number in 1..=3 { club.add_week(number) }
  club
}

// Di joins too. The picks are Ann's, Bo's, Cy's and Di's for week 1.
pub fn club_of_four(picks: [Int]) -> (Club, TestClient) {
  (club, di) = (scheduled_club(), joined("Di"))
  _ = di.send(Server.players.join(club.invitation()))
  for i, team in picks { club.pick([club.ann, club.bo, club.cy, di][i], 1, team) }
  (club, di)
}

// Bears at Lions is on the Thursday before the deadline, and Rams at Colts on the Monday after.
pub fn games_with_kickoffs(number: Int) -> List<Matchup> {
  [
    Matchup { away: bears, home: lions, kickoff: march(7 * number - 3, 20) },
    Matchup { away: jets, home: bills },
    Matchup { away: rams, home: colts, kickoff: march(7 * number + 1, 20) },
  ]
}

// It has three weeks of those games.
pub fn club_with_kickoffs() -> Club {
  club = new_club()
  for number in 1..=3 { club.add_week(number, games: games_with_kickoffs(number)) }

  club
}

// The same pool's rows, under the id "club". A scene's requests take a moment to arrive, so a test
// of an exact time calls the mutations on these.
pub fn rows_with_kickoffs() -> State {
  var db = State {}
  (teams, now) = (team_names.map(name => "{name}"), march(1, 9))
  db.pools.put("club", Pool { name: "Club", commissioner_id: "ann", invitation: "", teams })
  for id in ["ann", "bo", "cy"] { db.players.put(("club", id), Player { joined_at: now }) }
  for number in 1..=3 {
    schedule.add_week(fake_user("ann"), edit db, now, "club", number, deadline_of(number))
    schedule.add_games(fake_user("ann"), edit db, now, "club", number, games_with_kickoffs(number))
  }

  db
}

pub fn saved_game(db: State, team: Int) -> Seen<Game> {
  Seen.of(db.weeks_of("club")[0].game_of(team) else panic("that team has no game in week 1"))
}

pub fn Club.week(self, number: Int) -> Week {
  @ann.send(Server.schedule.list(@id))[number - 1].week
}

pub fn Club.game(self, number: Int, team: Int) -> Seen<Game> {
  Seen.of(@week(number).game_of(team) else panic("that team has no game"))
}

// Unless it's given another, its deadline is its Sunday's.
pub fn Club.add_empty_week(self, number: Int, deadline: Moment? = none) {
  @ann.send(Server.schedule.add_week(@id, number, deadline else deadline_of(number)))
}

pub fn Club.add_week(self, number: Int, deadline: Moment? = none, games: [Matchup] = usual_games) {
  @add_empty_week(number, deadline: deadline)
  @add_games(number, games)
}

pub fn Club.move_deadline(self, number: Int, to: Moment) -> Moment {
  @ann.send(Server.schedule.move_deadline(@id, number, Edit.of(@week(number).deadline, to)))
}

pub fn Club.remove_week(self, number: Int) {
  @ann.send(Server.schedule.remove_week(@id, Seen.of(@week(number))))
}

pub fn Club.add_games(self, number: Int, games: [Matchup]) {
  @ann.send(Server.schedule.add_games(@id, number, games))
}

pub fn Club.remove_game(self, number: Int, team: Int) {
  @ann.send(Server.schedule.remove_game(@id, number, @game(number, team)))
}

pub fn Club.set_kickoff(self, number: Int, team: Int, to: Moment?) {
  Game { away, home, kickoff, .. } = @game(number, team).value
  _ = @ann.send(Server.schedule.set_kickoff(@id, number, away, home, Edit.of(kickoff, to)))
}

pub fn Club.enter(self, number: Int, team: Int, result: Result) {
  @ann.send(Server.schedule.set_result(@id, number, @game(number, team), result))
}

pub fn Club.enter_winners(self, number: Int, winners: [Int]) {
  for team in winners {
    @enter(number, team, if @game(number, team).value.home == team { :home_won } else { :away_won })
  }
}

pub fn Club.call_off_all(self, number: Int) {
  for game in @week(number).games {
    if game.result is not :called_off { @enter(number, game.home, :called_off) }
  }
}

// ## Picks

pub fn Club.pick(self, player: TestClient, number: Int, team: Int) {
  player.send(Server.picks.choose(@id, number, team))
}

// For Ann, Bo and Cy, in that order. A shorter list leaves the rest with no pick.
pub fn Club.pick_all(self, number: Int, teams: [Int]) {
  for i, team in teams { @pick([@ann, @bo, @cy][i], number, team) }
}

pub fn Club.play_week(self, number: Int, teams: [Int], winners: [Int]) {
  @pick_all(number, teams)
  pass_deadline(number)
  @enter_winners(number, winners)
}

pub fn Club.season(self, player: TestClient) -> Season { player.send(Server.board.season(@id)) }

pub fn Club.still_in(self) -> List<Text> {
  season = @season(@ann)
  season.still_in().map(player => season.players[player].name)
}

// ## The page

pub fn Club.open_games(self) -> BrowserTab { @ann.open_tab("/pools/{@id}/games") }

// Opens one of the pool's screens, for someone in another time zone.
pub fn Club.tab_in(self, zone: Str, name: Str, screen: Str) -> BrowserTab {
  tab = open_blank_tab(browser: name)
  tab.set_time_zone(zone)
  tab.visit("/pools/{@id}/{screen}")
  sign_in_by_form(tab, name, "a-password")
  tab
}
