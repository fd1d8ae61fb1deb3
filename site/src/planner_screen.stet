// All of a player's unspent teams against all of the open weeks, for planning ahead.
import fields
import icons { Icon }
import extra/data_table
import ../../share/games { Week }
import ../../share/naming { TeamId }
import ../../share/seasons { Season }
import ../../src/board
import ./pick_button { PickButton }
import ./pool_layout { Heading, PoolLayout }
import ./team_styles { TeamName }

pub data PlannerRow { team: TeamId, name: Text }

pub PlannerRow is fields.Fields

fn rows_of(season: Season) -> List<PlannerRow> {
  rows = List.filled_by(season.teams.size, team => PlannerRow { team, name: season.teams[team] })
  rows.filter(row => season.used_in(season.me, row.team) is none)
}

fn week_columns(season: Season) -> List<data_table.Column> {
  open_weeks = season.weeks.filter(week => season.is_open(week.number))
  open_weeks.map(
    week => data_table.column("{week.number}", "Week {week.number}", width: 136, has_data: false)
  )
}

view PlannerScreen(pool_id: Text) at "/pools/{pool_id}/picks/planner" in PoolLayout {
  live season = await Server.board.season(pool_id)
  live rows = rows_of(@season)
  live columns = [data_table.column("name", "Team", width: 136)] + week_columns(@season)
  live table =
    data_table.table(@rows, row => "{row.team}", @columns, default_sort: "name", is_paged: false)

  <Heading title="Season planner" pool_name={@season.pool_name}>
    <a class="button" href="/pools/{pool_id}/picks">"One week at a time"</a>
  </Heading>
  match @season.picking_refusal() {
    some(reason) => <p class="alert">{reason}</p>
    none => <p class="muted">
      "Your unspent teams, and who they play. Press a game to put that row's team down for that week."
    </p>
  }
  <data_table.Table table={@table} label="Season planner" class="pin-first board" cards={false}>
    view cell(row, field) {
      match field.to_int() {
        some(number) => if @season.weeks.get(number - 1) is some(week) {
          <Fixture season={@season} week={week} team={row.team}/>
        }
        none => <TeamName teams={@season.teams} team={row.team}/>
      }
    }
  </data_table.Table>
}

view Fixture(season: Season, week: Week, team: TeamId) {
  if week.game_of(team) is some(game) {
    <PickButton season={season} number={week.number} game={game} team={team}>
      if season.is_locked(week.number, team) {
        <Icon name={icons.lock}/>
        if season.my_pick(week.number) == team { " Locked pick" } else { " Locked" }
      } else if game.result is :called_off {
        "Called off"
      } else if team == game.home {
        "v {season.teams[game.away]}"
      } else {
        "at {season.teams[game.home]}"
      }
    </PickButton>
  } else if season.my_pick(week.number) == team {
    <PickButton season={season} number={week.number} game={none} team={team}>
      "Game removed"
    </PickButton>
  } else {
    <span class="pick muted">"No game"</span>
  }
}
