// Which teams each remaining player has left.
import fields
import extra/data_table
import ../../share/naming { TeamId }
import ../../share/seasons { Season }
import ../../src/board
import ./pool_layout { Heading, PoolLayout }
import ./team_styles { TeamName }

// `rivals` is how many of them still have this team.
pub data TeamRow { team: TeamId, name: Text, rivals: Int }

pub TeamRow is fields.Fields

pub fn team_rows(season: Season) -> List<TeamRow> {
  List.filled_by(season.teams.size, team => TeamRow {
    team,
    name: season.teams[team],
    rivals: season.rivals_with(team),
  })
}

pub fn team_columns() -> List<data_table.Column> {
  [
    data_table.column("name", "Team", width: 140),
    data_table.column("rivals", "Rivals with it", width: 120),
  ]
}

// The viewer's own column comes first, even if they're out.
fn player_columns(season: Season) -> List<data_table.Column> {
  ([season.me] + season.rivals()).map(player => {
    name = if player == season.me { "You" } else { season.players[player].name }
    data_table.column("{player}", name, width: 120, has_data: false)
  })
}

view TeamsScreen(pool_id: Text) at "/pools/{pool_id}/teams" in PoolLayout {
  live season = await Server.board.season(pool_id)
  live rows = team_rows(@season)
  live columns = team_columns() + player_columns(@season)
  live table = data_table.table(
    @rows,
    row => "{row.team}",
    @columns,
    default_sort: "rivals,name",
    is_paged: false,
  )

  <Heading title="Teams left" pool_name={@season.pool_name}/>
  <p class="muted">
    "What everyone who is still in can use. A pick shows here once its deadline has passed."
  </p>
  <data_table.Table table={@table} label="Teams left" class="pin-first board" cards={false}>
    view cell(row, field) {
      match field.to_int() {
        some(player) => match @season.used_in(player, row.team) {
          some(number) => <span class="pick muted">"Week {number}"</span>
          none => <span class="pick unspent">"Has it"</span>
        }
        none => <TeamCell season={@season} row={row} field={field}/>
      }
    }
  </data_table.Table>
}

pub view TeamCell(season: Season, row: TeamRow, field: Str) {
  if field == "name" {
    <TeamName teams={season.teams} team={row.team}/>
  } else {
    "{row.rivals} of {season.rivals().size}"
  }
}
