// Which teams each remaining player has left.
import fields
import extra/data_table
import ../../share/naming { TeamId }
import ../../share/seasons { Season }
import ../../src/board
import ./pool_layout { Heading, PoolLayout }
import ./team_styles { TeamName }

// `rivals` is how many of them still have this team.
pub data TeamRow { team: TeamId, name: Text, rivals: Int }

pub TeamRow is fields.Fields

fn rows_of(season: Season) -> List<TeamRow> {
  rows = List.filled_by(season.teams.size, team => TeamRow {
    team,
    name: season.teams[team],
    rivals: season.rivals_with(team),
  })

  rows.sorted_by(row => row.name)
}

// The viewer's own column comes first, even if they're out.
fn columns_of(season: Season) -> List<data_table.Column> {
  players = ([season.me] + season.rivals()).map(player => {
    name = if player == season.me { season.name_me("You") } else { season.players[player].name }
    data_table.column("{player}", name, width: 120, has_data: false)
  })

  [data_table.column("name", "Team", width: 136), data_table.column("rivals", "Rivals", width: 88)]
    + players
}

view TeamsScreen(pool_id: Text) at "/pools/{pool_id}/teams" in PoolLayout {
  live season = await Server.board.season(pool_id)
  live rows = rows_of(@season)
  live columns = columns_of(@season)
  live table =
    data_table.table(@rows, row => "{row.team}", @columns, default_sort: "rivals", is_paged: false)

  <Heading title="Teams left" pool_name={@season.pool_name}/>
  <p class="muted">
    "How many of your remaining rivals still have each team, and who. A pick counts once its deadline has passed."
  </p>
  <data_table.Table
    table={@table}
    label="Teams left"
    class="pin-first board teams-left"
    cards={false}
  >
    view cell(row, field) {
      match field.to_int() {
        some(player) => match @season.used_in(player, row.team) {
          some(number) => <span class="pick muted">"Used week {number}"</span>
          none => <span class="pick unspent">"Has it"</span>
        }
        none if field == "name" => <TeamName teams={@season.teams} team={row.team}/>
        none => "{row.rivals} of {@season.rivals().size}"
      }
    }
  </data_table.Table>
}
