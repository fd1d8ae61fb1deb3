// Every player's pick in every week so far.
import fields
import icons { Icon }
import unicode
import extra/data_table
import ../../share/prospects { my_prospect }
import ../../share/seasons { Season }
import ./outcomes { OutcomeIcon }
import ./team_styles { TeamName }

pub data GridRow { player: Int, name: Text, out_in: Int? }

pub GridRow is fields.Fields

// Those who have lasted longest come first.
fn rows_of(season: Season) -> List<GridRow> {
  rows = List.filled_by(season.players.size, player => GridRow {
    player,
    name: season.players[player].name,
    out_in: season.out_in(player),
  })

  rows.sorted_by(row => (row.out_in is not none, -(row.out_in else 0), unicode.name_key(row.name)))
}

// The latest week comes first, so that it shows on a phone without scrolling.
fn columns_of(season: Season) -> List<data_table.Column> {
  has_next = season.next_week is not none and season.winner() is none
  week_count = if has_next { season.rounds.size + 1 } else { season.rounds.size }
  weeks = List.filled_by(
    week_count,
    i => data_table.column("{i + 1}", "Week {i + 1}", width: 160, has_data: false),
  )
  [data_table.column("name", "Player", width: 120)] + weeks.reversed()
}

pub view StandingsGrid(season: Season) {
  live rows = rows_of(season)
  live columns = columns_of(season)
  live table = data_table.table(@rows, row => "{row.player}", @columns, is_paged: false)

  <data_table.Table
    table={@table}
    label="Standings"
    class="pin-first board standings"
    cards={false}
  >
    view cell(row, field) {
      match field.to_int() {
        some(number) => <PickCell season={season} row={row} number={number}/>
        none => <NameCell season={season} row={row}/>
      }
    }
  </data_table.Table>
}

view NameCell(season: Season, row: GridRow) {
  <div class="fan" class.out={row.out_in is not none}>
    <b>
      if row.player == season.me { {season.name_me("{row.name} (you)")} } else { {row.name} }
    </b>
    <small>
      if row.out_in is some(number) { "Out in week {number}" } else { "Alive" }
    </small>
  </div>
}

view PickCell(season: Season, row: GridRow, number: Int) {
  if season.entry(row.player, number) is some(entry) {
    <span class="pick outcome-{entry.outcome.name}">
      if entry.team is some(team) {
        <TeamName teams={season.teams} team={team}/>
      } else {
        {outcomes.describe_no_pick(season, number)}
      }
      <OutcomeIcon outcome={entry.outcome}/>
    </span>
  } else if number == season.next_week and row.out_in is none {
    if row.player == season.me {
      <MyNextPick season={season} number={number}/>
    } else {
      <RivalsNextPick season={season} player={row.player} number={number}/>
    }
  }
}

view MyNextPick(season: Season, number: Int) {
  match my_prospect(season, number) {
    :picked(pick) | :locked(pick) | :no_games(some(pick), _) | :no_team_left(some(pick)) => {
      <span class="pick sealed" data-tip="Only you can see this">
        <TeamName teams={season.teams} team={pick.team}/><Icon name={icons.eye_off}/>
      </span>
    }
    :no_games(none, _) => <span class="pick muted">"No games"</span>
    :no_team_left(none) => <span class="pick muted">"No team left"</span>
    :to_pick(_) => <span class="pick muted">"Not yet"</span>
  }
}

// Of a rival, the standings tell only whether they've picked, and whether anyone could.
view RivalsNextPick(season: Season, player: Int, number: Int) {
  if season.players.get(player)?.has_picked == true {
    <span class="pick sealed" data-tip="Hidden until the deadline">
      "Picked"<Icon name={icons.eye_off}/>
    </span>
  } else {
    <span class="pick muted">
      if season.has_game_on_offer(number) { "Not yet" } else { "No games" }
    </span>
  }
}
