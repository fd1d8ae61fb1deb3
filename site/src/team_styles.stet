// The teams that a pool can start with, and how any team is shown.
import ../../share/naming { TeamId }

pub const football_teams: List<(Text, Literal)> = [
  ("49ers", "#aa0000"), ("Bears", "#c83803"), ("Bengals", "#fb4f14"), ("Bills", "#1d4fb8"),
  ("Broncos", "#f26a1b"), ("Browns", "#7a4420"), ("Buccaneers", "#d50a0a"),
  ("Cardinals", "#97233f"), ("Chargers", "#0080c6"), ("Chiefs", "#e31837"), ("Colts", "#1a4f9c"),
  ("Commanders", "#7c2230"), ("Cowboys", "#27478f"), ("Dolphins", "#008e97"), ("Eagles", "#0b6169"),
  ("Falcons", "#a71930"), ("Giants", "#23409a"), ("Jaguars", "#007a8c"), ("Jets", "#176b4d"),
  ("Lions", "#0076b6"), ("Packers", "#2c5a3f"), ("Panthers", "#0085ca"), ("Patriots", "#1c3d6e"),
  ("Raiders", "#8a9296"), ("Rams", "#1a4bc0"), ("Ravens", "#4a2f9e"), ("Saints", "#c2a766"),
  ("Seahawks", "#69be28"), ("Steelers", "#ffb612"), ("Texans", "#b31b34"), ("Titans", "#4b92db"),
  ("Vikings", "#62309f"),
]

const spare_colors: List<Literal> = [
  "#dc2626", "#2563eb", "#16a34a", "#d97706", "#7c3aed", "#0891b2", "#db2777", "#64748b",
]

fn color_of(name: Str, team: TeamId) -> Literal {
  known = football_teams.first_where(((known_name, _)) => known_name == name)
  known?.1 else spare_colors[team % spare_colors.size]
}

pub view TeamName(teams: [Text], team: TeamId) {
  <span class="team">
    <span class="pennant" style.background-color={color_of(teams[team], team)}></span>
    <span class="team-name">{teams[team]}</span>
  </span>
}
