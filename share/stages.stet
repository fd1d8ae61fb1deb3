// How far a pool has got, which decides whether its players and its teams' names can still change.

// With `kicked_off`, a game has locked, though the first deadline is still to come.
pub type Stage = nothing_locked | kicked_off | past_first_deadline

// Why no team can be renamed, or none if one can.
pub table renaming_refusal(stage: Stage) -> Str? {
  :nothing_locked      => none
  :kicked_off          => "A game has kicked off, so the teams' names are fixed."
  :past_first_deadline => "The first deadline has passed, so the teams' names are fixed."
}
