@import "stet/look";

/* The build works out the page's colors from this one. */
@palette { color: #15803d }

:root {
  --radius: 0.6rem;
  --turf: #0c3320;
  --gold: #fbbf24;
  --safe-tint: light-dark(#dcfce7, #12391f);
  --loss-tint: light-dark(#fee2e2, #451a1a);
  --spared-tint: light-dark(#fef3c7, #42320c);
}

h1 { font-weight: 800; letter-spacing: -0.02em }
.row > .grow { flex: 1 1 14rem; width: auto; max-width: none }
.player-row { align-items: center; gap: 0.75rem }
.brand { font-weight: 800; white-space: nowrap }
.shell > header a:has(.avatar) { text-decoration: none }
@media (48rem < width < 58rem) { .shell > header nav svg { display: none } }

/* A name is never cut short, since its end may be all that tells it from another. So whatever can
   show one wraps, within a word if it has to. Add to these lists, and set wrapping nowhere else. */

/* A team's or a player's name by itself. */
.team-name, .player-name, .fan b, .teams-left thead th:nth-child(n + 3) > *,
/* Parts of a screen whose words can include a team's, a player's or a pool's name. */
hgroup, .pool-card, .scoreboard, .board td, .backers li, .pick-button, .results button, .final-result,
/* Stet's own parts, whose warnings, refusals, questions and choices can quote a name or a pasted line. */
.alert, form, dialog, select {
  white-space: normal;
  overflow-wrap: anywhere;
}

/* These would otherwise be one line high. */
select, .results button, .final-result { height: auto }

/* A dark panel that's striped like a mown field. */
.turf {
  padding: clamp(1.25rem, 4vw, 2rem);
  border-radius: calc(var(--radius) * 1.6);
  color: #fff;
  background: repeating-linear-gradient(100deg, #0000 0 5rem, #ffffff08 5rem 10rem), var(--turf);
}
.turf h1 { font-size: clamp(1.75rem, 5vw, 2.6rem); line-height: 1.1 }
.turf > svg { width: 3rem; height: 3rem; color: var(--gold) }

.turf :is(button, .button) { width: fit-content; color: #fff; background: #ffffff26 }
.turf :is(button, .button).gold { color: #1c1500; background: var(--gold); font-weight: 700 }

.tiles { display: grid; grid-template-columns: repeat(auto-fill, minmax(min(19rem, 100%), 1fr)); gap: 0.75rem; margin: 0; padding: 0; list-style: none }
.pool-card { --gap: 0.5rem; height: 100%; align-items: start; justify-items: start; align-content: start; text-decoration: none }
.pool-card h2 { font-size: 1.35rem }
.pool-card:hover h2 { color: var(--gold) }
.pool-card .badge { color: #fff; background: #ffffff26 }
.pool-card .badge.gold { color: #1c1500; background: var(--gold) }

.team { display: inline-flex; align-items: center; gap: 0.4em; min-width: 0; max-width: 100%; font-weight: 600 }
.pennant { flex: none; width: 0.85em; height: 0.75em; clip-path: polygon(0 0, 100% 50%, 0 100%) }

.kickoff { display: flex; flex-wrap: wrap; gap: 0 0.75em; color: var(--muted-foreground) }
.kickoff .lock { display: inline-flex; align-items: center; gap: 0.3em; font-weight: 600 }

.house-rules { display: grid; gap: 0.85rem; margin: 0; padding: 0; list-style: none }
.house-rules li { display: flex; gap: 0.75rem }
.house-rules svg { flex: none; margin-top: 0.2em; color: var(--primary-text) }
.turf .house-rules svg { color: var(--gold) }

/* A row of weeks, which scrolls sideways. */
.week-tabs { display: flex; gap: 0.4rem; padding: 3px 3px 0.5rem; border: 0; box-shadow: none; overflow-x: auto }
.week-tabs [role=tab] { flex: none; justify-content: start; height: auto; min-width: 6.5rem; max-width: 14rem; margin: 0; padding: 0.5rem 0.75rem; border: 1px solid var(--border); border-radius: var(--radius); color: var(--foreground); background: var(--card) }
.week-tabs [aria-selected=true] { border-color: var(--primary); box-shadow: 0 0 0 1px var(--primary) }
.week-summary { display: grid; gap: 0.1rem; justify-items: start; text-align: start; scroll-margin-inline: 5rem }
.week-summary small { display: flex; align-items: center; gap: 0.35em; color: var(--muted-foreground) }

.outcome-icon { display: inline-flex }

/* The standings */
.scoreboard { display: flex; flex-wrap: wrap; gap: 1.25rem 2rem; align-items: center }
.scoreboard > * { --gap: 0.6rem; flex: 3 1 20rem; min-width: 0 }
.scoreboard .my-status { flex: 1 1 19rem; padding: 1.1rem; border-radius: var(--radius); background: #00000040 }
.eyebrow { font-size: 0.8rem; font-weight: 700; letter-spacing: 0.1em; text-transform: uppercase; color: var(--gold) }
.crowd { display: flex; flex-wrap: wrap; color: #ffffff38 }
.crowd svg { width: 1.9rem; height: 1.9rem; margin-inline: -0.15rem }
.crowd .standing { color: var(--gold) }

.outcome-won, .unspent { --tint: var(--safe-tint) }
.outcome-called_off, .outcome-no_games { --tint: var(--spared-tint) }
.outcome-pending { --tint: var(--muted) }
.outcome-lost, .outcome-drew, .outcome-missed { --tint: var(--loss-tint) }

.board { max-height: 80dvh }
.board td:has(.pick, .pick-button) { padding-inline: 0.25rem }
.board thead th:not(:first-child) { padding-inline-start: 0.75rem }
.fan { display: grid; line-height: 1.25 }
.fan small { color: var(--primary-text) }
.fan.out > * { font-weight: 400; color: var(--muted-foreground) }
.pick { display: flex; gap: 0.6em; align-items: center; justify-content: space-between; max-width: 9.5rem; padding: 0.3rem 0.55rem; border-radius: 0.4rem; background: var(--tint) }
.pick.unspent { max-width: 7rem }
.pick.sealed { outline: 1px dashed var(--muted-foreground); outline-offset: -1px }

/* A phone has room for the latest played week, and for the first rival. Long names wrap to fit. */
@media (width < 32rem) {
  :is(.standings, .teams-left) table { width: 100%; min-width: 0; font-size: 0.8125rem }
  :is(.standings, .teams-left) tr > :first-child { padding-inline-end: 0.25rem }
  :is(.standings, .teams-left) .pick { gap: 0.25em; padding-inline: 0.4rem }
  .standings thead th { width: 33vw }
  .standings thead th:first-child { width: 25vw }
  .standings .pennant { display: none }
  .teams-left thead th { width: 21vw }
  .teams-left thead th:first-child { width: 28vw }
  .teams-left thead th:nth-child(n + 3) { padding-inline: 0.65rem 0 }
}

.backers { display: grid; gap: 0.75rem; padding: 0; list-style: none }
.backers li { display: grid; grid-template-columns: 8.5rem 1fr; gap: 0.1rem 0.5rem; align-items: center }
.backers small { grid-column: 2 }
.bar { display: flex; align-items: center; justify-content: space-between; min-width: 3rem; padding: 0.2rem 0.55rem; border-radius: 0.4rem; background: var(--tint) }

/* Picking */
.matchup { display: grid; grid-template-columns: 1fr auto 1fr; gap: 0.3rem; align-items: center; padding: 0.3rem; border: 1px solid var(--border); border-radius: calc(var(--radius) + 0.3rem); background: var(--card); align-content: end }
.matchup.removed { grid-template-columns: 1fr }
.matchup .kickoff { grid-column: 1 / -1; justify-content: space-between; padding: 0.15rem 0.6rem 0 }
.pick-button { display: grid; gap: 0.1rem; background: var(--muted); justify-content: start; justify-items: start; width: 100%; min-width: 0; padding: 0.5rem; border: 2px solid transparent; border-radius: var(--radius); text-align: start; cursor: pointer }
.pick-button small { font-size: 0.75rem; color: var(--muted-foreground) }
.pick-button:enabled:hover { border-color: var(--primary) }
.pick-button:disabled { opacity: 0.6; background: none; cursor: default }
.pick-button[aria-pressed=true] { opacity: 1; border-color: var(--primary); color: #fff; background: var(--turf) }
.pick-button[aria-pressed=true] small { color: var(--gold) }
.pick-button.penciled[aria-pressed=true] { border-style: dashed; color: inherit; background: var(--safe-tint) }
.pick-button.penciled[aria-pressed=true] small { color: inherit }
.board .pick-button { display: block; padding: 0.2rem 0.45rem }

/* Pasting games */
form:has(.game-list) { align-content: start }
.game-list { min-height: 6.5rem }
.ignored { display: block }
.ignored ul { margin-block: 0.4rem 0; columns: 16rem }

/* A game's row on Games has its title, and then its buttons, which go under it if they don't fit. */
.game-row { flex-wrap: wrap }
.game-title .badge { margin-block: 0.1rem }
/* A count that doesn't fit beside its team's name goes under it. */
.backed-team { display: inline-flex; flex-wrap: wrap; align-items: center; gap: 0 0.4em; max-width: 100% }

/* The buttons for its result: one to call it off, and all four once it has locked. */
.results { display: grid; flex: 0 1 auto; gap: 0.35rem }
.results:not(.all-four) { grid-template-columns: minmax(5.5rem, auto) }
.results [aria-pressed=true] { border-color: var(--primary); color: var(--primary-foreground); background: var(--primary) }
/* A result that names a team shrinks to fit the row. */
.results button, .final-result { min-width: 0; max-width: 100% }

/* With room, the four are in a line, and the two that name a team are wider. */
@media (width >= 40rem) {
  .game-title { flex: 1 1 10rem }
  .results.all-four { grid-template-columns: repeat(2, minmax(9rem, auto)) repeat(2, minmax(5.5rem, auto)) }
}

/* On a phone, the title has a line to itself, and the four are two by two. */
@media (width < 40rem) {
  .game-title { flex: 1 1 100% }
  .results.all-four { grid-template-columns: 1fr 1fr; width: 100% }
}

/* Signing in and joining */
.welcome { display: grid; grid-template-columns: repeat(auto-fit, minmax(min(20rem, 100%), 1fr)); gap: 1.5rem; align-items: center; align-content: center; max-width: 58rem; margin-inline: auto }
main.welcome { min-height: 100dvh; padding: 1rem }
.sign-in { width: 100%; max-width: 24rem; margin-inline: auto }
.signed-out { visibility: hidden }
.sign-in-again { width: 26rem; border: 0; background: none; box-shadow: none }
.sign-in-again[open] { display: grid; gap: 1rem }
.sign-in-again > .row { order: -1 }
.sign-in-again::backdrop { background: var(--background) }
fieldset[name=code] { display: contents }
