# Notes

A game *locks* at its kickoff or its week's deadline, whichever is first. It needn't have a kickoff.

## Rules that must always hold

### Who may see and do what
| Who | May see | May do |
|-|-|-|
| A visitor | Nothing | Create an account, and sign in |
| Anyone signed in | The name, commissioner and size of a pool whose invitation they hold | Start a pool, or join one by its invitation |
| A player | Their pool's players, games and results, their own picks, and others' picks after each deadline | Pick and pencil in for themselves, and leave |
| The commissioner, who plays too | What a player sees, and the invitation | Enter teams, games, kickoffs, deadlines and results, remove a player, and rename or delete the pool |
| The site's staff and admins | Everyone's name and email address, and nothing of a pool that they aren't in | Invite and disable accounts. Admins give roles |

### Picks
- Until its deadline, nobody else can learn my pick, or whether it's locked, has won or has lost, not
  even the commissioner.
- Nobody else can tell whether I've penciled in a week after the next.
- What someone had penciled in for deadlines that pass after they went out isn't shown while the
  standings have them out.
- Nobody holds the same team in two weeks.
- Only I can make or change my picks.
- Once a deadline has passed, nobody can make, change or take back a pick for that week.
- Once a game locks, nobody gains or sheds a pick of either of its teams for that week, even if it's
  called off, short of the pool being deleted.
- I can only pick a team whose game is on that week.
- I can't pick once I'm out, or once the pool has a winner.
- Whenever I'm asked for a pick, there's a team that I can pick, and as things stand there will be
  until the time that I'm given.

### Staying in
- A wrong pick puts me out, and a right one never does. A draw is a wrong pick.
- A week puts nobody out before its deadline.
- If everyone who is left loses in the same week, they all stay in. So someone is always left.
- If my game is called off or removed, I survive, and that team stays spent.
- **A game stays off** if it was called off before it locked, and is still off when it locks. It can't
  be put back on or given a result, so nothing entered later makes a pick of it lose. One that's called
  off only once it has locked can be corrected like any result, and so can a result that an earlier
  release saved for a game that was off.
- **A week is washed out** if no game was on at its deadline: each had been called off or removed, or
  had kicked off before then, or none was entered. One that kicks off exactly at the deadline is on.
  Nothing entered later causes or undoes a washout. A player with no pick is then through, and the
  picks that were made are judged as ever. In any other week no pick is a loss, even for someone who
  had no team left to pick. Having no pick never spends a team.

### Running a pool
- Only the commissioner changes a pool, its teams, its games, its times and its results.
- A deadline is fixed from five minutes before it, and none is set in the past. So nobody can look
  at the picks and then reopen the week, even by a change that's still being saved at the deadline.
- **Players get an hour's notice** when a week or a game is added, a deadline is brought forward, a game
  is put back on for picking, or a game is made to lock sooner, even one that's called off. Exactly an
  hour is enough. Nothing else needs notice, so a deadline that's already saved stands, however near
  it is, and a correction that brings someone back gives them no extra time.
- Each week's deadline, and each of its kickoffs, is later than the deadline before.
- A week's games are fixed at its deadline. A locked game keeps its kickoff, and neither it nor its
  week is removed.
- No team plays twice in a week.
- No game is won or drawn before it locks.
- A result is final once it has stood through a later week's deadline, since anyone it had put out
  would have missed a pick. Until then it can be corrected, unless its game stays off.
- **A result is due** while its game shows a backer and has no result. Being called off is a result. A
  week with none due isn't awaited by the standings, and once none is due, entering the rest changes
  nobody's standing. An open week has none due, and its results count only once its deadline passes.
- No team is renamed once a game has locked or the first deadline has passed, even to mend a typo,
  since that could change what people had picked.
- Nobody is put in a pool by someone else, and nobody joins or leaves after the first deadline.
  Nobody leaves or is removed once a game has locked.

### Names
- No two players in a pool are shown under the same name.
- A team's or a player's name is never cut short. It wraps, on any screen from 390 pixels wide up, and
  within a word if it has to.

## Other rules

### Picking
- A penciled team is a pick. It holds that team, and stands unless it's changed before it locks.
- I can change or take back my pick until its game locks, or until the deadline if that game was
  removed, and I'm told that time. If a removed game's team gets another game that week, its backers'
  picks ride on that one.
- With no pick, I'm told when the last game locks in which I could pick a team. A team that I could
  move from another week counts, until it locks there. I'm asked for a pick even in a week whose games
  all kick off before its deadline, since a kickoff could be put back or cleared.
- While none of an open week's games can be picked, the screens say so, and don't ask for a pick.
- If I have no pick, and games can be picked but none by me, the standings, My picks and the list of
  pools say that I have no team left to pick that week, and give no time to pick by. The first two add
  that no pick is a loss, unless the week would be washed out as things stand.
- If my game is off, I'm offered another team only while I have one, and told if that ends before my
  pick locks. With none, the standings and My picks say so, and the list of pools says that my pick
  is in.
- Before the deadline, a change to a locked pick is refused in words that say that its game has
  kicked off.
- If my game is decided before the deadline, I see its result, and may still pencil in later weeks.
- My picks and the planner mark locked games and my locked pick, and don't offer what would be
  refused.
- "Picked" is shown even once a game has locked, since friends use it to remind each other. The owner
  accepts that a rival who sees it appear or go after Thursday's kickoff can tell that this player
  isn't locked into Thursday's game, and that if only one game was ever on, it says which.

### The standings
- The last one left, of two or more, wins. If the weeks run out with several still in, they share the
  lead, and the commissioner may add more.
- In a washed-out week, a player with no pick is shown with "No games".
- Standings aren't saved, so a week that an earlier release judged is judged again by today's rule for
  washouts. Those whom it put out come back, which can change a pool's winner. But if that release
  saved a result after the week's deadline without noting a washout, that game counts as on.
- Players may share a name, and change theirs at any time. Whoever joined the pool first is shown
  plainly, and later ones, in order of joining, as "Mike (2)", "Mike (3)" and so on, skipping a number
  that would match another player's own name. Everyone sees the same labels, and accounts keep their
  names.
- My own row says "(you)" and my column "You", unless a rival is called that. Then it has just my
  label.

### The commissioner's Games screen
- Beside each team is how many backed it that week, if any did, and the count stays once the result is
  in. It counts just the picks that the standings show, so there's none before the deadline, and a late
  or corrected result can change a later week's counts.
- Each game whose result is due is marked, and a past week's tab counts those, or says "Done". The
  other results can still be entered. Games opens on the earliest week that has one due, or else on the
  week whose deadline is next, or else on the last. Pressing "Games" while on Games chooses again in
  the same way, and entering a result doesn't turn to another week.
- A game that stays off says why. An open week has a warning while its only games that are on kick off
  before its deadline. Both deadline forms mention the hour's notice.
- A kickoff can be set, moved or cleared until its game locks, even in the last five minutes.
- Only the last week can be removed, until its deadline is fixed. Its picks go with it, even if it's
  entered again, and the screens just ask for a pick again.
- A paste is added whole or not at all. A refusal for words before a team's name quotes their line,
  and one for a bad time names its game. A time that the clocks skip is bad, and one that they repeat
  means the first. Ignored words are listed once the games are added, until the next paste or another
  week is shown.

### Pools and accounts
- A team can be added at any time. No two in a pool share a name, compared without regard to case or
  the spaces around it.
- Removing a player replaces the invitation, so that they can't come back by the old one.
- Deleting a pool deletes all of its picks and results, for everyone.
- If the commissioner goes away, nobody can take over, so the pool stops.
- A pool has up to 200 players, 200 teams and 60 weeks. A deadline or a kickoff is at most five
  years away.
- A sign-in lasts 365 days, or ends sooner after 30 days without use. One that an earlier release
  began still ends after 30 days.

### Every screen
- Times are shown and entered in each person's own time zone.
- An open screen keeps up by itself with kickoffs, deadlines and other people's changes.
- My picks and Games list games by kickoff, with those that have none last, and ties as entered.
- From 390 pixels wide, only the grids and the row of weeks scroll sideways. At 390, with no such
  scrolling, the standings show the latest played week's picks and results whole, and Teams left shows
  the first rival's column. My picks and Games show each kickoff whole, and Games each count of backers
  and each "Result due".
