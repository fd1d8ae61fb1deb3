# Notes

## Open questions
There are none.

## Rules that must always hold

### Who may see and do what
| Who | May see | May do |
|-|-|-|
| A visitor | Nothing | Create an account, and sign in |
| Anyone signed in | The name, commissioner and size of a pool whose invitation they hold | Start a pool, or join one by its invitation |
| A player | Their pool's players, games and results, their own picks, and others' picks after each deadline | Pick and pencil in for themselves, and leave before any game locks or the first deadline passes |
| The commissioner, who plays too | What a player sees, and the invitation | Enter teams, games, kickoffs, deadlines and results, remove a player while they could still leave, and rename or delete the pool |
| The site's staff and admins | Everyone's name and email address, and nothing of a pool that they aren't in | Invite and disable accounts. Admins give roles |

### Picks
A game *locks* at its kickoff or its week's deadline, whichever is first. It needn't have a kickoff.

- Until its deadline, nobody else can learn my pick, or whether it's locked, has won or has lost, not
  even the commissioner.
- Nobody else can tell whether I've penciled in a week after the next.
- What someone had penciled in for deadlines that pass after they went out is never shown.
- Nobody holds the same team in two weeks.
- Only I can make or change my picks.
- Once a deadline has passed, nobody can make, change or take back a pick for that week.
- Once a game locks, nobody gains or sheds a pick of either of its teams for that week, even if it's
  called off, short of the pool being deleted.
- I can only pick a team whose game is on that week.
- I can't pick once I'm out, or once the pool has a winner.
- Whenever I'm asked for a pick, there's a team that I can pick, and as things stand there will be
  until the time that I'm given.

### Staying in
- A wrong pick puts me out, and a right one never does.
- A week puts nobody out before its deadline.
- If my game is called off, I survive, and that team stays spent.
- If my game is off when it locks, nothing entered later makes that pick lose.
- Nobody goes out for making no pick in a week that had no game on at its deadline, whatever is
  entered later. A game that kicked off before the deadline doesn't count as on.
- If everyone who is left loses in the same week, they all stay in. So someone is always left.

### Running a pool
- Only the commissioner changes a pool, its teams, its games, its times and its results.
- A deadline is fixed from five minutes before it, and none is set in the past. So nobody can look
  at the picks and then reopen the week, even by a change that's still being saved at the deadline.
- No week is added, and no deadline is brought forward, with less than an hour's notice.
- No game is added, put back on for picking, or made to lock sooner, with less than an hour's notice.
- Each week's deadline, and each of its kickoffs, is later than the deadline before.
- A week's games are fixed at its deadline. A locked game keeps its kickoff, and neither it nor its
  week is removed.
- No game is won or drawn before it locks.
- A result is final once it has stood through a later week's deadline.
- No team is renamed once a game has locked or the first deadline has passed, since that could change
  what people had picked.
- No team plays twice in a week.
- Nobody is put in a pool by someone else, and nobody joins or leaves after the first deadline.
  Nobody leaves or is removed once a game has locked.
- No two players in a pool are shown under the same name.

### The screens
- A team's name is never cut short. It wraps, on any screen from 390 pixels wide up, and within a word
  if it has to.

### Results that are due
A result is *due* while its game shows a backer and has no result. Being called off is a result.

- When a week says "Done", the standings aren't waiting for any of its results.
- Once no result is due, entering the rest changes nobody's standing. An open week has none due, and
  its results count only once its deadline passes.

## Other rules
- A loser goes out as soon as one rival is through. Until then everyone might lose, so they're
  still in.
- A week is washed out if no game was on at its deadline: each had been called off or removed, or had
  kicked off before then, or none was entered. One that kicks off exactly at the deadline is on. A
  result that's entered or corrected later neither causes nor undoes a washout.
- The commissioner is warned while an open week's only games that are on kick off before its deadline.
- In a washed-out week, a player with no pick is through, as if their game had been called off, and
  spends no team. The standings say "No games". Picks that were made are judged as ever, and their
  teams stay spent.
- While none of an open week's games can be picked, the screens say so, and don't ask for a pick.
- I'm told that I can change my pick until my game locks, or until the deadline if it was removed.
  With no pick, I'm told when the last game locks in which I could pick a team. A team that I could
  move from another week counts, until it locks there.
- If I have no pick, and games can be picked but none by me, the standings, My picks and the list of
  pools say that I have no team left to pick that week, and give no time to pick by. The first two add
  that no pick is a loss, unless the week would be washed out as things stand.
- If my game is off, I'm offered another team only while I have one, and told if that ends before my
  pick locks. With none, the standings and My picks say so, and the list of pools says that my pick
  is in.
- Before the deadline, a change to a locked pick is refused in words that say that its game has
  kicked off.
- If my game is decided before the deadline, I see its result, and may still pencil in later weeks.
- My picks and the planner mark locked games and my locked pick, and don't offer what would be
  refused. An open screen notices a kickoff by itself.
- My picks and Games list games by kickoff, with those that have none last, and ties as entered.
- Games shows beside each team how many backed it that week, if any did, and keeps the count once the
  result is in. It counts just the picks that the standings show. So there's no count before the
  deadline, even for a game that has kicked off or the commissioner's own pick, and none for a week
  after the pool was won. Someone who went out in an earlier week isn't counted, so a late or
  corrected result can change a later week's counts, and what's due in it.
- Games marks each game whose result is due. A past week's tab counts those, or says "Done". The other
  results can still be entered. An open screen keeps up by itself.
- Games opens on the earliest week that has a result due, or else on the week whose deadline is next,
  or else on the last week. Pressing "Games" while on Games chooses again in the same way. Entering a
  result doesn't turn to another week.
- Weeks are settled in order. While a remaining player waits for a result, later weeks put nobody
  out.
- The last one left, of two or more, wins. Later weeks don't count.
- Picking a team that I hold in another open week moves it, once I've agreed to that.
- Exactly an hour's notice is enough, and both deadline forms mention it. Putting a deadline back, or
  saving it unchanged, needs no notice. A deadline that's already saved stands, however near it is.
- A kickoff can be set, moved or cleared until its game locks, even in the last five minutes. That
  needs notice only if the game would lock sooner, whether or not it's called off.
- A game that was called off before it locked, and is still off when it locks, stays off. It can't be
  put back on or given a result, and Games says why. One that's called off only once it has locked can
  be corrected like any result, and put back on with no notice, since nobody can pick it. A result
  that an earlier release saved for a game that was off stands, and can be corrected like any other.
- Only the last week can be removed, until its deadline is fixed. Its penciled picks go with it.
- A team can be added at any time, and never removed. No two in a pool share a name.
- Pasted games go one to a line. Words before a team's name are taken for its city, and ignored. If
  they have a digit or a comma, the whole paste is refused, and the refusal quotes that line.
  Otherwise they're listed once the games are added, until the next paste or another week is shown.
  A line may end with a kickoff, as in `Bears at Lions, 2027-03-04 20:15`. A bad time refuses the
  whole paste, and the refusal names its game. A time that the clocks skip is bad, and one that they
  repeat means the first.
- Removing a player replaces the invitation, so that they can't come back by the old one.
- Deleting a pool deletes all of its picks and results, for everyone.
- A pool has up to 200 players, 200 teams and 60 weeks. A deadline or a kickoff is at most five
  years away.
- Times are shown and entered in each person's own time zone.
- Players may share a name, and change theirs at any time. Names are compared as teams' are, without
  regard to case or the spaces around them. Whoever joined the pool first is shown plainly, and later
  ones, in order of joining, as "Mike (2)", "Mike (3)" and so on, skipping a number that would match
  another player's own name. Everyone sees the same labels, and accounts keep their names.
- My own row says "(you)" and my column "You", unless a rival is called that. Then it has just my
  label. A player's name wraps, and is never cut short.
- A sign-in lasts 365 days, or ends sooner after 30 days without use. One that an earlier release
  began still ends after 30 days.
- At 390 pixels wide, with no sideways scrolling, the standings show the latest played week's picks
  and results whole, and Teams left shows the first rival's column. My picks and Games show each
  kickoff whole, and Games each count of backers and each "Result due".
- Only the grids and the row of weeks scroll sideways. Games doesn't, at any width from 390 pixels.

### Settled by the owner
- A draw is a wrong pick, since the team didn't win.
- If even one game was on at the deadline, no pick is a loss, also for someone who had spent both of
  its teams. It spends no team, and if all the others lose too, that player stays in with them.
- A penciled team is a pick. It holds that team, and stands unless it's changed before that week's
  deadline.
- Others may know that I've picked only for the week whose deadline is next, so that friends can
  remind each other.
- "Picked" is still shown once a game has locked, since friends use it to remind each other. So a
  rival who sees it appear or go after Thursday's kickoff can tell that this player isn't locked into
  Thursday's game. And if only one game was ever on, "Picked" says which game it is.
- A week whose games all kick off before its deadline can be skipped, since the commissioner is
  warned. The screens still ask for a pick until its last game locks, since that game would count
  again if its kickoff were put back or cleared.
- If a game is called off before the deadline, nobody new can back it. Those who already have may
  switch until it locks, or stay and survive. A game that's taken off the schedule counts as called
  off, and the page lets its backers take their picks back until the deadline.
- A result can be corrected until a later week's deadline passes with that result standing, unless
  its game stays off. After that, anyone it had put out would have missed a pick.
- A correction that brings someone back gives them no extra time. The commissioner can put the
  deadline back first.
- If a result comes in after a later deadline, those who were waiting for it were still in at that
  deadline. So their picks for that week are shown, until the result puts them out. An undone result
  is like a late one, so it can show a loser's penciled pick.
- If a removed game's team gets another game that week, its backers' picks ride on that one, with the
  usual hour's notice.
- A removed week's picks are gone, even if it's entered again, and the screens just ask for a pick
  again.
- Once a pool has started, teams can be added but not renamed, even to mend a typo. A commissioner
  could add a spent team again under a second name, in everyone's sight.
- A washout that an earlier release judged is judged again, since standings aren't saved. Those whom
  it put out come back, which can change a pool's winner. But if that release saved a result for the
  week after its deadline, the game counts as on.
- Names that only look alike, as with an invisible character or a double space, aren't numbered.
- If the commissioner goes away, nobody can take over, so the pool stops.
- If the server's clock is set back across a deadline, that week reopens, though its picks have been
  shown.
- Anyone can create an account, and an account may start any number of pools.
- If the weeks run out with several still in, they share the lead, and the commissioner may add more.
