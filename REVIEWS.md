# Reviews

## 2027-01-08, of 1db7be7
One small bug. I found no wrong standing, lost data or panic, and no pick shown before its deadline.

**Tried on the built server:** a stranger and a visitor, extreme dates and numbers, eight picks of one
team at once, a kill and a restart, and each screen of the largest pool in Chromium.

**Tried in scenes:** late, corrected and undone results, a game removed and entered again, a question
left open over a deadline, double presses, a lost reply, a hidden tab, odd names, odd pasted lines,
changes of the clocks, narrow screens, 200 players after 59 weeks, and the gaps that README.md names.

Below, Ann is the commissioner and Bo and Cy play. Deadlines are at 18:00 UTC on March 7, 14 and 21,
and each week has Bears at Lions, Jets at Bills and Rams at Colts.

### Bug
**Pressing "Games" while on Games turns to a week that's done, though another has results due.**
- Input: all three pick the Bears in week 1. For week 2, Ann and Bo have the Jets and Cy the Rams. At
  17:55 on March 14, Ann opens Games and enters week 1's Bears win. At 18:05 she presses week 2's tab,
  which says "2 results due", and then "Games" in the navigation.
- Right answer: week 2. NOTES.md says that Games opens on the earliest week that has a result due.
- What it did: it turned to week 1, which says "Done". Reloading that same address shows week 2.

### For the owner to decide
Each of these is allowed by NOTES.md or README.md as they stand, and each happened when I tried it.

1. **Should a correction that brings someone back give them time to pick?** Bo has the Bears, and Ann
   enters a Lions win by mistake, so he can't pick for week 2. She corrects it ten seconds before
   week 2's deadline. He's then out for making no pick. Other changes that ask for a pick need an
   hour's notice.
2. **Should a pasted line that starts with a time be refused?** `2027-03-04 20:15 Bears at Lions` adds
   the game with no kickoff and no warning, since the time is taken for a city. It can then be picked
   until Sunday, after it has been played. By the same rule, `Bears at Lions, Jets` adds Bears at Jets.
3. **Should undoing a result show what a loser had penciled in?** Cy pencils in the Rams for week 2,
   and goes out in week 1. The page no longer lets him take that back. Ann undoes the result a minute
   before week 2's deadline, and the standings then show his Rams.
4. **Should a player be told when a removed game's team plays again?** Bo has the Bears. Ann removes
   Bears at Lions, which "will count as called off", and Rams at Colts, and adds Bears at Colts. His
   pick now rides on that game, and he goes out when the Colts win.

These gaps are already settled or listed as trusted, and can still hurt a player:
- Ann swaps two teams' names before anything locks, and Bo's pick of the Bears becomes the Lions.
- Ann adds "Bears" again with an invisible character, and picks them a second time.
- Ann loses week 1, changes her game to called off a minute before week 2's deadline, and is back in.
- Ann and Bo lose on Thursday. The other games are called off, and Cy wins the pool without a pick.
- An admin disables Bo's account, and he goes out for making no pick.
- A player can be called "Ann" with an invisible character, and isn't numbered.
- With the clock set back, Ann can pick for a week whose picks she has seen.
- One account started 300 pools, and nothing stopped it.

### Noticed, and not counted as bugs
Games can scroll sideways, though its counts and marks stay whole:
- At 390 pixels, a team named with 30 Ws makes "Final: … won" run off the screen. Real names fit.
- At 660 pixels, Borussia Mönchengladbach Women at Wolverhampton Wanderers Women pushes the "Called
  off" button off the screen.
