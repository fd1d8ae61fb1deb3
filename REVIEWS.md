# Reviews

## 2027-01-08, of 1db7be7
One small bug. I found no wrong standing, lost data or panic, and no pick shown before its deadline.

**Tried on the built server:** a stranger and a visitor, extreme dates and numbers, eight picks of one
team at once, a kill and a restart, and each screen of the largest pool in Chromium.

**Tried in scenes:** late, corrected and undone results, a game removed and entered again, a question
left open over a deadline, double presses, a lost reply, a hidden tab, odd names, odd pasted lines,
changes of the clocks, narrow screens, 200 players after 59 weeks, and the gaps that README.md names.

Below, Ann is the commissioner and Bo and Cy play. Deadlines are at 18:00 UTC on March 7, 14 and 21,
and each week has Bears at Lions, Jets at Bills and Rams at Colts.

### Bug
**Pressing "Games" while on Games turns to a week that's done, though another has results due.**
- Input: all three pick the Bears in week 1. For week 2, Ann and Bo have the Jets and Cy the Rams. At
  17:55 on March 14, Ann opens Games and enters week 1's Bears win. At 18:05 she presses week 2's tab,
  which says "2 results due", and then "Games" in the navigation.
- Right answer: week 2. NOTES.md says that Games opens on the earliest week that has a result due.
- What it did: it turned to week 1, which says "Done". Reloading that same address shows week 2.

### For the owner to decide
Each of these is allowed by NOTES.md or README.md as they stand, and each happened when I tried it.

1. **Should a correction that brings someone back give them time to pick?** Bo has the Bears, and Ann
   enters a Lions win by mistake, so he can't pick for week 2. She corrects it ten seconds before
   week 2's deadline. He's then out for making no pick. Other changes that ask for a pick need an
   hour's notice.
2. **Should a pasted line that starts with a time be refused?** `2027-03-04 20:15 Bears at Lions` adds
   the game with no kickoff and no warning, since the time is taken for a city. It can then be picked
   until Sunday, after it has been played. By the same rule, `Bears at Lions, Jets` adds Bears at Jets.
3. **Should undoing a result show what a loser had penciled in?** Cy pencils in the Rams for week 2,
   and goes out in week 1. The page no longer lets him take that back. Ann undoes the result a minute
   before week 2's deadline, and the standings then show his Rams.
4. **Should a player be told when a removed game's team plays again?** Bo has the Bears. Ann removes
   Bears at Lions, which "will count as called off", and Rams at Colts, and adds Bears at Colts. His
   pick now rides on that game, and he goes out when the Colts win.

These gaps are already settled or listed as trusted, and can still hurt a player:
- Ann swaps two teams' names before anything locks, and Bo's pick of the Bears becomes the Lions.
- Ann adds "Bears" again with an invisible character, and picks them a second time.
- Ann loses week 1, changes her game to called off a minute before week 2's deadline, and is back in.
- Ann and Bo lose on Thursday. The other games are called off, and Cy wins the pool without a pick.
- An admin disables Bo's account, and he goes out for making no pick.
- A player can be called "Ann" with an invisible character, and isn't numbered.
- With the clock set back, Ann can pick for a week whose picks she has seen.
- One account started 300 pools, and nothing stopped it.

### Noticed, and not counted as bugs
Games can scroll sideways, though its counts and marks stay whole:
- At 390 pixels, a team named with 30 Ws makes "Final: … won" run off the screen. Real names fit.
- At 660 pixels, Borussia Mönchengladbach Women at Wolverhampton Wanderers Women pushes the "Called
  off" button off the screen.

## 2027-01-08, of 564cbaa
Two bugs, both in what the page shows. I found no wrong standing, lost data or panic, and no pick shown
before its deadline. The code is the same as in the review above, so I looked where that didn't.

**Tried on the built server:** an upgrade from the first version's data (6f04927), which also let real
deadlines pass, one with screens open in Chromium; data that's cut short, damaged, missing, behind a
link or in use by a second server; 200 players picking within 30 seconds while all follow the standings,
in the largest pool (the slowest pick took 0.3 s); whether a rival's hidden change wakes my open page
(it doesn't); markup in names, odd addresses, half-filled forms, Back after signing out, and real
clubs' names.

**Tried in scenes:** a player who is running out of teams, two picks in a row on a bad network, typed
and pasted lists of teams, joining with an address that's invited or taken, someone else signing in on
a screen whose session has ended, a week, a player or the pool removed under an open screen, and other
languages and zones. I didn't try out/backup or a real mail relay.

The people and deadlines below are as in the review above.

### Bugs
1. **A player is given until Sunday to pick, though their last chance is on Thursday.**
   - Input: Bo wins with the Jets in week 1 and the Bills in week 2. Week 3 has just Bears at Lions,
     which kicks off at 20:00 on Thursday, March 18, and Jets at Bills, which has no kickoff. He has no
     pick for it, and looks on March 14, after week 2's deadline.
   - Right answer: Thursday at 20:00. NOTES.md says "With no pick, I'm told when the last game that can
     be picked locks", and he can't pick Jets at Bills.
   - What it did: the standings and the list of pools say "Locks Sun, Mar 21, 6:00 PM". My picks gives
     that time too, adding only that a pick of an earlier game would lock sooner. On Friday the
     standings still say "Week 3 needs your pick", "in 2 days" and "Make your pick", but every team's
     button is disabled. Ann wins with the Jets, and he goes out for making no pick. The owner has
     settled that this is a loss, but not that he's told the wrong time.
2. **On a laptop, the grids cut different teams down to the same name.**
   - Input: a pool whose teams include Manchester City and Manchester United. Ann wins with City in
     week 1 and United in week 2, and Bo the other way round. Open it in Chromium, 1366 pixels wide.
   - Right answer: names that can be told apart, as the standings and Teams left have on a phone.
     SPEC.md says that the grid shows "which teams each has used up", and the app is for any sport.
   - What it did: all four picks read "Manchester…", as if each player had used one team twice, though
     half of the grid's width is empty. Teams left and the planner each have two rows called
     "Manchester …", so a player can pick from the wrong one. The Los Angeles Lakers and Clippers fare
     the same. Only the pennants' colors differ. Hovering shows no name, and a column can't be widened.
     The standings cut names at 512, 844 and 1920 pixels too, and the planner does on a phone.

### For the owner to decide
Both are allowed by NOTES.md as it stands, and both happened when I tried them.

1. **Should players be told when a week is removed along with their picks?** All three have picked for
   week 2, which is the last. Ann removes it 65 minutes before its deadline, enters it again just as it
   was, and picks again. Bo and Cy aren't told, so they go out for making no pick, and she wins the pool.
2. **Should a game that was off at the deadline still be able to put its backers out?** Ann calls off
   Bo's game, and he's told "Keep them and you survive", so he does. After the deadline she enters a
   loss for it, and he's out. Before the deadline, putting it back on would have needed an hour's notice.
