# Last Fan Standing

This is a web app for running a survivor pool among friends, in any sport. Each week you pick one team to win, you can never use it again, and a wrong pick puts you out. Picks stay secret until the week's deadline. One grid shows who is alive and what they've used, another shows what your rivals have left, and a planner lets you pencil in later weeks in private.

Whoever starts a pool is its *commissioner*. They invite the others, enter the weeks, games and results, and play too. [NOTES.md](NOTES.md) has the rules that this page doesn't give.

## Run a pool
In this example, Ann and Bo play a pool of one week on your own machine. It takes a few minutes, and then a wait of an hour, since players always get that much notice of a deadline.

1. **Start the server** from the project's folder, and leave it running. It saves everything in data/. With `SMTP=log`, it prints its mail instead of sending it.

       stet build
       SMTP=log tmp/main

2. **Create Ann's account.** Open http://127.0.0.1:8080 and press "Create an account". Enter `ann@example.com`, the name `Ann` and the password `a-long-password`, and press "Join". The server prints two lines like these. Type the code that yours shows, and press "Join" again.

       mail: not sent, to "ann@example.com": "Your code to join"
       mail:   pd4s-i4t6-irt8

3. **Start a pool.** Press "Start a pool", call it `Sunday Club`, keep the teams that are suggested, and press "Start the pool".
4. **Add a week.** Press "Games" and then "Add a week". Choose a time 65 minutes from now, and press "Add the week".
5. **Paste its games** under "Or paste the whole week", and press "Add these games". Both are added, and the page says that it ignored "Chicago".

       Chicago Bears at Lions
       Bills v Jets

6. **Invite Bo.** Press "Pool" and then "Copy link". Open that link in a private window, create an account for `bo@example.com` as you did for Ann, and press "Join this pool".
7. **Pick.** As Bo, press "My picks" and then the Lions. As Ann, do the same with the Bears. Her "Standings" says only that Bo has "Picked".
8. **Enter the result** once the deadline has passed. Ann's "Games" now marks Bears at Lions with "Result due". Press "Bears won", and "Standings" says "Ann is the last fan standing".

In a real season, the commissioner adds each week in the same way, and enters the results that Games says are due.

### Pasting games
Write one game to a line, as `Away at Home` or `Home v Away`. A line may end with a kickoff in your own time zone, as in `Bears at Lions, 2027-03-04 20:15`.

**Words before a team's name are taken for its city,** unless they have a digit or a comma, which refuses the paste. Nothing tells "West" from a city, so in a pool that has Virginia but not West Virginia, "West Virginia" adds a game for Virginia. Games lists the words that it ignored, so read that list.

## What's proved
It's proved that the server keeps picks secret, accepts just the picks that the rules allow, and works out the standings from the picks and results that were saved. The sections below say exactly how far that goes.

**The proofs take some things for granted.** They are about the server, and about calls that don't panic. They take the word of Stet's store, and of its sign-in for who is calling. What the page shows is only tested.

A game *locks* at its kickoff, if it has one, or at its week's deadline, whichever is first. It's *on* until it's called off, is removed or kicks off. A week is *washed out* if no game was on at its deadline, though one that kicks off exactly then counts as on.

### What no change can break
These hold for every change that the server can make, including any that's added later.
- Nobody holds the same team in two weeks.
- Only a player makes or changes their picks, and none changes after its deadline. The exception is that picks are deleted along with their player, or with a week that's still open.
- Once a game locks, nobody gains or sheds a pick of either of its teams for that week, even by leaving. The game stays locked, keeps its teams and its kickoff, and isn't removed, and nor is its week.
- Only a team whose game is on can be picked, and nobody picks once they're out or the pool has a winner.
- Weeks count up from 1, each with a later deadline, and every kickoff is after the previous week's deadline. A deadline that has passed never moves, and none is set in the past.
- There's at least an hour's notice when a week or a game is added, a deadline is brought forward, or a game is put back on for picking or made to lock sooner.
- In the last five minutes before a deadline, it isn't postponed and its week isn't removed. So once a week's picks have been shown it stays locked, as long as no change takes over five minutes to reach the disk.
- No team plays twice in a week. A week's games are fixed at its deadline, and none is won or drawn before it locks.
- A game that was called off before it locked, and is still off when it locks, stays off. So nothing that's entered later makes a pick of either of its teams lose.
- A result can't change once it has stood through a later week's deadline.
- No result that's entered after a week's deadline changes whether it was washed out.
- Only the commissioner changes a pool, its teams, its weeks, its games and its results. Its list of teams never gets shorter, and each team keeps its name once a game has locked or the first deadline has passed.
- Nobody is put in a pool by someone else, and nobody joins or leaves after the first deadline. Nobody leaves or is removed once a game has locked. That joining needs the invitation is only tested.

None of that stops the commissioner from deleting the whole pool. And these rules know a team by its place in the pool's list, and not by its name. So renaming a team changes the name on its picks, and a team that's added again under another name can be picked again.

### Picking
A player's pick is accepted just when all of these hold:
- The week's deadline hasn't passed, and the team is the pool's and has a game on that week.
- The player is still in, and the pool has no winner yet.
- Any pick that it replaces isn't locked.
- They don't hold that team in another week, unless that pick isn't locked and they've agreed to move it.

It's then saved, and nothing else changes but the week that it moved from. Taking a pick back works just when the deadline hasn't passed, the player has that team down for the week and its game hasn't kicked off. It removes that pick alone.

### Being asked for a pick
When the list of pools says that a week needs your pick, the server would accept some team from you at every moment until the time that it gives, as long as nothing is changed meanwhile. You may have to move that team from a later week. This takes for granted that every saved pick is for a week that exists, which is only tested. So is the rest: that you're asked whenever you could pick, that the time isn't too early, the times for later weeks, and what the standings and My picks say.

### Who stays in
Each player is sent their own picks as saved. The standings come from the saved picks and results of the weeks whose deadlines have passed, up to the one that leaves a winner. A player goes out just when all of these hold:
- They lose, draw, or make no pick in a week that wasn't washed out.
- A rival who was still in is through. That rival won, had their game called off or removed, or made no pick in a washed-out week.
- No earlier week is waiting for a result.

So a game that's called off puts none of its backers out, everyone stays in if they all lose, and someone is always left. The standings follow the results as they are now, so correcting or undoing one can bring a player back. Nothing promises that player time to make their next pick.

### Results that are due
A week's backers on Games are just the picks that the standings show for it, and a result is due just when its game has a backer and no result. When a week has none due, the standings aren't waiting for any of its results. Entering a missing result that isn't due changes nobody's standing, though one that's entered before its week's deadline counts once that passes. Turning all this into counts, marks, "Done" and the week that Games opens on is only tested.

### Names
No two players go by the same name, in the standings or in the list of players, even ignoring case and the spaces around it. Names that only look alike count as different. When several accounts share a name, one keeps it in the standings, and the others get names that are nobody else's. That it's the first to join who keeps it, which numbers the others get, and that the list of players agrees with the standings are only tested.

### Secrecy
You may know just two things about a rival's picks:
- Their pick for a week whose deadline has passed, unless the standings have them out in an earlier week.
- Whether they've picked for the next deadline, if they're still in.

Nothing else about their picks changes any reply or refusal that you get from a pool or the list of pools, even if you're the commissioner. So you can't tell whether a hidden pick is locked, has won or has lost, or whether a later week is penciled in at all. No mutation copies a pick into another table, or a hidden pick into its caller's own.

What a loser had penciled in is hidden only while the standings have them out. If the result is late or has been undone when a later deadline passes, their pick for that week is shown. Rivals may also work something out from when "Picked" appears, which the owner has accepted.

The secrecy proof names today's 6 queries and 17 mutations one by one, so a new one isn't covered until it's added there. It leaves out the routes for accounts, and how long a reply takes. Only one function can open a saved pick, and it never gives out another player's before the deadline, but any code on the server can see that a pick exists, or test a guess at it.

## What's only checked or tested
- **One rule is checked on every change,** and not proved: only staff set someone else's name.
- **Generated seasons** go through the server's routes, and are compared with a plain model. They test that the commissioner's weeks, games, kickoffs, deadlines and results are accepted when they should be, and saved as they were entered. They also test that a removed week's picks go with it, that each team's backers and the results that are due are right, and that no late or corrected result brings back someone who was out before a deadline that has since passed.
- **Generated schedules** have every pick tried at every lock. They test that a player with no pick is asked for one just while the server would accept one, and is given the time when that ends, in later weeks too.
- **Generated text** tests that pasted games and their kickoffs are read as they were meant, that two on one line are refused, and that words before a team's name are listed as ignored or refuse their line. It also tests that namesakes take the free numbers in order.
- **Every route is tested,** including any new one, to see that strangers and removed players learn nothing of a pool, and that a few sample picks stay hidden.
- **Scenes** play the real page against the real server. They test all that the page shows, the words of each refusal, starting, joining and deleting a pool, how long a sign-in lasts and the five-year limit. They also try races, lost replies, crashes and screens that are out of date. One of them follows the example above.
- **The screens are measured in Chromium,** at twelve widths from 390 to 1920 pixels, with real clubs' names and the widest that are allowed. No team's name is cut short, and only the grids and the row of weeks scroll sideways.
- **The built server is timed** with the most teams, weeks and games, and one player. No change to those or to a pick takes five times as long as reading the season and making a small save.

## What's trusted
The commissioner could enter a false result, hold one back, swap two teams' names before the first deadline, or add a team again under another name. They could also leave a game open after it has really begun, by giving it a late kickoff or none. Staff could make a player miss a deadline by disabling their account. Whoever runs the server can read the picks on its disk. Deadlines and kickoffs go by its clock, so setting that back would reopen a week or a game, even after its picks had been shown.

## Finding your way
These are the commands for working on it.

    stet run --watch    # serves it at http://127.0.0.1:8081, takes each edit, and prints its mail
    stet test           # checks the code and runs its tests, which need Node 22.15 and Chromium
    stet prove          # proves the claims
    stet accept         # records the stored types, after they change
    stet release        # writes a release of the server, with the page in it, to out/

**The server** is in src/. state.stet has the saved data, rules.stet says how it may change, and access.stet says who may see and do what. The page calls pools.stet, players.stet, schedule.stet, picks.stet and board.stet.

**The page** is in site/src/, with a file for each screen. pasted_games.stet reads a pasted week.

**What both use** is in share/. survival.stet works out who stays in, and prospects.stet works out what a player should do next, for every screen that tells them. seasons.stet is a pool as a player sees it, listed_weeks.stet is a week as the commissioner sees it, and stages.stet says how far a pool has got.

**The longer proofs** have files of their own in src/.
- true_season.stet ties the standings to the saved data, and proves when two seasons have the same rounds, which the others rely on.
- due_results.stet proves that the results which Games says are due are the ones that the standings need.
- last_chance.stet proves that a player who is asked for a pick can make one until the time that they're given.
- hidden_picks.stet says what a user may know of each pick. secrecy.stet proves that the queries keep to that, and blind_mutations.stet that the mutations do.

**The tests** in src/ are filed by subject. sunday_club.tests has the pool that they play in, and screens.tests has their helpers for the page.

| For | See these .tests files |
|-|-|
| Pools, and who is in them | pools, players |
| Weeks, games and their times | schedule, kickoffs, pasting |
| Results | results, due_results, washouts |
| Picks that the server accepts, and picking on the page | picks, my_picks |
| What a player is told to do next | next_pick |
| The standings and Teams left | board |
| Which week a screen opens on | navigation |
| What fits a screen | screen_sizes |
| Who may see and do what | access, secrecy, rules |
| Generated seasons | whole_seasons, and messy_seasons with its model in paper_pool |
| Accounts | account, people, reset |
| The example on this page | readme |

Accounts are the Stet starter's. Anyone can create one, with a code that's mailed to them. Staff can invite and disable members. Admins give roles, and can demote or disable each other. Neither has any say in a pool.

The page uses Stet's look, data table, tabs, dialogs, toasts, tooltips, MultiSelect and icons. It leaves out SearchableSelect, since a plain select is easier on a phone for a few dozen teams, and menus, since no row has more actions than fit in it. A pool's sections are links and not tabs, so that each has an address.

## Putting it online
Stet's pages are experimental, and `stet doc KNOWN.pages` lists their known bugs.

**There's no quota on pools.** Anyone can create an account and start any number of them, so on a public site one account could fill the server's memory.

The built server starts with no settings, but nobody can create an account until it can send mail. For a hosting service, run `stet release --verify --target x86_64-linux-gnu` and then `stet deploy docker`, which adds a Dockerfile and out/backup. Ship everything in out/, and give it these settings. `stet doc DEPLOY BACKUPS` has the rest.
- HOST=0.0.0.0 serves other machines, and PORT is 8080 by default. HOSTS lists the names that people call it by, separated by commas, such as notes.example.com or a router's nas.lan or nas.fritz.box. The server refuses any other, apart from an address or a local name such as localhost.
- STET_BEHIND_PROXY=https says that a proxy in front of it handles TLS. With no proxy, as on a local network, set it to `none`. Passwords and cookies then travel unencrypted.
- DATA is the folder that it saves in, which has to be on a disk that lasts. After the first start, set DATA_THERE=1, so that it won't start empty if that disk is missing. Back it up with `out/backup --from FOLDER --to NEW_FOLDER`, and never with cp.
- ADMIN_EMAIL and ADMIN_PASSWORD add an admin. Use an address that's yours, since its mail can reset the password. If no admin can sign in, a new address adds another.
- SMTP is the mail relay's HOST:PORT, and SMTP_LOGIN is user:password@HOST if it needs a login. MAIL_FROM is the sender's address, and SITE_URL is where a mail's links lead.
