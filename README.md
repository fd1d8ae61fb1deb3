# Last Fan Standing

A survivor pool for friends. Each week you pick one team to win, you can never use it again, and a wrong pick puts you out. A grid shows who is alive and what they've used, another shows what your rivals have left, and a planner lets you pencil in later weeks in private.

Whoever starts a pool is its commissioner. They send out its link, and enter the weeks, games and results, for any sport. Games shows them how many backed each team, and which results the standings are waiting for. A game *locks* at its kickoff, if it has one, or at its week's deadline, whichever is first. [NOTES.md](NOTES.md) has the rules in full, and the owner's answers to what the brief left open.

    stet run --watch    # serves it at http://127.0.0.1:8081, and prints the mail with your code to join
    stet test           # checks the code and runs its tests, which need Node 22.15 and Chromium
    stet prove          # proves the claims
    stet accept         # records the stored types, after they change
    stet release        # writes a release of the server, with the page in it, to out/

The built server starts with no settings, but nobody can create an account until it can send mail. To try it without a mail relay, run `stet build` and then `SMTP=log tmp/main`.

## What's proved
The proofs are about the server, and about calls that don't panic. They take the word of Stet's store, and of its sign-in for who is calling.

**No mutation can break these,** including any that's added later:
- Nobody holds the same team in two weeks.
- Only a player makes or changes their picks, and none changes after its deadline. The exception is that picks are deleted along with their player, or with a week that's still open.
- Once a game locks, nobody gains or sheds a pick of either of its teams for that week, even by leaving. The game stays locked, keeps its teams and its kickoff, and isn't removed, and nor is its week.
- Only a team whose game is on can be picked, and nobody picks once they're out or the pool has a winner.
- Weeks count up from 1, each with a later deadline, and every kickoff is after the previous week's. A deadline that has passed never moves, and none is set in the past.
- No week is added, and no deadline is brought forward, with less than an hour's notice.
- No game is added, put back on for picking, or made to lock sooner, with less than an hour's notice.
- A week isn't put back or removed in the last five minutes before its deadline. So once its picks have been shown it stays locked, as long as no change takes over five minutes to reach the disk.
- No team plays twice in a week. A week's games are fixed at its deadline, and none is won or drawn before it locks.
- A result can't change once it has stood through a later week's deadline.
- Only how its games stood at the deadline makes a week washed out. No result that's entered later causes or undoes that.
- Only the commissioner changes a pool, its teams, its weeks, its games and its results. Its list of teams never gets shorter, and each team keeps its name once a game has locked or the first deadline has passed.
- Players join by themselves, and nobody joins or leaves after the first deadline. Nobody leaves or is removed once a game has locked.

None of that stops the commissioner from deleting the whole pool.

**Picking.** A pick is accepted just when it's a player's, the week is open, the team is the pool's and has a game on that hasn't kicked off, any pick that it replaces isn't locked, the player is still in with no winner yet, and they don't hold that team in another week, unless that pick isn't locked and they've agreed to move it. It's then saved, and nothing else changes but the week that it moved from. Taking a pick back works just when the week is open, the player has that team down for it and its game hasn't kicked off, and it removes that pick alone.

**Who stays in.** The season that a player is sent has their own picks as saved. Its standings come from every player's saved picks, and the saved results, of just the weeks whose deadlines have passed, up to the one that leaves a winner. A player goes out just when they lose, draw or make no pick though a game was on at the deadline, a remaining rival is through, and no earlier week is waiting for a result. A game that kicked off before the deadline doesn't count as on. A rival is through if they win, have their game called off, or have no pick in a washed-out week. So a game that's called off puts none of its backers out, a washed-out week puts nobody out for making no pick, everyone stays in if they all lose, and someone is always left.

**Results that are due.** The backers that Games is sent for a week are just the picks that any player's standings show for it, and a game is listed as due just when it has such a backer and no result. When a week has none due, the standings aren't waiting for it, or for any pick in it. Entering a result for a game that has none, and isn't due, leaves everyone's standings as they were. For an open week, that's about the standings at that moment, since its results count once its deadline passes. Turning those lists into counts, marks, "Done" and the week that Games opens on is only tested.

**Names.** No two players have the same label in the season that's sent, or in the list of players, even ignoring case and the spaces around it. Both take their labels from one roster. There, the first with each name keeps it, and no later one is given anyone's own name. That the roster is in order of joining, and which number each namesake gets, are only tested.

**Secrecy.** You may know a rival's pick once its deadline has passed, unless they went out in an earlier week, and whether a rival who is still in has picked for the next deadline. Nothing else about anyone else's picks makes a difference to the reply or the refusal of any query or mutation of a pool, even for the commissioner. That includes the list of pools, whether a pick is locked, has won or has lost, whether a later week is penciled in at all, and what someone had penciled in before they went out. It doesn't rule out what rivals can work out from when "Picked" appears, which the owner has accepted. No mutation copies a pick into another table, or a hidden pick into its caller's own.

That proof names today's 6 queries and 17 mutations one by one, so a new one isn't covered until it's added there. It leaves out the routes for accounts, and how long a reply takes. Only one function can open a saved pick, and it never gives out another player's before the deadline, but any code on the server can see that a pick exists, or test a guess at it.

## What's only checked or tested
- **Checked on every change:** only staff set someone else's name.
- **Tested on generated seasons,** which go through the routes and are compared with a plain model: the commissioner's weeks, games, kickoffs, deadlines and results are accepted when they should be and saved as they were entered, a removed week's picks go with it, each team's backers and the results that are due are the model's, and no late or corrected result brings back someone who was out before a deadline that has since passed.
- **Tested on every route,** including new ones: strangers and removed players see nothing of a pool, and a few sample picks stay hidden.
- **Tested by scenes:** starting, joining and deleting a pool, how long a sign-in lasts, the five-year limit, the words of each refusal, all that the page shows, including the teams that rivals have left, what's marked as locked, when I'm told that my pick locks and what fits on a phone, and races, lost replies, screens that are out of date and crashes.
- **Tested on generated text:** pasted games and their kickoffs are read as they were meant, and two on one line are refused. Namesakes take the free numbers in order.
- **Timed on the built server:** with the most teams, weeks and games, and one player, no change to those or to a pick takes five times as long as reading the season and making a small save.
- **Trusted:** the commissioner could enter a false result, hold one back, swap two teams' names before the first deadline, add a team again under another name, or leave a game open after it has really begun, by giving it a late kickoff or none. Staff could make a player miss a deadline by disabling their account. Whoever runs the server can read the picks on its disk, and deadlines and kickoffs go by its clock, so setting that back would reopen a week or a game.

## Finding your way
- src/state.stet has the saved data, src/rules.stet says how it may change, and src/access.stet says who may see and do what.
- share/survival.stet works out who stays in, and src/true_season.stet ties that to the saved data.
- src/due_results.stet proves that the results which Games says are due are the ones that the standings need.
- src/hidden_picks.stet says what a user may know of each pick. src/secrecy.stet proves that the queries keep to that, and src/blind_mutations.stet that the mutations do.
- src/messy_seasons.tests plays generated seasons against the model in src/paper_pool.tests.
- site/src/ is the page, with a file for each screen.
- Accounts are the Stet starter's. Anyone can create one, with a code that's mailed to them. Staff can invite and disable members. Admins give roles, and can demote or disable each other. Neither has any say in a pool.

The page uses Stet's look, data table, tabs, dialogs, toasts, tooltips, MultiSelect and icons. It leaves out SearchableSelect, since a plain select is easier on a phone for a few dozen teams, and menus, since no row has more actions than fit in it. A pool's sections are links and not tabs, so that each has an address.

## Putting it online
Stet's pages are experimental, and `stet doc KNOWN.pages` lists their known bugs.

**There's no quota on pools.** Anyone can create an account and start any number of them, so on a public site one account could fill the server's memory.

For a hosting service, run `stet release --verify --target x86_64-linux-gnu` and then `stet deploy docker`, which adds a Dockerfile and out/backup. Ship everything in out/, and give it these settings. `stet doc DEPLOY BACKUPS` has the rest.
- HOST=0.0.0.0 serves other machines, and PORT is 8080 by default. HOSTS lists the names that people call it by, separated by commas, such as notes.example.com or a router's nas.lan or nas.fritz.box. The server refuses any other, apart from an address or a local name such as localhost.
- STET_BEHIND_PROXY=https says that a proxy in front of it handles TLS. With no proxy, as on a local network, set it to `none`. Passwords and cookies then travel unencrypted.
- DATA is the folder that it saves in, which has to be on a disk that lasts. After the first start, set DATA_THERE=1, so that it won't start empty if that disk is missing. Back it up with `out/backup --from FOLDER --to NEW_FOLDER`, and never with cp.
- ADMIN_EMAIL and ADMIN_PASSWORD add an admin. Use an address that's yours, since its mail can reset the password. If no admin can sign in, a new address adds another.
- SMTP is the mail relay's HOST:PORT, and SMTP_LOGIN is user:password@HOST if it needs a login. MAIL_FROM is the sender's address, and SITE_URL is where a mail's links lead.
