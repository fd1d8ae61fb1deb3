# Last Fan Standing

A survivor pool for friends. Each week you pick one team to win, you can never use it again, and a wrong pick puts you out. A grid shows who is alive and what they've used, another shows what your rivals have left, and a planner lets you pencil in later weeks in private.

Whoever starts a pool is its commissioner. They send out its link, and enter the weeks, games and results, for any sport. [NOTES.md](NOTES.md) has the rules in full, and the questions that the brief left open.

    stet run --watch    # serves it at http://127.0.0.1:8081, and prints the mail with your code to join
    stet test           # checks the code and runs its tests, which need Node 22.15 and Chromium
    stet prove          # proves the claims
    stet accept         # records the stored types, after they change
    stet release        # writes a release of the server, with the page in it, to out/

The built server starts with no settings, but nobody can create an account until it can send mail. To try it without a mail relay, run `stet build` and then `SMTP=log tmp/main`.

## What's proved
These hold for every mutation, including any that's added later:
- Nobody holds the same team in two weeks.
- Only a player makes or changes their picks, and none changes after its deadline. The exception is that picks are deleted along with their player, or with a week that's still open.
- A deadline that has passed never moves, and none is set in the past.
- Only the commissioner changes a pool, its teams, its weeks, its games and its results.
- Players join by themselves, and nobody joins or leaves after the first deadline, unless the whole pool is deleted.

On secrecy, the season that a player is sent is the same whichever team someone else has picked for an open week. That goes for the commissioner too. Only one function can open a saved pick, and it never gives out another player's before the deadline. That the other routes give nothing away is only tested, and so is that nobody can tell whether you've penciled in a later week.

Given each week's picks and results, a player goes out just when they lose, draw or make no pick, a remaining rival wins or has their game called off, and no earlier week is waiting for a result. So a game that's called off puts none of its backers out, everyone stays in if they all lose, and someone is always left. Fetching those picks and results, and showing the answer, are only tested.

## What's only checked or tested
- **Checked on every change:** a pick's game is on, no team plays twice in a week, deadlines are in order, and games are entered before the deadline and played after it.
- **Tested:** strangers and removed players see nothing of a pool, someone who is out can't pick, results become final, and the page shows the right figures. There are also scenes for races, lost replies, screens that are out of date and crashes.
- **Trusted:** the commissioner could enter a false result, or set a deadline at short notice. Whoever runs the server can read the picks on its disk, and deadlines go by its clock.

## Finding your way
- src/state.stet has the saved data, src/rules.stet says how it may change, and src/access.stet says who may see and do what. src/secrecy.stet is the proof that picks are hidden.
- share/survival.stet works out who stays in.
- site/src/ is the page, with a file for each screen.
- Accounts are the Stet starter's. Anyone can create one, with a code that's mailed to them. Staff can invite and disable members. Admins give roles, and can demote or disable each other. Neither has any say in a pool.

The page uses Stet's look, data table, tabs, dialogs, toasts, tooltips, MultiSelect and icons. It leaves out SearchableSelect, since a plain select is easier on a phone for a few dozen teams, and menus, since no row has more actions than fit in it. A pool's sections are links and not tabs, so that each has an address.

## Putting it online
Stet's pages are experimental, and `stet doc KNOWN.pages` lists their known bugs.

For a hosting service, run `stet release --verify --target x86_64-linux-gnu` and then `stet deploy docker`, which adds a Dockerfile and out/backup. Ship everything in out/, and give it these settings. `stet doc DEPLOY BACKUPS` has the rest.
- HOST=0.0.0.0 serves other machines, and PORT is 8080 by default. HOSTS lists the names that people call it by, separated by commas, such as notes.example.com or a router's nas.lan or nas.fritz.box. The server refuses any other, apart from an address or a local name such as localhost.
- STET_BEHIND_PROXY=https says that a proxy in front of it handles TLS. With no proxy, as on a local network, set it to `none`. Passwords and cookies then travel unencrypted.
- DATA is the folder that it saves in, which has to be on a disk that lasts. After the first start, set DATA_THERE=1, so that it won't start empty if that disk is missing. Back it up with `out/backup --from FOLDER --to NEW_FOLDER`, and never with cp.
- ADMIN_EMAIL and ADMIN_PASSWORD add an admin. Use an address that's yours, since its mail can reset the password. If no admin can sign in, a new address adds another.
- SMTP is the mail relay's HOST:PORT, and SMTP_LOGIN is user:password@HOST if it needs a login. MAIL_FROM is the sender's address, and SITE_URL is where a mail's links lead.
