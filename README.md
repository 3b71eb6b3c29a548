# Credit for the Deal

A web app in which an aircraft leasing team divides a deal's bonus. The team head enters the pool and names who worked on the deal. Each of them privately divides a hundred points among the others, which say where their equal slice of the pool goes. When the head closes the round, each member sees their own award. The head sees every set of points and the pairs who gave each other unusually much, on one deal or across all of theirs, and downloads the awards for payroll.

    ADMIN_NAME=Ann ADMIN_EMAIL=ann@example.com ADMIN_PASSWORD=… stet run --watch

Open http://127.0.0.1:8081, sign in, invite at least three people under People, and open a deal. `stet run` prints the mail, with each invitation's link, and a built server does so with SMTP=log. `stet prove` checks the proofs, and `stet test` runs the tests. You need Node 22.15 or later.

Admins give out roles, and can demote or disable each other. Any team head can invite or disable a member. NOTES.md has the rules, and the questions that the brief leaves open.

## What's proved, and what's only tested

| Rule | How sure it is |
|-|-|
| Awards add up exactly to the pool, and none is negative | Proved for every change to the saved data |
| Your own points never change your own award, even by a cent | Proved for the calculation. That the saved awards are the calculation's is checked at every closing |
| Slices are equal, each follows its giver's points, and a missing answer is an even division, all to within a cent | Proved for a grid of points. Laying the saved answers out as that grid is only tested |
| Only its author writes a set of points, though it goes if its deal is deleted | Proved for every change |
| Only its head changes a deal, except that an admin may delete one that has lost its head | Proved for every change. Telling that it has lost its head is only tested |
| A closed deal's terms, points and awards never change | Proved for every change |
| A set of points is a hundred, for just the others, and a team has nobody twice and not its head | Checked at every save, and tested |
| Only you and the deal's head can read your points or your award | It's proved that the only two functions that give them to a query refuse anyone else, and that sending or withdrawing an answer changes what a deal's screen is sent only for its author and the head. That each person is handed the right award, and that no other reply gives anything away, is only tested |
| Two people are flagged just when each gave the other 1½ times an even share, and never for spreading their points evenly | Proved for one pair. Going through all the pairs is only tested |

The proofs are about calls that finish. That a valid answer or closing is accepted is only tested, and so are the page, the mail and the spreadsheet. The tests include screens that are out of date, races, lost replies and crashes. Whoever can read the server's disk or its mail can get at the points, and an award itself tells its owner something about them (see NOTES.md).

## Reading the code
Start with share/division.stet, which turns points into money. src/state.stet has the saved data and its rules, and src/access.stet says who may see and do what. Most other files in src/ export what the screens in site/src/ call.

The page uses Stet's look, data tables, MultiSelect, dialogs, menus, toasts, avatars and icons. It leaves out two parts that might fit. A head's view of a deal has no tabs, so that a pair, its points and its reasons can be read and printed together. The points form isn't data_table's grid, which saves a cell at a time, since the hundred points have to be sent together.

## Putting it online
Stet's pages are experimental.

For a hosting service, run `stet release --verify --target x86_64-linux-gnu` and then `stet deploy docker`, which adds a Dockerfile and out/backup. Ship everything in out/, and give it these settings. `stet doc DEPLOY BACKUPS` has the rest.
- HOST=0.0.0.0 serves other machines, and PORT is 8080 by default. HOSTS lists the names that people call it by, separated by commas, such as notes.example.com or a router's nas.lan or nas.fritz.box. The server refuses any other, apart from an address or a local name such as localhost.
- STET_BEHIND_PROXY=https says that a proxy in front of it handles TLS. With no proxy, as on a local network, set it to `none`. Passwords and cookies then travel unencrypted.
- DATA is the folder that it saves in, which has to be on a disk that lasts. After the first start, set DATA_THERE=1, so that it won't start empty if that disk is missing. Back it up with `out/backup --from FOLDER --to NEW_FOLDER`, and never with cp.
- ADMIN_EMAIL and ADMIN_PASSWORD add an admin, whose name is ADMIN_NAME. Without one, the server starts, but nobody can sign in. Use an address that's yours, since its mail can reset the password. If no admin can sign in, a new address adds another.
- SMTP is the mail relay's HOST:PORT, and SMTP_LOGIN is user:password@HOST if it needs a login. MAIL_FROM is the sender's address, and SITE_URL is where a mail's links lead.
