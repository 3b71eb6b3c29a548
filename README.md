# Credit for the Deal

A web app in which an aircraft leasing team divides a deal's bonus. The team head enters the pool and names who worked on the deal. Each of them privately divides a hundred points among the others, which say where their equal slice of the pool goes. When the head closes the round, each member sees their own award. The head sees every set of points and the pairs who gave each other unusually much, on one deal or across all of theirs, and can download the awards. If the head changes the team, the answers so far carry over until they're updated. If they mistyped the pool, they can correct it after the closing, unless that would change an award that's in a pay run.

Payroll then gathers the waiting awards of all closed deals into numbered pay runs, downloads each as a spreadsheet, and marks it paid or cancels it. Members and heads see whether each award has been paid.

    ADMIN_NAME=Ann ADMIN_EMAIL=ann@example.com ADMIN_PASSWORD=… stet run --watch

Open http://127.0.0.1:8081, sign in, invite at least three people under People, and open a deal. `stet run` prints the mail, with each invitation's link, and a built server does so with SMTP=log. `stet prove` checks the proofs, and `stet test` runs the tests. You need Node 22.15 or later.

Admins give out roles, payroll among them, and can demote or disable each other. Any team head can invite or disable a member. But nobody can use their role against an open round whose team they're on. NOTES.md has the rules, the owner's decisions and the questions that are still open.

## What's proved, and what's only tested

| Rule | How sure it is |
|-|-|
| Awards add up exactly to the pool, and none is negative | Proved for every change to the saved data |
| Your own points never change your own award, even by a cent | Proved, for any answers at all, whatever team they were written for |
| Slices are equal, each follows the shares that its giver's answer gives, and a missing answer is an even division, all to within a cent | Proved, from the saved answers on. That an award is then within two cents a teammate of the unrounded sum is only tested |
| An edit of the deal keeps every answer as it was written. One for another team gives an even share to each teammate whom it doesn't name, and the rest in proportion to its points, or evenly if those are all 0 | Proved. Marking it as carried over, and asking for an update, are only tested |
| A change of team never changes the proportion between two people whom an answer names | Proved for their shares, which are then paid to within a cent |
| A deal that closed before answers carried over still shows points and pairs from just the answers for its team | Proved for what's read for its head |
| The awards that are saved are those that the saved answers give | Proved for every change |
| Each person is handed their own award and its payment, and a member none before the closing | Proved for a member's deal screen and each row of their deal list, and for the awards that are read for the head and for payroll. Putting those beside names, and finding all of someone's deals, are only tested |
| A valid answer to an open round is accepted from a screen that's up to date, and saved as typed, with its reason trimmed | Proved |
| A head can close an open round that hasn't changed since they looked, whatever was answered, and nobody else can | Proved, and so is that working out its awards and pairs always finishes |
| The head is handed each member's own reason, the points that will be paid out and their pairs, and they and payroll can always get a closed deal's awards | Proved for what's read for their screen and for the sheet. Sending and drawing it are only tested |
| Only its author writes a set of points, though it goes if its deal is deleted | Proved for every change |
| Only its head changes a deal, except that an admin off its team may delete an open one whose head is disabled or demoted | Proved for every change, and so is that the admin then can. Listing those rounds for them is only tested |
| Nobody on an open round's team can disable a teammate or its head, make its head a member or payroll, withdraw a teammate's invitation or delete the round | Proved for every call, and so is that this check refuses nobody else. The refusal's words are only tested |
| A new or edited deal is saved as it was entered, and no other deal changes | Proved. That a valid one is accepted is only tested |
| A closed deal's points, closing date and terms never change, apart from its pool, and its awards change only with that. Nor does the name of anyone on a deal change | Proved for every change |
| A corrected deal's awards are, to the cent, those that it would have had if it had closed with the new pool. It records the date of its latest correction, and the pool at the closing | Proved for every change, for deals from before answers carried over too. Showing that line, and that the points and pairs on screen stay the same, are only tested |
| From a screen that's up to date, a head can correct their closed deal to any other pool, unless that would change an award that's in a prepared or a paid run. Nobody else can, and it changes no other deal | Proved. The refusals' words are only tested |
| Nobody is invited under a name that another account has | Proved for every change. That case and extra spaces are ignored, and that a free name is accepted, are only tested |
| When a set of points is saved, it's from one of the team to just the others | Proved for every change |
| A set of points is a hundred, and a team has nobody twice and not its head | Checked at run time by their types, and tested |
| A deal's unusual pairs are just those who each gave the other at least 1½ times an even share, each listed once, and never two who spread their points evenly | Proved for the list that's worked out. Showing it, the averages beside it, the count across deals and even spreads that were carried over are only tested |
| Every award above 0 is waiting or in exactly one run that isn't canceled, and no run has an award of 0 | Proved for every change |
| An award above 0 reads as waiting just when no such run has it, and otherwise as paid or to be paid on that run's date | Proved for what's read. The words, and "Nothing to pay", are only tested |
| Only payroll makes, pays or cancels a run, in their own name. Runs are numbered with no gaps, aren't empty and are never deleted. Their awards and pay date never change, and paying and canceling are final, so a paid award stays paid | Proved for every change |
| A run's amounts never change, even once it's canceled, and no award changes while it's in a run that isn't canceled | Proved for every change, and so is that those amounts are read for a given run's number. That its screen, its sheet and the list of runs pass its own number is only tested |
| A preview picks just the waiting awards of the deals and people that were left in. Confirming saves just those, with the pay date, and is refused whole if any is no longer waiting, or no longer has the amount that was previewed | Proved on the server, and so is that payroll is refused for no other reason than an empty run. That the page sends what was ticked and shown, and leaves disabled people out at first, is only tested |
| Payroll can mark a prepared run paid just when its pay date has come in some time zone, and can cancel it with any reason of up to 500 characters that isn't blank | Proved |
| A run has one line for each person and currency, with the sum of their awards, and in each currency its lines add up to its total | Proved from a list of awards on, and so is that a deal gives each award to its owner. That the list is made from just the run's picks, the lines' order and the deals that each shows are only tested |
| In each currency, the waiting awards and the lines of runs that aren't canceled add up to the closed pools | Only tested as a whole, though it follows from the rules above |
| Payroll is never put on a team, and nobody who is on one becomes payroll | Proved for every change to a deal, and for every role that's given under People |
| Only an admin gives or takes away the payroll role, or changes its holder's account. Payroll manages nobody | Only tested. That payroll can't open a deal is proved |
| Only you and the deal's head can learn your points, your reason or whether you've answered, and only the two of you and payroll your award or its payment | Proved for the calls below, and tested on the whole server |

**Where the proof of privacy stops.** src/secrecy.stet proves that your reply, or your refusal, is the same whatever the others' answers, awards and payments are, on any deal that you don't head or have been demoted from. For payroll it takes closed deals' awards and payments as known.
- It covers a deal's screen, its edit form, the deal list, the pairs across deals and a deal's sheet. It also covers sending and withdrawing points, and editing, reminding, closing and deleting a round, an admin's deleting included, and correcting a pool.
- Anyone but payroll is proved to get the same refusal from each call about waiting awards and runs. The compiler checks that those calls never read an answer.
- Opening a deal, the list of rounds that have lost their head, and the calls about accounts and people are only tested. So are the two downloads' routes, which pass on the user and the sheet.
- Sending or withdrawing an answer, and opening, editing, reminding or closing a round, are proved to change no other row of the app's tables. A correction is proved to change only its deal, its awards and the private copies that runs keep. That deleting a round copies no secret to where others can read it is only tested.
- The compiler checks that the code which writes a round's mail can't look inside an answer or an award. That it isn't handed one is only tested.
- **A team's awards can hint at its points.** Payroll reads no points, but sees all of a closed deal's awards. An award of 0 nearly always means that every teammate answered and gave that person nothing, and equal awards suggest even spreads or no answers. In a small team the awards can give the points away exactly.
- It takes your own award as known to you, and that tells you something about the others' points. In a team of three it can give them away exactly (see NOTES.md), so the deal's form and the points form warn of that. Each correction shows you your award under another pool, whose rounding can tell you a little more. It trusts sign-in to say who you are, and says nothing of timing. Whoever can read the server's disk or its mail can get at the points.

The proofs are about calls that finish, and they take Stet's store on trust. The page, the mail and the spreadsheet's text are only tested. The tests include screens that are out of date, races, lost replies and crashes, and src/model.tests and src/pay_model.tests compare generated rounds, corrections and pay runs with plain models.

## Reading the code
Start with share/division.stet, which turns points into money, and src/grid.stet, which carries answers over to a changed team. src/state.stet has the saved data and its rules, and src/access.stet says who may see and do what. For pay runs, src/run.stet has what's saved, src/payments.stet works out each award's payment, and src/statement.stet adds awards up into lines. src/correction.stet corrects a pool without changing a run. Most other files in src/ export what the screens in site/src/ call. The lemmas are in src/proofs/.

The page uses Stet's look, data tables, MultiSelect, dialogs, menus, toasts, avatars and icons. It leaves out three parts that might fit. A head's view of a deal has no tabs, so that a pair, its points and its reasons can be read and printed together. The points form isn't data_table's grid, which saves a cell at a time, since the hundred points have to be sent together. A new run's checklists are data tables, but don't use their selection, since their rows start ticked, even one that arrives later.

## Putting it online
Stet's pages are experimental.

For a hosting service, run `stet release --verify --target x86_64-linux-gnu` and then `stet deploy docker`, which adds a Dockerfile and out/backup. Ship everything in out/, and give it these settings. `stet doc DEPLOY BACKUPS` has the rest.
- HOST=0.0.0.0 serves other machines, and PORT is 8080 by default. HOSTS lists the names that people call it by, separated by commas, such as notes.example.com or a router's nas.lan or nas.fritz.box. The server refuses any other, apart from an address or a local name such as localhost.
- STET_BEHIND_PROXY=https says that a proxy in front of it handles TLS. With no proxy, as on a local network, set it to `none`. Passwords and cookies then travel unencrypted.
- DATA is the folder that it saves in, which has to be on a disk that lasts. After the first start, set DATA_THERE=1, so that it won't start empty if that disk is missing. Back it up with `out/backup --from FOLDER --to NEW_FOLDER`, and never with cp.
- Take a backup before the release that adds payroll. An earlier one won't start once there's a run, and would treat anyone in payroll as a team head.
- Take one before the release that adds corrections too, since an earlier one can't read a corrected deal.
- ADMIN_EMAIL and ADMIN_PASSWORD add an admin, whose name is ADMIN_NAME. Without one, the server starts, but nobody can sign in. Use an address that's yours, since its mail can reset the password. If no admin can sign in, a new address adds another.
- SMTP is the mail relay's HOST:PORT, and SMTP_LOGIN is user:password@HOST if it needs a login. MAIL_FROM is the sender's address, and SITE_URL is where a mail's links lead.
