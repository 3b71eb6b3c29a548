# Credit for the Deal

A web app in which an aircraft leasing team divides a deal's bonus. The team head enters the pool and names who worked on the deal. Each of them privately divides a hundred points among the others, which say where their equal slice of the pool goes. When the head closes the round, each member sees their own award. The head sees every set of points and the pairs who gave each other unusually much, on one deal or across all of theirs, and can download the awards. If the head changes the team, the answers so far carry over until they're updated. If they mistyped the pool, they can correct it after the closing, unless that would change an award that's in a pay run.

Payroll then gathers the waiting awards of all closed deals into numbered pay runs, downloads each as a spreadsheet, and marks it paid or cancels it. Members and heads see whether each award has been paid.

    ADMIN_NAME=Ann ADMIN_EMAIL=ann@example.com ADMIN_PASSWORD=… stet run --watch

Open http://127.0.0.1:8081, sign in, invite at least three people under People, and open a deal. `stet run` prints the mail, with each invitation's link, and a built server does so with SMTP=log. `stet prove` checks the proofs, and `stet test` runs the tests. You need Node 22.15 or later.

Admins give out roles, payroll among them, and can demote or disable each other. Any team head can invite or disable a member. But nobody can use their role against an open round whose team they're on. NOTES.md has the rules.

## Limits
- A closed deal can't be voided. Payroll leaves a wrong one out of each run.
- An admin on a closed deal's team is trusted not to demote or disable its head.
- Names that only look alike aren't refused.
- Nobody is mailed that they were taken off a deal, or that it was deleted.

## What's proved, and what's only tested

The proofs are about the server: what it saves, and what it hands to the page. "Proved for every change" means that no call can save something that breaks the rule. These gaps apply throughout:
- **The page, the mail, the spreadsheets' text and the words of refusals are only tested,** except where a row below says otherwise. So is putting the right name or email beside an award, and so are searching and printing.
- The proofs are about calls that finish, and they take Stet's store and sign-in on trust. They cover what this release saves, and not what an earlier one did.

| Awards | How sure it is |
|-|-|
| Awards add up exactly to the pool, and none is negative | Proved for every change |
| Your own points never change your own award, even by a cent | Proved, for any answers at all, whatever team they were written for |
| Everyone gives away an equal slice, which follows their answer, or is divided evenly if they gave none | Proved to within a cent for each slice and each gift. That a whole award is then within two cents a teammate of the exact sum is only tested |
| The saved awards are those that the saved answers give | Proved for every change |
| Each person is handed their own award and its payment, and a member none before the closing | Proved. That their list has all of their deals is only tested |
| The head and payroll can always get all of a closed deal's awards | Proved |

| Points | How sure it is |
|-|-|
| A valid answer to an open round is accepted from a screen that's up to date, and saved as typed, with its reason trimmed | Proved. Showing its author the points that they saved is only tested |
| Only its author writes a set of points, though it goes if its deal is deleted | Proved for every change |
| When a set of points is saved, it's from one of the team to just the others | Proved for every change |
| A set of points is a hundred, and a team has nobody twice and not its head | Checked at run time by their types, and tested |
| Editing a deal keeps every answer as it was written | Proved |
| After a change of team, an earlier answer gives an even share to each teammate whom it doesn't name. The rest follows its points, or is divided evenly if those are all 0 | Proved. Marking it as carried over, and asking for an update, are only tested |
| A change of team never changes the proportion between two people whom an answer names | Proved for their shares, which are then paid to within a cent |
| The head is handed each member's reason, the points that will be paid out, and the pairs. A deal that closed before answers carried over counts just those that were written for its team | Proved |
| A deal's unusual pairs are just those who each gave the other at least 1½ times an even share. Each is listed once, and two who spread their points evenly never are | Proved. The averages beside them, the count across deals and even spreads that were carried over are only tested |

| Deals and corrections | How sure it is |
|-|-|
| A new or edited deal is saved as it was entered, and no other deal changes | Proved. That a valid one is accepted is only tested |
| A deal is never saved without someone whose name its form shows in a team field | Only tested. It's proved that no screen saves a deal without calling the check for names that weren't picked, but not what that check finds |
| Only its head changes a deal, except that an admin off its team can delete an open one whose head is disabled or demoted | Proved for every change, and so is that the admin can. Listing those rounds for them is only tested |
| A head can close an open round that hasn't changed since they looked, whatever was answered, and nobody else can | Proved, and so is that working out its awards and pairs always finishes |
| A closed deal's points, closing date and terms never change, apart from its pool, and its awards change only with that | Proved for every change |
| From a screen that's up to date, a head can correct their closed deal's pool, unless that would change an award in a prepared or a paid run. It changes no other deal | Proved, and so is that nobody else can. So nobody can while its head is disabled or demoted |
| A corrected deal's awards are, to the cent, those that it would have had if it had closed with the new pool. It records the date of its latest correction, and the pool at the closing | Proved for every change, even on deals from before answers carried over. That the points and pairs on screen stay the same is only tested |

| Pay runs | How sure it is |
|-|-|
| Every award above 0 is waiting or in exactly one run that isn't canceled, and no run has an award of 0 | Proved for every change |
| Such an award reads as waiting just when no such run has it. Otherwise it reads as paid, or to be paid, on that run's date | Proved. "Nothing to pay" is only tested |
| A preview picks just the waiting awards of the deals and people that were left in | Proved. Leaving disabled people out at first is only tested |
| Payroll's choices for a run are never undone unless they confirm, cancel, start over or sign out | Only tested, except that it's proved that ticking some boxes leaves the rest alone. The browser keeps them, so they go if its data is cleared, and a crash can lose the last minute's |
| Confirming saves just the picked awards, with the pay date. It's refused whole if there are none, or if any is no longer waiting or has changed its amount since the preview | Proved, and so is that payroll is refused for no other reason |
| Only payroll makes, pays or cancels a run, in their own name. Paying and canceling are final, so a paid award stays paid | Proved for every change |
| Payroll can mark a prepared run paid just when its pay date has come in some time zone, and can cancel it with any reason of up to 500 characters that isn't blank | Proved |
| Runs are numbered with no gaps, aren't empty and are never deleted | Proved for every change |
| A run's awards, amounts and pay date never change, even once it's canceled. No award changes while it's in a run that isn't canceled | Proved for every change |
| A run, a preview and the waiting list each have one line for each person and currency, with the sum of their awards. In each currency the lines add up to the total | The adding up is proved, and so is that each award goes to its owner. **That the lines are made from the right awards is only tested,** so it isn't proved that a preview shows what confirming saves. The lines' order and the deals that each lists are only tested too |
| In each currency, the waiting awards and the lines of runs that aren't canceled add up to the closed pools | Only tested as a whole, though it follows from the rules above |

| People | How sure it is |
|-|-|
| Nobody on an open round's team can disable a teammate or its head, make its head a member or payroll, withdraw a teammate's invitation or delete the round | Proved, and so is that this check refuses nobody else. It doesn't apply once the round has closed |
| The name of anyone on a deal never changes | Proved for every change |
| Nobody is invited under a name that another account has | It's proved that a name is refused if a match is found. Finding the match, ignoring case and extra spaces, is only tested, and so is that a free name is accepted |
| Inviting someone again never changes their role | It's proved that an invitation gives no role to anyone who already has a name. That every account has one is only tested, and so is refusing another role |
| Payroll is never put on a team, and nobody who is on one becomes payroll | Proved for every change to a deal, and for every role that's given under People |
| Only an admin gives or takes away the payroll role, or changes its holder's account. Payroll manages nobody, and can't open a deal | Only tested, except that it's proved that payroll can't open a deal |
| Only you and the deal's head can read your points, your reason or whether you've answered. Only the two of you and payroll can read your award or its payment | Proved for the calls below, and tested on the whole server. But awards can give points away |

**Awards can give points away.** The proof of privacy takes the awards that you may see as known to you.
- Members know the pool, so your own award tells you how many points you got in all, and often that an answer was missing. In a team of three it can give the others' points away exactly. When three people share 40,000, the first gets 6,666.67 only if the second gave them no points and the third gave them 50, or didn't answer. So on a team of three, the deal's form and the points form warn of that. Each correction shows you your award under another pool, whose rounding can tell you a little more.
- Payroll reads no points, but sees all of a closed deal's awards, which in a small team can give them away exactly. Members aren't warned of that. An award of 0 nearly always means that every teammate answered and gave that person nothing, and equal awards suggest even spreads or no answers.

**Where the proof of privacy stops.** src/secrecy.stet proves that the server's reply to you, or its refusal, is the same whatever the others' answers, awards and payments are, on any deal that you don't now head.
- It covers a deal's screen, its edit form, its sheet, the deal list and the pairs across deals. It also covers sending and withdrawing points, correcting a pool, and editing, reminding, closing and deleting a round, an admin's deleting included.
- Anyone but payroll is proved to get the same refusal from each call about waiting awards and runs. The compiler checks that those calls never read an answer.
- Opening a deal, the list of rounds that have lost their head, the calls about accounts and people, and the two downloads' routes are only tested.
- Sending or withdrawing points, correcting a pool, and opening, editing, reminding or closing a round are each proved to change none of the app's rows but their own, so they leave no copy of a secret in another. For deleting a round, that's only tested.
- The compiler checks that the code which writes a round's mail can't look inside an answer or an award. That it isn't handed one is only tested.
- It says nothing of timing. Whoever can read the server's disk or its mail can get at the points.

The tests include screens that are out of date, races, lost replies and crashes, and src/model.tests, src/pay_model.tests and src/run_choices.tests compare generated rounds, corrections, pay runs and payroll's choices with plain models. Printing is tested in Chromium, at the paper's width but not split into sheets.

## Reading the code
Start with share/division.stet, which turns points into money, and src/grid.stet, which carries answers over to a changed team. src/state.stet has the saved data and its rules, and src/access.stet says who may see and do what. For pay runs, src/run.stet has what's saved, src/payments.stet works out each award's payment, and src/statement.stet adds awards up into lines. src/correction.stet corrects a pool without changing a run. Most other files in src/ export what the screens in site/src/ call. The lemmas are in src/proofs/.

The page uses Stet's look, data tables, MultiSelect, dialogs, menus, toasts, avatars and icons. It leaves out three parts that might fit. A head's view of a deal has no tabs, so that a pair, its points and its reasons can be read and printed together. The points form isn't data_table's grid, which saves a cell at a time, since the hundred points have to be sent together. A new run's checklists are data tables, but don't use their selection, since their rows start ticked, even one that arrives later.

## Putting it online
Stet's pages are experimental.

For a hosting service, run `stet release --verify --target x86_64-linux-gnu` and then `stet deploy docker`, which adds a Dockerfile and out/backup. Ship everything in out/, and give it these settings. `stet doc DEPLOY BACKUPS` has the rest.
- HOST=0.0.0.0 serves other machines, and PORT is 8080 by default. HOSTS lists the names that people call it by, separated by commas, such as notes.example.com or a router's nas.lan or nas.fritz.box. The server refuses any other, apart from an address or a local name such as localhost.
- STET_BEHIND_PROXY=https says that a proxy in front of it handles TLS. With no proxy, as on a local network, set it to `none`. Passwords and cookies then travel unencrypted.
- DATA is the folder that it saves in, which has to be on a disk that lasts. After the first start, set DATA_THERE=1, so that it won't start empty if that disk is missing. Back it up with `out/backup --from FOLDER --to NEW_FOLDER`, and never with cp.
- Take a backup before the release that adds payroll. An earlier one won't start once there's a run, and would treat anyone in payroll as a team head.
- Take one before the release that adds corrections too, since an earlier one can't read a corrected deal.
- ADMIN_EMAIL and ADMIN_PASSWORD add an admin, whose name is ADMIN_NAME. Without one, the server starts, but nobody can sign in. Use an address that's yours, since its mail can reset the password. If no admin can sign in, a new address adds another.
- SMTP is the mail relay's HOST:PORT, and SMTP_LOGIN is user:password@HOST if it needs a login. MAIL_FROM is the sender's address, and SITE_URL is where a mail's links lead.
