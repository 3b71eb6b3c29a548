# Credit for the Deal

This is a web app in which an aircraft leasing team divides a deal's bonus. The team head enters the pool and names who worked on the deal. Each of those people has an equal slice of the pool to give away, and says where it goes by privately dividing a hundred points among the others. When the head closes the round, the points become money, and each member sees their own award. The head also sees the pairs who gave each other unusually much, on one deal or across all of theirs. Payroll then gathers the awards into pay runs, and downloads each run as a spreadsheet.

## The four main rules
1. **Your own points never change your own award.** This is proved to the cent, for any answers at all, even ones that were written before the team changed. It's also proved that the saved awards are those that the saved answers give.
2. **A missing answer counts as an even division among the others.** This is proved to within a cent for each of them, since a slice doesn't always divide evenly.
3. **Awards add up exactly to the pool.** It's proved that no call can save awards that don't, or an award that's negative.
4. **Only its author and the deal's head can read a set of points.** This is proved for the calls that are listed under [Privacy](#privacy), and only tested for the rest of the server. An award can still give points away, above all in a team of three.

The proofs are about the server. That the page shows what the server sends it is only tested.

## An example
You need Stet, and Node 22.15 or later. Start the server from this folder:

    ADMIN_NAME=Hal ADMIN_EMAIL=hal@example.com ADMIN_PASSWORD=a-password stet run

It saves its data in data/, and prints each mail in the terminal instead of sending it. Once it says that it's listening, open http://127.0.0.1:8080. You'll play several people in turn, so press **Sign out** between them.

1. Sign in as hal@example.com, with the password `a-password`. Hal is an admin, so he can also head deals.
2. Under **People**, press **Invite someone** for each of Ann, Bo, Cy and Pat, with addresses such as ann@example.com. Give Pat the role Payroll, and leave the others as members.
3. Under **Deals**, press **New deal**. Enter Tern Air as the lessee, A321 as the aircraft, a pool of 900, and today for both dates. Type Ann under Sales, Bo under Legal and Cy under Technical, and pick each name from the list that appears. Press **Open the round**. Each of the three now has a slice of $300 to give away.
4. Find Ann's invitation in the terminal, by looking for "You're invited". Open the link under it, choose a password such as `a-password`, and sign in with it. Open Tern Air, give Bo 80 points and Cy 20, write a reason, and press **Send my points**.
5. Do the same as Bo, and give Ann 10 points and Cy 90. Cy doesn't answer, so that slice will be divided evenly.
6. Sign in as Hal, open Tern Air, and press **Close the round** and then **Close and award**. He sees the three awards below, and each member sees just their own.
7. Accept Pat's invitation in the same way, and sign in as Pat. Press **New run**, enter today as the pay date, and press **Preview** and then **Confirm the run**. Run 1 has a line for each of the three awards, and a total of $900.00.
8. Press **Download** to get the run's spreadsheet. Then press **Mark paid** and **It's paid**, and on the deal's screen each award reads "Paid on" with today's date.

| | From Ann | From Bo | From Cy | Award |
|-|-|-|-|-|
| Ann | | $30 | $150 | **$180.00** |
| Bo | $240 | | $150 | **$390.00** |
| Cy | $60 | $270 | | **$330.00** |

A head can also change an open deal's team, in which case the answers so far carry over, and can correct a pool after the closing. NOTES.md has the rules for those and for everything else.

## Limits
- A closed deal can't be voided. Payroll leaves a wrong one out of each run.
- An admin on a closed deal's team is trusted not to demote or disable its head.
- Names that only look alike aren't refused.
- Nobody is mailed that they were taken off a deal, or that it was deleted.

## What else is proved, and what's only tested
`stet prove` checks the proofs, and `stet test` runs the tests. The proofs cover what the server saves and what it hands to the page, in calls that finish. They take Stet's store and sign-in on trust, and they don't cover what an earlier release saved.

**The page, the mail, the spreadsheets' text and the words of refusals are only tested,** except where this section says otherwise. So are searching, printing, and putting the right name or email beside an award. The tests include screens that are out of date, races, lost replies and crashes. They also compare generated rounds, corrections, pay runs and payroll's choices with plain models. Printing is tested in Chromium, at the paper's width but not split into sheets.

### Points and awards
These are proved:
- Everyone gives away an equal slice, which follows their answer, to within a cent for each slice and each gift.
- A valid answer to an open round is accepted from a screen that's up to date, and is saved as it was typed, with its reason trimmed.
- Only its author writes a set of points, though it goes if its deal is deleted. When it's saved, it's from one of the team to just the others.
- Editing a deal keeps every answer as it was written. After a change of team, an answer gives an even share to each teammate whom it doesn't name. The rest follows its points, or is divided evenly if those are all 0. So the shares of two people whom it names stay in proportion.
- The head is handed each member's reason, the points that will be paid out, and the pairs. A deal that closed before answers carried over counts just those that were written for its team.
- A deal's unusual pairs are just those who each gave the other at least 1½ times an even share. Each is listed once, and two who spread their points evenly never are.
- Each person is handed their own award and its payment, and a member is handed none before the closing. The head and payroll can always get all of a closed deal's awards.

These are only tested:
- A whole award is within two cents a teammate of the exact sum.
- A set of points is a hundred, and a team has nobody twice and not its head. Their types also check this as the server runs.
- An author is shown the points that they saved. An answer that has carried over is marked, and they're asked to update it.
- The averages beside a pair and the count across deals are right, and even spreads that were carried over make no pair.
- A person's list has all of their deals.

### Deals and corrections
These are proved:
- A new or edited deal is saved as it was entered, and no other deal changes.
- Only its head changes a deal, except that an admin who is off its team can delete an open one whose head is disabled or demoted.
- A head can close an open round that hasn't changed since they looked, whatever was answered, and nobody else can. Working out its awards and pairs always finishes.
- A closed deal's points, closing date and terms never change, apart from its pool, and its awards change only with that.
- From a screen that's up to date, a head can correct their closed deal's pool, unless that would change an award in a prepared or a paid run. Nobody else can, and it changes no other deal.
- A corrected deal's awards are, to the cent, those that it would have had if it had closed with the new pool. It records the date of its latest correction, and the pool at the closing.

These are only tested:
- A valid new or edited deal is accepted.
- A deal is never saved without someone whose name its form shows in a team field. It's proved that each screen calls that check before it saves, but not what the check finds.
- An admin is shown the rounds that have lost their head.
- The points and pairs on screen are the same after a correction.

### Pay runs
These are proved:
- Every award above 0 is waiting or in exactly one run that isn't canceled, and no run has an award of 0. Such an award reads as waiting just when no such run has it. Otherwise it reads as paid, or to be paid, on that run's date.
- A preview picks just the waiting awards of the deals and people that were left in.
- Confirming saves just the picked awards, with the pay date. It's refused whole if there are none, or if any is no longer waiting or has changed its amount since the preview. Payroll is refused for no other reason.
- Only payroll makes, pays or cancels a run, in their own name, and paying and canceling are final.
- Payroll can mark a prepared run paid just when its pay date has come in some time zone, and can cancel it with any reason of up to 500 characters that isn't blank.
- Runs are numbered with no gaps, aren't empty and are never deleted. Their awards, amounts and pay date never change, and no award changes while it's in a run that isn't canceled.
- The awards that go into the lines of a run, a preview or the waiting list each go to their owner. There's one line for each person and currency, with the sum of those awards, and in each currency the lines add up to the total.

These are only tested:
- **The lines are made from the right awards.** So it isn't proved that a preview shows what confirming saves.
- The lines are in order, and each lists its deals.
- In each currency, the waiting awards and the lines of runs that aren't canceled add up to the closed pools.
- An award of 0 reads "Nothing to pay", and disabled people start left out of a run.
- Payroll's choices for a run are never undone unless they confirm, cancel, start over or sign out. It's proved only that ticking some boxes leaves the rest alone. The browser keeps the choices, so they go if its data is cleared, and a crash can lose the last minute's.

### People
These are proved:
- Nobody on an open round's team can disable a teammate or its head, make its head a member or payroll, withdraw a teammate's invitation or delete the round. That check refuses nobody else.
- The name of anyone on a deal never changes.
- A first invitation is refused if a match for its name is found, and no invitation gives a role to anyone who already has a name.
- Payroll can't open a deal and is never put on a team. Nobody who is on one is made payroll under People.

These are only tested:
- A name's match is found, ignoring case and extra spaces, and a free name is accepted.
- Every account has a name, and inviting someone again under another role is refused.
- Nobody joins without an invitation.
- Only an admin gives or takes away the payroll role, or changes its holder's account, and payroll manages nobody.

### Privacy
src/secrecy.stet proves that the server's reply to you, or its refusal, is the same whatever the others' points, reasons, awards and payments are, and whether or not they've answered, on any deal that you don't now head. The exception is that payroll is shown a closed deal's awards and payments.
- It covers a deal's screen, its edit form, its sheet, the deal list and the pairs across deals. It also covers sending and withdrawing points, correcting a pool, and editing, reminding, closing and deleting a round, an admin's deleting included.
- Anyone but payroll is proved to get the same refusal from each call about waiting awards and runs. The compiler checks that those calls never read an answer.
- Opening a deal, the list of rounds that have lost their head, the calls about accounts and people, and the two downloads' routes are only tested.
- Sending or withdrawing points, correcting a pool, and opening, editing, reminding or closing a round are each proved to change none of the app's rows but their own, so they leave no copy of a secret in another. For deleting a round, that's only tested.
- The compiler checks that the code which writes a round's mail can't look inside an answer or an award. That it isn't handed one is only tested.
- It says nothing of timing. Whoever can read the server's disk or its mail can get at the points.

**Awards can give points away,** since that proof takes the awards that you may see as known to you.
- Members know the pool, so your own award tells you how many points you got in all, and often that an answer was missing. In a team of three it can give the others' points away exactly. When three people share 40,000, the first gets 6,666.67 only if the second gave them no points and the third gave them 50, or didn't answer. So on a team of three, the deal's form and the points form warn of that. Each correction shows you your award under another pool, whose rounding can tell you a little more.
- Payroll reads no points, but sees all of a closed deal's awards, which in a small team can give them away exactly. Members aren't warned of that. An award of 0 nearly always means that every teammate answered and gave that person nothing, and equal awards suggest even spreads or no answers.

## Reading the code
- Start with share/division.stet, which turns points into money, and src/grid.stet, which carries answers over to a changed team.
- src/state.stet has the saved tables, and src/state/ has their rules, with a file for each subject. src/deal.stet and src/run.stet have what's saved of a deal and of a pay run.
- src/access.stet says who may see and do what.
- For pay runs, src/waiting.stet picks the awards that are in no run, src/items.stet looks up their amounts or a saved run's, and src/statement.stet adds those up into lines. src/payments.stet works out each award's payment.
- Most other files in src/ export what the screens in site/src/ call. The lemmas are in src/proofs/.
- The tests' shared helpers are in src/helpers/. The plain models are in src/model.tests, src/pay_model.tests and src/run_choices.tests, and src/example.tests follows the example above.

The page uses Stet's look, data tables, MultiSelect, dialogs, menus, toasts, avatars and icons. It leaves out three parts that might fit. A head's view of a deal has no tabs, so that a pair, its points and its reasons can be read and printed together. The points form isn't data_table's grid, which saves a cell at a time, since the hundred points have to be sent together. A new run's checklists are data tables, but don't use their selection, since their rows start ticked, even one that arrives later.

## Putting it online
Stet's pages are experimental.

For a hosting service, run `stet release --verify --target x86_64-linux-gnu` and then `stet deploy docker`, which adds a Dockerfile and out/backup. Ship everything in out/, and give it these settings. `stet doc DEPLOY BACKUPS` has the rest.
- HOST=0.0.0.0 serves other machines, and PORT is 8080 by default. HOSTS lists the names that people call it by, separated by commas, such as notes.example.com or a router's nas.lan or nas.fritz.box. The server refuses any other, apart from an address or a local name such as localhost.
- STET_BEHIND_PROXY=https says that a proxy in front of it handles TLS. With no proxy, as on a local network, set it to `none`. Passwords and cookies then travel unencrypted.
- DATA is the folder that it saves in, which has to be on a disk that lasts. After the first start, set DATA_THERE=1, so that it won't start empty if that disk is missing. Back it up with `out/backup --from FOLDER --to NEW_FOLDER`, and never with cp.
- Take a backup before the release that adds payroll. An earlier one won't start once there's a run, and would treat anyone in payroll as a team head.
- Take one before the release that adds corrections too, since an earlier one can't read a corrected deal.
- ADMIN_EMAIL and ADMIN_PASSWORD add an admin, whose name is ADMIN_NAME. Without one, the server starts, but nobody can sign in. Use an address that's yours, since its mail can reset the password. If no admin can sign in, a new address adds another.
- SMTP is the mail relay's HOST:PORT, and SMTP_LOGIN is user:password@HOST if it needs a login. MAIL_FROM is the sender's address, and SITE_URL is where a mail's links lead.
