# Notes

## Open questions
There are none.

## Rules that always hold
Who may see and do what:

- A **member** sees the deals that they're named on, their own points and their own award. They aren't shown anyone else's points, reason or award, or who has answered.
- A **team head** opens deals and invites members. On the deals that they opened, they see every set of points, the pairs and every award, and only they can edit the deal, close its round or correct its pool.
- **Payroll** sees every closed deal's terms, head and awards, whatever has become of its head. They never read points, reasons, pairs, open rounds or who answered, and can't open deals or manage people.
- Payroll is never on a team. They can't be named on a deal, and nobody who is named on one, open or closed, can become payroll.
- Only an admin gives or takes away the payroll role, or invites, disables or enables its holder. Making a head payroll counts as making them a member.
- Inviting someone again never changes their role.
- Only its owner, its deal's head and payroll can learn an award or its payment. Only payroll sees, makes, pays or cancels runs.
- An **admin** gives out roles, and may open deals as a head does. That shows them no runs, and nobody's points or awards on another head's deal. If an open round has lost its head, they see its lessee, and can delete it unless they're on its team.
- Nobody on an open round's team can shut a teammate or its head out of it, or delete it. So they can't disable a teammate or the head, or make the head a member or payroll, whoever has answered.
- Anyone else sees nothing of a deal. A head who tries to withdraw an invitation does learn whether that person is named on any, and so does an admin who tries to make them payroll.

Money:

- Your own points never change your own award, not even by a cent of rounding, however the team has changed.
- Awards add up exactly to the pool, however the team has changed, and none is negative.
- Everyone gives away an equal slice of the pool, to the cent.
- A slice follows the shares that its giver's answer gives, to within a cent. They aren't first rounded to whole points.
- A change of team never changes the proportion between the shares that an answer gives to two people whom it names and who are still on the team.
- A missing answer counts as an even division among the others.
- A corrected deal's awards are, to the cent, those that it would have had if it had closed with the new pool.

Pay runs:

- Every award above 0 on a closed deal is either waiting or in exactly one run that isn't canceled, and a paid one stays paid. An award of 0 is neither.
- In each currency, the waiting awards and the lines of runs that aren't canceled add up exactly to the closed pools. Nothing is converted.
- Confirming saves exactly the awards that were previewed, at those amounts, or is refused whole. No run is empty.
- Payroll's choices for a run are never undone unless they confirm, cancel, start over or sign out.
- Runs are numbered from 1 with no gaps, and are never deleted. Their awards, amounts and pay date never change, even once they're canceled.
- No correction changes an award while it's in a run that isn't canceled.
- A run starts as prepared, and is then paid or canceled for good. It isn't paid while its pay date is still to come in every time zone.

Points and rounds:

- Only its author and the deal's head can read a set of points.
- A set of points is a hundred whole points, divided among just the others on the team, with a reason.
- Only its author can write a set of points, and only while the round is open.
- A deal is never saved without someone whose name its form shows in a team field.
- Nobody is on a team twice, and no head is on the team of their own deal.
- The head can close a round as they've seen it, whatever was answered or left unanswered. An answer or an edit that arrives while they're confirming does stop that try, and they look again.
- There are no awards until the head closes the round. After that, nothing about the deal ever changes, except that its head can correct its pool, and so its awards. No correction changes anyone's points.
- Nobody's name ever changes, since points are given to names and payroll pays them.
- Nobody is invited under a name that another account has, even an invited or disabled one, ignoring case and extra spaces.

## Other rules that a user would notice
- Nobody joins without an invitation. Inviting them again sends a new link, and has to use the name and the role that they have now. Otherwise it's refused, naming that name or role, and their link still works. To correct a name, withdraw the invitation first. Roles are changed from the list under People, and a head can invite only a member again.
- The refusal of a name that's taken suggests adding an initial. Accounts that already share a name keep working, and the name of an admin whom the server's settings add isn't checked.
- A reason has up to 500 characters. Points that haven't been sent aren't kept on the device, so the page asks before they're left. A phone may not ask at a reload.
- A deal that's half entered or edited is kept on the device, until it's saved or canceled, or the head signs out.
- While a team field has text that hasn't been picked, other than spaces, nothing is saved, and that field says "Pick this name from the list, or clear it." All that was entered stays. After a reload, such text is only quoted in a notice.
- "Spread evenly" gives its leftover points to those who follow you in the team's order, so if everyone uses it, each gets a hundred.
- A team has 3 to 50 people. With two, there would be nothing to decide.
- A pool is from 1 to 1,000,000,000, in a currency that has cents. Where cents don't divide evenly, the team's order decides who gets the spare ones, so equal points can give awards that are about a cent apart for each teammate.
- The due date is only a request. Answers count until the head closes the round, and nothing closes by itself.
- A head can't enter a signing date that's still to come, or a due date that has passed, in every time zone.
- A member can change or withdraw their answer until the round closes. The head sees each answer as it's sent.
- The head can edit or delete an open deal. Each answer stays saved as it was written, so changing the team back restores it exactly, even that of someone who was taken off.
- An answer that was written for another team carries over while its author is on the team, until they update or withdraw it. Each teammate whom it doesn't name gets an even share of the slice. The rest goes to those whom it names, even with 0, in proportion to their points, or evenly if those are all 0. Pairs go by these shares, on a deal and across deals.
- The head sees such an answer marked as carried over, with its reason. They and its author see its points as they'll be paid, to two decimals. The author's form starts from the points that they wrote, with 0 for anyone new.
- A carried-over answer counts as answered, and no screen or mail says that it's missing. Its author is still asked, and can be reminded, to update it.
- A deal that closed before answers carried over keeps its points and pairs. There, an answer for another team is paid as an even division, even after a correction, and its screens say so.
- Printed upright on Letter or A4, a deal has all of its points. They're listed under each giver, with the receiver's name beside each, so a team of 50 takes about 30 pages.
- The head can correct a closed deal's pool any number of times, within the usual limits, but not to the pool that it already has. If it has been corrected from another tab meanwhile, they're refused, and look again.
- Everyone who can see a corrected deal sees the date of its latest correction and the pool that it closed with, even if it has been corrected back to that.
- A correction that comes after payroll's preview, and changes any of its amounts, spoils it, and they preview again.
- Someone whose account is disabled keeps their place and their award on a deal, but can't be added to one. They get no mail, so a reminder for nobody else is refused.
- When someone's role is refused because they're on a round, they're told its lessee, and to ask an admin who isn't on that deal. They can still enable and promote people, change a teammate's role, and make a head who is an admin just a team head.
- The team is mailed when a round opens, when someone is added or removed, when it closes, and each time that its pool is corrected. No mail has points or amounts in it, and none is sent about a run.
- Payroll's home screen has the waiting awards, all runs, newest first, and the closed deals. The awards of deals that closed before there were runs start as waiting too.
- A table's search finds each row that shows the text in any column, ignoring case.
- Payroll may leave any deal or person out of a run, and those awards stay waiting. Disabled people are marked, and start left out. Someone who is disabled after the preview stays in.
- A new run's ticks and pay date are kept on the device, for that account and in all of its tabs, with no amounts. Payroll comes back to the choices, and previews again. A box that they haven't changed starts as usual. "Start over" resets just its own list.
- The choices outlast a refused confirmation and a session that expires. They also stay if the page is closed or reloaded before it hears that the run was confirmed.
- A change that's still on its way is refused if it's from a head or an admin who has since been made payroll, or from someone who has since left payroll.
- A run has a line for each person and currency, which shows its deals, and a total for each currency. Lines go by name, ignoring case and extra spaces, then email, then currency code.
- A run's spreadsheet has the columns Run, Pay date, Name, Email, Currency and Amount, and no totals. A canceled run stays readable, but can't be downloaded.
- Anyone in payroll can mark a prepared run paid, or cancel it with a reason of up to 500 characters. Each asks first. A run shows who made it, who paid or canceled it, and when, even once they've left payroll.
- An award reads "Waiting", "To be paid on DATE", "Paid on DATE" or "Nothing to pay", where DATE is its run's pay date. That's also the last column of a deal's sheet. Screens always write a date in English, in the reader's style of it, and sheets like 2027-03-31.

The owner has decided these:

- **An award can give away the others' points,** and the rounding and the smallest team stay as they are. When three people share 40,000, the first gets 6,666.67 only if the second gave them no points and the third gave them 50, or didn't answer. So on a team of three, the deal's form and the points form each warn of it.
- **The head may change an open deal's pool and team,** even after reading its points.
- **The head has no share in the pool,** though they can be on another head's team. They're trusted not to invite a second address of their own.
- **Only the head who opened a deal reads its points,** and a deal is never handed on.
- **A head who is disabled or demoted loses their deals,** closed ones too, until that's undone. Payroll still sees the closed ones. An admin off the team can delete their open rounds, for another head to open afresh.
- **"Unusually much"** means that each of the two gave the other at least one and a half times an even share. In a team of six that's 30 points, where even is 20. Their points still count in full.
- **There's one reason** for a whole set of points.
- **Members know the pool.** So an award tells its owner how many points they got in all, and often that an answer was missing.
- **The head can remind** those who have yet to answer or update, as often as they like. A reminder that's delayed still goes to someone who has answered since.
- **An invitation can't be withdrawn** from someone who is named on a deal, and any head who tries is told so.
- **An admin is trusted not to use a second address,** which would be off their team, or could be made payroll.
- **If every admin is on a round's team, they make another,** who can then disable or demote its head.
- **A head may invite a teammate again,** though that ends the teammate's unused link.
- **Paid is final,** even if a run is marked paid by mistake or the bank returns a payment. Those awards can't be put in another run, so it's settled outside the app.
- **Payroll may download one deal's sheet,** as its head can, since nobody could get a departed head's. It lists paid awards too, so it isn't a sheet to pay from.
- **A run that has since been canceled doesn't spoil a preview.** Only one that has any of its awards at the moment of confirming does.
- **A correction is refused if it would change an award in a prepared or a paid run.** Payroll can cancel a prepared run to let it through. Once it's paid, the difference is settled outside the app, and the deal's other awards stay waiting, unmarked.
- **A canceled run keeps the amounts that it was made with,** even once a deal in it is corrected.
- **A closed deal can't be voided.** Payroll leaves a wrong one out of each run.
- **Nobody corrects a deal whose head has left,** unless that head is restored. An admin on a closed deal's team is trusted not to demote or disable its head.
- **A corrected deal doesn't show the pools in between.**
- **Members aren't warned that payroll could work out points** from a small team's awards.
- **Names that only look alike aren't refused.**
- **Nobody is mailed that they were taken off a deal, or that it was deleted.**
- **A member who keeps changing their answer can hold off the closing,** and the refusal doesn't say who.
