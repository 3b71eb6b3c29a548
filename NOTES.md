# Notes

## Open questions
There are none.

## Rules that always hold

### Who sees what
- Only its author and the head who opened the deal can read a set of points or its reason, or tell whether it has been sent. Only that head sees the pairs.
- Only its owner, its deal's head and payroll can learn an award or its payment.
- A deal is seen by its head and its team, and by payroll once it has closed, whatever has become of its head.
- Anyone else sees nothing of a deal, with two exceptions. An admin sees the lessee of an open round that has lost its head. A head who tries to withdraw an invitation learns whether that person is named on any deal, and so does an admin who tries to make them payroll.
- Only payroll sees, makes, pays or cancels runs.

### People and roles
- Nobody joins without an invitation, and inviting someone again never changes their role.
- Nobody's name ever changes, since points are given to names and payroll pays them.
- Nobody is invited under a name that another account has, even an invited or disabled one, ignoring case and extra spaces.
- A team head opens deals, and invites, disables and enables members. An admin can do all of that too.
- Only an admin gives or takes away a role, or invites, disables or enables someone in payroll.
- Payroll can't open deals or manage people, and is never on a team. So nobody who is named on a deal, open or closed, can become payroll.
- Nobody on an open round's team can shut a teammate or its head out of it, or delete it. So they can't disable a teammate or the head, or make the head a member or payroll, whoever has answered.

### Deals and points
- Only the head who opened a deal can edit, close, correct or delete it, and it's never handed on. A head who is disabled, or made a member or payroll, loses all of their deals until that's undone. An admin who is off the team can then delete an open one.
- Nobody is on a team twice, and no head is on the team of their own deal.
- A deal is never saved without someone whose name its form shows in a team field.
- A set of points is a hundred whole points, divided among just the others on the team, with one reason. Only its author can write it, and only while the round is open.
- The head can close a round as they've seen it, whatever was answered or left unanswered. An answer or an edit that arrives while they're confirming stops that try, and they look again.
- There are no awards until the round closes. After that, nothing about the deal or its points ever changes, except that a correction changes its pool, and so its awards.

### Money
- Your own points never change your own award, not even by a cent of rounding, however the team has changed.
- A missing answer counts as an even division among the others.
- Awards add up exactly to the pool, however the team has changed, and none is negative.
- Everyone gives away an equal slice of the pool, to the cent. It follows the shares that their answer gives to within a cent, and those aren't first rounded to whole points.
- A change of team never changes the proportion between the shares that an answer gives to two people whom it names and who are still on the team.
- A corrected deal's awards are, to the cent, those that it would have had if it had closed with the new pool.

### Pay runs
- Every award above 0 on a closed deal is either waiting or in exactly one run that isn't canceled. An award of 0 is neither.
- In each currency, the waiting awards and the lines of runs that aren't canceled add up exactly to the closed pools. Nothing is converted.
- Payroll's choices for a run are never undone unless they confirm, cancel, start over or sign out.
- Confirming saves exactly the awards that were previewed, at those amounts. It's refused whole if there are none, or if at that moment any of them has another amount or is in a run that isn't canceled.
- Runs are numbered from 1 with no gaps, and are never deleted. Their awards, amounts and pay date never change, even once they're canceled and a deal in them is corrected.
- A run starts as prepared, and is then paid or canceled for good. It isn't paid while its pay date is still to come in every time zone. A paid award stays paid, so a run that's marked paid by mistake, or a payment that the bank returns, is settled outside the app.
- A correction is refused if it would change an award in a prepared or a paid run. Payroll can cancel a prepared run to let it through. Once it's paid, the difference is settled outside the app, and the deal's other awards stay waiting, unmarked.

## Other rules that a user would notice

### People and roles
- Inviting someone again sends a new link and ends the old one, even when a teammate does it. It has to use the name and the role that they have now. Otherwise it's refused, naming that name or role, and their link still works. A head can invite only a member again.
- To correct a name, withdraw the invitation first. That's refused for someone who is named on a deal.
- The refusal of a name that's taken suggests adding an initial. Accounts that already share a name keep working, and the name of an admin whom the server's settings add isn't checked.
- Admins change roles from the list under People, and can demote or disable each other.
- When a change is refused because its maker is on a round's team, they're told its lessee, and to ask an admin who isn't on that deal. If every admin is on it, they make another. They can still enable and promote people, change a teammate's role, and make a head who is an admin just a team head.
- A head is trusted not to invite a second address of their own, and so is an admin, whose second address would be off their team or could be made payroll. A head can be on another head's team.
- Someone whose account is disabled keeps their place and their award on a deal, but can't be added to one.
- A change that's still on its way is refused if it's from a head or an admin who has since been made payroll, or from someone who has since left payroll.

### Deals
- A team has 3 to 50 people. With two, there would be nothing to decide.
- A pool is from 1 to 1,000,000,000, in a currency that has cents. Where cents don't divide evenly, the team's order decides who gets the spare ones, so equal points can give awards that are about a cent apart for each teammate.
- A head can't enter a signing date that's still to come, or a due date that has passed, in every time zone. The due date is only a request, and nothing closes by itself.
- A deal that's half entered or edited is kept on the device, until it's saved or canceled, or the head signs out.
- While a team field has text that hasn't been picked, other than spaces, nothing is saved, and that field says "Pick this name from the list, or clear it." All that was entered stays. After a reload, such text is only quoted in a notice.
- The head can edit an open deal, its pool and team included, or delete it, even after reading its points.
- The head can correct a closed deal's pool any number of times, within the usual limits, but not to the pool that it already has. If it has been corrected from another tab meanwhile, they're refused, and look again.
- Everyone who can see a corrected deal sees the date of its latest correction and the pool that it closed with, even if it has been corrected back to that. They don't see the pools in between.
- Printed upright on Letter or A4, a deal has all of its points. They're listed under each giver, with the receiver's name beside each, so a team of 50 takes about 30 pages.

### Points
- A reason has up to 500 characters. Points that haven't been sent aren't kept on the device, so the page asks before they're left. A phone may not ask at a reload.
- "Spread evenly" gives its leftover points to those who follow you in the team's order, so if everyone uses it, each gets a hundred.
- A member can change or withdraw their answer until the round closes, and the head sees each as it's sent. So a member who keeps changing theirs can hold off the closing, and the refusal doesn't say who.
- A pair gave each other "unusually much" if each gave the other at least one and a half times an even share. In a team of six that's 30 points, where even is 20. Their points still count in full.
- An answer that was written for another team carries over while its author is on the team, until they update or withdraw it. Each teammate whom it doesn't name gets an even share of the slice. The rest goes to those whom it names, even with 0, in proportion to their points, or evenly if those are all 0. Pairs go by these shares, on a deal and across deals.
- Each answer stays saved as it was written, so changing the team back restores it exactly, even that of someone who was taken off.
- A carried-over answer counts as answered, and no screen or mail says that it's missing. The head sees it marked as carried over, with its reason, and they and its author see its points as they'll be paid, to two decimals. The author is asked to update it, in a form that starts from the points that they wrote, with 0 for anyone new.
- A deal that closed before answers carried over keeps its points and pairs. There, an answer for another team is paid as an even division, even after a correction, and its screens say so.

### Mail
- The team is mailed when a round opens, when someone is added or removed, when it closes, and each time that its pool is corrected. No mail has points or amounts in it, and none is sent about a run.
- The head can remind those who have yet to answer or update, as often as they like. A reminder that's delayed still goes to someone who has answered since.
- Someone who is disabled gets no mail, so a reminder for nobody else is refused.

### Pay runs
- Payroll's home screen has the waiting awards, all runs, newest first, and the closed deals. The awards of deals that closed before there were runs start as waiting too.
- Payroll may leave any deal or person out of a run, and those awards stay waiting. Disabled people are marked, and start left out. Someone who is disabled after the preview stays in.
- A new run's ticks and pay date are kept on the device, for that account and in all of its tabs, with no amounts. Payroll comes back to the choices, and previews again. A box that they haven't changed starts as usual, and "Start over" resets just its own list.
- Those choices outlast a refused confirmation and a session that expires. They also stay if the page is closed or reloaded before it hears that the run was confirmed.
- A run has a line for each person and currency, which shows its deals, and a total for each currency. Lines go by name, ignoring case and extra spaces, then email, then currency code.
- A run's spreadsheet has the columns Run, Pay date, Name, Email, Currency and Amount, and no totals. A canceled run stays readable, but can't be downloaded.
- Anyone in payroll can mark a prepared run paid, or cancel it with a reason of up to 500 characters. Each asks first. A run shows who made it, who paid or canceled it, and when, even once they've left payroll.
- An award reads "Waiting", "To be paid on DATE", "Paid on DATE" or "Nothing to pay", where DATE is its run's pay date.
- Its head and payroll can download a closed deal's sheet, whose last column has those words. It lists paid awards too, so it isn't a sheet to pay from.

### Screens
- A table's search finds each row that shows the text in any column, ignoring case.
- Screens always write a date in English, in the reader's style of it. Sheets write one like 2027-03-31.
