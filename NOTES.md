# Notes

## Open questions
Each says what the app does until the owner decides otherwise.

- **Is an admin on a team trusted not to use a second address,** as a head is? Today they are. They could invite one as an admin, and that account would be off the team.
- **What if every admin is on a round's team?** Then nobody can disable or demote its head, even one who has left, and a head can bring that about by naming all the admins. An admin has to promote or invite another first.
- **May a head invite a teammate again?** They may. That ends the teammate's unused link and mails a new one, so doing it over and over could hinder someone who has yet to accept.

## Rules that always hold
Who may see and do what:

- A **member** sees the deals that they're named on, their own points and their own award. They aren't shown anyone else's points, reason or award, or who has answered.
- A **team head** opens deals and invites members. On the deals that they opened, they see every set of points, the pairs and every award, and only they can edit the deal or close its round.
- An **admin** gives out roles, and may open deals as a head does. That shows them nobody's points or awards on another head's deal. If an open round has lost its head, they see its lessee, and can delete it unless they're on its team.
- Nobody on an open round's team can shut a teammate or its head out of it, or delete it. So they can't disable a teammate or the head, or make the head a member, whoever has answered.
- Anyone else sees nothing of a deal. A head who tries to withdraw an invitation does learn whether that person is named on any.

Money:

- Your own points never change your own award, not even by a cent of rounding, however the team has changed.
- Awards add up exactly to the pool, however the team has changed, and none is negative.
- Everyone gives away an equal slice of the pool, to the cent.
- A slice follows the shares that its giver's answer gives, to within a cent. They aren't first rounded to whole points.
- A change of team never changes the proportion between the shares that an answer gives to two people whom it names and who are still on the team.
- A missing answer counts as an even division among the others.

Points and rounds:

- Only its author and the deal's head can read a set of points.
- A set of points is a hundred whole points, divided among just the others on the team, with a reason.
- Only its author can write a set of points, and only while the round is open.
- Nobody is on a team twice, and no head is on the team of their own deal.
- No answer, or lack of one, can stop the head from closing a round.
- There are no awards until the head closes the round. After that, nothing about the deal ever changes.
- Nobody's name ever changes, since points are given to names and payroll pays them.
- Nobody is invited under a name that another account has, even an invited or disabled one, ignoring case and extra spaces.

## Other rules that a user would notice
- Nobody joins without an invitation. Inviting them again sends a new link, and has to use the same name. To correct a name, withdraw the invitation first.
- The refusal of a name that's taken suggests adding an initial. Accounts that already share a name keep working, and the name of an admin whom the server's settings add isn't checked.
- A reason has up to 500 characters. Points that haven't been sent aren't kept on the device, so the page asks before they're left. A phone may not ask at a reload.
- A deal that's half entered or edited is kept on the device, until it's saved or canceled, or the head signs out.
- "Spread evenly" gives its leftover points to those who follow you in the team's order, so if everyone uses it, each gets a hundred.
- A team has 3 to 50 people. With two, there would be nothing to decide.
- A pool is from 1 to 1,000,000,000, in a currency that has cents. Where cents don't divide evenly, the team's order decides who gets the spare ones, so equal points can give awards that are about a cent apart for each teammate.
- The due date is only a request. Answers count until the head closes the round, and nothing closes by itself.
- A head can't enter a signing date that's still to come, or a due date that has passed, in every time zone.
- A member can change or withdraw their answer until the round closes. The head sees each answer as it's sent.
- If an answer or an edit comes in while the head is confirming the closing, it's refused, and they look again.
- The head can edit or delete an open deal. Each answer stays saved as it was written, so changing the team back restores it exactly, even that of someone who was taken off.
- An answer that was written for another team carries over while its author is on the team, until they update or withdraw it. Each teammate whom it doesn't name gets an even share of the slice. The rest goes to those whom it names, even with 0, in proportion to their points, or evenly if those are all 0. Pairs go by these shares, on a deal and across deals.
- The head sees such an answer marked as carried over, with its reason. They and its author see its points as they'll be paid, to two decimals. The author's form starts from the points that they wrote, with 0 for anyone new.
- A carried-over answer counts as answered, and no screen or mail says that it's missing. Its author is still asked, and can be reminded, to update it.
- A deal that closed before answers carried over keeps its awards, points and pairs. There, an answer for another team was paid as an even division, and its screens still say so.
- Someone whose account is disabled keeps their place and their award on a deal, but can't be added to one. They get no mail, so a reminder for nobody else is refused.
- When someone's role is refused because they're on a round, they're told its lessee, and to ask an admin who isn't on that deal. They can still enable and promote people, change a teammate's role, and make a head who is an admin just a team head.
- The team is mailed when a round opens, when someone is added or removed, and when it closes. No mail has points or amounts in it.

The owner has decided these:

- **An award can give away the others' points,** and the rounding and the smallest team stay as they are. When three people share 40,000, the first gets 6,666.67 only if the second gave them no points and the third gave them 50, or didn't answer. So on a team of three, the deal's form and the points form each warn of it.
- **The head may change an open deal's pool and team,** even after reading its points.
- **The head has no share in the pool,** though they can be on another head's team. They're trusted not to invite a second address of their own.
- **Only the head who opened a deal reads its points,** and a deal is never handed on.
- **A head who is disabled or demoted loses their deals,** closed ones too, until that's undone. For now, nobody can get their payroll sheets meanwhile. An admin off the team can delete their open rounds, for another head to open afresh.
- **"Unusually much"** means that each of the two gave the other at least one and a half times an even share. In a team of six that's 30 points, where even is 20. Their points still count in full.
- **There's one reason** for a whole set of points.
- **Members know the pool.** So an award tells its owner how many points they got in all, and often that an answer was missing.
- **The head can remind** those who have yet to answer or update, as often as they like. A reminder that's delayed still goes to someone who has answered since.
- **An invitation can't be withdrawn** from someone who is named on a deal, and any head who tries is told so.
