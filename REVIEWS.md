# Reviews
The bugs below have since been fixed, or the note corrected, and inviting someone again no longer changes their role. The owner has decided the other questions as the app answered them, and NOTES.md records that.

## 2027-01-08, at d9e878d
Two small bugs. I found no wrong amount, no lost saved data and no way to read someone else's points.

### Bugs
**1. Payroll's choices for a new run are silently undone by looking at a deal.** Seen in Chromium.
- Input: the three closed deals of src/office.tests. Pat opens New run, unticks Tern Air, enters a pay date and presses Preview, which shows USD 9,000. She follows a line's link to Auk Air, and presses the browser's Back.
- Right answer: Tern is still left out, or she's asked before leaving, or told that her choices have gone. NOTES.md says that payroll may leave any deal or person out, and the deal's form and the points form each keep their entries or ask.
- What it did: with no question or notice, it showed "Deals 3 of 3 in" and a blank pay date. Entering the date again, previewing and confirming made a run of USD 45,000, with Tern in it. The second preview did show that total. People who were unticked come back too, even after "Leave all out". A reload also ticks everything, and its notice quotes only the date.

**2. Dates aren't written as the reader's language does.** This is harmless, and it may be the note that's wrong.
- Input: with the browser set to de-DE or fr-FR, Ann opens a closed deal whose award is in a run.
- Right answer: a German or French date, since NOTES.md says "Screens write a date as the reader's language does".
- What it did: "To be paid on Mar 1, 2027", and likewise every date in the banner. With en-GB it gave "1 Mar 2027".

### For the owner to decide
I saw each of these. They follow the rules as written, but could hurt someone.
1. **Should someone on a closed deal's team be able to block its correction?** Tern closes with 360,000 for 36,000. Ann, who is on its team and is an admin, makes Hal a member. His correction is then refused, and her 102,000 is still waiting to be paid. The rule against using a role that way covers only open rounds.
2. **Who corrects a deal whose head has left?** Nobody can, not even an admin, unless the head's account is restored and used. The decision that such a head loses their deals is older than corrections.
3. **What becomes of the unpaid awards of a deal that can't be corrected?** Once Di's award from that Tern is paid, the correction is refused for good. The other three stay waiting at ten times their worth, 283,500 in all, with nothing to mark them as wrong. They start ticked in every new run, so after settling outside the app, payroll has to untick them each time.
4. **Should members be warned that payroll can work out points?** Payroll sees Skua pay Ann 3,750, Bo 5,250 and Ed 0, which gives away all three sets of points. README.md admits that. But members are told that only they and the head can see their points, and the warning for a team of three speaks only of someone's "own award".
5. **Should a correction's line show the pools in between?** After 360,000 is corrected to 3,600,000 and back, it gives just a date and 360,000. Members see each award while it stands, but the deal's screen keeps no record of the larger pool.
6. **Should names that only look alike be refused?** With Ann there, a head could invite "Ann" followed by a zero-width space, or "Ann" with a Cyrillic A. The points form shows no email to tell them apart.

### What I tried
- **Money, on the built server:** 150 random deals with missing answers, changed teams and pools corrected to between 1 and 1,000,000,000. Each added up, and matched exact fractions to within a cent a teammate.
- **Callers at once:** 1,200 corrections, confirmations and cancellations from six threads, and then a kill and a restart. All 218 runs matched their previews, and with the waiting awards they added up to the pools.
- **Size:** 600 more deals of fifty at the largest pool. Listing, previewing, confirming and downloading each took under 0.2 s.
- **Strangers and odd input:** downloads and corrections by a visitor, a member, an admin and payroll, another user's repeat key, forged picks, control characters and emoji in names and lessees, odd addresses, and a relay that defers or refuses one recipient.
- **The page:** fifteen spellings of a pool in five languages, far dates and time zones, lost replies, double clicks, two tabs, a stale draft, team changes while typing, a session that ends, a phone's width, and 400 random steps for each role. A member who withdraws with unsent typing has to settle a conflict with their own withdrawal before answering again, but loses nothing.
- **Damaged data:** with its log emptied, the server refuses to start. With it cut in half, it starts with the earlier part, and logs a warning. That's the server library's way.

## 2027-01-08, second review, at a3e479a
Three small bugs, all in the page and seen in Chromium. I found no wrong sum, no lost saved data and no way to read someone else's points. The code hasn't changed since the review above, so its two bugs are still open.

### Bugs
**1. A name that's typed in a team field, but not picked from its list, is dropped without a word.**
- Input: Hal fills in a new deal with a pool of 36,000, and picks Ann, Bo and Cy under Sales. He types "Di" under Legal, presses Tab, types "Ed" under Technical, and clicks elsewhere. Each is a member's whole name, and the only match. The form still shows Di and Ed in their fields. He presses "Open the round".
- Right answer: Di and Ed are on the team, or the form stops and says that they haven't been picked. It shows them as named, and says that "everyone you name gets an equal slice".
- What it did: it opened a round for Ann, Bo and Cy, with slices of 12,000 and no message about the other two. Typing "Ed" on the edit form and pressing Save drops him too. The next screen does list the team, but if Hal misses that and closes the round, those left out can never be added.

**2. A printed deal loses some of a large team's points.**
- Input: the head prints a deal with a team of 20 to PDF, with the default settings (Letter, upright).
- Right answer: every set of points is there. README.md says that this screen is laid out so that "a pair, its points and its reasons can be read and printed together", and a team may have 50 people.
- What it did: the grid ran off the paper at the fifteenth person, so the points given to the last five are on no page. With a team of 10 nothing is cut off, but each giver's name runs down the page a letter or two to a line, and the grid spreads over four pages. On screen it's fine.

**3. Searching a table for a status or a total that it shows gives "No results".**
- Input: run 1 is paid and has $36,000.00, run 2 is canceled and run 3 is prepared. Pat searches Runs for "Prepared", "Paid", "Canceled", "Run 2" or "36,000". Ann, who has a waiting award and a paid one, searches Closed deals for "Waiting" or "Paid".
- Right answer: the rows that show those words. Searching People for a role works, and so does searching Closed deals for "36,000". Neither table can be sorted or filtered by status, so this is the obvious way to look for what's unpaid.
- What it did: each search found no rows, which reads as if nothing were prepared or waiting.

### For the owner to decide
I saw each of these. They follow the rules as written, but could hurt someone.
1. **How is a closed deal voided?** The ticket says that a mistyped pool used to mean answering again on a second deal. With Tern closed at 360,000 and again at 36,000, both are waiting, and a run of everything came to 396,000. Payroll's checklist has two identical rows, "Tern Air, A321 · Signed Jan 4, 2027", with no pool or head to tell them apart, though the preview shows each amount. The first can't be deleted or corrected to 0. The least it can pay is 1.
2. **Should someone be told that they've been taken off a deal, or that it was deleted?** When Hal takes Di off, the other three are mailed and Di isn't. The deal just goes from her list, and her share with it. Deleting a round mails nobody.
3. **Should a member be able to hold off the closing?** Ann changed just her reason twice a second, by a script, and all ten of Hal's tries to close from the page failed. NOTES.md says that an answer that comes in while he's confirming stops the closing, but also that no answer can stop him from closing. The refusal doesn't say whose answer changed.
4. **Should inviting someone again change their role?** The only way to send a new link is the invitation form, whose role starts as Member. An admin who enters just the name and email of an invited head, payroll or admin makes them a member, and is told only that the invitation is on its way.

### What I tried
- **Upgrades:** data written by real builds of b212a96 and bae3766, with a deal that closed before answers carried over, an open one with stale answers, two people of one name and a canceled run. It came through unchanged, and correcting, closing and paying then gave the right amounts. The older build refuses to start on corrected data, as README.md warns.
- **Accounts:** inviting again, withdrawn, disabled and used links, a head against higher roles, nineteen odd addresses, a password change with a second session and an unused link, two admins demoting each other at once, and restarts with an ADMIN_EMAIL that's a member's, an invitee's or a disabled admin's.
- **A shared device:** Back after signing out, another person signing in over unsent points, and what the browser stores. A page on another origin could neither send a reminder nor read a deal.
- **Odd answers:** twenty reasons, with a byte-order mark, NUL, CR, a script tag or 500 emoji. The head closed every round that had an accepted one, from the page. I also tried eleven spellings of a number of points, and an answer sent offline while the team grew.
- **The deal's form:** a team changed elsewhere while editing, a draft whose deal then changes or closes, and moving someone to another discipline.
- **Size, with everyone answering:** 100 deals of fifty, half of them carried over. The pairs screen, with 1,224 pairs, took 1.3 s, and payroll made a run of the closed ones from the page.
- **Mail:** with the relay down through a closing, a correction, a change of team and a restart, each mail that still applied came once, with its Chinese and accented subject intact.
- **Not tried:** out/backup, since `stet deploy docker` needs a tool that this toolchain lacks. For a like reason `stet release --verify` passed without verifying.
