# Reviews

## 2027-01-08, at d9e878d
Two small bugs. I found no wrong amount, no lost saved data and no way to read someone else's points.

### Bugs
**1. Payroll's choices for a new run are silently undone by looking at a deal.** Seen in Chromium.
- Input: the three closed deals of src/office.tests. Pat opens New run, unticks Tern Air, enters a pay date and presses Preview, which shows USD 9,000. She follows a line's link to Auk Air, and presses the browser's Back.
- Right answer: Tern is still left out, or she's asked before leaving, or told that her choices have gone. NOTES.md says that payroll may leave any deal or person out, and the deal's form and the points form each keep their entries or ask.
- What it did: with no question or notice, it showed "Deals 3 of 3 in" and a blank pay date. Entering the date again, previewing and confirming made a run of USD 45,000, with Tern in it. The second preview did show that total. People who were unticked come back too, even after "Leave all out". A reload also ticks everything, and its notice quotes only the date.

**2. Dates aren't written as the reader's language does.** This is harmless, and it may be the note that's wrong.
- Input: with the browser set to de-DE or fr-FR, Ann opens a closed deal whose award is in a run.
- Right answer: a German or French date, since NOTES.md says "Screens write a date as the reader's language does".
- What it did: "To be paid on Mar 1, 2027", and likewise every date in the banner. With en-GB it gave "1 Mar 2027".

### For the owner to decide
I saw each of these. They follow the rules as written, but could hurt someone.
1. **Should someone on a closed deal's team be able to block its correction?** Tern closes with 360,000 for 36,000. Ann, who is on its team and is an admin, makes Hal a member. His correction is then refused, and her 102,000 is still waiting to be paid. The rule against using a role that way covers only open rounds.
2. **Who corrects a deal whose head has left?** Nobody can, not even an admin, unless the head's account is restored and used. The decision that such a head loses their deals is older than corrections.
3. **What becomes of the unpaid awards of a deal that can't be corrected?** Once Di's award from that Tern is paid, the correction is refused for good. The other three stay waiting at ten times their worth, 283,500 in all, with nothing to mark them as wrong. They start ticked in every new run, so after settling outside the app, payroll has to untick them each time.
4. **Should members be warned that payroll can work out points?** Payroll sees Skua pay Ann 3,750, Bo 5,250 and Ed 0, which gives away all three sets of points. README.md admits that. But members are told that only they and the head can see their points, and the warning for a team of three speaks only of someone's "own award".
5. **Should a correction's line show the pools in between?** After 360,000 is corrected to 3,600,000 and back, it gives just a date and 360,000. Members see each award while it stands, but the deal's screen keeps no record of the larger pool.
6. **Should names that only look alike be refused?** With Ann there, a head could invite "Ann" followed by a zero-width space, or "Ann" with a Cyrillic A. The points form shows no email to tell them apart.

### What I tried
- **Money, on the built server:** 150 random deals with missing answers, changed teams and pools corrected to between 1 and 1,000,000,000. Each added up, and matched exact fractions to within a cent a teammate.
- **Callers at once:** 1,200 corrections, confirmations and cancellations from six threads, and then a kill and a restart. All 218 runs matched their previews, and with the waiting awards they added up to the pools.
- **Size:** 600 more deals of fifty at the largest pool. Listing, previewing, confirming and downloading each took under 0.2 s.
- **Strangers and odd input:** downloads and corrections by a visitor, a member, an admin and payroll, another user's repeat key, forged picks, control characters and emoji in names and lessees, odd addresses, and a relay that defers or refuses one recipient.
- **The page:** fifteen spellings of a pool in five languages, far dates and time zones, lost replies, double clicks, two tabs, a stale draft, team changes while typing, a session that ends, a phone's width, and 400 random steps for each role. A member who withdraws with unsent typing has to settle a conflict with their own withdrawal before answering again, but loses nothing.
- **Damaged data:** with its log emptied, the server refuses to start. With it cut in half, it starts with the earlier part, and logs a warning. That's the server library's way.
