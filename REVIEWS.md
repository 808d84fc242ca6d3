# Reviews

## 8 January 2027, of 308c76b
**No bug was found.**

What was tried:
- On the built server: a stranger's calls, odd names, addresses and dates, and the longest directions. Six members made 3,000 random attempts to ask, withdraw or change role at once, while the coordinator changed stages and approvals. Two coordinators disabled each other together. An old change of role was sent again after `kill -9`, and changed nothing.
- Mail: a relay that hangs, a kill while mail waits, and refused addresses among good ones. Each good address got each mail once, with no directions.
- Size: three year-long nests with four names on every shift. No call took over 0.8 s.
- In scenes: a change of role offline, with a lost reply, overtaken by another, and as the shift begins; a place won while leaving its waiting list; unsaved directions across two nests; a note removed under its author; directions on an open page as the shift ends; the sample at odd hours; and the phone's screens.

### For the owner to decide
Each was seen, and could hurt someone, but may be what you want.

1. **A handover note can reach no watcher.** Ann has 12:00, and Bo and Cy have 15:00. Bo saves "Arrived" at 15:01, and Ann saves "Man with a ladder" at 15:10. As "The last watcher's note", Bo and Cy get only "Arrived". Only the latest shift with a note is shown, even if it's the reader's own. NOTES.md doesn't say so.
2. **A warden can put a learner off a shift at no cost to himself.** With a cap of 2, Wen is the warden, Lea is his learner and Bo waits. Wen changes to recorder and straight back. Bo now has Lea's place, and she waits beside a warden. This is the first open question in NOTES.md.
3. **Becoming a learner can cost someone who is waiting the next place.** Ann is number 1 on a shift with no warden, and becomes a learner. The next free place goes to Bo, who is number 2. The page warns her, but the ticket says that a change never costs you your turn. This is the second open question.
4. **Taking someone off a shift doesn't keep them from the directions.** The coordinator takes Ann off tomorrow's shift. Ann asks again, is confirmed at once, and reads them. Only disabling her stops that.
5. **A member can pass for someone else.** With a zero-width space at the end, Bo could rename himself "ann" or "Coordinator". A Cyrillic "а" works too. Other members see no addresses to tell them apart by. README.md names this gap.
6. **New watch hours rewrite the season so far.** On day 10, going from 06:00–18:00 to day and night took "Unguarded so far" from 108 hours to 222. Ending the day at 15:00 hid a 15:00 shift that had been kept from the roster. The preview gives only the hours to come.
7. **A server clock that's set back can stop the roster, and then stand someone down.** Three people kept 12:00 with a cap of 3, a fourth stepped in at 15:20, and the clock went back an hour. A request at another nest got "Something went wrong". The next one at this nest recorded one of the three as having left at 14:20. NOTES.md names this gap.

### Smaller things
- On a phone 390 px wide, My shifts cuts off the second companion's role: "Recorder, with Margaret Hughes (recorder), Tom Patel…". The shift's sheet lists everyone in full.
- The appeal to 1,000 members that README.md says is refused gives the store's own message, "a change can write at most 67108864 bytes…". It doesn't suggest asking a nest at a time.
- A hand-made call of `shifts.sheet` for slot 20,000,000, in the year 8814, panics and gets a 500. The page never sends that, and the server carries on.

## 8 January 2027, a second review, of 4296143
**Three bugs were found,** each on the built server. None loses data or breaks a cap.

What was tried, leaving out what the review above had:
- In Chromium, by mouse and keyboard: the coordinator's forms, nested dialogs, double clicks, an invitation from its mail to signing in, an appeal, ten tabs, a device in another time zone, odd addresses, widths from 320 to 1,280 px, and 2,928 places in a preview and as notices. After a sign-out, neither Back nor another tab had the directions.
- In scenes: random clicking on the screens, a page left open overnight or offline, an unsaved note on a shared device, being disabled or demoted with a dialog open, and the night that the clock goes forward.
- Accounts: inviting an address again, links that were replaced or withdrawn, disabling someone who is only invited, removing and reloading the sample, and restarts with another ADMIN_EMAIL or SITE_URL.
- Saved data: upgrades from b4c96a6 and 1aa2845 with mail waiting, and going back to each. The upgrades kept the roster and sent the mail. The server refused a log that was cut short, damaged or missing, and a folder that another server had. `stet release` and out/backup weren't tried.

### Bugs
1. **"My shifts" in the navigation doesn't work, for anyone.**
   - Input: sign in, open Roster, and click "My shifts", in the header or along the bottom of a phone.
   - Right answer: My shifts opens, as the other links open their screens. It has a member's shifts, changes and directions, and this link carries the count of unread changes.
   - What happened: the roster stayed, with no message, and the page panicked with "this link has data that doesn't fit in its address, such as an empty part of its path". The link has no address on any screen. "Nest Watch", in the corner, does lead there.
2. **During a shift, the page promises that the place goes to whoever is waiting, and it doesn't.**
   - Input: with a cap of 1, Wen is confirmed for 15:00 and Lea waits. At 15:01 Wen opens the shift and presses Withdraw.
   - Right answer: he isn't told that someone will take over. NOTES.md says that the waiting list lapses once a shift has begun, and that a place lost then isn't refilled.
   - What happened: the sheet showed Lea as number 1 on its "Waiting list", and the question said "The place goes to whoever is waiting." He went ahead, which left the nest with nobody, and Lea got no notice or mail. The coordinator's Remove makes the same promise. With a cap of 2, she took Ann off at 15:01 while Bo waited. Since Cy stayed on, Bo couldn't step in and Ann couldn't return.
3. **One cause sends a mail for each nest.** This one is minor.
   - Input: Wen has a warden's place at Alder and another at Birch, and the coordinator ends his approval.
   - Right answer: one mail with both places. NOTES.md says "in one mail for each cause".
   - What happened: he got two mails, with one place in each.

### For the owner to decide
These follow on from the seven above, and each was seen.

8. **A mail that the relay refuses is lost, and only the server's log says so.** With a relay that answered "550 Sending limit reached", an appeal was reported as mailed to one person. That mail, and one that stood her down, were each given up after one try. Neither came once the relay worked again, and she still counted as asked, so no new appeal could reach her about those gaps. A large appeal is a likely way to reach such a limit.
9. **A disabled coordinator's invitations still work.** A coordinator invited another address as a coordinator, and was then disabled. The link still made a new coordinator. The invitation is on the Members screen, but nothing says who sent it.
10. **A phone can't show this week's earlier days.** On a Friday, the roster has Friday to Sunday, and "Earlier week" goes to the week before. So Monday to Thursday can't be reached, even by the season chart's link to Wednesday. Starting at today is deliberate, but NOTES.md doesn't mention it.

### Smaller things
- With three watch points at a nest ("Forward hide", "Outer post" and "Car park"), Watchers wanted is 481 px wide on a phone of 390. With five that have longer names, the roster's choice of watch point runs off the screen too.
- The coordinator's screens are about 12 px too wide at 800 px.
