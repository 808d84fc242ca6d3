# Reviews

## 8 January 2027, of 308c76b
**No bug was found.**

What was tried:
- On the built server: a stranger's calls, odd names, addresses and dates, and the longest directions. Six members made 3,000 random attempts to ask, withdraw or change role at once, while the coordinator changed stages and approvals. Two coordinators disabled each other together. An old change of role was sent again after `kill -9`, and changed nothing.
- Mail: a relay that hangs, a kill while mail waits, and refused addresses among good ones. Each good address got each mail once, with no directions.
- Size: three year-long nests with four names on every shift. No call took over 0.8 s.
- In scenes: a change of role offline, with a lost reply, overtaken by another, and as the shift begins; a place won while leaving its waiting list; unsaved directions across two nests; a note removed under its author; directions on an open page as the shift ends; the sample at odd hours; and the phone's screens.

### For the owner to decide
Each was seen, and could hurt someone, but may be what you want.

1. **A handover note can reach no watcher.** Ann has 12:00, and Bo and Cy have 15:00. Bo saves "Arrived" at 15:01, and Ann saves "Man with a ladder" at 15:10. As "The last watcher's note", Bo and Cy get only "Arrived". Only the latest shift with a note is shown, even if it's the reader's own. NOTES.md doesn't say so.
2. **A warden can put a learner off a shift at no cost to himself.** With a cap of 2, Wen is the warden, Lea is his learner and Bo waits. Wen changes to recorder and straight back. Bo now has Lea's place, and she waits beside a warden. This is the first open question in NOTES.md.
3. **Becoming a learner can cost someone who is waiting the next place.** Ann is number 1 on a shift with no warden, and becomes a learner. The next free place goes to Bo, who is number 2. The page warns her, but the ticket says that a change never costs you your turn. This is the second open question.
4. **Taking someone off a shift doesn't keep them from the directions.** The coordinator takes Ann off tomorrow's shift. Ann asks again, is confirmed at once, and reads them. Only disabling her stops that.
5. **A member can pass for someone else.** With a zero-width space at the end, Bo could rename himself "ann" or "Coordinator". A Cyrillic "а" works too. Other members see no addresses to tell them apart by. README.md names this gap.
6. **New watch hours rewrite the season so far.** On day 10, going from 06:00–18:00 to day and night took "Unguarded so far" from 108 hours to 222. Ending the day at 15:00 hid a 15:00 shift that had been kept from the roster. The preview gives only the hours to come.
7. **A server clock that's set back can stop the roster, and then stand someone down.** Three people kept 12:00 with a cap of 3, a fourth stepped in at 15:20, and the clock went back an hour. A request at another nest got "Something went wrong". The next one at this nest recorded one of the three as having left at 14:20. NOTES.md names this gap.

### Smaller things
- On a phone 390 px wide, My shifts cuts off the second companion's role: "Recorder, with Margaret Hughes (recorder), Tom Patel…". The shift's sheet lists everyone in full.
- The appeal to 1,000 members that README.md says is refused gives the store's own message, "a change can write at most 67108864 bytes…". It doesn't suggest asking a nest at a time.
- A hand-made call of `shifts.sheet` for slot 20,000,000, in the year 8814, panics and gets a 500. The page never sends that, and the server carries on.
