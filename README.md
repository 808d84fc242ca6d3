# Nest Watch Roster

This is a web app for a bird club that guards rare nests. The club's coordinator needs enough people on watch to keep each nest safe, and few enough that the birds stay.

Members sign in and take three-hour shifts as a warden, a recorder or a learner, or they join a waiting list. Each watch point has a cap on how many people may be there at once, and that cap follows the nest's breeding stage. When the coordinator records laying, hatching or fledging, she sees who would be stood down before she confirms it. Her season chart shows the hours that nobody is guarding, and she can mail members an appeal for cover. Directions to a nest reach only her and the people who are confirmed there, from the day before their shift until it ends.

[SPEC.md](SPEC.md) is the owner's brief, and [NOTES.md](NOTES.md) has the rules.

## Running it
You need Stet. Start the server from this folder:

    ADMIN_EMAIL=you@example.com ADMIN_PASSWORD=choose-a-password stet run

Those two settings add the first coordinator, and nobody can sign in until there is one. Everyone else joins by her invitation. The server saves its data in the folder data/, and prints each mail in the terminal until you give it a relay. All times are the UK's, which src/club_clock.stet sets.

### An example
Here the coordinator and a member take the same shift, and then the birds lay.

1. Open http://127.0.0.1:8080, and sign in as `you@example.com` with `choose-a-password`. You are the coordinator.
2. Open **Nests** and press **Add a nest**. Enter `Alder` as the site name, `Osprey` as the species, today as the first day and a week from today as the last. Name the watch point `Hide`, change **On eggs cap** to `1`, and press **Add nest**.
3. Open **Roster** and press tomorrow's 12:00 shift, which is under **Later week** if today is Sunday. Press **Take shift** beside Recorder.
4. Open **Members** and press **Invite someone**. Enter `Ann` and `ann@example.com`, and press **Invite**. The terminal prints her mail, with a link that begins `http://127.0.0.1:8080/reset#`.
5. Open that link in a private window, where you will be Ann. Enter a password such as `anns-own-password`, press **Set password** and then **Sign in with it**, and sign in as `ann@example.com`.
6. As Ann, take the same shift as a recorder from **Roster**. **My shifts** now lists it as "Recorder, with Coordinator (recorder)".
7. As the coordinator, open **Nests**, choose **Alder**, and press **Record laying…**. The preview says "Hide: cap 3 → 1", and lists Ann as "Stood down", because she asked last. Nothing has changed yet.
8. Press **Confirm**. Ann's **My shifts** now says "You've been stood down to the waiting list", and the terminal prints the mail that tells her so.

To see a busier club, start with an empty data folder, and press **Load a sample season** under **Nests**. You can sign in as one of its members after choosing **Send a new invitation** beside their name.

## Limits
- The roster knows who held a place, but not who really turned up.
- A place needs no approval, so any member can take tomorrow's shift and read the directions. Someone who is taken off a coming shift can take it again. Only disabling them keeps the directions from them.
- A mail whose recipient the relay refuses is lost, and if it was an appeal they still count as asked.
- A phone's roster starts at today, so it doesn't show this week's earlier days.
- Promoting someone who is only invited doesn't make you their invitation's sender. Their link still works if you're later disabled, and they join as a coordinator.
- Two people can share a name, since invitations and the sample aren't checked for that. When a member changes theirs, lookalike letters, such as a Cyrillic "о" for an "o", aren't caught, and nor are invisible characters. So go by the address when it matters who someone is.

## What's proved, and what is only tested
A rule that's **proved** holds for every input, and the compiler confirms that. A rule that's **checked** is tried each time that the server saves a change, and the change is refused if it breaks the rule. A rule that's **only tested** has held in the cases that the tests try. In short, the cap, the learner's warden and who may read directions are proved. Most other rules about the roster are checked, and the mail and the screens are only tested. The lists below say just how far each of those goes.

The proofs take the store and sign-in on trust. That the club's clock shows UK time is only tested, and they don't cover a server whose clock is set back into a shift that had ended. They mostly say what can't happen, so that a fair request is accepted is only tested.

### Proved
These hold of **the saved roster** after every change, including the sample's and any that's added later:
- On shifts that haven't ended, a watch point never has more people confirmed than the cap for its nest's stage, counting both shifts at a handover.
- A learner who is confirmed for such a shift has a confirmed warden on it.
- Only a coordinator can change a nest, write its directions or approve a warden. Who can make someone a coordinator is only tested.

The first two are true of an empty roster, and neither a change nor the passing of time makes them false. Data that another release saved isn't covered, so both are still checked on every change too.

These hold of **the code that decides who is confirmed** at a watch point:
- While those who are confirmed fit the cap, none of them loses a place, apart from a learner with no warden.
- Whoever loses a place goes ahead of everyone who was waiting, and the rest keep their order. A learner who loses their warden may instead be confirmed again beside a warden from the list.
- Nobody is confirmed from the list while someone ahead of them could have been.
- Nobody's name is lost, and someone is left waiting only if there's no room, or they're a learner with no warden.
- No warden or recorder loses a later place so that one on a shift that's ending can be kept. That's only tested for learners, and so is which shift counts as ending.

That code isn't given the waiting list of a shift that has begun. The order of waiting is also proved of what's saved when a nest's shifts are worked out again. It's only tested that the other rules reach the saved roster, that each action gives this code the right people in the right order, and that the screen shows that order.

These hold of **the watch that was kept:**
- When a nest's shifts are worked out again, everyone on watch there stays confirmed or is recorded as having left at that time. No hour that they have already guarded is lost.
- Nor does that make an hour guarded that had already begun, even when someone steps in. Hours go by the club's clock, so on the night that it goes back, the hour from 01:00 begins twice.
- Giving a nest new details leaves each shift whose three hours are over within the watch hours, or outside them, as it was. Every other shift follows the new hours. That the chart and the roster go by this is only tested.
- An hour counts as guarded if, and only if, someone held a confirmed place for all of it. Which shifts and bookings the chart and the preview count, their totals, and how a shift is drawn are only tested.

These hold of **stepping in and appeals.** A gap is a shift with nobody confirmed at its nest, and a member may step in to one that has begun.
- Once a shift has begun, nobody is offered its waiting list or a learner's place. Another place is offered only if its three hours aren't over and nobody is confirmed on it at that nest. That a request can't go round this is checked on every change.
- For each gap, an appeal picks exactly those members who would be offered a recorder's place on it, leaving out any who are on record as having been asked or having opened it. It records them as asked, and forgets nobody who was asked before. Finding the gaps, leaving out members who are disabled or have turned appeals off, recording who opened a gap, and sending the mail are only tested.

These hold of **changing role:**
- It changes only your own role on that one shift, only to the role that you chose, and never once the shift has begun.
- The rule for refusing a change gives just three grounds: the shift has begun, you'd be a warden without approval, or you'd be a confirmed learner with no other confirmed warden. That a request is refused by that rule, and otherwise carried out, is only tested.
- While those who are confirmed fit the cap, the code that decides who is confirmed keeps your place in your new role, unless you're now a learner with no warden. That the saved roster keeps your place or your turn is checked on every change.

When you **change your name,** one that matches another member's is never accepted. Which names match, who may be "Coordinator", and that the accepted name is the one that's saved are only tested.

These hold of **who reads what:**
- Saved directions and notes can only be looked up by way of the next two rules.
- Directions are given to a coordinator, and to someone confirmed at that nest from the day before their shift until it ends, and to nobody else.
- A note is given only to its author, a coordinator, or someone confirmed at its watch point, from the day before their shift there until it ends. So nobody gets another's note who may not read that nest's directions.
- "Before you set out", on My shifts, applies both rules to the member who asks, at the time when they ask. Each watch point there has only its own nest's directions.

It's only tested that no other call gets round those rules by giving the wrong time, that directions are saved as written and never copied elsewhere, and that a watcher does get "Before you set out" and its notes.

### Checked on every change
A test breaks each of these on purpose.
- Only an approved warden holds a warden's place, nobody is in two places at once, and a disabled member gets no new place.
- Names and notes are added and removed only by those who may, and only you turn your appeals off or on.
- A shift that has ended stays as it was. Whoever leaves during a shift, or steps in to one, is recorded with the time, and that's never altered.
- New watch hours don't apply to a shift of the season whose three hours are over.
- An open invitation's recorded sender is a coordinator who can sign in, and that record lasts until it's accepted or withdrawn.
- Whoever loses a place after its directions opened is recorded.
- Each place that someone else changes gets its own notice, which names the shift and says what happened. It tells being stood down from being taken off, unless a clock set back had already left the shift over its cap.
- Nobody joins a shift that has begun, except one person who steps in to a gap, and that costs nobody a place.
- A gap's record of who was asked lasts until it's filled, and no longer.
- Only you change your role, unless you lose approval as a warden. You can't once the shift has begun, and you keep your place, your turn and the time when you first asked.

### Only tested
- Random histories of requests, changes of role, stepping in, withdrawals, appeals, approvals, disabled members, stages, caps, hours and passing time, at two nests, are compared with a plain model after each step. That covers the order of standing down, who is told what, who stepped in or left and when, the unguarded hours, each member's list of gaps, whom an appeal mails about which, how many late gaps are reported, who has directions and notes, the coordinator's lists of who has had directions, and that a preview names the people who are then affected.
- No reply to an outsider depends on the text of directions or of a note, even if they withdrew, were stood down or have finished their shift, or theirs is still far off. These tests try every call that a member may make, but not every input, and don't compare timing or mail.
- A year's roster with four names on each shift is settled within a call's CPU time, and the size of a confirmation doesn't grow with the roster.
- An appeal to 100 members about 560 gaps each is sent by the built server. By hand, 800 took under a second. With 1,000 it's too large for one change and is refused, with nobody mailed or counted as asked, so such a club has to ask a nest at a time.
- Watchers are shown the notes of the two latest shifts, in whatever order those were written, and the coordinator's log has every note that a watcher is shown.
- Each invitation's sender is recorded, and its link works only if she has been a coordinator who can sign in ever since. By hand, withdrawing 3,000 at once took under a second.
- Withdraw and Remove promise that the place will be filled only before its shift begins, even if it begins while they're asking.
- Every link on every screen opens a screen, and no call about a shift fails at the first slot, the last or others drawn at random.
- Tests also cover people acting at the same moment, the cause that a notice gives, mail, the chart's figures, every screen and the example above.

## Working on it
To check a change, run `stet prove --thorough` and `stet test --thorough --scripts`. The tests need Node 22.15 or later, and Chromium. They leave out one script, which books the longest season on the built server and takes about two minutes:

    stet build && PROGRAM=tmp/main PORT=8099 URL=http://127.0.0.1:8099 DATA=$(mktemp -d) node slow/longest_season.mjs

The server is in src/, and the page is in site/src/, where it starts in app.stet. share/ has the types and wording that both use.
- rota.stet decides who is confirmed, planning.stet applies that to a nest, and notices.stet decides who is told. Start there.
- state.stet has the saved types and the rules that are proved of them, and watch_hours.stet says which shifts are watched. The rules that are checked are in roster_rules.stet and account_rules.stet, and access.stet says who may see what.
- routes.stet lists the files that export what the page calls. shifts.stet has the calls about one shift, and offers.stet says what would come of a request or a change of role.
- gaps.stet finds the gaps, for wanted.stet and appeals.stet. gap_records.stet remembers who isn't to be asked about each.
- change_mail.stet and gap_mail.stet write the mail to members, and member_mail.stet queues and sends it. account_mail.stet sends the links to choose a password.
- safety.stet states the cap and the learner's rule as they're proved, and the two files that end in _proofs have lemmas.
- helpers.tests has what the tests share. histories.tests compares the whole server with the model in plain_club.tests.

The page uses Stet's look, data tables, dialogs, toasts, tabs, menus and tooltips. The week's roster and the season chart don't use the data table, since they're calendars with nothing to sort or filter, and the roster has to fold by day on a phone. The lists of who has had directions are plain lists of names, as on a shift's sheet. Watchers wanted is a plain list too, like My shifts, since its order is fixed and each row is there for its buttons. The roles on a shift's sheet are a plain list, and not a menu, so that each can say why it isn't open to you. The short lists of hours, roles and nests are plain selects, and not the combobox, which is for lists too long to scroll.

## Putting it online
Stet's pages are experimental, and `stet doc KNOWN.pages` lists their known bugs.

For a hosting service, run `stet release --verify --target x86_64-linux-gnu` and then `stet deploy docker`, which adds a Dockerfile and out/backup. Ship everything in out/, and give it these settings. `stet doc DEPLOY BACKUPS` has the rest.
- HOST=0.0.0.0 serves other machines, and PORT is 8080 by default. HOSTS lists the names that people call it by, separated by commas, such as notes.example.com or a router's nas.lan or nas.fritz.box. The server refuses any other, apart from an address or a local name such as localhost.
- STET_BEHIND_PROXY=https says that a proxy in front of it handles TLS. With no proxy, as on a local network, set it to `none`. Passwords and cookies then travel unencrypted.
- DATA is the folder that it saves in, which has to be on a disk that lasts. After the first start, set DATA_THERE=1, so that it won't start empty if that disk is missing. Back it up with `out/backup --from FOLDER --to NEW_FOLDER`, and never with cp.
- Back up before you upgrade, since an earlier release may refuse data that this one has saved. A release from before stepping in and appeals didn't record whose withdrawal opened a gap, so someone may be asked once about a gap that they opened before the upgrade. A nest whose past watch hours weren't recorded counts as having always had the hours that it has at the upgrade. An invitation whose sender wasn't recorded isn't withdrawn when that sender is disabled or demoted, so look under **Members** for those, and withdraw them or send them again.
- ADMIN_EMAIL and ADMIN_PASSWORD add a coordinator. Use an address that's yours, since its mail can reset the password. Coordinators can demote or disable each other. If none can sign in, a new address adds another.
- SMTP is the mail relay's HOST:PORT, and SMTP_LOGIN is user:password@HOST if it needs a login. MAIL_FROM is the sender's address, and SITE_URL is where a mail's links lead. A mail can arrive twice if the server stops just as the relay takes it.
