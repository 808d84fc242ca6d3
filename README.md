# Nest Watch Roster

A bird club's roster for guarding rare nests. Members take shifts as warden, recorder or learner, or join a waiting list. Each watch point's cap follows the breeding stage, and counts both shifts at a handover. The coordinator sees who would be stood down before she records a stage, and her season chart shows the unguarded hours. Directions reach only her and confirmed watchers, from the day before their shift.

[NOTES.md](NOTES.md) has the rules in full, and the questions that the brief left open.

## Starting it

    ADMIN_EMAIL=you@example.com ADMIN_PASSWORD=choose-a-password stet run

Open http://127.0.0.1:8080 and sign in with those, as the coordinator. Under **Nests**, add a nest or load the sample season. Members join by invitation, under **Members**, and `stet run` prints the mail with their link. To try it as one of the sample's members, choose "Send a new invitation" beside their name.

The server also starts with no settings, but nobody can sign in until those two have added a coordinator. Coordinators can demote or disable each other. Times are the UK's, which src/club_clock.stet sets.

To check a change, run `stet prove --thorough` and `stet test --thorough --scripts`. The tests need Node 22.15 or later, and Chromium.

## What's proved, and what isn't
**Proved:**
- The code that decides who is confirmed at a watch point never goes over the cap that it's given, on a shift or at a handover, and never confirms a learner without a warden. It loses nobody, and leaves someone waiting only if there's no room, or they're a learner with no warden. Giving it the right cap and bookings, and saving its answer, are only tested.
- The function that hands out directions gives them only to a coordinator, or to someone confirmed at that nest, from the day before their shift until it ends. Only it and the notes' reader can open a private row. That it's given the right user and time, and that a watcher does get the directions, are only tested.
- No call lets anyone but a coordinator change a nest, write its directions or approve a warden.

**Checked on every change,** which is refused if it breaks one: the cap, a learner's warden, wardens' approval, nobody in two places, who may add or remove a name or a note, that ended shifts stay as they were, and that members are told of changes. A test breaks each of these on purpose.

**Only tested:** the order of standing down and of the waiting list, including a learner's return to its head; that a preview matches what's then done; people claiming a place together; who reads a note; mail; the chart's figures; and every screen.

## The code
- src/rota.stet decides who is confirmed, and src/planning.stet applies that to a nest. Start there.
- src/state.stet and src/roster_rules.stet have the saved data and its rules, and src/access.stet says who may see what. Most other files in src/ export what the page calls.
- site/src/ is the page, which starts in app.stet. share/ has the types and wording that both sides use.

The page uses Stet's look, data tables, dialogs, toasts, tabs, menus and tooltips. The week's roster and the season chart don't use the data table, since they're calendars with nothing to sort or filter, and the roster has to fold by day on a phone. The short lists of hours and roles are plain selects, and not the combobox, which is for lists too long to scroll.

## Putting it online
Stet's pages are experimental, and `stet doc KNOWN.pages` lists their known bugs.

For a hosting service, run `stet release --verify --target x86_64-linux-gnu` and then `stet deploy docker`, which adds a Dockerfile and out/backup. Ship everything in out/, and give it these settings. `stet doc DEPLOY BACKUPS` has the rest.
- HOST=0.0.0.0 serves other machines, and PORT is 8080 by default. HOSTS lists the names that people call it by, separated by commas, such as notes.example.com or a router's nas.lan or nas.fritz.box. The server refuses any other, apart from an address or a local name such as localhost.
- STET_BEHIND_PROXY=https says that a proxy in front of it handles TLS. With no proxy, as on a local network, set it to `none`. Passwords and cookies then travel unencrypted.
- DATA is the folder that it saves in, which has to be on a disk that lasts. After the first start, set DATA_THERE=1, so that it won't start empty if that disk is missing. Back it up with `out/backup --from FOLDER --to NEW_FOLDER`, and never with cp.
- ADMIN_EMAIL and ADMIN_PASSWORD add a coordinator. Use an address that's yours, since its mail can reset the password. If no coordinator can sign in, a new address adds another.
- SMTP is the mail relay's HOST:PORT, and SMTP_LOGIN is user:password@HOST if it needs a login. MAIL_FROM is the sender's address, and SITE_URL is where a mail's links lead.
