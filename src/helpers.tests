// The helpers that test files share. `play`, which starts the server, is in main.tests.
//
// `Server.FILE.NAME(…)` makes the call that the page would. A client's `send` sends it and returns
// the result, or fails as it would on the page. `post_call` returns the whole reply.
import calls { Edit, Seen }
import test_tabs { BrowserTab }
import time { Date }
import server/scenarios {
  Checkpoint, OutgoingCall, TestClient, anonymous, as_user, becomes_true, checkpoint, last_as_reply,
  wait,
}
import ../share/duty { Duty }
import ../share/nest { Caps, Details, WatchPoint }
import ../share/shift { Shift }
import ../share/slots { Minute }
import ../share/wording
import ./account { UserName }
import ./coverage { Period }
import ./directions { DirectionsText }
import ./nests
import ./notes { NoteText }
import ./notices
import ./people
import ./reset
import ./revisions { Impact, Proposal, Revision }
import ./roles { Role }
import ./roster_names { Entry }
import ./season
import ./shifts
import ./wanted

// ## Time

// Scenes start on Monday 1 March 2027, just after 09:00.
pub fn march(day: Int) -> Date { Date.of(2027, 3, day) else panic("March has 31 days") }

// Waits until this long after midnight in UTC, which the club's clock shows until 28 March.
pub fn wait_until(day: Int, time: Duration) { wait(march(day).start_of_day() + time - Clock.now()) }

// The same, for a minute that's counted from 1970.
pub fn wait_until_minute(minute: Minute) { wait(Moment.epoch() + 1m * minute - Clock.now()) }

// ## People

// The settings in `play` add an admin, who is `signed_in("admin")`.
pub fn signed_in(name: Str) -> TestClient {
  signing_in = Server.account.sign_in("{name}@example.com", "a-password")
  as_user(name).with_login(anonymous().post_call(signing_in))
}

// Returns someone whom the admin has invited, and their account's id. Their address is made from
// `name`, which is also their name on the roster unless they have an `alias`.
pub fn invited(name: Str, role: Role = :member, alias: UserName? = none) -> (TestClient, Text) {
  (admin, since) = (signed_in("admin"), checkpoint())
  admin.send(Server.people.invite(alias else name, "{name}@example.com", role))
  anonymous().send(Server.reset.set_password(mailed_code(name, since), "a-password"))
  (signed_in(name), id_of(admin, name))
}

pub fn id_of(staff: TestClient, name: Str) -> Text {
  everyone = staff.send(Server.people.list())
  copy (everyone.first_where(it => it.email == "{name}@example.com") else panic("not listed")).id
}

pub fn member(name: Str) -> TestClient { invited(name).0 }

pub fn Club.warden(self, name: Str) -> TestClient {
  (client, id) = invited(name)
  @coordinator.send(Server.people.set_warden(id, true))
  client
}

pub fn sign_in_by_form(tab: BrowserTab, name: Str, password: Str) {
  tab.type("Email", "{name}@example.com")
  tab.type("Password", password)
  tab.click("Sign in")
}

// ## Clubs

// A nest, and the coordinator who added it.
pub data Club { coordinator: TestClient, nest_id: Text }

pub const alder = Details {
  name: "Alder",
  species: "Osprey",
  first_day: march(1),
  last_day: march(31),
  from_hour: 6,
  until_hour: 18,
}

pub const hide = WatchPoint {
  name: "Hide",
  caps: Caps { courtship: 3, eggs: 2, chicks: 4, fledged: 0 },
}

// Alder is watched all March, and its hide has room for 3 now, 2 on eggs and 4 with chicks.
pub fn new_club() -> Club { club_at(alder, hide) }

pub const hide_for_two = WatchPoint {
  name: "Hide",
  caps: Caps { courtship: 2, eggs: 2, chicks: 2, fledged: 2 },
}

pub fn watched(name: Str, days: (Int, Int), hours: (Int, Int)) -> Details {
  Details {
    name,
    species: "Osprey",
    first_day: march(days.0),
    last_day: march(days.1),
    from_hour: hours.0,
    until_hour: hours.1,
  }
}

pub fn club_at(details: Details, point: WatchPoint = hide_for_two) -> Club {
  coordinator = signed_in("admin")
  Club { nest_id: coordinator.send(Server.nests.add(details, point)), coordinator }
}

// Alder is watched from 12:00 to 18:00 on Monday the 1st and Tuesday the 2nd.
pub fn two_day_club(point: WatchPoint = hide_for_two) -> Club {
  club_at(watched("Alder", days: (1, 2), hours: (12, 18)), point)
}

pub data SmallClub {
  alder: Club,
  birch: Club,
  wen: TestClient,
  ann: TestClient,
  bo: TestClient,
  cy: TestClient,
}

// The two-day Alder, and Birch with one shift on Tuesday. Wen is the only warden.
pub fn small_club() -> SmallClub {
  birch = club_at(watched("Birch", days: (2, 2), hours: (12, 15)))
  club = two_day_club()
  SmallClub {
    wen: club.warden("wen"),
    ann: member("ann"),
    bo: member("bo"),
    cy: member("cy"),
    alder: club,
    birch,
  }
}

// Ann and Bo have Alder's first shift, and Cy has Birch's only one.
pub fn partly_covered_club() -> SmallClub {
  club = small_club()
  book(club.ann, club.alder.shift(1, 12))
  book(club.bo, club.alder.shift(1, 12))
  book(club.cy, club.birch.shift(2, 12))
  club
}

// ## Shifts

pub fn Club.shift(self, day: Int, hour: Int, point: Int = 0) -> Shift {
  Shift { nest_id: @nest_id, point, slot: slots.at(march(day), hour) }
}

pub fn book(client: TestClient, shift: Shift, duty: Duty = :recorder) {
  _ = client.send(Server.shifts.ask(shift, duty, true))
}

// The message that a request for a confirmed place is refused with.
pub fn refusal(client: TestClient, shift: Shift, duty: Duty = :recorder) -> Text {
  _ = client.send(Server.shifts.ask(shift, duty, false)) catch e { return e.message }
  "accepted"
}

pub fn own_entry(client: TestClient, shift: Shift) -> Entry {
  :withdraw(own) = client.send(Server.shifts.sheet(shift)).options else panic("not on that shift")
  own
}

pub fn leave(client: TestClient, shift: Shift) {
  client.send(Server.shifts.withdraw(Seen.of(own_entry(client, shift))))
}

pub fn leave_note(client: TestClient, shift: Shift, text: NoteText) {
  _ = client.send(Server.notes.write(shift, Edit.of("", text)))
}

// The coordinator takes someone's name off.
pub fn Club.take_off(self, client: TestClient, shift: Shift) {
  @coordinator.send(Server.shifts.withdraw(Seen.of(own_entry(client, shift))))
}

// The names on a shift, with those who are waiting in brackets, and then those who have left.
pub fn Club.names(self, shift: Shift) -> Text {
  sheet = @coordinator.send(Server.shifts.sheet(shift))
  listed = sheet.entries.map(it => if it.is_confirmed { it.name } else { "({it.name})" })
  (listed + sheet.leavers.map(it => "[{it.name} left {wording.clock(it.at)}]")).join(" ")
}

// Someone's notices, newest first.
pub fn news_for(client: TestClient) -> List<Text> {
  client.send(Server.notices.mine()).map(it => "{it.news.name}: {it.cause}")
}

// Each gap on someone's list, as in "1 15:00 Alder", which begins with the day in March.
pub fn wanted_of(client: TestClient) -> List<Text> {
  client.send(Server.wanted.list())
    .map(it => "{slots.day_of(it.slot).day} {wording.hour(slots.hour_of(it.slot))} {it.nest_name}")
}

// ## The coordinator's work

pub fn write_directions(club: Club, text: DirectionsText) {
  _ = club.coordinator.send(Server.directions.write(club.nest_id, Edit.of("", text)))
}

pub fn proposing(club: Club, revision: Revision) -> Proposal {
  version = club.coordinator.send(Server.nests.one(club.nest_id)).version
  Proposal { nest_id: club.nest_id, version, revision }
}

pub fn previewed(club: Club, proposal: Proposal) -> Impact {
  match club.coordinator.send(Server.revisions.preview(proposal)) {
    :possible(found) => found
    :refused(reason) => fail calls.invalid(reason)
  }
}

// Returns what the preview of a revision lists, and changes nothing.
pub fn preview_of(club: Club, revision: Revision) -> List<Text> {
  previewed(club, proposing(club, revision)).affected.map(it => "{it.name} {it.news.name}")
}

// Previews a revision and confirms it. Returns what the preview listed.
pub fn revise(club: Club, revision: Revision) -> List<Text> {
  proposal = proposing(club, revision)
  shown = previewed(club, proposal)
  club.coordinator.send(Server.revisions.confirm(proposal, Seen.of(shown.fingerprint)))
  shown.affected.map(it => "{it.name} {it.news.name}")
}

pub fn add_gate(club: Club) {
  _ = revise(club, :point(1, WatchPoint { ..hide_for_two, name: "Gate" }))
}

pub fn hours_unguarded(club: Club) -> Int {
  hours = club.coordinator.send(Server.season.overview()).charts[0].unguarded
  hours.so_far + hours.next_week + hours.later
}

pub fn period_of(club: Club, shift: Shift) -> Period {
  periods = club.coordinator.send(Server.season.overview()).charts[0].periods
  periods.first_where(it => it.slot == shift.slot) else panic("not on the chart")
}

// ## Mail

// The mail that has gone to someone so far, oldest first.
fn mailbox(since: Checkpoint, name: Str) -> List<OutgoingCall> {
  since.outgoing_calls("MAIL {name.lower_ascii()}@example.com")
}

pub fn mails_to(since: Checkpoint, name: Str) -> List<Text> {
  mailbox(since, name).map(call => last_as_reply([call]).body)
}

pub fn subjects_to(since: Checkpoint, name: Str) -> List<Text> {
  mailbox(since, name).map(call => call.header("subject"))
}

// Waits for the mail to go out, and gives how many each of these people got.
pub fn mail_counts(since: Checkpoint, names: [Str]) -> List<Int> {
  wait(1m)
  names.map(name => mails_to(since, name).size)
}

pub fn last_mail(since: Checkpoint, name: Str) -> Text {
  mails_to(since, name).last() else panic("they haven't been mailed")
}

// The gaps that are named in each appeal that someone has been mailed.
pub fn appeals_to(since: Checkpoint, name: Str) -> List<List<Text>> {
  mails_to(since, name)
    .filter(body => body.starts_with("Can you help?"))
    .map(body => body.lines().filter(line => line.contains("–")).map(line => Text(line)))
}

// Waits for a mail that starts with a link to choose a password, and returns the link's code.
pub fn mailed_code(name: Str, since: Checkpoint) -> Text {
  expect becomes_true(20s, () => not mails_to(since, name).is_empty())
  Text(last_mail(since, name).lines()[0].cut('#').1 else panic("the link has no code"))
}
