// These tests break each rule that `State.rules` runs on purpose. The mutations never do, so
// nothing else would notice if a rule were weakened or removed.
import system
import time
import ../share/duty { Duty }
import ../share/nest { Caps, Details }
import ./bookings { Standing }
import ./helpers { alder, hide, march }

fn booking(member_id: Str, duty: Duty, hour: Int = 9, point: Int = 0) -> Booking {
  shift = Shift { nest_id: "alder", point, slot: slots.at(march(2), hour) }
  Booking { shift, member_id, duty, ticket: member_id, standing: :confirmed }
}

fn force(edit db: State, added: Booking) { db.bookings.put(added.key(), added) }

fn notice_of(news: News, hour: Int = 9) -> Notice {
  Notice {
    at: Moment.epoch(),
    slot: slots.at(march(2), hour),
    place_name: "Alder, Hide",
    news,
    cause: "",
  }
}

// The record of leaving a place at this hour on 2 March. The edits below are made at 07:00.
fn left(held: Booking, hour: time.Hour = 7) -> Booking {
  Booking { ..held, standing: :left(slots.minute_at(march(2), hour)) }
}

// Hal has the first shift of tomorrow and of the day after, and has never dropped out.
fn hals(day: Int) -> Booking { booking("hal", :recorder, hour: 24 * (day - 2)) }

const cancellation = notice_of(:cancelled)

// The cap is 3, and the 09:00 shift is full.
fn sample_state() -> State {
  var db = State {}
  db.nests.insert("alder", Nest { details: alder, points: [hide, hide] })
  db.notices.insert(("bo", "1"), cancellation)
  for id in ["ann", "bo", "cy", "di", "ed"] { db.dropouts.insert(("alder", id), Moment.epoch()) }
  db.wardens.insert("ann", Moment.epoch())
  db.notes.insert(booking("ed", :recorder, hour: 0).key(), Private("ed", Note { text: "A fox" }))
  for added in [booking("ann", :warden), booking("bo", :recorder), booking("cy", :learner)] {
    force(edit db, added)
  }

  for hour in [6, 15] { force(edit db, booking("ed", :recorder, hour, point: 1)) }
  force(edit db, Booking { ..booking("flo", :recorder, hour: 15), standing: :waiting(0) })
  force(edit db, Booking { ..booking("ann", :warden, hour: 15), standing: :waiting(1) })
  force(edit db, left(booking("gus", :recorder, hour: 6), hour: 6))
  for day in 3..=4 { force(edit db, hals(day)) }
  db
}

// Returns the rule that `user_id` would break by this edit on the morning of 2 March, or "" if
// there's none. Cora is the coordinator.
fn broken_by(user_id: Str, make_edit: fn(edit State), before: State = sample_state()) -> Text {
  role = if user_id == "cora" { Role.coordinator } else { Role.member }
  var after = copy before
  var tx = saved_state.fake_tx(user_id, march(2).start_of_day() + 7h, role.rank)
  make_edit(edit after)
  saved_state.run_rules(before, after, edit tx)
  if tx.broken_rule is some(rule) { "{rule.text()}" } else { "" }
}

test "only the coordinator sets someone else's name" {
  expect broken_by(each("ann", "cora"), db => db.names.put("ann", "Ann")) == ""
  expect broken_by("bo", db => db.names.put("ann", "Ann")).contains("someone else's name")
}

test "only the coordinator changes a nest" {
  added = Nest { details: alder, points: [hide] }
  expect broken_by("cora", db => db.nests.put("birch", added)) == ""
  expect broken_by("ann", db => db.nests.put("birch", added)).contains("changes a nest")
}

test "only the coordinator approves wardens, and only those hold a warden's place" {
  expect broken_by("cora", db => db.wardens.put("bo", Moment.epoch())) == ""
  expect broken_by("bo", db => db.wardens.put("bo", Moment.epoch())).contains("approves wardens")
  expect broken_by("bo", db => force(edit db, booking("bo", :warden))).contains("approved warden")
  expect broken_by("cora", db => db.wardens.remove("ann")).contains("approved warden")
}

test "the cap holds on a shift, at both of its handovers, and when the stage changes" {
  extra = booking("di", :recorder, hour: each(6, 9, 12))
  expect broken_by("di", db => force(edit db, extra)).contains("its cap")
  expect broken_by("di", db => force(edit db, booking("di", :recorder, hour: 15))) == ""
  expect broken_by("di", db => force(edit db, booking("di", :recorder, point: 1))) == ""
  expect broken_by("bo", db => force(edit db, booking("bo", :recorder, hour: 12))) == ""

  on_eggs = Nest { details: alder, points: [hide, hide], breeding: Breeding { days: [march(2)] } }
  expect broken_by("cora", db => db.nests.put("alder", on_eggs)).contains("its cap")
}

test "a learner is only confirmed alongside a warden" {
  expect broken_by("di", db => force(edit db, booking("di", :learner, hour: 15)))
    .contains("learner")
  expect broken_by("ann", db => db.bookings.remove(booking("ann", :warden).key()))
    .contains("learner")
}

test "nobody is down for two places at once" {
  elsewhere = booking("bo", :recorder, hour: each(6, 9, 12), point: 1)
  expect broken_by("bo", db => force(edit db, elsewhere)).contains("two places")
}

test "only you put your name down, and only you or the coordinator take it off" {
  (bos, dis) = (booking("bo", :recorder), booking("di", :recorder, hour: 15))
  expect broken_by(each("ann", "cora"), db => force(edit db, dis)).contains("your name")
  expect broken_by("ann", db => db.bookings.remove(bos.key())).contains("your name")
  expect broken_by(each("bo", "cora"), db => {
    db.bookings.remove(bos.key())
    db.notices.insert(("bo", "2"), cancellation)
  }) == ""

  expect broken_by("bo", db => db.bookings.put(bos.key(), dis)).contains("its own shift")
}

test "a disabled member's name isn't put down, even for a new nest" {
  var tx = saved_state.fake_tx("cora", march(2).start_of_day(), Role.coordinator.rank)
  id = members.add_account(edit tx, "di@example.com", members.no_password(), database).id
  is_disabled = each(false, true)
  if is_disabled {
    members.disable(edit tx, id, members.allowed_by_app(), database)
  }

  var after = State {}
  after.nests.insert("alder", Nest { details: alder, points: [hide] })
  force(edit after, booking(id, :recorder))
  saved_state.run_rules(State {}, after, edit tx)
  expect tx.broken_rule.map(it => "{it.text()}".contains("disabled"))
    == if is_disabled { some(true) } else { none }
}

test "a shift that has ended isn't changed" {
  expect broken_by("di", db => force(edit db, booking("di", :recorder, hour: 3))).contains("ended")
}

test "new watch hours don't apply to a shift whose three hours are over" {
  details = each(Details { ..alder, from_hour: 3 }, Details { ..alder, until_hour: 15 })
  var before = State {}
  before.nests.insert("alder", Nest { details: alder, points: [hide] })
  expect broken_by(
    "cora",
    db => db.nests.put("alder", Nest { details, points: [hide] }),
    before: before,
  ).contains("three hours are over")
}

test "whoever leaves during a shift stays on its record, with the time" {
  (eds, guss) = (booking("ed", :recorder, hour: 6, point: 1), booking("gus", :recorder, hour: 6))
  expect broken_by("ed", db => force(edit db, left(eds))) == ""
  for held in [copy eds, copy guss] {
    expect broken_by(held.member_id, db => db.bookings.remove(held.key())).contains("leaves")
  }

  wrong = each(
    Booking { ..eds, standing: :waiting(0) },
    left(eds, hour: 6),
    left(eds, hour: 8),
    copy guss,
    left(guss),
    left(booking("bo", :recorder)),
    left(booking("di", :recorder, hour: 6)),
  )
  expect broken_by(wrong.member_id, db => force(edit db, wrong)).contains("leaves")
}

// The news that Ed may be given, if this edit also makes him leave the shift that's under way.
fn news_for_ed(
  user_id: Str,
  make_edit: fn(edit State),
  before: State = sample_state(),
) -> List<News> {
  eds = before.bookings.get(booking("ed", :recorder, hour: 6, point: 1).key()) else never
  News.all.filter(
    news => broken_by(user_id, before: before, db => {
      make_edit(edit db)
      force(edit db, left(eds))
      db.notices.insert(("ed", "2"), notice_of(news, hour: 6))
    }) == ""
  )
}

// Sets the cap at the second watch point, and drops Ed's later place there, with its notice.
fn set_eds_cap(edit db: State, cap: Cap) {
  capped = WatchPoint { ..hide, caps: Caps { ..hide.caps, courtship: cap } }
  db.nests.put("alder", Nest { details: alder, points: [hide, capped] })
  db.bookings.remove(booking("ed", :recorder, hour: 15, point: 1).key())
  db.notices.put(("ed", "1"), notice_of(:cancelled, hour: 15))
}

test "someone who is made to leave a shift that has room for them was taken off by the coordinator" {
  expect news_for_ed("cora", _ => {}) == [:cancelled]
  expect news_for_ed("cora", db => set_eds_cap(edit db, 1)) == [:cancelled]
  expect news_for_ed("ann", _ => {}).is_empty()

  var later_hours = Nest { details: alder, points: [hide, hide] }
  later_hours.set_details(Details { ..alder, from_hour: 9 }, slots.minute_at(march(2), 7))
  expect news_for_ed("cora", db => db.nests.put("alder", later_hours)) == [:cancelled]
}

test "someone who is stood down during a shift can't be told that they were taken off" {
  expect news_for_ed("cora", db => set_eds_cap(edit db, 0)) == [:stood_down]

  var with_relief = sample_state()
  force(edit with_relief, booking("di", :recorder, point: 1))
  expect news_for_ed("cora", db => set_eds_cap(edit db, 1), before: with_relief) == [:stood_down]
}

test "nor can a learner whose warden has gone" {
  var before = sample_state()
  warden = booking("cora", :warden, hour: 6, point: 1)
  force(edit before, warden)
  force(edit before, booking("ed", :learner, hour: 6, point: 1))
  before.dropouts.insert(("alder", "cora"), Moment.epoch())
  expect news_for_ed("cora", db => force(edit db, left(warden)), before: before) == [:lost_warden]
}

test "someone was taken off even if the waiting list then fills their room at the handover" {
  var before = sample_state()
  relief = booking("di", :recorder, point: 1)
  set_eds_cap(edit before, 1)
  force(edit before, Booking { ..relief, standing: :waiting(0) })
  accepted = news_for_ed("cora", before: before, db => {
    force(edit db, relief)
    db.notices.insert(("di", "1"), notice_of(:confirmed))
  })

  expect accepted == [:cancelled]
}

test "the coordinator can take someone off a shift that a clock set back has left over its cap" {
  var before = sample_state()
  set_eds_cap(edit before, 0)
  expect news_for_ed("cora", _ => {}, before: before) == [:stood_down, :cancelled]
  expect news_for_ed("ann", _ => {}, before: before) == [:stood_down]
}

test "you're told when someone else changes your place, and only you dismiss that" {
  expect broken_by("cora", db => db.bookings.remove(booking("bo", :recorder).key()))
    .contains("told")
  stood_down = Booking { ..booking("bo", :recorder), standing: :waiting(0) }
  expect broken_by("cora", db => force(edit db, stood_down)).contains("told")
  expect broken_by("cora", db => db.notices.remove(("bo", "1"))).contains("dismiss")
}

test "a notice only counts if it's new, unread and yours, and has the right shift and news" {
  (key, notice): ((Text, Text), Notice) = each(
    (("bo", "1"), Notice { ..cancellation, cause: "An old one, edited" }),
    (("bo", "2"), Notice { ..cancellation, is_read: true }),
    (("cy", "2"), cancellation),
    (("bo", "2"), notice_of(:cancelled, hour: 12)),
    (("bo", "2"), Notice { ..cancellation, place_name: "Alder, Gate" }),
    (("bo", "2"), notice_of(:stood_down)),
  )

  expect broken_by("cora", db => {
    db.bookings.remove(booking("bo", :recorder).key())
    db.notices.put(key, notice)
  }).contains(if key.1 == "1" { "dismiss" } else { "told" })
}

test "each of your places that changes needs a notice of its own" {
  told_hours: List<Int> = each([6], [15], [6, 6], [6, 15])
  broken = broken_by("cora", db => {
    force(edit db, left(booking("ed", :recorder, hour: 6, point: 1)))
    db.bookings.remove(booking("ed", :recorder, hour: 15, point: 1).key())
    for i, hour in told_hours {
      db.notices.insert(("ed", "{i}"), notice_of(:cancelled, hour))
    }
  })

  expect if told_hours == [6, 15] { broken == "" } else { broken.contains("told") }
}

// Wil is an approved warden, who waits for the 15:00 shift behind Flo and Ann.
fn with_wil() -> State {
  var db = sample_state()
  db.wardens.insert("wil", Moment.epoch())
  force(edit db, Booking { ..booking("wil", :warden, hour: 15), standing: :waiting(2) })
  db
}

test "each kind of change has its own news" {
  (changed, owed): (Booking, News) = each(
    (Booking { ..booking("bo", :recorder), standing: :waiting(0) }, :stood_down),
    (Booking { ..booking("cy", :learner), standing: :waiting(0) }, :stood_down),
    (booking("flo", :recorder, hour: 15), :confirmed),
    (Booking { ..booking("wil", :recorder, hour: 15), standing: :waiting(2) }, :made_recorder),
  )

  accepted = News.all.filter(
    news => broken_by("cora", before: with_wil(), db => {
      if owed is :made_recorder { db.wardens.remove("wil") }
      force(edit db, changed)
      db.notices.insert(
        (changed.member_id, "2"),
        notice_of(news, slots.hour_of(changed.shift.slot)),
      )
    }) == ""
  )

  expect accepted == [owed]
}

test "a learner is told that it's their warden who has gone" {
  accepted = News.all.filter(
    news => broken_by("ann", db => {
      db.bookings.remove(booking("ann", :warden).key())
      force(edit db, Booking { ..booking("cy", :learner), standing: :waiting(0) })
      db.notices.insert(("cy", "2"), notice_of(news))
    }) == ""
  )

  expect accepted == [:lost_warden]
}

// ## Stepping in

// Someone who steps in to the 06:00 shift at this hour.
fn stepping_in(member_id: Str, hour: time.Hour = 7, point: Int = 0) -> Booking {
  Booking {
    ..booking(member_id, :recorder, hour: 6, point),
    stepped_in_at: slots.minute_at(march(2), hour),
  }
}

// Nobody is on the 06:00 shift, and the 09:00 shift has room for one more.
fn with_gap() -> State {
  var db = sample_state()
  db.bookings.remove(booking("ed", :recorder, hour: 6, point: 1).key())
  db.bookings.remove(booking("cy", :learner).key())
  db
}

test "nobody joins a shift that has begun, but the one who steps in to a gap" {
  dis = stepping_in("di")
  expect broken_by("di", db => force(edit db, dis), before: with_gap()) == ""
  expect broken_by("di", db => force(edit db, stepping_in("di", point: 1))).contains("a gap")

  waiting = Booking { ..dis, standing: :waiting(0) }
  expect broken_by("di", db => force(edit db, waiting), before: with_gap()).contains("a gap")

  var before = with_gap()
  force(edit before, Booking { ..waiting, stepped_in_at: none })
  expect broken_by("di", db => force(edit db, dis), before: before) == ""
  expect broken_by("cora", db => force(edit db, dis), before: before).contains("a gap")

  before.nests.put("alder", Nest {
    details: Details { ..alder, from_hour: 9 },
    points: [hide, hide],
  })

  expect broken_by("di", db => force(edit db, dis), before: before).contains("a gap")
}

test "a shift's record shows just when someone stepped in" {
  wrong = each(
    stepping_in("di", hour: 6),
    stepping_in("di", hour: 8),
    booking("di", :recorder, hour: 6),
    Booking { ..stepping_in("di"), shift: booking("di", :recorder, hour: 15).shift },
  )
  expect broken_by("di", db => force(edit db, wrong), before: with_gap()).contains("just when")

  var before = with_gap()
  force(edit before, stepping_in("di"))
  expect broken_by("di", db => force(edit db, booking("di", :recorder, hour: 6)), before: before)
    .contains("just when")
}

test "stepping in costs nobody a place" {
  expect broken_by("di", before: with_gap(), db => {
    force(edit db, stepping_in("di"))
    force(edit db, Booking { ..booking("bo", :recorder), standing: :waiting(0) })
    db.notices.insert(("bo", "2"), notice_of(:stood_down))
  }).contains("costs nobody")
}

// ## Changing role

test "only you change your role" {
  (changed, other) = (booking("cy", :recorder), each("ann", "cora"))
  expect broken_by("cy", db => force(edit db, changed)) == ""
  expect broken_by(other, db => force(edit db, changed)).contains("your role")

  // Nor can the coordinator make a recorder of a warden who is still approved.
  expect broken_by("cora", before: with_wil(), db => {
    force(edit db, Booking { ..booking("wil", :recorder, hour: 15), standing: :waiting(2) })
    db.notices.insert(("wil", "2"), notice_of(:made_recorder, hour: 15))
  }).contains("your role")
}

test "no role changes on a shift that has begun, unless a warden loses approval" {
  standing = each(Standing.confirmed, :waiting(0))
  held = Booking { ..booking("cora", :warden, hour: 6, point: 1), standing }
  var before = sample_state()
  before.wardens.insert("cora", Moment.epoch())
  force(edit before, held)
  changed = Booking { ..held, duty: :recorder }
  expect broken_by("cora", db => force(edit db, changed), before: before).contains("has begun")
  expect broken_by("cora", before: before, db => {
    force(edit db, changed)
    db.wardens.remove("cora")
  }) == ""
}

test "someone may step in as a recorder where they had waited as a learner" {
  var before = with_gap()
  force(edit before, Booking { ..booking("di", :learner, hour: 6), standing: :waiting(0) })
  expect broken_by("di", db => force(edit db, stepping_in("di")), before: before) == ""
}

test "changing your role never costs you your place or your turn" {
  (cys, flos) = (booking("cy", :recorder), booking("flo", :learner, hour: 15))
  expect broken_by("flo", db => force(edit db, Booking { ..flos, standing: :waiting(0) })) == ""
  wrong = each(
    Booking { ..cys, standing: :waiting(0) },
    Booking { ..cys, ticket: "later" },
    Booking { ..flos, standing: :waiting(1) },
    Booking { ..flos, standing: :waiting(2) },
    Booking { ..flos, standing: :waiting(0), ticket: "later" },
  )
  expect broken_by(wrong.member_id, db => force(edit db, wrong)).contains("costing you your place")
}

// ## Invitations

// Returns the rule that Cora would break by this edit, which is given Ann's id and Eve's. Ann is
// another coordinator, who has invited Eve.
fn broken_after_inviting(make_edit: fn(edit State, edit saved_state.Tx, Str, Str)) -> Text {
  var tx = saved_state.fake_tx("cora", march(2).start_of_day(), Role.coordinator.rank)
  password = with Fs, Disk, FileInfo, FileControl = system.FakeDisk.new() {
    with saved_state.Store = database.open_in("data") {
      members.hash_password("a-password", database)
    }
  }

  ann = members.add_account(edit tx, "ann@example.com", password, database).id
  members.set_role(edit tx, ann, Role.coordinator.rank, members.allowed_by_app(), database)
  eve = members.add_account(edit tx, "eve@example.com", members.no_password(), database).id

  var before = State {}
  before.invitations.insert(eve, ann)
  var after = copy before
  make_edit(edit after, edit tx, ann, eve)
  saved_state.run_rules(before, after, edit tx)
  if tx.broken_rule is some(rule) { "{rule.text()}" } else { "" }
}

test "an open invitation's sender is on record, and is a coordinator who can sign in" {
  allowed = members.allowed_by_app()
  expect broken_after_inviting((_, _, _, _) => {}) == ""
  expect broken_after_inviting((_, tx, ann, _) => members.disable(edit tx, ann, allowed, database))
    .contains("can sign in")
  expect broken_after_inviting(
    (_, tx, ann, _) => members.set_role(edit tx, ann, 0, allowed, database)
  ).contains("can sign in")
  expect broken_after_inviting((db, _, _, eve) => db.invitations.remove(eve)).contains("on record")
}

// ## Appeals

test "only you turn your appeals off or on" {
  expect broken_by("ann", db => db.appeals_off.put("ann", Moment.epoch())) == ""
  expect broken_by(each("bo", "cora"), db => db.appeals_off.put("ann", Moment.epoch()))
    .contains("your appeals")
}

test "a gap's record lasts just until it's filled" {
  filling = booking("di", :recorder, hour: 15, point: 1)
  key = (Text("alder"), filling.shift.slot)
  record = GapRecord { opened_by: "ann", asked: Set.of([Text("bo")]) }
  expect broken_by("cora", db => db.gap_records.put(key, record)).contains("gap's record")

  var before = sample_state()
  before.bookings.remove(booking("ed", :recorder, hour: 15, point: 1).key())
  expect broken_by("cora", db => db.gap_records.put(key, record), before: before) == ""

  before.gap_records.put(key, record)
  for emptier in [GapRecord { ..record, opened_by: none }, GapRecord { ..record, asked: Set() }] {
    expect broken_by("cora", db => db.gap_records.put(key, emptier), before: before)
      .contains("gap's record")
  }

  expect broken_by("cora", db => db.gap_records.remove(key), before: before)
    .contains("gap's record")
  expect broken_by("di", db => force(edit db, filling), before: before).contains("gap's record")
  expect broken_by("di", before: before, db => {
    force(edit db, filling)
    db.gap_records.remove(key)
  }) == ""
}

// ## Directions and notes

test "only the coordinator writes directions" {
  written = Private("alder", Directions { text: "Past the mill" })
  expect broken_by("cora", db => db.directions.put("alder", written)) == ""
  expect broken_by("ann", db => db.directions.put("alder", written)).contains("directions")
}

test "only someone who was on a shift leaves a note about it" {
  note = Private("ed", Note { text: "All quiet" })
  begun = booking("ed", :recorder, hour: 6, point: 1).key()
  expect broken_by("ed", db => db.notes.put(begun, note)) == ""
  expect broken_by(each("bo", "cora"), db => db.notes.put(begun, note)).contains("a note")
  not_yet_or_never = booking("bo", :recorder, hour: each(9, 6)).key()
  expect broken_by("bo", db => db.notes.put(not_yet_or_never, note)).contains("a note")
}

test "only its author or the coordinator removes a note" {
  key = booking("ed", :recorder, hour: 0).key()
  expect broken_by(each("ed", "cora"), db => db.notes.remove(key)) == ""
  expect broken_by("bo", db => db.notes.remove(key)).contains("a note")
}

test "the record of who has had directions lasts as long as the nest" {
  expect broken_by(each("di", "cora"), db => db.dropouts.remove(("alder", "di"))).contains("record")
}

test "everyone who has had directions is on the coordinator's lists" {
  expect broken_by("hal", db => db.bookings.remove(hals(4).key())) == ""
  expect broken_by("hal", db => db.bookings.remove(hals(3).key())).contains("lists")
  expect broken_by("hal", db => force(edit db, Booking { ..hals(3), standing: :waiting(0) }))
    .contains("lists")
  expect broken_by("hal", db => {
    db.bookings.remove(hals(3).key())
    db.dropouts.insert(("alder", "hal"), Moment.epoch())
  }) == ""
}
