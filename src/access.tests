import calls { Edit }
import server/access_test { Customer }
import server/scenarios { TestClient, anonymous, wait }
import server/two_worlds
import ../share/duty { Duty }
import ../share/nest { Cap, Caps, Details, WatchPoint }
import ../share/shift { Shift }
import ./directions
import ./helpers {
  Club, alder, book, hide, invited, leave, leave_note, march, member, new_club, revise, signed_in,
  write_directions,
}
import ./main { play }
import ./notes
import ./people
import ./shifts

// This fails if a member can see or change what's another's, or use what's only for the
// coordinator. It finds each export by itself.
test "each route keeps users apart" with scenarios {
  set_time_limit(10m)
  access_test.run(play, set_up_users, [
    :shared("/_calls/account/join"),
    :shared("/_calls/reset/*"),
    :shared("/_calls/nests/list"),
    :shared("/_calls/nests/one"),
    :shared("/_calls/shifts/sheet"),
    :shared("/_calls/shifts/ask"),
    :shared("/_calls/roster/week"),
    :shared("/_calls/wanted/list"),
  ])
}

// The test above lets a `:shared` route send anything. This one plays a scene twice, changing only
// a secret, and fails if any route then sends an outsider something different.
test "only the coordinator can tell what a member's email address is" with scenarios {
  set_time_limit(10m)
  two_worlds.run(play, worlds => {
    (admin, (bo, _)) = (signed_in("admin"), invited("bo"))
    _ = worlds.secretly_either(
      owner: admin,
      outsiders: [bo, anonymous()],
      () => admin.post_call(Server.people.invite("Ann", "ann@example.com", :member)),
      () => admin.post_call(Server.people.invite("Ann", "amy@example.com", :member)),
    )
  })
}

// A nest with one shift a day, at noon. Wen has tomorrow's, and the cap is 3.
fn club_with_one_shift() -> Club {
  club = new_club()
  _ = revise(club, :details(Details { ..alder, from_hour: 12, until_hour: 15 }))
  book(club.warden("wen"), club.shift(2, 12), :warden)
  club
}

fn set_cap(club: Club, point: Int, cap: Cap) -> List<Text> {
  revise(club, :point(point, WatchPoint { ..hide, caps: Caps { ..hide.caps, courtship: cap } }))
}

fn write_either_way(edit worlds: two_worlds.Worlds, club: Club, outsiders: [TestClient]) {
  _ = worlds.secretly_either(
    owner: club.coordinator,
    outsiders: outsiders,
    () => club.coordinator.post_call(Server.directions.write(club.nest_id, Edit.of("", "North"))),
    () => club.coordinator.post_call(
      Server.directions.write(club.nest_id, Edit.of("", "Far south"))
    ),
  )
}

// Gets each answer that shifts/ask has, short of a place for tomorrow. It's after today's shift,
// the first watch point has a cap of 1, and the second is closed.
fn ask_in_every_way(club: Club, outsider: TestClient, free_day: Int) {
  refusals: List<(Shift, Duty, Text)> = [
    (club.shift(1, 12), :recorder, "has ended"),
    (club.shift(1, 15), :recorder, "already begun"),
    (club.shift(2, 6), :recorder, "isn't watched"),
    (club.shift(2, 12, point: 1), :recorder, "is closed"),
    (club.shift(2, 12, point: 2), :recorder, "isn't on the roster"),
    (club.shift(free_day, 12), :warden, "hasn't approved"),
    (club.shift(free_day, 12), :learner, "needs a warden"),
  ]

  for (shift, duty, reason) in refusals {
    expect outsider.send(Server.shifts.ask(shift, duty, false)) fails e
      and e.message.contains(reason)
  }

  // Tomorrow's is full, or they're on its list already, or it overlaps their shift elsewhere.
  expect outsider.send(Server.shifts.ask(club.shift(2, 12), :recorder, false)) fails e
    and e.kind is :invalid
  _ = outsider.post_call(Server.shifts.ask(club.shift(2, 12), :recorder, true))
  expect outsider.send(Server.shifts.ask(club.shift(free_day, 12), :recorder, false))
  for day in [1, 2, free_day] { _ = outsider.send(Server.shifts.sheet(club.shift(day, 12))) }
}

// Taking a shift for tomorrow is meant to open the directions, so in these two scenes it's full.
test "nothing that others can ask depends on a nest's directions" with scenarios {
  set_time_limit(15m)
  two_worlds.run(play, worlds => {
    (club, early, waiting, elsewhere) =
      (club_with_one_shift(), member("ann"), member("bo"), member("cy"))
    _ = (set_cap(club, 0, 1), set_cap(club, 1, 0))
    book(early, club.shift(3, 12))
    book(waiting, club.shift(2, 12), :learner)
    book(elsewhere, new_club().shift(2, 12))
    write_either_way(edit worlds, club, [copy early, copy waiting, copy elsewhere, anonymous()])
    wait(6h + 15m)
    for i, outsider in [early, waiting, elsewhere] { ask_in_every_way(club, outsider, 9 + i) }
  })
}

test "nor does anything for someone who has withdrawn, been stood down or finished their shift"
    with scenarios {
  set_time_limit(15m)
  two_worlds.run(play, worlds => {
    (club, withdrawn, stood_down, finished) =
      (club_with_one_shift(), member("ann"), member("bo"), member("cy"))
    book(withdrawn, club.shift(2, 12))
    book(stood_down, club.shift(2, 12), :learner)
    book(finished, club.shift(1, 12))

    // These are written while all three may read them, so a copy that was kept would show.
    write_either_way(edit worlds, club, [copy withdrawn, copy stood_down, copy finished])
    leave(withdrawn, club.shift(2, 12))
    expect set_cap(club, 0, 1) == ["bo stood_down"]
    _ = set_cap(club, 1, 0)
    wait(6h + 15m)
    for i, outsider in [withdrawn, stood_down, finished] { ask_in_every_way(club, outsider, 9 + i) }
  })
}

// A place at its watch point is meant to open a note, so the season ends with tomorrow's full
// shift.
test "nothing that others can ask depends on a watcher's note" with scenarios {
  set_time_limit(15m)
  had_places_there = each(false, true)
  two_worlds.run(play, worlds => {
    (club, author) = (club_with_one_shift(), member("di"))
    (ann, bo, cy) = (member("ann"), member("bo"), member("cy"))
    _ = revise(club, :details(Details {
      ..alder,
      from_hour: 12,
      until_hour: 15,
      last_day: march(2),
    }))

    _ = set_cap(club, 1, 3)
    (today, tomorrow) = (club.shift(1, 12), club.shift(2, 12))
    book(author, today)
    if had_places_there {
      book(ann, tomorrow)
      book(bo, tomorrow, :learner)
      book(cy, today)
    } else {
      _ = set_cap(club, 0, 1)
      book(ann, tomorrow)
      book(bo, club.shift(2, 12, point: 1))
      book(cy, new_club().shift(2, 12))
    }

    wait(3h)
    _ = worlds.secretly_either(
      owner: author,
      outsiders: [copy ann, copy bo, copy cy, anonymous()],
      () => author.post_call(Server.notes.write(today, Edit.of("", "All quiet"))),
      () => author.post_call(Server.notes.write(today, Edit.of("", "Park at the mill"))),
    )

    if had_places_there {
      leave(ann, tomorrow)
      wait(3h + 15m)
      expect set_cap(club, 0, 1) == ["bo stood_down"]
    }

    for outsider in [ann, bo, cy] {
      expect outsider.send(Server.shifts.ask(tomorrow, :recorder, false)) fails e
        and e.kind is :invalid
      for shift in [today, tomorrow] { _ = outsider.send(Server.shifts.sheet(shift)) }
    }
  })
}

test "nor does anything for someone whose shift there is far off, or who has left today's"
    with scenarios {
  set_time_limit(15m)
  two_worlds.run(play, worlds => {
    (club, author, early, gone) = (club_with_one_shift(), member("di"), member("ann"), member("bo"))
    today = club.shift(1, 12)
    book(author, today)
    book(gone, today)
    book(early, club.shift(3, 12))
    wait(3h)
    _ = worlds.secretly_either(
      owner: author,
      outsiders: [copy early, copy gone],
      () => author.post_call(Server.notes.write(today, Edit.of("", "All quiet"))),
      () => author.post_call(Server.notes.write(today, Edit.of("", "Moved to the larch"))),
    )

    // This also fills tomorrow's shift, which would open the note.
    expect set_cap(club, 0, 1) == ["bo stood_down"]
    for outsider in [early, gone] { _ = outsider.send(Server.shifts.sheet(today)) }
  })
}

// This is called for each of two users, on one server. If the test can't make an export work, it
// prints a line to add here, and a release waits for that.
fn set_up_users(name: Str) -> Customer {
  (user, signed_out, admin) = (member(name), member("old-{name}"), signed_in("admin"))
  expect signed_out.post("/_calls/sign_out", "").status() == 204

  // A coordinator is mailed about either user's late withdrawal, so her address has neither's name.
  is_first = name == access_test.names[0]
  (leaver, leaver_id) =
    invited(if is_first { "cora" } else { "dee" }, :coordinator, alias: "left-{name}")
  club = new_club()
  write_directions(club, "Past the mill")
  _ = revise(club, :point(1, hide))
  for hour in [6, 12] { book(user, club.shift(2, hour), :learner) }
  leave(user, club.shift(2, 6))
  book(club.warden("warden-{name}"), club.shift(2, 12), :warden)
  book(leaver, club.shift(2, 12))
  begun = club.shift(1, if is_first { 12 } else { 15 })
  book(user, begun)
  wait(3h)
  leave_note(user, begun, "Seen by {name}")
  Customer {
    people: [user],
    staff: [copy admin],  // They may see every user's data.
    staff_only: [
      "/_calls/people/* /_calls/sample/* /_calls/directions/* /_calls/revisions/* /_calls/season/*",
      "/_calls/appeals/*",
      "/_calls/notes/* except /_calls/notes/write /_calls/notes/to_write",
      "/_calls/nests/* except /_calls/nests/list /_calls/nests/one",
    ],
    refused: [(signed_out, "/_calls/account/my_name")],
    leavers: [(leaver, admin.new_call(Server.people.set_disabled(leaver_id, true)))],
  }
}
