import calls { Edit }
import server/access_test { Customer }
import server/scenarios { anonymous, wait }
import server/two_worlds
import ./account { joined, signed_in }
import ./directions { write_directions }
import ./main { play }
import ./nests { hide }
import ./notes { leave_note }
import ./people { invited }
import ./revisions { revise }
import ./shifts { book, leave, new_club }

// This fails if a member can see or change what's another's, or use what's only for the
// coordinator. It finds each export by itself.
test "each route keeps users apart" with scenarios {
  set_time_limit(10m)
  access_test.run(play, set_up_users, [
    :shared("/_calls/account/join"),
    :shared("/_calls/reset/*"),
    :shared("/_calls/nests/list"),
    :shared("/_calls/nests/one"),
    :shared("/_calls/shifts/sheet"),
    :shared("/_calls/shifts/ask"),
    :shared("/_calls/roster/week"),
  ])
}

// The test above lets a `:shared` route send anything. This one plays a scene twice, changing only
// a secret, and fails if any route then sends an outsider something different.
test "only the coordinator can tell what a member's email address is" with scenarios {
  set_time_limit(10m)
  two_worlds.run(play, worlds => {
    (admin, (bo, _)) = (signed_in("admin"), invited("bo"))
    _ = worlds.secretly_either(
      owner: admin,
      outsiders: [bo, anonymous()],
      () => admin.post_call(Server.people.invite("Ann", "ann@example.com", :member)),
      () => admin.post_call(Server.people.invite("Ann", "amy@example.com", :member)),
    )
  })
}

// Taking a shift for tomorrow is meant to open them, so the outsiders don't try that.
test "nothing that others can ask depends on a nest's directions" with scenarios {
  set_time_limit(10m)
  two_worlds.run(play, except: ["POST /_calls/shifts/ask"], worlds => {
    (club, early, waiting, elsewhere) = (new_club(), joined("ann"), joined("bo"), joined("cy"))
    book(early, club.shift(9, 6))
    book(waiting, club.shift(2, 6), :learner)
    book(elsewhere, new_club().shift(2, 6))
    _ = worlds.secretly_either(
      owner: club.coordinator,
      outsiders: [early, waiting, elsewhere, anonymous()],
      () => club.coordinator.post_call(Server.directions.write(club.nest_id, Edit.of("", "North"))),
      () => club.coordinator.post_call(
        Server.directions.write(club.nest_id, Edit.of("", "Far south"))
      ),
    )
  })
}

// This is called for each of two users, on one server. If the test can't make an export work, it
// prints a line to add here, and a release waits for that.
fn set_up_users(name: Str) -> Customer {
  (user, signed_out, admin) = (joined(name), joined("old-{name}"), signed_in("admin"))
  expect signed_out.post("/_calls/sign_out", "").status() == 204
  (leaver, leaver_id) = invited("left-{name}", :coordinator)
  club = new_club()
  write_directions(club, "Past the mill")
  _ = revise(club, :point(1, hide))
  for hour in [6, 12] { book(user, club.shift(2, hour), :learner) }
  leave(user, club.shift(2, 6))
  book(club.warden("warden-{name}"), club.shift(2, 12), :warden)
  book(leaver, club.shift(2, 12))
  begun = club.shift(1, if name == access_test.names[0] { 12 } else { 15 })
  book(user, begun)
  wait(3h)
  leave_note(user, begun, "Seen by {name}")
  Customer {
    people: [user],
    staff: [copy admin],  // They may see every user's data.
    staff_only: [
      "/_calls/people/* /_calls/sample/* /_calls/directions/* /_calls/revisions/* /_calls/season/*",
      "/_calls/notes/* except /_calls/notes/write /_calls/notes/to_write",
      "/_calls/nests/* except /_calls/nests/list /_calls/nests/one",
    ],
    refused: [(signed_out, "/_calls/account/my_name")],
    leavers: [(leaver, admin.new_call(Server.people.set_disabled(leaver_id, true)))],
  }
}
