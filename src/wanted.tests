import test_tabs { css }
import server/scenarios { becomes_true, wait }
import ./helpers {
  SmallClub, add_gate, book, club_at, leave, partly_covered_club, small_club, wait_until, wanted_of,
  watched,
}
import ./main { play }
import ./shifts

test "each member is offered just the gaps in which they'd be confirmed at once"
    with scenarios, test_tabs {
  play(() => {
    SmallClub { wen, ann, cy, .. } = partly_covered_club()
    expect wanted_of(ann) == ["1 15:00 Alder", "2 12:00 Alder", "2 15:00 Alder"]
    expect wanted_of(wen) == ["2 12:00 Alder", "2 15:00 Alder"]
    expect cy.open_tab("/wanted")
      .is_visible("There are no gaps that you could fill in the next seven days.")
  })
}

test "the list ends where the season screen's seven days do" with scenarios {
  play(() => {
    wen = partly_covered_club().wen
    _ = club_at(watched("Cedar", days: (8, 8), hours: (6, 12)))
    wait_until(1, 11h + 59m)
    expect wanted_of(wen)[2..] == ["8 06:00 Cedar"]
    wait_until(1, 12h)
    expect wanted_of(wen)[2..] == ["8 06:00 Cedar", "8 09:00 Cedar"]
  })
}

test "gaps at the same time go by nest name, whichever was added first" with scenarios {
  play(() => {
    ann = small_club().ann
    _ = club_at(watched("aspen", days: (2, 2), hours: (12, 15)))
    expect wanted_of(ann)[2..]
      == ["2 12:00 Alder", "2 12:00 aspen", "2 12:00 Birch", "2 15:00 Alder"]
  })
}

test "a gap that has begun is listed for those who could step in at that moment" with scenarios {
  play(() => {
    SmallClub { alder, ann, cy, .. } = small_club_with_a_wait()
    wait_until(1, 15h + 5m)
    expect wanted_of(ann)[0] == "1 15:00 Alder" and not wanted_of(cy).has("1 15:00 Alder")
    wait_until(1, 15h + 15m)
    expect wanted_of(cy)[0] == "1 15:00 Alder"

    three = alder.shift(1, 15)
    expect cy.send(Server.shifts.sheet(three)).options is :choose(_)
    book(cy, three)
    expect not wanted_of(ann).has("1 15:00 Alder")
    leave(cy, three)
    expect wanted_of(ann)[0] == "1 15:00 Alder" and not wanted_of(cy).has("1 15:00 Alder")
  })
}

// Cy waits for Monday 15:00, since Ann and Bo fill the handover.
fn small_club_with_a_wait() -> SmallClub {
  club = small_club()
  for client in [club.ann, club.bo] { book(client, club.alder.shift(1, 12)) }
  book(club.cy, club.alder.shift(1, 15))
  club
}

test "a gap is listed once with its watch points, and the slower of two is told that it's covered"
    with scenarios, test_tabs {
  play(() => {
    club = small_club()
    add_gate(club.alder)
    wait_until(1, 12h + 30m)
    (ann, bo) = (club.ann.open_tab("/"), club.bo.open_tab("/wanted"))
    ann.click("Watchers wanted")
    expect ann.count(css("#wanted li")) == 5 and ann.texts(css("#wanted .badge")) == ["Under way"]
    expect ann.texts(css("#wanted li:first-child strong, #wanted li:first-child button"))
      == ["Mon 1 Mar, 12:00–15:15", "Watch at Hide", "Watch at Gate"]

    ann.click("Watch at Gate, Alder, Mon 1 Mar, 12:00–15:15")
    bo.click("Watch at Hide, Alder, Mon 1 Mar, 12:00–15:15")
    bo.set_network(:late_request(5s))
    bo.click("Take shift as recorder")
    ann.click("Take shift as recorder")
    expect becomes_true(15s, () => bo.screen().contains("is now covered"))
    wait(30s)  // Every late copy of the request has arrived by then.
    expect ann.texts(css("#wanted strong"))[0] == "Mon 1 Mar, 15:00–18:15"
    expect club.alder.names(club.alder.shift(1, 12, point: 1)) == "ann"
    expect club.alder.names(club.alder.shift(1, 12)) == ""
  })
}
