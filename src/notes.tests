import test_tabs { css }
import server/scenarios { TestClient, becomes_true, wait }
import ./briefings
import ./helpers {
  book, hide, leave, leave_note, march, member, new_club, revise, two_day_club, wait_until,
  wait_until_minute,
}
import ./main { play }

// Takes a shift, and leaves a note as it begins.
fn watch_and_write(client: TestClient, shift: Shift, text: NoteText) {
  book(client, shift)
  wait_until_minute(slots.start(shift.slot))
  leave_note(client, shift, text)
}

test "the next watcher reads the last shift's note first, even if an older one was written later"
    with scenarios, test_tabs {
  play(() => {
    (club, ann, bo, cy, lea) =
      (new_club(), member("ann"), member("bo"), member("cy"), member("lea"))
    book(ann, club.shift(1, 12))
    book(bo, club.shift(1, 15))
    book(cy, club.shift(2, 15))
    book(lea, club.shift(2, 6), :learner)
    wait(7h)

    bos = bo.open_tab("/")
    bos.type("Note for the next watcher", "Two fish brought in")
    bos.click("Save note")
    leave_note(ann, club.shift(1, 12), "All quiet")
    cys = cy.open_tab("/")
    expect cys.texts(css(".note p")) == ["Two fish brought in", "All quiet"]
    expect cys.texts(css(".note small"))
      == ["bo, Mon 1 Mar, 15:00–18:15", "ann, Mon 1 Mar, 12:00–15:15"]
    expect not cys.is_visible("Save note")
    expect lea.send(Server.briefings.mine()).is_empty()

    bos.type("Note for the next watcher", " ")
    bos.click("Save note")
    cys.reload()
    expect cys.texts(css(".note p")) == ["All quiet"]
  })
}

fn notes_shown(client: TestClient) -> List<Text> {
  tab = client.open_tab("/")
  shown = tab.texts(css(".note > *"))
  tab.close()
  shown
}

test "watchers read the notes of the two latest shifts that have any, the later first"
    with scenarios, test_tabs {
  play(() => {
    club = two_day_club()
    (ann, bo, cy, di) = (member("ann"), member("bo"), member("cy"), member("di"))
    for (client, day, hour) in [
      (copy ann, 1, 12),
      (copy bo, 1, 15),
      (copy di, 2, 12),
      (copy cy, 2, 15),
    ] {
      book(client, club.shift(day, hour))
    }

    wait_until(1, 15h + 1m)
    leave_note(bo, club.shift(1, 15), "Arrived")
    wait_until(1, 15h + 10m)
    leave_note(ann, club.shift(1, 12), "Man with a ladder")
    for reader in [copy bo, copy cy, copy di] {
      expect notes_shown(reader) == [
        "Arrived",
        "bo, Mon 1 Mar, 15:00–18:15",
        "Man with a ladder",
        "ann, Mon 1 Mar, 12:00–15:15",
      ]
    }

    wait_until(2, 12h + 30m)
    leave_note(di, club.shift(2, 12), "All quiet")
    expect notes_shown(cy)
      == ["All quiet", "di, Tue 2 Mar, 12:00–15:15", "Arrived", "bo, Mon 1 Mar, 15:00–18:15"]
    expect club.coordinator.send(Server.notes.log(club.nest_id)).map(it => it.text)
      == ["All quiet", "Arrived", "Man with a ladder"]
  })
}

type ShiftOfDay = Int where 0 <= it <= 3

// Ann has the first two of Tuesday's four shifts, and Bo has the others.
test "in whatever order notes are written or taken back, the last two shifts' are on the page" (
  order: [ShiftOfDay; 6],
) with scenarios, test_tabs {
  set_time_limit(5m)
  play(() => {
    (club, authors) = (new_club(), [member("ann"), member("bo")])
    for n in 0..4 { book(authors[n / 2], club.shift(2, 6 + 3 * n)) }
    wait_until(2, 15h + 5m)
    tab = authors[1].open_tab("/")
    var texts = List.filled(4, Text(""))
    for n in order {
      text: Text = if texts[n].is_empty() { "Note {n}" } else { "" }
      writing = Server.notes.write(club.shift(2, 6 + 3 * n), Edit.of(texts[n], text))
      texts[n] = authors[n / 2].send(writing)
      var owed = texts.reversed().filter(it => not it.is_empty())
      owed.truncate(2)
      wait(3s)
      expect tab.texts(css(".note p")) == owed
    }
  })
}

test "a note shows from the start of the day before a shift at its watch point until that ends"
    with scenarios, test_tabs {
  play(() => {
    (club, cy) = (new_club(), member("cy"))
    _ = revise(club, :point(1, hide))
    watch_and_write(member("ann"), club.shift(1, 12), "Moved to the larch")
    book(cy, club.shift(20, 12))
    book(cy, club.shift(2, 12, point: 1))
    at_hide = cy.send(Server.briefings.mine())[1]
    expect at_hide.way is :open(_)
      and at_hide.notes.is_empty()
      and at_hide.notes_open_on == march(19)

    wait_until(18, 23h + 59m)
    before = cy.open_tab("/")
    expect before.is_visible("Other watchers' notes open on Fri 19 Mar, the day before your shift.")
    expect not cy.post_call(Server.briefings.mine()).contains("larch")
    expect becomes_true(70s, () => before.is_visible("Moved to the larch"))
    expect not before.screen().contains("notes open on")
    before.close()

    wait_until(20, 15h + 14m)
    during = cy.open_tab("/")
    expect during.is_visible("Moved to the larch")
    expect becomes_true(70s, () => not during.screen().contains("larch"))
  })
}

test "its author and the coordinator read a note however far off their next shift is"
    with scenarios {
  play(() => {
    (club, ann, bo) = (new_club(), member("ann"), member("bo"))
    book(bo, club.shift(1, 12))
    watch_and_write(ann, club.shift(1, 12), "Ann's")
    leave_note(bo, club.shift(1, 12), "Bo's")
    for client in [copy ann, copy club.coordinator] { book(client, club.shift(20, 12)) }

    wait_until(1, 15h + 15m)
    anns = ann.send(Server.briefings.mine())[0]
    expect anns.notes.map(it => it.text) == ["Ann's"] and anns.notes_open_on == march(19)
    hers = club.coordinator.send(Server.briefings.mine())[0]
    expect hers.notes.size == 2 and hers.notes_open_on is none
  })
}

test "only a confirmed watcher leaves a note, from their shift's start until the next day ends"
    with scenarios {
  play(() => {
    (club, ann, bo, lea) = (new_club(), member("ann"), member("bo"), member("lea"))
    shift = club.shift(1, 12)
    for client in [copy ann, copy bo] { book(client, shift) }
    book(lea, shift, :learner)
    expect leave_note(ann, shift, "Too soon") fails e and e.kind is :forbidden
    wait(38h)
    leave_note(ann, shift, "Just in time")
    for other in [lea, member("cy")] {
      expect leave_note(other, shift, "Not there") fails e and e.kind is :forbidden
    }

    wait(1h)
    expect leave_note(bo, shift, "Too late") fails e and e.kind is :forbidden
    expect bo.send(Server.notes.to_write()).is_empty()
  })
}

test "someone who has left is given no briefing, but can write their note or take it back"
    with scenarios {
  play(() => {
    (club, ann) = (new_club(), member("ann"))
    shift = club.shift(1, 12)
    book(ann, shift)
    wait_until(1, 15h + 5m)
    expect ann.send(Server.briefings.mine())[0].way is :open(_)
    leave(ann, shift)
    expect ann.send(Server.briefings.mine()).is_empty()

    wait_until(2, 23h + 59m)
    leave_note(ann, shift, "All quiet")
    expect ann.send(Server.notes.to_write()).map(it => it.text) == ["All quiet"]
    _ = ann.send(Server.notes.write(shift, Edit.of("All quiet", "")))
    expect club.coordinator.send(Server.notes.log(club.nest_id)).is_empty()
    wait(1m)
    expect leave_note(ann, shift, "Too late") fails e and e.kind is :forbidden
  })
}

test "only the coordinator reads the log, or removes someone's note" with scenarios, test_tabs {
  play(() => {
    (club, ann, bo) = (new_club(), member("ann"), member("bo"))
    book(ann, club.shift(1, 12))
    book(bo, club.shift(2, 12))
    wait(3h)
    leave_note(ann, club.shift(1, 12), "Park at the mill")
    reading = Server.notes.log(club.nest_id)
    removing = Server.notes.remove(Seen.of(club.coordinator.send(reading)[0]))
    expect bo.send(reading) fails e and e.kind is :forbidden
    expect bo.send(removing) fails e and e.kind is :forbidden

    tab = club.coordinator.open_tab("/nests/{club.nest_id}")
    expect tab.texts(css(".note p")) == ["Park at the mill"]
    tab.click("Remove ann's note")
    tab.click("Remove note")
    expect bo.send(Server.briefings.mine())[0].notes.is_empty()
  })
}

test "each watch point has its own last note" with scenarios {
  play(() => {
    (club, ann, bo, cy) = (new_club(), member("ann"), member("bo"), member("cy"))
    _ = revise(club, :point(1, hide))
    book(ann, club.shift(1, 12))
    book(bo, club.shift(1, 15, point: 1))
    for point in 0..2 { book(cy, club.shift(2, 6 + 6 * point, point)) }
    wait(7h)
    leave_note(ann, club.shift(1, 12), "First hide")
    leave_note(bo, club.shift(1, 15, point: 1), "Second hide")
    expect cy.send(Server.briefings.mine()).map(it => it.notes[0].text)
      == ["First hide", "Second hide"]
  })
}

test "the coordinator can remove a quiet watch point's note, however busy another has been"
    with scenarios, test_tabs {
  play(() => {
    (club, ann, bo, cy) = (new_club(), member("ann"), member("bo"), member("cy"))
    _ = revise(club, :point(1, hide))
    book(cy, club.shift(7, 6, point: 1))
    watch_and_write(ann, club.shift(1, 12, point: 1), "Park at the mill")
    for day in 2..=6 {
      for hour in 6..18 by 3 { watch_and_write(bo, club.shift(day, hour), "All quiet") }
    }

    expect cy.send(Server.briefings.mine())[0].notes.map(it => it.text) == ["Park at the mill"]
    tab = club.coordinator.open_tab("/nests/{club.nest_id}")
    tab.click("Remove ann's note")
    tab.click("Remove note")
    expect cy.send(Server.briefings.mine())[0].notes.is_empty()
  })
}

type Point = Int where 0 <= it <= 2
type ShiftCount = Int where 1 <= it <= 8

// Each of three watch points has a crew of two, who write about their first few shifts. The `busy`
// one's crew go on for all sixteen. Each also has a reader, who is due there every morning.
test "every note that a watcher is shown is in the coordinator's log" (
  counts: [ShiftCount; 3],
  busy: Point,
) with scenarios {
  set_time_limit(5m)
  play(() => {
    club = new_club()
    for point in 1..3 { _ = revise(club, :point(point, hide)) }
    watchers = List.filled_by(6, i => (member("watcher{i}"), i / 2))
    for n in 0..16 {
      for (client, point) in watchers {
        if point == busy or n < counts[point] {
          book(client, club.shift(2 + n / 4, 6 + n % 4 * 3, point))
        }
      }
    }

    readers = List.filled_by(3, point => member("reader{point}"))
    for point, reader in readers {
      for day in 3..=6 { book(reader, club.shift(day, 6, point)) }
    }

    wait(12h)
    for _ in 2..=5 {
      wait(24h)
      for (client, _) in watchers {
        for own in client.send(Server.notes.to_write()) {
          if own.text.is_empty() { leave_note(client, own.shift, "All quiet") }
        }
      }

      logged = club.coordinator.send(Server.notes.log(club.nest_id))
      for point, reader in readers {
        briefing = reader.send(Server.briefings.mine())[0]
        expect briefing.notes.size == if point != busy and counts[point] == 1 { 2 } else { 4 }
        expect briefing.notes.all(note => logged.has(note))
      }
    }
  })
}
