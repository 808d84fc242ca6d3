import test_tabs { css }
import server/scenarios { TestClient, anonymous, becomes_true, wait }
import ./account { UserName }
import ./briefings
import ./helpers {
  SmallClub, book, invited, leave, member, new_club, news_for, refusal, small_club, wait_until,
  write_directions,
}
import ./main { play }

fn readable(client: TestClient) -> List<Text> {
  client.send(Server.briefings.mine())
    .filter_map(it => if it.way is :open(text) { some(copy text) } else { none })
}

test "directions show from the start of the day before a shift until it ends"
    with scenarios, test_tabs {
  play(() => {
    (club, ann) = (new_club(), member("ann"))
    write_directions(club, "Past the mill")
    book(ann, club.shift(4, 15))

    wait_until(2, 23h + 59m)
    before = ann.open_tab("/")
    expect before.texts(css(".way"))
      == ["They'll be here from Wed 3 Mar, the day before your shift."]
    expect becomes_true(70s, () => before.is_visible("Past the mill"))
    before.close()

    wait_until(4, 18h + 14m)
    during = ann.open_tab("/")
    expect during.is_visible("Past the mill")
    expect becomes_true(70s, () => not during.screen().contains("mill"))
  })
}

test "in summer, the day before begins at midnight by the club's clock" with scenarios {
  play(() => {
    (club, ann) = (new_club(), member("ann"))
    write_directions(club, "Past the mill")
    book(ann, club.shift(30, 6))
    wait_until(28, 22h + 59m)
    expect readable(ann).is_empty()
    wait(1m)
    expect readable(ann) == ["Past the mill"]
  })
}

test "directions don't reach someone who is waiting, elsewhere, withdrawn or stood down"
    with scenarios {
  play(() => {
    (club, other) = (new_club(), new_club())
    write_directions(club, "Past the mill")
    write_directions(other, "Over the ford")
    (wen, lea, ann, bo) = (club.warden("wen"), member("lea"), member("ann"), member("bo"))
    for hour in [6, 9] { book(wen, club.shift(2, hour), :warden) }
    book(lea, club.shift(2, 6), :learner)
    book(ann, club.shift(2, 15), :learner)
    book(ann, club.shift(3, 6))
    book(bo, other.shift(2, 6))
    expect readable(wen) == ["Past the mill"] and readable(lea) == ["Past the mill"]
    expect readable(ann).is_empty() and readable(bo) == ["Over the ford"]
    readers = club.coordinator.send(Server.directions.current(club.nest_id)).readers
    expect readers.map(it => it.name) == ["lea", "wen"]

    for hour in [6, 9] { leave(wen, club.shift(2, hour)) }
    expect readable(wen).is_empty() and readable(lea).is_empty()
  })
}

test "even a confirmed watcher can't use the coordinator's calls" with scenarios {
  play(() => {
    (club, ann) = (new_club(), member("ann"))
    book(ann, club.shift(2, 6))
    reading = Server.directions.current(club.nest_id)
    expect anonymous().send(reading) fails e and e.kind is :signed_out
    expect ann.send(reading) fails e and e.kind is :forbidden
    expect ann.send(Server.directions.write(club.nest_id, Edit.of("", "Lost"))) fails e
      and e.kind is :forbidden
  })
}

test "the coordinator's directions reach a watcher's open screen" with scenarios, test_tabs {
  play(() => {
    (club, ann) = (new_club(), member("ann"))
    book(ann, club.shift(2, 6))
    (anns, office) = (ann.open_tab("/"), club.coordinator.open_tab("/nests/{club.nest_id}"))
    expect anns.is_visible("None have been written yet. Please ask the coordinator.")
    office.type("How to reach the watch points", "Past the mill")
    office.click("Save directions")
    expect office.texts(css("#readers span")) == ["ann"]
    expect becomes_true(5s, () => anns.is_visible("Past the mill"))
  })
}

test "the coordinator sees who withdrew after the directions had opened to them"
    with scenarios, test_tabs {
  play(() => {
    club = new_club()
    for (client, day) in [(member("ann"), 2), (member("bo"), 3)] {
      book(client, club.shift(day, 6))
      leave(client, club.shift(day, 6))
    }

    office = club.coordinator.open_tab("/nests/{club.nest_id}")
    expect office.texts(css("#readers, #dropouts span")) == ["Only the coordinator.", "ann"]
  })
}

test "someone who is taken off can ask again, and is then on two of the coordinator's lists"
    with scenarios, test_tabs {
  play(() => {
    SmallClub { alder, ann, .. } = small_club()
    shift = alder.shift(2, 12)
    write_directions(alder, "Past the mill")
    book(ann, shift)
    alder.take_off(ann, shift)
    expect news_for(ann) == ["cancelled: The coordinator took ann off."]
    expect readable(ann).is_empty()

    expect refusal(ann, shift) == "accepted" and readable(ann) == ["Past the mill"]
    office = alder.coordinator.open_tab("/nests/{alder.nest_id}")
    expect office.texts(css("#readers span")) == ["ann"]
    expect office.texts(css("#dropouts span")) == ["ann"]
  })
}

test "the coordinator sees each person who kept a shift once, apart from those who withdrew"
    with scenarios, test_tabs {
  play(() => {
    (club, bo) = (new_club(), member("bo"))
    for day in [2, 3] { book(bo, club.shift(day, 6)) }
    for (client, day) in [(member("ann"), 2), (member("cy"), 8)] {
      book(client, club.shift(day, 12))
      leave(client, club.shift(day, 12))
    }

    book(member("di"), club.shift(2, 6), :learner)
    book(member("ed"), club.shift(20, 6))
    book(member("flo"), new_club().shift(2, 6))
    wait_until(9, 12h)
    office = club.coordinator.open_tab("/nests/{club.nest_id}")
    expect office.texts(css("#readers")) == ["Only the coordinator."]
    expect office.texts(css("#past-watchers div > *")) == ["bo", "bo@example.com"]
    expect office.texts(css("#dropouts div > *")) == ["ann", "ann@example.com"]
  })
}

test "someone who reads the directions and withdraws can't hide behind another's name"
    with scenarios, test_tabs {
  play(() => {
    (club, ann) = (new_club(), member("ann"))
    book(ann, club.shift(2, 6))
    leave(ann, club.shift(2, 6))
    _ = ann.send(Server.account.rename(Edit.of("ann", "bo")))
    _ = member("bo")
    office = club.coordinator.open_tab("/nests/{club.nest_id}")
    expect office.texts(css("#dropouts"))[0].contains("ann@example.com")
  })
}

test "whatever they call themselves, those who have had directions are listed by their addresses" (
  alias: UserName,
) with scenarios, test_tabs {
  set_time_limit(5m)
  play(() => {
    club = new_club()
    for name in ["ann", "bo", "cy", "di"] {
      (client, _) = invited(name, alias: alias)
      book(client, club.shift(2, 6))
      if name is "ann" | "bo" { leave(client, club.shift(2, 6)) }
    }

    office = club.coordinator.open_tab("/nests/{club.nest_id}")
    expect office.texts(css("#dropouts small")) == ["ann@example.com", "bo@example.com"]
    expect office.texts(css("#readers small")) == ["cy@example.com", "di@example.com"]
  })
}
