import test_tabs { BrowserTab, css }
import server/scenarios { TestClient, becomes_true, checkpoint, kill, start, wait }
import ../share/nest { Caps, Details, WatchPoint }
import ./helpers {
  SmallClub, alder, book, hide, leave, mail_counts, march, member, new_club, revise, small_club,
  two_day_club, wait_until,
}
import ./main { play }
import ./notices

// The line under each of a day's shifts, where Monday is 1.
fn summaries(tab: BrowserTab, weekday: Int) -> List<Text> {
  tab.texts(css(".day:nth-child({weekday + 1}) .verdict"))
}

test "the roster shows who is on each shift, and how much room the handovers leave"
    with scenarios, test_tabs {
  play(() => {
    (club, ann) = (new_club(), member("ann"))
    book(ann, club.shift(2, 9))
    book(club.warden("wen"), club.shift(2, 9), :warden)
    book(member("bo"), club.shift(2, 12))
    book(member("cy"), club.shift(2, 12))
    for client in [member("di"), member("ed"), member("flo"), copy ann] {
      book(client, club.shift(3, 6))
    }

    book(member("lea"), club.shift(4, 6), :learner)

    tab = ann.open_tab("/roster")
    expect tab.texts(css(".queue")) == ["1 waiting", "You're waiting", "1 learner waiting"]
    expect tab.texts(css(".cap")) == ["At most 3 people at once, handovers included"]
    expect tab.texts(css(".mine .name")) == ["wen", "ann"]
    expect tab.texts(css(".name")) == ["wen", "ann", "bo", "di", "ed", "flo"]
    expect summaries(tab, 1)
      == ["Nobody on watch", "Nobody on watch", "3 places free", "3 places free"]
    expect summaries(tab, 2)
      == ["1 place free", "Full at handover", "Full at handover", "2 places free"]
    expect summaries(tab, 3) == ["Full", "Full at handover", "3 places free", "3 places free"]
  })
}

test "the weeks run from the start of the season to its end" with scenarios, test_tabs {
  play(() => {
    tab = member("ann").open_tab("/roster")
    expect tab.is_visible("There are no nests on the roster yet.")
    _ = new_club()
    tab.reload()
    expect tab.is_visible("1 Mar – 7 Mar") and tab.is_disabled("Earlier week")
    tab.click("Later week")
    expect tab.is_visible("8 Mar – 14 Mar")
    tab.visit("/roster?day=9999-12-31")
    expect tab.is_visible("29 Mar – 4 Apr") and tab.is_disabled("Later week")
    expect summaries(tab, 3)[3] == "3 places free" and summaries(tab, 4)[0] == "Out of season"
  })
}

test "a phone's week starts at today, and a wide screen's on Monday" with scenarios, test_tabs {
  play(() => {
    SmallClub { alder: club, bo, .. } = small_club()
    wait_until(2, 9h)
    tab = bo.open_tab("/roster?nest={club.nest_id}")
    week = [
      "Mon 1 Mar", "Tue 2 Mar", "Wed 3 Mar", "Thu 4 Mar", "Fri 5 Mar", "Sat 6 Mar", "Sun 7 Mar",
    ]
    expect week.all(day => tab.is_visible(day))
    tab.resize(390, 800)
    expect week.filter(day => not tab.is_visible(day)) == ["Mon 1 Mar"]
  })
}

const tuesday_early = "Tue 2 Mar, 06:00–09:15"

test "a member takes a shift, another waits for it, and gets it when the first withdraws"
    with scenarios, test_tabs {
  play(() => {
    club = new_club()
    for name in ["cy", "di"] { book(member(name), club.shift(2, 9)) }
    (ann, bo) = (member("ann").open_tab("/roster"), member("bo").open_tab("/roster"))
    ann.click(tuesday_early)
    expect ann.is_visible("The coordinator hasn't approved you as a warden.")
    ann.click("Take shift as recorder")
    expect ann.is_visible("You're confirmed as recorder on {tuesday_early}.")
      and ann.count(css("dialog")) == 0

    wait(3s)
    bo.click(tuesday_early)
    expect bo.texts(css("dialog dd")) == ["1 of 3", "1 of 3", "3 of 3"]
    expect bo.is_visible("There's no room at the handover to the next shift.")
      and not bo.is_visible("Remove ann")
    bo.click("Join waiting list as recorder")

    wait(3s)
    ann.click(tuesday_early)
    ann.click("Withdraw")
    ann.click("Take name off")
    expect becomes_true(5s, () => bo.texts(css(".mine .name")) == ["bo"])
  })
}

test "of two people who both see the last place, the slower is told, and isn't put on the list"
    with scenarios, test_tabs {
  play(() => {
    club = new_club()
    for name in ["cy", "di"] { book(member(name), club.shift(2, 6)) }
    (ann, bo) = (member("ann").open_tab("/roster"), member("bo").open_tab("/roster"))
    ann.click(tuesday_early)
    bo.click(tuesday_early)
    bo.set_network(:late_request(5s))
    bo.click("Take shift as recorder")
    ann.click("Take shift as recorder")
    expect becomes_true(
      15s,
      () => bo.is_visible("This shift is full. You can join the waiting list instead."),
    )
    wait(30s)  // Every late copy of the request has arrived by then.
    expect club.names(club.shift(2, 6)) == "cy di ann"
  })
}

test "a shift is taken once, whatever the network does" with scenarios, test_tabs {
  play(() => {
    club = new_club()
    tab = member("ann").open_tab("/roster")
    tab.click(tuesday_early)
    tab.set_network(each(:lost_request(1), :lost_reply(1), :repeat(5s)))
    tab.click("Take shift as recorder")
    expect becomes_true(
      45s,
      () => tab.is_visible("You're confirmed as recorder on {tuesday_early}."),
    )
    wait(30s)  // Every late copy of the request has arrived by then.
    expect club.names(club.shift(2, 6)) == "ann"
  })
}

test "the coordinator takes someone off a shift" with scenarios, test_tabs {
  play(() => {
    club = new_club()
    for name in ["ann", "bo"] { book(member(name), club.shift(2, 6)) }
    tab = club.coordinator.open_tab("/roster")
    tab.click(tuesday_early)
    tab.click("Remove ann")
    tab.click("Take name off")
    expect tab.texts(css("dialog li p")) == ["bo, recorder"]
  })
}

test "a shift that has ended shows who was there, and isn't measured against today's cap"
    with scenarios, test_tabs {
  play(() => {
    club = new_club()
    book(member("ann"), club.shift(2, 6))
    wait(25h)
    tab = club.coordinator.open_tab("/roster")
    tab.click(tuesday_early)
    expect tab.texts(css("dialog dd")) == ["1", "1", "1"]
    expect tab.is_visible("This shift has ended.") and not tab.is_visible("Remove ann")
  })
}

test "the roster opens at a nest that's still watched, and moves between nests and watch points"
    with scenarios, test_tabs {
  play(() => {
    _ = revise(new_club(), :details(Details { ..alder, name: "Birch", last_day: march(1) }))
    (club, ann) = (new_club(), member("ann"))
    _ = revise(club, :point(1, WatchPoint {
      name: "Gate",
      caps: Caps { ..hide.caps, courtship: 1 },
    }))

    book(ann, club.shift(3, 6, point: 1))
    wait(24h)

    tab = ann.open_tab("/roster")
    expect tab.texts(css("[aria-selected=true]")) == ["Alder"] and tab.count(css(".name")) == 0
    tab.click("Gate")
    expect tab.texts(css(".name")) == ["ann"]
    expect tab.texts(css(".cap")) == ["At most 1 person at once, handovers included"]
    tab.click("Birch")
    expect summaries(tab, 1)[0] == "Nobody" and summaries(tab, 2)[0] == "Out of season"
  })
}

test "a shift shows who left it and when, also after a restart" with scenarios, test_tabs {
  play(() => {
    (club, ann) = (new_club(), member("ann"))
    book(ann, club.shift(1, 12))
    wait_until(1, 15h + 5m)
    leave(ann, club.shift(1, 12))
    kill()
    start([])
    has_ended = each(false, true)
    if has_ended { wait(10m) }

    tab = club.coordinator.open_tab("/roster")
    expect tab.texts(css(".name, .left-at")) == ["ann", "left at 15:05"]
    expect tab.texts(css(".cell:has(.name)"))[0].contains("Nobody") != has_ended
    expect tab.count(css(".queue")) == 0
    tab.click("Mon 1 Mar, 12:00–15:15")
    expect tab.texts(css("dialog h3, dialog li p"))
      == ["Left during the shift", "ann, recorder, left at 15:05"]
    expect not tab.is_visible("Remove ann")
  })
}

// ## A waiting list that has lapsed

const monday_late = "Mon 1 Mar, 15:00–18:15"
const promise = "The place goes to whoever is waiting."
const warning = "This shift has begun, so nobody from the waiting list will take over."

fn open_sheet(client: TestClient) -> BrowserTab {
  tab = client.open_tab("/roster")
  tab.click(monday_late)
  tab
}

// Presses a button that takes a name off, reads the question, and keeps the name.
fn expect_question(tab: BrowserTab, button: Str, detail: Str) {
  tab.click(button)
  expect tab.is_visible(detail)
  tab.click("Keep it")
}

test "once a shift has begun, its list is shown as lapsed, and nobody is promised a relief"
    with scenarios, test_tabs {
  play(() => {
    (club, ann, bo) = (two_day_club(), member("ann"), member("bo"))
    shift = club.shift(1, 15)
    for client in [copy ann, member("cy"), copy bo] { book(client, shift) }
    wait_until(1, 14h + 55m)
    (sheet, home, office) = (open_sheet(ann), ann.open_tab("/"), open_sheet(club.coordinator))
    expect sheet.texts(css("dialog h3"))[..2] == ["Confirmed", "Waiting list"]
    expect sheet.texts(css("dialog li > .muted"))[0] == "1."
    expect_question(sheet, "Withdraw", promise)

    wait_until(1, 15h + 1m)
    expect sheet.texts(css("dialog h3")) == ["Confirmed", "Waiting list (lapsed)"]
    expect sheet.texts(css("dialog li")) == ["ann, recorder", "cy, recorder", "bo, recorder"]
    expect_question(sheet, "Withdraw", warning)
    expect_question(home, "Withdraw", warning)
    for name in ["ann", "bo"] { expect_question(office, "Remove {name}", warning) }

    (since, tab) = (checkpoint(), each(sheet, home))
    tab.click("Withdraw")
    tab.click("Take name off")
    expect club.names(shift) == "cy (bo) [ann left 15:01]"
    expect bo.send(Server.notices.mine()).is_empty() and mail_counts(since, ["bo"]) == [0]
  })
}

test "someone who has left and someone whose wait has lapsed are told apart on each screen"
    with scenarios, test_tabs {
  play(() => {
    SmallClub { alder: club, ann, bo, cy, .. } = small_club()
    for client in [copy ann, copy bo, copy cy] { book(client, club.shift(1, 12)) }
    wait_until(1, 12h + 30m)
    leave(ann, club.shift(1, 12))

    roster = cy.open_tab("/roster?nest={club.nest_id}")
    expect roster.texts(css(".name, .left-at")) == ["bo", "ann", "left at 12:30"]
    expect summaries(roster, 1)[0] == "On watch now" and roster.count(css(".queue")) == 0

    (anns, bos, cys) = (ann.open_tab("/"), bo.open_tab("/"), cy.open_tab("/"))
    expect bos.texts(css("#confirmed strong, #confirmed .badge, #confirmed button"))
      == ["Mon 1 Mar, 12:00–15:15", "Now", "Withdraw"]
    expect [anns, cys].all(it => it.count(css("#confirmed li, #waiting li")) == 0)
    expect [anns, bos, cys].map(it => it.is_visible("Save note")) == [true, true, false]
  })
}

type Route = own_sheet | my_shifts | coordinator

// When the question is opened and answered, counted from 15:00, and how long the answer travels.
table Timing        | opened: Duration | answered: Duration | delay: Duration {
  before            | -30s             | -20s               | 0s
  open_as_it_begins | -10s             | 10s                | 0s
  sent_as_it_begins | -10s             | -2s                | 5s
  during            | 10s              | 20s                | 0s
  in_the_handover   | 185m             | 186m               | 0s
}

test "whoever takes a name off is told that the place will be filled just when it is"
    with scenarios, test_tabs {
  set_time_limit(5m)
  play(() => {
    (route, duty) =
      each((Route.own_sheet, Duty.warden), (:my_shifts, :recorder), (:coordinator, :recorder))
    timing = each(Timing.all)
    club = two_day_club()
    (ann, shift) = (club.warden("ann"), club.shift(1, 15))
    book(ann, shift, duty)
    for name in ["cy", "bo"] { book(member(name), shift) }

    wait_until(1, 15h + timing.opened)
    (tab, button): (BrowserTab, Str) = match route {
      :own_sheet => (open_sheet(ann), "Withdraw")
      :my_shifts => (ann.open_tab("/"), "Withdraw")
      :coordinator => (open_sheet(club.coordinator), "Remove ann")
    }

    tab.click(button)
    wait_until(1, 15h + timing.answered)
    expect timing.answered < 0s or not tab.screen().contains(promise)

    // A question that was overtaken may have to be asked again, but just once.
    var told = ""
    for attempt in 1..=2 {
      if not tab.is_visible("Take name off") { tab.click(button) }
      told = tab.screen()
      if attempt == 1 and timing.delay > 0s { tab.set_network(:late_request(timing.delay)) }
      tab.click("Take name off")
      wait(30s)
      tab.set_network(:ok)
      if not club.names(shift).starts_with("ann") { break }
      expect attempt == 1 and timing.delay > 0s
    }

    is_filled = club.names(shift) == "cy bo"
    expect is_filled or club.names(shift).starts_with("cy (bo) [ann left")
    expect told.contains(promise) == is_filled and told.contains(warning) != is_filled
  })
}
