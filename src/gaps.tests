// Stepping in to a gap.
import tasks
import test_tabs { css }
import server/scenarios { kill, start, wait }
import ./briefings
import ./directions
import ./helpers {
  Club, SmallClub, add_gate, book, leave, leave_note, refusal, small_club, wait_until,
  write_directions,
}
import ./main { play }
import ./notices
import ./people
import ./season
import ./shifts

// Someone's "Shifts done" and "To come".
fn tally(club: Club, name: Str) -> (Int, Int) {
  person = club.coordinator.send(Server.people.list()).first_where(it => it.name == name) else never
  (person.past_shifts, person.coming_shifts)
}

test "one person steps in where another withdrew, and has an ordinary place" with scenarios {
  play(() => {
    SmallClub { alder, ann, bo, cy, .. } = small_club()
    noon = alder.shift(1, 12)
    write_directions(alder, "Past the mill")
    book(ann, noon)
    wait_until(1, 13h + 30m)
    leave_note(ann, noon, "Both birds here")
    leave(ann, noon)
    expect refusal(ann, noon).starts_with("You've left this shift")
    expect ann.send(Server.shifts.sheet(noon)).options is :nothing(_)

    wait_until(1, 13h + 40m)
    expect refusal(bo, noon) == "accepted"
    expect refusal(cy, noon) == "This shift has already begun, and is now covered."
    kill()
    start([])
    expect alder.names(noon) == "bo [ann left 13:30]"

    briefing = bo.send(Server.briefings.mine())[0]
    expect briefing.way == :open("Past the mill") and briefing.notes[0].text == "Both birds here"
    readers = alder.coordinator.send(Server.directions.current(alder.nest_id)).readers
    expect readers.map(it => it.name) == ["bo"]
    leave_note(bo, noon, "All quiet")
  })
}

test "it's too late to step in once a shift's three hours are over" with scenarios {
  play(() => {
    SmallClub { alder, bo, .. } = small_club()
    (time, answer): (Duration, Str) =
      each((14h + 59m, "accepted"), (15h, "This shift has already begun."))
    wait_until(1, time)
    expect refusal(bo, alder.shift(1, 12)) == answer
  })
}

test "someone whose wait has lapsed steps in once the full handover is over" with scenarios {
  play(() => {
    SmallClub { alder, ann, bo, cy, .. } = small_club()
    three = alder.shift(1, 15)
    for client in [ann, bo] { book(client, alder.shift(1, 12)) }
    book(cy, three)
    wait_until(1, 15h + 5m)
    expect refusal(cy, three) == "There's no room at the handover from the shift before."

    wait_until(1, 15h + 15m)
    expect alder.names(three) == "(cy)"
    expect refusal(cy, three) == "accepted" and alder.names(three) == "cy"
    expect cy.send(Server.notices.mine()).is_empty()

    // He missed both the handover and the first hour.
    expect cy.send(Server.shifts.sheet(three)).at_start == 2
    expect cy.send(Server.shifts.sheet(alder.shift(1, 12))).at_end == 2
    first = alder.coordinator.send(Server.season.overview()).runs[0]
    expect (first.start, first.hours) == (slots.start(three.slot), 1)
  })
}

test "nobody steps in at the cost of the next shift, or as a learner, or to wait" with scenarios {
  play(() => {
    SmallClub { alder, wen, ann, bo, .. } = small_club()
    (noon, three) = (alder.shift(1, 12), alder.shift(1, 15))
    for client in [copy ann, bo] { book(client, three) }
    wait_until(1, 13h)
    expect wen.send(Server.shifts.ask(noon, each(:warden, :recorder), each(false, true))) fails e
      and e.message == "There's no room at the handover to the next shift."
    expect book(ann, noon, :learner) fails e and e.message.starts_with("A learner can't step in")
    expect refusal(ann, noon, :warden).contains("hasn't approved you")
    expect alder.names(noon) == ""

    expect refusal(ann, noon) == "accepted"
    expect alder.names(noon) == "ann" and alder.names(three) == "ann bo"
    expect tally(alder, "ann") == (0, 2)
    wait_until(1, 15h + 15m)
    expect tally(alder, "ann") == (0, 1)
  })
}

test "a shift counts as done for someone who stepped in as it began" with scenarios {
  play(() => {
    SmallClub { alder, wen, .. } = small_club()
    (time, done) = each((12h, 1), (12h + 1m, 0))
    wait_until(1, time)
    expect refusal(wen, alder.shift(1, 12), :warden) == "accepted"
    wait_until(1, 16h)
    expect tally(alder, "wen") == (done, 0)
  })
}

test "of those who step in together, at either watch point, just one gets the gap" with scenarios {
  play(() => {
    SmallClub { alder, ann, bo, cy, .. } = small_club()
    add_gate(alder)
    rivals = [ann, bo, cy]
    wait_until(1, 12h + 30m)
    simulate(only: [], () => {
      replies = tasks.map_index(3, i => {
        rivals[i].post_call(Server.shifts.ask(alder.shift(1, 12, point: i % 2), :recorder, true))
      })

      expect replies.count(it => it.status() == 200) == 1
      expect replies.count(it => it.contains("is now covered")) == 2
    })

    names = [0, 1].map(point => alder.names(alder.shift(1, 12, point))).join("")
    expect ["ann", "bo", "cy"].has(names)
  })
}

test "a place that was left, or a wait that has lapsed, doesn't bar another watch point"
    with scenarios {
  play(() => {
    SmallClub { alder, ann, .. } = small_club()
    add_gate(alder)
    has_place = each(true, false)
    book(ann, alder.shift(1, 12), if has_place { :recorder } else { :learner })
    wait_until(1, 13h)
    if has_place { leave(ann, alder.shift(1, 12)) }
    expect refusal(ann, alder.shift(1, 12, point: 1)) == "accepted"
  })
}

test "a shift elsewhere clashes with stepping in only until it has ended" with scenarios {
  play(() => {
    SmallClub { alder, birch, cy, .. } = small_club()
    book(cy, birch.shift(2, 12))
    wait_until(2, 15h + 14m)
    expect refusal(cy, alder.shift(2, 15)).starts_with("This overlaps your 12:00–15:15 shift")
    wait_until(2, 15h + 15m)
    expect refusal(cy, alder.shift(2, 15)) == "accepted"
  })
}

// ## Through the page

const monday_noon = "Mon 1 Mar, 12:00–15:15"

test "someone steps in from the roster, which shows from when, also after a restart"
    with scenarios, test_tabs {
  play(() => {
    SmallClub { alder, ann, bo, .. } = small_club()
    noon = alder.shift(1, 12)
    book(ann, noon)
    wait_until(1, 13h + 30m)
    leave(ann, noon)
    wait_until(1, 13h + 40m)
    tab = bo.open_tab("/roster?nest={alder.nest_id}")
    tab.click(monday_noon)
    expect tab.is_visible("Step in") and not tab.is_visible("Join waiting list as learner")
    tab.click("Take shift as recorder")
    expect tab.is_visible("You're confirmed as recorder on {monday_noon}.")

    kill()
    start([])
    tab.reload()
    expect tab.texts(css(".name, .from, .left-at")) == ["bo", "from 13:40", "ann", "left at 13:30"]
    tab.click(monday_noon)
    expect tab.texts(css("dialog li p"))
      == ["bo, recorder, from 13:40", "ann, recorder, left at 13:30"]

    wait_until(1, 14h + 10m)
    leave(bo, noon)
    wait(5s)
    expect tab.texts(css("dialog li p"))[1] == "bo, recorder, from 13:40, left at 14:10"
  })
}

test "the season screen has just the hours that were missed before someone stepped in"
    with scenarios, test_tabs {
  set_time_limit(3m)
  play(() => {
    SmallClub { alder, ann, bo, .. } = small_club()
    noon = alder.shift(1, 12)
    book(ann, noon)
    wait_until(1, 13h + 30m)
    leave(ann, noon)
    (time, hours) = each((13h + 40m, 1), (14h, 1), (14h + 1m, 2))
    wait_until(1, time)
    book(bo, noon)

    tab = alder.coordinator.open_tab("/season")
    expect tab.count(css(".period.cover-partly")) == 1
    expect tab.texts(css("td[data-label]"))[..8].chunks(4).map(row => row.join(", ")) == [
      "Mon 1 Mar at 13:00, Alder, Someone has since stepped in, {hours}",
      "Mon 1 Mar at 15:00, Alder, Needs a watcher, 3",
    ]
  })
}

test "someone who moves to another watch point during a shift has a note for each"
    with scenarios, test_tabs {
  play(() => {
    SmallClub { alder, ann, .. } = small_club()
    add_gate(alder)
    (at_hide, at_gate) = (alder.shift(1, 12), alder.shift(1, 12, point: 1))
    book(ann, at_hide)
    wait_until(1, 13h)
    leave(ann, at_hide)
    book(ann, at_gate)
    leave_note(ann, at_hide, "Flooded")
    leave_note(ann, at_gate, "Dry")

    expect ann.open_tab("/").texts(css("form hgroup p"))
      == ["{monday_noon} at Alder, Hide", "{monday_noon} at Alder, Gate"]
    expect alder.coordinator.open_tab("/nests/{alder.nest_id}").texts(css(".note p"))
      == ["Dry", "Flooded"]
  })
}
