import tasks
import test_tabs { css }
import server/scenarios { TestClient, becomes_true, wait }
import ../share/nest { Caps }
import ./account { UserName }
import ./helpers {
  Club, alder, book, hide, hours_unguarded, invited, leave, march, member, new_club, previewed,
  proposing, revise, wait_until,
}
import ./main { play }
import ./shifts

// The call that confirms a proposal, as its preview now stands.
fn confirming(club: Club, proposal: Proposal) -> calls.ExportCall<()> {
  Server.revisions.confirm(proposal, Seen.of(previewed(club, proposal).fingerprint))
}

test "each stage does to the coming shifts just what its preview said" with scenarios {
  play(() => {
    (club, lea) = (new_club(), member("lea"))
    shift = club.shift(20, 6)
    book(club.warden("wen"), shift, :warden)
    book(lea, shift, :learner)
    for name in ["ann", "bo", "cy"] { book(member(name), shift) }

    expect previewed(club, proposing(club, :next_stage(march(1)))).affected.size == 1
    expect club.names(shift) == "wen ann lea (bo) (cy)"
    expect revise(club, :next_stage(march(1))) == ["lea stood_down"]
    expect club.names(shift) == "wen ann (lea) (bo) (cy)"
    expect lea.send(Server.notices.mine())[0].cause.contains("recorded laying")

    expect revise(club, :next_stage(march(1))) == ["lea confirmed", "bo confirmed"]
    expect club.names(shift) == "wen ann bo lea (cy)"

    expect revise(club, :next_stage(march(1))).size == 4
    expect book(lea, club.shift(9, 6)) fails e and e.message.contains("closed")
    expect revise(club, :next_stage(march(1))) fails e and e.message.contains("already fledged")
    _ = revise(club, :previous_stage)
    expect club.names(shift) == "wen ann bo lea (cy)"
  })
}

test "a lower cap reaches a shift that's under way, but not one that has ended" with scenarios {
  play(() => {
    club = new_club()
    for client in ["ann", "bo", "cy"].map(name => member(name)) {
      for hour in [12, 15] { book(client, club.shift(1, hour)) }
    }

    wait(7h)
    expect revise(club, :next_stage(march(1))) == ["cy stood_down"]
    expect club.names(club.shift(1, 12)) == "ann bo cy"
      and club.names(club.shift(1, 15)) == "ann bo [cy left 16:00]"
  })
}

// Wen has Monday's 12:00 shift, and Wil and Rae have the 15:00. Returns the club, Wen and Rae.
fn club_with_a_handover() -> (Club, TestClient, TestClient) {
  club = new_club()
  (wen, rae) = (club.warden("wen"), member("rae"))
  book(wen, club.shift(1, 12), :warden)
  book(club.warden("wil"), club.shift(1, 15), :warden)
  book(rae, club.shift(1, 15))
  (club, wen, rae)
}

test "a cap that falls during a handover sends home whoever is leaving, and keeps the relief"
    with scenarios {
  play(() => {
    (club, wen, rae) = club_with_a_handover()
    stays_on = each(false, true)
    if stays_on { book(rae, club.shift(1, 12)) }
    wait_until(1, 15h + 5m)
    expect hours_unguarded(club) == 366

    expect revise(club, :next_stage(march(1))) == ["wen stood_down"]
    expect wen.send(Server.notices.mine()).map(it => it.news) == [:stood_down]
    expect club.names(club.shift(1, 12))
      == if stays_on { "rae [wen left 15:05]" } else { "[wen left 15:05]" }
    expect club.names(club.shift(1, 15)) == "wil rae" and hours_unguarded(club) == 366
  })
}

test "a cap that falls just before a handover stands people down in the usual order"
    with scenarios {
  play(() => {
    (club, _, _) = club_with_a_handover()
    book(member("bo"), club.shift(1, 15))
    wait_until(1, 14h + 55m)
    expect revise(club, :next_stage(march(1))) == ["rae stood_down"]
    expect club.names(club.shift(1, 12)) == "wen"
      and club.names(club.shift(1, 15)) == "wil (rae) (bo)"
  })
}

test "a preview counts the hours that were kept by those who have left, or would leave"
    with scenarios {
  play(() => {
    (club, ann) = (new_club(), member("ann"))
    _ = revise(club, :details(Details { ..alder, last_day: march(1), until_hour: 15 }))
    book(ann, club.shift(1, 12))
    wait_until(1, 14h + 10m)
    has_left = each(false, true)
    if has_left { leave(ann, club.shift(1, 12)) }
    closed = WatchPoint { ..hide, caps: Caps { ..hide.caps, courtship: 0 } }
    shown = previewed(club, proposing(club, :point(0, closed)))
    expect (shown.unguarded_before, shown.unguarded_after) == (if has_left { 1 } else { 0 }, 1)
  })
}

test "nobody is stood down who wasn't in the preview, and nothing is confirmed twice"
    with scenarios {
  play(() => {
    (club, cy) = (new_club(), member("cy"))
    for name in ["ann", "bo"] { book(member(name), club.shift(2, 6)) }
    proposal = proposing(club, :next_stage(march(1)))
    stale = confirming(club, proposal)
    book(cy, club.shift(2, 6))
    expect club.coordinator.send(stale) fails e and e.message.contains("since this preview")
    expect club.names(club.shift(2, 6)) == "ann bo cy"

    fresh = confirming(club, proposal)
    expect cy.send(fresh) fails e and e.kind is :forbidden
    expect cy.send(Server.revisions.preview(proposal)) fails e and e.kind is :forbidden
    club.coordinator.send(fresh)
    expect club.coordinator.send(fresh) fails e and e.message.contains("nest has changed")
  })
}

test "nor is someone who has taken the place of the person in the preview" with scenarios {
  play(() => {
    (club, cy) = (new_club(), member("cy"))
    shift = club.shift(2, 6)
    for client in [member("ann"), member("bo"), copy cy, member("di")] { book(client, shift) }
    stale = confirming(club, proposing(club, :next_stage(march(1))))
    leave(cy, shift)
    expect club.coordinator.send(stale) fails e and e.message.contains("since this preview")
    expect club.names(shift) == "ann bo di"
  })
}

test "nor is someone whom a change of role has put last since the preview" with scenarios {
  play(() => {
    club = new_club()
    (wen, shift) = (club.warden("wen"), club.shift(2, 6))
    for client in [member("ann"), member("bo"), copy wen] { book(client, shift) }
    stale = confirming(club, proposing(club, :next_stage(march(1))))
    _ = wen.send(Server.shifts.change_role(shift, :warden))
    expect club.coordinator.send(stale) fails e and e.message.contains("since this preview")
    expect club.names(shift) == "wen ann bo"
  })
}

type DayCount = Int where 1 <= it <= 30

// The server refuses a large request, so members mustn't be able to add to this one.
test "a confirmation is the same size, whoever it stands down" (name: UserName, days: DayCount)
    with scenarios {
  play(() => {
    (club, (ann, _)) = (new_club(), invited("ann", alias: name))
    closing =
      proposing(club, :point(0, WatchPoint { ..hide, caps: Caps { ..hide.caps, courtship: 0 } }))
    for_nobody = confirming(club, closing)
    for day in 1..=days { book(ann, club.shift(day, 12)) }
    expect confirming(club, closing).body.size == for_nobody.body.size
  })
}

test "of a request and a lower cap that arrive together, only the first succeeds" with scenarios {
  play(() => {
    (club, cy) = (new_club(), member("cy"))
    shift = club.shift(2, 6)
    for name in ["ann", "bo"] { book(member(name), shift) }
    proposal = proposing(club, :next_stage(march(1)))
    laying = confirming(club, proposal)
    simulate(only: [], () => {
      replies = tasks.map_index(2, i => if i == 0 {
        cy.post_call(Server.shifts.ask(shift, :recorder, false))
      } else {
        club.coordinator.post_call(laying)
      })

      if replies[0].status() == 200 {
        expect replies[1].contains("since this preview") and club.names(shift) == "ann bo cy"
      } else {
        expect replies[0].contains("is full") and replies[1].status() == 200
        expect club.names(shift) == "ann bo"
      }
    })
  })
}

test "stages are recorded in order, and not ahead of time" with scenarios {
  play(() => {
    club = new_club()
    expect revise(club, :previous_stage) fails e and e.message == "Nothing has been recorded yet."
    expect revise(club, :next_stage(march(2))) fails e and e.message.contains("hasn't come")
    wait(24h)
    _ = revise(club, :next_stage(march(2)))
    expect revise(club, :next_stage(march(1))) fails e
      and e.message == "That's before laying, which was on Tue 2 Mar."
  })
}

test "shorter hours or a shorter season cancel the shifts that fall outside" with scenarios {
  play(() => {
    (club, ann) = (new_club(), member("ann"))
    for (day, hour) in [(2, 6), (10, 9), (11, 9)] { book(ann, club.shift(day, hour)) }
    shorter = Details { ..alder, from_hour: 9, last_day: march(10) }
    expect revise(club, :details(shorter)) == ["ann cancelled", "ann cancelled"]
    expect club.names(club.shift(10, 9)) == "ann" and club.names(club.shift(11, 9)) == ""
  })
}

test "each watch point has its own cap" with scenarios {
  play(() => {
    club = new_club()
    expect revise(club, :point(each(-1, 2), hide)) fails e and e.message.contains("isn't on")
    _ = revise(club, :point(1, hide))
    for i, name in ["ann", "bo", "cy", "di"] { book(member(name), club.shift(2, 6, point: i % 2)) }
    gate = WatchPoint { name: "Gate", caps: Caps { ..hide.caps, courtship: 1 } }
    expect revise(club, :point(1, gate)) == ["di stood_down"]
  })
}

// ## Through the page

test "the coordinator sees who laying would stand down, and then confirms it"
    with scenarios, test_tabs {
  play(() => {
    (club, ann) = (new_club(), member("ann"))
    for client in [member("bo"), member("cy"), copy ann] { book(client, club.shift(2, 6)) }
    tab = club.coordinator.open_tab("/nests")
    tab.click("Alder")
    tab.click("Record laying…")

    // March has 124 shifts. One is over and one is guarded, which leaves 366 hours.
    expect tab.texts(css("dialog dd")) == ["1", "0", "366"]
    expect tab.is_visible("Hide: cap 3 → 2")
    expect tab.texts(css("dialog td[data-label]"))
      == ["ann", "Recorder", "Tue 2 Mar, 06:00–09:15", "Hide", "Stood down"]
    tab.click("Go back")
    expect club.names(club.shift(2, 6)) == "bo cy ann"

    tab.click("Record laying…")
    tab.click("Confirm")
    expect tab.texts(css("[aria-current=step] > *")) == ["On eggs", "From Mon 1 Mar"]
    expect tab.count(css("dialog")) == 0
    expect ann.open_tab("/").is_visible("You've been stood down to the waiting list")

    tab.click("Record hatching…")
    expect tab.texts(css("dialog dd")) == ["0", "1", "366"]
    tab.click("Confirm")
    tab.click("Record fledging…")
    expect tab.texts(css("dialog dd")) == ["3", "0", "366 → 369"]
  })
}

test "a preview follows the roster, and Confirm is stopped once if the list has grown"
    with scenarios, test_tabs {
  play(() => {
    (club, cy) = (new_club(), member("cy"))
    for name in ["ann", "bo"] { book(member(name), club.shift(2, 6)) }
    tab = club.coordinator.open_tab("/nests/{club.nest_id}")
    tab.click("Record laying…")
    expect tab.is_visible("Nobody's place would change.")
    book(cy, club.shift(2, 6))
    expect becomes_true(5s, () => tab.is_visible("Stood down"))
    wait(1s)
    tab.click("Confirm")
    expect club.names(club.shift(2, 6)) == "ann bo cy"
    tab.set_network(:lost_reply(1))
    tab.click("Confirm")
    wait(45s)
    expect club.names(club.shift(2, 6)) == "ann bo (cy)"
    expect tab.count(css("dialog")) == 0 and tab.is_visible("Record hatching…")
  })
}
