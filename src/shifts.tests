import calls { Edit }
import tasks
import server/scenarios { kill, start, wait }
import ./helpers {
  book, invited, leave, march, member, new_club, own_entry, refusal, revise, wait_until,
}
import ./main { play }
import ./my_shifts
import ./notes { ShownNote }
import ./people
import ./roster

test "five people claim both sides of a handover at once, and three get a place" with scenarios {
  play(() => {
    club = new_club()
    rivals = ["ann", "bo", "cy", "di", "ed"].map(name => member(name))
    simulate(only: [], () => {
      replies = tasks.map_index(rivals.size, i => {
        rivals[i].post_call(Server.shifts.ask(club.shift(3, 6 + i % 2 * 3), :recorder, false))
      })

      expect replies.count(it => it.status() == 200) == 3
      expect replies.count(it => it.contains("join the waiting list instead")) == 2
    })

    expect club.coordinator.send(Server.shifts.sheet(club.shift(3, 9))).at_start == 3
  })
}

test "a learner who asks just as their warden withdraws isn't left confirmed" with scenarios {
  play(() => {
    club = new_club()
    (wen, lea, shift) = (club.warden("wen"), member("lea"), club.shift(3, 6))
    book(wen, shift, :warden)
    wens = Seen.of(own_entry(wen, shift))
    simulate(only: [], () => {
      replies = tasks.map_index(2, i => if i == 0 {
        lea.post_call(Server.shifts.ask(shift, :learner, true))
      } else {
        wen.post_call(Server.shifts.withdraw(wens))
      })

      expect replies.all(it => it.status() == 200) and club.names(shift) == "(lea)"
      told = lea.send(Server.notices.mine()).map(it => it.news)
      expect if replies[0].contains("true") { told == [:lost_warden] } else { told.is_empty() }
    })
  })
}

test "a place that's given up goes to whoever has waited longest, even on the next shift"
    with scenarios {
  play(() => {
    (club, ann) = (new_club(), member("ann"))
    (early, late) = (club.shift(3, 6), club.shift(3, 9))
    for client in [copy ann, member("bo"), member("cy")] { book(client, early) }
    book(member("ed"), late)
    book(member("di"), early)
    expect club.names(early) == "ann bo cy (di)" and club.names(late) == "(ed)"
    leave(ann, early)
    expect club.names(early) == "bo cy (di)" and club.names(late) == "ed"
  })
}

test "a learner waits for a warden, and returns to the head of the list without one"
    with scenarios {
  play(() => {
    club = new_club()
    (wen, lea, shift) = (club.warden("wen"), member("lea"), club.shift(3, 6))
    expect refusal(lea, shift, :learner).starts_with("A learner needs a warden")
    book(lea, shift, :learner)
    book(member("ann"), shift)
    expect club.names(shift) == "ann (lea)"
    book(wen, shift, :warden)
    for name in ["bo", "cy", "di"] { book(member(name), shift) }
    expect club.names(shift) == "wen ann lea (bo) (cy) (di)"
    leave(wen, shift)
    expect club.names(shift) == "ann bo cy (lea) (di)"
  })
}

test "a learner keeps their place beside a waiting warden only if there's still room by then"
    with scenarios {
  play(() => {
    club = new_club()
    _ = revise(club, :next_stage(march(1)))  // The cap is now 2.
    (wen, wil, lea, rae) = (club.warden("wen"), club.warden("wil"), member("lea"), member("rae"))
    shift = club.shift(3, 6)
    book(wen, shift, :warden)
    book(lea, shift, :learner)
    is_recorder_first = each(true, false)
    if is_recorder_first { book(rae, shift) }
    book(wil, shift, :warden)
    if not is_recorder_first { book(rae, shift) }
    book(member("sam"), shift)

    leave(wen, shift)
    told = lea.send(Server.notices.mine()).map(it => it.news)
    if is_recorder_first {
      expect club.names(shift) == "wil rae (lea) (sam)" and told == [:stood_down]
      leave(rae, shift)
      expect club.names(shift) == "wil lea (sam)"
    } else {
      expect club.names(shift) == "wil lea (rae) (sam)" and told.is_empty()
    }
  })
}

test "each request that can't be met is told why" with scenarios {
  play(() => {
    (club, ann) = (new_club(), member("ann"))
    expect refusal(ann, club.shift(1, 3)) == "This shift has ended."
    expect refusal(ann, club.shift(1, 6)) == "This shift has already begun."
    expect refusal(ann, club.shift(1, 9), :learner).starts_with("A learner can't step in")
    for unwatched in [club.shift(2, 3), club.shift(2, 18), club.shift(31, 24 + 6)] {
      expect refusal(ann, unwatched) == "The nest isn't watched at that time."
    }

    expect refusal(ann, club.shift(2, 6, point: 1)) == "That watch point isn't on the roster."
    expect refusal(ann, club.shift(2, 6), :warden).contains("hasn't approved you")
    expect refusal(ann, club.shift(31, 15)) == "accepted"
    expect refusal(ann, club.shift(31, 15)) == "Your name is already down for this shift."
    expect refusal(ann, new_club().shift(31, 12))
      == "This overlaps your 15:00–18:15 shift at Alder, Hide."
  })
}

test "only its holder or the coordinator takes a name off, and not once the shift has ended"
    with scenarios {
  play(() => {
    (club, ann, bo) = (new_club(), member("ann"), member("bo"))
    shift = club.shift(1, 12)
    for client in [copy ann, copy bo] { book(client, shift) }
    (anns, bos) = (Seen.of(own_entry(ann, shift)), Seen.of(own_entry(bo, shift)))
    expect bo.send(Server.shifts.withdraw(anns)) fails e and e.kind is :forbidden
    club.coordinator.send(Server.shifts.withdraw(anns))
    wait(6h + 15m)
    expect bo.send(Server.shifts.withdraw(bos)) fails e and e.message.contains("has ended")
    expect club.names(shift) == "bo"
  })
}

test "leaving a waiting list doesn't give up a place that has just been confirmed" with scenarios {
  play(() => {
    (club, lea) = (new_club(), member("lea"))
    shift = club.shift(3, 6)
    book(lea, shift, :learner)
    as_waiting = Seen.of(own_entry(lea, shift))
    book(club.warden("wen"), shift, :warden)
    expect lea.send(Server.shifts.withdraw(as_waiting)) fails e and e.code == "changed_elsewhere"
  })
}

test "once a shift has begun its learner can lose their warden, but nobody is called up"
    with scenarios {
  play(() => {
    club = new_club()
    (wen, shift) = (club.warden("wen"), club.shift(1, 12))
    book(wen, shift, :warden)
    book(member("lea"), shift, :learner)
    for name in ["ann", "bo"] { book(member(name), shift) }
    wait(3h)
    leave(wen, shift)
    expect club.names(shift) == "ann (bo) [wen left 12:00] [lea left 12:00]"
  })
}

test "a learner loses their place when their warden loses approval or is disabled" with scenarios {
  play(() => {
    (club, (wen, id)) = (new_club(), invited("wen"))
    shift = club.shift(3, 6)
    club.coordinator.send(Server.people.set_warden(id, true))
    book(wen, shift, :warden)
    book(member("lea"), shift, :learner)
    if each(true, false) {
      club.coordinator.send(Server.people.set_warden(id, false))
      expect club.names(shift) == "wen (lea)" and own_entry(wen, shift).duty == :recorder
    } else {
      _ = club.coordinator.send(Server.people.set_disabled(id, true))
      expect club.names(shift) == "(lea)"
    }
  })
}

test "a request that's sent again after a crash is saved once, and survives a restart"
    with scenarios {
  play(() => {
    club = new_club()
    same_call = member("ann").with_header("idempotency-key", "first")
    asking = Server.shifts.ask(club.shift(3, 6), :recorder, false)
    _ = simulate(() => same_call.post_call(asking))
    expect same_call.send(asking)
    kill()
    start([])
    expect club.names(club.shift(3, 6)) == "ann"
  })
}

test "a wait that came to nothing doesn't keep someone from the next shift elsewhere"
    with scenarios {
  play(() => {
    (club, lea) = (new_club(), member("lea"))
    next_elsewhere = new_club().shift(1, 15)
    book(lea, club.shift(1, 12), :learner)
    expect refusal(lea, next_elsewhere).contains("overlaps")
    wait(3h)
    expect refusal(lea, next_elsewhere) == "accepted"
  })
}

test "a place that was left clashes with no other, and its record can't be changed" with scenarios {
  play(() => {
    (club, (wen, id)) = (new_club(), invited("wen"))
    (shift, next_elsewhere) = (club.shift(1, 12), new_club().shift(1, 15))
    club.coordinator.send(Server.people.set_warden(id, true))
    book(wen, shift, :warden)
    wait_until(1, 13h + 30m)
    expect refusal(wen, next_elsewhere).contains("overlaps")
    held = own_entry(wen, shift)
    leave(wen, shift)
    expect wen.send(Server.my_shifts.list()).is_empty()
    expect refusal(wen, next_elsewhere) == "accepted"
    expect refusal(wen, shift).starts_with("You've left this shift")

    wait(10m)
    for entry in [Entry { ..held, is_confirmed: false }, copy held] {
      expect wen.send(Server.shifts.withdraw(Seen.of(entry))) fails e
        and e.message.contains("already left")
    }

    club.coordinator.send(Server.people.set_warden(id, false))
    _ = club.coordinator.send(Server.people.set_disabled(id, true))
    expect club.names(shift) == "[wen left 13:30]"
    expect club.coordinator.send(Server.shifts.sheet(shift)).leavers[0].duty == :warden
  })
}

test "the first and last shifts have a sheet, and any beyond those is refused" with scenarios {
  play(() => {
    (club, ann) = (new_club(), member("ann"))
    for (slot, status) in [
      (-1, 400), (0, 200), (19_999_999, 200), (20_000_000, 200), (20_000_001, 400),
    ] {
      shift = `{"nest_id": "` + club.nest_id + `", "point": 0, "slot": ` + "{slot}" + `}`
      expect ann.post("/_calls/shifts/sheet", `{"shift": ` + shift + `}`).status() == status
    }
  })
}

test "every call about any shift gets an answer or a refusal" (drawn: slots.Slot, any_point: Int)
    with scenarios {
  set_time_limit(5m)
  play(() => {
    club = new_club()
    for slot in [0, 1, drawn, 19_999_999, 20_000_000] {
      for point in [0, any_point] {
        shift = Shift { nest_id: club.nest_id, point, slot }
        (name, duty, client) = (Text("ann"), Duty.recorder, club.coordinator)
        listed = Entry {
          shift,
          member_id: name,
          name,
          duty,
          is_confirmed: true,
          has_begun: true,
          stepped_in_at: none,
        }

        note = ShownNote { shift, author_id: name, author: name, text: "All quiet" }
        replies = [
          client.post_call(Server.shifts.sheet(shift)),
          client.post_call(Server.shifts.ask(shift, duty, true)),
          client.post_call(Server.shifts.change_role(shift, duty)),
          client.post_call(Server.shifts.withdraw(Seen.of(listed))),
          client.post_call(Server.notes.write(shift, Edit.of("", note.text))),
          client.post_call(Server.notes.remove(Seen.of(note))),
          client.post_call(Server.roster.week(club.nest_id, point, slots.day_of(slot))),
        ]

        expect replies.all(it => it.status() < 500)
      }
    }
  })
}
