import calls { Edit, Seen }
import server/scenarios { checkpoint, start, wait }
import ./account
import ./helpers {
  SmallClub, add_gate, book, invited, last_mail, leave, mail_counts, own_entry, revise, small_club,
  wait_until, watched, write_directions,
}
import ./main { play }
import ./people
import ./shifts

test "the coordinator is mailed when a warden withdraws from tomorrow, and his learner goes too"
    with scenarios {
  play(() => {
    SmallClub { alder, wen, cy, .. } = small_club()
    write_directions(alder, "Past the mill")
    shift = alder.shift(2, 12)
    book(wen, shift, :warden)
    book(cy, shift, :learner)
    wait_until(1, 10h)
    since = checkpoint()
    leave(wen, shift)
    expect mail_counts(since, ["admin", "ann", "wen"]) == [1, 0, 0]
    expect last_mail(since, "admin").lines() == [
      "wen withdrew on Mon 1 Mar at 10:00, which leaves nobody on this shift:",
      "",
      "Tue 2 Mar, 12:00–15:15 at Alder",
      "",
      "The gaps as they stand now: https://app.example/season",
    ]
  })
}

test "a gap is late from the day before its shift until its three hours are over" with scenarios {
  play(() => {
    SmallClub { alder, ann, .. } = small_club()
    _ = revise(alder, :details(watched("Alder", days: (1, 3), hours: (12, 18))))
    (shift_day, day, time, mails) = each(
      (3, 1, 23h + 59m, 0),
      (3, 2, 0h, 1),
      (1, 1, 13h + 30m, 1),
      (1, 1, 14h + 59m, 1),
      (1, 1, 15h + 5m, 0),
    )

    book(ann, alder.shift(shift_day, 12))
    wait_until(day, time)
    since = checkpoint()
    leave(ann, alder.shift(shift_day, 12))
    expect mail_counts(since, ["admin"]) == [mails]
  })
}

type NoNewGap = other_stays | other_is_at_gate | list_fills_it | was_only_waiting | is_taken_off

test "she isn't mailed unless someone's own withdrawal opens a gap" with scenarios {
  play(() => {
    SmallClub { alder, ann, bo, cy, .. } = small_club()
    (shift, case) = (alder.shift(2, 12), each(NoNewGap.all))
    add_gate(alder)
    book(ann, shift, if case is :was_only_waiting { :learner } else { :recorder })
    match case {
      :other_stays => book(bo, shift)
      :other_is_at_gate => book(bo, alder.shift(2, 12, point: 1))
      :list_fills_it => {
        book(bo, alder.shift(2, 15))
        book(cy, shift)
        expect alder.names(shift) == "ann (cy)"
      }
      :was_only_waiting | :is_taken_off => {}
    }

    since = checkpoint()
    actor = if case is :is_taken_off { alder.coordinator } else { ann }
    actor.send(Server.shifts.withdraw(Seen.of(own_entry(ann, shift))))
    expect mail_counts(since, ["admin"]) == [0]
  })
}

test "every other coordinator who can sign in is mailed" with scenarios {
  play(() => {
    alder = small_club().alder
    (cora, _) = invited("cora", :coordinator)
    _ = invited("dee", :coordinator)
    _ = alder.coordinator.send(Server.people.set_disabled(invited("eve", :coordinator).1, true))
    alder.coordinator.send(Server.people.invite("fay", "fay@example.com", :coordinator))
    book(cora, alder.shift(1, 12))
    wait(1m)
    since = checkpoint()
    leave(cora, alder.shift(1, 12))
    expect mail_counts(since, ["admin", "cora", "dee", "eve", "fay"]) == [1, 0, 1, 0, 0]
  })
}

test "a mail that had to wait doesn't go to someone who is no longer a coordinator" with scenarios {
  play(() => {
    SmallClub { alder, ann, .. } = small_club()
    (_, cora_id) = invited("cora", :coordinator)
    book(ann, alder.shift(1, 12))
    start(["MAIL_FROM=nobody"])
    since = checkpoint()
    leave(ann, alder.shift(1, 12))
    _ = alder.coordinator.send(Server.people.set_role(cora_id, :member))
    start(["MAIL_FROM=app@example.com"])
    expect mail_counts(since, ["admin", "cora"]) == [1, 0]
  })
}

test "a member's name can't add a shift to the coordinator's mail" with scenarios {
  play(() => {
    SmallClub { alder, ann, .. } = small_club()
    _ = ann.send(Server.account.rename(Edit.of("ann", "Ann\n\nSat 6 Mar at Alder\n\nAnn")))
    book(ann, alder.shift(1, 12))
    since = checkpoint()
    leave(ann, alder.shift(1, 12))
    wait(1m)
    expect last_mail(since, "admin").lines().size == 5
  })
}
