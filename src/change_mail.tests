import calls { Edit }
import server/scenarios { checkpoint, start, wait }
import ../share/duty { Duty }
import ../share/nest { Caps, WatchPoint }
import ./account
import ./helpers {
  SmallClub, book, hide_for_two, id_of, last_mail, leave, mail_counts, mails_to, march, member,
  new_club, news_for, revise, small_club, subjects_to, watched, write_directions,
}
import ./main { play }
import ./my_shifts
import ./people

test "someone stood down twice by one change gets one mail, without the directions" with scenarios {
  play(() => {
    club = new_club()
    write_directions(club, "Past the mill")
    for client in ["ann", "bo", "cy"].map(name => member(name)) {
      for day in [2, 9] { book(client, club.shift(day, 6)) }
    }

    since = checkpoint()
    _ = revise(club, :next_stage(march(1)))
    expect mail_counts(since, ["cy", "bo"]) == [1, 0]
    text = last_mail(since, "cy")
    expect ["Tue 2 Mar", "Tue 9 Mar", "stood down", "recorded laying"].all(it => text.contains(it))
    expect not text.contains("mill")
  })
}

test "a member's name can't add a change to someone else's mail" with scenarios {
  play(() => {
    club = new_club()
    (wen, shift) = (club.warden("wen"), club.shift(2, 6))
    book(wen, shift, :warden)
    book(member("lea"), shift, :learner)
    _ = wen.send(
      Server.account.rename(Edit.of("wen", "\n\nSat 6 Mar at Alder\nYou've been stood down. Wen"))
    )

    since = checkpoint()
    leave(wen, shift)
    wait(1m)
    expect last_mail(since, "lea").lines().map(it => it.cut(' ').0)
      == ["The", "", "Tue", "You're", "", "Your"]
  })
}

test "a warden who loses approval gets a notice for each place, and a mail for each nest"
    with scenarios {
  play(() => {
    SmallClub { alder, birch, wen, .. } = small_club()
    for shift in [alder.shift(1, 12), alder.shift(1, 15), birch.shift(2, 12)] {
      book(wen, shift, :warden)
    }

    since = checkpoint()
    alder.coordinator.send(Server.people.set_warden(id_of(alder.coordinator, "wen"), false))
    expect wen.send(Server.my_shifts.list()).map(it => (it.entry.duty, it.entry.is_confirmed))
      == List.filled(3, (Duty.recorder, true))
    expect news_for(wen) == List.filled(3, Text("made_recorder: wen is no longer a warden."))
    expect mail_counts(since, ["wen"]) == [2]
    places_named =
      mails_to(since, "wen").map(mail => mail.lines().filter(it => it.contains("–")).join("; "))
    expect places_named.sorted() == [
      "Mon 1 Mar, 12:00–15:15 at Alder, Hide; Mon 1 Mar, 15:00–18:15 at Alder, Hide",
      "Tue 2 Mar, 12:00–15:15 at Birch, Hide",
    ]
  })
}

test "the coordinator is told when she stands herself down, but not when she cancels her place"
    with scenarios {
  play(() => {
    SmallClub { alder, ann, .. } = small_club()
    (cora, shift) = (alder.coordinator, alder.shift(2, 15))
    for client in [copy ann, copy cora] { book(client, shift) }
    since = checkpoint()
    _ = revise(alder, :point(0, WatchPoint {
      ..hide_for_two,
      caps: Caps { ..hide_for_two.caps, courtship: 1 },
    }))

    expect alder.names(shift) == "ann (Coordinator)"
    expect news_for(cora) == ["stood_down: The coordinator changed the cap."]
    expect news_for(ann).is_empty() and mail_counts(since, ["admin", "ann"]) == [1, 0]

    expect revise(alder, :details(watched("Alder", days: (1, 2), hours: (12, 15)))).sorted()
      == ["Coordinator cancelled", "ann cancelled"]
    expect news_for(ann) == ["cancelled: The coordinator changed the days or hours of the watch."]
    expect news_for(cora).size == 1 and mail_counts(since, ["admin", "ann"]) == [1, 1]
  })
}

test "the coordinator is told when she gets the place of someone whom she takes off"
    with scenarios {
  play(() => {
    SmallClub { alder, ann, bo, .. } = small_club()
    (cora, shift) = (alder.coordinator, alder.shift(2, 12))
    for client in [copy ann, bo, copy cora] { book(client, shift) }
    alder.take_off(ann, shift)
    expect news_for(ann) == ["cancelled: The coordinator took ann off."]
    expect news_for(cora) == ["confirmed: The coordinator took ann off."]
  })
}

test "mail of each kind waits while the settings are wrong, and goes once they're mended"
    with scenarios {
  play(() => {
    SmallClub { alder, ann, bo, .. } = small_club()
    book(ann, alder.shift(2, 12))
    book(bo, alder.shift(1, 12))
    since = checkpoint()
    start(["MAIL_FROM=nobody"])
    alder.take_off(ann, alder.shift(2, 12))
    leave(bo, alder.shift(1, 12))
    expect mail_counts(since, ["ann", "admin", "bo"]) == [0, 0, 0]
    expect since.log_lines().count(it => it.contains("can't be mailed: mail: set MAIL_FROM")) == 1

    start(["MAIL_FROM=app@example.com"])
    expect mail_counts(since, ["ann", "admin", "bo"]) == [1, 1, 0]
    expect last_mail(since, "ann").lines() == [
      "The roster changed on Mon 1 Mar at 09:00.",
      "",
      "Tue 2 Mar, 12:00–15:15 at Alder, Hide",
      "Your name has been taken off the shift. The coordinator took ann off.",
      "",
      "Your shifts as they stand now: https://app.example",
    ]

    expect last_mail(since, "admin").starts_with("bo withdrew on Mon 1 Mar")
    expect subjects_to(since, "ann") == ["A change to your nest watch shifts"]
    expect subjects_to(since, "admin") == ["A nest has lost its watcher"]
  })
}
