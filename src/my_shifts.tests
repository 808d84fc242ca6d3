import test_tabs { css }
import server/scenarios { becomes_true, checkpoint, wait }
import ./helpers { book, last_mail, leave, mails_to, march, member, new_club, revise, wait_until }
import ./main { play }
import ./notices

test "a member sees their own shifts in order, with who else is there, until each ends"
    with scenarios, test_tabs {
  play(() => {
    (club, ann) = (new_club(), member("ann"))
    book(club.warden("wen"), club.shift(4, 6), :warden)
    book(ann, club.shift(4, 6), :learner)
    book(ann, club.shift(1, 12))
    book(member("bo"), club.shift(1, 15))
    for learner in [member("lea"), copy ann, member("cy")] {
      book(learner, club.shift(1, 15), :learner)
    }

    tab = ann.open_tab("/")
    expect tab.texts(css("#confirmed strong"))
      == ["Mon 1 Mar, 12:00–15:15", "Thu 4 Mar, 06:00–09:15"]
    expect tab.texts(css("#confirmed small"))
      == ["Recorder, on your own", "Learner, with wen (warden)"]
    expect tab.texts(css("#waiting small")) == ["Learner, number 2 on the list"]
    tab.close()

    wait(6h)
    expect ann.send(Server.my_shifts.list()).map(it => it.entry.has_begun) == [true, false]
    wait(15m)
    expect ann.send(Server.my_shifts.list()).size == 1
  })
}

test "those whose places change are told why, and nobody else is" with scenarios, test_tabs {
  play(() => {
    club = new_club()
    (wen, lea, ann, bo) = (club.warden("wen"), member("lea"), member("ann"), member("bo"))
    shift = club.shift(4, 6)
    book(wen, shift, :warden)
    book(lea, shift, :learner)
    for recorder in [copy ann, copy bo] { book(recorder, shift) }

    tab = lea.open_tab("/")
    leave(wen, shift)
    expect becomes_true(5s, () => tab.is_visible("1 change to your shifts"))
    expect tab.is_visible("You're back on the waiting list until the shift has a warden")
    expect tab.is_visible("Thu 4 Mar, 06:00–09:15 at Alder, Hide. wen withdrew.")
    expect tab.texts(css("nav .badge")) == ["1"]
    expect bo.send(Server.notices.mine()).map(it => it.news) == [:confirmed]
    expect [wen, ann].all(it => it.send(Server.notices.mine()).is_empty())

    wait(1s)
    tab.click("Mark as read")
    expect tab.count(css("#new-changes")) == 0 and tab.is_visible("Earlier changes")
  })
}

test "a change that comes after the screen was drawn isn't marked as read" with scenarios {
  play(() => {
    (club, lea) = (new_club(), member("lea"))
    (wen, shift) = (club.warden("wen"), club.shift(4, 6))
    book(lea, shift, :learner)
    book(wen, shift, :warden)
    shown = lea.send(Server.notices.mine())
    leave(wen, shift)
    lea.send(Server.notices.mark_read(shown[0].id))
    expect lea.send(Server.notices.mine()).map(it => (it.news, it.is_read))
      == [(:lost_warden, false), (:confirmed, true)]
  })
}

test "a learner whose warden leaves during the shift isn't told to wait for another"
    with scenarios, test_tabs {
  play(() => {
    club = new_club()
    (wen, lea, shift) = (club.warden("wen"), member("lea"), club.shift(1, 12))
    book(wen, shift, :warden)
    book(lea, shift, :learner)
    wait(4h)
    leave(wen, shift)
    expect lea.open_tab("/").texts(css("#new-changes strong"))
      == ["You've been stood down for the rest of the shift, as it has no warden"]
  })
}

test "a notice and its mail speak of the waiting list just when its reader is on one"
    with scenarios, test_tabs {
  play(() => {
    club = new_club()
    (wen, lea, shift) = (club.warden("wen"), member("lea"), club.shift(1, 12))
    book(wen, shift, :warden)
    book(lea, shift, :learner)
    book(member("ann"), shift)
    wait_until(1, 12h + 1m * each(-1, 0, 190))

    since = checkpoint()
    if each(true, false) { leave(wen, shift) } else { _ = revise(club, :next_stage(march(1))) }
    is_waiting = not lea.send(Server.my_shifts.list()).is_empty()

    // By now the shift has begun, which mustn't change what they were told.
    wait(2m)
    expect last_mail(since, "lea").contains("waiting list") == is_waiting
    expect lea.open_tab("/").texts(css("#new-changes"))[0].contains("waiting list") == is_waiting
  })
}

test "someone who is taken off during a shift is told that it's for the rest of it"
    with scenarios, test_tabs {
  play(() => {
    (club, ann) = (new_club(), member("ann"))
    shift = club.shift(1, 12)
    book(ann, shift)
    (time, told): (Duration, Str) = each(
      (11h + 59m, "Your name has been taken off the shift"),
      (13h + 30m, "You've been taken off for the rest of the shift"),
    )

    wait_until(1, time)
    since = checkpoint()
    club.take_off(ann, shift)
    wait(2m)
    expect last_mail(since, "ann").contains(told)
    expect mails_to(since, "admin").is_empty()
    expect ann.open_tab("/").texts(css("#new-changes strong")) == [told]
  })
}
