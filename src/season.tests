import calls { Seen }
import test_tabs { css }
import server/scenarios { wait }
import ../share/nest { Caps, Details, WatchPoint }
import ./main { play }
import ./nests { alder, hide, march }
import ./notes { leave_note }
import ./people { invited }
import ./revisions { revise }
import ./shifts { Club, book, leave, member, new_club, own_entry, wait_until }

test "the chart, its totals and the gaps agree with the roster" with scenarios, test_tabs {
  play(() => {
    club = new_club()
    (wen, ann, bo) = (club.warden("wen"), member("ann"), member("bo"))
    _ = revise(club, :point(1, hide))
    book(wen, club.shift(1, 12), :warden)
    book(ann, club.shift(2, 15, point: 1))
    book(wen, club.shift(3, 9), :warden)
    book(ann, club.shift(3, 9, point: 1))
    book(bo, club.shift(3, 15), :learner)  // Someone who is waiting guards nothing.
    book(bo, club.shift(9, 9))             // This is the first slot after the seven days.
    wait(24h)
    _ = revise(club, :next_stage(march(2)))

    // Five slots are past, 28 are in the next seven days, and 91 come later.
    tab = club.coordinator.open_tab("/season")
    expect tab.texts(css(".figures dd")) == ["12 h", "78 h", "270 h"]
    expect tab.count(css(".period")) == 124 and tab.count(css(".period.cover-unguarded")) == 120
    expect tab.count(css(".day:nth-child(2).today .period:nth-child(4).cover-no_warden")) == 1
    expect tab.count(css(".day:nth-child(3) .period:nth-child(2).cover-warden")) == 1
    expect tab.texts(css(".band span")) == ["Courtship", "On eggs"]
    expect tab.attribute(css(".band .stage-eggs"), "style") == "flex-grow: 30;"
    expect tab.texts(css("td[data-label]"))[..16].chunks(4).map(row => row.join(", ")) == [
      "Tue 2 Mar at 09:00, Alder, Nobody is there now, 3",
      "Tue 2 Mar at 12:00, Alder, Needs a watcher, 3",
      "Wed 3 Mar at 06:00, Alder, Needs a watcher, 3",
      "Wed 3 Mar at 12:00, Alder, Needs a watcher, 6",
    ]

    tab.click("Tue 9 Mar: 9 hours unguarded")
    expect tab.is_visible("8 Mar – 14 Mar")
  })
}

test "a gap that a full shift beside it causes is told apart" with scenarios {
  play(() => {
    club = new_club()
    _ = revise(club, :details(Details { ..alder, first_day: march(2), last_day: march(2) }))
    for name in ["ann", "bo", "cy"] { book(member(name), club.shift(2, 9)) }
    gaps = club.coordinator.send(Server.season.overview()).gaps
    expect gaps.map(it => (slots.hour_of(it.first), it.reason))
      == [(6, :crowded_out), (12, :crowded_out), (15, :needs_watcher)]
  })
}

test "a member is neither offered the season chart nor given it" with scenarios, test_tabs {
  play(() => {
    ann = member("ann")
    expect ann.open_tab("/").texts(css("nav a")) == ["My shifts", "Roster"]
    expect ann.open_tab("/nests").is_visible("This screen is for the coordinator.")
    expect ann.send(Server.season.overview()) fails e and e.kind is :forbidden
  })
}

// ## Leaving during a shift

pub fn hours_unguarded(club: Club) -> Int {
  hours = club.coordinator.send(Server.season.overview()).charts[0].unguarded
  hours.so_far + hours.next_week + hours.later
}

test "a watch that was kept still counts when its watcher leaves in the handover" with scenarios {
  play(() => {
    (club, ann) = (new_club(), member("ann"))
    shift = club.shift(1, 12)
    book(ann, shift)
    wait_until(1, 15h + 5m)

    // March has 124 shifts of three hours.
    expect hours_unguarded(club) == 369
    leave(ann, shift)
    expect hours_unguarded(club) == 369
    leave_note(ann, shift, "All quiet")
  })
}

type Cause = withdraws | is_taken_off | is_disabled | cap_falls | hours_shorten
type MinuteOfShift = Int where 0 <= it < 195

test "however and whenever a place is lost, each hour that it has guarded stays guarded" (
  cause: Cause,
  minute: MinuteOfShift,
) with scenarios {
  set_time_limit(5m)
  play(() => {
    (club, (ann, id)) = (new_club(), invited("ann"))
    (coordinator, shift) = (club.coordinator, club.shift(1, 12))
    book(ann, shift)
    wait_until(1, 12h + 1m * minute)
    match cause {
      :withdraws => leave(ann, shift)
      :is_taken_off => coordinator.send(Server.shifts.withdraw(Seen.of(own_entry(ann, shift))))
      :is_disabled => coordinator.send(Server.people.set_disabled(id, true))
      :cap_falls =>
        _ = revise(club, :point(0, WatchPoint { ..hide, caps: Caps { ..hide.caps, courtship: 0 } }))
      :hours_shorten => {
        _ = revise(club, :details(Details { ..alder, until_hour: 12 }))
        _ = revise(club, :details(alder))  // so that the chart has the shift again
      }
    }

    wait(4h)
    expect hours_unguarded(club) == 372 - minute / 60
  })
}
