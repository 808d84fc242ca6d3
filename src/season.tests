import test_tabs { BrowserTab, css }
import server/scenarios { kill, start, wait }
import ../share/nest { Caps, Details, WatchPoint }
import ./coverage { Cover }
import ./helpers {
  Club, alder, book, club_at, hide, hours_unguarded, invited, leave, leave_note, march, member,
  new_club, period_of, refusal, revise, two_day_club, wait_until, wait_until_minute, watched,
}
import ./main { play }
import ./notices
import ./people
import ./roster

test "the chart, its totals and the gaps agree with the roster" with scenarios, test_tabs {
  play(() => {
    club = new_club()
    (wen, ann, bo) = (club.warden("wen"), member("ann"), member("bo"))
    _ = revise(club, :point(1, hide))
    book(wen, club.shift(1, 12), :warden)
    book(ann, club.shift(2, 15, point: 1))
    book(wen, club.shift(3, 9), :warden)
    book(ann, club.shift(3, 9, point: 1))
    book(bo, club.shift(3, 15), :learner)  // Someone who is waiting guards nothing.
    book(bo, club.shift(9, 9))             // This is the first slot after the seven days.
    wait(24h)
    _ = revise(club, :next_stage(march(2)))

    // Five slots are past, 28 are in the next seven days, and 91 come later.
    tab = club.coordinator.open_tab("/season")
    expect tab.texts(css(".figures dd")) == ["12 h", "78 h", "270 h"]
    expect tab.count(css(".period")) == 124 and tab.count(css(".period.cover-unguarded")) == 120
    expect tab.count(css(".day:nth-child(2).today .period:nth-child(4).cover-no_warden")) == 1
    expect tab.count(css(".day:nth-child(3) .period:nth-child(2).cover-warden")) == 1
    expect tab.texts(css(".band span")) == ["Courtship", "On eggs"]
    expect tab.attribute(css(".band .stage-eggs"), "style") == "flex-grow: 30;"
    expect tab.texts(css("td[data-label]"))[..16].chunks(4).map(row => row.join(", ")) == [
      "Tue 2 Mar at 09:00, Alder, Nobody is there now, 3",
      "Tue 2 Mar at 12:00, Alder, Needs a watcher, 3",
      "Wed 3 Mar at 06:00, Alder, Needs a watcher, 3",
      "Wed 3 Mar at 12:00, Alder, Needs a watcher, 6",
    ]

    tab.click("Tue 9 Mar: 9 hours unguarded")
    expect tab.is_visible("8 Mar – 14 Mar")
  })
}

test "a gap that a full shift beside it causes is told apart" with scenarios {
  play(() => {
    club = new_club()
    _ = revise(club, :details(Details { ..alder, first_day: march(2), last_day: march(2) }))
    for name in ["ann", "bo", "cy"] { book(member(name), club.shift(2, 9)) }
    runs = club.coordinator.send(Server.season.overview()).runs
    expect runs.map(it => (it.start / 60 % 24, it.reason))
      == [(6, :crowded_out), (12, :crowded_out), (15, :needs_watcher)]
    expect club.coordinator.post_call(Server.season.overview()).contains(`"gaps":[{`)
  })
}

test "a member is neither offered the season chart nor given it" with scenarios, test_tabs {
  play(() => {
    ann = member("ann")
    expect ann.open_tab("/").texts(css("nav a")) == ["My shifts", "Roster"]
    expect ann.open_tab("/nests").is_visible("This screen is for the coordinator.")
    expect ann.send(Server.season.overview()) fails e and e.kind is :forbidden
  })
}

// ## Leaving during a shift

test "a watch that was kept still counts when its watcher leaves in the handover" with scenarios {
  play(() => {
    (club, ann) = (new_club(), member("ann"))
    shift = club.shift(1, 12)
    book(ann, shift)
    wait_until(1, 15h + 5m)

    // March has 124 shifts of three hours.
    expect hours_unguarded(club) == 369
    leave(ann, shift)
    expect hours_unguarded(club) == 369
    leave_note(ann, shift, "All quiet")
  })
}

type Cause = withdraws | is_taken_off | is_disabled | cap_falls | hours_shorten
type MinuteOfShift = Int where 0 <= it < 195

test "however and whenever a place is lost, each hour that it has guarded stays guarded" (
  cause: Cause,
  minute: MinuteOfShift,
) with scenarios {
  set_time_limit(5m)
  play(() => {
    (club, (ann, id)) = (new_club(), invited("ann"))
    (coordinator, shift) = (club.coordinator, club.shift(1, 12))
    book(ann, shift)
    wait_until(1, 12h + 1m * minute)
    match cause {
      :withdraws => leave(ann, shift)
      :is_taken_off => club.take_off(ann, shift)
      :is_disabled => _ = coordinator.send(Server.people.set_disabled(id, true))
      :cap_falls =>
        _ = revise(club, :point(0, WatchPoint { ..hide, caps: Caps { ..hide.caps, courtship: 0 } }))
      :hours_shorten => {
        _ = revise(club, :details(Details { ..alder, until_hour: 12 }))
        _ = revise(club, :details(alder))  // so that the chart has the shift again
      }
    }

    wait(4h)
    expect hours_unguarded(club) == 372 - minute / 60
  })
}

test "only whole hours count, on the chart, in its totals and in the gaps"
    with scenarios, test_tabs {
  set_time_limit(3m)
  play(() => {
    (club, ann) = (club_at(watched("Alder", days: (1, 1), hours: (12, 15))), member("ann"))
    shift = club.shift(1, 12)
    book(ann, shift)
    (time, listed, hours, cover, gap): (Duration, Str, Int, Str, Str) = each(
      (15h + 5m, "[ann left 15:05]", 0, "no_warden", ""),
      (
        14h + 10m,
        "[ann left 14:10]",
        1,
        "partly",
        "Mon 1 Mar at 14:00, Alder, Nobody is there now, 1",
      ),
      (14h, "[ann left 14:00]", 1, "partly", "Mon 1 Mar at 14:00, Alder, Nobody is there now, 1"),
      (
        13h + 59m,
        "[ann left 13:59]",
        2,
        "partly",
        "Mon 1 Mar at 13:00, Alder, Nobody is there now, 2",
      ),
      (
        12h + 20m,
        "[ann left 12:20]",
        3,
        "unguarded",
        "Mon 1 Mar at 12:00, Alder, Nobody is there now, 3",
      ),
      (11h + 59m, "", 3, "unguarded", "Mon 1 Mar at 12:00, Alder, Needs a watcher, 3"),
    )

    wait_until(1, time)
    leave(ann, shift)
    expect club.names(shift) == listed
    if listed.is_empty() {
      expect leave_note(ann, shift, "Not there") fails e and e.kind is :forbidden
    } else {
      leave_note(ann, shift, "All quiet")
    }

    tab = club.coordinator.open_tab("/season")
    expect tab.texts(css(".figures dd")) == ["0 h", "{hours} h", "0 h"]
    expect tab.count(css(".period.cover-{cover}, .key .cover-{cover}")) == 2
    expect tab.is_visible("Mon 1 Mar: {hours.with_noun("hour", "hours")} unguarded")
    expect tab.texts(css("td[data-label]")).join(", ") == gap
  })
}

test "a shift is drawn as having a warden only if one was there for all three hours"
    with scenarios {
  play(() => {
    club = new_club()
    (wen, shift) = (club.warden("wen"), club.shift(1, 12))
    book(wen, shift, :warden)
    book(member("rae"), shift)
    has_stayed = each(false, true)
    wait_until(1, if has_stayed { 15h } else { 14h + 59m })
    leave(wen, shift)
    expect period_of(club, shift).cover == if has_stayed { :warden } else { :no_warden }
  })
}

test "a warden who leaves takes their learner with them, and makes room at the handover"
    with scenarios {
  play(() => {
    club = new_club()
    (wen, lea, noon, next) =
      (club.warden("wen"), member("lea"), club.shift(1, 12), club.shift(1, 15))
    book(wen, noon, :warden)
    book(member("rae"), noon)
    book(lea, noon, :learner)
    book(member("bo"), next)
    wait_until(1, 13h + 30m)
    expect club.names(next) == "(bo)"

    leave(wen, noon)
    expect club.names(noon) == "rae [wen left 13:30] [lea left 13:30]" and club.names(next) == "bo"
    expect lea.send(Server.notices.mine()).map(it => it.news) == [:lost_warden]
    expect period_of(club, noon)
      == Period { slot: noon.slot, cover: :no_warden, unguarded_hours: [] }
  })
}

// ## Changing the watch hours

fn set_hours(club: Club, hours: (Int, Int)) -> List<Text> {
  revise(club, :details(watched("Alder", days: (1, 2), hours)))
}

// It's Tuesday at 10:00, and Ann kept Monday's 15:00 shift.
fn second_morning() -> Club {
  club = two_day_club()
  book(member("ann"), club.shift(1, 15))
  wait_until(2, 10h)
  expect totals(club) == (3, 6)
  club
}

// The hours that are unguarded so far, and in the next seven days.
fn totals(club: Club) -> (Int, Int) {
  hours = club.coordinator.send(Server.season.overview()).charts[0].unguarded
  (hours.so_far, hours.next_week)
}

// How each of a day's rows is drawn on the chart, with "-" for a blank.
fn column(tab: BrowserTab, day: Int) -> Text {
  rows = List.filled_by(
    tab.count(css(".day:nth-child({day}) > span")),
    row => Cover.all.first_where(
      it => tab.count(css(".day:nth-child({day}) > :nth-child({row + 1}).cover-{it.name}")) == 1
    )?.name else "-",
  )
  rows.join(" ")
}

test "longer watch hours add nothing to the season so far" with scenarios, test_tabs {
  set_time_limit(3m)
  play(() => {
    club = second_morning()
    _ = set_hours(club, (0, 24))
    expect totals(club) == (3, 15)
    kill()
    start([])

    tab = club.coordinator.open_tab("/season")
    expect tab.texts(css(".figures dd")) == ["3 h", "15 h", "0 h"]
    expect tab.texts(css(".hours span")) == ["09:00", "12:00", "15:00", "18:00", "21:00"]
    expect column(tab, 1) == "- unguarded no_warden - -"
    expect column(tab, 2) == "unguarded unguarded unguarded unguarded unguarded"
    tab.close()

    wait_until(3, 9h)
    expect totals(club) == (18, 0)
  })
}

test "shorter watch hours don't hide a shift that was kept" with scenarios, test_tabs {
  set_time_limit(3m)
  play(() => {
    club = second_morning()
    _ = set_hours(club, (12, 15))
    tab = club.coordinator.open_tab("/roster")
    expect tab.texts(css("[aria-label='Mon 1 Mar, 15:00–18:15'] .name")) == ["ann"]
    expect tab.texts(css(".times span"))[1..] == ["12:00", "15:00"]
    expect tab.texts(css(".day:nth-child(3) .verdict")) == ["2 places free", "Not watched"]
    expect refusal(member("bo"), club.shift(2, 15)) == "The nest isn't watched at that time."

    tab.click("Season")
    expect tab.texts(css(".figures dd")) == ["3 h", "3 h", "0 h"]
    expect column(tab, 1) == "unguarded no_warden" and column(tab, 2) == "unguarded -"
    tab.close()

    wait_until(2, 11h)
    _ = set_hours(club, (12, 18))
    expect totals(club) == (3, 6)
  })
}

test "a season's first and last days apply to all of it, with the hours that each day had"
    with scenarios {
  play(() => {
    club = second_morning()
    _ = revise(club, :details(watched("Alder", days: (2, 2), hours: (12, 15))))
    expect totals(club) == (0, 3) and served(club, slots.minute_at(march(2), 10)).size == 1
    _ = revise(club, :details(watched("Alder", days: (1, 3), hours: (15, 18))))
    expect totals(club) == (3, 6)
  })
}

test "shorter hours take someone off a shift until its three hours are over, but not in its handover"
    with scenarios {
  play(() => {
    (club, ann) = (two_day_club(), member("ann"))
    book(ann, club.shift(1, 12))
    (time, names, is_charted) = each((14h + 59m, "[ann left 14:59]", false), (15h, "ann", true))
    wait_until(1, time)
    _ = set_hours(club, (15, 18))
    expect club.names(club.shift(1, 12)) == names
    wait(1h)
    expect so_far(club, slots.minute_at(march(1), 15)).0.is_empty() != is_charted
  })
}

type SlotOfDay = Int where 0 <= it <= 7
type Pause = Int where 1 <= it <= 400

// The chart's shifts whose three hours are over, and the total for them.
fn so_far(club: Club, now: Minute) -> (List<Period>, Int) {
  chart = club.coordinator.send(Server.season.overview()).charts[0]
  (chart.periods.filter(it => it.slot * 180 + 180 <= now), chart.unguarded.so_far)
}

// The shifts that have begun, and that the roster shows someone as being or having been on.
fn served(club: Club, now: Minute) -> List<Int> {
  week = club.coordinator.send(Server.roster.week(club.nest_id, 0, march(1))) else never
  week.days
    .flat_map(day => day.cells.filter(it => it.confirmed.size + it.leavers.size > 0))
    .map(it => it.shift.slot)
    .filter(slot => slot * 180 <= now)
}

test "no change of watch hours, at any time, alters the season so far or hides who was there" (
  changes: [(Pause, SlotOfDay, SlotOfDay); 6],
) with scenarios {
  set_time_limit(5m)
  play(() => {
    (club, ann) = (club_at(watched("Alder", days: (1, 2), hours: (6, 18))), member("ann"))
    var now = slots.minute_at(march(1), 9)
    for (pause, one, other) in changes {
      for slot in now / 180..now / 180 + 2 {
        _ = refusal(ann, Shift { nest_id: club.nest_id, point: 0, slot })
      }

      now += pause
      wait_until_minute(now)
      (charted, listed) = (so_far(club, now), served(club, now))
      _ = set_hours(club, (3 * min(one, other), 3 * max(one, other) + 3))
      expect so_far(club, now) == charted and served(club, now) == listed
    }
  })
}
