// Plays random histories against the real server, and compares it with a plain model after each
// step: who is confirmed, who waits in what order, who is told what, who can read directions and
// notes, which gaps each member is offered and mailed about, and how many hours are unguarded.
// `State.rules` turns any broken rule into a 500, which fails a history too.
import calls { Edit, Seen }
import server/scenarios { TestClient, checkpoint }
import ../share/duty { Duty }
import ../share/nest { Caps, Details, WatchPoint }
import ../share/shift { Shift }
import ../share/slots { Minute }
import ../share/wording
import ./account
import ./appeals
import ./briefings
import ./directions
import ./helpers {
  Club, alder, appeals_to, invited, mail_counts, march, new_club, revise, signed_in, wait_until,
  wait_until_minute, write_directions,
}
import ./main { play }
import ./my_shifts
import ./notes
import ./people
import ./plain_club { PlainClub, PlainNest }
import ./revisions { Revision }
import ./season
import ./shifts
import ./wanted
import ./notices

const names: List<Text> = ["ann", "bo", "cy", "di", "ed"]

type Who = Int where 0 <= it <= 4
type WhichNest = Int where 0 <= it <= 1
type SmallCap = Int where 0 <= it <= 4
type Minutes = Int where 1 <= it <= 180

// The nest, the watch point, the day in March and the hour. A history begins at 16:00 on the 2nd.
// The first three run through midnight, when the directions for the 4th open.
const timetable: List<(Int, Int, Int, Int)> = [
  (0, 0, 2, 18),
  (0, 0, 2, 21),
  (0, 0, 3, 0),
  (0, 1, 2, 18),
  (0, 1, 3, 3),
  (1, 0, 2, 21),
  (1, 0, 4, 0),
  (0, 0, 5, 6),
]

type Which = Int where 0 <= it <= 7

table Watch       | from_hour: Int | until_hour: Int | last_day: Int {
  always          | 0              | 24              | 31
  from_three      | 3              | 24              | 31
  until_nine      | 0              | 21              | 31
  until_the_third | 0              | 24              | 3
}

type Step =
  | ask(Who, Which, Duty, may_wait: Bool)
  | ask_as_crowd(Which, Duty)
  | step_in(Who, Duty)
  | change_role(Which, position: Who, Duty)
  | withdraw(Which, position: Who, is_by_coordinator: Bool)
  | leave_notes(Who)
  | appeal(WhichNest?)
  | set_appeals(Who, Bool)
  | approve(Who, Bool)
  | disable(Who, Bool)
  | next_stage(WhichNest)
  | previous_stage(WhichNest)
  | set_cap(Which, SmallCap)
  | set_watch(WhichNest, Watch)
  | next_shift_begins
  | next_shift_ends
  | time_passes(Minutes)

data Member { client: TestClient, id: Text, is_disabled: Bool = false }

// The server's people and nests, and the model that it has to agree with.
data History {
  clubs: List<Club>,
  members: List<Member>,
  shifts: List<Shift>,
  model: PlainClub = PlainClub {},
}

fn begin_history() -> History {
  clubs: List<Club> = [new_club(), new_club()]
  var history = History {
    members: names.map(name => {
      (client, id) = invited(name)
      Member { client, id }
    }),
    shifts: timetable.map(((nest, point, day, hour)) => clubs[nest].shift(day, hour, point)),
    clubs: copy clubs,
  }

  for club in clubs {
    history.model.nests[club.nest_id] = PlainNest {
      caps: [[3, 2, 4, 0], [2, 1, 3, 2]],
      from_hour: alder.from_hour,
      until_hour: alder.until_hour,
      first_day: alder.first_day.day_number(),
      last_day: alder.last_day.day_number(),
    }
  }

  history.wait_until(slots.minute_at(march(2), 16))
  for which, club in clubs {
    write_directions(club, "The way to {club.nest_id}")
    history.set_watch(which, :always)
    for point in 0..2 { history.send_caps(club.nest_id, point) }
  }

  for who in 0..3 { history.approve(who, true) }
  history
}

fn History.take_step(edit self, step: Step) {
  match step {
    :ask(who, which, duty, may_wait) => @ask(who, which, duty, may_wait)
    :ask_as_crowd(which, duty) => for who in 2..5 { @ask(who, which, duty, true) }
    :step_in(who, duty) => for which in @under_way() { @ask(who, which, duty, true) }
    :change_role(which, position, duty) => @change_role(which, position, duty)
    :withdraw(which, position, is_by_coordinator) => @withdraw(which, position, is_by_coordinator)
    :leave_notes(who) => @leave_notes(who)
    :appeal(which) => @appeal(which)
    :set_appeals(who, are_wanted) => @set_appeals(who, are_wanted)
    :approve(who, is_approved) => @approve(who, is_approved)
    :disable(who, is_disabled) => @disable(who, is_disabled)
    :next_stage(which) => @move_stage(which, :next_stage(march(1)), 1)
    :previous_stage(which) => @move_stage(which, :previous_stage, -1)
    :set_cap(which, cap) => {
      shift = @shift(which)
      edit nest = @model.nests[shift.nest_id]
      nest.caps[shift.point][nest.stage] = cap
      @send_caps(shift.nest_id, shift.point)
    }
    :set_watch(which, watch) => @set_watch(which, watch)
    :next_shift_begins => @wait_until((@model.now / 180 + 1) * 180)
    :next_shift_ends => @wait_until(((@model.now - 15) / 180 + 1) * 180 + 15)
    :time_passes(minutes) => @wait_until(@model.now + minutes)
  }
}

fn History.coordinator(self) -> TestClient { @clubs[0].coordinator }
fn History.shift(self, which: Int) -> Shift { @shifts[which % @shifts.size] }

fn History.under_way(self) -> List<Int> {
  List.filled_by(@shifts.size, which => which).filter(it => @shifts[it].slot == @model.now / 180)
}

fn History.wait_until(edit self, minute: Minute) {
  wait_until_minute(minute)
  @model.set_time(minute)
}

// Asks for a place, and expects just what the shift's sheet had offered, and what the model gives.
fn History.ask(edit self, who: Int, which: Int, duty: Duty, may_wait: Bool) {
  if @members[who].is_disabled { return }
  (client, shift) = (@members[who].client, @shift(which))
  offer = match client.send(Server.shifts.sheet(shift)).options {
    :choose(choices) => copy choices[Int(duty)].offer
    else => :refused("")
  }

  asking = Server.shifts.ask(shift, duty, may_wait)
  expected = @model.ask(names[who], shift, duty, may_wait)
  match offer {
    :place => expect client.send(asking) and expected == true
    :waiting_list(_) if may_wait => expect not client.send(asking) and expected == false
    else => expect client.send(asking) fails e and e.kind is :invalid and expected is none
  }
}

// Expects what the model gives and, whatever that says, that the member is no worse off.
fn History.change_role(edit self, which: Int, position: Int, duty: Duty) {
  shift = copy @shift(which)
  entries = @coordinator().send(Server.shifts.sheet(shift)).entries
  if entries.is_empty() { return }
  name = entries[position % entries.size].name
  Member { client, is_disabled, .. } = copy @members[names.find(name) else never]
  if is_disabled { return }

  before = client.send(Server.my_shifts.list())
  changing = Server.shifts.change_role(shift, duty)
  match @model.change_role(name, shift, duty) {
    some(is_confirmed) => expect client.send(changing) == is_confirmed
    none => expect client.send(changing) fails e and e.kind is :invalid
  }

  after = client.send(Server.my_shifts.list())
  expect after.map(it => it.entry.shift) == before.map(it => it.entry.shift)
  for i, was in before {
    expect after[i].entry.is_confirmed
      or (not was.entry.is_confirmed and after[i].waiting_ahead <= was.waiting_ahead)
    expect after[i].entry.duty == was.entry.duty
      or (was.entry.shift == shift and not was.entry.has_begun)
  }
}

fn History.withdraw(edit self, which: Int, position: Int, is_by_coordinator: Bool) {
  entries = @coordinator().send(Server.shifts.sheet(@shift(which))).entries
  if entries.is_empty() { return }
  entry = entries[position % entries.size]
  holder = @members[names.find(entry.name) else never]
  (actor, client): (Text, TestClient) = if is_by_coordinator or holder.is_disabled {
    ("", @coordinator())
  } else {
    (entry.name, holder.client)
  }

  withdrawing = Server.shifts.withdraw(Seen.of(entry))
  if not @model.may_withdraw(entry.name, entry.shift) {
    expect client.send(withdrawing) fails e and e.kind is :invalid
    return
  }

  client.send(withdrawing)
  @model.withdraw(actor, entry.name, entry.shift)
}

// Sends an appeal, and expects both its preview and its mail to be as the model says.
fn History.appeal(edit self, which: Int?) {
  nest_id = which.map(it => copy @clubs[it].nest_id)
  owed = List.filled_by(names.size, who => if @members[who].is_disabled {
    []
  } else {
    @model.appeal_to(names[who], nest_id)
  })

  preview = @coordinator().send(Server.appeals.preview(nest_id))
  since = checkpoint()
  expect @coordinator().send(Server.appeals.send(nest_id)) == owed.count(it => not it.is_empty())
  @wait_until(@model.now + 1)
  for who, name in names {
    lines: List<Text> = owed[who].map(it => "{wording.shift(it.slot)} at {it.nest_id}")
    expect preview.filter(it => it.name == name).map(it => it.gap_count)
      == if lines.is_empty() { [] } else { [lines.size] }
    expect appeals_to(since, name) == if lines.is_empty() { [] } else { [lines] }
  }
}

fn History.set_appeals(edit self, who: Int, are_wanted: Bool) {
  if @members[who].is_disabled { return }
  @members[who].client.send(Server.account.set_appeals(are_wanted))
  if are_wanted {
    _ = @model.appeals_off.swap_remove(names[who])
  } else {
    _ = @model.appeals_off.add(names[who])
  }
}

fn History.leave_notes(edit self, who: Int) {
  if @members[who].is_disabled { return }
  for shift in @shifts.filter(it => not @model.notes.has((names[who], it))) {
    writing = Server.notes.write(shift, Edit.of("", names[who]))
    if @model.may_write_note(names[who], shift) {
      _ = @members[who].client.send(writing)
      @model.notes.push((names[who], shift))
    } else {
      expect @members[who].client.send(writing) fails e and e.kind is :forbidden
    }
  }
}

fn History.approve(edit self, who: Int, is_approved: Bool) {
  @coordinator().send(Server.people.set_warden(@members[who].id, is_approved))
  if is_approved {
    _ = @model.wardens.add(names[who])
    return
  }

  _ = @model.wardens.swap_remove(names[who])
  @model.change(
    "",
    lines => for edit line in lines {
      if line.name == names[who] and line.duty == :warden { line.duty = :recorder }
    },
  )
}

fn History.disable(edit self, who: Int, is_disabled: Bool) {
  _ = @coordinator().send(Server.people.set_disabled(@members[who].id, is_disabled))
  if is_disabled {
    @model.change("", lines => lines.retain(it => it.name != names[who]))
  } else if @members[who].is_disabled {
    @members[who].client = signed_in(names[who])
  }

  @members[who].is_disabled = is_disabled
}

fn History.move_stage(edit self, which: Int, revision: Revision, by_stages: Int) {
  nest_id = copy @clubs[which].nest_id
  if 0 <= @model.nests[nest_id].stage + by_stages <= 3 {
    @model.nests[nest_id].stage += by_stages
    @confirm(nest_id, revision)
  } else {
    expect revise(@clubs[which], revision) fails e and e.kind is :invalid
  }
}

// A nest is named by its id and a watch point by its number, so that a notice shows which it means.
fn History.set_watch(edit self, which: Int, watch: Watch) {
  nest_id = copy @clubs[which].nest_id
  (from_hour, until_hour, last_day) = (watch.from_hour, watch.until_hour, march(watch.last_day))
  @model.nests[nest_id] = PlainNest {
    ..@model.nests[nest_id],
    from_hour,
    until_hour,
    last_day: last_day.day_number(),
  }

  @confirm(nest_id, :details(Details { ..alder, name: nest_id, from_hour, until_hour, last_day }))
}

fn History.send_caps(edit self, nest_id: Str, point: Int) {
  [courtship, eggs, chicks, fledged] = copy @model.nests[nest_id].caps[point]
  @confirm(nest_id, :point(point, WatchPoint {
    name: "{point}",
    caps: Caps { courtship, eggs, chicks, fledged },
  }))
}

// Makes a change that the model's nest already has, and expects its preview to list what follows.
fn History.confirm(edit self, nest_id: Str, revision: Revision) {
  previewed = revise(Club { coordinator: @coordinator(), nest_id }, revision)
  told_before = @model.notices.size
  @model.change("", _ => {})
  expect previewed.sorted()
    == @model.notices[told_before..].map(((name, _, news)) => "{name} {news.name}").sorted()
}

// ## Comparing

fn History.compare(self) {
  for shift in @shifts {
    sheet = @coordinator().send(Server.shifts.sheet(shift))
    expect sheet.entries.map(it => (it.name, it.duty, it.is_confirmed, it.stepped_in_at))
      == @model.sheet(shift)
    expect sheet.leavers
        .map(it => "{it.name} {it.duty.name} {it.stepped_in_at else 0} {it.at}")
        .sorted()
      == @model.leavers(shift)
  }

  for chart in @coordinator().send(Server.season.overview()).charts {
    hours = chart.unguarded
    expect hours.so_far + hours.next_week + hours.later == @model.unguarded_hours(chart.nest.id)
  }

  for Club { coordinator, nest_id } in @clubs {
    shown = coordinator.send(Server.directions.current(nest_id))
    expect shown.readers.map(it => it.name)
      == names.filter(name => @model.has_directions(name, nest_id))
    expect shown.past_watchers.map(it => it.name)
      == names.filter(name => @model.has_kept_a_shift(name, nest_id))
    expect shown.dropouts.map(it => it.name)
      == names.filter(name => @model.dropouts.has((nest_id, name)))
  }

  for who, member in @members {
    if member.is_disabled {
      expect member.client.send(Server.briefings.mine()) fails e and e.kind is :signed_out
    } else {
      compare_briefings(member.client, names[who], @model)
      compare_notices(member.client, names[who], @model)
      compare_wanted(member.client, names[who], @model)
    }
  }
}

fn compare_briefings(client: TestClient, name: Str, model: PlainClub) {
  shown = client.send(Server.briefings.mine())
  expect shown.map(it => it.shift) == model.next_shifts(name)
  for briefing in shown {
    nest_id = briefing.shift.nest_id
    if model.has_directions(name, nest_id) {
      expect briefing.way == :open("The way to {nest_id}")
    } else {
      expect briefing.way is :opens_on(_)
    }

    has_notes = model.has_notes(name, briefing.shift)
    expect (briefing.notes_open_on is none) == has_notes
    expect briefing.notes
        .map(it => (Text(it.text), it.shift))
        .sorted_by(it => (-it.1.slot, copy it.0))
      == model.last_notes(briefing.shift).filter(((author, _)) => has_notes or author == name)
  }
}

fn compare_notices(client: TestClient, name: Str, model: PlainClub) {
  shown = client.send(Server.notices.mine()).map(it => "{it.place_name} {it.slot} {it.news.name}")
  owed = model.notices
    .filter(it => it.0 == name)
    .map(((_, shift, news)) => "{shift.nest_id}, {shift.point} {shift.slot} {news.name}")
  expect shown.sorted() == owed.sorted()
}

fn compare_wanted(client: TestClient, name: Str, model: PlainClub) {
  shown = client.send(Server.wanted.list()).flat_map(gap => gap.points.map(it => Shift {
    nest_id: gap.nest_id,
    point: it.point,
    slot: gap.slot,
  }))

  expect shown == model.wanted(name)
}

// The `requests` fill the roster first, so that the steps have something to disturb.
fn play_history(shift_count: Int, requests: [(Who, Which, Duty)], steps: [Step]) {
  play(() => {
    var history = begin_history()
    since = checkpoint()
    history.shifts.truncate(shift_count)
    for (who, which, duty) in requests { history.ask(who, which, duty, true) }
    history.compare()
    for step in steps {
      history.take_step(step)
      history.compare()
    }

    expect mail_counts(since, ["admin"]) == [history.model.late_gaps]
  })
}

test "no history at one crowded watch point breaks a rule, or differs from the model" (
  requests: [(Who, Which, Duty); 16],
  steps: [Step; 24],
) with scenarios {
  set_time_limit(10m)
  play_history(3, requests, steps)
}

test "nor does any history across nests and watch points" (
  requests: [(Who, Which, Duty); 32],
  steps: [Step; 24],
) with scenarios {
  set_time_limit(10m)
  play_history(timetable.size, requests, steps)
}

type Event = asks | steps_in | withdraws | is_taken_off | appeal | time_passes | cap_changes

// With so few names and nothing else going on, gaps keep opening and being filled.
test "nor does any history of gaps, stepping in and appeals" (
  events: [(Event, Who, Which, Minutes); 30],
) with scenarios {
  set_time_limit(10m)
  steps = events.map(((event, who, which, minutes)) => match event {
    :asks => Step.ask(who, which, Duty.all[minutes % 3], may_wait: true)
    :steps_in => :step_in(who, Duty.all[minutes % 2])
    :withdraws => :withdraw(which, position: who, is_by_coordinator: false)
    :is_taken_off => :withdraw(which, position: who, is_by_coordinator: true)
    :appeal => :appeal(WhichNest.of(who))
    :time_passes => :time_passes(minutes / 2 + 1)
    :cap_changes => :set_cap(which, who)
  })

  play_history(4, [], [Step.next_shift_begins] + steps)
}

// Nearly every step is a change of role, on shifts that compete for room at their handovers.
test "nor does any history of changing role" (
  requests: [(Who, Which, Duty); 12],
  changes: [[(Which, Who, Duty); 5]; 4],
  others: [Step; 4],
) with scenarios {
  set_time_limit(10m)
  var steps = List<Step>()
  for i, other in others {
    steps.extend(
      changes[i].map(((which, position, duty)) => Step.change_role(which, position, duty))
    )
    steps.push(other)
  }

  play_history(3, requests, steps)
}
