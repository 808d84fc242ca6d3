// A slow, plain model of the club, written from SPEC.md and NOTES.md. histories.tests compares the
// server with it. It counts by the clock and calls none of the server's code, so keep it that way.
import ../share/duty { Duty }
import ../share/news { News }
import ../share/shift { Shift }

// Someone's name on a shift. `asked` counts the requests before theirs.
pub data Line {
  name: Text,
  shift: Shift,
  duty: Duty,
  asked: Int,
  is_confirmed: Bool = false,
  stepped_in_at: Int? = none,
}

// `caps` has a row for each watch point, and a column for each stage. Days count from 1970.
pub data PlainNest {
  caps: List<[Int; 4]>,
  stage: Int = 0,
  from_hour: Int,
  until_hour: Int,
  first_day: Int,
  last_day: Int,
  settled: Map<Int, Bool> = Map(),  // whether each past slot was within the hours
}

fn PlainNest.is_within_hours(self, slot: Int) -> Bool {
  @settled.get(slot) else (@from_hour <= slot * 3 % 24 < @until_hour)
}

pub data PlainClub {
  now: Int = 0,  // in minutes from 1970
  nests: Map<Text, PlainNest> = Map(),
  wardens: Set<Text> = Set(),
  lines: List<Line> = [],              // Those who are waiting are in their order.
  departures: List<(Line, Int)> = [],  // who left during their shift, and at what minute
  requests: Int = 0,
  notices: List<(Text, Shift, News)> = [],
  notes: List<(Text, Shift)> = [],
  dropouts: Set<(Text, Text)> = Set(),  // by nest and name
  appeals_off: Set<Text> = Set(),
  spared: List<(Text, Shift)> = [],  // who isn't to be asked about a gap, at any watch point
  late_gaps: Int = 0,                // how many the coordinator has been mailed about
}

fn begins(shift: Shift) -> Int { shift.slot * 180 }
fn ends(shift: Shift) -> Int { begins(shift) + 195 }
fn arrives(line: Line) -> Int { line.stepped_in_at else begins(line.shift) }
fn day(minute: Int) -> Int { minute / 1440 }
fn site(shift: Shift) -> (Text, Int) { (shift.nest_id, shift.point) }

fn rank(line: Line) -> (Int, Int) {
  ([Duty.warden, :recorder, :learner].find(line.duty) else never, line.asked)
}

fn PlainClub.cap(self, shift: Shift) -> Int {
  nest = @nests[shift.nest_id]
  nest.caps[shift.point][nest.stage]
}

fn PlainClub.is_watched(self, shift: Shift) -> Bool {
  nest = @nests[shift.nest_id]
  nest.is_within_hours(shift.slot) and day(begins(shift)) <= nest.last_day
}

// A shift is settled for good once its three hours are over.
pub fn PlainClub.set_time(edit self, now: Int) {
  @now = now
  for _, edit nest in @nests {
    for slot in nest.first_day * 8..now / 180 { nest.settled[slot] = nest.is_within_hours(slot) }
  }
}

fn PlainClub.is_coming(self, line: Line) -> Bool { @now < ends(line.shift) }

fn is_at_same_time_and_nest(one: Shift, other: Shift) -> Bool {
  one.nest_id == other.nest_id and one.slot == other.slot
}

fn PlainClub.is_filled(self, shift: Shift) -> Bool {
  @lines.any(it => it.is_confirmed and is_at_same_time_and_nest(it.shift, shift))
}

fn PlainClub.is_gap(self, shift: Shift) -> Bool {
  @is_watched(shift) and @now < begins(shift) + 180 and not @is_filled(shift)
}

fn lacks_warden(line: Line, lines: [Line]) -> Bool {
  line.duty == :learner
    and not lines.any(it => it.is_confirmed and it.shift == line.shift and it.duty == :warden)
}

fn PlainClub.fits(self, line: Line, confirmed: [Line]) -> Bool {
  for minute in begins(line.shift)..ends(line.shift) by 15 {
    others = confirmed.filter(
      it => site(it.shift) == site(line.shift)
        and it.name != line.name
        and begins(it.shift) <= minute < ends(it.shift)
    )
    if Set.of(others.map(it => it.name)).size >= @cap(line.shift) { return false }
  }

  not lacks_warden(line, confirmed)
}

// Stands down those who no longer fit, and then works the waiting list.
fn PlainClub.settled(self, lines: [Line]) -> List<Line> {
  holders = lines.filter(it => it.is_confirmed).sorted_by(rank)
  leaders = holders.filter(line => holders.first_where(it => it.shift == line.shift) == line)
  usual_order = leaders + holders.filter(it => not leaders.has(it))
  ending = usual_order.filter(it => ends(it.shift) - @now <= 15)
  var confirmed = List<Line>(), queue = List<Line>()
  for line in usual_order.filter(it => not ending.has(it)) + ending {
    if @fits(line, confirmed) {
      confirmed.push(line)
    } else {
      queue.push(Line { ..line, is_confirmed: false })
    }
  }

  queue.extend(lines.filter(it => not it.is_confirmed))
  loop {
    next = queue.find_where(it => @now < begins(it.shift) and @fits(it, confirmed))
      else return confirmed + queue
    confirmed.push(Line { ..queue.remove(next), is_confirmed: true })
  }
}

// Makes a change to the coming shifts on behalf of `actor`, with all that follows from it.
pub fn PlainClub.change(edit self, actor: Str, make_change: fn(edit List<Line>)) {
  before = @lines.filter(it => @is_coming(it))
  var wanted = before.filter(it => @is_watched(it.shift))
  make_change(edit wanted)
  after = @settled(wanted)
  for was in before {
    line = after.first_where(it => it.asked == was.asked)
    if @opens_directions(was) and line?.is_confirmed != true {
      _ = @dropouts.add((was.shift.nest_id, was.name))
    }

    if was.is_confirmed and @now >= begins(was.shift) and line?.is_confirmed != true {
      @departures.push((was, @now))
    }

    for news in News.all {
      is_so = match news {
        :cancelled => line is none and was.name != actor
        :made_recorder => was.duty == :warden and line?.duty == :recorder
        :confirmed => not was.is_confirmed and line?.is_confirmed == true
        :stood_down | :lost_warden => was.is_confirmed
          and line?.is_confirmed == false
          and lacks_warden(was, after) == (news == :lost_warden)
      }

      if is_so { @notices.push((was.name, was.shift, news)) }
    }
  }

  staying = after.filter(line => not @departures.any(it => it.0.asked == line.asked))
  @lines = @lines.filter(it => not @is_coming(it)) + staying
  @forget_filled_gaps()
}

// Gives whether the place would be confirmed, or none if the request would be refused.
pub fn PlainClub.answer(self, name: Str, shift: Shift, duty: Duty, may_wait: Bool) -> Bool? {
  coming = @lines.filter(it => @is_coming(it))
  own = coming.filter(it => it.name == name and (it.is_confirmed or @now < begins(it.shift)))
  is_busy = own.any(
    it => it.shift == shift
      or (site(it.shift) != site(shift)
        and begins(it.shift) < ends(shift)
        and begins(shift) < ends(it.shift))
  )
  is_open = @is_watched(shift) and @cap(shift) > 0
  if is_busy or not is_open or (duty == :warden and not @wardens.has(name)) { return none }

  has_begun = @now >= begins(shift)
  has_left = @departures.any(((line, _)) => line.name == name and line.shift == shift)
  if has_begun and (has_left or duty == :learner or not @is_gap(shift)) { return none }

  has_room = @fits(Line { name, shift, duty, asked: 0 }, coming.filter(it => it.is_confirmed))
  if has_room or (may_wait and not has_begun) { has_room } else { none }
}

pub fn PlainClub.ask(edit self, name: Str, shift: Shift, duty: Duty, may_wait: Bool) -> Bool? {
  is_confirmed = try @answer(name, shift, duty, may_wait)
  line = Line { name, shift, duty, asked: @requests }
  @requests += 1
  if @now < begins(shift) {
    @change(name, lines => lines.push(line))
  } else {
    // Stepping in changes nobody else's place, and nobody is told of it.
    @lines.retain(it => it.name != name or it.shift != shift)
    @lines.push(Line { ..line, is_confirmed: true, stepped_in_at: @now })
    @forget_filled_gaps()
  }

  is_confirmed
}

// Gives whether the place is then confirmed, or none if the change is refused.
pub fn PlainClub.change_role(edit self, name: Str, shift: Shift, duty: Duty) -> Bool? {
  position = try @lines.find_where(it => it.name == name and it.shift == shift)
  if @now >= begins(shift) or (duty == :warden and not @wardens.has(name)) { return none }
  var changed = copy @lines
  changed[position].duty = duty
  if changed[position].is_confirmed and lacks_warden(changed[position], changed) { return none }

  told_before = @notices.size
  @lines = changed
  @change(name, _ => {})
  @notices = @notices[..told_before]
    + @notices[told_before..].filter(((who, about, _)) => who != name or about != shift)
  @lines.any(it => it.name == name and it.shift == shift and it.is_confirmed)
}

fn PlainClub.forget_filled_gaps(edit self) {
  @spared = @spared.filter(((_, shift)) => not @is_filled(shift))
}

pub fn PlainClub.withdraw(edit self, actor: Str, name: Str, shift: Shift) {
  was_gap = @is_gap(shift)
  @change(actor, lines => lines.retain(it => it.name != name or it.shift != shift))
  if actor != name or was_gap or not @is_gap(shift) { return }
  @spared.push((name, shift))
  if day(begins(shift)) <= day(@now) + 1 { @late_gaps += 1 }
}

// Gives the gaps that an appeal asks someone about, each as the shift at one of its watch points.
pub fn PlainClub.appeal_to(edit self, name: Str, nest_id: Text?) -> List<Shift> {
  if @appeals_off.has(name) { return [] }
  var asked = List<Shift>()
  for shift in @wanted(name) {
    is_spared = @spared.any(((who, gap)) => who == name and is_at_same_time_and_nest(gap, shift))
    if is_spared or (nest_id is not none and nest_id != shift.nest_id) { continue }
    @spared.push((name, shift))
    asked.push(copy shift)
  }

  asked
}

pub fn PlainClub.may_withdraw(self, name: Str, shift: Shift) -> Bool {
  @lines.any(it => it.name == name and it.shift == shift and @is_coming(it))
}

// Each place that is or was held, with the minute at which that ends.
fn PlainClub.watches(self) -> List<(Line, Int)> {
  @lines.filter(it => it.is_confirmed).map(it => (copy it, ends(it.shift))) + @departures
}

pub fn PlainClub.may_write_note(self, name: Str, shift: Shift) -> Bool {
  begins(shift) <= @now
    and day(@now) <= day(begins(shift)) + 1
    and @watches().any(((line, _)) => line.name == name and line.shift == shift)
}

// ## What people should see

pub fn PlainClub.sheet(self, shift: Shift) -> List<(Text, Duty, Bool, Int?)> {
  lines = @lines.filter(it => it.shift == shift)
  in_order =
    lines.filter(it => it.is_confirmed).sorted_by(rank) + lines.filter(it => not it.is_confirmed)
  in_order.map(it => (it.name, it.duty, it.is_confirmed, it.stepped_in_at))
}

pub fn PlainClub.leavers(self, shift: Shift) -> List<Text> {
  @departures
    .filter(it => it.0.shift == shift)
    .map(((line, at)) => "{line.name} {line.duty.name} {line.stepped_in_at else 0} {at}")
    .sorted()
}

// The gaps of the next seven days that someone could take, as a shift for each open watch point.
pub fn PlainClub.wanted(self, name: Str) -> List<Shift> {
  var found = List<Shift>()
  for slot in @now / 180..@now / 180 + 7 * 8 {
    for nest_id in @nests.keys().sorted() {
      for point in 0..@nests[nest_id].caps.size {
        shift = Shift { nest_id, point, slot }
        if @is_gap(shift) and @answer(name, shift, :recorder, false) == true { found.push(shift) }
      }
    }
  }

  found
}

pub fn PlainClub.unguarded_hours(self, nest_id: Str) -> Int {
  nest = @nests[nest_id]
  watches = @watches().filter(it => it.0.shift.nest_id == nest_id)
  var total = 0
  for hour in nest.first_day * 24..(nest.last_day + 1) * 24 {
    is_guarded =
      watches.any(((line, until)) => arrives(line) <= hour * 60 and hour * 60 + 60 <= until)
    if nest.is_within_hours(hour / 3) and not is_guarded { total += 1 }
  }

  total
}

fn PlainClub.opens_directions(self, line: Line) -> Bool {
  line.is_confirmed and day(@now) >= day(begins(line.shift)) - 1 and @is_coming(line)
}

pub fn PlainClub.has_directions(self, name: Str, nest_id: Str) -> Bool {
  @lines.any(it => it.name == name and it.shift.nest_id == nest_id and @opens_directions(it))
}

pub fn PlainClub.has_kept_a_shift(self, name: Str, nest_id: Str) -> Bool {
  @lines.any(
    it => it.name == name and it.shift.nest_id == nest_id and it.is_confirmed and not @is_coming(it)
  )
}

pub fn PlainClub.has_notes(self, name: Str, shift: Shift) -> Bool {
  @lines.any(it => it.name == name and site(it.shift) == site(shift) and @opens_directions(it))
}

// Someone's next confirmed shift at each watch point, soonest first.
pub fn PlainClub.next_shifts(self, name: Str) -> List<Shift> {
  own = @lines
    .filter(it => it.name == name and it.is_confirmed and @is_coming(it))
    .map(it => it.shift)
  own
    .filter(shift => not own.any(it => site(it) == site(shift) and it.slot < shift.slot))
    .sorted_by(begins)
}

// The notes of the two latest shifts at this one's watch point that have any, the later first, and
// then by their authors' names.
pub fn PlainClub.last_notes(self, shift: Shift) -> List<(Text, Shift)> {
  there = @notes.filter(it => site(it.1) == site(shift))
  there
    .filter(note => Set.of(there.map(it => it.1.slot).filter(slot => slot > note.1.slot)).size < 2)
    .sorted_by(it => (-it.1.slot, copy it.0))
}
