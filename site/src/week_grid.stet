// A week of shifts, with a column for each day. On a phone the days come one below another.
import ../../share/duty { Duty }
import ../../share/shift { Shift }
import ../../share/slots { Minute }
import ../../share/wording
import ../../src/roster { Cell, Week }
import ./labels { DutyMark }
import ./shift_dialog { ShiftDialog }

pub view WeekGrid(week: Week) {
  var chosen: Shift? = none

  if @chosen is some(shift) { <ShiftDialog shift={shift} on.close={@chosen = none}/> }
  <div class="week">
    <div class="times" aria-hidden="true">
      <span></span>
      for cell in week.days[0].cells key cell.shift.slot {
        <span>{wording.hour(slots.hour_of(cell.shift.slot))}</span>
      }
    </div>
    for day in week.days {
      <div class="day" class.today={day.date == week.today}>
        <h3>{wording.day(day.date)}</h3>
        for cell in day.cells key cell.shift.slot {
          <ShiftCell cell={cell} on.click={@chosen = cell.shift}/>
        }
      </div>
    }
  </div>
}

view ShiftCell(cell: Cell, ...button) {
  <button
    class="plain cell"
    class.over={cell.status is :ended | :off_hours | :out_of_season | :closed}
    class.blank={
      cell.status is :off_hours and cell.confirmed.is_empty() and cell.leavers.is_empty()
    }
    class.vacant={cell.status is :open(_) | :full_at_handover and cell.confirmed.is_empty()}
    class.mine={cell.own?.is_confirmed == true}
    aria-label={wording.shift(cell.shift.slot)}
    aria-describedby="slot-{cell.shift.slot}"
    ...
  >
    <span class="time">{wording.hour(slots.hour_of(cell.shift.slot))}</span>
    <span class="names" id="slot-{cell.shift.slot}">
      for entry in cell.confirmed {
        <span class="name"><DutyMark duty={entry.duty}/><span>{entry.name}</span></span>
        <SteppedIn at={entry.stepped_in_at}/>
      }
      for leaver in cell.leavers {
        <span class="name"><DutyMark duty={leaver.duty}/><span>{leaver.name}</span></span>
        <SteppedIn at={leaver.stepped_in_at}/>
        <small class="left-at">"left at {wording.clock(leaver.at)}"</small>
      }
      <small class="verdict" class.room={cell.status is :open(_)}>{describe(cell)}</small>
      if cell.own?.is_confirmed == false {
        <small class="queue"><strong>"You're waiting"</strong></small>
      } else if not cell.waiting.is_empty() {
        <small class="queue">"{describe_queue(cell.waiting)} waiting"</small>
      }
    </span>
  </button>
}

view SteppedIn(at: Minute?) {
  if at is some(minute) { <small class="from">"from {wording.clock(minute)}"</small> }
}

// Naming learners explains why people can be waiting for a shift that has places free.
fn describe_queue(duties: [Duty]) -> Text {
  if duties.all(it => it == :learner) {
    duties.size.with_noun("learner", "learners")
  } else {
    "{duties.size}"
  }
}

fn describe(cell: Cell) -> Text {
  is_empty = cell.confirmed.is_empty()
  match cell.status {
    :off_hours => "Not watched"
    :out_of_season => "Out of season"
    :ended => if is_empty and cell.leavers.is_empty() { "Nobody" } else { "" }
    :under_way => if is_empty { "Nobody on watch" } else { "On watch now" }
    :closed => "Closed"
    :full => "Full"
    :full_at_handover => "Full at handover"
    :open(places) => places.with_noun("place free", "places free")
  }
}
