// A member's first screen has their shifts, and any changes to them.
import ../../share/shift { Shift }
import ../../share/slots
import ../../share/wording
import ../../src/briefings
import ../../src/my_shifts { MyShift }
import ../../src/notes
import ./briefing_card { BriefingCard }
import ./changes { EarlierChanges, NewChanges }
import ./labels { DutyMark }
import ./layout { Shell }
import ./note_views { NoteForm }
import ./roster_screen
import ./shift_dialog { ShiftDialog }
import ./withdrawing { WithdrawButton }
import ../../src/notices

view HomeScreen() at "/" in Shell {
  live mine = await Server.my_shifts.list()
  live changes = await Server.notices.mine()
  live to_read = await Server.briefings.mine()
  live to_write = await Server.notes.to_write()
  live confirmed = @mine.filter(it => it.entry.is_confirmed)
  live waiting = @mine.filter(it => not it.entry.is_confirmed)
  var chosen: Shift? = none

  <title>"My shifts"</title>
  <header>
    <h1>"My shifts"</h1>
    <div class="row">
      <a class="button" href="/wanted">"Watchers wanted"</a>
      <a class="button primary" href="/roster">"Find a shift"</a>
    </div>
  </header>
  if @chosen is some(shift) { <ShiftDialog shift={shift} on.close={@chosen = none}/> }
  <NewChanges unread={@changes.filter(it => not it.is_read)}/>
  if not @to_write.is_empty() {
    <div class="columns">
      for own in @to_write key (own.shift.nest_id, own.shift.slot, own.shift.point) {
        <NoteForm own={own}/>
      }
    </div>
  }
  <div class="columns home">
    <section>
      <h2>"Confirmed"</h2>
      if @confirmed.is_empty() {
        <p class="empty">"You have no shifts coming up. The roster shows where there's room."</p>
      }
      <ShiftList id="confirmed" shifts={@confirmed} on.choose={@chosen = value}/>
      if not @waiting.is_empty() {
        <h2>"On a waiting list"</h2>
        <ShiftList id="waiting" shifts={@waiting} on.choose={@chosen = value}/>
      }
    </section>
    if not @to_read.is_empty() {
      <section>
        <h2>"Before you set out"</h2>
        <div class="briefings">
          for briefing in @to_read key briefing.shift.slot { <BriefingCard briefing={briefing}/> }
        </div>
      </section>
    }
  </div>
  <EarlierChanges earlier={@changes.filter(it => it.is_read)}/>
}

view ShiftList(shifts: [MyShift], on.choose: Shift, ...ul) {
  <ul class="list" ...>
    for mine in shifts key mine.entry.shift.slot {
      <ShiftRow mine={mine} on.choose={on.choose(mine.entry.shift)}/>
    }
  </ul>
}

view ShiftRow(mine: MyShift, on.choose) {
  live shift = mine.entry.shift

  <li>
    <DutyMark duty={mine.entry.duty}/>
    <div>
      <a href={roster_screen.address(@shift.nest_id, @shift.point, slots.day_of(@shift.slot))}>
        <strong>{wording.shift(@shift.slot)}</strong>
      </a>
      <p>{mine.place_name}</p>
      <small>"{mine.entry.duty.label}, {company(mine)}"</small>
    </div>
    <span class="row">
      if mine.entry.has_begun {
        <span class="badge success">"Now"</span>
      } else {
        <button
          class="small"
          aria-label="Change role on {wording.shift(@shift.slot)}"
          on.click={on.choose()}
        >
          "Change role"
        </button>
      }
      <WithdrawButton entry={mine.entry}/>
    </span>
  </li>
}

fn company(mine: MyShift) -> Text {
  if not mine.entry.is_confirmed { return "number {mine.waiting_ahead + 1} on the list" }
  if mine.companions.is_empty() { return "on your own" }
  "with {mine.companions.map(it => "{it.name} ({it.duty.name})").join(", ")}"
}
