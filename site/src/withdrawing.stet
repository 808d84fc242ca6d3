// The buttons that take a name off a shift. Each asks first, since that can't be undone.
//
// What the question says depends on whether the shift has begun. So that is each button's key, and
// a question that's still open when the shift begins is dropped.
import calls
import widgets/dialog
import ../../share/wording
import ../../src/roster_names { Entry }
import ../../src/shifts

pub view WithdrawButton(entry: Entry) {
  <TakeOffButton
    key={entry.has_begun}
    class="small"
    entry={entry}
    question="Take your name off {wording.shift(entry.shift.slot)}?"
  >
    if entry.is_confirmed { "Withdraw" } else { "Leave waiting list" }
  </TakeOffButton>
}

pub view RemoveButton(entry: Entry) {
  <TakeOffButton
    key={entry.has_begun}
    class="small ghost"
    aria-label="Remove {entry.name}"
    entry={entry}
    question="Take {entry.name} off this shift?"
  >
    "Remove"
  </TakeOffButton>
}

view TakeOffButton(entry: Entry, question: Str, children: view(), ...button) {
  live decision = calls.deciding_on(entry)

  <button
    on.click={if await is_sure(question, entry) { await Server.shifts.withdraw(@decision.seen) }}
    ...
  >
    children()
  </button>
}

fn is_sure(question: Str, entry: Entry) -> Bool {
  var detail = Text(consequence(entry.has_begun, entry.is_confirmed))
  if entry.is_confirmed and entry.duty == :warden {
    detail.add(" A learner left without a warden loses their place.")
  }

  await dialog.confirm(
    question,
    detail: detail,
    accept: "Take name off",
    decline: "Keep it",
    is_destructive: true,
  )
}

table consequence(has_begun: Bool, is_confirmed: Bool) -> Str {
  true  | _     => "This shift has begun, so nobody from the waiting list will take over."
  false | true  => "The place goes to whoever is waiting."
  false | false => "Anyone who joins again starts at the back of the list."
}
