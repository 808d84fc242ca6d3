// The buttons that take a name off a shift. Each asks first, since the place goes to someone else
// at once.
import calls
import widgets/dialog
import ../../share/wording
import ../../src/shifts { Entry }

pub view WithdrawButton(entry: Entry) {
  live decision = calls.deciding_on(entry)

  <button
    class="small"
    on.click={
      if await is_sure("Take your name off {wording.shift(entry.shift.slot)}?", entry) {
        await Server.shifts.withdraw(@decision.seen)
      }
    }
  >
    if entry.is_confirmed { "Withdraw" } else { "Leave waiting list" }
  </button>
}

pub view RemoveButton(entry: Entry) {
  live decision = calls.deciding_on(entry)

  <button
    class="small ghost"
    aria-label="Remove {entry.name}"
    on.click={
      if await is_sure("Take {entry.name} off this shift?", entry) {
        await Server.shifts.withdraw(@decision.seen)
      }
    }
  >
    "Remove"
  </button>
}

fn is_sure(question: Str, entry: Entry) -> Bool {
  detail = consequence(entry.is_confirmed, is_warden: entry.duty == :warden)
  await dialog.confirm(
    question,
    detail: detail,
    accept: "Take name off",
    decline: "Keep it",
    is_destructive: true,
  )
}

table consequence(is_confirmed: Bool, is_warden: Bool) -> Str {
  false | _     => "Anyone who joins again starts at the back of the list."
  true  | false => "The place goes to whoever is waiting."
  true  | true  => "The place goes to whoever is waiting. A learner left without a warden loses theirs."
}
