// The part of a shift's sheet where a member changes the role of their own place.
import widgets/dialog
import widgets/toasts
import ../../share/duty { Duty }
import ../../share/shift { Shift }
import ../../share/wording
import ../../src/roster_names { Entry }
import ../../src/shift_sheet { Sheet }
import ../../src/shifts
import ./labels { DutyMark }

pub view RoleChoices(sheet: Sheet, own: Entry, on.done) {
  live others = sheet.entries.filter(it => it.is_confirmed and it.member_id != own.member_id)
  live has_other_warden = @others.any(it => it.duty == :warden)
  live has_learner_to_lose = not @has_other_warden and @others.any(it => it.duty == :learner)

  <div id="roles">
    <h3>"Change your role"</h3>
    <p class="muted">
      if own.is_confirmed { "You keep your place." } else { "You keep your turn." }
    </p>
    <ul class="list">
      for choice in sheet.role_choices {
        duty = choice.duty
        <li>
          <DutyMark duty={duty}/>
          if duty == own.duty {
            <div>{duty.label} <small>{duty.description}</small></div>
            <span class="badge">"Your role"</span>
          } else if choice.refusal is some(reason) {
            <div class="muted">{duty.label} <small>{reason}</small></div>
          } else {
            <div>
              {duty.label}
              <small>
                if duty is :learner and not @has_other_warden {
                  "You'd be passed over until this shift has a warden."
                } else {
                  {duty.description}
                }
              </small>
            </div>
            <button
              aria-label="Change to {duty.name}"
              on.click={
                if not @has_learner_to_lose or await is_sure(duty) {
                  await change(own.shift, duty)
                  await on.done()
                }
              }
            >
              "Change"
            </button>
          }
        </li>
      }
    </ul>
  </div>
}

fn is_sure(duty: Duty) -> Bool {
  await dialog.confirm(
    "Change to {duty.name}?",
    detail: "You're the only warden on this shift. A learner left without a warden loses their place.",
    accept: "Go ahead",
    decline: "Stay as warden",
    is_destructive: true,
  )
}

fn change(shift: Shift, duty: Duty) {
  is_confirmed = await Server.shifts.change_role(shift, duty)
  standing = if is_confirmed { "confirmed" } else { "waiting" }
  toasts.show("You're {standing} as {duty.name} on {wording.shift(shift.slot)}.", kind: :success)
}
