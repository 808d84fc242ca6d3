// One shift, where a member sees who is on it and puts their name down or changes their role.
import icons { Icon }
import widgets/dialog
import widgets/toasts
import ../../share/duty { Duty }
import ../../share/shift { Shift }
import ../../share/slots { Minute }
import ../../share/wording
import ../../src/roster_names { Entry, Leaver }
import ../../src/shift_sheet { Choice, Sheet }
import ../../src/shifts
import ./labels { DutyMark }
import ./role_choices { RoleChoices }
import ./withdrawing { RemoveButton, WithdrawButton }

pub view ShiftDialog(shift: Shift, on.close) {
  live sheet = Server.shifts.sheet(shift)

  <dialog.Dialog class="roomy" aria-label="Shift" on.close={on.close()}>
    <div class="stack">
      <header class="row">
        <hgroup>
          <h2>{wording.shift(shift.slot)}</h2>
          <p>{@sheet?.place_name else ""}</p>
        </hgroup>
        <button class="icon ghost end" aria-label="Close" on.click={on.close()}>
          <Icon name={icons.x}/>
        </button>
      </header>
      if @sheet is some(sheet) {
        <dl class="figures">
          <Headcount label="Handover in" people={sheet.at_start} cap={sheet.cap}/>
          <Headcount
            label="On the shift"
            people={sheet.entries.count(it => it.is_confirmed)}
            cap={sheet.cap}
          />
          <Headcount label="Handover out" people={sheet.at_end} cap={sheet.cap}/>
        </dl>
        <Names
          title="Confirmed"
          sheet={sheet}
          entries={sheet.entries.filter(it => it.is_confirmed)}
        />
        <Leavers leavers={sheet.leavers}/>
        <Names
          title={if sheet.has_begun { "Waiting list (lapsed)" } else { "Waiting list" }}
          sheet={sheet}
          entries={sheet.entries.filter(it => not it.is_confirmed)}
        />
        match sheet.options {
          :choose(choices) => <Choices
            shift={shift}
            choices={choices}
            has_begun={sheet.has_begun}
            on.done={on.close()}
          />
          :withdraw(own) => {
            if not sheet.role_choices.is_empty() {
              <RoleChoices sheet={sheet} own={own} on.done={on.close()}/>
            }
            <div><WithdrawButton entry={own}/></div>
          }
          :nothing(reason) => <p class="alert">{reason}</p>
        }
      }
    </div>
  </dialog.Dialog>
}

view Headcount(label: Str, people: Int, cap: Int?) {
  <div>
    <dt>{label}</dt>
    <dd>
      if cap is some(limit) { "{people} of {limit}" } else { "{people}" }
    </dd>
  </div>
}

view Names(title: Str, sheet: Sheet, entries: [Entry]) {
  if not entries.is_empty() {
    <div>
      <h3>{title}</h3>
      <ul class="list">
        for i, entry in entries {
          <li>
            if not entry.is_confirmed and not sheet.has_begun {
              <span class="muted">"{i + 1}."</span>
            }
            <DutyMark duty={entry.duty}/>
            <p>
              {entry.name} <span class="muted">
                ", {entry.duty.name}{arrival(entry.stepped_in_at)}"
              </span>
            </p>
            if sheet.may_remove_others and sheet.options != :withdraw(entry) {
              <RemoveButton entry={entry}/>
            }
          </li>
        }
      </ul>
    </div>
  }
}

view Leavers(leavers: [Leaver]) {
  if not leavers.is_empty() {
    <div>
      <h3>"Left during the shift"</h3>
      <ul class="list">
        for leaver in leavers {
          <li>
            <DutyMark duty={leaver.duty}/>
            <p>
              {leaver.name} <span class="muted">
                ", {leaver.duty.name}{arrival(leaver.stepped_in_at)}, left at {wording.clock(leaver.at)}"
              </span>
            </p>
          </li>
        }
      </ul>
    </div>
  }
}

fn arrival(stepped_in_at: Minute?) -> Text {
  if stepped_in_at is some(at) { ", from {wording.clock(at)}" } else { "" }
}

view Choices(shift: Shift, choices: [Choice], has_begun: Bool, on.done) {
  fn ask(duty: Duty, may_wait: Bool) {
    if await Server.shifts.ask(shift, duty, may_wait) {
      toasts.show("You're confirmed as {duty.name} on {wording.shift(shift.slot)}.", kind: :success)
    } else {
      toasts.show("You're on the waiting list. We'll tell you if you get a place.")
    }

    await on.done()
  }

  <div>
    if has_begun {
      <h3>"Step in"</h3>
      <p class="muted">
        "This shift has begun, and nobody is on it. Your place would count from now."
      </p>
    } else {
      <h3>"Put your name down"</h3>
    }
    <ul class="list">
      for choice in choices {
        duty = choice.duty
        <li>
          <DutyMark duty={duty}/>
          match choice.offer {
            :place => {
              <div>{duty.label} <small>{duty.description}</small></div>
              <button
                class="primary"
                aria-label="Take shift as {duty.name}"
                on.click={await ask(duty, may_wait: false)}
              >
                "Take shift"
              </button>
            }
            :waiting_list(reason) => {
              <div>{duty.label} <small>{reason}</small></div>
              <button
                aria-label="Join waiting list as {duty.name}"
                on.click={await ask(duty, may_wait: true)}
              >
                "Join waiting list"
              </button>
            }
            :refused(reason) => <div class="muted">{duty.label} <small>{reason}</small></div>
          }
        </li>
      }
    </ul>
  </div>
}
