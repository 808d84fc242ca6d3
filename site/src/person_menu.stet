// What the coordinator can do to one member. Whatever costs places or gives power asks first.
import icons { Icon }
import widgets/dialog
import widgets/menus { Menu, MenuItem }
import widgets/toasts
import ../../src/people { Person }

pub view PersonMenu(person: Person) {
  <Menu class="icon ghost small" aria-label="Change {person.name}">
    view label() { <Icon name={icons.ellipsis}/> }
    <MenuItem on.click={toggle_warden(person)}>
      if person.is_warden { "End approval as warden" } else { "Approve as warden" }
    </MenuItem>
    if person.may_change {
      <MenuItem on.click={toggle_role(person)}>
        if person.role is :member { "Make coordinator" } else { "Make ordinary member" }
      </MenuItem>
      <MenuItem on.click={toggle_disabled(person)}>
        if person.is_disabled { "Enable account" } else { "Disable account" }
      </MenuItem>
    }
    if person.is_invited {
      <MenuItem on.click={invite_again(person)}>"Send a new invitation"</MenuItem>
      <MenuItem on.click={withdraw(person)}>"Withdraw invitation"</MenuItem>
    }
  </Menu>
}

const loses_places = "Their name comes off every coming shift."

fn is_sure(question: Str, detail: Str) -> Bool {
  await dialog.confirm(question, detail: detail, accept: "Go ahead", is_destructive: true)
}

action toggle_warden(person: Person) {
  queue if running

  detail =
    "They keep their coming shifts as a recorder. A learner left without a warden is stood down."
  if person.is_warden and not await is_sure("End {person.name}'s approval?", detail) { return }
  await Server.people.set_warden(person.id, not person.is_warden)
}

action toggle_role(person: Person) {
  queue if running

  detail = "They'll see all directions, and can demote or disable you."
  if person.role is :coordinator {
    report_withdrawn(person, await Server.people.set_role(person.id, :member))
  } else if await is_sure("Make {person.name} a coordinator?", detail) {
    _ = await Server.people.set_role(person.id, :coordinator)
  }
}

action toggle_disabled(person: Person) {
  queue if running

  if not person.is_disabled and not await is_sure("Disable {person.name}?", loses_places) { return }
  count = await Server.people.set_disabled(person.id, not person.is_disabled)
  if count > 0 or (person.role is :coordinator and not person.is_disabled) {
    report_withdrawn(person, count)
  }
}

fn report_withdrawn(sender: Person, count: Int) {
  verb = if count == 1 { "was" } else { "were" }
  toasts.show(
    "{count.with_noun("invitation", "invitations")} that {sender.name} sent {verb} withdrawn."
  )
}

action invite_again(person: Person) {
  queue if running

  await Server.people.invite(person.name, person.email, person.role)
  toasts.show("The invitation is on its way.", kind: :success)
}

action withdraw(person: Person) {
  queue if running

  if await is_sure("Withdraw {person.name}'s invitation?", loses_places) {
    await Server.people.withdraw(person.id)
  }
}
