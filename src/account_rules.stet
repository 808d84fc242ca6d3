// The rules about members' accounts that `State.rules` checks after every change.
import server/saved_state { Tx }
import ./access
import ./roles { Role }
import ./state { State }

pub fn guard_all(before: State, after: State, edit tx: Tx) {
  guard_own_settings(before, after, edit tx)
  guard_invitations(before, after, edit tx)
}

fn guard_own_settings(before: State, after: State, edit tx: Tx) {
  by_coordinator = tx.role >= Role.coordinator.rank
  only_own_name = after.names.all_changes(before.names, (id, _, _) => id == tx.user_id)
  tx.guard_rule("only the coordinator sets someone else's name", only_own_name or by_coordinator)

  only_own_choice =
    after.appeals_off.all_changes(before.appeals_off, (id, _, _) => id == tx.user_id)
  tx.guard_rule("only you turn your appeals off or on", only_own_choice)
}

fn guard_invitations(before: State, after: State, edit tx: Tx) {
  // This looks at every row, since it's broken by a change to the sender's account.
  are_vouched_for = after.invitations.all()
    .values()
    .all(id => tx.members.get(id) is some(sender) and access.is_serving_coordinator(sender))
  tx.guard_rule("an open invitation's sender is a coordinator who can sign in", are_vouched_for)

  senders_stay = after.invitations.all_changes(before.invitations, (id, _, sender_id) => {
    sender_id == if tx.members.get(id)?.invited == true { some(tx.user_id) } else { none }
  })

  tx.guard_rule("an invitation's sender is on record for as long as it's open", senders_stay)
}
