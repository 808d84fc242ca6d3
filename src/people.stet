// What a coordinator does to other people's accounts. Coordinators can demote or disable each
// other, but nobody can change their own account, so one is always left.
//
// Nothing here sets a password or an address, since whoever can do that can sign in as anyone, and
// read what's private to them. People choose their own passwords, by a link that's mailed to them.
import calls
import server/backend { After, Now, Staff, Tx }
import server/members
import server/password_reset
import ../share/slots { Minute }
import ./account { UserName }
import ./bookings
import ./club_clock
import ./mail_settings
import ./notices { Cause }
import ./planning
import ./roles { Role }
import ./state { database, State }

// If the role went to whoever joined first, a stranger could take over a new server. If no
// coordinator can sign in, a new ADMIN_EMAIL adds another, who can then disable the old ones.
pub fn add_first_coordinator() {
  members.add_admin_from_env_with(
    "ADMIN_EMAIL",
    "ADMIN_PASSWORD",
    database,
    Role.coordinator.rank,
    (draft, admin) => { draft.state.names.insert(admin.id, "Coordinator") },
  )
}

pub data Person {
  key id: Text,
  name: Text,
  email: Text,
  role: Role,
  is_warden: Bool,
  is_invited: Bool,
  is_disabled: Bool,
  may_change: Bool,
  past_shifts: Int,
  coming_shifts: Int,
}

export query list(staff: Staff, now: Now) -> List<Person> {
  minute = club_clock.at(now)
  database.members().list().items.map(member => describe(database.state(), staff, member, minute))
}

fn describe(db: State, staff: Staff, member: members.Member, now: Minute) -> Person {
  own = bookings.all_of_member(db, member.id, 0)
  past = own.filter(it => it.has_left() or slots.has_ended(it.shift.slot, now))
  Person {
    id: member.id,
    name: account.name_of(db, member.id),
    email: member.name,
    role: roles.with_rank(member.role),
    is_warden: db.wardens.has(member.id),
    is_invited: member.invited,
    is_disabled: member.disabled,
    may_change: member.id != staff.id,
    past_shifts: past.count(it => it.is_whole_watch()),
    coming_shifts: own.count(it => it.is_confirmed() and not slots.has_ended(it.shift.slot, now)),
  }
}

// Adds a member, and mails them a link. Until they've used it, inviting them again sends a new one.
// Checking the mail settings needs a port, which a transaction can't use. So this returns `After`,
// and Invitation's `save` is the transaction.
export mutation invite(_: Staff, name: UserName, email: Text, role: Role) -> After<Invitation, ()> {
  mail_settings.check_can_send()
  After(Invitation { name, email, role })
}

data Invitation { name: UserName, email: Text, role: Role }

Invitation is backend.Change {
  fn save(self, staff: Staff, edit db: State, edit tx: Tx) {
    member = password_reset.invite(edit tx, @email, members.as_staff(staff), database)
    members.set_role(edit tx, member.id, @role.rank, members.as_staff(staff), database)
    db.names.put(member.id, @name)
    db.invitations.put(member.id, staff.id)
  }
}

// Removes someone who hasn't accepted, which ends their link and frees their address.
export mutation withdraw(staff: Staff, edit db: State, edit tx: Tx, id: Text) {
  release_places(edit db, edit tx, [id])
  remove_invitees(staff, edit db, edit tx, [id])
}

fn remove_invitees(staff: Staff, edit db: State, edit tx: Tx, ids: [Text]) {
  for id in ids {
    members.withdraw_invitation(edit tx, id, members.as_staff(staff), database)
    db.wardens.remove(id)
    db.names.remove(id)
    db.invitations.remove(id)
  }
}

// Those whose open invitations this person was the last to send.
fn invited_by(db: State, sender_id: Str) -> List<Text> {
  db.invitations.all().to_list().filter(it => it.1 == sender_id).map(it => copy it.0)
}

// Of those who are only invited, just the sample's members can have places.
fn with_places(db: State, invitees: [Text], now: Moment) -> List<Text> {
  first_slot = slots.first_coming(club_clock.at(now))
  invitees.filter(id => not bookings.all_of_member(db, id, first_slot).is_empty())
}

// Returns how many of their invitations that withdraws.
export mutation set_role(staff: Staff, edit db: State, edit tx: Tx, id: Text, role: Role) -> Int {
  members.set_role(edit tx, id, role.rank, members.as_staff(staff), database)
  if role is :coordinator { return 0 }

  invitees = invited_by(db, id)
  release_places(edit db, edit tx, with_places(db, invitees, tx.now))
  remove_invitees(staff, edit db, edit tx, invitees)
  invitees.size
}

export mutation set_warden(_: Staff, edit db: State, edit tx: Tx, id: Text, is_approved: Bool) {
  if not db.names.has(id) { fail calls.not_found("That person is no longer a member.") }
  if is_approved == db.wardens.has(id) { return }
  if is_approved { return db.wardens.insert(id, tx.now) }

  db.wardens.remove(id)
  cause = Cause { sentence: "{account.name_of(db, id)} is no longer a warden." }
  for nest_id in db.nests.all().keys() {
    planning.replan(edit db, edit tx, nest_id, cause, coming => {
      for edit booking in coming {
        if booking.member_id == id and booking.duty == :warden { booking.duty = :recorder }
      }
    })
  }
}

// For someone who has left. They're signed out and can't sign in, and lose their coming places, but
// their past shifts stay. Returns how many of their invitations that withdraws.
export mutation set_disabled(
  staff: Staff,
  edit db: State,
  edit tx: Tx,
  id: Text,
  is_disabled: Bool,
) -> Int {
  if not is_disabled {
    members.enable(edit tx, id, members.as_staff(staff), database)
    return 0
  }

  members.disable(edit tx, id, members.as_staff(staff), database)
  invitees = invited_by(db, id)
  release_places(edit db, edit tx, [id] + with_places(db, invitees, tx.now))
  remove_invitees(staff, edit db, edit tx, invitees)
  invitees.size
}

// They go all at once, so that nobody is told of a place that the next one's going would take away.
fn release_places(edit db: State, edit tx: Tx, ids: [Text]) {
  if ids.is_empty() { return }
  sentences = ids.map(id => "{account.name_of(db, id)} has left the roster.")
  cause = Cause { sentence: sentences.join(" ") }
  for nest_id in db.nests.all().keys() {
    planning.replan(
      edit db,
      edit tx,
      nest_id,
      cause,
      coming => coming.retain(it => not ids.has(it.member_id)),
    )
  }
}
