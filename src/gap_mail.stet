// The mail about gaps. It's made only from names and times, so it never has directions.
import printf
import server/backend { Tx }
import ../share/slots
import ../share/wording
import ./access
import ./club_clock
import ./gaps { Gap }
import ./member_mail

// `lines` has one for each gap.
pub fn queue_appeal(edit tx: Tx, member_id: Str, lines: [Text]) {
  when = wording.minute(club_clock.at(tx.now))
  heading: Text =
    "Can you help? On {when} nobody was confirmed for these, and there was room for you:"
  text: Text = "{heading}\n\n{lines.join("\n")}"
  member_mail.queue(edit tx, member_id, :appeal, text)
}

// Tells the other coordinators of a gap that the user has just opened, if it's no later than
// tomorrow.
pub fn report_if_late(edit tx: Tx, gap: Gap, user_name: Str) {
  now = club_clock.at(tx.now)
  if slots.today(now) < slots.eve_of(gap.slot) { return }
  (name, when) = (printf.replace_control_chars(user_name), wording.minute(now))
  text: Text = "{name} withdrew on {when}, which leaves nobody on this shift:\n\n{line(gap)}"
  for member in tx.members.list().items {
    if member.id != tx.user_id and access.hears_of_late_gaps(member) {
      member_mail.queue(edit tx, member.id, :late_gap, text)
    }
  }
}

pub fn line(gap: Gap) -> Text {
  "{wording.shift(gap.slot)} at {printf.replace_control_chars(gap.nest.details.name)}"
}
