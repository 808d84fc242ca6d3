// Mails each member the changes to their places, since someone who has been stood down may not look
// at the roster before setting out. A mail is made only from notices, so it never has directions.
import printf
import server/backend { Tx }
import ../share/news { headline }
import ../share/slots
import ../share/wording
import ./club_clock
import ./member_mail
import ./state { Notice }

pub fn queue(edit tx: Tx, member_id: Str, notices: [Notice]) {
  // Mail can arrive out of order, so each says when the change was made.
  heading: Text = "The roster changed on {wording.minute(club_clock.at(tx.now))}."
  text = ([heading] + notices.map(paragraph)).join("\n\n")
  member_mail.queue(edit tx, member_id, :change, text)
}

// Members choose their own names, so a line break in one mustn't start a paragraph of its own.
fn paragraph(notice: Notice) -> Text {
  had_begun = slots.has_begun(notice.slot, club_clock.at(notice.at))
  lines: List<Text> = [
    "{wording.shift(notice.slot)} at {notice.place_name}",
    "{headline(notice.news, had_begun)}. {notice.cause}",
  ]

  lines.map(printf.replace_control_chars).join("\n")
}
