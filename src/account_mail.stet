// The mail with a link to choose a password, for someone who is invited or has forgotten theirs.
import server/mail
import server/password_reset
import ./mail_settings
import ./state { database }

// Sends the links to choose a password until the server stops.
pub fn send_links() {
  mailer = mail_settings.mailer() catch _ { return }
  with mail.Transport = mailer.relay {
    password_reset.mail_codes(
      mailer.sender.as_str(),
      database,
      code => link_text(mailer.site_url, code, "an hour"),
      subject: "Reset your password",
      invitation_text: code => link_text(mailer.site_url, code, "a week of being invited"),
      invitation_subject: "You're invited to the Nest Watch Roster",
    )
  }
}

// A browser doesn't send what follows the # to any server, so the code stays out of access logs.
fn link_text(site_url: Href, code: Str, limit: Str) -> Text {
  link: Href = "{site_url}/reset#{code}"
  closing = "If you didn't expect this email, ignore it."
  "{link}\n\nTo choose a password, open that link within {limit}. {closing}\n"
}
