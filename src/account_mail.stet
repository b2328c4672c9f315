// The mail that shows that an address is someone's: a code to join, and a link to choose a
// password.
import calls
import logging
import smtp
import server/email_codes
import server/jobs
import server/mail
import server/members
import server/password_reset
import ./mail_settings { Mailer }

// Keeps someone from waiting for a mail that can't come.
pub fn check_can_send() {
  _ = mail_settings.mailer_and_site_url() catch _ {
    fail calls.forbidden("This site can't send email yet.")
  }
}

// Sends the codes to join until the server stops. `send_links` logs what's wrong with the settings.
pub fn send_codes<D: email_codes.Database>(database: D) {
  (mailer, _) = mail_settings.mailer_and_site_url() catch _ { return }
  email_codes.send_codes(database, (address, code) => send_code(mailer, address, code))
}

// If this fails, it's called again later.
fn send_code(mailer: Mailer, address: smtp.Address, code: Str) {
  message = mailer.message_to(
    address,
    "Your code to join",
    "{code}\n\nEnter that code within an hour. {closing}",
  )

  with mail.Transport = mailer.relay { jobs.require_sent(mail.try_send("", message)) }
}

// Sends the links to choose a password until the server stops.
pub fn send_links<D: members.Database>(database: D) {
  (mailer, site_url) = mail_settings.mailer_and_site_url() catch e {
    logging.warn("nobody can join, be invited or reset a password, since mail can't be sent: {e}")
    return
  }

  with mail.Transport = mailer.relay {
    password_reset.mail_codes(
      mailer.sender.as_str(),
      database,
      code => link_text(site_url, code, "an hour"),
      subject: "Reset your password",
      invitation_text: code => link_text(site_url, code, "a week of being invited"),
      invitation_subject: "You're invited",
    )
  }
}

// A browser doesn't send what follows the # to any server, so the code stays out of access logs.
fn link_text(site_url: Href, code: Str, limit: Str) -> Text {
  link: Href = "{site_url}/reset#{code}"
  "{link}\n\nTo choose a password, open that link within {limit}. {closing}"
}

const closing = "If you didn't expect this email, ignore it.\n"
