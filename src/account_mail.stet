// The mail that brings someone a code with which to choose a password.
import settings
import smtp
import server/mail
import server/password_reset
import ./state { database }

pub fn sender_from_settings() -> Text {
  address = settings.parsed("MAIL_FROM", text => smtp.Address.parse(text), "an email address")
    else fail settings.invalid("MAIL_FROM", "set it to the address that mail is sent from")
  address.as_str()
}

pub fn relay_from_settings() -> mail.Relay {
  relay = mail.relay("SMTP")
  if settings.has("SMTP_LOGIN") { relay.with_login_from_env("SMTP_LOGIN") } else { relay }
}

// Runs until the server stops.
pub fn send_queued(sender: Str) {
  password_reset.mail_codes(
    sender,
    database,
    code => reset_text(code),
    subject: "Reset your restock password",
    lifetime: 1h,
    invitation_lifetime: 24h * 7,
    invitation_text: code => invitation_text(code),
    invitation_subject: "Choose your restock password",
  )
}

fn reset_text(code: Str) -> Text {
  """
    Use this code within an hour to choose a new password for the store's restock lists. If you
    didn't ask for it, ignore this mail.

    Code: {code}
    """
}

fn invitation_text(code: Str) -> Text {
  """
    Your manager has added you to the store's restock lists. Use this code within a week to choose
    your password.

    Code: {code}
    """
}
