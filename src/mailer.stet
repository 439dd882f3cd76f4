// The relay and the sender for all of the server's email.
import settings
import smtp
import server/mail

pub type Mailer { pub readonly relay: mail.Relay, pub readonly sender: smtp.Address }

pub fn from_settings() -> Mailer {
  sender = settings.parsed("MAIL_FROM", text => smtp.Address.parse(text), "an email address")
    else fail settings.invalid("MAIL_FROM", "it isn't set")

  var relay = mail.relay("SMTP")
  if settings.has("SMTP_LOGIN") { relay = relay.with_login_from_env("SMTP_LOGIN") }
  Mailer { relay, sender }
}

pub fn Mailer.compose(self, to: smtp.Address, subject: Str, text: Str) -> smtp.Mail {
  smtp.Mail {
    sender: smtp.Mailbox { name: "Grain bin watch", address: @sender },
    to: [smtp.Mailbox { name: "", address: to }],
    subject,
    text,
  }
}
