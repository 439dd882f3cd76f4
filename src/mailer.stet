// The relay and the sender for all of the server's email.
import settings
import smtp
import tasks
import server/jobs
import server/mail
import ./state { database }

pub type Mailer { pub readonly relay: mail.Relay, pub readonly sender: smtp.Address }

// An open hotspot gets no other email, so an alert is never given up, and nor is a notice. That
// includes a refusal that sounds final, which is how some relays word a sending limit. Nor does a
// try have a limit on CPU time, since the next would have just as much to do.
pub const retrying = jobs.Options {
  waits: jobs.doubling(1s, 1h),
  give_up: :not_ever,
  try_timeout: mail.try_timeout,
  limits: tasks.Limits { cpu: :total(forever) },
}

pub fn from_settings() -> Mailer {
  sender = settings.parsed("MAIL_FROM", text => smtp.Address.parse(text), "an email address")
    else fail settings.invalid("MAIL_FROM", "it isn't set")

  var relay = mail.relay("SMTP")
  if settings.has("SMTP_LOGIN") { relay = relay.with_login_from_env("SMTP_LOGIN") }
  Mailer { relay, sender }
}

pub fn Mailer.compose(self, to: smtp.Address, subject: Str, text: Str) -> smtp.Mail {
  smtp.Mail {
    sender: smtp.Mailbox { name: "Grain bin watch", address: @sender },
    to: [smtp.Mailbox { name: "", address: to }],
    subject,
    text,
  }
}

// Returns none if the farm's account has been closed.
pub fn address_of(farm: Str) -> smtp.Address? {
  farmer = try database.members().get(farm)
  smtp.Address.parse_international(farmer.name) else panic("a code was mailed to it")
}
