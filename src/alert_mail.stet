// Emails each alert to its farmer, at most once.
import json { Json }
import settings
import smtp
import tasks
import server/http
import server/jobs
import server/mail
import server/rules
import server/saved_state { Operator, Tx }
import server/store
import ./alert { Delivery }
import ./mailer { Mailer }
import ./state { AlertKey, database }

data Email { farm: Text, bin: Text, alert: Text }
Email is Json { is_saved = true }

data Emails {}

Emails is jobs.Queue {
  name = "alert_emails"
  Value = Email
}

// An open hotspot gets no other email, so this one is never given up. That includes a refusal that
// sounds final, which is how some relays word a sending limit.
const retrying = jobs.Options {
  waits: jobs.doubling(1s, 1h),
  give_up: :not_ever,
  try_timeout: mail.try_timeout,
}

pub fn add_background_work(edit router: http.Router<Text>) {
  database.background(edit router, operator => {
    Emails {}.run_calls(database, :one_peer, job => send(operator, job), retrying)
  })
}

// Call this in the change that saves the alert.
pub fn queue(edit tx: Tx, key: AlertKey) {
  (farm, bin, id) = key
  Emails {}.add(edit tx, farm, Email { farm, bin, alert: id })
}

fn send(operator: Operator, job: jobs.Job<Email>) {
  key = (job.value.farm, job.value.bin, job.value.alert)
  message = compose(key) else return
  relay = settings.Given<Mailer>.get().relay
  verdict = mail.try_send_smtp_if(relay, job.idempotency_key, message, confirm: () => {
    advance(operator, key, :waiting, :unconfirmed)
  })

  match verdict {
    :done(_) => _ = tasks.uncanceled(10s, () => advance(operator, key, :unconfirmed, :sent))
    :outcome_unknown(e) => Log.line("an alert's email may not have been sent: {e}")
    :retry(e) | :busy(e) | :give_up(e, _) => {
      // The relay doesn't have it, so another try can't make a second copy.
      _ = tasks.uncanceled(10s, () => advance(operator, key, :unconfirmed, :waiting))
      fail e
    }
  }
}

// Returns none if the email is no longer wanted.
fn compose(key: AlertKey) -> smtp.Mail? {
  (farm, bin_id, _) = key
  (subject, text) = try store.read_state(database.state(), state => {
    (bin, found) = (try state.bins.get((farm, bin_id)), try state.alerts.get(key))
    if found.email is :waiting { some((alert.subject(bin), found.text(bin))) } else { none }
  })

  farmer = try database.members().get(farm)
  to = smtp.Address.parse_international(farmer.name) else panic("a code was mailed to it")
  settings.Given<Mailer>.get().compose(to, subject, text)
}

// Returns false, and changes nothing, unless the email was at `from`.
fn advance(operator: Operator, key: AlertKey, from: Delivery, to: Delivery) -> Bool {
  database.change(rules.no_caller(), (state, tx) => {
    tx.act_for(operator, key.0)
    if state.alerts.get(key)?.email != from { return false }
    state.alerts.update(key, found => { found.email = to })
  })
}
