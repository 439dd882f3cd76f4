// Emails each alert to its farmer, at most once.
import json { Json }
import settings
import smtp
import tasks
import server/http
import server/jobs
import server/mail
import server/rules
import server/saved_state { Operator, Tx }
import server/store
import ./alert { Delivery }
import ./check_queue
import ./correcting
import ./mailer { Mailer }
import ./state { AlertKey, State, database }

data Email { farm: Text, bin: Text, alert: Text }
Email is Json { is_saved = true }

data Emails {}

Emails is jobs.Queue {
  name = "alert_emails"
  Value = Email
}

pub fn add_background_work(edit router: http.Router<Text>) {
  database.background(edit router, operator => {
    Emails {}.run_calls(database, :one_peer, job => send(operator, job), mailer.retrying)
  })
}

// Call this in the change that saves the alert.
pub fn queue(edit tx: Tx, key: AlertKey) {
  (farm, bin, id) = key
  Emails {}.add(edit tx, farm, Email { farm, bin, alert: id })
}

fn send(operator: Operator, job: jobs.Job<Email>) {
  key = (job.value.farm, job.value.bin, job.value.alert)
  correct(operator, key)
  message = compose(key) else return
  relay = settings.Given<Mailer>.get().relay
  verdict = mail.try_send_smtp_if(
    relay,
    job.idempotency_key,
    message,
    confirm: () => hand_over(operator, key),
  )

  match verdict {
    :done(_) => settle(operator, key, :sent)
    :outcome_unknown(e) => Log.line("an alert's email may not have been sent: {e}")
    :retry(e) | :busy(e) | :give_up(e, _) => {
      // The relay doesn't have it, so another try can't make a second copy.
      settle(operator, key, :waiting)
      fail e
    }
  }
}

// Brings the alert into line with any levels that were recorded late.
fn correct(operator: Operator, key: AlertKey) {
  correction =
    store.read_state(database.state(), state => correcting.examine(state, key)) else return
  database.change(rules.no_caller(), (state, tx) => {
    tx.act_for(operator, key.0)
    correcting.save(edit state, key, correction)
  })

  // A sensor that the alert no longer names may have begun to warm since.
  check_queue.request((key.0, key.1))
}

// Returns none if the email is no longer wanted.
fn compose(key: AlertKey) -> smtp.Mail? {
  (farm, bin_id, _) = key
  (subject, text) = try store.read_state(database.state(), state => {
    (bin, found) = (try state.bins.get((farm, bin_id)), try state.alerts.get(key))
    if found.email is :waiting { some((alert.subject(bin), found.text(bin))) } else { none }
  })

  settings.Given<Mailer>.get().compose(try mailer.address_of(farm), subject, text)
}

// This runs at the last moment, and the relay drops the email unless it returns true. If a late
// level has only just come in, the next try corrects the alert.
fn hand_over(operator: Operator, key: AlertKey) -> Bool {
  database.change(rules.no_caller(), (state, tx) => {
    tx.act_for(operator, key.0)
    begin_sending(edit state, key)
  })
}

fn begin_sending(edit state: State, key: AlertKey) -> Bool {
  // It goes exactly when it's waiting and no late level may undo it, and is then no longer waiting.
  claim result
    == ((old state.alerts).row(key) is some(was)
      and was.email is :waiting
      and (old state.bins).row((key.0, key.1)) is some(bin)
      and not bin.history.is_revised(was.fills_revision, was.at))
  claim if result { state.alerts.row(key)?.email == :unconfirmed }
  claim if not result { identical(state, old state) }

  (farm, bin_id, _) = key
  bin = state.bins.get((farm, bin_id)) else return false
  found = state.alerts.get(key) else return false
  if found.email is not :waiting { return false }
  if bin.history.is_revised(found.fills_revision, found.at) { return false }
  state.alerts.update(key, marked => { marked.email = :unconfirmed })
}

// Records the relay's answer, if the email got as far as being handed over.
fn settle(operator: Operator, key: AlertKey, outcome: Delivery) {
  tasks.uncanceled(10s, () => database.change(rules.no_caller(), (state, tx) => {
    tx.act_for(operator, key.0)
    if state.alerts.get(key)?.email == :unconfirmed {
      _ = state.alerts.update(key, found => { found.email = outcome })
    }
  }))
}
