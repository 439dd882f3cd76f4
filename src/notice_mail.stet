// Emails each notice to its farmer, at most once. A job names only its bin, and each try works out
// the notice afresh.
import json { Json }
import settings
import tasks
import server/http
import server/jobs
import server/mail
import server/rules
import server/saved_state { Operator, Tx }
import server/store
import ./mailer { Mailer }
import ./notice { Draft, Notices }
import ./silence
import ./state { BinKey, State, database }

data Email { farm: Text, bin: Text }
Email is Json { is_saved = true }

data Emails {}

Emails is jobs.Queue {
  name = "notice_emails"
  Value = Email
}

pub fn add_background_work(edit router: http.Router<Text>) {
  database.background(edit router, operator => {
    Emails {}.run(
      database,
      :one_peer,
      job => send(operator, (job.value.farm, job.value.bin)),
      (state, tx, email, _) => {
        tx.act_for(operator, email.farm)
        _ = state.notices.update((email.farm, email.bin), row => { row.is_waiting = false })
      },
      mailer.retrying,
    )
  })
}

// Queues a notice if one is due. A bin has one job at most, so its tries never overlap.
pub fn check(operator: Operator, key: BinKey) {
  mend_dates(operator, key)
  snapshot = database.state()
  now = Clock.now()
  is_needed = store.read_state(snapshot, state => {
    not state.notices_of(key).is_waiting and due_notice(state, key, now) is not none
  })

  if not is_needed { return }
  database.change(rules.no_caller(), (state, tx) => {
    tx.act_for(operator, key.0)
    notices = state.notices_of(key)
    if state.bins.has(key) and not notices.is_waiting {
      state.notices.put(key, Notices { ..notices, is_waiting: true })
      Emails {}.add(edit tx, key.0, Email { farm: key.0, bin: key.1 })
    }
  })
}

// A clock that was ahead may have dated a notice, or the bin itself. Either would hold back notices
// until that date came.
fn mend_dates(operator: Operator, key: BinKey) {
  snapshot = database.state()
  now = Clock.now()
  if not store.read_state(snapshot, state => has_future_date(state, key, now)) { return }
  database.change(rules.no_caller(), (state, tx) => {
    tx.act_for(operator, key.0)
    redate(edit state, key, tx.now)
  })
}

fn has_future_date(state: State, key: BinKey, now: Moment) -> Bool {
  (state.bins.get(key)?.added_at is some(added) and added > now)
    or state.notices_of(key).handed_over.any(notice => notice.at > now)
}

fn redate(edit state: State, key: BinKey, now: Moment) {
  claim not (state.bins.row(key)?.added_at is some(added) and added > now)

  // Whatever their dates were, none of the notices holds a silent sensor back for over a week.
  claim if state.notices.row(key) is some(notices) {
    every later: Moment {
      if later - now >= 7 * 24h {
        not (notices.last_at() is some(last) and later - last < 24h)
          and every watch: silence.Watch {
            notice.is_due(watch, notices, later) == (watch.is_silent and not watch.is_muted)
          }
      }
    }
  }

  _ = state.notices.update(key, notices => { notices = notices.redated(now) })
  _ = state.bins.update(key, bin => { bin.added_at = bin.added_at.map(added => min(added, now)) })
}

fn due_notice(state: State, key: BinKey, now: Moment) -> Draft? {
  claim if result is some(draft) { names_only_silent(draft, state, key, now) }

  bin = try state.bins.get(key)
  notice.draft(bin, silence.list(state, key, bin, now), state.notices_of(key), now)
}

fn send(operator: Operator, key: BinKey) {
  snapshot = database.state()
  now = Clock.now()
  (draft, text, previous) = store.read_state(snapshot, state => {
    due = try due_notice(state, key, now)
    some((due, due.text(state.bin(key)), state.notices_of(key)))
  }) else return

  to = mailer.address_of(key.0) else return
  given = settings.Given<Mailer>.get()

  // The text can differ from try to try, so they mustn't share a message id.
  verdict = mail.try_send_smtp_if(
    given.relay,
    "",
    given.compose(to, draft.subject(), text),
    confirm: () => database.change(rules.no_caller(), (state, tx) => {
      tx.act_for(operator, key.0)
      hand_over(edit state, key, draft, tx.now)
    }),
  )

  match verdict {
    :done(_) => {}
    :outcome_unknown(e) => Log.line("a notice may not have been sent: {e}")
    :retry(e) | :busy(e) | :give_up(e, _) => {
      tasks.uncanceled(10s, () => database.change(rules.no_caller(), (state, tx) => {
        tx.act_for(operator, key.0)
        take_back(edit state, key, previous)
      }))

      fail e
    }
  }
}

// This runs at the last moment, and the relay drops the email unless it returns true. If the email
// has gone out of date while the relay was slow, the next try writes another.
fn hand_over(edit state: State, key: BinKey, written: Draft, now: Moment) -> Bool {
  claim if result { names_only_silent(written, old state, key, now) }
  claim if result { state.notices.row(key)?.last_at() == now } else { identical(state, old state) }

  // Nothing that a trend, an alert or a hotspot's email goes by is touched.
  claim identical(state, State { ..old state, notices: state.notices })

  if due_notice(state, key, now) != written { return false }
  var notices = state.notices_of(key)
  notices.add(written, now)
  state.notices.put(key, notices)
  true
}

// The relay doesn't have this try's email, so it mustn't count, if it got as far as the handover.
// `previous` is the bin's notices before the try, though a check may have redated them since.
fn take_back(edit state: State, key: BinKey, previous: Notices) {
  var notices = state.notices_of(key)
  last = notices.last_at() else return
  if notices.handed_over == previous.redated(last).handed_over { return }
  if not notices.is_waiting { panic("a bin is waiting for as long as it has a job") }
  _ = notices.handed_over.pop()
  state.notices.put(key, notices)
}

// ## What the claims mean

// No sensor that it names is muted or has been in the air lately, or has a recent `last_read_at`.
spec fn names_only_silent(draft: Draft, state: State, key: BinKey, now: Moment) -> Bool {
  state.bins.row(key) is some(bin) and not draft.named.is_empty() and every watch in draft.named {
    watch.is_silent and not watch.is_muted and silence.is_true(watch, state, key, bin, now)
  }
}
