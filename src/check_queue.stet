// Runs checks in the background, with the farms taking turns. A bin is checked after each change
// that could affect it, and hourly, since its window moves with the clock.
//
// The queue is only in memory. Every bin is also checked at startup, so a restart loses nothing.
import runtime
import sha256
import tasks
import server/http
import server/rules
import server/saved_state { Operator }
import server/store
import server/work_queue
import ./checking
import ./last_reads
import ./notice_mail
import ./state { BinKey, database }

pub locked port Checks = work_queue.Queue<BinKey, ()>

// The bins that are in the queue. A burst of uploads adds its bin only once.
pub type WaitingBins { keys: Set<BinKey> = Set() }

pub fn WaitingBins.new() -> WaitingBins { WaitingBins {} }
fn WaitingBins.add(edit self, key: BinKey) -> Bool { @keys.add(key) }
fn WaitingBins.remove(edit self, key: BinKey) { _ = @keys.swap_remove(key) }
fn WaitingBins.clear(edit self) { @keys = Set() }

pub locked port Waiting = WaitingBins { add, remove, clear }

// No bin takes two places, so this is more than the store has room for.
pub const capacity = 100_000_000

pub fn add_background_work(edit router: http.Router<Text>) {
  // With one worker, a bin's checks are saved in the order that they were made.
  database.background(
    edit router,
    operator => work_queue.worker(Checks, key => check(operator, key)),
  )
  router.background(request_all_hourly)
}

// This doesn't fail, since what led to it has been saved, and the hourly round will catch up.
pub fn request(key: BinKey) {
  if not Waiting.add(key) { return }
  callers_tenant = runtime.tenant()
  runtime.set_tenant(tenant_of(key.0))
  work_queue.add(Checks, key) catch e {
    Waiting.remove(key)
    Log.line("couldn't queue a check: {e}")
  }

  runtime.set_tenant(callers_tenant)
}

// A farm has the same turn, whether its farmer, its reader or the clock asked for the check.
fn tenant_of(farm: Str) -> Int {
  1 + Int(sha256.sha256(farm).be32(0) else panic("a hash has 32 bytes"))
}

fn request_all_hourly() {
  loop {
    // A job that failed before it began, as when memory was short, would have left its bin here,
    // and that bin would never be checked again.
    if Checks.waiting() == 0 { Waiting.clear() }
    for key in store.read_state(database.state(), state => state.bins.all().keys()) {
      request(key)
      if not tasks.yield_now() { return }
    }

    if tasks.sleep(1h) is not :woke { return }
  }
}

fn check(operator: Operator, key: BinKey) {
  // This comes before the read, so a change that the read misses can queue the bin again.
  Waiting.remove(key)
  check_trends(operator, key)
  complete_summaries(operator, key)
  notice_mail.check(operator, key)
}

fn check_trends(operator: Operator, key: BinKey) {
  snapshot = database.state()
  now = Clock.now().round_down(1ms)  // like the time of the change that saves it
  findings = store.read_state(snapshot, state => checking.examine(state, key, now)) else return
  database.change(rules.no_caller(), (state, tx) => {
    tx.act_for(operator, key.0)
    checking.save(edit state, edit tx, key, findings)
  })
}

// This has work to do only at a bin's first check, or its first since summaries have been kept.
fn complete_summaries(operator: Operator, key: BinKey) {
  now = Clock.now().round_down(1ms)
  found = store.read_state(database.state(), state => last_reads.find_missing(state, key, now))
  if found.is_empty() { return }
  database.change(rules.no_caller(), (state, tx) => {
    tx.act_for(operator, key.0)
    last_reads.complete(edit state, key, found)
  })
}
