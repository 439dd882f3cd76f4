// Removes a deleted bin's rows a batch at a time, since years of readings won't fit in one change.
import server/http
import server/jobs
import server/saved_state { Tx }
import ./state { BinKey, State, database }

const batch_size = 2_000

pub fn add_background_work(edit router: http.Router<Text>) {
  database.background(edit router, operator => {
    jobs.when_due(
      database,
      state => state.deleted_bins.times(it => it.purge),
      (state, tx, key) => {
        tx.act_for(operator, key.0)
        purge_batch(edit state, edit tx, key)
      },
    )
  })
}

fn purge_batch(edit state: State, edit tx: Tx, key: BinKey) {
  // A new table won't compile until it's listed here.
  State { bins: _, deleted_bins: _, scans: _, hotspots: _, alerts: _, last_reads: _, notices: _ } =
    state

  if state.bins.has(key) { panic("a deleted bin's id is never used again") }
  tx.allow_when_full()
  removed = state.hotspots.remove_range(:under(key), batch_size).size
    + state.scans.remove_range(:under(key), batch_size).size
    + state.alerts.remove_range(:under(key), batch_size).size
    + state.last_reads.remove_range(:under(key), batch_size).size

  if removed == 0 {
    state.notices.remove(key)
    state.deleted_bins.remove(key)
    tx.log_after_commit("purged a deleted bin")
  } else {
    _ = state.deleted_bins.update(key, due => { due += 1ms })
  }
}
