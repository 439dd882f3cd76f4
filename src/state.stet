// The stored data, and the rules that every change has to follow.
import error
import server/saved_state { Tx }
import server/store
import ./bin { Bin }
import ./scans { Scan }

// A farm's id, which is its account's, and the bin's. Every row's key begins with these, so a route
// that builds its key from the caller can't find another farm's rows.
pub type BinKey = (Text, Text)

// The farm, the bin, the cable's position in the bin, and the time.
pub type ScanKey = (Text, Text, Int, Moment)

pub type State {
  pub bins: store.Table<BinKey, Bin> = store.Table(),
  pub scans: store.Table<ScanKey, Scan, store.OnDisk> = store.Table(),
}

pub State is store.Tables

pub const database = saved_state.Database<State>.new()

const max_bins = 200
const max_scans = 10_000_000

// Another farm's bin gets 404, like one that doesn't exist.
pub fn State.bin(self, key: BinKey) -> Bin { error.found(@bins.get(key)) }

// Deletes a closed account's rows. The library calls it as that farm.
pub fn State.remove_farm(edit self, edit tx: Tx, _farm: Str) {
  State { bins: _, scans: _ } = self  // A new table won't compile until it's listed here.
  _ = @bins.remove_range(:under(tx.user_id))
  _ = @scans.remove_range(:under(tx.user_id))
}

pub State is saved_state.Stored {
  keeps_members = true

  fn rules(before: State, after: State, edit tx: Tx) {
    State { bins, scans } = after  // A new table won't compile until it's listed here.

    only_own_rows = bins.all_changes(before.bins, ((farm, _), _, _) => farm == tx.user_id)
      and scans.all_changes(before.scans, ((farm, _, _, _), _, _) => farm == tx.user_id)
    tx.guard_rule("a farm can change only its own rows", only_own_rows)

    tx.guard_rule(
      "a farm has at most 200 bins",
      bins.count_under(tx.user_id) <= max_bins,
      message: "You have too many bins.",
    )

    tx.guard_rule(
      "a farm has at most 10,000,000 scans",
      scans.count_under(tx.user_id) <= max_scans,
      message: "You have too many readings.",
    )
  }
}
