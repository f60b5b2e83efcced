// The locks that put writers in order, since the database runs at read committed.
import server/db { Tx }
import ./access

// Keeps these depots from uploading until the commit, so that a correction can't miss a scan that's
// on its way in. Lock depots before numbers.
pub fn lock_depots(edit tx: Tx, ids: [Int]) {
  _ = tx.all<Int>(
    "select id from {access.all_depots()} where id = any({ids}) order by id for no key update"
  )
}

pub spec fn has_locked_depot(id: Int) -> Bool {
  any lock_depots(_, ids) returned _ { ids.has(id) }
}

// Numbers whose rows this transaction has locked. Whatever writes a number's labels or scans takes
// that lock first, and ends with `ledger.rematch`.
pub check Locked { pub readonly numbers: List<Text> }

pub spec fn has_locked(number: Str) -> Bool {
  any lock(_, numbers) returned _ { numbers.has(number) }
}

// However many numbers a change affects, it only works on this many at a time.
pub const max_locked = 500

// Adds the numbers that are new. They're locked in order, so that two callers can't deadlock.
pub fn lock(edit tx: Tx, numbers: [Text]) -> Locked {
  proved require numbers.size <= max_locked

  sorted = Set.of(numbers).keys().sorted()
  tx.execute("""
    insert into tracking_number (number) select unnest({sorted}::text[]) on conflict do nothing
    """)
  Locked {
    numbers: tx.all<Text>("""
      select number from tracking_number where number = any({sorted}) order by number for no key update
      """),
  }
}
