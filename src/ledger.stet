// Keeps what's stored about each tracking number in step with its labels and scans.
import error
import sql { Row }
import server/db { Tx }
import ./access
import ./reuse { LastUse }

// Numbers whose rows this transaction has locked. Whatever writes a number's labels or scans takes
// that lock first, and ends with `rematch`.
pub check Locked { pub readonly numbers: List<Text> }

// Adds the numbers that are new. They're locked in order, so that two callers can't deadlock.
pub fn lock(edit tx: Tx, numbers: [Text]) -> Locked {
  sorted = Set.of(numbers).keys().sorted()
  tx.execute("""
    insert into tracking_number (number) select unnest({sorted}::text[]) on conflict do nothing
    """)
  Locked {
    numbers: tx.all<Text>("""
      select number from tracking_number where number = any({sorted}) order by number for no key update
      """),
  }
}

// Fails with 409 unless each of the numbers may be used at `now`. It doesn't say when one will be
// free, which would tell the caller about someone else's parcel.
pub fn check_free(edit tx: Tx, locked: Locked, now: Moment) {
  taken = tx.all<Text>(
    "select number from tracking_number where number = any({locked.numbers}) and free_at > {now}"
  )
  if not taken.is_empty() {
    fail error.conflict("That number isn't yet safe to use again.", code: "number_not_free")
  }
}

data StoredLabel is Row {
  number: Text,
  registered_at: Moment,
  expires_at: Moment,
  quiet_period: Duration,
}

// Works out again when each number is free.
pub fn rematch(edit tx: Tx, locked: Locked) {
  labels = tx.all<StoredLabel>("""
    select * from {access.all_shipments()} where number = any({locked.numbers}) order by id
    """)
  for number, uses in labels.group_by(label => copy label.number) {
    latest = uses.last() else continue
    free_at = LastUse {
      registered_at: latest.registered_at,
      expires_at: latest.expires_at,
      quiet_period: latest.quiet_period,
      is_delivered: false,
      uploads: [],
    }.free_at()

    tx.execute("update tracking_number set free_at = {free_at} where number = {number}")
  }
}
