// A clock period, a travel time or a withdrawal may affect millions of numbers, and matches them
// all afresh in its one transaction.
import sql { Row }
import server/db { Tx }
import server/http
import ./ledger
import ./locks { Locked }

pub const limits = http.Options { time_limit: 30m, cpu: ledger.matching_cpu }

// A number that a correction affects.
pub data Affected is Row { number: Text }

// How many numbers are read at a time, where there may be more than fit in memory. `page_size`
// below is always this, except in a test, which passes a small one to reach the end of a page.
pub const max_page_size = 50_000

// Locks the numbers and matches them afresh.
pub fn rematch_all(edit tx: Tx, affected: sql.Rows<Affected>, page_size: Int = max_page_size) {
  claim if succeeds { ledger.has_rematched_each() }

  change_all(edit tx, affected, (_, _) => {}, page_size)
}

// Locks the numbers, lets `change` write their scans, and matches them afresh. They're read a page
// at a time. The pages are in order, and so the locks are too.
pub fn change_all(
  edit tx: Tx,
  affected: sql.Rows<Affected>,
  change: fn(edit Tx, Locked),
  page_size: Int = max_page_size,
) {
  claim if succeeds { ledger.has_rematched_each() }

  var done_to = ""
  loop {
    page = tx.all<Text>(
      "select number from {affected} where number > {done_to} order by number limit {page_size}"
    )
    for numbers in page.chunks(locks.max_locked) {
      locked = locks.lock(edit tx, numbers)
      change(edit tx, locked)
      ledger.rematch(edit tx, locked)
    }

    if page.size < page_size { return }
    done_to = page.last() else return
  }
}
