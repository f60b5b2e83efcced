// Redoes the matches that an earlier build stored under other rules.
import server/db
import ./corrections { max_page_size }
import ./ledger
import ./locks

// Matches afresh the numbers that a migration listed. If it's stopped, the next start carries on.
pub fn rematch_stale() {
  loop {
    page = db.all<Text>("select number from stale_number order by number limit {max_page_size}")
    if page.is_empty() { return }
    for numbers in page.chunks(locks.max_locked) {
      db.transaction(tx => {
        locked = locks.lock(edit tx, numbers)
        ledger.rematch(edit tx, locked)
        tx.execute("delete from stale_number where number = any({numbers})")
      })
    }
  }
}
