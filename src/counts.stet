// What an upload has to know about its numbers, whichever depots and shippers have used them.
import sql { Row }
import server/db { Tx }
import ./access
import ./locks { Locked }

data Count is Row { number: Text, total: Int }

fn by_number(counts: [Count]) -> Map<Text, Int> {
  Map.of(counts, count => (copy count.number, count.total))
}

// Returns how many scans each number has had since its latest label, unless that's none.
pub fn recent_scans(edit tx: Tx, locked: Locked) -> Map<Text, Int> {
  by_number(tx.all<Count>("""
    select number, count(*) as total from {access.all_scans()}
    where number = any({locked.numbers}) and not exists (
      select 1 from {access.all_shipments()}
      where shipment.number = scan.number and shipment.registered_at > scan.received_at)
    group by number
    """))
}

// Returns how often each number has been reused, unless that's never. A first label isn't a reuse.
pub fn reuses(edit tx: Tx, numbers: [Text]) -> Map<Text, Int> {
  if numbers.is_empty() { return Map() }
  by_number(tx.all<Count>("""
    select number, count(*) - 1 as total from {access.all_shipments()}
    where number = any({numbers}) group by number having count(*) > 1
    """))
}
