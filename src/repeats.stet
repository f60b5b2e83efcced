// Says which of an upload's scans its scanner has sent before.
import sql { Row }
import server/db { Tx }
import ./access { Depot }
import ./counts
import ./entries { Sent }

// A scan is a repeat if its scanner has a saved one with the same identity. With no reading, one
// parcel's scan can be just like the last one's, so `reuses` is how often its number had been
// reused. With a reading, it's 0.
pub data Identity { sent: Sent, reuses: Int }
pub Identity is Row

// Returns the identity that each of these scans would have, if it were saved now.
pub fn identify(edit tx: Tx, scans: [Sent]) -> List<Identity> {
  unread = scans.filter(sent => sent.scanned_at is none)
  reuses = counts.reuses(edit tx, unread.map(sent => copy sent.number))
  scans.map(sent => Identity {
    sent,
    reuses: if sent.scanned_at is none { reuses.get(sent.number) else 0 } else { 0 },
  })
}

// What a scanner has saved that's like the scans of one upload. Each is a repeat, or else was last
// saved before its number's latest reuse.
pub type Earlier { alike: Set<Sent>, repeats: Set<Sent> }

pub fn Earlier.is_repeat(self, sent: Sent) -> Bool { @repeats.has(sent) }
pub fn Earlier.may_be_resent(self, sent: Sent) -> Bool { @alike.has(sent) and not @is_repeat(sent) }

// The caller has locked the depot, so the scanner's saved scans can't change. It hasn't locked the
// numbers, so that a repeat waits for none, and one of them may be reused at any moment. The answer
// is still safe to act on:
// - A reuse never turns a scan into a repeat, since no saved scan has the new count.
// - A repeat writes nothing and doesn't delay a reuse, so it's as if it came just before that.
pub fn look_up(depot: Depot, edit tx: Tx, scanner_id: Int, scans: [Sent]) -> Earlier {
  saved = Set.of(find_saved(depot, edit tx, scanner_id, scans))
  alike = Set.of(saved.map(each => copy each.sent))
  repeats = identify(edit tx, alike.keys()).filter(each => saved.has(each))
  Earlier { alike, repeats: Set.of(repeats.map(each => copy each.sent)) }
}

// Returns the scanner's saved scans that are like one of `batch`. They're found by number, since
// any number of scans may share a key. With `is true`, Postgres makes one pass and not a join,
// which is far slower while it has no statistics.
fn find_saved(depot: Depot, edit tx: Tx, scanner_id: Int, batch: [Sent]) -> List<Identity> {
  numbers = batch.map(sent => copy sent.number)

  // A reading can be in the year 10000, which a list of Moments can't send.
  since_epoch = batch.map(sent => sent.scanned_at.map(at => at - Moment.epoch()))
  tx.all<Identity>("""
    select * from {access.own_scans(depot)}
    where scanner_id = {scanner_id} and number = any({numbers}) and (
      (key, number, kind, coalesce(scanned_at, '-infinity')) in (
        select sent.key, sent.number, sent.kind, coalesce(to_timestamp(0) + sent.since, '-infinity')
        from unnest(
          {batch.map(sent => copy sent.key)}::text[],
          {numbers}::text[],
          {batch.map(sent => sent.kind)}::text[],
          {since_epoch}::interval[]
        ) sent (key, number, kind, since))
    ) is true
    """)
}
