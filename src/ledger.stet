// Keeps what's stored about each tracking number in step with its labels and scans.
import server/db { Tx }
import ./locks { Locked }
import ./matching
import ./reuse
import ./rows { Batch, Count, Placement }

// For each route that calls `rematch`. One busy number can take longer than a route usually may.
pub const matching_cpu = 5s

// Whether a change has matched afresh whatever numbers it locked.
pub spec fn has_rematched_each() -> Bool {
  after locks.lock(_, _) returned locked { rematch(_, locked) returned _ }
}

// Whether a change has locked some numbers, and then matched them afresh.
pub spec fn has_rematched() -> Bool { locks.lock returned _ and has_rematched_each() }

// Matches all of these numbers' scans afresh, and works out again when each number is free.
pub fn rematch(edit tx: Tx, locked: Locked) {
  for numbers in batches(rows.count_scans(edit tx, locked.numbers), max_scans: 2000) {
    batch = rows.load(edit tx, numbers)
    for number in numbers { rematch_number(edit tx, number, batch) }
  }
}

// Splits the numbers so that only a few thousand scans are loaded, or matched without a wait, at a
// time. A number that has more than `max_scans` is a batch by itself.
fn batches(counts: [Count], max_scans: Int) -> List<List<Text>> {
  var done = List<List<Text>>(), batch = List<Text>(), scans = 0
  for count in counts {
    if not batch.is_empty() and scans + count.scans > max_scans {
      done.push(replace(edit batch, []))
      scans = 0
    }

    batch.push(count.number)
    scans += count.scans
  }

  if not batch.is_empty() { done.push(batch) }
  done
}

fn rematch_number(edit tx: Tx, number: Str, batch: Batch) {
  labels = batch.labels.get(number) else []
  stored = batch.scans.get(number) else []
  scans = stored.map(scan => scan.corrected(batch.periods))
  matches = matching.match_all(labels.map(each => each.label), scans, batch.network)
  for index, found in matches {
    placement = Placement.of(scans[index], found)
    if placement != stored[index].placement {
      rows.save_placement(edit tx, stored[index].id, placement)
    }
  }

  latest = labels.last() else return
  rows.save_free_at(edit tx, number, reuse.free_at(latest.label, latest.refused_at, scans, matches))
}
