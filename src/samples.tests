// A small carrier, and a number that it has used twice, for the tests of the rules.
import ./hours { hour }
import ./labels { Label }
import ./scans { Kind, Scan, Timing }
import ./travel { Network, Sighting }

pub const leeds = 1
pub const york = 2
pub const paris = 3

pub const network = Network {
  least_times: Map.of_pairs([((leeds, york), 1h), ((leeds, paris), 6h), ((york, paris), 7h)]),
}

pub const first = Label { id: 1, registered_at: hour(0), expires_at: hour(100), quiet_period: 250h }

pub const second = Label {
  id: 2,
  registered_at: hour(200),
  expires_at: hour(300),
  quiet_period: 250h,
}

pub fn seen(depot_id: Int, n: Int) -> Sighting { Sighting { depot_id, at: hour(n) } }

// A scan that was uploaded after both labels had expired, and before the second was its quiet
// period old.
pub fn scan_in(depot_id: Int, hours: [Int], kind: Kind = :arrived) -> Scan {
  Scan { depot_id, kind, timing: Timing.of(hours.map(n => hour(n))), received_at: hour(400) }
}
