// Reads an upload's body one entry at a time, so that a fault in one can't reach the others.
// A check-in's body is read here too, since its clock is a reading like a scan's.
import error
import json { Json }
import sql { Row }
import ./inputs { Name, Number }
import ./scans { Kind }

// `key` is the scanner's own name for the scan, and `scanned_at` is what its clock showed. A key
// can come round again, so a scan can only repeat another if they're alike in every field.
pub data Sent { key: Name, number: Number, kind: Kind, scanned_at: Moment? }
pub Sent is Row

// A scan with a bad reading is taken to have none.
pub type Entry = scan(Sent, has_bad_reading: Bool) | invalid

type Batch = List<json.RawJson> where it.size <= 500, "can have at most 500 scans"
data Upload is Json { scans: Batch? }

// A strict reader would refuse the whole body for one part that has a name twice.
const lenient = json.Options { from_request: true, allow_duplicates: true, keep_deeper_raw: true }

// Fails with 400 unless the body is JSON with a list of scans, whatever those are like.
pub fn read(body: [u8]) -> List<Entry> {
  claim if succeeds { result.size <= 500 }

  upload = json.parse_with(body, lenient)
  scans = error.check_field("scans", upload.root().decode<Upload>().scans, "is needed")
  check_only_field(upload, "scans")
  scans.map(entry => read_entry(entry.text()) catch _ { :invalid })
}

// Fails with 400 unless the body is a JSON object with nothing but a clock, whatever that's like.
pub fn read_clock(body: [u8]) -> Moment? {
  check_in = json.parse_with(body, lenient)
  clocks = check_in.root().entries().filter(member => member.name == "clock")
  check_only_field(check_in, "clock")
  if clocks is [only] { read_time(only.value) } else { none }
}

fn check_only_field(body: json.Doc, name: Str) {
  body.deny_unknown_names([name]) catch e {
    fail e.copy_path_to(error.bad_request("isn't a known field", code: "unknown_name"))
  }
}

// The database can't store a NUL.
type ScanKey = Name where not it.bytes.has(0)

data Required is Json { key: ScanKey, number: Number, kind: Kind }

// Fails if anything but the reading is at fault.
fn read_entry(text: Str) -> Entry {
  entry = json.parse_with(text, json.Options { allow_duplicates: true, keep_deeper_raw: true })
  entry.deny_unknown_names(["key", "number", "kind", "scanned_at"])
  Required { key, number, kind } = entry.root().decode_strict<Required>(ignores_unknown_names: true)

  readings = entry.root().entries().filter(member => member.name == "scanned_at")
  scanned_at = if readings is [only] { read_time(only.value) } else { none }
  has_bad_reading = scanned_at is none and readings.any(member => member.value.has_value())
  :scan(Sent { key, number, kind, scanned_at }, has_bad_reading)
}

// The start of the year 0. An offset can put a reading before that, but it couldn't be saved.
const earliest_time = Moment.from_seconds(-62_167_219_200)

fn read_time(reading: json.Node) -> Moment? {
  at = reading.decode_strict<Moment>() catch _ { return none }
  if at >= earliest_time { at } else { none }
}
