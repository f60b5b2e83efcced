// Drawn uploads, against a plain list of what each scanner has sent.
import keys
import server/scenarios
import ./scenes { Site, add_scanner, add_site, admin, hour, with_server }

with scenarios, Keys, keys.KeyChecks = scenes.fake_keys()

// Each part has few values, so that scans are often alike in all but one.
data Drawn { is_key_1: Bool, is_a1: Bool, is_delivery: Bool, is_late: Bool? }

fn Drawn.sent(self) -> scenes.Sent {
  scenes.Sent {
    key: if @is_key_1 { "1" } else { "2" },
    number: if @is_a1 { "A1" } else { "B2" },
    kind: if @is_delivery { "delivered" } else { "arrived" },
    scanned_at: @is_late.map(is_late => hour(if is_late { -2 } else { -3 })),
  }
}

data DrawnUpload { is_gate: Bool, entries: List<Drawn> } where entries.size <= 12
type DrawnUploads = List<DrawnUpload> where it.size <= 5

data Kept is Json { scanner_id: Int, number: Text, kind: Text, scanned_at: Moment? }

test "each scan is kept exactly once, whatever its key and however often it's sent" (
  uploads: DrawnUploads,
) {
  set_time_limit(5m)
  with_server(() => {
    dock = add_site("Leeds")
    gate = Site { ..dock, scanner_id: add_scanner(dock.depot_id, "gate").int_at("id") }
    var saved = List<(Int, scenes.Sent)>()
    for drawn in uploads + uploads {
      site = if drawn.is_gate { gate } else { dock }
      scans = drawn.entries.map(entry => entry.sent())
      var expected = List<Text>()
      for sent in scans {
        expected.push(if saved.has((site.scanner_id, sent)) { "repeat" } else { "saved" })
        saved.push_unique((site.scanner_id, sent))
      }

      expect site.upload(scans).json_at("results") == json.encode(expected)
    }

    // With no label, each of them is in review.
    expect json.decode<List<Kept>>(admin().get("/review?limit=100").json_at("items"))
      == saved.map(((scanner_id, sent)) => Kept {
        scanner_id,
        number: sent.number,
        kind: sent.kind,
        scanned_at: sent.scanned_at,
      })
  })
}
