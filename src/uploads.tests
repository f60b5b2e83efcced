// Uploads, through the whole server. Drawn ones are checked against a plain list of what each
// scanner has sent.
import keys
import random { Rng }
import server/scenarios { day }
import server/test_db
import ./hours { day_50, hour }
import ./scenes {
  Site, Triangle, add_account, add_site, admin, event, events, first_label, first_trip, history,
  listed_scans, pass, places, register, reuse_at, set_clock, triangle, with_server,
}

with scenarios, Keys, keys.KeyChecks = scenes.fake_keys()

// ## Repeats, bad entries and full numbers

test "a scan is kept once, and only its own depot can upload it" {
  with_server(() => {
    (leeds, paris) = (add_site("Leeds"), add_site("Paris"))
    sent = scenes.Sent { key: "k", scanned_at: hour(-5) }
    other = scenes.Sent { ..sent, number: "B2" }
    expect leeds.upload([sent, sent, other]).json_at("results") == `["saved","repeat","saved"]`
    expect leeds.upload([other, sent]).json_at("results") == `["repeat","repeat"]`
    expect places() == ["no_fit"] and places("B2") == ["no_fit"]
    expect Site { ..leeds, client: paris.client }.upload([sent]).status() == 404
    expect Site { ..leeds, client: admin() }.upload([sent]).status() == 403
  })
}

test "a repeat has the same scanner, key, kind and reading, however its time is written" {
  with_server(() => {
    leeds = add_site("Leeds")
    gate = leeds.add_gate()
    for (site, kind, at, result) in [
      (leeds, "arrived", "2027-03-01T08:00:00.1234567Z", "saved"),
      (leeds, "arrived", "2027-03-01T08:00:00.1234567Z", "repeat"),
      (leeds, "arrived", "2027-03-01T09:00:00.1234567+01:00", "repeat"),
      (leeds, "arrived", "2027-03-01T08:00:01Z", "saved"),
      (leeds, "departed", "2027-03-01T08:00:00.1234567Z", "saved"),
      (gate, "arrived", "2027-03-01T08:00:00.1234567Z", "saved"),
      (leeds, "arrived", "2027-03-01T08:00:00.1234569Z", "repeat"),
      (leeds, "arrived", "2027-03-01T08:00:00.123457Z", "saved"),
      (leeds, "arrived", "0000-01-01T00:00:00Z", "saved"),
      (leeds, "arrived", "0000-01-01T01:00:00+01:00", "repeat"),
      (leeds, "arrived", "9999-12-31T23:59:59-23:59", "saved"),
      (leeds, "arrived", "9999-12-31T23:59:59-23:59", "repeat"),
    ] {
      scan =
        json.object().put("key", "k").put("number", "A1").put("kind", kind).put("scanned_at", at)
      reply =
        site.client.post("/scanners/{site.scanner_id}/scans", `{"scans":[` + scan.finish() + "]\}")
      expect reply.text_at("results.0") == result
    }

    expect places().size == 7
  })
}

test "a key that comes round again doesn't lose a scan, and each is still kept once" {
  with_server(() => {
    Triangle { leeds, acme, .. } = triangle()
    for number in ["A1", "B2"] { _ = register(acme, number) }
    scans = [
      scenes.Sent { key: "1", number: "A1", kind: "collected", scanned_at: hour(1) },
      scenes.Sent { key: "1", number: "B2", kind: "delivered", scanned_at: hour(2) },
      scenes.Sent { key: "1", number: "A1", kind: "departed", scanned_at: hour(3) },
    ]

    for index, sent in scans {
      set_clock(hour(index + 1))
      expect leeds.upload([sent]).json_at("results") == `["saved"]`
    }

    set_clock(hour(10))
    expect leeds.upload(scans).json_at("results") == `["repeat","repeat","repeat"]`
    expect events(acme.get("/shipments/1")) == ["collected in Leeds at 1", "departed in Leeds at 3"]
    expect events(acme.get("/shipments/2")) == ["delivered in Leeds at 2"]
    expect acme.get("/shipments/2").text_at("status") == "delivered"
    free_at = admin().get("/unsafe-numbers?number=B2").text_at("items.0.free_at")
    expect free_at.starts_with("2027-04-15T12:00:00")
  })
}

test "a bad entry gets a result of its own, and the scans beside it are saved" {
  with_server(() => {
    Triangle { leeds, acme, .. } = first_label()
    entries: List<Text> = [
      `{"key":"1","number":"A1","kind":"collected"}`,
      `{"key":"2","number":"ab 12?","kind":"arrived"}`,
      `{"key":"3","number":"A1","kind":"weighed"}`,
      `{"key":"4\u0000","number":"A1","kind":"arrived"}`,
      `7`,
      `{"key":"6","number":"A1","kind":"departed"}`,
    ]

    for good in ["saved", "repeat"] {
      reply = leeds.upload_raw(entries)
      expect reply.status() == 200
      expect reply.json_at("results")
        == json.encode([good, "invalid", "invalid", "invalid", "invalid", good])
    }

    expect acme.get("/shipments/1").int_at("events.size") == 2
    expect admin().get("/review").int_at("items.size") == 0
  })
}

test "a scan whose reading isn't a time is saved as undated" {
  with_server(() => {
    Triangle { leeds, acme, .. } = first_label()
    set_clock(hour(1))
    reply = leeds.upload_raw([
      `{"key":"1","number":"A1","kind":"arrived","scanned_at":"0000-00-00"}`,
      `{"key":"2","number":"A1","kind":"arrived","scanned_at":0}`,
      `{"key":"3","number":"A1","kind":"arrived","scanned_at":"0000-01-01T00:00:00+01:00"}`,
      `{"key":"1","number":"A1","kind":"arrived"}`,
    ])
    expect reply.json_at("results") == `["saved_undated","saved_undated","saved_undated","repeat"]`
    expect events(acme.get("/shipments/1")) == List.filled(3, "arrived in Leeds at an unknown hour")
  })
}

test "a scan that's sent again with its reading mended shows twice" {
  with_server(() => {
    leeds = first_label().leeds
    set_clock(hour(4))
    misread = `{"key":"1","number":"A1","kind":"delivered","scanned_at":"yesterday"}`
    expect leeds.upload_raw([misread]).text_at("results.0") == "saved_undated"
    leeds.scan("1", hour(3), "delivered")
    expect history() == [event(:delivered, hour(3)), event(:delivered, none)]
  })
}

test "one use of a number has room for 1,000 scans, and one that's refused keeps it from reuse" {
  set_time_limit(2m)
  with_server(() => {
    (leeds, acme) = (add_site("Leeds"), add_account("acme", "shipper"))
    _ = register(acme, "A1")
    leeds.scan("first", none)
    _ = leeds.upload(List.filled_by(500, i => scenes.Sent { key: "a{i}", scanned_at: none }))
    filled = leeds.upload(List.filled_by(500, i => scenes.Sent { key: "b{i}", scanned_at: none }))
    expect filled.text_at("results.498") == "saved"
      and filled.text_at("results.499") == "number_full"

    pass(day * 70)
    batch = [
      scenes.Sent { key: "c", scanned_at: none },
      scenes.Sent { key: "d", number: "B2", scanned_at: none },
    ]
    expect leeds.upload(batch).json_at("results") == `["number_full","saved"]`
    misdated = `{"key":"c","number":"A1","kind":"arrived","scanned_at":0}`
    expect leeds.upload_raw([misdated]).text_at("results.0") == "number_full"
    pass(day * 44)
    expect register(acme, "A1").status() == 409

    // Neither of these starts the quiet period again.
    reply = leeds.upload_raw([
      `{"key":"first","number":"A1","kind":"arrived","scanned_at":0}`,
      `{"key":"e","number":"A1","kind":"weighed"}`,
    ])
    expect reply.json_at("results") == `["repeat","invalid"]`
    pass(day * 2)
    expect register(acme, "A1").status() == 201
    leeds.scan("c", none)
  })
}

test "an old parcel's late scans use up the new one's 1,000" {
  set_time_limit(2m)
  with_server(() => {
    Triangle { leeds, york, acme, .. } = first_trip()
    reuse_at(hour(day_50), acme)
    set_clock(hour(24 * 51))
    for half in ["a", "b"] {
      late = List.filled_by(500, i => scenes.Sent { key: "{half}{i}", scanned_at: hour(2) })
      expect leeds.upload(late).json_at("results") == json.encode(List.filled(500, "saved"))
    }

    expect acme.get("/shipments/1").int_at("events.size") == 1002

    set_clock(hour(24 * 52))
    delivery = scenes.Sent { key: "1", kind: "delivered", scanned_at: hour(24 * 52) }
    expect york.upload([delivery]).text_at("results.0") == "number_full"
    second = acme.get("/shipments/2")
    expect second.text_at("status") == "registered" and events(second).is_empty()
  })
}

// ## What can be wrong with an entry

// Values that no field takes. Some are JSON that a strict reader refuses, wherever it's found.
const junk: List<Text> = [
  `7`,
  `1e999`,
  `true`,
  `""`,
  `[]`,
  `{}`,
  `["1","A1","arrived"]`,
  `"\u0000"`,
  `"1\ud800"`,
  `{"a":1,"a":2}`,
  `{"\ud800":1}`,
  "[".repeat(200) + "]".repeat(200),
  json.quote("A".repeat(101)),
]

// Returns the entry with the field `name` last, and its value written as given.
fn with_field(sent: scenes.Sent, name: Str, value: Str?) -> Text {
  var tree = json.parse(json.encode(sent)).tree()
  _ = tree.remove(name)
  with_extra(tree.json(), name, value else return tree.json())
}

fn with_extra(entry: Str, name: Str, value: Str) -> Text {
  "{entry.trim_suffix(`}`)},\"{name}\":{value}\}"
}

fn invalid_forms(sent: scenes.Sent) -> List<Text> {
  var forms = junk + [`null`]
  for name in ["key", "number", "kind"] {
    forms.push(with_field(sent, name, none))
    for value in junk + [`null`] { forms.push(with_field(sent, name, value)) }
  }

  for number in [`"a1"`, `"ab 12?"`, json.quote("A".repeat(41))] {
    forms.push(with_field(sent, "number", number))
  }

  for name in ["weight", "Key", `\ud800`] {
    forms.push(with_extra(json.encode(sent), name, "null"))
  }

  for (name, value) in [("key", `"3"`), ("number", `"C3"`), ("kind", `"departed"`)] {
    forms.push(with_extra(json.encode(sent), name, value))
  }

  forms + [
    with_field(sent, "kind", `"weighed"`),
    with_extra(with_field(sent, "scanned_at", "0"), "weight", "1"),
  ]
}

fn forms_with_bad_reading(sent: scenes.Sent) -> List<Text> {
  readings = junk + [
    `0`,
    `"0000-00-00"`,
    `"2027-03-01"`,
    `"2027-03-01T08:00:00"`,
    `"2027-02-30T08:00:00Z"`,
    `"0000-01-01T00:00:59.999999+00:01"`,
    `"+10000-01-01T00:00:00Z"`,
  ]

  twice = with_extra(with_field(sent, "scanned_at", json.encode(hour(-4))), "scanned_at", "null")
  readings.map(reading => with_field(sent, "scanned_at", reading)) + [twice]
}

test "no fault in an entry reaches the scans beside it, and an invalid one leaves no trace" {
  with_server(() => {
    leeds = add_site("Leeds")
    good = scenes.Sent { key: "good", scanned_at: hour(-2) }
    invalid = invalid_forms(scenes.Sent { ..good, number: "B2" })
    undated = forms_with_bad_reading(good)
    for index, entry in invalid + undated {
      first = json.encode(scenes.Sent { ..good, key: "before {index}" })
      last = with_field(scenes.Sent { ..good, key: "after {index}" }, "scanned_at", "null")
      own = if index < invalid.size { "invalid" } else { "saved_undated" }
      reply = leeds.upload_raw([first, entry.replace("good", "{index}"), last])
      expect reply.json_at("results") == json.encode(["saved", own, "saved"])
    }

    expect test_db.rows("select id from scan").size == 2 * invalid.size + 3 * undated.size
    expect test_db.rows("select number from tracking_number") == [[some("A1")]]
  })
}

test "a body that isn't a list of up to 500 entries is refused whole" {
  with_server(() => {
    leeds = add_site("Leeds")
    good = json.encode(scenes.Sent { key: "good", scanned_at: none })
    for body in [
      "",
      good,
      "[{good}]",
      `{}`,
      `{"scans":null}`,
      "\{\"scans\":{good}\}",
      "\{\"scans\":[{good},\{,\}]\}",
      "\{\"scans\":[{good}],\"more\":1\}",
      "\{\"scans\":[{good}],\"scans\":[]\}",
    ] {
      expect leeds.client.post("/scanners/{leeds.scanner_id}/scans", body).status() == 400
    }

    unknown = leeds.client.post("/scanners/{leeds.scanner_id}/scans", `{"scans":[],"more":1}`)
    expect unknown.text_at("code") == "unknown_name" and unknown.text_at("field") == "more"
    too_many = leeds.upload_raw(List.filled(501, good))
    expect too_many.body == `{"error":"scans: can have at most 500 scans","field":"scans"}`
    expect leeds.upload_raw(List.filled(500, "7") + [good]).status() == 400
    expect places().is_empty()
    expect leeds.upload_raw(List.filled(499, "7") + [good]).text_at("results.499") == "saved"
  })
}

// ## Drawn uploads

// Each part has few values, so that scans are often alike in all but one.
data Drawn { is_key_1: Bool, is_a1: Bool, is_delivery: Bool, is_late: Bool? }

fn Drawn.sent(self) -> scenes.Sent {
  scenes.Sent {
    key: if @is_key_1 { "1" } else { "2" },
    number: if @is_a1 { "A1" } else { "B2" },
    kind: if @is_delivery { "delivered" } else { "arrived" },
    scanned_at: @is_late.map(is_late => hour(if is_late { -2 } else { -3 })),
  }
}

// A faulty entry picks one of the forms above.
type DrawnEntry = good(Drawn) | bad_reading(Drawn, form: u8) | invalid(Drawn, form: u8)

fn pick(forms: [Text], form: u8) -> Text { forms[Int(form) % forms.size] }

fn DrawnEntry.written(self) -> Text {
  match self {
    :good(drawn) => json.encode(drawn.sent())
    :bad_reading(drawn, form) => pick(forms_with_bad_reading(drawn.sent()), form)
    :invalid(drawn, form) => pick(invalid_forms(drawn.sent()), form)
  }
}

// Returns the entry's scan, and the result that it gets if that's new.
fn DrawnEntry.read(self) -> (scenes.Sent, Text)? {
  match self {
    :good(drawn) => (drawn.sent(), "saved")
    :bad_reading(drawn, _) => (scenes.Sent { ..drawn.sent(), scanned_at: none }, "saved_undated")
    :invalid(..) => none
  }
}

// Returns the result that the entry should get, and lists its scan if that's new.
fn DrawnEntry.expected(self, scanner_id: Int, edit saved: List<(Int, scenes.Sent)>) -> Text {
  (sent, if_new) = @read() else return "invalid"
  if saved.has((scanner_id, sent)) { return "repeat" }
  saved.push((scanner_id, sent))
  if_new
}

data DrawnUpload { is_gate: Bool, entries: List<DrawnEntry> } where entries.size <= 20
type DrawnUploads = List<DrawnUpload> where it.size <= 5

test "each scan is kept exactly once, whatever its key, its neighbors and how often it's sent" (
  uploads: DrawnUploads,
) {
  set_time_limit(5m)
  with_server(() => {
    dock = add_site("Leeds")
    gate = dock.add_gate()
    var saved = List<(Int, scenes.Sent)>()
    for drawn in uploads + uploads {
      site = if drawn.is_gate { gate } else { dock }
      expected = drawn.entries.map(entry => entry.expected(site.scanner_id, edit saved))
      reply = site.upload_raw(drawn.entries.map(entry => entry.written()))
      expect reply.json_at("results") == json.encode(expected)
    }

    // With no label, each of them is in review.
    listed = listed_scans("/review?limit=100")
    expect listed.size == saved.size
    for i, (scanner_id, sent) in saved {
      expect listed[i].scanner_id == scanner_id and listed[i].number == sent.number
      expect listed[i].kind == sent.kind and listed[i].scanned_at == sent.scanned_at
    }
  })
}

// ## Drawn uploads and reuses

// Generated lists are too short for many entries to be alike, so these are drawn from a seed.
fn draw_entry(edit rng: Rng) -> DrawnEntry {
  drawn = Drawn {
    is_key_1: rng.below(2) == 0,
    is_a1: rng.below(2) == 0,
    is_delivery: rng.below(2) == 0,
    is_late: if rng.below(4) == 0 { false } else { none },
  }

  if rng.below(4) == 0 { :bad_reading(drawn, u8(rng.below(256))) } else { :good(drawn) }
}

// `reuses` is how often its number had been reused, and `place` is where it should be.
data Remembered { scanner_id: Int, sent: scenes.Sent, reuses: Int, place: Text }

// `labels` has each shipment's number, in order of id.
data Memory { labels: List<Text> = [], scans: List<Remembered> = [] }

// Returns the result that the entry should get, just after a check-in.
fn Memory.take_in(edit self, scanner_id: Int, entry: DrawnEntry) -> Text {
  (sent, if_new) = entry.read() else return "invalid"
  reuses = max(@labels.count(number => number == sent.number) - 1, 0)
  alike = @scans.filter(each => each.scanner_id == scanner_id and each.sent == sent)
  if alike.any(each => sent.scanned_at is not none or each.reuses == reuses) { return "repeat" }

  place: Text = if sent.scanned_at is not none {
    "before_check_in"
  } else if @labels.last() != sent.number {
    "no_fit"
  } else if alike.is_empty() {
    "{@labels.size}"
  } else {
    "unconfirmed"
  }

  @scans.push(Remembered { scanner_id, sent, reuses, place })
  if_new
}

test "an entry with no reading is kept once for each use, and only its first is believed" (
  seed: u64,
) {
  set_time_limit(5m)
  with_server(() => {
    (dock, acme) = (add_site("Leeds"), add_account("acme", "shipper"))
    gate = dock.add_gate()
    var memory = Memory {}, rng = random.new(seed)

    // Every number is free by the start of an era. Each but the first begins with a label for one.
    for era in 0..6 {
      for site in [dock, gate] { _ = site.check_in(hour(24 * 100 * era)) }
      if era > 0 {
        number: Text = if rng.below(3) > 0 { "A1" } else { "B2" }
        expect register(acme, number).status() == 201
        memory.labels.push(number)
      }

      for site in [dock, gate, dock] {
        var entries = List<DrawnEntry>()
        for _ in 0..5 { entries.push(draw_entry(edit rng)) }
        expected = entries.map(entry => memory.take_in(site.scanner_id, entry))
        reply = site.upload_raw(entries.map(entry => entry.written()))
        expect reply.json_at("results") == json.encode(expected)
      }
    }

    for number in ["A1", "B2"] {
      expect places(number)
        == memory.scans.filter(each => each.sent.number == number).map(each => each.place)
    }
  })
}
