// Check-ins, through the whole server.
import keys
import server/scenarios { anonymous, day }
import ./hours { day_50, hour, is_about }
import ./scenes {
  Sent, Site, Triangle, admin, assign, events, first_label, free_at, listed_scans, places,
  recipient_of, register, reuse_at, set_clock, triangle, with_server,
}

with scenarios, Keys, keys.KeyChecks = scenes.fake_keys()

fn path_of(site: Site) -> Text { "/scanners/{site.scanner_id}/check-ins" }

fn listed_times(site: Site) -> List<Moment> {
  json.decode<List<CheckIn>>(admin().get(path_of(site)).json_at("items")).map(each => each.at)
}

fn checked_in_at(site: Site) -> Moment? {
  listed = admin().get("/scanners")
  json.decode<Moment?>(listed.json_at("items.{site.scanner_id - 1}.checked_in_at"))
}

// ## Checking in

test "a check-in gives the service's time, and how far ahead of it the scanner's clock is" {
  with_server(() => {
    york = triangle().york
    reply = york.client.post(path_of(york), json.object().put("clock", hour(0) - day).finish())
    expect reply.status() == 201 and reply.int_at("ahead_by_seconds") == -86_400
    expect hour(0) <= json.decode<CheckIn>(reply.body).at <= scenes.now() + 1ms
    expect admin().get(path_of(york)).json_at("items.0") == reply.body

    for clock in ["0000-01-01T00:00:00Z", "9999-12-31T23:59:59-23:59"] {
      far = york.client.post(path_of(york), json.object().put("clock", clock).finish())
      expect far.int_at("ahead_by_seconds").abs() > 60_000_000_000
    }
  })
}

test "a check-in counts whatever its clock is, unless the rest of its body is wrong" {
  with_server(() => {
    york = triangle().york
    bodies = [
      `{}`,
      `{"clock": "0000-00-00"}`,
      `{"clock":null}`,
      `{"clock":0}`,
      `{"clock":"\u0000\ud800"}`,
      `{"clock":{"a":1,"a":2}}`,
      `{"clock":"0000-01-01T00:00:00+01:00"}`,
      `{"clock":"2027-03-01T10:00:00Z","clock":"2027-03-01T10:00:00Z"}`,
    ]

    for body in bodies {
      reply = york.client.post(path_of(york), body)
      expect reply.status() == 201 and reply.json_at("ahead_by_seconds") == "null"
    }

    for body in ["", "null", "[]", `{"clock":`, `{"time":null}`] {
      expect york.client.post(path_of(york), body).status() == 400
    }

    expect listed_times(york).size == bodies.size
  })
}

test "only a scanner's depot checks it in, and only supervisors see that" {
  with_server(() => {
    Triangle { leeds, york, hull, acme } = triangle()
    times = [york.check_in(hour(1)), york.check_in(hour(2))]
    recipient = recipient_of(acme, register(acme, "A1").int_at("id"))
    callers = [leeds.client, acme, admin(), recipient, anonymous()]
    expect callers.map(caller => caller.post(path_of(york), `{}`).status())
      == [404, 403, 403, 403, 401]
    expect york.client.post("/scanners/9/check-ins", `{}`).status() == 404
    expect york.client.get(path_of(york)).status() == 403
    expect admin().get("/scanners/9/check-ins").status() == 404
    expect listed_times(york) == times and checked_in_at(york) == times[1]
    expect checked_in_at(hull) is none
  })
}

test "each scanner has check-ins of its own, which are listed oldest first and in pages" {
  with_server(() => {
    york = triangle().york
    gate = york.add_gate()
    for n in 1..=3 { _ = york.check_in(hour(n)) }
    at = gate.check_in(hour(4))
    expect listed_times(gate) == [at] and checked_in_at(york) == listed_times(york)[2]

    first = admin().get("{path_of(york)}?limit=2")
    rest = admin().get("{path_of(york)}?after={first.text_at("next")}")
    expect [first.int_at("items.0.id"), first.int_at("items.1.id"), rest.int_at("items.0.id")]
      == [1, 2, 3]
    expect rest.int_at("items.size") == 1
  })
}

test "a check-in that's sent again under its idempotency key keeps its first time" {
  with_server(() => {
    york = triangle().york
    keyed = Site { ..york, client: york.client.with_header("idempotency-key", "k") }
    at = keyed.check_in(hour(1))
    expect keyed.check_in(hour(5)) == at and listed_times(york) == [at]
  })
}

// ## Matching

fn not_befores() -> List<Moment?> { listed_scans().map(scan => scan.not_before) }

// York checks in at 09:00 on day 50. An hour later it and Leeds each upload an undated scan.
fn Triangle.upload_after_check_in(self) -> Moment {
  at = @york.check_in(hour(day_50 + 9))
  set_clock(hour(day_50 + 10))
  @york.scan("undated", none, "delivered")
  @leeds.scan("undated", none)
  at
}

test "a check-in gives its scanner's undated scan to the later shipment, and not another's" {
  with_server(() => {
    world = first_label()
    world.hull.scan_at(hour(48), "delivered")
    reuse_at(hour(day_50), world.acme)
    at = world.upload_after_check_in()
    expect is_about(at - 1h, day_50 + 8) and not_befores() == [none, at - 1h, none]
    expect admin().get("/review").json_at("items.0.not_before") == "null"
    expect places() == ["1", "2", "ambiguous"]
    second = recipient_of(world.acme, 2).get("/parcel")
    expect second.text_at("status") == "delivered" and not second.contains("not_before")
    expect events(second) == ["delivered in York at an unknown hour"]
    expect events(recipient_of(world.acme, 1).get("/parcel")) == ["delivered in Hull at 48"]
    expect is_about(free_at(), 24 * 95 + 10)

    // Nor does it count for the depot's other scanner.
    world.york.add_gate().scan("undated", none)
    expect places()[3] == "ambiguous" and not_befores()[3] is none
  })
}

test "a later check-in changes nothing about a saved scan, even if that's sent again" {
  with_server(() => {
    world = first_label()
    at = world.york.check_in(hour(24))
    world.hull.scan_at(hour(48), "delivered")
    reuse_at(hour(day_50), world.acme)
    set_clock(hour(day_50 + 10))
    world.york.scan("undated", none)
    (before, was_free_at) = (admin().get("/review").body, free_at())
    expect places() == ["1", "ambiguous"] and listed_scans("/review")[0].not_before == at - 1h

    _ = world.york.check_in(hour(day_50 + 11))
    set_clock(hour(day_50 + 12))
    expect world.york.upload([Sent { key: "undated", scanned_at: none }]).text_at("results.0")
      == "repeat"
    expect admin().get("/review").body == before and free_at() == was_free_at

    // This has the number matched afresh.
    expect admin().delete("/scans/2/ruling").status() == 204
    expect admin().get("/review").body == before
  })
}

test "an undated scan may be from its earliest time, and not from a second before" {
  with_server(() => {
    world = first_label()
    at = world.york.check_in(hour(45))
    _ = world.leeds.check_in(hour(45) + 1s)
    world.hull.scan_at(at + 3h, "delivered")
    reuse_at(hour(day_50), world.acme)
    set_clock(hour(day_50 + 10))
    for site in [world.york, world.leeds] { site.scan("undated", none) }
    expect places() == ["1", "ambiguous", "2"]
  })
}

test "a scan from before a check-in waits in review, until a clock period explains it" {
  with_server(() => {
    world = first_label()
    world.hull.scan_at(hour(48), "delivered")
    reuse_at(hour(day_50), world.acme)
    set_clock(hour(day_50 + 9))
    body = json.object().put("clock", hour(24 + 9)).finish()
    ahead_by = world.york.client.post(path_of(world.york), body).int_at("ahead_by_seconds")
    expect ahead_by == -4_233_600

    set_clock(hour(day_50 + 10))
    world.york.scan("slow", hour(24 + 10))
    (ann, bo) = (recipient_of(world.acme, 1), recipient_of(world.acme, 2))
    expect places() == ["1", "before_check_in"]
    [waiting] = listed_scans("/review?reason=before_check_in") else panic("it's listed")
    expect waiting.possible_times.is_empty() and waiting.candidate_ids.is_empty()
    expect listed_scans("/review?reason=no_fit").is_empty()
    expect events(ann.get("/parcel")) == ["delivered in Hull at 48"]
    expect events(bo.get("/parcel")).is_empty()

    expect world.york.add_period(hour(day_50), hour(day_50 + 24), 1s * ahead_by).status() == 201
    expect listed_scans()[1].possible_times == [hour(day_50 + 10)]
    expect events(bo.get("/parcel")) == ["arrived in York at {day_50 + 10}"]
  })
}

test "a reading that's impossible anyway is undated, and is bounded by the check-in" {
  with_server(() => {
    world = first_label()
    world.hull.scan_at(hour(48), "delivered")
    reuse_at(hour(day_50), world.acme)
    _ = world.york.check_in(hour(day_50 + 9))
    _ = world.york.add_period(hour(0), hour(10), 20h)
    world.york.scan("skipped", hour(5))
    world.york.scan("in the future", hour(day_50 + 20))
    expect places() == ["1", "2", "2"]
  })
}

test "an undated scan doesn't fit a shipment that ended before its earliest time" {
  with_server(() => {
    Triangle { hull, acme, .. } = first_label()
    hull.scan_at(hour(5), "delivered")
    _ = hull.check_in(hour(10))
    set_clock(hour(11))
    hull.scan("undated", none)
    expect places() == ["1", "no_fit"] and acme.get("/shipments/1").int_at("events.size") == 1
  })
}

// ## Withdrawals

test "a withdrawal puts a scan back on the check-in before, with its match and its free date" {
  with_server(() => {
    world = first_label()
    earlier = world.york.check_in(hour(24))
    world.hull.scan_at(hour(48), "delivered")
    reuse_at(hour(day_50), world.acme)
    _ = world.upload_after_check_in()
    set_clock(hour(day_50 + 11))
    expect world.york.withdraw(hour(day_50 + 9), hour(day_50 + 10)).body == `{"withdrawn":1}`
    expect not_befores() == [none, earlier - 1h, none]
    expect places() == ["1", "ambiguous", "ambiguous"]
    second = world.acme.get("/shipments/2")
    expect second.text_at("status") == "registered" and events(second).is_empty()
    expect is_about(free_at(), 24 * 125)
    expect checked_in_at(world.york) == earlier and listed_times(world.york) == [earlier]
    expect world.york.withdraw(hour(day_50 + 9), hour(day_50 + 10)).body == `{"withdrawn":0}`
  })
}

test "an assigned scan from before a check-in has no time, until the check-in is withdrawn" {
  with_server(() => {
    Triangle { york, acme, .. } = first_label()
    earliest = york.check_in(hour(10)) - 1h
    set_clock(hour(11))
    york.scan("just in time", earliest)
    york.scan("too early", earliest - 1s, "collected")
    expect places() == ["1", "before_check_in"]
    expect assign(2, 1).status() == 204
    expect events(acme.get("/shipments/1"))
      == ["arrived in York at 9", "collected in York at an unknown hour"]

    expect york.withdraw(hour(10), hour(11)).int_at("withdrawn") == 1
    expect acme.get("/shipments/1").json_at("events.0.happened_at") == json.encode(earliest - 1s)
    expect not_befores() == [none, none] and checked_in_at(york) is none
  })
}

test "only supervisors withdraw, from a scanner that exists and in a span that has some length" {
  with_server(() => {
    Triangle { york, acme, .. } = triangle()
    times = [york.check_in(hour(1)), york.check_in(hour(2))]
    for caller in [york.client, acme] {
      expect york.withdraw(hour(0), hour(9), by: caller).status() == 403
    }

    for end in [times[0], hour(0)] { expect york.withdraw(times[0], end).status() == 400 }
    expect Site { ..york, scanner_id: 9 }.withdraw(hour(0), hour(9)).status() == 404
    expect listed_times(york) == times
  })
}

test "a span has its start and not its end, and leaves other scanners alone" {
  with_server(() => {
    york = triangle().york
    gate = york.add_gate()
    var times = List<Moment>(), gate_times = List<Moment>()
    for n in 1..=4 {
      times.push(york.check_in(hour(n)))
      gate_times.push(gate.check_in(hour(n) + 1m))
      for site in [york, gate] { site.scan("{n}", none) }
    }

    expect york.withdraw(times[1], times[3]).int_at("withdrawn") == 2
    expect listed_times(york) == [times[0], times[3]] and listed_times(gate) == gate_times
    expect not_befores() == [0, 1, 2, 3].flat_map(i => {
      [some(times[if i < 3 { 0 } else { 3 }] - 1h), some(gate_times[i] - 1h)]
    })
  })
}

test "a scan never falls back on a later check-in, even if the service's clock was set back" {
  with_server(() => {
    york = triangle().york
    var times = List<Moment>()
    for n in [5, 2, 6, 9, 5, 3] {
      times.push(york.check_in(hour(n)))
      york.scan("{times.size}", none)
    }

    expect listed_times(york) == times and checked_in_at(york) == times[5]
    expect york.withdraw(hour(5), hour(7)).int_at("withdrawn") == 3
    expect not_befores() == [none] + [1, 1, 3, 3, 5].map(i => some(times[i] - 1h))
  })
}

test "a span may reach from the earliest time to the latest" {
  with_server(() => {
    york = triangle().york
    _ = york.check_in(hour(1))
    body = json.object()
      .put("starts_at", each("0000-01-01T00:00:00Z", "0000-01-01T00:00:00+23:59"))
      .put("ends_at", "9999-12-31T23:59:59-23:59")
    expect admin().post("{path_of(york)}/withdraw", body.finish()).body == `{"withdrawn":1}`
  })
}
