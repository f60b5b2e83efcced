// The grace for a slow clock, through the whole server.
import json
import keys
import server/scenarios { TestClient, day }
import ./hours { hour }
import ./scenes {
  Triangle, add_account, admin, event, history, listed_scans, places, register, set_clock, triangle,
  with_server,
}

with scenarios, Keys, keys.KeyChecks = scenes.fake_keys()

// Registers A1 a moment after `at`, and returns exactly when. It's then ten minutes later.
fn register_at(shipper: TestClient, at: Moment) -> Moment {
  set_clock(at)
  registered_at = json.decode<Moment>(register(shipper, "A1").json_at("registered_at"))
  set_clock(at + 10m)
  registered_at
}

fn status() -> Text { admin().get("/shipments/1").text_at("status") }

test "customers see a slow scan at the registration, and supervisors see it as it was read" {
  with_server(() => {
    Triangle { leeds, acme, .. } = triangle()
    start = register_at(acme, hour(0))
    leeds.scan("a", start - 30s, "collected")
    expect status() == "in_transit" and history() == [event(:collected, start)]
    [listed] = listed_scans() else panic("there's one scan")
    expect listed.scanned_at == start - 30s and listed.possible_times == [start - 30s]
    expect listed.candidate_ids == [1]
    expect admin().get("/review").int_at("items.size") == 0
  })
}

test "exactly five minutes is within the grace" {
  with_server(() => {
    Triangle { leeds, acme, .. } = triangle()
    start = register_at(acme, hour(0))
    leeds.scan("a", start - 5m, "collected")
    leeds.scan("b", start - 5m - 1s)
    expect history() == [event(:collected, start)]
    expect places() == ["1", "no_fit"] and listed_scans()[1].candidate_ids.is_empty()
  })
}

test "scans in the grace are listed in order of upload, whatever they read" {
  with_server(() => {
    Triangle { leeds, acme, .. } = triangle()
    start = register_at(acme, hour(0))
    leeds.scan("a", start - 10s, "departed")
    leeds.scan("b", start - 50s, "collected")
    expect history() == [event(:departed, start), event(:collected, start)]
  })
}

test "a scan that was uploaded before the label gets no grace, even if it's sent again" {
  with_server(() => {
    Triangle { leeds, acme, .. } = triangle()
    set_clock(hour(1) - 1m)
    leeds.scan("a", hour(1) - 2m, "collected")
    _ = register_at(acme, hour(1))
    again = leeds.upload([scenes.Sent { key: "a", kind: "collected", scanned_at: hour(1) - 2m }])
    expect again.text_at("results.0") == "repeat"
    expect places() == ["no_fit"] and status() == "registered" and history().is_empty()
  })
}

test "the grace applies to a time that a clock period has corrected" {
  with_server(() => {
    Triangle { leeds, acme, .. } = triangle()
    start = register_at(acme, hour(0))
    set_clock(hour(1))
    leeds.scan("a", start + 57m, "collected")
    expect history() == [event(:collected, start + 57m)]

    expect leeds.add_period(hour(-2), hour(2), 1h).status() == 201
    expect listed_scans()[0].possible_times == [start - 3m]
      and history() == [event(:collected, start)]
  })
}

test "travel times are counted from the registration, and not from the reading" {
  is_too_soon = each(true, false)
  with_server(() => {
    Triangle { leeds, york, acme, .. } = triangle()
    start = register_at(acme, hour(0))
    leeds.scan("a", start - 30s, "collected")
    set_clock(hour(5))
    york.scan("b", start + if is_too_soon { 4h - 1s } else { 4h })
    if is_too_soon {
      expect places() == ["conflicting", "conflicting"] and history().is_empty()
    } else {
      expect history() == [event(:collected, start), event(:arrived, start + 4h)]
    }
  })
}

test "a time that a check-in rules out has no grace, until the check-in is withdrawn" {
  with_server(() => {
    Triangle { leeds, acme, .. } = triangle()
    start = register_at(acme, hour(0))
    _ = leeds.check_in(hour(1))
    set_clock(hour(1) + 10m)
    leeds.scan("a", start - 30s, "collected")
    expect places() == ["before_check_in"]

    expect leeds.withdraw(hour(0), hour(2)).int_at("withdrawn") == 1
    expect history() == [event(:collected, start)]
  })
}

test "a reused number's label has the grace too, and the earlier shipment is left alone" {
  with_server(() => {
    Triangle { leeds, york, acme, .. } = triangle()
    _ = register_at(acme, hour(0))
    set_clock(hour(48))
    york.scan("a", hour(48), "delivered")
    again = register_at(add_account("rival", "shipper"), hour(0) + day * 50)
    leeds.scan("b", again - 2m, "collected")
    expect history(2) == [event(:collected, again)] and history(1) == [event(:delivered, hour(48))]
  })
}

test "a delivery in the grace counts for the status and for the quiet period" {
  with_server(() => {
    Triangle { leeds, acme, .. } = triangle()
    start = register_at(acme, hour(0))
    leeds.scan("a", start - 30s, "delivered")
    expect status() == "delivered"

    set_clock(hour(0) + day * 45 + 9m)
    expect register(acme, "A1").status() == 409
    set_clock(hour(0) + day * 45 + 11m)
    expect register(acme, "A1").status() == 201
  })
}
