// Rule 7: a label's origin plays no part in matching.
import keys
import server/scenarios
import ./hours { hour }
import ./scenes {
  Triangle, admin, events, hold, places, recipient_of, register, reuse_at, set_clock, triangle,
  with_server,
}

with scenarios, Keys, keys.KeyChecks = scenes.fake_keys()

const day_48 = 24 * 48

// Labels A1 again on day 48, from Leeds. An hour later, the parcel is handed in at York.
fn Triangle.hand_in_at_york(self, scanned_at: Moment?) {
  reuse_at(hour(day_48), @acme, @leeds.depot_id)
  set_clock(hour(day_48 + 1))
  @york.scan("handed in", scanned_at, "collected")
}

test "an undated scan far from the new label's origin isn't given to the earlier recipient" {
  with_server(() => {
    world = triangle()
    _ = register(world.acme, "A1", world.york.depot_id)
    world.hull.scan_at(hour(48), "delivered")
    world.hand_in_at_york(none)
    expect places() == ["1", "ambiguous"]
    expect admin().get("/review").json_at("items.0.candidate_ids") == "[1,2]"
    expect events(recipient_of(world.acme, 1).get("/parcel")) == ["delivered in Hull at 48"]
    expect events(recipient_of(world.acme, 2).get("/parcel")).is_empty()
  })
}

test "a dated scan far from the origin goes to its shipment, which still shows that origin" {
  with_server(() => {
    world = triangle()
    _ = register(world.acme, "A1", world.york.depot_id)
    world.hull.scan_at(hour(48), "delivered")
    world.hand_in_at_york(hour(day_48 + 1))
    parcel = recipient_of(world.acme, 2).get("/parcel")
    expect events(parcel) == ["collected in York at {day_48 + 1}"]
    expect parcel.text_at("origin") == "Leeds"
    expect admin().get("/review").int_at("items.size") == 0
  })
}

test "a parcel's scans can rule out a visit to its own label's origin" {
  with_server(() => {
    world = triangle()
    _ = register(world.acme, "A1", world.york.depot_id)
    world.leeds.scan_at(hour(1), "collected")
    world.leeds.scan_at(hour(3), "delivered")
    expect places() == ["1", "1"]
    world.hand_in_at_york(none)
    expect places() == ["1", "1", "2"]
  })
}

test "the origin doesn't settle which of two conflicting scans is right" {
  with_server(() => {
    Triangle { leeds, york, acme, .. } = triangle()
    _ = register(acme, "A1", leeds.depot_id)
    leeds.scan_at(hour(1), "collected")
    york.scan_at(hour(2), "arrived")
    expect places() == ["conflicting", "conflicting"]
    expect hold(1).status() == 204
    expect places() == ["held", "1"]
  })
}
