// Parcels that come back after their delivery, through the whole server.
import keys
import server/scenarios
import ./hours { day_50, hour, is_about }
import ./scenes {
  Triangle, TwoUses, assign, candidates, event, events, first_trip, free_at, history, hold, places,
  recipient_of, reuse_at, set_clock, set_travel_time, two_uses, with_server,
}

with scenarios, Keys, keys.KeyChecks = scenes.fake_keys()

// An hour after the reuse, York uploads an undated delivery.
fn Triangle.reuse_and_deliver(self, on_day: Int) {
  reuse_at(hour(24 * on_day), @acme)
  set_clock(hour(24 * on_day + 1))
  @york.scan("undated", none, "delivered")
}

test "a scan with two possible times shows a return, if both are after the delivery" {
  with_server(() => {
    world = first_trip()
    expect world.york.add_period(hour(47), hour(48), 1h).status() == 201
    set_clock(hour(50))
    world.york.scan("back", hour(48) + 30m)
    world.reuse_and_deliver(on_day: 50)
    expect places() == ["1", "1", "conflicting", "ambiguous"] and candidates(3) == [1, 2]
    second = recipient_of(world.acme, 2).get("/parcel")
    expect second.text_at("status") == "registered" and events(second).is_empty()
    expect is_about(free_at(), 24 * 125)

    expect assign(3, 1).status() == 204
    expect places() == ["1", "1", "1", "ambiguous"]
  })
}

test "a scan from after the label expired shows a return" {
  with_server(() => {
    world = first_trip()
    world.york.scan_at(hour(24 * 31), "arrived")
    world.reuse_and_deliver(on_day: 77)
    expect places() == ["1", "1", "no_fit", "ambiguous"]
    expect assign(3, 1).status() == 204
    expect places() == ["1", "1", "1", "ambiguous"]
  })
}

test "a parcel that's seen after its delivery isn't ruled out by that delivery" {
  with_server(() => {
    TwoUses { leeds, paris, bolt, .. } = two_uses()
    _ = set_travel_time(leeds.depot_id, paris.depot_id, 6h)
    paris.scan("came back", hour(48))
    if each(false, true) { expect assign(2, 1).status() == 204 }
    paris.scan("undated", none, "departed")
    expect places()[2] == "ambiguous"
    expect events(recipient_of(bolt, 2).get("/parcel")).is_empty()

    expect hold(2).status() == 204
    expect places() == ["1", "held", "ambiguous"]
  })
}

test "a held scan still shows a return" {
  with_server(() => {
    world = first_trip()
    world.york.scan_at(hour(24 * 2), "arrived")
    expect hold(3).status() == 204
    world.reuse_and_deliver(on_day: 77)
    expect places() == ["1", "1", "held", "ambiguous"]
  })
}

test "a scan that's assigned to another shipment shows no return" {
  with_server(() => {
    world = first_trip()
    world.reuse_and_deliver(on_day: 50)
    world.york.scan("late", hour(24 * 2))
    expect places() == ["1", "1", "ambiguous", "conflicting"]
    expect assign(4, 2).status() == 204
    expect places() == ["1", "1", "2", "2"]
  })
}

test "a scan in the next label's grace, long after the first expired, shows no return" {
  with_server(() => {
    world = first_trip()
    reused_at = hour(24 * 50)
    reuse_at(reused_at, world.acme)
    set_clock(reused_at + 10m)
    world.leeds.scan("slow", reused_at - 2m, "collected")
    set_clock(reused_at + 5h)
    world.york.scan("undated", none, "delivered")
    expect places() == ["1", "1", "2", "2"]
  })
}

test "a scan from just before the next label's grace shows a return, until it's assigned there" {
  with_server(() => {
    Triangle { leeds, york, acme, .. } = first_trip()
    reused_at = hour(day_50)
    reuse_at(reused_at, acme)
    set_clock(reused_at + 10m)
    leeds.scan("too slow", reused_at - 6m, "collected")
    set_clock(reused_at + 5h)
    york.scan("undated", none, "delivered")
    expect places() == ["1", "1", "no_fit", "ambiguous"]
    expect hold(3).status() == 204
    expect places() == ["1", "1", "held", "ambiguous"]

    expect assign(3, 2).status() == 204
    expect places() == ["1", "1", "2", "2"]
    expect acme.get("/shipments/2").text_at("status") == "delivered"
    expect history(2) == [event(:collected, none), event(:delivered, none)]
  })
}

test "a second delivery shows a return once it's held" {
  with_server(() => {
    Triangle { leeds, york, acme, .. } = first_trip()
    leeds.scan_at(hour(5), "delivered")
    reuse_at(hour(day_50), acme)
    set_clock(hour(day_50 + 1))
    york.scan("undated", none)
    expect places() == ["1", "1", "1", "2"]
    expect hold(3).status() == 204
    expect places() == ["1", "1", "held", "ambiguous"]
  })
}
