// Travel times, through the whole server.
import keys
import server/scenarios { day }
import ./hours { hour }
import ./scenes {
  TwoUses, add_account, add_site, admin, events, pass, places, register, set_travel_time, two_uses,
  with_server,
}

with scenarios, Keys, keys.KeyChecks = scenes.fake_keys()

test "a travel time settles an undated scan, and a shorter one sends it back to review" {
  with_server(() => {
    TwoUses { leeds, paris, bolt, .. } = two_uses()
    paris.scan("undated", none)
    expect places() == ["1", "ambiguous"]

    // The first parcel was delivered in Leeds five hours after it was registered.
    expect set_travel_time(paris.depot_id, leeds.depot_id, 6h).status() == 204
    expect events(bolt.get("/shipments/2")) == ["arrived in Paris at an unknown hour"]
    expect set_travel_time(leeds.depot_id, paris.depot_id, 2h).status() == 204
    expect places() == ["1", "ambiguous"]
    expect admin().get("/travel-times").json_at("items")
      == `[{"from_id":1,"to_id":2,"minutes":120}]`
  })
}

test "a late scan can settle an undated one that was waiting" {
  with_server(() => {
    TwoUses { leeds, paris, .. } = two_uses()
    _ = set_travel_time(leeds.depot_id, paris.depot_id, 4h)
    paris.scan("undated", none)
    expect places() == ["1", "ambiguous"]
    leeds.scan("late", hour(2))
    expect places() == ["1", "2", "1"]
  })
}

test "a travel time applies between scans, and not from the origin" {
  with_server(() => {
    (leeds, paris) = (add_site("Leeds"), add_site("Paris"))
    (origin, far_end) = if each(true, false) { (leeds, paris) } else { (paris, leeds) }
    _ = register(add_account("acme", "shipper"), "A1", origin.depot_id)
    pass(day)
    far_end.scan("early", hour(1))
    expect places() == ["1"]
    _ = set_travel_time(leeds.depot_id, paris.depot_id, 6h)
    expect places() == ["1"]
    origin.scan("too soon after", hour(2))
    expect places() == ["conflicting", "conflicting"]
    _ = set_travel_time(leeds.depot_id, paris.depot_id, 1h)
    expect places() == ["1", "1"]
    for (to_id, length) in [(1, 1h), (9, 1h), (2, -1h)] {
      expect set_travel_time(1, to_id, length).status() == 400
    }
  })
}
