// Clock periods, through the whole server.
import keys
import tasks
import time
import server/scenarios { day }
import ./hours { day_50, hour }
import ./scenes {
  Site, TwoUses, add_site, admin, events, places, set_travel_time, two_uses, with_server,
}

with scenarios, Keys, keys.KeyChecks = scenes.fake_keys()

test "a period corrects scans from before and after it's recorded, until it's removed" {
  with_server(() => {
    TwoUses { paris, leeds, bolt, .. } = two_uses()
    paris.scan("before", hour(day_50 + 2) - day * 20)
    leeds.scan("another scanner's", hour(day_50 + 9) - day * 20)
    expect places() == ["1", "no_fit", "no_fit"]

    id = paris.add_period(hour(day_50), hour(day_50 + 10), day * -20).int_at("id")
    paris.scan("after", hour(day_50 + 3) - day * 20, "departed")
    expect events(bolt.get("/shipments/2"))
      == ["arrived in Paris at {day_50 + 2}", "departed in Paris at {day_50 + 3}"]
    expect admin().get("/scanners/{paris.scanner_id}/clock-periods").int_at("items.0.id") == id

    expect admin().delete("/clock-periods/{id}").status() == 204
    expect places() == ["1", "no_fit", "no_fit", "no_fit"]
    expect admin().delete("/clock-periods/{id}").status() == 404
  })
}

test "a period takes a scan off the earlier shipment, and travel gives it to the later one" {
  with_server(() => {
    TwoUses { leeds, paris, acme, bolt } = two_uses()
    paris.scan("slow", hour(2))
    expect places() == ["1", "1"]

    // The clock showed that time twice, once in each shipment's life.
    _ = paris.add_period(hour(day_50), hour(day_50 + 10), -1h * day_50)
    expect places() == ["1", "ambiguous"]
    expect events(acme.get("/shipments/1")) == ["delivered in Leeds at 4"]

    _ = set_travel_time(leeds.depot_id, paris.depot_id, 6h)
    expect events(bolt.get("/shipments/2")) == ["arrived in Paris at {day_50 + 2}"]
  })
}

test "a correction changes the time in a history, even if the scan stays where it is" {
  with_server(() => {
    TwoUses { paris, leeds, bolt, .. } = two_uses()
    paris.scan("first", hour(day_50))
    leeds.scan("twice shown", hour(day_50 + 1))
    _ = leeds.add_period(hour(day_50 + 5), hour(day_50 + 10), -6h)
    first = "arrived in Paris at {day_50}"
    expect events(bolt.get("/shipments/2")) == [first, "arrived in Leeds at an unknown hour"]

    // This changes nothing about the scan but which of its times is shown.
    _ = set_travel_time(leeds.depot_id, paris.depot_id, 6h)
    expect events(bolt.get("/shipments/2")) == [first, "arrived in Leeds at {day_50 + 7}"]
  })
}

test "a reading that the clock can't have shown becomes undated" {
  with_server(() => {
    paris = two_uses().paris
    paris.scan("skipped", hour(day_50 + 1))
    _ = paris.add_period(hour(day_50), hour(day_50 + 10), day * 20)
    expect places() == ["1", "ambiguous"]
  })
}

test "a scanner's periods may touch but not overlap, even if they're sent at once" {
  with_server(() => {
    leeds = add_site("Leeds")
    statuses = tasks.map_index(2, i => leeds.add_period(hour(i), hour(5), 1h).status())
    expect statuses.sorted() == [201, 409]
    expect leeds.add_period(hour(5), hour(6), 1h).status() == 201
    expect leeds.add_period(hour(9), hour(9), 1h).status() == 400
    expect Site { ..leeds, scanner_id: 9 }.add_period(hour(0), hour(1), 1h).status() == 404
  })
}

test "the earliest and latest times and the largest errors are all handled" {
  with_server(() => {
    leeds = add_site("Leeds")
    earliest = time.parse("0000-01-01T00:00:00Z") else panic("it's a time")
    latest = time.parse("9999-12-31T23:59:59Z") else panic("it's a time")
    leeds.scan("earliest", earliest)
    leeds.scan("latest", latest)
    expect leeds.add_period(earliest, latest, 1s * each(-1, 1) * 10_000_000_000).status() == 201
    expect places() == ["no_fit", "no_fit"]
    expect admin().get("/review").text_at("items.0.scanned_at").starts_with("0000-01-01")
    expect admin().delete("/clock-periods/1").status() == 204
  })
}
