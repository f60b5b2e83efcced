// Parcels that come back after their delivery, through the whole server.
import keys
import sql
import time
import server/db { Schema }
import server/scenarios
import server/test_db
import ./database
import ./hours { hour, is_about }
import ./main
import ./scenes {
  Triangle, assign, candidates, events, first_trip, free_at, hold, places, recipient_of, reuse_at,
  set_clock, with_server,
}

with scenarios, Keys, keys.KeyChecks = scenes.fake_keys()

// An hour after the reuse, York uploads an undated delivery.
fn Triangle.reuse_and_deliver(self, on_day: Int) {
  reuse_at(hour(24 * on_day), @acme)
  set_clock(hour(24 * on_day + 1))
  @york.scan("undated", none, "delivered")
}

test "a scan with two possible times shows a return, if both are after the delivery" {
  with_server(() => {
    world = first_trip()
    expect world.york.add_period(hour(47), hour(48), 1h).status() == 201
    set_clock(hour(50))
    world.york.scan("back", hour(48) + 30m)
    world.reuse_and_deliver(on_day: 50)
    expect places() == ["1", "1", "conflicting", "ambiguous"] and candidates(3) == [1, 2]
    second = recipient_of(world.acme, 2).get("/parcel")
    expect second.text_at("status") == "registered" and events(second).is_empty()
    expect is_about(free_at(), 24 * 125)

    expect assign(3, 1).status() == 204
    expect places() == ["1", "1", "1", "ambiguous"]
  })
}

test "a scan from after the label expired shows a return" {
  with_server(() => {
    world = first_trip()
    world.york.scan_at(hour(24 * 31), "arrived")
    world.reuse_and_deliver(on_day: 77)
    expect places() == ["1", "1", "no_fit", "ambiguous"]
    expect assign(3, 1).status() == 204
    expect places() == ["1", "1", "1", "ambiguous"]
  })
}

test "a held scan still shows a return" {
  with_server(() => {
    world = first_trip()
    world.york.scan_at(hour(24 * 2), "arrived")
    expect hold(3).status() == 204
    world.reuse_and_deliver(on_day: 77)
    expect places() == ["1", "1", "held", "ambiguous"]
  })
}

test "a scan that's assigned to another shipment shows no return" {
  with_server(() => {
    world = first_trip()
    world.reuse_and_deliver(on_day: 50)
    world.york.scan("late", hour(24 * 2))
    expect places() == ["1", "1", "ambiguous", "conflicting"]
    expect assign(4, 2).status() == 204
    expect places() == ["1", "1", "2", "2"]
  })
}

test "a scan in the next label's grace, long after the first expired, shows no return" {
  with_server(() => {
    world = first_trip()
    reused_at = hour(24 * 50)
    reuse_at(reused_at, world.acme)
    set_clock(reused_at + 10m)
    world.leeds.scan("slow", reused_at - 2m, "collected")
    set_clock(reused_at + 5h)
    world.york.scan("undated", none, "delivered")
    expect places() == ["1", "1", "2", "2"]
  })
}

// ## The upgrade

// What an earlier build stored for the first test above. Hour 0 is the start of 2027.
const stored_return: List<Sql> = [
  """
    insert into depot (name) values ('Leeds'), ('York');
    insert into scanner (depot_id, name) values (1, 'dock'), (2, 'dock');
    insert into travel_time values (1, 2, 240);
    insert into clock_period (scanner_id, starts_at, ends_at, ahead_by_seconds, recorded_by)
    values (2, '2027-01-02 23:00Z', '2027-01-03Z', 3600, 1);
    insert into tracking_number (number) values ('A1');
    insert into shipment
      (number, shipper_id, origin_id, destination_id, registered_at, expires_at, quiet_period)
    values ('A1', 1, 1, 1, '2027-01-01Z', '2027-01-31Z', '45 days');
    insert into scan (
      scanner_id, depot_id, key, number, kind, scanned_at, received_at, possible_times,
      candidate_ids, happened_at, shipment_id, review_reason)
    values
      (1, 1, 'a', 'A1', 'collected', '2027-01-01 01:00Z', '2027-01-01 01:00Z',
        '\{2027-01-01 01:00Z}', '\{1}', '2027-01-01 01:00Z', 1, null),
      (1, 1, 'b', 'A1', 'delivered', '2027-01-01 03:00Z', '2027-01-01 03:00Z',
        '\{2027-01-01 03:00Z}', '\{1}', '2027-01-01 03:00Z', 1, null),
      (2, 2, 'c', 'A1', 'arrived', '2027-01-03 00:30Z', '2027-01-03 02:00Z',
        '\{2027-01-02 23:30Z, 2027-01-03 00:30Z}', '\{}', null, null, 'no_fit')
    """,
  """
    insert into shipment
      (number, shipper_id, origin_id, destination_id, registered_at, expires_at, quiet_period)
    values ('A1', 1, 1, 1, '2027-02-20Z', '2027-03-22Z', '45 days')
    """,
  """
    insert into scan (
      scanner_id, depot_id, key, number, kind, received_at, candidate_ids, shipment_id, review_reason)
    values (2, 2, 'd', 'A1', 'delivered', '2027-02-20 01:00Z', '\{2}', 2, null)
    """,
]

test "the upgrade finds a stored return, whatever its ruling" {
  (ruling, place): (Sql, Text) = each(
    ("select 1", "conflicting"),
    ("update scan set ruled_by = 1, review_reason = 'held' where id = 3", "held"),
    (
      "update scan set ruled_by = 1, ruled_shipment_id = 1, shipment_id = 1, review_reason = null where id = 3",
      "1",
    ),
  )
  test_db.run(main.main, database.Migrations.steps[..26], inserts: stored_return + [ruling], () => {
    expect places() == ["1", "1", place, "ambiguous"]
    expect free_at() == time.parse("2027-05-06T00:00:00Z")
  })
}
