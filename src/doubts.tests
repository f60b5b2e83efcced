// Undated scans that are in doubt, through the whole server.
import keys
import sql
import server/db { Schema }
import server/scenarios
import server/test_db
import ./database
import ./main
import ./scenes {
  Triangle, admin, assign, candidates, events, first_trip, free_at, hour, is_about, places,
  recipient_of, set_clock, with_server,
}

with scenarios, Keys, keys.KeyChecks = scenes.fake_keys()

// ## A parcel with no label yet

fn Triangle.hand_in(self, on_day: Int) {
  set_clock(hour(24 * on_day))
  @leeds.scan("1", none, "collected")
  set_clock(hour(24 * on_day + 1))
  @leeds.scan("2", none, "departed")
}

test "an undated scan long after its number's last label waits for a supervisor" {
  with_server(() => {
    world = first_trip()
    world.hand_in(on_day: 400)
    expect places() == ["1", "1", "unconfirmed", "unconfirmed"]
    expect candidates(2) == [1] and candidates(3) == [1]
    expect admin().get("/review?reason=unconfirmed").int_at("items.size") == 2
    ann = recipient_of(world.acme, 1)
    trip: List<Text> = ["collected in Leeds at 1", "delivered in Leeds at 3"]
    expect events(ann.get("/parcel")) == trip
    expect is_about(free_at(), 24 * 445 + 1)

    expect assign(4, 1).status() == 204
    expect events(ann.get("/parcel")) == trip + ["departed in Leeds at an unknown hour"]
  })
}

test "an undated scan isn't in doubt until the label is its quiet period old" {
  with_server(() => {
    first_trip().hand_in(on_day: 44)
    expect places() == ["1", "1", "1", "1"]
  })
}

test "a scan in doubt that fits nothing is listed as that" {
  with_server(() => {
    world = first_trip()
    _ = world.leeds.check_in(hour(24 * 400) - 1m)
    world.hand_in(on_day: 400)
    expect places() == ["1", "1", "no_fit", "no_fit"]
  })
}

test "a scan is in doubt while its reading is impossible, and not while it's dated" {
  with_server(() => {
    leeds = first_trip().leeds
    set_clock(hour(24 * 400))
    leeds.scan("late", hour(2))
    expect places() == ["1", "1", "1"]
    expect leeds.add_period(hour(2), hour(2) + 1m, 1h * 24).status() == 201
    expect places() == ["1", "1", "unconfirmed"]
  })
}

// ## The upgrade

// What an earlier build stored for the first trip, and for two undated scans on day 400. A
// supervisor assigned the second.
const stored_hand_in: Sql = """
  insert into depot (name) values ('Leeds');
  insert into scanner (depot_id, name) values (1, 'dock');
  insert into tracking_number (number) values ('A1');
  insert into shipment
    (number, shipper_id, origin_id, destination_id, registered_at, expires_at, quiet_period)
  values ('A1', 1, 1, 1, '2026-01-01Z', '2026-01-31Z', '45 days');
  insert into scan (
    scanner_id, depot_id, key, number, kind, scanned_at, received_at, possible_times,
    candidate_ids, happened_at, shipment_id, review_reason, ruled_by, ruled_shipment_id)
  values
    (1, 1, 'a', 'A1', 'collected', '2026-01-01 01:00Z', '2026-01-01 01:00Z',
      '\{2026-01-01 01:00Z}', '\{1}', '2026-01-01 01:00Z', 1, null, null, null),
    (1, 1, 'b', 'A1', 'delivered', '2026-01-01 03:00Z', '2026-01-01 03:00Z',
      '\{2026-01-01 03:00Z}', '\{1}', '2026-01-01 03:00Z', 1, null, null, null),
    (1, 1, '1', 'A1', 'collected', null, '2027-02-05Z', '\{}', '\{1}', null, 1, null, null, null),
    (1, 1, '2', 'A1', 'departed', null, '2027-02-05 01:00Z', '\{}', '\{1}', null, 1, null, 1, 1)
  """

test "the upgrade finds a stored scan that's in doubt, and leaves a ruling" {
  change: Sql = each(
    "select 1",
    // These are on day 45 exactly, and one has a reading that's impossible.
    "update scan set received_at = '2026-02-15Z' where id > 2",
    "update scan set received_at = '2026-02-15Z', scanned_at = '2030-01-01Z' where id > 2",
  )
  test_db.run(main.main, database.Migrations.steps[..26], inserts: [stored_hand_in, change], () => {
    expect places() == ["1", "1", "unconfirmed", "1"]
    expect admin().get("/shipments/1").int_at("events.size") == 3
  })
}
