// The grace for a slow clock, through the whole server.
import json { Json }
import keys
import sql
import server/db { Schema }
import server/scenarios { TestClient, day }
import server/test_db
import ./database
import ./hours { hour }
import ./main
import ./journeys { Kind }
import ./scenes {
  Site, Triangle, add_account, admin, listed_scans, places, register, set_clock, triangle,
  with_server,
}

with scenarios, Keys, keys.KeyChecks = scenes.fake_keys()

// Registers A1 a moment after `at`, and returns exactly when. It's then ten minutes later.
fn register_at(shipper: TestClient, at: Moment) -> Moment {
  set_clock(at)
  registered_at = json.decode<Moment>(register(shipper, "A1").json_at("registered_at"))
  set_clock(at + 10m)
  registered_at
}

data Event is Json { kind: Kind, happened_at: Moment? }

fn event(kind: Kind, happened_at: Moment) -> Event { Event { kind, happened_at } }

fn history(id: Int = 1) -> List<Event> {
  json.decode<List<Event>>(admin().get("/shipments/{id}").json_at("events"))
}

fn status() -> Text { admin().get("/shipments/1").text_at("status") }

test "customers see a slow scan at the registration, and supervisors see it as it was read" {
  with_server(() => {
    Triangle { leeds, acme, .. } = triangle()
    start = register_at(acme, hour(0))
    leeds.scan("a", start - 30s, "collected")
    expect status() == "in_transit" and history() == [event(:collected, start)]
    [listed] = listed_scans() else panic("there's one scan")
    expect listed.scanned_at == start - 30s and listed.possible_times == [start - 30s]
    expect listed.candidate_ids == [1]
    expect admin().get("/review").int_at("items.size") == 0
  })
}

test "exactly five minutes is within the grace" {
  with_server(() => {
    Triangle { leeds, acme, .. } = triangle()
    start = register_at(acme, hour(0))
    leeds.scan("a", start - 5m, "collected")
    leeds.scan("b", start - 5m - 1s)
    expect history() == [event(:collected, start)]
    expect places() == ["1", "no_fit"] and listed_scans()[1].candidate_ids.is_empty()
  })
}

test "a scan that was uploaded before the label gets no grace, even if it's sent again" {
  with_server(() => {
    Triangle { leeds, acme, .. } = triangle()
    set_clock(hour(1) - 1m)
    leeds.scan("a", hour(1) - 2m, "collected")
    _ = register_at(acme, hour(1))
    again = leeds.upload([scenes.Sent { key: "a", kind: "collected", scanned_at: hour(1) - 2m }])
    expect again.text_at("results.0") == "repeat"
    expect places() == ["no_fit"] and status() == "registered" and history().is_empty()
  })
}

test "the grace applies to a time that a clock period has corrected" {
  with_server(() => {
    Triangle { leeds, acme, .. } = triangle()
    start = register_at(acme, hour(0))
    set_clock(hour(1))
    leeds.scan("a", start + 57m, "collected")
    expect history() == [event(:collected, start + 57m)]

    expect leeds.add_period(hour(-2), hour(2), 1h).status() == 201
    expect listed_scans()[0].possible_times == [start - 3m]
      and history() == [event(:collected, start)]
  })
}

test "travel times are counted from the registration, and not from the reading" {
  is_too_soon = each(true, false)
  with_server(() => {
    Triangle { leeds, york, acme, .. } = triangle()
    start = register_at(acme, hour(0))
    leeds.scan("a", start - 30s, "collected")
    set_clock(hour(5))
    york.scan("b", start + if is_too_soon { 4h - 1s } else { 4h })
    if is_too_soon {
      expect places() == ["conflicting", "conflicting"] and history().is_empty()
    } else {
      expect history() == [event(:collected, start), event(:arrived, start + 4h)]
    }
  })
}

test "a time that a check-in rules out has no grace, until the check-in is withdrawn" {
  with_server(() => {
    Triangle { leeds, acme, .. } = triangle()
    start = register_at(acme, hour(0))
    _ = leeds.check_in(hour(1))
    set_clock(hour(1) + 10m)
    leeds.scan("a", start - 30s, "collected")
    expect places() == ["before_check_in"]

    expect leeds.withdraw(hour(0), hour(2)).int_at("withdrawn") == 1
    expect history() == [event(:collected, start)]
  })
}

test "a reused number's label has the grace too, and the earlier shipment is left alone" {
  with_server(() => {
    Triangle { leeds, york, acme, .. } = triangle()
    _ = register_at(acme, hour(0))
    set_clock(hour(48))
    york.scan("a", hour(48), "delivered")
    again = register_at(add_account("rival", "shipper"), hour(0) + day * 50)
    leeds.scan("b", again - 2m, "collected")
    expect history(2) == [event(:collected, again)] and history(1) == [event(:delivered, hour(48))]
  })
}

test "a delivery in the grace counts for the status and for the quiet period" {
  with_server(() => {
    Triangle { leeds, acme, .. } = triangle()
    start = register_at(acme, hour(0))
    leeds.scan("a", start - 30s, "delivered")
    expect status() == "delivered"

    set_clock(hour(0) + day * 45 + 9m)
    expect register(acme, "A1").status() == 409
    set_clock(hour(0) + day * 45 + 11m)
    expect register(acme, "A1").status() == 201
  })
}

// ## The upgrade

// Runs the server on what the last build without the grace stored. A1 was registered at
// `old_start`.
fn upgrade(scans: Sql, scene: fn()) {
  label: Sql = """
    insert into depot (name) values ('Leeds'), ('York');
    insert into scanner (depot_id, name) values (1, 'dock'), (2, 'dock');
    insert into travel_time values (1, 2, 240);
    insert into tracking_number (number) values ('A1');
    insert into shipment
      (number, shipper_id, origin_id, destination_id, registered_at, expires_at, quiet_period)
    values ('A1', 1, 1, 2, '2027-02-28 10:00Z', '2027-03-30 10:00Z', '45 days')
    """
  test_db.run(main.main, database.Migrations.steps[..25], inserts: [label, scans], scene)
}

fn old_start() -> Moment { hour(-24) }

test "stored scans get the grace, and their rulings stand" {
  scans: Sql = """
    insert into scan (
      scanner_id, depot_id, key, number, kind, scanned_at, received_at, possible_times,
      shipment_id, review_reason, ruled_by, ruled_shipment_id)
    values
      (1, 1, 'a', 'A1', 'collected', '2027-02-28 09:59:30Z', '2027-02-28 10:10Z',
        '\{2027-02-28 09:59:30Z}', null, 'held', 1, null),
      (1, 1, 'b', 'A1', 'arrived', '2027-02-28 09:59:40Z', '2027-02-28 10:10Z',
        '\{2027-02-28 09:59:40Z}', 1, null, 1, 1),
      (1, 1, 'c', 'A1', 'departed', '2027-02-28 09:59:50Z', '2027-02-28 10:10Z',
        '\{2027-02-28 09:59:50Z}', null, 'no_fit', null, null)
    """
  upgrade(scans, () => {
    expect places() == ["held", "1", "1"]
    expect history() == [event(:arrived, old_start()), event(:departed, old_start())]
  })
}

test "the upgrade finds a scan at both of the grace's limits, by its corrected time" {
  scans: Sql = """
    insert into clock_period (scanner_id, starts_at, ends_at, ahead_by_seconds, recorded_by)
    values (1, '2027-02-28 08:00Z', '2027-02-28 12:00Z', 3600, 1);
    insert into scan (scanner_id, depot_id, key, number, kind, scanned_at, received_at, possible_times)
    values (1, 1, 'a', 'A1', 'collected', '2027-02-28 10:55Z', '2027-02-28 10:00Z', '\{2027-02-28 09:55Z}')
    """
  upgrade(scans, () => { expect history() == [event(:collected, old_start())] })
}

test "the upgrade redoes a number that had nothing in review" {
  scans: Sql = """
    insert into scan (
      scanner_id, depot_id, key, number, kind, scanned_at, received_at, possible_times,
      candidate_ids, happened_at, shipment_id, review_reason, ruled_by, ruled_shipment_id)
    values
      (1, 1, 'a', 'A1', 'collected', '2027-02-28 09:59Z', '2027-02-28 10:10Z',
        '\{2027-02-28 09:59Z}', '\{}', null, 1, null, 1, 1),
      (2, 2, 'b', 'A1', 'arrived', '2027-02-28 13:59Z', '2027-02-28 15:00Z',
        '\{2027-02-28 13:59Z}', '\{1}', '2027-02-28 13:59Z', 1, null, null, null)
    """
  upgrade(scans, () => {
    expect places() == ["1", "conflicting"] and history() == [event(:collected, old_start())]
  })
}
