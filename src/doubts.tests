// Undated scans that are in doubt, through the whole server.
import keys
import sql
import tasks
import server/db { Schema }
import server/scenarios
import server/test_db
import ./database
import ./hours { day_50, hour, is_about }
import ./main
import ./scenes {
  Sent, Site, Triangle, admin, assign, candidates, events, first_label, first_trip, free_at, places,
  recipient_of, register, reuse_at, set_clock, triangle, with_server,
}

with scenarios, Keys, keys.KeyChecks = scenes.fake_keys()

// ## A parcel with no label yet

fn Triangle.hand_in(self, on_day: Int) {
  set_clock(hour(24 * on_day))
  @leeds.scan("1", none, "collected")
  set_clock(hour(24 * on_day + 1))
  @leeds.scan("2", none, "departed")
}

test "an undated scan long after its number's last label waits for a supervisor" {
  with_server(() => {
    world = first_trip()
    world.hand_in(on_day: 400)
    expect places() == ["1", "1", "unconfirmed", "unconfirmed"]
    expect candidates(2) == [1] and candidates(3) == [1]
    expect admin().get("/review?reason=unconfirmed").int_at("items.size") == 2
    ann = recipient_of(world.acme, 1)
    trip: List<Text> = ["collected in Leeds at 1", "delivered in Leeds at 3"]
    expect events(ann.get("/parcel")) == trip
    expect is_about(free_at(), 24 * 445 + 1)

    expect assign(4, 1).status() == 204
    expect events(ann.get("/parcel")) == trip + ["departed in Leeds at an unknown hour"]
  })
}

test "an undated scan isn't in doubt until the label is its quiet period old" {
  with_server(() => {
    first_trip().hand_in(on_day: 44)
    expect places() == ["1", "1", "1", "1"]
  })
}

test "a scan in doubt that fits nothing is listed as that" {
  with_server(() => {
    world = first_trip()
    _ = world.leeds.check_in(hour(24 * 400) - 1m)
    world.hand_in(on_day: 400)
    expect places() == ["1", "1", "no_fit", "no_fit"]
  })
}

test "a scan is in doubt while its reading is impossible, and not while it's dated" {
  with_server(() => {
    leeds = first_trip().leeds
    set_clock(hour(24 * 400))
    leeds.scan("late", hour(2))
    expect places() == ["1", "1", "1"]
    expect leeds.add_period(hour(2), hour(2) + 1m, 1h * 24).status() == 201
    expect places() == ["1", "1", "unconfirmed"]
  })
}

// ## An entry that may be resent

const delivery = Sent { key: "1", kind: "delivered", scanned_at: none }

fn Site.send(self, sent: Sent) -> Text { @upload([sent]).text_at("results.0") }

fn Site.send_at(self, at: Moment, sent: Sent) -> Text {
  set_clock(at)
  @send(sent)
}

test "an entry with no reading is kept again after a reuse, and waits for a supervisor" {
  with_server(() => {
    Triangle { leeds, acme, .. } = first_label()
    expect leeds.send_at(hour(24), delivery) == "saved"
    reuse_at(hour(day_50), acme)
    _ = leeds.check_in(hour(day_50 + 24))
    expect [leeds.send(delivery), leeds.send(delivery)] == ["saved", "repeat"]
    expect places() == ["1", "unconfirmed"] and candidates(1) == [2]
    expect acme.get("/shipments/2").text_at("status") == "registered"

    expect assign(2, 2).status() == 204
    expect acme.get("/shipments/2").text_at("status") == "delivered"
    expect events(acme.get("/shipments/1")) == ["delivered in Leeds at an unknown hour"]
  })
}

test "with no check-in, an entry that's kept again fits both shipments" {
  with_server(() => {
    Triangle { leeds, acme, .. } = first_label()
    expect leeds.send_at(hour(24), delivery) == "saved"
    reuse_at(hour(day_50), acme)
    expect leeds.send_at(hour(day_50 + 24), delivery) == "saved"
    expect places() == ["1", "ambiguous"]
  })
}

test "an entry with a reading is still a repeat after a reuse, even if that's impossible" {
  with_server(() => {
    Triangle { leeds, acme, .. } = first_label()
    dated = Sent { ..delivery, scanned_at: hour(each(24, 24 * 900)) }
    expect leeds.send_at(hour(24), dated) == "saved"
    reuse_at(hour(day_50), acme)
    expect leeds.send_at(hour(day_50 + 24), dated) == "repeat"
    expect places() == ["1"]
  })
}

test "an entry is kept once after a reuse, even if the service's clock is then set back" {
  with_server(() => {
    Triangle { leeds, acme, .. } = first_label()
    expect leeds.send_at(hour(24), delivery) == "saved"
    reuse_at(hour(day_50), acme)
    set_clock(hour(day_50) - 30s)
    expect [leeds.send(delivery), leeds.send(delivery)] == ["saved", "repeat"]
    expect places() == ["1", "unconfirmed"]
  })
}

test "an entry that's sent several times at once after a reuse is kept once" {
  with_server(() => {
    Triangle { leeds, acme, .. } = first_label()
    expect leeds.send_at(hour(24), delivery) == "saved"
    reuse_at(hour(day_50), acme)
    set_clock(hour(day_50 + 24))
    expect tasks.map_index(3, _ => leeds.send(delivery)).sorted() == ["repeat", "repeat", "saved"]
  })
}

test "a number's first label isn't a reuse" {
  with_server(() => {
    Triangle { leeds, acme, .. } = triangle()
    expect leeds.send(delivery) == "saved"
    expect register(acme, "A1").status() == 201
    expect leeds.send(delivery) == "repeat"
  })
}

// ## The upgrade

// What an earlier build stored for the first trip, and for two undated scans on day 400. A
// supervisor assigned the second.
const stored_hand_in: Sql = """
  insert into depot (name) values ('Leeds');
  insert into scanner (depot_id, name) values (1, 'dock');
  insert into tracking_number (number) values ('A1');
  insert into shipment
    (number, shipper_id, origin_id, destination_id, registered_at, expires_at, quiet_period)
  values ('A1', 1, 1, 1, '2026-01-01Z', '2026-01-31Z', '45 days');
  insert into scan (
    scanner_id, depot_id, key, number, kind, scanned_at, received_at, possible_times,
    candidate_ids, happened_at, shipment_id, review_reason, ruled_by, ruled_shipment_id)
  values
    (1, 1, 'a', 'A1', 'collected', '2026-01-01 01:00Z', '2026-01-01 01:00Z',
      '\{2026-01-01 01:00Z}', '\{1}', '2026-01-01 01:00Z', 1, null, null, null),
    (1, 1, 'b', 'A1', 'delivered', '2026-01-01 03:00Z', '2026-01-01 03:00Z',
      '\{2026-01-01 03:00Z}', '\{1}', '2026-01-01 03:00Z', 1, null, null, null),
    (1, 1, '1', 'A1', 'collected', null, '2027-02-05Z', '\{}', '\{1}', null, 1, null, null, null),
    (1, 1, '2', 'A1', 'departed', null, '2027-02-05 01:00Z', '\{}', '\{1}', null, 1, null, 1, 1)
  """

test "the upgrade finds a stored scan that's in doubt, and leaves a ruling" {
  change: Sql = each(
    "select 1",
    // These are on day 45 exactly, and one has a reading that's impossible.
    "update scan set received_at = '2026-02-15Z' where id > 2",
    "update scan set received_at = '2026-02-15Z', scanned_at = '2030-01-01Z' where id > 2",
  )
  test_db.run(main.main, database.Migrations.steps[..26], inserts: [stored_hand_in, change], () => {
    expect places() == ["1", "1", "unconfirmed", "1"]
    expect admin().get("/shipments/1").int_at("events.size") == 3
  })
}

// A1 was reused twice. Its undated scans are from before any label, and from each use.
const stored_uses: List<Sql> = [
  """
    insert into depot (name) values ('Leeds');
    insert into scanner (depot_id, name) values (1, 'dock');
    insert into account (name, role, depot_id, token_hash) values ('Leeds', 'depot', 1, sha256('leeds'));
    insert into tracking_number (number) values ('A1');
    insert into shipment
      (number, shipper_id, origin_id, destination_id, registered_at, expires_at, quiet_period)
    values
      ('A1', 1, 1, 1, '2026-01-01Z', '2026-01-31Z', '45 days'),
      ('A1', 1, 1, 1, '2026-06-01Z', '2026-07-01Z', '45 days'),
      ('A1', 1, 1, 1, '2027-02-20Z', '2027-03-22Z', '45 days')
    """,
  """
    insert into scan (scanner_id, depot_id, key, number, kind, received_at)
    values
      (1, 1, '0', 'A1', 'delivered', '2025-12-01Z'),
      (1, 1, '1', 'A1', 'delivered', '2026-01-02Z'),
      (1, 1, '2', 'A1', 'delivered', '2026-06-02Z'),
      (1, 1, '3', 'A1', 'delivered', '2027-02-20Z')
    """,
]

test "after the upgrade, an entry only repeats a stored scan from its number's latest use" {
  test_db.run(main.main, database.Migrations.steps[..26], inserts: stored_uses, () => {
    leeds = Site { client: scenes.with_token("Leeds", "leeds"), depot_id: 1, scanner_id: 1 }
    reply = leeds.upload(List.filled_by(4, n => Sent { ..delivery, key: "{n}" }))
    expect reply.json_at("results") == `["saved","saved","saved","repeat"]`
  })
}
