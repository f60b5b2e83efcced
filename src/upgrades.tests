// Today's server, started on what an earlier build stored.
import keys
import sql
import time
import server/db { Schema }
import server/scenarios
import server/test_db
import ./database
import ./hours { hour }
import ./main
import ./scenes { Sent, Site, admin, event, free_at, history, places, with_token }

with scenarios, Keys, keys.KeyChecks = scenes.fake_keys()

// Each is the last build before that change, with how many of the migrations it had.
table Build               | migrations: Size {
  before_returns          | 16
  before_admin_token_rule | 18
  before_ignoring_origins | 19
  before_check_ins        | 22
  before_grace            | 25
  before_doubt            | 26
}

// Three depots that are four hours apart. Each has a scanner with the depot's own id, and an
// account whose token is its name. `add_label` gives A1 a label on the default terms.
const carrier: Sql = """
  insert into depot (name) values ('Leeds'), ('York'), ('Hull');
  insert into scanner (depot_id, name) select id, 'dock' from depot order by id;
  insert into account (name, role, depot_id, token_hash)
  select name, 'depot', id, sha256(name::bytea) from depot order by id;
  insert into travel_time values (1, 2, 240), (1, 3, 240), (2, 3, 240);
  insert into tracking_number (number) values ('A1');
  create function add_label(at timestamptz, origin bigint default 1) returns void language sql as $$
    insert into shipment
      (number, shipper_id, origin_id, destination_id, registered_at, expires_at, quiet_period)
    values ('A1', 1, origin, 1, at, at + interval '30 days', '45 days') $$
  """

fn upgrade(from: Build, rows: List<Sql>, scene: fn()) {
  steps = database.Migrations.steps[..from.migrations]
  test_db.run(main.main, steps, inserts: [carrier] + rows, scene)
}

fn stored_site(name: Str, id: Int) -> Site {
  Site { client: with_token(name, name), depot_id: id, scanner_id: id }
}

test "a token that an older build stored for the admin is ended" {
  upgrade(
    :before_admin_token_rule,
    ["update account set token_hash = sha256('old') where id = 1"],
    () => {
      expect test_db.rows("select name from account where token_hash is null") == [[some("admin")]]
    },
  )
}

// ## Origins and check-ins

// An earlier build trusted shipment 2's origin, and so gave the scan in York to shipment 1.
const rows_that_trust_origins: List<Sql> = [
  """
    select add_label('2027-01-01Z', origin => 2);
    update shipment set token_hash = sha256('ann');
    insert into scan (
      scanner_id, depot_id, key, number, kind, scanned_at, received_at,
      possible_times, candidate_ids, happened_at, shipment_id, review_reason)
    values (
      3, 3, 'a', 'A1', 'delivered', '2027-01-03Z', '2027-01-03Z',
      '\{2027-01-03Z}', '\{1}', '2027-01-03Z', 1, null)
    """,
  "select add_label('2027-02-18Z', origin => 1)",
  """
    insert into scan (
      scanner_id, depot_id, key, number, kind, received_at,
      candidate_ids, shipment_id, review_reason)
    values (2, 2, 'b', 'A1', 'collected', '2027-02-18 01:00Z', '\{1}', 1, null)
    """,
]

test "an upgrade redoes the matches that rested on an origin, and leaves a ruling" {
  is_assigned = each(false, true)
  var rows = copy rows_that_trust_origins
  if is_assigned {
    rows.push("update scan set ruled_by = 1, ruled_shipment_id = 1 where id = 2")
  }

  upgrade(:before_ignoring_origins, rows, () => {
    expect places() == ["1", if is_assigned { "1" } else { "ambiguous" }]
    parcel = with_token("ann", "ann").get("/parcel")
    expect parcel.int_at("events.size") == if is_assigned { 2 } else { 1 }
    expect parcel.text_at("events.0.kind") == "delivered"

    again = stored_site("York", 2).upload([Sent { key: "b", kind: "collected", scanned_at: none }])
    expect again.text_at("results.0") == "repeat"
  })
}

test "scans that were stored before there were check-ins keep their matches" {
  upgrade(:before_check_ins, rows_that_trust_origins, () => {
    before = admin().get("/numbers/A1/scans")
    expect places() == ["1", "1"] and before.json_at("items.1.not_before") == "null"

    york = stored_site("York", 2)
    _ = york.check_in(hour(0))
    expect admin().get("/numbers/A1/scans").body == before.body

    // This has the number matched afresh, and the old scan still has no earliest time.
    york.scan("c", none)
    expect places() == ["1", "ambiguous", "2"]
  })
}

// ## The grace

// This is at hour -24.
const yesterdays_label: Sql = "select add_label('2027-02-28 10:00Z')"

test "stored scans get the grace, and their rulings stand" {
  scans: Sql = """
    insert into scan (
      scanner_id, depot_id, key, number, kind, scanned_at, received_at, possible_times,
      shipment_id, review_reason, ruled_by, ruled_shipment_id)
    values
      (1, 1, 'a', 'A1', 'collected', '2027-02-28 09:59:30Z', '2027-02-28 10:10Z',
        '\{2027-02-28 09:59:30Z}', null, 'held', 1, null),
      (1, 1, 'b', 'A1', 'arrived', '2027-02-28 09:59:40Z', '2027-02-28 10:10Z',
        '\{2027-02-28 09:59:40Z}', 1, null, 1, 1),
      (1, 1, 'c', 'A1', 'departed', '2027-02-28 09:59:50Z', '2027-02-28 10:10Z',
        '\{2027-02-28 09:59:50Z}', null, 'no_fit', null, null)
    """
  upgrade(:before_grace, [yesterdays_label, scans], () => {
    expect places() == ["held", "1", "1"]
    expect history() == [event(:arrived, hour(-24)), event(:departed, hour(-24))]
  })
}

test "the upgrade finds a scan at both of the grace's limits, by its corrected time" {
  scans: Sql = """
    insert into clock_period (scanner_id, starts_at, ends_at, ahead_by_seconds, recorded_by)
    values (1, '2027-02-28 08:00Z', '2027-02-28 12:00Z', 3600, 1);
    insert into scan (scanner_id, depot_id, key, number, kind, scanned_at, received_at, possible_times)
    values (1, 1, 'a', 'A1', 'collected', '2027-02-28 10:55Z', '2027-02-28 10:00Z', '\{2027-02-28 09:55Z}')
    """
  upgrade(:before_grace, [yesterdays_label, scans], () => {
    expect history() == [event(:collected, hour(-24))]
  })
}

test "the upgrade redoes a number that had nothing in review" {
  scans: Sql = """
    insert into scan (
      scanner_id, depot_id, key, number, kind, scanned_at, received_at, possible_times,
      candidate_ids, happened_at, shipment_id, review_reason, ruled_by, ruled_shipment_id)
    values
      (1, 1, 'a', 'A1', 'collected', '2027-02-28 09:59Z', '2027-02-28 10:10Z',
        '\{2027-02-28 09:59Z}', '\{}', null, 1, null, 1, 1),
      (2, 2, 'b', 'A1', 'arrived', '2027-02-28 13:59Z', '2027-02-28 15:00Z',
        '\{2027-02-28 13:59Z}', '\{1}', '2027-02-28 13:59Z', 1, null, null, null)
    """
  upgrade(:before_grace, [yesterdays_label, scans], () => {
    expect places() == ["1", "conflicting"] and history() == [event(:collected, hour(-24))]
  })
}

// ## Returns

// An earlier build gave the last scan to shipment 2. But for its return, shipment 1's parcel had no
// time to be in York.
const unnoticed_return: List<Sql> = [
  "select add_label('2026-12-01Z'); select add_label('2027-02-20Z', origin => 2)",
  """
    insert into scan
      (scanner_id, depot_id, key, number, kind, scanned_at, received_at, shipment_id, review_reason)
    values
      (1, 1, 'a', 'A1', 'delivered', '2026-12-01 03:00Z', '2026-12-02Z', 1, null),
      (2, 2, 'b', 'A1', 'arrived', '2026-12-03Z', '2026-12-04Z', null, 'no_fit'),
      (2, 2, 'c', 'A1', 'departed', null, '2027-02-22Z', 2, null)
    """,
]

test "matches that were stored under older rules are redone before anyone sees them" {
  upgrade(:before_returns, unnoticed_return, () => {
    expect places() == ["1", "conflicting", "ambiguous"]
    expect test_db.rows("select number from stale_number").is_empty()
  })
}

// The first trip, a return that's shown by a scan with two possible times, and an undated delivery
// just after the reuse.
const return_with_two_times: List<Sql> = [
  """
    insert into clock_period (scanner_id, starts_at, ends_at, ahead_by_seconds, recorded_by)
    values (2, '2027-01-02 23:00Z', '2027-01-03Z', 3600, 1);
    select add_label('2027-01-01Z');
    insert into scan (
      scanner_id, depot_id, key, number, kind, scanned_at, received_at, possible_times,
      candidate_ids, happened_at, shipment_id, review_reason)
    values
      (1, 1, 'a', 'A1', 'collected', '2027-01-01 01:00Z', '2027-01-01 01:00Z',
        '\{2027-01-01 01:00Z}', '\{1}', '2027-01-01 01:00Z', 1, null),
      (1, 1, 'b', 'A1', 'delivered', '2027-01-01 03:00Z', '2027-01-01 03:00Z',
        '\{2027-01-01 03:00Z}', '\{1}', '2027-01-01 03:00Z', 1, null),
      (2, 2, 'c', 'A1', 'arrived', '2027-01-03 00:30Z', '2027-01-03 02:00Z',
        '\{2027-01-02 23:30Z, 2027-01-03 00:30Z}', '\{}', null, null, 'no_fit')
    """,
  "select add_label('2027-02-20Z')",
  """
    insert into scan (
      scanner_id, depot_id, key, number, kind, received_at, candidate_ids, shipment_id, review_reason)
    values (2, 2, 'd', 'A1', 'delivered', '2027-02-20 01:00Z', '\{2}', 2, null)
    """,
]

test "the upgrade finds a stored return, whatever its ruling" {
  (ruling, place): (Sql, Text) = each(
    ("select 1", "conflicting"),
    ("update scan set ruled_by = 1, review_reason = 'held' where id = 3", "held"),
    (
      "update scan set ruled_by = 1, ruled_shipment_id = 1, shipment_id = 1, review_reason = null where id = 3",
      "1",
    ),
  )
  upgrade(:before_doubt, return_with_two_times + [ruling], () => {
    expect places() == ["1", "1", place, "ambiguous"]
    expect free_at() == time.parse("2027-05-06T00:00:00Z")
  })
}

// ## Doubt

// The first trip, and two undated scans on day 400. A supervisor assigned the second.
const stored_hand_in: Sql = """
  select add_label('2026-01-01Z');
  insert into scan (
    scanner_id, depot_id, key, number, kind, scanned_at, received_at, possible_times,
    candidate_ids, happened_at, shipment_id, review_reason, ruled_by, ruled_shipment_id)
  values
    (1, 1, 'a', 'A1', 'collected', '2026-01-01 01:00Z', '2026-01-01 01:00Z',
      '\{2026-01-01 01:00Z}', '\{1}', '2026-01-01 01:00Z', 1, null, null, null),
    (1, 1, 'b', 'A1', 'delivered', '2026-01-01 03:00Z', '2026-01-01 03:00Z',
      '\{2026-01-01 03:00Z}', '\{1}', '2026-01-01 03:00Z', 1, null, null, null),
    (1, 1, '1', 'A1', 'collected', null, '2027-02-05Z', '\{}', '\{1}', null, 1, null, null, null),
    (1, 1, '2', 'A1', 'departed', null, '2027-02-05 01:00Z', '\{}', '\{1}', null, 1, null, 1, 1)
  """

test "the upgrade finds a stored scan that's in doubt, and leaves a ruling" {
  change: Sql = each(
    "select 1",
    // These are on day 45 exactly, and one has a reading that's impossible.
    "update scan set received_at = '2026-02-15Z' where id > 2",
    "update scan set received_at = '2026-02-15Z', scanned_at = '2030-01-01Z' where id > 2",
  )
  upgrade(:before_doubt, [stored_hand_in, change], () => {
    expect places() == ["1", "1", "unconfirmed", "1"]
    expect admin().get("/shipments/1").int_at("events.size") == 3
  })
}

// A1 was reused twice. Its undated scans are from before any label, and from each use.
const stored_uses: List<Sql> = [
  "select add_label('2026-01-01Z'); select add_label('2026-06-01Z'); select add_label('2027-02-20Z')",
  """
    insert into scan (scanner_id, depot_id, key, number, kind, received_at)
    values
      (1, 1, '0', 'A1', 'delivered', '2025-12-01Z'),
      (1, 1, '1', 'A1', 'delivered', '2026-01-02Z'),
      (1, 1, '2', 'A1', 'delivered', '2026-06-02Z'),
      (1, 1, '3', 'A1', 'delivered', '2027-02-20Z')
    """,
]

test "after the upgrade, an entry only repeats a stored scan from its number's latest use" {
  upgrade(:before_doubt, stored_uses, () => {
    again = List.filled_by(4, n => Sent { key: "{n}", kind: "delivered", scanned_at: none })
    expect stored_site("Leeds", 1).upload(again).json_at("results")
      == `["saved","saved","saved","repeat"]`
  })
}
