// What the database refuses, whatever the server sends it.
import keys
import server/db { Schema }
import server/scenarios { TestClient, day, kill, start }
import server/test_db
import ./access
import ./database
import ./hours { hour }
import ./main
import ./scenes {
  Site, TwoUses, add_account, add_site, assign, is_refused, pass, register, set_clock, two_uses,
  with_server,
}

with scenarios, Keys, keys.KeyChecks = scenes.fake_keys()

test "the database keeps each scan on one shipment of its number, or on the review list" {
  with_server(() => {
    TwoUses { acme, .. } = two_uses()
    expect register(acme, "B2").int_at("id") == 3
    scans = access.all_scans()
    expect is_refused("update {scans} set shipment_id = null")
    expect is_refused("update {scans} set review_reason = 'held'")
    expect is_refused("update {scans} set shipment_id = 3")
    expect is_refused("delete from {scans}")
    expect not is_refused("update {scans} set shipment_id = null, review_reason = 'held'")
  })
}

test "the database refuses a second copy of a scan, and takes one that differs in any way" {
  with_server(() => {
    leeds = add_site("Leeds")
    _ = leeds.add_gate()
    leeds.scan("for its number", none, number: "B2")
    reading: Moment? = each(none, some(hour(-2)))
    leeds.scan("k", reading)
    for index, (scanner_id, key, number, kind, at) in [
      (1, "k", "A1", "arrived", reading),
      (2, "k", "A1", "arrived", reading),
      (1, "another", "A1", "arrived", reading),
      (1, "k", "B2", "arrived", reading),
      (1, "k", "A1", "departed", reading),
      (1, "k", "A1", "arrived", some(hour(-3))),
    ] {
      expect is_refused("""
        insert into {access.all_scans()}
          (scanner_id, depot_id, key, number, kind, scanned_at, received_at)
        values ({scanner_id}, 1, {key}, {number}, {kind}, {at}, now())
        """)
        == (index == 0)
    }

    // Only a scan with no reading may come again after a reuse.
    expect is_refused("""
      insert into {access.all_scans()}
        (scanner_id, depot_id, key, number, kind, scanned_at, received_at, reuses)
      values (1, 1, 'k', 'A1', 'arrived', {reading}, now(), 1)
      """)
      == (reading is not none)
  })
}

test "the database refuses an early reuse, even if a number is wrongly marked as free" {
  with_server(() => {
    (leeds, acme) = (add_site("Leeds"), add_account("acme", "shipper"))
    for number in ["A1", "LOST"] { _ = register(acme, number) }
    leeds.scan("delivery", none, "delivered")
    pass(day * 44)
    expect not is_refused("update tracking_number set free_at = null")
    expect register(acme, "A1").status() == 500
    pass(day * 2)
    expect register(acme, "A1").status() == 201 and register(acme, "LOST").status() == 500
  })
}

// What a number is waiting for last.
type Wait =
  | expiry
  | quiet_since_label
  | quiet_since_expiry
  | quiet_since_upload
  | quiet_since_refusal

// Gives A1 a label at hour 0, which lasts 30 days. Returns the day on which the number is free.
fn use_until(last: Wait, leeds: Site, acme: TestClient) -> Int {
  // This delivery comes before the label, so that its own quiet period is the first to end.
  set_clock(hour(0) - day * 20)
  leeds.scan("early", none, "delivered")
  set_clock(hour(0))
  expect register(acme, "A1").status() == 201
  if last != :quiet_since_expiry { expect assign(1, 1).status() == 204 }

  set_clock(hour(0) + day * 10)
  match last {
    :expiry => 30
    :quiet_since_label => 45
    :quiet_since_expiry => 75
    :quiet_since_upload => {
      leeds.scan("fits nothing", hour(-1))
      55
    }
    :quiet_since_refusal => {
      // This stands in for a 1,001st scan. The ruling has the number's date worked out again.
      expect not is_refused("update tracking_number set refused_at = {hour(0) + day * 10}")
      expect assign(1, 1).status() == 204
      55
    }
  }
}

test "the server and the database each keep a number until the same time, whatever it waits for" {
  last = each(Wait.all)
  quiet_period = if last == :expiry { "QUIET_PERIOD=5d" } else { "QUIET_PERIOD=45d" }
  test_db.run(main.main, database.Migrations.steps, settings: [quiet_period], () => {
    (leeds, acme) = (add_site("Leeds"), add_account("acme", "shipper"))
    free_at = hour(0) + day * use_until(last, leeds, acme)

    // The last label's terms count, and not the next one's.
    kill()
    start(["LABEL_LIFETIME=1s", "QUIET_PERIOD=1s"])
    set_clock(free_at - 1s)
    expect register(acme, "A1").status() == 409
    expect not is_refused("update tracking_number set free_at = null")
    expect register(acme, "A1").status() == 500
    set_clock(free_at + 1s)
    expect register(acme, "A1").status() == 201
  })
}
