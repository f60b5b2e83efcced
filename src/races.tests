// Callers who act at the same time, and calls that meet a fault or a crash.
import keys
import tasks
import server/db
import server/scenarios { day, start }
import server/test_db
import ./hours { day_50, hour }
import ./ledger
import ./locks
import ./scans { Kind }
import ./scenes {
  Sent, Site, TwoUses, add_account, add_site, admin, assign, hold, places, register, set_clock,
  set_travel_time, two_uses, with_server,
}

with scenarios, Keys, keys.KeyChecks = scenes.fake_keys()

// ## Drawn actions

type Place = leeds | paris
type Slot = Int where 0 <= it <= 5

table Number | code: Str {
  reused     | "A1"
  spare      | "B2"
}

type Action =
  | dated(Number, Place, Slot, Kind, is_second_use: Bool)
  | undated(Number, Place, Kind)
  | period(Place, Slot, is_far_behind: Bool)
  | remove_period(Slot)
  | travel(Slot)
  | assign(scan_id: Slot, shipment_id: Slot)
  | hold(scan_id: Slot)
  | register_spare(Place)
  | check_in(Place)
  | withdraw(Place)

type Actions = List<Action> where it.size <= 8

fn TwoUses.site(self, place: Place) -> Site {
  if place == :leeds { @leeds } else { @paris }
}

fn TwoUses.act(self, key: Str, action: Action) {
  match action {
    :dated(number, place, slot, kind, is_second_use) => @site(place)
      .scan(key, hour(slot + if is_second_use { day_50 } else { 0 }), kind.name, number.code)
    :undated(number, place, kind) => @site(place).scan(key, none, kind.name, number.code)
    :period(place, slot, is_far_behind) => {
      ahead_by = if is_far_behind { -1h * day_50 } else { 2h }
      reply = @site(place).add_period(hour(day_50 + slot), hour(day_50 + slot + 3), ahead_by)
      expect reply.status() == 201 or reply.text_at("code") == "periods_overlap"
    }
    :remove_period(id) => expect admin().delete("/clock-periods/{id}").status() is 204 | 404
    :travel(slot) =>
      expect set_travel_time(@leeds.depot_id, @paris.depot_id, 1h * slot).status() == 204
    :assign(scan_id, shipment_id) =>
      expect assign(scan_id, shipment_id).status() is 204 | 400 | 404 | 409
    :hold(scan_id) => expect hold(scan_id).status() is 204 | 404
    :register_spare(place) => {
      reply = register(@bolt, "B2", @site(place).depot_id)
      expect reply.status() == 201 or reply.text_at("code") == "number_not_free"
    }
    :check_in(place) => {
      site = @site(place)
      expect site.client.post("/scanners/{site.scanner_id}/check-ins", `{}`).status() == 201
    }
    :withdraw(place) => expect @site(place).withdraw(hour(0), hour(2 * day_50)).status() == 200
  }
}

fn expect_up_to_date() {
  paths = ["/numbers/A1/scans", "/numbers/B2/scans", "/unsafe-numbers"]
  before = paths.map(path => admin().get(path).body)
  with db.Pool = db.new_pool(), db.Db = test_db.of_scene() {
    db.transaction(tx => {
      locked = locks.lock(edit tx, ["A1", "B2"])
      ledger.rematch(edit tx, locked)
    })
  }

  expect paths.map(path => admin().get(path).body) == before

  // Each scan rests on its own scanner's last check-in ahead of it, and not on one that's gone.
  expect test_db.rows("""
    select id from scan where not_before is distinct from (
      select max(at) - interval '1 hour' from check_in
      where check_in.scanner_id = scan.scanner_id and at < scan.received_at)
    """)
    .is_empty()
}

test "whatever is done, in turn or at once, no match is left out of date" (
  actions: Actions,
  is_at_once: Bool,
) {
  set_time_limit(5m)
  with_server(() => {
    world = two_uses()
    if is_at_once {
      _ = tasks.map_index(actions.size, i => world.act("{i}", actions[i]))
    } else {
      for i, action in actions { world.act("{i}", action) }
    }

    expect places().size + places("B2").size
      == 1 + actions.count(action => action is :dated(..) | :undated(..))
    expect admin().get("/shipments?number=B2").int_at("items.size")
      == min(1, actions.count(action => action is :register_spare(_)))
    expect_up_to_date()
  })
}

// ## Races and faults

test "a travel time doesn't miss a scan that's being uploaded" {
  set_time_limit(5m)
  with_server(() => {
    (leeds, paris) = (add_site("Leeds"), add_site("Paris"))
    _ = register(add_account("acme", "shipper"), "A1", leeds.depot_id)
    set_clock(hour(2))
    leeds.scan("first", hour(0))
    sent = Sent { key: "too soon", scanned_at: hour(1) }
    replies = simulate(only: [:slow], () => tasks.map_index(2, i => if i == 0 {
      paris.upload([sent])
    } else {
      set_travel_time(leeds.depot_id, paris.depot_id, 6h)
    }))

    // Setting the time again would repair a miss, so that's only done if it was held up too long.
    _ = paris.upload([sent])
    if replies[1].end is not :status(204) {
      _ = set_travel_time(leeds.depot_id, paris.depot_id, 6h)
    }

    expect places() == ["conflicting", "conflicting"]
  })
}

test "when a late scan races a reuse, either the label is refused or the scan came after it" {
  set_time_limit(5m)
  with_server(() => {
    (leeds, acme) = (add_site("Leeds"), add_account("acme", "shipper"))
    _ = register(acme, "A1")
    set_clock(hour(0) + day * 76)
    sent = Sent { key: "late", scanned_at: none }
    _ = simulate(only: [:slow], () => tasks.map_index(2, i => if i == 0 {
      leeds.upload([sent])
    } else {
      register(acme, "A1")
    }))

    _ = leeds.upload([sent])

    // An undated scan fits just the labels that were registered before its upload. With no
    // new label, it's in doubt.
    is_reused = acme.get("/shipments").int_at("items.size") == 2
    expect places() == [if is_reused { "ambiguous" } else { "unconfirmed" }]
  })
}

test "a correction doesn't miss a scan that's being uploaded" {
  set_time_limit(5m)
  with_server(() => {
    paris = two_uses().paris
    sent = Sent { key: "slow", scanned_at: hour(day_50 + 2) - day * 20 }
    _ = simulate(only: [:slow], () => tasks.map_index(2, i => if i == 0 {
      paris.upload([sent])
    } else {
      paris.add_period(hour(day_50), hour(day_50 + 10), day * -20)
    }))

    // Either may have been held up past its time limit, and a repeat of either changes nothing.
    _ = paris.upload([sent])
    _ = paris.add_period(hour(day_50), hour(day_50 + 10), day * -20)
    expect places() == ["1", "2"]
  })
}

test "a withdrawal doesn't miss a scan that's being uploaded, or lose another depot's" {
  set_time_limit(5m)
  with_server(() => {
    TwoUses { leeds, paris, .. } = two_uses()
    _ = paris.check_in(hour(day_50 + 48))
    paris.scan("waiting", hour(day_50 + 2))
    (uploader, sent) = (each(leeds, paris), Sent { key: "late", scanned_at: hour(day_50 + 3) })
    replies = simulate(only: [:slow], () => tasks.map_index(2, i => if i == 0 {
      uploader.upload([sent])
    } else {
      paris.withdraw(hour(day_50), hour(day_50 + 50))
    }))

    // Either may have been held up past its time limit.
    _ = uploader.upload([sent])
    if replies[1].end is not :status(200) { _ = paris.withdraw(hour(day_50), hour(day_50 + 50)) }
    expect places() == ["1", "2", "2"]
    expect_up_to_date()
  })
}

test "after any fault, a withdrawal has taken effect for every number or for none" {
  set_time_limit(5m)
  with_server(() => {
    leeds = add_site("Leeds")
    _ = leeds.check_in(hour(5))
    for number in ["A1", "B2"] { leeds.scan("k", hour(1), number: number) }
    reply = simulate(() => leeds.withdraw(hour(0), hour(9)))
    start([])
    left = admin().get("/scanners/1/check-ins").int_at("items.size")
    if reply.end is :status(200) { expect left == 0 }
    expect places() + places("B2")
      == List.filled(2, if left == 0 { "no_fit" } else { "before_check_in" })
  })
}

test "uploads that race from two depots are each kept once, and see each other" {
  with_server(() => {
    TwoUses { leeds, paris, .. } = two_uses()
    _ = set_travel_time(leeds.depot_id, paris.depot_id, 6h)
    sites = [leeds, paris, leeds, paris]
    sent = Sent { key: "k", scanned_at: hour(day_50 + 20) }
    results = tasks.map_index(4, i => sites[i].upload([sent]).text_at("results.0"))
    expect results.sorted() == ["repeat", "repeat", "saved", "saved"]
    expect places() == ["1", "conflicting", "conflicting"]
  })
}

test "an upload that's sent again after any fault is kept once, and matched" {
  set_time_limit(5m)
  with_server(() => {
    leeds = add_site("Leeds")
    _ = register(add_account("acme", "shipper"), "A1")
    batch = [Sent { key: "a", scanned_at: none }, Sent { key: "b", scanned_at: none }]
    _ = simulate(() => leeds.upload(batch))
    start([])
    expect leeds.upload(batch).json_at("results") is `["saved","saved"]` | `["repeat","repeat"]`
    expect places() == ["1", "1"]
  })
}
