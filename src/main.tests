// The server's main job, and its settings. Each other subject has a file of its own.
import server/db { Schema }
import server/scenarios
import server/test_db
import ./hours { day_50, hour }
import ./scenes { add_account, add_depot, admin, places, register, two_uses, with_server }

with scenarios, Keys, KeyChecks = scenes.fake_keys()

test "a late scan goes to the earlier shipment, and one that fits both or neither to review" {
  with_server(() => {
    leeds = two_uses().leeds
    leeds.scan("late", hour(2))
    leeds.scan("new", hour(day_50 + 20))
    leeds.scan("undated", none)
    leeds.scan("after the delivery", hour(100))
    leeds.scan("between", hour(24 * 40))
    expect places() == ["1", "1", "2", "ambiguous", "conflicting", "no_fit"]
    expect admin().get("/review").int_at("items.size") == 3
    expect admin().get("/review?reason=ambiguous").json_at("items.0.candidate_ids") == "[1,2]"
  })
}

test "the lifetime and the quiet period are settings" {
  test_db.run(
    main,
    database.Migrations.steps,
    settings: ["LABEL_LIFETIME=1d", "QUIET_PERIOD=2d"],
    () => {
      _ = add_depot("Leeds")
      expect register(add_account("acme", "shipper"), "A1")
        .text_at("expires_at")
        .starts_with("2027-03-02")
      expect admin()
        .get("/unsafe-numbers?number=A1")
        .text_at("items.0.free_at")
        .starts_with("2027-03-04")
    },
  )
}
