// These tests run the real server beside an empty database, on a simulated network and clock.
import json
import keys { FakeKeys }
import tasks
import server/db { Schema }
import server/scenarios { Reply, TestClient, anonymous, as_user, day, kill, start, wait }
import server/test_db

with scenarios

const admin_token: Str = "the admin's token for tests"

// The test database accepts any client, so its password is empty.
with Keys, KeyChecks =
  FakeKeys.with_keys([("DATABASE_URL", "".bytes), ("ADMIN_TOKEN", admin_token.bytes)])

fn with_server(scene: fn()) { test_db.run(main, database.Migrations.steps, scene) }

fn with_token(name: Str, token: Str) -> TestClient {
  as_user(name).with_header("authorization", "Bearer {token}")
}

fn admin() -> TestClient { with_token("admin", admin_token) }

fn add_depot(name: Str) -> Int {
  admin().post("/depots", json.object().put("name", name).finish()).int_at("id")
}

fn add_account(name: Str, role: Str, depot_id: Int? = none) -> TestClient {
  body = json.object().put("name", name).put("role", role).put("depot_id", depot_id).finish()
  id = admin().post("/accounts", body).int_at("id")
  with_token(name, admin().post("/accounts/{id}/token", "").text_at("token"))
}

test "a supervisor adds depots, each with a name of its own" {
  with_server(() => {
    expect anonymous().post("/depots", `{"name":"Leeds"}`).status() == 401
    expect admin().post("/depots", `{"name":"Leeds"}`).text_at("name") == "Leeds"
    expect admin().post("/depots", `{"name":"Leeds"}`).text_at("code") == "name_taken"
  })
}

test "only supervisors hand out tokens, and a new token ends the last one" {
  with_server(() => {
    shipper = add_account("acme", "shipper")
    expect shipper.get("/depots").status() == 200 and anonymous().get("/depots").status() == 401
    expect shipper.post("/accounts/2/token", "").status() == 403
    expect add_account("sue", "supervisor").post("/accounts/2/token", "").status() == 201
    expect shipper.get("/depots").status() == 401
  })
}

test "a depot's account has to name a depot, and no other may" {
  with_server(() => {
    expect add_account("leeds", "depot", add_depot("Leeds")).get("/depots").status() == 200
    for body in [
      `{"name":"a","role":"depot"}`,
      `{"name":"a","role":"depot","depot_id":9}`,
      `{"name":"a","role":"shipper","depot_id":1}`,
      `{"name":"a","role":"recipient"}`,
    ] {
      expect admin().post("/accounts", body).status() == 400
    }
  })
}

fn add_scanner(depot_id: Int, name: Str = "dock") -> Reply {
  admin().post("/scanners", json.object().put("depot_id", depot_id).put("name", name).finish())
}

test "a scanner belongs to a depot, and its name is its own there" {
  with_server(() => {
    (leeds, york) = (add_depot("Leeds"), add_depot("York"))
    expect [leeds, york, leeds, 9].map(id => add_scanner(id).status()) == [201, 201, 409, 400]
    expect admin().get("/scanners").int_at("items.size") == 2
  })
}

// ## Labels

// Time passes quickest while the server is off.
fn pass(time: Duration) {
  kill()
  wait(time)
  start([])
}

fn register(shipper: TestClient, number: Str, origin_id: Int = 1) -> Reply {
  body = json.object().put("number", number).put("origin_id", origin_id).put("destination_id", 1)
  shipper.post("/shipments", body.finish())
}

test "a label needs a shipper, a well-formed number and known depots" {
  with_server(() => {
    (shipper, depot) = (add_account("acme", "shipper"), add_account("l", "depot", add_depot("L")))
    expect register(admin(), "A1").status() == 403 and register(depot, "A1").status() == 403
    for number in ["", "a1", "A 1", "A".repeat(41)] {
      expect register(shipper, number).status() == 400
    }

    expect register(shipper, "A1", origin_id: 9).text_at("field") == "origin_id"
    expect register(shipper, "A1").text_at("expires_at").starts_with("2027-03-31T09:")
  })
}

test "an unused label's number is free 45 days after it expires, and is listed till then" {
  with_server(() => {
    _ = add_depot("Leeds")
    (acme, bolt) = (add_account("acme", "shipper"), add_account("bolt", "shipper"))
    expect register(acme, "A1").status() == 201
    expect register(acme, "A1").text_at("code") == "number_not_free"

    pass(day * 75 - 1m)
    expect register(bolt, "A1").text_at("code") == "number_not_free"
    expect admin().get("/unsafe-numbers").text_at("items.0.free_at").starts_with("2027-05-15T09:")
    expect acme.get("/unsafe-numbers").status() == 403

    pass(1m)
    expect admin().get("/unsafe-numbers").int_at("items.size") == 0
    expect register(bolt, "A1").status() == 201
    expect admin().get("/shipments?number=A1").int_at("items.size") == 2
    expect bolt.get("/shipments?number=A1").int_at("items.size") == 1
  })
}

test "the lifetime and the quiet period are settings" {
  test_db.run(
    main,
    database.Migrations.steps,
    settings: ["LABEL_LIFETIME=1d", "QUIET_PERIOD=2d"],
    () => {
      _ = add_depot("Leeds")
      expect register(add_account("acme", "shipper"), "A1")
        .text_at("expires_at")
        .starts_with("2027-03-02")
      expect admin()
        .get("/unsafe-numbers?number=A1")
        .text_at("items.0.free_at")
        .starts_with("2027-03-04")
    },
  )
}

test "when two shippers register a number at once, only one gets it" {
  with_server(() => {
    _ = add_depot("Leeds")
    shippers = [add_account("acme", "shipper"), add_account("bolt", "shipper")]
    for _ in 0..2 {  // The number is new the first time, and free again the second.
      expect tasks.map_index(2, i => register(shippers[i], "A1").status()).sorted() == [201, 409]
      pass(day * 76)
    }
  })
}
