// These tests run the real server beside an empty database, on a simulated network and clock.
import json
import keys { FakeKeys }
import server/db { Schema }
import server/scenarios { TestClient, anonymous, as_user }
import server/test_db

with scenarios

const admin_token: Str = "the admin's token for tests"

// The test database accepts any client, so its password is empty.
with Keys, KeyChecks =
  FakeKeys.with_keys([("DATABASE_URL", "".bytes), ("ADMIN_TOKEN", admin_token.bytes)])

fn with_server(scene: fn()) { test_db.run(main, database.Migrations.steps, scene) }

fn with_token(name: Str, token: Str) -> TestClient {
  as_user(name).with_header("authorization", "Bearer {token}")
}

fn admin() -> TestClient { with_token("admin", admin_token) }

fn add_depot(name: Str) -> Int {
  admin().post("/depots", json.object().put("name", name).finish()).int_at("id")
}

fn add_account(name: Str, role: Str, depot_id: Int? = none) -> TestClient {
  body = json.object().put("name", name).put("role", role).put("depot_id", depot_id).finish()
  id = admin().post("/accounts", body).int_at("id")
  with_token(name, admin().post("/accounts/{id}/token", "").text_at("token"))
}

test "a supervisor adds depots, each with a name of its own" {
  with_server(() => {
    expect anonymous().post("/depots", `{"name":"Leeds"}`).status() == 401
    expect admin().post("/depots", `{"name":"Leeds"}`).text_at("name") == "Leeds"
    expect admin().post("/depots", `{"name":"Leeds"}`).text_at("code") == "name_taken"
  })
}

test "only supervisors hand out tokens, and a new token ends the last one" {
  with_server(() => {
    shipper = add_account("acme", "shipper")
    expect shipper.get("/depots").status() == 200 and anonymous().get("/depots").status() == 401
    expect shipper.post("/accounts/2/token", "").status() == 403
    expect add_account("sue", "supervisor").post("/accounts/2/token", "").status() == 201
    expect shipper.get("/depots").status() == 401
  })
}

test "a depot's account has to name a depot, and no other may" {
  with_server(() => {
    expect add_account("leeds", "depot", add_depot("Leeds")).get("/depots").status() == 200
    for body in [
      `{"name":"a","role":"depot"}`,
      `{"name":"a","role":"depot","depot_id":9}`,
      `{"name":"a","role":"shipper","depot_id":1}`,
      `{"name":"a","role":"recipient"}`,
    ] {
      expect admin().post("/accounts", body).status() == 400
    }
  })
}
