// Setting up a carrier: its depots, accounts and scanners.
import keys
import server/scenarios { anonymous }
import ./scenes { add_account, add_depot, add_scanner, admin, with_server }

with scenarios, Keys, keys.KeyChecks = scenes.fake_keys()

test "a supervisor adds depots, each with a name of its own" {
  with_server(() => {
    expect anonymous().post("/depots", `{"name":"Leeds"}`).status() == 401
    expect admin().post("/depots", `{"name":"Leeds"}`).text_at("name") == "Leeds"
    expect admin().post("/depots", `{"name":"Leeds"}`).text_at("code") == "name_taken"
  })
}

test "a depot's account has to name a depot, and no other may" {
  with_server(() => {
    expect add_account("leeds", "depot", add_depot("Leeds")).get("/depots").status() == 200
    for body in [
      `{"name":"a","role":"depot"}`,
      `{"name":"a","role":"depot","depot_id":9}`,
      `{"name":"a","role":"shipper","depot_id":1}`,
      `{"name":"a","role":"recipient"}`,
    ] {
      expect admin().post("/accounts", body).status() == 400
    }
  })
}

test "a scanner belongs to a depot, and its name is its own there" {
  with_server(() => {
    (leeds, york) = (add_depot("Leeds"), add_depot("York"))
    expect [leeds, york, leeds, 9].map(id => add_scanner(id).status()) == [201, 201, 409, 400]
    expect admin().get("/scanners").int_at("items.size") == 2
  })
}
