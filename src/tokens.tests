// Handing out tokens, and replacing one while it's in use.
import keys
import tasks
import server/db
import server/scenarios { TestClient, anonymous }
import server/test_db
import ./scenes { add_account, add_site, admin, first_trip, recipient_of, with_server, with_token }

with scenarios, Keys, keys.KeyChecks = scenes.fake_keys()

test "only supervisors hand out tokens, and a new token ends the last one" {
  with_server(() => {
    shipper = add_account("acme", "shipper")
    expect shipper.get("/depots").status() == 200 and anonymous().get("/depots").status() == 401
    expect shipper.post("/accounts/2/token", "").status() == 403
    expect add_account("sue", "supervisor").post("/accounts/2/token", "").status() == 201
    expect shipper.get("/depots").status() == 401
  })
}

test "the admin's token is a setting, and no route can replace it" {
  with_server(() => {
    refusal = admin().post("/accounts/1/token", "")
    expect refusal.status() == 409 and refusal.text_at("code") == "admin_token"
    expect admin().get("/accounts").status() == 200
  })
}

test "no account ever has two tokens that work" {
  with_server(() => {
    clients = [
      admin(),
      add_account("acme", "shipper"),
      add_site("Leeds").client,
      add_account("sue", "supervisor"),
    ]

    boss = add_account("boss", "supervisor")
    for index, last in clients {
      reply = boss.post("/accounts/{index + 1}/token", "")
      var tokens: List<TestClient> = [last]
      if reply.status() == 201 { tokens.push(with_token("new", reply.text_at("token"))) }

      expect tokens.count(client => client.get("/depots").status() == 200) == 1
    }
  })
}

// ## While it's in use

// The database keeps a row from being deleted while a write that refers to it is under way. This
// does that to every account and shipment, as if each kind of write were running.
fn refer_to_all(length: Duration) {
  with db.Pool = db.new_pool(), db.Db = test_db.of_scene() {
    db.transaction(tx => {
      until = Clock.now() + length
      while Clock.now() < until {  // A transaction can't sleep.
        _ = tx.all<Int>("select account.id from account, shipment for key share")
      }
    })
  }
}

test "no write that refers to an account or a shipment holds up the replacement of its token" {
  with_server(() => {
    world = first_trip()
    (sue, ann) = (add_account("sue", "supervisor"), recipient_of(world.acme, 1))
    (holder, replacer, path) = each(
      (world.leeds.client, admin(), "/accounts/2/token"),
      (world.acme, admin(), "/accounts/5/token"),
      (sue, admin(), "/accounts/6/token"),
      (ann, world.acme, "/shipments/1/recipient-token"),
    )
    _ = tasks.all(
      () => refer_to_all(2s),
      () => {
        _ = tasks.sleep(500ms)
        expect replacer.with_timeout(1s).post(path, "").end is :status(201)
        expect holder.get("/depots").status() == 401
      },
    )
  })
}

// Each call has the token that the last one gave. Returns the last that was given.
fn renew(first: TestClient, times: Int) -> TestClient {
  var client = copy first
  for _ in 0..times {
    reply = client.post("/accounts/2/token", "")
    if reply.status() == 401 { break }
    client = with_token("sue", reply.text_at("token"))
  }

  client
}

test "a supervisor who keeps renewing their own token can be shut out at any moment" {
  with_server(() => {
    first = add_account("sue", "supervisor")
    delay = 1ms * each(0..30)
    (last, given) = tasks.all(
      () => renew(first, times: 5),
      () => {
        _ = tasks.sleep(delay)
        with_token("next", admin().post("/accounts/2/token", "").text_at("token"))
      },
    )
    expect last.get("/review").status() == 401 and given.get("/review").status() == 200
  })
}
