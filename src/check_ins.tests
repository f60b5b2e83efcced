// Check-ins, through the whole server.
import keys
import server/scenarios { anonymous, day }
import ./scenes {
  Site, Triangle, add_scanner, admin, hour, recipient_of, register, set_clock, triangle,
  with_server,
}

with scenarios, Keys, keys.KeyChecks = scenes.fake_keys()

fn path_of(site: Site) -> Text { "/scanners/{site.scanner_id}/check-ins" }

// Another scanner at the same depot.
fn add_gate(site: Site) -> Site {
  Site { ..site, scanner_id: add_scanner(site.depot_id, "gate").int_at("id") }
}

fn listed_times(site: Site) -> List<Moment> {
  json.decode<List<CheckIn>>(admin().get(path_of(site)).json_at("items")).map(each => each.at)
}

fn checked_in_at(site: Site) -> Moment? {
  listed = admin().get("/scanners")
  json.decode<Moment?>(listed.json_at("items.{site.scanner_id - 1}.checked_in_at"))
}

// ## Checking in

test "a check-in gives the service's time, and how far ahead of it the scanner's clock is" {
  with_server(() => {
    york = triangle().york
    reply = york.client.post(path_of(york), json.object().put("clock", hour(0) - day).finish())
    expect reply.status() == 201 and reply.int_at("ahead_by_seconds") == -86_400
    expect hour(0) <= json.decode<CheckIn>(reply.body).at <= scenes.now() + 1ms
    expect admin().get(path_of(york)).json_at("items.0") == reply.body

    for clock in ["0000-01-01T00:00:00Z", "9999-12-31T23:59:59-23:59"] {
      far = york.client.post(path_of(york), json.object().put("clock", clock).finish())
      expect far.int_at("ahead_by_seconds").abs() > 60_000_000_000
    }
  })
}

test "a check-in counts whatever its clock is, unless the rest of its body is wrong" {
  with_server(() => {
    york = triangle().york
    bodies = [
      `{}`,
      `{"clock": "0000-00-00"}`,
      `{"clock":null}`,
      `{"clock":0}`,
      `{"clock":"\u0000\ud800"}`,
      `{"clock":{"a":1,"a":2}}`,
      `{"clock":"0000-01-01T00:00:00+01:00"}`,
      `{"clock":"2027-03-01T10:00:00Z","clock":"2027-03-01T10:00:00Z"}`,
    ]

    for body in bodies {
      reply = york.client.post(path_of(york), body)
      expect reply.status() == 201 and reply.json_at("ahead_by_seconds") == "null"
    }

    for body in ["", "null", "[]", `{"clock":`, `{"time":null}`] {
      expect york.client.post(path_of(york), body).status() == 400
    }

    expect listed_times(york).size == bodies.size
  })
}

test "only a scanner's depot checks it in, and only supervisors see that" {
  with_server(() => {
    Triangle { leeds, york, hull, acme } = triangle()
    times = [york.check_in(hour(1)), york.check_in(hour(2))]
    recipient = recipient_of(acme, register(acme, "A1").int_at("id"))
    callers = [leeds.client, acme, admin(), recipient, anonymous()]
    expect callers.map(caller => caller.post(path_of(york), `{}`).status())
      == [404, 403, 403, 403, 401]
    expect york.client.post("/scanners/9/check-ins", `{}`).status() == 404
    expect york.client.get(path_of(york)).status() == 403
    expect admin().get("/scanners/9/check-ins").status() == 404
    expect listed_times(york) == times and checked_in_at(york) == times[1]
    expect checked_in_at(hull) is none
  })
}

test "each scanner has check-ins of its own, which are listed oldest first and in pages" {
  with_server(() => {
    york = triangle().york
    gate = add_gate(york)
    for n in 1..=3 { _ = york.check_in(hour(n)) }
    at = gate.check_in(hour(4))
    expect listed_times(gate) == [at] and checked_in_at(york) == listed_times(york)[2]

    first = admin().get("{path_of(york)}?limit=2")
    rest = admin().get("{path_of(york)}?after={first.text_at("next")}")
    expect [first.int_at("items.0.id"), first.int_at("items.1.id"), rest.int_at("items.0.id")]
      == [1, 2, 3]
    expect rest.int_at("items.size") == 1
  })
}

test "a check-in that's sent again under its idempotency key keeps its first time" {
  with_server(() => {
    york = triangle().york
    keyed = Site { ..york, client: york.client.with_header("idempotency-key", "k") }
    at = keyed.check_in(hour(1))
    expect keyed.check_in(hour(5)) == at and listed_times(york) == [at]
  })
}
