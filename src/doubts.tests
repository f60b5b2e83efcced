// Undated scans that are in doubt, through the whole server.
import keys
import tasks
import server/scenarios
import ./hours { day_50, hour, is_about }
import ./scenes {
  Sent, Site, Triangle, admin, assign, candidates, events, first_label, first_trip, free_at, places,
  recipient_of, register, reuse_at, set_clock, triangle, with_server,
}

with scenarios, Keys, keys.KeyChecks = scenes.fake_keys()

// ## A parcel with no label yet

fn Triangle.hand_in(self, on_day: Int) {
  set_clock(hour(24 * on_day))
  @leeds.scan("1", none, "collected")
  set_clock(hour(24 * on_day + 1))
  @leeds.scan("2", none, "departed")
}

test "an undated scan long after its number's last label waits for a supervisor" {
  with_server(() => {
    world = first_trip()
    world.hand_in(on_day: 400)
    expect places() == ["1", "1", "unconfirmed", "unconfirmed"]
    expect candidates(2) == [1] and candidates(3) == [1]
    expect admin().get("/review?reason=unconfirmed").int_at("items.size") == 2
    ann = recipient_of(world.acme, 1)
    trip: List<Text> = ["collected in Leeds at 1", "delivered in Leeds at 3"]
    expect events(ann.get("/parcel")) == trip
    expect is_about(free_at(), 24 * 445 + 1)

    expect assign(4, 1).status() == 204
    expect events(ann.get("/parcel")) == trip + ["departed in Leeds at an unknown hour"]
  })
}

test "a scan in doubt keeps its number from reuse, and can't be assigned to the next label" {
  with_server(() => {
    Triangle { leeds, acme, .. } = first_trip()
    set_clock(hour(24 * 400))
    leeds.scan("1", none, "collected")
    refusal = register(acme, "A1")
    expect refusal.status() == 409 and refusal.text_at("code") == "number_not_free"

    reuse_at(hour(24 * 446), acme)
    expect places() == ["1", "1", "unconfirmed"]
    ruling = assign(3, 2)
    expect ruling.status() == 409 and ruling.text_at("code") == "before_reuse"
  })
}

test "an undated scan isn't in doubt until the label is its quiet period old" {
  with_server(() => {
    first_trip().hand_in(on_day: 44)
    expect places() == ["1", "1", "1", "1"]
  })
}

test "a scan in doubt that fits nothing is listed as that" {
  with_server(() => {
    world = first_trip()
    _ = world.leeds.check_in(hour(24 * 400) - 1m)
    world.hand_in(on_day: 400)
    expect places() == ["1", "1", "no_fit", "no_fit"]
  })
}

test "a scan is in doubt while its reading is impossible, and not while it's dated" {
  with_server(() => {
    leeds = first_trip().leeds
    set_clock(hour(24 * 400))
    leeds.scan("late", hour(2))
    expect places() == ["1", "1", "1"]
    expect leeds.add_period(hour(2), hour(2) + 1m, 1h * 24).status() == 201
    expect places() == ["1", "1", "unconfirmed"]
  })
}

// ## An entry that may be resent

const delivery = Sent { key: "1", kind: "delivered", scanned_at: none }

fn Site.send(self, sent: Sent) -> Text { @upload([sent]).text_at("results.0") }

fn Site.send_at(self, at: Moment, sent: Sent) -> Text {
  set_clock(at)
  @send(sent)
}

test "an entry with no reading is kept again after a reuse, and waits for a supervisor" {
  with_server(() => {
    Triangle { leeds, acme, .. } = first_label()
    expect leeds.send_at(hour(24), delivery) == "saved"
    reuse_at(hour(day_50), acme)
    _ = leeds.check_in(hour(day_50 + 24))
    expect [leeds.send(delivery), leeds.send(delivery)] == ["saved", "repeat"]
    expect places() == ["1", "unconfirmed"] and candidates(1) == [2]
    expect acme.get("/shipments/2").text_at("status") == "registered"

    expect assign(2, 2).status() == 204
    expect acme.get("/shipments/2").text_at("status") == "delivered"
    expect events(acme.get("/shipments/1")) == ["delivered in Leeds at an unknown hour"]
  })
}

test "with no check-in, an entry that's kept again fits both shipments" {
  with_server(() => {
    Triangle { leeds, acme, .. } = first_label()
    expect leeds.send_at(hour(24), delivery) == "saved"
    reuse_at(hour(day_50), acme)
    expect leeds.send_at(hour(day_50 + 24), delivery) == "saved"
    expect places() == ["1", "ambiguous"]
  })
}

test "an entry with a reading is still a repeat after a reuse, even if that's impossible" {
  with_server(() => {
    Triangle { leeds, acme, .. } = first_label()
    dated = Sent { ..delivery, scanned_at: hour(each(24, 24 * 900)) }
    expect leeds.send_at(hour(24), dated) == "saved"
    reuse_at(hour(day_50), acme)
    expect leeds.send_at(hour(day_50 + 24), dated) == "repeat"
    expect places() == ["1"]
  })
}

test "an entry is kept once after a reuse, even if the service's clock is then set back" {
  with_server(() => {
    Triangle { leeds, acme, .. } = first_label()
    expect leeds.send_at(hour(24), delivery) == "saved"
    reuse_at(hour(day_50), acme)
    set_clock(hour(day_50) - 30s)
    expect [leeds.send(delivery), leeds.send(delivery)] == ["saved", "repeat"]
    expect places() == ["1", "unconfirmed"]
  })
}

test "an entry that's sent several times at once after a reuse is kept once" {
  with_server(() => {
    Triangle { leeds, acme, .. } = first_label()
    expect leeds.send_at(hour(24), delivery) == "saved"
    reuse_at(hour(day_50), acme)
    set_clock(hour(day_50 + 24))
    expect tasks.map_index(3, _ => leeds.send(delivery)).sorted() == ["repeat", "repeat", "saved"]
  })
}

test "a number's first label isn't a reuse" {
  with_server(() => {
    Triangle { leeds, acme, .. } = triangle()
    expect leeds.send(delivery) == "saved"
    expect register(acme, "A1").status() == 201
    expect leeds.send(delivery) == "repeat"
  })
}
