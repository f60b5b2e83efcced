// Undated scans that are in doubt, through the whole server.
import keys
import server/scenarios
import ./scenes {
  Triangle, admin, assign, candidates, events, first_trip, free_at, hour, is_about, places,
  recipient_of, set_clock, with_server,
}

with scenarios, Keys, keys.KeyChecks = scenes.fake_keys()

// ## A parcel with no label yet

fn Triangle.hand_in(self, on_day: Int) {
  set_clock(hour(24 * on_day))
  @leeds.scan("1", none, "collected")
  set_clock(hour(24 * on_day + 1))
  @leeds.scan("2", none, "departed")
}

test "an undated scan long after its number's last label waits for a supervisor" {
  with_server(() => {
    world = first_trip()
    world.hand_in(on_day: 400)
    expect places() == ["1", "1", "unconfirmed", "unconfirmed"]
    expect candidates(2) == [1] and candidates(3) == [1]
    expect admin().get("/review?reason=unconfirmed").int_at("items.size") == 2
    ann = recipient_of(world.acme, 1)
    trip: List<Text> = ["collected in Leeds at 1", "delivered in Leeds at 3"]
    expect events(ann.get("/parcel")) == trip
    expect is_about(free_at(), 24 * 445 + 1)

    expect assign(4, 1).status() == 204
    expect events(ann.get("/parcel")) == trip + ["departed in Leeds at an unknown hour"]
  })
}

test "an undated scan isn't in doubt until the label is its quiet period old" {
  with_server(() => {
    first_trip().hand_in(on_day: 44)
    expect places() == ["1", "1", "1", "1"]
  })
}

test "a scan in doubt that fits nothing is listed as that" {
  with_server(() => {
    world = first_trip()
    _ = world.leeds.check_in(hour(24 * 400) - 1m)
    world.hand_in(on_day: 400)
    expect places() == ["1", "1", "no_fit", "no_fit"]
  })
}

test "a scan is in doubt while its reading is impossible, and not while it's dated" {
  with_server(() => {
    leeds = first_trip().leeds
    set_clock(hour(24 * 400))
    leeds.scan("late", hour(2))
    expect places() == ["1", "1", "1"]
    expect leeds.add_period(hour(2), hour(2) + 1m, 1h * 24).status() == 201
    expect places() == ["1", "1", "unconfirmed"]
  })
}
