// What shippers and recipients see of a parcel.
import keys
import server/scenarios
import ./hours { day_50, hour }
import ./scenes { TwoUses, admin, events, recipient_of, two_uses, with_server }

with scenarios, Keys, keys.KeyChecks = scenes.fake_keys()

test "a recipient sees their own shipment's scans, and nothing of an earlier or later one's" {
  with_server(() => {
    TwoUses { leeds, paris, acme, bolt } = two_uses()
    (ann, bo) = (recipient_of(acme, 1), recipient_of(bolt, 2))
    expect bo.get("/parcel").text_at("status") == "registered"
    paris.scan("new", hour(day_50 + 1), "departed")
    leeds.scan("late", hour(2))
    leeds.scan("ambiguous", none)

    expect events(ann.get("/parcel")) == ["arrived in Leeds at 2", "delivered in Leeds at 4"]
    expect events(bo.get("/parcel")) == ["departed in Paris at {day_50 + 1}"]
    expect ann.get("/parcel").text_at("status") == "delivered"
    expect bo.get("/parcel").text_at("status") == "in_transit"
    expect bo.get("/parcel").text_at("origin") == "Paris"

    for path in ["/shipments", "/shipments/1", "/shipments/2", "/numbers/A1/scans", "/review"] {
      expect bo.get(path).status() == 403
    }

    // Shipment 1's recipient mustn't pass for account 1, nor an account for a shipment.
    expect ann.get("/accounts").status() == 403 and admin().get("/parcel").status() == 403
  })
}

test "a shipper sees and shares only their own shipment, and a new token ends the last" {
  with_server(() => {
    TwoUses { acme, bolt, .. } = two_uses()
    ann = recipient_of(acme, 1)
    expect acme.get("/shipments/1").body == ann.get("/parcel").body
    expect admin().get("/shipments/1").body == ann.get("/parcel").body
    expect bolt.get("/shipments/1").status() == 404
    expect bolt.post("/shipments/1/recipient-token", "").status() == 404
    expect recipient_of(acme, 1).get("/parcel").status() == 200
    expect ann.get("/parcel").status() == 401
  })
}
