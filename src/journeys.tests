import ./hours { hour }
import ./samples { first, leeds, network, paris, scan_in, second, seen, york }
import ./scans { Ruling }

fn first_journey(scans: [Scan]) -> Journey { trace(first, [first, second], scans, network) }

test "a trail has the shipment's own dated scans in order" {
  scans = [scan_in(york, [9]), scan_in(paris, [210]), scan_in(york, []), scan_in(leeds, [2])]
  expect first_journey(scans).trail == [seen(leeds, 2), seen(york, 9)]
  expect first_journey(scans).until == first.expires_at
}

test "a lifetime ends at the last delivery, unless the parcel is seen after it" {
  scans = [scan_in(york, [9], :delivered), scan_in(york, [5], :delivered), scan_in(leeds, [20])]
  expect first_journey(scans[..2]).until == hour(9)
  expect first_journey(scans).sure_until == hour(9)
  expect first_journey(scans).until == first.expires_at
  expect first_journey(scans).trail == [seen(york, 5), seen(york, 9)]
}

fn is_back(scan: Scan) -> Bool {
  first_journey([scan_in(york, [5], :delivered), scan]).until == first.expires_at
}

test "a scan shows a return if all of its times are between the delivery and the next grace" {
  ruling = each(none, some(Ruling.held), some(Ruling.assigned(first.id)))
  scan = Scan { ..scan_in(york, []), ruling }
  expect is_back(Scan { ..scan, timing: :dated([hour(5) + 1us, hour(9), hour(200) - 5m - 1us]) })
  expect not is_back(Scan { ..scan, timing: :dated([hour(5), hour(9)]) })
  expect not is_back(Scan { ..scan, timing: :dated([hour(150), hour(200) - 5m]) })
  expect not is_back(Scan { ..scan, timing: :dated([hour(each(250, 350))]) })
  expect not is_back(scan)

  // This was uploaded too soon for the grace.
  expect is_back(Scan { ..scan, timing: :dated([hour(200) - 1m]), received_at: hour(200) - 1us })
}

test "a held sighting shows a return, and one that's assigned to another shipment doesn't" {
  sighting = scan_in(york, [9, each(-1, 150, 350)])
  expect is_back(sighting) and is_back(Scan { ..sighting, ruling: :held })
  expect not is_back(Scan { ..sighting, ruling: :assigned(second.id) })
}

test "a delivery whose time is unsure can lengthen a lifetime, and never shortens it" {
  (sure, unsure) = (scan_in(york, [2], :delivered), scan_in(york, [9, 12, 250], :delivered))
  expect first_journey([sure, unsure]).until == hour(12)
  expect first_journey([sure, scan_in(paris, [4, 5], :delivered)]).until == hour(5)
  expect first_journey([unsure]).until == first.expires_at

  // These can't be this parcel's.
  expect first_journey([sure, Scan { ..unsure, ruling: :held }]).until == hour(2)
  expect first_journey([sure, scan_in(paris, [-1, 101], :delivered)]).until == hour(2)
}

test "sightings that contradict each other are both disputed, and neither ends the lifetime" {
  journey = first_journey([scan_in(york, [9], :delivered), scan_in(paris, [10])])
  expect journey.disputed == [seen(york, 9), seen(paris, 10)]
  expect journey.trail.is_empty() and journey.until == first.expires_at
}

test "a parcel's first scan may be at any depot, as soon as it's registered" {
  depot_id = each(leeds, york, paris)
  journey = first_journey([scan_in(depot_id, [0])])
  expect journey.trail == [seen(depot_id, 0)] and journey.disputed.is_empty()
  expect first_journey([]).fits(Scan { ..scan_in(depot_id, []), received_at: hour(0) }, network)
}

test "a scan with two times is evidence only if the labels or a supervisor rule one out" {
  expect first_journey([scan_in(york, [9, each(12, 250)])]).trail.is_empty()
  expect first_journey([scan_in(york, [9, 150])]).trail.has(seen(york, 9))
  assigned = Scan { ..scan_in(york, [9, 250]), ruling: :assigned(first.id) }
  expect first_journey([assigned]).trail.has(seen(york, 9))
}

test "a scan that's held, or assigned to another shipment, isn't on the trail" {
  ruling = each(Ruling.held, Ruling.assigned(second.id))
  expect first_journey([Scan { ..scan_in(york, [9]), ruling }]).trail.is_empty()
}

test "an undated scan fits only if the parcel could have got there before the upload" {
  journey = first_journey([scan_in(leeds, [0])])
  expect journey.fits(Scan { ..scan_in(paris, []), received_at: hour(6) }, network)
  expect not journey.fits(Scan { ..scan_in(paris, []), received_at: hour(5) }, network)
}
