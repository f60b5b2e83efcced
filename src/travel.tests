import ./hours { hour }
import ./samples { leeds, network, paris, seen, york }

const untimed = 4

test "two sightings need the travel time between them, in either order" {
  expect network.allows(seen(leeds, 0), seen(paris, 6))
  expect network.allows(seen(paris, 6), seen(leeds, 0))
  expect not network.allows(seen(leeds, 0), seen(paris, 5))
  expect not network.allows(seen(paris, 0), seen(leeds, 5))
  expect network.allows(seen(leeds, 0), seen(each(leeds, untimed), 0))
}

test "a visit needs time to get there and back" {
  expect network.allows_visit([seen(leeds, 0), seen(york, 13)], paris, hour(0), hour(13))
  expect not network.allows_visit([seen(leeds, 0), seen(york, 12)], paris, hour(0), hour(12))
  expect not network.allows_visit([seen(york, 12), seen(leeds, 0)], paris, hour(0), hour(12))
}

test "a visit after the last sighting needs time only to get there" {
  expect network.allows_visit([seen(leeds, 0)], paris, hour(0), hour(6))
  expect not network.allows_visit([seen(leeds, 0)], paris, hour(0), hour(5))
  expect not network.allows_visit([], paris, hour(1), hour(0))
}
