import random
import ./hours { hour }
import ./clocks { Period }
import ./samples { first, leeds, network, paris, scan_in, second, york }
import ./scans { Kind, Ruling, Timing }

fn matches(scans: [Scan]) -> List<Match> { match_all([first, second], scans, network) }
fn outcomes(scans: [Scan]) -> List<Outcome> { matches(scans).map(found => found.outcome) }

test "a late scan goes to the shipment that was alive at its time" {
  expect outcomes([scan_in(york, [5]), scan_in(york, [250])]) == [:shipment(1), :shipment(2)]
  expect outcomes([scan_in(leeds, [each(0, 100)])]) == [:shipment(1)]
  expect outcomes([scan_in(leeds, [each(-1, 101, 199, 301)])]) == [:review(:no_fit)]
}

test "a scan after the delivery waits in review" {
  delivery = scan_in(york, [5], :delivered)
  expect outcomes([delivery, each(scan_in(york, [6]), scan_in(york, [6, 7]))])
    == [:shipment(1), :review(:conflicting)]
  expect outcomes([delivery, scan_in(york, [-1, 6, 7])]) == [:shipment(1), :review(:no_fit)]
}

test "a parcel's return can put a scan in review, but never gives it one" {
  known = [scan_in(york, [5], :delivered), scan_in(leeds, [20])]
  before_reuse = Scan { ..scan_in(paris, []), received_at: hour(199) }
  expect outcomes(known + [each(scan_in(paris, []), scan_in(paris, [30, 230]))])[2]
    == :review(:ambiguous)
  expect outcomes(known + [each(before_reuse, scan_in(paris, [30, 31]))])[2]
    == :review(:conflicting)
  expect outcomes(known + [scan_in(york, [2])])[2] == :shipment(1)
}

test "a scan that fits both shipments goes to review, with both as candidates" {
  scan = each(scan_in(york, []), scan_in(york, [5, 250]))
  expect matches([scan])
    == [Match { outcome: :review(:ambiguous), candidate_ids: [1, 2], happened_at: none }]
}

test "travel settles an undated scan, since the first parcel had no time to visit Paris" {
  known = [scan_in(paris, []), scan_in(leeds, [0])]
  expect outcomes(known + [scan_in(york, [12], :delivered)])[0] == :shipment(2)
  expect outcomes(known + [scan_in(york, [13], :delivered)])[0] == :review(:ambiguous)
}

test "an unsure second delivery doesn't hand a scan to the later shipment" {
  (undated, delivery) = (scan_in(paris, []), scan_in(york, [5], :delivered))
  again = scan_in(york, [20], :delivered)
  expect outcomes([undated, delivery, again])[0] == :review(:ambiguous)
  expect outcomes([undated, delivery, again, scan_in(paris, [19])])
    == [:review(:ambiguous), :shipment(1), :review(:conflicting), :review(:conflicting)]
  expect outcomes([undated, delivery, scan_in(york, [20, 21], :delivered)])
    == [:review(:ambiguous), :shipment(1), :shipment(1)]
}

test "a delivery that either shipment would take, at one of its two times, goes to review" {
  delivery = scan_in(york, [5], :delivered)
  expect outcomes([delivery, scan_in(york, [20], :delivered)])[1] == :shipment(1)
  expect outcomes([delivery, scan_in(york, [220], :delivered)])[1] == :shipment(2)
  expect outcomes([delivery, scan_in(york, [20, 220], :delivered)])[1] == :review(:ambiguous)
}

test "an undated scan isn't a candidate for a label that was registered after its upload" {
  expect outcomes([Scan { ..scan_in(paris, []), received_at: hour(199) }]) == [:shipment(1)]
}

test "scans that contradict each other wait until a supervisor holds one" {
  (in_york, in_paris) = (scan_in(york, [9]), scan_in(paris, [10]))
  expect outcomes([in_york, in_paris]) == [:review(:conflicting), :review(:conflicting)]
  expect outcomes([in_york, Scan { ..in_paris, ruling: :held }]) == [:shipment(1), :review(:held)]
  expect outcomes([Scan { ..in_york, ruling: :assigned(1) }, in_paris])
    == [:shipment(1), :review(:conflicting)]
}

test "a time is shown only if it's the one possible on that shipment" {
  expect matches([scan_in(york, [9, 150])])[0].happened_at == hour(9)
  expect matches([scan_in(york, [9, 12])])[0]
    == Match { outcome: :shipment(1), candidate_ids: [1], happened_at: none }
  expect matches([Scan { ..scan_in(york, [120]), ruling: :assigned(1) }])[0].happened_at
    == hour(120)
  expect matches([Scan { ..scan_in(york, [9]), ruling: :assigned(2) }])[0].happened_at is none
}

// ## Check-ins

test "an undated scan may be from its earliest time to its upload, both included" {
  undated = scan_in(york, [])
  expect outcomes([undated.since(hour(100))]) == [:review(:ambiguous)]
  expect outcomes([undated.since(hour(100) + 1us)]) == [:shipment(2)]
  expect outcomes([undated.since(hour(300) + 1us)]) == [:review(:no_fit)]
  expect matches([Scan { ..undated, received_at: hour(250) }.since(hour(250))])
    == [Match { outcome: :shipment(2), candidate_ids: [2], happened_at: none }]
}

test "an undated scan that can only be from after a return is conflicting" {
  known = [scan_in(york, [5], :delivered), scan_in(leeds, [20])]
  undated = Scan { ..scan_in(york, []), received_at: hour(50) }
  expect outcomes(known + [undated.since(hour(5))])[2] == :shipment(1)
  expect outcomes(known + [undated.since(hour(6))])[2] == :review(:conflicting)
}

test "a dated scan loses its earlier times, and the one that's left is evidence" {
  twice = scan_in(york, [5, 250])
  expect outcomes([twice.since(hour(5))]) == [:review(:ambiguous)]
  expect matches([twice.since(hour(5) + 1us)])
    == [Match { outcome: :shipment(2), candidate_ids: [2], happened_at: hour(250) }]
  expect outcomes([twice.since(hour(6)), scan_in(paris, [251])])[1] == :review(:conflicting)
}

test "a scan that loses all of its times fits nothing and is no evidence, whatever its ruling" {
  (ruling, outcome): (Ruling?, Outcome) = each(
    (none, Outcome.review(:before_check_in)),
    (some(Ruling.held), Outcome.review(:held)),
    (some(Ruling.assigned(1)), Outcome.shipment(1)),
  )
  early = Scan { ..scan_in(york, [9], :delivered), ruling }.since(hour(20))
  expect matches([early]) == [Match { outcome, candidate_ids: [], happened_at: none }]
  expect outcomes([early, scan_in(paris, [10])])[1] == :shipment(1)
}

// ## Grace

fn scan_before(label: Label, leads: [Duration], kind: Kind = :arrived) -> Scan {
  Scan { ..scan_in(leeds, [], kind), timing: :dated(leads.map(lead => label.registered_at - lead)) }
}

fn shown_at_registration(label: Label) -> Match {
  Match {
    outcome: :shipment(label.id),
    candidate_ids: [label.id],
    happened_at: label.registered_at,
  }
}

const unmatched = Match { outcome: :review(:no_fit), candidate_ids: [], happened_at: none }

test "any kind of scan has five minutes' grace, before any label" {
  (label, kind) = (each(first, second), each(Kind.all))
  expect matches([scan_before(label, [each(1us, 5m)], kind)]) == [shown_at_registration(label)]
  expect matches([scan_before(label, [5m + 1us], kind)]) == [unmatched]
}

test "a scan that was uploaded before the label has no grace, even if it's assigned" {
  at_once = Scan { ..scan_before(first, [1m]), received_at: first.registered_at }
  early = Scan { ..at_once, received_at: first.registered_at - 1us }
  expect matches([at_once, early]) == [shown_at_registration(first), unmatched]
  expect matches([Scan { ..early, ruling: :assigned(1) }])[0].happened_at is none
  expect outcomes([early, scan_in(paris, [1])])[1] == :shipment(1)
}

test "times that count as the same registration are one time, and so are evidence" {
  twice = scan_before(first, [2m, each(1m, 0s, 6m)])
  expect matches([twice]) == [shown_at_registration(first)]
  expect outcomes([twice, scan_in(paris, [1])]) == [:review(:conflicting), :review(:conflicting)]
}

test "a time in the grace is unsure beside a later one, or one on another label" {
  expect matches([scan_before(first, [1m, -1h])])
    == [Match { outcome: :shipment(1), candidate_ids: [1], happened_at: none }]
  expect matches([scan_before(first, [1m, -10h]), scan_in(paris, [10])])[0]
    == shown_at_registration(first)
  expect outcomes([scan_before(second, [1m, 150h])]) == [:review(:ambiguous)]
}

test "a delivery in the grace ends the lifetime at the registration" {
  known = [scan_before(first, [1m], :delivered), scan_before(first, [each(2m, 30s)])]
  expect outcomes(known + [scan_in(york, [])]) == [:shipment(1), :shipment(1), :shipment(2)]
}

test "a time that a check-in rules out gets no grace" {
  slow = scan_before(first, [2m])
  expect matches([slow.since(hour(0) - 2m)]) == [shown_at_registration(first)]
  expect outcomes([slow.since(hour(0) - 1m)]) == [:review(:before_check_in)]
}

// Short quiet periods let a number be reused as its label expires.
const next = Label {
  id: 2,
  registered_at: hour(100) + 1m,
  expires_at: hour(200),
  quiet_period: 500h,
}

test "a scan in one label's dates and the next one's grace is neither guessed nor evidence" {
  either = scan_before(next, [2m])
  found = match_all([first, next], [either], network)
  expect found == [Match { outcome: :review(:ambiguous), candidate_ids: [1, 2], happened_at: none }]

  // The other scan puts one of the parcels too far away.
  for (n, ids) in [(99, [2, 1]), (101, [1, 2])] {
    settled = match_all([first, next], [either, scan_in(paris, [n])], network)
    expect settled.map(each => each.outcome) == [:shipment(ids[0]), :shipment(ids[1])]
  }
}

test "a parcel that may have come back doesn't lose its scans to the next label's grace" {
  (delivery, back) = (scan_in(york, [5], :delivered), scan_before(next, [2m]))
  found = match_all([first, next], [delivery, back, scan_in(paris, [])], network)
  expect found.map(each => each.outcome) == [:shipment(1), :review(:ambiguous), :review(:ambiguous)]

  // These can't be the first parcel's, and so don't show that it came back.
  other = each(Scan { ..back, ruling: :assigned(2) }, scan_before(next, [30s]))
  expect match_all([first, next], [delivery, other, scan_in(paris, [])], network)[1..]
    .all(each => each.outcome == :shipment(2))
}

test "a scan that's assigned to the earlier shipment doesn't show when the next was registered" {
  for (id, at) in [(1, hour(100) - 1m), (2, next.registered_at)] {
    assigned = Scan { ..scan_before(next, [2m]), ruling: :assigned(id) }
    expect match_all([first, next], [assigned], network)[0].happened_at == at
  }
}

// ## Doubt

test "an undated scan is in doubt once its label has both expired and been its quiet period old" {
  (quiet_period, from) = each((150h, hour(150)), (20h, hour(100)))
  undated = scan_in(york, [])
  found = match_all(
    [Label { ..first, quiet_period }],
    [Scan { ..undated, received_at: from - 1us }, Scan { ..undated, received_at: from }],
    network,
  )
  expect found == [
    Match { outcome: :shipment(1), candidate_ids: [1], happened_at: none },
    Match { outcome: :review(:unconfirmed), candidate_ids: [1], happened_at: none },
  ]
}

test "doubt goes by the latest label at the upload, and by that label's own terms" {
  labels = [Label { ..first, quiet_period: 150h }, second]
  for (n, expected) in [(199, true), (200, false), (449, false), (450, true)] {
    expect doubts.is_in_doubt(Scan { ..scan_in(york, []), received_at: hour(n) }, labels)
      == expected
  }
}

test "a scan in doubt is otherwise an ordinary undated scan" {
  late = Scan { ..scan_in(york, []), received_at: hour(450) }
  expect outcomes([late, late.since(hour(101)), late.since(hour(301))])
    == [:review(:ambiguous), :review(:unconfirmed), :review(:no_fit)]
  expect outcomes([Scan { ..late, ruling: :assigned(1) }, Scan { ..late, ruling: :held }])
    == [:shipment(1), :review(:held)]
  returned = [scan_in(york, [205], :delivered), scan_in(york, [220])]
  expect outcomes(returned + [late.since(hour(210))])[2] == :review(:conflicting)
}

// ## Against the truth
// These move real parcels, so the test knows which one each scan was of, and when it happened.

type Depot = Int where leeds <= it <= paris
type Pause = Int where 0 <= it <= 8
type Hours = Int where 0 <= it <= 600
type Seconds = Int where 0 <= it <= 300
type Offset = Int where -8 <= it <= 8

data Stop {
  depot_id: Depot,
  pause: Pause,
  is_dated: Bool,
  is_misdelivery: Bool,
  upload_delay: Hours,

  // How long before the scan's reading its earliest time is, if its scanner has checked in.
  leeway: Hours?,

  // How slow its clock is, with no period to say so, if the parcel has only just been labelled.
  lag: Seconds,
}

data Trip { start_id: Depot, stops: List<Stop>, is_delivered: Bool } where stops.size <= 6

type Trips = List<Trip> where it.size <= 3

// The clock is off by some hours, plus or minus the time from one use of the number to the next.
data Fault { from: Hours, length: Hours, offset: Offset, skip: Skip }

table Skip | hours: Int {
  back     | -200
  stay     | 0
  forward  | 200
}

fn Fault.period(self) -> Period {
  Period { from: hour(@from), until: hour(@from + @length), ahead_by: 1h * (@offset + @skip.hours) }
}

fn nth_label(id: Int) -> Label {
  Label { id, registered_at: hour(200 * id), expires_at: hour(200 * id + 100), quiet_period: 150h }
}

// Whether none of these labels was registered in the 150 hours up to then.
fn is_number_stale(at: Moment, labels: [Label]) -> Bool {
  not labels.any(label => 0s <= at - label.registered_at < 150h)
}

fn Trip.truths(self, label: Label, periods: [Period]) -> List<Truth> {
  var truths = List<Truth>(), at = label.registered_at, depot_id: Int = @start_id

  // A parcel may come back from a delivery, if a dated scan shows it being delivered again.
  may_come_back = @is_delivered and (@stops.last()?.is_dated else false)
  for index, stop in @stops {
    is_delivery = if index == @stops.size - 1 {
      @is_delivered
    } else {
      may_come_back and stop.is_misdelivery
    }

    at += network.least_time(depot_id, stop.depot_id) + 1h * stop.pause
    depot_id = stop.depot_id
    seems = if at == label.registered_at { at - 1s * stop.lag } else { at }
    drift = periods.first_where(period => period.from <= seems < period.until)?.ahead_by else 0s
    reading: Moment? = if stop.is_dated { seems + drift } else { none }
    received_at = at + 1h * stop.upload_delay
    scan = Scan {
      depot_id,
      kind: if is_delivery { :delivered } else { :arrived },
      timing: Timing.of(clocks.possible_times(reading, received_at, periods)),
      received_at,
    }

    not_before = stop.leeway.map(hours => seems - 1h * hours)
    truths.push(Truth { scan: scan.since(not_before), label, at })
  }

  truths
}

test "if every fault is recorded or in the grace, and each check-in is true, no scan gets the wrong shipment or time" (
  trips: Trips,
  fault: Fault?,
) {
  periods: List<Period> = if fault is some(recorded) { [recorded.period()] } else { [] }
  var labels = List<Label>(), truths = List<Truth>()
  for id, trip in trips {
    label = nth_label(id)
    labels.push(label)
    truths.append(trip.truths(label, periods))
  }

  scans = truths.map(truth => truth.scan)
  expect Reality { labels, scans, truths, network }.is_as_told()
  found = match_all(labels, scans, network)
  for index, truth in truths {
    expect found[index].candidate_ids.has(truth.label.id)
    if found[index].candidate_ids.size > 1 {
      expect found[index].outcome == :review(:ambiguous)
      expect truth.scan.times().size != 1
    } else if truth.scan.timing is :undated and is_number_stale(truth.scan.received_at, labels) {
      expect found[index].outcome == :review(:unconfirmed)
    } else {
      expect found[index].outcome == :shipment(truth.label.id)
    }

    if found[index].happened_at is some(at) { expect at == truth.at }
  }
}

// Hours since a label, after any trip has ended and before the next label's grace.
type Later = Int where 91 <= it <= 199

// The scan that shows a return. Its clock may have shown its reading at other times too.
data Return { others: List<Later>, is_after_expiry: Bool, is_held: Bool? } where others.size <= 2

// Each trip's scans may be deliveries, in any order. Then the parcel is seen once more, at its
// label's last hour or after that.
fn Trip.truths_of_return(self, label: Label, back: Return) -> List<Truth> {
  var truths = @truths(label, [])
  for index, stop in @stops {
    if stop.is_misdelivery { truths[index].scan.kind = :delivered }
  }

  at = label.expires_at + if back.is_after_expiry { 50h } else { 0s }
  times = back.others.map(hours => label.registered_at + 1h * hours) + [at]
  scan = Scan {
    depot_id: @start_id,
    kind: :arrived,
    timing: :dated(times),
    received_at: times.max() else at,
    ruling: back.is_held.map(is_held => if is_held { Ruling.held } else { :assigned(label.id) }),
  }

  truths.push(Truth { scan, label, at })
  truths
}

test "if a parcel is known to have come back, none of its scans goes to another" (
  trips: Trips,
  back: Return,
) {
  labels = List.filled_by(trips.size, id => nth_label(id))
  truths = labels.flat_map(label => trips[label.id].truths_of_return(label, back))
  scans = truths.map(truth => truth.scan)
  expect back.is_after_expiry or Reality { labels, scans, truths, network }.is_as_told()
  for index, found in match_all(labels, scans, network) {
    truth = truths[index]
    if found.outcome is :shipment(id) { expect id == truth.label.id }
    if truth.at <= truth.label.expires_at { expect found.candidate_ids.has(truth.label.id) }
  }
}

// These scans needn't make sense together.
data Stray { depot_id: Depot, hours: List<Pause>, is_second: Bool, kind: Kind, is_held: Bool }

test "the order of the scans makes no difference" (strays: List<Stray>, seed: u64) {
  scans = strays.map(stray => Scan {
    ..scan_in(stray.depot_id, stray.hours.map(n => 2 * n + if stray.is_second { 200 } else { 0 })),
    kind: stray.kind,
    ruling: if stray.is_held { :held } else { none },
  })

  var order = List.filled_by(scans.size, i => i), rng = random.new(seed)
  rng.shuffle(edit order)
  found = matches(scans)
  expect matches(order.map(i => scans[i])) == order.map(i => found[i])
}
