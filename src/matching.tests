import ./samples { first, hour, leeds, network, paris, scan_at, second, york }

fn matches(scans: [Scan]) -> List<Match> { match_all([first, second], scans, network) }
fn outcomes(scans: [Scan]) -> List<Outcome> { matches(scans).map(found => found.outcome) }

test "a late scan goes to the shipment that was alive at its time" {
  expect outcomes([scan_at(york, [5]), scan_at(york, [250])]) == [:shipment(1), :shipment(2)]
  expect outcomes([scan_at(leeds, [each(0, 100)])]) == [:shipment(1)]
  expect outcomes([scan_at(leeds, [each(-1, 101, 199, 301)])]) == [:review(:no_fit)]
}

test "a scan after the delivery fits nothing" {
  expect outcomes([scan_at(york, [5], :delivered), scan_at(york, [6])])
    == [:shipment(1), :review(:no_fit)]
}

test "a scan that fits both shipments goes to review, with both as candidates" {
  scan = each(scan_at(york, []), scan_at(york, [5, 250]))
  expect matches([scan])
    == [Match { outcome: :review(:ambiguous), candidate_ids: [1, 2], happened_at: none }]
}

test "travel settles an undated scan, since the first parcel had no time to visit Paris" {
  expect outcomes([scan_at(paris, []), scan_at(york, [12], :delivered)])[0] == :shipment(2)
  expect outcomes([scan_at(paris, []), scan_at(york, [13], :delivered)])[0] == :review(:ambiguous)
}

test "an undated scan isn't a candidate for a label that was registered after its upload" {
  expect outcomes([Scan { ..scan_at(paris, []), received_at: hour(199) }]) == [:shipment(1)]
}

test "scans that contradict each other wait until a supervisor holds one" {
  (in_york, in_paris) = (scan_at(york, [9]), scan_at(paris, [10]))
  expect outcomes([in_york, in_paris]) == [:review(:conflicting), :review(:conflicting)]
  expect outcomes([in_york, Scan { ..in_paris, ruling: :held }]) == [:shipment(1), :review(:held)]
  expect outcomes([Scan { ..in_york, ruling: :assigned(1) }, in_paris])
    == [:shipment(1), :review(:conflicting)]
}

test "a time is shown only if it's the one possible on that shipment" {
  expect matches([scan_at(york, [9, 150])])[0].happened_at == hour(9)
  expect matches([scan_at(york, [9, 12])])[0]
    == Match { outcome: :shipment(1), candidate_ids: [1], happened_at: none }
  expect matches([Scan { ..scan_at(york, [120]), ruling: :assigned(1) }])[0].happened_at
    == hour(120)
  expect matches([Scan { ..scan_at(york, [9]), ruling: :assigned(2) }])[0].happened_at is none
}
