# Notes

## Open questions
SPEC.md is a brief, so these were decided without the owner.

- **May a scan be refused, though every scan has to be somewhere?** Yes, and only its depot is told. One with `number_full` is lost even if it's the delivery. It could go on the review list instead, which would then have no limit.
- **Who hands out numbers?** Nobody. Any shipper may register any free number, and as many as they like. A number that has scans but no label counts as free, so whoever labels it sees that parcel's later scans. That matters if parcels are on their way when the service starts.
- **Does a correction have to take effect all at once?** Yes, so a wide one slows every write while it runs, and one that needs over 30 minutes fails. Scans are kept for good, so that limit gets nearer. Matching in the background, or retiring old scans, would lift it.
- **May a supervisor give a scan to an earlier shipment, when it's dated in a later one's life?** Yes, in case the clock was wrong, and the earlier recipient then sees its depot and time. Refusing that would stop a slip, and mean recording the clock's fault first.
- **How long are a label's lifetime and the quiet period?** 30 and 45 days, and both are settings.
- **Does a late scan restart the quiet period?** Yes. It's counted from uploads and not from scanners' clocks, so no later correction of a clock can show that a number was reused too soon.
- **Is there a limit on how late an upload can be?** None is assumed. So an undated scan on a reused number goes to review unless travel times rule out every shipment but one. A limit would shorten the review list, but would give a scan that broke it to the wrong recipient.
- **Is a scanner believed until a supervisor says otherwise?** Yes, unless its time is impossible. A clock that's wrong by more than the quiet period can therefore put a scan on an earlier shipment, until the period is recorded or the scan is held.
- **Is a delivery final?** Yes, until a dated scan within the label's dates shows the parcel after it. So if a parcel comes back, and every such scan is undated or not yet uploaded, an undated one can go to the number's next shipment. Otherwise travel times would settle almost no undated scan.
- **Who is a recipient?** Whoever has the token that the shipper got for that one shipment. Knowing a tracking number shows nothing.
- **May a customer infer that a number has another use?** Yes, where rules 2 and 3 force it. A shipper who tries a number learns whether it's free, and a scan that fits two shipments is missing from both histories. Shipments' ids also count up, so a shipper can tell how many labels the carrier has.
- **Does rule 5 cover a scan whose upload slips past a reuse?** Only if it has the same possible times either way. An upload's time is evidence, so an undated scan that would have been matched before the reuse can be ambiguous after it.

## Rules that must always hold
1. Every scan is on exactly one shipment or on the review list.
2. A scan that fits two shipments is never guessed.
3. A number isn't reused until its quiet period ends.
4. A recipient never sees an earlier or later shipment with the same number, and a shipper never sees another's.
5. A late scan or a late correction gives the same matches as if it had been known first.
6. Every well-formed scan that its number has room for is kept exactly once, whatever key it has and however often it's sent.
7. Whatever origin a label names, every scan goes to the same place.
8. A bad entry never changes what happens to the other scans in its upload.

## Other rules
- A reading up to five minutes after its upload is taken as the upload's time. One that's later is impossible.
- An entry that gives its key, number or kind twice is `invalid`. One that gives `scanned_at` twice has no reading. A bad reading's text isn't kept.
- A body that isn't UTF-8 isn't JSON, so it's refused whole. So is one with a field beside `scans`.
- A scanner's clock periods can't overlap. A period has its start and not its end.
- A pair of depots with no travel time rules nothing out. A new travel time applies to past scans too.
- A dated scan after a lifetime fits nothing. A delivery that's disputed, or has several possible times, can lengthen a lifetime and never shortens it. An undated delivery does neither, but does count as a delivery for the status and the quiet period.
- A history has a null time for a scan that's undated or has more than one possible time, and lists those last.
- A supervisor may assign a scan to a shipment that it doesn't fit, but not to a reuse that was registered after the scan's upload.
- A held scan isn't evidence about any other. An assigned one is, if it's a sighting, so other sightings that contradict it stay in review.
- Scans of a number that has no label wait in review, and don't stop its first label. A supervisor can then assign them.
- Scans on the review list don't keep a number from reuse once it has been quiet. Repeating a saved scan doesn't restart the quiet period, but each `number_full` does.
- A shipper who's refused a number isn't told when it will be free, and a depot isn't told where its scans were matched.
- A recipient's token lasts until the shipper replaces it. To shut an account out, replace its token. The admin's can only be replaced by changing `ADMIN_TOKEN`.
