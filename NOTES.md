# Notes

## Open questions
None.

## Rules that must always hold
The limits in README.md are the owner's exceptions to these.

1. Every scan that's kept is on exactly one shipment or on the review list.
2. Nothing is guessed. Without a ruling, a scan that fits two shipments, or is in doubt, is in no customer's history.
3. A number isn't reused until its quiet period ends.
4. A recipient never sees an earlier or later shipment with the same number, and a shipper never sees another's.
5. A late scan or a late correction gives the same matches as if it had been known first. An upload's time is evidence, so this doesn't cover a scan whose upload slips past a check-in of its scanner, past a registration that then gives it the grace, past the moment that puts it in doubt, or past a reuse if that changes its possible times.
6. Every well-formed scan that its number has room for is kept exactly once, whatever key it has and however often it's sent. One with no reading is kept again, in doubt, if it's sent after its number is next reused. A bad entry never changes what happens to the others in its upload.
7. Whatever origin a label names, every scan goes to the same place.
8. A check-in never changes anything about a scan that was saved before it. While check-ins are true, they never send a scan to a wrong shipment or give it a wrong time, on the assumptions that README.md lists. Once some are withdrawn, every match, history and free date is as if they had never been made.
9. No history shows a time from before its label was registered. Without a ruling, none has a dated scan whose possible times are all more than five minutes before that.
10. Once a scan shows a return, the delivery no longer ends that shipment's lifetime.
11. An account can't stop its token being replaced, short of holding up every write.

## Other rules
**Customers**
- Any shipper may register any free number, and as many as they like.
- Knowing a tracking number shows nothing. A shipper who's refused one isn't told when it will be free, and a depot isn't told where its scans were matched.
- A customer may infer that a number has another use, where rules 2 and 3 force it. A shipper who tries a number learns whether it's free, and a scan that fits two shipments is missing from both histories. Shipments' ids also count up, so a shipper can tell how many labels the carrier has.
- A history shows a scan's time if, after the grace, just one of its possible times is from the registration on, or just one fits the shipment. Otherwise the time is null, and the scan is listed last. Scans that show the same time are listed in order of upload, whatever they read.

**Uploads and check-ins**
- An entry that gives its key, number or kind twice is `invalid`. A `scanned_at` that's given twice is a bad reading. A bad reading counts as none, also in deciding what's a repeat, and its text isn't kept. A check-in's `clock` is read in the same way.
- An upload or a check-in gets 400, and doesn't count, if its body isn't UTF-8, isn't a JSON object, or has an unknown field.
- "Last", "oldest", "ahead of" and a repeat's "before a reuse" go by the order in which check-ins, labels and uploads were saved, even if the service's clock stood still or was set back. A withdrawal's span goes by `at`, and the latest label for doubt goes by the times of registration and upload.

**Matching**
- A scan with an impossible reading is undated, so it's never `before_check_in`. It can be in doubt, and a clock period can change that. It does have a reading, so it isn't kept again after a reuse.
- For doubt, a label has expired from its `expires_at` on.
- Several of a scan's times that count as the same registration are one time. The grace is for that label alone, so a scan that's assigned to an earlier shipment shows its own time there.
- A pair of depots with no travel time rules nothing out.
- A delivery that's conflicting, or has several possible times, can lengthen a lifetime and never shortens it. An undated delivery does neither, but does count as a delivery for the status and the quiet period.
- Scans of a number that has no label wait in review, and don't stop its first label. A supervisor can then assign them.

**Supervisors**
- A scanner's clock periods can't overlap. A period has its start and not its end.
- A correction or a withdrawal takes effect all at once, for past scans too. One that needs over 30 minutes fails, and changes nothing. A withdrawal doesn't undo a ruling.
- A supervisor may assign a scan to a shipment that it doesn't fit, but not to a reuse that was registered after the scan's upload.
- A held scan is no evidence about any other, except of a return. A held `delivered` can show one, if it's after the last delivery that isn't held. An assigned sighting is evidence, so other sightings that contradict it stay in review.
- A token lasts until it's replaced, and that's the way to shut an account out. The admin's can only be replaced by changing `ADMIN_TOKEN`.
