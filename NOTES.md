# Notes

## Open questions
None.

## Rules that must always hold
The limits in README.md are the owner's exceptions to these.

1. Every scan that's kept is on exactly one shipment or on the review list.
2. A scan that fits two shipments is never guessed.
3. A number isn't reused until its quiet period ends.
4. A recipient never sees an earlier or later shipment with the same number, and a shipper never sees another's.
5. A late scan or a late correction gives the same matches as if it had been known first. An upload's time is evidence, so this covers a scan whose upload slips past a reuse only if it has the same possible times either way, and doesn't cover one whose upload slips past a check-in of its scanner, past a registration that then gives it the grace, or past the moment that puts it in doubt.
6. Every well-formed scan that its number has room for is kept exactly once, whatever key it has and however often it's sent. One with no reading is kept again, in doubt, if it's sent after its number is next reused.
7. Whatever origin a label names, every scan goes to the same place.
8. A bad entry never changes what happens to the other scans in its upload.
9. While check-ins are true, they never send a scan to a wrong shipment or give it a wrong time, on the assumptions that README.md lists.
10. A check-in never changes anything about a scan that was saved before it.
11. After a withdrawal, every match, history and free date is as if those check-ins had never been made.
12. No history shows a time from before its label was registered.
13. Without a ruling, a dated scan never goes to a label if all of its possible times are more than five minutes before that label.
14. Once a scan shows a return, the delivery no longer ends that shipment's lifetime.
15. An account can't stop its token being replaced, short of holding up every write.
16. Without a ruling, a scan in doubt is in no customer's history.

## Other rules
- Any shipper may register any free number, and as many as they like.
- A recipient is whoever has the token that the shipper got for that one shipment. Knowing a tracking number shows nothing.
- A customer may infer that a number has another use, where rules 2 and 3 force it. A shipper who tries a number learns whether it's free, and a scan that fits two shipments is missing from both histories. Shipments' ids also count up, so a shipper can tell how many labels the carrier has.
- An upload may be any amount late. So an undated scan on a reused number goes to review unless its `not_before` and travel times rule out every shipment but one.
- A scan's `not_before` is an hour before its own scanner's last check-in ahead of the upload that saved it. An undated scan is from then or later, and a dated one loses its earlier times. One that loses them all is `before_check_in`, unless it has a ruling, and is no evidence either way.
- A reading that's impossible anyway makes a scan undated, and never `before_check_in`.
- "Last", "oldest", "ahead of" and a repeat's "before a reuse" go by the order in which check-ins, labels and uploads were saved, even if the service's clock stood still or was set back. A withdrawal's span goes by `at`.
- A check-in's `clock` is read as a scan's reading is, so one that's given twice, or is before the year 0, is unreadable. A body that isn't a JSON object, or has another field, gets 400 and doesn't count.
- A withdrawal doesn't undo a label that was registered, or a ruling that was made, while its check-ins were believed.
- For doubt, a label has expired from its `expires_at` on, and the latest label goes by the times of registration and upload. A scan with an impossible reading is undated, so it can be in doubt, and a clock period can change that.
- A scanner is believed until a supervisor says otherwise, unless its time is impossible.
- A correction or a withdrawal takes effect all at once. One that needs over 30 minutes fails, and changes nothing.
- A reading up to five minutes after its upload is taken as the upload's time. One that's later is impossible.
- A possible time up to five minutes before a label counts as its `registered_at`, unless the scan was uploaded before then. That's the grace. It's for that label alone, so a scan that also fits an earlier shipment is `ambiguous`, and shows its own time if it's assigned there.
- A scan whose only possible time is in one label's dates and the next one's grace shows a return, if it's after the first one's delivery. So the delivery doesn't settle it, and it's `ambiguous` unless travel times do.
- Several of a scan's times that count as the same registration are one time. Scans that count as the same moment are listed in order of upload, whatever they read.
- An entry with a bad reading has none, so it's kept again after a reuse, as `saved_undated`. One whose reading is a time is still a `repeat`, even if that's impossible. A scan that's kept again counts toward its number's 1,000, and restarts its quiet period.
- An entry that gives its key, number or kind twice is `invalid`. One that gives `scanned_at` twice is treated as having no reading. A bad reading's text isn't kept.
- A body that isn't UTF-8 isn't JSON, so it's refused whole. So is one with a field beside `scans`.
- A scanner's clock periods can't overlap. A period has its start and not its end.
- A pair of depots with no travel time rules nothing out. A new travel time applies to past scans too.
- A dated scan after a lifetime fits nothing. A delivery that's disputed, or has several possible times, can lengthen a lifetime and never shortens it. An undated delivery does neither, but does count as a delivery for the status and the quiet period.
- A history has a null time for a scan that has no possible time, or more than one after the grace, and lists those last.
- A supervisor may assign a scan to a shipment that it doesn't fit, but not to a reuse that was registered after the scan's upload.
- A held scan shows a return whenever it would with no ruling, and so does a held `delivered` after the last delivery that isn't held. Otherwise it's no evidence about any other. An assigned one is, if it's a sighting, so other sightings that contradict it stay in review.
- Scans of a number that has no label wait in review, and don't stop its first label, which gives them no grace. A supervisor can then assign them.
- The quiet period is counted from uploads and not from scanners' clocks. A late scan restarts it, and so does each `number_full`, but a `repeat`, an `invalid` entry or a check-in doesn't.
- Scans on the review list don't keep a number from reuse once it has been quiet.
- A shipper who's refused a number isn't told when it will be free, and a depot isn't told where its scans were matched.
- A recipient's token lasts until the shipper replaces it. To shut an account out, replace its token. Calls that it has already begun may finish, but one for its own new token gets 401. The admin's can only be replaced by changing `ADMIN_TOKEN`.
