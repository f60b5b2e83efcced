# Notes

## Open questions
SPEC.md is a brief, so these were decided without the owner.

- **How long are a label's lifetime and the quiet period?** 30 and 45 days, and both are settings.
- **Does a late scan restart the quiet period?** Yes. It's counted from uploads and not from scanners' clocks, so no later correction of a clock can show that a number was reused too soon.
- **Is there a limit on how late an upload can be?** None is assumed. So an undated scan on a reused number goes to review unless travel times rule out every shipment but one. A limit would shorten the review list, but would give a scan that broke it to the wrong recipient.
- **Is a scanner believed until a supervisor says otherwise?** Yes, unless its time is impossible. A clock that's wrong by more than the quiet period can therefore put a scan on an earlier shipment, until the period is recorded or the scan is held.
- **Who is a recipient?** Whoever has the token that the shipper got for that one shipment. Knowing a tracking number shows nothing.

## Rules that must always hold
1. Every scan is on exactly one shipment or on the review list.
2. A scan that fits two shipments is never guessed.
3. A number isn't reused until its quiet period ends.
4. A recipient never sees an earlier or later shipment with the same number, and a shipper never sees another's.
5. A late scan or a late correction gives the same matches as if it had been known first.
6. A scan that's uploaded twice is kept once.
