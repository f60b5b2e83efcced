# Tracking Numbers Used Again

A parcel tracking service, on Postgres, that gives late and undated scans to the right shipment when a tracking number has been used more than once. Shippers register labels, depots upload scans and say when a scanner has none left, and supervisors record when a scanner's clock was off. Customers see their own parcel's history. Supervisors see the scans that couldn't be matched, and the numbers that aren't yet safe to reuse.

## Running it
Postgres 14 or later has to be installed. This starts a development database, with terms short enough to watch a number being reused:

    stet build
    export ADMIN_TOKEN=choose-a-long-secret
    LABEL_LIFETIME=2s QUIET_PERIOD=2s kit/bin/with-database tmp/main

For production, build with `stet release`, and run what it writes to out/. Several copies can share a database, if their clocks agree. Stop them all before an upgrade that changes the rules, since the new build redoes the stored matches once, as it starts. Rulings stand. On four cores, that took 7 seconds for 20,000 numbers. Don't go back to an older build, which can't read a newer one's reasons for review.

| Setting | Meaning |
|-|-|
| `DATABASE_URL` | The Postgres database |
| `ADMIN_TOKEN` | The first supervisor's token, of 16 bytes or more |
| `LABEL_LIFETIME`, `QUIET_PERIOD` | `30d` and `45d` by default. A label keeps the terms that it was registered under |
| `HOST`, `PORT`, `HOSTS` | Where it listens (127.0.0.1:8080), and the names that it answers to |

Then, in another shell:

    admin=choose-a-long-secret
    get() { curl -s "127.0.0.1:8080$2" -H "Authorization: Bearer $1"; echo; }
    post() { curl -s "127.0.0.1:8080$2" -H "Authorization: Bearer $1" --json "$3"; echo; }

    post $admin /depots '{"name": "Leeds"}'
    post $admin /scanners '{"depot_id": 1, "name": "Dock 1"}'
    post $admin /accounts '{"name": "Acme", "role": "shipper"}'
    post $admin /accounts '{"name": "Leeds", "role": "depot", "depot_id": 1}'
    shipper=$(post $admin /accounts/2/token '' | jq -r .token)
    depot=$(post $admin /accounts/3/token '' | jq -r .token)

    label='{"number": "AB123", "origin_id": 1, "destination_id": 1}'
    first=$(post $shipper /shipments "$label" | jq .registered_at)
    post $shipper /shipments "$label"    # refused, since the number isn't free
    sleep 305                            # past the next label's five minutes' grace
    post $shipper /shipments "$label"    # shipment 2

    post $depot /scanners/1/scans '{"scans": [
      {"key": "1", "number": "AB123", "kind": "collected", "scanned_at": '$first'},
      {"key": "2", "number": "AB123", "kind": "arrived"}]}'
    get $shipper /shipments/1            # has the late scan
    get $admin /review                   # has the undated one, which fits both
    post $admin /scans/2/assign '{"shipment_id": 2}'
    recipient=$(post $shipper /shipments/2/recipient-token '' | jq -r .token)
    get $recipient /parcel               # has only the undated one

## How a scan is matched
1. **Its time is corrected** by its scanner's clock periods. A clock that was set back showed some readings twice, so a scan can have several possible times. A scan with no reading, or an impossible one, is undated, and may be from any time before its upload. If its scanner had checked in, no time before its `not_before` is possible, whether it's dated or not. For each label, a possible time in its grace (below) then counts as its registration.
2. **Each shipment gets a lifetime and a trail.** A scan is a sighting of it if the labels' dates and any ruling leave the scan just one possible time, and that's in this label's dates. It lives from its registration until its label expires. But if a delivery is among the sightings that contradict no other, it lives only until the last time at which a dated scan may show it being delivered. If a scan shows a return (below), it lives until its label expires after all. Its trail is the sightings up to that delivery that contradict no other. A label's origin and destination are only shown, and play no part.
3. **A scan fits a shipment** if, at one of its possible times in that lifetime, the parcel could have been at its depot, given the travel time to and from each point on the trail.
4. **If it fits exactly one, it goes there.** Otherwise it's on the review list as `ambiguous` or `no_fit`. But sightings that put one parcel in two places are `conflicting`, and so are scans that only fit it after its delivery. Scans that aren't sightings, such as undated ones, aren't checked against each other. A dated scan whose times are all before its `not_before` is `before_check_in`, until a clock period or a withdrawal releases it. A scan in doubt (below) that would have gone to a shipment is `unconfirmed`. One that a supervisor has set aside is `held`.

A number is matched afresh whenever something about it changes. It's free again once its label has expired, and a quiet period has passed since its registration and its last upload that was saved or `number_full`. If no delivery is matched to its shipment, the quiet period can't start before the label expires.

## Returns
A parcel may have come back after its delivery, and gone anywhere since. A dated scan shows that in any of three ways:
- It's a sighting after the delivery.
- Its only possible time is after the delivery, and in the label's dates.
- It has possible times, and all are after the delivery and, even with the grace, before any later label. They may be after the label expired.

Holding a scan doesn't stop it from showing a return, but assigning it to another shipment does.

## Scans in doubt
An undated scan is in doubt in either of two cases:
- At its upload, its number's latest label had expired and was at least its quiet period old. It may be late, or of a new parcel that has no label yet.
- It has no reading, and its scanner had sent one just like it, but only before the number's latest reuse. It may be the new parcel's, or the old one's sent again. A number's first label isn't a reuse.

Where such a scan would have gone to a shipment without a ruling, it's `unconfirmed`, with that shipment as its candidate, until a supervisor rules on it. In all else it's an ordinary undated scan.

## Five minutes' grace
A parcel is often scanned within seconds of being labelled, so on a clock that's a little slow the scan seems to come first. A dated scan whose time is up to five minutes before a label's `registered_at`, or exactly five, is treated for that label as if it was made at the registration. It counts for the status and as evidence, and travel times run from then. That goes for every kind of scan and every label, and for scans that were stored before there was a grace.
- Customers see `registered_at` as its time. Supervisors see its own `scanned_at` and `possible_times`.
- The grace comes after clock periods and `not_before`, so a time that a check-in rules out stays ruled out.
- A scan that was uploaded before the label was registered gets none, and nor does an undated one. Rulings stand.
- If a number is reused within five minutes of its label's expiry, which the default terms don't allow, a scan can fit both shipments. It's then `ambiguous`.

## Check-ins
A scan's `not_before` is an hour before its scanner's last check-in ahead of the upload that saved it, or null if there's none. Without one, an undated scan could be months old, so on a reused number it nearly always goes to review.

**Depots: check a scanner in only when every scan that it has made has been uploaded and answered.** Do that each time its queue empties, and every few minutes while it stays empty, if you like.
- Don't check in while an upload is unanswered or has failed, or while you mean to send an `invalid` or `number_full` entry again.
- Never queue a check-in to send later. If one fails, look at the scanner's queue again before you send another.
- If a scanner turns out to have held scans back, have a supervisor withdraw its check-ins from the oldest of those scans to their upload. Do that before the upload if you can, so that no customer sees a wrong match.

## Routes
Send `Authorization: Bearer TOKEN`. Times are RFC 3339. A list is `{items, next}`, and takes `?limit=` (up to 100) and `?after=`. An error is `{error}`, and may have a `code` or a `field`. A write may have an `Idempotency-Key` header, but uploads and new tokens ignore it.

| Who | Route | Body, or what it does |
|-|-|-|
| Shipper | `POST /shipments` | `{number, origin_id, destination_id}`. A number is 1 to 40 capital letters and digits |
| | `POST /shipments/:id/recipient-token` | Makes the recipient's token, and ends the last one |
| Shipper or supervisor | `GET /shipments?number=`, `GET /shipments/:id` | The list, and one history. A shipper sees only their own |
| Recipient | `GET /parcel` | The history of the token's shipment |
| Depot | `POST /scanners/:id/scans` | `{scans: [{key, number, kind, scanned_at?}]}`, up to 500 |
| | `POST /scanners/:id/check-ins` | `{clock?}`, which is what the scanner's clock shows now. It gives `{id, at, ahead_by_seconds}`. The last is only shown, and is null with no readable `clock` |
| Supervisor | `GET /review?reason=`, `GET /numbers/:number/scans` | Scans, with their `not_before`, their possible times and the shipments that they fit |
| | `POST /scans/:id/assign`, `POST /scans/:id/hold`, `DELETE /scans/:id/ruling` | The first takes `{shipment_id}` |
| | `GET /unsafe-numbers?number=` | Each number that isn't free, and when it will be |
| | `POST`, `GET /scanners/:id/clock-periods`, `DELETE /clock-periods/:id` | `{starts_at, ends_at, ahead_by_seconds}`, in real time. It's negative for a slow clock |
| | `GET /scanners/:id/check-ins` | Oldest first |
| | `POST /scanners/:id/check-ins/withdraw` | `{starts_at, ends_at}`. Removes for good those from the start to just before the end, and gives `{withdrawn}`, their count. Scans fall back on the last that remains ahead of their upload |
| | `PUT`, `GET /travel-times` | `{from_id, to_id, minutes}`: the least time by any route, in either direction |
| | `POST /depots`, and `POST`, `GET /scanners` | `{name}`, and `{depot_id, name}`. The list has each scanner's last check-in, as `checked_in_at` |
| | `POST`, `GET /accounts`, `POST /accounts/:id/token` | `{name, role, depot_id?}`. A role is `shipper`, `depot` or `supervisor`. The last makes a token and ends the old one, for any account but the admin's |
| Any of those | `GET /depots` | |
| Anyone | `GET /healthz` | |

A scan's `kind` is `collected`, `arrived`, `departed`, `out_for_delivery` or `delivered`, and its `key` is the scanner's own name for it, of 1 to 100 characters with no NUL. An upload is refused whole, with 400, if its body isn't JSON of that shape or has over 500 entries. Otherwise its `results` has a word for each entry, in order:

| Result | Meaning |
|-|-|
| `saved` | It's kept, with its reading if it had one. A null is no reading |
| `saved_undated` | It's kept with no reading, because its `scanned_at` isn't a time, or is before the year 0 |
| `repeat` | Its scanner already has a scan with the same key, number, kind and reading. Readings are compared as times, to the microsecond, and two scans with none have the same. So two real scans that are alike in all of these count as one. But an entry with no reading doesn't repeat a scan that was uploaded before its number's latest reuse |
| `number_full` | It isn't kept, because this use of its number already has 1,000 scans |
| `invalid` | It isn't an object, has an unknown field, or has a key, number or kind that's missing or malformed. It changes nothing |

A clock period, a travel time or a withdrawal takes effect before its reply. On four cores, a correction that affected 500,000 numbers took about 90 seconds, and a withdrawal of a million check-ins that affected 200,000 took about 60. Meanwhile, uploads and check-ins from the depots that it names, and writes to those numbers, wait for it and may get 503, so send them again. Each waits for ten seconds, and longer if many are queued. They hold database connections meanwhile, so any other write can be held up too.

## Limits
- **A scan that's `number_full` isn't kept,** even if it's the delivery. Only its depot is told.
- **Whoever first labels a number gets its later scans,** even if it had scans before. That matters if parcels are on their way when the service starts.
- **A parcel that outlives its label is taken for the next one.** If it's lost, and turns up after its number is reused, nothing can tell the two apart. Its scans can go to the new shipment, whose recipient sees them, and nothing is put in review. A supervisor who hears of it can find them in `GET /numbers/:number/scans`, and assign each to the earlier shipment or hold it. Either takes it out of the new history.
- **A supervisor's assignment is believed,** even to an earlier shipment, when the scan is dated in a later one's life. The earlier recipient then sees its depot and time.
- **A scan can go to the wrong shipment if a parcel comes back and no dated scan shows it.** Until one does, its delivery is final, so an undated scan can go to another of the number's shipments. A scan doesn't show it just by being assigned to that shipment, as when it's dated in the next label's grace or later.
- **A false return is believed too,** such as a misread number, or the next parcel's dated scan from before its label. The next shipment's undated scans may then be `ambiguous`. Holding the scan doesn't release them, so assign them, or correct its time with a clock period if that's the fault.
- **A parcel with no label is only doubted once the last label has expired and is its quiet period old.** Before that, which is day 45 on the default terms, its undated scan can go to the last recipient. After it, even the old parcel's late scan waits for a supervisor. Either upload restarts the quiet period, so the new parcel's shipper is refused the number, and the scan can't be assigned to a later label.
- **An entry with no reading that's resent after a reuse is kept twice.** The copy waits in review, and shows as a second event if it's assigned, so hold it. Until the number is reused, a new parcel's entry that's just like the old one's is still a `repeat`, and is lost. An upgrade can't bring back an entry that an earlier build took for a repeat, so send that again.
- **A scan can go to the wrong shipment while a clock's fault is unrecorded.** That lasts until the period is recorded or the scan is held.
- **Replacing a token doesn't stop calls that have begun,** unless one is for that account's own new token. It doesn't wait for them, but does need a database connection, so whatever holds up every write holds it up too. Nor does it undo what a supervisor did, so check the accounts and tokens that they could have made.
- **The grace can't tell a slow clock from an earlier parcel.** If one outlives its label, is scanned in the five minutes before its number is reused, and that's uploaded after the reuse, the scan can go to the new shipment.
- **A check-in is believed until it's withdrawn,** so a false one can send an undated scan to the wrong shipment, as it can a scan whose clock showed its reading twice. If that's a delivery, the number may be freed early, and a withdrawal doesn't undo a reuse.

## What's proved, and what isn't
**Proved, for every input**
- Before any check-in is applied, a scan's possible times are exactly those at which its clock showed its reading, up to its upload. One in the next five minutes counts as the upload's time.
- A `not_before` rules out just the times before it, for dated and undated scans alike. A dated scan that's left with none fits nothing and shows no time, and is `before_check_in` unless it has a ruling.
- The grace moves just the times that are up to five minutes before a label, in a dated scan that wasn't uploaded before it, and moves them to its registration.
- Each lifetime and trail is just what step 2 and "Returns" say, so once a scan shows a return, the delivery no longer ends that lifetime. Which scans conflict is just what step 4 says. "Fits" means just what step 3 says.
- Unless a supervisor has ruled on it, a scan goes only to a shipment that it alone fits, and one that fits two goes to review. One that fits just one goes there, unless it's conflicting or in doubt. A ruling always stands.
- Without a ruling, a scan in doubt goes to no shipment, and nor does an undated one that was uploaded while its number was free. Which scans are in doubt is just what's said above, given which were kept again after a reuse. Finding those is only tested.
- Without a ruling, a scan never goes to a label that was registered after its upload, nor a dated scan to a label if each of its possible times is over five minutes before that label or after its expiry, nor an undated one to a label that expired before its `not_before`.
- A history's time is one of the scan's possible times, after the grace. Even with a ruling, it isn't before the label or after the upload. If just one time fits the shipment, that's the one, and if several do, none is chosen.
- The order in which a number's scans are matched makes no difference, though the time of a scan's upload can. Once they're saved, a scan that's undated or `before_check_in` makes no difference to any other.
- The time at which a number is free is exactly as described above, given its latest label, its scans and their matches.
- A label, an upload, a ruling, a correction or a withdrawal succeeds only after it has asked for the numbers that it locked to be matched afresh. A label or a ruling locks its own number, and the others lock their depots first, as does a check-in. Numbers are locked in batches of at most 500, but all stay locked until the change ends.

**Proved, under conditions**

No scan goes to the wrong parcel or gets a wrong time. Each goes to its own, unless it's ambiguous, held or in doubt, or its parcel came back (src/truth.stet). This assumes all of the following, for every scan of the number, even one that's held. If one scan breaks an assumption, none of that number's scans is covered.
- The scan is really of a parcel with this number, and was made within the dates of that parcel's label. No two of the number's labels share a moment.
- Its clock's fault, if any, is recorded, however small it is. The one exception is a scan that's made at the very moment of registration, and gets the grace. So ordinary drift isn't covered, though the service accepts it.
- No assignment is wrong, and no parcel beats a travel time between two scans.
- If a parcel is scanned after its last dated delivery, an uploaded scan shows that beyond doubt. Each of that scan's possible times is later than any time that a delivery could count as, leaving out held ones. If it has several, they're all before any later label, even with the grace. A return that's only shown after the label expired breaks the first assumption, so that's only tested.
- The scan wasn't made before its `not_before`, or within five minutes after that if it needs the grace. True check-ins ensure this, and it's proved that they then break no other assumption.

The scans that have a possible time in a label's dates or grace, or only have times between its expiry and any later label's grace, are matched as if the number had no other label and no other scan (src/independence.stet). This assumes that none of them also has a time in another label's dates or grace, or after a later label, and leaves out any that's assigned to another shipment.

**Where all the proofs stop.** They cover the rules, given a number's labels, scans, clock periods and travel times. They don't show that the server gives the rules the right rows, saves their answers or puts them in a reply. Nor do they show that an upload, a correction or a withdrawal picks the right numbers, or that a change is saved before it's matched. Those are only tested.

**Checked by the database**
- A scan is on one shipment of its own number or on the review list, and is never deleted, or stored twice with the same scanner, key, number, kind and reading. One with no reading may be stored once more after each reuse, as the server counts those.
- A label can't be added until its number is free. The database works that out for itself, and is tested to agree with the server.

**Only tested**
- Loading and saving, and finding the numbers that a correction affects. Drawn stories of labels, scans, deliveries, check-ins, withdrawals, corrections and rulings are told to two servers in different orders and with different origins, and checked against plain lists after each step (src/stories.tests).
- Which check-in gives a scan its `not_before`, and the hour between them. That a check-in leaves saved scans alone, and that a withdrawal leaves things as if its check-ins had never been made (those stories, and src/check_ins.tests).
- That the upgrade finds the stored scans that get the grace, and that the routes show them as described (src/grace.tests).
- That the upgrade finds the stored returns and scans in doubt, and knows which stored scans came before a reuse (src/returns.tests and src/doubts.tests).
- Which scans are repeats, which are kept again after a reuse, and that a bad entry doesn't affect the others. Drawn uploads are checked against a plain list (src/uploads.tests).
- That a busy account can't stop its token being replaced (src/tokens.tests and test/busy_supervisor.py).
- That matches stay up to date, a withdrawal happens whole or not at all, and a repeated scan is kept once, through races and crashes.
- Who may see what. A shipper and a recipient try every route, and get the same replies and refusals whether or not their number has an earlier or a later use (src/privacy.tests). NOTES.md says what they can still infer.

NOTES.md has the rules.
