# Tracking Numbers Used Again

A parcel carrier uses each tracking number again and again, and its depots' scanners sometimes upload days late, with the wrong time or none. This service works out which parcel each scan was of. When it can't tell, it asks a supervisor and doesn't guess.

It's an HTTP service that keeps its data in Postgres. Shippers register labels, depots upload scans, and supervisors record when a scanner's clock was off. A shipper gives each recipient a token, which shows that one parcel's history. Supervisors see the scans that couldn't be matched, and the numbers that aren't yet safe to reuse.

## Trying it
You need Stet, Postgres 14 or later, curl and jq. This builds the service and starts it on a new database, with terms so short that a number can be reused within seconds:

    stet build
    export ADMIN_TOKEN=choose-a-long-secret DATA=$(mktemp -d)
    LABEL_LIFETIME=2s QUIET_PERIOD=2s kit/bin/with-database tmp/main

Once it's listening, paste the rest into another shell. First set up two depots that are an hour apart, with a scanner each, and a shipper:

    admin=choose-a-long-secret
    call() { curl -s -X "$2" "127.0.0.1:8080$3" -H "Authorization: Bearer $1" ${4:+--json} ${4:+"$4"}; }
    account() { call $admin POST "/accounts/$(call $admin POST /accounts "$1" | jq .id)/token" | jq -r .token; }

    call $admin POST /depots '{"name": "Leeds"}' | jq -c
    call $admin POST /depots '{"name": "York"}' | jq -c
    call $admin PUT /travel-times '{"from_id": 1, "to_id": 2, "minutes": 60}'
    call $admin POST /scanners '{"depot_id": 1, "name": "Dock"}' | jq -c
    call $admin POST /scanners '{"depot_id": 2, "name": "Dock"}' | jq -c
    leeds=$(account '{"name": "Leeds", "role": "depot", "depot_id": 1}')
    york=$(account '{"name": "York", "role": "depot", "depot_id": 2}')
    shipper=$(account '{"name": "Acme", "role": "shipper"}')

Now use one number for two shipments. The try in between is refused with `number_not_free`:

    label='{"number": "AB123", "origin_id": 1, "destination_id": 2}'
    first=$(call $shipper POST /shipments "$label" | jq .registered_at)
    call $shipper POST /shipments "$label" | jq -c
    sleep 5
    second=$(call $shipper POST /shipments "$label" | jq .registered_at)

York uploads two scans, one of them with no time. Only then does Leeds upload its scan of the first parcel:

    call $york POST /scanners/2/scans '{"scans": [
      {"key": "1", "number": "AB123", "kind": "collected", "scanned_at": '$second'},
      {"key": "2", "number": "AB123", "kind": "departed"}]}' | jq -c
    call $leeds POST /scanners/1/scans '{"scans": [
      {"key": "1", "number": "AB123", "kind": "collected", "scanned_at": '$first'}]}' | jq -c
    call $shipper GET /shipments/1 | jq -c .events
    call $admin GET /review | jq -c '.items[] | {id, review_reason, candidate_ids}'

The late scan from Leeds is in the first shipment's history. It can't be the second parcel's, even on a slow clock, because that one was in York. The scan with no time could be either's, so it's `ambiguous` and waits for a supervisor. Assign it to the second shipment, and that recipient sees York's two scans and nothing from Leeds:

    call $admin POST /scans/2/assign '{"shipment_id": 2}'
    recipient=$(call $shipper POST /shipments/2/recipient-token | jq -r .token)
    call $recipient GET /parcel | jq -c .events

## Running it in production
Build it with `stet release`, and run what that writes to out/, with these settings.

| Setting | Meaning |
|-|-|
| `DATABASE_URL` | The Postgres database |
| `ADMIN_TOKEN` | The first supervisor's token, of 16 bytes or more |
| `LABEL_LIFETIME`, `QUIET_PERIOD` | `30d` and `45d` by default, and each from `1s` to `3650d`. A label keeps the terms that it was registered under |
| `HOST`, `PORT`, `HOSTS` | Where it listens (127.0.0.1:8080), and the names that it answers to |

Several copies can share a database, if their clocks agree. Stop them all before an upgrade that changes the rules, since the new build redoes the stored matches once, as it starts. Supervisors' decisions stand. On four cores, that took 7 seconds for 20,000 numbers. Don't go back to an older build, which can't read a newer one's reasons for review.

## How a scan is matched
Each use of a number is a *shipment*, and has a label. A label's *dates* run from its registration to its expiry. Its origin and destination are only shown, and play no part in matching. A supervisor may assign a scan to a shipment, or hold it for review. Either is a *ruling*, and overrides the result of these steps.

1. **The scan's time is corrected.** Its *reading* is what its scanner's clock showed, and supervisors record the periods when that clock was off. A clock that was set back showed some readings twice, so a scan can have several *possible times*. One that's up to five minutes after the upload counts as the upload's time, and a later one is impossible.
2. **A scan with no possible time is *undated*.** It has no reading, or an impossible one. An upload may be any amount late, so the scan may be from any time before that.
3. **A check-in rules out early times.** A depot *checks in* a scanner that has nothing left to send. What that scanner uploads afterwards, dated or not, can't be from more than an hour before the check-in.
4. **A slightly slow clock is forgiven.** A possible time in the five minutes before a label was registered counts as its registration. That's the label's *grace*.
5. **The surest scans become evidence.** A scan is a *sighting* of a shipment if the labels' dates and any ruling leave it just one possible time, and that's in this shipment's dates. Two sightings *conflict* if the parcel had no time to travel from one to the other. Other scans, such as undated ones, aren't checked against each other.
6. **Each shipment gets a *lifetime*.** That's its label's dates, unless a sighting that conflicts with no other is a delivery. It then ends at the last time at which a dated scan may show the parcel being delivered.
7. **A *return* undoes that.** If a later scan shows that the parcel came back, the lifetime is the label's dates after all.
8. **Each shipment gets a *trail*.** That's its sightings that conflict with no other, up to the delivery if step 6 found one.
9. **The scan goes to the one shipment that it *fits*.** It fits if, at one of its possible times in that lifetime, the parcel could have been at its depot, given the travel time to and from each point on the trail.

A scan that doesn't go to a shipment is on the review list, for one of these reasons.

| Reason | Meaning |
|-|-|
| `ambiguous` | It fits more than one shipment |
| `no_fit` | It fits none |
| `conflicting` | It fits one, but it's a sighting that conflicts with another, or it only fits after that parcel's delivery |
| `before_check_in` | It had possible times, and a check-in ruled them all out. It's no evidence about other scans, and waits until a clock period explains it or the check-in is withdrawn |
| `unconfirmed` | It would have gone to a shipment, but it's *in doubt*: it's undated, and may really be of another parcel, as "Scans in doubt" explains |
| `held` | A supervisor has set it aside |

A number is matched afresh whenever something about it changes. The sections below give the details of returns, doubt, the grace and check-ins.

## When a number is free
A number can be used again once its label has expired, and a quiet period has passed since its registration. Each upload of one of its scans starts the quiet period again, whatever the scanner's clock says. That includes a scan that's refused as `number_full`, but not a `repeat` or an `invalid` entry. If no delivery is matched to the shipment, the quiet period can't start before the label expires.

## Returns
A parcel may have come back after its delivery, and gone anywhere since. A dated scan shows that in any of three ways:
- It's a sighting after the delivery.
- Its only possible time is after the delivery, and in the label's dates.
- It has possible times, and all are after the delivery and, even with the grace, before any later label. They may be after the label expired.

Holding a scan doesn't stop it from showing a return, but assigning it to another shipment does.

## Scans in doubt
An undated scan is in doubt in either of two cases:
- At its upload, its number's latest label had expired and was at least its quiet period old. It may be late, or of a new parcel that has no label yet.
- It has no reading, and its scanner had sent one just like it, but only before the number's latest reuse. It may be the new parcel's, or the old one's sent again. A number's first label isn't a reuse.

Where such a scan would have gone to a shipment without a ruling, it's `unconfirmed`, with that shipment as its candidate, until a supervisor rules on it. In all else it's an ordinary undated scan.

## Five minutes' grace
A parcel is often scanned within seconds of being labelled, so on a clock that's a little slow the scan seems to come first. A dated scan whose time is up to five minutes before a label's `registered_at`, or exactly five, is treated for that label as if it was made at the registration. It counts for the status and as evidence, and travel times run from then. That goes for every kind of scan and every label.
- Customers see `registered_at` as its time. Supervisors see its own `scanned_at` and `possible_times`.
- The grace comes after clock periods and check-ins, so a time that a check-in rules out stays ruled out.
- A scan that was uploaded before the label was registered gets none, and nor does an undated one. Rulings stand.
- If a number is reused within five minutes of its label's expiry, which the default terms don't allow, a scan can fit both shipments. It's then `ambiguous`. The first parcel's delivery doesn't settle that, since the scan shows a return.

## Check-ins
A scan's earliest time is its `not_before`. That's an hour before its scanner's last check-in ahead of the upload that saved it, or null if there's none. Without one, an undated scan could be months old, so on a reused number it nearly always goes to review.

**Depots: check a scanner in only when every scan that it has made has been uploaded and answered.** Do that each time its queue empties, and every few minutes while it stays empty, if you like.
- Don't check in while an upload is unanswered or has failed, or while you mean to send an `invalid` or `number_full` entry again.
- Never queue a check-in to send later. If one fails, look at the scanner's queue again before you send another.
- If a scanner turns out to have held scans back, have a supervisor withdraw its check-ins from the oldest of those scans to their upload. Do that before the upload if you can, so that no customer sees a wrong match.

## Routes
Send `Authorization: Bearer TOKEN`. Times are RFC 3339. A list is `{items, next}`, and takes `?limit=` (up to 100) and `?after=`. An error is `{error}`, and may have a `code` or a `field`. A write may have an `Idempotency-Key` header, but uploads and new tokens ignore it.

| Who | Route | Body, or what it does |
|-|-|-|
| Shipper | `POST /shipments` | `{number, origin_id, destination_id}`. A number is 1 to 40 capital letters and digits |
| | `POST /shipments/:id/recipient-token` | Makes the recipient's token, and ends the last one |
| Shipper or supervisor | `GET /shipments?number=`, `GET /shipments/:id` | The list, and one history. A shipper sees only their own |
| Recipient | `GET /parcel` | The history of the token's shipment |
| Depot | `POST /scanners/:id/scans` | `{scans: [{key, number, kind, scanned_at?}]}`, up to 500 |
| | `POST /scanners/:id/check-ins` | `{clock?}`, which is what the scanner's clock shows now. It gives `{id, at, ahead_by_seconds}`. The last is only shown, and is null with no readable `clock` |
| Supervisor | `GET /review?reason=`, `GET /numbers/:number/scans` | Scans, with their `not_before`, their possible times and the shipments that they fit |
| | `POST /scans/:id/assign`, `POST /scans/:id/hold`, `DELETE /scans/:id/ruling` | The first takes `{shipment_id}` |
| | `GET /unsafe-numbers?number=` | Each number that isn't free, and when it will be |
| | `POST`, `GET /scanners/:id/clock-periods`, `DELETE /clock-periods/:id` | `{starts_at, ends_at, ahead_by_seconds}`, in real time. It's negative for a slow clock |
| | `GET /scanners/:id/check-ins` | Oldest first |
| | `POST /scanners/:id/check-ins/withdraw` | `{starts_at, ends_at}`. Removes for good those from the start to just before the end, and gives `{withdrawn}`, their count. Scans fall back on the last that remains ahead of their upload |
| | `PUT`, `GET /travel-times` | `{from_id, to_id, minutes}`: the least time by any route, in either direction |
| | `POST /depots`, and `POST`, `GET /scanners` | `{name}`, and `{depot_id, name}`. The list has each scanner's last check-in, as `checked_in_at` |
| | `POST`, `GET /accounts`, `POST /accounts/:id/token` | `{name, role, depot_id?}`. A role is `shipper`, `depot` or `supervisor`. The last makes a token and ends the old one, for any account but the admin's |
| Any of those | `GET /depots` | |
| Anyone | `GET /healthz` | |

A scan's `kind` is `collected`, `arrived`, `departed`, `out_for_delivery` or `delivered`, and its `key` is the scanner's own name for it, of 1 to 100 characters with no NUL. An upload is refused whole, with 400, if its body isn't JSON of that shape or has over 500 entries. Otherwise its `results` has a word for each entry, in order:

| Result | Meaning |
|-|-|
| `saved` | It's kept, with its reading if it had one. A null is no reading |
| `saved_undated` | It's kept with no reading, because its `scanned_at` isn't a time, or is before the year 0 |
| `repeat` | Its scanner already has a scan with the same key, number, kind and reading. Readings are compared as times, to the microsecond, and two scans with none have the same. So two real scans that are alike in all of these count as one. But an entry with no reading doesn't repeat a scan that was uploaded before its number's latest reuse |
| `number_full` | It isn't kept, because this use of its number already has 1,000 scans |
| `invalid` | It isn't an object, has an unknown field, or has a key, number or kind that's missing or malformed. It changes nothing |

A clock period, a travel time or a withdrawal takes effect before its reply. On four cores, a correction that affected 500,000 numbers took about 90 seconds, and a withdrawal of a million check-ins that affected 200,000 took about 60. Meanwhile, uploads and check-ins from the depots that it names, and writes to those numbers, wait for it and may get 503, so send them again. Each waits for ten seconds, and longer if many are queued. They hold database connections meanwhile, so any other write can be held up too.

## Limits
- **A scan that's `number_full` isn't kept,** even if it's the delivery. Only its depot is told.
- **An old parcel's late scans use up the new one's 1,000.** The limit counts the scans that were uploaded since the latest label, whichever shipment they go to. So a new shipment with no events can have its delivery refused.
- **A number with dozens of full uses gets slow, and then gets 503,** since each upload that has it matches all of its scans again. With about 1,000 scans in each use, half of them undated, an upload took a second by the 30th use, and got 503 in the 66th.
- **Whoever first labels a number gets its later scans,** even if it had scans before. That matters if parcels are on their way when the service starts.
- **A parcel that outlives its label is taken for the next one.** If it's lost, and turns up after its number is reused, nothing can tell the two apart. Its scans can go to the new shipment, whose recipient sees them, and nothing is put in review. A supervisor who hears of it can find them in `GET /numbers/:number/scans`, and assign each to the earlier shipment or hold it. Either takes it out of the new history.
- **A supervisor's assignment is believed,** even to an earlier shipment, when the scan is dated in a later one's life. The earlier recipient then sees its depot and time.
- **A scan can go to the wrong shipment if a parcel comes back and no dated scan shows it.** Until one does, its delivery is final, so an undated scan can go to another of the number's shipments. A scan doesn't show it just by being assigned to that shipment, as when it's dated in the next label's grace or later.
- **A false return is believed too,** such as a misread number, or the next parcel's dated scan from before its label. The next shipment's undated scans may then be `ambiguous`. Holding the scan doesn't release them, so assign them, or correct its time with a clock period if that's the fault.
- **A parcel with no label is only doubted once the last label has expired and is its quiet period old.** Before that, which is day 45 on the default terms, its undated scan can go to the last recipient. After it, even the old parcel's late scan waits for a supervisor. Either upload restarts the quiet period, so the new parcel's shipper is refused the number, and the scan can't be assigned to a later label.
- **An entry with no reading that's resent after a reuse is kept twice.** The copy waits in review, and shows as a second event if it's assigned, so hold it. It counts toward the number's 1,000, and restarts its quiet period. Until the number is reused, a new parcel's entry that's just like the old one's is still a `repeat`, and is lost. An upgrade can't bring back an entry that an earlier build took for a repeat, so send that again.
- **A scan that's sent again with its reading mended shows twice.** Its reading differs, so it isn't a `repeat`. Depots shouldn't resend an entry that was `saved_undated`. If one does, a supervisor can hold the undated copy.
- **A scan can go to the wrong shipment while a clock's fault is unrecorded.** That lasts until the period is recorded or the scan is held.
- **A clock that restarts from the same time each day makes each correction slower.** Each day's period affects every earlier scan with those readings, and holds up the depot's uploads meanwhile. At 2,000 scans a day, recording one took 18 seconds on day 90, and 97 on day 365.
- **The service's own clock mustn't be set back across a reuse.** The new parcel's scans then seem to have been uploaded before its label, so they never reach its shipment, and a supervisor can't assign them there. They usually wait in review. But if the clock goes back to before the last label had expired and was its quiet period old, an undated one can go to the earlier recipient.
- **Replacing a token doesn't stop calls that have begun,** unless one is for that account's own new token, which gets 401. It doesn't wait for them, but does need a database connection, so whatever holds up every write holds it up too. Nor does it undo what a supervisor did, so check the accounts and tokens that they could have made.
- **The grace can't tell a slow clock from an earlier parcel.** If one outlives its label, is scanned in the five minutes before its number is reused, and that's uploaded after the reuse, the scan can go to the new shipment.
- **A check-in is believed until it's withdrawn,** so a false one can send an undated scan to the wrong shipment, as it can a scan whose clock showed its reading twice. If that's a delivery, the number may be freed early, and a withdrawal doesn't undo a reuse.

## What's proved, and what isn't
`stet prove` checks the proofs, and `stet test --scripts` runs the tests. The proofs are about the rules, given a number's labels, scans, clock periods and travel times. That the server gives the rules the right rows, saves their answers and puts them in a reply is only tested.

**Proved, for every input**

Unless a supervisor has ruled on the scan:
- It's never guessed. If it fits two shipments, it goes to review. If it fits just one, it goes there, unless it's conflicting or in doubt.
- Nobody is given a scan that was uploaded before their label was registered.
- Nobody is given a dated scan that can only be from over five minutes before their label, or from after it expired. Nor are they given an undated one that a check-in puts after their label expired.
- Nobody is given a scan in doubt, or an undated scan that was uploaded while its number was free. The scans in doubt are just the ones described above, though finding those that were sent again after a reuse is only tested.

Whether or not there's a ruling:
- A supervisor's ruling always stands.
- A customer is never shown a time that's made up. It's one of the scan's possible times, after the grace, and is neither before their label nor after the upload. If just one of those fits their shipment, they see it, and if several do, they see none.
- Clocks are corrected as step 1 says, so no possible time is missed or added. A `not_before` takes away just the times before it, and the grace moves just the times described above. A dated scan that loses all of its times fits nothing and shows no time, and is `before_check_in` unless it has a ruling.
- Sightings, conflicts, lifetimes, trails and fits are just what steps 5 to 9 and "Returns" say. So once a scan shows that a parcel came back, its delivery no longer ends its lifetime.
- The order in which a number's scans are matched makes no difference, though the time of a scan's upload can. Once it's saved, a scan that's undated or `before_check_in` never moves another.
- The time at which a number is free is just as described above, neither sooner nor later, given its latest label, its scans and their matches.
- A label, an upload, a ruling, a correction or a withdrawal can't succeed without asking for the numbers that it locked to be matched afresh. A label or a ruling locks its own number, and the others lock their depots first, as a check-in does. No more than 500 numbers are locked at a step, though all stay locked until the change ends. That it picks the right numbers, and saves its change before they're matched, is only tested.

**Proved, if the service is told the truth**

No scan goes to the wrong parcel or gets a wrong time. Each goes to its own, unless it's ambiguous, held or in doubt, or its parcel came back (src/truth.stet). All of the following has to be true of every scan of the number, even one that's held. If one scan breaks an assumption, none of that number's scans is covered.
- The scan is really of a parcel with this number, and was made within the dates of that parcel's label. No two of the number's labels share a moment.
- Any fault of its clock is recorded, however small it is. The one exception is a scan that's made at the very moment of registration, and gets the grace. So ordinary drift isn't covered, though the service accepts it.
- No supervisor has assigned it to the wrong shipment, and no parcel travels faster than the travel times say.
- If a parcel is scanned after its last dated delivery, an uploaded scan shows that for certain. Each of that scan's possible times has to be later than any time that a delivery could count as, leaving out held ones. If it has several, they all have to be before any later label's grace. A return that's only shown after the label expired breaks the first assumption, so that's only tested.
- The scan wasn't made before its `not_before`, or within five minutes after that if it needs the grace. True check-ins ensure this, and it's proved that they then break no other assumption.

**Proved, if a number's uses are far enough apart**

A shipment's dated scans are matched just as if its number had never had another label or any other scan (src/independence.stet). That covers each scan with a possible time in the label's dates or grace, and each whose times are all between its expiry and any later label's grace. It assumes that none of them also has a time in another label's dates or grace, or after a later label. It says nothing of a scan that's assigned to another shipment.

**Checked by the database**
- A scan is on one shipment of its own number or on the review list, and is never deleted, or stored twice with the same scanner, key, number, kind and reading. One with no reading may be stored once more after each reuse, as the server counts those.
- A label can't be added until its number is free. The database works that out for itself, and is tested to agree with the server.

**Only tested**
- The server loads and saves the right rows, and finds the numbers that a correction affects. Random stories of labels, scans, check-ins, withdrawals, corrections and rulings are told to two servers, in different orders and with different origins. Each step is also checked against plain lists (src/stories.tests).
- A scan's `not_before` is an hour before the right check-in. A check-in leaves saved scans alone, and a withdrawal leaves things as if its check-ins had never been made (those stories, and src/check_ins.tests).
- The routes show the grace as described (src/grace.tests).
- An upgrade finds the stored scans that get the grace, show a return or are in doubt, and knows which came before a reuse (src/upgrades.tests).
- The right entries are taken for repeats or kept again after a reuse, and a bad entry doesn't affect the others. Random uploads are checked against a plain list (src/uploads.tests).
- A busy account can't stop its token being replaced (src/tokens.tests and test/busy_supervisor.py).
- Through races and crashes, matches stay up to date, a withdrawal happens whole or not at all, and a repeated scan is kept once (src/races.tests).
- Customers see only their own parcels. A shipper and a recipient try every route, and get the same replies and refusals whether or not their number has an earlier or a later use (src/privacy.tests). NOTES.md says what they can still infer.

NOTES.md has the rules that must always hold, and the finer ones that this page leaves out.
