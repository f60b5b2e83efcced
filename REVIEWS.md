# Reviews

## 2027-01-08, at 2147698
One bug, and some gaps for the owner to decide.

### What I tried
All of this was against the built server on Postgres. To make days pass, I moved the stored times back.
- 400 random stories of 45 steps, with labels, reuses, scans at the grace's edges, clock periods, travel times, check-ins, withdrawals and rulings. After each step, every match, history and free date agreed with a separate model of README.md's rules.
- Odd readings (the years 0 and 10000, leap seconds, other types), odd keys, deep and broken JSON, repeats, and pages of one item. No good scan was lost, and nothing got 500.
- A stranger and each kind of caller but a supervisor on 17 routes, and two shippers with one idempotency key. Nobody reached another's data.
- Twelve callers at once for 50 seconds. Each of 43,220 scans was kept once, no number got two labels, and matching afresh changed nothing.
- A clock period over 300,000 scans took 33 s, and left no trace when the server was killed partway.
- An upgrade of 600 numbers from the build before the grace. It gave the same as matching afresh.

In the cases below, the terms are 30 and 45 days, Leeds and York are four hours apart, and nobody checks in unless it says so.

### Bug: a returned parcel's scan goes to the next recipient, though a dated scan shows the return
**Input**
1. A1 is registered at hour 0. Leeds scans it as `collected` at hour 1, and `delivered` at hour 3.
2. York's clock was an hour fast, and was put right at hour 48. A supervisor records that: from hour 47 to hour 48, 3,600 seconds ahead.
3. The parcel has come back. At hour 50 York uploads an `arrived` that reads 48:30. Its possible times are 47:30 and 48:30.
4. Another shipper registers A1 on day 50. An hour later York uploads the first parcel's second `delivered`, undated.

**The right answer:** the undated scan is `ambiguous`, and the second recipient sees nothing. Every fault is recorded, and at either of its times the `arrived` shows the first parcel in York after its delivery, and within its label's dates. SPEC.md and rules 2 and 4 forbid the guess. The owner's exception, in README.md's limits, is only for a parcel that comes back when "no dated scan shows it". Without the clock period, the program does answer `ambiguous`.

**What it did:** the `arrived` was `no_fit`. The undated scan went to the second shipment, whose recipient saw `delivered` in York for a parcel that hadn't been collected. That also made the number free in 45 days, and not 75. Assigning the `arrived` to the first shipment didn't move the undated scan: the first recipient then saw the return, and the second still saw its delivery.

The same happens if the return is shown by a scan with one time, just after the label expired. With no clock period, have York scan it on day 31, assign that to the first shipment, and reuse the number on day 77.

README.md's step 2 and the proof's assumptions both leave these returns out, so no claim is broken.

It takes 80 seconds to see on a real clock, with `LABEL_LIFETIME=80s`, `QUIET_PERIOD=2s` and a travel time of one minute. Counting from the registration, Leeds's delivery reads 1 s, York's period is from 65 s to 70 s and 5 seconds ahead, and its `arrived` reads 72 s. Upload those at 75 s, reuse the number at 81 s, and upload the undated scan.

### Gaps for the owner to decide
I saw each of these. They follow the rules as written, but could hurt a user. The limits in README.md don't warn of the first four.

1. **A parcel that outlives its label is taken for the next one.** A1 is collected and then lost, and is reused on day 76. The old parcel turns up, and is delivered on day 77. The new recipient sees `delivered`, and nothing is in review. The limits only mention this for the five minutes before a reuse. A true check-in can widen it: if York checks in on day 31, and uploads the old parcel's undated delivery after the reuse, that goes to the new shipment. Without the check-in it's `ambiguous`.
2. **A new parcel's undated delivery can be dropped as a `repeat` of the old one's.** A scanner with no clock sends key `1`, A1, `delivered` for the first parcel, and the same for the second on day 51, just after a check-in. The second shipment stays `registered`, and nothing is in review. README.md says that such scans count as one, but not that this reaches across a reuse.
3. **An old parcel's late scans use up the new one's 1,000.** If 1,000 scans of the first parcel are uploaded after a reuse, they all go to the first shipment. The second has no scans, and yet its delivery is `number_full`, and isn't kept.
4. **A number with a very long history slows every upload that has it.** With 500 dated and 499 undated scans in each use, an upload took 1 s by the 30th use. In the 66th it took over 3 s and got 503, because the database ended the idle transaction. That's over eight years of full uses on the default terms.
5. **A return that no dated scan shows can leak to the earlier recipient too.** If it's the second parcel that comes back, its undated scan can go to the first shipment. The limit only names the next one.
6. **The other limits that I tried happen as README.md says,** and put a scan in the wrong history with nothing in review: an unrecorded clock fault, a false check-in, a wrong assignment, and an old parcel's scan in the next label's grace.
7. **Scans in the grace can be shown out of order.** If a `departed` that reads 10 s before the label is uploaded ahead of a `collected` that reads 50 s before it, the recipient sees `departed` first. NOTES.md chooses this.

NOTES.md says that a history has a null time for a scan with more than one possible time. The program shows a time if just one of them fits the shipment, as README.md says.

## 2027-01-08, at f54aee9
A second review of the same code, which looked where the first didn't. One new bug, and more gaps for the owner to decide. The bug above is still open.

### What I tried
All of this was against the built server on Postgres. To make days pass, I moved the stored times. The large networks and the long runs of clock periods were loaded by SQL.
- Replacing an account's token while that account is busy. That found the bug.
- An upgrade straight from the first release (1debe04), with 15,000 random scans, reuses, clock periods and rulings. I killed it partway, and then started three copies at once. It gave the same as matching afresh.
- Networks of up to 2,500 depots with every pair timed, and 1,000 scanners with two years of daily clock periods. An upload of 500 took about a second at most.
- Clock periods and withdrawals that reach the years 0 and 10000, `scans` given twice, lone surrogates, odd names, odd query strings, and a repeated idempotency key on seven routes. No good scan was lost, and nothing got 500.
- The example in README.md, which works as written.

### Bug: a supervisor who keeps recording clock periods can't be shut out
**Input**
1. Leeds and York each upload one scan of each of 20,000 numbers of their own, all with the same reading R, from two days ago. No labels are needed.
2. The admin adds a supervisor, and gives them a token.
3. That token records clock periods in two loops, one for each depot's scanner, with the second loop starting 1.5 s after the first. A loop's nth period starts at R plus n minutes, lasts a second, and has an `ahead_by_seconds` of -60n. Each call takes 3 to 5 s, so one is always running.
4. The admin sends `POST /accounts/:id/token` for that supervisor, and sends it again each time it fails.

**The right answer:** 201 within seconds, and then 401 for the old token. NOTES.md says "To shut an account out, replace its token", and there's no other way. Whoever has a leaked token, or is being dismissed, mustn't be able to prevent that. README.md warns that a correction can hold up other writes while uploads queue behind it, but none were queued here.

**What it did:** each try waited 30 s and got 503, and the old token went on working. In one run, three tries failed, and the fourth only succeeded once the loops had stopped, after 100 s. In another, four failed, and the token lasted 145 s. Meanwhile it recorded about 70 more periods, and could still read the review list. The server wasn't overloaded: between tries, another account's new token, a label and an upload took 0.04 s together.

A shipper can delay theirs too. With 32 connections registering labels, the replacement took up to 12 s, and the old token registered some 10,000 more.

### Gaps for the owner to decide
I saw each of these, and the limits in README.md don't warn of them. The terms are 30 and 45 days, Leeds and York are four hours apart, and nobody checks in.

1. **Holding a returned parcel's scan can send another of its scans to the next recipient.** A1 is delivered in Leeds, and York scans it two days later, which is `conflicting`. After a reuse, York's undated `delivered` is `ambiguous`. A supervisor holds the `conflicting` scan to look into it. The undated one then leaves review, and the new recipient sees `delivered`. NOTES.md says that a held scan isn't evidence, but the limit on returns only covers one that no dated scan shows.
2. **If the service's own clock is set back just after a reuse, the earlier recipient can get the new parcel's scan.** Set it back 30 s, and upload the new parcel's undated `collected`. It goes to the first shipment, and a dated scan in that upload is `no_fit`. A supervisor can't assign either to the second, and gets 409 `before_reuse`. README.md only asks that several copies' clocks agree.
3. **An old recipient can see a new parcel that's scanned before it has a label.** E1 was delivered 400 days ago. A parcel with that number is handed in, and an undated `collected` is uploaded before its shipper registers it. The old recipient sees that scan, with nothing in review, and the shipper is refused the number for 45 days.
4. **Going back to an older build, and then upgrading again, leaves its matches as they were.** The build before the grace starts on an upgraded database. A `collected` that it takes, 30 s before its label, is `no_fit`, and still is once today's build is back. README.md says that matches are redone once, but not that going back is unsafe.
5. **A clock that restarts from the same time each day makes each day's correction slower.** Such a scanner, with a dead battery, makes 2,000 scans a day, and a supervisor records a period for each day. That took 18 s on day 90 and 97 s on day 365, though each changed only that day's 2,000 scans. A correction holds up its depot's uploads meanwhile.
6. **A scan that's sent again with its reading mended shows twice.** A `delivered` that reads `2027-01-08 10:00` is `saved_undated`. Sent again under the same key with a good reading, it's `saved`, and the history has two deliveries. README.md's rule for a `repeat` allows this, but doesn't tell depots not to resend.
