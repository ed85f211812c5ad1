# Reviews

## 2027-01-07, at bb52541
**No bug was found.**

### What was tried
All of it ran against the built server and Postgres.
- **Verdicts:** each bound's edge, 300 random shifts against a separate calculation, odd start times
  and ratios, and logs of 60,000 shifts.
- **Searches:** about 90 odd filters and parameters, and paged lists against their exports. With
  1,200,000 shifts at one dealer, none of the usual sorts took over about 2 s.
- **Strangers and repeats:** another dealer, a removed technician, a name that's used again at another
  dealer, odd text in a claim, and keys repeated after a cancellation or a withdrawal.
- **`earlier_claims`:** 500 random filings and closings by three dealers on the release before it, and
  1,000 more across the upgrade and a restart. Every count, page and sheet matched a separate model.
- **At once:** 24 technicians of 12 dealers filed about 9,000 claims, closing and withdrawing as they
  went, with no 5xx. None of the 3,400 counts that were read again had changed. 24 claims of 10,000
  shifts at once all got 201, the last after 11 s.
- **Crashes:** two servers shared a database, and one was killed nine times. With keys repeated, each of
  360 logs and claims was saved once, and staff's counts were 0 to 359.

### For the owner to decide
These follow the rules or a stated limit, but could hurt someone. Shifts are 1-2, with README.md's
bounds. Samples are at_ms:input_rpm, with an `output_rpm` of 1000.

1. **One fault can be paid for more than once.** A flare was claimed and approved. So were the same log
   started 151 ms later, the same log at another dealer, and a copy dated 2999. Staff's only hint was
   `earlier_claims` 1, 2 and 3. Should a log from the future be refused, at least?
2. **A normal verdict can be swapped for a flare.** Withdraw its log, upload other samples for the same
   moment, and claim that. Staff can't see that there was a first log.
3. **A flare is missed if the samples stop at the release.** 1000:2500, 1150:6000, released at 1150, is
   `normal`, since the last sample lasts no time. Adding 1250:1500 makes it a flare. Should samples
   have to go on after the release? A release before the engagement, which a real flare can have,
   gets 400 for the whole log.
4. **Sparse or late samples can make a flare.** 1000:2551, 1300:1500 is one, from a single sample that's
   1 rpm over. So is a clean shift whose samples run on to 1700:2600, 1800:2600.
5. **Other dealers' claims can get a slow filing refused,** though rule 1 says that no refusal depends on
   them. A filing with a filter of 400 terms, for a vehicle with 60,000 shifts, took 3 s alone. While
   four other dealers filed nonstop for other vehicles, it got 503 after 30 s. A plain claim of 10,000
   shifts wasn't affected.
6. **A few accounts can stall every dealer.** Six of one dealer's accounts each sent three such slow
   searches. Another dealer's request waited 30 s, and got 503.
7. **`POST /claims?filter=false` ignores that filter,** and claims all of the vehicle's free shifts that
   aren't normal. A filing's filter goes in its body, but `/shifts` takes one in the query, and refuses
   a parameter that it doesn't know. `GET /claims/:id/shifts.csv?filter=false` isn't refused either.
8. **`earlier_claims` counts filings, and not visits.** One shift that's rejected and filed again three
   times shows 3. A technician's number also leaves out other dealers' claims, which is the open
   question in NOTES.md.
9. **Of two claims that are filed at once, the one with the earlier `filed_at` may count the other.** So
   a newest-first list showed 292 above 293. The times were never more than 29 ms apart, and the ticket
   lets either count the other.

## 2027-01-07, a second review, at 790f1c3
**Two bugs were found.** Neither loses saved data, or gives a wrong verdict.

All of it ran against the built server and Postgres 15 with its default settings, on four shared cores.
A "large log" has 55,000 flares of two samples each, which is just under the 10 MiB limit.

### Bugs
1. **A stolen token can keep its owner locked out, even after it's ended.**
   - **Input:** With Ann's token, open three `POST /logs` with `content-length: 1000000`, and send one
     byte on each every 30 s. Ann changes her password, which gets 200, and then sends `GET /shifts`
     with her new token.
   - **Right answer:** 200. A new password ends all of her sessions, and it's her only remedy for a
     stolen token. A session that has ended shouldn't go on deciding whether she can work.
   - **What it did:** All 14 of her tries, over seven minutes, got 429 `busy` after 20 s. She only got
     200 once the thief hung up. The same works on staff, by `POST /dealers`: the old token got 401,
     but a fresh login's `GET /claims` got 429 for the two minutes that were tried.
2. **Once the network has about 17 million shifts, uploads get much slower, and valid ones are
   refused.**
   - **Input:** On a new database, 40 dealers upload 17 million shifts, mostly in logs of 5,000, and
     withdraw none. Wait until the database is idle. Then a new dealer uploads. Later, at about 20
     million, 16 new dealers each send one large log at once.
   - **Right answer:** 201 for each, in about the time that it takes on a new database. The logs are
     valid, and README.md has no limit on the network's shifts. Rule 1 says that no refusal depends on
     another dealer's logs.
   - **What it did:** See below. The change is sudden: adding a million shifts took 19 s at 15 million,
     and 44 s at 17 million. Some connections stayed fast, so time several uploads.

     | Upload | New database | 17 to 20 million shifts |
     |-|-|-|
     | One shift | 0.003 s | 0.125 s |
     | One large log | 1.2 s | 7.6 s |
     | 16 large logs at once | All 201, within 12 s | All 503 after 30 s, and none saved |

### What else was tried
- **Searches:** 4,000 random filters and sorts on every field, with microseconds, time zones, fractions
  and nulls. Each count, paged list and export matched a separate model. 1,600 damaged `after` values
  got no 5xx.
- **Input:** odd names and passwords, NULs, repeated fields and parameters, odd spellings of numbers,
  and 10 MiB bodies that were malformed in several ways. A large log that took 80 s to send was saved.
- **A failing database:** its connections were cut at random during 600 uploads, filings and closings,
  which gave 1,865 replies of 503. With keys repeated, each was saved once, every hold and
  `earlier_claims` stayed as it was, and no export was cut short.
- **Many logs:** 90,000 small logs and 9,000 claims from 12 callers at once, none of which took 0.2 s.
- **Floods:** one account's 2,500 waiting requests, 1,500 wrong passwords or 700 stalled uploads didn't
  delay another dealer.
- **Removal while busy:** a removed technician's waiting requests were refused, and changed nothing.

### For the owner to decide
1. **Large uploads can get each other refused, even on a new database.** Three to five dealers sent
   large logs one after another, while three more each sent a small log or claim every second. In 3 of
   9 runs of 30 to 40 s, one large log got 503, after 17 to 29 s. With 20 million shifts, two did in
   each of 3 of 5 runs. The reply says to try again, but README.md only warns of this for claims.
2. **A staff account can't be removed.** Starting with a new `ADMIN_NAME` adds another, and the old one
   still approves claims. No route removes it, so only the database can shut out someone who has left.
3. **`engaged_at <= 2027-01-05` leaves out that day,** since a date means its midnight in UTC. A filing
   for the 4th to the 5th that was written that way took one of two flares, with no warning. `date`
   works as expected.
4. **A read that's waiting its turn outlasts its session.** An export that was sent just before a
   sign-out or a new password got all of its rows about two seconds after it. A waiting withdrawal got 401.
5. **Dealers' names can be blank or look alike, and can't be corrected.** `North`, `north`, `North `
   and a single space were four dealers. A claim shows staff only that name, and not the dealer's id.
6. **One repair order can be approved twice.** Two claims for the same VIN and `repair_order`, with
   different shifts, were both approved, and `GET /claims` can't be narrowed by repair order.
