# Reviews

## 2027-01-07, at bb52541
**No bug was found.**

### What was tried
All of it ran against the built server and Postgres.
- **Verdicts:** each bound's edge, 300 random shifts against a separate calculation, odd start times
  and ratios, and logs of 60,000 shifts.
- **Searches:** about 90 odd filters and parameters, and paged lists against their exports. With
  1,200,000 shifts at one dealer, none of the usual sorts took over about 2 s.
- **Strangers and repeats:** another dealer, a removed technician, a name that's used again at another
  dealer, odd text in a claim, and keys repeated after a cancellation or a withdrawal.
- **`earlier_claims`:** 500 random filings and closings by three dealers on the release before it, and
  1,000 more across the upgrade and a restart. Every count, page and sheet matched a separate model.
- **At once:** 24 technicians of 12 dealers filed about 9,000 claims, closing and withdrawing as they
  went, with no 5xx. None of the 3,400 counts that were read again had changed. 24 claims of 10,000
  shifts at once all got 201, the last after 11 s.
- **Crashes:** two servers shared a database, and one was killed nine times. With keys repeated, each of
  360 logs and claims was saved once, and staff's counts were 0 to 359.

### For the owner to decide
These follow the rules or a stated limit, but could hurt someone. Shifts are 1-2, with README.md's
bounds. Samples are at_ms:input_rpm, with an `output_rpm` of 1000.

1. **One fault can be paid for more than once.** A flare was claimed and approved. So were the same log
   started 151 ms later, the same log at another dealer, and a copy dated 2999. Staff's only hint was
   `earlier_claims` 1, 2 and 3. Should a log from the future be refused, at least?
2. **A normal verdict can be swapped for a flare.** Withdraw its log, upload other samples for the same
   moment, and claim that. Staff can't see that there was a first log.
3. **A flare is missed if the samples stop at the release.** 1000:2500, 1150:6000, released at 1150, is
   `normal`, since the last sample lasts no time. Adding 1250:1500 makes it a flare. Should samples
   have to go on after the release? A release before the engagement, which a real flare can have,
   gets 400 for the whole log.
4. **Sparse or late samples can make a flare.** 1000:2551, 1300:1500 is one, from a single sample that's
   1 rpm over. So is a clean shift whose samples run on to 1700:2600, 1800:2600.
5. **Other dealers' claims can get a slow filing refused,** though rule 1 says that no refusal depends on
   them. A filing with a filter of 400 terms, for a vehicle with 60,000 shifts, took 3 s alone. While
   four other dealers filed nonstop for other vehicles, it got 503 after 30 s. A plain claim of 10,000
   shifts wasn't affected.
6. **A few accounts can stall every dealer.** Six of one dealer's accounts each sent three such slow
   searches. Another dealer's request waited 30 s, and got 503.
7. **`POST /claims?filter=false` ignores that filter,** and claims all of the vehicle's free shifts that
   aren't normal. A filing's filter goes in its body, but `/shifts` takes one in the query, and refuses
   a parameter that it doesn't know. `GET /claims/:id/shifts.csv?filter=false` isn't refused either.
8. **`earlier_claims` counts filings, and not visits.** One shift that's rejected and filed again three
   times shows 3. A technician's number also leaves out other dealers' claims, which is the open
   question in NOTES.md.
9. **Of two claims that are filed at once, the one with the earlier `filed_at` may count the other.** So
   a newest-first list showed 292 above 293. The times were never more than 29 ms apart, and the ticket
   lets either count the other.
