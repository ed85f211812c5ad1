# Notes

## Rules that must always hold
1. No dealer ever sees another dealer's vehicles, in a list, a count or an export. No reply to a
   dealer depends on another dealer's logs or claims, not even a refusal.
2. Staff never see a shift that was never claimed.
3. Each shift gets exactly one verdict, which depends only on its measured durations and the bounds
   for its gear pair. Where several apply, flare comes first, then tie-up, then harsh.
4. A duration is never negative. A log whose clutch times are out of order is refused, and none of it
   is saved.
5. No shift is blamed for slip from before the previous one in its log released, or after the next
   engaged.
6. A downshift whose input shaft never runs faster than the new gear allows is never a flare.
7. A shift that ends more than twice its tolerance too fast is a flare, or its log is refused.
8. No upload is saved whose shift overlaps one that its dealer already has for that vehicle.
9. A saved verdict never changes, and keeps the ratio, tolerance and bounds that it was judged by. It
   only goes when its whole log is withdrawn.
10. An export has exactly the verdicts that the same filter lists.
11. An open or approved warranty claim holds its shifts. No shift is held by two claims, and no held
    shift is withdrawn, even when requests come at once.
12. A claim's sheet never changes after it's filed, even when its logs are withdrawn. A closed claim
    never changes at all, and no claim is deleted.
13. A claim's `earlier_claims` never counts the claim itself, a later claim or another vehicle's, and
    nothing that happens after the filing changes it.
14. One account can't take all of the database's connections, and so shut other dealers out.
15. An ended session's unfinished uploads save nothing, and never keep its owner waiting, except in
    one case. If they fill the memory for bodies, the owner's next large upload waits about ten seconds.
16. No query parameter is silently ignored, except on `/healthz`.

## Other rules
### Gear pairs and logs
- A gear pair that's sent with the wrong one of `old_gear` and `new_gear`, both or neither gets 400.
- Gears are 1 to 99, so neutral and reverse aren't diagnosed. Speeds are 0 to 100,000 rpm. A ratio is
  above 0 and up to 1,000, with four decimal places at most. A log starts in the years 1970 to 2999,
  and may run for 30 days.
- An upload's VIN is 17 capital letters and digits, without I, O or Q. Its check digit isn't tested.
- A log has one or more shifts, each of which engages after the one before has released. A release
  before its own engagement is out of order too, though a real flare can look like that.
- A shift has two or more samples, in order, which cover the time from its engagement to its release.
- A refusal for a shift's samples names the shift, as in `shifts[1]`.
- A log's samples aren't kept. To judge it by new bounds, withdraw it and upload it again.
- A vehicle may visit several dealers, and each has the logs that its own technicians uploaded.

### Searches and exports
- A filter gets 400 if it compares `verdict` by `=`, `!=` or `in` with a text that isn't a verdict's
  name, and the reply lists the four. The same goes for `vin` and a text that isn't 17 capital letters
  and digits.
- A filter gets 400 if it compares `engaged_at` by `=`, `!=`, `in`, `<=` or `>` with a day that has no
  time, or with the field `date`, whichever way round it's written. `<` and `>=` go by the day's
  midnight in UTC.
- An export puts `'` before a VIN that a spreadsheet would take for a number.
- An export that would have too many rows gets 422, and is never cut short.

### Warranty claims
- A claim shows its `id`, `dealer`, `vin`, `repair_order`, `complaint`, `status`, `filed_by`, `filed_at`,
  `counts` and `earlier_claims`. A closed one adds `closed_by`, `closed_at` and a rejection's `reason`.
- A claim's texts are kept as they're sent, and their limits count characters, including spaces. A
  `reason` may have 2,000. A blank `filter` is no filter.
- Of two claims for a vehicle that are filed at once, one counts the other in `earlier_claims`.
- A claim keeps the names that its dealer and accounts had when it was filed or closed.
- A rejection that lacks its reason gets 400, even if the claim is closed or doesn't exist.
- On `GET /claims`, an empty or impossible `status` or `vin` gets 400.

### Accounts and requests
- A technician works for one dealer, and may withdraw its other technicians' logs too. Their own logs
  stay with it when they're removed.
- A page has 500 shifts or claims at most, or 100 dealers or technicians.
- There's no password reset. Staff remove the technician and add them again.
- A write whose session ends while it's arriving gets 401, or 503 if it took over about 3 s to arrive.
- A parameter that a route doesn't take gets its 400 after a stranger's 401 and the 403 on a staff
  route, but before staff's 403 on a technician's route, and before a missing row's 404.

### What earlier releases saved
- Their shifts may overlap each other, have a VIN with I, O or Q, break rule 7, or be downshifts that
  were measured against their old gear. They keep their verdicts, and can be found, claimed and
  withdrawn. A new log may overlap none of them.
- For claims that were saved before `earlier_claims` was, `filed_at` and `closed_at` say what came
  first. Of two that were filed in the same microsecond, the one that's listed first counts the other.
  A claim that was cancelled in the microsecond of another's filing still counts.
