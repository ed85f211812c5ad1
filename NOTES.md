# Notes

## Open questions about the spec
- Should an account's unfinished uploads be capped? Rule 18 has one gap. If a thief has sent enough of
  them to fill a quarter of the server's memory, the owner's next large upload waits about ten seconds.
  Her other requests don't wait. A cap would close that, but could refuse an honest batch of uploads.

## Rules that must always hold
1. No dealer ever sees another dealer's vehicles, in a list, a count or an export. No reply to a
   dealer depends on another dealer's logs or claims, not even a refusal.
2. Each shift gets exactly one verdict. Where several apply, flare comes first, then tie-up, then
   harsh.
3. A verdict depends only on the shift's measured durations and the bounds for its gear pair.
4. A duration is never negative.
5. A log whose clutch times are out of order is refused, and none of it is saved.
6. An export has exactly the verdicts that the same filter lists.
7. A saved verdict never changes. It only goes when its whole log is withdrawn.
8. No shift is blamed for slip from before the previous one in its log released, or after the next
   engaged.
9. One account can't take all of the database's connections, and so shut other dealers out.
10. A downshift whose input shaft never runs faster than the new gear allows is never a flare.
11. No upload is saved whose shift overlaps one that its dealer already has for that vehicle.
12. An open or approved warranty claim holds its shifts. No shift is held by two claims, and no held
    shift is withdrawn, even when requests come at once.
13. A claim's sheet never changes after it's filed, even when its logs are withdrawn. A closed claim
    never changes at all, and no claim is deleted.
14. Staff never see a shift that was never claimed.
15. A claim's `earlier_claims` never counts the claim itself, a later claim or another vehicle's.
16. Nothing that happens after a claim is filed changes its `earlier_claims`.
17. A shift that ends more than twice its tolerance too fast is a flare, or its log is refused.
18. An ended session's unfinished uploads never keep its owner waiting, and save nothing.
19. No query parameter is silently ignored, except on `/healthz`.

## Other rules
- A gear pair that's sent with the wrong one of `old_gear` and `new_gear`, both or neither gets 400.
- A verdict's `ratio` and `tolerance_rpm` are those that it was measured against. So a downshift that
  an earlier release saved has its old gear's.
- A log is refused whole: with 400 if it's invalid, with 422 if one of its gear pairs has no bounds
  or it would break rule 8 or 17, and with 409 if it would break rule 11.
- A shift that an earlier release saved keeps its verdict, even if rule 17 would now refuse it.
- Shifts that an earlier release saved may overlap each other, or have a VIN with I, O or Q. They stay,
  and can be found and withdrawn. A new log may overlap none of them.
- A release before the engagement is out of order, though a real flare can look like that. So such a
  shift has its whole log refused.
- A log lists its shifts in order, and each has to engage after the one before has released.
- A log needs at least one shift. A shift needs two or more samples, each 1 to 300 ms after the one
  before, which cover the time from its engagement to its release.
- An upload's VIN is 17 capital letters and digits, without I, O or Q. Its check digit isn't tested.
- Gears are 1 to 99, so neutral and reverse aren't diagnosed. Speeds are 0 to 100,000 rpm. A ratio is
  above 0 and up to 1,000, with four decimal places at most. A log starts in the years 1970 to 2999,
  and may run for 30 days.
- A shift's `date` is the day in UTC on which its clutch engaged.
- New bounds don't change old verdicts. Each shift keeps the bounds that it was judged by.
- A log's samples aren't kept. To judge it by new bounds, withdraw it and upload it again.
- A vehicle may visit several dealers. Each has the logs that its own technicians uploaded, and can't
  tell that another has seen the vehicle.
- Any of a dealer's technicians may withdraw any of its logs, unless a claim holds one of its shifts.
- The 400 for a mistaken search names the unknown parameter, or lists the four verdicts. Comparisons
  such as `contains`, `like` and `<` take any text.
- The field `date` counts as a day that has no time, so `engaged_at = date` gets 400 too.
- A parameter that a route doesn't take gets its 400 after a stranger's 401 and the 403 on a staff
  route, but before staff's 403 on a technician's route, and before a missing row's 404.
- An export puts `'` before a VIN that a spreadsheet would take for a number.
- An export that would have too many rows gets 422, and is never cut short.
- A technician works for one dealer. Their logs stay with it when they're removed.
- A write whose session ends while it's arriving gets 401, or 503 if it took over about 3 s to arrive.
- There's no password reset. Staff remove the technician and add them again.
- A claim's `vin` may have I, O or Q, so that shifts which were saved with one can be claimed.
- A claim's texts are kept as they're sent, and their limits count characters, including spaces. A
  blank `filter` is no filter.
- A claim keeps the names that its dealer and accounts had when it was filed or closed.
- A rejection that lacks its reason gets 400, even if the claim is closed or doesn't exist.
- A repeat of a filing's `idempotency-key` shows the claim as it was filed, even once it's closed.
- On `GET /claims`, an empty `status` or `vin` is an impossible value, and gets 400.
- For claims that were saved before `earlier_claims` was, `filed_at` and `closed_at` say what came
  first. Of two that were filed in the same microsecond, the one that's listed first counts the other.
  A claim that was cancelled in the microsecond of another's filing still counts.
- A repeat of an `idempotency-key` that was first answered before that upgrade gets that first reply,
  which has no `earlier_claims`. Keys last a day.
