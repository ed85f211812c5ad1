# Notes

## Open questions about the spec
1. **Which duration gives which verdict?** The spec names the verdicts, and not their tests or their
   order. Here, too much slip is a flare, too long a torque phase is a tie-up, and too short a one is
   harsh. They take precedence in that order, which is the order that the spec lists them in.
2. **Is a release before the engagement "out of order"?** Here it is, since the torque phase would be
   negative. But a real flare can look just like that: the old clutch lets go before the new one
   bites. If loggers record such shifts, their whole logs are refused, and the owner may prefer a
   torque phase of zero.
4. **Do new bounds change old verdicts?** Here they don't, since a verdict may already be in a
   warranty claim. Each shift keeps the bounds that it was judged by.
5. **Whose is a vehicle that visits two dealers?** Here each dealer has the logs that its own
   technicians uploaded, and can't tell that the other has seen the vehicle.
6. **Is there more than one model of transmission?** The spec stores bounds by gear pair alone, so
   here there's one set of ratios and bounds for the whole network.
7. **How long before and after its clutch times can a shift slip?** Here it's for as long as its
   samples last, within rule 8. So a shift is still a flare if its samples begin while the input shaft
   is slowing from the last upshift, or end while it speeds up for the next downshift, or cover a
   shift that isn't in the log. The alternative is a window that's stored for each gear pair.
11. **Should a withdrawn log leave a record?** Here any technician can erase verdicts that are
    already in a claim, and upload other samples for the same shifts. Only the server's log shows it.
12. **Should staff be kept from verdicts?** No route shows them any. But they choose a new
    technician's first password, so they could add an account for themselves at any dealer.

## Rules that must always hold
1. No dealer ever sees another dealer's vehicles, in a list, a count or an export. No reply to a
   dealer depends on another dealer's logs, not even a refusal.
2. Each shift gets exactly one verdict. Where several apply, flare comes first, then tie-up, then
   harsh.
3. A verdict depends only on the shift's measured durations and the bounds for its gear pair.
4. A duration is never negative.
5. A log whose clutch times are out of order is refused, and none of it is saved.
6. An export has exactly the verdicts that the same filter lists.
7. A saved verdict never changes. It only goes when its whole log is withdrawn.
8. No shift is blamed for slip from before the previous one in its log released, or after the next
   engaged.
9. One account can't take all of the database's connections, and so shut other dealers out.
10. A downshift whose input shaft never runs faster than the new gear allows is never a flare.
11. No upload is saved whose shift overlaps one that its dealer already has for that vehicle.

## Other rules
- A gear pair that's sent with the wrong one of `old_gear` and `new_gear`, both or neither gets 400.
- A verdict's `ratio` and `tolerance_rpm` are those that it was measured against. So a downshift that
  an earlier release saved has its old gear's.
- A log is refused whole: with 400 if it's invalid, with 422 if one of its gear pairs has no bounds
  or it would break rule 8, and with 409 if it would break rule 11.
- Shifts that an earlier release saved may overlap each other, or have a VIN with I, O or Q. They stay,
  and can be found and withdrawn. A new log may overlap none of them.
- A log lists its shifts in order, and each has to engage after the one before has released.
- A log needs at least one shift. A shift needs two or more samples, each 1 to 300 ms after the one
  before, which cover the time from its engagement to its release.
- An upload's VIN is 17 capital letters and digits, without I, O or Q. Its check digit isn't tested.
- Gears are 1 to 99, so neutral and reverse aren't diagnosed. Speeds are 0 to 100,000 rpm. A ratio is
  above 0 and up to 1,000, with four decimal places at most. A log starts in the years 1970 to 2999,
  and may run for 30 days.
- A shift's `date` is the day in UTC on which its clutch engaged.
- A log's samples aren't kept. To judge it by new bounds, withdraw it and upload it again.
- Any of a dealer's technicians may withdraw any of its logs.
- The 400 for a mistaken search names the unknown parameter, or lists the four verdicts. Comparisons
  such as `contains`, `like` and `<` take any text.
- An export puts `'` before a VIN that a spreadsheet would take for a number.
- An export that would have too many rows gets 422, and is never cut short.
- A technician works for one dealer. Their logs stay with it when they're removed.
- There's no password reset. Staff remove the technician and add them again.
