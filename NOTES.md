# Notes

## Open questions about the spec
1. **Which duration gives which verdict?** The spec names the verdicts, and not their tests or their
   order. Here, too much slip is a flare, too long a torque phase is a tie-up, and too short a one is
   harsh. They take precedence in that order, which is the order that the spec lists them in.
2. **Is a release before the engagement "out of order"?** Here it is, since the torque phase would be
   negative. But a real flare can look just like that: the old clutch lets go before the new one
   bites. If loggers record such shifts, their whole logs are refused, and the owner may prefer a
   torque phase of zero.
3. **When does slip end in a downshift?** After a downshift the input shaft always runs faster than
   the old gear allows, so by the spec's words any long recording would be a flare. Here, a
   downshift's slip is counted only until the old clutch releases.
4. **Do new bounds change old verdicts?** Here they don't, since a verdict may already be in a
   warranty claim. Each shift keeps the bounds that it was judged by.
5. **Whose is a vehicle that visits two dealers?** Here each dealer has the logs that its own
   technicians uploaded, and can't tell that the other has seen the vehicle.
6. **Is there more than one model of transmission?** The spec stores bounds by gear pair alone, so
   here there's one set of ratios and bounds for the whole network.

## Rules that must always hold
1. No dealer ever sees another dealer's vehicles, in a list, a count or an export.
2. Each shift gets exactly one verdict. Where several apply, flare comes first, then tie-up, then
   harsh.
3. A verdict depends only on the shift's measured durations and the bounds for its gear pair.
4. A duration is never negative.
5. A log whose clutch times are out of order is refused, and none of it is saved.
6. An export has exactly the verdicts that the same filter lists.
