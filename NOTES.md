# Notes

## Open questions
None.

## Rules that must always hold
1. A loudness passes exactly when it's at least the target minus the lower tolerance, and at most the target plus the upper one.
2. A measurement made with another gating mode than the spec's never passes, whatever its numbers.
3. A measurement with any peak reading over the ceiling never passes. Judging never rounds, so this is about the tenths that it's given.
4. A measurement with no true peak fails, unless the caller opted in to having its sample peak judged.
5. A verdict that relied on a sample peak is always marked, in print too, so an unmarked one is just what `judge` gives with the sample peak left out. If the peaks disagree, that failure's own words are the printed mark.
6. A verdict lists every failed item and how far over or under it was, even if the gating mode is wrong, and a passing verdict lists none.
7. An importer can only get a verdict by having a measurement judged, or advice by asking for it, and can't change either. If it bans the opt-in, in either form, no sample peak stands in for a missing true peak, and it can still judge and ask for advice without the opt-in. A ban covers only the programs of its own `limits` block, so README.md shows how to cover all of a project's, and its web page.
8. Without the opt-in, giving a sample peak can turn a pass into a failure, but never a failure into a pass.
9. A gain passes exactly when it's in the range that advice gives, so advice gives no range only when no gain passes. The advised gain is in that range. A gain passes if every destination's measurement, with its loudness and peaks moved by that gain, passes its own spec.
10. Advice that relied on a sample peak is always marked, in print too. It relied on one exactly when its kind, figures, names or failures would differ with every sample peak left out.
11. A record is written or read only if its verdict is what judging gives for its spec and measurement, with or without the opt-in. One that was written reads back with the same spec, measurement and verdict, for all levels and tolerances. Reading is having the measurement judged, so by rule 7 a record in which a sample peak stood in reads back only with the opt-in.
12. A reading that README.md's recipe can't convert never gets a verdict by accident. NaN, either infinity and a reading beyond any level are errors, for a loudness or a peak, and count as not measured only if the caller writes code to make it so.
13. By README.md's recipe, a peak passes exactly when the meter's reading, to the nearest thousandth with a tie away from zero, is at or under the ceiling.
14. Printed advice is one line, whatever the names. The names that a program reads from advice are exactly as given, and the mark goes by those.

## Other rules
- No named profiles ship with the package. Callers write their own specs.
- A sample peak that's above the true peak, but not over the ceiling, changes nothing in a verdict, since meters differ by a tenth or so. A true peak that's over fails unmarked, whatever the sample peak is.
- Each destination has a gain that would hit its target. Advice aims halfway between the lowest and highest of those, or at the tenth below, and advises the passing gain that's nearest.
- Advice for separate masters goes by loudness alone. Advice to measure again lists its failures in the destinations' order, gating first. Where destinations tie, the earliest is named.
- Names may hold anything, and may repeat. Each control character in one (U+0000 to U+001F and U+007F to U+009F), and each U+2028 or U+2029, prints as one space, and every other character as given.
- Printed advice begins with its kind, which is `MEASURE AGAIN`, `SEPARATE MASTERS`, `LIMIT`, `NO CHANGE` or `GAIN`. Any mark comes next, before the first colon, as `(sample peak judged in place of true peak)` or `(sample peak above true peak)`.
- Advice's figures are exact for all levels and tolerances, even where a moved reading would be beyond the range of levels.
- Advice knows a destination only by its name. So if a sample peak only changes which of two destinations with one name is named, the advice isn't marked.
- A record's failures are in the verdict's order. Each has its case's name as its `item`, and then its values by name. Either peak may be left out of the measurement.
- A record whose verdict is wrong for its spec and measurement isn't readable in any form. So a ticket that changes how files are judged has to say what becomes of the records from before.
- A number in quotes is refused anywhere in a record, but accepted in a spec or a measurement that's read alone.
- A record's numbers are read by their exact value, so `2`, `2.00` and `2e0` all do for `2.0`. A name that appears twice in one object is refused.
- A text of 1 GiB or more is refused as a record, which is the limit of Stet's JSON reader.
