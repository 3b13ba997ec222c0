# Notes

## Open questions
None.

## Rules that must always hold
1. A loudness passes exactly when it's at least the target minus the lower tolerance, and at most the target plus the upper one.
2. A measurement made with another gating mode than the spec's never passes, whatever its numbers.
3. A measurement with any peak reading over the ceiling never passes.
4. A measurement with no true peak fails, unless I opted in to having its sample peak judged.
5. A verdict that relied on a sample peak is always marked as such, in print too. If the peaks disagree, that failure's own words are the printed mark.
6. A verdict lists every failed item and how far over or under it was, and a passing verdict lists none.
7. An importer can only get a verdict by having a measurement judged, or advice by asking for it, and can't change either. If it bans the opt-in, in either form, no sample peak stands in for a missing true peak, and it can still judge and ask for advice without the opt-in. A ban covers only the programs of its own `limits` block, so README.md shows how to cover all of a project's, and its web page.
8. Without the opt-in, giving a sample peak can turn a pass into a failure, but never a failure into a pass.
9. A verdict that isn't marked is just what `judge` gives for that measurement with its sample peak left out.
10. When advice gives a range, a gain passes exactly when it's in that range, and the advised gain is in it. A gain passes if every destination's measurement, with its loudness and peaks moved by that gain, passes its own spec.
11. Advice gives no range only when no gain passes.
12. Advice that relied on a sample peak is always marked, in print too. It relied on one exactly when its kind, figures, names or failures would differ with every sample peak left out.
13. A record that was written reads back with the same spec, measurement and verdict, for all levels and tolerances. By rule 7, one in which a sample peak stood in reads back only with the opt-in.
14. A record is written or read only if its verdict is what judging gives for its spec and measurement, with or without the opt-in. So reading a record is having its measurement judged, as rule 7 asks.
15. A reading that README.md's recipe can't convert never gets a verdict by accident. NaN, either infinity and a reading beyond any level are errors, for a loudness or a peak, and count as not measured only if the caller writes code to make it so.
16. By README.md's recipe, a peak passes exactly when the meter's reading, to the nearest thousandth with a tie away from zero, is at or under the ceiling. Judging itself never rounds, and rule 3 is about the tenths that it's given.
17. Printed advice is one line, whatever the names. The names that a program reads from advice are exactly as given, and the mark goes by those.

## Other rules
- No named profiles ship with the package. Callers write their own specs.
- The loudness and the peak are still judged when the gating mode is wrong, and their failures are listed too.
- A level is within 10^17 LU of zero, and a tolerance is from 0 to 10^17 LU, so that every distance can be held exactly.
- There's no level for the minus infinity that some meters report for silence. The meter's floor will do only for judging. A silent file is to be rejected without asking for advice, since the package can't tell it from a quiet one, and would advise a gain.
- A caller opts in for advice, or for reading a record, by passing `judge_allowing_sample_peak` itself. The package never calls that function, and has no second opt-in, since a ban by name would refuse the one and miss the other.
- Advice's figures are exact for all levels and tolerances, even where a moved reading would be beyond the range of levels.
- Advice knows a destination only by its name. So if a sample peak only changes which of two destinations with one name is named, the advice isn't marked.
- A record whose verdict is wrong for its spec and measurement isn't readable in any form. So a ticket that changes how files are judged has to say what becomes of the records from before.
- In a record, a number in quotes is a value of the wrong type, even in its spec or measurement. `json.decode_strict` still accepts one in a spec or a measurement that's read alone.
- A record's numbers are read by their exact value, so `2`, `2.00` and `2e0` all do for `2.0`. A name that appears twice in one object is refused.
- A text of 1 GiB or more is refused as a record, which is the limit of Stet's JSON reader.
