# Reviews

## 2027-01-07: judging, advice and records
**No bug found.** I tried these through a built importer:
- 60,000 records from an independent model, with levels on the edges and at ±10^17, and with their names shuffled, escaped and respaced, and their numbers respelled. Each read back as the model said, with or without the opt-in.
- 300,000 randomly damaged records, a record cut short at every byte, and some 90 odd values, such as huge exponents, repeated names and wrong types. Nothing crashed, and every damaged record that was accepted meant the same to Python's JSON reader. A million names or failures took under a second.
- 100,000 lists of destinations, with many ties and extreme levels. All matched a second model, in every kind and mark. Lists of 300,000 took about a second.
- Getting round both bans by constants, defaults, stored functions and printing, and making or changing a verdict by wrapping it in a format or by editing it. The compiler refused each.
- README.md's examples of a verdict, a record and advice, and its recipe for peaks at every thousandth from -200 to 200.

### For the owner to decide
These do what README.md or NOTES.md says, but could hurt a user. Each was seen with README.md's `station` spec, whose ceiling is -1.0.

1. **A record can be edited into a pass.** Take README.md's record, change its loudness to -22.8 and its true peak to -1.3, and give it a passing verdict. It reads as `PASS`. If the reader opts in, a `FAIL: no true-peak reading` with a sample peak of -3.0 becomes a marked pass by editing the verdict alone. Records are for disputes, so should they be signed, or is keeping them safe the desk's job?
2. **A peak that's lost on the way in can give a bare `PASS`.** `json.decode` of a measurement with `"true_peak":-3.0,"samplePeak":2.0` skips the second, and the file passes. So does one whose sample peak is `peak_level` of +infinity, which is none. README.md warns of both, but both compile. Is a warning enough?
3. **A record that's refused gives nothing back,** not even its spec and measurement. That happens to a desk with a ban when a sample peak stood in (`:needs_opt_in`), and to any record whose verdict differs from today's judging (`:wrong_verdict`). These are the two open questions in NOTES.md.
4. **A system that prints floats with 17 digits spoils an ordinary record.** -19.8 becomes -19.800000000000001, which is refused with `must have at most 1 digits after the point`. The ticket asks for strict numbers, but also expects other systems to reformat records. Python's reformatting was fine. Do any of the desk's systems print that way?
5. **A line break in a destination's name can print a second line that looks like advice.** The name `x`, a line break and `NO CHANGE: 0.0 to 0.0 dB passes` prints that under a `LIMIT` line. Names are printed as given, as the ticket for advice asked. Can they come from outsiders?
6. **A sample peak that's given as `true_peak` gets a bare `PASS`, even under a ban.** The package can't tell, so the ban only stops use of the opt-in.
