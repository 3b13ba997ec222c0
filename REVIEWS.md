# Reviews

## 2027-01-07: judging, advice and records
**No bug found.** I tried these through a built importer:
- 60,000 records from an independent model, with levels on the edges and at ±10^17, and with their names shuffled, escaped and respaced, and their numbers respelled. Each read back as the model said, with or without the opt-in.
- 300,000 randomly damaged records, a record cut short at every byte, and some 90 odd values, such as huge exponents, repeated names and wrong types. Nothing crashed, and every damaged record that was accepted meant the same to Python's JSON reader. A million names or failures took under a second.
- 100,000 lists of destinations, with many ties and extreme levels. All matched a second model, in every kind and mark. Lists of 300,000 took about a second.
- Getting round both bans by constants, defaults, stored functions and printing, and making or changing a verdict by wrapping it in a format or by editing it. The compiler refused each.
- README.md's examples of a verdict, a record and advice, and its recipe for peaks at every thousandth from -200 to 200.

### For the owner to decide
These do what README.md or NOTES.md says, but could hurt a user. Each was seen with README.md's `station` spec, whose ceiling is -1.0.

1. **A record can be edited into a pass.** Take README.md's record, change its loudness to -22.8 and its true peak to -1.3, and give it a passing verdict. It reads as `PASS`. If the reader opts in, a `FAIL: no true-peak reading` with a sample peak of -3.0 becomes a marked pass by editing the verdict alone. Records are for disputes, so should they be signed, or is keeping them safe the desk's job?
2. **A peak that's lost on the way in can give a bare `PASS`.** `json.decode` of a measurement with `"true_peak":-3.0,"samplePeak":2.0` skips the second, and the file passes. So does one whose sample peak is `peak_level` of +infinity, which is none. README.md warns of both, but both compile. Is a warning enough?
3. **A record that's refused gives nothing back,** not even its spec and measurement. That happens to a desk with a ban when a sample peak stood in (`:needs_opt_in`), and to any record whose verdict differs from today's judging (`:wrong_verdict`). These are the two open questions in NOTES.md.
4. **A system that prints floats with 17 digits spoils an ordinary record.** -19.8 becomes -19.800000000000001, which is refused with `must have at most 1 digits after the point`. The ticket asks for strict numbers, but also expects other systems to reformat records. Python's reformatting was fine. Do any of the desk's systems print that way?
5. **A line break in a destination's name can print a second line that looks like advice.** The name `x`, a line break and `NO CHANGE: 0.0 to 0.0 dB passes` prints that under a `LIMIT` line. Names are printed as given, as the ticket for advice asked. Can they come from outsiders?
6. **A sample peak that's given as `true_peak` gets a bare `PASS`, even under a ban.** The package can't tell, so the ban only stops use of the opt-in.

## 2027-01-07: a second look, at other targets, larger projects and shipping
**No bug found.** I tried what the first review doesn't list:
- An importer built as a library for Python, JavaScript and Wasm. On each, 20,000 records and 20,000 lists of destinations matched a new model, in every kind and mark. Their levels were around 2^31, 2^53 and ±10^17, and their names were empty, not ASCII, or had braces or a NUL.
- README.md's recipe on 18,000 floats, against exact decimals, on those three targets. They included every power of ten, the smallest float, and the floats on each side of every tenth and tie from -70 to 20.
- Every value in two records removed or replaced by each other type, and every name added to every object, in three layouts (5,127 texts). Only valid records were accepted, and each error about a name or a value said where it was. A byte-order mark, CR LF and numbers of a million digits were read rightly, and a line break in an unknown name didn't reach the error's text.
- Both bans, with the opt-in used by another package, a second copy of this one, a trusted folder or a library's export. I also tried importing proved.stet, the demo and a part, and editing a verdict's failures by `take`, `replace`, a loop and a pattern. The compiler refused each.
- `stet release --scripts` in a clone, and the release of an importer that says `must not panic`, and its `stet prove deps`. All passed. So did `stet publish`, but it warns that programs can't assume the package's claims (`not-assumed`), and that there's no LICENSE.

### For the owner to decide
The six above still stand. These are new, and none breaks a rule.

7. **A ban covers only the programs of its own `limits` block.** With the ban under `limits src/main.stet`, a second program in src/batch/ was released along with it, and printed `PASS (sample peak judged in place of true peak)`. A web page in site/ that uses the opt-in passed `stet check` too. A block with no path covered both programs, and the page needed the line in its own block. That's how Stet's limits work, but README.md speaks of "the `limits` block", as if there were one. Should it say so?
8. **A silent file is advised a gain.** NOTES.md lets a caller give the meter's floor for silence. With README.md's `station`, a loudness and a true peak of -70.0 get `GAIN: +47.0 dB (+46.0 to +47.5 dB passes)`, though no gain mends silence. Only measuring again shows that. Should callers be told not to ask for advice on such a file?
9. **The recipe fails a peak that's on the ceiling but for a float's error.** An F32 of -1.3, which Stet prints as -1.3 and widens unasked, becomes -1.2, and gets `FAIL: true peak 0.1 dB over the ceiling` under a ceiling of -1.3. A peak of -1.0 that's converted to an amplitude and back is -0.9999999999999997, and becomes -0.9. README.md warns that some files displayed as on the ceiling will fail, but a destination that reads hundredths would take these. Is that the price you meant?
