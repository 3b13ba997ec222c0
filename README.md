# loudspec

A Stet package that holds loudness delivery specs as data, and judges measurements against them. A verdict lists every failed item, and how far past its limit it was. Advice gives the gain that would make a master pass everywhere it's going. A record keeps a verdict as JSON. The package doesn't measure audio.

Add it to your program, where DIR is this folder:

    stet add DIR audio/loudspec

```stet
import audio/loudspec { Measurement, Spec }

const station = Spec {
  target: -23.0,
  tolerance_below: 1.0,
  tolerance_above: 0.5,
  true_peak_ceiling: -1.0,
  gating: :level_gated,
}

fn main() {
  advert = Measurement { loudness: -19.8, gating: :level_gated, true_peak: 0.3 }
  verdict = loudspec.judge(station, advert)
  Console.print("{verdict}")
}
```

    FAIL: loudness 2.7 LU over the upper limit; true peak 1.3 dB over the ceiling

demo/main.stet is a longer example.

## Verdicts
`verdict.passes()` is the outcome, and `verdict.failures` lists these, in this order:

| Failure | When |
|-|-|
| `:wrong_gating(required, measured)` | The gating modes differ. They're `:ungated`, `:level_gated` and `:dialogue_gated`. |
| `:too_quiet(by)`, `:too_loud(by)` | The loudness is outside the tolerance. `by` counts from the edge, not the target. |
| `:true_peak_over(by)`, `:sample_peak_over(by)` | The peak that was judged is over the ceiling. One that's exactly on it passes. |
| `:peaks_disagree(by)` | The true peak is at or under the ceiling, but the sample peak is `by` over it. |
| `:no_true_peak` | There's no true peak, and nothing stood in for it. |

A true peak is never below the sample peak, so if the peaks disagree, either the file is over or its readings are wrong, as when a report's columns are swapped. That verdict has `used_sample_peak` set, and in print the failure's own words are the mark:

    FAIL: sample peak 3.0 dB over the ceiling, which contradicts the true peak

Meters differ by a tenth or so, so a sample peak that's above the true peak but at or under the ceiling changes nothing. A true peak that's over fails as `:true_peak_over`, unmarked, whatever the sample peak is.

Judging is the only way to get a verdict. You can't build one or edit one, and reading one from a record judges its measurement again.

## Records
`write_record` gives a spec, a measurement and their verdict as one line of JSON, and `read_record` gives them back.

```stet
line = loudspec.write_record(loudspec.Record { spec: station, measurement: advert, verdict })
record = loudspec.read_record(line)
Console.print("{record.verdict}")
```

```json
{"spec":{"target":-23.0,"tolerance_below":1.0,"tolerance_above":0.5,"true_peak_ceiling":-1.0,"gating":"level_gated"},"measurement":{"loudness":-19.8,"gating":"level_gated","true_peak":0.3},"verdict":{"passes":false,"used_sample_peak":false,"failures":[{"item":"too_loud","by":2.7},{"item":"true_peak_over","by":1.3}]}}
```

The failures are in the verdict's order. Each has its name from the table above as its `item`, and then its values by name. Reading accepts the names in any order, with any spacing, and either peak may be left out. Advice isn't saved.

A record's numbers are exact, so -19.800000000000001 is refused. Don't pass records through a system that prints -19.8 that way, as one that gives floats 17 digits does.

Both functions can fail with a `RecordError`, which prints what's wrong:

| Error | When |
|-|-|
| `:malformed(error)` | The text isn't JSON, or has a missing or unknown name, an unknown item, a value of the wrong type, or a spec or a measurement that [strict reading](#levels) refuses. It prints as in `"verdict.passes": must be true or false`, and `error` is the `json.Error`. |
| `:wrong_verdict` | The verdict isn't what judging gives for that spec and measurement, with or without the opt-in. This is the only way that writing fails. |
| `:needs_opt_in` | A sample peak stood in for the true peak, and the reader didn't [opt in](#judging-a-sample-peak). |

**A record isn't signed.** Reading refuses a verdict that judging couldn't have given, but can't tell if the readings or the spec were edited to match it. Nor can a reader that opts in tell whether the desk really did.

## Advice
`advise` takes the destinations of one master. Each has a name, a spec, and the master's measurement for it, since destinations may gate differently. An empty list gets none.

```stet
destinations = [loudspec.Destination { name: "station", spec: station, measurement: advert }]
if loudspec.advise(destinations) is some(advice) { Console.print("{advice}") }
```

    GAIN: -3.2 dB (-4.2 to -2.7 dB passes)

**Advice is a prediction, so measure the rendered file again,** above all after limiting, which lowers loudness.

**Reject a silent file without asking for advice.** There's no level for the minus infinity that some meters report for silence, and the meter's floor, such as -70.0, will do in its place only for judging. The package can't tell that from a quiet file, so it would advise `GAIN: +47.0 dB` for the station, though no gain mends silence.

A gain is whole tenths of a decibel, and moves every loudness and peak by that amount. It passes if every measurement, so moved, passes its own spec. `advice.remedy` is the first of these that applies:

| Remedy | When | In print |
|-|-|-|
| `:measure_again(failures)` | A measurement has the wrong gating mode, or no true peak and nothing standing in. Each item has a `name` and a `failure`. They're in the list's order, gating first. | `MEASURE AGAIN: no true-peak reading for station` |
| `:separate_masters(needs_most, at_least, allows_least, at_most)` | No gain puts every loudness within its tolerance. The names and gains go by loudness alone. | `SEPARATE MASTERS: stream needs at least +5.0 dB, but station allows at most -2.5 dB` |
| `:limit(gain, over_by, name)` | Some gain suits every loudness, but none passes. It has the lowest that suits, and the peak that's then furthest over. | `LIMIT: after +2.0 dB, the peak is 1.5 dB over the ceiling for station` |
| `:no_change(lowest, highest)` | The master passes as it is, and with any gain in that range. | `NO CHANGE: -1.5 to 0.0 dB passes` |
| `:gain(gain, lowest, highest)` | The gains in that range pass, and `gain` is the one to use. | `GAIN: -3.2 dB (-4.2 to -2.7 dB passes)` |

Each destination has a gain that would hit its target. The aim is halfway between the lowest and highest of those, or the tenth below, and `gain` is the passing one that's nearest to it. Where destinations tie, the earliest is named.

Names may hold anything, and may repeat. Printed advice is always one line: each control character in a name (U+0000 to U+001F and U+007F to U+009F), and each U+2028 or U+2029, prints as one space, and every other character as given. The names in `advice.remedy` are exactly as given, and the mark goes by those.

Where a measurement has both peaks, the higher one counts. `advice.mark` is none unless the remedy would differ with every sample peak left out. It's then `:stood_in` if any [stood in for a true peak](#judging-a-sample-peak), and otherwise `:above_true_peak`. In print it goes before the first colon:

    GAIN (sample peak judged in place of true peak): -3.0 dB (-4.0 to -2.5 dB passes)
    GAIN (sample peak above true peak): -0.5 dB (-1.0 to -0.5 dB passes)

You can't build advice, edit it or read it from JSON.

## Levels
Levels and tolerances are exact decimals with one place, and the package never rounds. If your meter gives floats, round a loudness to the nearest tenth. Round either peak to the nearest thousandth, which takes out a float's error, and then upward to a tenth. A tie goes away from zero. This recipe does that. NaN, the infinities and a reading beyond any level are errors, so you can put what it gives straight into a measurement:

```stet
import audio/loudspec { Level, Lu }

type Thousandths = Decimal(3)
type BadReading { reading: F64 }

BadReading is Shown {
  fn text(self) -> LogLine { "the meter's reading of {@reading} isn't a level" }
}

fn loudness_level(reading: F64) -> Level {
  tenths = Lu.from_float(reading, :half_up) else fail BadReading { reading }
  Level.of(tenths) else fail BadReading { reading }
}

fn peak_level(reading: F64) -> Level {
  // A reading that doesn't fit is broken, or so large that it's whole and needs no rounding.
  thousandths = Thousandths.from_float(reading, :half_up) else return loudness_level(reading)
  tenths = Lu.from_decimal(thousandths, :ceiling) else fail BadReading { reading }
  Level.of(tenths) else fail BadReading { reading }
}
```

A peak then passes exactly when the meter's reading, to the nearest thousandth, is at or under the ceiling. So **a peak that's over by no more than half a thousandth (0.0005 dB) can pass.** Under a ceiling of -1.0, -0.9999999999999997 and -0.9995 pass, and -0.9994 fails. A peak of -0.96 fails too, as it would at a destination that reads hundredths, though a meter may display it as on the ceiling.

If you get a `BadReading`, as you will for the minus infinity of [silence](#advice), reject the file. Leave a peak out only if the meter didn't take it, since a file can pass on its other peak.

Specs and measurements can be kept as JSON. `json.decode_strict<Spec>(text)` reads this one, and refuses a missing field, a negative tolerance or a level such as -23.05:

```json
{"target":-23.0,"tolerance_below":1.0,"tolerance_above":0.5,"true_peak_ceiling":-1.0,"gating":"level_gated"}
```

Read measurements with `decode_strict` too. `json.decode` and `json.try_decode` skip a field that they don't know, so a peak that's spelled `truePeak` or `samplePeak` would count as not measured.

## Judging a sample peak
`judge` fails a measurement that has no true peak. `judge_allowing_sample_peak` takes the same arguments, and holds the measurement's `sample_peak` to the ceiling in its place. A sample peak can be lower than the true peak, so this can pass a file that's over. The verdict then has `used_sample_peak` set, and says so when it's printed.

If there's a true peak, both functions give the same verdict.

To opt in for advice, or to read a record in which a sample peak stood in, pass that function:

```stet
advice = loudspec.advise(destinations, judged_by: loudspec.judge_allowing_sample_peak)
record = loudspec.read_record(line, judged_by: loudspec.judge_allowing_sample_peak)
```

`judged_by` only decides whether a sample peak stands in. One does if the verdict says so, and only the opt-in gives such a verdict. It never changes a record's verdict, so one that failed for having no true peak still reads back as that failure.

## Banning the opt-in
Under a ban, a program that uses the opt-in doesn't build. No sample peak can then stand in for a missing true peak, in a verdict, in advice or in a record that you read. You can still call `judge` and `advise` and keep records, and peaks that disagree still fail.

A ban is a line of a `limits` block in your package.stet, and **it covers only the programs of that block.** The `limits src/main.stet` that `stet new` writes covers just that one program. A block with no path covers every program, library and web page in the project, including those that you add later:

    limits
      nobody may use audio/loudspec.judge_allowing_sample_peak

A program can have only one block, so that has to be the project's only one. If you already have a single block, take its path off and add the line to it.

If you need several blocks, **put the ban in every one, and give every program a block.** One that no block covers, such as tools/seed/main.stet under the blocks below, can still use the opt-in. A folder's block covers each program whose main file is inside that folder.

**A web page needs the ban in its own block,** if it has one, since a server's block doesn't cover it. `stet new` gives a page `limits site`, because a page and a program can't share `may` lines. This covers the page and every program in src:

    limits src
      may run nothing
      nobody may use audio/loudspec.judge_allowing_sample_peak

    limits site
      may connect to self
      nobody may use audio/loudspec.judge_allowing_sample_peak

In any of these blocks, `nobody may use other opt-outs` bans the opt-in too.

## What's proved
For every spec and measurement, and for both ways of judging:
- A loudness passes exactly when it's within the tolerance, edges included.
- A measurement with any peak reading over the ceiling never passes.
- A measurement passes exactly when its loudness does, its gating mode is the spec's, it has a true peak, and neither peak is over the ceiling. Only with the opt-in can a sample peak do instead of a missing true peak.
- Without the opt-in, giving a sample peak never turns a failure into a pass.
- A verdict has `used_sample_peak` set exactly when a sample peak stood in for a missing true peak, or the peaks disagree. One without that mark is just what `judge` gives with the sample peak left out.
- A verdict lists each failed item once, with its exact amount, in the order of [the table](#verdicts), and nothing else. It passes exactly when that list is empty.
- A printed verdict begins with PASS if it passes, and with FAIL if it doesn't. `(sample peak judged in place of true peak)` comes next exactly when a sample peak stood in, and the line ends with the text of every failure.
- The line is a bare `PASS` exactly when the gating mode, the loudness and a true peak all meet the spec, and no sample peak is over the ceiling.
- Judging never overflows or panics.

For every list of destinations, with or without the opt-in:
- Only an empty list gets no advice.
- When advice gives a range, a gain passes exactly when it's in that range. When it gives none, no gain passes.
- "Passes" there means that judging would pass every measurement, moved by that gain. If a moved reading is too far from zero to be a level, it's held to the same limits by exact arithmetic.
- The gain in a `GAIN` is in its range, and puts no peak reading over a ceiling. The advice is `NO CHANGE` exactly when a gain of zero passes.
- Advice is marked exactly when its remedy would differ with every sample peak left out, and the mark is `:stood_in` exactly when one stood in.
- Printed advice begins with its kind, then the words of its mark if it has one, and then a colon.
- Printed advice is one line, whatever the names. It has no control character, U+2028 or U+2029.
- Advising never overflows or panics.

For every record, and every text that's read as one:
- A record is written exactly when its verdict is what judging gives for its spec and measurement, with or without the opt-in.
- The line that `write_record` gave reads back with the same spec, measurement and verdict. The one exception is when a sample peak stood in and the reader didn't opt in, which fails with `:needs_opt_in`.
- Reading returns only a verdict that judging gives for the spec and measurement that it returns. It's `judge`'s verdict, unless the reader opted in. That rule is checked on every call, by judging again.
- Writing and reading never overflow or panic.

Once a record has been reformatted or edited, it's only tested that reading returns what the text says, and that a wrong verdict is refused.

It's also proved that a level can be any tenth within 10^17 LU of zero, and a tolerance any from 0 to 10^17 LU, in any combination in a spec or a measurement. And `json.try_decode` is proved to read back any spec or measurement that `json.encode` wrote.

The proofs take a measurement at its word. If you put a sample peak in `true_peak`, or name the wrong gating mode, the package can't tell. They also assume the claims of Stet's standard library.

These are only tested:
- That the ban works, and that an importer has no other way to make or change a verdict or advice. The proofs cover the two ways of judging, and `advise` and `read_record` with either, so test/interface.sh fails if the package offers anything new, and test/importer.sh tries the misuses. test/ban.sh takes the `limits` blocks from this page, and tries them on programs, a library and a web page.
- The text of each failure, with its amount, and the names that it gives the gating modes. That includes the words that mark a printed verdict whose peaks disagree.
- The rest of advice: which of the three kinds with no range it is, their figures, names and failures, which gain in the range is advised, and the words after the printed line's colon. tests/model.tests compares those with a model that judges every gain in turn.
- That a name prints as given, but for one space in place of each character that could break the line.
- That a `judged_by` of your own can't have a sample peak stand in without the opt-in, or excuse a failure.
- The names in JSON, and what `json.decode_strict` accepts and refuses.
- A record's exact text, including the `passes`, mark and failures that other systems read from it.
- Which malformed records are refused, and the words of the errors. test/large_records.sh tries very long and deep ones.
- The recipe for floats, which test/recipe.sh takes from this page and runs.

The ranges of levels and tolerances are checked at run time, as they come in. Building a spec or a measurement with one that's out of range, such as a negative tolerance, panics in your program. So convert outside numbers with `Level.of(x) else fail …` or `Tolerance.of(x) else fail …`. Without the `else`, a peak that's out of range would count as not measured.
