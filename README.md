# loudspec

Mastering engineers and broadcast ingest desks check every file against the loudness spec of the place it's going. This Stet package does that check for their programs. You give it a spec and your meter's readings, and it says whether the file passes, and by how much each failed item missed. It can also advise the gain that would mend the file, and keep a record of the verdict. It doesn't measure audio, and it comes with no specs, so you write your own.

## Judge a file
A *level* is a loudness in LUFS or a peak in dB, held exactly to one decimal place. A *spec* has a target loudness, a tolerance on each side of it, a ceiling for peaks, and a gating mode, which says what parts of the audio count toward the loudness. A *measurement* is what your meter reported for one file. It can have a *sample peak*, which is the highest sample, and a *true peak*, which also counts what lies between the samples.

Add the package to your program, where DIR is this folder:

    stet add DIR audio/loudspec

Put this in src/main.stet, and run it with `stet run`:

```stet
import audio/loudspec { Measurement, Spec }

const station = Spec {
  target: -23.0,
  tolerance_below: 1.0,
  tolerance_above: 0.5,
  true_peak_ceiling: -1.0,
  gating: :level_gated,
}

fn main() {
  advert = Measurement { loudness: -19.8, gating: :level_gated, true_peak: 0.3 }
  verdict = loudspec.judge(station, advert)
  Console.print("{verdict}")
}
```

```text
FAIL: loudness 2.7 LU over the upper limit; true peak 1.3 dB over the ceiling
```

A reading that's exactly on a limit passes. `verdict.passes()` gives the outcome, and `verdict.failures` lists these, in this order:

| Failure | When |
|-|-|
| `:wrong_gating(required, measured)` | The gating modes differ. They're `:ungated`, `:level_gated` and `:dialogue_gated`. |
| `:too_quiet(by)`, `:too_loud(by)` | The loudness is outside the tolerance. `by` counts from the edge, not the target. |
| `:true_peak_over(by)`, `:sample_peak_over(by)` | The peak that was judged is over the ceiling. |
| `:peaks_disagree(by)` | The true peak isn't over the ceiling, but the sample peak is. Either the file is over or its readings are wrong. |
| `:no_true_peak` | There's no true peak, and no sample peak [stood in for it](#judge-a-file-that-has-no-true-peak). |

`verdict.used_sample_peak` is set if the peaks disagree or a sample peak stood in. You can't build or edit a verdict, or advice.

**The package takes a measurement at its word.** If you put a sample peak in `true_peak`, or name the wrong gating mode, it can't tell, even under a [ban](#ban-the-opt-in).

## Get advice
`advise` finds the gain that would make one master pass everywhere it's going. Each destination has a name, a spec and its own measurement, since destinations may gate differently. An empty list gets no advice. Add these lines to the end of `main`:

```stet
destinations = [loudspec.Destination { name: "station", spec: station, measurement: advert }]
if loudspec.advise(destinations) is some(advice) { Console.print("{advice}") }
```

```text
GAIN: -3.2 dB (-4.2 to -2.7 dB passes)
```

A gain moves every loudness and peak by the same whole number of tenths, and it passes if every measurement, so moved, passes its own spec. `advice.remedy` is the first of these that applies:

| Remedy | When |
|-|-|
| `:measure_again(failures)` | A measurement has the wrong gating mode, or has no true peak and nothing standing in. Each item has a `name` and a `failure`. |
| `:separate_masters(needs_most, at_least, allows_least, at_most)` | No gain puts every loudness within its tolerance. It names the two destinations that clash. |
| `:limit(gain, over_by, name)` | The lowest gain that suits every loudness leaves a peak over its ceiling. It names the one that's furthest over. |
| `:no_change(lowest, highest)` | The master passes as it is, and with any gain in that range. |
| `:gain(gain, lowest, highest)` | The gains in that range pass, and `gain` is the one to use. |

If a measurement has both peaks, the higher one counts. If leaving out the sample peaks would change the remedy, `advice.mark` is `:stood_in` when one stood in, and otherwise `:above_true_peak`. The printed line says so too.

**Advice is a prediction, so measure the rendered file again,** above all after limiting, which lowers loudness.

**Reject a silent file without asking for advice.** There's no level for the minus infinity that some meters report for silence, and the meter's floor, such as -70.0, will do in its place only for judging. The package can't tell that from a quiet file, so it would advise a gain, though no gain mends silence.

## Keep a record
`write_record` gives a spec, a measurement and their verdict as one line of JSON, and `read_record` gives them back. Advice isn't saved. Add these lines to `main` too:

```stet
line = loudspec.write_record(loudspec.Record { spec: station, measurement: advert, verdict })
Console.print(line)
Console.print("{loudspec.read_record(line).verdict}")
```

```text
{"spec":{"target":-23.0,"tolerance_below":1.0,"tolerance_above":0.5,"true_peak_ceiling":-1.0,"gating":"level_gated"},"measurement":{"loudness":-19.8,"gating":"level_gated","true_peak":0.3},"verdict":{"passes":false,"used_sample_peak":false,"failures":[{"item":"too_loud","by":2.7},{"item":"true_peak_over","by":1.3}]}}
FAIL: loudness 2.7 LU over the upper limit; true peak 1.3 dB over the ceiling
```

Reading accepts the names in any order and with any spacing, and it judges the measurement again. It can fail with a `RecordError`, which prints what's wrong:

| Error | When |
|-|-|
| `:malformed(error)` | The text isn't JSON, a name is missing or unknown, or a value isn't allowed. `error` is the `json.Error`. |
| `:wrong_verdict` | The verdict isn't what judging gives for that spec and measurement. This is also the only way that writing fails. |
| `:needs_opt_in` | A sample peak stood in for the true peak, and the reader didn't [opt in](#judge-a-file-that-has-no-true-peak). |

**A record isn't signed.** Reading refuses a verdict that judging couldn't have given, but can't tell if the readings or the spec were edited to match it. Nor can a reader that opts in tell whether the desk really did.

**A record's numbers are exact,** so -19.800000000000001 is refused. Don't pass records through a system that prints -19.8 that way, as one that gives floats 17 digits does.

demo/main.stet is a longer example of verdicts, advice and records.

## Bring in a meter's readings
The package never rounds. If your meter gives floats, copy this recipe. It rounds a loudness to the nearest tenth. It rounds a peak to the nearest thousandth, which takes out a float's error, and then upward to a tenth. A tie goes away from zero.

```stet
import audio/loudspec { Level, Lu }

type Thousandths = Decimal(3)
type BadReading { reading: F64 }

BadReading is Shown {
  fn text(self) -> LogLine { "the meter's reading of {@reading} isn't a level" }
}

fn loudness_level(reading: F64) -> Level {
  tenths = Lu.from_float(reading, :half_up) else fail BadReading { reading }
  Level.of(tenths) else fail BadReading { reading }
}

fn peak_level(reading: F64) -> Level {
  // A reading that doesn't fit is broken, or so large that it's whole and needs no rounding.
  thousandths = Thousandths.from_float(reading, :half_up) else return loudness_level(reading)
  tenths = Lu.from_decimal(thousandths, :ceiling) else fail BadReading { reading }
  Level.of(tenths) else fail BadReading { reading }
}
```

**A peak that's over by no more than half a thousandth (0.0005 dB) can pass.** Under a ceiling of -1.0, -0.9995 passes, but -0.9994 and -0.96 fail, though a meter may display them as on the ceiling.

**If you get a `BadReading`, reject the file.** You'll get one for NaN, either infinity or a reading beyond any level. Leave a peak out only if the meter didn't take it, since a file can pass on its other peak.

**A number that's out of range panics** when you build a spec or a measurement with it. A level is within 10^17 of zero, and a tolerance is from 0 to 10^17. So convert outside numbers with `Level.of(x) else fail …` or `Tolerance.of(x) else fail …`. Without the `else`, a peak that's out of range would count as not measured.

**Read a spec or a measurement from JSON with `json.decode_strict`.** Each is written as it is in a record, and a missing limit, a negative tolerance or a level such as -23.05 is refused. `json.decode` and `json.try_decode` skip a field that they don't know, so a peak that's spelled `truePeak` or `samplePeak` would count as not measured.

## Judge a file that has no true peak
`judge` fails such a file. You can opt in to having its sample peak stand in, by calling `judge_allowing_sample_peak` with the same arguments. **A sample peak can be lower than the true peak, so this can pass a file that's over.** The verdict is marked, as in `PASS (sample peak judged in place of true peak)`. If there's a true peak, both functions give the same verdict.

To opt in for advice, or to read a record in which a sample peak stood in, pass that function as `judged_by`. It only decides whether a sample peak may stand in, and never changes a record's verdict.

```stet
advice = loudspec.advise(destinations, judged_by: loudspec.judge_allowing_sample_peak)
record = loudspec.read_record(line, judged_by: loudspec.judge_allowing_sample_peak)
```

## Ban the opt-in
Under a ban, a program that uses the opt-in doesn't build. No sample peak can then stand in for a missing true peak, in a verdict, in advice or in a record that you read. You can still call `judge` and `advise` and keep records, and peaks that disagree still fail.

A ban is a line of a `limits` block in your package.stet, and **it covers only the programs of that block.** The `limits src/main.stet` that `stet new` writes covers just that one program. A block with no path covers every program, library and web page in the project, including those that you add later:

    limits
      nobody may use audio/loudspec.judge_allowing_sample_peak

A program can have only one block, so that has to be the project's only one. If you already have a single block, take its path off and add the line to it.

If you need several blocks, **put the ban in every one, and give every program a block.** One that no block covers, such as tools/seed/main.stet under the blocks below, can still use the opt-in. A folder's block covers each program whose main file is inside that folder.

**A web page needs the ban in its own block,** if it has one, since a server's block doesn't cover it. `stet new` gives a page `limits site`, because a page and a program can't share `may` lines. This covers the page and every program in src:

    limits src
      may run nothing
      nobody may use audio/loudspec.judge_allowing_sample_peak

    limits site
      may connect to self
      nobody may use audio/loudspec.judge_allowing_sample_peak

In any of these blocks, `nobody may use other opt-outs` bans the opt-in too.

## What's proved and what's only tested
These are proved for every input, with or without the opt-in, assuming the claims of Stet's standard library:
- A file passes exactly when its gating mode is the spec's, its loudness is within the tolerance, it has a true peak, and neither peak is over the ceiling. Only with the opt-in can a sample peak do in place of a missing true peak.
- A verdict lists each failed item once, in order, with its exact amount. It's marked exactly when a sample peak stood in or the peaks disagree, and it prints as a bare `PASS` exactly when it passes on a true peak.
- A gain passes exactly when it's in the range that advice gives, so with no range, none passes. The advised gain is in that range.
- Advice is marked exactly when leaving out the sample peaks would change its remedy. It prints as one line that begins with its kind and its mark, whatever the names.
- A record is written exactly when its verdict is one that judging gives. It then reads back the same, unless a sample peak stood in and the reader didn't opt in.
- Reading returns only a verdict that judging gives for the spec and measurement that it returns, and `judge`'s unless the reader opted in. That rule is checked on every call, by judging again.
- Judging, advising, writing and reading never overflow or panic.

These are only tested:
- The ban works, and you can't forge a verdict or advice, or get around the opt-in with a `judged_by` of your own.
- Advice picks the right gain in its range, and has the right kind, figures and names when it gives no range.
- Failures, errors and the rest of advice print in the right words. That includes the words that mark a verdict whose peaks disagree.
- The JSON has the right names and text, a reformatted or edited record is read for what it says, and malformed text is refused.
- The recipe for floats is right. The tests take the recipe, the ban and the examples from this page.

`stet prove --list-claims` prints the claims in full, and NOTES.md has the finer rules.
