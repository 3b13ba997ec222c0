# loudspec

A Stet package that holds loudness delivery specs as data, and judges measurements against them. A verdict lists every failed item, and how far past its limit it was. The package doesn't measure audio.

Add it to your program, where DIR is this folder:

    stet add DIR audio/loudspec

```stet
import audio/loudspec { Measurement, Spec }

const station = Spec {
  target: -23.0,
  tolerance_below: 1.0,
  tolerance_above: 0.5,
  true_peak_ceiling: -1.0,
  gating: :level_gated,
}

fn main() {
  advert = Measurement { loudness: -19.8, gating: :level_gated, true_peak: 0.3 }
  verdict = loudspec.judge(station, advert)
  Console.print("{verdict}")
}
```

    FAIL: loudness 2.7 LU over the upper limit; true peak 1.3 dB over the ceiling

demo/main.stet is a longer example.

## Verdicts
`verdict.passes()` is the outcome, and `verdict.failures` lists these, in this order:

| Failure | When |
|-|-|
| `:wrong_gating(required, measured)` | The gating modes differ. They're `:ungated`, `:level_gated` and `:dialogue_gated`. |
| `:too_quiet(by)`, `:too_loud(by)` | The loudness is outside the tolerance. `by` counts from the edge, not the target. |
| `:true_peak_over(by)`, `:sample_peak_over(by)` | The peak that was judged is over the ceiling. One that's exactly on it passes. |
| `:no_true_peak` | There's no true peak, and nothing stood in for it. |

## Levels
Levels and tolerances are exact decimals with one place, and the package never rounds. If your meter gives floats, choose the rounding yourself. This returns none for NaN and the infinities:

```stet
import audio/loudspec { Level, Lu }

fn to_level(reading: F64) -> Level? { Level.of(try Lu.from_float(reading, :half_up)) }
```

Specs and measurements can be kept as JSON. `json.decode_strict<Spec>(text)` reads this one, and refuses a negative tolerance or a level such as -23.05:

```json
{"target":-23.0,"tolerance_below":1.0,"tolerance_above":0.5,"true_peak_ceiling":-1.0,"gating":"level_gated"}
```

## Judging a sample peak
`judge` fails a measurement that has no true peak. `judge_allowing_sample_peak` takes the same arguments, and holds the measurement's `sample_peak` to the ceiling in its place. A sample peak can be lower than the true peak, so this can pass a file that's over. The verdict then has `used_sample_peak` set, and says so when it's printed.

To ban it, add this line to the `limits` block in your package.stet. `nobody may use other opt-outs` covers it too.

    nobody may use audio/loudspec.judge_allowing_sample_peak

## What's proved
For every spec and measurement, and for both ways of judging:
- A loudness passes exactly when it's within the tolerance, edges included.
- A measurement passes exactly when its loudness does, its gating mode is the spec's, and its true peak is at or under the ceiling. Only with the opt-in, and only if there's no true peak, can a sample peak do instead.
- A verdict has `used_sample_peak` set exactly when a sample peak stood in. One without that mark doesn't depend on the sample peak.
- A verdict lists each failed item once, with its exact amount, and nothing else. It passes exactly when that list is empty.
- Judging never overflows or panics.

The order of failures, the printed text (with its mark), JSON and the ban are only tested. The ranges of levels and tolerances are checked as they come in.
