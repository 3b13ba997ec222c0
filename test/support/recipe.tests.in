// Tests README.md's recipe for floats. test/recipe.sh copies this beside the recipe, and the name
// ends in .in so that `stet test` doesn't try it here, where there's no recipe.

import json
import audio/loudspec { Measurement, Spec }
import /src/specs { station }

const on_target = Measurement { loudness: -23.0, gating: :level_gated, true_peak: -3.0 }

test "a peak that's a whole tenth stays as it is" {
  expect peak_level(-1.0) == -1.0
  expect peak_level(-0.3) == -0.3
}

test "a peak that's on the ceiling, to the nearest thousandth, or just under it passes" {
  true_peak = peak_level(each(-0.9999999999999997, -0.9996, -0.9995, -1.0, -1.04))
  expect true_peak == -1.0
  expect "{loudspec.judge(station, Measurement { ..on_target, true_peak })}" == "PASS"
}

test "a peak that's over the ceiling by less than half a tenth fails" {
  true_peak = peak_level(each(-0.9994, -0.999, -0.96))
  expect true_peak == -0.9
  verdict = loudspec.judge(station, Measurement { ..on_target, true_peak })
  expect verdict.failures == [:true_peak_over(by: 0.1)]
  expect "{verdict}" == "FAIL: true peak 0.1 dB over the ceiling"
}

test "above zero, a peak's tie goes upward" {
  expect peak_level(0.0004) == 0.0
  expect peak_level(0.0005) == 0.1
}

test "a 32-bit float that's on the ceiling passes" {
  reading: F32 = -1.3
  measurement = Measurement { ..on_target, true_peak: peak_level(reading) }
  expect loudspec.judge(Spec { ..station, true_peak_ceiling: -1.3 }, measurement).passes()
}

test "a loudness that rounds onto the edge of the tolerance passes" {
  loudness = loudness_level(-22.46)
  expect loudness == -22.5
  expect loudspec.judge(station, Measurement { ..on_target, loudness }).passes()
}

test "a loudness's tie goes away from zero, into the tolerance or out of it" {
  (reading, level, line): (F64, Level, Str) = each(
    (-22.45, -22.5, "PASS"),
    (-24.04, -24.0, "PASS"),
    (-24.05, -24.1, "FAIL: loudness 0.1 LU under the lower limit"),
  )
  loudness = loudness_level(reading)
  expect loudness == level
  expect "{loudspec.judge(station, Measurement { ..on_target, loudness })}" == line
}

test "a peak that rounds up to zero has no sign" {
  expect peak_level(-0.05) == 0
  expect json.encode(Measurement { ..on_target, true_peak: peak_level(-0.05) })
    == `{"loudness":-23.0,"gating":"level_gated","true_peak":0.0}`
}

test "a loudness isn't rounded to a thousandth first" {
  expect loudness_level(-22.4496) == -22.4
}

// These reach from below any meter's floor to well over full scale.
type Tenths = Int where -2000 <= it <= 2000

// How far a reading is from a ceiling, in billionths of a decibel.
type Offset = Int where -300_000_000 <= it <= 300_000_000

test "a peak passes exactly when it's at or under the ceiling, to the nearest thousandth" (
  tenths: Tenths,
  drawn: Offset,
) {
  offset = each(drawn, drawn / 300, 499_999, 500_000, 500_001)
  destination = Spec { ..station, true_peak_ceiling: Lu.units(tenths) }
  peak = peak_level(F64(tenths * 100_000_000 + offset) / 1e9)
  measurement = each(
    Measurement { ..on_target, true_peak: peak },
    Measurement { ..on_target, true_peak: destination.true_peak_ceiling, sample_peak: peak },
  )
  // A tie goes away from zero, so it only comes down to a ceiling that's below zero.
  expect loudspec.judge(destination, measurement).passes()
    == (offset < 500_000 or (offset == 500_000 and tenths < 0))
}

test "a peak that's any tenth but for a float's error becomes that tenth" {
  for tenths in -2000..=2000 {
    exact = F64(tenths) / 10.0
    amplitude = F64(10.0).pow(exact / 20.0)
    for reading in [
      F64(F32(exact)), 20.0 * amplitude.log10(), 20.0 * F64(F32(amplitude)).log10(),
      exact.nextafter(1000.0), exact.nextafter(-1000.0),
    ] {
      expect peak_level(reading) == Lu.units(tenths)
    }
  }
}

test "a loudness goes to the nearest tenth, and a tie away from zero" (tenths: Tenths) {
  for hundredths in -5..=5 {
    reading = tenths * 10 + hundredths
    is_outer_tie = hundredths.abs() == 5 and reading.abs() > (tenths * 10).abs()
    nearest = if is_outer_tie { tenths + hundredths.sign() } else { tenths }
    expect loudness_level(F64(reading) / 100.0) == Lu.units(nearest)
  }
}

test "NaN, the infinities and readings beyond any level are errors" {
  reading = each(0.0 / 0.0, F64.infinity(), -F64.infinity(), 2e17, -1e300)
  expect peak_level(reading) fails BadReading { .. }
  expect loudness_level(reading) fails BadReading { .. }
}

// These results aren't optional, so no reading can reach a measurement as "not measured".
fn converted(reading: F64, is_peak: Bool) -> Level {
  if is_peak { peak_level(reading) } else { loudness_level(reading) }
}

test "a reading converts if it's within the range of levels, and any other is an error" (
  bits: u64,
  drawn: F64,
) {
  sign = each(1.0, -1.0)
  reading = sign * each(
    F64.from_bits(bits), drawn, F64.nan(), F64.infinity(), 1e300, 2e17,
    F64(1e17).nextafter(2e17), 1e17, 1e16, 9e15, 5e-324,
  )
  is_peak = each(true, false)
  if reading.abs() <= 1e17 {
    expect (F64(converted(reading, is_peak)) - reading).abs() <= 0.101 + reading.abs() * 1e-15
  } else {
    expect converted(reading, is_peak) fails _
  }
}
