// Compares advice with a slow model, which moves the measurements a tenth at a time and has each
// one judged.

import random
import loudspec {
  Destination, Lu, Measurement, Spec, Verdict, advise, judge, judge_allowing_sample_peak,
}

// Every gain that matters to the destinations below, lowest first.
const gains = List.filled_by(61, i => Lu.units(i - 30))

fn verdict_after(gain: Lu, destination: Destination, opts_in: Bool) -> Verdict {
  before = destination.measurement
  moved = Measurement {
    loudness: before.loudness + gain,
    gating: before.gating,
    true_peak: if before.true_peak is some(peak) { peak + gain } else { none },
    sample_peak: if before.sample_peak is some(peak) { peak + gain } else { none },
  }

  if opts_in {
    judge_allowing_sample_peak(destination.spec, moved)
  } else {
    judge(destination.spec, moved)
  }
}

fn suits_loudness(gain: Lu, destination: Destination) -> Bool {
  verdict = verdict_after(gain, destination, opts_in: false)
  not verdict.failures.any(failure => failure is :too_quiet(_) | :too_loud(_))
}

fn gains_that_suit(destination: Destination) -> List<Lu> {
  gains.filter(gain => suits_loudness(gain, destination))
}

fn over_after(gain: Lu, destination: Destination) -> Lu {
  measurement = destination.measurement
  peaks = [measurement.true_peak, measurement.sample_peak].filter_map(peak => peak)
  peaks.sorted()[peaks.size - 1] + gain - destination.spec.true_peak_ceiling
}

// The earliest of the destinations that score highest, and its score.
fn worst(destinations: [Destination], score: fn(Destination) -> Lu) -> (Text, Lu) {
  scores = destinations.map(destination => score(destination))
  highest = scores.sorted()[scores.size - 1]
  (destinations[scores.find(highest) else never].name, highest)
}

fn shown(gain: Lu) -> Text {
  sign = ["-", "", "+"][gain.units.sign() + 1]
  "{sign}{gain.units.abs() / 10}.{gain.units.abs() % 10}"
}

// The line before and after its first colon, without the mark.
fn unmarked_line(destinations: [Destination], opts_in: Bool) -> (Text, Text) {
  var faults = List<Text>()
  for destination in destinations {
    for failure in verdict_after(0, destination, opts_in).failures {
      if failure is :wrong_gating(_, _) | :no_true_peak {
        faults.push("{failure} for {destination.name}")
      }
    }
  }

  if not faults.is_empty() { return ("MEASURE AGAIN", faults.join("; ")) }

  suitable = gains.filter(gain => destinations.all(each_one => suits_loudness(gain, each_one)))
  if suitable.is_empty() {
    (needs, least) = worst(destinations, destination => gains_that_suit(destination)[0])
    (allows, cut) = worst(destinations, destination => -gains_that_suit(destination).reversed()[0])
    return (
      "SEPARATE MASTERS",
      "{needs} needs at least {shown(least)} dB, but {allows} allows at most {shown(-cut)} dB",
    )
  }

  passing = gains.filter(gain => {
    destinations.all(destination => verdict_after(gain, destination, opts_in).passes())
  })

  if passing.is_empty() {
    gain = suitable[0]
    (name, by) = worst(destinations, destination => over_after(gain, destination))
    return ("LIMIT", "after {shown(gain)} dB, the peak is {by} dB over the ceiling for {name}")
  }

  range = "{shown(passing[0])} to {shown(passing[passing.size - 1])} dB passes"
  if passing.has(0) { return ("NO CHANGE", range) }

  on_target = gains.filter(gain => {
    destinations.any(
      destination => destination.measurement.loudness + gain == destination.spec.target
    )
  })

  ends = on_target[0] + on_target[on_target.size - 1]
  aim = gains.last_where(gain => gain * 2 <= ends) else never
  ("GAIN", "{shown(passing.sorted_by(gain => (gain - aim).abs())[0])} dB ({range})")
}

fn model_line(destinations: [Destination], opts_in: Bool) -> Text {
  without_sample_peaks = destinations.map(destination => Destination {
    ..destination,
    measurement: Measurement { ..destination.measurement, sample_peak: none },
  })

  stood_in = opts_in and destinations.any(destination => {
    destination.measurement.true_peak is none and destination.measurement.sample_peak is not none
  })

  (heading, details) = unmarked_line(destinations, opts_in)
  printed = details.replace("\n", " ")  // The mark still goes by the names as they were given.
  if (heading, details) == unmarked_line(without_sample_peaks, opts_in) {
    "{heading}: {printed}"
  } else if stood_in {
    "{heading} (sample peak judged in place of true peak): {printed}"
  } else {
    "{heading} (sample peak above true peak): {printed}"
  }
}

// The values are close together, so that ties and edges are common.
fn draw_destination(edit rng: random.Rng) -> Destination {
  Destination {
    name: ["a", "b", "c", "d e", "d\ne"][rng.below(5)],
    spec: Spec {
      target: Lu.units(-230 + rng.below(7)),
      tolerance_below: Lu.units(rng.below(7)),
      tolerance_above: Lu.units(rng.below(7)),
      true_peak_ceiling: Lu.units(-10 + rng.below(4)),
      gating: if rng.below(20) == 0 { :dialogue_gated } else { :level_gated },
    },
    measurement: Measurement {
      loudness: Lu.units(-230 + rng.below(7)),
      gating: if rng.below(20) == 0 { :dialogue_gated } else { :level_gated },
      true_peak: if rng.below(8) == 0 { none } else { Lu.units(-15 + rng.below(10)) },
      sample_peak: if rng.below(3) == 0 { none } else { Lu.units(-15 + rng.below(10)) },
    },
  }
}

test "advice agrees with the model, in every kind and with every mark" {
  var rng = random.new(1), headings = Set<Text>()
  for _ in 0..3000 {
    var destinations = List<Destination>()
    for _ in 0..=rng.below(4) { destinations.push(draw_destination(edit rng)) }

    strict = advise(destinations) else never
    opted_in = advise(destinations, judged_by: judge_allowing_sample_peak) else never
    for (advice, opts_in) in [(strict, false), (opted_in, true)] {
      line = model_line(destinations, opts_in)
      expect "{advice}" == line
      headings.add(line.cut(':').0)
    }
  }

  // Each of the five kinds comes unmarked and with a stand-in, and three depend on a peak's level.
  expect headings.size == 5 + 5 + 3
}
