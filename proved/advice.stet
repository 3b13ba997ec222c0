// What a user relies on when asking for advice.

part of proved

// Whether a destination's measurement, moved by a gain, passes its spec. The arithmetic is exact,
// so this has an answer even where a moved reading would be beyond the range of levels.
spec fn passes_after(gain: Lu, destination: Destination, opts_in: Bool) -> Bool {
  spec = destination.spec
  measured = destination.measurement
  measured.gating == spec.gating
    and spec.target - spec.tolerance_below <= measured.loudness + gain
    and measured.loudness + gain <= spec.target + spec.tolerance_above
    and (measured.true_peak is not none or (opts_in and measured.sample_peak is not none))
    and not goes_over(gain, destination)
}

spec fn goes_over(gain: Lu, destination: Destination) -> Bool {
  ceiling = destination.spec.true_peak_ceiling
  (destination.measurement.true_peak is some(true_peak) and true_peak + gain > ceiling)
    or (destination.measurement.sample_peak is some(sample_peak) and sample_peak + gain > ceiling)
}

spec fn passes_everywhere(gain: Lu, destinations: [Destination], opts_in: Bool) -> Bool {
  every destination in destinations { passes_after(gain, destination, opts_in) }
}

spec fn is_moved(after: Level?, before: Level?, gain: Lu) -> Bool {
  if before is some(level) { after is some(moved) and moved == level + gain } else { after is none }
}

// So the claims below are about the verdict that the rendered file would get.
pub proof fn a_gain_passes_exactly_when_the_moved_measurement_does(
  destination: Destination,
  gain: Lu,
  moved: Measurement,
) {
  require moved.gating == destination.measurement.gating
  require moved.loudness == destination.measurement.loudness + gain
  require is_moved(moved.true_peak, destination.measurement.true_peak, gain)
  require is_moved(moved.sample_peak, destination.measurement.sample_peak, gain)

  claim judge(destination.spec, moved).passes() == passes_after(gain, destination, opts_in: false)
  claim judge_allowing_sample_peak(destination.spec, moved).passes()
    == passes_after(gain, destination, opts_in: true)
}

// This is public so that the claims of `advise` are proved with the opt-in too.
pub fn advice_for(destinations: [Destination], opts_in: Bool) -> Advice? {
  if opts_in {
    advise(destinations, judged_by: judge_allowing_sample_peak)
  } else {
    advise(destinations)
  }
}

// This is false of every gain if the advice gives no range.
spec fn is_in_range(gain: Lu, advice: Advice) -> Bool {
  match advice.remedy {
    :no_change(lowest, highest) | :gain(_, lowest, highest) => lowest <= gain <= highest
    :measure_again(_) | :separate_masters(_, _, _, _) | :limit(_, _, _) => false
  }
}

pub proof fn only_an_empty_list_gets_no_advice(destinations: [Destination], opts_in: Bool) {
  claim (advice_for(destinations, opts_in) is none) == (destinations.size == 0)
}

// So if advice gives no range, no gain passes.
pub proof fn a_gain_passes_exactly_when_it_is_in_the_range(destinations: [Destination], gain: Lu) {
  claim if advise(destinations) is some(advice) {
    is_in_range(gain, advice) == passes_everywhere(gain, destinations, opts_in: false)
  }

  claim if advise(destinations, judged_by: judge_allowing_sample_peak) is some(advice) {
    is_in_range(gain, advice) == passes_everywhere(gain, destinations, opts_in: true)
  }
}

pub proof fn the_advised_gain_is_in_the_range(destinations: [Destination], opts_in: Bool) {
  claim if advice_for(destinations, opts_in) is some(advice) {
    (advice.remedy is :no_change(_, _)) == is_in_range(0, advice)
      and if advice.remedy is :gain(gain, _, _) { is_in_range(gain, advice) }
  }
}

// An engineer who follows the advice never pushes a peak over a ceiling, whichever reading it is.
// This follows from the two claims before it, but only while `passes_after` counts every peak. It's
// kept to refuse a change to that rule that does the harm.
pub proof fn the_advised_gain_never_puts_a_peak_over(destinations: [Destination], opts_in: Bool) {
  claim if advice_for(destinations, opts_in) is some(advice)
      and advice.remedy is :gain(gain, _, _) {
    every destination in destinations { not goes_over(gain, destination) }
  }
}

spec fn is_without_sample_peaks(stripped: [Destination], destinations: [Destination]) -> Bool {
  stripped.size == destinations.size and every i, destination in destinations {
    stripped[i] == Destination {
      ..destination,
      measurement: Measurement { ..destination.measurement, sample_peak: none },
    }
  }
}

pub proof fn advice_is_marked_exactly_when_it_relied_on_a_sample_peak(
  destinations: [Destination],
  opts_in: Bool,
  stripped: [Destination],
) {
  require is_without_sample_peaks(stripped, destinations)

  claim if advice_for(destinations, opts_in) is some(advice) and advise(stripped) is some(plain) {
    (advice.mark is not none) == (advice.remedy != plain.remedy)
  }
}

pub proof fn advice_says_a_sample_peak_stood_in_exactly_when_one_did(
  destinations: [Destination],
  opts_in: Bool,
) {
  spec has_a_stand_in = opts_in and any destination in destinations {
    destination.measurement.true_peak is none and destination.measurement.sample_peak is not none
  }

  claim if advice_for(destinations, opts_in) is some(advice) {
    (advice.mark == :stood_in) == has_a_stand_in
  }
}

spec fn printed_kind(advice: Advice) -> Str {
  match advice.remedy {
    :measure_again(_) => "MEASURE AGAIN"
    :separate_masters(_, _, _, _) => "SEPARATE MASTERS"
    :limit(_, _, _) => "LIMIT"
    :no_change(_, _) => "NO CHANGE"
    :gain(_, _, _) => "GAIN"
  }
}

// No name can hide the mark or pass for one, since they all come after the colon.
pub proof fn printed_advice_begins_with_its_kind_and_mark(advice: Advice) {
  claim "{advice}".starts_with(
    printed_kind(advice) + match advice.mark {
      none => ": "
      some(:stood_in) => " (sample peak judged in place of true peak): "
      some(:above_true_peak) => " (sample peak above true peak): "
    }
  ) by {
    cases advice.remedy
  }
}

// No name can start a second line that passes for advice, or move a terminal's cursor.
pub proof fn printed_advice_is_one_line(advice: Advice) {
  claim every code in utf8_chars("{advice}") {
    not (code <= 0x1f or 0x7f <= code <= 0x9f or code == 0x2028 or code == 0x2029)
  }
}
