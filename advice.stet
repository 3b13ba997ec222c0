// Advises the gain that makes one master pass at all of its destinations.

part of loudspec

// A place that a master is going to. Each has its own measurement of the master, since
// destinations may gate differently.
pub data Destination { name: Text, spec: Spec, measurement: Measurement }

// A failure that no gain can mend, and the name of the destination that it's for.
pub data NamedFailure { name: Text, failure: Failure }

// What to do with a master. It's the first of these that applies.
pub type Remedy =
  | measure_again(failures: List<NamedFailure>)
  // No gain puts every loudness within its tolerance.
  | separate_masters(needs_most: Text, at_least: Lu, allows_least: Text, at_most: Lu)
  // The lowest gain that suits every loudness leaves a peak over its ceiling.
  | limit(gain: Lu, over_by: Lu, name: Text)
  | no_change(lowest: Lu, highest: Lu)
  | gain(gain: Lu, lowest: Lu, highest: Lu)

// How advice relied on a sample peak.
pub table Mark    | label: Str {
  stood_in        | "sample peak judged in place of true peak"
  above_true_peak | "sample peak above true peak"  // None stood in.
}

// Only this module can make or change advice, so a caller can't drop the mark.
pub type Advice {
  pub readonly remedy: Remedy,
  // This is none exactly when the remedy would be the same with every sample peak left out.
  pub readonly mark: Mark?,
}

Advice is Equal

// Predicts which gains would make a master pass at every destination. Returns none if there are no
// destinations.
//
// To let a sample peak stand in for a missing true peak, pass `judge_allowing_sample_peak` as
// `judged_by`, which decides nothing else.
pub fn advise(
  destinations: [Destination],
  judged_by: pure fn(Spec, Measurement) -> Verdict = judge,
) -> Advice? {
  claim if result is some(advice) {
    every gain: Lu {
      offers(advice.remedy, gain) == every destination in destinations {
        passes_with_gain(gain, count_either_peak(destination, judged_by))
      }
    }
  }

  claim if result is some(advice) {
    (advice.mark is none) == (remedy_for(destinations.map(count_true_peak)) == advice.remedy)
  }

  counted = destinations.map(destination => count_either_peak(destination, judged_by))
  remedy = try remedy_for(counted)

  // Without a stand-in there would be one more failure, so the remedy would always differ.
  stood_in =
    destinations.any(destination => stands_in(destination.spec, destination.measurement, judged_by))
  if stood_in { return Advice { remedy, mark: :stood_in } }

  plain_remedy = remedy_for(destinations.map(count_true_peak))
  Advice { remedy, mark: if plain_remedy == remedy { none } else { :above_true_peak } }
}

// A destination as advice sees it. Of its measurement's two peaks, this has only the one that
// counts, or none if neither does.
data Counted { name: Text, spec: Spec, loudness: Level, gating: Gating, peak: Level? }

// Counts the higher peak if there are two, and a lone sample peak only if it stands in.
fn count_either_peak(
  destination: Destination,
  judged_by: pure fn(Spec, Measurement) -> Verdict,
) -> Counted {
  Destination { name, spec, measurement } = destination
  peak = match (measurement.true_peak, measurement.sample_peak) {
    (some(true_peak), some(sample_peak)) => max(true_peak, sample_peak)
    _ if stands_in(spec, measurement, judged_by) => measurement.sample_peak
    else => measurement.true_peak
  }

  Counted { name, spec, loudness: measurement.loudness, gating: measurement.gating, peak }
}

// Leaves the sample peak out, to show whether advice relied on it.
fn count_true_peak(destination: Destination) -> Counted {
  Destination { name, spec, measurement } = destination
  Measurement { loudness, gating, true_peak, .. } = measurement
  Counted { name, spec, loudness, gating, peak: true_peak }
}

// Where destinations tie, `min_by` and `max_by` give the earliest.
fn remedy_for(destinations: [Counted]) -> Remedy? {
  // `advise` needs this to prove its mark.
  claim if result is some(remedy) { failures_listed(remedy) == destinations.sum(failures_due) }
  claim if result is some(remedy) {
    every gain: Lu {
      offers(remedy, gain)
        == every destination in destinations { passes_with_gain(gain, destination) }
    }
  }

  failures = destinations.flat_map(unmendable_failures)
  if not failures.is_empty() { return :measure_again(failures) }

  neediest = try destinations.max_by(least_gain)
  strictest = try destinations.min_by(most_gain)
  lowest = least_gain(neediest)
  at_most = most_gain(strictest)
  if lowest > at_most {
    return :separate_masters(neediest.name, at_least: lowest, strictest.name, at_most)
  }

  hottest = try destinations.min_by(headroom)
  if lowest > headroom(hottest) {
    return :limit(gain: lowest, over_by: lowest - headroom(hottest), hottest.name)
  }

  highest = min(at_most, headroom(hottest))
  if lowest <= 0 <= highest { return :no_change(lowest, highest) }

  lowest_aim = gain_to_target(try destinations.min_by(gain_to_target))
  highest_aim = gain_to_target(try destinations.max_by(gain_to_target))
  aim = (lowest_aim + highest_aim).div(2, :floor)
  :gain(aim.clamp(lowest, highest), lowest, highest)
}

fn unmendable_failures(destination: Counted) -> List<NamedFailure> {
  Counted { name, spec, gating, peak, .. } = destination
  var failures = List<NamedFailure>()
  if gating_failure(spec, gating) is some(failure) { failures.push(NamedFailure { name, failure }) }
  if peak is none { failures.push(NamedFailure { name, failure: :no_true_peak }) }
  failures
}

fn gain_to_target(destination: Counted) -> Lu { destination.spec.target - destination.loudness }

fn least_gain(destination: Counted) -> Lu {
  gain_to_target(destination) - destination.spec.tolerance_below
}

fn most_gain(destination: Counted) -> Lu {
  gain_to_target(destination) + destination.spec.tolerance_above
}

// The gain that puts the peak on the ceiling.
fn headroom(destination: Counted) -> Lu {
  require destination.peak is not none

  peak = destination.peak else never
  destination.spec.true_peak_ceiling - peak
}
