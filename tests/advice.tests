import loudspec {
  Advice, Destination, Level, Measurement, NamedFailure, Record, Spec, Verdict, advise, judge,
  judge_allowing_sample_peak, read_record, write_record,
}
import ./fixtures { bottom, station, top }

const cable = Spec {
  target: -24.0,
  tolerance_below: 2.0,
  tolerance_above: 2.0,
  true_peak_ceiling: -2.0,
  gating: :level_gated,
}

const stream = Spec { ..station, target: -14.0, tolerance_above: 1.0 }
const film = Spec { ..cable, target: -27.0, gating: :dialogue_gated }

const specs = Map.of_pairs([
  ("station", station),
  ("relay", station),
  ("cable", cable),
  ("stream", stream),
  ("film", film),
])

// Gives each of these destinations the same level-gated measurement.
fn going_to(
  names: [Str],
  loudness: Level,
  true_peak: Level?,
  sample_peak: Level? = none,
) -> List<Destination> {
  measurement = Measurement { loudness, gating: :level_gated, true_peak, sample_peak }
  names.map(name => Destination { name, spec: specs[name], measurement })
}

// Gives the destinations these names, in order.
fn named(names: [Str], destinations: [Destination]) -> List<Destination> {
  require names.size == destinations.size

  List.filled_by(names.size, i => Destination { ..destinations[i], name: names[i] })
}

fn strict_advice(destinations: [Destination]) -> Advice {
  advise(destinations) else panic("there's no advice")
}

fn opted_in_advice(destinations: [Destination]) -> Advice {
  advise(destinations, judged_by: judge_allowing_sample_peak) else panic("there's no advice")
}

// The advice, where it has to be the same with or without the opt-in.
fn advised_both_ways(destinations: [Destination]) -> Advice {
  expect opted_in_advice(destinations) == strict_advice(destinations)
  strict_advice(destinations)
}

fn line_for(destinations: [Destination]) -> Text { "{advised_both_ways(destinations)}" }

test "a loud master is brought to its target" {
  advice = advised_both_ways(going_to(["station"], loudness: -19.8, true_peak: 0.3))
  expect advice.remedy == :gain(-3.2, lowest: -4.2, highest: -2.7)
  expect "{advice}" == "GAIN: -3.2 dB (-4.2 to -2.7 dB passes)"
}

test "a master that passes is left alone, even on an edge" {
  advice = advised_both_ways(going_to(["station"], loudness: -22.5, true_peak: -1.0))
  expect advice.remedy == :no_change(lowest: -1.5, highest: 0)
  expect "{advice}" == "NO CHANGE: -1.5 to 0.0 dB passes"
  expect line_for(going_to(["station"], loudness: -24.0, true_peak: -6.0))
    == "NO CHANGE: 0.0 to +1.5 dB passes"
}

test "a quiet master is raised only as far as its peak allows" {
  expect line_for(going_to(["station"], loudness: -26.0, true_peak: -3.5))
    == "GAIN: +2.5 dB (+2.0 to +2.5 dB passes)"
  expect line_for(going_to(["station"], loudness: -26.0, true_peak: -3.0))
    == "GAIN: +2.0 dB (+2.0 to +2.0 dB passes)"
}

test "a master needs limiting if the least gain leaves a peak over" {
  expect line_for(going_to(["station"], loudness: -26.0, true_peak: -1.5))
    == "LIMIT: after +2.0 dB, the peak is 1.5 dB over the ceiling for station"
  expect line_for(going_to(["station"], loudness: -24.0, true_peak: -0.9))
    == "LIMIT: after 0.0 dB, the peak is 0.1 dB over the ceiling for station"
}

test "a master can need limiting even after a cut" {
  expect line_for(going_to(["station"], loudness: -20.0, true_peak: 4.0))
    == "LIMIT: after -4.0 dB, the peak is 1.0 dB over the ceiling for station"
}

test "limiting names the peak that's furthest over, and the earliest of a tie" {
  advice = advised_both_ways(going_to(["station", "cable"], loudness: -26.0, true_peak: -1.5))
  expect advice.remedy == :limit(gain: 2.0, over_by: 2.5, name: "cable")
  expect "{advice}" == "LIMIT: after +2.0 dB, the peak is 2.5 dB over the ceiling for cable"
  expect line_for(going_to(["relay", "station"], loudness: -26.0, true_peak: -1.5))
    == "LIMIT: after +2.0 dB, the peak is 1.5 dB over the ceiling for relay"
}

fn station_and_film(loudness: Level, dialogue: Level) -> List<Destination> {
  measurement = Measurement { loudness: dialogue, gating: :dialogue_gated, true_peak: -4.0 }
  going_to(["station"], loudness, true_peak: -4.0)
    + [Destination { name: "film", spec: film, measurement }]
}

test "the aim is halfway between the targets, or the tenth below" {
  expect line_for(station_and_film(loudness: -20.0, dialogue: -23.5))
    == "GAIN: -3.3 dB (-4.0 to -2.5 dB passes)"
  expect line_for(station_and_film(loudness: -24.5, dialogue: -29.0))
    == "GAIN: +1.7 dB (+0.5 to +2.0 dB passes)"
}

test "an aim that's below the range gives the lowest gain that passes" {
  expect line_for(station_and_film(loudness: -20.0, dialogue: -21.2))
    == "GAIN: -4.0 dB (-4.0 to -3.8 dB passes)"
}

test "tolerances that don't overlap need separate masters, and a tie names the earliest" {
  advice =
    advised_both_ways(going_to(["station", "relay", "stream"], loudness: -20.0, true_peak: 0.5))
  expect advice.remedy == :separate_masters(
    needs_most: "stream",
    at_least: 5.0,
    allows_least: "station",
    at_most: -2.5,
  )
  expect "{advice}"
    == "SEPARATE MASTERS: stream needs at least +5.0 dB, but station allows at most -2.5 dB"
  expect line_for(going_to(["stream", "relay", "station"], loudness: -20.0, true_peak: 0.5))
    == "SEPARATE MASTERS: stream needs at least +5.0 dB, but relay allows at most -2.5 dB"
}

test "tolerances that only touch leave one gain, and a tenth apart they leave none" {
  (target, line): (Level, Str) = each(
    (-21.5, "GAIN: -2.5 dB (-2.5 to -2.5 dB passes)"),
    (-21.4, "SEPARATE MASTERS: radio needs at least -2.4 dB, but station allows at most -2.5 dB"),
  )
  radio = Spec { ..station, target, tolerance_above: 1.0 }
  measurement = Measurement { loudness: -20.0, gating: :level_gated, true_peak: -6.0 }
  destinations = [
    Destination { name: "station", spec: station, measurement },
    Destination { name: "radio", spec: radio, measurement },
  ]
  expect line_for(destinations) == line
}

test "every failure that a gain can't mend is listed, gating first" {
  advice = strict_advice(
    going_to(["station", "film"], loudness: -20.0, true_peak: none, sample_peak: -4.0)
  )
  expect advice.remedy == :measure_again([
    NamedFailure { name: "station", failure: :no_true_peak },
    NamedFailure { name: "film", failure: :wrong_gating(:dialogue_gated, measured: :level_gated) },
    NamedFailure { name: "film", failure: :no_true_peak },
  ])
  expect "{advice}"
    == "MEASURE AGAIN: no true-peak reading for station; "
      + "measured level-gated instead of dialogue-gated for film; no true-peak reading for film"
}

test "a sample peak stands in only with the opt-in, and the advice is marked" {
  archive = going_to(["station"], loudness: -20.0, true_peak: none, sample_peak: -4.0)
  expect "{strict_advice(archive)}" == "MEASURE AGAIN: no true-peak reading for station"
  expect opted_in_advice(archive).mark == :stood_in
  expect "{opted_in_advice(archive)}"
    == "GAIN (sample peak judged in place of true peak): -3.0 dB (-4.0 to -2.5 dB passes)"
}

test "a stand-in marks advice that has no peak in its figures" {
  expect "{opted_in_advice(going_to(["station", "film"], -20.0, true_peak: none, sample_peak: -4.0))}"
    == "MEASURE AGAIN (sample peak judged in place of true peak): "
      + "measured level-gated instead of dialogue-gated for film"
  expect "{opted_in_advice(going_to(["station", "stream"], -20.0, true_peak: none, sample_peak: -4.0))}"
    == "SEPARATE MASTERS (sample peak judged in place of true peak): "
      + "stream needs at least +5.0 dB, but station allows at most -2.5 dB"
}

test "the mark is the stand-in's, though another sample peak sets the range" {
  destinations = going_to(["station"], loudness: -23.0, true_peak: -1.2, sample_peak: -0.5)
    + going_to(["relay"], loudness: -23.0, true_peak: none, sample_peak: -9.0)
  expect "{opted_in_advice(destinations)}"
    == "GAIN (sample peak judged in place of true peak): -0.5 dB (-1.0 to -0.5 dB passes)"
}

test "a stand-in marks advice that's about another destination's true peak" {
  destinations = going_to(["station"], loudness: -26.0, true_peak: -1.5)
    + going_to(["cable"], loudness: -26.0, true_peak: none, sample_peak: -9.0)
  expect "{strict_advice(destinations)}" == "MEASURE AGAIN: no true-peak reading for cable"
  expect "{opted_in_advice(destinations)}"
    == "LIMIT (sample peak judged in place of true peak): "
      + "after +2.0 dB, the peak is 1.5 dB over the ceiling for station"
}

fn opt_in_for_cable(spec: Spec, measurement: Measurement) -> Verdict {
  if spec == cable {
    judge_allowing_sample_peak(spec, measurement)
  } else {
    judge(spec, measurement)
  }
}

test "a caller can opt in for one spec alone, for advice and for records alike" {
  destinations = going_to(["station", "cable"], -23.0, true_peak: none, sample_peak: -3.0)
  expect "{advise(destinations, judged_by: opt_in_for_cable) else never}"
    == "MEASURE AGAIN (sample peak judged in place of true peak): no true-peak reading for station"

  lines = destinations.map(destination => {
    Destination { spec, measurement, .. } = destination
    write_record(Record {
      spec,
      measurement,
      verdict: judge_allowing_sample_peak(spec, measurement),
    })
  })

  expect read_record(lines[0], judged_by: opt_in_for_cable) fails :needs_opt_in
  expect "{read_record(lines[1], judged_by: opt_in_for_cable).verdict}"
    == "PASS (sample peak judged in place of true peak)"
}

test "with neither peak, the opt-in changes nothing" {
  expect line_for(going_to(["station"], loudness: -23.0, true_peak: none))
    == "MEASURE AGAIN: no true-peak reading for station"
}

test "no verdict from `judge` lets a sample peak stand in, or excuses a failure" (
  destinations: List<Destination>,
) {
  // One of these passes, and the other has `used_sample_peak` set.
  sample_peak: Level = each(-3.0, 2.0)
  other = Measurement { loudness: -23.0, gating: :level_gated, true_peak: -3.0, sample_peak }
  expect advise(destinations, judged_by: (_, _) => judge(station, other)) == advise(destinations)
}

test "a sample peak that's above the true peak counts, and marks the advice that it changes" {
  advice =
    advised_both_ways(going_to(["station"], loudness: -23.0, true_peak: -1.2, sample_peak: -0.5))
  expect advice.mark == :above_true_peak
  expect "{advice}" == "GAIN (sample peak above true peak): -0.5 dB (-1.0 to -0.5 dB passes)"

  // Here it only narrows the range, though the verdict is a bare PASS.
  expect line_for(going_to(["station"], loudness: -23.0, true_peak: -1.3, sample_peak: -1.2))
    == "NO CHANGE (sample peak above true peak): -1.0 to +0.2 dB passes"
  expect line_for(going_to(["station"], loudness: -26.0, true_peak: -1.5, sample_peak: -1.4))
    == "LIMIT (sample peak above true peak): "
      + "after +2.0 dB, the peak is 1.6 dB over the ceiling for station"
}

test "a sample peak that changes nothing leaves no mark" {
  (destinations, line) = each(
    (going_to(["station"], -23.0, -6.0, sample_peak: -5.9), "NO CHANGE: -1.0 to +0.5 dB passes"),
    (going_to(["station"], -23.0, -1.2, sample_peak: -1.3), "NO CHANGE: -1.0 to +0.2 dB passes"),
    (
      going_to(["station", "stream"], -20.0, -3.0, sample_peak: 2.0),
      "SEPARATE MASTERS: stream needs at least +5.0 dB, but station allows at most -2.5 dB",
    ),
    (
      going_to(["film"], -27.0, -3.0, sample_peak: 2.0),
      "MEASURE AGAIN: measured level-gated instead of dialogue-gated for film",
    ),
  )
  expect advised_both_ways(destinations).mark is none and line_for(destinations) == line
}

test "a sample peak that only breaks a tie marks the advice if the name changes" {
  second = going_to(["station"], loudness: -26.0, true_peak: -1.5)
  expect line_for(going_to(["relay"], -26.0, true_peak: -1.6, sample_peak: -1.5) + second)
    == "LIMIT (sample peak above true peak): "
      + "after +2.0 dB, the peak is 1.5 dB over the ceiling for relay"
  expect line_for(going_to(["station"], -26.0, true_peak: -1.6, sample_peak: -1.5) + second)
    == "LIMIT: after +2.0 dB, the peak is 1.5 dB over the ceiling for station"
}

fn printed_char(char: Char) -> Text {
  if "{char}".has_controls() or char == '\u{2028}' or char == '\u{2029}' { " " } else { "{char}" }
}

// Every character up to well past the last that prints as a space, and a few beyond.
const many_characters = Text.from_chars(List.filled_by(0x2100, i => Char.of(u32(i)) else never))
  + "\u{feff}\u{fffd}\u{1f50a}\u{10ffff}"

test "names print as given but for what could break the line, and may repeat" (any_name: Text) {
  name: Text = each(any_name, "", " Télé \"2\": a;\n", many_characters)
  printed = name.char_list().map(printed_char).join("")
  destinations = named([name, name], going_to(["station", "station"], -23.0, none))
  expect line_for(destinations)
    == "MEASURE AGAIN: no true-peak reading for {printed}; no true-peak reading for {printed}"
  failure = NamedFailure { name, failure: :no_true_peak }
  expect advised_both_ways(destinations).remedy == :measure_again([failure, failure])
}

test "a sample peak marks the advice if the name changes, though the two names print alike" {
  destinations = going_to(["station"], -26.0, true_peak: -1.6, sample_peak: -1.5)
    + going_to(["station"], -26.0, true_peak: -1.5)
  expect line_for(named(["a\nb", "a b"], destinations))
    == "LIMIT (sample peak above true peak): "
      + "after +2.0 dB, the peak is 1.5 dB over the ceiling for a b"
}

test "a line feed in a name prints as a space, and stays in the name that a program reads" {
  name = "x\nNO CHANGE: 0.0 to 0.0 dB passes"
  destinations = named([name], going_to(["station"], -26.0, -1.5))
  expect line_for(destinations)
    == "LIMIT: after +2.0 dB, "
      + "the peak is 1.5 dB over the ceiling for x NO CHANGE: 0.0 to 0.0 dB passes"
  expect advised_both_ways(destinations).remedy == :limit(gain: 2.0, over_by: 1.5, name)
}

test "a carriage return or a tab in a name prints as a space, and an accent as given" {
  destinations = named(["station\r", "web\tTélé"], going_to(["station", "stream"], -20.0, -5.5))
  expect line_for(destinations)
    == "SEPARATE MASTERS: web Télé needs at least +5.0 dB, but station  allows at most -2.5 dB"
}

test "each character that breaks a line prints as one space" {
  destinations = named(["a\r\nb\u{2028}c\u{85}d"], going_to(["station"], -23.0, none))
  expect line_for(destinations) == "MEASURE AGAIN: no true-peak reading for a  b c d"
}

fn edge(target: Level, true_peak_ceiling: Level, loudness: Level, true_peak: Level) -> Destination {
  Destination {
    name: "edge",
    spec: Spec { ..station, target, tolerance_below: 0, tolerance_above: 0, true_peak_ceiling },
    measurement: Measurement { loudness, gating: :level_gated, true_peak },
  }
}

test "figures are exact where a moved reading would be beyond the range of levels" {
  expect line_for([edge(target: top, true_peak_ceiling: bottom, loudness: bottom, true_peak: top)])
    == "LIMIT: after +200000000000000000.0 dB, "
      + "the peak is 400000000000000000.0 dB over the ceiling for edge"
  expect line_for([edge(target: bottom, true_peak_ceiling: top, loudness: top, true_peak: bottom)])
    == "GAIN: -200000000000000000.0 dB (-200000000000000000.0 to -200000000000000000.0 dB passes)"
}

// The package can't tell silence from a quiet file, so README.md has the caller reject it.
test "a meter's floor is judged and advised like any other reading" {
  destinations = going_to(["station"], loudness: -70.0, true_peak: -70.0)
  expect "{judge(station, destinations[0].measurement)}"
    == "FAIL: loudness 46.0 LU under the lower limit"
  expect line_for(destinations) == "GAIN: +47.0 dB (+46.0 to +47.5 dB passes)"
}

test "an empty list gets no advice" {
  expect advise([]) is none and advise([], judged_by: judge_allowing_sample_peak) is none
}
