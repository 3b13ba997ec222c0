#!/bin/sh
# There's no limit on destinations, so this asks a built program for advice on a million of them.
# Nor is there one on a name, so it also prints one with millions of line breaks.
set -e
. test/support/scratch.sh

cat > src/main.stet <<'END'
import audio/loudspec { Destination, Measurement }
import /src/specs { station }

fn main() {
  measurement = Measurement { loudness: -26.0, gating: :level_gated, sample_peak: -6.0 }
  var destinations =
    List.filled_by(1_000_000, i => Destination { name: i.zero_pad(6), spec: station, measurement })
  destinations[999_999].measurement.sample_peak = -1.5

  strict = loudspec.advise(destinations) else return
  Console.print("{"{strict}".count("no true-peak reading for ")}")
  opted_in =
    loudspec.advise(destinations, judged_by: loudspec.judge_allowing_sample_peak) else return
  Console.print("{opted_in}")

  name = "é\r\n\u{2028}".repeat(5_000_000)
  long = loudspec.advise([Destination { name, spec: station, measurement }]) else return
  line = "MEASURE AGAIN: no true-peak reading for " + "é   ".repeat(5_000_000)
  Console.print("{"{long}" == line}")
}
END

build_and_run
diff -u - printed <<'END'
1000000
LIMIT (sample peak judged in place of true peak): after +2.0 dB, the peak is 1.5 dB over the ceiling for 999999
true
END
