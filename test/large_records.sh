#!/bin/sh
# A record's text comes from outside, so this has a built program read very long and deep ones.
set -e
. test/support/scratch.sh

cat > src/main.stet <<'END'
import audio/loudspec { Measurement, Record }
import /src/specs { station }

fn outcome(text: Str) -> Text {
  record = loudspec.read_record(text) catch error { return "{error}" }
  "{record.verdict}"
}

fn main() {
  measurement = Measurement { loudness: -19.8, gating: :level_gated, true_peak: -1.0 }
  verdict = loudspec.judge(station, measurement)
  text = loudspec.write_record(Record { spec: station, measurement, verdict })
  failure = `{"item":"too_loud","by":2.7}`
  n = 1_000_000
  nested = "[".repeat(n) + "]".repeat(n)

  Console.print(outcome(text.replace(",", "," + " ".repeat(n))))
  Console.print(outcome(text.replace("2.7", "2.7" + "0".repeat(n))))
  Console.print(outcome(text.replace("2.7", "2".repeat(n))))
  Console.print(outcome(text.replace(failure, "{failure}, ".repeat(n) + failure)))
  Console.print(outcome(nested))
  // The reader has to look past this value to find the item.
  Console.print(outcome(text.replace(failure, `{"by":` + nested + `,"item":"too_loud"}`)))
}
END

build_and_run
diff -u - printed <<'END'
FAIL: loudness 2.7 LU over the upper limit
FAIL: loudness 2.7 LU over the upper limit
"verdict.failures[0].by": is out of range
the verdict isn't what judging gives for this spec and measurement
must be an object
"verdict.failures[0].by": must be a number
END
