// The tolerances differ, so that a test notices if they're swapped.
const broadcast = Spec {
  target: -23.0,
  tolerance_below: 1.0,
  tolerance_above: 0.5,
  gating: :level_gated,
}

const on_target = Measurement { loudness: -23.0, gating: :level_gated }

fn failures_at(loudness: Level, profile: Spec = broadcast) -> List<Failure> {
  judge(profile, Measurement { ..on_target, loudness }).failures
}

test "a loudness on either edge of the tolerance passes" {
  loudness: Level = each(-24.0, -23.0, -22.5)
  verdict = judge(broadcast, Measurement { ..on_target, loudness })
  expect verdict.passes() and verdict.failures.is_empty()
}

test "a loudness outside the tolerance fails by its distance from the edge" {
  expect failures_at(-24.1) == [:too_quiet(by: 0.1)]
  expect failures_at(-22.4) == [:too_loud(by: 0.1)]
  expect failures_at(-70.0) == [:too_quiet(by: 46.0)]
  expect failures_at(1.2) == [:too_loud(by: 23.7)]
}

test "with no tolerance, only the target passes" {
  exact = Spec { ..broadcast, tolerance_below: 0, tolerance_above: 0 }
  expect failures_at(-23.0, exact).is_empty()
  expect failures_at(-23.1, exact) == [:too_quiet(by: 0.1)]
  expect failures_at(-22.9, exact) == [:too_loud(by: 0.1)]
}

test "only the spec's own gating mode passes" {
  required = each(Gating.all)
  measured = each(Gating.all)
  verdict =
    judge(Spec { ..broadcast, gating: required }, Measurement { ..on_target, gating: measured })
  expect verdict.passes() == (required == measured)
  if required != measured {
    expect verdict.failures == [:wrong_gating(required, measured)]
  }
}

test "levels at opposite ends of the range are judged exactly" {
  top: Level = 100_000_000_000_000_000
  bottom: Level = -100_000_000_000_000_000
  expect failures_at(top, Spec { ..broadcast, target: bottom })
    == [:too_loud(by: 199_999_999_999_999_999.5)]
  expect failures_at(bottom, Spec { ..broadcast, target: top })
    == [:too_quiet(by: 199_999_999_999_999_999.0)]
}
