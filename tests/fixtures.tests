// The specs and levels that several files of tests use.

import loudspec { Level, Spec }

// The tolerances differ, so that a test notices if they're swapped.
pub const station = Spec {
  target: -23.0,
  tolerance_below: 1.0,
  tolerance_above: 0.5,
  true_peak_ceiling: -1.0,
  gating: :level_gated,
}

// The ends of the range of levels.
pub const top: Level = 100_000_000_000_000_000
pub const bottom: Level = -100_000_000_000_000_000
