// Defines the terms of the claims in advice.stet and advice_text.stet, and has what their proofs
// need. The claims hold the code to these definitions, so they mustn't share anything with it.

part of loudspec

spec fn passes_with_gain(gain: Lu, destination: Counted) -> Bool {
  spec = destination.spec
  destination.gating == spec.gating
    and spec.target - spec.tolerance_below <= destination.loudness + gain
    and destination.loudness + gain <= spec.target + spec.tolerance_above
    and destination.peak is some(peak)
    and peak + gain <= spec.true_peak_ceiling
}

spec fn offers(remedy: Remedy, gain: Lu) -> Bool {
  match remedy {
    :no_change(lowest, highest) | :gain(_, lowest, highest) => lowest <= gain <= highest
    :measure_again(_) | :separate_masters(_, _, _, _) | :limit(_, _, _) => false
  }
}

// These two count a remedy's failures, which is how a stand-in is proved to change the remedy. With
// its sample peak left out, a destination is due one more failure, so the two remedies can't be
// equal.

spec fn failures_listed(remedy: Remedy) -> Int {
  if remedy is :measure_again(failures) { failures.size } else { 0 }
}

spec fn failures_due(destination: Counted) -> Int {
  (if destination.gating == destination.spec.gating { 0 } else { 1 })
    + (if destination.peak is none { 1 } else { 0 })
}

spec fn is_one_line(text: [u8]) -> Bool {
  every code in utf8_chars(text) {
    not (code <= 0x1f or 0x7f <= code <= 0x9f or code == 0x2028 or code == 0x2029)
  }
}

// Only what follows printed advice's colon goes through `on_one_line`. What comes before it is
// printable ASCII, and this shows the prover that such bytes decode to characters in the same
// range.
proof fn printable_ascii_is_one_line(text: [u8]) {
  require every byte in text { ' ' <= byte <= '~' }

  claim is_one_line(text)

  if text.size > 0 { printable_ascii_is_one_line(text[1..]) }
}
