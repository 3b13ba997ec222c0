// Prints advice as one line.

part of loudspec

Advice is Shown {
  fn text(self) -> Text {
    claim is_one_line(result)

    printed_mark = if @mark is some(mark) { " ({mark.label})" } else { "" }
    start = "{heading(@remedy)}{printed_mark}: "
    proof printable_ascii_is_one_line(start)

    start + on_one_line(details(@remedy))
  }
}

// Names may hold anything, and a line break in one would start a line that could pass for advice.
// `is_unsafe_to_print` won't do here, since a name's direction marks have to print as given.
fn on_one_line(text: Str) -> Text {
  claim is_one_line(result)

  var line = ""
  for char in text.chars {
    printed = match char {
      '\u{0}'..='\u{1f}' | '\u{7f}'..='\u{9f}' | '\u{2028}' | '\u{2029}' => ' '
      else => char
    }

    proof utf8_push(line, Int(printed))
    line.push_char(printed)
  }

  line
}

fn heading(remedy: Remedy) -> Str {
  match remedy {
    :measure_again(_) => "MEASURE AGAIN"
    :separate_masters(_, _, _, _) => "SEPARATE MASTERS"
    :limit(_, _, _) => "LIMIT"
    :no_change(_, _) => "NO CHANGE"
    :gain(_, _, _) => "GAIN"
  }
}

fn details(remedy: Remedy) -> Text {
  match remedy {
    :measure_again(failures) => failures.map(named => "{named.failure} for {named.name}").join("; ")
    :separate_masters(needs_most, at_least, allows_least, at_most) =>
      "{needs_most} needs at least {signed(at_least)} dB, "
        + "but {allows_least} allows at most {signed(at_most)} dB"
    :limit(gain, over_by, name) =>
      "after {signed(gain)} dB, the peak is {over_by} dB over the ceiling for {name}"
    :no_change(lowest, highest) => "{signed(lowest)} to {signed(highest)} dB passes"
    :gain(gain, lowest, highest) =>
      "{signed(gain)} dB ({signed(lowest)} to {signed(highest)} dB passes)"
  }
}

fn signed(gain: Lu) -> Text {
  if gain > 0 { "+{gain}" } else { "{gain}" }
}
