test "a title can be in any script, or be an emoji, or have a pasted tab" {
  expect is_one_visible_line(
    each("x", "暗い\u{3000}モード", "हिन्दी", "می\u{200c}خواهم", "👩\u{200d}💻", "a\tb")
  )
}

test "no mix of invisible characters makes a title" {
  invisible: [Str] = [
    " ",
    "\t",
    "\u{ad}",
    "\u{301}",
    "\u{200b}",
    "\u{202e}",
    "\u{2800}",
    "\u{3164}",
    "\u{fe0f}",
  ]
  for first in invisible {
    for second in invisible { expect not is_one_visible_line("{first}{second}") }
  }
}

test "a title has no kind of line break or control code" {
  code = each("\n", "\r", "\u{0}", "\u{b}", "\u{c}", "\u{1b}", "\u{85}", "\u{2028}", "\u{2029}")
  expect not is_one_visible_line("Dark{code}mode")
}

test "nor any direction code, which is all that's left out when one is shown" {
  code = each(
    "\u{202a}",
    "\u{202b}",
    "\u{202c}",
    "\u{202d}",
    "\u{202e}",
    "\u{2066}",
    "\u{2067}",
    "\u{2068}",
    "\u{2069}",
  )
  rest = each("ייצוא לקובץ CSV", "تصدير\u{200f}", "a\tb", "10\u{202f}%")
  expect is_one_visible_line(rest) and not is_one_visible_line("{rest}{code}")
  expect without_direction_codes("{code}{rest}{code}{code}{rest}") == "{rest}{rest}"
}
