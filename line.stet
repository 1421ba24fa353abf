// A failure is shown as one line, whatever its names, labels and message hold.

// None of its characters can end a line, or begin a terminal's escape code.
pub spec fn is_one_line(text: [u8]) -> Bool {
  every point in utf8_chars(text) {
    0x20 <= point < 0x7f or (point >= 0xa0 and point != 0x2028 and point != 0x2029)
  }
}
