// A failure is shown as one line, whatever its names, labels and message hold.

// Returns `text` with each control character or line separator written as an escape.
pub fn escape_controls(text: Str) -> Text {
  claim is_one_line(result)
  claim if is_one_line(text) { result == text }

  var shown = ""
  for c in text.chars {
    // What's been written is one line, and is just what's been read if that needed no escapes.
    invariant is_one_line(shown)
    invariant if is_one_line(text) {
      shown.bytes + _rest.bytes == text.bytes and is_one_line(_rest)
    }

    if c is '\0'..='\u{1f}' | '\u{7f}'..='\u{9f}' | '\u{2028}' | '\u{2029}' {
      escape = if c == '\n' { `\n` } else { `\u{` + Int(c).hex(1) + "}" }
      proof ascii_is_one_line(escape)
      shown.add(escape)
    } else {
      proof utf8_push(shown, Int(c))
      shown.push_char(c)
    }
  }

  shown
}

// None of its characters can end a line, or begin a terminal's escape code.
pub spec fn is_one_line(text: [u8]) -> Bool {
  every point in utf8_chars(text) {
    0x20 <= point < 0x7f or (point >= 0xa0 and point != 0x2028 and point != 0x2029)
  }
}

proof fn ascii_is_one_line(text: [u8]) {
  require every byte in text { ' ' <= byte <= '~' }
  decreases text.size

  claim is_one_line(text)

  if text.size > 0 { ascii_is_one_line(text[1..]) }
}
