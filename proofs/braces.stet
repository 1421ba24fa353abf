// How the grammar reads text whose braces are balanced.

part of proved

// How many "{" are unpaired after the first `end` bytes.
spec fn surplus(text: [u8], end: Int) -> Int {
  require 0 <= end <= text.size

  text[..end].count_of('{') - text[..end].count_of('}')
}

// The reader, once it has read the first `end` bytes of balanced text.
spec fn within(reader: Reader, text: [u8], end: Int) -> Reader {
  require 0 <= end <= text.size

  Reader {
    ..reader.adding(text[..end]).with_unpaired(reader.unpaired() + surplus(text, end)),
    at: reader.at + end,
  }
}

proof fn reads_balanced_byte(reader: Reader, text: [u8], at: Int) {
  require reader.takes_text() and reader.unpaired() >= 0
  require is_balanced(text) and 0 <= at < text.size

  claim Reader { ..within(reader, text, at).after_byte(text[at]), at: reader.at + at + 1 }
    == within(reader, text, at + 1)

  prove text[..at + 1] == text[..at] + [text[at]]
  prove surplus(text, at + 1) == surplus(text, at) + Int(text[at] == '{') - Int(text[at] == '}')
  prove surplus(text, at + 1) >= 0 and text[at] != '$'
}

proof fn reads_balanced(reader: Reader, text: [u8], at: Int, rest: [u8]) {
  require reader.takes_text() and reader.unpaired() >= 0
  require is_balanced(text) and 0 <= at <= text.size
  decreases text.size - at

  claim within(reader, text, at).after(text[at..] + rest)
    == within(reader, text, text.size).after(rest)

  if at == text.size { return }

  // A "{" is never last, so no separator can begin there.
  prove text[..at + 1] == text[..at] + [text[at]]
  prove text[at] != '$' and if text[at] == '{' { at + 1 < text.size and text[at + 1] != '$' }
  prove (text[at..] + rest)[1..] == text[at + 1..] + rest
  reads_balanced_byte(reader, text, at)
  reads_balanced(reader, text, at + 1, rest)
}

proof fn reads_balanced_in_placeholder(name: [u8], text: [u8]) {
  require grammar.is_name(name) and is_balanced(text)

  claim grammar.read(in_placeholder(name, ":-", text))
    == :parts([Part.fallback((name, text_parts(text).size))] + text_parts(text))
  claim grammar.read(in_placeholder(name, ":?", text)) == :parts([:required((name, text))])

  reads_markers(name)
  balanced_text_is_only_text(`${`.bytes + name + ":-".bytes, text, "}".bytes)
  balanced_text_is_only_text(`${`.bytes + name + ":?".bytes, text, "}".bytes)
}
