// How the grammar reads escaped text, alone and in a placeholder.

part of proved

// If text may come after a "{" or a "$", only this could make a separator or a lone brace of it.
spec fn may_join(source: [u8], is_after_dollar: Bool) -> Bool {
  source is ['$', ..] or (is_after_dollar and source is ['{', ':', ..])
}

proof fn reads_in_turn(reader: Reader, first: [u8], second: [u8]) {
  require reader.after(first).takes_text()
  require not may_join(second, reader.after(first).is_after_dollar)
  decreases first.size

  claim reader.after(first + second) == reader.after(first).after(second)

  if first.size == 0 { return }
  if reader.takes_text() and begins_with_separator(first) {
    reads_in_turn(Reader { ..reader.keeping_dollar(), at: reader.at + 6 }, first[6..], second)
    return
  }

  is_between_tokens = reader.takes_text() and not reader.is_after_dollar
  if is_between_tokens and lone_brace(first) is some(brace) {
    reads_in_turn(Reader { ..reader.adding([brace]), at: reader.at + 5 }, first[5..], second)
    return
  }

  // Either of those would leave `first` ending inside its "${", if it spanned the two.
  if reader.takes_text() and begins_with_separator(first + second) {
    ends_in_separator(reader, first)
  }

  if is_between_tokens and lone_brace(first + second) is not none {
    ends_in_lone_brace(reader, first)
  }

  // And a blank that spanned them would leave it ending inside a name.
  if reader.sees(first + second) != reader.sees(first) {
    prove first is [0x80..=0xff] | [0x80..=0xff, 0x80..=0xff]
    prove not reader.after(first).takes_text() by { unfold reader.after(first) 3 }
  }

  next = Reader { ..reader.after_byte(reader.sees(first)), at: reader.at + 1 }
  reads_in_turn(next, first[1..], second)
}

proof fn ends_in_separator(reader: Reader, source: [u8]) {
  require reader.takes_text()

  claim if source is ['{', '$'] {
    reader.after(source).is_after_dollar or not reader.after(source).takes_text()
  }

  claim if source is ['{', '$', '{'] | ['{', '$', '{', ':'] | ['{', '$', '{', ':', '}'] {
    not reader.after(source).takes_text()
  }
}

proof fn ends_in_lone_brace(reader: Reader, source: [u8]) {
  require reader.takes_text() and not reader.is_after_dollar

  claim if source is ['$'] { reader.after(source).is_after_dollar }
  claim if source is ['$', '{'] | ['$', '{', ':'] | ['$', '{', ':', _] {
    not reader.after(source).takes_text()
  }
}

proof fn begins_safely(text: [u8], rest: [u8]) { claim not may_join(escaped(text) + rest, true) }

proof fn reads_spelling(reader: Reader, byte: u8, rest: [u8]) {
  require reader.takes_text() and not (reader.is_after_dollar and byte is '$' | '{' | '}')

  claim reader.after(spelling_of(byte) + rest)
      == Reader {
        ..reader.keeping_dollar().adding([byte]),
        at: reader.at + spelling_of(byte).size,
      }.after(rest) by {
    unfold reader.after(spelling_of(byte) + rest) 2
  }
}

proof fn reads_body(reader: Reader, text: [u8], rest: [u8]) {
  require reader.takes_text()
  require if reader.is_after_dollar { text.size > 0 and text[0] is not '$' | '{' | '}' }
  decreases text.size

  claim reader.after(body_of(text) + rest)
    == Reader { ..reader.keeping_dollar().adding(text), at: reader.at + body_of(text).size }.after(
      rest
    )

  if text.size == 0 { return }

  first = spelling_of(text[0])
  later = body_of(text[1..]) + rest
  next = Reader { ..reader.keeping_dollar().adding([text[0]]), at: reader.at + first.size }
  prove body_of(text) == first + body_of(text[1..])
  reads_spelling(reader, text[0], later)
  reads_body(next, text[1..], rest)
}

proof fn reads_escaped(reader: Reader, text: [u8], rest: [u8]) {
  require reader.takes_text()

  claim reader.after(escaped(text) + rest)
    == Reader { ..reader.keeping_dollar().adding(text), at: reader.at + escaped(text).size }.after(
      rest
    )

  middle = body_of(text) + rest

  led = if lead_of(text).size > 0 {
    Reader { ..reader.keeping_dollar(), at: reader.at + 6 }
  } else {
    reader
  }

  prove reader.after(lead_of(text) + middle) == led.after(middle)
  reads_body(led, text, rest)
}

proof fn reads_name(reader: Reader, name: [u8], rest: [u8]) {
  require reader.place is :in_name and rest is [':', ..]
  require every at in 0..name.size { grammar.goes_on_name(name[at..]) }
  decreases name.size

  claim reader.after(name + rest)
    == Reader { ..reader, name: reader.name + name, at: reader.at + name.size }.after(rest)

  if name.size > 0 {
    prove grammar.goes_on_name(name + rest)
    reads_name(
      Reader { ..reader, name: reader.name + [name[0]], at: reader.at + 1 },
      name[1..],
      rest,
    )
  }
}

proof fn reads_opening(name: [u8], rest: [u8]) {
  require grammar.is_name(name) and rest is [':', ..]

  claim Reader {}.after(`${`.bytes + name + rest)
    == Reader { at: 2 + name.size, place: :in_name, name }.after(rest)

  opened = Reader { at: 2, place: :in_name }
  reads_name(opened, name, rest)
}

proof fn reads_markers(name: [u8]) {
  require grammar.is_name(name)

  spec named = Reader { at: 2 + name.size, place: :in_name, name }
  claim Reader {}.after(`${`.bytes + name + ":-".bytes)
      == Reader { ..named.opening_fallback(), at: named.at + 2 } by {
    reads_opening(name, ":-".bytes)
    unfold named.after(":-".bytes) 3
  }

  claim Reader {}.after(`${`.bytes + name + ":?".bytes)
      == Reader { ..named, place: :in_message, at: named.at + 2 } by {
    reads_opening(name, ":?".bytes)
    unfold named.after(":?".bytes) 3
  }
}

spec fn text_parts(text: [u8]) -> [Part] {
  if text.size == 0 { [] } else { [:text(text)] }
}

proof fn reads_escaped_alone(text: [u8]) {
  claim grammar.read(escaped(text)) == :parts(text_parts(text))

  reads_escaped(Reader {}, text, [])
}

proof fn reads_escaped_in_placeholder(name: [u8], text: [u8]) {
  require grammar.is_name(name)

  claim grammar.read(in_placeholder(name, ":-", escaped(text)))
    == :parts([Part.fallback((name, text_parts(text).size))] + text_parts(text))
  claim grammar.read(in_placeholder(name, ":?", escaped(text))) == :parts([:required((name, text))])

  reads_markers(name)
  escaped_text_is_only_text(`${`.bytes + name + ":-".bytes, text, "}".bytes)
  escaped_text_is_only_text(`${`.bytes + name + ":?".bytes, text, "}".bytes)
}
