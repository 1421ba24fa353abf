// How the grammar reads escaped text, alone and in a placeholder.

part of proved

proof fn reads_in_turn(reader: Reader, first: [u8], second: [u8]) {
  decreases first.size

  claim reader.after(first + second) == reader.after(first).after(second)

  if first.size > 0 {
    reads_in_turn(Reader { ..reader.after_byte(first[0]), at: reader.at + 1 }, first[1..], second)
  }
}

proof fn reads_escaped(reader: Reader, text: [u8]) {
  require reader.takes_text()
  decreases text.size

  claim reader.after(escaped(text))
    == Reader { ..reader.adding(text), at: reader.at + escaped(text).size }

  if text.size == 0 { return }

  first = escaped(text[..1])
  next = Reader { ..reader.adding(text[..1]), at: reader.at + first.size }
  prove escaped(text) == first + escaped(text[1..])
  prove reader.after(first) == next by { unfold reader.after(first) 3 }
  reads_in_turn(reader, first, escaped(text[1..]))
  reads_escaped(next, text[1..])
}

proof fn reads_name(reader: Reader, name: [u8]) {
  require reader.place is :in_name and every byte in name { grammar.is_name_byte(byte) }
  decreases name.size

  claim reader.after(name)
    == Reader { ..reader, name: reader.name + name, at: reader.at + name.size }

  if name.size > 0 {
    reads_name(Reader { ..reader, name: reader.name + [name[0]], at: reader.at + 1 }, name[1..])
  }
}

spec fn text_parts(text: [u8]) -> [Part] {
  if text.size == 0 { [] } else { [:text(text)] }
}

proof fn reads_escaped_alone(text: [u8]) {
  claim grammar.read(escaped(text)) == :parts(text_parts(text))

  reads_escaped(Reader {}, text)
}

proof fn reads_escaped_in_placeholder(name: [u8], text: [u8]) {
  require grammar.is_name(name)

  claim grammar.read(in_placeholder(name, ":-", escaped(text)))
    == :parts([Part.fallback((name, text_parts(text).size))] + text_parts(text))
  claim grammar.read(in_placeholder(name, ":?", escaped(text))) == :parts([:required((name, text))])

  opened = Reader { at: 2, place: :in_name }
  prove Reader {}.after(`${`.bytes) == opened by { unfold Reader {}.after(`${`.bytes) 3 }
  reads_in_turn(Reader {}, `${`.bytes, name)
  reads_name(opened, name)

  start = `${`.bytes + name
  named = Reader { ..opened, name, at: start.size }
  reads_in_turn(Reader {}, start, ":-".bytes)
  prove named.after(":-".bytes) == Reader { ..named.opening_fallback(), at: named.at + 2 } by {
    unfold named.after(":-".bytes) 3
  }

  escaped_text_is_only_text(start + ":-".bytes, text, "}".bytes)

  reads_in_turn(Reader {}, start, ":?".bytes)
  prove named.after(":?".bytes) == Reader { ..named, place: :in_message, at: named.at + 2 } by {
    unfold named.after(":?".bytes) 3
  }

  escaped_text_is_only_text(start + ":?".bytes, text, "}".bytes)
}

proof fn uses_text(
  name: Text,
  source: Text,
  text: Text,
  outcomes: Map<Text, Outcome>,
  options: Options,
) {
  require source.size <= Size.max_items() and meaning.is_right(name, source, outcomes, options)
  require grammar.read(source) == :parts(text_parts(text)) and text.size <= options.max_length

  claim outcomes.get(name) is some(:value(value)) and value.text == text
}

proof fn uses_fallback(
  name: Text,
  source: Text,
  unset: Text,
  text: Text,
  outcomes: Map<Text, Outcome>,
  options: Options,
) {
  require source.size <= Size.max_items() and meaning.is_right(name, source, outcomes, options)
  require grammar.read(source)
    == :parts([Part.fallback((unset.bytes, text_parts(text).size))] + text_parts(text))
  require not outcomes.has(unset) and text.size <= options.max_length and options.max_depth >= 1

  claim outcomes.get(name) is some(:value(value)) and value.text == text
}

proof fn uses_message(
  name: Text,
  source: Text,
  unset: Text,
  text: Text,
  outcomes: Map<Text, Outcome>,
  options: Options,
) {
  require source.size <= Size.max_items() and meaning.is_right(name, source, outcomes, options)
  require grammar.read(source) == :parts([:required((unset.bytes, text.bytes))])
  require not outcomes.has(unset)

  claim outcomes.get(name) is some(:fault(:required(requirement)))
    and requirement.name == unset
    and requirement.message == text

  pieces = template.parse(source)
  prove pieces.size == 1 and grammar.as_part(pieces[0]) == :required((unset.bytes, text.bytes))
}
