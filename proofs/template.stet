// Why the parser, which takes a whole text or name at a time, agrees with the grammar.

part of template

// A placeholder's "${" is at `at`.
spec fn opens_at(template: [u8], at: Int) -> Bool {
  0 <= at < template.size - 1
    and template[at] == '$'
    and template[at + 1] == '{'
    and not begins_with_separator(template[at + 1..])
    and lone_brace(template[at..]) is none
}

// Some text without its escapes, how many bytes it took up, and how many "{" are unpaired after it.
spec data Literal { text: List<u8> = [], size: Int = 0, unpaired: Int }

spec fn Literal.after(self, text: [u8], size: Int) -> Literal {
  Literal { ..self, text: text + @text, size: size + @size }
}

// The text that `source` begins with.
spec fn literal(source: [u8], is_in_braces: Bool, unpaired: Int) -> Literal {
  decreases source.size

  claim 0 <= result.size <= source.size
  claim result.size == source.size
    or (is_in_braces and source[result.size] == '}' and result.unpaired <= 0)
    or opens_at(source, result.size)

  if ends_literal(source, is_in_braces, unpaired) { return Literal { unpaired } }

  first = token(source, unpaired)
  literal(source[first.size..], is_in_braces, first.unpaired).after(first.text, first.size)
}

spec fn ends_literal(source: [u8], is_in_braces: Bool, unpaired: Int) -> Bool {
  source.size == 0 or opens_at(source, 0) or (is_in_braces and source[0] == '}' and unpaired <= 0)
}

// The byte, escape or separator that `source` begins with.
spec fn token(source: [u8], unpaired: Int) -> Literal {
  require source.size > 0

  claim 0 < result.size <= source.size

  if begins_with_separator(source) { return Literal { size: 6, unpaired } }
  if lone_brace(source) is some(brace) { return Literal { text: [brace], size: 5, unpaired } }

  size = if source is ['$', '$' | '}', ..] { 2 } else { 1 }
  byte = source[size - 1]
  change = if byte == '{' { 1 } else if byte == '}' and unpaired > 0 { -1 } else { 0 }
  Literal { text: [byte], size, unpaired: unpaired + change }
}

// What the template is, if `reader` reads on from where it has got to.
spec fn read_on(reader: Reader, template: [u8]) -> Reading {
  if 0 <= reader.at <= template.size {
    reader.after(template[reader.at..]).finish()
  } else {
    reader.finish()
  }
}

pub proof fn stays_stopped(reader: Reader, source: [u8]) {
  require reader.place is :stopped(_)
  decreases source.size

  claim reader.after(source).place == reader.place

  if source.size > 0 {
    stays_stopped(Reader { ..reader, at: reader.at + 1 }, source[1..])
  }
}

proof fn reads_byte(reader: Reader, template: [u8]) {
  require 0 <= reader.at < template.size
  require not (reader.takes_text() and begins_with_separator(template[reader.at..]))
  require not reader.takes_text()
    or reader.is_after_dollar
    or lone_brace(template[reader.at..]) is none

  claim read_on(reader, template) == read_on(
    Reader { ..reader.after_byte(reader.sees(template[reader.at..])), at: reader.at + 1 },
    template,
  )
  claim if reader.after_byte(reader.sees(template[reader.at..])).place is :stopped(problem) {
    read_on(reader, template) == :malformed(problem)
  }

  next = Reader { ..reader.after_byte(reader.sees(template[reader.at..])), at: reader.at + 1 }
  if next.place is :stopped(_) { stays_stopped(next, template[next.at..]) }
}

proof fn reads_separator(reader: Reader, template: [u8]) {
  require 0 <= reader.at <= template.size
  require reader.takes_text() and begins_with_separator(template[reader.at..])

  claim read_on(reader, template)
    == read_on(Reader { ..reader.keeping_dollar(), at: reader.at + 6 }, template)
}

proof fn reads_lone_brace(reader: Reader, template: [u8], brace: u8) {
  require 0 <= reader.at <= template.size and reader.takes_text() and not reader.is_after_dollar
  require lone_brace(template[reader.at..]) == brace

  claim read_on(reader, template)
    == read_on(Reader { ..reader.adding([brace]), at: reader.at + 5 }, template)
}

// The reader, once it has read `found`.
spec fn past(reader: Reader, found: Literal) -> Reader {
  Reader { ..reader.adding(found.text).with_unpaired(found.unpaired), at: reader.at + found.size }
}

// It's in text, and has the parser's count, if that matters.
spec fn is_in_literal(reader: Reader, is_in_braces: Bool, unpaired: Int) -> Bool {
  reader.takes_text()
    and not reader.is_after_dollar
    and is_in_braces == (reader.place is :in_message or reader.unclosed.size > 0)
    and if is_in_braces { reader.unpaired() == unpaired }
}

proof fn passes_plain(source: [u8], size: Int, is_in_braces: Bool, unpaired: Int) {
  require 0 <= size <= source.size and every at in 0..size { source[at] is not '$' | '{' | '}' }
  decreases size

  claim literal(source, is_in_braces, unpaired)
    == literal(source[size..], is_in_braces, unpaired).after(source[..size], size)

  if size > 0 { passes_plain(source[1..], size - 1, is_in_braces, unpaired) }
}

proof fn passes_in_turn(reader: Reader, first: Literal, second: Literal) {
  claim past(past(reader, first), second) == past(reader, second.after(first.text, first.size))
}

// Reads one character, escape or separator.
proof fn reads_token(reader: Reader, template: [u8], is_in_braces: Bool, unpaired: Int) {
  require 0 <= reader.at <= template.size and is_in_literal(reader, is_in_braces, unpaired)
  require not ends_literal(template[reader.at..], is_in_braces, unpaired)

  spec first = token(template[reader.at..], unpaired)
  claim read_on(reader, template) == read_on(past(reader, first), template)
  claim is_in_literal(past(reader, first), is_in_braces, first.unpaired)

  rest = template[reader.at..]
  prove reader.with_unpaired(unpaired) == reader
  if begins_with_separator(rest) {
    reads_separator(reader, template)
    return
  }

  if lone_brace(rest) is some(brace) {
    reads_lone_brace(reader, template, brace)
    return
  }

  reads_byte(reader, template)
  if rest[0] != '$' or rest.size == 1 { return }

  pending = Reader { ..reader, is_after_dollar: true, at: reader.at + 1 }
  kept = Reader { ..reader.adding(['$']), at: reader.at + 1 }
  if rest[1] == '{' {
    reads_separator(pending, template)
    reads_separator(kept, template)
  } else {
    reads_byte(pending, template)
    if rest[1] is not '$' | '}' { reads_byte(kept, template) }
  }
}

proof fn reads_literal(reader: Reader, template: [u8], is_in_braces: Bool, unpaired: Int) {
  require 0 <= reader.at <= template.size and is_in_literal(reader, is_in_braces, unpaired)
  decreases template.size - reader.at

  spec rest = template[reader.at..]
  claim read_on(reader, template)
    == read_on(past(reader, literal(rest, is_in_braces, unpaired)), template)

  if ends_literal(rest, is_in_braces, unpaired) { return }

  first = token(rest, unpaired)
  reads_token(reader, template, is_in_braces, unpaired)
  reads_literal(past(reader, first), template, is_in_braces, first.unpaired)
  passes_in_turn(reader, first, literal(rest[first.size..], is_in_braces, first.unpaired))
}

proof fn reads_name(reader: Reader, template: [u8], end: Int) {
  require 0 <= reader.at <= end <= template.size and reader.place is :in_name
  require every at in reader.at..end { grammar.goes_on_name(template[at..]) }
  decreases end - reader.at

  claim read_on(reader, template)
    == read_on(Reader { ..reader, name: reader.name + template[reader.at..end], at: end }, template)

  if reader.at < end {
    reads_name(
      Reader { ..reader, name: reader.name + [template[reader.at]], at: reader.at + 1 },
      template,
      end,
    )
  }
}

// The grammar's reader, when the parser is about to read some text at `at`.
spec fn reader_at(at: Int, pieces: [Piece], open: [Open]) -> Reader {
  Reader {
    at,
    parts: grammar.as_parts(pieces),
    unclosed: open.map(each => Unclosed {
      name: each.name.bytes,
      offset: each.offset,
      index: each.index,
      unpaired: each.unpaired,
    }),
  }
}

// A placeholder, as far as its end or the start of its fallback, and where that is.
spec type Head = part((Part, Int)) | malformed(Problem)

spec fn name_end(template: [u8], at: Int) -> Int {
  require 0 <= at <= template.size
  decreases template.size - at

  claim at <= result <= template.size
  claim every inside in at..result { grammar.goes_on_name(template[inside..]) }
  claim not grammar.goes_on_name(template[result..])

  if grammar.goes_on_name(template[at..]) { name_end(template, at + 1) } else { at }
}

spec fn head(template: [u8], start: Int) -> Head {
  require opens_at(template, start)

  claim if result is :part((_, next)) { start < next <= template.size }

  end = name_end(template, start + 2)
  name = template[start + 2..end]
  if end == template.size {
    return :malformed(Problem { mistake: :unclosed, offset: start })
  }

  if name.size == 0 {
    return :malformed(Problem { mistake: :no_name, offset: end })
  }

  match template[end..] {
    ['}', ..] => :part((:plain(name), end + 1))
    [':', '-', ..] => :part((:fallback((name, 0)), end + 2))
    [':', '?', ..] => {
      message = literal(template[end + 2..], true, 0)
      close = end + 2 + message.size
      if close == template.size {
        return :malformed(Problem { mistake: :unclosed, offset: start })
      }

      if template[close] != '}' {
        return :malformed(Problem { mistake: :in_message, offset: close })
      }

      :part((:required((name, message.text)), close + 1))
    }
    else => :malformed(Problem { mistake: :after_name, offset: end })
  }
}

spec fn after_placeholder(reader: Reader, part: Part, end: Int) -> Reader {
  parts = reader.all_parts()
  opened = if part is :fallback((name, _)) {
    [Unclosed { name, offset: reader.at, index: parts.size }]
  } else {
    []
  }

  Reader { at: end, parts: parts + [part], unclosed: reader.unclosed + opened }
}

proof fn reads_placeholder(reader: Reader, template: [u8]) {
  require opens_at(template, reader.at) and reader.place is :in_text and not reader.is_after_dollar

  claim read_on(reader, template) == match head(template, reader.at) {
    :part((part, end)) => read_on(after_placeholder(reader, part, end), template)
    :malformed(problem) => :malformed(problem)
  }

  opened = Reader {
    ..reader.with_parts(reader.all_parts()),
    at: reader.at + 2,
    place: :in_name,
    offset: reader.at,
  }

  reads_byte(reader, template)
  reads_byte(Reader { ..reader, at: reader.at + 1, is_after_dollar: true }, template)
  prove read_on(reader, template) == read_on(opened, template)

  end = name_end(template, opened.at)
  named = Reader { ..opened, at: end, name: template[opened.at..end] }
  reads_name(opened, template, end)
  prove read_on(reader, template) == read_on(named, template)
  if end == template.size { return }

  reads_byte(named, template)
  if named.name.size == 0 or template[end] != ':' or end + 1 == template.size { return }

  reads_byte(Reader { ..named, at: end + 1, place: :after_colon }, template)
  if template[end + 1] != '?' { return }

  begun = Reader { ..named, at: end + 2, place: :in_message }
  ended = past(begun, literal(template[begun.at..], true, 0))
  close = ended.at
  reads_literal(begun, template, true, 0)
  prove read_on(reader, template) == read_on(ended, template)
  if close == template.size { return }

  reads_byte(ended, template)
  if template[close] != '}' {
    reads_byte(Reader { ..ended, at: close + 1, is_after_dollar: true }, template)
  }
}
