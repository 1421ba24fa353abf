// The syntax of a template: reading one into pieces, and escaping text so that it reads as itself.

part proofs/template

import ./grammar { Part, Problem, Reader, Reading, Unclosed, begins_with_separator, lone_brace }

// A template is a flat list of these, so fallbacks can nest to any depth without recursion.
pub type Piece = text(Text) | placeholder(Placeholder)

pub data Placeholder { name: Text, if_missing: IfMissing = :report }

pub type IfMissing =
  | report
  | required(Text)  // The author's own message.
  | fallback(Size)  // The fallback is this many pieces, which come right after the placeholder.

pub table Mistake | description: Str {
  unclosed        | "this placeholder is never closed"
  no_name         | "expected a name"
  after_name      | `expected "}", ":-" or ":?" after the name`
  in_message      | "a message can't hold a placeholder"
}

// `offset` counts bytes from the start of the template, from 0.
pub data SyntaxError { mistake: Mistake, offset: Size }

SyntaxError is Shown {
  fn text(self) -> Text { "at byte {@offset} of the template, {@mistake.description}" }
}

// This stands for nothing, and keeps the characters on either side of it from being read together.
// It begins with a brace because plain text is never escaped. If it began with "~", say, then a
// text that ends in "~" could lose that to whatever came next.
const separator = `{${:}}`

// These stand for a "{" and a "}" that pair with nothing.
const lone_open = `${:(}`
const lone_close = `${:)}`

const syntax_bytes = ascii_set(`${}`)

// Returns a template that resolves to exactly `text`, on its own or in a fallback or a message.
pub fn escape(text: Str) -> Text {
  claim result.bytes == escaped(text)

  var template = "", copied = 0

  // There may be a lone "$" just before this.
  if text.bytes is [] | ['$' | '{' | '}', ..] { template.add(separator) }

  for at, byte in text.bytes {
    // The bytes from `copied` on need no more escapes, and are only waiting to be copied.
    invariant template.bytes + text.bytes[copied..at] == lead_of(text) + body_of(text.bytes[..at])

    if byte is '$' | '{' | '}' {
      template.add(text[copied..at])
      template.add(if byte == '$' { "$$" } else if byte == '{' { lone_open } else { lone_close })
      copied = at + 1
    }
  }

  template.add(text[copied..])
  template
}

// A placeholder whose fallback is still being read: its "${", its position among the pieces, and
// how many of that fallback's "{" are waiting for a "}".
type Open { offset: Size, index: Size, name: Text, unpaired: Size = 0 }

pub fn parse(template: Str) -> List<Piece> fails SyntaxError {
  claim if succeeds { grammar.read(template) == :parts(grammar.as_parts(result)) }
  claim if fails error {
    grammar.read(template) == :malformed(grammar.as_problem(error))
  }

  var pieces = List<Piece>(), open = List<Open>(), at: Size = 0
  loop {
    invariant open.size <= pieces.size <= at  // So neither list can outgrow its limit.
    invariant every each in open { each.index < pieces.size }
    invariant every each in open { each.unpaired <= at }
    invariant grammar.read(template) == read_on(reader_at(at, pieces, open), template)

    spec reader = reader_at(at, pieces, open)

    // Each fallback keeps its own count, which has to outlast the placeholders inside it. Outside
    // any fallback there's no Open to edit, so the count is made in a local, and then dropped.
    var unpaired = open.last()?.unpaired else 0
    proof reads_literal(reader, template, not open.is_empty(), unpaired)
    (text, end) = read_text(template, at, is_in_braces: not open.is_empty(), edit unpaired)
    if edit open.last() is some(innermost) { innermost.unpaired = unpaired }

    spec after_text = Reader { ..reader.adding(text).with_unpaired(unpaired), at: end }
    prove after_text.unclosed == reader_at(at, pieces, open).unclosed
    prove grammar.read(template) == read_on(after_text, template)

    if not text.is_empty() { pieces.push(:text(text)) }
    prove after_text.all_parts() == grammar.as_parts(pieces)
    if end == template.size { break }

    if template[end] == '}' {
      Open { index, name, .. } = open.pop() else never
      pieces[index] =
        :placeholder(Placeholder { name, if_missing: :fallback(pieces.size - index - 1) })
      at = end + 1
      proof reads_byte(after_text, template)
      prove Reader { ..after_text.closing_fallback(), at } == reader_at(at, pieces, open)
    } else {
      proof reads_placeholder(after_text, template)
      (placeholder, next) = read_placeholder(template, end)
      if placeholder.if_missing is :fallback(_) {
        open.push(Open { offset: end, index: pieces.size, name: placeholder.name })
      }

      pieces.push(:placeholder(placeholder))
      at = next
      prove after_placeholder(after_text, grammar.as_part(pieces[pieces.size - 1]), at)
        == reader_at(at, pieces, open)
    }
  }

  if open.last() is some(last) { fail SyntaxError { mistake: :unclosed, offset: last.offset } }

  pieces
}

// Reads literal text up to the next placeholder, or to the closing brace if it's inside one.
// Returns it without its escapes, and where it ends. `unpaired` counts each "{" that awaits a "}".
fn read_text(template: Str, start: Size, is_in_braces: Bool, edit unpaired: Size) -> (Text, Size) {
  proved require template.is_boundary(start) and unpaired <= start

  spec whole = literal(template.bytes[start..], is_in_braces, old unpaired)

  claim result.0.bytes == whole.text
    and result.1 == start + whole.size
    and unpaired == whole.unpaired
  claim start <= result.1 and unpaired <= result.1 and template.is_boundary(result.1)
  claim result.1 == template.size
    or (is_in_braces and template[result.1] == '}')
    or opens_at(template, result.1)

  var scan = Scan { copied: start, at: start }
  while scan.at < template.size {
    invariant scan.text.size <= scan.copied <= scan.at  // So the text can't outgrow its limit.
    invariant unpaired <= scan.at <= template.size
    invariant template.is_boundary(scan.copied) and template.is_boundary(scan.at)
    invariant whole == literal(template.bytes[scan.at..], is_in_braces, unpaired)
      .after(scan.text.bytes + template.bytes[scan.copied..scan.at], scan.at - start)

    rest = template.bytes[scan.at..]
    plain = rest.find_in_or_end(syntax_bytes)
    proof passes_plain(rest, plain, is_in_braces, unpaired)
    prove rest[plain..] == template.bytes[scan.at + plain..]
    scan.at += plain
    if scan.at == template.size { break }

    match leading_symbol(rest[plain..]) {
      :open => {
        unpaired += 1
        scan.at += 1
      }
      :close if unpaired > 0 => {
        unpaired -= 1
        scan.at += 1
      }
      :close if is_in_braces => break
      :close | :dollar => scan.at += 1
      :placeholder => break
      :escaped_dollar => scan.unescape(template, "$$", '$')
      :escaped_close => {
        scan.unescape(template, "$}", '}')
        if unpaired > 0 { unpaired -= 1 }
      }
      :lone_open => scan.unescape(template, lone_open, '{')
      :lone_close => scan.unescape(template, lone_close, '}')
      :separator => scan.unescape(template, separator, none)
    }
  }

  scan.text.add(template[scan.copied..scan.at])
  (scan.text, scan.at)
}

// How far `read_text` has got. The bytes from `copied` to `at` are only waiting to be added to
// `text`, so that it's copied a run at a time.
type Scan { text: Text = "", copied: Size, at: Size }

// Passes the escape that's next, which has this `spelling`, and adds the `byte` that it stands for.
inline fn Scan.unescape(edit self, template: Str, spelling: Str, byte: Ascii?) {
  @text.add(template[@copied..@at])
  if byte is some(meant) { @text.push(meant) }
  @at += spelling.size
  @copied = @at
}

// What a "$" or a brace can be the start of.
type Symbol =
  | open            // {
  | close           // }
  | dollar          // A "$" that's plain text.
  | placeholder     // ${
  | escaped_dollar  // $$
  | escaped_close   // $}
  | lone_open       // ${:(}
  | lone_close      // ${:)}
  | separator       // {${:}}

// `source` has to begin with one of the `syntax_bytes`.
inline fn leading_symbol(source: [u8]) -> Symbol {
  proved require source.size > 0

  if source[0] == '}' { return :close }
  if source[0] == '{' {
    return if source.starts_with(separator) { :separator } else { :open }
  }

  match source.get(1) {
    some('$') => :escaped_dollar
    some('}') => :escaped_close
    some('{') if source.starts_with(lone_open) => :lone_open
    some('{') if source.starts_with(lone_close) => :lone_close
    some('{') if not source[1..].starts_with(separator) => :placeholder
    else => :dollar
  }
}

// Reads the placeholder whose "${" is at `start`, and returns it and where it ends. If it has a
// fallback, this stops at the fallback's start, and leaves its size at 0.
fn read_placeholder(template: Str, start: Size) -> (Placeholder, Size) fails SyntaxError {
  proved require opens_at(template, start)

  claim if succeeds { start < result.1 and template.is_boundary(result.1) }
  claim if succeeds {
    head(template, start) == :part((grammar.as_part(:placeholder(result.0)), result.1))
  }

  claim if fails error {
    head(template, start) == :malformed(grammar.as_problem(error))
  }

  rest = template[start + 2..]
  name = leading_name(rest)
  size = name.size
  if size == rest.size { fail SyntaxError { mistake: :unclosed, offset: start } }

  end = start + 2 + size
  if size == 0 { fail SyntaxError { mistake: :no_name, offset: end } }

  match rest.bytes[size..] {
    ['}', ..] => (Placeholder { name }, end + 1)
    [':', '-', ..] => (Placeholder { name, if_missing: :fallback(0) }, end + 2)
    [':', '?', ..] => {
      var unpaired: Size = 0
      (message, close) = read_text(template, end + 2, is_in_braces: true, edit unpaired)
      if close == template.size { fail SyntaxError { mistake: :unclosed, offset: start } }

      // A message isn't expanded, so that values stay out of logs. Its author should hear of that.
      if template[close] != '}' { fail SyntaxError { mistake: :in_message, offset: close } }

      (Placeholder { name, if_missing: :required(message) }, close + 1)
    }
    else => fail SyntaxError { mistake: :after_name, offset: end }
  }
}

// Blanks end a name so that "${ port }" is reported, and isn't taken for a name that nobody set.
fn ends_name(c: Char) -> Bool {
  c is '$' | '{' | '}' | ':' | '\0'..=' ' | '\u{7f}'..='\u{9f}'
    or c is '\u{200b}' | '\u{2060}' | '\u{feff}'
    or c.is_space()
}

// The ASCII part of that rule, which is quicker to search for.
const ascii_name_ends = ascii_set_where(byte => ends_name(Char(byte)))

// Returns the name that `source` begins with.
fn leading_name(source: Str) -> Str {
  claim result.size <= source.size and result.bytes == source.bytes[..result.size]
  claim every at in 0..result.size { grammar.goes_on_name(source.bytes[at..]) }
  claim not grammar.goes_on_name(source.bytes[result.size..])

  end = source.find_in(ascii_name_ends) else source.size
  if source[..end].is_ascii() { return source[..end] }

  for at in 0..end {
    invariant every earlier in 0..at { grammar.goes_on_name(source.bytes[earlier..]) }

    if source.bytes.decode_char(at) is some((c, _)) and ends_name(c) { return source[..at] }
  }

  source[..end]
}

// The rest of this file defines the terms that the claims use.

pub spec fn escaped(text: [u8]) -> [u8] { lead_of(text) + body_of(text) }

pub spec fn lead_of(text: [u8]) -> [u8] {
  if text is [] | ['$' | '{' | '}', ..] { separator.bytes } else { [] }
}

pub spec fn body_of(text: [u8]) -> [u8] { text.flat_map(byte => spelling_of(byte)) }

pub spec fn spelling_of(byte: u8) -> [u8] {
  match byte {
    '$' => ['$', '$']
    '{' => lone_open.bytes
    '}' => lone_close.bytes
    else => [byte]
  }
}
