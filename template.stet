// The syntax of a template: reading one into pieces, and escaping text so that it reads as itself.

pub type Piece = text(Text) | placeholder(Placeholder)

pub data Placeholder { name: Text }

pub table Mistake | description: Str {
  unclosed        | "this placeholder is never closed"
  no_name         | "expected a name"
  after_name      | "expected \"}\" after the name"
}

// `offset` counts bytes from the start of the template, from 0.
pub data SyntaxError { mistake: Mistake, offset: Size }

SyntaxError is Shown {
  fn text(self) -> Text { "at byte {@offset} of the template, {@mistake.description}" }
}

// Blanks end a name so that "${ port }" is reported, and isn't taken for a name that nobody set.
const ends_name = ascii_set_where(c => c <= ' ' or c is '$' | '{' | '}' | ':')

// Returns a template that resolves to exactly `text`.
pub fn escape(text: Str) -> Text { text.replace("$", "$$").replace("}", "$}") }

pub fn parse(template: Str) -> List<Piece> fails SyntaxError {
  var pieces = List<Piece>(), at: Size = 0
  loop {
    (text, start) = read_text(template, at)
    if not text.is_empty() { pieces.push(:text(text)) }
    if start == template.size { return pieces }

    (placeholder, end) = read_placeholder(template, start)
    pieces.push(:placeholder(placeholder))
    at = end
  }
}

// Reads literal text up to the next placeholder. Returns it without its escapes, and where it ends.
fn read_text(template: Str, start: Size) -> (Text, Size) {
  var text = "", copied = start, at = start
  while at < template.size {
    if template[at] == '$' and template.get(at + 1) is some(next) {
      if next == '{' { break }
      if next is '$' | '}' {
        text.add(template[copied..at])
        at += 1
        copied = at
      }
    }

    at += 1
  }

  text.add(template[copied..at])
  (text, at)
}

// Reads the placeholder whose "${" is at `start`. Returns it, and where it ends.
fn read_placeholder(template: Str, start: Size) -> (Placeholder, Size) fails SyntaxError {
  rest = template[start + 2..]
  size = rest.find_in(ends_name) else fail SyntaxError { mistake: :unclosed, offset: start }
  name_end = start + 2 + size
  if size == 0 { fail SyntaxError { mistake: :no_name, offset: name_end } }
  if template[name_end] != '}' { fail SyntaxError { mistake: :after_name, offset: name_end } }

  (Placeholder { name: rest[..size] }, name_end + 1)
}
