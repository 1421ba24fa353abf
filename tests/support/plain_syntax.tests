// A slow, plain version of the syntax, which shares no code with the package. It writes a template
// from a tree of parts, and reads any text into one by recursive descent.

import placeholders { SyntaxError }

pub type Part = text(Text) | plain(Text) | fallback((Text, List<Part>)) | required((Text, Text))

fn write_text(text: Str) -> Text {
  text.char_list()
    .map(c => match c {
      '$' | '}' => "${c}"
      '{' => `${:(}`
      else => "{c}"
    })
    .join("")
}

pub fn write(parts: [Part]) -> Text {
  var source = ""
  for part in parts {
    source += match part {
      :text(text) => write_text(text)
      :plain(name) => `${` + name + "}"
      :fallback((name, inner)) => `${` + name + ":-" + write(inner) + "}"
      :required((name, message)) => `${` + name + ":?" + write_text(message) + "}"
    }
  }

  source
}

pub fn read(text: Str) -> List<Part> fails SyntaxError {
  var source = Source { text }
  source.read_parts()
}

type Source { text: Text, at: Size = 0 }

fn Source.sees(self, prefix: Str) -> Bool { @text.bytes[@at..].starts_with(prefix) }

fn Source.eat(edit self, prefix: Str) -> Bool {
  if not @sees(prefix) { return false }
  @at += prefix.size
  true
}

fn Source.next(self) -> Char? { @text[@at..].chars.first() }

const separator = `{${:}}`

fn Source.sees_placeholder(self) -> Bool {
  @sees(`${`) and not (@sees("${separator}") or @sees(`${:(}`) or @sees(`${:)}`))
}

fn Source.read_char(edit self) -> Text {
  if @eat(separator) { return "" }
  if @eat("$$") { return "$" }
  if @eat("$}") or @eat(`${:)}`) { return "}" }
  if @eat(`${:(}`) { return `{` }

  c = @next() else never
  @at += c.utf8_size()
  "{c}"
}

// Reads a whole template, in which braces are just text.
fn Source.read_parts(edit self) -> List<Part> fails SyntaxError {
  var parts = List<Part>()
  while @next() is not none {
    parts.push(if @sees_placeholder() { @read_placeholder() } else { :text(@read_char()) })
  }

  parts
}

type Inside = fallback | message

// Reads past the "}" of the placeholder that begins at `opened`. With `is_pair`, it only reads past
// the "}" or "$}" that pairs with a "{" in that placeholder.
fn Source.read_inside(edit self, opened: Size, inside: Inside, is_pair: Bool = false) -> List<Part>
    fails SyntaxError {
  var parts = List<Part>()
  while not (@eat("}") or (is_pair and @eat("$}"))) {
    if @next() is none { fail SyntaxError { mistake: :unclosed, offset: opened } }

    if @sees_placeholder() {
      if inside is :message { fail SyntaxError { mistake: :in_message, offset: @at } }
      parts.push(@read_placeholder())
    } else if not @sees(separator) and @eat(`{`) {
      parts.push(:text(`{`))
      parts.append(@read_inside(opened, inside, is_pair: true))
      parts.push(:text("}"))
    } else {
      parts.push(:text(@read_char()))
    }
  }

  parts
}

pub fn ends_name(c: Char) -> Bool {
  blanks = "\u{a0}\u{1680}\u{2028}\u{2029}\u{202f}\u{205f}\u{3000}\u{200b}\u{2060}\u{feff}"
  c is '\0'..=' ' | '$' | '{' | '}' | ':' | '\u{7f}'..='\u{9f}' | '\u{2000}'..='\u{200a}'
    or blanks.contains("{c}")
}

fn Source.read_placeholder(edit self) -> Part fails SyntaxError {
  unclosed = SyntaxError { mistake: :unclosed, offset: @at }
  @at += 2

  var name = ""
  while not ends_name(@next() else fail unclosed) { name += @read_char() }

  if name.is_empty() { fail SyntaxError { mistake: :no_name, offset: @at } }
  if @eat("}") { return :plain(name) }
  if @eat(":-") {
    return :fallback((name, @read_inside(unclosed.offset, :fallback)))
  }

  if not @eat(":?") { fail SyntaxError { mistake: :after_name, offset: @at } }

  message = @read_inside(unclosed.offset, :message).map(part => {
    :text(text) = part else never
    text
  })

  :required((name, message.join("")))
}
