// How a template is read, in the README's terms: a byte at a time, apart from some fixed spellings.
// Only claims use this file, and none of it runs. It shares no logic with the real parser.

import ./template { Mistake, Piece, SyntaxError }

// These are `Piece` and `SyntaxError` over again, since a proof's texts and numbers have no limit.
pub spec type Part =
  | text(List<u8>)
  | plain(List<u8>)                 // ${name}
  | required((List<u8>, List<u8>))  // ${name:?message}
  | fallback((List<u8>, Int))       // ${name:-…}, whose fallback is this many of the next parts.

pub spec data Problem { mistake: Mistake, offset: Int }

pub spec type Reading = parts(List<Part>) | malformed(Problem)

pub spec type Place = in_text | in_name | after_colon | in_message | stopped(Problem)

// A fallback that hasn't been closed: its name, the offset of its "${", its index as a part, and
// how many of its own "{" are unpaired.
pub spec data Unclosed { name: List<u8>, offset: Int, index: Int, unpaired: Int = 0 }

pub spec data Reader {
  at: Int = 0,  // How many bytes it has read.
  place: Place = :in_text,
  parts: List<Part> = [],
  unclosed: List<Unclosed> = [],
  text: List<u8> = [],            // The text or the message that it's in, without its escapes.
  is_after_dollar: Bool = false,  // That ends in a "$", whose meaning the next byte decides.
  name: List<u8> = [],            // The name of the placeholder that it's in,
  offset: Int = 0,                // where that one's "${" is,
  unpaired_in_message: Int = 0,   // and how many "{" are unpaired in its message.
}

pub spec fn read(source: [u8]) -> Reading { Reader {}.after(source).finish() }

pub spec fn Reader.after(self, source: [u8]) -> Reader {
  decreases source.size

  if source.size == 0 { return self }
  if @takes_text() and begins_with_separator(source) {
    return Reader { ..@keeping_dollar(), at: @at + 6 }.after(source[6..])
  }

  if @takes_text() and not @is_after_dollar and lone_brace(source) is some(brace) {
    return Reader { ..@adding([brace]), at: @at + 5 }.after(source[5..])
  }

  Reader { ..@after_byte(@sees(source)), at: @at + 1 }.after(source[1..])
}

// The next byte, except that in a name any blank counts as a space.
pub spec fn Reader.sees(self, source: [u8]) -> u8 {
  require source.size > 0

  if @place is :in_name and begins_with_blank(source) { ' ' } else { source[0] }
}

pub spec fn begins_with_blank(source: [u8]) -> Bool {
  source.size > 0 and utf8_whole(source, 0) and match utf8_point(source, 0) {
    // Unicode's white space,
    0x9..=0xd | 0x20 | 0x85 | 0xa0 | 0x1680 | 0x2000..=0x200a => true
    0x2028 | 0x2029 | 0x202f | 0x205f | 0x3000 => true
    // and some other characters that can't be seen.
    0x7f..=0x9f | 0x200b | 0x2060 | 0xfeff => true
    else => false
  }
}

pub spec fn begins_with_separator(source: [u8]) -> Bool {
  source is ['{', '$', '{', ':', '}', '}', ..]
}

// The brace that `source` begins with, if that's spelled so that it pairs with nothing.
pub spec fn lone_brace(source: [u8]) -> u8? {
  match source {
    ['$', '{', ':', '(', '}', ..] => '{'
    ['$', '{', ':', ')', '}', ..] => '}'
    else => none
  }
}

pub spec fn is_name_byte(byte: u8) -> Bool { byte > ' ' and byte is not '$' | '{' | '}' | ':' }

pub spec fn is_name(name: [u8]) -> Bool {
  name.size > 0 and every at in 0..name.size { goes_on_name(name[at..]) }
}

pub spec fn goes_on_name(source: [u8]) -> Bool {
  source.size > 0 and is_name_byte(source[0]) and not begins_with_blank(source)
}

pub spec fn Reader.takes_text(self) -> Bool { @place is :in_text | :in_message }

pub spec fn Reader.after_byte(self, byte: u8) -> Reader {
  match @place {
    :in_text | :in_message if @is_after_dollar => match byte {
      '}' if @unpaired() > 0 => @adding([byte]).with_unpaired(@unpaired() - 1)
      '$' | '}' => @adding([byte])
      '{' if @place is :in_message => @stopped(:in_message, @at - 1)
      '{' => Reader { ..@with_parts(@all_parts()), place: :in_name, offset: @at - 1 }
      else => @adding(['$', byte])
    }
    :in_text | :in_message => match byte {
      '$' => Reader { ..self, is_after_dollar: true }
      '{' => @adding([byte]).with_unpaired(@unpaired() + 1)
      '}' if @unpaired() > 0 => @adding([byte]).with_unpaired(@unpaired() - 1)
      '}' if @place is :in_message => @with_parts(@parts + [:required((@name, @text))])
      '}' if @unclosed.size > 0 => @closing_fallback()
      else => @adding([byte])
    }
    :in_name => match byte {
      _ if is_name_byte(byte) => Reader { ..self, name: @name + [byte] }
      _ if @name.size == 0 => @stopped(:no_name, @at)
      '}' => @with_parts(@parts + [:plain(@name)])
      ':' => Reader { ..self, place: :after_colon }
      else => @stopped(:after_name, @at)
    }
    :after_colon => match byte {
      '-' => @opening_fallback()
      '?' => Reader { ..self, place: :in_message }
      else => @stopped(:after_name, @at - 1)
    }
    :stopped(_) => self
  }
}

// What the template is if it ends here.
pub spec fn Reader.finish(self) -> Reading {
  match @place {
    :stopped(problem) => :malformed(problem)
    :in_name | :in_message => :malformed(Problem { mistake: :unclosed, offset: @offset })
    :after_colon => :malformed(Problem { mistake: :after_name, offset: @at - 1 })
    :in_text => if @unclosed.last() is some(innermost) {
      :malformed(Problem { mistake: :unclosed, offset: innermost.offset })
    } else {
      :parts(@keeping_dollar().all_parts())
    }
  }
}

pub spec fn Reader.adding(self, text: [u8]) -> Reader {
  Reader { ..self, text: @text + text, is_after_dollar: false }
}

// How many "{" are unpaired in the message or the innermost fallback that it's in.
pub spec fn Reader.unpaired(self) -> Int {
  if @place is :in_message { @unpaired_in_message } else { @unclosed.last()?.unpaired else 0 }
}

// Outside a placeholder, nothing is counted.
pub spec fn Reader.with_unpaired(self, unpaired: Int) -> Reader {
  if @place is :in_message { return Reader { ..self, unpaired_in_message: unpaired } }

  innermost = @unclosed.last() else return self
  Reader {
    ..self,
    unclosed: @unclosed.with_item_at(@unclosed.size - 1, Unclosed { ..innermost, unpaired }),
  }
}

// A "$" whose meaning wasn't decided yet is plain text.
pub spec fn Reader.keeping_dollar(self) -> Reader {
  @adding(if @is_after_dollar { ['$'] } else { [] })
}

pub spec fn Reader.all_parts(self) -> [Part] {
  if @text.size == 0 { @parts } else { @parts + [:text(@text)] }
}

// It has finished with the text or the placeholder that it was in.
pub spec fn Reader.with_parts(self, parts: [Part]) -> Reader {
  Reader { at: @at, parts, unclosed: @unclosed }
}

pub spec fn Reader.opening_fallback(self) -> Reader {
  Reader {
    ..@with_parts(@parts + [:fallback((@name, 0))]),
    unclosed: @unclosed + [Unclosed { name: @name, offset: @offset, index: @parts.size }],
  }
}

// The innermost fallback is all of the parts that have come since its placeholder.
pub spec fn Reader.closing_fallback(self) -> Reader {
  parts = @all_parts()
  Unclosed { name, index, .. } = @unclosed.last() else return self
  if not 0 <= index < parts.size { return self }

  Reader {
    ..@with_parts(parts.with_item_at(index, :fallback((name, parts.size - index - 1)))),
    unclosed: @unclosed[..@unclosed.size - 1],
  }
}

pub spec fn Reader.stopped(self, mistake: Mistake, offset: Int) -> Reader {
  Reader { ..self, place: :stopped(Problem { mistake, offset }) }
}

pub spec fn as_parts(pieces: [Piece]) -> [Part] { pieces.map(piece => as_part(piece)) }

pub spec fn as_part(piece: Piece) -> Part {
  match piece {
    :text(text) => :text(text.bytes)
    :placeholder(placeholder) => match placeholder.if_missing {
      :report => :plain(placeholder.name.bytes)
      :required(message) => :required((placeholder.name.bytes, message.bytes))
      :fallback(size) => :fallback((placeholder.name.bytes, size))
    }
  }
}

pub spec fn as_problem(error: SyntaxError) -> Problem {
  Problem { mistake: error.mistake, offset: error.offset }
}
