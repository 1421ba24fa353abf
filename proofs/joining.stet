// Why two templates mean the same when there's escaped text between them as they do apart.

part of proved

// Puts `text` before some parts. It's one part with any text that they begin with.
spec fn glued(text: [u8], parts: [Part]) -> [Part] {
  if parts.size > 0 and parts[0] is :text(first) {
    [Part.text(text + first)] + parts[1..]
  } else {
    text_parts(text) + parts
  }
}

// No fallback reaches beyond these parts.
spec fn is_closed(parts: [Part]) -> Bool {
  every at, part in parts {
    if part is :fallback((_, size)) { at + size < parts.size }
  }
}

spec fn is_sound(reader: Reader) -> Bool {
  is_closed(reader.parts) and reader.unpaired_in_message >= 0 and every each in reader.unclosed {
    0 <= each.index < reader.parts.size
      and reader.parts[each.index] is :fallback(_)
      and each.unpaired >= 0
  }
}

proof fn byte_keeps_sound(reader: Reader, byte: u8) {
  require is_sound(reader)

  claim is_sound(reader.after_byte(byte))
}

proof fn stays_sound(reader: Reader, source: [u8]) {
  require is_sound(reader)
  decreases source.size

  claim is_sound(reader.after(source))

  if reader.takes_text() and begins_with_separator(source) {
    stays_sound(Reader { ..reader.keeping_dollar(), at: reader.at + 6 }, source[6..])
  } else if reader.takes_text()
      and not reader.is_after_dollar
      and lone_brace(source) is some(brace) {
    stays_sound(Reader { ..reader.adding([brace]), at: reader.at + 5 }, source[5..])
  } else if source.size > 0 {
    byte_keeps_sound(reader, reader.sees(source))
    stays_sound(Reader { ..reader.after_byte(reader.sees(source)), at: reader.at + 1 }, source[1..])
  }
}

// Both have read the same bytes, but `whole` had already read the parts `lead`, and then `text`.
spec fn is_in_step(whole: Reader, alone: Reader, lead: [Part], text: [u8]) -> Bool {
  if alone.place is :stopped(_) { return true }

  is_in_first_text = alone.place is :in_text and alone.parts.size == 0
  whole.place == alone.place
    and whole.is_after_dollar == alone.is_after_dollar
    and (alone.place is :in_text or whole.name == alone.name)
    and whole.text == (if is_in_first_text { text + alone.text } else { alone.text })
    and whole.parts == (if is_in_first_text { lead } else { lead + glued(text, alone.parts) })
    and (alone.place is :in_text or whole.unpaired_in_message == alone.unpaired_in_message)
    and whole.unclosed.size == alone.unclosed.size
    and every at, each in alone.unclosed {
      whole.unclosed[at].name == each.name
        and whole.unclosed[at].unpaired == each.unpaired
        and whole.unclosed[at].index - whole.parts.size == each.index - alone.parts.size
    }
}

proof fn byte_keeps_step(whole: Reader, alone: Reader, lead: [Part], text: [u8], byte: u8) {
  require is_sound(alone) and is_in_step(whole, alone, lead, text)

  claim is_in_step(whole.after_byte(byte), alone.after_byte(byte), lead, text)
}

proof fn stays_in_step(whole: Reader, alone: Reader, lead: [Part], text: [u8], source: [u8]) {
  require is_sound(alone) and is_in_step(whole, alone, lead, text)
  decreases source.size

  claim is_in_step(whole.after(source), alone.after(source), lead, text)

  if alone.place is :stopped(_) {
    template.stays_stopped(alone, source)
  } else if alone.takes_text() and begins_with_separator(source) {
    stays_in_step(
      Reader { ..whole.keeping_dollar(), at: whole.at + 6 },
      Reader { ..alone.keeping_dollar(), at: alone.at + 6 },
      lead,
      text,
      source[6..],
    )
  } else if alone.takes_text() and not alone.is_after_dollar and lone_brace(source) is some(brace) {
    stays_in_step(
      Reader { ..whole.adding([brace]), at: whole.at + 5 },
      Reader { ..alone.adding([brace]), at: alone.at + 5 },
      lead,
      text,
      source[5..],
    )
  } else if source.size > 0 {
    byte = alone.sees(source)
    byte_keeps_sound(alone, byte)
    byte_keeps_step(whole, alone, lead, text, byte)
    stays_in_step(
      Reader { ..whole.after_byte(byte), at: whole.at + 1 },
      Reader { ..alone.after_byte(byte), at: alone.at + 1 },
      lead,
      text,
      source[1..],
    )
  }
}

proof fn joins_parts(left: [u8], text: [u8], right: [u8], right_parts: [Part]) {
  require grammar.read(left) is :parts(_)
  require grammar.read(right) == :parts(right_parts)

  spec reader = Reader {}.after(left).keeping_dollar()
  claim grammar.read(left) == :parts(reader.parts + text_parts(reader.text))
    and is_closed(reader.parts)
  claim grammar.read(left + escaped(text) + right)
    == :parts(reader.parts + glued(reader.text + text, right_parts))

  stays_sound(Reader {}, left)
  escaped_text_is_only_text(left, text, right)
  whole = Reader { ..reader.adding(text), at: reader.at + escaped(text).size }
  stays_in_step(whole, Reader {}, reader.parts, reader.text + text, right)
}

spec fn is_just(pieces: [Piece], text: [u8]) -> Bool {
  if text.size == 0 {
    pieces.size == 0
  } else {
    pieces.size == 1 and pieces[0] is :text(only) and only.bytes == text
  }
}

// `whole` begins with the first `size` pieces of `left`, and all that `left` has after those is
// `tail`.
proof fn means_left(
  whole: [Piece],
  left: [Piece],
  size: Int,
  tail: [u8],
  at: Int,
  done: Partial,
  start: Partial,
  outcomes: Outcomes,
  options: Options,
) {
  require 0 <= at <= size <= min(whole.size, left.size) and done.depth >= 0
  require every i in 0..size {
    whole[i] == left[i] and i + stride(left[i], none, outcomes, options) <= size
  }

  require is_just(left[size..], tail)
  require meaning.of_rest(left, none, at, done, outcomes, options) == :value(start)
  decreases size - at

  claim start.text.size >= tail.size and start.text[start.text.size - tail.size..] == tail
  claim meaning.of_rest(whole, none, at, done, outcomes, options) == meaning.of_rest(
    whole,
    none,
    size,
    Partial { ..start, text: start.text[..start.text.size - tail.size] },
    outcomes,
    options,
  )

  if at < size {
    means_left(
      whole,
      left,
      size,
      tail,
      at + stride(left[at], none, outcomes, options),
      with_piece(done, left[at], none, outcomes),
      start,
      outcomes,
      options,
    )
  }
}

// From `at` on, the pieces of `right` are the last ones of `whole`, and `base` has come before
// them.
proof fn means_right(
  whole: [Piece],
  right: [Piece],
  base: Partial,
  at: Int,
  done: Partial,
  end: Partial,
  outcomes: Outcomes,
  options: Options,
) {
  require at >= 0 and at + whole.size - right.size >= 0
  require every i in at..right.size { whole[i + whole.size - right.size] == right[i] }
  require meaning.of_rest(right, none, at, done, outcomes, options) == :value(end)
  require base.text.size + end.text.size <= options.max_length and base.depth <= options.max_depth
  decreases max(right.size - at, 0)

  claim meaning.of_rest(
    whole,
    none,
    at + whole.size - right.size,
    meaning.joined(base, done.text, done.depth),
    outcomes,
    options,
  ) == :value(meaning.joined(base, end.text, end.depth))

  if at < right.size {
    next = with_piece(done, right[at], none, outcomes)
    prove meaning.joined(base, next.text, next.depth)
      == with_piece(meaning.joined(base, done.text, done.depth), right[at], none, outcomes)
    means_right(
      whole,
      right,
      base,
      at + stride(right[at], none, outcomes, options),
      next,
      end,
      outcomes,
      options,
    )
  }
}

proof fn joins_meanings(
  written_whole: [Piece],
  written_left: [Piece],
  written_right: [Piece],
  lead: [Part],
  tail: [u8],
  text: [u8],
  start: Partial,
  end: Partial,
  spellings: Spellings,
  outcomes: Outcomes,
  options: Options,
) {
  require grammar.as_parts(written_left) == lead + text_parts(tail) and is_closed(lead)
  require grammar.as_parts(written_whole)
    == lead + glued(tail + text, grammar.as_parts(written_right))
  require meaning.of_template(respelled(written_left, spellings, none), none, outcomes, options)
    == :value(start)
  require meaning.of_template(respelled(written_right, spellings, none), none, outcomes, options)
    == :value(end)
  require start.text.size + text.size + end.text.size <= options.max_length

  claim meaning.of_template(respelled(written_whole, spellings, none), none, outcomes, options)
    == :value(meaning.joined(start, text + end.text, end.depth))

  whole = respelled(written_whole, spellings, none)
  left = respelled(written_left, spellings, none)
  right = respelled(written_right, spellings, none)
  prove every i in 0..lead.size { written_whole[i] == written_left[i] }
  nothing = Partial { text: [], depth: 0 }
  prove every i in 0..lead.size {
    whole[i] == left[i] and i + stride(left[i], none, outcomes, options) <= lead.size
  }

  prove if tail.size > 0 { grammar.as_part(written_left[lead.size]) == :text(tail) }
  means_left(whole, left, lead.size, tail, 0, nothing, start, outcomes, options)

  // The text in the middle takes in any that `right` begins with.
  head: [u8] = if right.size > 0 and right[0] is :text(first) { first.bytes } else { [] }
  taken = if right.size > 0 and right[0] is :text(_) { 1 } else { 0 }
  shift = whole.size - right.size
  prove every i in taken..right.size { written_whole[i + shift] == written_right[i] }
  prove every i in taken..right.size { whole[i + shift] == right[i] }

  base = meaning.joined(start, text, 0)
  done = Partial { text: head, depth: 0 }
  prove meaning.of_rest(right, none, taken, done, outcomes, options) == :value(end)
  means_right(whole, right, base, taken, done, end, outcomes, options)

  early = Partial { ..start, text: start.text[..start.text.size - tail.size] }
  prove meaning.joined(early, tail + text + head, 0) == meaning.joined(base, head, 0)

  prove meaning.of_rest(whole, none, lead.size, early, outcomes, options)
    == meaning.of_rest(whole, none, taken + shift, meaning.joined(base, head, 0), outcomes, options)
}

proof fn joins_values(
  left: (Text, Text),
  right: (Text, Text),
  whole: (Text, Text),
  text: [u8],
  answers: Answers,
  options: Options,
) {
  require whole.1.bytes == left.1.bytes + escaped(text) + right.1.bytes
    and whole.1.size <= Size.max_items()
  require is_expanded(left.0, left.1, answers, options)
  require is_expanded(right.0, right.1, answers, options)
  require is_expanded(whole.0, whole.1, answers, options)

  claim if answers.outcomes.get(Id { name: left.0 }) is some(:value(start))
      and answers.outcomes.get(Id { name: right.0 }) is some(:value(end))
      and start.text.size + text.size + end.text.size <= options.max_length {
    answers.outcomes.get(Id { name: whole.0 }) is some(:value(value))
      and value.text.bytes == start.text.bytes + text + end.text.bytes
  }

  if answers.outcomes.get(Id { name: left.0 }) is some(:value(start))
      and answers.outcomes.get(Id { name: right.0 }) is some(:value(end))
      and start.text.size + text.size + end.text.size <= options.max_length {
    left_pieces = template.parse(left.1)
    right_pieces = template.parse(right.1)
    joins_parts(left.1, text, right.1, grammar.as_parts(right_pieces))

    reader = Reader {}.after(left.1).keeping_dollar()
    joins_meanings(
      template.parse(whole.1),
      left_pieces,
      right_pieces,
      reader.parts,
      reader.text,
      text,
      Partial { text: start.text.bytes, depth: start.depth },
      Partial { text: end.text.bytes, depth: end.depth },
      answers.spellings,
      answers.outcomes,
      options,
    )
  }
}
