// Why only one set of outcomes is right for some settings, in whatever order they're worked out.

part of proved

spec fn has_same_names(a: Map<Text, Outcome>, b: Map<Text, Outcome>) -> Bool {
  every name: Text { a.has(name) == b.has(name) }
}

// `b` has each of the values in `a` that's less deep than `depth`.
spec fn has_values_below(a: Map<Text, Outcome>, b: Map<Text, Outcome>, depth: Int) -> Bool {
  every name: Text {
    if a.get(name) is some(:value(value)) and value.depth < depth { b.get(name) == a.get(name) }
  }
}

// A value is only made from values that are less deep.
proof fn same_value_of_rest(
  pieces: [Piece],
  at: Int,
  done: Partial,
  a: Map<Text, Outcome>,
  b: Map<Text, Outcome>,
  options: Options,
  depth: Int,
) {
  require has_same_names(a, b) and has_values_below(a, b, depth)
  require meaning.of_rest(pieces, at, done, a, options) is :value(value) and value.depth <= depth
  decreases max(pieces.size - at, 0)

  claim meaning.of_rest(pieces, at, done, b, options)
    == meaning.of_rest(pieces, at, done, a, options)

  if 0 <= at < pieces.size {
    same_value_of_rest(
      pieces,
      at + stride(pieces[at], a, options),
      with_piece(done, pieces[at], a),
      a,
      b,
      options,
      depth,
    )
  }
}

proof fn same_values(
  a: Map<Text, Outcome>,
  b: Map<Text, Outcome>,
  settings: [(Text, Text)],
  outside: Map<Text, Text>,
  options: Options,
  depth: Int,
) {
  require meaning.is_solution(a, settings, outside, options)
    and meaning.is_solution(b, settings, outside, options)
  require has_same_names(a, b)
  decreases max(depth, 0)

  claim has_values_below(a, b, depth)

  if depth <= 0 { return }

  same_values(a, b, settings, outside, options, depth - 1)
  prove every setting in settings {
    if a.get(setting.0) is some(:value(value)) and value.depth < depth {
      b.get(setting.0) == a.get(setting.0)
    }
  } by {
    same_value_of_rest(
      template.parse(setting.1),
      0,
      Partial { text: [], depth: 0 },
      a,
      b,
      options,
      depth - 1,
    )
  }
}

// A template's meaning depends on the others' values, and not on why the rest have none.
proof fn same_meaning_of_rest(
  pieces: [Piece],
  at: Int,
  done: Partial,
  a: Map<Text, Outcome>,
  b: Map<Text, Outcome>,
  options: Options,
) {
  require has_same_names(a, b)
  require every name: Text {
    if has_value(a, name) or has_value(b, name) { a.get(name) == b.get(name) }
  }

  decreases max(pieces.size - at, 0)

  claim meaning.of_rest(pieces, at, done, b, options)
    == meaning.of_rest(pieces, at, done, a, options)

  if 0 <= at < pieces.size {
    same_meaning_of_rest(
      pieces,
      at + stride(pieces[at], a, options),
      with_piece(done, pieces[at], a),
      a,
      b,
      options,
    )
  }
}

proof fn same_outcomes(
  a: Map<Text, Outcome>,
  b: Map<Text, Outcome>,
  settings: [(Text, Text)],
  outside: Map<Text, Text>,
  options: Options,
) {
  require meaning.is_solution(a, settings, outside, options)
    and meaning.is_solution(b, settings, outside, options)

  claim every name: Text { a.get(name) == b.get(name) }

  same_values(a, b, settings, outside, options, options.max_depth + 1)
  same_values(b, a, settings, outside, options, options.max_depth + 1)
  prove every setting in settings { a.get(setting.0) == b.get(setting.0) } by {
    if template.parse(setting.1) returns pieces {
      same_meaning_of_rest(pieces, 0, Partial { text: [], depth: 0 }, a, b, options)
    }
  }
}

proof fn same_failure(
  one: Failure,
  other: Failure,
  a: Map<Text, Outcome>,
  b: Map<Text, Outcome>,
  name: Text,
) {
  require every each: Text { a.get(each) == b.get(each) }
  require failure.explains(one, a, name) and failure.explains(other, b, name)

  claim one == other

  // Only a required name isn't reached by a link, and that's always the last in its chain.
  linked = one.chain.size - Int(one.reason is :required(_))
  other_linked = other.chain.size - Int(other.reason is :required(_))
  prove every at in 0..min(linked, other_linked) { one.chain[at] == other.chain[at] }
  prove linked == other_linked
}

proof fn same_names(a: [Text], b: [Text]) {
  require placeholders.is_ascending(a) and placeholders.is_ascending(b)
  require every name: Text { a.has(name) == b.has(name) }

  claim a == b

  // Some names have only one sorted order. The prover takes much longer to find that by itself.
  same_members_sorted(a, b, (x, y) => x < y)
}
