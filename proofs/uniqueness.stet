// Why only one set of outcomes is right for some settings, in whatever order they're worked out.

part of proved

spec fn has_same_names(a: Outcomes, b: Outcomes) -> Bool {
  every id: Id { a.has(id) == b.has(id) }
}

// `b` has each of the values in `a` that's less deep than `depth`.
spec fn has_values_below(a: Outcomes, b: Outcomes, depth: Int) -> Bool {
  every id: Id {
    if a.get(id) is some(:value(value)) and value.depth < depth { b.get(id) == a.get(id) }
  }
}

// A value is only made from values that are less deep.
proof fn same_value_of_rest(
  pieces: [Piece],
  below: Id?,
  at: Int,
  done: Partial,
  a: Outcomes,
  b: Outcomes,
  options: Options,
  depth: Int,
) {
  require has_same_names(a, b) and has_values_below(a, b, depth)
  require meaning.of_rest(pieces, below, at, done, a, options) is :value(value)
    and value.depth <= depth
  decreases max(pieces.size - at, 0)

  claim meaning.of_rest(pieces, below, at, done, b, options)
    == meaning.of_rest(pieces, below, at, done, a, options)

  if 0 <= at < pieces.size {
    same_value_of_rest(
      pieces,
      below,
      at + stride(pieces[at], below, a, options),
      with_piece(done, pieces[at], below, a),
      a,
      b,
      options,
      depth,
    )
  }
}

proof fn same_values(
  a: Outcomes,
  b: Outcomes,
  bodies: Map<Id, Body>,
  outside: Map<Text, Text>,
  options: Options,
  depth: Int,
) {
  require meaning.is_solution(a, bodies, outside, options)
    and meaning.is_solution(b, bodies, outside, options)
  require has_same_names(a, b)
  decreases max(depth, 0)

  claim has_values_below(a, b, depth)

  if depth <= 0 { return }

  same_values(a, b, bodies, outside, options, depth - 1)
  prove every id, body in bodies {
    if a.get(id) is some(:value(value)) and value.depth < depth { b.get(id) == a.get(id) }
  } by {
    if body is :template(parsed) {
      same_value_of_rest(
        parsed.pieces,
        parsed.below,
        0,
        Partial { text: [], depth: 0 },
        a,
        b,
        options,
        depth - 1,
      )
    }
  }
}

// A template's meaning depends on the others' values, and not on why the rest have none.
proof fn same_meaning_of_rest(
  pieces: [Piece],
  below: Id?,
  at: Int,
  done: Partial,
  a: Outcomes,
  b: Outcomes,
  options: Options,
) {
  require has_same_names(a, b)
  require every id: Id {
    if has_value(a, id) or has_value(b, id) { a.get(id) == b.get(id) }
  }

  decreases max(pieces.size - at, 0)

  claim meaning.of_rest(pieces, below, at, done, b, options)
    == meaning.of_rest(pieces, below, at, done, a, options)

  if 0 <= at < pieces.size {
    same_meaning_of_rest(
      pieces,
      below,
      at + stride(pieces[at], below, a, options),
      with_piece(done, pieces[at], below, a),
      a,
      b,
      options,
    )
  }
}

proof fn same_outcomes(
  a: Outcomes,
  b: Outcomes,
  bodies: Map<Id, Body>,
  outside: Map<Text, Text>,
  options: Options,
) {
  require meaning.is_solution(a, bodies, outside, options)
    and meaning.is_solution(b, bodies, outside, options)

  claim every id: Id { a.get(id) == b.get(id) }

  same_values(a, b, bodies, outside, options, options.max_depth + 1)
  same_values(b, a, bodies, outside, options, options.max_depth + 1)
  prove every id, body in bodies { a.get(id) == b.get(id) } by {
    if body is :template(parsed) {
      same_meaning_of_rest(
        parsed.pieces,
        parsed.below,
        0,
        Partial { text: [], depth: 0 },
        a,
        b,
        options,
      )
    }
  }
}

proof fn same_failure(one: Trace, other: Trace, a: Outcomes, b: Outcomes, id: Id) {
  require every each: Id { a.get(each) == b.get(each) }
  require failure.explains(one, a, id) and failure.explains(other, b, id)

  claim one == other

  // Only a required name isn't reached by a link, and that's always the last in its chain.
  linked = one.chain.size - Int(one.reason is :required(_))
  other_linked = other.chain.size - Int(other.reason is :required(_))
  prove every at in 0..min(linked, other_linked) { one.chain[at] == other.chain[at] }
  prove linked == other_linked
}

proof fn same_names(a: [Text], b: [Text]) {
  require placeholders.is_ascending(a) and placeholders.is_ascending(b)
  require every name: Text { a.has(name) == b.has(name) }

  claim a == b

  // Some names have only one sorted order. The prover takes much longer to find that by itself.
  same_members_sorted(a, b, (x, y) => x < y)
}
