// Why only one set of outcomes is right for some settings, in whatever order they're worked out.

part of proved

spec fn has_same_ids(a: Outcomes, b: Outcomes) -> Bool {
  every id: Id { a.has(id) == b.has(id) }
}

// Nothing that the rest of the template comes to is unused.
spec fn is_served(
  parsed: Template,
  at: Int,
  done: Partial,
  outcomes: Outcomes,
  options: Options,
) -> Bool {
  (every id: Id { id.rank > 0 or not is_unused(outcomes, id) })
    and if parsed.below is some(id)
        and meaning.reaches(parsed.pieces, id, at, done, outcomes, options) {
          not is_unused(outcomes, id)
        }
}

// They're equal, or else they stop at two spellings of one missing name.
spec fn is_near(a: Meaning, b: Meaning, outcomes: Outcomes) -> Bool {
  a == b or match a {
    :blocked_by(one) => b is :blocked_by(other) and are_one_missing_name(one, other, outcomes)
    :fault(:required(one)) => b is :fault(:required(other))
      and one.message == other.message
      and are_one_missing_name(one.id, other.id, outcomes)
    else => false
  }
}

spec fn are_one_missing_name(a: Id, b: Id, outcomes: Outcomes) -> Bool {
  is_same(a.name, b.name, true) and not outcomes.has(a) and not outcomes.has(b)
}

// It's a solution, except perhaps for how it spells missing names.
spec fn is_near_solution(
  outcomes: Outcomes,
  bodies: Map<Id, Body>,
  outside: Map<Text, Text>,
  options: Options,
) -> Bool {
  meaning.has_ids(outcomes, bodies, outside)
    and every id, body in bodies { is_nearly_right(id, body, outcomes, bodies, options) }
}

spec fn is_nearly_right(
  id: Id,
  body: Body,
  outcomes: Outcomes,
  bodies: Map<Id, Body>,
  options: Options,
) -> Bool {
  if not meaning.is_used(id, outcomes, bodies, options) { return is_unused(outcomes, id) }

  outcomes.get(id) is some(outcome)
    and is_near(meaning.as_meaning(outcome), meaning.of_body(body, outcomes, options), outcomes)
}

// What that says of one declaration.
proof fn solves(
  outcomes: Outcomes,
  bodies: Map<Id, Body>,
  outside: Map<Text, Text>,
  options: Options,
  id: Id,
) {
  require declaration.is_linked(bodies) and is_near_solution(outcomes, bodies, outside, options)
  require bodies.has(id)

  claim is_unused(outcomes, id) != meaning.is_used(id, outcomes, bodies, options)
  claim is_nearly_right(id, bodies[id], outcomes, bodies, options)
  claim if not is_unused(outcomes, id) and bodies[id] is :template(parsed) {
    is_served(parsed, 0, Partial { text: [], depth: 0 }, outcomes, options)
  }
}

// `b` has each of the values in `a` that's less deep than `depth`, unless it doesn't use it.
spec fn has_values_below(a: Outcomes, b: Outcomes, depth: Int) -> Bool {
  every id: Id {
    if a.get(id) is some(:value(value)) and value.depth < depth and not is_unused(b, id) {
      b.get(id) == a.get(id)
    }
  }
}

// A value is only made from values that are less deep.
proof fn same_value_of_rest(
  parsed: Template,
  at: Int,
  done: Partial,
  a: Outcomes,
  b: Outcomes,
  options: Options,
  depth: Int,
) {
  require has_same_ids(a, b)
    and has_values_below(a, b, depth)
    and is_served(parsed, at, done, b, options)
  require meaning.of_rest(parsed.pieces, parsed.below, at, done, a, options) is :value(value)
    and value.depth <= depth
  decreases max(parsed.pieces.size - at, 0)

  claim meaning.of_rest(parsed.pieces, parsed.below, at, done, b, options)
    == meaning.of_rest(parsed.pieces, parsed.below, at, done, a, options)

  if parsed.pieces.get(at) is some(piece) {
    next = at + stride(piece, parsed.below, a, options)
    same_value_of_rest(parsed, next, with_piece(done, piece, parsed.below, a), a, b, options, depth)
  }
}

proof fn same_values(
  a: Outcomes,
  b: Outcomes,
  bodies: Map<Id, Body>,
  outside: Map<Text, Text>,
  options: Options,
  depth: Int,
) {
  require is_near_solution(a, bodies, outside, options)
    and is_near_solution(b, bodies, outside, options)
  require declaration.is_linked(bodies) and has_same_ids(a, b)
  decreases max(depth, 0)

  claim has_values_below(a, b, depth)

  if depth <= 0 { return }

  same_values(a, b, bodies, outside, options, depth - 1)
  prove every id, body in bodies {
    if a.get(id) is some(:value(value)) and value.depth < depth and not is_unused(b, id) {
      b.get(id) == a.get(id)
    }
  } by {
    solves(b, bodies, outside, options, id)
    if body is :template(parsed) {
      same_value_of_rest(parsed, 0, Partial { text: [], depth: 0 }, a, b, options, depth - 1)
    }
  }
}

// A template's meaning depends on the others' values, and not on why the rest have none.
proof fn same_meaning_of_rest(
  parsed: Template,
  at: Int,
  done: Partial,
  a: Outcomes,
  b: Outcomes,
  options: Options,
) {
  require has_same_ids(a, b) and has_same_values(a, b)
  require is_served(parsed, at, done, a, options) and is_served(parsed, at, done, b, options)
  decreases max(parsed.pieces.size - at, 0)

  claim meaning.of_rest(parsed.pieces, parsed.below, at, done, b, options)
    == meaning.of_rest(parsed.pieces, parsed.below, at, done, a, options)
  claim if parsed.below is some(id) {
    meaning.reaches(parsed.pieces, id, at, done, b, options)
      == meaning.reaches(parsed.pieces, id, at, done, a, options)
  }

  if done.depth > options.max_depth or done.text.size > options.max_length { return }
  if parsed.pieces.get(at) is some(piece) {
    prove if piece is :placeholder(placeholder) {
      id = meaning.meant_by(placeholder.name, parsed.below)
      not is_unused(a, id) and not is_unused(b, id)
    }

    if meaning.is_problem(piece, parsed.below, a, options) { return }

    next = at + stride(piece, parsed.below, a, options)
    same_meaning_of_rest(parsed, next, with_piece(done, piece, parsed.below, a), a, b, options)
  }
}

// They have the same values for the declarations that they both use.
spec fn has_same_values(a: Outcomes, b: Outcomes) -> Bool {
  every id: Id {
    if (has_value(a, id) or has_value(b, id)) and not is_unused(a, id) and not is_unused(b, id) {
      a.get(id) == b.get(id)
    }
  }
}

// Whether a declaration is used depends on the one above it, so this works down from the winner.
proof fn same_outcome(
  a: Outcomes,
  b: Outcomes,
  bodies: Map<Id, Body>,
  outside: Map<Text, Text>,
  options: Options,
  id: Id,
) {
  require is_near_solution(a, bodies, outside, options)
    and is_near_solution(b, bodies, outside, options)
  require declaration.is_linked(bodies) and has_same_ids(a, b) and has_same_values(a, b)
  decreases id.rank

  spec nothing = Partial { text: [], depth: 0 }
  claim is_unused(a, id) == is_unused(b, id)
  claim if not is_unused(a, id) and bodies.get(id) is some(used) {
    meaning.of_body(used, a, options) == meaning.of_body(used, b, options)
  }

  claim if not is_unused(a, id)
      and bodies.get(id) is some(:template(parsed))
      and parsed.below is some(below) {
    meaning.reaches(parsed.pieces, below, 0, nothing, a, options)
      == meaning.reaches(parsed.pieces, below, 0, nothing, b, options)
  }

  body = bodies.get(id) else return
  if id.rank > 0 {
    same_outcome(a, b, bodies, outside, options, Id { name: id.name, rank: id.rank - 1 })
  }

  // The one above reaches it in both, or in neither.
  prove meaning.is_used(id, a, bodies, options) == meaning.is_used(id, b, bodies, options)
  solves(a, bodies, outside, options, id)
  solves(b, bodies, outside, options, id)
  if not is_unused(a, id) and body is :template(parsed) {
    same_meaning_of_rest(parsed, 0, nothing, a, b, options)
  }
}

proof fn all_same_values(
  a: Outcomes,
  b: Outcomes,
  bodies: Map<Id, Body>,
  outside: Map<Text, Text>,
  options: Options,
) {
  require is_near_solution(a, bodies, outside, options)
    and is_near_solution(b, bodies, outside, options)
  require declaration.is_linked(bodies)

  claim has_same_ids(a, b) and has_same_values(a, b)

  same_values(a, b, bodies, outside, options, options.max_depth + 1)
  same_values(b, a, bodies, outside, options, options.max_depth + 1)
}

proof fn same_outcomes(
  a: Outcomes,
  b: Outcomes,
  bodies: Map<Id, Body>,
  outside: Map<Text, Text>,
  options: Options,
) {
  require meaning.is_solution(a, bodies, outside, options)
    and meaning.is_solution(b, bodies, outside, options)
  require declaration.is_linked(bodies)

  claim every id: Id { a.get(id) == b.get(id) }

  all_same_values(a, b, bodies, outside, options)
  prove every id: Id { a.get(id) == b.get(id) } by {
    same_outcome(a, b, bodies, outside, options, id)
  }
}

proof fn same_failure(one: Trace, other: Trace, a: Outcomes, b: Outcomes, id: Id) {
  require every each: Id { a.get(each) == b.get(each) }
  require failure.explains(one, a, id) and failure.explains(other, b, id)

  claim one == other

  // Only a required name isn't reached by a link, and that's always the last in its chain.
  linked = one.chain.size - Int(one.reason is :required(_))
  other_linked = other.chain.size - Int(other.reason is :required(_))
  prove every at in 0..min(linked, other_linked) { one.chain[at] == other.chain[at] }
  prove linked == other_linked
}

proof fn same_names(a: [Text], b: [Text]) {
  require duplicates.is_ascending(a) and duplicates.is_ascending(b)
  require every name: Text { a.has(name) == b.has(name) }

  claim a == b

  // Some names have only one sorted order. The prover takes much longer to find that by itself.
  same_members_sorted(a, b, (x, y) => x < y)
}
