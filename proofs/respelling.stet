// Why a placeholder's spelling only shows when its name is missing.

part of proved

// Each piece of `b` is that of `a`, or else another spelling of a name that's missing.
spec fn differ_where_missing(a: [Piece], b: [Piece], below: Id?, outcomes: Outcomes) -> Bool {
  a.size == b.size and every at in 0..a.size { differs_if_missing(a[at], b[at], below, outcomes) }
}

spec fn differs_if_missing(a: Piece, b: Piece, below: Id?, outcomes: Outcomes) -> Bool {
  a == b
    or (a is :placeholder(one)
      and b is :placeholder(other)
      and one.if_missing == other.if_missing
      and are_one_missing_name(
        meaning.meant_by(one.name, below),
        meaning.meant_by(other.name, below),
        outcomes,
      ))
}

proof fn means_nearly_the_same(
  a: [Piece],
  b: [Piece],
  below: Id?,
  at: Int,
  done: Partial,
  outcomes: Outcomes,
  options: Options,
) {
  require differ_where_missing(a, b, below, outcomes)
  decreases max(a.size - at, 0)

  claim is_near(
    meaning.of_rest(b, below, at, done, outcomes, options),
    meaning.of_rest(a, below, at, done, outcomes, options),
    outcomes,
  )
  claim if below is some(id) and outcomes.has(id) {
    meaning.reaches(a, id, at, done, outcomes, options)
      == meaning.reaches(b, id, at, done, outcomes, options)
  }

  if a.get(at) is some(piece) {
    prove differs_if_missing(piece, b[at], below, outcomes)
    next = at + stride(piece, below, outcomes, options)
    means_nearly_the_same(
      a,
      b,
      below,
      next,
      with_piece(done, piece, below, outcomes),
      outcomes,
      options,
    )
  }
}

// Every spelling of `name` stands for it.
spec fn is_standard(name: Text, spellings: Spellings) -> Bool {
  every other: Text {
    if is_same(name, other, true) { spellings.standard(other) == name }
  }
}

spec fn has_standard_ids(outcomes: Outcomes, spellings: Spellings) -> Bool {
  every id: Id {
    if outcomes.has(id) { is_standard(id.name, spellings) }
  }
}

proof fn respells_piece_nearly(
  a: Piece,
  b: Piece,
  below: Id?,
  missing: Id?,
  spellings: Spellings,
  outcomes: Outcomes,
) {
  require is_same_piece(a, b) and has_standard_ids(outcomes, spellings)
  require if below is some(id) { is_standard(id.name, spellings) }
  require if missing is some(id) { below == id and not outcomes.has(id) }

  claim differs_if_missing(
    declaration.respelled_piece(a, spellings, missing),
    declaration.respelled_piece(b, spellings, missing),
    below,
    outcomes,
  )
}

spec fn is_same_body(a: Body, b: Body) -> Bool {
  a == b
    or (a is :template(one)
      and b is :template(other)
      and one.below == other.below
      and are_same_pieces(one.pieces, other.pieces))
}

spec fn are_same_bodies(a: Map<Id, Body>, b: Map<Id, Body>) -> Bool {
  every id: Id {
    a.has(id) == b.has(id) and if a.has(id) { is_same_body(a[id], b[id]) }
  }
}

spec fn is_near_body(a: Body, b: Body, outcomes: Outcomes) -> Bool {
  a == b
    or (a is :template(one)
      and b is :template(other)
      and one.below == other.below
      and differ_where_missing(one.pieces, other.pieces, one.below, outcomes))
}

spec fn are_near_bodies(a: Map<Id, Body>, b: Map<Id, Body>, outcomes: Outcomes) -> Bool {
  every id: Id {
    a.has(id) == b.has(id) and if a.has(id) { is_near_body(a[id], b[id], outcomes) }
  }
}

proof fn respells_nearly(
  one: Map<Id, Body>,
  other: Map<Id, Body>,
  a: Map<Id, Body>,
  b: Map<Id, Body>,
  spellings: Spellings,
  outside: Map<Text, Text>,
  outcomes: Outcomes,
) {
  require are_same_bodies(a, b) and declaration.is_linked(a)
  require declaration.are_respelled(one, a, spellings)
    and declaration.are_respelled(other, b, spellings)
  require meaning.has_ids(outcomes, other, outside) and has_standard_ids(outcomes, spellings)

  claim are_near_bodies(one, other, outcomes)

  prove every id, body in a { is_near_body(one[id], other[id], outcomes) } by {
    if body is :template(first) and b[id] is :template(second) {
      missing = if first.below is some(below) and not a.has(below) { first.below } else { none }
      left = respelled(first.pieces, spellings, missing)
      right = respelled(second.pieces, spellings, missing)
      prove every at in 0..left.size {
        differs_if_missing(left[at], right[at], first.below, outcomes)
      } by {
        respells_piece_nearly(
          first.pieces[at],
          second.pieces[at],
          first.below,
          missing,
          spellings,
          outcomes,
        )
      }
    }
  }
}

proof fn nearly_solves(
  a: Map<Id, Body>,
  b: Map<Id, Body>,
  outside: Map<Text, Text>,
  outcomes: Outcomes,
  options: Options,
) {
  require are_near_bodies(a, b, outcomes) and meaning.is_solution(outcomes, b, outside, options)

  claim is_near_solution(outcomes, a, outside, options)

  nothing = Partial { text: [], depth: 0 }
  prove every id, body in a { is_nearly_right(id, body, outcomes, a, options) } by {
    if id.rank > 0 {
      above = Id { name: id.name, rank: id.rank - 1 }
      if a.get(above) is some(:template(one)) and b.get(above) is some(:template(other)) {
        means_nearly_the_same(one.pieces, other.pieces, one.below, 0, nothing, outcomes, options)
      }
    }

    if body is :template(one) and b[id] is :template(other) {
      means_nearly_the_same(one.pieces, other.pieces, one.below, 0, nothing, outcomes, options)
    }
  }
}

spec fn is_near_at(id: Id, a: Outcomes, b: Outcomes) -> Bool {
  one = a.get(id) else return not b.has(id)
  b.get(id) is some(other) and is_near(meaning.as_meaning(other), meaning.as_meaning(one), b)
}

proof fn near_outcomes(
  first: Outcomes,
  second: Outcomes,
  a: Map<Id, Body>,
  b: Map<Id, Body>,
  outside: Map<Text, Text>,
  options: Options,
) {
  require are_near_bodies(a, b, second) and declaration.is_linked(a)
  require meaning.is_solution(first, a, outside, options)
    and meaning.is_solution(second, b, outside, options)

  claim every id: Id { is_near_at(id, first, second) } by {
    same_outcome(first, second, a, outside, options, id)
  }

  nearly_solves(a, b, outside, second, options)
  all_same_values(first, second, a, outside, options)
}

proof fn near_failure(one: Trace, other: Trace, a: Outcomes, b: Outcomes, id: Id) {
  require every each: Id { is_near_at(each, a, b) }
  require failure.explains(one, a, id) and failure.explains(other, b, id)

  claim one.reason == other.reason and one.chain.size == other.chain.size
  claim every at in 0..one.chain.size {
    one.chain[at] == other.chain[at] or are_one_missing_name(one.chain[at], other.chain[at], b)
  }

  linked = one.chain.size - Int(one.reason is :required(_))
  other_linked = other.chain.size - Int(other.reason is :required(_))
  prove every at in 0..min(linked, other_linked) {
    one.chain[at] == other.chain[at] or are_one_missing_name(one.chain[at], other.chain[at], b)
  }

  prove every at in 0..min(linked, other_linked) - 1 { one.chain[at] == other.chain[at] }
  prove linked == other_linked
}

proof fn near_failure_by_name(
  one: Trace,
  other: Trace,
  a: Outcomes,
  b: Outcomes,
  id: Id,
  declared: [Text],
) {
  require every each: Id { is_near_at(each, a, b) }
  require failure.explains(one, a, id) and failure.explains(other, b, id)
  require every name in declared { b.has(Id { name }) }
  require id.rank == 0 and every each: Id {
    if a.get(each) is some(outcome) { names_winner(meaning.as_meaning(outcome)) }
  }

  claim if one.by_name() returns first and other.by_name() returns second {
    first.reason == second.reason
      and first.chain.size == second.chain.size
      and every at, link in first.chain { is_same(link, second.chain[at], not declared.has(link)) }
  }

  near_failure(one, other, a, b, id)
}

spec fn names_winner(found: Meaning) -> Bool {
  match found {
    :blocked_by(id) => id.rank == 0
    :fault(:required(requirement)) => requirement.id.rank == 0
    else => true
  }
}

proof fn stops_at_winner(
  pieces: [Piece],
  at: Int,
  done: Partial,
  outcomes: Outcomes,
  options: Options,
) {
  decreases max(pieces.size - at, 0)

  claim names_winner(meaning.of_rest(pieces, none, at, done, outcomes, options))

  if pieces.get(at) is some(piece) {
    next = at + stride(piece, none, outcomes, options)
    stops_at_winner(pieces, next, with_piece(done, piece, none, outcomes), outcomes, options)
  }
}

// Without layers, no failure leads to a lower declaration.
proof fn names_only_winners(
  outcomes: Outcomes,
  bodies: Map<Id, Body>,
  outside: Map<Text, Text>,
  options: Options,
) {
  require meaning.is_solution(outcomes, bodies, outside, options)
  require every _, body in bodies {
    if body is :template(parsed) { parsed.below is none }
  }

  claim every id: Id {
    if outcomes.get(id) is some(outcome) { names_winner(meaning.as_meaning(outcome)) }
  } by {
    if bodies.get(id) is some(:template(parsed)) {
      stops_at_winner(parsed.pieces, 0, Partial { text: [], depth: 0 }, outcomes, options)
    }
  }
}

proof fn keeps_names(a: [(Text, Text)], b: [(Text, Text)]) {
  require are_same_settings(a, b)

  claim names_of(a) == names_of(b)
}

// `one` and `other` are what `a` and `b` declare for `name`.
proof fn declares_the_same(
  one: Body,
  other: Body,
  name: Text,
  a: [(Text, Text)],
  b: [(Text, Text)],
) {
  require are_same_settings(a, b) and b.all_distinct(setting => setting.0)
  require any setting in a { setting.0 == name and declaration.is_parsed(one, setting.1) }
  require any setting in b {
    setting.0 == name and declaration.is_parsed(other, setting.1)
  }

  require if one is :template(first) and other is :template(second) { first.below == second.below }

  claim is_same_body(one, other)
}

proof fn parses_in_any_order(written: Map<Id, Body>, settings: [(Text, Text)]) {
  require declaration.are_parsed(written, settings.sorted())

  claim declaration.are_parsed(written, settings)
}

proof fn extends_nothing(
  bodies: Map<Id, Body>,
  written: Map<Id, Body>,
  settings: [(Text, Text)],
  spellings: Spellings,
) {
  require declaration.are_parsed(written, settings)
    and declaration.are_respelled(bodies, written, spellings)

  claim every id, body in bodies {
    if body is :template(parsed) { parsed.below is none }
  } by {
    prove written.get(id) is some(original)
      and declaration.is_respelled(body, original, written, spellings)
  }
}

proof fn parses_all_the_same(
  one: Map<Id, Body>,
  other: Map<Id, Body>,
  a: [(Text, Text)],
  b: [(Text, Text)],
) {
  require are_same_settings(a, b) and b.all_distinct(setting => setting.0)
  require declaration.are_parsed(one, a) and declaration.are_parsed(other, b)

  claim are_same_bodies(one, other)
}

proof fn ranks_the_same(
  first: Ranking,
  second: Ranking,
  a: [Layer],
  b: [Layer],
  a_spellings: Spellings,
  b_spellings: Spellings,
) {
  require are_same_layers(a, b) and are_spelled_alike(a, b)
  require agree(a_spellings, b_spellings) and every layer in b { layer.declares_once(b_spellings) }
  require first.has_bodies_of(a, a_spellings)
    and layering.lists_declarers(first.declaring, a, a_spellings, 0)
  require second.has_bodies_of(b, b_spellings)
    and layering.lists_declarers(second.declaring, b, b_spellings, 0)

  claim every id: Id {
    first.bodies.has(id) == second.bodies.has(id)
      and layering.spelled(first.other_spellings, id)
        == layering.spelled(second.other_spellings, id)
      and if first.bodies.has(id) { is_same_body(first.bodies[id], second.bodies[id]) }
  } by {
    if declarers(a, a_spellings, id.name, 0).get(id.rank) is some(at) {
      same_body(id, first, second, a, b, a_spellings, b_spellings, at)
      name = layering.spelled(first.other_spellings, id)
      prove layering.is_body_of(second.bodies[id], id, name, b, b_spellings, at)
      if a[at].outside.has(name) {
        prove first.bodies[id] == second.bodies[id]
      } else {
        declares_the_same(first.bodies[id], second.bodies[id], name, a[at].settings, b[at].settings)
      }
    }
  }

  same_declarations(a, b, a_spellings, b_spellings)
}

proof fn ranks_by_standard(ranking: Ranking, layers: [Layer], spellings: Spellings) {
  require layering.are_standard(spellings, layers, true)
    and not layering.has_duplicates(layers, true)
  require ranking.has_bodies_of(layers, spellings)

  claim every id, body in ranking.bodies { is_standard(id.name, spellings) } by {
    at = layering.listed(ranking.declaring, id.name)[id.rank]
    name = layering.spelled(ranking.other_spellings, id)
    prove layering.is_body_of(body, id, name, layers, spellings, at)
    prove every other: Text {
      is_same(name, other, true) == (id.name == spellings.standard(other))
    } by {
      shares_standard(spellings, layers, at, name, other, true)
    }
  }
}

proof fn near_plain_answers(first: Resolved, second: Resolved, name: Text, declared: [Text]) {
  require agree(first.answers.spellings, second.answers.spellings)
  require every id: Id {
    is_near_at(id, first.answers.outcomes, second.answers.outcomes)
  }

  require every other in declared { second.answers.outcomes.has(Id { name: other }) }
  require every other: Text { first.names.has(other) == second.names.has(other) }
  require every id: Id {
    if first.answers.outcomes.get(id) is some(outcome) { names_winner(meaning.as_meaning(outcome)) }
  }

  claim report(first, name).is_like_where_declared(report(second, name), declared)

  same_texts(first.answers.outcomes, second.answers.outcomes)
  same_names(first.names, second.names)
  if first.failed_names() returns one and second.failed_names() returns other {
    same_names(one, other)
  }

  if first.get(name) fails _ and second.get(name) fails _ {
    id = Id { name: first.answers.spellings.standard(name) }
    near_failure_by_name(
      failure.explain(first.answers.outcomes, id),
      failure.explain(second.answers.outcomes, id),
      first.answers.outcomes,
      second.answers.outcomes,
      id,
      declared,
    )
  }
}

proof fn near_answers(first: ResolvedLayers, second: ResolvedLayers, name: Text) {
  require first.labels == second.labels and agree(first.answers.spellings, second.answers.spellings)
  require every id: Id {
    is_near_at(id, first.answers.outcomes, second.answers.outcomes)
  }

  require every id: Id {
    layering.spelled(first.other_spellings, id) == layering.spelled(second.other_spellings, id)
  }

  require every id: Id {
    second.answers.outcomes.has(id) == (id.rank < layering.listed(second.declaring, id.name).size)
  }

  require every other: Text {
    first.names.has(other) == second.names.has(other)
      and layering.listed(first.declaring, other) == layering.listed(second.declaring, other)
  }

  claim layered_report(first, name).is_like_where_labeled(layered_report(second, name))

  same_texts(first.answers.outcomes, second.answers.outcomes)
  same_names(first.names, second.names)
  if first.failed_names() returns one and second.failed_names() returns other {
    same_names(one, other)
  }

  prove every id: Id {
    is_unused(first.answers.outcomes, id) == is_unused(second.answers.outcomes, id)
  }

  if first.get(name) fails _ and second.get(name) fails _ {
    id = Id { name: first.answers.spellings.standard(name) }
    near_failure(
      failure.explain(first.answers.outcomes, id),
      failure.explain(second.answers.outcomes, id),
      first.answers.outcomes,
      second.answers.outcomes,
      id,
    )
  }
}

proof fn same_texts(a: Outcomes, b: Outcomes) {
  require every id: Id { is_near_at(id, a, b) }

  claim every name: Text {
    if a.winners.get(name) is some(:value(_)) or b.winners.get(name) is some(:value(_)) {
      a.winners.get(name) == b.winners.get(name)
    }
  } by {
    prove is_near_at(Id { name }, a, b)
  }
}

proof fn respells_settings(
  a: [(Text, Text)],
  b: [(Text, Text)],
  outside: Map<Text, Text>,
  options: Options,
  name: Text,
) {
  require options.loose_names and are_same_settings(a, b)

  claim if resolve(a, outside, options) returns first
      and resolve(b, outside, options) returns second {
    report(first, name).is_like_where_declared(report(second, name), given_names(b, outside))
  }

  if resolve(a, outside, options) returns first and resolve(b, outside, options) returns second {
    a_written = declaration.parse_all(a.sorted())
    b_written = declaration.parse_all(b.sorted())
    a_bodies = respell(a_written, first.answers.spellings)
    b_bodies = respell(b_written, second.answers.spellings)
    keeps_names(a, b)
    ignores_order(given_names(a, outside), given_names(b, outside))
    same_choice(first.answers.spellings, second.answers.spellings, given_names(a, outside), true)
    parses_in_any_order(a_written, a)
    parses_in_any_order(b_written, b)
    parses_all_the_same(a_written, b_written, a, b)
    respells_as_well(a_bodies, a_written, first.answers.spellings, second.answers.spellings)
    prove every given in given_names(b, outside) { is_standard(given, second.answers.spellings) }
    prove every id: Id {
      second.answers.outcomes.has(id) == (id.rank == 0 and given_names(b, outside).has(id.name))
    }

    respells_nearly(
      a_bodies, b_bodies, a_written, b_written, second.answers.spellings, outside,
      second.answers.outcomes,
    )
    near_outcomes(
      first.answers.outcomes, second.answers.outcomes, a_bodies, b_bodies, outside, options,
    )
    extends_nothing(a_bodies, a_written, a, first.answers.spellings)
    names_only_winners(first.answers.outcomes, a_bodies, outside, options)
    near_plain_answers(first, second, name, given_names(b, outside))
  }
}

proof fn respells_layers(a: [Layer], b: [Layer], options: Options, name: Text) {
  require options.loose_names and are_same_layers(a, b)

  claim if resolve_layers(a, options) returns first and resolve_layers(b, options) returns second {
    layered_report(first, name).is_like_where_labeled(layered_report(second, name))
  }

  if resolve_layers(a, options) returns first and resolve_layers(b, options) returns second {
    one = layering.rank(a, first.answers.spellings)
    other = layering.rank(b, second.answers.spellings)
    a_bodies = respell(one.bodies, first.answers.spellings)
    b_bodies = respell(other.bodies, second.answers.spellings)
    same_standard(first.answers.spellings, second.answers.spellings, a, b, true)
    same_declarations(a, b, first.answers.spellings, second.answers.spellings)
    ranks_the_same(one, other, a, b, first.answers.spellings, second.answers.spellings)
    ranks_by_standard(other, b, second.answers.spellings)
    respells_as_well(a_bodies, one.bodies, first.answers.spellings, second.answers.spellings)
    respells_nearly(
      a_bodies,
      b_bodies,
      one.bodies,
      other.bodies,
      second.answers.spellings,
      Map(),
      second.answers.outcomes,
    )
    near_outcomes(
      first.answers.outcomes,
      second.answers.outcomes,
      a_bodies,
      b_bodies,
      Map(),
      options,
    )
    near_answers(first, second, name)
  }
}
