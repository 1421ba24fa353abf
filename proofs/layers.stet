// Why two lists of layers that differ only in what doesn't matter have the same solution, and why
// an outside value that wins is kept.

part of proved

// A sum of amounts that aren't negative is no more than one that has all of its positive ones.
proof fn sum_is_within(some_ids: [Id], all_ids: [Id], amount: fn(Id) -> Int) {
  require some_ids.all_distinct(id => id)
  require every id in all_ids { amount(id) >= 0 }
  require every id in some_ids { amount(id) <= 0 or all_ids.has(id) }
  decreases some_ids.size

  claim some_ids.sum(amount) <= all_ids.sum(amount)

  first = some_ids.first() else return
  if all_ids.find(first) is some(at) {
    sum_is_within(some_ids[1..], all_ids.without(at), amount)
  } else {
    sum_is_within(some_ids[1..], all_ids, amount)
  }
}

proof fn same_total(outcomes: Outcomes, a: Map<Id, Body>, b: Map<Id, Body>) {
  require every id: Id {
    meaning.length_of(id, outcomes, a) == meaning.length_of(id, outcomes, b)
  }

  claim meaning.total_length(outcomes, a) == meaning.total_length(outcomes, b)

  sum_is_within(a.keys(), b.keys(), id => meaning.length_of(id, outcomes, a))
  sum_is_within(b.keys(), a.keys(), id => meaning.length_of(id, outcomes, a))
}

proof fn keeps_solution(
  outcomes: Outcomes,
  a: Map<Id, Body>,
  b: Map<Id, Body>,
  outside: Map<Text, Text>,
  options: Options,
) {
  require meaning.is_solution(outcomes, a, outside, options)
  require every id: Id {
    a.has(id) == b.has(id) and (is_unused(outcomes, id) or a.get(id) == b.get(id))
  }

  claim meaning.is_solution(outcomes, b, outside, options)
  claim meaning.total_length(outcomes, a) == meaning.total_length(outcomes, b)

  same_total(outcomes, a, b)
}

proof fn is_only_solution(a: Outcomes, b: Outcomes, bodies: Map<Id, Body>, options: Options) {
  require meaning.is_solution(a, bodies, Map(), options)
    and meaning.is_solution(b, bodies, Map(), options)
  require declaration.is_linked(bodies)

  claim every id: Id { a.get(id) == b.get(id) }
  claim meaning.total_length(a, bodies) == meaning.total_length(b, bodies)

  same_outcomes(a, b, bodies, Map(), options)
}

proof fn counts_duplicates(layer: Layer) {
  claim layer.has_repeats() == any setting in layer.settings { layer.count_of(setting.0) > 1 }
}

proof fn same_duplicates(a: Layer, b: Layer, is_loose: Bool) {
  require has_same_names(a, b)

  claim a.has_duplicates(is_loose) == b.has_duplicates(is_loose) and has_same_spellings(a, b)
  claim every name: Text {
    a.is_duplicate(name, is_loose) == b.is_duplicate(name, is_loose)
  }

  counts_duplicates(a)
  prove has_same_spellings(a, b)
  ignores_order(a.names(), b.names())
}

proof fn same_layout(a: [Layer], b: [Layer], is_loose: Bool) {
  require are_alike(a, b)

  claim every at in 0..a.size {
    a[at].has_duplicates(is_loose) == b[at].has_duplicates(is_loose)
      and has_same_spellings(a[at], b[at])
  } by {
    same_duplicates(a[at], b[at], is_loose)
  }

  claim layering.has_duplicates(a, is_loose) == layering.has_duplicates(b, is_loose)
}

proof fn declares_alike(a: Layer, b: Layer, a_spellings: Spellings, b_spellings: Spellings) {
  require has_same_spellings(a, b) and agree(a_spellings, b_spellings)

  claim every name: Text {
    a.has_template(name, a_spellings) == b.has_template(name, b_spellings)
      and a.declares(name, a_spellings) == b.declares(name, b_spellings)
  }
}

proof fn same_declarations(a: [Layer], b: [Layer], a_spellings: Spellings, b_spellings: Spellings) {
  require are_spelled_alike(a, b) and agree(a_spellings, b_spellings)

  claim every name: Text {
    layering.is_setting(a, a_spellings, name) == layering.is_setting(b, b_spellings, name)
  }

  claim every name: Text {
    declarers(a, a_spellings, name, 0) == declarers(b, b_spellings, name, 0)
  }

  prove every at in 0..a.size {
    every name: Text {
      a[at].has_template(name, a_spellings) == b[at].has_template(name, b_spellings)
        and a[at].declares(name, a_spellings) == b[at].declares(name, b_spellings)
    }
  } by {
    declares_alike(a[at], b[at], a_spellings, b_spellings)
  }
}

proof fn highest_is_first(layers: [Layer], spellings: Spellings, name: Text, at: Int, lowest: Int) {
  require 0 <= at < layers.size and layers[at].declares(name, spellings) and lowest >= 0
  require every higher in at + 1..layers.size { not layers[higher].declares(name, spellings) }
  decreases max(layers.size - lowest, 0)

  claim if lowest > at {
    declarers(layers, spellings, name, lowest).size == 0
  } else {
    declarers(layers, spellings, name, lowest).first() == at
  }

  if lowest < layers.size { highest_is_first(layers, spellings, name, at, lowest + 1) }
}

proof fn same_refusal(
  one: DuplicatesInLayer,
  other: DuplicatesInLayer,
  a: [Layer],
  b: [Layer],
  is_loose: Bool,
) {
  require are_alike(a, b) and one.is_about(a, is_loose) and other.is_about(b, is_loose)

  claim one == other

  same_layout(a, b, is_loose)
  at = a.find_where(layer => layer.has_duplicates(is_loose)) else never
  same_duplicates(a[at], b[at], is_loose)
  same_names(one.names, other.names)
}

proof fn same_body(
  id: Id,
  first: Ranking,
  second: Ranking,
  a: [Layer],
  b: [Layer],
  a_spellings: Spellings,
  b_spellings: Spellings,
  at: Int,
) {
  require are_spelled_alike(a, b) and 0 <= at < a.size and agree(a_spellings, b_spellings)
  require b[at].declares_once(b_spellings)
    and layering.is_setting(a, a_spellings, id.name) == layering.is_setting(b, b_spellings, id.name)
  require first.bodies.get(id) is some(body)
    and layering.is_body_of(
      body,
      id,
      layering.spelled(first.other_spellings, id),
      a,
      a_spellings,
      at,
    )
  require second.bodies.get(id) is some(body)
    and layering.is_body_of(
      body,
      id,
      layering.spelled(second.other_spellings, id),
      b,
      b_spellings,
      at,
    )

  spec name = layering.spelled(first.other_spellings, id)
  claim name == layering.spelled(second.other_spellings, id)
  claim if has_same_text(a[at], b[at], name) { first.bodies.get(id) == second.bodies.get(id) }

  prove a[at].outside.has(name) or names_of(a[at].settings).has(name)
  prove b[at].names().has(name) and b[at].names().has(layering.spelled(second.other_spellings, id))
}

proof fn ranks_alike(
  outcomes: Outcomes,
  first: Ranking,
  second: Ranking,
  a: [Layer],
  b: [Layer],
  a_spellings: Spellings,
  b_spellings: Spellings,
) {
  require are_spelled_alike(a, b) and differ_only_where_unused(a, b, a_spellings, outcomes)
  require agree(a_spellings, b_spellings) and every layer in b { layer.declares_once(b_spellings) }
  require first.has_bodies_of(a, a_spellings)
    and layering.lists_declarers(first.declaring, a, a_spellings, 0)
  require second.has_bodies_of(b, b_spellings)
    and layering.lists_declarers(second.declaring, b, b_spellings, 0)

  claim every id: Id {
    first.bodies.has(id) == second.bodies.has(id)
      and layering.spelled(first.other_spellings, id)
        == layering.spelled(second.other_spellings, id)
      and (is_unused(outcomes, id) or first.bodies.get(id) == second.bodies.get(id))
  } by {
    if declarers(a, a_spellings, id.name, 0).get(id.rank) is some(at) {
      same_body(id, first, second, a, b, a_spellings, b_spellings, at)
    }
  }

  same_declarations(a, b, a_spellings, b_spellings)
}

proof fn same_winners(a: Outcomes, b: Outcomes) {
  require every id: Id { a.get(id) == b.get(id) }

  claim every name: Text { a.winners.get(name) == b.winners.get(name) } by {
    prove a.get(Id { name }) == b.get(Id { name })
  }
}

proof fn same_answers(first: ResolvedLayers, second: ResolvedLayers, name: Text) {
  require every id: Id {
    first.answers.outcomes.get(id) == second.answers.outcomes.get(id)
  }

  require first.labels == second.labels and agree(first.answers.spellings, second.answers.spellings)
  require every id: Id {
    layering.spelled(first.other_spellings, id) == layering.spelled(second.other_spellings, id)
  }

  require every other: Text {
    first.names.has(other) == second.names.has(other)
      and layering.listed(first.declaring, other) == layering.listed(second.declaring, other)
  }

  claim layered_report(first, name) == layered_report(second, name)

  same_winners(first.answers.outcomes, second.answers.outcomes)
  same_names(first.names, second.names)
  if first.failed_names() returns one and second.failed_names() returns other {
    same_names(one, other)
  }

  if first.get(name) fails one and second.get(name) fails other {
    id = Id { name: first.answers.spellings.standard(name) }
    same_failure(
      failure.explain(first.answers.outcomes, id),
      failure.explain(second.answers.outcomes, id),
      first.answers.outcomes,
      second.answers.outcomes,
      id,
    )
    prove one.chain == other.chain
  }
}

proof fn solves_alike(a: [Layer], b: [Layer], options: Options, outcomes: Outcomes, name: Text) {
  require are_alike(a, b) and have_same_used_texts(a, b, options, outcomes)

  claim not (resolve_layers(a, options) returns _ and resolve_layers(b, options) fails _)
  claim not (resolve_layers(a, options) fails _ and resolve_layers(b, options) returns _)
  claim if resolve_layers(a, options) fails first and resolve_layers(b, options) fails second {
    first == second
  }

  claim if resolve_layers(a, options) returns first and resolve_layers(b, options) returns second {
    layered_report(first, name) == layered_report(second, name)
  }

  same_layout(a, b, options.loose_names)
  if resolve_layers(a, options) fails DuplicatesInLayer(one)
      and resolve_layers(b, options) fails DuplicatesInLayer(other) {
    same_refusal(one, other, a, b, options.loose_names)
  }

  // What solves `a` solves `b` too, with the same total, and each has only one solution.
  if not layering.has_duplicates(a, options.loose_names)
      and layering.highest_spellings(a, options.loose_names) returns a_spellings
      and layering.highest_spellings(b, options.loose_names) returns b_spellings
      and layering.rank(a, a_spellings) returns a_ranking
      and layering.rank(b, b_spellings) returns b_ranking
      and respell(a_ranking.bodies, a_spellings) returns one
      and respell(b_ranking.bodies, b_spellings) returns other {
    same_standard(a_spellings, b_spellings, a, b, options.loose_names)
    same_declarations(a, b, a_spellings, b_spellings)
    ranks_alike(outcomes, a_ranking, b_ranking, a, b, a_spellings, b_spellings)
    respells_alike(one, other, a_ranking.bodies, b_ranking.bodies, a_spellings, b_spellings)
    keeps_solution(outcomes, one, other, Map(), options)
    if resolve_layers(a, options) returns first {
      is_only_solution(first.answers.outcomes, outcomes, one, options)
    }

    if resolve_layers(b, options) returns second {
      is_only_solution(second.answers.outcomes, outcomes, other, options)
      if resolve_layers(a, options) returns first { same_answers(first, second, name) }
    }
  }
}

proof fn keeps_outside_value(
  layers: [Layer],
  options: Options,
  at: Size,
  name: Text,
  asked: Text,
  text: Text,
) {
  require at < layers.size and layers[at].outside.get(name) == text
  require is_same(name, asked, options.loose_names)
  require every higher in at + 1..layers.size {
    not has_name(layers[higher].names(), asked, options.loose_names)
  }

  require text.size <= options.max_length or every layer in layers {
    not has_name(names_of(layer.settings), asked, options.loose_names)
  }

  claim if resolve_layers(layers, options) returns resolved { resolved.get(asked) == text }

  if resolve_layers(layers, options) returns resolved {
    spellings = resolved.answers.spellings
    id = Id { name: spellings.standard(asked) }
    ranking = layering.rank(layers, spellings)
    matches_by_standard(spellings, layers, asked, options.loose_names)
    prove layers[at].names().has(name)
    highest_is_first(layers, spellings, id.name, at, 0)
    body = ranking.bodies.get(id) else never
    own = layering.spelled(ranking.other_spellings, id)
    prove layering.is_body_of(body, id, own, layers, spellings, at)
    prove layers[at].names().has(own) and own == name
    kept = respell(ranking.bodies, spellings).get(id) else never
    prove kept == body
    prove meaning.is_right(id, kept, resolved.answers.outcomes, options)
  }
}
