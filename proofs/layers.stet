// Why two lists of layers that differ only in what doesn't matter have the same solution.

part of proved

// A sum of amounts that aren't negative is no more than one that has all of its positive ones.
proof fn sum_is_within(some_ids: [Id], all_ids: [Id], amount: fn(Id) -> Int) {
  require some_ids.all_distinct(id => id)
  require every id in all_ids { amount(id) >= 0 }
  require every id in some_ids { amount(id) <= 0 or all_ids.has(id) }
  decreases some_ids.size

  claim some_ids.sum(amount) <= all_ids.sum(amount)

  first = some_ids.first() else return
  if all_ids.find(first) is some(at) {
    sum_is_within(some_ids[1..], all_ids.without(at), amount)
  } else {
    sum_is_within(some_ids[1..], all_ids, amount)
  }
}

proof fn same_total(outcomes: Outcomes, a: Map<Id, Body>, b: Map<Id, Body>) {
  require every id: Id {
    meaning.length_of(id, outcomes, a) == meaning.length_of(id, outcomes, b)
  }

  claim meaning.total_length(outcomes, a) == meaning.total_length(outcomes, b)

  sum_is_within(a.keys(), b.keys(), id => meaning.length_of(id, outcomes, a))
  sum_is_within(b.keys(), a.keys(), id => meaning.length_of(id, outcomes, a))
}

proof fn keeps_solution(outcomes: Outcomes, a: Map<Id, Body>, b: Map<Id, Body>, options: Options) {
  require meaning.is_solution(outcomes, a, Map(), options)
  require every id: Id {
    a.has(id) == b.has(id) and (is_unused(outcomes, id) or a.get(id) == b.get(id))
  }

  claim meaning.is_solution(outcomes, b, Map(), options)
  claim meaning.total_length(outcomes, a) == meaning.total_length(outcomes, b)

  same_total(outcomes, a, b)
}

proof fn is_only_solution(a: Outcomes, b: Outcomes, bodies: Map<Id, Body>, options: Options) {
  require meaning.is_solution(a, bodies, Map(), options)
    and meaning.is_solution(b, bodies, Map(), options)
  require declaration.is_linked(bodies)

  claim every id: Id { a.get(id) == b.get(id) }
  claim meaning.total_length(a, bodies) == meaning.total_length(b, bodies)

  same_outcomes(a, b, bodies, Map(), options)
}

proof fn counts_duplicates(layer: Layer) {
  claim layer.has_duplicates() == any setting in layer.settings { layer.count_of(setting.0) > 1 }
}

proof fn same_duplicates(a: Layer, b: Layer) {
  require has_same_names(a, b)

  claim a.has_duplicates() == b.has_duplicates()
  claim every name: Text {
    a.has_template(name) == b.has_template(name) and a.count_of(name) == b.count_of(name)
  }

  counts_duplicates(a)
}

proof fn same_layout(a: [Layer], b: [Layer]) {
  require are_alike(a, b)

  claim every at in 0..a.size { a[at].has_duplicates() == b[at].has_duplicates() }
  claim layering.has_duplicates(a) == layering.has_duplicates(b)
  claim every name: Text { layering.is_setting(a, name) == layering.is_setting(b, name) }
  claim every name: Text { declarers(a, name, 0) == declarers(b, name, 0) }

  prove every at in 0..a.size {
    a[at].has_duplicates() == b[at].has_duplicates()
      and every name: Text { a[at].has_template(name) == b[at].has_template(name) }
  } by {
    same_duplicates(a[at], b[at])
  }

  prove every name: Text { declarers(a, name, 0) == declarers(b, name, 0) } by {
    same_declarers(a, b, name, 0)
  }
}

proof fn same_declarers(a: [Layer], b: [Layer], name: Text, lowest: Int) {
  require a.size == b.size
    and every at in 0..a.size { a[at].declares(name) == b[at].declares(name) }
  decreases max(a.size - lowest, 0)

  claim declarers(a, name, lowest) == declarers(b, name, lowest)

  if lowest < a.size { same_declarers(a, b, name, lowest + 1) }
}

proof fn highest_is_first(layers: [Layer], name: Text, at: Int, lowest: Int) {
  require 0 <= at < layers.size and layers[at].declares(name) and lowest >= 0
  require every higher in at + 1..layers.size { not layers[higher].declares(name) }
  decreases max(layers.size - lowest, 0)

  claim if lowest > at {
    declarers(layers, name, lowest).size == 0
  } else {
    declarers(layers, name, lowest).first() == at
  }

  if lowest < layers.size { highest_is_first(layers, name, at, lowest + 1) }
}

proof fn same_refusal(one: DuplicatesInLayer, other: DuplicatesInLayer, a: [Layer], b: [Layer]) {
  require are_alike(a, b) and one.is_about(a) and other.is_about(b)

  claim one == other

  same_layout(a, b)
  same_names(one.names, other.names)
}

proof fn same_body(one: Body, other: Body, id: Id, a: [Layer], b: [Layer], at: Int) {
  require are_alike(a, b) and 0 <= at < a.size and has_same_text(a[at], b[at], id.name)
  require not b[at].has_duplicates()
    and layering.is_setting(a, id.name) == layering.is_setting(b, id.name)
  require layering.is_body_of(one, id, a, at) and layering.is_body_of(other, id, b, at)

  claim one == other
}

proof fn solves_both(
  outcomes: Outcomes,
  first: Ranking,
  second: Ranking,
  a: [Layer],
  b: [Layer],
  options: Options,
) {
  require are_alike(a, b)
    and differ_only_where_unused(a, b, outcomes)
    and not layering.has_duplicates(b)
  require first.has_bodies_of(a) and layering.lists_declarers(first.declaring, a, 0)
  require second.has_bodies_of(b) and layering.lists_declarers(second.declaring, b, 0)
  require meaning.is_solution(outcomes, first.bodies, Map(), options)

  claim meaning.is_solution(outcomes, second.bodies, Map(), options)
  claim meaning.total_length(outcomes, first.bodies)
    == meaning.total_length(outcomes, second.bodies)

  same_layout(a, b)
  prove every id: Id {
    first.bodies.has(id) == second.bodies.has(id)
      and (is_unused(outcomes, id) or first.bodies.get(id) == second.bodies.get(id))
  } by {
    if declarers(a, id.name, 0).get(id.rank) is some(at) and not is_unused(outcomes, id) {
      same_body(first.bodies[id], second.bodies[id], id, a, b, at)
    }
  }

  keeps_solution(outcomes, first.bodies, second.bodies, options)
}

proof fn same_winners(a: Outcomes, b: Outcomes) {
  require every id: Id { a.get(id) == b.get(id) }

  claim every name: Text { a.winners.get(name) == b.winners.get(name) } by {
    prove a.get(Id { name }) == b.get(Id { name })
  }
}

proof fn same_answers(first: ResolvedLayers, second: ResolvedLayers, name: Text) {
  require every id: Id { first.outcomes.get(id) == second.outcomes.get(id) }
  require first.labels == second.labels
  require every other: Text {
    first.names.has(other) == second.names.has(other)
      and layering.listed(first.declaring, other) == layering.listed(second.declaring, other)
  }

  claim tell_the_same(first, second, name)

  same_winners(first.outcomes, second.outcomes)
  same_names(first.names, second.names)
  if first.failed_names() returns one and second.failed_names() returns other {
    same_names(one, other)
  }

  if first.get(name) fails one and second.get(name) fails other {
    id = Id { name }
    same_failure(
      failure.explain(first.outcomes, id),
      failure.explain(second.outcomes, id),
      first.outcomes,
      second.outcomes,
      id,
    )
    prove one.chain == other.chain
  }
}

proof fn reordered_is_alike(a: Layer, b: Layer) {
  require is_reordered(a, b)

  claim has_same_names(a, b) and every name: Text { has_same_text(a, b, name) }
}
