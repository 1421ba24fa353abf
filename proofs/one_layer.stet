// Why one layer has the same solution as `resolve` finds, if no template names its own setting.

part of proved

proof fn ignores_below(
  pieces: [Piece],
  below: Id,
  at: Int,
  done: Partial,
  outcomes: Outcomes,
  options: Options,
) {
  require not mentions(pieces, below.name)
  decreases max(pieces.size - at, 0)

  claim meaning.of_rest(pieces, below, at, done, outcomes, options)
    == meaning.of_rest(pieces, none, at, done, outcomes, options)

  if pieces.get(at) is some(piece) {
    next = at + stride(piece, none, outcomes, options)
    ignores_below(pieces, below, next, with_piece(done, piece, none, outcomes), outcomes, options)
  }
}

// `layered` has each outside value as a body, and otherwise one that means what `flat`'s does.
spec fn is_like_flat(
  id: Id,
  layered: Map<Id, Body>,
  flat: Map<Id, Body>,
  outside: Map<Text, Text>,
  outcomes: Outcomes,
  options: Options,
) -> Bool {
  if id.rank == 0 and outside.get(id.name) is some(text) {
    return not flat.has(id) and layered.get(id) is some(:outside(given)) and given == text
  }

  plain = flat.get(id) else return not layered.has(id)
  id.rank == 0
    and layered.get(id) is some(body)
    and (body is :template(_)) == (plain is :template(_))
    and meaning.of_body(body, outcomes, options) == meaning.of_body(plain, outcomes, options)
}

proof fn ranks_like_flat(
  id: Id,
  layer: Layer,
  ranking: Ranking,
  flat: Map<Id, Body>,
  outcomes: Outcomes,
  options: Options,
) {
  require not layer.has_duplicates() and not extends_any(layer)
  require ranking.has_bodies_of([layer]) and layering.lists_declarers(ranking.declaring, [layer], 0)
  require placeholders.are_parsed(flat, layer.settings)

  claim is_like_flat(id, ranking.bodies, flat, layer.outside, outcomes, options)

  prove layering.listed(ranking.declaring, id.name)
    == if layer.declares(id.name) { [0] } else { [] }

  body = ranking.bodies.get(id) else return
  prove layering.is_body_of(body, id, [layer], 0)
  if body is :template(parsed) and parsed.below is some(below) {
    ignores_below(parsed.pieces, below, 0, Partial { text: [], depth: 0 }, outcomes, options)
  }
}

proof fn solves_like_flat(
  layer: Layer,
  ranking: Ranking,
  flat: Map<Id, Body>,
  outcomes: Outcomes,
  options: Options,
) {
  require not layer.has_duplicates() and not extends_any(layer)
  require ranking.has_bodies_of([layer]) and layering.lists_declarers(ranking.declaring, [layer], 0)
  require placeholders.are_parsed(flat, layer.settings)

  claim meaning.is_solution(outcomes, ranking.bodies, Map(), options)
    == meaning.is_solution(outcomes, flat, layer.outside, options)
  claim meaning.total_length(outcomes, ranking.bodies) == meaning.total_length(outcomes, flat)

  prove every id: Id {
    is_like_flat(id, ranking.bodies, flat, layer.outside, outcomes, options)
  } by {
    ranks_like_flat(id, layer, ranking, flat, outcomes, options)
  }

  same_total(outcomes, ranking.bodies, flat)
}

proof fn same_apart_from_labels(plain: Resolved, layered: ResolvedLayers, name: Text) {
  require every id: Id { plain.outcomes.get(id) == layered.outcomes.get(id) }
  require every other: Text { plain.names.has(other) == layered.names.has(other) }

  claim differ_only_in_labels(plain, layered, name)

  same_winners(plain.outcomes, layered.outcomes)
  same_names(plain.names, layered.names)
  if plain.failed_names() returns one and layered.failed_names() returns other {
    same_names(one, other)
  }

  if plain.get(name) fails _ and layered.get(name) fails _ {
    id = Id { name }
    same_failure(
      failure.explain(plain.outcomes, id),
      failure.explain(layered.outcomes, id),
      plain.outcomes,
      layered.outcomes,
      id,
    )
  }
}
