// Why one layer has the same solution as `resolve` finds, if no template names its own setting.

part of proved

proof fn ignores_below(
  pieces: [Piece],
  below: Id,
  at: Int,
  done: Partial,
  outcomes: Outcomes,
  options: Options,
) {
  require not mentions(pieces, below.name, false)
  decreases max(pieces.size - at, 0)

  claim meaning.of_rest(pieces, below, at, done, outcomes, options)
    == meaning.of_rest(pieces, none, at, done, outcomes, options)

  if pieces.get(at) is some(piece) {
    next = at + stride(piece, none, outcomes, options)
    ignores_below(pieces, below, next, with_piece(done, piece, none, outcomes), outcomes, options)
  }
}

// `layered` has each outside value as a body, and otherwise one that means what `flat`'s does.
spec fn is_like_flat(
  id: Id,
  layered: Map<Id, Body>,
  flat: Map<Id, Body>,
  outside: Map<Text, Text>,
  outcomes: Outcomes,
  options: Options,
) -> Bool {
  if id.rank == 0 and outside.get(id.name) is some(text) {
    return not flat.has(id) and layered.get(id) is some(:outside(given)) and given == text
  }

  plain = flat.get(id) else return not layered.has(id)
  id.rank == 0
    and layered.get(id) is some(body)
    and (body is :template(_)) == (plain is :template(_))
    and meaning.of_body(body, outcomes, options) == meaning.of_body(plain, outcomes, options)
}

proof fn chooses_like_flat(layer: Layer, spellings: Spellings, is_loose: Bool) {
  require layering.are_standard(spellings, [layer], is_loose)

  claim spellings.is_chosen_from(layer.names(), is_loose)
}

// A lone layer's names are all standard.
proof fn keeps_spellings(layer: Layer, spellings: Spellings, ranking: Ranking) {
  require ranking.has_bodies_of([layer], spellings)
  require every name in layer.names() { spellings.standard(name) == name }

  claim every id: Id { layering.spelled(ranking.other_spellings, id) == id.name }
  claim every name: Text {
    layering.is_setting([layer], spellings, name)
        == layer.settings.any(setting => setting.0 == name)
      and layer.declares(name, spellings) == layer.names().has(name)
  }
}

// `ranked` is the bodies that `resolve_layers` expands for the layer, and `flat` those of
// `resolve`.
spec fn are_from_layer(
  layer: Layer,
  spellings: Spellings,
  ranking: Ranking,
  ranked: Map<Id, Body>,
  written: Map<Id, Body>,
  flat: Map<Id, Body>,
  is_loose: Bool,
) -> Bool {
  not layer.has_repeats()
    and not extends_any(layer, is_loose)
    and (every name in layer.names() { spellings.standard(name) == name })
    and (every name: Text { is_same(spellings.standard(name), name, is_loose) })
    and ranking.has_bodies_of([layer], spellings)
    and layering.lists_declarers(ranking.declaring, [layer], spellings, 0)
    and declaration.are_parsed(written, layer.settings)
    and declaration.are_respelled(ranked, ranking.bodies, spellings)
    and declaration.are_respelled(flat, written, spellings)
}

proof fn ranks_like_flat(
  id: Id,
  layer: Layer,
  spellings: Spellings,
  ranking: Ranking,
  ranked: Map<Id, Body>,
  written: Map<Id, Body>,
  flat: Map<Id, Body>,
  outcomes: Outcomes,
  options: Options,
) {
  require are_from_layer(layer, spellings, ranking, ranked, written, flat, options.loose_names)

  claim is_like_flat(id, ranked, flat, layer.outside, outcomes, options)

  keeps_spellings(layer, spellings, ranking)
  prove layering.listed(ranking.declaring, id.name)
    == if layer.declares(id.name, spellings) { [0] } else { [] }

  body = ranking.bodies.get(id) else return
  prove layering.is_body_of(body, id, id.name, [layer], spellings, 0)
  if body is :template(parsed) and parsed.below is some(below) {
    prove written.get(id) is some(:template(plain)) and plain.pieces == parsed.pieces
    pieces = respelled(parsed.pieces, spellings, none)
    prove respelled(parsed.pieces, spellings, below) == pieces
    ignores_below(pieces, below, 0, Partial { text: [], depth: 0 }, outcomes, options)
  }
}

proof fn solves_like_flat(
  layer: Layer,
  spellings: Spellings,
  ranking: Ranking,
  ranked: Map<Id, Body>,
  written: Map<Id, Body>,
  flat: Map<Id, Body>,
  outcomes: Outcomes,
  options: Options,
) {
  require are_from_layer(layer, spellings, ranking, ranked, written, flat, options.loose_names)

  claim meaning.is_solution(outcomes, ranked, Map(), options)
    == meaning.is_solution(outcomes, flat, layer.outside, options)
  claim meaning.total_length(outcomes, ranked) == meaning.total_length(outcomes, flat)

  prove every id: Id {
    is_like_flat(id, ranked, flat, layer.outside, outcomes, options)
  } by {
    ranks_like_flat(id, layer, spellings, ranking, ranked, written, flat, outcomes, options)
  }

  same_total(outcomes, ranked, flat)
}

proof fn same_apart_from_labels(plain: Resolved, layered: ResolvedLayers, name: Text) {
  require every id: Id {
    plain.answers.outcomes.get(id) == layered.answers.outcomes.get(id)
  }

  require every other: Text { plain.names.has(other) == layered.names.has(other) }
  require agree(plain.answers.spellings, layered.answers.spellings)
  require every id: Id { layering.spelled(layered.other_spellings, id) == id.name }

  claim report(plain, name) == layered_report(layered, name).without_layers()

  same_winners(plain.answers.outcomes, layered.answers.outcomes)
  same_names(plain.names, layered.names)
  if plain.failed_names() returns one and layered.failed_names() returns other {
    same_names(one, other)
  }

  if plain.get(name) fails _ and layered.get(name) fails _ {
    id = Id { name: plain.answers.spellings.standard(name) }
    same_failure(
      failure.explain(plain.answers.outcomes, id),
      failure.explain(layered.answers.outcomes, id),
      plain.answers.outcomes,
      layered.answers.outcomes,
      id,
    )
  }
}

proof fn answers_like_flat(layer: Layer, options: Options, name: Text) {
  require not extends_any(layer, options.loose_names)

  claim not (resolve(layer.settings, layer.outside, options) returns _
    and resolve_layers([layer], options) fails _)
  claim not (resolve(layer.settings, layer.outside, options) fails _
    and resolve_layers([layer], options) returns _)
  claim if resolve(layer.settings, layer.outside, options) fails first
      and resolve_layers([layer], options) fails second {
    match first {
      DuplicateNames(one) => second is DuplicatesInLayer(other) and one.names == other.names
      TotalTooLong(one) => second is TotalTooLong(other) and one == other
    }
  }

  claim if resolve(layer.settings, layer.outside, options) returns plain
      and resolve_layers([layer], options) returns layered {
    report(plain, name) == layered_report(layered, name).without_layers()
  }

  if resolve(layer.settings, layer.outside, options) fails DuplicateNames(one)
      and resolve_layers([layer], options) fails DuplicatesInLayer(other) {
    same_names(one.names, other.names)
  }

  if not layer.has_duplicates(options.loose_names)
      and layering.highest_spellings([layer], options.loose_names) returns spellings
      and layering.rank([layer], spellings) returns ranking
      and respell(ranking.bodies, spellings) returns ranked
      and spelling.as_declared(
        names_of(layer.settings.sorted()),
        layer.outside,
        options.loose_names,
      ) returns flat_spellings
      and declaration.parse_all(layer.settings.sorted()) returns written
      and respell(written, flat_spellings) returns flat {
    ignores_order(names_of(layer.settings.sorted()) + layer.outside.keys(), layer.names())
    chooses_like_flat(layer, spellings, options.loose_names)
    same_choice(spellings, flat_spellings, layer.names(), options.loose_names)
    respells_as_well(flat, written, flat_spellings, spellings)
    prove are_from_layer(layer, spellings, ranking, ranked, written, flat, options.loose_names)
    if resolve_layers([layer], options) returns layered {
      solves_like_flat(
        layer, spellings, ranking, ranked, written, flat, layered.answers.outcomes, options,
      )
    }

    if resolve(layer.settings, layer.outside, options) returns plain {
      solves_like_flat(
        layer, spellings, ranking, ranked, written, flat, plain.answers.outcomes, options,
      )
      if resolve_layers([layer], options) returns layered {
        is_only_solution(plain.answers.outcomes, layered.answers.outcomes, ranked, options)
        keeps_spellings(layer, spellings, ranking)
        same_apart_from_labels(plain, layered, name)
      }
    }
  }
}
