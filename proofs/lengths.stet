// Why no setting's text is longer than `max_length`.

part of proved

proof fn is_within_limits(
  outcomes: Outcomes,
  bodies: Map<Id, Body>,
  outside: Map<Text, Text>,
  options: Options,
  id: Id,
) {
  require meaning.is_solution(outcomes, bodies, outside, options)

  claim if outcomes.get(id) is some(:value(value)) {
    value.depth <= options.max_depth
      and (value.text.size <= options.max_length
        or outside.has(id.name)
        or bodies.get(id) is some(:outside(_)))
  }
}

proof fn limits_text(
  settings: [(Text, Text)],
  outside: Map<Text, Text>,
  options: Options,
  name: Text,
) {
  require not has_name(outside.keys(), name, options.loose_names)

  claim if resolve(settings, outside, options) returns resolved
      and resolved.get(name) returns text {
    text.size <= options.max_length
  }

  if resolve(settings, outside, options) returns resolved {
    is_within_limits(
      resolved.answers.outcomes,
      respell(declaration.parse_all(settings.sorted()), resolved.answers.spellings),
      outside,
      options,
      Id { name: resolved.answers.spellings.standard(name) },
    )
  }
}

proof fn limits_layered_text(layers: [Layer], options: Options, name: Text) {
  require any layer in layers {
    has_name(names_of(layer.settings), name, options.loose_names)
  }

  claim if resolve_layers(layers, options) returns resolved and resolved.get(name) returns text {
    text.size <= options.max_length
  }

  if resolve_layers(layers, options) returns resolved {
    id = Id { name: resolved.answers.spellings.standard(name) }
    ranking = layering.rank(layers, resolved.answers.spellings)
    matches_by_standard(resolved.answers.spellings, layers, name, options.loose_names)
    prove layering.is_setting(layers, resolved.answers.spellings, id.name)
    prove ranking.bodies.get(id) is not some(:outside(_))
    is_within_limits(
      resolved.answers.outcomes,
      respell(ranking.bodies, resolved.answers.spellings),
      Map(),
      options,
      id,
    )
  }
}
