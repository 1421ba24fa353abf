// Why the order of outside values, and of the names in a layer, changes nothing.

part of proved

proof fn reordered_is_alike(a: Layer, b: Layer) {
  require is_reordered(a, b)

  claim has_same_names(a, b) and every name: Text { has_same_text(a, b, name) }
}

proof fn reorders_outside(
  settings: [(Text, Text)],
  a: Map<Text, Text>,
  b: Map<Text, Text>,
  options: Options,
  name: Text,
) {
  require a == b

  claim not (resolve(settings, a, options) fails _ and resolve(settings, b, options) returns _)
  claim if resolve(settings, a, options) fails first
      and resolve(settings, b, options) fails second {
    first == second
  }

  claim if resolve(settings, a, options) returns first
      and resolve(settings, b, options) returns second {
    report(first, name) == report(second, name)
  }

  ignores_order(given_names(settings, a), given_names(settings, b))
  if resolve(settings, a, options) fails DuplicateNames(first)
      and resolve(settings, b, options) fails DuplicateNames(second) {
    same_names(first.names, second.names)
  }

  // What solves the settings for one Map solves them for the other, so neither is refused alone.
  if resolve(settings, b, options) returns resolved
      and spelling.as_declared(
        names_of(settings.sorted()),
        a,
        options.loose_names,
      ) returns spellings
      and declaration.parse_all(settings.sorted()) returns written
      and respell(written, spellings) returns bodies {
    others = respell(written, resolved.answers.spellings)
    ignores_order(names_of(settings.sorted()) + a.keys(), given_names(settings, b))
    same_choice(
      spellings,
      resolved.answers.spellings,
      given_names(settings, b),
      options.loose_names,
    )
    respells_alike(bodies, others, written, written, spellings, resolved.answers.spellings)
    keeps_solution(resolved.answers.outcomes, others, bodies, b, options)
    prove meaning.is_solution(resolved.answers.outcomes, bodies, a, options)
    prove not meaning.is_over_total(bodies, a, options)
    if resolve(settings, a, options) returns first {
      same_outcomes(first.answers.outcomes, resolved.answers.outcomes, bodies, a, options)
    }
  }

  if resolve(settings, a, options) returns first and resolve(settings, b, options) returns second {
    prove agree(first.answers.spellings, second.answers.spellings)
    same_winners(first.answers.outcomes, second.answers.outcomes)
    if first.failed_names() returns one and second.failed_names() returns other {
      same_names(one, other)
    }

    if first.get(name) fails _ {
      id = Id { name: first.answers.spellings.standard(name) }
      same_failure(
        failure.explain(first.answers.outcomes, id),
        failure.explain(second.answers.outcomes, id),
        first.answers.outcomes,
        second.answers.outcomes,
        id,
      )
    }
  }
}

proof fn reorders_layers(a: [Layer], b: [Layer], options: Options, name: Text) {
  require a.size == b.size and every at in 0..a.size { is_reordered(a[at], b[at]) }

  claim not (resolve_layers(a, options) returns _ and resolve_layers(b, options) fails _)
  claim if resolve_layers(a, options) fails first and resolve_layers(b, options) fails second {
    first == second
  }

  claim if resolve_layers(a, options) returns first and resolve_layers(b, options) returns second {
    layered_report(first, name) == layered_report(second, name)
  }

  prove every at in 0..a.size {
    has_same_names(a[at], b[at]) and every other: Text { has_same_text(a[at], b[at], other) }
  } by {
    reordered_is_alike(a[at], b[at])
  }

  same_layout(a, b, options.loose_names)
  if resolve_layers(a, options) fails DuplicatesInLayer(one)
      and resolve_layers(b, options) fails DuplicatesInLayer(other) {
    same_refusal(one, other, a, b, options.loose_names)
  }

  if resolve_layers(a, options) returns first {
    solves_alike(a, b, options, first.answers.outcomes, name)
  }
}
