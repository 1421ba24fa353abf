// Laws about several calls. This file is only here for its proofs, and users can't import it.

part proofs/escapes, proofs/joining, proofs/layers, proofs/one_layer, proofs/uniqueness

import ./declaration { Body, Id, Template }
import ./expansion { Outcomes, TotalTooLong, has_value, is_unused }
import ./failure { Trace }
import ./grammar { Part, Reader, begins_with_separator }
import ./layering { Layer, Ranking, declarers }
import ./meaning { Partial, stride, with_piece }
import ./placeholders {
  DuplicateNames, DuplicatesInLayer, Options, Resolved, ResolvedLayers, resolve, resolve_layers,
}
import ./template { Piece, escaped, lead_of, paired, trail_of }

// The whole result is the same, so every value and every failure that's read from it is too.
pub proof fn order_is_ignored(
  a: [(Text, Text)],
  b: [(Text, Text)],
  outside: Map<Text, Text>,
  options: Options,
) {
  require is_permutation(a, b)

  claim if resolve(a, outside, options) returns first {
    resolve(b, outside, options) returns second and identical(first, second)
  }

  claim if resolve(a, outside, options) fails first {
    resolve(b, outside, options) fails second and first == second
  }

  prove identical(a.sorted(), b.sorted())
}

// Two Maps are equal if they have the same entries, in whatever order those were inserted.
pub proof fn outside_order_is_ignored(
  settings: [(Text, Text)],
  a: Map<Text, Text>,
  b: Map<Text, Text>,
  options: Options,
  name: Text,
) {
  require a == b

  claim not (resolve(settings, a, options) fails _ and resolve(settings, b, options) returns _)
  claim if resolve(settings, a, options) fails first
      and resolve(settings, b, options) fails second {
    first == second
  }

  claim if resolve(settings, a, options) returns first
      and resolve(settings, b, options) returns second {
    first.names == second.names
      and first.failed_names() == second.failed_names()
      and (if first.get(name) returns text { second.get(name) == text })
      and if first.get(name) fails one { second.get(name) fails other and one == other }
  }

  if resolve(settings, a, options) fails DuplicateNames(first)
      and resolve(settings, b, options) fails DuplicateNames(second) {
    same_names(first.names, second.names)
  }

  // What solves the settings for one Map solves them for the other, so neither is refused alone.
  if resolve(settings, b, options) returns resolved {
    bodies = placeholders.parse_all(settings.sorted())
    prove meaning.is_solution(resolved.outcomes, bodies, a, options)
    prove not meaning.is_over_total(bodies, a, options)
  }

  if resolve(settings, a, options) returns first and resolve(settings, b, options) returns second {
    same_outcomes(
      first.outcomes,
      second.outcomes,
      placeholders.parse_all(settings.sorted()),
      a,
      options,
    )
    if first.failed_names() returns one and second.failed_names() returns other {
      same_names(one, other)
    }

    if first.get(name) fails _ {
      id = Id { name }
      same_failure(
        failure.explain(first.outcomes, id),
        failure.explain(second.outcomes, id),
        first.outcomes,
        second.outcomes,
        id,
      )
    }
  }
}

pub proof fn escaped_text_reads_back(text: Str) {
  claim template.is_just(template.parse(placeholders.escape(text)), text)

  reads_escaped_alone(text)
}

// Whatever the other settings hold, and whether or not they fail.
pub proof fn escaped_text_resolves_to_itself(
  settings: [(Text, Text)],
  outside: Map<Text, Text>,
  options: Options,
  name: Text,
  text: Text,
) {
  require text.size <= options.max_length

  claim if placeholders.escape(text) returns source
      and settings.has((name, source))
      and resolve(settings, outside, options) returns resolved {
    resolved.get(name) == text
  }

  reads_escaped_alone(text)
  if text.size <= Size.max_items()
      and placeholders.escape(text) returns source
      and settings.has((name, source))
      and resolve(settings, outside, options) returns resolved {
    expands_each(settings, outside, options)
    uses_text(name, source, text, resolved.outcomes, options)
  }
}

// Wherever text or a message may come, at any depth of fallbacks, escaped text only adds itself to
// that. It opens and closes nothing, a lone "$" before it is kept, and what follows is read as
// usual.
pub proof fn escaped_text_is_only_text(before: [u8], text: [u8], after: [u8]) {
  spec reader = Reader {}.after(before)

  require Reader {}.after(before).takes_text()

  claim grammar.read(before + escaped(text) + after)
    == Reader { ..reader.keeping_dollar().adding(text), at: reader.at + escaped(text).size }.after(
      after
    ).finish()

  // The three stretches are read one after another, and the middle one only adds its text.
  begins_safely(text, after)
  reads_in_turn(Reader {}, before, escaped(text) + after)
  reads_escaped(reader, text, after)
}

pub proof fn plain_text_needs_no_escape(text: Str) {
  require text.size > 0 and every byte in text.bytes { byte is not '$' | '{' | '}' }

  claim placeholders.escape(text) == text
}

// "${unset:-" + escape(text) + "}" resolves to the text.
pub proof fn escaped_fallback_resolves_to_itself(
  settings: [(Text, Text)],
  outside: Map<Text, Text>,
  options: Options,
  name: Text,
  source: Text,
  unset: Text,
  text: Text,
) {
  require settings.has((name, source)) and is_unset(unset, settings, outside)
  require text.size <= options.max_length and options.max_depth >= 1
  require text.size <= Size.max_items()  // No text in a running program is longer.

  claim if placeholders.escape(text) returns fallback
      and source.bytes == in_placeholder(unset, ":-", fallback)
      and resolve(settings, outside, options) returns resolved {
    resolved.get(name) == text
  }

  reads_escaped_in_placeholder(unset, text)
  if source.bytes == in_placeholder(unset, ":-", escaped(text))
      and resolve(settings, outside, options) returns resolved {
    expands_each(settings, outside, options)
    uses_fallback(name, source, unset, text, resolved.outcomes, options)
  }
}

// "${unset:?" + escape(text) + "}" fails with the text as its message.
pub proof fn escaped_message_is_reported_as_it_is(
  settings: [(Text, Text)],
  outside: Map<Text, Text>,
  options: Options,
  name: Text,
  source: Text,
  unset: Text,
  text: Text,
) {
  require settings.has((name, source)) and is_unset(unset, settings, outside)

  claim if placeholders.escape(text) returns message
      and source.bytes == in_placeholder(unset, ":?", message)
      and resolve(settings, outside, options) returns resolved {
    resolved.get(name) fails failure
      and failure.chain == [name, unset]
      and failure.reason == :required(text)
  }

  reads_escaped_in_placeholder(unset, text)
  if source.bytes == in_placeholder(unset, ":?", escaped(text))
      and resolve(settings, outside, options) returns resolved {
    expands_each(settings, outside, options)
    uses_message(name, source, unset, text, resolved.outcomes, options)
  }
}

// Between any two templates that resolve, escaped text comes out between their texts.
pub proof fn escaped_text_is_kept_between_templates(
  settings: [(Text, Text)],
  outside: Map<Text, Text>,
  options: Options,
  left: (Text, Text),
  right: (Text, Text),
  whole: (Text, Text),
  text: Text,
) {
  require settings.has(left) and settings.has(right) and settings.has(whole)
  require text.size <= Size.max_items()  // No text in a running program is longer.

  claim if placeholders.escape(text) returns middle
      and whole.1.bytes == left.1.bytes + middle.bytes + right.1.bytes
      and resolve(settings, outside, options) returns resolved
      and resolved.get(left.0) returns start
      and resolved.get(right.0) returns end
      and start.size + text.size + end.size <= options.max_length {
    resolved.get(whole.0).bytes == start.bytes + text.bytes + end.bytes
  }

  if whole.1.bytes == left.1.bytes + escaped(text) + right.1.bytes
      and resolve(settings, outside, options) returns resolved {
    expands_each(settings, outside, options)
    joins_values(left, right, whole, text, resolved.outcomes, options)
  }
}

spec fn in_placeholder(name: [u8], marker: [u8], rest: [u8]) -> [u8] {
  `${`.bytes + name + marker + rest + "}".bytes
}

// A placeholder can spell this name, and nobody has declared it.
spec fn is_unset(name: Text, settings: [(Text, Text)], outside: Map<Text, Text>) -> Bool {
  grammar.is_name(name)
    and not outside.has(name)
    and every setting in settings { setting.0 != name }
}

pub proof fn no_text_is_too_long(
  settings: [(Text, Text)],
  outside: Map<Text, Text>,
  options: Options,
  name: Text,
) {
  require not outside.has(name)

  claim if resolve(settings, outside, options) returns resolved
      and resolved.get(name) returns text {
    text.size <= options.max_length
  }

  if resolve(settings, outside, options) returns resolved {
    is_within_limits(
      resolved.outcomes,
      placeholders.parse_all(settings.sorted()),
      outside,
      options,
      Id { name },
    )
  }
}

// A tool that goes ahead when `failed_names()` is empty gets a text for every setting. And it's
// only held up by a name that's one of its settings, and really has no text.
pub proof fn failed_names_can_be_trusted(
  settings: [(Text, Text)],
  outside: Map<Text, Text>,
  options: Options,
  name: Text,
) {
  claim if resolve(settings, outside, options) returns resolved
      and resolved.failed_names() returns failed {
    is_setting = settings.any(setting => setting.0 == name)
    (if is_setting and failed.is_empty() { resolved.get(name) succeeds })
      and if failed.has(name) { is_setting and resolved.get(name) fails _ }
  }
}

// `outcomes` is what `a` works out to, which says what's used even if the total is refused.
pub proof fn unused_text_is_ignored(
  a: [Layer],
  b: [Layer],
  options: Options,
  outcomes: Outcomes,
  name: Text,
) {
  require are_alike(a, b) and differ_only_where_unused(a, b, outcomes)
  require if not layering.has_duplicates(a)
      and layering.rank(a, layering.choose_spellings(a, options.loose_names)) returns ranking {
    meaning.is_solution(outcomes, ranking.bodies, Map(), options)
  }

  claim not (resolve_layers(a, options) returns _ and resolve_layers(b, options) fails _)
  claim not (resolve_layers(a, options) fails _ and resolve_layers(b, options) returns _)
  claim if resolve_layers(a, options) fails first and resolve_layers(b, options) fails second {
    first == second
  }

  claim if resolve_layers(a, options) returns first and resolve_layers(b, options) returns second {
    tell_the_same(first, second, name)
  }

  same_layout(a, b)
  if resolve_layers(a, options) fails DuplicatesInLayer(one)
      and resolve_layers(b, options) fails DuplicatesInLayer(other) {
    same_refusal(one, other, a, b)
  }

  // What solves `a` solves `b` too, with the same total, and each has only one solution.
  if not layering.has_duplicates(a)
      and layering.rank(a, layering.choose_spellings(a, options.loose_names)) returns one
      and layering.rank(b, layering.choose_spellings(b, options.loose_names)) returns other {
    solves_both(outcomes, one, other, a, b, options)
    if resolve_layers(a, options) returns first {
      is_only_solution(first.outcomes, outcomes, one.bodies, options)
    }

    if resolve_layers(b, options) returns second {
      is_only_solution(second.outcomes, outcomes, other.bodies, options)
      if resolve_layers(a, options) returns first { same_answers(first, second, name) }
    }
  }
}

pub proof fn order_in_a_layer_is_ignored(a: [Layer], b: [Layer], options: Options, name: Text) {
  require a.size == b.size and every at in 0..a.size { is_reordered(a[at], b[at]) }

  claim not (resolve_layers(a, options) returns _ and resolve_layers(b, options) fails _)
  claim if resolve_layers(a, options) fails first and resolve_layers(b, options) fails second {
    first == second
  }

  claim if resolve_layers(a, options) returns first and resolve_layers(b, options) returns second {
    tell_the_same(first, second, name)
  }

  prove every at in 0..a.size {
    has_same_names(a[at], b[at]) and every other: Text { has_same_text(a[at], b[at], other) }
  } by {
    reordered_is_alike(a[at], b[at])
  }

  same_layout(a, b)
  if resolve_layers(a, options) fails DuplicatesInLayer(one)
      and resolve_layers(b, options) fails DuplicatesInLayer(other) {
    same_refusal(one, other, a, b)
  }

  if resolve_layers(a, options) returns first {
    unused_text_is_ignored(a, b, options, first.outcomes, name)
  }
}

pub proof fn one_layer_is_like_resolve(layer: Layer, options: Options, name: Text) {
  require not extends_any(layer)

  claim not (resolve(layer.settings, layer.outside, options) returns _
    and resolve_layers([layer], options) fails _)
  claim not (resolve(layer.settings, layer.outside, options) fails _
    and resolve_layers([layer], options) returns _)
  claim if resolve(layer.settings, layer.outside, options) fails first
      and resolve_layers([layer], options) fails second {
    match first {
      DuplicateNames(one) => second is DuplicatesInLayer(other) and one.names == other.names
      TotalTooLong(one) => second is TotalTooLong(other) and one == other
    }
  }

  claim if resolve(layer.settings, layer.outside, options) returns plain
      and resolve_layers([layer], options) returns layered {
    differ_only_in_labels(plain, layered, name)
  }

  if resolve(layer.settings, layer.outside, options) fails DuplicateNames(one)
      and resolve_layers([layer], options) fails DuplicatesInLayer(other) {
    same_names(one.names, other.names)
  }

  if not layer.has_duplicates()
      and layering.rank(
        [layer],
        layering.choose_spellings([layer], options.loose_names),
      ) returns ranking
      and placeholders.parse_all(layer.settings.sorted()) returns flat {
    if resolve_layers([layer], options) returns layered {
      solves_like_flat(layer, ranking, flat, layered.outcomes, options)
    }

    if resolve(layer.settings, layer.outside, options) returns plain {
      solves_like_flat(layer, ranking, flat, plain.outcomes, options)
      if resolve_layers([layer], options) returns layered {
        is_only_solution(plain.outcomes, layered.outcomes, ranking.bodies, options)
        same_apart_from_labels(plain, layered, name)
      }
    }
  }
}

// That includes a setting for which an outside value wins.
pub proof fn no_layered_text_is_too_long(layers: [Layer], options: Options, name: Text) {
  require layering.is_setting(layers, name)

  claim if resolve_layers(layers, options) returns resolved and resolved.get(name) returns text {
    text.size <= options.max_length
  }

  if resolve_layers(layers, options) returns resolved {
    ranking = layering.rank(layers, layering.choose_spellings(layers, options.loose_names))
    prove ranking.bodies.get(Id { name }) is not some(:outside(_))
    is_within_limits(resolved.outcomes, ranking.bodies, Map(), options, Id { name })
  }
}

// Whatever is below it, the highest outside value comes back as it was given, and isn't scanned.
pub proof fn winning_outside_value_is_kept(
  layers: [Layer],
  options: Options,
  at: Size,
  name: Text,
  text: Text,
) {
  require at < layers.size and layers[at].outside.get(name) == text
  require every higher in at + 1..layers.size { not layers[higher].declares(name) }
  require text.size <= options.max_length or not layering.is_setting(layers, name)

  claim if resolve_layers(layers, options) returns resolved { resolved.get(name) == text }

  if resolve_layers(layers, options) returns resolved {
    highest_is_first(layers, name, at, 0)
    body = layering.rank(layers, layering.choose_spellings(layers, options.loose_names)).bodies
        .get(Id { name })
      else never
    prove layering.is_body_of(body, Id { name }, layers, at)
    prove meaning.is_right(Id { name }, body, resolved.outcomes, options)
  }
}

// One of its templates names its own setting.
spec fn extends_any(layer: Layer) -> Bool {
  any setting in layer.settings {
    template.parse(setting.1) returns pieces and mentions(pieces, setting.0)
  }
}

spec fn mentions(pieces: [Piece], name: Text) -> Bool {
  any piece in pieces {
    piece is :placeholder(placeholder) and placeholder.name == name
  }
}

spec fn differ_only_in_labels(plain: Resolved, layered: ResolvedLayers, name: Text) -> Bool {
  opaque
  plain.names == layered.names
    and (if plain.failed_names() returns one and layered.failed_names() returns other {
      one == other
    })
    and (if plain.get(name) returns text { layered.get(name) returns same and same == text })
    and (if layered.get(name) returns _ { plain.get(name) returns _ })
    and if plain.get(name) fails one and layered.get(name) fails other {
      one.reason == other.reason and one.chain == other.chain.map(link => link.name)
    }
}

spec fn is_reordered(a: Layer, b: Layer) -> Bool {
  a.label == b.label and is_permutation(a.settings, b.settings) and a.outside == b.outside
}

// They can differ only in their declarations' texts, and in the order within a layer.
spec fn are_alike(a: [Layer], b: [Layer]) -> Bool {
  a.size == b.size
    and every at in 0..a.size { a[at].label == b[at].label and has_same_names(a[at], b[at]) }
}

spec fn has_same_names(a: Layer, b: Layer) -> Bool {
  opaque
  every name: Text {
    a.count_of(name) == b.count_of(name) and a.outside.has(name) == b.outside.has(name)
  }
}

spec fn differ_only_where_unused(a: [Layer], b: [Layer], outcomes: Outcomes) -> Bool {
  a.size == b.size and every id: Id {
    if declarers(a, id.name, 0).get(id.rank) is some(at) {
      is_unused(outcomes, id) or has_same_text(a[at], b[at], id.name)
    }
  }
}

spec fn has_same_text(a: Layer, b: Layer, name: Text) -> Bool {
  a.outside.get(name) == b.outside.get(name)
    and every setting in a.settings { setting.0 != name or b.settings.has(setting) }
}

// They give the same lists, and the same text or failure and origins for `name`.
spec fn tell_the_same(first: ResolvedLayers, second: ResolvedLayers, name: Text) -> Bool {
  opaque
  first.names == second.names
    and (if first.failed_names() returns one and second.failed_names() returns other {
      one == other
    })
    and (if first.origins(name) returns one and second.origins(name) returns other { one == other })
    and (if first.get(name) returns text { second.get(name) returns same and same == text })
    and (if second.get(name) returns _ { first.get(name) returns _ })
    and (if first.get(name) fails one and second.get(name) fails other { one == other })
}
