// The package's promises about several calls, by subject. Those about one call are the claims in
// placeholders.stet. This file is only here for its proofs, and users can't import it.
//
// A law is its `require` and `claim` lines. The steps after them only guide the prover, and the
// long ones are in proofs/. report.stet defines how the results of two calls are compared.

part report
part proofs/braces, proofs/escapes
part proofs/joining
part proofs/layers, proofs/lengths
part proofs/one_layer, proofs/order
part proofs/resolving
part proofs/respelling, proofs/spellings
part proofs/uniqueness

import ./answers { Answers }
import ./declaration { Body, Id, Template, respell, respelled }
import ./duplicates
import ./failure { Reason, Trace }
import ./grammar { Part, Reader, begins_with_separator, lone_brace }
import ./layering { Layer, Ranking, declarers, given_names, names_of }
import ./meaning { Meaning, Partial, stride, with_piece }
import ./outcome { Outcomes, has_value, is_unused }
import ./placeholders {
  DuplicateNames, DuplicatesInLayer, Options, Origin, Resolved, ResolvedLayers, TotalTooLong,
  resolve, resolve_layers,
}
import ./spelling { Spellings, has_clash, has_name, is_clashing, is_same }
import ./template { Piece, body_of, escaped, lead_of, spelling_of }

// ---- Order --------------------------------------------------------------------------------------

// The whole result is the same, so every value and every failure that's read from it is too.
pub proof fn order_is_ignored(
  a: [(Text, Text)],
  b: [(Text, Text)],
  outside: Map<Text, Text>,
  options: Options,
) {
  require is_permutation(a, b)

  claim if resolve(a, outside, options) returns first {
    resolve(b, outside, options) returns second and identical(first, second)
  }

  claim if resolve(a, outside, options) fails first {
    resolve(b, outside, options) fails second and first == second
  }

  prove identical(a.sorted(), b.sorted())
}

// Two Maps are equal if they have the same entries, in whatever order those were inserted.
pub proof fn outside_order_is_ignored(
  settings: [(Text, Text)],
  a: Map<Text, Text>,
  b: Map<Text, Text>,
  options: Options,
  name: Text,
) {
  require a == b

  claim verdict(settings, a, options, name) == verdict(settings, b, options, name)

  reorders_outside(settings, a, b, options, name)
  reorders_outside(settings, b, a, options, name)
}

// Nor does the order of the names within a layer matter.
pub proof fn order_in_a_layer_is_ignored(a: [Layer], b: [Layer], options: Options, name: Text) {
  require a.size == b.size and every at in 0..a.size { is_reordered(a[at], b[at]) }

  claim layered_verdict(a, options, name) == layered_verdict(b, options, name)

  reorders_layers(a, b, options, name)
  reorders_layers(b, a, options, name)
}

// ---- Length -------------------------------------------------------------------------------------

// No setting is longer than `max_length`. An outside value may be.
pub proof fn no_text_is_too_long(
  settings: [(Text, Text)],
  outside: Map<Text, Text>,
  options: Options,
  name: Text,
) {
  require not has_name(outside.keys(), name, options.loose_names)

  claim if resolve(settings, outside, options) returns resolved
      and resolved.get(name) returns text {
    text.size <= options.max_length
  }

  limits_text(settings, outside, options, name)
}

// Nor is one in layers, even if an outside value wins for it.
pub proof fn no_layered_text_is_too_long(layers: [Layer], options: Options, name: Text) {
  require any layer in layers {
    has_name(names_of(layer.settings), name, options.loose_names)
  }

  claim if resolve_layers(layers, options) returns resolved and resolved.get(name) returns text {
    text.size <= options.max_length
  }

  limits_layered_text(layers, options, name)
}

// ---- Failures -----------------------------------------------------------------------------------

// A tool that goes ahead when `failed_names()` is empty gets a text for every setting. And it's
// only held up by a name that's one of its settings, and really has no text.
pub proof fn failed_names_can_be_trusted(
  settings: [(Text, Text)],
  outside: Map<Text, Text>,
  options: Options,
  name: Text,
) {
  claim if resolve(settings, outside, options) returns resolved
      and resolved.failed_names() returns failed {
    is_setting = settings.any(setting => setting.0 == name)
    (if is_setting and failed.is_empty() { resolved.get(name) succeeds })
      and if failed.has(name) { is_setting and resolved.get(name) fails _ }
  }
}

// ---- Escaped text -------------------------------------------------------------------------------

pub proof fn plain_text_needs_no_escape(text: Str) {
  require text.size > 0 and every byte in text.bytes { byte is not '$' | '{' | '}' }

  claim placeholders.escape(text) == text
}

// Wherever text or a message may come, at any depth of fallbacks, escaped text only adds itself to
// that. It opens and closes nothing, a lone "$" before it is kept, and what follows is read as
// usual.
pub proof fn escaped_text_is_only_text(before: [u8], text: [u8], after: [u8]) {
  spec reader = Reader {}.after(before)

  require Reader {}.after(before).takes_text()

  claim grammar.read(before + escaped(text) + after)
    == Reader { ..reader.keeping_dollar().adding(text), at: reader.at + escaped(text).size }.after(
      after
    ).finish()

  // The three stretches are read one after another, and the middle one only adds its text.
  begins_safely(text, after)
  reads_in_turn(Reader {}, before, escaped(text) + after)
  reads_escaped(reader, text, after)
}

// Whatever the other settings hold, and whether or not they fail.
pub proof fn escaped_text_resolves_to_itself(
  settings: [(Text, Text)],
  outside: Map<Text, Text>,
  options: Options,
  name: Text,
  text: Text,
) {
  require text.size <= options.max_length

  claim if placeholders.escape(text) returns source
      and settings.has((name, source))
      and resolve(settings, outside, options) returns resolved {
    resolved.get(name) == text
  }

  reads_escaped_alone(text)
  if text.size <= Size.max_items()
      and placeholders.escape(text) returns source
      and settings.has((name, source))
      and resolve(settings, outside, options) returns resolved {
    expands_each(settings, outside, options)
    uses_text(name, source, text, resolved.answers, options)
  }
}

// "${unset:-" + escape(text) + "}" resolves to the text.
pub proof fn escaped_fallback_resolves_to_itself(
  settings: [(Text, Text)],
  outside: Map<Text, Text>,
  options: Options,
  name: Text,
  source: Text,
  unset: Text,
  text: Text,
) {
  require settings.has((name, source)) and is_unset(unset, settings, outside, options)
  require text.size <= options.max_length and options.max_depth >= 1
  require text.size <= Size.max_items()  // No text in a running program is longer.

  claim if placeholders.escape(text) returns fallback
      and source.bytes == in_placeholder(unset, ":-", fallback)
      and resolve(settings, outside, options) returns resolved {
    resolved.get(name) == text
  }

  reads_escaped_in_placeholder(unset, text)
  if source.bytes == in_placeholder(unset, ":-", escaped(text))
      and resolve(settings, outside, options) returns resolved {
    expands_each(settings, outside, options)
    uses_fallback(name, source, unset, text, resolved.answers, options)
  }
}

// "${unset:?" + escape(text) + "}" fails with the text as its message.
pub proof fn escaped_message_is_reported_as_it_is(
  settings: [(Text, Text)],
  outside: Map<Text, Text>,
  options: Options,
  name: Text,
  source: Text,
  unset: Text,
  text: Text,
) {
  require settings.has((name, source)) and is_unset(unset, settings, outside, options)

  claim if placeholders.escape(text) returns message
      and source.bytes == in_placeholder(unset, ":?", message)
      and resolve(settings, outside, options) returns resolved {
    resolved.get(name) fails failure
      and failure.chain == [name, unset]
      and failure.reason == :required(text)
  }

  reads_escaped_in_placeholder(unset, text)
  if source.bytes == in_placeholder(unset, ":?", escaped(text))
      and resolve(settings, outside, options) returns resolved {
    expands_each(settings, outside, options)
    uses_message(name, source, unset, text, resolved.answers, options)
  }
}

// Between any two templates that resolve, escaped text comes out between their texts.
pub proof fn escaped_text_is_kept_between_templates(
  settings: [(Text, Text)],
  outside: Map<Text, Text>,
  options: Options,
  left: (Text, Text),
  right: (Text, Text),
  whole: (Text, Text),
  text: Text,
) {
  require settings.has(left) and settings.has(right) and settings.has(whole)
  require text.size <= Size.max_items()  // No text in a running program is longer.

  claim if placeholders.escape(text) returns middle
      and whole.1.bytes == left.1.bytes + middle.bytes + right.1.bytes
      and resolve(settings, outside, options) returns resolved
      and resolved.get(left.0) returns start
      and resolved.get(right.0) returns end
      and start.size + text.size + end.size <= options.max_length {
    resolved.get(whole.0).bytes == start.bytes + text.bytes + end.bytes
  }

  if whole.1.bytes == left.1.bytes + escaped(text) + right.1.bytes
      and resolve(settings, outside, options) returns resolved {
    expands_each(settings, outside, options)
    joins_values(left, right, whole, text, resolved.answers, options)
  }
}

// ---- Balanced braces ----------------------------------------------------------------------------

// Wherever text or a message may come, at any depth of fallbacks, text whose braces are balanced
// only adds itself to that. So none of it is lost, and none ends up outside its placeholder.
pub proof fn balanced_text_is_only_text(before: [u8], text: [u8], after: [u8]) {
  spec reader = Reader {}.after(before)

  require Reader {}.after(before).takes_text() and not Reader {}.after(before).is_after_dollar
  require is_balanced(text)

  claim grammar.read(before + text + after)
    == Reader { ..reader.adding(text), at: reader.at + text.size }.after(after).finish()

  stays_sound(Reader {}, before)
  reads_in_turn(Reader {}, before, text + after)
  reads_balanced(reader, text, 0, after)
}

// "${unset:-" + text + "}" resolves to the text, and with ":?" the text is the message.
pub proof fn balanced_text_is_kept(
  settings: [(Text, Text)],
  outside: Map<Text, Text>,
  options: Options,
  name: Text,
  source: Text,
  unset: Text,
  text: Text,
) {
  require settings.has((name, source)) and is_unset(unset, settings, outside, options)
  require is_balanced(text)

  claim if source.bytes == in_placeholder(unset, ":-", text)
      and text.size <= options.max_length
      and options.max_depth >= 1
      and resolve(settings, outside, options) returns resolved {
    resolved.get(name) == text
  }

  claim if source.bytes == in_placeholder(unset, ":?", text)
      and resolve(settings, outside, options) returns resolved {
    resolved.get(name) fails failure
      and failure.chain == [name, unset]
      and failure.reason == :required(text)
  }

  reads_balanced_in_placeholder(unset, text)
  if resolve(settings, outside, options) returns resolved {
    expands_each(settings, outside, options)
    if source.bytes == in_placeholder(unset, ":?", text) {
      uses_message(name, source, unset, text, resolved.answers, options)
    }

    if source.bytes == in_placeholder(unset, ":-", text)
        and text.size <= options.max_length
        and options.max_depth >= 1 {
      uses_fallback(name, source, unset, text, resolved.answers, options)
    }
  }
}

// If the name is set, either placeholder resolves to just its value.
pub proof fn balanced_text_never_leaks(
  settings: [(Text, Text)],
  outside: Map<Text, Text>,
  options: Options,
  name: Text,
  source: Text,
  set: Text,
  value: Text,
  text: [u8],
) {
  require settings.has((name, source)) and grammar.is_name(set) and outside.get(set) == value
  require 0 < value.size <= options.max_length and options.max_depth >= 1 and is_balanced(text)
  require source.bytes == in_placeholder(set, ":-", text)
    or source.bytes == in_placeholder(set, ":?", text)

  claim if resolve(settings, outside, options) returns resolved { resolved.get(name) == value }

  reads_balanced_in_placeholder(set, text)
  if resolve(settings, outside, options) returns resolved {
    expands_each(settings, outside, options)
    prove given_names(settings, outside).has(set)
      and resolved.answers.spellings.standard(set) == set
    uses_value(name, source, set, value, text, resolved.answers, options)
  }
}

// ---- Layers -------------------------------------------------------------------------------------

// Whatever is below it, the highest outside value comes back as it was given, and isn't scanned.
// With `loose_names`, that's so in whichever spelling it's asked for.
pub proof fn winning_outside_value_is_kept(
  layers: [Layer],
  options: Options,
  at: Size,
  name: Text,
  asked: Text,
  text: Text,
) {
  require at < layers.size and layers[at].outside.get(name) == text
  require is_same(name, asked, options.loose_names)
  require every higher in at + 1..layers.size {
    not has_name(layers[higher].names(), asked, options.loose_names)
  }

  require text.size <= options.max_length or every layer in layers {
    not has_name(names_of(layer.settings), asked, options.loose_names)
  }

  claim if resolve_layers(layers, options) returns resolved { resolved.get(asked) == text }

  keeps_outside_value(layers, options, at, name, asked, text)
}

// Replacing the texts of the declarations that aren't used changes nothing.
pub proof fn unused_text_is_ignored(
  a: [Layer],
  b: [Layer],
  options: Options,
  outcomes: Outcomes,
  name: Text,
) {
  require are_alike(a, b) and have_same_used_texts(a, b, options, outcomes)

  claim layered_verdict(a, options, name) == layered_verdict(b, options, name)

  solves_alike(a, b, options, outcomes, name)
}

// One layer gives what `resolve` does, unless a template names its own setting.
pub proof fn one_layer_is_like_resolve(layer: Layer, options: Options, name: Text) {
  require not extends_any(layer, options.loose_names)

  claim verdict(layer.settings, layer.outside, options, name)
    == layered_verdict([layer], options, name).without_layers()

  answers_like_flat(layer, options, name)
}

// ---- Loose names --------------------------------------------------------------------------------

// What `is_same` means with `loose_names`, without the key by which it's worked out.
pub proof fn only_case_and_marks_are_ignored(a: Text, b: Text) {
  claim is_same(a, b, true)
    == (a.size == b.size
      and every at in 0..a.size { are_interchangeable(a.bytes[at], b.bytes[at]) })
}

pub proof fn any_spelling_can_be_asked_for(
  settings: [(Text, Text)],
  outside: Map<Text, Text>,
  options: Options,
  name: Text,
  asked: Text,
) {
  require given_names(settings, outside).has(name) and is_same(name, asked, options.loose_names)

  claim if resolve(settings, outside, options) returns resolved {
    report(resolved, name) == report(resolved, asked)
  }

  if resolve(settings, outside, options) returns resolved {
    prove resolved.answers.spellings.standard(name) == name
      and resolved.answers.spellings.standard(asked) == name
  }
}

pub proof fn any_spelling_can_be_asked_for_in_layers(
  layers: [Layer],
  options: Options,
  at: Size,
  name: Text,
  asked: Text,
) {
  require at < layers.size
    and layers[at].names().has(name)
    and is_same(name, asked, options.loose_names)

  claim if resolve_layers(layers, options) returns resolved {
    layered_report(resolved, name) == layered_report(resolved, asked)
  }

  if resolve_layers(layers, options) returns resolved {
    shares_standard(resolved.answers.spellings, layers, at, name, asked, options.loose_names)
  }
}

// A setting is listed once, as its highest template spells it.
pub proof fn highest_template_is_listed(
  layers: [Layer],
  options: Options,
  at: Size,
  name: Text,
  other: Text,
) {
  require at < layers.size and names_of(layers[at].settings).has(name)
  require every higher in at + 1..layers.size {
    not has_name(names_of(layers[higher].settings), name, options.loose_names)
  }

  require is_same(name, other, options.loose_names)

  claim if resolve_layers(layers, options) returns resolved {
    resolved.names.has(other) == (other == name)
  }

  if resolve_layers(layers, options) returns resolved {
    standard = resolved.answers.spellings.standard(name)
    finds_highest(standard, name, layers, at, layers.size, options.loose_names)
    prove layers[at].names().has(name) and layers[at].names().has(standard)
    prove not is_clashing(name, layers[at].names()) or not options.loose_names
    shares_standard(resolved.answers.spellings, layers, at, name, other, options.loose_names)
  }
}

// A placeholder's spelling changes nothing but how a missing name is spelled.
pub proof fn placeholder_spelling_is_ignored(
  a: [(Text, Text)],
  b: [(Text, Text)],
  outside: Map<Text, Text>,
  options: Options,
  name: Text,
) {
  require options.loose_names and are_same_settings(a, b)

  claim if resolve(a, outside, options) returns first
      and resolve(b, outside, options) returns second {
    report(first, name).is_like_where_declared(report(second, name), given_names(b, outside))
  }

  respells_settings(a, b, outside, options, name)
}

pub proof fn placeholder_spelling_is_ignored_in_layers(
  a: [Layer],
  b: [Layer],
  options: Options,
  name: Text,
) {
  require options.loose_names and are_same_layers(a, b)

  claim if resolve_layers(a, options) returns first and resolve_layers(b, options) returns second {
    layered_report(first, name).is_like_where_labeled(layered_report(second, name))
  }

  respells_layers(a, b, options, name)
}

// The rest of this file defines the terms that the claims use.

spec fn is_reordered(a: Layer, b: Layer) -> Bool {
  a.label == b.label and is_permutation(a.settings, b.settings) and a.outside == b.outside
}

spec fn in_placeholder(name: [u8], marker: [u8], rest: [u8]) -> [u8] {
  `${`.bytes + name + marker + rest + "}".bytes
}

// A placeholder can spell this name, and nobody has declared it.
spec fn is_unset(
  name: Text,
  settings: [(Text, Text)],
  outside: Map<Text, Text>,
  options: Options,
) -> Bool {
  grammar.is_name(name) and not has_name(given_names(settings, outside), name, options.loose_names)
}

// It's some text with no "$", in which each "}" has a "{" before it, and none is left over.
spec fn is_balanced(text: [u8]) -> Bool {
  text.size > 0
    and not text.has('$')
    and text.count_of('}') == text.count_of('{')
    and every end in 0..text.size { text[..end].count_of('}') <= text[..end].count_of('{') }
}

// They can differ only in their declarations' texts, and in the order within a layer.
spec fn are_alike(a: [Layer], b: [Layer]) -> Bool {
  a.size == b.size
    and every at in 0..a.size { a[at].label == b[at].label and has_same_names(a[at], b[at]) }
}

spec fn has_same_names(a: Layer, b: Layer) -> Bool {
  opaque
  every name: Text {
    a.count_of(name) == b.count_of(name) and a.outside.has(name) == b.outside.has(name)
  }
}

// `outcomes` is what `a` works out to, which says what's used even if the total is refused.
spec fn have_same_used_texts(a: [Layer], b: [Layer], options: Options, outcomes: Outcomes) -> Bool {
  if not layering.has_duplicates(a, options.loose_names)
      and layering.highest_spellings(a, options.loose_names) returns spellings {
    differ_only_where_unused(a, b, spellings, outcomes)
      and if layering.rank(a, spellings) returns ranking
          and respell(ranking.bodies, spellings) returns bodies {
            meaning.is_solution(outcomes, bodies, Map(), options)
          }
  }
}

spec fn differ_only_where_unused(
  a: [Layer],
  b: [Layer],
  spellings: Spellings,
  outcomes: Outcomes,
) -> Bool {
  a.size == b.size and every id: Id {
    if declarers(a, spellings, id.name, 0).get(id.rank) is some(at) {
      is_unused(outcomes, id) or every name: Text {
        spellings.standard(name) != id.name or has_same_text(a[at], b[at], name)
      }
    }
  }
}

spec fn has_same_text(a: Layer, b: Layer, name: Text) -> Bool {
  a.outside.get(name) == b.outside.get(name)
    and every setting in a.settings { setting.0 != name or b.settings.has(setting) }
}

// One of its templates names its own setting.
spec fn extends_any(layer: Layer, is_loose: Bool) -> Bool {
  any setting in layer.settings {
    template.parse(setting.1) returns pieces and mentions(pieces, setting.0, is_loose)
  }
}

spec fn mentions(pieces: [Piece], name: Text, is_loose: Bool) -> Bool {
  any piece in pieces {
    piece is :placeholder(placeholder) and is_same(placeholder.name, name, is_loose)
  }
}

spec fn are_interchangeable(a: u8, b: u8) -> Bool {
  a == b
    or (a is '.' | '-' | '_' and b is '.' | '-' | '_')
    or (a is 'A'..='Z' and b is 'a'..='z' and a - 'A' == b - 'a')
    or (a is 'a'..='z' and b is 'A'..='Z' and a - 'a' == b - 'A')
}

// They differ only in how their placeholders spell names, as do those of the next four functions.
spec fn are_same_layers(a: [Layer], b: [Layer]) -> Bool {
  a.size == b.size and every at in 0..a.size {
    a[at].label == b[at].label
      and a[at].outside == b[at].outside
      and are_same_settings(a[at].settings, b[at].settings)
  }
}

spec fn are_same_settings(a: [(Text, Text)], b: [(Text, Text)]) -> Bool {
  a.size == b.size
    and every at in 0..a.size { a[at].0 == b[at].0 and is_same_template(a[at].1, b[at].1) }
}

spec fn is_same_template(a: Text, b: Text) -> Bool {
  opaque
  a == b
    or (template.parse(a) returns one
      and template.parse(b) returns other
      and are_same_pieces(one, other))
}

spec fn are_same_pieces(a: [Piece], b: [Piece]) -> Bool {
  a.size == b.size and every at in 0..a.size { is_same_piece(a[at], b[at]) }
}

spec fn is_same_piece(a: Piece, b: Piece) -> Bool {
  :placeholder(one) = a else return a == b
  b is :placeholder(other)
    and is_same(one.name, other.name, true)
    and one.if_missing == other.if_missing
}
