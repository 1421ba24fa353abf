// What the tests of examples share.

import placeholders {
  Layer, Options, Origin, Resolved, ResolvedLayers, TotalTooLong, resolve, resolve_layers,
}

// Returns a name's text, or else its failure's message after a "!".
pub fn show(resolved: Resolved, name: Str) -> Text { text_or_failure(() => resolved.get(name)) }

pub fn show_layered(resolved: ResolvedLayers, name: Str) -> Text {
  text_or_failure(() => resolved.get(name))
}

fn text_or_failure<E: Shown>(get: fn() -> Str fails E) -> Text {
  "{get()}" catch problem { "!{problem}" }
}

// Shows `source` as the setting "t".
pub fn show_template(
  source: Str,
  outside: [(Text, Text)] = [],
  options: Options = Options {},
) -> Text {
  show(resolve([("t", source)], Map.of_pairs(outside), options), "t")
}

pub fn layer(label: Str, settings: [(Text, Text)] = [], outside: [(Text, Text)] = []) -> Layer {
  Layer { label, settings, outside: Map.of_pairs(outside) }
}

pub fn used(label: Str) -> Origin { Origin { label, is_used: true } }
pub fn unused(label: Str) -> Origin { Origin { label, is_used: false } }

pub fn expect_total(layers: [Layer], total: Size, options: Options = Options {}) {
  expect resolve_layers(layers, Options { ..options, max_total_length: total }) succeeds

  limit = total - 1
  expect resolve_layers(layers, Options { ..options, max_total_length: limit }) fails TotalTooLong {
    limit,
  }
}

// Shows `source` as the setting "it", beside a few others.
pub fn show_one(source: Str, options: Options = Options {}) -> Text {
  settings: List<(Text, Text)> = [
    ("it", source),
    ("set", "yes"),
    ("blank", ""),
    ("broken", `${gone}`),
  ]
  show(resolve(settings, Map.of_pairs([("outside_blank", "")]), options), "it")
}

// Makes s0 to s{count - 1}, which each refer to the next, `copies` times over.
pub fn ladder(count: Size, copies: Size = 1) -> List<(Text, Text)> {
  List.filled_by(count, n => ("s{n}", "$\{s{n + 1}}".repeat(copies)))
}

// Makes d0 to d20, which double in length from 1 byte to 1 MiB, and `copies` copies of d20.
pub fn copies_of_a_megabyte(copies: Size) -> List<(Text, Text)> {
  doubling = List.filled_by(21, n => ("d{n}", if n == 0 { "x" } else { "$\{d{n - 1}}".repeat(2) }))
  doubling + List.filled_by(copies, n => ("copy{n}", `${d20}`))
}
