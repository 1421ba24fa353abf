// What the tests of examples share.

import placeholders {
  Layer, Options, Origin, Resolved, ResolvedLayers, TotalTooLong, resolve, resolve_layers,
}

// Returns a name's text, or else its failure's message after a "!".
pub fn show(resolved: Resolved, name: Str) -> Text { text_or_failure(() => resolved.get(name)) }

pub fn show_layered(resolved: ResolvedLayers, name: Str) -> Text {
  text_or_failure(() => resolved.get(name))
}

fn text_or_failure<E: Shown>(get: fn() -> Str fails E) -> Text {
  "{get()}" catch problem { "!{problem}" }
}

// Shows `source` as the setting "t".
pub fn show_template(
  source: Str,
  outside: [(Text, Text)] = [],
  options: Options = Options {},
) -> Text {
  show(resolve([("t", source)], Map.of_pairs(outside), options), "t")
}

pub fn layer(label: Str, settings: [(Text, Text)] = [], outside: [(Text, Text)] = []) -> Layer {
  Layer { label, settings, outside: Map.of_pairs(outside) }
}

pub fn used(label: Str) -> Origin { Origin { label, is_used: true } }
pub fn unused(label: Str) -> Origin { Origin { label, is_used: false } }

pub fn expect_total(layers: [Layer], total: Size, options: Options = Options {}) {
  expect resolve_layers(layers, Options { ..options, max_total_length: total }) succeeds

  limit = total - 1
  expect resolve_layers(layers, Options { ..options, max_total_length: limit }) fails TotalTooLong {
    limit,
  }
}
