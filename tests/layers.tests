// Examples of settings in layers.

import placeholders {
  DuplicatesInLayer, Layer, LayeredFailure, Link, Options, Origin, ResolvedLayers, TotalTooLong,
  resolve_layers,
}
import sim

fn layer(label: Str, settings: [(Text, Text)] = [], outside: [(Text, Text)] = []) -> Layer {
  Layer { label, settings, outside: Map.of_pairs(outside) }
}

// Returns a name's text, or else its failure's message after a "!".
fn show(resolved: ResolvedLayers, name: Str) -> Text {
  "{resolved.get(name)}" catch problem { "!{problem}" }
}

fn used(label: Str) -> Origin { Origin { label, is_used: true } }
fn unused(label: Str) -> Origin { Origin { label, is_used: false } }

fn expect_total(layers: [Layer], total: Size, options: Options = Options {}) {
  expect resolve_layers(layers, Options { ..options, max_total_length: total }) succeeds

  limit = total - 1
  expect resolve_layers(layers, Options { ..options, max_total_length: limit }) fails TotalTooLong {
    limit,
  }
}

test "the highest declaration wins, for placeholders in every layer" {
  layers = [
    layer("base", [("host", "localhost"), ("PORT", "80"), ("url", `http://${host}:${PORT}`)]),
    layer("prod", [("host", "example.com")]),
    layer("env", outside: [("PORT", "8080"), ("TOKEN", `${host}`)]),
  ]

  resolved = resolve_layers(layers)
  expect resolved.get("url") == "http://example.com:8080"
  expect resolved.get("TOKEN") == `${host}`
  expect resolved.names == ["PORT", "host", "url"] and resolved.failed_names().is_empty()
  expect resolved.origins("host") == [used("prod"), unused("base")]
  expect resolved.origins("TOKEN") == [used("env")]
  expect_total(layers, 38)

  short = resolve_layers(layers, Options { max_length: 3 })
  expect show(short, "PORT") == "!PORT [env]: the text is longer than max_length (3 bytes)"
  expect short.get("TOKEN") == `${host}`
  expect short.failed_names() == ["PORT", "host", "url"]
}

test "an outside value that wins for a setting is never scanned, and has depth 0" {
  text = each("", `${a} $$ ${`, `{${:}}`)
  layers = [layer("base", [("a", "x")]), layer("env", outside: [("a", text)])]
  expect resolve_layers(layers, Options { max_depth: 0 }).get("a") == text
}

test "no layers or empty ones are fine, and an undeclared name has no label or origin" {
  resolved = resolve_layers(List.filled(each(0, 2), Layer { label: "empty" }))
  expect resolved.names.is_empty() and resolved.origins("a").is_empty()
  expect show(resolved, "a") == "!a: not defined"
}

test "a declaration wins even if it's empty or fails" {
  base = layer("base", [("key", "dev"), ("login", `${key:?set it}`), ("mode", `${key:-none}`)])
  empty = resolve_layers([base, layer("prod", [("key", "")])])
  expect empty.get("mode") == "none"
  expect show(empty, "login") == "!login [base] -> key [prod]: required: set it"

  failing = resolve_layers([base, layer("prod", [("key", `${vault}`)])])
  expect show(failing, "mode") == "!mode [base] -> key [prod] -> vault: not defined"
  expect failing.origins("key") == [used("prod"), unused("base")]
  expect failing.get("key") fails LayeredFailure {
    chain: [Link { name: "key", label: "prod" }, Link { name: "vault", label: none }],
    reason: :missing,
  }
}

test "an empty label is still shown" {
  expect show(resolve_layers([layer("", [("a", `${b}`)])]), "a") == "!a [] -> b: not defined"
}

test "the lowest layer with duplicates is refused, used or not, and before the total" {
  options = Options { max_total_length: each(0, 100) }
  top = layer("top", [("x", "1"), ("y", "2")], [("y", "3")])
  twice = layer("base", [("x", "a"), ("x", "b")])
  expect resolve_layers([twice, top], options) fails DuplicatesInLayer {
    label: "base",
    names: ["x"],
  }

  once = layer("base", [("x", "a")])
  expect resolve_layers([once, top], options) fails DuplicatesInLayer { label: "top", names: ["y"] }
  expect "{DuplicatesInLayer { label: "base", names: ["a", "b"] }}"
    == "declared more than once in [base]: a, b"
}

test "no text is built for a declaration that isn't used" {
  var layers = List.filled(100, layer("lower", [("a", `${big}`)]))
  layers.push(layer("top", [("a", "x")], [("big", "x".repeat(1 << 20))]))
  expect sim.bytes_allocated(() => { expect resolve_layers(layers).get("a") == "x" }) < 3 << 20
}

test "a long label isn't copied for each of its names" {
  layers = [layer("x".repeat(1 << 20), List.filled_by(100, n => ("s{n}", "$\{gone{n}}")))]
  expect sim.bytes_allocated(() => { _ = resolve_layers(layers) }) < 2 << 20
}
