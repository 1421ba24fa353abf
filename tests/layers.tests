// Examples of settings in layers.

import placeholders { Layer, LayeredFailure, Link, Options, resolve_layers }
import ./support/helpers { expect_total, layer, show_layered, unused, used }

test "the highest declaration wins, for placeholders in every layer" {
  layers = [
    layer("base", [("host", "localhost"), ("PORT", "80"), ("url", `http://${host}:${PORT}`)]),
    layer("prod", [("host", "example.com")]),
    layer("env", outside: [("PORT", "8080"), ("TOKEN", `${host}`)]),
  ]

  resolved = resolve_layers(layers)
  expect resolved.get("url") == "http://example.com:8080"
  expect resolved.get("TOKEN") == `${host}`
  expect resolved.names == ["PORT", "host", "url"] and resolved.failed_names().is_empty()
  expect resolved.origins("host") == [used("prod"), unused("base")]
  expect resolved.origins("TOKEN") == [used("env")]
  expect_total(layers, 38)

  short = resolve_layers(layers, Options { max_length: 3 })
  expect show_layered(short, "PORT") == "!PORT [env]: the text is longer than max_length (3 bytes)"
  expect short.get("TOKEN") == `${host}`
  expect short.failed_names() == ["PORT", "host", "url"]
}

test "an outside value that wins for a setting is never scanned, and has depth 0" {
  text = each("", `${a} $$ ${`, `{${:}}`)
  layers = [layer("base", [("a", "x")]), layer("env", outside: [("a", text)])]
  expect resolve_layers(layers, Options { max_depth: 0 }).get("a") == text
}

test "no layers or empty ones are fine, and an undeclared name has no label or origin" {
  resolved = resolve_layers(List.filled(each(0, 2), Layer { label: "empty" }))
  expect resolved.names.is_empty() and resolved.origins("a").is_empty()
  expect show_layered(resolved, "a") == "!a: not defined"
}

test "a declaration wins even if it's empty or fails" {
  base = layer("base", [("key", "dev"), ("login", `${key:?set it}`), ("mode", `${key:-none}`)])
  empty = resolve_layers([base, layer("prod", [("key", "")])])
  expect empty.get("mode") == "none"
  expect show_layered(empty, "login") == "!login [base] -> key [prod]: required: set it"

  failing = resolve_layers([base, layer("prod", [("key", `${vault}`)])])
  expect show_layered(failing, "mode") == "!mode [base] -> key [prod] -> vault: not defined"
  expect failing.origins("key") == [used("prod"), unused("base")]
  expect failing.get("key") fails LayeredFailure {
    chain: [Link { name: "key", label: "prod" }, Link { name: "vault", label: none }],
    reason: :missing,
  }
}

test "an empty label is still shown" {
  expect show_layered(resolve_layers([layer("", [("a", `${b}`)])]), "a")
    == "!a [] -> b: not defined"
}

test "a template's own name extends the nearest declaration below it" {
  layers = [
    layer("env", outside: [("OPTS", "-v")]),
    layer("base", [("OPTS", `${OPTS} -Xmx${HEAP:-1g}`)]),
    layer("stage"),
    layer("user", [("OPTS", `${OPTS} -ea`), ("HEAP", "2g")]),
  ]

  resolved = resolve_layers(layers)
  expect resolved.get("OPTS") == "-v -Xmx2g -ea"
  expect resolved.origins("OPTS") == [used("user"), used("base"), used("env")]
  expect_total(layers, 24)
  expect show_layered(resolve_layers(layers, Options { max_depth: 1 }), "OPTS")
    == "!OPTS [user]: references go deeper than max_depth (1)"
  expect show_layered(resolve_layers(layers[1..]), "OPTS")
    == "!OPTS [user] -> OPTS [base] -> OPTS: not defined"
}

test "a template's own name is missing if nothing below declares it" {
  base = layer("base", [("port", `${port:-80}`), ("key", `${key:?set it}`)])
  resolved = resolve_layers([base])
  expect resolved.get("port") == "80"
  expect show_layered(resolved, "key") == "!key [base] -> key: required: set it"
  expect placeholders.resolve(base.settings).get("port") fails placeholders.Failure {
    chain: ["port", "port"],
    reason: :cycle,
  }
}

fn over_mistakes(a: Str, c: Str) -> List<Layer> {
  [
    layer("base", [("a", `${`), ("b", `${nobody}`), ("c", "long text")]),
    layer("top", [("a", a), ("b", `${a:-${b}}`), ("c", c)]),
  ]
}

test "a lower declaration isn't used from a skipped fallback, or after a problem" {
  layers = over_mistakes("1", `${u}${c}`)
  resolved = resolve_layers(layers)
  expect resolved.get("a") == "1" and resolved.get("b") == "1"
  expect show_layered(resolved, "c") == "!c [top] -> u: not defined"
  expect resolved.failed_names() == ["c"]
  expect resolved.origins(each("a", "b", "c")) == [used("top"), unused("base")]
  expect_total(layers, 2)
}

test "a lower template that's reached before a problem is used, and counts in the total" {
  layers = over_mistakes("1", `${c}${u}`)
  resolved = resolve_layers(layers)
  expect show_layered(resolved, "c") == "!c [top] -> u: not defined"
  expect resolved.origins("c") == [used("top"), used("base")]
  expect_total(layers, 11)
}

test "a malformed template is reported once it's reached, and reaches nothing itself" {
  resolved = resolve_layers(over_mistakes(`${a}`, `${c}${`))
  expect show_layered(resolved, "a")
    == "!a [top] -> a [base]: at byte 0 of the template, this placeholder is never closed"
  expect resolved.origins("a") == [used("top"), used("base")]
  expect resolved.origins("c") == [used("top"), unused("base")]
}

test "coming back to a name through another setting means its winner" {
  base: List<(Text, Text)> = [("a", `${b}`), ("b", `x${a}`)]
  top: List<(Text, Text)> = [("a", `${a}!`)]
  expect show_layered(resolve_layers([layer("base", base), layer("top", top)]), "a")
    == "!a [top] -> a [base] -> b [base] -> a [top]: circular reference"
  expect show_layered(resolve_layers([layer("x", base), layer("x", top)]), "a")
    == "!a [x] -> a [x] -> b [x] -> a [x]: circular reference"
}

test "an empty lower declaration hides those below it" {
  lower: List<Layer> = [layer("base", [("a", "x")]), layer("env", outside: [("a", "")])]
  expect resolve_layers(lower + [layer("top", [("a", `${a:-y}`)])]).get("a") == "y"

  required = resolve_layers(lower + [layer("top", [("a", `${a:?set it}`)])])
  expect show_layered(required, "a") == "!a [top] -> a [env]: required: set it"
  expect required.origins("a") == [used("top"), used("env"), unused("base")]
}

test "a lower template is held to max_length, and a lower outside value isn't" {
  options = Options { max_length: 2 }
  top = layer("top", [("a", `${a}`)])
  expect show_layered(resolve_layers([layer("base", [("a", "123")]), top], options), "a")
    == "!a [top] -> a [base]: the text is longer than max_length (2 bytes)"
  expect show_layered(resolve_layers([layer("env", outside: [("a", "123")]), top], options), "a")
    == "!a [top]: the text is longer than max_length (2 bytes)"
}

test "the placeholder that breaks a limit is reached, and one after it isn't" {
  options = Options { max_length: 2 }
  base = layer("base", [("a", "x")])
  expect_total([base, layer("top", [("a", `12${a}`)])], 1, options)
  expect_total([base, layer("top", [("a", `${a}`)])], 1, Options { max_depth: 0 })
  expect resolve_layers([base, layer("top", [("a", `123${a}`)])], options).origins("a")
    == [used("top"), unused("base")]
}

// Without reuse this would take 2^60 expansions.
test "a lower template is expanded and counted once, however often it's named" {
  twice = layer("twice", [("a", `${a:-}${a:-}`)])
  expect resolve_layers(List.filled(60, twice)).get("a") == ""
  expect_total([layer("base", [("a", "x")]), twice, twice], 1 + 2 + 4)
}
