// Runs layers that are enough to overflow a stack, or to take hours if any step is quadratic.
import placeholders { Layer, Options, TotalTooLong, resolve_layers }
import ./checks { Wrong, check }

const count = 100_000

fn fits(layers: [Layer], max_total_length: Size) -> Bool {
  _ = resolve_layers(layers, Options { max_total_length }) catch TotalTooLong(_) { return false }
  true
}

// If every "big" were built, they'd take 100 GB.
fn many_overrides() {
  doubling = List.filled_by(21, n => ("d{n}", if n == 0 { "x" } else { "$\{d{n - 1}}".repeat(2) }))
  var layers: List<Layer> = [Layer { label: "base", settings: doubling }]
  for n in 0..count {
    layers.push(Layer { label: "{n}", settings: [("big", `${d20}`), ("s{n}", `${d0}`)] })
  }

  start = Clock.monotonic()
  resolved = resolve_layers(layers)
  check(Clock.monotonic() - start < 10s, "many overrides are slow")
  check(resolved.names.size == count + 22 and resolved.failed_names().is_empty(), "many overrides")

  origins = resolved.origins("big")
  check(origins.size == count and origins.count(origin => origin.is_used) == 1, "many origins")
  check(fits(layers, 3_245_727) and not fits(layers, 3_245_726), "the total of many overrides")
}

fn long_extension() {
  layers = List.filled_by(count, n => Layer {
    label: "{n}",
    settings: [("a", if n == 0 { "x" } else { `${a}` })],
  })

  resolved = resolve_layers(layers, Options { max_depth: count })
  check(resolved.get("a") == "x", "a long extension")
  check(
    resolved.origins("a").count(origin => origin.is_used) == count,
    "a long extension's origins",
  )

  _ = resolve_layers(layers[1..]).get("a") catch placeholders.LayeredFailure(failure) {
    return check(failure.reason is :missing and failure.chain.size == count, "a long chain")
  }

  fail Wrong { what: "an extension of nothing resolved" }
}

// The lower "a…" has to wait for each of the others. Neither its name nor its label should be read
// again each time, which would take a minute.
fn long_name_and_label() {
  long = "a".repeat(1 << 20)
  var settings: List<(Text, Text)> = List.filled_by(count, n => ("s{n}", "x"))
  settings.push((long, List.filled_by(count, n => "$\{s{n}}").join("")))
  layers = [
    Layer { label: long, settings },
    Layer { label: "top", settings: [(long, "$\{{long}}")] },
  ]

  start = Clock.monotonic()
  check(resolve_layers(layers).get(long) == "x".repeat(count), "a long name and label")
  check(Clock.monotonic() - start < 10s, "a long name or label is slow")
}

fn main() {
  many_overrides()
  long_extension()
  long_name_and_label()
}
