// Runs `loose_names` on inputs that would take hours if any step were quadratic.
import placeholders { DuplicateNames, Layer, Options, resolve, resolve_layers }
import ./checks { Wrong, check }

const count = 100_000
const loose = Options { max_depth: count, loose_names: true }

// Each `n` gives a different spelling of one name.
fn spelling(n: Size) -> Text { n.to_radix(2, 20).replace("0", "a").replace("1", "A") }

fn long_chain() {
  settings = List.filled_by(count, n => ("s.{n}", "$\{S_{n + 1}}"))
  outside = Map<Text, Text>.of_pairs([("s-{count}", "end")])
  check(resolve(settings, outside, loose).get("S-0") == "end", "a long chain")
}

fn many_duplicates() {
  settings = List<(Text, Text)>.filled_by(count, n => (spelling(n), "x"))
  _ = resolve(settings, options: loose) catch DuplicateNames(refusal) {
    return check(refusal.names.size == count, "many duplicates")
  }

  fail Wrong { what: "many duplicates resolved" }
}

fn long_extension() {
  layers = List.filled_by(count, n => Layer {
    label: "{n}",
    settings: [(spelling(n), "$\{{spelling(n + 7)}}")],
  })

  resolved = resolve_layers(layers, loose)
  check(resolved.names == [spelling(count - 1)], "a long extension's name")
  _ = resolved.get(spelling(0)) catch failure {
    expected = List.filled_by(count, n => spelling(count - 1 - n)) + [spelling(7)]
    return check(failure.chain.map(link => link.name) == expected, "a long extension's chain")
  }

  fail Wrong { what: "an extension of nothing resolved" }
}

// The lower "a…" has to wait for each of the others, and its name shouldn't be read again each
// time.
fn long_name() {
  long = "a".repeat(1 << 20)
  var settings: List<(Text, Text)> = List.filled_by(count, n => ("s{n}", "x"))
  settings.push((long, List.filled_by(count, n => "$\{S{n}}").join("")))
  layers = [
    Layer { label: "base", settings },
    Layer { label: "top", settings: [(long.upper_ascii(), "$\{{long}}")] },
  ]

  start = Clock.monotonic()
  check(resolve_layers(layers, loose).get(long) == "x".repeat(count), "a long name")
  check(Clock.monotonic() - start < 10s, "a long name is slow")
}

fn main() {
  long_chain()
  many_duplicates()
  long_extension()
  long_name()
}
