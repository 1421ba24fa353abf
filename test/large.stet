// Runs inputs that are large enough to overflow a stack, or to take hours if any step is quadratic.
import placeholders { Options, resolve }
import ./checks { Wrong, check }

const count = 200_000

fn reference(n: Int) -> Text { "$\{s{n}}" }

fn long_chain() {
  settings = List.filled_by(count, n => ("s{n}", reference(n + 1)))
  outside = Map<Text, Text>.of_pairs([("s{count}", "end")])
  check(resolve(settings, outside, Options { max_depth: count }).get("s0") == "end", "a long chain")
  check(resolve(settings, outside).failed_names().size == count - 64, "the default depth limit")
}

fn long_cycle() {
  resolved = resolve(List.filled_by(count, n => ("s{n}", reference((n + 1) % count))))
  check(resolved.failed_names().size == count, "every setting on a long cycle fails")
  _ = resolved.get("s7") catch failure {
    return check(failure.reason is :cycle and failure.chain.size == count + 1, "a long cycle")
  }

  fail Wrong { what: "a long cycle resolved" }
}

// "all" is expanded first, so it has to wait for each of the others, which share one setting.
fn wide_template() {
  var settings: List<(Text, Text)> = List.filled_by(count, n => ("s{n}", `${shared}`))
  settings.push(("all", List.filled_by(count, reference).join("")))
  settings.push(("shared", `${unset:-}`.repeat(count) + "x"))
  check(resolve(settings).get("all") == "x".repeat(count), "a wide template")
}

// "a…" is expanded first, so it has to wait for each of the others. Its name shouldn't be read
// again each time, which would take a minute.
fn long_name() {
  name = "a".repeat(1 << 20)
  var settings: List<(Text, Text)> = List.filled_by(count, n => ("s{n}", "x"))
  settings.push((name, List.filled_by(count, reference).join("")))

  start = Clock.monotonic()
  check(resolve(settings).get(name) == "x".repeat(count), "a long name")
  check(Clock.monotonic() - start < 10s, "a long name is slow")
}

fn nested_fallbacks() {
  source = `${unset:-`.repeat(count) + "x" + "}".repeat(count)
  check(resolve([("a", source)]).get("a") == "x", "nested fallbacks")
}

fn nested_braces() {
  braces = `{`.repeat(count) + "}".repeat(count)
  source = `${unset:-{`.repeat(count) + `${set:?` + braces + "}" + "}}".repeat(count)
  resolved = resolve([("a", source), ("set", "x")])
  check(resolved.get("a") == `{`.repeat(count) + "x" + "}".repeat(count), "nested braces")
}

// Each character of the name has to be checked for a blank, and each of the message escaped.
fn long_failure() {
  name = "é".repeat(1 << 20)
  _ = resolve([("a", `${` + name + ":?" + "\n".repeat(1 << 20) + "}")]).get("a") catch failure {
    return check("{failure}" == "a -> {name}: required: " + `\n`.repeat(1 << 20), "a long failure")
  }

  fail Wrong { what: "a long failure resolved" }
}

fn longest_text() {
  text = `${a}`.repeat(Options {}.max_length / 4)
  check(resolve([("a", placeholders.escape(text))]).get("a") == text, "the longest text")
}

// Each of these is escaped with a separator before it, and follows a lone "$".
fn many_separators() {
  source = ("$" + placeholders.escape(`{`)).repeat(count)
  check(resolve([("a", source)]).get("a") == `${`.repeat(count), "many separators")
}

// Without the total limit, these would take 200 GB.
fn largest_total() {
  outside = Map<Text, Text>.of_pairs([("big", "x".repeat(Options {}.max_length))])
  settings = List<(Text, Text)>.filled_by(count, n => ("s{n}", `${big}`))
  check(resolve(settings[..64], outside).failed_names().is_empty(), "the largest total")
  _ = resolve(settings, outside) catch placeholders.TotalTooLong(refusal) {
    return check(refusal.limit == 64 << 20, "the default total limit")
  }

  fail Wrong { what: "a total that's over the limit resolved" }
}

fn main() {
  long_chain()
  long_cycle()
  wide_template()
  long_name()
  nested_fallbacks()
  nested_braces()
  long_failure()
  longest_text()
  many_separators()
  largest_total()
}
