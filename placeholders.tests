import sim
import ./tests/support/helpers { show }

test "settings refer to one another and to outside values" {
  settings: List<(Text, Text)> = [("url", `https://${host}/api`), ("host", `${stage}.example.com`)]
  resolved = resolve(settings, Map.of_pairs([("stage", "test")]))
  expect resolved.get("url") == "https://test.example.com/api"
  expect resolved.get("stage") == "test"
  expect resolved.names == ["host", "url"] and resolved.failed_names().is_empty()
}

test "no settings are fine, and a name that nobody declared is missing" {
  resolved = resolve([])
  expect resolved.names.is_empty()
  expect resolved.get("a") fails Failure { chain: ["a"], reason: :missing }
}

test "substituted text is never scanned again" {
  resolved = resolve(
    [("dollar", "$$"), ("joined", `${dollar}{raw}`), ("copy", `${joined} ${raw}`)],
    Map.of_pairs([("raw", `${copy} $$ ${`)]),
  )

  expect resolved.get("copy") == `${raw} ${copy} $$ ${`
}

test "escaped text resolves to itself" (parts: List<Text>) {
  text = parts.join(each("$", "}", `${a}`))
  resolved = resolve([("a", escape(text)), ("b", `${a}`), ("c", `${unset:-` + escape(text) + "}")])
  expect resolved.get(each("a", "b", "c")) == text
}

test "escaped text is kept in a message, and beside text and placeholders" (parts: List<Text>) {
  text = parts.join(each("$", "}", `${set}`))
  expect show_one(`$$` + escape(text) + `{set}`) == "$" + text + `{set}`
  expect show_one(`${set}` + escape(text) + `${set}`) == "yes{text}yes"
  expect show_one(`${unset:-${set}` + escape(text) + `${set}}`) == "yes{text}yes"
  expect show_one(`${set:-` + escape(text) + "}") == "yes"
  expect resolve([("it", `${unset:?<` + escape(text) + ">}")]).get("it") fails Failure {
    chain: ["it", "unset"],
    reason: :required("<{text}>"),
  }
}

// Resolves `source` as the setting "m", beside a secret.
fn show_near_secret(source: Str) -> Text {
  show(resolve([("m", source)], Map.of_pairs([("secret", "hunter2")])), "m")
}

test "escaped text can't read a secret after a dollar sign, lone or doubled" {
  price = `{"price": "` + each("$", "$$")
  expect show_near_secret(price + escape(`{secret:-`) + `"}`) == `{"price": "${secret:-"}`
  expect show_near_secret(price + escape(`{secret`) + "}") == `{"price": "${secret}`
  expect show_near_secret(price + escape(`$${secret:-`) + `"}`) == `{"price": "$$${secret:-"}`
  expect show_near_secret("Price: $" + escape("$5")) == "Price: $$5"
}

test "escaped text is kept after a lone dollar sign in a fallback or a message" {
  expect show_near_secret(`${u:-$` + escape("}x") + "}!") == "$}x!"
  expect show_near_secret(`${u:?pay $` + escape(`{x}`) + "}") == `!m -> u: required: pay ${x}`
}

test "empty text keeps a lone dollar sign apart from what follows" {
  expect show_near_secret("$" + escape("") + `${secret}`) == "$hunter2"
  expect show_near_secret(`${u:-$` + escape("") + "}") == "$"
}

test "a lone dollar sign is plain text, and plain text needs no escape" {
  expect show_near_secret("$5 $HOME ~/a") == "$5 $HOME ~/a"
  expect show_near_secret(`$${secret}`) == `${secret}`
  expect show_near_secret(`~${secret}`) == "~hunter2"
  expect show_near_secret(`${}`) == "!m: at byte 2 of the template, expected a name"
  expect escape("plain text") == "plain text"
}

test "duplicate names are refused, even with the same template" {
  expect resolve([
    ("b", "1"),
    ("a", "1"),
    ("c", ""),
    ("b", "2"),
    ("a", "1"),
    ("b", "3"),
  ]) fails DuplicateNames { names: ["a", "b"] }

  expect resolve([("a", "1")], Map.of_pairs([("a", "1")])) fails DuplicateNames { names: ["a"] }
  expect "{DuplicateNames { names: ["a", "b"] }}" == "declared more than once: a, b"
}

test "a missing name is shown with its chain, and unrelated settings resolve" {
  resolved = resolve([("url", `${ok}${host}`), ("host", `${domain}${other}`), ("ok", "yes")])
  expect show(resolved, "url") == "!url -> host -> domain: not defined"
  expect show(resolved, "host") == "!host -> domain: not defined"
  expect resolved.get("ok") == "yes"
  expect resolved.failed_names() == ["host", "url"]
}

test "a cycle is shown from the setting that was asked for, all the way round" {
  resolved = resolve([("a", `${b}`), ("b", `${c}`), ("c", `${b}`), ("d", `${d}`), ("e", `${c}`)])
  expect show(resolved, "a") == "!a -> b -> c -> b: circular reference"
  expect show(resolved, "b") == "!b -> c -> b: circular reference"
  expect show(resolved, "c") == "!c -> b -> c: circular reference"
  expect show(resolved, "d") == "!d -> d: circular reference"
  expect show(resolved, "e") == "!e -> c -> b -> c: circular reference"
}

test "a malformed template fails only the settings that need it" {
  resolved = resolve([("a", `${b}`), ("b", `x${c`), ("c", "ok")])
  expect show(resolved, "a")
    == "!a -> b: at byte 1 of the template, this placeholder is never closed"
  expect resolved.failed_names() == ["a", "b"]
}

// Each level uses the next one twice, so without reuse this would take 2^60 expansions.
test "a shared setting is expanded once" {
  var settings = ladder(60, copies: 2)
  settings.push(("s60", ""))
  expect resolve(settings).get("s0") == ""
}

// Resolves `template` as the setting "it", beside a few others.
fn show_one(source: Str, options: Options = Options {}) -> Text {
  settings: List<(Text, Text)> = [
    ("it", source),
    ("set", "yes"),
    ("blank", ""),
    ("broken", `${gone}`),
  ]
  show(resolve(settings, Map.of_pairs([("outside_blank", "")]), options), "it")
}

// The match has to name every mistake, so a new one can't be added without its wording.
test "each syntax error has its own wording, and says where it is" {
  (source, wording) = match each(Mistake.all) {
    :unclosed => (`é${a`, "at byte 2 of the template, this placeholder is never closed")
    :no_name => (`é${}`, "at byte 4 of the template, expected a name")
    :after_name =>
      (`é${a b}`, `at byte 5 of the template, expected "}", ":-" or ":?" after the name`)
    :in_message => (`é${a:?${b}}`, "at byte 7 of the template, a message can't hold a placeholder")
  }

  expect show_one(source) == "!it: {wording}"
}

test "a fallback is used only if the name is missing, and can hold placeholders" {
  expect show_one(`<${set:-no}>`) == "<yes>"
  expect show_one(`<${unset:-no}>`) == "<no>"
  expect show_one(`<${unset:-}>`) == "<>"
  expect show_one(`<${unset:-a${gone:-b${set:-c}d}e}>`) == "<abyesde>"
  expect show_one(`${unset:-http://x:80/$$$}}`) == "http://x:80/$}"
  expect show_one(`${unset:-${broken}}`) == "!it -> broken -> gone: not defined"
}

test "the first closing brace that isn't escaped or paired ends a fallback" {
  expect show_one(`${unset:-{x$}}`) == `{x}` and show_one(`${set:-{x$}}`) == "yes"
  expect show_one(`${set:-{x}}`) == "yes" and show_one(`${set:-x}}`) == "yes}"
}

test "a fallback that isn't used refers to nothing, but has to be well formed" {
  expect show_one(`${set:-${gone}${it}${broken}}`) == "yes"
  expect show_one(`${set:-${}}`) == "!it: at byte 9 of the template, expected a name"
}

test "a syntax error is reported before a problem that's further left" {
  expect show_one(`${gone}${}`) == "!it: at byte 9 of the template, expected a name"
}

test "a fallback doesn't hide a failure or a cycle" {
  expect show_one(`${broken:-no}`) == "!it -> broken -> gone: not defined"
  expect show_one(`${it:-no}`) == "!it -> it: circular reference"
}

test "an empty value triggers a fallback, unless that's turned off" {
  name = each("blank", "outside_blank")
  expect show_one("$\{{name}:-no}") == "no"
  expect show_one("$\{{name}:-no}", Options { empty_is_missing: false }) == ""
  expect show_one("$\{{name}}") == ""
}

test "a required value that's missing fails with its own message" {
  expect show_one(`<${set:?set it}>`) == "<yes>"
  expect show_one(`${unset:?ask the admin}`) == "!it -> unset: required: ask the admin"
  expect show_one(`${unset:-${gone:?}}`) == "!it -> gone: required"
  expect resolve([("a", `${b}`), ("b", `${key:?see the vault}`)]).get("a") fails Failure {
    chain: ["a", "b", "key"],
    reason: :required("see the vault"),
  }
}

test "an empty value doesn't meet a requirement, unless empty values count" {
  expect show_one(`${blank:?fill it in}`) == "!it -> blank: required: fill it in"
  expect show_one(`${blank:?fill it in}`, Options { empty_is_missing: false }) == ""
}

test "a required setting that has failed shows its own cause" {
  expect show_one(`${broken:?set it}`) == "!it -> broken -> gone: not defined"
}

// Makes s0 to s{count - 1}, which each refer to the next, `copies` times over.
fn ladder(count: Size, copies: Size = 1) -> List<(Text, Text)> {
  List.filled_by(count, n => ("s{n}", "$\{s{n + 1}}".repeat(copies)))
}

test "a text may be exactly as long as the limit, in bytes" {
  options = Options { max_length: 5 }
  expect show_one(`é${set}`, options) == "éyes"
  expect show_one(each(`é${set}!`, `${set}${set}`, "123456", `${unset:-123456}`), options)
    == "!it: the text is longer than max_length (5 bytes)"

  expect show_one(`${set:-123456}`, options) == "yes"
  expect show_one("$$$$$$$$$$", options) == "$$$$$"
}

test "text that doubles at each level is stopped where it passes the limit" {
  resolved = resolve(ladder(60, copies: 2), Map.of_pairs([("s60", "x")]))
  expect resolved.get("s40").size == 1 << 20
  expect resolved.get("s38") fails Failure { chain: ["s38", "s39"], reason: :too_long(1048576) }
  expect resolved.failed_names().size == 40
}

// Each of these has a megabyte in hand when it meets its problem, and so do those waiting for it.
test "settings that fail don't use up memory with text that nobody will get" {
  var settings = List.filled_by(100, n => ("s{n}", "$\{big}$\{s{n + 1}}"))
  settings.push(("s100", each("too long", `${s0}`, `${gone}`)))
  outside = Map<Text, Text>.of_pairs([("big", "x".repeat(1 << 20))])
  used = sim.bytes_allocated(() => { expect resolve(settings, outside).get("s0") fails _ })
  expect used < 5 << 20
}

test "a finished text takes little more memory than its length" {
  outside = Map<Text, Text>.of_pairs([("part", "x".repeat(100_000))])
  settings = List<(Text, Text)>.filled_by(10, n => ("s{n}", `${part}${part}!`))
  expect sim.bytes_allocated(() => { _ = resolve(settings, outside) }) < 2_200_000
}

// Makes d0 to d20, which double in length from 1 byte to 1 MiB, and `copies` copies of d20.
fn copies_of_a_megabyte(copies: Size) -> List<(Text, Text)> {
  doubling = List.filled_by(21, n => ("d{n}", if n == 0 { "x" } else { "$\{d{n - 1}}".repeat(2) }))
  doubling + List.filled_by(copies, n => ("copy{n}", `${d20}`))
}

test "the texts that resolve may add up to exactly the total limit, in any order" {
  given: List<(Text, Text)> = [("a", "1234é"), ("b", `${a}${a}`), ("bad", `${b}${u}`)]
  order = each([0, 1, 2], [0, 2, 1], [1, 0, 2], [1, 2, 0], [2, 0, 1], [2, 1, 0])
  settings = order.map(at => given[at])
  outside = Map<Text, Text>.of_pairs([("unused", "x".repeat(100))])

  fitting = resolve(settings, outside, Options { max_total_length: 18 })
  expect fitting.get("a") == "1234é" and fitting.get("b") == "1234é1234é"
  expect show(fitting, "bad") == "!bad -> u: not defined"

  expect resolve(settings, outside, Options { max_total_length: 17 }) fails TotalTooLong {
    limit: 17,
  }

  short = resolve(settings, outside, Options { max_total_length: 17, max_length: 11 })
  expect short.get("a") == "1234é"
  expect short.get("b") fails Failure { chain: ["b"], reason: :too_long(11) }
  expect short.get("bad") fails Failure { chain: ["bad", "b"], reason: :too_long(11) }
}

test "the refusal for the total gives the option's name and value" {
  expect "{TotalTooLong { limit: 17 }}"
    == "the texts add up to more than max_total_length (17 bytes)"
}

test "a total limit of 0 allows empty text, and duplicate names are reported before it" {
  options = Options { max_total_length: 0 }
  expect resolve([("a", `${u:-}`)], options: options).get("a") == ""
  expect resolve([("a", "x")], options: options) fails TotalTooLong { limit: 0 }
  expect resolve([("a", "x"), ("a", "x")], options: options) fails DuplicateNames { names: ["a"] }
}

test "by default the texts may add up to 64 MiB, and no more" {
  settings = copies_of_a_megabyte(62)
  expect resolve(settings + [("last", "y")]).failed_names().is_empty()
  expect resolve(settings + [("last", "yy")]) fails TotalTooLong { limit: 67_108_864 }
}

test "a few kilobytes of valid settings can't fill the memory" {
  settings = copies_of_a_megabyte(2000)
  used = sim.bytes_allocated(() => {
    expect resolve(settings) fails TotalTooLong { limit: 67_108_864 }
  })

  // It may build 64 MiB of text, and it needs a little for its own records.
  expect used < 66 << 20
}

test "references may go exactly as deep as the limit, whichever setting is expanded first" {
  options = Options { max_depth: 2 }
  down = resolve([("a", `${b}`), ("b", `${c}`), ("c", `${d}`), ("d", "x")], options: options)
  expect down.get("b") == "x"
  expect show(down, "a") == "!a: references go deeper than max_depth (2)"

  up = resolve([("d", `${c}`), ("c", `${b}`), ("b", `${a}`), ("a", "x")], options: options)
  expect up.get("c") == "x" and up.failed_names() == ["d"]
}

test "the default options are those in the README" {
  expect Options {} == Options {
    max_depth: 64,
    max_length: 1_048_576,
    max_total_length: 67_108_864,
    empty_is_missing: true,
  }
}

test "an outside value is returned whatever its length, but can't make a setting too long" {
  resolved = resolve([("a", `${b}`)], Map.of_pairs([("b", "123")]), Options { max_length: 2 })
  expect resolved.get("b") == "123"
  expect resolved.get("a") fails Failure { chain: ["a"], reason: :too_long(2) }
}

test "names are compared byte for byte, and needn't be ones that a placeholder could spell" {
  resolved = resolve([("a", "1"), ("A", "2"), ("a ", "3"), ("", `${A}${a}`), ("é", `${É}`)])
  expect resolved.names == ["", "A", "a", "a ", "é"]
  expect resolved.get("") == "21" and resolved.get("a ") == "3"
  expect show(resolved, "é") == "!é -> É: not defined"
}

test "nested fallbacks are one level deep" {
  expect show_one(`${a:-${b:-${c:-x}}}`, Options { max_depth: 1 }) == "x"
  expect show_one(`${a:-x}`, Options { max_depth: 0 })
    == "!it: references go deeper than max_depth (0)"
}

test "references that lead to an empty value count, though a fallback takes its place" {
  settings: List<(Text, Text)> = [("a", `${b:-x}`), ("b", `${c}`), ("c", "")]
  expect resolve(settings, options: Options { max_depth: 2 }).get("a") == "x"
  expect resolve(settings, options: Options { max_depth: 1 }).failed_names() == ["a"]
}

test "a chain that's longer than the depth limit is still shown in full" {
  names = List.filled_by(201, n => "s{n}")
  expect resolve(ladder(200)).failure("s0") == Failure { chain: names, reason: :missing }

  var ring = ladder(200)
  ring.push(("s200", `${s0}`))
  expect resolve(ring).failure("s0") == Failure { chain: names + ["s0"], reason: :cycle }
}

fn Resolved.failure(self, name: Str) -> Failure? {
  _ = @get(name) catch problem { return problem }
  none
}
