import ./tests/support/helpers { ladder, show, show_one }

test "settings refer to one another and to outside values" {
  settings: List<(Text, Text)> = [("url", `https://${host}/api`), ("host", `${stage}.example.com`)]
  resolved = resolve(settings, Map.of_pairs([("stage", "test")]))
  expect resolved.get("url") == "https://test.example.com/api"
  expect resolved.get("stage") == "test"
  expect resolved.names == ["host", "url"] and resolved.failed_names().is_empty()
}

test "no settings are fine, and a name that nobody declared is missing" {
  resolved = resolve([])
  expect resolved.names.is_empty()
  expect resolved.get("a") fails Failure { chain: ["a"], reason: :missing }
}

test "substituted text is never scanned again" {
  resolved = resolve(
    [("dollar", "$$"), ("joined", `${dollar}{raw}`), ("copy", `${joined} ${raw}`)],
    Map.of_pairs([("raw", `${copy} $$ ${`)]),
  )

  expect resolved.get("copy") == `${raw} ${copy} $$ ${`
}

test "a missing name is shown with its chain, and unrelated settings resolve" {
  resolved = resolve([("url", `${ok}${host}`), ("host", `${domain}${other}`), ("ok", "yes")])
  expect show(resolved, "url") == "!url -> host -> domain: not defined"
  expect show(resolved, "host") == "!host -> domain: not defined"
  expect resolved.get("ok") == "yes"
  expect resolved.failed_names() == ["host", "url"]
}

test "a cycle is shown from the setting that was asked for, all the way round" {
  resolved = resolve([("a", `${b}`), ("b", `${c}`), ("c", `${b}`), ("d", `${d}`), ("e", `${c}`)])
  expect show(resolved, "a") == "!a -> b -> c -> b: circular reference"
  expect show(resolved, "b") == "!b -> c -> b: circular reference"
  expect show(resolved, "c") == "!c -> b -> c: circular reference"
  expect show(resolved, "d") == "!d -> d: circular reference"
  expect show(resolved, "e") == "!e -> c -> b -> c: circular reference"
}

test "a malformed template fails only the settings that need it" {
  resolved = resolve([("a", `${b}`), ("b", `x${c`), ("c", "ok")])
  expect show(resolved, "a")
    == "!a -> b: at byte 1 of the template, this placeholder is never closed"
  expect resolved.failed_names() == ["a", "b"]
}

// Each level uses the next one twice, so without reuse this would take 2^60 expansions.
test "a shared setting is expanded once" {
  var settings = ladder(60, copies: 2)
  settings.push(("s60", ""))
  expect resolve(settings).get("s0") == ""
}

// The match has to name every mistake, so a new one can't be added without its wording.
test "each syntax error has its own wording, and says where it is" {
  (source, wording) = match each(Mistake.all) {
    :unclosed => (`é${a`, "at byte 2 of the template, this placeholder is never closed")
    :no_name => (`é${}`, "at byte 4 of the template, expected a name")
    :after_name =>
      (`é${a b}`, `at byte 5 of the template, expected "}", ":-" or ":?" after the name`)
    :in_message => (`é${a:?${b}}`, "at byte 7 of the template, a message can't hold a placeholder")
  }

  expect show_one(source) == "!it: {wording}"
}

test "a fallback is used only if the name is missing, and can hold placeholders" {
  expect show_one(`<${set:-no}>`) == "<yes>"
  expect show_one(`<${unset:-no}>`) == "<no>"
  expect show_one(`<${unset:-}>`) == "<>"
  expect show_one(`<${unset:-a${gone:-b${set:-c}d}e}>`) == "<abyesde>"
  expect show_one(`${unset:-http://x:80/$$$}}`) == "http://x:80/$}"
  expect show_one(`${unset:-${broken}}`) == "!it -> broken -> gone: not defined"
}

test "a fallback that isn't used refers to nothing, but has to be well formed" {
  expect show_one(`${set:-${gone}${it}${broken}}`) == "yes"
  expect show_one(`${set:-${}}`) == "!it: at byte 9 of the template, expected a name"
}

test "a syntax error is reported before a problem that's further left" {
  expect show_one(`${gone}${}`) == "!it: at byte 9 of the template, expected a name"
}

test "a fallback doesn't hide a failure or a cycle" {
  expect show_one(`${broken:-no}`) == "!it -> broken -> gone: not defined"
  expect show_one(`${it:-no}`) == "!it -> it: circular reference"
}

test "an empty value triggers a fallback, unless that's turned off" {
  name = each("blank", "outside_blank")
  expect show_one("$\{{name}:-no}") == "no"
  expect show_one("$\{{name}:-no}", Options { empty_is_missing: false }) == ""
  expect show_one("$\{{name}}") == ""
}

test "a required value that's missing fails with its own message" {
  expect show_one(`<${set:?set it}>`) == "<yes>"
  expect show_one(`${unset:?ask the admin}`) == "!it -> unset: required: ask the admin"
  expect show_one(`${unset:-${gone:?}}`) == "!it -> gone: required"
  expect resolve([("a", `${b}`), ("b", `${key:?see the vault}`)]).get("a") fails Failure {
    chain: ["a", "b", "key"],
    reason: :required("see the vault"),
  }
}

test "an empty value doesn't meet a requirement, unless empty values count" {
  expect show_one(`${blank:?fill it in}`) == "!it -> blank: required: fill it in"
  expect show_one(`${blank:?fill it in}`, Options { empty_is_missing: false }) == ""
}

test "a required setting that has failed shows its own cause" {
  expect show_one(`${broken:?set it}`) == "!it -> broken -> gone: not defined"
}

test "the default options are those in the README" {
  expect Options {} == Options {
    max_depth: 64,
    max_length: 1_048_576,
    max_total_length: 67_108_864,
    empty_is_missing: true,
  }
}
