// Examples of the limits on length, depth and the total, without layers.

import placeholders { DuplicateNames, Failure, Options, TotalTooLong, escape, resolve }
import ./support/helpers { copies_of_a_megabyte, ladder, show, show_one, show_template }

test "a text may be exactly as long as the limit, in bytes" {
  options = Options { max_length: 5 }
  expect show_one(`é${set}`, options) == "éyes"
  expect show_one(each(`é${set}!`, `${set}${set}`, "123456", `${unset:-123456}`), options)
    == "!it: the text is longer than max_length (5 bytes)"

  expect show_one(`${set:-123456}`, options) == "yes"
  expect show_one("$$$$$$$$$$", options) == "$$$$$"
}

test "text that doubles at each level is stopped where it passes the limit" {
  resolved = resolve(ladder(60, copies: 2), Map.of_pairs([("s60", "x")]))
  expect resolved.get("s40").size == 1 << 20
  expect resolved.get("s38") fails Failure { chain: ["s38", "s39"], reason: :too_long(1048576) }
  expect resolved.failed_names().size == 40
}

test "an outside value is returned whatever its length, but can't make a setting too long" {
  resolved = resolve([("a", `${b}`)], Map.of_pairs([("b", "123")]), Options { max_length: 2 })
  expect resolved.get("b") == "123"
  expect resolved.get("a") fails Failure { chain: ["a"], reason: :too_long(2) }
}

test "references may go exactly as deep as the limit, whichever setting is expanded first" {
  options = Options { max_depth: 2 }
  down = resolve([("a", `${b}`), ("b", `${c}`), ("c", `${d}`), ("d", "x")], options: options)
  expect down.get("b") == "x"
  expect show(down, "a") == "!a: references go deeper than max_depth (2)"

  up = resolve([("d", `${c}`), ("c", `${b}`), ("b", `${a}`), ("a", "x")], options: options)
  expect up.get("c") == "x" and up.failed_names() == ["d"]
}

test "nested fallbacks are one level deep" {
  expect show_one(`${a:-${b:-${c:-x}}}`, Options { max_depth: 1 }) == "x"
  expect show_one(`${a:-x}`, Options { max_depth: 0 })
    == "!it: references go deeper than max_depth (0)"
}

test "an escape adds no depth" {
  expect show_template(escape(`{}`), options: Options { max_depth: 0, max_length: 2 }) == `{}`
}

test "the first limit that's broken is reported, and depth if a placeholder breaks both" {
  options = Options { max_depth: 0, max_length: 1 }
  expect show_template(`${a}`, [("a", "Hi")], options)
    == "!t: references go deeper than max_depth (0)"
  expect show_template(`xx${a}`, [("a", "Hi")], options)
    == "!t: the text is longer than max_length (1 bytes)"
}

test "references that lead to an empty value count, though a fallback takes its place" {
  settings: List<(Text, Text)> = [("a", `${b:-x}`), ("b", `${c}`), ("c", "")]
  expect resolve(settings, options: Options { max_depth: 2 }).get("a") == "x"
  expect resolve(settings, options: Options { max_depth: 1 }).failed_names() == ["a"]
}

test "a chain that's longer than the depth limit is still shown in full" {
  names = List.filled_by(201, n => "s{n}")
  expect resolve(ladder(200)).get("s0") fails Failure { chain: names, reason: :missing }

  var ring = ladder(200)
  ring.push(("s200", `${s0}`))
  expect resolve(ring).get("s0") fails Failure { chain: names + ["s0"], reason: :cycle }
}

test "the texts that resolve may add up to exactly the total limit, in any order" {
  given: List<(Text, Text)> = [("a", "1234é"), ("b", `${a}${a}`), ("bad", `${b}${u}`)]
  order = each([0, 1, 2], [0, 2, 1], [1, 0, 2], [1, 2, 0], [2, 0, 1], [2, 1, 0])
  settings = order.map(at => given[at])
  outside = Map<Text, Text>.of_pairs([("unused", "x".repeat(100))])

  fitting = resolve(settings, outside, Options { max_total_length: 18 })
  expect fitting.get("a") == "1234é" and fitting.get("b") == "1234é1234é"
  expect show(fitting, "bad") == "!bad -> u: not defined"

  expect resolve(settings, outside, Options { max_total_length: 17 }) fails TotalTooLong {
    limit: 17,
  }

  short = resolve(settings, outside, Options { max_total_length: 17, max_length: 11 })
  expect short.get("a") == "1234é"
  expect short.get("b") fails Failure { chain: ["b"], reason: :too_long(11) }
  expect short.get("bad") fails Failure { chain: ["bad", "b"], reason: :too_long(11) }
}

test "the refusal for the total gives the option's name and value" {
  expect "{TotalTooLong { limit: 17 }}"
    == "the texts add up to more than max_total_length (17 bytes)"
}

test "a total limit of 0 allows empty text, and duplicate names are reported before it" {
  options = Options { max_total_length: 0 }
  expect resolve([("a", `${u:-}`)], options: options).get("a") == ""
  expect resolve([("a", "x")], options: options) fails TotalTooLong { limit: 0 }
  expect resolve([("a", "x"), ("a", "x")], options: options) fails DuplicateNames { names: ["a"] }
}

test "by default the texts may add up to 64 MiB, and no more" {
  settings = copies_of_a_megabyte(62)
  expect resolve(settings + [("last", "y")]).failed_names().is_empty()
  expect resolve(settings + [("last", "yy")]) fails TotalTooLong { limit: 67_108_864 }
}
