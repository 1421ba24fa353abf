// Examples of `loose_names` in the call without layers.

import placeholders { DuplicateNames, Options, resolve }
import ./support/helpers { show }

const loose = Options { loose_names: true }

test "a placeholder finds a name in any spelling, and a chain spells it as it's declared" {
  settings: List<(Text, Text)> = [
    ("a.x", `${B_X}`),
    ("b-x", `${A-X}`),
    ("port", `${PORT:-80}`),
    ("dir", `${home}/App`),
  ]
  resolved = resolve(settings, Map.of_pairs([("HOME", "/Apps/Me")]), loose)
  expect resolved.get(each("dir", "DIR")) == "/Apps/Me/App"
  expect resolved.get("Home") == "/Apps/Me"
  expect show(resolved, each("a.x", "A_X")) == "!a.x -> b-x -> a.x: circular reference"
  expect show(resolved, "port") == "!port -> port: circular reference"
  expect resolved.failed_names() == ["a.x", "b-x", "port"]
}

test "no character of a name is left out, and only A to Z have a case" {
  settings: List<(Text, Text)> = [("t", `${dbhost:-1}${db__host:-2}${CAFÉ:-3}${CAFé}`)]
  expect resolve(settings, Map.of_pairs([("db_host", "x"), ("café", "4")]), loose).get("t")
    == "1234"
}

test "of all the ASCII characters, only a letter's cases and the three marks match one another" {
  for declared in 0..128 {
    name = "{Char(u8(declared))}"
    resolved = resolve([(name, "x")], options: loose)
    matching = if "._-".contains(name) { "._-" } else { name.lower_ascii() + name.upper_ascii() }
    for asked in 0..128 {
      other = "{Char(u8(asked))}"
      expect (show(resolved, other) == "x") == matching.contains(other)
    }
  }
}

test "a missing name is spelled as it was asked for, and an empty one as it's declared" {
  settings: List<(Text, Text)> = [
    ("plain", `${no.such:-}${No-Such}${NO_SUCH}`),
    ("needed", `${no.such:-}${NO_SUCH:?Set No-Such}`),
    ("login", `${api.key:?}`),
  ]

  resolved = resolve(settings, Map.of_pairs([("API_KEY", "")]), loose)
  expect show(resolved, "PLAIN") == "!plain -> No-Such: not defined"
  expect show(resolved, "needed") == "!needed -> NO_SUCH: required: Set No-Such"
  expect show(resolved, "login") == "!login -> API_KEY: required"
  expect show(resolved, "No.Such") == "!No.Such: not defined"
}

test "two spellings of one name are duplicates, and each spelling is listed once" {
  settings: List<(Text, Text)> = [("a.b", "1"), ("a.a", "2"), ("a-b", "3"), ("c", "4")]
  outside = Map<Text, Text>.of_pairs([("C", "4"), ("http_proxy", "p"), ("HTTP_PROXY", "p")])
  expect resolve(settings, outside) succeeds
  expect resolve(settings, outside, Options { ..loose, max_total_length: 0 }) fails DuplicateNames {
    names: ["C", "HTTP_PROXY", "a-b", "a.b", "c", "http_proxy"],
  }

  repeated: List<(Text, Text)> = [("x", ""), ("X", ""), ("x", ""), ("y", ""), ("y", "")]
  expect resolve(repeated, options: loose) fails DuplicateNames { names: ["X", "x", "y"] }
}
