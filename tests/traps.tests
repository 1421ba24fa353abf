// The traps that README.md warns of, each with what it says to write instead.

import placeholders { DuplicatesInLayer, Options, escape, resolve_layers }
import ./support/helpers { layer, show_layered, show_template, unused, used }

const loose = Options { loose_names: true }
const set: List<(Text, Text)> = [("a", "Hi")]

test "text with no placeholder can lose a dollar sign" {
  expect show_template("pa$$word") == "pa$word"
  expect show_template(`{# US$}`) == `{# US}`
  expect show_template(`${a:-US$}`)
    == "!t: at byte 0 of the template, this placeholder is never closed"

  // Instead:
  text = each("pa$$word", `{# US$}`)
  expect show_template(escape(text)) == text and show_template(text.replace("$", "$$")) == text
  expect show_template(`${a}`, [("a", text)]) == text
  expect show_template(`${a:-US$$}`) == "US$"
}

test "an empty override gets past a required marker in the setting that it overrides" {
  env = layer("env", outside: [("token", "")])
  base = layer("base", [("token", `${token:?set it}`), ("url", `x:${token}@h`)])
  resolved = resolve_layers([base, env])
  expect resolved.failed_names().is_empty() and resolved.get("url") == "x:@h"

  // Instead:
  marked = layer("base", [("token", `${token:?set it}`), ("url", `x:${token:?set it}@h`)])
  checked = resolve_layers([marked, env])
  expect checked.failed_names() == ["url"]
  expect show_layered(checked, "url") == "!url [base] -> token [env]: required: set it"
}

test "a brace in a fallback pairs with another, even as $}" {
  expect show_template(`${a:-{x}`)
    == "!t: at byte 0 of the template, this placeholder is never closed"
  expect show_template(`${a:-{x$}y}}`) == `{x}y}` and show_template(`${a:-{x$}y}}`, set) == "Hi}"

  // Instead:
  expect show_template(`${a:-${:(}x}`) == `{x`
  expect show_template(`${a:-{x${:)}y}}`) == `{x}y}`
  expect show_template(`${a:-{x${:)}y}}`, set) == "Hi"
}

test "escaped text names whatever it spells, where a name goes" {
  expect show_template(`${` + escape("a") + "}", set) == "Hi"
  expect show_template(`${` + escape("a}") + "}", set)
    == `!t: at byte 3 of the template, expected "}", ":-" or ":?" after the name`
}

test "a look-alike name gets the fallback" {
  expect show_template("$\{po\u{ad}rt:-80}", [("port", "1")]) == "80"

  // Instead:
  expect show_template("$\{po\u{ad}rt}", [("port", "1")]) == "!t -> po\u{ad}rt: not defined"
}

test "a template that reads its own variable extends a lower layer" {
  base = layer("base", [("db.host", "localhost")])
  layers = [base, layer("prod", [("db.host", `${DB_HOST:?set it}`)])]
  expect show_layered(resolve_layers(layers, loose), "db.host") == "localhost"
  expect show_layered(resolve_layers(layers), "db.host")
    == "!db.host [prod] -> DB_HOST: required: set it"

  // Instead:
  prod = layer("prod", [("db.host", `${PROD_DB_HOST:?set it}`)])
  env = layer("env", outside: [("PROD_DB_HOST", "db1")])
  expect show_layered(resolve_layers([base, prod], loose), "db.host")
    == "!db.host [prod] -> PROD_DB_HOST: required: set it"
  expect show_layered(resolve_layers([base, prod, env], loose), "db.host") == "db1"
}

test "a template's own variable replaces the whole of it" {
  env = layer("env", outside: [("DB_HOST", "db1")])
  layers = [layer("base", [("db.host", `${DB_HOST:-localhost}:5432`)]), env]
  exact = resolve_layers(layers)
  expect exact.get("db.host") == "db1:5432" and exact.origins("db.host") == [used("base")]

  resolved = resolve_layers(layers, loose)
  expect resolved.get("db.host") == "db1"
  expect resolved.origins("db.host") == [used("env"), unused("base")]

  // Instead:
  renamed = layer("base", [("db.address", `${DB_HOST:-localhost}:5432`)])
  expect resolve_layers([renamed, env], loose).get("db.address") == "db1:5432"
}

test "a shell's own variable overrides a setting" {
  base = layer("base", [("user", "app"), ("t", `pg://${user}@db`)])
  env = layer("env", outside: [("USER", "root")])
  expect resolve_layers([base, env], loose).get("t") == "pg://root@db"

  // Instead:
  renamed = layer("base", [("db.user", "app"), ("t", `pg://${db.user}@db`)])
  expect resolve_layers([renamed, env], loose).get("t") == "pg://app@db"
}

test "two spellings of one variable are refused, unless they're in different layers" {
  lower: List<(Text, Text)> = [("http_proxy", "p")]
  upper: List<(Text, Text)> = [("HTTP_PROXY", "p")]
  expect resolve_layers([layer("env", outside: lower + upper)], loose) fails DuplicatesInLayer(_)

  // Instead:
  expect resolve_layers([layer("a", outside: lower), layer("b", outside: upper)], loose) succeeds
}
