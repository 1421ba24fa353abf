// Examples of `loose_names` in layers.

import placeholders { DuplicatesInLayer, Layer, Options, resolve_layers }
import ./support/helpers { expect_total, layer, show_layered, unused, used }

const loose = Options { loose_names: true }

fn deployment() -> List<Layer> {
  [
    layer("base", [("db.host", "localhost"), ("url", `pg://${db.host}/${Db-Name}`)]),
    layer("env", outside: [("DB_HOST", "db1"), ("DB_NAME", `My-App.${X}`)]),
  ]
}

test "DB_HOST overrides db.host, which is still listed as its template spells it" {
  resolved = resolve_layers(deployment(), loose)
  expect resolved.get("url") == `pg://db1/My-App.${X}`
  expect resolved.names == ["db.host", "url"]
  expect resolved.get("db-HOST") == "db1"
  expect resolved.origins("db-HOST") == [used("env"), unused("base")]
  expect_total(deployment(), 23, loose)
}

test "by default, DB_HOST and db.host are two names" {
  resolved = resolve_layers(deployment())
  expect resolved.get("db.host") == "localhost" and resolved.get("DB_HOST") == "db1"
  expect show_layered(resolved, "url") == "!url [base] -> Db-Name: not defined"
}

test "a template extends another spelling of its name, or else reports it as it wrote it" {
  base = layer("base", [("java.opts", "-Xmx1g"), ("app", "x")])
  prod = layer("prod", [("JAVA_OPTS", `${java-opts} -ea`)])
  resolved = resolve_layers([base, prod], loose)
  expect resolved.get("java.opts") == "-Xmx1g -ea"
  expect resolved.names == ["JAVA_OPTS", "app"]
  expect show_layered(resolve_layers([prod], loose), "java.opts")
    == "!JAVA_OPTS [prod] -> java-opts: not defined"
}

test "a chain's links are spelled as they're declared, and a message is left as it is" {
  base = layer("base", [("url", `${DB_HOST}`), ("login", `${API_KEY:?Set API-key}`)])
  prod = layer("prod", [("db.host", `${Cloud-Region}`), ("api.key", "")])
  resolved = resolve_layers([base, prod], loose)
  expect show_layered(resolved, "URL")
    == "!url [base] -> db.host [prod] -> Cloud-Region: not defined"
  expect show_layered(resolved, "login") == "!login [base] -> api.key [prod]: required: Set API-key"
  expect resolved.failed_names() == ["db.host", "login", "url"]
  expect show_layered(resolved, "No.Such") == "!No.Such: not defined"
}

test "each declaration of one name keeps its own spelling in a chain" {
  missing = each("a.b", "A_B", "a-B")
  low = layer("Low.1", [("a.b", "$\{A-b:-}$\{{missing}}")])
  resolved = resolve_layers([low, layer("Top-2", [("A_B", `${a_b}`)])], loose)
  expect show_layered(resolved, "A.B") == "!A_B [Top-2] -> a.b [Low.1] -> {missing}: not defined"
}

test "an outside value that wins and fails has its spelling in the chain, but not in the list" {
  resolved = resolve_layers(deployment(), Options { ..loose, max_length: 2 })
  expect resolved.failed_names() == ["db.host", "url"]
  expect show_layered(resolved, "db.host")
    == "!DB_HOST [env]: the text is longer than max_length (2 bytes)"
}

test "two spellings in one layer are duplicates, and just that layer's spellings are listed" {
  base = layer("base", [("db.host", "localhost")])
  env = layer("env", outside: [("db_host", "db1"), ("DB_HOST", each("db1", "db2"))])
  expect resolve_layers([base, env]) succeeds
  expect resolve_layers([base, env], loose) fails DuplicatesInLayer {
    label: "env",
    names: ["DB_HOST", "db_host"],
  }
}
