// Which characters end a placeholder's name.

import placeholders { resolve }

fn show(source: Str) -> Text {
  resolved = resolve([("t", source)], Map.of_pairs([("port", "1")]))
  "{resolved.get("t")}" catch problem { "!{problem}" }
}

const after_name = `expected "}", ":-" or ":?" after the name`

test "a pasted blank in a name is a syntax error, and doesn't pick the fallback" {
  expect show("$\{port\u{a0}:-80}") == "!t: at byte 6 of the template, {after_name}"
  expect show("$\{po\u{200b}rt}") == "!t: at byte 4 of the template, {after_name}"
  expect show("$\{\u{feff}port}") == "!t: at byte 2 of the template, expected a name"
}

test "a blank can be in a fallback, a message or a name that's declared" {
  expect show("$\{é:-x\u{a0}y}") == "x\u{a0}y"
  expect show("$\{é:?x\u{a0}y}") == "!t -> é: required: x\u{a0}y"
  expect resolve([("port\u{a0}", "2"), ("port", "1")]).get("port\u{a0}") == "2"
}
