// How failures and refusals are shown, when names, labels and messages hold control characters.

import placeholders {
  DuplicateNames, DuplicatesInLayer, Failure, LayeredFailure, Link, Options, resolve,
  resolve_layers,
}
import ./support/helpers { layer, show, show_layered, show_template }

test "a message can't forge a line or send an escape code, and its reason holds it exactly" {
  message = "x\nerror: \u{1b}[2J"
  settings: List<(Text, Text)> = [("t", `${a:?` + message + "}")]
  expect show(resolve(settings), "t") == `!t -> a: required: x\nerror: \u{1b}[2J`
  expect resolve(settings).get("t") fails Failure { chain: ["t", "a"], reason: :required(message) }
}

test "backslashes and other characters are shown as they are" {
  expect show_template(`${a:?C:\new é}`) == `!t -> a: required: C:\new é`
}

test "a name or a label can't forge a line, and a link holds it exactly" {
  resolved = resolve_layers([layer("x\ty", [("m\nn", `${b}`)])])
  expect show_layered(resolved, "m\nn") == `!m\nn [x\u{9}y] -> b: not defined`
  expect resolved.get("m\nn") fails LayeredFailure {
    chain: [Link { name: "m\nn", label: "x\ty" }, Link { name: "b", label: none }],
    reason: :missing,
  }
}

test "a refusal for duplicates can't forge a line, and its fields are exact" {
  twice: List<(Text, Text)> = [("m\nn", `${b}`), ("m\nn", "")]
  expect resolve_layers([layer("x\ty", twice)]) fails DuplicatesInLayer(refusal)
    and "{refusal}" == `declared more than once in [x\u{9}y]: m\nn`
    and refusal == DuplicatesInLayer { label: "x\ty", names: ["m\nn"] }
  expect resolve(twice) fails DuplicateNames(refusal)
    and "{refusal}" == `declared more than once: m\nn`
    and refusal.names == ["m\nn"]
}

test "each spelling of a duplicate is shown on the one line" {
  base = layer("base", [("a\nB", "1")], [("A\nb", "1")])
  expect resolve_layers([base], Options { loose_names: true }) fails DuplicatesInLayer(refusal)
    and "{refusal}" == `declared more than once in [base]: A\nb, a\nB`
}

test "a setting's text keeps its control characters" {
  expect show_template("a\n" + `${a:-` + "\u{1b}}") == "a\n\u{1b}"
}

// The README's rule, a character at a time.
fn written(c: Char) -> Text {
  n = Int(c)
  if n == 10 { return `\n` }
  if n < 32 or 127 <= n <= 159 or n == 8232 or n == 8233 { return `\u{` + n.to_radix(16, 1) + "}" }
  "{c}"
}

fn expect_shown(text: Text) {
  it = text.char_list().map(written).join("")
  link = Link { name: text, label: text }
  expect "{Failure { chain: [text, text], reason: :required("<{text}>") }}"
    == "{it} -> {it}: required: <{it}>"
  expect "{link}" == "{it} [{it}]" and "{Link { name: text, label: none }}" == it
  expect "{LayeredFailure { chain: [link, link], reason: :required("<{text}>") }}"
    == "{it} [{it}] -> {it} [{it}]: required: <{it}>"
  expect "{DuplicateNames { names: [text, text] }}" == "declared more than once: {it}, {it}"
  expect "{DuplicatesInLayer { label: text, names: [text, text] }}"
    == "declared more than once in [{it}]: {it}, {it}"
}

test "every character is shown as the README says, in every field" {
  for block in 0..0x110 {
    expect_shown(
      List
        .filled_by(0x1000, n => u32(block * 0x1000 + n))
        .filter_map(Char.of)
        .map(c => "{c}")
        .join("")
    )
  }
}

test "any text is shown as the README says, in every field" (parts: List<Text>) {
  expect_shown(parts.join(each("\n", "\r\n", `\`, "\u{85}", "\u{2028}")))
}
