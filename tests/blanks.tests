// Which characters a name can hold, and which end it in a placeholder.

import ../placeholders { resolve }
import ../template { SyntaxError, parse }
import ./support/helpers { show, show_template }
import ./support/pieces { plain }
import ./support/plain_syntax { ends_name }

fn show_with_port(source: Str) -> Text { show_template(source, [("port", "1")]) }

const after_name = `expected "}", ":-" or ":?" after the name`

test "a pasted blank in a name is a syntax error, and doesn't pick the fallback" {
  expect show_with_port("$\{port\u{a0}:-80}") == "!t: at byte 6 of the template, {after_name}"
  expect show_with_port("$\{po\u{200b}rt}") == "!t: at byte 4 of the template, {after_name}"
  expect show_with_port("$\{\u{feff}port}") == "!t: at byte 2 of the template, expected a name"
}

test "a blank can be in a fallback, a message or a name that's declared" {
  expect show_with_port("$\{é:-x\u{a0}y}") == "x\u{a0}y"
  expect show_with_port("$\{é:?x\u{a0}y}") == "!t -> é: required: x\u{a0}y"
  expect resolve([("port\u{a0}", "2"), ("port", "1")]).get("port\u{a0}") == "2"
}

test "a name can hold any character but those that the README rules out" {
  c = Char.of(each(0..=0x100)) else never
  source = "$\{a{c}b}"
  if Int(c) <= 0x20 or 0x7f <= Int(c) <= 0xa0 or c is '$' | '{' | ':' {
    expect parse(source) fails SyntaxError { mistake: :after_name, offset: 3 }
  } else if c == '}' {
    expect parse(source) == [plain("a"), :text("b}")]
  } else {
    expect parse(source) == [plain("a{c}b")]
  }
}

test "every character either goes in a name, or does just what a space does" {
  for block in 0..0x110 {
    chars = List.filled_by(0x1000, n => u32(block * 0x1000 + n)).filter_map(Char.of)
    name = chars.filter(c => not ends_name(c)).map(c => "{c}").join("")
    expect show_with_port("$\{a{name}}") == "!t -> a{name}: not defined"

    for c in chars.filter(c => ends_name(c) and c is not '}' | ':') {
      for start in ["", "port", "é\u{1f600}"] {
        for end in ["", "x", "}", ":-80}", ":?m}", " }"] {
          expect show_with_port("$\{{start}{c}{end}") == show_with_port("$\{{start} {end}")
        }
      }
    }
  }
}

test "names are compared byte for byte, and needn't be ones that a placeholder could spell" {
  resolved = resolve([("a", "1"), ("A", "2"), ("a ", "3"), ("", `${A}${a}`), ("é", `${É}`)])
  expect resolved.names == ["", "A", "a", "a ", "é"]
  expect resolved.get("") == "21" and resolved.get("a ") == "3"
  expect show(resolved, "é") == "!é -> É: not defined"
}
