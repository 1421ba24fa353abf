import ./tests/support/pieces { fallback, plain, required }

test "a template is text and placeholders" {
  expect parse("").is_empty()
  expect parse(`http://${host}:${port}`)
    == [:text("http://"), plain("host"), :text(":"), plain("port")]
  expect parse(`${db.read-only_url}${größe}`) == [plain("db.read-only_url"), plain("größe")]
}

test "a dollar sign escapes a dollar sign or a closing brace" {
  expect parse(`$${a}`) == [:text(`${a}`)]
  expect parse(`$$${a}$}`) == [:text("$"), plain("a"), :text("}")]
}

test "any other dollar sign or brace is text" {
  text = each("$5", "$HOME", "5$", "$é", `{"a": {}}`, "}")
  expect parse(text) == [:text(text)]
}

test "a separator stands for nothing, in text, fallbacks and messages" {
  expect parse(`{${:}}`).is_empty()
  expect parse(`a{${:}}{${:}}b`) == [:text("ab")]
  expect parse(`${${:}}{a}`) == [:text(`${a}`)]
  expect parse(`${a:-${${:}}}`) == [fallback("a", 1), :text("$")]
  expect parse(`${a:?${${:}}}`) == [required("a", "$")]
}

test "part of a separator, or one in a name, is a syntax error" {
  expect parse(`${:}}`) fails SyntaxError { mistake: :no_name, offset: 2 }
  expect parse(`{${:}`) fails SyntaxError { mistake: :no_name, offset: 3 }
  expect parse(`${${:}`) fails SyntaxError { mistake: :no_name, offset: 2 }
  expect parse(`${a{${:}}}`) fails SyntaxError { mistake: :after_name, offset: 3 }
}

test "a malformed placeholder is reported with its position" {
  expect parse(`é ${a`) fails SyntaxError { mistake: :unclosed, offset: 3 }
  expect parse(`${`) fails SyntaxError { mistake: :unclosed, offset: 0 }
  expect parse(`${}`) fails SyntaxError { mistake: :no_name, offset: 2 }
  expect parse(`${ a }`) fails SyntaxError { mistake: :no_name, offset: 2 }
  expect parse(`${a b}`) fails SyntaxError { mistake: :after_name, offset: 3 }
  expect parse(`${a${b}}`) fails SyntaxError { mistake: :after_name, offset: 3 }
}

test "escaped text reads as itself" (parts: List<Text>) {
  text = parts.join(each("$", "}", `${`))
  expect parse(escape(text)) == if text.is_empty() { [] } else { [:text(text)] }
}

test "a fallback's pieces follow its placeholder" {
  expect parse(`${a:-}`) == [fallback("a", 0)]
  expect parse(`${a:-x${b:-${c}}$}}}`)
    == [fallback("a", 4), :text("x"), fallback("b", 1), plain("c"), :text("}"), :text("}")]
}

test "a malformed fallback is reported with its position" {
  expect parse(`${a:x}`) fails SyntaxError { mistake: :after_name, offset: 3 }
  expect parse(`${a:-${b}`) fails SyntaxError { mistake: :unclosed, offset: 0 }
  expect parse(`${a:-${b:-$}`) fails SyntaxError { mistake: :unclosed, offset: 5 }
}

test "a required marker's message is text, with the usual escapes" {
  expect parse(`${a:?set $${a$}}!`) == [required("a", `set ${a}`), :text("!")]
  expect parse(`x${a:?no end`) fails SyntaxError { mistake: :unclosed, offset: 1 }
  expect parse(`${a:?see ${b}}`) fails SyntaxError { mistake: :in_message, offset: 9 }
}
