// Braces in fallbacks and messages, and the lone ones that pair with nothing.

import random
import ../placeholders { escape, resolve_layers }
import ../template { SyntaxError, parse }
import ./support/helpers { layer, show_layered, show_one, show_template }
import ./support/pieces { fallback, required }

// Shows `source` as the setting "t", and expects the same of one layer, apart from labels.
fn show_both_ways(source: Str, outside: [(Text, Text)]) -> Text {
  plain = show_template(source, outside)
  layered = show_layered(resolve_layers([layer("base", [("t", source)], outside)]), "t")
  expect layered.replace(" [base]", "") == plain
  plain
}

fn expect_texts(source: Str, if_missing: Str, if_set: Str) {
  expect (source, show_both_ways(source, []), show_both_ways(source, [("a", "Hi")]))
    == (source, if_missing, if_set)
}

fn expect_error(source: Str, offset: Size, mistake: Str = "this placeholder is never closed") {
  error = "!t: at byte {offset} of the template, {mistake}"
  expect_texts(source, error, error)
}

test "balanced braces are part of a fallback or a message" {
  expect_texts(`${a:-Hello {name}!}`, `Hello {name}!`, "Hi")
  expect_texts(`${a:-{"k":{"n":${b:-1}}}}`, `{"k":{"n":1}}`, "Hi")
  expect_texts(`{"x":${a:-{}}}`, `{"x":{}}`, `{"x":Hi}`)
  expect_texts(`${a:?use https://{host}/x}`, `!t -> a: required: use https://{host}/x`, "Hi")
}

test "a brace that's left open keeps its placeholder from closing" {
  expect_error(`${a:-{x}`, 0)
  expect_error(`x${a:?{}`, 1)
  expect_error(`${a:-${b:-{}}`, 0)
  expect_error(`${a:-${b:-{{}}`, 5)
}

test "an escaped closing brace pairs with an open one, if there is one" {
  expect_texts(`${a:-{x$}}`, `{x}`, "Hi")
  expect_texts(`${a:-x$}y}`, `x}y`, "Hi")
  expect_texts(`${a:-$}{}}`, `}{}`, "Hi")
}

test "the first closing brace that isn't escaped or paired ends a fallback" {
  expect show_one(`${unset:-{x$}}`) == `{x}` and show_one(`${set:-{x$}}`) == "yes"
  expect show_one(`${set:-{x}}`) == "yes" and show_one(`${set:-x}}`) == "yes}"
}

test "braces outside a placeholder, in a separator or in another placeholder aren't counted" {
  expect_texts(`{${a:-x}}}{`, `{x}}{`, `{Hi}}{`)
  expect_texts(`${a:-{{${:}}}}!`, `{}!`, "Hi!")
  expect_texts(`${a:-{${b:-$}}}}!`, `{}}!`, "Hi!")
  expect_texts(`${a:-{${a:?x}}}!`, "!t -> a: required: x", "Hi!")
}

test "a lone brace is text, in text, fallbacks and messages" {
  expect parse(`${:)}a${:(}`) == [:text(`}a{`)]
  expect parse(`${a:-${:(}}}`) == [fallback("a", 1), :text(`{`), :text("}")]
  expect parse(`${a:?{${:)}}}`) == [required("a", `{}}`)]
  expect parse(`$${:(}`) == [:text(`${:(}`)]
}

test "part of a lone brace, or one in a name, is a syntax error" {
  expect parse(each(`${:(`, `${:)x}`, `${:()}`)) fails SyntaxError { mistake: :no_name, offset: 2 }
  expect parse(`${a:?${:(x}}`) fails SyntaxError { mistake: :in_message, offset: 5 }
  expect parse(`${a${:(}}`) fails SyntaxError { mistake: :after_name, offset: 3 }
}

test "escape spells each brace as a lone one, and adds a separator only if a lone $ could join up" {
  expect escape("") == `{${:}}`
  expect escape("$5") == `{${:}}$$5`
  expect escape(`a{b}$`) == `a${:(}b${:)}$$`
  expect escape(`a{`) == `a${:(}`
  expect parse(escape(`a{`) + `${:}}`) fails SyntaxError { mistake: :no_name, offset: 8 }
}

test "escaped text's braces never pair with those around it" {
  expect_texts(`${a:-{` + escape("}") + "}}!", `{}}!`, "Hi!")
  expect_texts(`${a:-` + escape(`{`) + "}!}", `{!}`, "Hi!}")
  expect_texts(`${a:?$` + escape(`{x`) + "}", `!t -> a: required: ${x`, "Hi")
  expect escape("plain text") == "plain text"
}

// A stretch of a fallback or a message as it's written, and the text that its author means by it.
type Written { source: Text = "", text: Text = "" }

fn random_balanced(edit rng: random.Rng, nesting: Int, has_placeholders: Bool) -> Written {
  var whole = Written {}
  for _ in 0..rng.below(4) {
    inner = if nesting > 0 {
      random_balanced(edit rng, nesting - 1, has_placeholders)
    } else {
      Written {}
    }

    stray = [`{`, "}", `}{`, `${a`, "$", ""][rng.below(6)]
    next = match rng.below(8) {
      0 | 1 => Written { source: `{` + inner.source + "}", text: `{` + inner.text + "}" }
      2 => Written { source: `{` + inner.source + "$}", text: `{` + inner.text + "}" }
      3 if has_placeholders => Written { ..inner, source: `${b:-` + inner.source + "}" }
      4 => Written { source: escape(stray), text: stray }
      5 => Written { source: "$$", text: "$" }
      else => Written { source: `"é": $5`, text: `"é": $5` }
    }

    whole = Written { source: whole.source + next.source, text: whole.text + next.text }
  }

  whole
}

test "balanced braces never leak into a value that's set, and are all kept if it isn't" (
  seed: u32,
) {
  var rng = random.new(seed)
  for _ in 0..10 {
    inner = random_balanced(edit rng, 3, has_placeholders: true)
    expect_texts(`{${a:-` + inner.source + "}}", "\{{inner.text}}", `{Hi}`)

    message = random_balanced(edit rng, 3, has_placeholders: false)
    expect_texts(`{${a:?<` + message.source + ">}}", "!t -> a: required: <{message.text}>", `{Hi}`)
  }
}
