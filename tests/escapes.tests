// Escaped text, wherever it can be put.

import placeholders { Failure, SyntaxError, escape, resolve, resolve_layers }
import random
import ./support/generators { random_fragments }
import ./support/helpers { layer, show, show_one }
import ./support/plain_resolver { Answer, plain_answer, real_answer }

test "escaped text resolves to itself" (parts: List<Text>) {
  text = parts.join(each("$", "}", `${a}`))
  resolved = resolve([("a", escape(text)), ("b", `${a}`), ("c", `${unset:-` + escape(text) + "}")])
  expect resolved.get(each("a", "b", "c")) == text
}

test "escaped text is kept in a message, and beside text and placeholders" (parts: List<Text>) {
  text = parts.join(each("$", "}", `${set}`))
  expect show_one(`$$` + escape(text) + `{set}`) == "$" + text + `{set}`
  expect show_one(`${set}` + escape(text) + `${set}`) == "yes{text}yes"
  expect show_one(`${unset:-${set}` + escape(text) + `${set}}`) == "yes{text}yes"
  expect show_one(`${set:-` + escape(text) + "}") == "yes"
  expect resolve([("it", `${unset:?<` + escape(text) + ">}")]).get("it") fails Failure {
    chain: ["it", "unset"],
    reason: :required("<{text}>"),
  }
}

test "escaped text is kept through the layers that extend it" (parts: List<Text>) {
  text = parts.join(each("$", "}", `${a}`))
  layers = [layer("base", [("a", escape(text))]), layer("top", [("a", `<${a}>`)])]
  expect resolve_layers(layers).get("a") == "<{text}>"
}

// Resolves `source` as the setting "m", beside a secret.
fn show_near_secret(source: Str) -> Text {
  show(resolve([("m", source)], Map.of_pairs([("secret", "hunter2")])), "m")
}

test "escaped text can't read a secret after a dollar sign, lone or doubled" {
  price = `{"price": "` + each("$", "$$")
  expect show_near_secret(price + escape(`{secret:-`) + `"}`) == `{"price": "${secret:-"}`
  expect show_near_secret(price + escape(`{secret`) + "}") == `{"price": "${secret}`
  expect show_near_secret(price + escape(`$${secret:-`) + `"}`) == `{"price": "$$${secret:-"}`
  expect show_near_secret("Price: $" + escape("$5")) == "Price: $$5"
}

test "escaped text is kept after a lone dollar sign in a fallback or a message" {
  expect show_near_secret(`${u:-$` + escape("}x") + "}!") == "$}x!"
  expect show_near_secret(`${u:?pay $` + escape(`{x}`) + "}") == `!m -> u: required: pay ${x}`
}

test "empty text keeps a lone dollar sign apart from what follows" {
  expect show_near_secret("$" + escape("") + `${secret}`) == "$hunter2"
  expect show_near_secret(`${u:-$` + escape("") + "}") == "$"
}

test "a lone dollar sign is plain text, and plain text needs no escape" {
  expect show_near_secret("$5 $HOME ~/a") == "$5 $HOME ~/a"
  expect show_near_secret(`$${secret}`) == `${secret}`
  expect show_near_secret(`~${secret}`) == "~hunter2"
  expect show_near_secret(`${}`) == "!m: at byte 2 of the template, expected a name"
  expect escape("plain text") == "plain text"
}

// A tab is plain text that no fragment holds, and it can't be part of a name. So it shows whether
// text may come after `before`, and what should become of any text that's put there.
fn expect_only_text(before: Str, text: Str, after: Str) {
  outside = Map<Text, Text>.of_pairs([("a", "A")])
  if plain_answer("{before}\t", outside) is :failure(Failure { reason: :syntax(problem), .. })
      and problem.mistake is not :unclosed {
    return
  }

  escaped = escape(text)
  expected: Answer = match plain_answer("{before}\t{after}", outside) {
    :text(whole) => :text(whole.replace("\t", text))
    :failure(Failure { chain, reason }) => :failure(Failure {
      chain,
      reason: match reason {
        :required(message) => :required(message.replace("\t", text))
        :syntax(problem) if problem.offset > before.size =>
          :syntax(SyntaxError { ..problem, offset: problem.offset - 1 + escaped.size })
        else => reason
      },
    })
  }

  resolved = resolve([("it", "{before}{escaped}{after}")], outside)
  expect (before, text, after, real_answer(resolved, "it")) == (before, text, after, expected)
}

test "escaped text is only text, whatever comes before and after it" (seed: u32) {
  var rng = random.new(seed)
  for _ in 0..200 {
    before = random_fragments(edit rng, 3)
    text = random_fragments(edit rng, 3)
    after = random_fragments(edit rng, 3)
    expect_only_text(before, text, after + "}".repeat(rng.below(3)))
  }
}
