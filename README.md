# placeholders
This Stet package resolves settings that are written in terms of one another, such as a deployment's paths and addresses, or a catalogue's messages that share product terms. You give it names and templates, and it gives you each setting's finished text, or the chain of names that explains why there's none. It reads no files and no environment, so you pass in any *outside values*, such as environment variables, as plain data.

## Getting started
Add the package with `stet add PATH/TO/THIS/FOLDER acme/placeholders`, with any scope in place of `acme`. Then put this in src/main.stet, and run `stet run src/main.stet`. Write templates between backticks, so that Stet doesn't interpolate their braces.

```stet
import acme/placeholders

fn main() {
  settings: List<(Text, Text)> = [
    ("url", `https://${host}:${env.PORT:-443}`),
    ("host", `${env.STAGE}.example.com`),
    ("db", `postgres://${login}@${host}`),
    ("login", `app:${env.PASSWORD:?copy it from the vault}`),
  ]

  resolved = placeholders.resolve(settings, Map.of_pairs([("env.STAGE", "test")]))
  for name in resolved.names {
    text = resolved.get(name) catch failure {
      Console.print("error: {failure}")
      continue
    }

    Console.print("{name} = {text}")
  }
}
```
```text
error: db -> login -> env.PASSWORD: required: copy it from the vault
host = test.example.com
error: login -> env.PASSWORD: required: copy it from the vault
url = https://test.example.com:443
```
demo/main.stet is a longer example. Read [Traps](#traps) before you resolve real settings.

`stet add` says that the package has a guard that could panic, and loops that may not terminate. That's because it only makes a quick check, and doesn't prove the package's claims, which are what rule those out. `stet prove deps` proves them. So a program that says `must not panic` and `must terminate` can use every call, though its first release takes longer, since it proves much of the package again.

## Syntax
| Write | To get |
|-|-|
| `${name}` | The value of a setting or an outside value |
| `${name:-fallback}` | The same, or the fallback if the name is missing or empty. A fallback can hold placeholders |
| `${name:?message}` | The same, or a failure with this message if the name is missing or empty. A message can't hold placeholders |
| `$$` and `$}` | `$` and `}` |
| `${:(}` and `${:)}` | A `{` and a `}` that pair with nothing. These can go in text, a fallback or a message. As before a placeholder, write a `$` just before one as `$$` |
| `{${:}}` | Nothing. This *separator* can go in text, a fallback or a message. A lone `$` just before it stays a `$`, and doesn't open a placeholder |

Any other `$` or brace is plain text, as in `$5` or `$HOME`. Text that's put in, including an outside value, is never scanned again.

In a fallback or a message, braces are counted, so `${a:-Hello {name}!}` has the fallback `Hello {name}!`. A `}` or `$}` pairs with the latest unpaired `{` of that same fallback or message, and both are text. The first `}` that has no such `{`, and isn't escaped, closes the placeholder. Separators and nested placeholders aren't counted, and nor is anything outside a placeholder.

Any text can be declared as a name, and names are compared byte for byte unless you ask for [loose names](#loose-names). But a name in a placeholder can't hold `$`, `{`, `}`, `:`, Unicode's white space, a control character (U+0000 to U+001F and U+007F to U+009F), U+200B, U+2060 or U+FEFF.

## Calls
| Call | What it does |
|-|-|
| `resolve(settings, outside, options)` | Expands each `(name, template)` once. The last two arguments are optional. It fails with `DuplicateNames` if a name is declared twice, or is both a setting and an outside value. Otherwise it fails with `TotalTooLong` if the texts would pass `max_total_length` |
| `resolved.get(name)` | Returns the text of a setting or an outside value, or fails with a `Failure` |
| `resolved.names`, `resolved.failed_names()` | Lists all of the settings, or those that failed, in sorted order |
| `escape(text)` | Returns a template that resolves to `text` |

You can put `escape(text)` in a fallback or a message, beside other text and placeholders, or straight after a lone `$`, as in `"Price: $" + escape(amount)`. It writes each `$` as `$$` and each brace as `${:(}` or `${:)}`, and puts a separator before a text that's empty or begins with one of those. It changes nothing else, and its braces never pair with yours.

A `Failure` has a `chain` of names, from the one that you asked for to the cause, and a `reason`: `:missing`, `:required(message)`, `:cycle`, `:too_deep(limit)`, `:too_long(limit)` or `:syntax(error)`. A cycle's chain ends with the name that came round again, as in `a -> b -> c -> b`.

Every failure and refusal is shown as one line. A newline is written as `\n`, and any other control character, U+2028 or U+2029 in hex, as in `\u{1b}`. Backslashes are left alone, so the line can't always be read back.

| Field of `Options` | Default | Meaning |
|-|-|-|
| `max_depth` | 64 | The most placeholders that may be followed in a row, from a setting down to plain text |
| `max_length` | 1,048,576 | The most bytes in one setting's text |
| `max_total_length` | 67,108,864 | The most bytes in the texts of all the settings that resolve, added together |
| `empty_is_missing` | true | Whether an empty value triggers `:-` and `:?` |
| `loose_names` | false | Whether `DB_HOST` and `db.host` are the same name. See [Loose names](#loose-names) |

A setting that passes `max_depth` or `max_length` fails, along with those that need it. If the total passes `max_total_length`, the whole call fails, and you can handle just that with `catch placeholders.TotalTooLong(refusal) { … }`. Settings that fail count for nothing in the total, and an outside value counts only where it's put into a setting's text.

## Layers
When some settings override others, give `resolve_layers` your layers, lowest first. Each has a label, settings and outside values.

```stet
import acme/placeholders { Layer }

fn main() {
  resolved = placeholders.resolve_layers([
    Layer {
      label: "base",
      settings: [("host", "localhost"), ("PORT", "80"), ("url", `http://${host}`), ("OPTS", "-v")],
    },
    Layer { label: "prod", settings: [("host", `${REGION}.example.com`), ("OPTS", `${OPTS} -ea`)] },
    Layer { label: "env", outside: Map.of_pairs([("PORT", "8080")]) },
  ])

  for name in resolved.names {
    text = resolved.get(name) catch failure {
      Console.print("error: {failure}")
      continue
    }

    used = resolved.origins(name).filter(origin => origin.is_used)
    Console.print("{name} = {text} (from {used.map(origin => origin.label).join(", ")})")
  }
}
```
```text
OPTS = -v -ea (from prod, base)
PORT = 8080 (from env)
error: host [prod] -> REGION: not defined
error: url [base] -> host [prod] -> REGION: not defined
```

- **Overriding.** A *declaration* is one layer's template or outside value for a name. The highest one wins, even if it's empty or fails, and that's what placeholders in every layer get.
- **Extending.** In a template, the setting's own name means the nearest declaration below it, and is missing if there's none. Coming back to the name through another setting means its winner, so that can be a cycle.
- **What's used.** A winner is *used*. A lower declaration is used only if the one just above it is used and reaches its own name, reading from the left, skipping fallbacks that aren't needed, and stopping at its first problem. One that isn't used has no text built, and its mistakes aren't reported.
- **Limits.** A name is a setting if any layer has a template for it. Its winner is held to `max_length` and counts in the total, even if that's an outside value. A lower template that's used is limited and counted like a setting of its own, and a lower outside value isn't.

| Call | What it does |
|-|-|
| `resolve_layers(layers, options)` | Expands each declaration that's used, once. `options` is optional. It fails with `DuplicatesInLayer`, which has the `label` and the duplicate `names` of the lowest layer that has any. Otherwise it can fail with `TotalTooLong` |
| `resolved.get(name)` | Returns the finished text, or fails with a `LayeredFailure` |
| `resolved.names`, `resolved.failed_names()` | As for `resolve`. Each name is listed once |
| `resolved.origins(name)` | An `Origin { label, is_used }` for each layer that declares the name, highest first |

A `LayeredFailure` has the same `reason` as a `Failure`, and its `chain` is a list of `Link { name, label }`. A missing name's label is `none`. Labels are only shown, and needn't differ.

## Loose names
A shell can't export `db.host`. With `loose_names`, in either call, `DB_HOST` can stand for it. **Turning it on can change a value with no error,** so read [its traps](#with-loose_names) first.

```stet
import acme/placeholders { Layer, Options }

fn main() {
  layers = [
    Layer { label: "base", settings: [("db.host", "localhost"), ("url", `pg://${db.host}`)] },
    Layer { label: "env", outside: Map.of_pairs([("DB_HOST", "db1")]) },
  ]

  resolved = placeholders.resolve_layers(layers, Options { loose_names: true })
  for name in resolved.names { Console.print("{name} = {resolved.get(name)}") }
}
```
```text
db.host = db1
url = pg://db1
```

- **Matching.** Two spellings are the same name if they differ only in the case of A to Z, and in which of `.`, `-` and `_` they have at a place. So `dbhost` and `db__host` aren't `db.host`, and `É` isn't `é`. That goes for placeholders, overriding, extending, `get` and `origins`. Texts, outside values, messages and labels are left as they are.
- **Lists.** `names` and `failed_names()` spell a setting as its highest template's declaration does, even if an outside value wins, and are sorted by those spellings.
- **Chains.** Each link is spelled as its own declaration is. A missing name is spelled as in the placeholder at which the template stopped, or as you gave it to `get`.
- **Duplicates.** Two spellings of one name are duplicates, unless they're in different layers, and the refusal lists both.

## Traps
- **Text with no placeholder can lose a `$`.** `$$` and `$}` are escapes everywhere, so `pa$$word` gives `pa$word`, `{# US$}` gives `{# US}`, and `${a:-US$}` is never closed. Instead, pass such text through `escape` or as an outside value, or double each `$`, as in `${a:-US$$}`.
- **A required marker belongs where the value is used.** Say that `base` has `token` = `${token:?set it}` and `url` = `x:${token}@h`, and a higher layer has an empty `token`, as an unset secret often is. The empty value wins, so the marker is never read, and `url` is `x:@h`. Instead, write `url` = `x:${token:?set it}@h`.
- **A brace in a fallback or a message looks for a partner.** `${a:-{x}` is never closed. In `${a:-{x$}y}}` the `$}` pairs with the `{`, so the last `}` is outside the placeholder, and follows `a`'s value too. Instead, write the odd brace as a lone one, as in `${a:-${:(}x}` and `${a:-{x${:)}y}}`.
- **Escaped text isn't safe where a name goes.** `${` + `escape(text)` + `}` reads whichever value `text` spells. Instead, check a stranger's name against a list of those that you allow.
- **A name that only looks right gets the fallback.** `port` with a soft hyphen or a Cyrillic `о` in it is another name, so `${port:-80}` would then give `80` even if `port` is set. Instead, put the default in a lower layer and write `${port}`, which reports a name that's wrong.
- **A failure's fields and the settings' texts keep their control characters.** To log a failure, print it whole, as in `"{failure}"`, and not its fields. Take the same care over a text as over any outside input.
- **Printing every failure can be slow.** `get` lists a failure's whole chain each time, whatever `max_depth` is, so a chain of n settings prints about n²/2 names. If a stranger writes the settings, `get` just the first few of `failed_names()`.

### With `loose_names`
`origins` shows which layers a value came from, which helps to find the first two.
- **A template's own variable becomes its own name.** If `base` has `db.host` = `localhost`, a higher `db.host` = `${DB_HOST:?set it}` gives `localhost` when nobody sets `DB_HOST`. And a higher `DB_HOST` = `db1` replaces the whole of `db.host` = `${DB_HOST:-localhost}:5432`, which gives `db1` and not `db1:5432`. Instead, make the two names differ, as in `${PROD_DB_HOST:?set it}`, or `db.address` = `${DB_HOST:-localhost}:5432`.
- **A variable that you never meant to pass can override a setting.** The shell's `USER` = `root` in a higher layer overrides `user` = `app`, and `HOME` and `PATH` do the same to `home` and `path`. Instead, pass just the variables that you mean, or give the setting a name that the shell doesn't use, such as `db.user`.
- **An environment with both `http_proxy` and `HTTP_PROXY` is refused,** even if they have the same text. Instead, leave one out, or put them in different layers.

## What's proved
The claims in placeholders.stet and proved.stet have the exact conditions. A call that's refused gives no results at all.

- Every template is read by the syntax above. Each setting gets its template's text with the placeholders replaced, or else a failure whose chain leads to the cause.
- Escaped text is read as just that text, wherever text or a message may come. So is text whose braces are balanced, if it has no `$` in it or just before it.
- A call is refused for duplicates exactly when it has some, and the order in which you declare names changes no answer.
- No setting passes your limits, and a call is refused for the total only if its texts would pass it. Even then, it builds no more text than that.
- Layers override and extend as described, `origins` says rightly which were used, and the text of a declaration that isn't used never matters.
- With `loose_names`, spellings match just as described, and `get` gives the same answer for every spelling of a name that's declared.
- A failure, or a refusal for duplicates, is shown with no control characters.
- Every call ends, and none panics, though it can run out of memory.

## What's only tested
- The proofs rest on definitions, such as those in grammar.stet and meaning.stet. That they say what this page does is tested against slow, plain versions of the package.
- Tests also cover the wording of messages, the default options, balanced braces with escapes or placeholders among them, and that a placeholder's spelling changes no syntax error or refusal.
- Time and memory are tested, on inputs of up to 200,000 settings or 100,000 layers. That includes that a setting which has to wait for another isn't started again.
- slow/strict.sh tests that a program with `must not panic` and `must terminate` is released. `stet test --scripts` doesn't run it, so run it after you change the code or its proofs.
