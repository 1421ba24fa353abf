# placeholders
A Stet package that resolves settings which are written in terms of one another, such as a deployment's paths and addresses, or a catalogue's messages that share product terms. It reads no files and no environment: you pass in everything as plain data.

Add it with `stet add PATH/TO/THIS/FOLDER acme/placeholders`, with any scope in place of `acme`. A program that says `must not panic` and `must terminate` can use all of its calls. Adding the package and the first release take a few minutes, since they prove much of it again.

```stet
import acme/placeholders

fn main() {
  settings: List<(Text, Text)> = [
    ("url", `https://${host}:${env.PORT:-443}`),
    ("host", `${env.STAGE}.example.com`),
    ("db", `postgres://${login}@${host}`),
    ("login", `app:${env.PASSWORD:?copy it from the vault}`),
  ]

  resolved = placeholders.resolve(settings, Map.of_pairs([("env.STAGE", "test")]))
  for name in resolved.names {
    text = resolved.get(name) catch failure {
      Console.print("error: {failure}")
      continue
    }

    Console.print("{name} = {text}")
  }
}
```
```text
error: db -> login -> env.PASSWORD: required: copy it from the vault
host = test.example.com
error: login -> env.PASSWORD: required: copy it from the vault
url = https://test.example.com:443
```
demo/main.stet is a longer example. In Stet source, write templates between backticks, so that their braces aren't interpolated.

## Syntax
| Write | To get |
|-|-|
| `${name}` | The value of a setting or an outside value |
| `${name:-fallback}` | The same, or the fallback if the name is missing or empty. A fallback can hold placeholders |
| `${name:?message}` | The same, or a failure with this message if the name is missing or empty. A message can't hold placeholders |
| `$$` and `$}` | `$` and `}` |
| `${:(}` and `${:)}` | A `{` and a `}` that pair with nothing. These can go in text, a fallback or a message. As before a placeholder, write a `$` just before one as `$$` |
| `{${:}}` | Nothing. This *separator* can go in text, a fallback or a message. A lone `$` just before it stays a `$`, and doesn't open a placeholder |

Any other `$` or brace is plain text, as in `$5` or `$HOME`. Text that's put in, including an outside value, is never scanned again.

In a fallback or a message, braces are counted, so `${a:-Hello {name}!}` has the fallback `Hello {name}!`. A `}` or `$}` pairs with the latest unpaired `{` of that same fallback or message, and both are text. The first `}` that has no such `{`, and isn't escaped, closes the placeholder. So `${a:-{x}` is never closed: write `${a:-${:(}x}` for the fallback `{x`. Separators and nested placeholders aren't counted, and nor is anything outside a placeholder.

A name in a placeholder can't hold `$`, `{`, `}`, `:`, Unicode's white space (such as a no-break space), a control character (U+0000 to U+001F and U+007F to U+009F), U+200B, U+2060 or U+FEFF. Other look-alikes aren't caught: `port` with a soft hyphen or a Cyrillic `о` in it is just another name, and gets its fallback. Any text can still be declared as a name.

You can put `escape(text)` in a fallback or a message, or beside other text and placeholders. It writes each `$` as `$$`, and each brace as `${:(}` or `${:)}`, so its braces never pair with yours. It can also go straight after a lone `$`, as in `"Price: $" + escape(amount)`, since `escape` puts a separator before a text that's empty or begins with `$` or a brace. A text that isn't empty and holds no `$` or brace is returned unchanged. Escaping doesn't make a stranger's text safe as a placeholder's name, since there it names whatever it spells.

## Calls
| Call | What it does |
|-|-|
| `resolve(settings, outside, options)` | Expands each `(name, template)` once. The last two arguments are optional. It fails with `DuplicateNames` if a name is declared twice, or is both a setting and an outside value. Otherwise it fails with `TotalTooLong` if the texts would pass `max_total_length` |
| `resolved.get(name)` | Returns the finished text, or fails with a `Failure` |
| `resolved.names`, `resolved.failed_names()` | All of the settings, or those that failed, in sorted order |
| `escape(text)` | Returns a template that resolves to `text` |

A `Failure` has a `chain` of names, from the one that you asked for to the cause, and a `reason`: `:missing`, `:required(message)`, `:cycle`, `:too_deep(limit)`, `:too_long(limit)` or `:syntax(error)`. A cycle's chain ends with the name that came round again, as in `a -> b -> c -> b`.

Every failure and refusal is shown as one line. A newline in a name, a label or a message is written as `\n`. Any other character from U+0000 to U+001F or U+007F to U+009F, and U+2028 and U+2029, is written in hex, as in `\u{1b}`. Backslashes are left alone, so the line can't always be read back. A failure's fields and the settings' texts are exact, so take care if you print those yourself.

| Field of `Options` | Default | Meaning |
|-|-|-|
| `max_depth` | 64 | The most placeholders that may be followed in a row, from a setting down to plain text |
| `max_length` | 1,048,576 | The most bytes in one setting's text |
| `max_total_length` | 67,108,864 | The most bytes in the texts of all the settings that resolve, added together |
| `empty_is_missing` | true | Whether an empty value triggers `:-` and `:?` |
| `loose_names` | false | Whether `DB_HOST` and `db.host` are the same name. See [Loose names](#loose-names) |

A setting that passes `max_depth` or `max_length` fails, along with those that need it. If the total passes `max_total_length`, the whole call fails, and you can handle just that with `catch placeholders.TotalTooLong(refusal) { … }`. Settings that fail count for nothing in the total, and an outside value counts only where it's put into a setting's text.

No text is built for a setting that fails, and no more than `max_total_length` in all, even by a call that's refused. Beyond that, `resolve` takes memory in proportion to its input, which it copies. But `get` lists a failure's whole chain each time, whatever `max_depth` is, so printing every failure on a chain of n settings prints about n²/2 names.

## Layers
`resolve_layers` takes layers, lowest first. Each has a label, settings and outside values.

```stet
import acme/placeholders { Layer }

fn main() {
  resolved = placeholders.resolve_layers([
    Layer {
      label: "base",
      settings: [("host", "localhost"), ("PORT", "80"), ("url", `http://${host}`), ("OPTS", "-v")],
    },
    Layer { label: "prod", settings: [("host", `${REGION}.example.com`), ("OPTS", `${OPTS} -ea`)] },
    Layer { label: "env", outside: Map.of_pairs([("PORT", "8080")]) },
  ])

  for name in resolved.names {
    text = resolved.get(name) catch failure {
      Console.print("error: {failure}")
      continue
    }

    used = resolved.origins(name).filter(origin => origin.is_used)
    Console.print("{name} = {text} (from {used.map(origin => origin.label).join(", ")})")
  }
}
```
```text
OPTS = -v -ea (from prod, base)
PORT = 8080 (from env)
error: host [prod] -> REGION: not defined
error: url [base] -> host [prod] -> REGION: not defined
```

- **Overriding.** A *declaration* is one layer's template or outside value for a name. The highest one wins, even if it's empty or fails, and that's what placeholders in every layer get.
- **Extending.** In a template, the setting's own name means the nearest declaration below it, and is missing if there's none. Coming back to the name through another setting means its winner, so that can be a cycle.
- **What's used.** A winner is *used*. A lower declaration is used only if the one just above it is used and reaches its own name, reading from the left, skipping fallbacks that aren't needed, and stopping at its first problem. One that isn't used has no text built, and its mistakes aren't reported.
- **Limits.** A name is a setting if any layer has a template for it. Its winner is held to `max_length` and counts in the total, even if that's an outside value. A lower template that's used is limited and counted like a setting of its own, and a lower outside value isn't.

| Call | What it does |
|-|-|
| `resolve_layers(layers, options)` | Expands each declaration that's used, once. `options` is optional. It fails with `DuplicatesInLayer`, which has the `label` and the duplicate `names` of the lowest layer that has any. Otherwise it can fail with `TotalTooLong` |
| `resolved.get(name)` | Returns the finished text, or fails with a `LayeredFailure` |
| `resolved.names`, `resolved.failed_names()` | As for `resolve`. Each name is listed once |
| `resolved.origins(name)` | An `Origin { label, is_used }` for each layer that declares the name, highest first |

A `LayeredFailure` has the same `reason` as a `Failure`, and its `chain` is a list of `Link { name, label }`. A missing name's label is `none`. Labels are only shown, and needn't differ.

## Loose names
A shell can't export `db.host`. With `loose_names`, in either call, `DB_HOST` can stand for it.

```stet
import acme/placeholders { Layer, Options }

fn main() {
  layers = [
    Layer { label: "base", settings: [("db.host", "localhost"), ("url", `pg://${db.host}`)] },
    Layer { label: "env", outside: Map.of_pairs([("DB_HOST", "db1")]) },
  ]

  resolved = placeholders.resolve_layers(layers, Options { loose_names: true })
  for name in resolved.names { Console.print("{name} = {resolved.get(name)}") }
}
```
```text
db.host = db1
url = pg://db1
```

- **Matching.** Two spellings are the same name if they differ only in the case of A to Z, and in which of `.`, `-` and `_` they have at a place. So `dbhost` and `db__host` aren't `db.host`, and `É` isn't `é`. That goes for placeholders, overriding, extending, `get` and `origins`. Texts, outside values, messages and labels are left as they are.
- **Lists.** `names` and `failed_names()` spell a setting as its highest template's declaration does, even if an outside value wins, and are sorted by those spellings.
- **Chains.** Each link is spelled as its own declaration is. A missing name is spelled as in the placeholder at which the template stopped, or as you gave it to `get`.
- **Duplicates.** Two spellings of one name are duplicates, unless they're in different layers, and the refusal lists both. That includes two outside values, even with the same text. So if your environment has both `http_proxy` and `HTTP_PROXY`, leave one out, or put them in different layers.

**Warning: turning it on can change a value, with no error.** Check for these two cases first. `origins` shows which layers a value came from.
- **A template that reads its own variable now reads the layer below.** Say that `base` has `db.host` = `localhost`, a higher `prod` has `db.host` = `${DB_HOST:?set it}`, and nobody sets `DB_HOST`. With the option off, that fails. With it on, `DB_HOST` is the setting's own name, so `db.host` is `localhost`. Instead, name a variable that isn't a spelling of the setting, as in `${PROD_DB_HOST:?set it}`.
- **A variable that you never meant to pass can override a setting.** Say that `base` has `user` = `app` and `t` = `pg://${user}@db`, and a higher `env` has the shell's `USER` = `root`. Then `t` is `pg://root@db`, and `HOME` and `PATH` do the same to `home` and `path`. Instead, pass just the variables that you mean, and not the whole environment. Or give the setting a name that the shell doesn't use, as in `db.user` = `app` and `t` = `pg://${db.user}@db`.

## What's proved
These hold with `loose_names` on or off, unless they say otherwise. A call that's refused, for duplicates or for the total, gives no results at all, so the rules about results are for calls that aren't.

**Templates**
- Every template is read by the syntax above (grammar.stet), including which characters a name can hold and where a fallback ends. A malformed one gets the right syntax error, at the right byte.
- Each setting gets its template's text with the placeholders replaced, or else its first problem (meaning.stet). So it fails only for its own fault or for a name that it needs.
- A failure's chain starts at the name that was asked for, leaves out no link, and ends at the cause that it states, or goes once round the cycle.

**Balanced braces,** in text that isn't empty and holds no `$`
- Wherever text or a message may come, other than straight after a lone `$`, it's read as just that text, and opens and closes nothing.
- In `resolve`, `${unset:-…}` around it gives all of it, within your limits, and `${unset:?…}` has all of it as its message. If the name is that of an outside value that isn't empty, in the same spelling, either gives just that value, within your limits.

**Showing a failure**
- Whatever its names, labels and message hold, a failure or a refusal for duplicates is shown with no control character, U+2028 or U+2029. The step that escapes them changes no text that has none. What's written in their place is only tested.

**Escaped text,** in `resolve`
- Wherever text or a message may come, at any depth of fallbacks, it's read as just that text, and opens and closes nothing. Its braces pair with none around it. A lone `$` before it is kept, and what follows it is read as usual. This doesn't cover putting it where a placeholder's name or marker goes.
- `escape` changes no text that isn't empty and holds no `$` or brace.
- On its own, it resolves to itself if it fits in `max_length`, whatever the other settings are. The same goes for `${unset:-…}` around it, if `unset` isn't declared and `max_depth` isn't 0. With `${unset:?…}` around it, it's the failure's message, unchanged.
- Between two templates that resolve, it comes out between their texts, if the whole fits in `max_length`.

**Names and order**
- `resolve` fails with `DuplicateNames` exactly when a name is duplicated, whatever the total is, and lists just those names.
- `names` lists just the settings, and `failed_names()` just those for which `get` fails. So if that's empty, every setting has its text. These lists and the list of duplicates are sorted, with no repeats.
- Neither the order of the settings nor that of the outside values changes any value, error or list, or whether the call is refused.

**Layers**
- A placeholder gets the highest declaration of its name, except that a template's own name gets the nearest one below it.
- `origins` lists just the layers that declare a name, highest first, and says rightly which of them were used.
- A call that succeeds builds just the texts that count in the total, so none for a declaration that isn't used.
- A winning outside value comes back exactly as it was given, unless it's too long for a setting.
- Each link in a chain has its declaration's label, and only a missing name has none.
- The call fails with `DuplicatesInLayer` exactly when a layer has duplicates, and gives the lowest one's label and names.
- Replacing the texts of declarations that aren't used, or reordering the names within layers, changes no value, error, list, origin or refusal.
- One layer gives the same texts, lists, failures and refusals as `resolve`, apart from labels, if no template names its own setting.

**Loose names,** with the option on
- Two spellings match exactly when they differ only as described above. `get` and `origins` give the same answer for every spelling of a name that's declared.
- A setting is listed just once, as its highest template's declaration spells it. A chain spells each declared name as that link's declaration does, and a refusal for duplicates lists every spelling that clashes.
- Writing other spellings in the placeholders of well-formed templates changes no text, list, origin or failure, apart from how a missing name is spelled, if neither call is refused.

**Limits,** for both calls, with the total counted as above for layers
- No setting's text is longer than `max_length`, or deeper than `max_depth`. A name that has only outside values isn't a setting, so `get` returns it whatever its length.
- The texts of the settings that resolve never add up to more than `max_total_length`, and a call is refused for that only if they would. The refusal holds your limit.
- Whether or not a call is refused, the finished texts that it builds add up to no more than `max_total_length`.
- However widely they're shared, a call with n settings builds at most n texts, and starts or resumes work on a template at most 2n times. With layers, n is the number of declarations. Its time and memory are only tested.
- Every call ends, and none panics. It can still run out of memory.

None of these relies on the package checking its own answer as it runs.

## What's only tested
- That grammar.stet, meaning.stet and the definitions at the end of declaration.stet, layering.stet and spelling.stet say what this page does, since the proofs take them as the definition. tests/model.tests compares the package with a slow, plain version that has its own reader, on random settings, on short templates made of every mix of `$`, braces, markers and names, and on longer ones with random slips. It also checks that escaped text does just what plain text would between random fragments of syntax. tests/layers_model.tests compares random layers with another plain version. Both also try names in random spellings, with `loose_names` on and off. tests/blanks.tests tries every character in a name.
- That balanced braces are kept, and don't leak, when there are escapes or placeholders among them, or in layers. tests/braces.tests draws such fallbacks and messages.
- That a placeholder's spelling changes no syntax error or refusal, and which spelling a missing name is shown in.
- That escaped text resolves to itself in layers. Their templates are read by the same proved code.
- That a separate program that says `must not panic` and `must terminate` is released. slow/strict.sh tries that, and isn't run by `stet test --scripts`, so run it after you change the code or its proofs.
- The wording of each message, and the default options. tests/shown.tests shows every character in each name, label and message.
- That a setting which had to wait for another resumes where it stopped, so that it's expanded just once, and that large inputs are quick. test/large.stet runs chains, cycles, nested fallbacks and nested braces that are 200,000 long, and as many separators and 1 MiB settings, and test/growth.stet checks that long names and texts aren't paid for again at each reference. test/large_layers.stet runs 100,000 layers that override or extend one name, and test/large_loose.stet as many loose names and spellings.
- Memory: a setting that fails takes none for the texts that it names, one that resolves takes about its text's length, and a call that's refused takes little more than `max_total_length`.
