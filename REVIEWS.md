# Reviews

## 2027-01-06, at 9dc8f60
**No bug found.**

### What I tried
All of it ran in a separate program that got the package by `stet add`.

- 300,000 random calls of `resolve` and `resolve_layers`, compared with a new model in Python. They mixed overriding, extending, cycles, duplicates, malformed templates, loose spellings, empty names and labels, NUL and non-ASCII text, and limits from 0 to 2^56. Every text, message, list, origin and refusal matched.
- 200,000 pairs of escaped texts side by side, in layers, between random fragments of syntax, wherever text or a message may come. Each came back as just text.
- Chains, cycles, nested fallbacks, duplicates, outside values and extending layers, 500,000 of each. Also 1 MiB names, and an 8 MiB value that 100,000 settings name. With `loose_names` on or off, no call took 2 seconds.
- README.md's three examples, which print what it says.

### For the owner to decide
Each of these does what README.md says, but could hurt a user. The worst is first.

1. **Braces in a fallback garble the text, with no error.** `${a:-Hello {name}!}` gives `Hello {name!}` if `a` is missing, and `Hi!}` if it's `Hi`. `${a:-{"k":1}}` gives `{"k":2}}` if `a` is `{"k":2}`. Catalogues and JSON are full of braces. Should a bare `{` in a fallback be counted, or refused?
2. **Escaped text can read a value if it's put where a name goes.** `${` + `escape("secret")` + `}` gives the value of `secret`. README.md warns of this, and it follows from leaving plain text unchanged. But rule 2 in NOTES.md says "never … whatever text I put before it". Should that rule name the exception?
3. **With `loose_names`, a whole environment is risky to pass in.** If `base` has `user` = `app` and `t` = `pg://${user}@db`, the shell's `USER` = `root` in a higher layer makes `t` `pg://root@db`, and only `origins` shows why. And equal `http_proxy` and `HTTP_PROXY` refuse the whole call, even if no setting names them, which is the open question in NOTES.md.
4. **A pasted no-break space quietly picks the fallback.** With `port` = `1`, `${port:-80}` with U+00A0 after `port` gives `80`, though an ordinary space there is a syntax error. Should names rule out all blanks?
5. **Getting every failure on a long chain is slow.** A chain of 20,000 settings that ends in a missing name resolves in 11 ms, but calling `get` on each takes 19 s, and that grows with the square. `max_depth` doesn't bound it, and a caller can't ask for just the reason. It matters if a stranger writes the settings.

## 2027-01-07, at dba4868
**No bug found.** This review looked where the one above didn't, and its five points still stand.

### What I tried
I read the code that runs, and called it from separate programs that got it by `stet add`.

- The ticket's "as fast" with `loose_names` off. Against 94cd969, both calls, `get` and `origins` run within 1.3% of the same number of instructions, with 20 settings and with 2,000.
- Peak memory and time for 15 shapes of input, at two sizes up to a million placeholders or settings, in optimized and development builds. Memory grew in proportion, to at most 810 MB, and no call took 8 seconds. A million settings that each name a 1 MiB text, and then fail or pass the total, took about as much memory as a million that resolve to short texts.
- JavaScript and Wasm builds of a caller. Both give the ticket's six cases, and handle chains, nested fallbacks and extending layers that are 200,000 long, with non-ASCII text.
- 20,000 random templates with nested fallbacks and required markers, in those two builds, compared with bash under `set -u`. Half had `empty_is_missing` off. Every text matched, and the same ones failed.
- 64 tasks that each resolve the same layers and read one shared result. All agreed.
- `stet release` of the package, which passes, and of strict callers (point 5).
- Text that real settings hold: JSON, plural messages, passwords, shell lines, Windows paths and empty variables.

### For the owner to decide
None of these goes against SPEC.md or README.md, but each could hurt a user. The worst is first.

1. **Turning on `loose_names` silently changes a template that reads its own variable.** That's the usual way to take an override without the option, but with it `${DB_HOST}` in `db.host` is the setting's own name. Should README.md warn of this?
   - `base` has `db.host` = `localhost`, `prod` has `db.host` = `${DB_HOST:?set it}`, and nobody sets `DB_HOST`. With the option off, that fails with `required: set it`. With it on, it gives `localhost`, which is the harm that the ticket set out to stop.
   - `base` has `db.host` = `${DB_HOST:-localhost}:5432`, and a higher `env` has the outside value `DB_HOST` = `db1`. That gives `db1:5432` with the option off, and `db1` with it on.
2. **An empty variable gets past a required marker.** `base` has `token` = `${token:?set it}` and `url` = `x:${token}@h`. Without a value, `token` fails. If a higher `env` has `token` as an empty outside value, as an unset secret in CI often is, nothing fails and `url` is `x:@h`. The empty value wins, so the marker is never read, whatever `empty_is_missing` is. Should README.md say to put the marker where the value is used?
3. **Text with no placeholder in it can lose a `$`, with no error.** `pa$$word` gives `pa$word`, and `{n, plural, other {# US$}}` gives `{n, plural, other {# US}}`. A fallback that ends in `$` runs on to the next brace, so `{"sign":"${sign:-$}"}` gives `{"sign":"€` if `sign` is `€`. Should `$}` be an escape outside a placeholder, where `}` needs none?
4. **Braces in a message leak into a value that's set.** `${a:?use https://{host}/x}` gives `ok/x}` if `a` is `ok`. This is the first review's point 1, but for messages, so a cure should cover both.
5. **A program that says `must not panic` or `must terminate` can't be released if it calls `resolve`.** Add the package, write either line, and have `main` run `_ = placeholders.resolve([("a", "x")])`. `stet release` then says that `resolve` may panic at expansion.stet:73, or that the loop at expansion.stet:237 may not end. I saw no panic or hang, and README.md's "every call ends, and none panics" holds: the `must not panic` caller is proved in a subfolder of the package, and an outside caller can prove `claim never panics` and `claim terminates`, or be released under `must only panic explicitly`. So this may be a limit of the toolchain, though a tiny package whose guard needs a claim didn't have the trouble.
6. **A failure's text holds control characters as they were written.** Printed as in README.md's examples, a message with a newline and an escape code forges a second `error:` line, and sends that code to the terminal. `Log.line` quotes them. It matters if a stranger writes the settings.
