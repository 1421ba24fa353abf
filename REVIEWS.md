# Reviews

## 2027-01-06, at 9dc8f60
**No bug found.**

### What I tried
All of it ran in a separate program that got the package by `stet add`.

- 300,000 random calls of `resolve` and `resolve_layers`, compared with a new model in Python. They mixed overriding, extending, cycles, duplicates, malformed templates, loose spellings, empty names and labels, NUL and non-ASCII text, and limits from 0 to 2^56. Every text, message, list, origin and refusal matched.
- 200,000 pairs of escaped texts side by side, in layers, between random fragments of syntax, wherever text or a message may come. Each came back as just text.
- Chains, cycles, nested fallbacks, duplicates, outside values and extending layers, 500,000 of each. Also 1 MiB names, and an 8 MiB value that 100,000 settings name. With `loose_names` on or off, no call took 2 seconds.
- README.md's three examples, which print what it says.

### For the owner to decide
Each of these does what README.md says, but could hurt a user. The worst is first.

1. **Braces in a fallback garble the text, with no error.** `${a:-Hello {name}!}` gives `Hello {name!}` if `a` is missing, and `Hi!}` if it's `Hi`. `${a:-{"k":1}}` gives `{"k":2}}` if `a` is `{"k":2}`. Catalogues and JSON are full of braces. Should a bare `{` in a fallback be counted, or refused?
2. **Escaped text can read a value if it's put where a name goes.** `${` + `escape("secret")` + `}` gives the value of `secret`. README.md warns of this, and it follows from leaving plain text unchanged. But rule 2 in NOTES.md says "never … whatever text I put before it". Should that rule name the exception?
3. **With `loose_names`, a whole environment is risky to pass in.** If `base` has `user` = `app` and `t` = `pg://${user}@db`, the shell's `USER` = `root` in a higher layer makes `t` `pg://root@db`, and only `origins` shows why. And equal `http_proxy` and `HTTP_PROXY` refuse the whole call, even if no setting names them, which is the open question in NOTES.md.
4. **A pasted no-break space quietly picks the fallback.** With `port` = `1`, `${port:-80}` with U+00A0 after `port` gives `80`, though an ordinary space there is a syntax error. Should names rule out all blanks?
5. **Getting every failure on a long chain is slow.** A chain of 20,000 settings that ends in a missing name resolves in 11 ms, but calling `get` on each takes 19 s, and that grows with the square. `max_depth` doesn't bound it, and a caller can't ask for just the reason. It matters if a stranger writes the settings.
