# Notes

## Open questions
- **May a setting have the same name as an outside value?** The spec refuses duplicate names, and doesn't say whether that spans the two. It does here, since letting either one win would silently hide the other. To let the environment override a setting, give its values a prefix, and write `${env.PORT:-8080}`.
- **Who is "the builder" that chooses the syntax?** I took it to be whoever builds this package, so the syntax is fixed, and follows the shell's. Whether an empty value triggers a fallback is an option, which is on by default, as with the shell's `:-`.
- **Should a lone `$` be a syntax error?** It's plain text today, so that `$5` and `$HOME` need no escape. But then `"$" + escape(text)` isn't safe: if the text begins with `{` or `${`, it opens a placeholder, and a later `}` in the template lets it read any value. `escape` can't prevent that in this syntax. Refusing a lone `$` would show such a template's author the mistake on ordinary text, but would break templates that work now. So I kept the syntax, and the README says to write `$$` there.

## Rules that must always hold
1. My setting comes out as its template says, with each placeholder replaced. Text that was put in is never scanned again.
2. If I escape a text and resolve it, I get that text back. That's also so in a fallback or a message, or beside other text and placeholders, unless I put it straight after a lone `$`.
3. The order in which I declare settings changes neither the values nor the errors.
4. If I declare a name twice, I'm told, and neither one silently wins.
5. A setting that fails shows me the whole chain to the cause, or around the cycle. Settings that don't need it still resolve.
6. No input makes resolving run forever, crash, or give me a value that's beyond my limits.
7. A setting is expanded once, however many others use it.

## Other rules
- A setting with several problems reports a syntax error if it has one, and otherwise the first problem from the left.
- A fallback or a required marker applies only to a name that's undeclared or empty. If the name is a setting that failed, or is on a cycle, that failure is reported, so `${port:-80}` in the setting `port` is a cycle.
- A fallback that isn't used refers to nothing, so it can't cause a missing name or a cycle. It still has to be well formed.
- Plain text and outside values have depth 0, and a placeholder is one deeper than what it names. Nesting fallbacks adds no depth.
- A missing name or a cycle is shown with its full chain, even if that's longer than `max_depth`.
- The chain of a broken limit ends at the setting that first went over it.
- Names are compared byte for byte. Any text can be declared as a name, even one that no placeholder could spell.
- `get` also returns an outside value, as it was given and whatever its length. For a name that nobody declared, it fails as `:missing`.
