# Notes

## Open questions
- **Should there be a limit on all of the texts together?** `max_length` is for each setting, since the spec wants unrelated settings to resolve. So with the default options, 28 KB of templates that each name one 1 MB setting resolve to 2 GB, and enough of them use up any machine's memory. The alternative is a `max_total_length` that makes `resolve` fail as a whole. For now the README tells callers with untrusted templates to lower `max_length`.
- **May a setting have the same name as an outside value?** The spec refuses duplicate names, and doesn't say whether that spans the two. It does here, since letting either one win would silently hide the other. To let the environment override a setting, give its values a prefix, and write `${env.PORT:-8080}`.
- **Who is "the builder" that chooses the syntax?** I took it to be whoever builds this package, so the syntax is fixed, and follows the shell's. Whether an empty value triggers a fallback is an option, which is on by default, as with the shell's `:-`.

## Rules that must always hold
1. My setting comes out as its template says, with each placeholder replaced. Text that was put in is never scanned again.
2. If I escape a text, I get exactly that text back, within my limits, wherever text or a message may come. It can never read a value, or open or close a placeholder, whatever text I put before it, and what follows it is read as usual.
3. The order in which I declare settings changes neither the values nor the errors.
4. If I declare a name twice, I'm told, and neither one silently wins.
5. A setting that fails shows me the whole chain to the cause, or around the cycle. Settings that don't need it still resolve.
6. No input makes resolving run forever, panic, or give me a value that's beyond my limits. Its time and memory go by the size of my input and of the texts that resolve.
7. A setting is expanded once, however many others use it.

## Other rules
- A setting with several problems reports a syntax error if it has one, and otherwise the first problem from the left.
- A fallback or a required marker applies only to a name that's undeclared or empty. If the name is a setting that failed, or is on a cycle, that failure is reported, so `${port:-80}` in the setting `port` is a cycle.
- A fallback that isn't used refers to nothing, so it can't cause a missing name or a cycle. It still has to be well formed.
- Plain text and outside values have depth 0, and a placeholder is one deeper than what it names. Nesting fallbacks adds no depth, and nor does a separator.
- A missing name or a cycle is shown with its full chain, even if that's longer than `max_depth`.
- The chain of a broken limit ends at the setting that first went over it.
- Names are compared byte for byte. Any text can be declared as a name, even one that no placeholder could spell.
- `get` also returns an outside value, as it was given and whatever its length. For a name that nobody declared, it fails as `:missing`.
