# Notes

## Rules that must always hold
These hold with or without layers, and with or without `loose_names`. With it, all the spellings of a name are that one name. A lower template that's used counts as a setting of its own.

1. My setting comes out as its template says, with each placeholder replaced. Text that was put in is never scanned again.
2. If I escape a text, I get exactly that text back, within my limits, wherever text or a message may come. There it never reads a value, or changes where a placeholder opens or closes, whatever text is around it. Its braces never pair with mine.
3. My layers' order decides what wins. The order in which I declare names within a layer, or without layers, changes neither the values nor the errors, including a refusal for the total.
4. If I declare a name twice, or as both a setting and an outside value, other than in different layers, I'm told that before anything else, and neither one silently wins.
5. A setting that fails shows me the whole chain to the cause, or around the cycle. Settings that don't need it still resolve, unless the whole call is refused.
6. No input makes resolving run forever, panic, or give me a value that's beyond my limits. Its time and memory go by the size of my input and of the texts that resolve.
7. A setting is expanded once, however many others use it.
8. The settings that I get back, with the lower templates that are used and resolve, never add up to more than my total limit, and I'm refused for it only when they would. Refused or not, a call never builds more text than that.
9. The text of a declaration that isn't used never matters. If I replace it with any other, no value, error or refusal changes, and no text is built for it.
10. One layer gives the same texts and failures as `resolve`, apart from labels, unless a template names its own setting.
11. With `loose_names`, writing another spelling of the same name in a placeholder changes nothing but how a missing name is spelled.
12. A failure or a refusal is shown as one line, with no control characters. The names, labels and message in its fields are exact.
13. If the plain braces in my fallback or message are balanced, none of it leaks into a value that's set, and none of them is lost when it's used. A `$}` counts as a closing brace here, since it pairs with an unpaired `{`.
14. My program can say `must not panic` and `must terminate`, use all of the package's calls, and be released.

## Other rules
- A setting with several problems reports a syntax error if it has one, and otherwise the first problem from the left.
- A fallback or a required marker applies only to a name that's undeclared or empty. If the name is a setting that failed, or is on a cycle, that failure is reported, so for `resolve`, `${port:-80}` in the setting `port` is a cycle. In layers, it reports the failure of a lower `port`.
- A fallback that isn't used refers to nothing, so it can't cause a missing name or a cycle. It still has to be well formed.
- Plain text and outside values have depth 0, and a placeholder is one deeper than what it names. Nesting fallbacks adds no depth, and nor does a separator.
- A missing name or a cycle is shown with its full chain, even if that's longer than `max_depth`.
- The chain of a broken limit ends at the setting that first went over it.
- A text counts toward the total in every setting that holds it, so `a` = `xy` and `b` = `${a}` add up to 4.
- Without `loose_names`, names are compared byte for byte. Any text can be declared as a name, even one that no placeholder could spell.
- `get` also returns an outside value, as it was given and whatever its length. For a name that nobody declared, it fails as `:missing`.
- A placeholder reaches its own name even if that's where the template goes over `max_depth` or `max_length`. So the lower declaration is used, and counts in the total if it's a template that resolves.
- An outside value extends nothing, so no declaration below one is used. One that wins is used even if no placeholder names it.
- A required name has a label in a chain if it's declared and empty, and none if it's missing. An empty label is shown as `[]`.
- A layer's duplicates are worded as `declared more than once in [base]: a, b`.
- With `loose_names`, a refusal for duplicates lists every spelling in which the name was declared, once each and sorted, so that I can search for them all. With layers, those are just the spellings in the layer that's refused.
