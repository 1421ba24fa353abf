# Notes

## Rules that must always hold
These hold with or without layers, and with or without `loose_names`. With it, all the spellings of a name are that one name. A lower template that's used counts as a setting of its own.

1. My setting comes out as its template says, with each placeholder replaced. Text that was put in is never scanned again.
2. If I escape a text, I get exactly that text back, within my limits, wherever text or a message may come. There it never reads a value, or changes where a placeholder opens or closes, whatever text is around it. Its braces never pair with mine. The exception is where a placeholder's name goes: escaped text isn't safe there, since it names whatever it spells.
3. If the plain braces in my fallback or message are balanced, none of it leaks into a value that's set, and none of them is lost when it's used. A `$}` counts as a closing brace here, since it pairs with an unpaired `{`.
4. My layers' order decides what wins. The order in which I declare names within a layer, or without layers, changes neither the values nor the errors, including a refusal for the total.
5. If I declare a name twice, or as both a setting and an outside value, other than in different layers, I'm told that before anything else, and neither one silently wins.
6. A setting that fails shows me the whole chain to the cause, or around the cycle, even if that's longer than `max_depth`. Settings that don't need it still resolve, unless the whole call is refused.
7. A failure or a refusal is shown as one line, with no control characters. The names, labels and message in its fields are exact.
8. I never get a setting that's beyond my limits, or settings that add up to more than my total limit, and I'm refused for the total only when they would. Refused or not, a call never builds more text than that. A setting is expanded once, however many others use it, so a call's time and memory go by the size of my input and of the texts that resolve.
9. No input makes a call run forever or panic. So my program can say `must not panic` and `must terminate`, use all of the package's calls, and be released.
10. The text of a declaration that isn't used never matters. If I replace it with any other, no value, error or refusal changes, and no text is built for it.
11. One layer gives the same texts and failures as `resolve`, apart from labels, unless a template names its own setting.
12. With `loose_names`, writing another spelling of the same name in a placeholder changes nothing but how a missing name is spelled.

## Other rules
- A setting with several problems reports a syntax error if it has one, and otherwise the first problem from the left. A placeholder that breaks both `max_depth` and `max_length` is reported as too deep.
- A fallback or a required marker doesn't hide the failure of the setting that it names, or a cycle. So for `resolve`, `${port:-80}` in the setting `port` is a cycle, and in layers it reports the failure of a lower `port`.
- A fallback that isn't used refers to nothing, so it can't cause a missing name or a cycle. It still has to be well formed.
- Plain text, escapes and outside values have depth 0, and a placeholder is one deeper than what it names. Nesting fallbacks adds no depth.
- The chain of a broken limit ends at the setting that first went over it.
- A text counts toward the total in every setting that holds it, so `a` = `xy` and `b` = `${a}` add up to 4.
- `get` returns an outside value that isn't also a setting whatever its length, and fails as `:missing` for a name that nobody declared.
- A placeholder reaches its own name even if that's where the template goes over `max_depth` or `max_length`. So the lower declaration is used, and counts in the total if it's a template that resolves.
- A required name has a label in a chain if it's declared and empty. An empty label is shown as `[]`.
- A refusal for duplicates lists each spelling once, in sorted order. A layer's lists just its own, and is worded as `declared more than once in [base]: a, b`.
