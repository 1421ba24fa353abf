# Notes

## Open questions
- **May a setting have the same name as an outside value?** The spec refuses duplicate names, and doesn't say whether that spans the two. It does here, since letting either one win would silently hide the other. To let the environment override a setting, give its values a prefix, and write `${env.PORT:-8080}`.
- **Who is "the builder" that chooses the syntax?** I took it to be whoever builds this package, so the syntax is fixed, and follows the shell's. Whether an empty value triggers a fallback is an option, which is on by default, as with the shell's `:-`.

## Rules that must always hold
1. My setting comes out as its template says, with each placeholder replaced. Text that was put in is never scanned again.
2. If I escape a text and resolve it, I get that text back.
3. The order in which I declare settings changes neither the values nor the errors.
4. If I declare a name twice, I'm told, and neither one silently wins.
5. A setting that fails shows me the whole chain to the cause, or around the cycle. Settings that don't need it still resolve.
6. No input makes resolving run forever, crash, or give me a value that's beyond my limits.
7. A setting is expanded once, however many others use it.
