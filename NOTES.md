# Notes

## Open questions
SPEC.md is a brief, so these were decided here. Where it's silent, the package follows RFC 5646.

- **Does a canonical tag gain or lose its default script?** Here it does neither, so `zh-Hant-TW` and `zh-TW` both stay as they are. Default scripts only steer fallback, where those two match each other.
- **Does "the order of their extensions" reach inside an extension?** Here it doesn't. Extensions are sorted by their one-character key, and the pieces within one, such as the keywords of `-u-`, keep their order. So do variants.
- **When other scripts are allowed, do they come before the reader's next language?** Here they do: a reader of `zh-TW` and then `en` gets `zh-Hans` rather than `en`.

## Rules that must always hold
1. Tags that differ only in case, or in the order of their extensions, have the same canonical form.
2. Everything after the private-use marker stays private. It's never read as a script, a region, a variant or an extension, and no alias changes it.
3. I'm never given a translation that's known to use a different script, unless the caller allows it.
4. If there's a translation that I can use, I get one, and it's for the earliest of my preferences that has one.
5. A piece that's repeated, out of order or malformed is reported, and never dropped or guessed at.
6. A canonical tag is settled: it reads back as itself, and making it canonical again changes nothing.
7. No text that a stranger sends can crash or hang my program.
