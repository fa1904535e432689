# Reviews

## 2027-01-07, at 69b85f1
**No bug found.**

### Tried, from a caller outside the project
- 600,000 generated tags, locale names and headers (strict and lossy), against a separate model written from the rules. They agreed on every answer and refusal, and on which part of a locale name is wrong.
- 50,000 accepted random tables. No chain repeated a tag, no choice crossed a known script, the reader's own tag always won when offered, and so did the first of a shuffled chain.
- A system's 500 locale names, browsers' headers, old tags, aliases that move scripts and regions, ties, and both examples in README.md.
- Up to 11 MB of variants, extensions, preferences and translations. Time grew in step with size. The worst was 7 s and about 600 MB, for 3 MB of preferences with nine variants each and a line of five steps.

### For the owner to decide
Each follows the rules as written, but could hurt a user. Worst first.

1. **A locale's modifier that names a script is ignored, and the wrong script is called the same.** This is the open question in NOTES.md.
   - With `Cyrl` for `sr`, a reader of `sr_RS.UTF-8@latin` offered `sr` and `sr-Latn` gets `sr`, with the fit `same`. Offered `sr-Latn` and `en`, they get nothing. `uz_UZ@cyrillic` likewise gets the Latin `uz`. An alias such as `und-latin` to `und-Latn` mends these.
   - No alias mends `ks_IN@devanagari`, `sr_CS@Latn` or `sr@ijekavianlatin`, whose modifiers are left off. With `Arab` for `ks`, the first gets `ks` over `ks-Deva`.
   - Translations named this way are hit too. With `Cyrl` for `sr`, a reader of `sr-Cyrl` is given `sr@latin`, with the fit `same`.
2. **A browser's usual header gets round the rule on scripts.** With `Hans` for `zh` and `Hant` for `zh-TW`, the header `zh-TW,zh;q=0.9,en-US;q=0.8,en;q=0.7`, offered `en` and `zh-Hans`, gets `zh-Hans`, with the fit `same`, for its second preference. Without the `zh`, which browsers often add by themselves, it gets `en`. Should a bare language keep the script of an earlier preference for that language?
3. **A language that the reader refused can be chosen.** `fr, fr-CA;q=0, en;q=0.5`, offered `fr-CA` and `en`, gets `fr-CA`. With the parent `nn` to `nb`, `nn, nb;q=0` gets `nb`. The rule on `q=0` was settled before there were parents.
4. **The tables in README.md's first example give Hong Kong the wrong script.** They list only `zh-TW` as `Hant`, so `zh-HK`, offered `zh-Hans` and `zh-Hant`, gets `zh-Hans`. Callers may copy them. The parent `zh-HK` to `zh-TW` doesn't help, as parents change no script.
5. **A region beats a locale's variant.** `ca_ES@valencia`, offered `ca-ES` and `ca-valencia`, gets `ca-ES`. It gets `ca-valencia` only if the plain Catalan isn't named with its region.
6. **A relative beats a tag that the reader listed.** With the parent `es-419` for `es-MX` and `es-AR`, a reader of `es-MX` and then `es-ES`, offered `es-ES` and `es-AR`, gets `es-AR`.
7. **The registry's own aliases for irregular tags are refused.** `i-klingon` to `tlh`, `zh-min-nan` to `nan` and `en-GB-oed` to `en-GB-oxendict` each fail `Tables.new` with "doesn't replace any piece", which is puzzling as the entry is written. A caller who loads the registry has to leave those out.

### What's called proved
No sentence in README.md's list was false, but it could be read as promising more. With two slips planted in a copy, all 223 claims were still proved, though 17 tests failed:
- A line never follows the parent of a language alone, so `nn` no longer reaches `nb`.
- Fallbacks rank last, so a reader of `en-GB`, offered `en-US` and `en-GB`, gets `en-US`.

README.md now says that those two jobs are only tested, and that the rule on scripts holds for each preference by itself (see 2).
