# Reviews

## 2027-01-07, at 69b85f1
**No bug found.**

### Tried, from a caller outside the project
- 600,000 generated tags, locale names and headers (strict and lossy), against a separate model written from the rules. They agreed on every answer and refusal, and on which part of a locale name is wrong.
- 50,000 accepted random tables. No chain repeated a tag, no choice crossed a known script, the reader's own tag always won when offered, and so did the first of a shuffled chain.
- A system's 500 locale names, browsers' headers, old tags, aliases that move scripts and regions, ties, and both examples in README.md.
- Up to 11 MB of variants, extensions, preferences and translations. Time grew in step with size. The worst was 7 s and about 600 MB, for 3 MB of preferences with nine variants each and a line of five steps.

### For the owner to decide
Each follows the rules as written, but could hurt a user. Worst first.

1. **A locale's modifier that names a script is ignored, and the wrong script is called the same.** This is the open question in NOTES.md.
   - With `Cyrl` for `sr`, a reader of `sr_RS.UTF-8@latin` offered `sr` and `sr-Latn` gets `sr`, with the fit `same`. Offered `sr-Latn` and `en`, they get nothing. `uz_UZ@cyrillic` likewise gets the Latin `uz`. An alias such as `und-latin` to `und-Latn` mends these.
   - No alias mends `ks_IN@devanagari`, `sr_CS@Latn` or `sr@ijekavianlatin`, whose modifiers are left off. With `Arab` for `ks`, the first gets `ks` over `ks-Deva`.
   - Translations named this way are hit too. With `Cyrl` for `sr`, a reader of `sr-Cyrl` is given `sr@latin`, with the fit `same`.
2. **A browser's usual header gets round the rule on scripts.** With `Hans` for `zh` and `Hant` for `zh-TW`, the header `zh-TW,zh;q=0.9,en-US;q=0.8,en;q=0.7`, offered `en` and `zh-Hans`, gets `zh-Hans`, with the fit `same`, for its second preference. Without the `zh`, which browsers often add by themselves, it gets `en`. Should a bare language keep the script of an earlier preference for that language?
3. **A language that the reader refused can be chosen.** `fr, fr-CA;q=0, en;q=0.5`, offered `fr-CA` and `en`, gets `fr-CA`. With the parent `nn` to `nb`, `nn, nb;q=0` gets `nb`. The rule on `q=0` was settled before there were parents.
4. **The tables in README.md's first example give Hong Kong the wrong script.** They list only `zh-TW` as `Hant`, so `zh-HK`, offered `zh-Hans` and `zh-Hant`, gets `zh-Hans`. Callers may copy them. The parent `zh-HK` to `zh-TW` doesn't help, as parents change no script.
5. **A region beats a locale's variant.** `ca_ES@valencia`, offered `ca-ES` and `ca-valencia`, gets `ca-ES`. It gets `ca-valencia` only if the plain Catalan isn't named with its region.
6. **A relative beats a tag that the reader listed.** With the parent `es-419` for `es-MX` and `es-AR`, a reader of `es-MX` and then `es-ES`, offered `es-ES` and `es-AR`, gets `es-AR`.
7. **The registry's own aliases for irregular tags are refused.** `i-klingon` to `tlh`, `zh-min-nan` to `nan` and `en-GB-oed` to `en-GB-oxendict` each fail `Tables.new` with "doesn't replace any piece", which is puzzling as the entry is written. A caller who loads the registry has to leave those out.

### What's called proved
No sentence in README.md's list was false, but it could be read as promising more. With two slips planted in a copy, all 223 claims were still proved, though 17 tests failed:
- A line never follows the parent of a language alone, so `nn` no longer reaches `nb`.
- Fallbacks rank last, so a reader of `en-GB`, offered `en-US` and `en-GB`, gets `en-US`.

README.md now says that those two jobs are only tested, and that the rule on scripts holds for each preference by itself (see 2).

## 2027-01-07, at 2db38ef
**One bug found**, in using the package from another program. No call gave a wrong answer.

### Bug: a program that relies on a claim about `choose` can't be released
**Input.** In a new tool, add the package as README.md says, and make this src/main.stet:

```stet
import vendor/langtag { Tables, parse }

must only panic explicitly

fn main() {
  available = ["en", "fr"].map(name => parse(name))
  choice = Tables.new().choose([parse("fr-CA")], available) else return
  Console.print("{available[choice.index]}")
}
```

**Right answer.** `stet release` passes. SPEC.md asks for a package that other programs import, `choose` claims that the index is in the list, and the demo indexes by it in the same way. The same file is proved when it's in a subfolder of the package.

**What happened.** `stet run` prints `fr`, but `stet release` and `stet prove --thorough` fail, over lines that the caller can't mend:

```
release: FAILED: 2 claims aren't proved (deps/vendor.langtag/choose.stet:245, deps/vendor.langtag/proofs/regions.stet:137).
```

The details say that it couldn't prove `side.size <= 1 << 48` at scripts.stet:260, and the like at scripts.stet:183 and alias_rules.stet:68. The same two claims fail with no `must` line, if the caller's own function claims that the index is in range, or that it never panics in making tables and choosing.

The package's own `stet release` passes, and so does `stet prove deps` in a caller, so neither shows this. I didn't find out whether the toolchain shares the blame. A caller who needs none of the claims is released, as with `available.get(choice.index) else panic("…")`.

### Tried, where the last review didn't
- 168,000 each of choices, chains and canonical tags, over 14,000 accepted random tables, against a separate model. They agreed on every answer, including the order of chains, ties, relatives and other languages.
- Tables of a real size, from the ISO code lists: 495 aliases, 7,913 default scripts and 255 parents. They took 0.05 s to make, and 5,000 choices among Python's locale names agreed with the model.
- Lopsided input of up to 8 MB with those tables: one huge preference against 200,000 translations, the reverse, one preference 400,000 times, and a dozen aliased variants after 200,000 others. Time grew in step with size, and the worst was 2 s and 220 MB.
- As a caller: forging or editing a `Tag` doesn't compile, tasks can share one `Tables`, and a newline in a refused tag is escaped in the log.

### For the owner to decide
Each follows the rules as written, but could hurt a user. Worst first, and numbered on from the list above.

8. **Following README.md's advice on default scripts can still give the wrong script.** It says to list each language that you have in more than one script. But with only a Simplified `zh` and `en` on offer, and so no entry, a reader of `zh-Hant` and then `en` gets `zh`, with the fit `unknown`. `Hans` for `zh` mends it. What matters is whether the language is written in several scripts.
9. **A parent changes what the parent's own readers get.** With the parent `en-US` for `en-CA`, the header `en-US,en;q=0.9`, offered `en` and `en-CA`, gets `en-CA`. Without that entry it gets `en`, and adding the parent `en-US` for `en` doesn't help. This hits an application whose plain `en` is American.
10. **An alias makes the very tag that was asked for tie with its old name.** With the alias `mo` to `ro`, a reader of `ro`, offered `mo` and `ro`, gets `mo`, as it's listed first. The `ro` translation can never be chosen, and nothing says so.
11. **Two kinds of alias that README.md suggests depend on their order.** With `cnr` to `sr-Latn-ME` and then `und-cyrillic` to `und-Cyrl`, a reader of `cnr_ME@cyrillic` gets `sr-Latn` over `sr-Cyrl`, with the fit `same`. In the other order they get `sr-Cyrl`.
12. **Some other systems' names are read as a different language, with no error.** Android's `pt-rBR` and .NET's `zh-CHT` have the shape of an extended language, so a reader of `pt-BR` offered `pt-rBR` gets nothing. Windows's `German_Germany.1252` is `german-germany`.
13. **The lossy call reads a decimal comma as a refusal.** `de;q=0,9,en;q=0,8`, offered `de` and `en`, gets nothing.
14. **A program with `must not panic` can't call even `parse`.** Its release is refused over the package's `panic` calls, though `parse` is proved never to reach them.
