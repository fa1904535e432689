# Notes

## Rules that must always hold
1. Tags that differ only in case, or in the order of their extensions, have the same canonical form. That reads back as itself, and making it canonical again changes nothing.
2. Everything after the private-use marker stays private. It's never read as a script, a region, a variant or an extension, and no alias changes it. In a locale name it ends where the tag does, so a modifier isn't part of it.
3. I'm never given a translation that's known to use a different script, unless the caller allows it. My script includes one that my locale's modifier gives, or that my language alone takes from an earlier preference.
4. If there's a translation that I can use in a language that I asked for, I get one, and it's for the earliest of my preferences that has one. Failing that, the same goes for the other languages in their lines.
5. If my first preference is on offer just as I wrote it, that's what I get.
6. A piece that's repeated, out of order or malformed is reported, and never dropped or guessed at.
7. No text that a stranger sends can crash or hang my program.
8. If my tables are accepted, the script that I list for a language holds in every region that they don't name.
9. A header that the strict call accepts gives the same tags, in the same order, from the lossy call.
10. Parents take nothing away. They change no tag's canonical form or script, and a chain keeps the tags that it has without them, in the same order. If I'd get a translation without them, I get one for the same preference, in the same language, whose script fits as well.
11. Any text that `parse` accepts, apart from `POSIX` in any case, gives the same tag from `parse_locale`. A well-formed encoding never changes a locale name's tag.
12. A program that adds the package can rely on what README.md calls proved, and still be released.

## Other rules
These add to SPEC.md and README.md, and use README.md's words.

### Tags
- Where nothing else says, the package follows RFC 5646.
- An underscore counts as a hyphen. Nothing else in a tag is forgiven, so `parse` refuses spaces, encodings and modifiers.
- Pieces are checked for shape, and not against the registry, so `qq-Abcd-ZZ` is a tag, and the `latin` in `sr-latin` is only a variant.
- A language of four letters and a second extended language are refused. RFC 5646 reserves both, and no valid tag has them.
- The 18 old tags that don't fit that grammar are read as their modern forms, in tables and locale names too. So `i-klingon` is `tlh`, and `en-GB-oed@oxendict` repeats a variant. Those that fit, such as `art-lojban`, are left to the caller's aliases.
- An extended language is part of the language. So `zh-yue` never falls back to `zh`, and only an alias makes it `yue`.
- Extensions are sorted by their one-character key. The pieces inside one, such as the keywords of `-u-`, keep their order, and so do variants.
- Private use is put in lower case like the rest. It's dropped or compared as a whole.
- Only a tag that's all private has no language, so `und@valencia` is `und-valencia`. In default scripts and in choosing, `und` means only `und`.

### Headers and locale names
- In Accept-Language, `*` is left out.
- The lossy call ignores a weight's decimals past the third, except that one above zero counts as at least 0.001, and `q=1.0001` is above 1. A weight with no digit, a sign, an exponent or two digits before its point is malformed in both calls.
- A modifier that's wrong in several ways is reported for the lack of a language, then for the script, and then for the variant.
- A script that a modifier gives is the tag's own, so an alias can overrule it like any other. A variant that's spelled like the modifier doesn't clash with it, so `sr_latin@latin` is `sr-Latn-latin`.
- `C` and `POSIX` give no tag with any well-formed encoding or modifier. That's only when they're the whole tag, so `posix_US` is the tag `posix-US`, and `C_US` is refused.

### Aliases
- The order of the variants on an alias's left side makes no difference, so two that differ only in that have to agree.
- An alias's new variants go where the first of those that it names was, or else at the front.
- An alias has to replace some piece, so `zh-TW` to `zh-Hant-TW` is refused, and so is one from an old tag to itself. The exception is one from an old tag to its modern form, each in any spelling. That's ignored, so it names no region and contradicts no other alias.
- Aliases that put back each other's pieces are refused even if no one tag could go round them, such as `en-CA` to `en-US` with `fr-US` to `fr-CA`. The error says only that the entry might be in a loop.

### Default scripts
- A canonical tag neither gains nor loses its default script, so `zh-Hant-TW` and `zh-TW` are both canonical. They match each other only in fallback.
- Script codes are only compared for equality, so `Hani` differs from `Hans`.
- Entries are made canonical, so one for `iw` applies to `he`, and the two may not disagree.
- An entry's script is made canonical as it would be in the entry's own tag, so spelling it out makes no difference. An alias from `ur-Aran` to `ur-Arab` applies to an entry for `ur`, but one from `ur-Aran-PK` doesn't. If an alias makes `ur-Aran` another language, `ur` is in the same script as `und-Aran`.
- That canonical script is what has to hold in every region. With the aliases `cnr` to `sr-ME` and `sr-Latn-ME` to `sr-Cyrl-ME`, the entry `Latn` for `cnr` means `Cyrl`. So it's accepted beside `Cyrl` for `sr`, and refused beside `Latn`.
- Regions are checked once the aliases and default scripts are otherwise in order, and the first entry that doesn't hold is reported. A region is named if it's on either side of an alias, or in the tag of a default script.

### Parents and chains
- Parents are checked after the other tables, and the first bad entry is reported as it was written. Both as written and once canonical, each side has to be a language other than `und`, with or without a region.
- No tag may be its own parent or have two different ones. An entry may be repeated, and longer loops are allowed, such as `nb` to `nn` and back.
- A chain has the reader's forms for each step of their line. Steps in another language keep the reader's extensions and private use, but none of their variants. Each language's forms stay together, even if the line comes back to it, and are ordered by script among themselves. A chain is empty if every canonical form is in another script that isn't allowed.
- In a chain, a tag that has lost a variant keeps at most `max_variants` of them, which is 8 unless the caller says otherwise. `choose` ranks by that default.

### Choosing
- To take a script, a preference has to be a language alone both as written and once canonical: it has no script, region, variant, extension or private use. It takes one even if that's only a default, and in place of its own default. That script counts for its fallbacks, the other languages in its line and the `script_fit`.
- An allowed other script comes before the reader's next language, so a reader of `zh-TW` and then `en` gets `zh-Hans` rather than `en`.
- A reader's own canonical tag always counts as their first fallback, even if an alias has taken their script out of it and `fallbacks` leaves it out. So a relative never replaces it.
- A later preference's fallbacks help to pick within a language even if that preference is for another one. With the parent `nn` to `nb-NO`, a reader of `nb-DK` and then `nn` gets `nb-NO` rather than `nb-SJ`.
- Among translations that aren't fallbacks, one in the reader's region comes first, then one with no script, variant or extension that wasn't asked for, and then the first listed.
- Other languages are tried in the order of the first preference's line, and then of the next one's. The first with a usable translation decides, even if a later one's script would fit better. The usual ranking picks within it, and relatives play no part.
- A choice is in another language if its canonical language isn't its preference's, so an alias alone never makes it one.
