# Notes

## Rules that must always hold
1. Tags that differ only in case, or in the order of their extensions, have the same canonical form.
2. Everything after the private-use marker stays private. It's never read as a script, a region, a variant or an extension, and no alias changes it. In a locale name it ends where the tag does, so a modifier isn't part of it.
3. I'm never given a translation that's known to use a different script, unless the caller allows it. My script includes one that my locale's modifier gives, or that my language alone takes from an earlier preference.
4. If there's a translation that I can use in a language that I asked for, I get one, and it's for the earliest of my preferences that has one. Failing that, the same goes for the other languages in their lines.
5. A piece that's repeated, out of order or malformed is reported, and never dropped or guessed at.
6. A canonical tag is settled: it reads back as itself, and making it canonical again changes nothing.
7. No text that a stranger sends can crash or hang my program.
8. If my tables are accepted, the script that I list for a language holds in every region that they don't name.
9. A header that the strict call accepts gives the same tags, in the same order, from the lossy call.
10. Parents never move me out of a language that I asked for. If I'd get a translation without them, I get one for the same preference, in the same language, whose script fits as well.
11. Parents only add to a chain. The tags that it had without them are all still there, in the same order.
12. Parents change no tag's canonical form or script, and with no parents, every answer is what the aliases and default scripts alone give.
13. A well-formed encoding never changes the tag that I get from a locale name.
14. Any text that `parse` accepts, apart from `POSIX` in any case, gives the same tag from `parse_locale`.
15. A program that adds the package can rely on what README.md calls proved, and still be released.
16. If my first preference is on offer just as I wrote it, that's what I get.

## Other rules
- Where SPEC.md is silent, the package follows RFC 5646.
- An underscore counts as a hyphen. Nothing else in a tag is forgiven, so spaces are refused, and only `parse_locale` reads the rest of a locale name, as in `en_US.UTF-8` or `sr@latin`.
- A locale name is a tag, then optionally `.` and an encoding, then optionally `@` and a modifier, all in any case. The first part that's wrong is reported. A modifier that's wrong in several ways is reported for the lack of a language, then for the script, and then for the variant.
- A script that a modifier gives is the tag's own, so an alias can overrule it like any other. A variant that's spelled like the modifier doesn't clash with it, so `sr_latin@latin` is `sr-Latn-latin`.
- `C` and `POSIX` give no tag, even with a modifier that gives a script or a variant. That's only when they're the whole tag, so `posix_US` is the tag `posix-US`, and `C_US` is refused.
- Only a tag that's all private has no language, so `und@valencia` is `und-valencia`. A modifier is added to an old tag's modern form, so `en-GB-oed@oxendict` repeats a variant.
- Pieces are checked for shape, and not against the registry, so `qq-Abcd-ZZ` is a tag.
- A language of four letters and a second extended language are refused. RFC 5646 reserves both, and no valid tag has them.
- The 18 old tags that don't fit that grammar are read as their modern forms, so `i-klingon` is `tlh` and `zh-min-nan` is `nan`. Those that fit, such as `art-lojban`, are left to the caller's aliases.
- An extended language is part of the language. So `zh-yue` never falls back to `zh`, and only an alias makes it `yue`.
- Extensions are sorted by their one-character key. The pieces inside one, such as the keywords of `-u-`, keep their order, and so do variants.
- A canonical tag neither gains nor loses its default script, so `zh-Hant-TW` and `zh-TW` both stay as they are. Default scripts only steer fallback, where those two match each other.
- Private use is put in lower case like the rest. It's dropped or compared as a whole.
- If several aliases apply, the one that names the most pieces goes first, and then the one listed first.
- The order of the variants on an alias's left side makes no difference, so two that differ only in that have to agree.
- An alias's new variants go where the first of those that it names was, or else at the front.
- An alias has to replace some piece, so `zh-TW` to `zh-Hant-TW` is refused. That's what a default script is for. The exception is one from an old tag to its modern form, each in any spelling. That's ignored, so it names no region and contradicts no other alias. One from an old tag to itself is still refused.
- Aliases that put back each other's pieces are refused even if no one tag could go round them, such as `en-CA` to `en-US` with `fr-US` to `fr-CA`. The error says only that the entry might be in a loop.
- Entries of default scripts are made canonical, so one for `iw` applies to `he`, and the two may not disagree. The script is made canonical as it would be in the entry's own tag, so an alias from `ur-Aran` to `ur-Arab` applies to an entry for `ur`, but one from `ur-Aran-PK` doesn't.
- An entry for a language alone is checked once the aliases and default scripts are otherwise in order, and the first that doesn't hold in every region is reported. A region is named if it's on either side of an alias, or in the tag of a default script, but not by being in the parents.
- What has to hold in every region is a default script as made canonical. With the aliases `cnr` to `sr-ME` and `sr-Latn-ME` to `sr-Cyrl-ME`, the entry `Latn` for `cnr` means `Cyrl`. So it's accepted beside `Cyrl` for `sr`, and refused beside `Latn`.
- In default scripts, `und` means only `und`.
- An alias changes the script that a tag is in only if it names that script and gives another, as `zh-Hani` to `zh-Hans` does, or if it takes it from every tag, as `und-Zzzz` to `und` does. One from `zh-Hani` to `zh` changes just the spelling.
- Script codes are only compared for equality, so `Hani` differs from `Hans`.
- Parents are checked after the other tables, and the first bad entry is reported as it was written. Both sides are made canonical. As written and once canonical, each has to be a language other than `und`, with or without a region. No tag may be its own parent or have two different ones, but an entry may be repeated, and loops are allowed.
- An old tag such as `i-klingon` counts as its modern form in the parents too.
- A tag's line starts with its canonical language and region, and goes from each step to its parent. If there's none, or it's in the line already, it goes to the step's language alone, or ends if that's in the line too. Before it moves to another language, it adds the language alone that it's leaving, without following that one's parent.
- A chain has the reader's forms for each step of their line, apart from those that aren't canonical. Steps in another language keep the reader's extensions and private use, but none of their variants. Each language's forms stay together, even if the line comes back to it, and are ordered by script among themselves.
- In a chain of fallbacks, a tag that has lost a variant keeps at most `max_variants` of them, which is 8 unless the caller says otherwise. `choose` ranks by that default.
- An allowed other script comes before the reader's next language, so a reader of `zh-TW` and then `en` gets `zh-Hans` rather than `en`.
- A language alone has no script, region, variant, extension or private use, but may have an extended language. It takes an earlier preference's script even if that's only a default, and in place of its own default. That script counts for all of choosing: its fallbacks, the other languages in its line and the `script_fit`.
- Among translations that aren't fallbacks, one in the reader's region comes first, then one with no script, variant or extension that wasn't asked for, and then the first listed.
- A later preference's fallbacks help to pick within a language even if that preference is for another one. With the parent `nn` to `nb-NO`, a reader of `nb-DK` and then `nn` gets `nb-NO` rather than `nb-SJ`.
- In choosing, a reader's own canonical tag always counts as their first fallback, even if an alias has taken their script out of it and `fallbacks` leaves it out. So a relative never replaces the very tag that was asked for.
- A relative whose script fits as well replaces the pick, unless that's one of the deciding preference's own fallbacks from a step before its language alone. A relative suits the reader, is in another region, has no script, variant or extension that wasn't asked for, and shares a step with the reader's line before either line reaches its language alone. The one that shares the reader's earliest step wins, and then the usual order.
- Only if no translation suits any preference are the other languages in their lines tried, the first preference's in order and then the next one's. The first language with a translation that passes the rules on script and private use decides, even if a later one's script would fit better. The usual order picks within it, and relatives play no part.
- A choice is in another language if its canonical language isn't its preference's, so an alias alone never makes it one.
- In Accept-Language, `*` is left out. `q=0` only leaves a tag out of the preferences, so `fr-CA, fr;q=0, en;q=0.5` can still get `fr`.
- The lossy call ignores a weight's decimals past the third, except that one above zero counts as at least 0.001, and `q=1.0001` is above 1. A weight with no digit, a sign, an exponent or two digits before its point is malformed in both calls.
- `und` matches only `und` when choosing.
