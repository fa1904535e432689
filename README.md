# langtag
Parses language tags such as `zh-Hant-TW` (BCP 47), makes them canonical, and chooses among your translations for a reader's preferences. It has no language data of its own: you give it the aliases, default scripts and parents that matter to you.

Add it to a Stet program with `stet add PATH/TO/THIS/FOLDER vendor/langtag`. It needs no grants.

```stet
import vendor/langtag { Tables, parse, parse_accept_language_lossy }

fn main() {
  tables = Tables.new(
    aliases: [("iw", "he"), ("und-BU", "und-MM")],
    default_scripts: [("zh", "Hans"), ("zh-TW", "Hant")],
    parents: [("es-MX", "es-419"), ("es-AR", "es-419"), ("nn", "nb")],
  )

  Console.print("{parse("ZH-hant-tw")}")                 // zh-Hant-TW
  Console.print("{tables.canonical(parse("iw_IL"))}")    // he-IL
  for tag in tables.fallbacks(parse("zh-TW")) {
    Console.print("{tag}")                               // zh-TW, zh-Hant-TW, zh-Hant
  }

  for tag in tables.fallbacks(parse("es-MX")) {
    Console.print("{tag}")                               // es-MX, es-419, es
  }

  available = ["en", "es-ES", "es-AR", "nb", "zh", "zh-Hant"].map(name => parse(name))
  preferences = parse_accept_language_lossy("zh-TW, en;q=0.5")
  Console.print("{tables.choose(preferences, available)?.tag else available[0]}")  // zh-Hant

  for reader in ["es-MX", "nn-NO"] {
    choice = tables.choose([parse(reader)], available) else continue
    Console.print("{choice.tag} {choice.in_other_language}")  // es-AR false, nb true
  }
}
```

On Unix, a user's language comes from a setting such as `LANG=en_US.UTF-8`, which `parse_locale` reads:

```stet
import vendor/langtag { Tables, parse, parse_locale }

fn main() {
  tables = Tables.new()
  available = ["es", "ca", "ca-valencia"].map(name => parse(name))

  for setting in ["ca_ES.UTF-8", "ca_ES@valencia", "C.UTF-8"] {
    reader = parse_locale(setting) else available[0]  // C and POSIX leave it to your default.
    Console.print("{tables.choose([reader], available)?.tag else available[0]}")  // ca, ca-valencia, es
  }
}
```

demo/main.stet is another program to start from.

## Calls
| Call | What it does |
|-|-|
| `parse(text)` | Returns a `Tag` with `language`, `script`, `region`, `variants`, `extensions` and `private_use`, in canonical case and with the extensions sorted. `"{tag}"` writes it out. A `ParseError` names the first piece that's malformed, repeated or out of order. |
| `parse_locale(name)` | Returns the tag of a Unix locale name, or none for `C` and `POSIX`. A `LocaleError` is `bad_tag`, `bad_encoding` or `bad_modifier`, for the first of those parts that's wrong. |
| `parse_accept_language(header)` | Returns a browser's tags, most wanted first. It fails on a malformed entry, which `parse_accept_language_lossy` skips. The lossy call also reads a weight from 0 to 1 that's nearly right, such as `q=.8` or `q=0.8999999`. |
| `Tables.new(aliases, default_scripts, parents)` | Checks your tables, and fails if an entry doesn't fit its table, or if they contradict themselves, have aliases that might loop or can't keep a language's default script. The check for loops is cautious, and refuses some that wouldn't. All three are optional. Make them once. |
| `tables.canonical(tag)` | Replaces aliases. |
| `tables.script_of(tag)` | Returns the tag's own script, or its default, or none. |
| `tables.fallbacks(tag)` | Returns the canonical tag and its more general forms, closest first, including those that its parents lead to. |
| `tables.choose(preferences, available)` | Returns a `Choice` with the translation's `tag` and `index`, or none if you should use your default. Its `in_other_language` says whether parents led out of the preference's language. |

`fallbacks` and `choose` also take `allow_other_scripts: true`.

**Locale names** are a tag, then optionally `.` and an encoding, then optionally `@` and a modifier, all in any case. An encoding is one or more ASCII letters, digits, hyphens and underscores, and is left off. A modifier is one or more ASCII letters and digits. An empty name is refused, so test for an unset or empty setting first.

These modifiers, and no others, give the tag's script, so `sr_RS@latin` is `sr-Latn-RS`:

| Modifier | Script |
|-|-|
| `latin`, `latn`, `iqtelif` | `Latn` |
| `ijekavianlatin` | `Latn`, and also the last variant `ijekavsk` |
| `cyrillic`, `cyrl` | `Cyrl` |
| `devanagari` | `Deva` |
| `shaw` | `Shaw` |

Any other with the shape of a variant becomes the tag's last variant, so `ca_ES@valencia` is `ca-ES-valencia`. The rest are left off, such as `euro`, or even `Hant`. A modifier that gives a script or a variant is refused if the tag has no language. So is one that gives a script to a tag that has any, or a variant that the tag has already.

**Aliases.** One applies to each tag that has all the pieces of its left side, and `und` stands for any language. It replaces those pieces, and fills in others that the tag lacks. So `("sh", "sr-Latn")` turns `sh-BA` into `sr-Latn-BA`, and `sh-Cyrl` into `sr-Cyrl`. One from an old tag to the modern form that it's already read as, such as the registry's `("i-klingon", "tlh")`, is accepted and changes nothing.

**Default scripts.** A script is only known if the tag or your table gives it. Without the two entries above, nothing says that `zh` is wrong for a reader of `zh-TW`, so list each language that you have in more than one script. Here `und` means only `und`, unlike in aliases, so an entry for `und-TW` says nothing about `zh-TW`.

An entry for a language alone has to hold in each region that your aliases and default scripts never name, or they're refused with "doesn't hold in every region". That happens when an alias narrows the language to one region: `("cnr", "sr-ME")` turns `cnr-BA` into `sr-BA`, which the entry `("cnr", "Latn")` doesn't reach. To put it right, do one of these:
- Put the script in the alias, as in `("cnr", "sr-Latn-ME")`.
- List the same script for the language that it becomes in other regions, as `("fa", "Arab")` does for `("prs", "Arab")` with the alias `("prs", "fa-AF")`.
- If you meant just that region, write the entry for it, as in `("sr-ME", "Latn")`.

A tag stays in its own script even if an alias such as `("zh-Hant", "zh-TW")` takes that out of its spelling. The canonical tag no longer shows it, so give `fallbacks` and `choose` the tag as it was parsed. A chain of fallbacks is empty if every canonical form is in another script.

**Parents** say what's close to what. Unlike an alias, a parent leaves the reader's tag and script as they are. Each side is a language other than `und`, with or without a region, both as it's written and once it's canonical. A tag has one parent at most, which isn't itself, but longer loops such as `nb` to `nn` and back are fine.

A tag's *line* starts with its language and region, and follows the parents. Where there's no new parent, it goes on from the language alone, so with `("en-AT", "en-150")` and `("en", "en-US")` the line of `en-AT` is `en-AT`, `en-150`, `en`, `en-US`. A line never leaves a language without adding that language alone. A chain of fallbacks has the reader's forms for each step, one language after another, and those in another language have none of the reader's variants.

**Choosing.** A translation *suits* a preference if it's in the same language, isn't known to be in another script, and has either no private use or the preference's own. The earliest preference that any translation suits decides. A translation in its script beats one whose script is unknown. Then come its fallbacks in order, then those of later preferences, and then other forms of the language, such as `en-US` for a reader of `en-GB`.

Browsers add `zh` after `zh-TW` by themselves. So in choosing, a preference that's a language alone, both as written and once canonical, *takes* the script of the first earlier preference in that language whose script is known. With the tables above and only `zh` and `en` on offer, `zh-TW, zh, en` gets `en`. A reader who wants both scripts has to list a tag such as `zh-Hans` or `zh-CN`. No script is taken if you allow other scripts.

Unless that picks a fallback from before the reader's language alone, a *relative* whose script fits as well replaces it. That's a translation that suits, is in another region, has no script, variant or extension that wasn't asked for, and whose line meets the reader's before either reaches the language alone. So above, a reader of `es-MX` gets `es-AR`, and would even if `es` were offered.

Only if no translation suits any preference are the other languages in their lines tried, under the same rules on script and private use. So a reader of `nn` gets `nb` above, but a reader of `nn` and then `en` gets `en`.

Last, several translations may have the same canonical tag and script fit as the one chosen. Of those, you get the one that's written as the deciding preference is, then one whose language is written as that preference's is, and then the first listed. "Written" means as parsed, before aliases. So with `("mo", "ro")` and both on offer, a reader of `ro-RO` gets `ro`, and a reader of `mo-MD` gets `mo`.

NOTES.md has the finer rules.

## What's proved
These hold for every text and every table. words/ defines the words that the claims use, and proofs/ has their lemmas.

Your program can rely on them, as those in callers/ do. Adding the package and releasing prove them again, which can take a few minutes the first time.

**Parsing**
- `parse` accepts exactly the texts that spell a well-formed tag, and the 18 irregular ones such as `i-klingon`. Apart from those, the tag has the text's own pieces, each in the part where the grammar puts it. None is dropped or added, and only the extensions are reordered, by key.
- Texts that differ only in case, or in the order of their extensions, are parsed to the same tag or are both refused. So they have the same canonical form.
- The pieces after a text's first `x` are its private use, and the rest of the tag is what it would be without them.
- Each tag that the package gives you, including a canonical one or a fallback, reads back as itself once it's written out.
- A header that `parse_accept_language` accepts gives the same tags, in the same order, from `parse_accept_language_lossy`.

**Locale names**
- Any text that `parse` accepts, apart from `POSIX` in any case, gives the same tag from `parse_locale`.
- A name gives the same tag with a well-formed encoding as with none, and in any case. Neither changes whether it's refused.
- The first wrong part is reported: the tag, with the error that `parse` gives, then the encoding, and then the modifier.
- `C` and `POSIX` give no tag and no error, with any well-formed encoding or modifier.
- Any other name with well-formed parts gives its tag as `parse` reads it. A modifier that's listed as giving a script sets the tag's script, and `ijekavianlatin` also adds `ijekavsk`. Any other with the shape of a variant becomes the last variant, and the rest change nothing. Those that give something are refused just when the tag has no language, or has a script and would get one, or has the variant already.

**Tables**, if `Tables.new` accepts them
- Every alias is kept, unless it's from an irregular tag to a regular one that's parsed the same. Leaving all of those out is only tested. `canonical` applies the matching one that names the most pieces, or the earliest of those, until none matches. Each step takes away the pieces that the alias names, leaves the others, and adds those of its right side, except a language, script or region where the tag still has one. No alias changes private use or extensions.
- Making a canonical tag canonical again changes nothing.
- `script_of` gives the script that a tag names, unless an alias *overrules* that script. An alias does that if it puts another script in its place, in any language or region, or takes it from every tag.
- If neither the tag nor an alias gives a script, `script_of` gives your entry for the canonical tag's language and region, or else your entry for its language, or else none. Aliases apply to the entry's script too.
- Each tag in your default scripts is in the script that you listed, unless an alias overrules that script. If it's a language alone, it stays in its script when you add a region that your aliases and default scripts never name.
- Spelling out a listed script makes no difference, so with `("ur", "Aran")`, `ur` and `ur-Aran` are in the same script, even if an alias overrules `Aran`. The exception is when an alias makes `ur-Aran` another language, and then `ur` is in the same script as `und-Aran`.
- Each entry of the parents is kept as made canonical, and there are no others. Its sides differ, and each is a language other than `und`, with or without a region, both as written and once canonical.
- Parents change no tag's canonical form or script.

**Fallbacks and choosing**

In `choose`, the reader's tag is the one preference that the choice is made for. Each preference is in the script that it takes from an earlier one, or else in the one that `script_of` gives it. So with the first example's tables, `zh-TW, zh` doesn't get `zh-Hans` unless you allow it, but `zh-TW, zh-CN` can.

- Unless you allow it, neither `fallbacks` nor `choose` gives a tag that's known to be in a different script from the reader's. Unless it's taken, a script is known only if `script_of` gives it, so the variant in the tag `sr-latin` doesn't count without an alias.
- So a reader whose tag names one script isn't given a translation that names another, unless you allow it or an alias overrules one of the two.
- Nor does `choose` give a reader whose modifier gives a script a translation that's known to be in another, unless you allow it or an alias overrules theirs.
- A line starts with the tag's language and region, and has no step twice. Each later step is the parent or the language alone of an earlier one. It has each step's language alone, and the parent of each step that has a region. Following the parent of a language alone is only tested, so no rule here proves that a reader of `nn` reaches `nb`.
- A chain of fallbacks has only canonical tags in the languages of the reader's line, with no private use but the reader's own, and with no variants outside the reader's language. With no parents, they all suit the reader, and there are at most 4 × `max_variants` + 17. Each parent in your table raises that limit by 4 × `max_variants` + 16.
- A chain starts with the canonical tag if that's still in the reader's script, as it always is unless an alias takes a script away and gives none. No other tag in it is spelled with a script that isn't the reader's.
- Parents only add to a chain. The tags that it had without them are all still there, in the same order.
- If any translation suits any preference, `choose` returns one that suits the earliest such preference.
- Otherwise it returns one in another language of a preference's line that passes the rules on script and private use, for the earliest preference that has one. It returns none only if there's no such translation. `in_other_language` says truly which happened, and is never true with no parents.
- Of those in the chosen language that pass those rules, it takes one in the reader's script before one whose script is unknown, and that before one in another script. `script_fit` says truly which it is.
- If the first preference is on offer just as it was parsed, that's the choice.
- No translation with the same canonical tag and script fit as the choice is written more like the deciding preference, or is as like it and listed earlier. The rest of the order among those that fit equally is only tested, even that `en` beats `en-US` for a reader of `en-GB`.
- Parents never move a reader out of a language that they asked for. One who'd get a translation without them gets one for the same preference, in the same language, whose script fits as well.

**Every call** in the table above ends and never panics, and so does writing a tag out. That doesn't limit its time or memory. No rule rests on a check at run time.

## What's only tested
- Which piece and which problem a `ParseError` names, and the wording of all errors. The piece is compared with a plain reading of RFC 5646's grammar.
- The text that a `LocaleError` quotes for an encoding or a modifier.
- Which tags are irregular, and the modern form of each.
- Which tables `Tables.new` accepts, and why it refuses the others. The proofs would allow it to refuse too many. Refusals over regions and over parents are compared with the plain model in tests/model.tests.
- These, which are compared with the same model:
  - Which script results when an alias overrules one, or gives one that another alias takes away.
  - The order of the variants that an alias leaves.
  - The exact steps of a line, and their order.
  - Which tags follow the first in a chain of fallbacks, and their order.
  - Which of a line's other languages is chosen.
  - Which canonical tag is closest when several fit the script equally, unless the first preference is on offer, and when a relative replaces it.
- That with no parents, every answer is what it was before there were parents, beyond what's proved above. The model is compared both with parents and without.
- Which Accept-Language headers are refused, which tags are read from one, and their order.
- That a program which relies on the claims can be released. test/outside.sh releases one that looks up the chosen position. slow/outside.sh, which is run by hand, releases all those in callers/.
- That megabytes of hostile input take only seconds, as locale names, preferences or the tags of translations. The tables are taken to be your own, and the time for each tag grows with the length of its line. The lines that are tested have up to seven steps.
