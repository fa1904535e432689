# langtag
This package picks the best of your translations for a reader. It parses language tags such as `zh-Hant-TW` (BCP 47) from browsers, files and settings. Unless you allow it, it never picks a translation that it knows to be in the wrong script.

Add it to a Stet program with `stet add PATH/TO/THIS/FOLDER vendor/langtag`. It needs no grants.

```stet
import vendor/langtag { Tables, parse, parse_accept_language_lossy }

fn main() {
  chinese = [("zh", "Hans"), ("zh-TW", "Hant"), ("zh-HK", "Hant"), ("zh-MO", "Hant")]
  tables = Tables.new(default_scripts: chinese)
  available = ["en", "zh-Hans", "zh-Hant"].map(name => parse(name))

  preferences = parse_accept_language_lossy("zh-HK,zh;q=0.9,en;q=0.8")
  choice = tables.choose(preferences, available)
  Console.print("{choice?.tag else available[0]}")  // Prints zh-Hant
}
```

The header is a browser's Accept-Language. The tables say that Chinese is Simplified (`Hans`), except in Taiwan, Hong Kong and Macao, where it's Traditional (`Hant`).

`choose` finds the earliest preference that any translation suits, and returns the closest translation for it. That may be a more general one, such as `en` for `en-GB`, or one from another region, such as `en-US`. If it returns none, use your own default. demo/main.stet is a longer program to start from.

## Calls
| Call | What it does |
|-|-|
| `parse(text)` | Returns a `Tag` with `language`, `script`, `region`, `variants`, `extensions` and `private_use`, in canonical case and with the extensions sorted. `"{tag}"` writes it out. A `ParseError` names the first piece that's wrong. |
| `parse_accept_language(header)` | Returns a browser's tags, most wanted first. It fails on a malformed entry. |
| `parse_accept_language_lossy(header)` | Does the same, but skips a malformed entry. It also reads a weight from 0 to 1 that's nearly right, such as `q=.8` or `q=0.8999999`. |
| `parse_locale(name)` | Returns the tag of a Unix locale name, such as `en_US.UTF-8`, or none for `C` and `POSIX`. It refuses an empty name, so test for an unset or empty `LANG` first. |
| `Tables.new(aliases, default_scripts, parents)` | Checks your tables. It fails if an entry doesn't fit its table, contradicts another or might be in a loop of aliases. |
| `tables.choose(preferences, available)` | Returns a `Choice`, or none. That has the translation's `tag` and `index`, the position of its `preference`, whether it's `in_other_language`, and a `script_fit` of `same`, `unknown` or `different`. |
| `tables.canonical(tag)` | Replaces aliases. |
| `tables.script_of(tag)` | Returns the tag's own script, or else the default for its language and region, or else that for its language, or else none. |
| `tables.fallbacks(tag)` | Returns a *chain* of the canonical tag and its more general forms, closest first. With the tables above, `zh-TW` gives `zh-TW`, `zh-Hant-TW` and `zh-Hant`. |

`choose` and `fallbacks` also take `allow_other_scripts: true`. `fallbacks` takes `max_variants` too, which limits the variants that a shortened tag keeps.

## Writing your tables
The package has no language data of its own, so you list what matters to you. All three tables are optional. Make them once, and keep them.

**Default scripts** give the script of a language, or of a language in one region. A script is only known if the tag or your tables give it. So list each of your languages that's written in several scripts, even if you offer only one of them. Without `("zh", "Hans")`, a reader of `zh-Hant` and then `en` gets your Simplified `zh` rather than English.

**Aliases** replace old names. With `("iw", "he")`, `iw-IL` becomes `he-IL`. The language `und` stands for any, so `("und-BU", "und-MM")` renames a region in every tag.

**Parents** say what's close to what. With `("es-MX", "es-419")` and `("es-AR", "es-419")`, a Mexican reader gets `es-419`, or else `es-AR`, before plain `es`. A parent in another language is a last resort. With `("nn", "nb")`, and `nb` and `en` on offer, a reader of `nn` gets `nb`, but a reader of `nn` and then `en` gets `en`.

A parent's own readers can get its child. With `("en-CA", "en-US")`, a reader of `en-US` gets `en-CA` rather than plain `en`. So name an American translation `en-US`.

## Limits
- Other systems' names are read as other languages, with no error, so convert them first. Android's `pt-rBR` is the language `pt-rbr`, which a reader of `pt-BR` doesn't get. .NET's `zh-CHT` is the language `zh-cht`, and Windows's locale name `German_Germany.1252` gives `german-germany`.
- `q=0` only leaves a tag out of the preferences. So `fr, fr-CA;q=0` can still get `fr-CA`.
- A comma always ends a header's entry, so the lossy call finds no tags in `de;q=0,9,en;q=0,8`.
- A region counts for more than a variant. A reader of `ca_ES@valencia` gets `ca-ES` rather than `ca-valencia`.

## What's proved
These hold for every text and every table. The words in italics are explained under [Finer rules](#finer-rules), and the claims in the source have the exact terms.

**Reading tags**
- `parse` accepts exactly the texts that spell a well-formed tag, and 18 old tags such as `i-klingon`. Apart from those, it drops and adds no piece, and puts each where the grammar says.
- Texts that differ only in case, or in the order of their extensions, give the same tag or are both refused.
- The pieces after the first `x` are the private use, and change nothing else in the tag.
- Each tag that the package gives you reads back as itself once it's written out.
- A header that the strict call accepts gives the same tags, in the same order, from the lossy call.
- `parse_locale` follows the rules for *locale names*. It gives the same tag as `parse` for any text that `parse` accepts, apart from `POSIX`. A name's case, or a well-formed encoding, makes no difference.

**Tables,** if `Tables.new` accepts them
- Every alias is kept, unless `parse` has applied it already. `canonical` applies them by the rules for *aliases* until none matches, so a second call changes nothing. No alias changes private use or extensions.
- A tag is in the script that it or its locale's modifier names, and each tag in your default scripts is in the one that you listed, unless an alias *overrules* that script. A tag has no script that doesn't come from itself or your tables.
- A language's default script holds in each region that your aliases and default scripts never name.
- The parents are just those that you listed, made canonical. They change no tag's canonical form or script.

**Choosing**
- Unless you allow it, a choice is never known to be in a different script from the preference that it's made for. A preference is in the script that it *takes* from an earlier one, or else in the one that `script_of` gives it.
- If any translation *suits* any preference, the choice suits the earliest such preference.
- Otherwise the choice is in another language of a preference's *line*, for the earliest preference that can use one. There's no choice only if none can.
- Among the usable translations in the chosen language, one in the reader's script beats one whose script is unknown, and that beats one in another script. A choice's `script_fit` and `in_other_language` are always right.
- If the first preference is on offer just as it was parsed, that's the choice. Ties between *old and new names* follow their rule.
- A reader who'd get a translation without parents gets one with them, for the same preference, in the same language, and with a script that fits as well.

**Fallbacks**
- A line starts with the tag's language and region, and has no step twice. It has each step's language alone, and the parent of each step that has a region.
- A chain has only canonical tags in the languages of the reader's line. They have no private use but the reader's own, and no variants outside the reader's language. Unless you allow it, none is known to be in a different script.
- A chain starts with the canonical tag, unless an alias has taken the reader's script out of that. No other tag in it is spelled with a script that isn't the reader's.
- Parents only add to a chain, and keep the order of the rest.
- With no parents, a chain has at most 4 × `max_variants` + 17 tags. Each parent raises that limit by 4 × `max_variants` + 16.

**Every call** in the table above ends and never panics, and so does writing a tag out. That doesn't limit its time or memory.

Your program's own proofs can rely on these claims, as those in callers/ do. Adding the package and releasing prove them again, which can take a few minutes the first time.

## What's only tested
No proof covers these:
- The rest of the order among translations whose scripts fit equally. That includes *relatives*, and even that `en` beats `en-US` for a reader of `en-GB`.
- The exact tags of a chain and steps of a line, their order, and which of a line's other languages is chosen. So it isn't proved that a reader of `nn` reaches its parent `nb`.
- Which tables are accepted, and why the others aren't. The proofs would let `Tables.new` refuse too many.
- The script that results when an alias overrules one, or gives one that another alias takes away.
- The order of the variants that an alias leaves.
- Which headers are refused, which tags are read from one, and their order.
- Which tags are the old ones, and the modern form of each.
- The piece and the problem that a `ParseError` names, and the text of all errors.

Most of those are compared with plain models in tests/. Other tests release programs that rely on the claims, and check that megabytes of hostile input take only seconds. Your tables are trusted, and the time for each tag grows with the length of its line, which is tested up to seven steps.

## Finer rules
Most callers can stop here. NOTES.md has the corner cases that this section leaves out.

### Locale names
A locale name is a tag, then optionally `.` and an encoding, then optionally `@` and a modifier, all in any case. An encoding is one or more ASCII letters, digits, hyphens and underscores, and is left off. A modifier is one or more ASCII letters and digits. A `LocaleError` is `bad_tag`, `bad_encoding` or `bad_modifier`, for the first part that's wrong.

```stet
import vendor/langtag { Tables, parse, parse_locale }

fn main() {
  available = ["es", "ca", "ca-valencia"].map(name => parse(name))
  reader = parse_locale("ca_ES.UTF-8@valencia") else available[0]
  choice = Tables.new().choose([reader], available)
  Console.print("{choice?.tag else available[0]}")  // Prints ca-valencia
}
```

These modifiers, and no others, give the tag's script, so `sr_RS@latin` is `sr-Latn-RS`:

| Modifier | Script |
|-|-|
| `latin`, `latn`, `iqtelif` | `Latn` |
| `ijekavianlatin` | `Latn`, and also the last variant `ijekavsk` |
| `cyrillic`, `cyrl` | `Cyrl` |
| `devanagari` | `Deva` |
| `shaw` | `Shaw` |

Any other with the shape of a variant becomes the tag's last variant, so `ca_ES@valencia` is `ca-ES-valencia`. The rest are left off, such as `euro`, or even `Hant`. A modifier that gives something is refused if the tag has no language, if it has a script and would get one, or if it has the variant already.

### Aliases and default scripts
An alias applies to each tag that has all the pieces of its left side. It replaces those pieces, and fills in others that the tag lacks. So `("sh", "sr-Latn")` turns `sh-BA` into `sr-Latn-BA`, and `sh-Cyrl` into `sr-Cyrl`. If several apply, the one that names the most pieces goes first, and then the one listed first.

An alias *overrules* a script if it puts another in its place, as `("zh-Hani", "zh-Hans")` does, or takes it from every tag, as `("und-Zzzz", "und")` does. The proofs make an exception for that script in every language. Otherwise a tag stays in its own script, even if an alias such as `("zh-Hant", "zh-TW")` takes that out of its spelling. So give `choose` and `fallbacks` the tag as it was parsed, and not the canonical one.

A default script is refused with "doesn't hold in every region" when an alias narrows its language to one region. For example, `("cnr", "sr-ME")` turns `cnr-BA` into `sr-BA`, which the entry `("cnr", "Latn")` doesn't reach. To put it right, do one of these:
- Put the script in the alias, as in `("cnr", "sr-Latn-ME")`.
- List the same script for the language that it becomes, as in `("sr", "Latn")`.
- If you meant just that region, write the entry for it, as in `("sr-ME", "Latn")`.

### Lines
A tag's *line* is the steps that its reader falls back through. It starts with the canonical language and region, and goes from each step to its parent. If there's none, or it's in the line already, it goes to the step's language alone, or ends if that's in the line too. So with `("en-AT", "en-150")` and `("en", "en-US")`, the line of `en-AT` is `en-AT`, `en-150`, `en`, `en-US`. Before a line moves to another language, it adds the language alone that it's leaving, without following that one's parent.

### Choosing
A translation *suits* a preference if it's in the same language, isn't known to be in another script, and has either no private use or the preference's own. A choice is made in five stages.

1. A preference that's a language alone *takes* the script of the first earlier preference in that language whose script is known, since browsers add `zh` after `zh-TW` by themselves. So with the first example's tables, `zh-TW, zh` doesn't get `zh-Hans`, but `zh-TW, zh-CN` can. No script is taken if you allow other scripts.
2. The earliest preference that any translation suits decides. Only if there's none are the other languages in their lines tried, under the same rules on script and private use.
3. The translations are ranked by how their script fits. Then come the preference's fallbacks in order, then those of later preferences, and then other forms of the language.
4. A *relative* whose script fits as well replaces the pick, unless that's one of the preference's own fallbacks from a step before its language alone. A relative suits the preference, is in another region, and has no script, variant or extension that wasn't asked for. Its line shares a step with the reader's before either reaches the language alone. The one that shares the reader's earliest step wins, and then the ranking decides.
5. *Old and new names* can tie, by having the pick's canonical tag and script fit. You get the one that's written as the preference is, before aliases, then one whose language is, and then the first listed. So with `("mo", "ro")` and both on offer, a reader of `ro-RO` gets `ro`, and a reader of `mo-MD` gets `mo`.

## Working on the package
| Where | What's there |
|-|-|
| The top folder, and choose/ | These have the code and its claims. |
| words/ | This defines the words that the proved rules use, in a file for each subject. |
| proofs/ | This has the lemmas, and the words that only proofs use, by the same subjects. |
| tests/ | This has the cases, the models and their shared helpers. |
| test/ | These scripts try large input, this page's examples and one caller's release. |
| slow/outside.sh | This releases all of callers/. Run it after changing a claim, a word or a lemma. |
