# langtag
Parses language tags such as `zh-Hant-TW` (BCP 47), makes them canonical, and chooses among your translations for a reader's preferences. It has no language data of its own: you give it the aliases and default scripts that matter to you.

Add it to a Stet program with `stet add PATH/TO/THIS/FOLDER vendor/langtag`. It needs no grants.

```stet
import vendor/langtag { Tables, parse, parse_accept_language_lossy }

fn main() {
  tables = Tables.new(
    aliases: [("iw", "he"), ("und-BU", "und-MM")],
    default_scripts: [("zh", "Hans"), ("zh-TW", "Hant")],
  )

  Console.print("{parse("ZH-hant-tw")}")                 // zh-Hant-TW
  Console.print("{tables.canonical(parse("iw_IL"))}")    // he-IL
  for tag in tables.fallbacks(parse("zh-TW")) {
    Console.print("{tag}")                               // zh-TW, zh-Hant-TW, zh-Hant
  }

  available = ["en", "zh", "zh-Hant"].map(name => parse(name))
  preferences = parse_accept_language_lossy("zh-TW, en;q=0.5")
  Console.print("{tables.choose(preferences, available)?.tag else available[0]}")  // zh-Hant
}
```

demo/main.stet is another program to start from.

## Calls
| Call | What it does |
|-|-|
| `parse(text)` | Returns a `Tag` with `language`, `script`, `region`, `variants`, `extensions` and `private_use`, in canonical case and with the extensions sorted. `"{tag}"` writes it out. A `ParseError` names the first piece that's malformed, repeated or out of order. |
| `parse_accept_language(header)` | Returns a browser's tags, most wanted first. It fails on a malformed entry, which `parse_accept_language_lossy` skips. |
| `Tables.new(aliases, default_scripts)` | Checks your tables, and fails if they contradict themselves or could loop. Both are optional. Make them once. |
| `tables.canonical(tag)` | Replaces aliases. |
| `tables.script_of(tag)` | Returns the tag's own script, or its default, or none. |
| `tables.fallbacks(tag)` | Returns the canonical tag and its more general forms, closest first. |
| `tables.choose(preferences, available)` | Returns a `Choice` with the translation's `tag` and `index`, or none if you should use your default. |

`fallbacks` and `choose` also take `allow_other_scripts: true`.

**Aliases.** One applies to each tag that has all the pieces of its left side, and `und` stands for any language. It replaces those pieces, and fills in others that the tag lacks. So `("sh", "sr-Latn")` turns `sh-BA` into `sr-Latn-BA`, and `sh-Cyrl` into `sr-Cyrl`.

**Default scripts.** A script is only known if the tag or your table gives it. Without the two entries above, nothing says that `zh` is wrong for a reader of `zh-TW`, so list each language that you have in more than one script.

**Choosing.** A translation *suits* a preference if it's in the same language, isn't known to be in another script, and has either no private use or the preference's own. The earliest preference that any translation suits decides. A translation in its script beats one whose script is unknown. Then come its fallbacks in order, then those of later preferences, and then other forms of the language, such as `en-US` for a reader of `en-GB`.

NOTES.md has the finer rules.

## What's proved
These hold for every call that returns.
- Texts that differ only in case are parsed to the same tag, or are both refused. A parsed tag's extensions are sorted by key.
- Once a text is split into pieces, those after the first `x` are its private use, and the rest of the tag is what it would be without them. No alias changes private use or extensions.
- Making a canonical tag canonical again changes nothing.
- A chain of fallbacks starts with the canonical tag, and has only canonical tags.
- Unless you allow it, neither `fallbacks` nor `choose` gives a tag for which `script_of` names a different script than it does for the reader's tag.
- `choose` returns a translation that suits its preference, passes over no preference that a translation suits, and returns none only if no translation suits any.
- No index or sum goes out of range. Four internal assumptions are checked at run time, and would panic.

## What's only tested
- Splitting and classifying pieces, reporting errors and writing a tag out, against a plain reading of RFC 5646's grammar. That includes that the order of extensions makes no difference, and that a tag reads back as itself.
- What an alias does to a tag, and that replacing aliases always ends.
- Finding the script that `script_of` returns in your table.
- The rest of a chain of fallbacks, and which of several suitable translations is closest.
- Reading Accept-Language.
- That megabytes of hostile input take only seconds.
