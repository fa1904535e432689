// Gives each call a few megabytes from a stranger. Work that grew with the square of the input
// would take minutes here, where each check should take under a second.

import langtag { Tables, parse, parse_accept_language, parse_accept_language_lossy, parse_locale }
import tasks

const count = 200_000

fn numbered(prefix: Str, separator: Str) -> Text {
  List.filled_by(count, n => "{prefix}{n.zero_pad(6)}").join(separator)
}

fn check<E: Copy>(what: Str, holds: fn() -> Bool fails E) {
  if not tasks.isolated(limits: tasks.Limits { cpu: :total(10s) }, holds) {
    panic("wrong answer for {what}")
  }

  Console.print("ok: {what}")
}

fn main() {
  tables = Tables.new(aliases: [("iw", "he"), ("und-v199999", "und-newer")], default_scripts: [
    ("he", "Hebr"),
  ])

  available = ["en", "he-1901", "he"].map(text => parse(text))
  pieces = numbered("v", "-")

  variants = "iw-IL-{pieces}"
  check("many variants", () => tables.canonical(parse(variants)).variants.last() == "newer")
  check("their fallbacks", () => tables.fallbacks(parse(variants)).size == 40)
  check("a choice for them", () => tables.choose([parse(variants)], available)?.index == 2)
  check("a translation with as many", () => {
    tables.choose([parse(variants)], [parse(variants)])?.index == 0
  })

  long = "he-u-{pieces}-x-{pieces}"
  check("a long extension and private use", () => "{parse(long)}" == long)
  check("a choice for those", () => tables.choose([parse(long)], available)?.index == 2)

  // A stranger may name the translations too, and any part of a tag can be the long one.
  offered = ["he-{pieces}", "he-u-{pieces}", "he-x-{pieces}"].map(text => parse(text))
  for index, reader in offered {
    check("long translations", () => tables.choose([reader], offered)?.index == index)
  }

  check("a late repeat", () => reported_index("en-{pieces}-v000000") == count + 1)
  check("nothing but hyphens", () => reported_index("-".repeat(10 * count)) == 0)

  check("a weight with many decimals", () => {
    parse_accept_language_lossy("he;q=.{"0".repeat(10 * count)}1") == [parse("he")]
  })

  check("many preferences", () => {
    strangers = parse_accept_language("{numbered("fr-v", ",")},iw;q=0.1")
    tables.choose(strangers, available)?.preference == count
  })

  check("as many translations, which suit only the last", () => {
    readers = parse_accept_language("{numbered("he-Latn-v", ",")},iw-IL;q=0.1")
    tables.choose(readers, parse_accept_language(numbered("he-v", ",")))?.preference == count
  })

  check("many languages alone, which take their script from far before them", () => {
    readers = parse_accept_language("{numbered("fr-v", ",")},he-Latn,{"iw,".repeat(count)}en")
    tables.choose(readers, available)?.preference == 2 * count + 1
  })

  check("many preferences for one language", () => {
    relatives = parse_accept_language(numbered("iw-v", ";q=0.5,"))
    tables.choose(relatives, available)?.index == 2
  })

  check("many translations under an old name", () => {
    tables.choose([parse("he-IL")], parse_accept_language("{"iw,".repeat(count)}he"))?.index
      == count
  })

  check("an old and a new name with many variants", () => {
    tables.choose([parse("he-IL-{pieces}")], [parse(variants), parse("he-IL-{pieces}")])?.index == 1
  })

  check_parents(pieces)
  check_locales(pieces)
}

fn check_locales(pieces: Str) {
  check("a locale with many variants and one more", () => {
    parse_locale("en-{pieces}.UTF-8@valencia") == parse("en-{pieces}-valencia")
  })

  check("a locale with many variants and a script", () => {
    parse_locale("sr-{pieces}@ijekavianlatin") == parse("sr-Latn-{pieces}-ijekavsk")
  })

  check("a long encoding and modifier", () => {
    parse_locale("en.{pieces}@{"a".repeat(10 * count)}") == parse("en")
  })

  check("a modifier that repeats the last of many variants", () => {
    _ = parse_locale("en-{pieces}@v199999") catch error {
      return error is :bad_modifier(_, :repeated)
    }

    false
  })
}

// These lines are as long as any in real tables.
fn check_parents(pieces: Str) {
  tables = Tables.new(default_scripts: [("en", "Latn")], parents: [
    ("en-AT", "en-150"),
    ("en-DE", "en-150"),
    ("en-150", "en-001"),
    ("en-GB", "en-001"),
    ("en", "en-US"),
    ("gsw", "de"),
    ("de", "en-150"),
  ])

  available = ["fr", "en-US", "en-GB", "en-DE"].map(text => parse(text))
  check("a line of fallbacks for many variants", () => {
    tables.fallbacks(parse("en-AT-{pieces}")).size == 100
  })

  check(
    "a relative for them",
    () => tables.choose([parse("en-AT-{pieces}")], available)?.index == 3,
  )
  check("another language for a long private use", () => {
    tables.choose([parse("gsw-x-{pieces}")], available)?.index == 1
  })

  check("many preferences and as many relatives", () => {
    readers = parse_accept_language(numbered("en-AT-v", ","))
    relatives = parse_accept_language("en,{"en-GB,".repeat(count)}en-DE")
    tables.choose(readers, relatives)?.index == count + 1
  })

  check("many preferences in other languages, of which only the last is served", () => {
    readers = parse_accept_language("{numbered("gsw-x-a", ",")},gsw-x-b199999")
    choice = tables.choose(readers, parse_accept_language(numbered("en-x-b", ",")))
    choice?.preference == count and choice?.index == count - 1
  })

  check("many preferences whose lines all reach the chosen language", () => {
    tables.choose(parse_accept_language(numbered("gsw-CH-v", ",")), available)?.index == 1
  })
}

fn reported_index(text: Str) -> Int? {
  _ = parse(text) catch error { return error.index }
  none
}
