// Gives each call a few megabytes from a stranger. Work that grew with the square of the input
// would take many minutes here, where all of it should take a few seconds.

import langtag { Tables, parse }
import tasks

const count = 200_000

fn numbered(prefix: Str, separator: Str) -> Text {
  List.filled_by(count, n => "{prefix}{n.zero_pad(6)}").join(separator)
}

fn check(what: Str, holds: Bool) {
  if not holds { panic("wrong answer for {what}") }
  Console.print("ok: {what}")
}

fn main() {
  tables = Tables.new(aliases: [("iw", "he"), ("und-v199999", "und-newer")], default_scripts: [
    ("he", "Hebr"),
  ])

  available = ["en", "he-1901", "he"].map(text => parse(text))
  pieces = numbered("v", "-")

  variants = parse("iw-IL-{pieces}")
  check("many variants", tables.canonical(variants).variants.last() == "newer")
  check("their fallbacks", tables.fallbacks(variants).size == 40)
  check("a choice for them", tables.choose([variants], available)?.index == 2)

  chosen = tasks.isolated(limits: tasks.Limits { cpu: :total(10s) }, () => {
    tables.choose([variants], [variants])?.index
  })

  check("a translation with as many", chosen == 0)

  long = "he-u-{pieces}-x-{pieces}"
  check("a long extension and private use", "{parse(long)}" == long)
  check("a choice for those", tables.choose([parse(long)], available)?.index == 2)

  check("a late repeat", reported_index("en-{pieces}-v000000") == count + 1)
  check("nothing but hyphens", reported_index("-".repeat(10 * count)) == 0)

  strangers = langtag.parse_accept_language("{numbered("fr-v", ",")},iw;q=0.1")
  check("many preferences", tables.choose(strangers, available)?.preference == count)
  relatives = langtag.parse_accept_language(numbered("iw-v", ";q=0.5,"))
  check("many preferences for one language", tables.choose(relatives, available)?.index == 2)
}

fn reported_index(text: Str) -> Int? {
  _ = parse(text) catch error { return error.index }
  none
}
