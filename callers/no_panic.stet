// Makes every call under a line that refuses any panic, even one of the package's own.

import langtag { Tables, parse, parse_accept_language, parse_accept_language_lossy, parse_locale }

must not panic

fn main() {
  tables = Tables.new([("iw", "he")], [("fr", "Latn")], [("fr-CA", "fr-FR")])
  reader = parse_locale("fr_CA.UTF-8") else return
  if tables.script_of(tables.canonical(reader)) is none { return }

  preferences = parse_accept_language_lossy("de") + tables.fallbacks(reader)
  available = parse_accept_language("en") + [parse("fr")]
  choice = tables.choose(preferences, available) else return
  Console.print("{available[choice.index]}")
}
