// The answers behind README.md's advice and limits.

import langtag {
  Choice, Tables, parse, parse_accept_language, parse_accept_language_lossy, parse_locale,
}
import ./helpers { chosen, tags }

test "the first example's tables give Hong Kong and Macao Traditional Chinese" {
  tables = Tables.new(default_scripts: [
    ("zh", "Hans"),
    ("zh-TW", "Hant"),
    ("zh-HK", "Hant"),
    ("zh-MO", "Hant"),
  ])
  preferences = parse_accept_language("{each("zh-HK", "zh-MO")},zh;q=0.9,en;q=0.8")
  expect tables.choose(preferences, tags("en zh-Hans zh-Hant"))
    == Choice { tag: parse("zh-Hant"), index: 2, preference: 0, script_fit: :same }
  expect tables.choose(preferences, tags("en zh-Hans"))?.tag == parse("en")
}

test "a language needs its default script even if only one of its scripts is on offer" {
  expect Tables.new().choose(tags("zh-Hant en"), tags("zh en"))
    == Choice { tag: parse("zh"), index: 0, preference: 0, script_fit: :unknown }
  expect chosen(Tables.new(default_scripts: [("zh", "Hans")]), "zh-Hant en", "zh en") == "en"
}

test "a parent's own readers get its child, unless a translation has the parent's name" {
  american = parse_accept_language("en-US,en;q=0.9")
  expect Tables.new().choose(american, tags("en en-CA"))?.tag == parse("en")

  tables = Tables.new(parents: [("en-CA", "en-US")])
  expect tables.choose(american, tags("en en-CA"))?.tag == parse("en-CA")
  expect tables.choose(american, tags("en-CA en-US"))?.tag == parse("en-US")
}

test "other systems' names are read as other languages" {
  expect parse("pt-rBR").language == "pt-rbr" and parse("pt-rBR").region is none
  expect chosen(Tables.new(), "pt-BR", "pt-rBR") is none
  expect parse("zh-CHT").language == "zh-cht"
  expect parse_locale("German_Germany.1252") is some(tag) and "{tag}" == "german-germany"
}

test "a tag with q=0 is left out of the preferences, but can still be chosen" {
  preferences = parse_accept_language("fr, fr-CA;q=0, en;q=0.5")
  expect Tables.new().choose(preferences, tags("fr-CA en"))?.tag == parse("fr-CA")
}

test "a header with decimal commas gives no tags" {
  header = "de;q=0,9,en;q=0,8"
  expect parse_accept_language_lossy(header) == []
  expect parse_accept_language(header) fails :bad_tag(_)
}

test "a locale's region beats its modifier's variant" {
  reader = parse_locale("ca_ES@valencia") else panic("the name has a language")
  expect Tables.new().choose([reader], tags("ca-valencia ca-ES"))?.tag == parse("ca-ES")
}
