// Picks one of an application's translations for each of a few browsers.

import langtag { Tables, parse }

fn main() {
  tables = Tables.new(aliases: [("iw", "he"), ("sh", "sr-Latn")], default_scripts: [
    ("zh", "Hans"),
    ("zh-TW", "Hant"),
    ("zh-HK", "Hant"),
    ("zh-MO", "Hant"),
    ("sr", "Cyrl"),
  ])

  translations = [("en-US", "Hello"), ("he", "שלום"), ("sr", "Здраво"), ("zh-Hant", "你好")]
  available = translations.map(((name, _)) => parse(name))

  for header in ["zh-HK,en;q=0.5", "zh-CN,en-GB;q=0.5", "iw-IL", "sh", "en-US-Latn,sr-RS;q=0.8"] {
    preferences = langtag.parse_accept_language_lossy(header)
    if tables.choose(preferences, available) is some(choice) {
      Console.print("{header} gets {choice.tag}: {translations[choice.index].1}")
    } else {
      Console.print("{header} gets the application's default")
    }
  }
}
