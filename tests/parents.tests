import langtag { Choice, TableError, Tables, parse }
import ./helpers { chain, chosen, refusal, tags }

const some_aliases: List<(Str, Str)> = [
  ("iw", "he"),
  ("no", "nb"),
  ("sh", "sr-Latn"),
  ("zh-Hant", "zh-TW"),
  ("art-lojban", "jbo"),
  ("val", "ca-valencia"),
  ("mis", "und"),
]

test refusal {
  // Each side is a language, with or without a region, as it's written.
  some_aliases, [], [("zh-Hant-MO", "zh-HK")]       => :has_extra_pieces
  some_aliases, [], [("zh-MO", "zh-Hant")]          => :has_extra_pieces
  some_aliases, [], [("art-lojban", "en")]          => :has_extra_pieces
  some_aliases, [], [("de-u-co-trad", "en")]        => :has_extra_pieces
  some_aliases, [], [("en", "x-pirate")]            => :has_extra_pieces
  some_aliases, [], [("und", "en")]                 => :needs_language
  some_aliases, [], [("en", "und-US")]              => :needs_language
  some_aliases, [], [("zh-yue-HK", "zh-HK")]        => none
  some_aliases, [], [("i-klingon", "en")]           => none

  // And once it's canonical.
  some_aliases, [], [("bs", "sh")]                  => :has_extra_pieces
  some_aliases, [], [("val", "es")]                 => :has_extra_pieces
  some_aliases, [], [("mis", "en")]                 => :needs_language
  some_aliases, [], [("en", "mis")]                 => :needs_language

  some_aliases, [], [("es-MX", "ES_mx")]            => :own_parent
  some_aliases, [], [("nb", "no")]                  => :own_parent
  some_aliases, [], [("he", "en"), ("iw", "fr")]    => :conflict
  some_aliases, [], [("he", "en"), ("he", "en-US")] => :conflict
  some_aliases, [], [("he", "en"), ("iw", "EN")]    => none
  some_aliases, [], [("he", "en"), ("he-IL", "fr")] => none
  some_aliases, [], [("nb", "nn"), ("nn", "nb")]    => none
}

test "an error gives the first bad entry of the parents, as it was written" {
  expect Tables.new([("iw", "he")], parents: [
    ("he", "en"),
    ("iw", "fr"),
    ("und", "en"),
  ]) fails TableError { problem: :conflict, entry: ("iw", "fr") }
  expect Tables.new(parents: [("nn", "nb"), ("EN_gb", "en--")]) fails TableError {
    problem: :malformed(_),
    entry: ("EN_gb", "en--"),
  }
}

test "parents are checked after the other tables" {
  parents = [("und", "en")]
  expect Tables.new([("en", "en")], [], parents) fails TableError { problem: :replaces_nothing, .. }
  expect Tables.new([], [("zh", "TW")], parents) fails TableError { problem: :not_a_script, .. }
  expect Tables.new([("cnr", "sr-ME")], [("cnr", "Latn")], parents) fails TableError {
    problem: :not_in_every_region,
    ..,
  }
}

test "parents change no tag's canonical form or script" {
  tables = Tables.new([], [("zh-HK", "Hant"), ("ru", "Cyrl")], [("zh-MO", "zh-HK"), ("kk", "ru")])
  tag = parse(each("zh-MO", "kk"))
  expect tables.canonical(tag) == tag
  expect tables.script_of(tag) is none
}

// Each of these has only the entries that the tests below need.
const spanish: Tables = Tables.new(parents: [("es-MX", "es-419"), ("es-AR", "es-419")])
const catalan: Tables = Tables.new(parents: [("ca-FR", "fr"), ("ca", "es")])
const serbian: Tables = Tables.new(parents: [("sr", "hr")])
const norwegian: Tables = Tables.new(aliases: [("no", "nb")], parents: [("nn", "no"), ("nb", "nn")])

const english: Tables = Tables.new(parents: [
  ("en-AT", "en-150"),
  ("en-DE", "en-150"),
  ("en-150", "en-001"),
  ("en-GB", "en-001"),
  ("en", "en-US"),
])

const chinese: Tables = Tables.new(
  default_scripts: [("zh", "Hans"), ("zh-TW", "Hant"), ("zh-HK", "Hant"), ("zh-MO", "Hant")],
  parents: [("zh-MO", "zh-HK")],
)

const kazakh: Tables = Tables.new(default_scripts: [("kk", "Cyrl"), ("ru", "Cyrl")], parents: [
  ("kk", "ru"),
  ("nn", "nb"),
])

const round_trip: Tables =
  Tables.new(parents: [("aa-XX", "bb-XX"), ("bb-XX", "aa-YY"), ("aa-YY", "cc")])

test chain {
  spanish, "es-MX"          => "es-MX es-419 es"
  english, "en-AT"          => "en-AT en-150 en-001 en en-US"
  english, "en-US"          => "en-US en"
  chinese, "zh-MO"          => "zh-MO zh-Hant-MO zh-HK zh-Hant-HK zh-Hant"
  chinese, "zh-Hans-MO"     => "zh-Hans-MO zh-Hans-HK zh-Hans zh"
  norwegian, "nn-NO"        => "nn-NO nn nb"
  norwegian, "no"           => "nb nn"
  catalan, "ca-ES-valencia" => "ca-ES-valencia ca-ES ca-valencia ca es"
  catalan, "ca-FR"          => "ca-FR ca fr"
  kazakh, "kk-Latn"         => "kk-Latn ru-Latn"
  serbian, "sr-Latn"        => "sr-Latn sr hr-Latn hr"
  serbian, "sr-x-a"         => "sr-x-a sr hr-x-a hr"
  serbian, "sr-1901-u-aa"   => "sr-1901-u-aa sr-1901 sr hr-u-aa hr"
  serbian, "x-sr"           => "x-sr"

  // A language's forms stay together, with the reader's variants, when the line comes back to it.
  round_trip, "aa-XX-1901"  => "aa-XX-1901 aa-XX aa-1901 aa aa-YY-1901 aa-YY bb-XX bb cc"
}

test "other scripts come last within each language, if they're allowed" {
  expect kazakh.fallbacks(parse("kk-Latn"), allow_other_scripts: true)
    == tags("kk-Latn kk ru-Latn ru")
}

test "a parent's form that an alias would replace is left out" {
  tables =
    Tables.new([("aa-YY-1901", "bb"), ("cc-Latn", "dd")], [], [("aa-XX", "aa-YY"), ("aa", "cc")])
  expect tables.fallbacks(parse("aa-XX-1901")) == tags("aa-XX-1901 aa-XX aa-YY aa-1901 aa cc")
  expect tables.fallbacks(parse("aa-Latn")) == tags("aa-Latn aa cc")
}

test "a later preference's fallbacks count even if it's for another language" {
  tables = Tables.new(parents: [("nn", "nb-NO")])
  expect tables.choose(tags("nb-DK nn"), tags("nb-SJ nb-NO"))?.tag == parse("nb-NO")
}

test chosen {
  // A parent comes before the language alone, and its own parent after.
  spanish, "es-MX", "es-ES es es-AR es-419"      => "es-419"
  english, "en-AT", "en-GB-scotland en-CA en-US" => "en-US"
  english, "en", "en-GB en-US"                   => "en-US"
  chinese, "zh-MO", "zh-TW zh-Hant zh-HK"        => "zh-HK"
  chinese, "zh-Hans-MO", "zh-TW zh-Hant zh-HK"   => none

  // A relative replaces any other pick.
  spanish, "es-MX", "es-ES es es-AR"             => "es-AR"
  spanish, "es-419", "es es-MX"                  => "es-MX"
  spanish, "es-MX es-ES", "es-ES es-AR"          => "es-AR"
  spanish, "es-MX", "es-MX-fonipa es-AR"         => "es-AR"
  english, "en-AT", "en-DE en-001"               => "en-001"

  // The earliest shared step wins, and then the usual order.
  english, "en-AT", "en-US en-GB en-DE"          => "en-DE"
  english, "en-AT", "en-US en-GB"                => "en-GB"
  english, "en-AT en-GB", "en-GB en-DE"          => "en-DE"
  spanish, "es-419", "es es-AR es-MX"            => "es-AR"
  spanish, "es-419 es es-MX", "es es-AR es-MX"   => "es-MX"

  // Lines that meet only at the language alone, or after it, don't make relatives.
  spanish, "es-ES", "es-AR es"                   => "es"
  spanish, "es", "es-AR es"                      => "es"
  english, "en-US", "en-GB en"                   => "en"
  round_trip, "aa-YY", "aa-XX aa"                => "aa"

  // A relative has nothing that wasn't asked for, and its script fits as well.
  spanish, "es-MX", "es-AR-fonipa es-Brai-AR es-AR-u-aa es-AR-x-a es" => "es"
  spanish, "es-MX-fonipa", "es es-AR-fonipa"     => "es-AR-fonipa"
  spanish, "es-Latn-MX", "es-AR es-Latn"         => "es-Latn"
  spanish, "es-Latn-MX", "es-Latn es-Latn-AR"    => "es-Latn-AR"

  // Another language is only for a reader whom no translation suits.
  norwegian, "nn-NO", "en nb-SJ nb-NO"           => "nb-NO, in another language"
  norwegian, "nn-NO en", "en nb-SJ nb-NO"        => "en"
  norwegian, "no", "nn nb"                       => "nb"
  catalan, "ca-FR", "es fr"                      => "fr, in another language"
  catalan, "ca-FR", "fr ca-AD"                   => "ca-AD"
  catalan, "ca-FR", "es"                         => none
  serbian, "sr-x-a", "hr-x-b hr hr-x-a"          => "hr-x-a, in another language"
  serbian, "sr-x-a", "hr-x-b"                    => none

  // The first language decides, even if a later one's script fits better.
  round_trip, "aa-Latn-XX", "cc-Latn bb"         => "bb, in another language"
  round_trip, "aa-Latn-XX", "cc-Latn bb-Cyrl"    => "cc-Latn, in another language"
}

test "a relative doesn't replace the reader's own tag, even if that has lost its script" {
  tables = Tables.new([("zh-Hant", "zh-TW")], [("zh", "Hans")], [("zh-US", "zh-CA")])
  expect tables.choose(tags("zh-Hant-US"), tags("zh-Hant-CA zh-Hant-US"))?.index == 1
}

test "another language is chosen for the earliest preference that can read it" {
  available = tags("nb ru")
  russian = Choice {
    tag: parse("ru"),
    index: 1,
    preference: 0,
    script_fit: :same,
    in_other_language: true,
  }

  expect kazakh.choose(tags("kk nn"), available) == russian
  expect kazakh.choose(tags("kk-Latn nn"), available) == Choice {
    tag: parse("nb"),
    index: 0,
    preference: 1,
    script_fit: :unknown,
    in_other_language: true,
  }

  expect kazakh.choose(tags("kk-Latn nn"), available, allow_other_scripts: true)
    == Choice { ..russian, script_fit: :different }
}

test "a later preference's own language beats an earlier one's parent" {
  expect norwegian.choose(tags("nn-NO en"), tags("en nb-SJ nb-NO")) == Choice {
    tag: parse("en"),
    index: 0,
    preference: 1,
    script_fit: :unknown,
    in_other_language: false,
  }
}

test "a parent can put a choice in another language, but an alias can't" {
  tables = Tables.new(aliases: [("tl", "fil")], parents: [("gl", "es")])
  expect chosen(tables, "gl-ES", "en es") == "es, in another language"
  expect chosen(tables, "gl-ES en", "en es") == "en"
  expect tables.choose(tags("gl-ES en"), tags("en es"))?.preference == 1
  expect chosen(tables, "tl-PH", "en fil") == "fil"
}

test "relatives play no part in another language" {
  tables = Tables.new(parents: [("ca", "es-ES"), ("es-AD", "es-ES")])
  expect tables.choose(tags("ca-ES"), tags("es-AD es"))?.tag == parse("es")
}
