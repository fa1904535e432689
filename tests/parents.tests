import langtag { TableError, TableProblem, Tables, parse }

fn refusal(parents: [(Str, Str)]) -> TableProblem? {
  aliases = [
    ("iw", "he"),
    ("no", "nb"),
    ("sh", "sr-Latn"),
    ("zh-Hant", "zh-TW"),
    ("art-lojban", "jbo"),
    ("val", "ca-valencia"),
    ("mis", "und"),
  ]
  _ = Tables.new(aliases, parents: parents) catch e { return e.problem }
  none
}

test refusal {
  // Each side is a language, with or without a region, as it's written.
  [("zh-Hant-MO", "zh-HK")]       => :has_extra_pieces
  [("zh-MO", "zh-Hant")]          => :has_extra_pieces
  [("art-lojban", "en")]          => :has_extra_pieces
  [("de-u-co-trad", "en")]        => :has_extra_pieces
  [("en", "x-pirate")]            => :has_extra_pieces
  [("und", "en")]                 => :needs_language
  [("en", "und-US")]              => :needs_language
  [("zh-yue-HK", "zh-HK")]        => none
  [("i-klingon", "en")]           => none

  // And once it's canonical.
  [("bs", "sh")]                  => :has_extra_pieces
  [("val", "es")]                 => :has_extra_pieces
  [("mis", "en")]                 => :needs_language
  [("en", "mis")]                 => :needs_language

  [("es-MX", "ES_mx")]            => :own_parent
  [("nb", "no")]                  => :own_parent
  [("he", "en"), ("iw", "fr")]    => :conflict
  [("he", "en"), ("he", "en-US")] => :conflict
  [("he", "en"), ("iw", "EN")]    => none
  [("he", "en"), ("he-IL", "fr")] => none
  [("nb", "nn"), ("nn", "nb")]    => none
}

test "an error gives the first bad entry of the parents, as it was written" {
  expect Tables.new([("iw", "he")], parents: [
    ("he", "en"),
    ("iw", "fr"),
    ("und", "en"),
  ]) fails TableError { problem: :conflict, entry: ("iw", "fr") }
  expect Tables.new(parents: [("nn", "nb"), ("EN_gb", "en--")]) fails TableError {
    problem: :malformed(_),
    entry: ("EN_gb", "en--"),
  }
}

test "parents are checked after the other tables" {
  parents = [("und", "en")]
  expect Tables.new([("en", "en")], [], parents) fails TableError { problem: :replaces_nothing, .. }
  expect Tables.new([], [("zh", "TW")], parents) fails TableError { problem: :not_a_script, .. }
  expect Tables.new([("cnr", "sr-ME")], [("cnr", "Latn")], parents) fails TableError {
    problem: :not_in_every_region,
    ..,
  }
}

test "parents change no tag's canonical form or script" {
  tables = Tables.new([], [("zh-HK", "Hant"), ("ru", "Cyrl")], [("zh-MO", "zh-HK"), ("kk", "ru")])
  tag = parse(each("zh-MO", "kk"))
  expect tables.canonical(tag) == tag
  expect tables.script_of(tag) is none
}
