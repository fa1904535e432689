import langtag { TableError, Tables, parse }
import ./helpers { refusal }
import ./sample_tables { sample }

fn script_of(text: Str) -> Text? { sample.script_of(parse(text)) }

test script_of {
  "zh"           => "Hans"
  "zh-SG"        => "Hans"
  "zh-TW"        => "Hant"
  "zh-Hans-TW"   => "Hans"
  "zh-x-Hant-TW" => "Hans"
  "zh-t-zh-Hant" => "Hans"
  "he"           => "Hebr"
  "sh"           => "Latn"
  "sr"           => "Cyrl"
  "qaa"          => "Zinh"
  "pa-PK"        => "Arab"
  "pa"           => none
  "x-en"         => none
}

const some_aliases: List<(Str, Str)> = [
  ("iw", "he"),
  ("sh", "sr-Latn"),
  ("und-Zzzz", "und"),
  ("art-lojban", "jbo"),
  ("val", "ca-valencia"),
]

test refusal {
  some_aliases, [("zh-Hant", "Hant")]            => :has_extra_pieces
  some_aliases, [("de-1901", "Latf")]            => :has_extra_pieces
  some_aliases, [("art-lojban", "Latn")]         => :has_extra_pieces
  some_aliases, [("val", "Latn")]                => :has_extra_pieces
  some_aliases, [("x-pirate", "Latn")]           => :has_extra_pieces
  some_aliases, [("zh", "TW")]                   => :not_a_script
  some_aliases, [("zh", "Hanst")]                => :not_a_script
  some_aliases, [("zh", "1901")]                 => :not_a_script
  some_aliases, [("zh", "Zzzz")]                 => :not_a_script
  some_aliases, [("zh", "Hans"), ("ZH", "Hant")] => :conflict
  some_aliases, [("he", "Hebr"), ("iw", "Latn")] => :conflict
  some_aliases, [("sh", "Cyrl")]                 => :conflict
  some_aliases, [("he", "Hebr"), ("iw", "HEBR")] => none
}

const chinese: List<(Str, Str)> = [("zh", "Hans"), ("zh-TW", "Hant")]

test "a reader keeps a script that an alias takes out of their tag" {
  (aliases, default_scripts, reader, right, wrong) = each(
    ([("zh-Hant", "zh-TW"), ("zh-Hans", "zh-CN")], chinese, "zh-Hant-US", "zh-Hant", "zh-Hans"),
    ([("zh-Hant", "zh-TW"), ("zh-Hans", "zh-CN")], [], "zh-Hant", "zh-Hant-HK", "zh-Hans"),
    ([("zh-Hans", "zh"), ("iw", "he")], chinese, "zh-Hans-TW", "zh-Hans", "zh-Hant"),
    ([("und-Hans", "und-CN"), ("iw", "he")], [], "zh-Hans-TW", "zh-Hans", "zh-Hant"),

    // Here a second alias fills the gap with the other script.
    ([("zh-Hans", "zh"), ("zh-TW", "zh-Hant")], chinese, "zh-Hans-TW", "zh-Hans", "zh-Hant"),
  )

  tables = Tables.new(aliases, default_scripts)
  expect tables.choose([parse(reader)], [parse(wrong)]) is none
  expect tables.choose([parse(wrong)], [parse(reader)]) is none
  expect tables.choose([parse(reader)], [parse(wrong), parse(right)])?.index == 1
  expect tables.script_of(parse(reader)) == parse(reader).script
  expect not tables.fallbacks(parse(reader)).has(parse(wrong))
}

test "a script is overruled by an alias that replaces it, or that takes it from every tag" {
  tables = Tables.new([("zh-Hani", "zh-Hans"), ("und-Zzzz", "und")], chinese)
  expect tables.script_of(parse("zh-Hani-TW")) == "Hans"
  expect tables.script_of(parse("zh-Zzzz-TW")) == "Hant"
}

test "a script that one alias gives isn't lost to the next" {
  aliases = [("sh", "sr-Latn"), ("sr-Latn", "sr-ME")]
  expect Tables.new(aliases, [("sr", "Cyrl")]).script_of(parse("sh-BA")) == "Latn"
  expect Tables.new(aliases, [("sh", "Latn")]).script_of(parse("sr-ME")) == "Latn"
  expect Tables.new(aliases, [("sh", "Cyrl")]) fails TableError { problem: :conflict, .. }
}

test "a tag that has lost its script is still its reader's closest translation" {
  tables = Tables.new([("zh-Hant", "zh-TW")], chinese)
  both = [parse("zh-Hant-US"), parse("zh-Hant")]
  expect tables.choose(both, both.reversed())?.tag == parse("zh-Hant-US")
}

test "a default script follows an alias that's only for its language" {
  (from, to) = each(("ur-Aran", "ur-Arab"), ("und-Aran", "und-Arab"))
  tables = Tables.new([(from, to)], [("ur", "Aran")])
  expect tables.choose([parse("ur")], [parse("ur-Aran")])?.script_fit == :same
  expect tables.fallbacks(parse("ur")) == [parse("ur"), parse("ur-Arab")]
}

test "a default script doesn't follow an alias into another language" {
  tables = Tables.new([("aa-Latn", "bb-Cyrl")], [("aa", "Latn")])
  expect tables.script_of(parse("aa")) == "Latn"
}

test "a default script follows an alias for any language, even if another would change its language" {
  tables = Tables.new([("und-Aran", "und-Arab"), ("pa-Aran", "pnb")], [("pa", "Aran")])
  expect tables.script_of(parse("pa")) == "Arab"
  expect tables.choose([parse("pa")], [parse("pa-Arab")])?.script_fit == :same
}

test "in default scripts, und means only und" {
  tables = Tables.new(default_scripts: [("und", "Latn"), ("und-TW", "Hant")])
  expect tables.script_of(parse("und-TW")) == "Hant" and tables.script_of(parse("und")) == "Latn"
  expect tables.script_of(parse(each("zh", "zh-TW"))) is none
}

test "an entry for a language is refused if it doesn't hold in every region" {
  (aliases, default_scripts) = each(
    ([("cnr", "sr-ME")], [("cnr", "Latn"), ("sr", "Cyrl")]),
    ([("cnr", "sr-ME")], [("sr", "Cyrl"), ("cnr", "Latn")]),
    ([("cnr", "sr-ME")], [("cnr", "Latn")]),
  )

  expect Tables.new(aliases, default_scripts) fails TableError(error)
    and "{error}" == `the entry from "cnr" to "Latn" doesn't hold in every region`
}

test "an entry for a language is refused even if aliases take its new region away again" {
  // aa becomes cc, but aa-YY becomes bb-YY.
  aliases = [("aa", "bb-XX"), ("bb-XX", each("cc", "cc-Latn"))]
  expect Tables.new(aliases, [("aa", "Latn")]) fails TableError { entry: ("aa", "Latn"), .. }
}

test "an alias that gives the script makes a language's entry hold" {
  tables = Tables.new([("cnr", "sr-Latn-ME")], [("cnr", "Latn"), ("sr", "Cyrl")])
  choice = tables.choose([parse("cnr-BA")], [parse("sr-Cyrl"), parse("sr-Latn")])
  expect choice?.tag == parse("sr-Latn") and choice?.script_fit == :same
}

test "an entry holds if its new language has the same script, whichever is listed first" {
  entries = each([("prs", "Arab"), ("fa", "Arab")], [("fa", "Arab"), ("prs", "Arab")])
  expect Tables.new([("prs", "fa-AF")], entries).script_of(parse("prs-IR")) == "Arab"
}

test "what has to hold in every region is the entry's script as made canonical" {
  aliases = [("cnr", "sr-ME"), ("sr-Latn-ME", "sr-Cyrl-ME")]
  expect Tables.new(aliases, [("cnr", "Latn"), ("sr", "Cyrl")]).script_of(parse("cnr-BA")) == "Cyrl"
  expect Tables.new(aliases, [("cnr", "Latn"), ("sr", "Latn")]) fails TableError {
    problem: :not_in_every_region,
    ..,
  }
}

test "an entry for one region needn't hold in others" {
  tables = Tables.new([("cnr", "sr-ME")], [("sr-ME", "Latn"), ("sr", "Cyrl")])
  expect tables.script_of(parse("cnr-BA")) == "Cyrl"
}

test "an entry has to hold in the last region that isn't named, and in none if they all are" {
  letters = "ABCDEFGHIJKLMNOPQRSTUVWXYZ".char_list()
  regions = List.filled_by(1000, number => number.zero_pad(3))
    + letters.flat_map(first => letters.map(second => "{first}{second}"))
  unnamed = each("000", "999", "AA", "GB", "ZZ", "")
  names =
    regions.filter(region => region != unnamed and region != "ME").map(region => "en-{region}")
  entries = [("cnr", "Latn")] + names.map(name => (name[..], "Latn"))

  // An alias from an old tag to its modern form names no region.
  aliases = [("cnr", "sr-ME"), ("en-GB-oed", "en-GB-oxendict")]
  if unnamed == "" {
    expect Tables.new(aliases, entries).script_of(parse("cnr")) == "Latn"
  } else {
    expect Tables.new(aliases, entries) fails TableError {
      problem: :not_in_every_region,
      entry: ("cnr", "Latn"),
    }
  }
}

test "an entry that's wrong in itself is reported before one that doesn't hold in every region" {
  expect Tables.new([("cnr", "sr-ME")], [("cnr", "Latn"), ("sr", "RS")]) fails TableError {
    problem: :not_a_script,
    ..,
  }
}
