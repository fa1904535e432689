import langtag { Tables, parse }
import ./helpers { chain, written }
import ./sample_tables { sample }

test chain {
  sample, "fr"                           => "fr"
  sample, "en-GB"                        => "en-GB en-Latn-GB en en-Latn"
  sample, "iw-IL"                        => "he-IL he-Hebr-IL he he-Hebr"
  sample, "zh-TW"                        => "zh-TW zh-Hant-TW zh-Hant"
  sample, "zh-Hant-TW"                   => "zh-Hant-TW zh-TW zh-Hant"
  sample, "zh-Hans-TW"                   => "zh-Hans-TW zh-Hans zh"
  sample, "sh-YU"                        => "sr-Latn-RS sr-Latn"
  sample, "pa-PK"                        => "pa-PK pa-Arab-PK pa-Arab pa"
  sample, "uz-Cyrl-UZ"                   => "uz-Cyrl-UZ uz-Cyrl uz-UZ uz"
  sample, "zh-yue-HK"                    => "zh-yue-HK zh-yue"
  sample, "ca-ES-valencia"               => "ca-ES-valencia ca-ES ca-valencia ca"
  sample, "sl-rozaj-biske"               => "sl-rozaj-biske sl-rozaj sl"
  sample, "de-1901-u-co-trad-a-aa-x-b-c" => "de-1901-a-aa-u-co-trad-x-b-c de-1901-a-aa-u-co-trad de-1901 de"
  sample, "fr-x-Hant-TW"                 => "fr-x-hant-tw fr"
  sample, "x-en-US"                      => "x-en-us"
}

test "other scripts come last, if they're allowed" {
  expect written(sample.fallbacks(parse("zh-TW"), allow_other_scripts: true))
    == "zh-TW zh-Hant-TW zh-Hant zh"
  expect written(sample.fallbacks(parse("zh-Hans-TW"), allow_other_scripts: true))
    == "zh-Hans-TW zh-Hans zh zh-TW"
}

test "a form that an alias would replace is left out" {
  tables = Tables.new([("aa-Latn", "bb")], [("aa", "Latn")])
  expect written(tables.fallbacks(parse("aa-XX"))) == "aa-XX aa"
}

test "a long run of variants is cut to max_variants at once" {
  expect written(Tables.new().fallbacks(parse("de-1901-1902-1903-1904"), max_variants: 1))
    == "de-1901-1902-1903-1904 de-1901 de"
}

test "eight variants are kept unless the caller says otherwise" {
  forms = Tables.new().fallbacks(parse("de-1901-1902-1903-1904-1905-1906-1907-1908-1909-1910"))
  expect forms.map(tag => tag.variants.size) == [10, 8, 7, 6, 5, 4, 3, 2, 1, 0]
}

test "a canonical tag that an alias has put in another script is treated like any such form" {
  tables = Tables.new([("zh-Hans", "zh")], [("zh", "Hans"), ("zh-TW", "Hant")])
  expect written(tables.fallbacks(parse("zh-Hans-CN"))) == "zh-CN zh"
  expect written(tables.fallbacks(parse("zh-Hans-TW"))) == "zh"
  expect written(tables.fallbacks(parse("zh-Hans-TW"), allow_other_scripts: true)) == "zh zh-TW"
  expect Tables.new([("zh-Hant", "zh-TW")], [("zh", "Hans")]).fallbacks(parse("zh-Hant-US")) == []
}

test "forms are spelled in the reader's script, even if aliases gave the canonical tag another" {
  tables = Tables.new([("sr-Cyrl-CS", "sr-YU"), ("sr-YU", "sr-Latn-RS")])
  expect written(tables.fallbacks(parse("sr-Cyrl-CS"))) == "sr-Cyrl-RS sr-Cyrl sr-RS sr"
  expect written(tables.fallbacks(parse("sr-Cyrl-CS"), allow_other_scripts: true))
    == "sr-Cyrl-RS sr-Cyrl sr-RS sr sr-Latn-RS"
}
