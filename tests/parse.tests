import langtag { Extension, Problem, parse }
import ./old_tags { old_tags }

test "each piece is classified by its length, characters and position" {
  tag = parse("sl-Latn-IT-rozaj-1994")
  expect tag.language == "sl" and tag.script == "Latn" and tag.region == "IT"
  expect tag.variants == ["rozaj", "1994"]

  expect parse("es-419").region == "419" and parse("es-419").script is none
  expect parse("zh-Hant").region is none
  expect parse("zh-yue-HK").language == "zh-yue"
}

test "the pieces of an extension aren't classified" {
  tag = parse("en-u-ca-gregory-A-Hant-TW")
  expect tag.script is none and tag.region is none and tag.variants.is_empty()
  expect tag.extensions == [
    Extension { key: "a", pieces: ["hant", "tw"] },
    Extension { key: "u", pieces: ["ca", "gregory"] },
  ]
}

test "everything after the private-use marker stays private" {
  tag = parse("en-X-Hant-TW-u-ca-a-x-x")
  expect tag.private_use == ["hant", "tw", "u", "ca", "a", "x", "x"]
  expect tag.script is none and tag.region is none and tag.extensions.is_empty()

  expect parse("x-en-US").language is none and parse("x-en-US").private_use == ["en", "us"]
}

fn spelling(text: Str) -> Text { "{parse(text)}" }

test spelling {
  "EN"                  => "en"
  "zH-hANT-tw"          => "zh-Hant-TW"
  "ZH-CMN-HANS-CN"      => "zh-cmn-Hans-CN"
  "de-ch-1901"          => "de-CH-1901"
  "SL-ROZAJ-BISKE"      => "sl-rozaj-biske"
  "pt_br"               => "pt-BR"
  "English-latn"        => "english-Latn"
  "en-Z-zz-B-bb-0-00"   => "en-0-00-b-bb-z-zz"
  "en-z-zz-x-b-bb-a-aa" => "en-z-zz-x-b-bb-a-aa"
  "en-u-nu-latn-ca-roc" => "en-u-nu-latn-ca-roc"
  "en-a-bbb-b-bbb-bbb"  => "en-a-bbb-b-bbb-bbb"
  "X-Pirate"            => "x-pirate"
}

fn refusal(text: Str) -> (Problem, Text, Int)? {
  _ = parse(text) catch e { return (e.problem, e.piece, e.index) }
  none
}

test refusal {
  ""                    => (:empty, "", 0)
  "en-"                 => (:empty, "", 1)
  "en--US"              => (:empty, "", 1)
  " en"                 => (:bad_character, " en", 0)
  "en-ÜS"               => (:bad_character, "ÜS", 1)
  "en_US.UTF-8"         => (:bad_character, "US.UTF", 1)
  "en-abcdefghi"        => (:too_long, "abcdefghi", 1)
  "Hant-zh"             => (:not_a_language, "Hant", 0)
  "419"                 => (:not_a_language, "419", 0)
  "a-DE"                => (:not_a_language, "a", 0)
  "en-12"               => (:unrecognized, "12", 1)
  "en-a1b2"             => (:unrecognized, "a1b2", 1)
  "english-usa"         => (:unrecognized, "usa", 1)
  "zh-yue-cmn"          => (:repeated(:extended_language), "cmn", 2)
  "zh-Hant-TW-Hans"     => (:repeated(:script), "Hans", 3)
  "de-419-DE"           => (:repeated(:region), "DE", 2)
  "sl-rozaj-1994-ROZAJ" => (:repeated(:variant), "ROZAJ", 3)
  "zh-Hant-yue"         => (:out_of_order(:extended_language), "yue", 2)
  "zh-TW-Hant"          => (:out_of_order(:script), "Hant", 2)
  "de-1901-CH"          => (:out_of_order(:region), "CH", 2)
  "en-a-bbb-A-ccc"      => (:repeated(:extension), "A", 3)
  "en-a"                => (:nothing_follows, "a", 1)
  "en-a-b-cc"           => (:nothing_follows, "a", 1)
  "en-a-x-cc"           => (:nothing_follows, "a", 1)
  "en-x"                => (:nothing_follows, "x", 1)
  "x"                   => (:nothing_follows, "x", 0)
  "en-*-cc"             => (:bad_character, "*", 1)
  "en-u-?"              => (:bad_character, "?", 2)
  "en-u-é"              => (:bad_character, "é", 2)
  "en-a-?-bb"           => (:bad_character, "?", 2)
  "en-u-a-bb"           => (:nothing_follows, "u", 1)
  "en-u-ca-"            => (:empty, "", 3)
  "en-x-abcdefghi"      => (:too_long, "abcdefghi", 2)
  "zh-TW-Hant-?"        => (:out_of_order(:script), "Hant", 2)
}

fn message(text: Str) -> Text {
  spelling(text) catch e { "{e}" }
}

test message {
  "en-"          => `piece 2 of the language tag, "", is empty`
  "e!"           => `piece 1 of the language tag, "e!", has a character that isn't an ASCII letter or digit`
  "en-Australia" => `piece 2 of the language tag, "Australia", is longer than 8 characters`
  "Hant"         => `piece 1 of the language tag, "Hant", isn't a language`
  "en-12"        => `piece 2 of the language tag, "12", isn't a script, a region or a variant`
  "en-u"         => `piece 2 of the language tag, "u", needs a piece of its own after it`
  "en-US-GB"     => `piece 3 of the language tag, "GB", is a repeated region`
  "zh-TW-Hant"   => `piece 3 of the language tag, "Hant", is out of order, since the script comes earlier`
}

test "the order of extensions makes no difference" {
  extensions = ["u-ca-gregory", "a-zz-aa", "7-seven"]
  first = each(0..3)
  step = each(1, 2)
  shuffled = [0, 1, 2].map(n => extensions[(first + n * step) % 3]).join("-")
  expect spelling("de-1901-{shuffled}-x-b-a") == "de-1901-7-seven-a-zz-aa-u-ca-gregory-x-b-a"
}

test "an irregular tag is read as its modern form" {
  (written, modern) = each(old_tags)
  expect spelling(written) == modern
}

test "only a whole tag is irregular" {
  expect refusal("i-klingon-US") == (:not_a_language, "i", 0)
  expect parse("x-i-klingon").private_use == ["i", "klingon"]
}
