import langtag { Choice, ScriptFit, Tables, parse, parse_accept_language }
import ./helpers { chosen, tags }
import ./sample_tables { sample }

test chosen {
  // The closest fallback wins.
  sample, "en-GB", "en en-US en-GB"                        => "en-GB"
  sample, "en-GB", "en-US en"                              => "en"
  sample, "en-US", "en-Latn-US en-US"                      => "en-US"
  sample, "ca-ES-valencia", "ca ca-valencia"               => "ca-valencia"
  sample, "de-u-co-phonebk", "de de-u-co-phonebk"          => "de-u-co-phonebk"

  // Aliases apply to both lists.
  sample, "iw-IL", "en he"                                 => "he"
  sample, "he", "en iw"                                    => "iw"
  sample, "sh", "sr sr-Latn"                               => "sr-Latn"

  // The earliest preference decides the language, and later ones can narrow it.
  sample, "fr-CA en", "en fr"                              => "fr"
  sample, "ja en", "fr en"                                 => "en"
  sample, "en-GB fr", "fr en-US"                           => "en-US"
  sample, "en-GB fr en-AU", "fr en-US en-AU"               => "en-AU"

  // Among other forms, the reader's region comes first, then the plainest, then the first listed.
  sample, "pt", "pt-PT pt-BR"                              => "pt-PT"
  sample, "de-CH", "de-DE de-CH-1996"                      => "de-CH-1996"
  sample, "en", "en-fonipa en-t-ja en-US"                  => "en-US"
  sample, "fr", "fr-Brai fr-FR"                            => "fr-FR"

  // A variant, an extension or a script that the reader asked for doesn't count against a form.
  sample, "de-1996", "de-AT-1901 de-CH-1996"               => "de-CH-1996"
  sample, "de-u-co-trad", "de-AT-u-co-eor de-CH-u-co-trad" => "de-CH-u-co-trad"
  sample, "en-GB", "en-Latn-US en-AU"                      => "en-Latn-US"

  // Scripts.
  sample, "zh-TW", "zh zh-Hant"                            => "zh-Hant"
  sample, "zh-Hant", "zh-CN zh-TW"                         => "zh-TW"
  sample, "zh-HK", "zh zh-TW"                              => "zh-TW"
  sample, "zh-TW", "zh zh-CN zh-Hans-TW"                   => none
  sample, "zh-TW en", "zh en"                              => "en"
  sample, "sr-ME", "sr sr-RS"                              => none
  sample, "uz-Cyrl", "uz uz-Cyrl-UZ"                       => "uz-Cyrl-UZ"
  sample, "uz-Cyrl", "uz-Latn uz"                          => "uz"

  // A private translation is only for a reader who asks for it.
  sample, "en", "en-x-pirate"                              => none
  sample, "en-x-ninja", "en-x-pirate en"                   => "en"
  sample, "en-US-x-pirate", "en en-x-pirate"               => "en-x-pirate"
  sample, "x-pirate", "en x-ninja x-pirate"                => "x-pirate"
  sample, "x-en", "en"                                     => none
  sample, "zh-x-Hant", "zh-Hant zh-Hans"                   => "zh-Hans"

  sample, "", "en"                                         => none
  sample, "en", ""                                         => none
  sample, "und", "en"                                      => none
}

test "a choice says where it came from" {
  expect sample.choose(tags("ja he-IL"), tags("en fr iw"))
    == Choice { tag: parse("iw"), index: 2, preference: 1, script_fit: :same }
  expect Tables.new().choose(tags("zh-Hant"), tags("zh"))?.script_fit == :unknown
}

test "another script is used if it's allowed, but only when there's nothing better" {
  expect sample.choose(tags("zh-TW en"), tags("en zh"), allow_other_scripts: true)
    == Choice { tag: parse("zh"), index: 1, preference: 0, script_fit: :different }
  expect sample.choose(tags("zh-TW"), tags("zh zh-HK"), allow_other_scripts: true)?.index == 1
}

test "a fallback in another script beats a relative in that script" {
  expect sample.choose(tags("zh-TW"), tags("zh-CN zh"), allow_other_scripts: true)?.tag
    == parse("zh")
}

test "a later preference's fallback in another script counts only if that's allowed" {
  allow = each(false, true)
  choice = sample.choose(tags("zh-HK zh-Hans-TW"), tags("zh-Hant-MO zh-TW"), allow)
  expect choice?.tag == parse(if allow { "zh-TW" } else { "zh-Hant-MO" })
}

test "choosing counts fallbacks of up to eight variants" {
  eight = "de-1901-1902-1903-1904-1905-1906-1907-1908"
  expect chosen(sample, "{eight}-1909-1910", "de {eight}-1909 {eight}") == eight
}

const old_names: Tables = Tables.new(
  aliases: [("mo", "ro"), ("und-BU", "und-MM"), ("zh-Hant", "zh-TW")],
  parents: [("ro-MD", "ro-RO"), ("ro-UA", "ro-RO"), ("gag", "ro")],
)

test chosen {
  // Of those with the same canonical tag, the one that's written as the preference is comes first.
  old_names, "ro", "mo ro"                    => "ro"
  old_names, "mo", "ro mo"                    => "mo"
  old_names, "my-MM", "my-BU my-MM"           => "my-MM"
  old_names, "ja mo ro", "ro mo"              => "mo"

  // Then one whose language is, and then the first listed.
  old_names, "ro-RO", "mo ro"                 => "ro"
  old_names, "mo-MD", "ro mo"                 => "mo"
  old_names, "ro-MM", "mo-MM ro-BU"           => "ro-BU"
  old_names, "ro-MD", "ro mo-UA ro-UA"        => "ro-UA"
  old_names, "my", "my-BU my-MM"              => "my-BU"
  old_names, "gag", "mo ro"                   => "mo, in another language"

  // Spelling doesn't pick among different tags, or outweigh a script that fits better.
  old_names, "ro-MD", "ro mo-MD"              => "mo-MD"
  old_names, "ro", "mo-MD ro-UA"              => "mo-MD"
  old_names, "zh-Hant-US", "zh-US zh-Hant-US" => "zh-Hant-US"
}

fn for_header(header: Str, allow_other_scripts: Bool) -> (Text, Int, ScriptFit)? {
  tables = Tables.new(default_scripts: [("zh", "Hans"), ("zh-TW", "Hant")])
  choice = try tables.choose(parse_accept_language(header), tags("en zh-Hans"), allow_other_scripts)
  ("{choice.tag}", choice.preference, choice.script_fit)
}

test for_header {
  // A language alone is in the script of an earlier preference.
  "zh-TW,zh;q=0.9,en-US;q=0.8,en;q=0.7", false => ("en", 2, :unknown)
  "zh-TW,zh;q=0.9,en-US;q=0.8,en;q=0.7", true  => ("zh-Hans", 0, :different)
  "zh-TW,zh", false                            => none
  "zh;q=0.5,fr;q=0.8,zh-TW", false             => none

  // A later preference has no say, and a tag with anything more keeps its own script.
  "zh,zh-TW", false                            => ("zh-Hans", 0, :same)
  "zh-TW,zh-CN,en", false                      => ("zh-Hans", 1, :same)
  "zh-TW,zh-Hans,en", false                    => ("zh-Hans", 1, :same)
  "zh-TW,zh-pinyin", false                     => ("zh-Hans", 1, :same)
  "zh-TW,zh-u-co-stroke", false                => ("zh-Hans", 1, :same)
  "zh-TW,zh-x-a", false                        => ("zh-Hans", 1, :same)
}

test "a language alone takes a script even if it has no default" {
  preferences = tags("sr-Latn sr en")
  expect Tables.new().choose(preferences, tags("sr-Cyrl en"))?.tag == parse("en")
  expect Tables.new().choose(preferences, tags("sr en"))
    == Choice { tag: parse("sr"), index: 0, preference: 0, script_fit: :unknown }
}

test "a language alone keeps the script that it takes in the other languages of its line" {
  tables = Tables.new(default_scripts: [("sr", "Cyrl")], parents: [("sr", "ru"), ("sr-ME", "hr")])
  expect tables.choose(tags("sr-Latn sr"), tags("ru-Cyrl")) is none

  // The line of sr-ME doesn't reach ru, so here the language alone decides.
  russian = tags("ru-Cyrl ru-Latn")
  expect tables.choose(tags("sr-ME-x-a sr-Latn-ME sr-Cyrl-ME sr"), russian)?.index == 0
  expect tables.choose(tags("sr-Latn-ME sr-Cyrl-ME sr"), russian) == Choice {
    tag: parse("ru-Latn"),
    index: 1,
    preference: 2,
    script_fit: :same,
    in_other_language: true,
  }

  allowed = tables.choose(tags("sr-Latn-ME sr"), russian, allow_other_scripts: true)
  expect allowed?.index == 0 and allowed?.script_fit == :same
}

test "a language has to be alone both as it's written and once it's canonical" {
  tables = Tables.new([("iw", "he"), ("sh", "sr-Latn"), ("sgn-BR", "bzs")])
  expect tables.choose(tags(each("he-Latn iw", "iw-Latn he")), tags("he-Hebr")) is none
  expect tables.choose(tags("sr-Cyrl sh"), tags("sr-Latn"))?.preference == 1
  expect tables.choose(tags("bzs-Latn sgn-BR"), tags("bzs-Sgnw"))?.preference == 1
}

test "an extended language alone takes a script only from the same extended language" {
  expect Tables.new().choose(tags("zh-yue-Hant zh-yue"), tags("zh-yue-Hans")) is none
  expect Tables.new().choose(tags("zh-Hant zh-yue"), tags("zh-yue-Hans"))
    == Choice { tag: parse("zh-yue-Hans"), index: 0, preference: 1, script_fit: :unknown }
}

// What each tag means under the sample tables, written out by hand.
table Known   | written: Str | language: Str | script: Str | private: Str {
  zh          | "zh"         | "zh"          | "Hans"      | ""
  zh_tw       | "zh-TW"      | "zh"          | "Hant"      | ""
  zh_hant     | "zh-Hant"    | "zh"          | "Hant"      | ""
  zh_hans_tw  | "zh-Hans-TW" | "zh"          | "Hans"      | ""
  zh_private  | "zh-x-hant"  | "zh"          | "Hans"      | "hant"
  sr          | "sr-YU"      | "sr"          | "Cyrl"      | ""
  sr_me       | "sr-ME"      | "sr"          | "Latn"      | ""
  sh          | "sh"         | "sr"          | "Latn"      | ""
  pa          | "pa"         | "pa"          | ""          | ""
  pa_pk       | "pa-PK"      | "pa"          | "Arab"      | ""
  pa_guru     | "pa-Guru"    | "pa"          | "Guru"      | ""
  all_private | "x-hant"     | ""            | ""          | "hant"
}

// The script of the preference at a position.
fn script_at(preferences: [Known], at: Int, allow_other_scripts: Bool) -> Str {
  reader = preferences[at]
  if allow_other_scripts or reader is not :zh | :pa { return reader.script }
  preferences[..at].first_where(
    known => known.language == reader.language and known.script != ""
  )?.script else reader.script
}

fn is_readable(
  preferences: [Known],
  at: Int,
  translation: Known,
  allow_other_scripts: Bool,
) -> Bool {
  reader = preferences[at]
  script = script_at(preferences, at, allow_other_scripts)
  differ = script != "" and translation.script != "" and script != translation.script
  reader.language == translation.language
    and (allow_other_scripts or not differ)
    and (translation.private == "" or translation.private == reader.private)
}

test "a choice agrees with what the tags mean" (
  preferences: List<Known>,
  available: List<Known>,
  allow: Bool,
) {
  choice = sample.choose(
    preferences.map(known => parse(known.written)),
    available.map(known => parse(known.written)),
    allow,
  )

  expect choice?.preference
    == List
      .filled_by(
        preferences.size,
        at => available.any(known => is_readable(preferences, at, known, allow)),
      )
      .find(true)
  if choice is some(made) {
    reader = preferences[made.preference]
    given = available[made.index]
    expect is_readable(preferences, made.preference, given, allow)
    if available.has(reader) { expect given == reader }
    if reader.script != ""
        and available.any(
          known => is_readable(preferences, made.preference, known, allow)
            and known.script == reader.script
        ) {
      expect given.script == reader.script and made.script_fit == :same
    }
  }
}
