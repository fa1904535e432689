import langtag { LocaleError, ParseError, Tables, Tag, parse, parse_accept_language, parse_locale }
import ./helpers { tags }

fn tag_of(name: Str) -> Text? { "{try parse_locale(name)}" }

test tag_of {
  // An encoding is left off.
  "en_US.UTF-8"                 => "en-US"
  "EN_us.utf8"                  => "en-US"
  "en_US.ISO_8859-15"           => "en-US"
  "en-US"                       => "en-US"
  "eo.UTF-8"                    => "eo"
  "iw_IL.UTF-8"                 => "iw-IL"
  "en_x_a.-"                    => "en-x-a"
  "i_klingon.UTF-8"             => "tlh"

  // These modifiers give the script.
  "sr_RS.UTF-8@latin"           => "sr-Latn-RS"
  "sr@Latn"                     => "sr-Latn"
  "tt_RU@iqtelif"               => "tt-Latn-RU"
  "uz_UZ@CYRILLIC"              => "uz-Cyrl-UZ"
  "sr@cyrl"                     => "sr-Cyrl"
  "ks_IN@devanagari"            => "ks-Deva-IN"
  "en@shaw"                     => "en-Shaw"
  "sr_BA@ijekavianlatin"        => "sr-Latn-BA-ijekavsk"
  "sr_1901_x_a@ijekavianlatin"  => "sr-Latn-1901-ijekavsk-x-a"
  "sr_latin@latin"              => "sr-Latn-latin"
  "und@latin"                   => "und-Latn"

  // Another with the shape of a variant becomes the last one.
  "ca_ES@valencia"              => "ca-ES-valencia"
  "ca_ES.UTF-8@Valencia"        => "ca-ES-valencia"
  "aa_ER@saaho"                 => "aa-ER-saaho"
  "sl_IT_rozaj_x_a.UTF-8@biske" => "sl-IT-rozaj-biske-x-a"
  "de_u_co_phonebk@1901"        => "de-1901-u-co-phonebk"
  "ca_x_valencia@valencia"      => "ca-valencia-x-valencia"
  "und@valencia"                => "und-valencia"
  "i-default@basiceng"          => "en-basiceng-x-i-default"
  "en@posix"                    => "en-posix"

  // Any other is left off, even if it has the shape of another kind of piece.
  "de_DE@euro"                  => "de-DE"
  "de_DE.ISO-8859-15@EURO"      => "de-DE"
  "en@quot"                     => "en"
  "sr@ijekavian"                => "sr"
  "zh@Hant"                     => "zh"
  "es@419"                      => "es"
  "en@x"                        => "en"
  "x-a@euro"                    => "x-a"

  // C and POSIX name no language, if they're the whole tag.
  "C"                           => none
  "C.UTF-8"                     => none
  "c@euro"                      => none
  "C@latin"                     => none
  "posix"                       => none
  "POSIX.UTF-8@valencia"        => none
  "POSIX_US"                    => "posix-US"
}

fn refusal(name: Str) -> LocaleError? {
  _ = parse_locale(name) catch e { return e }
  none
}

test refusal {
  ""                                => :bad_tag(ParseError { problem: :empty, piece: "", index: 0 })
  ".UTF-8"                          => :bad_tag(ParseError { problem: :empty, piece: "", index: 0 })
  "@"                               => :bad_tag(ParseError { problem: :empty, piece: "", index: 0 })
  "en_US_GB."                       => :bad_tag(ParseError { problem: :repeated(:region), piece: "GB", index: 2 })
  "C_US"                            => :bad_tag(ParseError { problem: :not_a_language, piece: "C", index: 0 })
  "en_US."                          => :bad_encoding("")
  "C."                              => :bad_encoding("")
  "en_US.UTF 8"                     => :bad_encoding("UTF 8")
  "en_US.@"                         => :bad_encoding("")
  "en_US.UTF.8"                     => :bad_encoding("UTF.8")
  "en_US.ÜTF-8"                     => :bad_encoding("ÜTF-8")
  "en_US@"                          => :bad_modifier("", :malformed)
  "C@"                              => :bad_modifier("", :malformed)
  "de_DE@euro.UTF-8"                => :bad_modifier("euro.UTF-8", :malformed)
  "de_DE@euro@euro"                 => :bad_modifier("euro@euro", :malformed)
  "sl@rozaj-biske"                  => :bad_modifier("rozaj-biske", :malformed)
  "ca_valencia@valencia"            => :bad_modifier("valencia", :repeated)
  "sl_rozaj_biske@ROZAJ"            => :bad_modifier("ROZAJ", :repeated)
  "en-GB-oed@oxendict"              => :bad_modifier("oxendict", :repeated)
  "x-a@valencia"                    => :bad_modifier("valencia", :needs_language)

  // The lack of a language is reported first, then the script, and then the variant.
  "x-a@ijekavianlatin"              => :bad_modifier("ijekavianlatin", :needs_language)
  "sr_Latn_ijekavsk@ijekavianlatin" => :bad_modifier("ijekavianlatin", :has_script)
}

fn message(name: Str) -> Text? { "{try refusal(name)}" }

test message {
  "en_US_GB."                  => `piece 3 of the language tag, "GB", is a repeated region`
  "en_US.UTF 8"                => `the encoding "UTF 8" isn't one or more ASCII letters, digits, hyphens and underscores`
  "en_US@"                     => `the modifier "" isn't one or more ASCII letters and digits`
  "ca_valencia@Valencia"       => `the modifier "Valencia" is a repeated variant`
  "x-a@valencia"               => `the modifier "valencia" is a variant, but the tag has no language`
  "x-a@latn"                   => `the modifier "latn" gives a script, but the tag has no language`
  "sr_Cyrl_RS@latin"           => `the modifier "latin" gives a script, but the tag already has one`
  "sr_Latn@latin"              => `the modifier "latin" gives a script, but the tag already has one`
  "sr_ijekavsk@IjekavianLatin" => `the modifier "IjekavianLatin" gives a variant that the tag already has`
}

test "the other calls don't read locale names" {
  name = each("en_US.UTF-8", "ca_ES@valencia", "C")
  expect parse(name) fails ParseError { .. }
  expect parse_accept_language(name) fails :bad_tag(_)
  expect parse("POSIX").language == "posix"
}

fn locales(names: Str) -> List<Tag> { names.words().filter_map(name => parse_locale(name)) }

test "a locale's tag is ready for choosing" {
  catalan = each("ca_ES@valencia", "ca_ES.UTF-8@Valencia")
  expect Tables.new().choose(locales(catalan), tags("es ca ca-valencia"))?.tag
    == parse("ca-valencia")
  expect Tables.new(aliases: [("iw", "he")]).choose(locales("iw_IL.UTF-8"), tags("en he"))?.tag
    == parse("he")
}

test "a reader gets the script that their modifier gives" {
  tables = Tables.new(default_scripts: [("sr", "Cyrl")])
  expect tables.choose(locales("sr_RS.UTF-8@latin"), tags("sr sr-Latn"))?.tag == parse("sr-Latn")
  expect tables.choose(locales("sr_RS.UTF-8@latin"), tags("sr")) is none
}

test "a translation is in the script that its modifier gives" {
  tables = Tables.new(default_scripts: [("sr", "Cyrl")])
  serbian = locales("sr sr@ijekavianlatin sr@latin")
  expect tables.choose(locales("sr_RS.UTF-8@latin"), serbian)?.index == 2
  expect tables.choose(locales("sr_RS"), locales("sr@latin en")) is none
}

test "an alias can overrule the script that a modifier gives" {
  tables = Tables.new([("sr-Latn", "sr-Cyrl")])
  choice = tables.choose(locales("sr_RS@latin"), tags("en sr-Cyrl"))
  expect choice?.tag == parse("sr-Cyrl") and choice?.script_fit == :same
}

test "in a tag, latin is only a variant, unless an alias makes it a script" {
  tag = parse("sr-latin")
  expect tag.variants == ["latin"] and tag.script is none
  expect Tables.new([("und-latin", "und-Latn")]).canonical(tag) == parse("sr-Latn")
}
