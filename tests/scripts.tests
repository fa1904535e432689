import langtag { TableProblem, Tables, parse }
import ./sample { sample_tables }

fn script_of(text: Str) -> Text? { sample_tables().script_of(parse(text)) }

test script_of {
  "zh"           => "Hans"
  "zh-SG"        => "Hans"
  "zh-TW"        => "Hant"
  "zh-Hans-TW"   => "Hans"
  "zh-x-Hant-TW" => "Hans"
  "zh-t-zh-Hant" => "Hans"
  "he"           => "Hebr"
  "sh"           => "Latn"
  "sr"           => "Cyrl"
  "qaa"          => "Zinh"
  "pa-PK"        => "Arab"
  "pa"           => none
  "x-en"         => none
}

fn refusal(default_scripts: [(Str, Str)]) -> TableProblem? {
  aliases = [
    ("iw", "he"),
    ("sh", "sr-Latn"),
    ("und-Zzzz", "und"),
    ("art-lojban", "jbo"),
    ("val", "ca-valencia"),
  ]
  _ = Tables.new(aliases, default_scripts) catch e { return e.problem }
  none
}

test refusal {
  [("zh-Hant", "Hant")]            => :has_extra_pieces
  [("de-1901", "Latf")]            => :has_extra_pieces
  [("art-lojban", "Latn")]         => :has_extra_pieces
  [("val", "Latn")]                => :has_extra_pieces
  [("x-pirate", "Latn")]           => :has_extra_pieces
  [("zh", "TW")]                   => :not_a_script
  [("zh", "Hanst")]                => :not_a_script
  [("zh", "1901")]                 => :not_a_script
  [("zh", "Zzzz")]                 => :not_a_script
  [("zh", "Hans"), ("ZH", "Hant")] => :conflict
  [("he", "Hebr"), ("iw", "Latn")] => :conflict
  [("sh", "Cyrl")]                 => :conflict
  [("he", "Hebr"), ("iw", "HEBR")] => none
}
