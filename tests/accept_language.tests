import langtag {
  HeaderError, ParseError, parse, parse_accept_language, parse_accept_language_lossy,
}

fn preferences(header: Str) -> Text { parse_accept_language(header).map(tag => "{tag}").join(" ") }

test preferences {
  "fr-CH, fr;q=0.9, en;q=0.8, de;q=0.7, *;q=0.5" => "fr-CH fr en de"
  "en;q=0.5,zh-tw,de;q=0.75"        => "zh-TW de en"
  "sv;q=1.000, da, nb;q=1., fi;q=1" => "sv da nb fi"
  "en;q=0.09, de;q=0.1, fr;q=0.001" => "de en fr"
  " en ;\tQ=0.5 ,, de,"             => "de en"
  "en, \t ,de"                      => "en de"
  "en;q=0, de;q=0.000, fr"          => "fr"
  "*"                               => ""
  ""                                => ""
}

test "a malformed weight is reported" {
  entry =
    "en;{each("", "q=", "q=2", "q=1.001", "q=0.1234", "q=-1", "q=.5", "q=0.x", "a=1", "q=1;q=1")}"
  expect parse_accept_language("de, {entry}") fails :bad_weight(reported) and reported == entry
}

test "a weight with too many digits is reported, even if it's small" {
  expect parse_accept_language("en;q={each("0.0001", "0.1000", "00.5", "01")}") fails :bad_weight(_)
}

test "a malformed tag is reported, unless the caller asks to skip it" {
  header = "zh-TW-Hant, de;q=high, en;q=0.5, fr"
  expect parse_accept_language(header) fails :bad_tag(ParseError { piece: "Hant", .. })
  expect parse_accept_language_lossy(header) == [parse("fr"), parse("en")]
}

fn lossy_preferences(header: Str) -> Text {
  parse_accept_language_lossy(header).map(tag => "{tag}").join(" ")
}

test lossy_preferences {
  "en;q=0.5, fr;q=.8, de;q=0.8999999, it;q=0.0001"                                   => "de fr en it"
  "da;q=0.7, sv;q=0.7000000000000001, nb;q=1.0000, fi;q=1.0001, is;q=., et;q=0.0000" => "nb da sv"
  "en;q=.0000001, de;q=0.0019, fr;q=0.002, it;q=.0"                                  => "fr en de"
}

test "a weight that's further from right is still skipped" {
  weight = each(
    "",
    ".",
    "2",
    "1.1",
    "00.5",
    "01",
    "-.5",
    "+.5",
    ". 5",
    "..5",
    ".5.",
    "0.1234x",
    "0.123é",
    "1e-05",
  )
  expect lossy_preferences("en;q={weight}, de;q=0.001") == "de"
}

test "the strict call still reports a weight that's nearly right" {
  expect parse_accept_language("fr;q={each(".8", "0.8999999", "1.0000")}") fails :bad_weight(_)
}

test "an error names the entry" {
  expect "{HeaderError.bad_weight("en;q=2")}"
    == `the weight in "en;q=2" isn't from q=0 to q=1, with three decimals at most`
  expect "{HeaderError.bad_tag(ParseError { problem: :empty, piece: "", index: 1 })}"
    == `piece 2 of the language tag, "", is empty`
}

// Ways to write a weight, with what each means in thousandths.
table Quality | written: Str | weight: Int {
  absent      | ""           | 1000
  one         | ";q=1.0"     | 1000
  nearly      | "; Q=0.999"  | 999
  half        | ";q=0.5"     | 500
  padded      | " ;q=0.500 " | 500
  twentieth   | ";q=0.05"    | 50
  least       | ";q=0.001"   | 1
  zero        | ";q=0"       | 0
}

test "tags come in order of weight, and then as they were listed" (qualities: List<Quality>) {
  entries = List.filled_by(qualities.size, at => "en-x-{at}{qualities[at].written}")
  var expected = List<Text>()
  for weight in [1000, 999, 500, 50, 1] {
    for at, quality in qualities {
      if quality.weight == weight { expected.push("en-x-{at}") }
    }
  }

  expect preferences(entries.join(",")) == expected.join(" ")
  expect parse_accept_language_lossy(entries.join(", ?, de;q=2, ")).map(tag => "{tag}") == expected
}

// Returns each string of up to five decimals that's made of 0, 1 and 9, with its value in
// millionths.
fn small_decimals() -> List<(Text, Int)> {
  var all: List<(Text, Int)> = [("", 0)], latest = copy all
  for place in [100_000, 10_000, 1000, 100, 10] {
    latest = latest.flat_map(
      ((text, value)) => [0, 1, 9].map(digit => ("{text}{digit}", value + digit * place))
    )
    all.extend(latest)
  }

  all
}

test "the lossy call ranks any number from 0 to 1 by its thousandths" {
  (whole, units) = each(("", 0), ("0", 0), ("1", 1), ("2", 2))
  for (decimals, fraction) in small_decimals() {
    millionths = units * 1_000_000 + fraction
    entry = "en;q={whole}.{decimals}"
    if 0 < millionths <= 1_000_000 {
      // It ties with the same weight in RFC 9110's own form, so the first listed comes first.
      thousandths = max(millionths / 1000, 1)
      peer = "de;q={thousandths / 1000}.{(thousandths % 1000).zero_pad(3)}"
      expect lossy_preferences("{entry}, {peer}") == "en de"
      expect lossy_preferences("{peer}, {entry}") == "de en"
    } else {
      expect lossy_preferences(entry) == ""
    }
  }
}

test "a malformed entry is reported even if it would be left out" {
  expect parse_accept_language("e;q=0") fails :bad_tag(_)
  expect parse_accept_language("*;q=2") fails :bad_weight(_)
}
