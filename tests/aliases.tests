import langtag { ParseError, TableError, TableProblem, Tables, parse }
import ./helpers { refusal }
import ./old_tags { old_tags }

const aliases: List<(Str, Str)> = [
  ("iw", "he"),
  ("sh", "sr-Latn"),
  ("cnr", "sr-ME"),
  ("zh-cmn", "cmn"),
  ("cmn", "zh"),
  ("art-lojban", "jbo"),
  ("und-DD", "und-DE"),
  ("sgn-DE", "gsg"),
  ("und-Qaai", "und-Zinh"),
  ("und-heploc", "und-alalc97"),
  ("ja-hepburn-heploc", "ja-alalc97"),
  ("und-aaland", "und-AX"),
]

fn canonical(text: Str) -> Text { "{Tables.new(aliases).canonical(parse(text))}" }

test canonical {
  "IW-il"                     => "he-IL"
  "sh-BA"                     => "sr-Latn-BA"
  "sh-Cyrl"                   => "sr-Cyrl"
  "cnr"                       => "sr-ME"
  "cnr-BA"                    => "sr-BA"
  "art-lojban"                => "jbo"
  "art"                       => "art"
  "zh-cmn-Hans-CN"            => "zh-Hans-CN"
  "iw-Qaai-DD"                => "he-Zinh-DE"
  "sgn-DD"                    => "gsg"
  "dd"                        => "dd"
  "sv-aaland"                 => "sv-AX"
  "ja-Latn-hepburn-heploc"    => "ja-Latn-alalc97"
  "ru-1901-heploc-1996"       => "ru-1901-alalc97-1996"
  "ru-alalc97-heploc"         => "ru-alalc97"
  "iw-t-iw-dd-x-iw-DD-heploc" => "he-t-iw-dd-x-iw-dd-heploc"
  "x-iw"                      => "x-iw"
}

test "of two aliases that name as many pieces, the earlier is applied first" {
  expect Tables([("aa-XX", "bb"), ("aa-Latn", "cc")]).canonical(parse("aa-Latn-XX"))
    == parse("bb-Latn")
  expect Tables([("aa-Latn", "cc"), ("aa-XX", "bb")]).canonical(parse("aa-Latn-XX"))
    == parse("cc-XX")
}

test "an alias that replaces no variant puts its own first" {
  expect Tables([("aa", "bb-1901")]).canonical(parse("aa-1996")) == parse("bb-1901-1996")
}

test refusal {
  [("iw", "h")]                                        => :malformed(ParseError { problem: :not_a_language, piece: "h", index: 0 })
  [("x-pirate", "en")]                                 => :has_extra_pieces
  [("en", "en-x-pirate")]                              => :has_extra_pieces
  [("ja-JP", "ja-u-ca-japanese")]                      => :has_extra_pieces
  [("und-BU", "my-MM")]                                => :adds_language
  [("und", "und")]                                     => :replaces_nothing
  [("zh-TW", "zh-Hant-TW")]                            => :replaces_nothing
  [("iw", "he"), ("IW", "yi")]                         => :conflict
  [("iw", "he"), ("IW", "HE")]                         => none
  [("no", "nb"), ("nb", "nn"), ("nn", "no")]           => :endless
  [("aa-Latn", "bb-Latn"), ("bb-XX", "aa-XX")]         => :endless
  [("abcde-XX", "en-abcde"), ("en-abcde", "abcde-XX")] => :endless
}

test "an alias from an old tag to its modern form is accepted, and changes nothing" {
  tables = Tables.new([
    ("i-klingon", "tlh"),
    ("zh-min-nan", "nan"),
    ("EN_gb_oed", "en-GB-oxendict"),
    ("i-default", "en-x-i-default"),
    ("iw", "he"),
  ])

  alone = Tables.new([("iw", "he")])
  tags =
    ["iw", "he", "i-klingon", "nan-TW", "en-GB-oed", "en", "i-default"].map(text => parse(text))
  for tag in tags {
    expect tables.canonical(tag) == alone.canonical(tag)
    expect tables.fallbacks(tag) == alone.fallbacks(tag)
    expect tables.choose([tag], tags) == alone.choose([tag], tags)
  }
}

test "any other alias whose sides are read alike is refused" {
  entry = each(("he", "he"), ("tlh", "i-klingon"), ("i-klingon", "i-klingon"), ("tlh", "tlh"))
  expect refusal([entry]) == :replaces_nothing
  expect refusal([("i-default", "en")]) == :has_extra_pieces
}

test "left sides that differ only in the order of their variants are the same alias" {
  expect refusal([("sl-rozaj-biske", "aa"), ("sl-biske-rozaj", "bb")]) == :conflict
  expect refusal([("sl-rozaj-biske", "aa"), ("sl-biske-rozaj", "aa")]) is none
}

test "aliases that follow from each other are accepted if they can't loop" {
  expect refusal([("cc", "dd"), ("aa", "bb"), ("dd", "ee"), ("bb", "cc")]) is none

  // Nothing puts XX back.
  expect refusal([("aa-XX", "bb"), ("bb", "aa")]) is none

  // The first only keeps aa, and doesn't put it back.
  expect refusal([("aa-XX", "aa-YY"), ("aa", "bb-XX")]) is none
}

test "a loop is reported by its first entry" {
  expect Tables([("iw", "he"), ("no", "nb"), ("nb", "no")]) fails TableError {
    entry: ("no", "nb"),
    ..,
  }
}

test "aliases that no tag can go round are refused, but aren't said to loop" {
  expect Tables([("en-CA", "en-US"), ("fr-US", "fr-CA")]) fails TableError(error)
    and error.problem == :endless
    and "{error}".starts_with(`the entry from "en-CA" to "en-US" might be in a loop`)
}

test "an error names the entry" {
  error = TableError { problem: :conflict, entry: ("IW", "yi") }
  expect Tables([("iw", "he"), ("IW", "yi")]) fails TableError { entry: ("IW", "yi"), .. }
  expect "{error}" == `the entry from "IW" to "yi" contradicts another`
}

fn complaint(problem: TableProblem) -> Text {
  "{TableError { problem, entry: ("a", "b") }}".trim_prefix(`the entry from "a" to "b" `)
}

test complaint {
  :malformed(ParseError { problem: :empty, piece: "", index: 0 }) => `is malformed: piece 1 of the language tag, "", is empty`
  :has_extra_pieces    => "has a kind of piece that its table doesn't take"
  :not_a_script        => "doesn't name a script"
  :adds_language       => "can't give every language the same replacement"
  :replaces_nothing    => "doesn't replace any piece"
  :endless             => "might be in a loop, since aliases put back each other's pieces"
  :not_in_every_region => "doesn't hold in every region"
  :needs_language      => "needs a language other than und on each side"
  :own_parent          => "makes a tag its own parent"
}

// With so few pieces, aliases often overlap, follow each other and loop.
fn small_tags() -> List<Text> {
  var tags: List<Text> = ["und", "aa", "bb"]
  for choices in [["", "-Latn", "-Cyrl"], ["", "-XX", "-YY"], ["", "-1901", "-1996-1901"]] {
    tags = tags.flat_map(tag => choices.map(choice => "{tag}{choice}"))
  }

  tags
}

test "two aliases are both obeyed, and are refused only if they name the same pieces" {
  var sides = List<Text>()
  for start in ["und", "und-XX", "aa", "aa-Latn"] {
    for variants in ["1901", "1996", "1901-1996", "1996-1901", "1996-1606-1901", "1606-1901-1996"] {
      sides.push("{start}-{variants}")
    }
  }

  for first in sides {
    for second in sides {
      entries = [(first[..], "und-YY"), (second[..], "und-ZZ")]
      if refusal(entries) is some(problem) {
        expect problem == :conflict
          and Set.of(first.split('-').list()) == Set.of(second.split('-').list())
      } else {
        tables = Tables.new(entries)
        for (from, to) in entries { expect tables.canonical(parse(from)) == parse(to) }
      }
    }
  }
}

test "any table that's accepted takes every tag to a settled form" (picks: List<(u8, u8)>) {
  tags = small_tags()
  var entries = List<(Str, Str)>()
  for (from, to) in picks {
    entries.push((tags[Int(from) % tags.size], tags[Int(to) % tags.size]))
    if refusal(entries) is not none { _ = entries.pop() }
  }

  tables = Tables.new(entries)
  for (from, to) in entries {
    expect tables.canonical(parse(from)) == tables.canonical(parse(to))
  }

  for text in tags {
    settled = tables.canonical(parse(text))
    expect tables.canonical(parse("{settled}")) == settled
    expect not entries.any(entry => parse(entry.0) == settled)
    expect "{tables.canonical(parse("{text}-x-aa-latn-xx"))}" == "{settled}-x-aa-latn-xx"
  }
}

// The refusal, or else the canonical form of each tag.
fn outcome(entries: [(Str, Str)], tags: [Text]) -> Text {
  tables = Tables.new(entries) catch error { return "{error}" }
  tags.map(text => "{tables.canonical(parse(text))}").join(" ")
}

test "aliases to old tags' modern forms change no table, whether or not it's accepted" (
  picks: List<(u8, u8)>,
  added: List<(u8, u8)>,
) {
  tags: List<Text> = [
    "aa", "en", "en-GB", "en-GB-oxendict", "tlh", "i-klingon", "nan", "sfb", "und-GB",
  ]
  entries = picks.first_items(4)
    .map(((from, to)) => (tags[Int(from) % tags.size][..], tags[Int(to) % tags.size][..]))

  var more = copy entries
  for (old_tag, at) in added {
    more.insert(Int(at) % (more.size + 1), old_tags[Int(old_tag) % old_tags.size])
  }

  expect outcome(more, tags) == outcome(entries, tags)
}

test "each old tag may have an alias to its modern form, in any spelling, but not to an old tag" {
  (old_tag, modern) = each(old_tags)
  from = each(Text(old_tag), old_tag.upper_ascii().replace("-", "_"))
  to = each(Text(modern), modern.upper_ascii().replace("-", "_"))
  expect refusal([(from, to)]) is none
  expect refusal([(to, from)]) is not none and refusal([(from, from)]) is not none
}

fn pieces_only_in(text: Str, other: Str) -> List<Text> {
  text.split('-').map(piece => Text(piece)).filter(piece => not other.split('-').has(piece))
}

// The check doesn't follow any tag round, so all that it knows is that pieces are put back.
test "a refusal over loops gives a true reason, and says no more" (picks: List<(u8, u8)>) {
  tags = small_tags()
  var entries = List<(Str, Str)>()
  for (from, to) in picks {
    entries.push((tags[Int(from) % tags.size], tags[Int(to) % tags.size]))
    _ = Tables.new(entries) catch TableError(error) {
      if error.problem is :endless {
        put_back = entries.flat_map(entry => pieces_only_in(entry.1, entry.0))
        expect pieces_only_in(error.entry.0, error.entry.1).all(piece => put_back.has(piece))
        expect "{error}".contains("might be") and "{error}".contains("put back")
      }

      _ = entries.pop()
    }
  }
}
