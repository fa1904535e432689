// Compares parse_locale with a plain reading of a locale name, one character at a time.

import langtag { parse, parse_locale }

type Answer = tag(Text) | no_tag | wrong_tag(Text) | wrong_encoding | wrong_modifier

const digits = "0123456789"
const alphanumerics = "abcdefghijklmnopqrstuvwxyz0123456789"

const script_modifiers: List<(Str, Str)> = [
  ("Latn", "latin latn iqtelif"),
  ("Cyrl", "cyrillic cyrl"),
  ("Deva", "devanagari"),
  ("Shaw", "shaw"),
]

// Removes the characters before the first of `stops`, and returns them.
fn read_until(edit rest: List<Char>, stops: [Char]) -> Text {
  var part = ""
  while rest.first() is some(c) and not stops.has(c) { part.push_char(rest.remove(0)) }
  part
}

fn has_only(part: Str, characters: Str) -> Bool {
  part.size >= 1 and part.bytes.all(c => characters.has(c))
}

fn model(name: Str) -> Answer {
  var rest = name.char_list()
  written = read_until(edit rest, ['.', '@'])
  var spelling: Text? = none
  if written.upper_ascii() is not "C" | "POSIX" {
    tag = parse(written) catch error { return :wrong_tag("{error}") }
    spelling = "{tag}"
  }

  if rest.first() is some('.') {
    _ = rest.remove(0)
    encoding = read_until(edit rest, ['@']).lower_ascii()
    if not has_only(encoding, "{alphanumerics}-_") { return :wrong_encoding }
  }

  var modifier = ""
  if rest.first() is some('@') {
    _ = rest.remove(0)
    modifier = read_until(edit rest, []).lower_ascii()
    if not has_only(modifier, alphanumerics) { return :wrong_modifier }
  }

  plain = spelling else return :no_tag
  if modifier == "ijekavianlatin" { return with_script(plain, "Latn", "ijekavsk") }
  for (script, modifiers) in script_modifiers {
    if modifiers.words().has(modifier) { return with_script(plain, script) }
  }

  is_variant = 5 <= modifier.size <= 8 or (modifier.size == 4 and digits.has(modifier[0]))
  if is_variant { with_variant(plain, modifier) } else { :tag(plain) }
}

// Writes the script after the language and any extended one, and leaves it to `parse` to object.
fn with_script(spelling: Str, script: Str, variant: Str? = none) -> Answer {
  var pieces = spelling.split('-').map(piece => Text(piece))
  if pieces[0] == "x" { return :wrong_modifier }
  is_extended = pieces.get(1) is some(piece) and piece.size == 3 and not digits.has(piece[0])
  pieces.insert(1 + Int(is_extended), script)
  tag = parse(pieces.join("-")) catch _ { return :wrong_modifier }
  if variant is some(last) { with_variant("{tag}", last) } else { :tag("{tag}") }
}

// Writes the variant before any extension or private use, and leaves it to `parse` to object.
fn with_variant(spelling: Str, variant: Str) -> Answer {
  var pieces = spelling.split('-').map(piece => Text(piece))
  at = pieces.find_where(piece => piece.size == 1) else pieces.size
  if at == 0 { return :wrong_modifier }
  pieces.insert(at, variant)
  tag = parse(pieces.join("-")) catch _ { return :wrong_modifier }
  :tag("{tag}")
}

fn answer(name: Str) -> Answer {
  found = parse_locale(name) catch error {
    return match error {
      :bad_tag(cause) => :wrong_tag("{cause}")
      :bad_encoding(_) => :wrong_encoding
      :bad_modifier(_, _) => :wrong_modifier
    }
  }

  if found is some(tag) { :tag("{tag}") } else { :no_tag }
}

const starts: List<Text> = [
  "", "c", "Posix", "en_US", "zh-yue", "sl_Rozaj_u_co_x_1901", "x-rozaj", "en-GB-oed", "en_US_GB",
]

const fragments: List<Text> = [
  "", ".", "@", "-", "_", " ", "é", "a", "Euro", "1901", "ROZAJ", "oxendict",
]

test "every start with up to four fragments after it is read as the model says" {
  var names: List<Text> = [each(starts)]
  for _ in 0..4 {
    names = names.flat_map(name => fragments.map(fragment => name + fragment))
  }

  expect names.first_where(name => answer(name) != model(name)) is none
}

test "each modifier that gives a script, and each that nearly does, is read as the model says" {
  listed = each(script_modifiers.flat_map(entry => entry.1.words().list()) + ["ijekavianlatin"])
  var tags = starts + ["und", "sr_Cyrl", "zh_yue_Latn_HK", "es_419", "sr_latin", "i_klingon"]
  tags += ["sr_ijekavsk", "sr_1901_u_co_x_ijekavsk", "sr_x_latn"]
  for modifier in [Text(listed), listed.upper_ascii(), "{listed}s", Text(listed[1..])] {
    for name in tags.flat_map(tag => ["{tag}@{modifier}", "{tag}.UTF-8@{modifier}"]) {
      expect answer(name) == model(name)
    }
  }
}

test "each ASCII character is allowed just where the model says" {
  c = Char(u8(each(0..128)))
  for name in ["{c}", "en{c}", "en.{c}", "en@{c}", "en@{c}abc", "C.a{c}a", "C@a{c}a"] {
    expect answer(name) == model(name)
  }
}

test "any text is read as the model says, in any part and in any case" (text: Text) {
  for name in ["{text}", "en_US.{text}", "en_US@{text}", "C.{text}@valencia"] {
    expect answer(name) == model(name)
    if answer(name) is not :wrong_tag(_) { expect answer(name.upper_ascii()) == answer(name) }
  }
}
