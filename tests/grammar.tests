// Compares the parser with a plain reading of the grammar in RFC 5646, section 2.1.

import langtag { ParseError, parse }

fn has_shape(piece: Str, low: Int, high: Int, characters: Str) -> Bool {
  low <= piece.size <= high and piece.lower_ascii().bytes.all(c => characters.has(c))
}

const letters = "abcdefghijklmnopqrstuvwxyz"
const digits = "0123456789"
const both = "abcdefghijklmnopqrstuvwxyz0123456789"

// Removes the first piece if it fits.
fn accept(edit rest: List<Text>, fits: fn(Str) -> Bool) -> Text? {
  if rest.first() is some(piece) and fits(piece) { rest.remove(0).lower_ascii() } else { none }
}

// Returns the canonical spelling, or none if the pieces aren't a tag.
fn model(pieces: [Text]) -> Text? {
  var rest = copy pieces, out = List<Text>()
  if accept(edit rest, p => has_shape(p, 2, 8, letters) and p.size != 4) is some(language) {
    out.push(language)
    if accept(edit rest, p => language.size < 4 and has_shape(p, 3, 3, letters)) is some(extended) {
      out.push(extended)
    }

    if accept(edit rest, p => has_shape(p, 4, 4, letters)) is some(script) {
      out.push(script[..1].upper_ascii() + script[1..])
    }

    if accept(edit rest, p => has_shape(p, 2, 2, letters) or has_shape(p, 3, 3, digits))
        is some(region) {
      out.push(region.upper_ascii())
    }

    out.append(try model_variants(edit rest))
    out.append(try model_extensions(edit rest))
  }

  if accept(edit rest, p => p is "x" | "X") is some(marker) {
    if rest.is_empty() { return none }
    out.push(marker)
    while accept(edit rest, p => has_shape(p, 1, 8, both)) is some(piece) { out.push(piece) }
  }

  if rest.is_empty() and not out.is_empty() { out.join("-") } else { none }
}

fn is_variant(piece: Str) -> Bool {
  has_shape(piece, 5, 8, both) or (has_shape(piece, 4, 4, both) and digits.has(piece[0]))
}

fn model_variants(edit rest: List<Text>) -> List<Text>? {
  var variants = List<Text>()
  while accept(edit rest, is_variant) is some(variant) {
    if variants.has(variant) { return none }
    variants.push(variant)
  }

  variants
}

fn model_extensions(edit rest: List<Text>) -> List<Text>? {
  var extensions = List<Text>()
  while accept(edit rest, p => has_shape(p, 1, 1, both) and p is not "x" | "X") is some(key) {
    var extension = copy key
    while accept(edit rest, p => has_shape(p, 2, 8, both)) is some(piece) {
      extension.add("-{piece}")
    }

    if extension == key or extensions.any(earlier => earlier.starts_with(key)) { return none }
    extensions.push(extension)
  }

  extensions.sorted()
}

// True if the pieces are a tag, or would be with one more.
fn can_go_on(pieces: [Text]) -> Bool {
  model(pieces) is not none or model(pieces + ["more"]) is not none
}

// The reported piece is the first that no tag could have there, or else a key that's left bare by
// the end or by another key. It's said to have a bad character just when it has one.
fn is_first_fault(pieces: [Text], error: ParseError) -> Bool {
  if pieces.get(error.index) != error.piece { return false }
  is_clean = has_shape(error.piece, 0, error.piece.size, both)
  if (error.problem is :bad_character) == is_clean { return false }
  so_far = pieces[..=error.index]
  if error.problem is :nothing_follows {
    model(so_far) is none
      and can_go_on(so_far)
      and (so_far.size == pieces.size or has_shape(pieces[so_far.size], 1, 1, both))
      and (so_far.size == pieces.size or error.piece is not "x" | "X")
  } else {
    (error.index == 0 or can_go_on(pieces[..error.index])) and not can_go_on(so_far)
  }
}

fn agrees(pieces: [Text]) -> Bool {
  tag = parse(pieces.join("-")) catch e {
    return model(pieces) is none and is_first_fault(pieces, e)
  }

  model(pieces) == "{tag}" and parse("{tag}") == tag
}

const shapes: List<Text> = [
  "", "u", "A", "X", "en", "a1", "Yue", "419", "hANT", "1901", "a1b2", "Rozaj", "abcdefg8",
  "abcdefghi", "é", "?",
]

test "every sequence of up to four shapes is read as the grammar says" {
  var sequences: List<List<Text>> = [[]]
  for _ in 0..4 {
    sequences = sequences.flat_map(pieces => shapes.map(shape => pieces + [shape]))
    expect sequences.first_where(pieces => not agrees(pieces)) is none
  }
}

// Most sequences of shapes go wrong early, so these start well and go on with likelier pieces.
table Start | pieces: Str {
  bare      | "de"
  full      | "zh-cmn-Hans-CN-1901"
  private   | "x"
}

table Step      | pieces: Str {
  variant       | "1996"
  other_variant | "FONIPA"
  region        | "CH"
  calendar      | "u-ca-roc"
  transform     | "T-ja"
  numbered      | "0-zero"
  key           | "b"
  marker        | "x"
}

test "longer tags are read as the grammar says" (start: Start, steps: List<Step>) {
  text = "{start.pieces}{steps.map(step => "-{step.pieces}").join("")}"
  expect agrees(text.split('-').map(piece => Text(piece)))
}

test "any text is read as the grammar says" (text: Text) {
  // The model knows neither underscores nor the irregular tags, which parse.tests covers.
  expect agrees("en-u-{text}".replace("_", "-").split('-').map(piece => Text(piece)))
}
