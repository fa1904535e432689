// Reads a tag by the grammar of RFC 5646.

part of langtag

const max_piece_size = 8
const private_marker = "x"
const separators = ascii_set("-_")

// The kinds of piece, in the order that a tag has them.
pub table Kind      | label: Str {
  language          | "language"
  extended_language | "extended language"
  script            | "script"
  region            | "region"
  variant           | "variant"
  extension         | "extension"
}

pub type Problem =
  | empty
  | bad_character    // It has something other than ASCII letters and digits.
  | too_long         // It has more than eight characters.
  | not_a_language   // It's the first piece, where the language belongs.
  | unrecognized     // No kind of piece has its shape.
  | nothing_follows  // It's an extension's key or the marker x, with no pieces of its own.
  | repeated(Kind)
  | out_of_order(Kind)

// The first piece that's wrong, as it was written, and its position among the pieces, from 0.
pub data ParseError { problem: Problem, piece: Text, index: Size }

ParseError is Shown {
  fn text(self) -> Text {
    complaint = match @problem {
      :empty => "is empty"
      :bad_character => "has a character that isn't an ASCII letter or digit"
      :too_long => "is longer than {max_piece_size} characters"
      :not_a_language => "isn't a language"
      :unrecognized => "isn't a script, a region or a variant"
      :nothing_follows => "needs a piece of its own after it"
      :repeated(kind) => "is a repeated {kind.label}"
      :out_of_order(kind) => "is out of order, since the {kind.label} comes earlier"
    }

    "piece {@index + 1} of the language tag, \"{@piece}\", {complaint}"
  }
}

// A problem in the lower-case pieces, which `parse` turns into a ParseError.
data Fault { problem: Problem, index: Size }

// Reads a tag in any case. An underscore counts as a hyphen, as in the file name en_US.
pub fn parse(text: Str) -> Tag fails ParseError {
  claim never panics
  claim terminates
  claim if succeeds {
    result.extensions.is_sorted_by(extension => extension.key[..])
  }

  // No piece is dropped, added or moved, except that the extensions are sorted.
  claim if succeeds {
    result.is_well_formed() and (is_irregular(text) or spells(text, result))
  }

  // Each spelling of a well-formed tag is read as that tag.
  claim every tag: Tag {
    if tag.is_well_formed() and spells(text, tag) { succeeds and result == tag }
  } by {
    spelling_is_accepted(text, tag)
    if succeeds { spelling_is_unique(text, tag, result) }
  }

  claim if is_irregular(text) { succeeds }

  // The private use is exactly what comes after the first x.
  spec given = pieces_of(text)
  claim if succeeds and not is_irregular(text) {
    if given.find("x") is some(at) {
      result.private_use == given[at + 1..]
    } else {
      result.private_use.is_empty()
    }
  }

  as_written = read_tag(split_pieces(text)) catch fault {
    written = text.split_in(separators)
    piece = written.get(fault.index) else panic("a fault is in one of the text's own pieces")
    fail ParseError { problem: fault.problem, piece, index: fault.index }
  }

  with_sorted_extensions(as_written)
}

fn split_pieces(text: Str) -> List<Text> {
  claim not result.is_empty() and every piece in result { is_lower(piece) }
  claim is_irregular(text) or result == pieces_of(text)
  claim if is_irregular(text) {
    are_tag_pieces(result)
  } else {
    result.size == text.bytes.count(c => separators.has(c)) + 1
  }

  spelling = normalized(text)
  proof separators_are_counted(text)
  proof if modern_form(spelling) is some(modern) { modern_is_accepted(spelling, modern) }
  (modern_form(spelling) else spelling).split('-').map(piece => Text(piece))
}

// The text in lower case, with hyphens for its underscores.
fn normalized(text: Str) -> Text { text.lower_ascii().replace("_", "-") }

fn with_sorted_extensions(take tag: Tag) -> Tag {
  proved require tag.has_valid_parts()
  claim result == Tag { ..tag, extensions: result.extensions }
  claim is_permutation(tag.extensions, result.extensions) and result.is_well_formed()

  Tag { ..tag, extensions: tag.extensions.sorted_by(extension => extension.key[..]) }
}

// Leaves the extensions in the order that they were written.
fn read_tag(pieces: [Text]) -> Tag fails Fault {
  proved require not pieces.is_empty()
  proved require every piece in pieces { is_lower(piece) }
  claim if succeeds {
    result.has_valid_parts() and result.pieces(result.extensions) == pieces
  }

  claim if are_tag_pieces(pieces) { succeeds }
  claim if fails fault { fault.index < pieces.size }

  // The private pieces are exactly those after the first marker, and the rest of the tag is what
  // it would be without them.
  claim if succeeds {
    if pieces.find("x") is some(at) {
      result.private_use == pieces[at + 1..]
        and read_public(pieces[..at]) returns public
        and result == Tag { ..public, private_use: result.private_use }
    } else {
      result.private_use.is_empty()
    }
  }

  marker = pieces.find(private_marker) else return read_public(pieces)
  public = read_public(pieces[..marker])
  Tag { ..public, private_use: read_run(pieces, marker, pieces.size - marker - 1) }
}

// Reads all that comes before the private-use marker.
fn read_public(pieces: [Text]) -> Tag fails Fault {
  proved require every piece in pieces { is_lower(piece) }
  proved require not pieces.has("x")
  claim if pieces.is_empty() { succeeds and result == Tag {} }
  claim if succeeds and not pieces.is_empty() {
    result.has_valid_core()
      and are_extensions(result.extensions)
      and result.leading_pieces() + extension_pieces(result.extensions) == pieces
  }

  claim if succeeds { result.private_use.is_empty() }
  claim if are_public_pieces(pieces) { succeeds }
  claim if fails fault { fault.index < pieces.size }

  if pieces.is_empty() { return Tag {} }

  // The first piece has to be a language, so it's never taken for an extension's key.
  first_key = 1 + count_until_key(pieces[1..])
  core = read_core(pieces[..first_key])
  Tag { ..core, extensions: read_extensions(pieces, first_key) }
}

fn count_until_key(pieces: [Text]) -> Size {
  pieces.find_where(piece => is_key(piece)) else pieces.size
}

// Any other character is a fault in its own piece, and doesn't start an extension.
fn is_key(piece: Str) -> Bool {
  piece.size == 1 and (piece[0].is_letter() or piece[0].is_digit())
}

// Reads the language, script, region and variants.
fn read_core(pieces: [Text]) -> Tag fails Fault {
  require not pieces.is_empty()
  proved require every piece in pieces { is_lower(piece) }
  claim if succeeds {
    result.has_valid_core() and result.leading_pieces() == pieces
  }

  claim if succeeds {
    result.extensions.is_empty() and result.private_use.is_empty()
  }

  claim if are_core_pieces(pieces) { succeeds }
  claim if fails fault { fault.index < pieces.size }

  language = pieces[0]
  check_characters(language, 0)
  if not is_language(language) { fail Fault { problem: :not_a_language, index: 0 } }

  var tag = Tag { language }, latest = Kind.language, variants = Set<Text>()
  for index in 1..pieces.size {
    spec so_far = Tag { ..tag, variants: variants.keys() }

    invariant so_far.has_valid_core()
    invariant so_far.leading_pieces() == pieces[..index]
    invariant tag.extensions.is_empty() and tag.private_use.is_empty()
    invariant if Int(latest) < Int(Kind.variant) { variants.is_empty() }
    invariant if Int(latest) < Int(Kind.region) { tag.region is none }
    invariant if Int(latest) < Int(Kind.script) { tag.script is none }
    invariant Int(latest) == if index == 1 { 0 } else { place_of(pieces[index - 1], language) }
    invariant if latest is :language { tag.language == language }

    piece = pieces[index]
    check_characters(piece, index)
    kind = kind_of(piece, language) else fail Fault { problem: :unrecognized, index }
    is_repeated = match kind {
      :extended_language => tag.language != language
      :script => tag.script is not none
      :region => tag.region is not none
      else => variants.has(piece)
    }

    if is_repeated { fail Fault { problem: :repeated(kind), index } }
    if Int(kind) < Int(latest) { fail Fault { problem: :out_of_order(kind), index } }
    latest = kind

    match kind {
      :extended_language => tag.language = "{language}-{piece}"
      :script => tag.script = title_case(piece)
      :region => tag.region = piece.upper_ascii()
      else => variants.add(piece)
    }
  }

  Tag { ..tag, variants: variants.keys() }
}

// Reads the extensions from `start` on. Each lone letter or digit is the key of a new one.
fn read_extensions(pieces: [Text], start: Size) -> List<Extension> fails Fault {
  proved require every piece in pieces { is_lower(piece) }
  proved require not pieces.has("x") and start <= pieces.size
  proved require start == pieces.size or (is_word(pieces[start], 1) and pieces[start].size == 1)
  claim if succeeds {
    are_extensions(result) and extension_pieces(result) == pieces[start..]
  }

  claim if are_extension_pieces(pieces[start..]) { succeeds }
  claim if fails fault { fault.index < pieces.size }

  var extensions = List<Extension>(), index = start
  while index < pieces.size {
    // The next piece, if there is one, is a key.
    invariant start <= index <= pieces.size
    invariant index == pieces.size or is_key(pieces[index])

    // The extensions so far are valid, and have exactly the pieces that have been read.
    invariant are_extensions(extensions) and extension_pieces(extensions) == pieces[start..index]
    invariant every extension in extensions { pieces[start..index].has(extension.key) }

    key = pieces[index]
    if extensions.any(earlier => earlier.key == key) {
      fail Fault { problem: :repeated(:extension), index }
    }

    count = count_until_key(pieces[index + 1..])
    extensions.push(Extension { key, pieces: read_run(pieces, index, count) })
    index += 1 + count
  }

  extensions
}

// Returns the `count` pieces that belong to the key or marker at `index`.
fn read_run(pieces: [Text], index: Size, count: Size) -> List<Text> fails Fault {
  require index + count < pieces.size
  proved require every piece in pieces { is_lower(piece) }
  claim if fails fault { fault.index < pieces.size }
  claim succeeds == (count > 0 and are_words(pieces[index + 1..index + 1 + count], 1))
  claim if succeeds { result == pieces[index + 1..index + 1 + count] }

  if count == 0 { fail Fault { problem: :nothing_follows, index } }
  for at in index + 1..=index + count { check_characters(pieces[at], at) }
  copy pieces[index + 1..index + 1 + count]
}

// Checks what every piece has to be, wherever it stands.
fn check_characters(piece: Str, index: Size) fails Fault {
  proved require is_lower(piece)
  claim succeeds == is_word(piece, 1)
  claim if fails fault { fault.index == index }

  if piece.is_empty() { fail Fault { problem: :empty, index } }
  if not piece.bytes.all(c => c.is_letter() or c.is_digit()) {
    fail Fault { problem: :bad_character, index }
  }

  if piece.size > max_piece_size { fail Fault { problem: :too_long, index } }
}

// RFC 5646 reserves four letters for languages, but has none. Accepting them would read the
// misordered Hant-zh as the language "hant" in the region ZH.
fn is_language(piece: Str) -> Bool { is_letters(piece) and piece.size is 2 | 3 | 5..=8 }

// Classifies a piece that comes after the language.
fn kind_of(piece: Str, language: Str) -> Kind? {
  proved require is_word(piece, 1)
  claim (if result is some(kind) { Int(kind) } else { 0 }) == place_of(piece, language)

  match piece.size {
    2 if is_letters(piece) => :region
    3 if piece.bytes.all(c => c.is_digit()) => :region
    3 if is_letters(piece) and language.size <= 3 => :extended_language
    4 if is_letters(piece) => :script
    _ if has_variant_shape(piece) => :variant
    else => none
  }
}

// The piece has to be made of letters and digits.
fn has_variant_shape(piece: Str) -> Bool {
  piece.size is 5..=8 or (piece.size == 4 and piece[0].is_digit())
}

fn is_letters(piece: Str) -> Bool { piece.bytes.all(c => c.is_letter()) }

fn title_case(word: Str) -> Text {
  claim never panics
  claim if word.size == 4 and is_run(word.bytes.lower_ascii(), 'a', 'z') {
    is_script(result) and result.bytes.lower_ascii() == word.bytes.lower_ascii()
  }

  initial = word.first_bytes(1)
  initial.upper_ascii() + word[initial.size..].lower_ascii()
}

// Tags that differ only in case are read as the same Tag, or else both are refused.
pub proof fn case_is_ignored(a: Str, b: Str) {
  require fits(a), fits(b), a.lower_ascii() == b.lower_ascii()

  claim if parse(a) returns tag { parse(b) == tag }
}

// If one text is read as a tag, so is any other that has its extensions in another order.
pub proof fn extension_order_is_ignored(a: Str, b: Str, order: [Extension]) {
  require fits(a), fits(b)

  claim if parse(a) returns tag
      and is_permutation(order, tag.extensions)
      and pieces_of(b) == tag.pieces(order) {
    parse(b) == tag
  }
}

// The rest of a tag is what it would be if its text ended before the first x.
pub proof fn private_use_changes_nothing_else(text: Str, public: Str) {
  require fits(text), fits(public)
  require pieces_of(text).find("x") is some(at) and pieces_of(public) == pieces_of(text)[..at]

  claim if parse(text) returns tag { parse(public) == Tag { ..tag, private_use: [] } }

  if is_irregular(text) { irregular_is_refused(text.lower_ascii().replace("_", "-")) }
  if parse(text) returns tag { public_part_is_spelled(text, public, tag) }
}
