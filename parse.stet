// Reads a tag by the grammar of RFC 5646.

part of langtag

const max_piece_size = 8

// The kinds of piece, in the order that a tag has them.
pub table Kind      | label: Str {
  language          | "language"
  extended_language | "extended language"
  script            | "script"
  region            | "region"
  variant           | "variant"
}

pub type Problem =
  | empty
  | bad_character   // It has something other than ASCII letters and digits.
  | too_long        // It has more than eight characters.
  | not_a_language  // It's the first piece, where the language belongs.
  | unrecognized    // No kind of piece has its shape.
  | repeated(Kind)
  | out_of_order(Kind)

// The first piece that's wrong, as it was written, and its position among the pieces, from 0.
pub data ParseError { problem: Problem, piece: Text, index: Size }

ParseError is Shown {
  fn text(self) -> Text {
    complaint = match @problem {
      :empty => "is empty"
      :bad_character => "has a character that isn't an ASCII letter or digit"
      :too_long => "is longer than {max_piece_size} characters"
      :not_a_language => "isn't a language"
      :unrecognized => "isn't a script, a region or a variant"
      :repeated(kind) => "is a repeated {kind.label}"
      :out_of_order(kind) => "is out of order, since the {kind.label} comes earlier"
    }

    "piece {@index + 1} of the language tag, \"{@piece}\", {complaint}"
  }
}

// A problem in the lower-case pieces, which `parse` turns into a ParseError.
data Fault { problem: Problem, index: Size }

// Reads a tag in any case. An underscore counts as a hyphen, as in the file name en_US.
pub fn parse(text: Str) -> Tag fails ParseError {
  read_tag(pieces_of(text.lower_ascii())) catch fault {
    piece = pieces_of(text).get(fault.index) else panic("case doesn't affect where text splits")
    fail ParseError { problem: fault.problem, piece, index: fault.index }
  }
}

fn pieces_of(text: Str) -> List<Text> {
  text.replace("_", "-").split('-').map(piece => Text(piece))
}

fn read_tag(pieces: [Text]) -> Tag fails Fault {
  var tag = Tag { language: "" }, latest = Kind.language, variants = Set<Text>()
  for index, piece in pieces {
    check_characters(piece, index)
    if index == 0 {
      if not is_language(piece) { fail Fault { problem: :not_a_language, index } }
      tag.language = piece
      continue
    }

    kind = kind_of(piece, pieces[0]) else fail Fault { problem: :unrecognized, index }
    is_repeated = match kind {
      :language => true
      :extended_language => tag.language.has('-')
      :script => tag.script is not none
      :region => tag.region is not none
      :variant => variants.has(piece)
    }

    if is_repeated { fail Fault { problem: :repeated(kind), index } }
    if Int(kind) < Int(latest) { fail Fault { problem: :out_of_order(kind), index } }
    latest = kind

    match kind {
      :language | :extended_language => tag.language.add("-{piece}")
      :script => tag.script = title_case(piece)
      :region => tag.region = piece.upper_ascii()
      :variant => variants.add(piece)
    }
  }

  Tag { ..tag, variants: variants.keys() }
}

// Checks what every piece has to be, wherever it stands.
fn check_characters(piece: Str, index: Size) fails Fault {
  if piece.is_empty() { fail Fault { problem: :empty, index } }
  if not piece.bytes.all(c => c.is_letter() or c.is_digit()) {
    fail Fault { problem: :bad_character, index }
  }

  if piece.size > max_piece_size { fail Fault { problem: :too_long, index } }
}

// RFC 5646 reserves four letters for languages, but has none. Accepting them would read the
// misordered Hant-zh as the language "hant" in the region ZH.
fn is_language(piece: Str) -> Bool { is_letters(piece) and piece.size is 2 | 3 | 5..=8 }

// Classifies a piece that comes after the language.
fn kind_of(piece: Str, language: Str) -> Kind? {
  match piece.size {
    2 if is_letters(piece) => :region
    3 if piece.bytes.all(c => c.is_digit()) => :region
    3 if is_letters(piece) and language.size <= 3 => :extended_language
    4 if is_letters(piece) => :script
    4 if piece[0].is_digit() => :variant
    5..=8 => :variant
    else => none
  }
}

fn is_letters(piece: Str) -> Bool { piece.bytes.all(c => c.is_letter()) }

fn title_case(word: Str) -> Text {
  initial = word.first_bytes(1)
  initial.upper_ascii() + word[initial.size..].lower_ascii()
}
