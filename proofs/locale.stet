// Lemmas for the claims on locale names.

part of langtag

proof fn cuts_find_the_parts(name: Str, tag: Str, encoding: Str?, modifier: Str?) {
  require has_locale_parts(name, tag, encoding, modifier)
  claim name.cut('@').1 == modifier
  claim name.cut('@').0.cut('.').0 == tag
  claim name.cut('@').0.cut('.').1 == encoding
}

// No text that `parse` accepts has a dot or an @, or is C.
proof fn accepted_text_is_bare(text: Str) {
  require fits(text)
  claim if parse(text) returns _ {
    not text.has('.') and not text.has('@') and text.lower_ascii() != "c"
  }

  spec spelling = text.lower_ascii().replace("_", "-")
  marks_are_kept(text)
  if is_irregular(text) { irregular_is_bare(spelling) }
  if parse(text) returns tag and not is_irregular(text) {
    spelling_is_accepted(text, tag)
    tag_pieces_are_words(pieces_of(text))
    characters_are_in_pieces(spelling)
  }
}

proof fn marks_are_kept(text: [u8]) {
  spec spelling = text.lower_ascii().replace("_", "-")
  claim if text.has('.') { spelling.has('.') }
  claim if text.has('@') { spelling.has('@') }
}

proof fn irregular_is_bare(spelling: Str) {
  require fits(spelling), modern_form(spelling) is not none
  claim not spelling.has('.') and not spelling.has('@')
}

proof fn tag_pieces_are_words(pieces: [[u8]]) {
  require are_tag_pieces(pieces)
  claim every piece in pieces { is_word(piece, 1) }
}

proof fn characters_are_in_pieces(text: [u8]) {
  decreases text.size
  require every piece in text.parts('-') { is_word(piece, 1) }
  claim not text.has('.') and not text.has('@')

  spec end = text.find_or_end('-')
  if end < text.size { characters_are_in_pieces(text[end + 1..]) }
}

proof fn cut_ignores_case(a: Str, b: Str, marker: Ascii) {
  require a.lower_ascii() == b.lower_ascii(), marker is '.' | '@'
  claim a.cut(marker).0.lower_ascii() == b.cut(marker).0.lower_ascii()
  claim (a.cut(marker).1 is none) == (b.cut(marker).1 is none)
  claim (a.cut(marker).1 else "").lower_ascii() == (b.cut(marker).1 else "").lower_ascii()

  prove a.find(marker) == b.find(marker)
}

proof fn shape_ignores_case(a: [u8], b: [u8]) {
  require a.lower_ascii() == b.lower_ascii()
  claim is_encoding(a) == is_encoding(b) and is_modifier(a) == is_modifier(b)
}
