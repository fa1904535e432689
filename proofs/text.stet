// Lemmas that show how the text of a tag splits into its pieces again.

part of langtag

proof fn writing_spells(tag: Tag) {
  require tag.is_well_formed()
  claim spells(tag.written_pieces().join("-"), tag)

  spec written = tag.written_pieces()
  spec first = written[0]
  spec rest = written[1..]
  spec lower = rest.map(piece => piece.lower_ascii())
  prove [first] + rest == written
  extensions_are_accepted(tag.extensions)
  spec tail = tag.variants + extension_pieces(tag.extensions) + private_pieces(tag.private_use)
  prove every piece in tail { is_word(piece, 1) }
  words_are_lower(tail)
  prove every piece in rest { is_alphanumeric(piece) }
  joined_pieces(first, rest)
  if tag.language is some(name) {
    language_is_plain(name)
    prove rest == kept(tag.script) + kept(tag.region) + tail
    prove lower == lowered(tag.script) + lowered(tag.region) + tail
  } else {
    one_piece(first)
    prove lower == tag.private_use
  }

  prove pieces_of(written.join("-")) == tag.pieces(tag.extensions)
}

spec fn Tag.written(self) -> [u8] { @written_pieces().join("-") }

proof fn writing_is_unique(a: Tag, b: Tag) {
  require a.is_well_formed(), b.is_well_formed(), a.written() == b.written()
  claim a == b

  writing_spells(a)
  writing_spells(b)  // The one text spells both tags.
  spelling_is_unique(a.written(), a, b)
}

spec fn is_alphanumeric(piece: [u8]) -> Bool {
  every c in piece { 'a' <= c <= 'z' or 'A' <= c <= 'Z' or '0' <= c <= '9' }
}

proof fn words_are_lower(pieces: [[u8]]) {
  require every piece in pieces { is_word(piece, 1) }
  claim pieces.map(piece => piece.lower_ascii()) == pieces
}

proof fn language_is_plain(name: [u8]) {
  require is_language_name(name)
  claim pieces_of(name) == name.parts('-')
}

proof fn one_piece(piece: [u8]) {
  require is_alphanumeric(piece)
  claim pieces_of(piece) == [piece.lower_ascii()]
}

proof fn two_texts(a: [u8], b: [u8]) {
  claim pieces_of(a + "-" + b) == pieces_of(a) + pieces_of(b)

  spec left = a.lower_ascii().replace("_", "-")
  spec right = b.lower_ascii().replace("_", "-")
  prove (a + "-" + b).lower_ascii().replace("_", "-") == left + "-" + right
}

proof fn joined_pieces(first: [u8], rest: [[u8]]) {
  require every piece in rest { is_alphanumeric(piece) }
  claim pieces_of(([first] + rest).join("-"))
    == pieces_of(first) + rest.map(piece => piece.lower_ascii())

  if rest.last() is some(last) {
    spec earlier = rest[..rest.size - 1]
    joined_pieces(first, earlier)
    two_texts(([first] + earlier).join("-"), last)
    one_piece(last)
  }
}
