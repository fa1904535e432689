// Lemmas for the parser's claims.

part of langtag

// Where a piece belongs after the language: an extended language is 1, a script 2, a region 3 and
// a variant 4. A piece that's none of them is 0.
spec fn place_of(piece: [u8], language: [u8]) -> Int {
  is_alphabetic = is_run(piece, 'a', 'z')
  if piece.size == 3 and is_alphabetic and language.size <= 3 { return 1 }
  if piece.size == 4 and is_alphabetic { return 2 }
  if piece.size == 2 and is_alphabetic { return 3 }
  if piece.size == 3 and is_run(piece, '0', '9') { return 3 }
  if is_variant(piece) { 4 } else { 0 }
}

// What a valid core looks like piece by piece, which is how `read_core` sees it.
spec fn are_core_pieces(pieces: [[u8]]) -> Bool {
  not pieces.is_empty()
    and is_run(pieces[0], 'a', 'z')
    and pieces[0].size is 2 | 3 | 5..=8
    and every j in 1..pieces.size {
      place_of(pieces[j], pieces[0]) > 0 and every i in 1..j {
        place_of(pieces[i], pieces[0]) < place_of(pieces[j], pieces[0])
          or (place_of(pieces[j], pieces[0]) == 4 and pieces[i] != pieces[j])
      }
    }
}

proof fn core_is_unique(a: Tag, b: Tag) {
  require a.has_valid_core(), b.has_valid_core(), a.leading_pieces() == b.leading_pieces()
  claim a.language == b.language
  claim a.script == b.script
  claim a.region == b.region
  claim a.variants == b.variants
}

// The same for extensions: each key is new, and has a longer piece after it.
spec fn are_extension_pieces(pieces: [[u8]]) -> Bool {
  every j in 0..pieces.size {
    is_word(pieces[j], 1)
      and if pieces[j].size == 1 {
        j + 1 < pieces.size
          and pieces[j + 1].size > 1
          and every i in 0..j { pieces[i] != pieces[j] }
      } else {
        j > 0
      }
  }
}

proof fn extensions_are_accepted(extensions: [Extension]) {
  require are_extensions(extensions)
  claim are_extension_pieces(extension_pieces(extensions))
  claim every piece in extension_pieces(extensions) {
    piece.size > 1 or any extension in extensions { extension.key == piece }
  }

  if not extensions.is_empty() { extensions_are_accepted(extensions[..extensions.size - 1]) }
}

proof fn extensions_are_unique(a: [Extension], b: [Extension]) {
  require are_extensions(a), are_extensions(b), extension_pieces(a) == extension_pieces(b)
  claim a == b

  if a.last() is some(x) and b.last() is some(y) {
    extensions_are_unique(a[..a.size - 1], b[..b.size - 1])
  }
}

spec fn are_public_pieces(pieces: [[u8]]) -> Bool {
  if pieces.is_empty() { return true }
  first_key = pieces[1..].find_where(piece => piece.size == 1) else pieces.size - 1
  are_core_pieces(pieces[..1 + first_key]) and are_extension_pieces(pieces[1 + first_key..])
}

spec fn are_tag_pieces(pieces: [[u8]]) -> Bool {
  marker = pieces.find("x") else return are_public_pieces(pieces)
  are_public_pieces(pieces[..marker])
    and marker + 1 < pieces.size
    and every piece in pieces[marker + 1..] { is_word(piece, 1) }
}

// The first x and the first key show where each part of a tag ends.
proof fn parts_are_found(tag: Tag, order: [Extension]) {
  require tag.has_valid_parts(), is_permutation(order, tag.extensions)

  spec core = tag.leading_pieces()
  spec public = core + extension_pieces(order)
  claim are_extensions(order)
  claim every piece in core { piece.size > 1 }
  claim order.is_empty() or public[core.size].size == 1
  claim not public.has("x")
  claim tag.pieces(order).find("x") == if tag.private_use.is_empty() { none } else { public.size }
  claim are_public_pieces(public)
  claim are_tag_pieces(tag.pieces(order))

  extensions_are_accepted(order)
}

proof fn pieces_are_unique(a: Tag, a_order: [Extension], b: Tag, b_order: [Extension]) {
  require a.is_well_formed(), is_permutation(a_order, a.extensions)
  require b.is_well_formed(), is_permutation(b_order, b.extensions)
  require a.pieces(a_order) == b.pieces(b_order)
  claim a == b

  parts_are_found(a, a_order)
  parts_are_found(b, b_order)
  prove a.leading_pieces() + extension_pieces(a_order)
    == b.leading_pieces() + extension_pieces(b_order)
  if a.language is not none { core_is_unique(a, b) }
  extensions_are_unique(a_order, b_order)
  permutation_sorted(b.extensions, a.extensions, (x, y) => x.key < y.key)
}

proof fn spelling_is_unique(text: [u8], a: Tag, b: Tag) {
  require a.is_well_formed(), spells(text, a), b.is_well_formed(), spells(text, b)
  claim a == b

  prove every a_order: List<Extension> {
    every b_order: List<Extension> {
      if is_permutation(a_order, a.extensions)
          and is_permutation(b_order, b.extensions)
          and a.pieces(a_order) == b.pieces(b_order) {
        a == b
      }
    }
  } by {
    pieces_are_unique(a, a_order, b, b_order)
  }
}

proof fn spelling_is_accepted(text: Str, tag: Tag) {
  require tag.is_well_formed(), spells(text, tag)
  claim are_tag_pieces(pieces_of(text)) and not is_irregular(text)

  prove every order: List<Extension> {
    if is_permutation(order, tag.extensions) { are_tag_pieces(tag.pieces(order)) }
  } by {
    parts_are_found(tag, order)
  }

  if is_irregular(text) { irregular_is_refused(text.lower_ascii().replace("_", "-")) }
}

proof fn irregular_is_refused(spelling: Str) {
  require fits(spelling), modern_form(spelling) is not none

  spec pieces = spelling.bytes.parts('-')
  claim not are_tag_pieces(pieces) and not pieces.has("x")

  // It starts with i, or else its third piece is short and out of place.
  prove pieces[0] == "i"
    or (pieces.size == 3
      and 2 <= pieces[1].size <= pieces[2].size <= 3
      and pieces[0].size >= 2
      and 'a' <= pieces[2][0])
}

proof fn modern_is_accepted(spelling: Str, modern: Str) {
  require fits(spelling), modern_form(spelling) == modern
  claim are_tag_pieces(modern.bytes.parts('-'))
}

proof fn hyphens_are_counted(text: [u8]) {
  decreases text.size
  claim text.parts('-').size == text.count(c => c == '-') + 1

  spec end = text.find_or_end('-')
  if end < text.size { hyphens_are_counted(text[end + 1..]) }
}

proof fn separators_are_counted(text: [u8]) {
  claim pieces_of(text).size == text.count(c => separators.has(c)) + 1

  hyphens_are_counted(text.lower_ascii().replace("_", "-"))
}

proof fn public_part_is_spelled(text: Str, public: Str, tag: Tag) {
  require tag.is_well_formed(), spells(text, tag)
  require pieces_of(text).find("x") is some(at) and pieces_of(public) == pieces_of(text)[..at]

  spec rest = Tag { ..tag, private_use: [] }
  claim rest.is_well_formed() and spells(public, rest)

  prove every order: List<Extension> {
    if is_permutation(order, tag.extensions) and pieces_of(text) == tag.pieces(order) {
      pieces_of(public) == rest.pieces(order) and tag.language is not none
    }
  } by {
    parts_are_found(tag, order)
  }
}
