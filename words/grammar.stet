// What the claims mean by a well-formed tag, and by a text that spells one. This follows RFC 5646,
// section 2.1, and shares no code with the parser that it judges.

part of langtag

// A proof's texts and lists can have any size, but code's can't. Stet infers that limit when it
// proves this package, but not reliably in a program that imports it. So each spec function or
// lemma that hands one to code tests or requires this.
pub spec fn fits<Item: Exact>(items: [Item]) -> Bool { items.size <= Size.max_items() }

// The pieces between a text's hyphens and underscores, in lower case.
pub spec fn pieces_of(text: [u8]) -> [[u8]] { text.lower_ascii().replace("_", "-").parts('-') }

// It's one of the old tags that are read as their modern forms.
pub spec fn is_irregular(text: Str) -> Bool {
  fits(text) and modern_form(text.lower_ascii().replace("_", "-")) is not none
}

// The text has the tag's pieces and no others, in any case, and with the extensions in any order.
pub spec fn spells(text: [u8], tag: Tag) -> Bool {
  any order: List<Extension> {
    is_permutation(order, tag.extensions) and pieces_of(text) == tag.pieces(order)
  }
}

// A tag's pieces in lower case, with its extensions in the given order.
pub spec fn Tag.pieces(self, order: [Extension]) -> [[u8]] {
  @leading_pieces() + extension_pieces(order) + private_pieces(@private_use)
}

// The same as a tag is written out, where an extended language is still joined to its language.
spec fn Tag.written_pieces(self) -> [[u8]] {
  kept(@language)
    + kept(@script)
    + kept(@region)
    + @variants
    + extension_pieces(@extensions)
    + private_pieces(@private_use)
}

spec fn kept(part: Text?) -> [[u8]] {
  if part is some(piece) { [piece.bytes] } else { [] }
}

// Those that come before its extensions.
spec fn Tag.leading_pieces(self) -> [[u8]] {
  language: [[u8]] = if @language is some(name) { name.bytes.parts('-') } else { [] }
  language + lowered(@script) + lowered(@region) + @variants
}

spec fn lowered(part: Text?) -> [[u8]] {
  if part is some(piece) { [piece.bytes.lower_ascii()] } else { [] }
}

spec fn extension_pieces(extensions: [Extension]) -> [[u8]] {
  last = extensions.last() else return []
  extension_pieces(extensions[..extensions.size - 1]) + [last.key] + last.pieces
}

spec fn private_pieces(private_use: [Text]) -> [[u8]] {
  if private_use.is_empty() { [] } else { ["x"] + private_use }
}

pub spec fn Tag.is_well_formed(self) -> Bool {
  @has_valid_parts() and @extensions.strictly_sorted((a, b) => a.key < b.key)
}

// Each part has its shape and its canonical case, and no variant or key is repeated.
spec fn Tag.has_valid_parts(self) -> Bool {
  if @language is none {
    @script is none
      and @region is none
      and @variants.is_empty()
      and @extensions.is_empty()
      and not @private_use.is_empty()
      and are_words(@private_use, 1)
  } else {
    @has_valid_core() and are_extensions(@extensions) and are_words(@private_use, 1)
  }
}

spec fn Tag.has_valid_core(self) -> Bool {
  (@language is some(language) and is_language_name(language))
    and (if @script is some(script) { is_script(script) } else { true })
    and (if @region is some(region) { is_region(region) } else { true })
    and are_variants(@variants)
}

spec fn is_language_name(name: [u8]) -> Bool {
  parts = name.parts('-')
  is_run(parts[0], 'a', 'z')
    and if parts.size == 1 {
      parts[0].size is 2 | 3 | 5..=8
    } else {
      parts.size == 2
        and parts[0].size is 2 | 3
        and parts[1].size == 3
        and is_run(parts[1], 'a', 'z')
    }
}

spec fn is_script(piece: [u8]) -> Bool {
  piece.size == 4 and 'A' <= piece[0] <= 'Z' and every i in 1..4 { 'a' <= piece[i] <= 'z' }
}

spec fn is_region(piece: [u8]) -> Bool {
  (piece.size == 2 and is_run(piece, 'A', 'Z')) or (piece.size == 3 and is_run(piece, '0', '9'))
}

spec fn is_variant(piece: [u8]) -> Bool {
  is_word(piece, 4) and (piece.size > 4 or '0' <= piece[0] <= '9')
}

spec fn are_variants(variants: [Text]) -> Bool {
  variants.all_distinct(variant => variant) and every variant in variants { is_variant(variant) }
}

spec fn is_extension(extension: Extension) -> Bool {
  is_word(extension.key, 1)
    and extension.key.size == 1
    and extension.key != "x"
    and not extension.pieces.is_empty()
    and are_words(extension.pieces, 2)
}

spec fn are_extensions(extensions: [Extension]) -> Bool {
  extensions.all_distinct(extension => extension.key)
    and every extension in extensions { is_extension(extension) }
}

spec fn is_word(piece: [u8], min_size: Int) -> Bool {
  min_size <= piece.size <= 8 and every c in piece { 'a' <= c <= 'z' or '0' <= c <= '9' }
}

spec fn are_words(pieces: [Text], min_size: Int) -> Bool {
  every piece in pieces { is_word(piece, min_size) }
}

spec fn is_run(piece: [u8], low: u8, high: u8) -> Bool {
  every c in piece { low <= c <= high }
}

spec fn is_lower(piece: [u8]) -> Bool {
  every c in piece { not ('A' <= c <= 'Z') }
}
