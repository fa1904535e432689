// Reads the name of a Unix locale, such as en_US.UTF-8 or ca_ES@valencia.

part of langtag

const encoding_characters = ascii_set_where(c => c.is_letter() or c.is_digit() or c is '-' | '_')
const modifier_characters = ascii_set_where(c => c.is_letter() or c.is_digit())

// The last two are only for a modifier with the shape of a variant.
pub type ModifierProblem = malformed | repeated | needs_language

// The first part that's wrong. An encoding or a modifier is as it was written.
pub type LocaleError =
  | bad_tag(ParseError)
  | bad_encoding(Text)
  | bad_modifier(Text, ModifierProblem)

LocaleError is Shown {
  fn text(self) -> Text {
    match self {
      :bad_tag(error) => "{error}"
      :bad_encoding(encoding) => "the encoding \"{encoding}\" isn't one or more ASCII letters, digits, hyphens and underscores"
      :bad_modifier(modifier, :malformed) =>
        "the modifier \"{modifier}\" isn't one or more ASCII letters and digits"
      :bad_modifier(modifier, :repeated) => "the modifier \"{modifier}\" is a repeated variant"
      :bad_modifier(modifier, :needs_language) =>
        "the modifier \"{modifier}\" is a variant, but the tag has no language"
    }
  }
}

// Returns the tag of a locale name in any case, or none for C and POSIX, which name no language.
// The encoding is left off, and so is the modifier, unless it has the shape of a variant.
pub fn parse_locale(name: Str) -> Tag? fails LocaleError {
  // The @ is found first, since a dot that comes after it doesn't start an encoding.
  (before_modifier, modifier) = name.cut('@')
  (tag_text, encoding) = before_modifier.cut('.')

  tag = read_locale_tag(tag_text)
  if encoding is some(text) and not is_made_of(text, encoding_characters) {
    fail LocaleError.bad_encoding(text)
  }

  written = modifier else return tag
  if not is_made_of(written, modifier_characters) {
    fail LocaleError.bad_modifier(written, :malformed)
  }

  with_modifier(try tag, written)
}

fn read_locale_tag(text: Str) -> Tag? fails LocaleError {
  if text.lower_ascii() is "c" | "posix" { return none }
  parse(text) catch error { fail LocaleError.bad_tag(error) }
}

fn is_made_of(text: Str, characters: AsciiSet) -> Bool {
  not text.is_empty() and text.bytes.all(c => characters.has(c))
}

fn with_modifier(take tag: Tag, modifier: Str) -> Tag fails LocaleError {
  piece = modifier.lower_ascii()
  if piece.size > max_piece_size or kind_of(piece, tag.language else "") is not :variant {
    return tag
  }

  if tag.language is none { fail LocaleError.bad_modifier(modifier, :needs_language) }
  if tag.variants.has(piece) { fail LocaleError.bad_modifier(modifier, :repeated) }
  tag.variants.push(piece)
  tag
}
