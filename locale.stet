// Reads the name of a Unix locale, such as en_US.UTF-8 or ca_ES@valencia.

part of langtag

const encoding_characters = ascii_set_where(c => c.is_letter() or c.is_digit() or c is '-' | '_')
const modifier_characters = ascii_set_where(c => c.is_letter() or c.is_digit())

pub type ModifierProblem =
  | malformed
  | repeated        // It gives a variant that the tag has.
  | needs_language  // It gives a script or a variant, but the tag is all private.
  | has_script      // It gives a script, but the tag has one, even if that's the same.

// The first part that's wrong. An encoding or a modifier is as it was written.
pub type LocaleError =
  | bad_tag(ParseError)
  | bad_encoding(Text)
  | bad_modifier(Text, ModifierProblem)

LocaleError is Shown {
  fn text(self) -> Text {
    match self {
      :bad_tag(error) => "{error}"
      :bad_encoding(encoding) =>
        "the encoding \"{encoding}\" isn't one or more ASCII letters, digits, "
          + "hyphens and underscores"
      :bad_modifier(modifier, :malformed) =>
        "the modifier \"{modifier}\" isn't one or more ASCII letters and digits"
      :bad_modifier(modifier, :has_script) =>
        "the modifier \"{modifier}\" gives a script, but the tag already has one"
      :bad_modifier(modifier, :needs_language) if gives_script(modifier) =>
        "the modifier \"{modifier}\" gives a script, but the tag has no language"
      :bad_modifier(modifier, :repeated) if gives_script(modifier) =>
        "the modifier \"{modifier}\" gives a variant that the tag already has"
      :bad_modifier(modifier, :repeated) => "the modifier \"{modifier}\" is a repeated variant"
      :bad_modifier(modifier, :needs_language) =>
        "the modifier \"{modifier}\" is a variant, but the tag has no language"
    }
  }
}

// Returns the tag of a locale name in any case, or none for C and POSIX, which name no language.
// The encoding is left off, and so is the modifier, unless it gives a script or a variant.
pub fn parse_locale(name: Str) -> Tag? fails LocaleError {
  claim never panics
  claim terminates
  claim if succeeds and result is some(found) { found.is_well_formed() }

  // A script that the modifier gives is never lost.
  claim if succeeds and result is some(found) and script_in_modifier(name) is some(script) {
    found.script == script
  }

  // The @ is found first, since a dot that comes after it doesn't start an encoding.
  (before_modifier, modifier) = name.cut('@')
  (tag_text, encoding) = before_modifier.cut('.')

  tag = read_locale_tag(tag_text)
  if encoding is some(text) and not is_made_of(text, encoding_characters) {
    fail LocaleError.bad_encoding(text)
  }

  written = modifier else return tag
  if not is_made_of(written, modifier_characters) {
    fail LocaleError.bad_modifier(written, :malformed)
  }

  with_modifier(try tag, written)
}

fn read_locale_tag(text: Str) -> Tag? fails LocaleError {
  if text.lower_ascii() is "c" | "posix" { return none }
  parse(text) catch error { fail LocaleError.bad_tag(error) }
}

fn is_made_of(text: Str, characters: AsciiSet) -> Bool {
  not text.is_empty() and text.bytes.all(c => characters.has(c))
}

fn with_modifier(take tag: Tag, modifier: Str) -> Tag fails LocaleError {
  proved require is_modifier(modifier)

  Additions { script, variant } = additions_of(modifier)
  if script is none and variant is none { return tag }
  if tag.language is none { fail LocaleError.bad_modifier(modifier, :needs_language) }

  if script is some(given) {
    if tag.script is not none { fail LocaleError.bad_modifier(modifier, :has_script) }
    tag.script = given
  }

  if variant is some(given) {
    if tag.variants.has(given) { fail LocaleError.bad_modifier(modifier, :repeated) }
    tag.variants.push(given)
  }

  tag
}

// What a modifier adds to a tag.
type Additions { script: Text? = none, variant: Text? = none }

fn additions_of(modifier: Str) -> Additions {
  piece = modifier.lower_ascii()
  match piece {
    "latin" | "latn" | "iqtelif" => Additions { script: "Latn" }
    "ijekavianlatin" => Additions { script: "Latn", variant: "ijekavsk" }
    "cyrillic" | "cyrl" => Additions { script: "Cyrl" }
    "devanagari" => Additions { script: "Deva" }
    "shaw" => Additions { script: "Shaw" }
    _ if has_variant_shape(piece) => Additions { variant: piece }
    else => Additions {}
  }
}

fn gives_script(modifier: Str) -> Bool { additions_of(modifier).script is not none }

// Whatever `parse` accepts is a locale name with the same tag, except for POSIX.
pub proof fn tag_is_a_locale_name(text: Str) {
  require fits(text), text.lower_ascii() != "posix"

  claim if parse(text) returns tag { parse_locale(text) == tag }

  accepted_text_is_bare(text)
}

// A name gives the same answer with a well-formed encoding as without one.
pub proof fn encoding_is_ignored(name: Str, bare: Str, tag: Str, encoding: Str, modifier: Str?) {
  require fits(name), has_locale_parts(name, tag, encoding, modifier), is_encoding(encoding)
  require fits(bare), has_locale_parts(bare, tag, none, modifier)

  claim if parse_locale(bare) returns found { parse_locale(name) == found }
  claim if parse_locale(name) returns found { parse_locale(bare) == found }

  cuts_find_the_parts(name, tag, encoding, modifier)
  cuts_find_the_parts(bare, tag, none, modifier)
}

// Names that differ only in case give the same answer, or else both are refused.
pub proof fn locale_case_is_ignored(a: Str, b: Str) {
  require fits(a), fits(b), a.lower_ascii() == b.lower_ascii()

  claim if parse_locale(a) returns found { parse_locale(b) == found }

  (a_front, a_modifier) = a.cut('@')
  (b_front, b_modifier) = b.cut('@')
  (a_tag, a_encoding) = a_front.cut('.')
  (b_tag, b_encoding) = b_front.cut('.')
  cut_ignores_case(a, b, '@')
  cut_ignores_case(a_front, b_front, '.')
  case_is_ignored(a_tag, b_tag)
  shape_ignores_case(a_encoding else "", b_encoding else "")
  shape_ignores_case(a_modifier else "", b_modifier else "")
  every_name_has_parts(a)
  every_name_has_parts(b)
  first_wrong_part_is_reported(a, a_tag, a_encoding, a_modifier)
  if parse_locale(a) returns _ {
    prove script_in_modifier(a) == script_in_modifier(b)
    prove variants_in_modifier(a) == variants_in_modifier(b)
    prove names_no_language(a_tag) == names_no_language(b_tag)
    locale_gives_its_tag(a, a_tag, a_encoding, a_modifier)
    locale_gives_its_tag(b, b_tag, b_encoding, b_modifier)
  }
}

// Every text divides into a locale name's parts, so the two rules below leave none out.
pub proof fn every_name_has_parts(name: Str) {
  claim has_locale_parts(
    name,
    name.cut('@').0.cut('.').0,
    name.cut('@').0.cut('.').1,
    name.cut('@').1,
  )
}

// The tag is checked first, as `parse` would, then the encoding, and then the modifier.
pub proof fn first_wrong_part_is_reported(name: Str, tag: Str, encoding: Str?, modifier: Str?) {
  require fits(name), fits(tag), has_locale_parts(name, tag, encoding, modifier)

  claim if not names_no_language(tag) and parse(tag) fails error {
    parse_locale(name) fails :bad_tag(reported) and reported == error
  } else if encoding is some(text) and not is_encoding(text) {
    parse_locale(name) fails :bad_encoding(_)
  } else if modifier is some(text) and not is_modifier(text) {
    parse_locale(name) fails :bad_modifier(_, :malformed)
  } else {
    true
  }

  cuts_find_the_parts(name, tag, encoding, modifier)
}

// What a name gives if its encoding and modifier are well formed.
pub proof fn locale_gives_its_tag(name: Str, tag: Str, encoding: Str?, modifier: Str?) {
  require fits(name), fits(tag), has_locale_parts(name, tag, encoding, modifier)
  require if encoding is some(text) { is_encoding(text) }
  require if modifier is some(text) { is_modifier(text) }

  spec script = script_in_modifier(name)
  spec added = variants_in_modifier(name)
  claim if names_no_language(tag) { parse_locale(name) returns none }
  claim if not names_no_language(tag) and parse(tag) returns plain {
    if script is none and added.is_empty() {
      parse_locale(name) == plain
    } else if plain.language is none {
      parse_locale(name) fails :bad_modifier(_, :needs_language)
    } else if script is not none and plain.script is not none {
      parse_locale(name) fails :bad_modifier(_, :has_script)
    } else if added.any(variant => plain.variants.has(variant)) {
      parse_locale(name) fails :bad_modifier(_, :repeated)
    } else {
      parse_locale(name) returns some(found)
        and found.script == (script else plain.script)
        and found.variants == plain.variants + added
        and found == Tag { ..plain, script: found.script, variants: found.variants }
    }
  }

  cuts_find_the_parts(name, tag, encoding, modifier)
}

// A reader isn't given a translation that's known to be in another script than the one that their
// modifier gives, unless an alias overrules that script.
pub proof fn modifier_script_is_kept(
  tables: Tables,
  name: Str,
  preferences: [Tag],
  available: [Tag],
) {
  require fits(name), fits(preferences), fits(available)

  claim if script_in_modifier(name) is some(asked)
      and parse_locale(name) returns some(reader)
      and tables.choose(preferences, available) returns some(choice)
      and preferences[choice.preference] == reader
      and tables.script_of(choice.tag) is some(given) {
    asked == given or tables.aliases.overrules(asked)
  }
}
