// What the claims mean by the parts of a locale name, and by what its modifier gives.

part of langtag

// The name is the tag's text, then a dot and any encoding, then an @ and any modifier. Each text
// divides like this in just one way, whether or not the parts are well formed.
pub spec fn has_locale_parts(name: [u8], tag: [u8], encoding: Str?, modifier: Str?) -> Bool {
  name == tag + marked('.', encoding) + marked('@', modifier)
    and not tag.has('.')
    and not tag.has('@')
    and not marked('.', encoding).has('@')
}

spec fn marked(marker: u8, part: Str?) -> [u8] {
  if part is some(text) { [marker] + text.bytes } else { [] }
}

pub spec fn names_no_language(tag: [u8]) -> Bool {
  tag.lower_ascii() == "c" or tag.lower_ascii() == "posix"
}

pub spec fn is_encoding(text: [u8]) -> Bool {
  not text.is_empty() and every c in text { c is 'a'..='z' | 'A'..='Z' | '0'..='9' | '-' | '_' }
}

pub spec fn is_modifier(text: [u8]) -> Bool {
  not text.is_empty() and every c in text { c is 'a'..='z' | 'A'..='Z' | '0'..='9' }
}

// The script that a name's modifier gives, if it has one that does.
pub spec fn script_in_modifier(name: Str) -> Str? {
  match (try name.cut('@').1).lower_ascii() {
    "latin" | "latn" | "iqtelif" | "ijekavianlatin" => "Latn"
    "cyrillic" | "cyrl" => "Cyrl"
    "devanagari" => "Deva"
    "shaw" => "Shaw"
    else => none
  }
}

// The variants that it gives, of which there's one at most.
pub spec fn variants_in_modifier(name: Str) -> [Text] {
  modifier = (name.cut('@').1 else "").lower_ascii()
  if modifier == "ijekavianlatin" { return ["ijekavsk"] }
  if script_in_modifier(name) is none and is_variant(modifier) { [modifier] } else { [] }
}
