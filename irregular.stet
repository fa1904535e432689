// The closed list of tags that RFC 5646 keeps from earlier standards although they don't fit its
// grammar. A Tag can't hold them as they are, so no alias of the caller's could replace them.

part of langtag

// Returns the modern form of an irregular tag, given in lower case. These are the registry's
// preferred values. The three that have none keep their old name as private use.
table modern_form(text: Str) -> Str? {
  "en-gb-oed"  => "en-gb-oxendict"
  "i-ami"      => "ami"
  "i-bnn"      => "bnn"
  "i-default"  => "en-x-i-default"
  "i-enochian" => "und-x-i-enochian"
  "i-hak"      => "hak"
  "i-klingon"  => "tlh"
  "i-lux"      => "lb"
  "i-mingo"    => "see-x-i-mingo"
  "i-navajo"   => "nv"
  "i-pwn"      => "pwn"
  "i-tao"      => "tao"
  "i-tay"      => "tay"
  "i-tsu"      => "tsu"
  "sgn-be-fr"  => "sfb"
  "sgn-be-nl"  => "vgt"
  "sgn-ch-de"  => "sgg"
  "zh-min-nan" => "nan"
  else         => none
}

// Returns all the aliases but those that `parse` has applied already.
fn kept_aliases(aliases: [(Str, Str)]) -> List<(Str, Str)> {
  claim every entry in aliases {
    result.has(entry)
      or (is_irregular(entry.0) and not is_irregular(entry.1) and parse(entry.0) == parse(entry.1))
  }

  aliases.filter(((from, to)) => not is_applied_by_parse(from, to))
}

// The alias is from an irregular tag to its modern form, as the registry's i-klingon to tlh is.
fn is_applied_by_parse(from: Str, to: Str) -> Bool {
  modern_form(normalized(from)) is some(modern) and modern == normalized(to)
}
