// Relies on what README.md calls proved, as far as a caller can name it. slow/outside.sh releases
// this from outside the package. A new public claim or lemma needs a use here.

import langtag { Choice, Extension, Tables, Tag, parse, parse_locale }

must only panic explicitly

// Every call ends and never panics.
pub fn calls_everything(text: Str, entries: [(Str, Str)]) -> Text? {
  claim never panics
  claim terminates

  tables = Tables.new(entries, entries, entries) catch _ { return none }
  tag = parse(text) catch _ { return none }
  reader = try (parse_locale(text) catch _ { return none })
  strict = langtag.parse_accept_language(text) catch _ { return none }
  lossy = langtag.parse_accept_language_lossy(text)
  _ = tables.script_of(tables.canonical(tag))
  _ = tables.choose(strict, tables.fallbacks(reader))
  "{(try tables.choose(lossy, strict)).tag}"
}

pub proof fn parsing(text: Str, tag: Tag) {
  claim if parse(text) returns found {
    found.is_well_formed() and (langtag.is_irregular(text) or langtag.spells(text, found))
  }

  claim if tag.is_well_formed() and langtag.spells(text, tag) { parse(text) == tag }
  claim if langtag.is_irregular(text) { parse(text) succeeds }

  spec pieces = langtag.pieces_of(text)
  claim if parse(text) returns found
      and not langtag.is_irregular(text)
      and pieces.find("x") is some(at) {
    found.private_use == pieces[at + 1..]
  }
}

pub proof fn case_and_order(a: Str, b: Str, order: [Extension]) {
  claim if a.lower_ascii() == b.lower_ascii() and parse(a) returns tag { parse(b) == tag }
  claim if parse(a) returns tag
      and is_permutation(order, tag.extensions)
      and langtag.pieces_of(b) == tag.pieces(order) {
    parse(b) == tag
  }

  if a.lower_ascii() == b.lower_ascii() { langtag.case_is_ignored(a, b) }

  // Citing this makes the release prove it.
  langtag.extension_order_is_ignored(a, b, order)
}

pub proof fn private_use(text: Str, public: Str) {
  require langtag.pieces_of(text).find("x") is some(at)
    and langtag.pieces_of(public) == langtag.pieces_of(text)[..at]

  claim if parse(text) returns tag and parse(public) returns rest {
    rest.private_use.is_empty() and rest.language == tag.language and rest.script == tag.script
  }

  langtag.private_use_changes_nothing_else(text, public)
}

pub proof fn reading_back(tables: Tables, text: Str, tag: Tag) {
  claim if tag.is_well_formed() { parse("{tag}") == tag }
  claim if parse(text) returns found {
    parse("{tables.canonical(found)}") == tables.canonical(found)
  }

  if tag.is_well_formed() { langtag.tag_reads_back(tag) }

  // Citing this makes the release prove it.
  langtag.canonical_reads_back(tables, text)
}

pub proof fn headers(header: Str) {
  claim if langtag.parse_accept_language(header) returns tags {
    tags == langtag.parse_accept_language_lossy(header)
      and every tag in tags { tag.is_well_formed() }
  }
}

pub proof fn tags_as_locale_names(a: Str, b: Str) {
  claim if parse_locale(a) returns some(tag) { tag.is_well_formed() }
  claim if a.lower_ascii() != "posix" and parse(a) returns tag { parse_locale(a) == tag }
  claim if a.lower_ascii() == b.lower_ascii() and parse_locale(a) returns found {
    parse_locale(b) == found
  }

  if a.lower_ascii() != "posix" { langtag.tag_is_a_locale_name(a) }
  if a.lower_ascii() == b.lower_ascii() { langtag.locale_case_is_ignored(a, b) }
}

pub proof fn encodings(name: Str, bare: Str, tag: Str, encoding: Str, modifier: Str?) {
  require langtag.has_locale_parts(name, tag, encoding, modifier), langtag.is_encoding(encoding)
  require langtag.has_locale_parts(bare, tag, none, modifier)

  claim if parse_locale(bare) returns found { parse_locale(name) == found }
  claim if parse_locale(name) returns found { parse_locale(bare) == found }

  langtag.encoding_is_ignored(name, bare, tag, encoding, modifier)
}

pub proof fn wrong_parts(name: Str, tag: Str, encoding: Str?, modifier: Str?) {
  require langtag.has_locale_parts(name, tag, encoding, modifier)

  claim if not langtag.names_no_language(tag) and parse(tag) fails _ {
    parse_locale(name) fails :bad_tag(_)
  }

  langtag.first_wrong_part_is_reported(name, tag, encoding, modifier)
}

pub proof fn parts(name: Str) {
  spec front = name.cut('@').0
  claim langtag.has_locale_parts(name, front.cut('.').0, front.cut('.').1, name.cut('@').1)

  // Citing this makes the release prove it.
  langtag.every_name_has_parts(name)
}

pub proof fn modifiers(name: Str, tag: Str, modifier: Str) {
  require langtag.has_locale_parts(name, tag, none, modifier), langtag.is_modifier(modifier)

  claim if langtag.names_no_language(tag) { parse_locale(name) returns none }
  claim if not langtag.names_no_language(tag)
      and parse(tag) returns plain
      and parse_locale(name) returns some(found) {
    found.language == plain.language and found.region == plain.region
  }

  langtag.locale_gives_its_tag(name, tag, none, modifier)
}

pub proof fn script_modifiers(name: Str, available: [Tag]) {
  claim if langtag.script_in_modifier(name) is some(asked)
      and parse_locale(name) returns some(reader)
      and Tables.new() returns tables
      and tables.choose([reader], available) returns some(choice) {
    reader.script == asked and (tables.script_of(choice.tag) else asked) == asked
  }

  if Tables.new() returns tables and parse_locale(name) returns some(reader) {
    langtag.modifier_script_is_kept(tables, name, [reader], available)
  }
}

pub fn make_tables(aliases: [(Str, Str)], scripts: [(Str, Str)], parents: [(Str, Str)]) -> Tables {
  claim if succeeds {
    every entry in scripts { result.script_of(parse(entry.0)) is not none }
  }

  Tables.new(aliases, scripts, parents)
}

pub fn canonical(tables: Tables, tag: Tag) -> Tag {
  claim result.private_use == tag.private_use and result.extensions == tag.extensions
  claim if tables.canonical(result) returns again { again == result }
  claim if tag.is_well_formed() { result.is_well_formed() }

  // Citing this makes the release prove it.
  proof langtag.canonical_is_settled(tables, tag)
  tables.canonical(tag)
}

pub proof fn own_scripts(tag: Tag) {
  claim if Tables.new() returns tables and tag.script is some(script) {
    tables.script_of(tag) == script
  }
}

pub fn fallbacks(tables: Tables, tag: Tag) -> List<Tag> {
  claim every fallback in result {
    not tables.scripts_differ(tag, fallback)
      and tables.reaches(tag, fallback)
      and tables.can_read(tag, fallback, false)
  }

  claim every fallback in result {
    tables.same_language(tag, fallback) or fallback.variants.is_empty()
  }

  claim if tag.is_well_formed() {
    every fallback in result { fallback.is_well_formed() }
  }

  claim if tables.script_of(tables.canonical(tag)) == tables.script_of(tag) {
    result.first() == tables.canonical(tag)
  }

  tables.fallbacks(tag)
}

pub fn closest_fallback(tables: Tables, tag: Tag) -> Tag {
  tables.fallbacks(tag, allow_other_scripts: true)[0]
}

pub fn plain_fallbacks(tag: Tag) -> List<Tag> {
  claim if succeeds { result.size <= 49 }

  Tables.new().fallbacks(tag)
}

pub fn choose(tables: Tables, preferences: [Tag], available: [Tag]) -> Choice? {
  claim if result is some(choice) {
    available.get(choice.index) == choice.tag
      and choice.preference < preferences.size
      and tables.can_read_at(preferences, choice.preference, choice.tag, false)
      and tables.reaches(preferences[choice.preference], choice.tag)
      and choice.script_fit == tables.fit_at(preferences, choice.preference, choice.tag, false)
  }

  claim if result is some(choice) and not choice.in_other_language {
    tables.suits(preferences[choice.preference], choice.tag, false)
  }

  claim if result is none {
    every at, preference in preferences {
      every tag in available {
        not tables.same_language(preference, tag)
          or not tables.can_read_at(preferences, at, tag, false)
      }
    }
  }

  tables.choose(preferences, available)
}

pub fn choose_own_tag(tables: Tables, text: Str, other: Str) -> Choice? {
  claim if succeeds { result?.tag == parse(text) }

  tables.choose([parse(text)], [parse(other), parse(text)])
}

pub fn choose_from_twins(tables: Tables, reader: Tag, tag: Tag) -> Choice? {
  claim if result is some(choice) { choice.index == 0 }

  tables.choose([reader], [tag, tag])
}

pub fn choose_for_one(tables: Tables, reader: Tag, available: [Tag]) -> Choice? {
  claim if result is some(choice) {
    not tables.scripts_differ(reader, choice.tag)
      and choice.script_fit == tables.fit_of(reader, choice.tag)
  }

  claim if result is none {
    every tag in available { not tables.suits(reader, tag, false) }
  }

  tables.choose([reader], available)
}

pub proof fn named_scripts(preferences: [Tag], available: [Tag]) {
  claim if Tables.new() returns tables
      and tables.choose(preferences, available) returns some(choice)
      and preferences[choice.preference].script is some(asked)
      and choice.tag.script is some(given) {
    asked == given
  }

  // Citing this makes the release prove it.
  if Tables.new() returns tables {
    langtag.named_scripts_never_mix(tables, preferences, available)
  }
}

pub proof fn parents(aliases: [(Str, Str)], scripts: [(Str, Str)], added: [(Str, Str)]) {
  claim if Tables.new(aliases, scripts, added) returns tables
      and Tables.new(aliases, scripts) returns plain {
    tables.adds_parents_to(plain)
  }

  langtag.parents_are_only_added(aliases, scripts, added)
}

pub proof fn parents_only_add(
  tables: Tables,
  plain: Tables,
  tag: Tag,
  preferences: [Tag],
  available: [Tag],
) {
  require tables.adds_parents_to(plain)

  claim tables.canonical(tag) == plain.canonical(tag)
    and tables.script_of(tag) == plain.script_of(tag)
  claim if tables.fallbacks(tag) returns after and plain.fallbacks(tag) returns before {
    after.filter(form => before.has(form)) == before
  }

  claim if plain.choose(preferences, available) returns some(before)
      and tables.choose(preferences, available) returns choice {
    choice is some(after) and after.preference == before.preference
  }

  // Citing this makes the release prove it.
  langtag.parents_change_no_tag(tables, plain, tag)
  langtag.parents_only_add_to_a_chain(tables, plain, tag, false, 8)
  langtag.parents_keep_the_language(tables, plain, preferences, available, false)
}

fn main() {
  tags = [parse("fr")]
  choice = Tables.new().choose(tags, tags) else return
  if tags[choice.preference] == tags[choice.index] {
    Console.print(calls_everything("fr", []) else "none")
  }
}
