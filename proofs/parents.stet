// Lemmas for the claims about parents.

part of langtag

proof fn parents_change_no_first_script(
  tables: Tables,
  plain: Tables,
  tags: [Tag],
  language: Text?,
) {
  require tables.adds_parents_to(plain)

  claim tables.first_script(tags, language) == plain.first_script(tags, language)

  if not tags.is_empty() {
    parents_change_no_first_script(tables, plain, tags[..tags.size - 1], language)
  }
}

// Parents have no say in whether a choice suits its preference, or in how its script fits.
proof fn parents_change_no_fit(
  tables: Tables,
  plain: Tables,
  preferences: [Tag],
  choice: Choice,
  allow_other_scripts: Bool,
) {
  require tables.adds_parents_to(plain), fits(preferences), choice.preference < preferences.size

  spec at = choice.preference
  claim tables.same_language(preferences[at], choice.tag)
    == plain.same_language(preferences[at], choice.tag)
  claim tables.fit_at(preferences, at, choice.tag, allow_other_scripts)
    == plain.fit_at(preferences, at, choice.tag, allow_other_scripts)

  parents_change_no_tag(tables, plain, preferences[at])
  parents_change_no_tag(tables, plain, choice.tag)
  spec language = plain.spec_meaning_of(preferences[at]).tag.language
  parents_change_no_first_script(tables, plain, preferences[..at], language)
}
