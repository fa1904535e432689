// Lemmas for the claims about parents.

part of langtag

// Parents have no say in whether a choice suits its preference, or in how its script fits.
proof fn parents_change_no_fit(
  tables: Tables,
  plain: Tables,
  preferences: [Tag],
  choice: Choice,
  allow_other_scripts: Bool,
) {
  require tables.adds_parents_to(plain), fits(preferences), choice.preference < preferences.size

  spec at = choice.preference
  claim tables.same_language(preferences[at], choice.tag)
    == plain.same_language(preferences[at], choice.tag)
  claim tables.fit_at(preferences, at, choice.tag, allow_other_scripts)
    == plain.fit_at(preferences, at, choice.tag, allow_other_scripts)
}
