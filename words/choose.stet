// What the claims mean by a translation that a reader can use. A word that ends in `_at` is about
// the preference at a position in a list, where it may take its script from an earlier one.

part of langtag

// A translation suits a preference if it's in the same language, isn't in a script that's known to
// be different, and isn't marked for some private use other than the reader's.
pub spec fn Tables.suits(
  self,
  preference: Tag,
  translation: Tag,
  allow_other_scripts: Bool,
) -> Bool {
  @same_language(preference, translation)
    and @can_read(preference, translation, allow_other_scripts)
}

pub spec fn Tables.same_language(self, a: Tag, b: Tag) -> Bool {
  @canonical(a).language == @canonical(b).language
}

// The rules on script and private use, which hold whatever the language.
pub spec fn Tables.can_read(
  self,
  preference: Tag,
  translation: Tag,
  allow_other_scripts: Bool,
) -> Bool {
  (allow_other_scripts or not @scripts_differ(preference, translation))
    and private_use_suits(preference, translation)
}

pub spec fn Tables.can_read_at(
  self,
  preferences: [Tag],
  at: Int,
  translation: Tag,
  allow_other_scripts: Bool,
) -> Bool {
  require 0 <= at < preferences.size

  fit = @fit_at(preferences, at, translation, allow_other_scripts)
  (allow_other_scripts or fit != :different) and private_use_suits(preferences[at], translation)
}

spec fn private_use_suits(preference: Tag, translation: Tag) -> Bool {
  translation.private_use.is_empty() or translation.private_use == preference.private_use
}

pub spec fn Tables.fit_at(
  self,
  preferences: [Tag],
  at: Int,
  translation: Tag,
  allow_other_scripts: Bool,
) -> ScriptFit {
  require 0 <= at < preferences.size

  spec_script_fit(@script_at(preferences, at, allow_other_scripts), @script_of(translation))
}

// A preference is in the script that it takes, or else in its own. None is taken if other scripts
// are allowed.
spec fn Tables.script_at(self, preferences: [Tag], at: Int, allow_other_scripts: Bool) -> Text? {
  require 0 <= at < preferences.size

  own = @script_of(preferences[at])
  if allow_other_scripts { own } else { @script_taken(preferences, at) else own }
}

// The script that the preference at a position takes from an earlier one, if it takes any.
pub spec fn Tables.script_taken(self, preferences: [Tag], at: Int) -> Text? {
  require 0 <= at < preferences.size

  preference = preferences[at]
  if [preference, @canonical(preference)].any(tag => tag != Tag { language: tag.language }) {
    return none
  }

  @first_script(preferences[..at], @canonical(preference).language)
}

// The script of the first tag in the language whose script is known.
spec fn Tables.first_script(self, tags: [Tag], language: Text?) -> Text? {
  last = tags.last() else return none
  if @first_script(tags[..tags.size - 1], language) is some(script) { return script }
  meaning = @spec_meaning_of(last)
  if meaning.tag.language == language { meaning.script } else { none }
}
