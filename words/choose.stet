// What the claims mean by a translation that a reader can use.

part of langtag

// A translation suits a preference if it's in the same language, isn't in a script that's known to
// be different, and isn't marked for some private use other than the reader's.
pub spec fn Tables.suits(
  self,
  preference: Tag,
  translation: Tag,
  allow_other_scripts: Bool,
) -> Bool {
  @same_language(preference, translation)
    and @can_read(preference, translation, allow_other_scripts)
}

pub spec fn Tables.same_language(self, a: Tag, b: Tag) -> Bool {
  @canonical(a).language == @canonical(b).language
}

// The rules on script and private use, which hold whatever the language.
pub spec fn Tables.can_read(
  self,
  preference: Tag,
  translation: Tag,
  allow_other_scripts: Bool,
) -> Bool {
  (allow_other_scripts or not @scripts_differ(preference, translation))
    and (translation.private_use.is_empty() or translation.private_use == preference.private_use)
}

// The script that the preference at a position takes from an earlier one, if it takes any.
pub spec fn Tables.script_taken(self, preferences: [Tag], at: Int) -> Text? {
  require 0 <= at < preferences.size

  preference = preferences[at]
  if [preference, @canonical(preference)].any(tag => tag != Tag { language: tag.language }) {
    return none
  }

  @first_script(preferences[..at], @canonical(preference).language)
}

// The script of the first tag in the language whose script is known.
spec fn Tables.first_script(self, tags: [Tag], language: Text?) -> Text? {
  last = tags.last() else return none
  if @first_script(tags[..tags.size - 1], language) is some(script) { return script }
  meaning = @spec_meaning_of(last)
  if meaning.tag.language == language { meaning.script } else { none }
}

// These two are `fit_of` and `can_read` for a preference that may take a script.
pub spec fn Tables.fit_at(
  self,
  preferences: [Tag],
  at: Int,
  translation: Tag,
  allow_other_scripts: Bool,
) -> ScriptFit {
  require 0 <= at < preferences.size

  if not allow_other_scripts
      and @script_taken(preferences, at) is some(taken)
      and @script_of(translation) is some(given) {
    return if taken == given { :same } else { :different }
  }

  @fit_of(preferences[at], translation)
}

pub spec fn Tables.can_read_at(
  self,
  preferences: [Tag],
  at: Int,
  translation: Tag,
  allow_other_scripts: Bool,
) -> Bool {
  require 0 <= at < preferences.size

  (allow_other_scripts or @fit_at(preferences, at, translation, false) != :different)
    and @can_read(preferences[at], translation, allow_other_scripts: true)
}
