// Words for the claims on the helpers of `choose`.

part of langtag

// It's what the preference at the position means, with any script that it takes.
spec fn Tables.means(
  self,
  preferences: [Tag],
  at: Int,
  reader: Reader,
  allow_other_scripts: Bool,
) -> Bool {
  require 0 <= at < preferences.size

  taken = if allow_other_scripts { none } else { @script_taken(preferences, at) }
  own = @spec_meaning_of(preferences[at])
  @meaning_of(preferences[at]) returns _
    and @meaning_of(preferences[at]) == own
    and reader.tag == own.tag
    and reader.script == (taken else own.script)
}

spec fn has_script(readers: [Reader], language: Text?, script: Text?) -> Bool {
  any reader in readers { reader.tag.language == language and reader.script == script }
}

// The first form ranks strictly before every other.
spec fn starts_with_only(ranks: Map<Text, Int>, first: [u8]) -> Bool {
  ranks.get(first) == 0 and every form, rank in ranks { form == first or rank > 0 }
}

spec fn is_served(
  reader: Reader,
  language: Text?,
  offered: [Meaning],
  allow_other_scripts: Bool,
) -> Bool {
  require fits(language else "")

  any offer in offered { can_use(reader, language, offer, allow_other_scripts) }
}
