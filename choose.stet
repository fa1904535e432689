// Chooses among the available translations for a list of preferences.

part of langtag

pub data Choice {
  // The translation as the caller listed it, and its position in that list.
  tag: Tag,
  index: Size,
  // The position of the preference that it was chosen for.
  preference: Size,
  script_fit: ScriptFit,
}

// Returns the closest translation for the earliest preference that any translation suits, or none
// if the caller has to use its own default. Tags in both lists are made canonical first.
//
// Of those that suit it, one in the reader's script beats one whose script is unknown. Then the
// order is that of the preference's fallbacks, then of later preferences' fallbacks, and last come
// other forms of the language, such as en-US for a reader of en-GB. Ties go to the first listed.
pub fn Tables.choose(
  self,
  preferences: [Tag],
  available: [Tag],
  allow_other_scripts: Bool = false,
) -> Choice? {
  claim never panics
  claim terminates
  claim if result is some(choice) {
    available.get(choice.index) == choice.tag
      and choice.preference < preferences.size
      and @suits(preferences[choice.preference], choice.tag, allow_other_scripts)
  }

  // No preference is passed over if a translation suits it.
  claim every passed in 0..(result?.preference else preferences.size) {
    every tag in available { not @suits(preferences[passed], tag, allow_other_scripts) }
  }

  // The choice says truly how its script fits, and no translation that suits has a better fit.
  claim if result is some(choice) {
    choice.script_fit == @fit_of(preferences[choice.preference], choice.tag)
      and every tag in available {
        not @suits(preferences[choice.preference], tag, allow_other_scripts)
          or Int(choice.script_fit) <= Int(@fit_of(preferences[choice.preference], tag))
      }
  }

  wanted = preferences.map(tag => @canonical(tag))
  offered = available.map(tag => @canonical(tag))
  preference =
    try wanted.find_where(want => offered.any(offer => @can_use(want, offer, allow_other_scripts)))
  want = wanted[preference]
  ranks = @fallback_ranks(wanted[preference..], want.language, allow_other_scripts)

  // The translations that the reader can't use sort last.
  index = offered.find_min_by(
    offer => (not @can_use(want, offer, allow_other_scripts), @distance(want, offer, ranks))
  ) else panic("one translation suits the preference")
  Choice { tag: available[index], index, preference, script_fit: @script_fit(want, offered[index]) }
}

// Whatever the tables, a reader who names a script isn't given a translation that names another,
// unless an alias overrules one of the two.
pub proof fn named_scripts_never_mix(tables: Tables, preferences: [Tag], available: [Tag]) {
  claim if tables.choose(preferences, available) returns some(choice)
      and preferences[choice.preference].script is some(asked)
      and choice.tag.script is some(given) {
    asked == given or tables.aliases.overrules(asked) or tables.aliases.overrules(given)
  }
}

// A translation suits a preference if it's in the same language, isn't in a script that's known to
// be different, and isn't marked for some private use other than the reader's.
pub spec fn Tables.suits(
  self,
  preference: Tag,
  translation: Tag,
  allow_other_scripts: Bool,
) -> Bool {
  @canonical(preference).language == @canonical(translation).language
    and (allow_other_scripts or not @scripts_differ(preference, translation))
    and (translation.private_use.is_empty() or translation.private_use == preference.private_use)
}

fn Tables.can_use(self, want: Tag, offer: Tag, allow_other_scripts: Bool) -> Bool {
  want.language == offer.language
    and (allow_other_scripts or @script_fit(want, offer) != :different)
    and (offer.private_use.is_empty() or offer.private_use == want.private_use)
}

// Numbers the fallbacks of all the preferences for one language, in order.
fn Tables.fallback_ranks(
  self,
  wanted: [Tag],
  language: Text?,
  allow_other_scripts: Bool,
) -> Map<Text, Int> {
  var ranks = Map<Text, Int>()
  for want in wanted {
    if want.language != language { continue }
    for fallback in @fallbacks(want, allow_other_scripts) {
      _ = ranks.get_or_insert("{fallback}", ranks.size)
    }
  }

  ranks
}

// Distances compare field by field, and the smaller is the closer.
type Distance { script_fit: Int, fallback_rank: Int, lacks_region: Bool, is_specialized: Bool }

Distance is Ordered

fn Tables.distance(self, want: Tag, offer: Tag, ranks: Map<Text, Int>) -> Distance {
  Distance {
    script_fit: Int(@script_fit(want, offer)),
    fallback_rank: ranks.get("{offer}") else ranks.size,
    lacks_region: want.region is none or offer.region != want.region,
    is_specialized: offer.variants.any(variant => not want.variants.has(variant))
      or offer.extensions.any(extension => not want.extensions.has(extension))
      or (offer.script is not none and offer.script != @known_script(want)),
  }
}
