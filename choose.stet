// Chooses among the available translations for a list of preferences.

part of langtag

pub data Choice {
  // The translation as the caller listed it, and its position in that list.
  tag: Tag,
  index: Size,
  // The position of the preference that it was chosen for.
  preference: Size,
  script_fit: ScriptFit,
  // Parents led to it from the preference's language, which you may want to tell the reader.
  in_other_language: Bool = false,
}

// Returns the closest translation for the earliest preference that any translation suits, or none
// if the caller has to use its own default. Tags in both lists are made canonical first.
//
// The choice is made in five stages, each of which has a file in choose/:
//
// 1. Readers. Unless other scripts are allowed, a preference that's a language alone takes the
//    first known script of an earlier one in that language, since browsers add zh after zh-TW.
// 2. Deciding. The earliest preference that any translation suits decides. Only if there's none are
//    the other languages in their lines tried, in the order of the preferences and of each line.
// 3. Ranking. A translation in the reader's script beats one whose script is unknown. Then come the
//    preference's fallbacks, then later preferences' fallbacks, and last other forms of the
//    language, such as en-US for a reader of en-GB. Of those equally close, it picks the first.
// 4. Relatives. One such as es-AR, for a reader of es-MX if both have the parent es-419, replaces
//    any pick but a fallback from a step before the reader's language alone.
// 5. Names. The pick settles the canonical tag and the script fit. If several translations have
//    those, as mo and ro may, the choice is the one that's written most like the preference.
pub fn Tables.choose(
  self,
  preferences: [Tag],
  available: [Tag],
  allow_other_scripts: Bool = false,
) -> Choice? {
  claim never panics
  claim terminates

  // This calls no other code, so that it can prove an index in a program that imports the package.
  claim if result is some(choice) {
    available.get(choice.index) == choice.tag and choice.preference < preferences.size
  }

  claim if result is some(choice) {
    @can_read_at(preferences, choice.preference, choice.tag, allow_other_scripts)
      and @reaches(preferences[choice.preference], choice.tag)
      and choice.in_other_language != @same_language(preferences[choice.preference], choice.tag)
  }

  claim if @parents.is_empty() and result is some(choice) { not choice.in_other_language }

  // A language alone never gets round the script that it takes from an earlier preference.
  claim if not allow_other_scripts
      and result is some(choice)
      and @script_taken(preferences, choice.preference) is some(taken) {
    choice.in_other_language and (@script_of(choice.tag) else taken) == taken
  }

  // No preference is passed over if a translation suits it. A choice in another language passes
  // over them all.
  spec is_suited = result is some(made) and not made.in_other_language
  claim every passed in 0..preferences.size {
    if not is_suited or passed < (result?.preference else 0) {
      every tag in available {
        not @same_language(preferences[passed], tag)
          or not @can_read_at(preferences, passed, tag, allow_other_scripts)
      }
    }
  }

  // Failing that, none is passed over if its line reaches a translation that it can read.
  claim every passed in 0..(result?.preference else preferences.size) {
    every tag in available {
      is_suited
        or not @reaches(preferences[passed], tag)
        or not @can_read_at(preferences, passed, tag, allow_other_scripts)
    }
  }

  // The choice says truly how its script fits, and none in its language has a better fit.
  claim if result is some(choice) {
    choice.script_fit == @fit_at(preferences, choice.preference, choice.tag, allow_other_scripts)
      and every tag in available {
        not @same_language(choice.tag, tag)
          or not @can_read_at(preferences, choice.preference, tag, allow_other_scripts)
          or Int(choice.script_fit)
            <= Int(@fit_at(preferences, choice.preference, tag, allow_other_scripts))
      }
  }

  // A first preference that's on offer just as it was written is what the reader gets.
  claim if preferences.first() is some(first)
      and available.has(first)
      and every tag in available { tag.is_well_formed() } {
    result?.tag == first and result?.preference == 0
  }

  // None with the same canonical tag and script fit is written more like the preference, or is
  // written as much like it and listed earlier.
  claim if result is some(choice) and preferences.get(choice.preference) is some(asked) {
    every index, tag in available {
      @canonical(tag) != @canonical(choice.tag)
        or @fit_at(preferences, choice.preference, tag, allow_other_scripts) != choice.script_fit
        or (choice.tag != asked, choice.tag.language != asked.language, choice.index)
          <= (tag != asked, tag.language != asked.language, index)
    }
  }

  readers = @readers_for(preferences, allow_other_scripts)
  offered = available.map(tag => @meaning_of(tag))

  // The claims are about the caller's tags, and the stages work on what those mean.
  prove every at, reader in readers {
    every i, offer in offered {
      @fit_at(preferences, at, available[i], allow_other_scripts)
          == script_fit(reader.script, offer.script)
        and @can_read_at(preferences, at, available[i], allow_other_scripts)
          == can_use(reader, offer.tag.language, offer, allow_other_scripts)
    }
  }

  // A language alone has no private use, so whatever suits it suits the one whose script it takes.
  prove every at, reader in readers {
    if not allow_other_scripts and @script_taken(preferences, at) is not none {
      reader.tag.private_use.is_empty()
    }
  }

  (preference, language) = try @first_served(readers, offered, allow_other_scripts)
  reader = readers[preference]
  prove @canonical(preferences[preference]) == reader.tag
  pick = @closest(readers[preference..], language, offered, allow_other_scripts)
  index = written_most_like(pick, preferences[preference], reader.script, available, offered)
  Choice {
    tag: available[index],
    index,
    preference,
    script_fit: script_fit(reader.script, offered[index].script),
    in_other_language: language != reader.tag.language,
  }
}

// Whatever the tables, a reader who names a script isn't given a translation that names another,
// unless an alias overrules one of the two.
pub proof fn named_scripts_never_mix(tables: Tables, preferences: [Tag], available: [Tag]) {
  require fits(preferences), fits(available)

  claim if tables.choose(preferences, available) returns some(choice)
      and preferences[choice.preference].script is some(asked)
      and choice.tag.script is some(given) {
    asked == given or tables.aliases.overrules(asked) or tables.aliases.overrules(given)
  }
}
