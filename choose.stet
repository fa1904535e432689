// Chooses among the available translations for a list of preferences.

part of langtag

pub data Choice {
  // The translation as the caller listed it, and its position in that list.
  tag: Tag,
  index: Size,
  // The position of the preference that it was chosen for.
  preference: Size,
  script_fit: ScriptFit,
  // Parents led to it from the preference's language, which you may reader to tell the reader.
  in_other_language: Bool = false,
}

// Returns the closest translation for the earliest preference that any translation suits, or none
// if the caller has to use its own default. Tags in both lists are made canonical first.
//
// Unless other scripts are allowed, a preference that's a language alone is in the script of the
// first earlier one in that language whose script is known, since browsers add zh after zh-TW.
//
// Of those that suit it, one in the reader's script beats one whose script is unknown. Then the
// order is that of the preference's fallbacks, then of later preferences' fallbacks, and last come
// other forms of the language, such as en-US for a reader of en-GB. Ties go to the first listed.
//
// A relative, such as es-AR for a reader of es-MX if both have the parent es-419, then replaces any
// pick but a fallback from a step before the reader's language alone.
//
// Only if no translation suits any preference are the other languages in their lines tried, in the
// order of the preferences and then of each line.
//
// Last, of those with the pick's canonical tag and script fit, the choice is the one that's written
// as the preference is, or else one whose language is, or else the first listed.
pub fn Tables.choose(
  self,
  preferences: [Tag],
  available: [Tag],
  allow_other_scripts: Bool = false,
) -> Choice? {
  claim never panics
  claim terminates

  // This calls no other code, so that it can prove an index in a program that imports the package.
  claim if result is some(choice) {
    available.get(choice.index) == choice.tag and choice.preference < preferences.size
  }

  claim if result is some(choice) {
    @can_read_at(preferences, choice.preference, choice.tag, allow_other_scripts)
      and @reaches(preferences[choice.preference], choice.tag)
      and choice.in_other_language != @same_language(preferences[choice.preference], choice.tag)
  }

  claim if @parents.is_empty() and result is some(choice) { not choice.in_other_language }

  // A language alone never gets round the script that it takes from an earlier preference.
  claim if not allow_other_scripts
      and result is some(choice)
      and @script_taken(preferences, choice.preference) is some(taken) {
    choice.in_other_language and (@script_of(choice.tag) else taken) == taken
  }

  // No preference is passed over if a translation suits it. A choice in another language passes
  // over them all.
  spec is_suited = result is some(made) and not made.in_other_language
  claim every passed in 0..preferences.size {
    if not is_suited or passed < (result?.preference else 0) {
      every tag in available {
        not @same_language(preferences[passed], tag)
          or not @can_read_at(preferences, passed, tag, allow_other_scripts)
      }
    }
  }

  // Failing that, none is passed over if its line reaches a translation that it can read.
  claim every passed in 0..(result?.preference else preferences.size) {
    every tag in available {
      is_suited
        or not @reaches(preferences[passed], tag)
        or not @can_read_at(preferences, passed, tag, allow_other_scripts)
    }
  }

  // The choice says truly how its script fits, and none in its language has a better fit.
  claim if result is some(choice) {
    choice.script_fit == @fit_at(preferences, choice.preference, choice.tag, allow_other_scripts)
      and every tag in available {
        not @same_language(choice.tag, tag)
          or not @can_read_at(preferences, choice.preference, tag, allow_other_scripts)
          or Int(choice.script_fit)
            <= Int(@fit_at(preferences, choice.preference, tag, allow_other_scripts))
      }
  }

  // A first preference that's on offer just as it was written is what the reader gets.
  claim if preferences.first() is some(first)
      and available.has(first)
      and every tag in available { tag.is_well_formed() } {
    result?.tag == first and result?.preference == 0
  }

  // None with the same canonical tag and script fit is written more like the preference, or is
  // written as much like it and listed earlier.
  claim if result is some(choice) and preferences.get(choice.preference) is some(asked) {
    every index, tag in available {
      @canonical(tag) != @canonical(choice.tag)
        or @fit_at(preferences, choice.preference, tag, allow_other_scripts) != choice.script_fit
        or (choice.tag != asked, choice.tag.language != asked.language, choice.index)
          <= (tag != asked, tag.language != asked.language, index)
    }
  }

  readers = @readers_for(preferences, allow_other_scripts)
  offered = available.map(tag => @meaning_of(tag))
  prove every at, reader in readers {
    every i, offer in offered {
      @fit_at(preferences, at, available[i], allow_other_scripts)
        == script_fit(reader.script, offer.script)
    }
  }

  prove every at, reader in readers {
    every i, offer in offered {
      @can_read_at(preferences, at, available[i], allow_other_scripts)
        == can_use(reader, offer.tag.language, offer, allow_other_scripts)
    }
  }

  prove every at, reader in readers {
    if not allow_other_scripts and @script_taken(preferences, at) is not none {
      reader.tag.private_use.is_empty()
    }
  }

  (preference, language) = try @first_served(readers, offered, allow_other_scripts)
  reader = readers[preference]
  prove @canonical(preferences[preference]) == reader.tag
  pick = @closest(readers[preference..], language, offered, allow_other_scripts)
    else panic("one translation serves the preference")
  index = written_most_like(pick, preferences[preference], reader.script, available, offered)
  Choice {
    tag: available[index],
    index,
    preference,
    script_fit: script_fit(reader.script, offered[index].script),
    in_other_language: language != reader.tag.language,
  }
}

// Whatever the tables, a reader who names a script isn't given a translation that names another,
// unless an alias overrules one of the two.
pub proof fn named_scripts_never_mix(tables: Tables, preferences: [Tag], available: [Tag]) {
  require fits(preferences), fits(available)

  claim if tables.choose(preferences, available) returns some(choice)
      and preferences[choice.preference].script is some(asked)
      and choice.tag.script is some(given) {
    asked == given or tables.aliases.overrules(asked) or tables.aliases.overrules(given)
  }
}

// What each preference means, given those that come before it.
fn Tables.readers_for(self, preferences: [Tag], allow_other_scripts: Bool) -> List<Reader> {
  claim result.size == preferences.size
  claim every at, reader in result { @means(preferences, at, reader, allow_other_scripts) }
  claim every at, reader in result {
    allow_other_scripts
      or @script_taken(preferences, at) is none
      or has_script(result[..at], reader.tag.language, reader.script)
  }

  var readers = List<Reader>(), first_scripts = Map<Text?, Text>()
  for at, preference in preferences {
    invariant readers.size == at
    invariant every done, reader in readers {
      @means(preferences, done, reader, allow_other_scripts)
    }

    invariant every language, script in first_scripts { has_script(readers, language, script) }
    invariant every done, reader in readers {
      allow_other_scripts
        or @script_taken(preferences, done) is none
        or has_script(readers[..done], reader.tag.language, reader.script)
    }

    invariant every language: Text? {
      first_scripts.get(language) == @first_script(preferences[..at], language)
    }

    var reader = @meaning_of(preference)
    if first_scripts.get(reader.tag.language) is some(first) {
      if not allow_other_scripts
          and preference.is_language_alone()
          and reader.tag.is_language_alone() {
        reader.script = first
      }
    } else if reader.script is some(script) {
      first_scripts[reader.tag.language] = script
    }

    readers.push(reader)
  }

  readers
}

fn Tag.is_language_alone(self) -> Bool { self == Tag { language: @language } }

fn can_use(reader: Reader, language: Text?, offer: Meaning, allow_other_scripts: Bool) -> Bool {
  offer.tag.language == language
    and (allow_other_scripts or script_fit(reader.script, offer.script) != :different)
    and (offer.tag.private_use.is_empty() or offer.tag.private_use == reader.tag.private_use)
}

// Returns the position of the preference that decides, and the language that it's served in.
fn Tables.first_served(
  self,
  readers: [Reader],
  offered: [Meaning],
  allow_other_scripts: Bool,
) -> (Size, Text?)? {
  claim if result is some((at, language)) {
    at < readers.size
      and is_served(readers[at], language, offered, allow_other_scripts)
      and (language == readers[at].tag.language
        or any step in @line_of(readers[at].tag) { step.language == language })
  }

  claim if @parents.is_empty() and result is some((at, language)) {
    language == readers[at].tag.language
  }

  spec is_suited = result is some((first, served))
    and first < readers.size
    and served == readers[first].tag.language
  claim every at, reader in readers {
    if not is_suited or at < (result?.0 else 0) {
      not is_served(reader, reader.tag.language, offered, allow_other_scripts)
    }
  }

  claim every at in 0..(result?.0 else readers.size) {
    is_suited or every step in @line_of(readers[at].tag) {
      not is_served(readers[at], step.language, offered, allow_other_scripts)
    }
  }

  offers = Offers.new(offered)
  prove every reader in readers {
    every language: Text? {
      offers.serve(reader, language, allow_other_scripts)
        == is_served(reader, language, offered, allow_other_scripts)
    }
  }

  for at, reader in readers {
    if offers.serve(reader, reader.tag.language, allow_other_scripts) {
      return (at, reader.tag.language)
    }
  }

  if @parents.is_empty() { return none }
  for at, reader in readers {
    invariant every earlier in 0..at {
      @line_of(readers[earlier].tag) returns _ and every step in @line_of(readers[earlier].tag) {
        not is_served(readers[earlier], step.language, offered, allow_other_scripts)
      }
    }

    line = @line_of(reader.tag)
    for s, step in line {
      invariant every tried in line[..s] {
        not is_served(reader, tried.language, offered, allow_other_scripts)
      }

      if offers.serve(reader, step.language, allow_other_scripts) { return (at, step.language) }
    }
  }

  none
}

// The translations, by language and private use. There may be many of them and many preferences, so
// they're looked up instead of trying each pair.
type Offers { in_any_script: Set<(Text?, List<Text>)>, by_script: Set<(Text?, List<Text>, Text?)> }

fn Offers.new(offered: [Meaning]) -> Offers {
  Offers {
    in_any_script: Set.of(offered.map(offer => (offer.tag.language, offer.tag.private_use))),
    by_script: Set.of(
      offered.map(offer => (offer.tag.language, offer.tag.private_use, offer.script))
    ),
  }
}

// Says whether the reader can use some translation in the language.
fn Offers.serve(self, reader: Reader, language: Text?, allow_other_scripts: Bool) -> Bool {
  [List<Text>(), reader.tag.private_use].any(private_use => {
    if allow_other_scripts or reader.script is none {
      @in_any_script.has((language, private_use))
    } else {
      @by_script.has((language, private_use, reader.script))
        or @by_script.has((language, private_use, none))
    }
  })
}

// Returns the position of the translation in the language that's best for the first preference.
fn Tables.closest(
  self,
  readers: [Reader],
  language: Text?,
  offered: [Meaning],
  allow_other_scripts: Bool,
) -> Size? {
  require not readers.is_empty()
  claim if result is some(index) {
    index < offered.size and can_use(readers[0], language, offered[index], allow_other_scripts)
  }

  claim every offer in offered {
    not can_use(readers[0], language, offer, allow_other_scripts)
      or (result is some(index)
        and Int(script_fit(readers[0].script, offered[index].script))
          <= Int(script_fit(readers[0].script, offer.script)))
  }

  // Nothing is closer than the reader's own canonical tag in their own script.
  claim if language == readers[0].tag.language
      and offered.has(readers[0])
      and every offer in offered { offer.tag.is_well_formed() } {
    result is some(index) and offered[index].tag == readers[0].tag
  }

  reader = readers[0]
  ranks = @fallback_ranks(readers, language, offered, allow_other_scripts)
  variants = Set.of(reader.tag.variants)
  var candidates = List<Candidate>()
  for index, offer in offered {
    invariant every candidate in candidates {
      candidate.index < index
        and can_use(reader, language, offered[candidate.index], allow_other_scripts)
        and candidate.distance.script_fit
          == Int(script_fit(reader.script, offered[candidate.index].script))
        and candidate.tag == offered[candidate.index].tag
        and candidate.distance.fallback_rank == (ranks.get(candidate.tag.written()) else ranks.size)
    }

    invariant every at in 0..index {
      not can_use(reader, language, offered[at], allow_other_scripts)
        or any candidate in candidates { candidate.index == at }
    }

    if can_use(reader, language, offer, allow_other_scripts) {
      candidates.push(Candidate {
        index,
        tag: offer.tag,
        distance: distance(reader, offer, ranks, variants),
      })
    }
  }

  pick = try candidates.min_by(candidate => candidate.distance)
  if language != reader.tag.language { return pick.index }
  proof if offered.has(reader) and every offer in offered { offer.tag.is_well_formed() } {
    prove any candidate in candidates { offered[candidate.index] == reader }
    prove starts_with_only(ranks, reader.tag.written())
    prove pick.distance.fallback_rank <= 0
    prove pick.tag.written() == reader.tag.written()
    writing_is_unique(pick.tag, reader.tag)
    prove pick.tag == reader.tag
  }

  @relative_instead(pick, candidates, reader, allow_other_scripts) else pick.index
}

// Of the translations with the pick's canonical tag and script fit, returns the position of the one
// that's written most like the preference. `script` is the reader's.
fn written_most_like(
  pick: Size,
  asked: Tag,
  script: Text?,
  available: [Tag],
  offered: [Meaning],
) -> Size {
  require pick < offered.size, available.size == offered.size
  claim result < offered.size and are_alike(offered[result], offered[pick], script)
  claim every index, offer in offered {
    not are_alike(offer, offered[pick], script)
      or (unlikeness(asked, available[result]), result)
        <= (unlikeness(asked, available[index]), index)
  }

  var best = pick
  for index, offer in offered {
    if are_alike(offer, offered[pick], script)
        and (unlikeness(asked, available[index]), index)
          < (unlikeness(asked, available[best]), best) {
      best = index
    }
  }

  best
}

fn are_alike(a: Meaning, b: Meaning, script: Text?) -> Bool {
  a.tag == b.tag and script_fit(script, a.script) == script_fit(script, b.script)
}

fn unlikeness(asked: Tag, given: Tag) -> Int {
  if given == asked { 0 } else if given.language == asked.language { 1 } else { 2 }
}

// A translation that the reader can use: its position in the caller's list and its canonical tag.
type Candidate { index: Size, tag: read Tag, distance: Distance }

// Returns the position of the relative that replaces the pick, if one does.
fn Tables.relative_instead(
  self,
  pick: Candidate,
  candidates: [Candidate],
  reader: Reader,
  allow_other_scripts: Bool,
) -> Size? {
  claim if result is some(index) {
    any relative in candidates {
      relative.index == index and relative.distance.script_fit <= pick.distance.script_fit
    }
  }

  claim if pick.tag == reader.tag { result is none }

  near = Set.of(@regional_steps(reader.tag))
  relatives = candidates.filter_map(candidate => {
    if candidate.tag.region == reader.tag.region
        or candidate.distance.is_specialized
        or candidate.distance.script_fit > pick.distance.script_fit {
      return none
    }

    earliest_shared =
      try @regional_steps(candidate.tag).filter_map(step => near.position(step)).min()
    (earliest_shared, candidate.distance, candidate.index)
  })

  (_, _, index) = try relatives.min()
  step = pick.tag.step()
  is_close = near.has(step)
    and @ranked_forms(reader, step.language, [step], allow_other_scripts).has(pick.tag)
  if is_close { none } else { index }
}

// Numbers the fallbacks that all the preferences have in one language, in order. A line may be
// long, so this leaves out the steps that no translation is in.
fn Tables.fallback_ranks(
  self,
  readers: [Reader],
  language: Text?,
  offered: [Meaning],
  allow_other_scripts: Bool,
) -> Map<Text, Int> {
  require not readers.is_empty()

  // The first preference's own tag comes before all the others, if it's on offer.
  spec own = readers[0].tag.written()
  spec is_offered = language == readers[0].tag.language and offered.has(readers[0])
  claim if is_offered { starts_with_only(result, own) }

  var regions = Set<Text?>(), ranks = Map<Text, Int>()
  for at, offer in offered {
    invariant every done in offered[..at] {
      done.tag.language != language or regions.has(done.tag.region)
    }

    if offer.tag.language == language { regions.add(offer.tag.region) }
  }

  for at, reader in readers {
    invariant if is_offered {
      if at == 0 { ranks.is_empty() } else { starts_with_only(ranks, own) }
    }

    if reader.tag.language != language and @parents.is_empty() { continue }
    steps = @line_of(reader.tag)
      .into_filtered(step => step.language == language and regions.has(step.region))
    if steps.is_empty() { continue }
    for f, form in @ranked_forms(reader, language, steps, allow_other_scripts) {
      invariant if is_offered {
        if at == 0 and f == 0 { ranks.is_empty() } else { starts_with_only(ranks, own) }
      }

      _ = ranks.get_or_insert("{form}", ranks.size)
    }
  }

  ranks
}

// The fallbacks for some steps, as choosing counts them. The canonical tag comes first, even if it
// has lost its script, since a translation's may have done the same.
fn Tables.ranked_forms(
  self,
  reader: Reader,
  language: Text?,
  steps: [Step],
  allow_other_scripts: Bool,
) -> List<Tag> {
  [reader.tag] + @chain_for(reader, language, steps, allow_other_scripts, default_max_variants)
}

// Distances compare field by field, and the smaller is the closer.
type Distance { script_fit: Int, fallback_rank: Int, lacks_region: Bool, is_specialized: Bool }

Distance is Ordered

// `variants` are the reader's.
fn distance(
  reader: Reader,
  offer: Meaning,
  ranks: Map<Text, Int>,
  variants: Set<Text>,
) -> Distance {
  Distance {
    script_fit: Int(script_fit(reader.script, offer.script)),
    fallback_rank: ranks.get("{offer.tag}") else ranks.size,
    lacks_region: reader.tag.region is none or offer.tag.region != reader.tag.region,
    is_specialized: offer.tag.variants.any(variant => not variants.has(variant))
      or offer.tag.extensions.any(extension => not reader.tag.extensions.has(extension))
      or (offer.tag.script is not none and offer.tag.script != reader.script),
  }
}
