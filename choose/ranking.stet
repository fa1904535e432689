// Finds the closest translation in the language that's been decided on.

part of langtag

// A translation that the reader can use: its position in the caller's list and its canonical tag.
type Candidate { index: Size, tag: read Tag, distance: Distance }

// Distances compare field by field, and the smaller is the closer.
type Distance { script_fit: Int, fallback_rank: Int, lacks_region: Bool, is_specialized: Bool }

Distance is Ordered

// Returns the position of the translation in the language that's best for the first reader. Later
// readers only help to rank those that aren't the first one's fallbacks.
fn Tables.closest(
  self,
  readers: [Reader],
  language: Text?,
  offered: [Meaning],
  allow_other_scripts: Bool,
) -> Size {
  require not readers.is_empty()
  proved require is_served(readers[0], language, offered, allow_other_scripts)
  claim result < offered.size
    and can_use(readers[0], language, offered[result], allow_other_scripts)

  // No translation that the reader can use has a script that fits better.
  claim every offer in offered {
    not can_use(readers[0], language, offer, allow_other_scripts)
      or Int(script_fit(readers[0].script, offered[result].script))
        <= Int(script_fit(readers[0].script, offer.script))
  }

  // Nothing is closer than the reader's own canonical tag in their own script.
  spec has_own_tag = language == readers[0].tag.language
    and offered.has(readers[0])
    and every offer in offered { offer.tag.is_well_formed() }
  claim if has_own_tag { offered[result].tag == readers[0].tag }

  reader = readers[0]
  ranks = @fallback_ranks(readers, language, offered, allow_other_scripts)
  candidates = candidates_for(reader, language, offered, ranks, allow_other_scripts)
  pick = candidates.min_by(candidate => candidate.distance)
    else panic("a reader who's served has a candidate")
  proof if has_own_tag {
    own_tag_is_closest(pick, candidates, reader, offered, allow_other_scripts)
  }

  if language != reader.tag.language { return pick.index }
  @relative_instead(pick, candidates, reader, allow_other_scripts) else pick.index
}

// Returns each translation in the language that the reader can use, with its distance from them.
fn candidates_for(
  reader: Reader,
  language: Text?,
  offered: [Meaning],
  ranks: Map<Text, Int>,
  allow_other_scripts: Bool,
) -> List<Candidate> {
  claim are_candidates(result, reader, language, offered, allow_other_scripts)
  claim if starts_with_only(ranks, reader.tag.written()) { ranks_first(reader.tag, result) }

  variants = Set.of(reader.tag.variants)
  var candidates = List<Candidate>()
  for index, offer in offered {
    invariant are_candidates(candidates, reader, language, offered[..index], allow_other_scripts)
    invariant if starts_with_only(ranks, reader.tag.written()) {
      ranks_first(reader.tag, candidates)
    }

    if can_use(reader, language, offer, allow_other_scripts) {
      candidates.push(Candidate {
        index,
        tag: offer.tag,
        distance: distance(reader, offer, ranks, variants),
      })
    }
  }

  candidates
}

fn can_use(reader: Reader, language: Text?, offer: Meaning, allow_other_scripts: Bool) -> Bool {
  offer.tag.language == language
    and (allow_other_scripts or script_fit(reader.script, offer.script) != :different)
    and (offer.tag.private_use.is_empty() or offer.tag.private_use == reader.tag.private_use)
}

// `variants` are the reader's.
fn distance(
  reader: Reader,
  offer: Meaning,
  ranks: Map<Text, Int>,
  variants: Set<Text>,
) -> Distance {
  Distance {
    script_fit: Int(script_fit(reader.script, offer.script)),
    fallback_rank: ranks.get("{offer.tag}") else ranks.size,
    lacks_region: reader.tag.region is none or offer.tag.region != reader.tag.region,
    is_specialized: offer.tag.variants.any(variant => not variants.has(variant))
      or offer.tag.extensions.any(extension => not reader.tag.extensions.has(extension))
      or (offer.tag.script is not none and offer.tag.script != reader.script),
  }
}

// Numbers the fallbacks that all the preferences have in one language, in order. A line may be
// long, so this leaves out the steps that no translation is in.
fn Tables.fallback_ranks(
  self,
  readers: [Reader],
  language: Text?,
  offered: [Meaning],
  allow_other_scripts: Bool,
) -> Map<Text, Int> {
  require not readers.is_empty()

  // The first preference's own tag comes before all the others, if it's on offer.
  spec own = readers[0].tag.written()
  spec is_offered = language == readers[0].tag.language and offered.has(readers[0])
  claim if is_offered { starts_with_only(result, own) }

  var regions = Set<Text?>(), ranks = Map<Text, Int>()
  for at, offer in offered {
    invariant every done in offered[..at] {
      done.tag.language != language or regions.has(done.tag.region)
    }

    if offer.tag.language == language { regions.add(offer.tag.region) }
  }

  for at, reader in readers {
    invariant if is_offered {
      if at == 0 { ranks.is_empty() } else { starts_with_only(ranks, own) }
    }

    if reader.tag.language != language and @parents.is_empty() { continue }
    steps = @line_of(reader.tag)
      .into_filtered(step => step.language == language and regions.has(step.region))
    if steps.is_empty() { continue }
    for f, form in @ranked_forms(reader, language, steps, allow_other_scripts) {
      invariant if is_offered {
        if at == 0 and f == 0 { ranks.is_empty() } else { starts_with_only(ranks, own) }
      }

      _ = ranks.get_or_insert("{form}", ranks.size)
    }
  }

  ranks
}

// The fallbacks for some steps, as choosing counts them. The canonical tag comes first, even if it
// has lost its script, since a translation's may have done the same.
fn Tables.ranked_forms(
  self,
  reader: Reader,
  language: Text?,
  steps: [Step],
  allow_other_scripts: Bool,
) -> List<Tag> {
  [reader.tag] + @chain_for(reader, language, steps, allow_other_scripts, default_max_variants)
}
