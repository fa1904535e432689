// Words for the claims on the helpers of `choose`.

part of langtag

// It's what the preference at the position means, with any script that it takes.
spec fn Tables.means(
  self,
  preferences: [Tag],
  at: Int,
  reader: Reader,
  allow_other_scripts: Bool,
) -> Bool {
  require 0 <= at < preferences.size

  taken = if allow_other_scripts { none } else { @script_taken(preferences, at) }
  own = @spec_meaning_of(preferences[at])
  @meaning_of(preferences[at]) returns _
    and @meaning_of(preferences[at]) == own
    and reader.tag == own.tag
    and reader.script == (taken else own.script)
}

spec fn has_script(readers: [Reader], language: Text?, script: Text?) -> Bool {
  any reader in readers { reader.tag.language == language and reader.script == script }
}

// The first form ranks strictly before every other.
spec fn starts_with_only(ranks: Map<Text, Int>, first: [u8]) -> Bool {
  (any form, _ in ranks { form == first })
    and every form, rank in ranks { rank >= 0 and (rank == 0) == (form == first) }
}

// The spec of `can_use`.
spec fn spec_can_use(
  reader: Reader,
  language: Text?,
  offer: Meaning,
  allow_other_scripts: Bool,
) -> Bool {
  offer.tag.language == language
    and (allow_other_scripts or spec_script_fit(reader.script, offer.script) != :different)
    and private_use_suits(reader.tag, offer.tag)
}

// The reader can use some translation in the language. This mustn't call any code, since it's in a
// `proved require`, where a caller's release can't show that such a call returns.
spec fn is_served(
  reader: Reader,
  language: Text?,
  offered: [Meaning],
  allow_other_scripts: Bool,
) -> Bool {
  any offer in offered { spec_can_use(reader, language, offer, allow_other_scripts) }
}

// They're just the translations that the reader can use, each with its tag and its script's fit.
spec fn are_candidates(
  candidates: [Candidate],
  reader: Reader,
  language: Text?,
  offered: [Meaning],
  allow_other_scripts: Bool,
) -> Bool {
  (every candidate in candidates {
    offered.get(candidate.index) is some(offer)
      and spec_can_use(reader, language, offer, allow_other_scripts)
      and candidate.tag == offer.tag
      and candidate.distance.script_fit == Int(spec_script_fit(reader.script, offer.script))
  })
    and every index, offer in offered {
      not spec_can_use(reader, language, offer, allow_other_scripts)
        or any candidate in candidates { candidate.index == index }
    }
}

// The candidates that are written as the tag is rank strictly before the others.
spec fn ranks_first(tag: Tag, candidates: [Candidate]) -> Bool {
  every candidate in candidates {
    candidate.distance.fallback_rank >= 0
      and (candidate.distance.fallback_rank == 0) == (candidate.tag.written() == tag.written())
  }
}

proof fn own_tag_is_closest(
  pick: Candidate,
  candidates: [Candidate],
  reader: Reader,
  offered: [Meaning],
  allow_other_scripts: Bool,
) {
  require offered.has(reader), every offer in offered { offer.tag.is_well_formed() }
  require are_candidates(candidates, reader, reader.tag.language, offered, allow_other_scripts)
  require ranks_first(reader.tag, candidates)
  require candidates.has(pick), every other in candidates { pick.distance <= other.distance }

  claim pick.tag == reader.tag

  // The reader's own tag is a candidate of the first rank, so the pick has that rank too. Ranks go
  // by a tag's text, but no two tags are written alike.
  prove any candidate in candidates { offered[candidate.index] == reader }

  writing_is_unique(offered[pick.index].tag, reader.tag)
}
