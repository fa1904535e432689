// Looks for a translation from a region that parents make close to the reader's.

part of langtag

// Returns the position of the relative that replaces the pick, if one does.
fn Tables.relative_instead(
  self,
  pick: Candidate,
  candidates: [Candidate],
  reader: Reader,
  allow_other_scripts: Bool,
) -> Size? {
  claim if result is some(index) {
    any relative in candidates {
      relative.index == index and relative.distance.script_fit <= pick.distance.script_fit
    }
  }

  claim if pick.tag == reader.tag { result is none }

  near = Set.of(@regional_steps(reader.tag))
  relatives = candidates.filter_map(candidate => {
    if candidate.tag.region == reader.tag.region
        or candidate.distance.is_specialized
        or candidate.distance.script_fit > pick.distance.script_fit {
      return none
    }

    earliest_shared =
      try @regional_steps(candidate.tag).filter_map(step => near.position(step)).min()
    (earliest_shared, candidate.distance, candidate.index)
  })

  (_, _, index) = try relatives.min()
  step = pick.tag.step()
  is_close = near.has(step)
    and @ranked_forms(reader, step.language, [step], allow_other_scripts).has(pick.tag)
  if is_close { none } else { index }
}

// The steps of the canonical tag's line that come before its language alone.
fn Tables.regional_steps(self, tag: Tag) -> List<Step> {
  var line = @line_of(tag)
  line.truncate(line.find_where(step => step.region is none) else line.size)
  line
}
