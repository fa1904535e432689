// Picks among translations that are the same once aliases are replaced, by how they're written.

part of langtag

// Of the translations with the pick's canonical tag and script fit, returns the position of the one
// that's written most like the preference, or the first listed of those. `script` is the reader's.
fn written_most_like(
  pick: Size,
  asked: Tag,
  script: Text?,
  available: [Tag],
  offered: [Meaning],
) -> Size {
  require pick < offered.size, available.size == offered.size
  claim result < offered.size and are_alike(offered[result], offered[pick], script)
  claim every index, offer in offered {
    not are_alike(offer, offered[pick], script)
      or (unlikeness(asked, available[result]), result)
        <= (unlikeness(asked, available[index]), index)
  }

  var best = pick
  for index, offer in offered {
    if are_alike(offer, offered[pick], script)
        and (unlikeness(asked, available[index]), index)
          < (unlikeness(asked, available[best]), best) {
      best = index
    }
  }

  best
}

fn are_alike(a: Meaning, b: Meaning, script: Text?) -> Bool {
  a.tag == b.tag and script_fit(script, a.script) == script_fit(script, b.script)
}

fn unlikeness(asked: Tag, given: Tag) -> Int {
  if given == asked { 0 } else if given.language == asked.language { 1 } else { 2 }
}
