// Finds the preference that decides, and the language that it's served in.

part of langtag

// Returns the position of the preference that decides, and the language that it's served in.
fn Tables.first_served(
  self,
  readers: [Reader],
  offered: [Meaning],
  allow_other_scripts: Bool,
) -> (Size, Text?)? {
  claim if result is some((at, language)) {
    at < readers.size
      and is_served(readers[at], language, offered, allow_other_scripts)
      and (language == readers[at].tag.language
        or any step in @line_of(readers[at].tag) { step.language == language })
  }

  claim if @parents.is_empty() and result is some((at, language)) {
    language == readers[at].tag.language
  }

  spec is_suited = result is some((first, served))
    and first < readers.size
    and served == readers[first].tag.language
  claim every at, reader in readers {
    if not is_suited or at < (result?.0 else 0) {
      not is_served(reader, reader.tag.language, offered, allow_other_scripts)
    }
  }

  claim every at in 0..(result?.0 else readers.size) {
    is_suited or every step in @line_of(readers[at].tag) {
      not is_served(readers[at], step.language, offered, allow_other_scripts)
    }
  }

  offers = Offers.new(offered)
  prove every reader in readers {
    every language: Text? {
      offers.serve(reader, language, allow_other_scripts)
        == is_served(reader, language, offered, allow_other_scripts)
    }
  }

  for at, reader in readers {
    if offers.serve(reader, reader.tag.language, allow_other_scripts) {
      return (at, reader.tag.language)
    }
  }

  if @parents.is_empty() { return none }
  for at, reader in readers {
    invariant every earlier in 0..at {
      @line_of(readers[earlier].tag) returns _ and every step in @line_of(readers[earlier].tag) {
        not is_served(readers[earlier], step.language, offered, allow_other_scripts)
      }
    }

    line = @line_of(reader.tag)
    for s, step in line {
      invariant every tried in line[..s] {
        not is_served(reader, tried.language, offered, allow_other_scripts)
      }

      if offers.serve(reader, step.language, allow_other_scripts) { return (at, step.language) }
    }
  }

  none
}

// The translations, by language and private use. There may be many of them and many preferences, so
// they're looked up instead of trying each pair.
type Offers { in_any_script: Set<(Text?, List<Text>)>, by_script: Set<(Text?, List<Text>, Text?)> }

fn Offers.new(offered: [Meaning]) -> Offers {
  Offers {
    in_any_script: Set.of(offered.map(offer => (offer.tag.language, offer.tag.private_use))),
    by_script: Set.of(
      offered.map(offer => (offer.tag.language, offer.tag.private_use, offer.script))
    ),
  }
}

// Says whether the reader can use some translation in the language.
fn Offers.serve(self, reader: Reader, language: Text?, allow_other_scripts: Bool) -> Bool {
  [List<Text>(), reader.tag.private_use].any(private_use => {
    if allow_other_scripts or reader.script is none {
      @in_any_script.has((language, private_use))
    } else {
      @by_script.has((language, private_use, reader.script))
        or @by_script.has((language, private_use, none))
    }
  })
}
