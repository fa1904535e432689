// Works out what each preference asks for.

part of langtag

// What each preference means, given those that come before it.
fn Tables.readers_for(self, preferences: [Tag], allow_other_scripts: Bool) -> List<Reader> {
  claim result.size == preferences.size
  claim every at, reader in result { @means(preferences, at, reader, allow_other_scripts) }
  claim every at, reader in result {
    allow_other_scripts
      or @script_taken(preferences, at) is none
      or has_script(result[..at], reader.tag.language, reader.script)
  }

  var readers = List<Reader>(), first_scripts = Map<Text?, Text>()
  for at, preference in preferences {
    invariant readers.size == at
    invariant every done, reader in readers {
      @means(preferences, done, reader, allow_other_scripts)
    }

    invariant every language, script in first_scripts { has_script(readers, language, script) }
    invariant every done, reader in readers {
      allow_other_scripts
        or @script_taken(preferences, done) is none
        or has_script(readers[..done], reader.tag.language, reader.script)
    }

    invariant every language: Text? {
      first_scripts.get(language) == @first_script(preferences[..at], language)
    }

    var reader = @meaning_of(preference)
    if first_scripts.get(reader.tag.language) is some(first) {
      if not allow_other_scripts
          and preference.is_language_alone()
          and reader.tag.is_language_alone() {
        reader.script = first
      }
    } else if reader.script is some(script) {
      first_scripts[reader.tag.language] = script
    }

    readers.push(reader)
  }

  readers
}

fn Tag.is_language_alone(self) -> Bool { self == Tag { language: @language } }
