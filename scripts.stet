// Works out which script a tag is written in.

part of langtag

// The keys are a language and a region, or a language alone.
type DefaultScripts = Map<(Text?, Text?), Text>

// Returns the tag's own script, or else the default for its language in its region, or else the
// default for its language. Aliases are replaced first, but a script that one of them merely takes
// out of the tag is still the tag's own.
pub fn Tables.script_of(self, tag: Tag) -> Text? {
  claim never panics
  claim terminates
  claim if @canonical(tag).script is some(script)
      and (@canonical(tag) == tag or @aliases.drop_no_script()) {
    result == script
  }

  // A tag is in the script that it names, unless the caller has overruled that script.
  claim if tag.script is some(own) and not @aliases.overrules(own) { result == own }

  @meaning_of(tag).script
}

// What the tables make of a tag: its canonical form, and the script that it's in. That's the one
// that it or an alias names, or else its default.
type Meaning { tag: Tag, script: Text? }

// The meaning of a tag that's asked for. In choosing, its script may be one that it takes from an
// earlier preference, in place of its own.
type Reader = Meaning

fn Tables.meaning_of(self, tag: Tag) -> Meaning {
  claim if tag.is_well_formed() { result.is_well_formed() }

  Settled { tag: settled, named_script } = @aliases.replace_all(tag)
  Meaning { script: named_script else @known_script(settled), tag: settled }
}

// The tag has to be canonical already.
fn Tables.known_script(self, tag: Tag) -> Text? {
  if tag.script is some(script) { return script }
  if @default_scripts.get((tag.language, tag.region)) is some(script) { return script }
  try @default_scripts.get((tag.language, none))
}

// Entries are made canonical, so that one written with an old name still applies.
fn read_default_scripts(entries: [(Str, Str)], aliases: Aliases) -> DefaultScripts
    fails TableError {
  claim if succeeds { aliases.agree(entries, result) }

  var scripts: DefaultScripts = Map()
  for at, entry in entries {
    invariant aliases.agree(entries[..at], scripts)

    (key, script) = read_default_script(entry, aliases)

    // An alias such as sh to sr-Latn settles the script itself, and says nothing about plain sr.
    if key.named_script is some(settled) and settled != script { fail refused(:conflict, entry) }
    if key.tag.script is none
        and scripts.get_or_insert((key.tag.language, key.tag.region), script) != script {
      fail refused(:conflict, entry)
    }
  }

  scripts
}

fn read_default_script(entry: (Str, Str), aliases: Aliases) -> (Settled, Text) fails TableError {
  claim if succeeds {
    aliases.settled_side(entry.0) == result.0
      and aliases.script_named(entry) == result.1
      and result.0.tag.language is not none
      and is_script(result.1)
  }

  written = read_side(entry.0, entry)
  key = aliases.replace_all(written)
  if written.script is not none
      or not written.variants.is_empty()
      or not key.tag.variants.is_empty() {
    fail refused(:has_extra_pieces, entry)
  }

  if entry.1.size != 4 or not is_letters(entry.1) { fail refused(:not_a_script, entry) }
  script =
    aliases.current_script(written, title_case(entry.1)) else fail refused(:not_a_script, entry)
  (key, script)
}

// What aliases make of a script that's written into the tag. One that takes the tag to another
// language says nothing about this one, so then only the aliases for any language count.
fn Aliases.current_script(self, tag: Tag, script: Text) -> Text? {
  spelled = @replace_all(Tag { ..tag, script })
  if spelled.tag.language == @replace_all(tag).tag.language { return spelled.named_script }
  @replace_all(Tag { language: any_language, script }).named_script
}

// How a translation's script compares with the reader's, best first. It's unknown if either is.
pub type ScriptFit = same | unknown | different

fn script_fit(a: Text?, b: Text?) -> ScriptFit {
  if a is none or b is none { return :unknown }
  if a == b { :same } else { :different }
}
