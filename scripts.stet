// Works out which script a tag is written in.

part of langtag

// The keys are a language and a region, or a language alone.
type DefaultScripts = Map<(Text?, Text?), Text>

// Returns the tag's own script, or else the default for its language in its region, or else the
// default for its language. Aliases are replaced first, but a script that one of them merely takes
// out of the tag is still the tag's own.
pub fn Tables.script_of(self, tag: Tag) -> Text? {
  claim never panics
  claim terminates
  claim if @canonical(tag).script is some(script)
      and (@canonical(tag) == tag or @aliases.drop_no_script()) {
    result == script
  }

  // A tag is in the script that it names, unless the caller has overruled that script.
  claim if tag.script is some(own) and not @aliases.overrules(own) { result == own }

  @meaning_of(tag).script
}

fn Tables.meaning_of(self, tag: Tag) -> Meaning {
  claim if tag.is_well_formed() { result.is_well_formed() }

  Meaning { tag: settled, script } = @aliases.replace_all(tag)
  Meaning { script: script else @known_script(settled), tag: settled }
}

// What `meaning_of` returns. A lemma can't take for granted that a call of that returns.
spec fn Tables.reader_of(self, tag: Tag) -> Meaning {
  settled = @aliases.settled(tag, tag.script)
  Meaning { tag: settled.tag, script: settled.script else @known_script(settled.tag) }
}

// Its script could be written into its tag.
spec fn Meaning.is_well_formed(self) -> Bool {
  @tag.is_well_formed()
    and if @script is some(script) { @tag.language is not none and is_script(script) } else { true }
}

// The tag has to be canonical already.
fn Tables.known_script(self, tag: Tag) -> Text? {
  if tag.script is some(script) { return script }
  if @default_scripts.get((tag.language, tag.region)) is some(script) { return script }
  try @default_scripts.get((tag.language, none))
}

// Entries are made canonical, so that one written with an old name still applies.
fn read_default_scripts(entries: [(Str, Str)], aliases: Aliases) -> DefaultScripts
    fails TableError {
  claim if succeeds { aliases.agree(entries, result) }

  var scripts: DefaultScripts = Map()
  for at, entry in entries {
    invariant aliases.agree(entries[..at], scripts)

    (key, script) = read_default_script(entry, aliases)

    // An alias such as sh to sr-Latn settles the script itself, and says nothing about plain sr.
    if key.script is some(settled) and settled != script { fail refused(:conflict, entry) }
    if key.tag.script is none
        and scripts.get_or_insert((key.tag.language, key.tag.region), script) != script {
      fail refused(:conflict, entry)
    }
  }

  scripts
}

fn read_default_script(entry: (Str, Str), aliases: Aliases) -> (Meaning, Text) fails TableError {
  claim if succeeds {
    aliases.meaning_named(entry.0) == result.0
      and aliases.script_named(entry) == result.1
      and result.0.tag.language is not none
      and is_script(result.1)
  }

  written = read_side(entry.0, entry)
  key = aliases.replace_all(written)
  if written.script is not none
      or not written.variants.is_empty()
      or not key.tag.variants.is_empty() {
    fail refused(:has_extra_pieces, entry)
  }

  if entry.1.size != 4 or not is_letters(entry.1) { fail refused(:not_a_script, entry) }
  script =
    aliases.current_script(written, title_case(entry.1)) else fail refused(:not_a_script, entry)
  (key, script)
}

// What aliases make of a script that's written into the tag. One that takes the tag to another
// language says nothing about this one, so then only the aliases for any language count.
fn Aliases.current_script(self, tag: Tag, script: Text) -> Text? {
  spelled = @replace_all(Tag { ..tag, script })
  if spelled.tag.language == @replace_all(tag).tag.language { return spelled.script }
  @replace_all(Tag { language: any_language, script }).script
}

// What the two sides of an entry mean, once aliases are replaced.
spec fn Aliases.meaning_named(self, name: Str) -> Meaning? { @replace_all(try tag_named(name)) }

spec fn Aliases.script_named(self, entry: (Str, Str)) -> Text? {
  if not fits(entry.1) { return none }
  @current_script(try tag_named(entry.0), title_case(entry.1))
}

// A tag's script, as it would be found by searching the caller's entries.
spec fn Aliases.listed_script(self, entries: [(Str, Str)], tag: Tag) -> Text? {
  settled = @replace_all(tag)
  settled.script
    else @listed_default(entries, settled.tag.language, settled.tag.region)
    else @listed_default(entries, settled.tag.language, none)
}

spec fn Aliases.listed_default(
  self,
  entries: [(Str, Str)],
  language: Text?,
  region: Text?,
) -> Text? {
  entry = entries.last() else return none
  if @meaning_named(entry.0)?.tag is some(key)
      and key.language == language
      and key.script is none
      and key.region == region {
    return @script_named(entry)
  }

  @listed_default(entries[..entries.size - 1], language, region)
}

// The map holds just what the entries say, and no entry is overruled.
spec fn Aliases.agree(self, entries: [(Str, Str)], scripts: DefaultScripts) -> Bool {
  (every key, script in scripts { key.0 is not none and is_script(script) })
    and (every key: (Text?, Text?) { scripts.get(key) == @listed_default(entries, key.0, key.1) })
    and every entry in entries {
      @meaning_named(entry.0) is some(key)
        and @script_named(entry) is some(script)
        and (key.script == script
          or (key.script is none
            and key.tag.script is none
            and scripts.get((key.tag.language, key.tag.region)) == script))
    }
}

// How a translation's script compares with the reader's, best first. It's unknown if either is.
pub type ScriptFit = same | unknown | different

fn script_fit(wanted: Text?, offered: Text?) -> ScriptFit {
  if wanted is none or offered is none { return :unknown }
  if wanted == offered { :same } else { :different }
}

// The harm that the claims on `fallbacks` and `choose` rule out.
pub spec fn Tables.scripts_differ(self, a: Tag, b: Tag) -> Bool {
  @script_of(a) is some(first) and @script_of(b) is some(second) and first != second
}

// Writing the script into the tag leaves it in the same script, if it leaves it in its language.
spec fn Tables.may_spell_out(self, tag: Tag, script: Text) -> Bool {
  require fits(script)

  spelled = Tag { ..tag, script }
  @canonical(spelled).language != @canonical(tag).language or @script_of(spelled) == @script_of(tag)
}

pub spec fn Tables.fit_of(self, a: Tag, b: Tag) -> ScriptFit {
  if @script_of(a) is none or @script_of(b) is none { return :unknown }
  if @scripts_differ(a, b) { :different } else { :same }
}

spec fn names_region(aliases: [(Str, Str)], default_scripts: [(Str, Str)], region: Text) -> Bool {
  (any entry in aliases {
    region_named(entry.0) == region or region_named(entry.1) == region
  }) or any entry in default_scripts { region_named(entry.0) == region }
}

spec fn region_named(side: Str) -> Text? { tag_named(side)?.region }
