// Works out which script a tag is written in.

part of langtag

// The keys are a language and a region, or a language alone.
type DefaultScripts = Map<(Text?, Text?), Text>

// Returns the tag's own script, or else the default for its language in its region, or else the
// default for its language. Aliases are replaced first.
pub fn Tables.script_of(self, tag: Tag) -> Text? {
  claim never panics
  claim terminates
  claim if @canonical(tag).script is some(script) { result == script }

  // A tag is in the script that it names, unless the caller has overruled that script.
  claim if tag.script is some(own) and not @aliases.overrules(own) { result == own }

  @known_script(@canonical(tag))
}

// The tag has to be canonical already.
fn Tables.known_script(self, tag: Tag) -> Text? {
  if tag.script is some(script) { return script }
  if @default_scripts.get((tag.language, tag.region)) is some(script) { return script }
  try @default_scripts.get((tag.language, none))
}

// Entries are made canonical, so that one written with an old name still applies.
fn read_default_scripts(entries: [(Str, Str)], aliases: Aliases) -> DefaultScripts
    fails TableError {
  claim if succeeds { aliases.agree(entries, result) }

  var scripts: DefaultScripts = Map()
  for at, entry in entries {
    invariant aliases.agree(entries[..at], scripts)

    (key, script) = read_default_script(entry, aliases)

    // An alias such as sh to sr-Latn settles the script itself, and says nothing about plain sr.
    settled = key.script else scripts.get_or_insert((key.language, key.region), script)
    if settled != script { fail refused(:conflict, entry) }
  }

  scripts
}

fn read_default_script(entry: (Str, Str), aliases: Aliases) -> (Tag, Text) fails TableError {
  claim if succeeds {
    aliases.tag_named(entry.0) == result.0
      and aliases.script_named(entry.1) == result.1
      and result.0.language is not none
      and is_script(result.1)
  }

  written = read_side(entry.0, entry)
  key = aliases.replace_all(written)
  if written.script is not none or not written.variants.is_empty() or not key.variants.is_empty() {
    fail refused(:has_extra_pieces, entry)
  }

  if entry.1.size != 4 or not is_letters(entry.1) { fail refused(:not_a_script, entry) }
  script = aliases.replace_all(Tag { language: any_language, script: title_case(entry.1) }).script
    else fail refused(:not_a_script, entry)
  (key, script)
}

// What the two sides of an entry mean, once aliases are replaced.
spec fn Aliases.tag_named(self, name: Str) -> Tag? {
  @replace_all(parse(name) catch _ { return none })
}

spec fn Aliases.script_named(self, name: Str) -> Text? {
  @replace_all(Tag { language: "und", script: title_case(name) }).script
}

// A tag's script, as it would be found by searching the caller's entries.
spec fn Aliases.listed_script(self, entries: [(Str, Str)], tag: Tag) -> Text? {
  settled = @replace_all(tag)
  settled.script
    else @listed_default(entries, settled.language, settled.region)
    else @listed_default(entries, settled.language, none)
}

spec fn Aliases.listed_default(
  self,
  entries: [(Str, Str)],
  language: Text?,
  region: Text?,
) -> Text? {
  entry = entries.last() else return none
  if @tag_named(entry.0) is some(key)
      and key.language == language
      and key.script is none
      and key.region == region {
    return @script_named(entry.1)
  }

  @listed_default(entries[..entries.size - 1], language, region)
}

// The map holds just what the entries say, and no entry is overruled.
spec fn Aliases.agree(self, entries: [(Str, Str)], scripts: DefaultScripts) -> Bool {
  (every key, script in scripts { key.0 is not none and is_script(script) })
    and (every key: (Text?, Text?) { scripts.get(key) == @listed_default(entries, key.0, key.1) })
    and every entry in entries {
      @tag_named(entry.0) is some(tag)
        and @script_named(entry.1) is some(script)
        and (tag.script == script
          or (tag.script is none and scripts.get((tag.language, tag.region)) == script))
    }
}

// How a translation's script compares with the reader's, best first. It's unknown if either is.
pub type ScriptFit = same | unknown | different

// Both tags have to be canonical already.
fn Tables.script_fit(self, wanted: Tag, offered: Tag) -> ScriptFit {
  wanted_script = @known_script(wanted) else return :unknown
  offered_script = @known_script(offered) else return :unknown
  if wanted_script == offered_script { :same } else { :different }
}

// The harm that the claims on `fallbacks` and `choose` rule out.
pub spec fn Tables.scripts_differ(self, a: Tag, b: Tag) -> Bool {
  @script_of(a) is some(first) and @script_of(b) is some(second) and first != second
}

pub spec fn Tables.fit_of(self, a: Tag, b: Tag) -> ScriptFit {
  if @script_of(a) is none or @script_of(b) is none { return :unknown }
  if @scripts_differ(a, b) { :different } else { :same }
}
