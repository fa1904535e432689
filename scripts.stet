// Works out which script a tag is written in.

part of langtag

// The keys are a language and a region, or a language alone.
type DefaultScripts = Map<(Text?, Text?), Text>

// Returns the tag's own script, or else the default for its language in its region, or else the
// default for its language. Aliases are replaced first.
pub fn Tables.script_of(self, tag: Tag) -> Text? {
  claim if @canonical(tag).script is some(script) { result == script }

  @known_script(@canonical(tag))
}

// The tag has to be canonical already.
fn Tables.known_script(self, tag: Tag) -> Text? {
  if tag.script is some(script) { return script }
  if @default_scripts.get((tag.language, tag.region)) is some(script) { return script }
  try @default_scripts.get((tag.language, none))
}

// Entries are made canonical, so that one written with an old name still applies.
fn Tables.add_default_script(edit self, entry: (Str, Str)) fails TableError {
  written = read_side(entry.0, entry)
  key = @canonical(written)
  if written.script is not none or not written.variants.is_empty() or not key.variants.is_empty() {
    fail refused(:has_extra_pieces, entry)
  }

  if entry.1.size != 4 or not is_letters(entry.1) { fail refused(:not_a_script, entry) }
  script = @canonical(Tag { language: any_language, script: title_case(entry.1) }).script
    else fail refused(:not_a_script, entry)

  // An alias such as sh to sr-Latn settles the script itself, and says nothing about plain sr.
  settled = key.script else @default_scripts.get_or_insert((key.language, key.region), script)
  if settled != script { fail refused(:conflict, entry) }
}

// How a translation's script compares with the reader's, best first. It's unknown if either is.
pub type ScriptFit = same | unknown | different

// Both tags have to be canonical already.
fn Tables.script_fit(self, wanted: Tag, offered: Tag) -> ScriptFit {
  wanted_script = @known_script(wanted) else return :unknown
  offered_script = @known_script(offered) else return :unknown
  if wanted_script == offered_script { :same } else { :different }
}

// The harm that the claims on `fallbacks` and `choose` rule out.
pub spec fn Tables.scripts_differ(self, a: Tag, b: Tag) -> Bool {
  @script_of(a) is some(first) and @script_of(b) is some(second) and first != second
}
