// What the claims mean by the script that a tag is in, and by how two scripts fit.

part of langtag

// The harm that the claims on `fallbacks` and `choose` rule out.
pub spec fn Tables.scripts_differ(self, a: Tag, b: Tag) -> Bool {
  @script_of(a) is some(first) and @script_of(b) is some(second) and first != second
}

pub spec fn Tables.fit_of(self, a: Tag, b: Tag) -> ScriptFit {
  spec_script_fit(@script_of(a), @script_of(b))
}

// The spec of `script_fit`.
spec fn spec_script_fit(a: Text?, b: Text?) -> ScriptFit {
  first = a else return :unknown
  second = b else return :unknown
  if first == second { :same } else { :different }
}

// The spec of `meaning_of`. A lemma can't take for granted that a call of that returns.
spec fn Tables.spec_meaning_of(self, tag: Tag) -> Meaning {
  settled = @aliases.settled(tag, tag.script)
  Meaning { tag: settled.tag, script: settled.named_script else @known_script(settled.tag) }
}

// Writing the script into the tag leaves it in the same script, if it leaves it in its language.
spec fn Tables.may_spell_out(self, tag: Tag, script: Text) -> Bool {
  require fits(script)

  spelled = Tag { ..tag, script }
  @canonical(spelled).language != @canonical(tag).language or @script_of(spelled) == @script_of(tag)
}

// The script that an entry of the default scripts gives, once aliases are replaced.
spec fn Aliases.script_named(self, entry: (Str, Str)) -> Text? {
  if not fits(entry.1) { return none }
  @current_script(try tag_named(entry.0), title_case(entry.1))
}

// A tag's script, as it would be found by searching the caller's entries.
spec fn Aliases.listed_script(self, entries: [(Str, Str)], tag: Tag) -> Text? {
  settled = @replace_all(tag)
  settled.named_script
    else @listed_default(entries, settled.tag.language, settled.tag.region)
    else @listed_default(entries, settled.tag.language, none)
}

spec fn Aliases.listed_default(
  self,
  entries: [(Str, Str)],
  language: Text?,
  region: Text?,
) -> Text? {
  entry = entries.last() else return none
  if @settled_side(entry.0)?.tag is some(key)
      and key.language == language
      and key.script is none
      and key.region == region {
    return @script_named(entry)
  }

  @listed_default(entries[..entries.size - 1], language, region)
}
