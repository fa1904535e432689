// The caller's table of parents, which says what's close to what.

part of langtag

// A canonical language, in one region or alone.
type Step { language: Text?, region: Text? = none }

type Parents = Map<Step, Step>

fn Tag.step(self) -> Step { Step { language: @language, region: @region } }

// Entries are made canonical, so that one written with an old name still applies.
fn read_parents(entries: [(Str, Str)], aliases: Aliases) -> Parents fails TableError {
  var parents: Parents = Map()
  for entry in entries {
    child = read_step(entry.0, entry, aliases)
    parent = read_step(entry.1, entry, aliases)
    if child == parent { fail refused(:own_parent, entry) }
    if parents.get_or_insert(child, parent) != parent { fail refused(:conflict, entry) }
  }

  parents
}

fn read_step(side: Str, entry: (Str, Str), aliases: Aliases) -> Step fails TableError {
  written = read_side(side, entry)
  check_step(written, entry)
  settled = aliases.replace_all(written).tag
  check_step(settled, entry)
  settled.step()
}

fn check_step(tag: Tag, entry: (Str, Str)) fails TableError {
  if tag.script is not none or not tag.variants.is_empty() {
    fail refused(:has_extra_pieces, entry)
  }

  if tag.language == any_language { fail refused(:needs_language, entry) }
}
