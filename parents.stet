// The caller's table of parents, which says what's close to what.

part of langtag

// A canonical language, in one region or alone.
type Step { language: Text?, region: Text? = none }

type Parents = Map<Step, Step>

fn Tag.step(self) -> Step { Step { language: @language, region: @region } }

// Returns the steps that a reader of the canonical tag falls back through, each of them once:
//
//     en-AT, en-150, en, en-US     if en-AT's parent is en-150, and en's is en-US
//     ca-FR, ca, fr                if ca-FR's parent is fr, whatever ca's is
fn Tables.line_of(self, tag: Tag) -> List<Step> {
  var step = tag.step(), line = Set<Step>()
  loop {
    line.add(step)
    alone = Step { language: step.language }
    if @parents.get(step) is some(parent) and not line.has(parent) {
      if parent.language != step.language { line.add(alone) }
      step = parent
    } else if line.has(alone) {
      return line.into_list()
    } else {
      step = alone
    }
  }
}

// The steps of the canonical tag's line that come before its language alone.
fn Tables.regional_steps(self, tag: Tag) -> List<Step> {
  var line = @line_of(tag)
  line.truncate(line.find_where(step => step.region is none) else line.size)
  line
}

// Entries are made canonical, so that one written with an old name still applies.
fn read_parents(entries: [(Str, Str)], aliases: Aliases) -> Parents fails TableError {
  var parents: Parents = Map()
  for entry in entries {
    child = read_step(entry.0, entry, aliases)
    parent = read_step(entry.1, entry, aliases)
    if child == parent { fail refused(:own_parent, entry) }
    if parents.get_or_insert(child, parent) != parent { fail refused(:conflict, entry) }
  }

  parents
}

fn read_step(side: Str, entry: (Str, Str), aliases: Aliases) -> Step fails TableError {
  written = read_side(side, entry)
  check_step(written, entry)
  settled = aliases.replace_all(written).tag
  check_step(settled, entry)
  settled.step()
}

fn check_step(tag: Tag, entry: (Str, Str)) fails TableError {
  if tag.script is not none or not tag.variants.is_empty() {
    fail refused(:has_extra_pieces, entry)
  }

  if tag.language == any_language { fail refused(:needs_language, entry) }
}
