// The caller's table of parents, which says what's close to what.

part of langtag

// A canonical language, in one region or alone.
type Step { language: Text?, region: Text? = none }

type Parents = Map<Step, Step>

fn Tag.step(self) -> Step { Step { language: @language, region: @region } }

// Returns the steps that a reader of the canonical tag falls back through, each of them once:
//
//     en-AT, en-150, en, en-US     if en-AT's parent is en-150, and en's is en-US
//     ca-FR, ca, fr                if ca-FR's parent is fr, whatever ca's is
fn Tables.line_of(self, tag: Tag) -> List<Step> {
  claim never panics
  claim terminates
  claim result.first() == tag.step()
  claim result.all_distinct(step => step)
  claim result.size <= 2 * @parents.size + 2

  // It leaves out no language alone, and no parent of a step that has a region.
  claim every step in result { result.has(Step { language: step.language }) }
  claim every step in result {
    if step.region is not none and @parents.get(step) is some(parent) { result.has(parent) }
  }

  // Each step comes from an earlier one.
  claim every at in 1..result.size {
    any earlier in result[..at] { @leads_to(earlier, result[at]) }
  }

  claim every step in result { step.is_own(tag) or step.is_well_formed() }
  claim if @parents.is_empty() {
    every step in result { step.is_own(tag) }
  }

  var step = tag.step(), line = Set<Step>()
  loop {
    decreases 2 * @parents.values().count(parent => parent != step and not line.has(parent))
      + Int(step.region is not none)
    invariant not line.has(step)
    invariant line.size
        + 2 * @parents.values().count(parent => parent != step and not line.has(parent))
        + Int(step.region is not none)
      <= 2 * @parents.size + 1
    invariant if line.is_empty() { step == tag.step() } else { line.keys()[0] == tag.step() }
    invariant line.is_empty() or any earlier in line.keys() { @leads_to(earlier, step) }
    invariant every at in 1..line.size {
      any earlier in line.keys()[..at] { @leads_to(earlier, line.keys()[at]) }
    }

    invariant every done in line {
      done.language == step.language or line.has(Step { language: done.language })
    }

    invariant every done in line {
      if done.region is not none and @parents.get(done) is some(parent) {
        parent == step or line.has(parent)
      }
    }

    invariant step.is_own(tag) or step.is_well_formed()
    invariant every done in line { done.is_own(tag) or done.is_well_formed() }
    invariant if @parents.is_empty() {
      step.is_own(tag) and every done in line { done.is_own(tag) }
    }

    line.add(step)
    alone = Step { language: step.language }
    if @parents.get(step) is some(parent) and not line.has(parent) {
      if parent.language != step.language { line.add(alone) }
      step = parent
    } else if line.has(alone) {
      return line.into_list()
    } else {
      step = alone
    }
  }
}

// Entries are made canonical, so that one written with an old name still applies.
fn read_parents(entries: [(Str, Str)], aliases: Aliases) -> Parents fails TableError {
  claim if succeeds { aliases.give_parents(entries, result) }
  claim if succeeds {
    every _, parent in result { parent.is_well_formed() }
  }

  var parents: Parents = Map()
  for at, entry in entries {
    invariant aliases.give_parents(entries[..at], parents)

    child = read_step(entry.0, entry, aliases)
    parent = read_step(entry.1, entry, aliases)
    if child == parent { fail refused(:own_parent, entry) }
    if parents.get_or_insert(child, parent) != parent { fail refused(:conflict, entry) }
  }

  parents
}

fn read_step(side: Str, entry: (Str, Str), aliases: Aliases) -> Step fails TableError {
  claim if succeeds {
    aliases.step_named(side) == result and result.is_well_formed()
  }

  written = read_side(side, entry)
  check_step(written, entry)
  settled = aliases.replace_all(written).tag
  check_step(settled, entry)
  settled.step()
}

fn check_step(tag: Tag, entry: (Str, Str)) fails TableError {
  if tag.script is not none or not tag.variants.is_empty() {
    fail refused(:has_extra_pieces, entry)
  }

  if tag.language == any_language { fail refused(:needs_language, entry) }
}

// That's how the tables that a caller makes with parents compare with those made without.
pub proof fn parents_are_only_added(
  aliases: [(Str, Str)],
  default_scripts: [(Str, Str)],
  parents: [(Str, Str)],
) {
  require entries_fit(aliases), entries_fit(default_scripts), entries_fit(parents)

  claim if Tables.new(aliases, default_scripts, parents) returns tables
      and Tables.new(aliases, default_scripts) returns plain {
    tables.adds_parents_to(plain)
  }
}

pub proof fn parents_change_no_tag(tables: Tables, plain: Tables, tag: Tag) {
  require tables.adds_parents_to(plain)

  claim tables.canonical(tag) == plain.canonical(tag)
  claim tables.script_of(tag) == plain.script_of(tag)
}

// Parents never move a reader out of a language that they asked for.
pub proof fn parents_keep_the_language(
  tables: Tables,
  plain: Tables,
  preferences: [Tag],
  available: [Tag],
  allow_other_scripts: Bool,
) {
  require tables.adds_parents_to(plain), fits(preferences), fits(available)

  claim if plain.choose(preferences, available, allow_other_scripts) returns some(before)
      and tables.choose(preferences, available, allow_other_scripts) returns choice {
    choice is some(after)
      and after.preference == before.preference
      and tables.same_language(after.tag, before.tag)
      and after.script_fit == before.script_fit
      and not after.in_other_language
  }

  if plain.choose(preferences, available, allow_other_scripts) returns some(before)
      and tables.choose(preferences, available, allow_other_scripts) returns choice {
    // Each choice suits its preference under the other tables too, so neither can come later.
    parents_change_no_fit(tables, plain, preferences, before, allow_other_scripts)
    prove available.has(before.tag)
    prove choice is some(made)
      and not made.in_other_language
      and made.preference <= before.preference
    if choice is some(after) {
      parents_change_no_fit(tables, plain, preferences, after, allow_other_scripts)
      prove available.has(after.tag)
      prove after.preference == before.preference
    }
  }
}
