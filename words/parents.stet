// What the claims mean by a tag's line, and by a table of parents.

part of langtag

// The translation's language is in the preference's line.
pub spec fn Tables.reaches(self, preference: Tag, translation: Tag) -> Bool {
  @same_language(preference, translation) or any step in @line_of(@canonical(preference)) {
    step.language == @canonical(translation).language
  }
}

spec fn Tables.leads_to(self, step: Step, next: Step) -> Bool {
  @parents.get(step) == next or next == Step { language: step.language }
}

// It's one of the steps that the tag's line has even without parents.
spec fn Step.is_own(self, tag: Tag) -> Bool {
  @language == tag.language and (@region is none or @region == tag.region)
}

spec fn Step.is_well_formed(self) -> Bool {
  (@language is some(language) and is_language_name(language))
    and if @region is some(region) { is_region(region) } else { true }
}

// These are the other tables with some parents added, and the other tables have none.
pub spec fn Tables.adds_parents_to(self, plain: Tables) -> Bool {
  identical(@aliases, plain.aliases)
    and identical(@default_scripts, plain.default_scripts)
    and plain.parents.is_empty()
}

// The map holds just what the entries say.
spec fn Aliases.give_parents(self, entries: [(Str, Str)], parents: Parents) -> Bool {
  (every entry in entries {
    @step_named(entry.0) is some(child)
      and @step_named(entry.1) is some(parent)
      and child != parent
      and parents.get(child) == parent
  })
    and every child, _ in parents {
      any entry in entries { @step_named(entry.0) == child }
    }
}

// The step that one side of an entry means, if it's fit for the table of parents.
spec fn Aliases.step_named(self, side: Str) -> Step? {
  written = try tag_named(side)
  settled = (try @settled_side(side)).tag
  if written.is_step() and settled.is_step() { settled.step() } else { none }
}

spec fn Tag.is_step(self) -> Bool {
  @language != "und" and self == Tag { language: @language, region: @region }
}
