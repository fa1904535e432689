// Lemmas for the claims about parents.

part of langtag

proof fn groups_add_up(steps: [Step], groups: Map<Text?, List<Step>>) {
  require every step in steps { groups.has(step.language) }
  require every language, group in groups {
    identical(group, steps.filter(step => step.language == language))
  }

  claim groups.entry_list().sum(group => group.value.size) == steps.size

  sum_by_groups(steps, step => step.language, groups, _ => 1)
}

proof fn parents_change_no_first_script(
  tables: Tables,
  plain: Tables,
  tags: [Tag],
  language: Text?,
) {
  require tables.adds_parents_to(plain)

  claim tables.first_script(tags, language) == plain.first_script(tags, language)

  if not tags.is_empty() {
    parents_change_no_first_script(tables, plain, tags[..tags.size - 1], language)
  }
}

// The rest of this file shows that parents only add to a chain. It says which forms a chain has for
// the reader's own steps, and ranks them, both without looking at the parents.

spec fn Tables.has_plain_chain(
  self,
  chain: [Tag],
  reader: Meaning,
  allow_other_scripts: Bool,
  max_variants: Int,
) -> Bool {
  (every form: Tag {
    not form.step().is_own(reader.tag)
      or chain.has(form) == @is_plain_fallback(form, reader, allow_other_scripts, max_variants)
  }) and @are_ranked(chain, reader)
}

spec fn Tables.is_plain_fallback(
  self,
  form: Tag,
  reader: Meaning,
  allow_other_scripts: Bool,
  max_variants: Int,
) -> Bool {
  unspelled = Tag { ..form, script: reader.tag.script, region: reader.tag.region }
  (form == reader.tag
      or (unspelled.shortens(reader.tag, max_variants)
        and (form.script is none or form.script == reader.script)
        and @aliases.is_canonical(form)))
    and (allow_other_scripts or script_fit(reader.script, @known_script(form)) != :different)
}

spec fn Tag.shortens(self, tag: Tag, max_variants: Int) -> Bool {
  self == tag
    or (tag.language is not none
      and (self == Tag { ..tag, private_use: [] }
        or (self == Tag { ..tag, variants: @variants, extensions: [], private_use: [] }
          and @variants.size <= tag.variants.size
          and @variants == tag.variants[..@variants.size]
          and (@variants.size == tag.variants.size or @variants.size <= max_variants))))
}

// This falls with each piece that a form loses.
spec fn Tag.detail(self) -> Int {
  4 * @variants.size + 2 * Int(not @extensions.is_empty()) + Int(not @private_use.is_empty())
}

spec fn get_shorter(forms: [Tag]) -> Bool {
  every j in 0..forms.size {
    every i in 0..j { forms[i].detail() > forms[j].detail() }
  }
}

// The steps are in the tag's language, and have its own two once each, with the region first.
spec fn has_own_steps(steps: [Step], tag: Tag) -> Bool {
  steps.has(tag.step())
    and steps.has(Step { language: tag.language })
    and (every step in steps { step.language == tag.language })
    and every j in 0..steps.size {
      every i in 0..j {
        not steps[i].is_own(tag)
          or not steps[j].is_own(tag)
          or (steps[i].region is not none and steps[j].region is none)
      }
    }
}

spec fn is_spelling(form: Tag, reader: Meaning, shortened: [Tag], steps: [Step]) -> Bool {
  (form.script is none or form.script == reader.script)
    and (any step in steps { step.region == form.region })
    and any short in shortened {
      form == Tag { ..short, script: form.script, region: form.region }
    }
}

spec fn has_spellings(forms: [Tag], reader: Meaning, short: Tag, step: Step) -> Bool {
  forms.has(Tag { ..short, script: none, region: step.region })
    and forms.has(Tag { ..short, script: reader.script, region: step.region })
}

// A form's place as it's spelled, as it's listed after the canonical tag, and as it's ranked by
// script.
spec fn Tag.place(self, reader: Meaning) -> (Int, Int, Int) {
  (Int(@region is none), -@detail(), Int((@script is none) != (reader.tag.script is none)))
}

spec fn is_listed_before(a: Tag, b: Tag, reader: Meaning) -> Bool {
  b != reader.tag and (a == reader.tag or a.place(reader) < b.place(reader))
}

spec fn Tables.fit_rank(self, form: Tag, reader: Meaning) -> Int {
  Int(script_fit(reader.script, @known_script(form)))
}

spec fn Tables.is_ranked_before(self, a: Tag, b: Tag, reader: Meaning) -> Bool {
  @fit_rank(a, reader) < @fit_rank(b, reader)
    or (@fit_rank(a, reader) == @fit_rank(b, reader) and is_listed_before(a, b, reader))
}

spec fn are_own(a: Tag, b: Tag, reader: Meaning) -> Bool {
  a.step().is_own(reader.tag) and b.step().is_own(reader.tag)
}

spec fn are_placed(forms: [Tag], reader: Meaning) -> Bool {
  every j in 0..forms.size {
    every i in 0..j {
      not are_own(forms[i], forms[j], reader) or forms[i].place(reader) < forms[j].place(reader)
    }
  }
}

spec fn are_listed(forms: [Tag], reader: Meaning) -> Bool {
  every j in 0..forms.size {
    every i in 0..j {
      not are_own(forms[i], forms[j], reader) or is_listed_before(forms[i], forms[j], reader)
    }
  }
}

spec fn Tables.are_ranked(self, forms: [Tag], reader: Meaning) -> Bool {
  every j in 0..forms.size {
    every i in 0..j {
      not are_own(forms[i], forms[j], reader) or @is_ranked_before(forms[i], forms[j], reader)
    }
  }
}

proof fn own_steps_in_order(line: [Step], own: [Step], tag: Tag) {
  require line.first() == tag.step(),
    line.has(Step { language: tag.language }),
    line.all_distinct(step => step)
  require own == line.filter(step => step.language == tag.language)

  claim has_own_steps(own, tag)
}

proof fn others_come_after(
  tables: Tables,
  first: [Tag],
  rest: [Tag],
  reader: Meaning,
  allow_other_scripts: Bool,
  max_variants: Int,
) {
  require tables.has_plain_chain(first, reader, allow_other_scripts, max_variants)
  require every form in rest { form.language != reader.tag.language }

  claim tables.has_plain_chain(first + rest, reader, allow_other_scripts, max_variants)
}

proof fn plain_chains_agree(
  tables: Tables,
  plain: Tables,
  after: [Tag],
  before: [Tag],
  reader: Meaning,
  allow_other_scripts: Bool,
  max_variants: Int,
) {
  require tables.adds_parents_to(plain)
  require tables.has_plain_chain(after, reader, allow_other_scripts, max_variants)
  require plain.has_plain_chain(before, reader, allow_other_scripts, max_variants)
  require every form in before { form.step().is_own(reader.tag) }

  claim after.filter(form => before.has(form)) == before

  spec kept = after.filter(form => before.has(form))
  prove tables.are_ranked(kept, reader)
  prove tables.are_ranked(before, reader)
  same_members_sorted(kept, before, (a, b) => tables.is_ranked_before(a, b, reader))
}
