// Lemmas for the claims about chains of fallbacks.

part of langtag

// What's true of each of the reader's fallbacks, in any language.
spec fn Tables.is_form_for(self, reader: Reader, form: Tag, allow_other_scripts: Bool) -> Bool {
  (form == reader.tag
      or (@aliases.best_for(form) is none
        and (form.script is none or form.script == reader.script)))
    and (form.private_use.is_empty() or form.private_use == reader.tag.private_use)
    and (form.language == reader.tag.language or form.variants.is_empty())
    and (allow_other_scripts or script_fit(reader.script, @known_script(form)) != :different)
}

spec fn Tag.generalizes(self, tag: Tag) -> Bool {
  @language == tag.language
    and @variants.size <= tag.variants.size
    and (@private_use.is_empty() or @private_use == tag.private_use)
}

spec fn get_shorter(forms: [Tag]) -> Bool {
  every j in 0..forms.size {
    every i in 0..j { forms[i].detail() > forms[j].detail() }
  }
}

// The steps are in the tag's language, and have its own two once each, with the region first.
spec fn has_own_steps(steps: [Step], tag: Tag) -> Bool {
  steps.has(tag.step())
    and steps.has(Step { language: tag.language })
    and (every step in steps { step.language == tag.language })
    and every j in 0..steps.size {
      every i in 0..j {
        not steps[i].is_own(tag)
          or not steps[j].is_own(tag)
          or (steps[i].region is not none and steps[j].region is none)
      }
    }
}

// The reader's tag can be put in the language, and in each step's region, and still be well formed.
spec fn are_well_formed(reader: Reader, language: Text?, steps: [Step]) -> Bool {
  reader.is_well_formed() and not steps.is_empty() and every step in steps {
    step.language == language and (step.is_own(reader.tag) or step.is_well_formed())
  }
}

// The forms for the reader's own steps are just their tag's shortenings, with and without a script.
spec fn has_own_forms(forms: [Tag], reader: Reader, max_variants: Int) -> Bool {
  every form: Tag {
    not form.step().is_own(reader.tag)
      or forms.has(form)
        == (Tag { ..form, script: reader.tag.script, region: reader.tag.region }.shortens(
          reader.tag, max_variants,
        ) and (form.script is none or form.script == reader.script))
  }
}

spec fn is_form_in_steps(form: Tag, reader: Reader, shortened: [Tag], steps: [Step]) -> Bool {
  (form.script is none or form.script == reader.script)
    and (any step in steps { step.region == form.region })
    and any short in shortened {
      form == Tag { ..short, script: form.script, region: form.region }
    }
}

spec fn has_forms_in_step(forms: [Tag], reader: Reader, short: Tag, step: Step) -> Bool {
  forms.has(Tag { ..short, script: none, region: step.region })
    and forms.has(Tag { ..short, script: reader.script, region: step.region })
}

spec fn are_placed(forms: [Tag], reader: Reader) -> Bool {
  every j in 0..forms.size {
    every i in 0..j {
      not are_own(forms[i], forms[j], reader) or forms[i].place(reader) < forms[j].place(reader)
    }
  }
}

spec fn are_listed(forms: [Tag], reader: Reader) -> Bool {
  every j in 0..forms.size {
    every i in 0..j {
      not are_own(forms[i], forms[j], reader) or is_listed_before(forms[i], forms[j], reader)
    }
  }
}

proof fn groups_add_up(steps: [Step], groups: Map<Text?, List<Step>>) {
  require every step in steps { groups.has(step.language) }
  require every language, group in groups {
    identical(group, steps.filter(step => step.language == language))
  }

  claim groups.entry_list().sum(group => group.value.size) == steps.size

  sum_by_groups(steps, step => step.language, groups, _ => 1)
}

proof fn own_steps_in_order(line: [Step], own: [Step], tag: Tag) {
  require line.first() == tag.step(),
    line.has(Step { language: tag.language }),
    line.all_distinct(step => step)
  require own == line.filter(step => step.language == tag.language)

  claim has_own_steps(own, tag)
}

proof fn others_come_after(
  tables: Tables,
  first: [Tag],
  rest: [Tag],
  reader: Reader,
  allow_other_scripts: Bool,
  max_variants: Int,
) {
  require tables.has_plain_chain(first, reader, allow_other_scripts, max_variants)
  require every form in rest { form.language != reader.tag.language }

  claim tables.has_plain_chain(first + rest, reader, allow_other_scripts, max_variants)
}

proof fn plain_chains_agree(
  tables: Tables,
  plain: Tables,
  after: [Tag],
  before: [Tag],
  reader: Reader,
  allow_other_scripts: Bool,
  max_variants: Int,
) {
  require tables.adds_parents_to(plain)
  require tables.has_plain_chain(after, reader, allow_other_scripts, max_variants)
  require plain.has_plain_chain(before, reader, allow_other_scripts, max_variants)
  require every form in before { form.step().is_own(reader.tag) }

  claim after.filter(form => before.has(form)) == before

  spec kept = after.filter(form => before.has(form))
  prove tables.are_ranked(kept, reader)
  prove tables.are_ranked(before, reader)
  same_members_sorted(kept, before, (a, b) => tables.is_ranked_before(a, b, reader))
}
