// Lists the tags to try for a reader, from the closest to the most general.

part of langtag

const default_max_variants = 8

// Returns the canonical tag and then its more general forms, each of them once. The private use is
// dropped, then the extensions, and then the variants from the last. That's done for each step of
// the tag's line, which with no parents is its language with the region and then without it. Each
// form is spelled both with its script and without:
//
//     zh-TW, zh-Hant-TW, zh-Hant                 if zh is Hans and zh-TW is Hant
//     ca-ES-valencia, ca-ES, ca-valencia, ca     if ca has no default script
//     es-MX, es-419, es                          if es-MX's parent is es-419
//
// Parents can lead to other languages, whose forms have none of the reader's variants. Each
// language's forms stay together. Among them, those whose script is unknown come after those in the
// reader's, and those in another script, such as zh above, come last if they're allowed. That goes
// for the canonical tag too, if an alias has taken the reader's script out of it, and then the
// chain can be empty.
//
// Once a variant has been dropped, at most `max_variants` are kept. Real tags have three at most,
// and a stranger's tag with thousands would otherwise make a chain of millions of pieces.
pub fn Tables.fallbacks(
  self,
  tag: Tag,
  allow_other_scripts: Bool = false,
  max_variants: Size = default_max_variants,
) -> List<Tag> {
  claim never panics
  claim terminates
  claim allow_other_scripts or every fallback in result { not @scripts_differ(tag, fallback) }
  claim every fallback in result {
    if @canonical(fallback) returns settled { settled == fallback }
  }

  claim if @aliases.drop_no_script() or @script_of(@canonical(tag)) == @script_of(tag) {
    result.first() == @canonical(tag)
  }

  claim if allow_other_scripts or not @scripts_differ(tag, @canonical(tag)) {
    result.has(@canonical(tag))
  }

  claim if tag.is_well_formed() {
    every fallback in result { fallback.is_well_formed() }
  }

  // A fallback is in a language of the reader's line, and has no private use but the reader's own.
  claim every fallback in result {
    @reaches(tag, fallback) and @can_read(tag, fallback, allow_other_scripts)
  }

  claim if @parents.is_empty() {
    every fallback in result { @suits(tag, fallback, allow_other_scripts) }
  }

  claim every fallback in result {
    @same_language(tag, fallback) or fallback.variants.is_empty()
  }

  // Only the canonical tag can be spelled with a script that isn't the reader's.
  claim every fallback in result {
    fallback.script is none or fallback.script == @script_of(tag) or fallback == @canonical(tag)
  }

  // A stranger's tag can't make the chain long.
  claim result.size <= (4 * max_variants + 16) * (@parents.size + 1) + 1

  reader = @meaning_of(tag)
  line = @line_of(reader.tag)
  own = line.filter(step => step.language == reader.tag.language)
  others = line.filter(step => step.language != reader.tag.language)
  prove own.size + others.size == line.size
  first = @chain_for(reader, reader.tag.language, own, allow_other_scripts, max_variants)
  rest = @chains_by_language(reader, others, allow_other_scripts, max_variants)
  prove every form in first + rest { @is_form_for(reader, form, allow_other_scripts) }
  prove every form in first + rest { @aliases.best_for(form) is none }
  prove every form in first + rest {
    if @canonical(form) returns settled { settled == form }
  }

  prove every form in first + rest { @script_of(form) == @known_script(form) }
  prove @canonical(tag) == reader.tag and @script_of(tag) == reader.script
  prove every form in first { @reaches(tag, form) }
  prove every form in rest { @reaches(tag, form) }
  first + rest
}

// Returns the reader's fallbacks for steps in other languages, with each language's together.
fn Tables.chains_by_language(
  self,
  reader: Meaning,
  steps: [Step],
  allow_other_scripts: Bool,
  max_variants: Size,
) -> List<Tag> {
  proved require every step in steps {
    step.language != reader.tag.language and step.is_well_formed()
  }

  claim every form in result { @is_form_for(reader, form, allow_other_scripts) }
  claim every form in result {
    any step in steps { step.language == form.language }
  }

  claim if reader.is_well_formed() {
    every form in result { form.is_well_formed() }
  }

  claim result.size <= (2 * max_variants + 8) * steps.size

  by_language = steps.group_by(step => step.language)
  groups = by_language.entry_list()
  proof groups_add_up(steps, by_language)
  prove every group in groups {
    not group.value.is_empty()
      and every step in group.value { steps.has(step) and step.language == group.key }
  }

  var chain = List<Tag>()
  spec var count = 0
  for at, group in groups {
    invariant count == groups[..at].sum(done => done.value.size)
    invariant chain.size <= (2 * max_variants + 8) * count
    invariant every form in chain { @is_form_for(reader, form, allow_other_scripts) }
    invariant every form in chain {
      any step in steps { step.language == form.language }
    }

    invariant if reader.is_well_formed() {
      every form in chain { form.is_well_formed() }
    }

    prove steps.has(group.value[0]) and group.value[0].language == group.key
    chain.append(@chain_for(reader, group.key, group.value, allow_other_scripts, max_variants))
    spec count += group.value.size
  }

  chain
}

// Returns the reader's fallbacks in one language, for some of their line's steps in it.
fn Tables.chain_for(
  self,
  reader: Meaning,
  language: Text?,
  steps: [Step],
  allow_other_scripts: Bool,
  max_variants: Size,
) -> List<Tag> {
  claim every form in result {
    form.language == language and @is_form_for(reader, form, allow_other_scripts)
  }

  claim if language == reader.tag.language and @known_script(reader.tag) == reader.script {
    result.first() == reader.tag
  }

  claim if language == reader.tag.language
      and (allow_other_scripts
        or script_fit(reader.script, @known_script(reader.tag)) != :different) {
    result.has(reader.tag)
  }

  spec is_well_formed = reader.is_well_formed() and not steps.is_empty() and every step in steps {
    step.language == language and (step.is_own(reader.tag) or step.is_well_formed())
  }

  claim if is_well_formed {
    every form in result { form.is_well_formed() }
  }

  claim result.size <= (2 * max_variants + 8) * steps.size + Int(language == reader.tag.language)

  Meaning { tag: wanted, script: known } = reader
  is_own = language == wanted.language

  // The spelling that the canonical tag has comes first.
  usual = if wanted.script is none { none } else { known }
  other = if wanted.script is none { known } else { none }
  shortened = if is_own {
    shortenings(wanted, max_variants)
  } else {
    shortenings(Tag { ..wanted, language, variants: [] }, max_variants)
  }

  var forms = List<Tag>()
  for at, step in steps {
    invariant if is_well_formed {
      every form in forms { form.is_well_formed() }
    }

    invariant every form in forms {
      form.language == language and (is_own or form.variants.is_empty())
    }

    invariant every form in forms {
      form.private_use.is_empty() or form.private_use == wanted.private_use
    }

    invariant every form in forms { form.script is none or form.script == known }
    invariant forms.size <= (2 * max_variants + 8) * at

    spec start = forms.size

    for f, form in shortened {
      invariant forms.size <= start + 2 * f

      for script in one_or_both(usual, other) {
        forms.push(Tag { ..form, script, region: step.region })
      }
    }
  }

  // Spelling out a script or changing the region can make a form that an alias says not to use.
  forms.retain(form => form != wanted and @aliases.best_for(form) is none)
  if is_own { forms.insert(0, wanted) }
  forms
    .filter(form => allow_other_scripts or script_fit(known, @known_script(form)) != :different)
    .sorted_by(form => Int(script_fit(known, @known_script(form))))
}

// Returns the tag, and what's left as its private use, extensions and variants are dropped.
fn shortenings(tag: Tag, max_variants: Size) -> List<Tag> {
  claim every form in result { form.generalizes(tag) }
  claim if tag.is_well_formed() {
    every form in result { form.is_well_formed() }
  }

  claim result.size <= max_variants + 4

  var forms: List<Tag> = [tag]

  // Nothing would be left of a tag that's all private.
  if tag.language is none { return forms }

  forms.push_unique(Tag { ..tag, private_use: [] })
  forms.push_unique(Tag { ..tag, extensions: [], private_use: [] })
  for count in reverse 0..min(tag.variants.size, max_variants + 1) {
    variants = copy tag.variants[..count]
    forms.push(Tag { language: tag.language, script: tag.script, region: tag.region, variants })
  }

  forms
}

// What's true of each of the reader's fallbacks, in any language.
spec fn Tables.is_form_for(self, reader: Meaning, form: Tag, allow_other_scripts: Bool) -> Bool {
  (form == reader.tag
      or (@aliases.best_for(form) is none
        and (form.script is none or form.script == reader.script)))
    and (form.private_use.is_empty() or form.private_use == reader.tag.private_use)
    and (form.language == reader.tag.language or form.variants.is_empty())
    and (allow_other_scripts or script_fit(reader.script, @known_script(form)) != :different)
}

spec fn Tag.generalizes(self, tag: Tag) -> Bool {
  @language == tag.language
    and @variants.size <= tag.variants.size
    and (@private_use.is_empty() or @private_use == tag.private_use)
}

fn one_or_both(first: Text?, second: Text?) -> List<Text?> {
  if first == second { [first] } else { [first, second] }
}
