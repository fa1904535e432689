// Lists the tags to try for a reader, from the closest to the most general.

part of langtag

const default_max_variants = 8

// Returns the canonical tag and then its more general forms, each of them once. The private use is
// dropped, then the extensions, and then the variants from the last. That's done for each step of
// the tag's line, which with no parents is its language with the region and then without it. Each
// form is spelled both with its script and without:
//
//     zh-TW, zh-Hant-TW, zh-Hant                 if zh is Hans and zh-TW is Hant
//     ca-ES-valencia, ca-ES, ca-valencia, ca     if ca has no default script
//     es-MX, es-419, es                          if es-MX's parent is es-419
//
// Parents can lead to other languages, whose forms have none of the reader's variants. Each
// language's forms stay together. Among them, those whose script is unknown come after those in the
// reader's, and those in another script, such as zh above, come last if they're allowed. That goes
// for the canonical tag too, if an alias has taken the reader's script out of it, and then the
// chain can be empty.
//
// Once a variant has been dropped, at most `max_variants` are kept. Real tags have three at most,
// and a stranger's tag with thousands would otherwise make a chain of millions of pieces.
pub fn Tables.fallbacks(
  self,
  tag: Tag,
  allow_other_scripts: Bool = false,
  max_variants: Size = default_max_variants,
) -> List<Tag> {
  claim never panics
  claim terminates
  claim allow_other_scripts or every fallback in result { not @scripts_differ(tag, fallback) }
  claim every fallback in result {
    if @canonical(fallback) returns settled { settled == fallback }
  }

  claim if @aliases.drop_no_script() or @script_of(@canonical(tag)) == @script_of(tag) {
    result.first() == @canonical(tag)
  }

  claim if allow_other_scripts or not @scripts_differ(tag, @canonical(tag)) {
    result.has(@canonical(tag))
  }

  claim if tag.is_well_formed() {
    every fallback in result { fallback.is_well_formed() }
  }

  // A fallback is in a language of the reader's line, and has no private use but the reader's own.
  claim every fallback in result {
    @reaches(tag, fallback) and @can_read(tag, fallback, allow_other_scripts)
  }

  claim if @parents.is_empty() {
    every fallback in result { @suits(tag, fallback, allow_other_scripts) }
  }

  claim every fallback in result {
    @same_language(tag, fallback) or fallback.variants.is_empty()
  }

  // Only the canonical tag can be spelled with a script that isn't the reader's.
  claim every fallback in result {
    fallback.script is none or fallback.script == @script_of(tag) or fallback == @canonical(tag)
  }

  // A stranger's tag can't make the chain long.
  claim result.size <= (4 * max_variants + 16) * (@parents.size + 1) + 1

  // The forms for the reader's own region and for their language alone don't depend on the parents.
  claim @has_plain_chain(result, @spec_meaning_of(tag), allow_other_scripts, max_variants)
  claim if @parents.is_empty() {
    every fallback in result { fallback.step().is_own(@spec_meaning_of(tag).tag) }
  }

  reader = @meaning_of(tag)
  prove reader == @spec_meaning_of(tag)
  line = @line_of(reader.tag)
  own = line.filter(step => step.language == reader.tag.language)
  others = line.filter(step => step.language != reader.tag.language)
  prove own.size + others.size == line.size
  proof own_steps_in_order(line, own, reader.tag)
  first = @chain_for(reader, reader.tag.language, own, allow_other_scripts, max_variants)
  rest = @chains_by_language(reader, others, allow_other_scripts, max_variants)
  prove every form in first + rest { @is_form_for(reader, form, allow_other_scripts) }
  prove @canonical(tag) == reader.tag and @script_of(tag) == reader.script
  prove every form in rest { @reaches(tag, form) }
  proof others_come_after(self, first, rest, reader, allow_other_scripts, max_variants)
  first + rest
}

// A chain still has the tags that it had without parents, in the same order.
pub proof fn parents_only_add_to_a_chain(
  tables: Tables,
  plain: Tables,
  tag: Tag,
  allow_other_scripts: Bool,
  max_variants: Size,
) {
  require tables.adds_parents_to(plain)

  claim if tables.fallbacks(tag, allow_other_scripts, max_variants) returns after
      and plain.fallbacks(tag, allow_other_scripts, max_variants) returns before {
    after.filter(form => before.has(form)) == before
  }

  if tables.fallbacks(tag, allow_other_scripts, max_variants) returns after
      and plain.fallbacks(tag, allow_other_scripts, max_variants) returns before {
    spec reader = plain.spec_meaning_of(tag)
    plain_chains_agree(tables, plain, after, before, reader, allow_other_scripts, max_variants)
  }
}

// Returns the reader's fallbacks for steps in other languages, with each language's together.
fn Tables.chains_by_language(
  self,
  reader: Reader,
  steps: [Step],
  allow_other_scripts: Bool,
  max_variants: Size,
) -> List<Tag> {
  proved require every step in steps {
    step.language != reader.tag.language and step.is_well_formed()
  }

  claim every form in result { @is_form_for(reader, form, allow_other_scripts) }
  claim every form in result {
    any step in steps { step.language == form.language }
  }

  claim if reader.is_well_formed() {
    every form in result { form.is_well_formed() }
  }

  claim result.size <= (2 * max_variants + 8) * steps.size

  by_language = steps.group_by(step => step.language)
  groups = by_language.entry_list()
  proof groups_add_up(steps, by_language)
  prove every group in groups {
    not group.value.is_empty()
      and every step in group.value { steps.has(step) and step.language == group.key }
  }

  var chain = List<Tag>()
  spec var count = 0
  for at, group in groups {
    invariant count == groups[..at].sum(done => done.value.size)
    invariant chain.size <= (2 * max_variants + 8) * count

    invariant if reader.is_well_formed() {
      every form in chain { form.is_well_formed() }
    }

    prove steps.has(group.value[0]) and group.value[0].language == group.key
    chain.append(@chain_for(reader, group.key, group.value, allow_other_scripts, max_variants))
    spec count += group.value.size
  }

  chain
}

// Returns the reader's fallbacks in one language, for some of their line's steps in it.
fn Tables.chain_for(
  self,
  reader: Reader,
  language: Text?,
  steps: [Step],
  allow_other_scripts: Bool,
  max_variants: Size,
) -> List<Tag> {
  // Each form is one that the reader may be given, and there are only so many for each step.
  claim every form in result {
    form.language == language and @is_form_for(reader, form, allow_other_scripts)
  }

  claim every form in result {
    form == reader.tag or any step in steps { step.region == form.region }
  }

  claim if are_well_formed(reader, language, steps) {
    every form in result { form.is_well_formed() }
  }

  claim result.size <= (2 * max_variants + 8) * steps.size + Int(language == reader.tag.language)

  // In the reader's own language, the canonical tag is first unless it has lost their script, and
  // nothing that they'd have without parents is lost.
  claim if language == reader.tag.language and @known_script(reader.tag) == reader.script {
    result.first() == reader.tag
  }

  claim if language == reader.tag.language
      and (allow_other_scripts
        or script_fit(reader.script, @known_script(reader.tag)) != :different) {
    result.has(reader.tag)
  }

  claim if language == reader.tag.language and has_own_steps(steps, reader.tag) {
    @has_plain_chain(result, reader, allow_other_scripts, max_variants)
  }

  forms = possible_forms(reader, language, steps, max_variants)
  canonical = @canonical_forms(forms, reader, language)
  @by_script_fit(canonical, reader, allow_other_scripts)
}

// Shortens the reader's tag in each way, and writes each of those for each step.
fn possible_forms(reader: Reader, language: Text?, steps: [Step], max_variants: Size) -> List<Tag> {
  claim result.size <= (2 * max_variants + 8) * steps.size
  claim every form in result {
    form.language == language
      and (any step in steps { step.region == form.region })
      and (form.script is none or form.script == reader.script)
      and (form.private_use.is_empty() or form.private_use == reader.tag.private_use)
      and (language == reader.tag.language or form.variants.is_empty())
  }

  claim if are_well_formed(reader, language, steps) {
    every form in result { form.is_well_formed() }
  }

  claim if language == reader.tag.language and has_own_steps(steps, reader.tag) {
    has_own_forms(result, reader, max_variants) and are_placed(result, reader)
  }

  // A variant belongs to its language, so it isn't carried into another.
  shortened = if language == reader.tag.language {
    shortenings(reader.tag, max_variants)
  } else {
    shortenings(Tag { ..reader.tag, language, variants: [] }, max_variants)
  }

  forms_in_steps(reader, shortened, steps)
}

// Drops the forms that an alias says not to use, which spelling out a script or changing the region
// can make. In the reader's own language, their canonical tag goes first.
fn Tables.canonical_forms(
  self,
  take forms: List<Tag>,
  reader: Reader,
  language: Text?,
) -> List<Tag> {
  claim result.size <= (old forms).size + Int(language == reader.tag.language)
  claim if language == reader.tag.language { result.first() == reader.tag }
  claim if are_placed(old forms, reader) { are_listed(result, reader) }
  claim every form: Tag {
    result.has(form)
      == if form == reader.tag {
        language == reader.tag.language
      } else {
        (old forms).has(form) and @aliases.is_canonical(form)
      }
  }

  forms.retain(form => form != reader.tag and @aliases.best_for(form) is none)
  if language == reader.tag.language { forms.insert(0, reader.tag) }
  forms
}

// Puts the forms in the reader's script first, and drops those in another unless they're allowed.
fn Tables.by_script_fit(
  self,
  forms: [Tag],
  reader: Reader,
  allow_other_scripts: Bool,
) -> List<Tag> {
  claim result.size <= forms.size
  claim if are_listed(forms, reader) { @are_ranked(result, reader) }
  claim if forms.first() is some(first) and @known_script(first) == reader.script {
    result.first() == first
  }

  claim every form: Tag {
    result.has(form)
      == (forms.has(form)
        and (allow_other_scripts or script_fit(reader.script, @known_script(form)) != :different))
  }

  allowed = forms.filter(
    form => allow_other_scripts or script_fit(reader.script, @known_script(form)) != :different
  )
  allowed.sorted_by(form => Int(script_fit(reader.script, @known_script(form))))
}

// Puts each of the shortened forms in each step's region, with the reader's script and without.
fn forms_in_steps(reader: Reader, shortened: [Tag], steps: [Step]) -> List<Tag> {
  claim result.size <= 2 * shortened.size * steps.size
  claim every form in result { is_form_in_steps(form, reader, shortened, steps) }
  claim every step in steps {
    every short in shortened { has_forms_in_step(result, reader, short, step) }
  }

  spec are_ordered = has_own_steps(steps, reader.tag) and get_shorter(shortened)
  claim if are_ordered { are_placed(result, reader) }

  // The spelling that the canonical tag has comes first.
  usual = if reader.tag.script is none { none } else { reader.script }
  other = if reader.tag.script is none { reader.script } else { none }
  var forms = List<Tag>()
  for at, step in steps {
    invariant forms.size <= 2 * shortened.size * at
    invariant every form in forms { is_form_in_steps(form, reader, shortened, steps[..at]) }

    spec earlier = forms

    for f, short in shortened {
      invariant every form in earlier { forms.has(form) }
      invariant every form in forms {
        earlier.has(form) or is_form_in_steps(form, reader, shortened[..f], [step])
      }

      invariant every done in shortened[..f] { has_forms_in_step(forms, reader, done, step) }
      invariant if are_ordered { are_placed(forms, reader) }

      forms.push(Tag { ..short, script: usual, region: step.region })
      if other != usual {
        forms.push(Tag { ..short, script: other, region: step.region })
      }
    }
  }

  forms
}

// Returns the tag, and what's left as its private use, extensions and variants are dropped.
fn shortenings(tag: Tag, max_variants: Size) -> List<Tag> {
  claim every form in result { form.generalizes(tag) }
  claim if tag.is_well_formed() {
    every form in result { form.is_well_formed() }
  }

  claim result.size <= max_variants + 4
  claim every form: Tag { result.has(form) == form.shortens(tag, max_variants) }
  claim get_shorter(result)

  var forms: List<Tag> = [tag]

  // Nothing would be left of a tag that's all private.
  if tag.language is none { return forms }

  forms.push_unique(Tag { ..tag, private_use: [] })
  forms.push_unique(Tag { ..tag, extensions: [], private_use: [] })
  for count in reverse 0..min(tag.variants.size, max_variants + 1) {
    invariant every form: Tag {
      forms.has(form) == (form.shortens(tag, max_variants) and form.variants.size >= count)
    }

    variants = copy tag.variants[..count]
    forms.push(Tag { language: tag.language, script: tag.script, region: tag.region, variants })
  }

  forms
}
