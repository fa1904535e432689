// What the claims mean by a reader's plain chain, which is the one that they have with no parents.
// These words say which forms it has, and rank them, without looking at the parents.

part of langtag

// A reader's own steps are their language in their region, and their language alone. The chain's
// forms for those are just the plain chain's, in the same order.
spec fn Tables.has_plain_chain(
  self,
  chain: [Tag],
  reader: Reader,
  allow_other_scripts: Bool,
  max_variants: Int,
) -> Bool {
  (every form: Tag {
    not form.step().is_own(reader.tag)
      or chain.has(form) == @is_plain_fallback(form, reader, allow_other_scripts, max_variants)
  }) and @are_ranked(chain, reader)
}

spec fn Tables.is_plain_fallback(
  self,
  form: Tag,
  reader: Reader,
  allow_other_scripts: Bool,
  max_variants: Int,
) -> Bool {
  unspelled = Tag { ..form, script: reader.tag.script, region: reader.tag.region }
  (form == reader.tag
      or (unspelled.shortens(reader.tag, max_variants)
        and (form.script is none or form.script == reader.script)
        and @aliases.is_canonical(form)))
    and (allow_other_scripts or script_fit(reader.script, @known_script(form)) != :different)
}

// It's the tag, or what's left as its private use, extensions and last variants are dropped.
spec fn Tag.shortens(self, tag: Tag, max_variants: Int) -> Bool {
  self == tag
    or (tag.language is not none
      and (self == Tag { ..tag, private_use: [] }
        or (self == Tag { ..tag, variants: @variants, extensions: [], private_use: [] }
          and @variants.size <= tag.variants.size
          and @variants == tag.variants[..@variants.size]
          and (@variants.size == tag.variants.size or @variants.size <= max_variants))))
}

spec fn Tables.are_ranked(self, forms: [Tag], reader: Reader) -> Bool {
  every j in 0..forms.size {
    every i in 0..j {
      not are_own(forms[i], forms[j], reader) or @is_ranked_before(forms[i], forms[j], reader)
    }
  }
}

spec fn are_own(a: Tag, b: Tag, reader: Reader) -> Bool {
  a.step().is_own(reader.tag) and b.step().is_own(reader.tag)
}

// The script that fits better comes first, then the canonical tag, and then the earlier place.
spec fn Tables.is_ranked_before(self, a: Tag, b: Tag, reader: Reader) -> Bool {
  @fit_rank(a, reader) < @fit_rank(b, reader)
    or (@fit_rank(a, reader) == @fit_rank(b, reader) and is_listed_before(a, b, reader))
}

spec fn Tables.fit_rank(self, form: Tag, reader: Reader) -> Int {
  Int(script_fit(reader.script, @known_script(form)))
}

spec fn is_listed_before(a: Tag, b: Tag, reader: Reader) -> Bool {
  b != reader.tag and (a == reader.tag or a.place(reader) < b.place(reader))
}

// A form with a region comes first, then the one with more detail, and then the one that shows or
// hides its script as the canonical tag does.
spec fn Tag.place(self, reader: Reader) -> (Int, Int, Int) {
  (Int(@region is none), -@detail(), Int((@script is none) != (reader.tag.script is none)))
}

// This falls with each piece that a form loses.
spec fn Tag.detail(self) -> Int {
  4 * @variants.size + 2 * Int(not @extensions.is_empty()) + Int(not @private_use.is_empty())
}
