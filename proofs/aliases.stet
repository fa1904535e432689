// Lemmas for the claims about aliases.

part of langtag

proof fn matching_parts(alias: Alias, tag: Tag) {
  spec from = alias.from
  claim alias.matches(tag)
    == ((from.language == "und" or from.language == tag.language)
      and (from.script is none or from.script == tag.script)
      and (from.region is none or from.region == tag.region)
      and every variant in from.variants { tag.variants.has(variant) })

  prove if from.language is some(text) { text == "und" or alias.requires((:language, text)) }
  prove if from.script is some(text) { alias.requires((:script, text)) }
  prove if from.region is some(text) { alias.requires((:region, text)) }
  prove every text in from.variants { alias.requires((:variant, text)) }
}
