// Lemmas for the claim that the regions which the tables never name are all treated alike.

part of langtag

// If the entry is for a language alone, that's in the same script in the region.
spec fn Tables.holds_in(self, entry: (Str, Str), region: Text) -> Bool {
  require fits(region)

  tag_named(entry.0) is some(tag)
    and (tag.region is not none
      or (@meaning_of(tag) returns _
        and @meaning_of(Tag { ..tag, region }) returns _
        and @meaning_of(tag).script == @meaning_of(Tag { ..tag, region }).script))
}

spec fn Aliases.name_region(self, region: Text) -> Bool {
  any alias in @listed { alias.from.region == region or alias.to.region == region }
}

// The two tags differ only in their regions, and no alias names either of those.
spec fn Aliases.cannot_tell_apart(self, a: Tag, b: Tag) -> Bool {
  (a.region is some(first) and not @name_region(first))
    and (b.region is some(second) and not @name_region(second))
    and a.language == b.language
    and a.script == b.script
    and every variant: Text { a.variants.has(variant) == b.variants.has(variant) }
}

proof fn applied_alike(aliases: Aliases, alias: Alias, a: Tag, b: Tag, next_a: Tag, next_b: Tag) {
  require aliases.listed.has(alias), aliases.cannot_tell_apart(a, b)
  require alias.matches(a), alias.matches(b)
  require alias.applied_to(a) == next_a, alias.applied_to(b) == next_b

  claim aliases.cannot_tell_apart(next_a, next_b)
  claim next_a.region == a.region and next_b.region == b.region

  // An alias that names a region would have to name one of theirs to match them.
  prove alias.from.region is none by { matching_parts(alias, a) }

  prove if next_a.language is some(text) { next_b.has_piece((:language, text)) }
  prove if next_b.language is some(text) { next_a.has_piece((:language, text)) }
  prove if next_a.script is some(text) { next_b.has_piece((:script, text)) }
  prove if next_b.script is some(text) { next_a.has_piece((:script, text)) }
  prove if a.region is some(text) { next_a.has_piece((:region, text)) }
  prove if b.region is some(text) { next_b.has_piece((:region, text)) }
  prove every variant: Text {
    next_a.has_piece((:variant, variant)) == next_b.has_piece((:variant, variant))
  }
}

proof fn settle_alike(aliases: Aliases, a: Tag, b: Tag, script: Text?) {
  require fits(script else ""), aliases.are_numbered(), aliases.cannot_tell_apart(a, b)
  require aliases.is_canonical(aliases.settled(a, script).tag)
  require aliases.is_canonical(aliases.settled(b, script).tag)
  decreases a.weight(aliases.heaviest_first)

  claim aliases.settled(a, script).named_script == aliases.settled(b, script).named_script
  claim aliases.cannot_tell_apart(aliases.settled(a, script).tag, aliases.settled(b, script).tag)
  claim aliases.settled(a, script).tag.region == a.region
  claim aliases.settled(b, script).tag.region == b.region

  prove every alias in aliases.listed { alias.matches(a) == alias.matches(b) }

  prove if aliases.best_for(a) returns first and aliases.best_for(b) returns second {
    first == second
  }

  if aliases.best_for(a) returns some(alias)
      and alias.applied_to(a) returns next_a
      and alias.applied_to(b) returns next_b {
    applied_alike(aliases, alias, a, b, next_a, next_b)
    alias_lightens(alias, a, next_a, aliases.heaviest_first)
    settle_alike(aliases, next_a, next_b, alias.script_after(script))
  }
}

proof fn region_is_unlisted(
  aliases: Aliases,
  entries: [(Str, Str)],
  language: Text?,
  region: Text,
) {
  require not aliases.name_region(region)
  require every entry in entries { region_named(entry.0) != region }

  claim aliases.listed_default(entries, language, region) is none

  if not entries.is_empty() {
    region_is_unlisted(aliases, entries[..entries.size - 1], language, region)
  }
}

proof fn unnamed_regions_are_alike(
  tables: Tables,
  aliases: [(Str, Str)],
  default_scripts: [(Str, Str)],
  tag: Tag,
  a: Text,
  b: Text,
) {
  require are_read_from(tables.aliases.listed, aliases)
  require tables.aliases.agree(default_scripts, tables.default_scripts)
  require fits(a), fits(b)
  require not names_region(aliases, default_scripts, a),
    not names_region(aliases, default_scripts, b)

  spec in_a = Tag { ..tag, region: a }
  spec in_b = Tag { ..tag, region: b }
  claim if tables.meaning_of(in_a) returns first and tables.meaning_of(in_b) returns second {
    first.script == second.script
  }

  if tables.aliases.replace_all(in_a) returns settled
      and tables.aliases.replace_all(in_b) returns other {
    prove tables.aliases.is_canonical(settled.tag) and tables.aliases.is_canonical(other.tag)
    settle_alike(tables.aliases, in_a, in_b, tag.script)
    region_is_unlisted(tables.aliases, default_scripts, settled.tag.language, a)
    region_is_unlisted(tables.aliases, default_scripts, settled.tag.language, b)
  }
}

proof fn one_region_stands_for_all(
  tables: Tables,
  aliases: [(Str, Str)],
  default_scripts: [(Str, Str)],
  region: Text,
) {
  require are_read_from(tables.aliases.listed, aliases)
  require tables.aliases.agree(default_scripts, tables.default_scripts)
  require fits(region), not names_region(aliases, default_scripts, region)

  claim every tag: Tag {
    every other: Text {
      if not names_region(aliases, default_scripts, other) {
        if tables.meaning_of(Tag { ..tag, region: other }) returns there
            and tables.meaning_of(Tag { ..tag, region }) returns here {
          there.script == here.script
        }
      }
    }
  } by {
    unnamed_regions_are_alike(tables, aliases, default_scripts, tag, other, region)
  }
}
