// Finds and applies aliases. `Tables.new` says what one means.

part of langtag

const any_language = "und"

// The kind is needed because a long language can be spelled like a variant.
type Piece = (Kind, Text)

// `position` is its place in the caller's table.
type Alias { from: Tag, to: Tag, position: Size }
  claim @from.has_valid_core() and @to.has_valid_core()
  claim @from.language != "und" or @to.language == "und"
  claim any piece: Piece { @from.has_piece(piece) and piece != (:language, "und") }

// Each alias is filed under one of the pieces that it needs.
type Aliases {
  by_piece: Map<Piece, List<Alias>>,
  listed: ProofOnly<List<Alias>>,
  heaviest_first: ProofOnly<List<Piece>>,
}
  claim are_filed(@listed, @by_piece)
  // Each alias makes a tag lighter, so they can't be applied without end.
  claim every alias in @listed { alias.lightens(@heaviest_first) }

fn Aliases.new(entries: [(Str, Str)]) -> Aliases fails TableError {
  claim if succeeds { are_read_from(result.listed, entries) }

  var aliases = List<Alias>(), replacements = Map<Text, Tag>()
  for position, entry in entries {
    invariant are_read_from(aliases, entries[..position])

    from = read_side(entry.0, entry)
    to = read_side(entry.1, entry)
    if from.language == any_language and to.language != any_language {
      fail refused(:adds_language, entry)
    }

    replaced = pieces_only_in(from, to)
    if replaced.is_empty() { fail refused(:replaces_nothing, entry) }

    // This is the piece that an Alias has to need. A caller's release may not find it unaided.
    prove from.has_piece(replaced[0]) and replaced[0] != (:language, "und")

    // An alias applies whatever the order of a tag's variants.
    named = Tag { ..from, variants: from.variants.sorted() }
    if replacements.get_or_insert("{named}", to) != to { fail refused(:conflict, entry) }
    aliases.push(Alias { from, to, position })
  }

  (endless, heaviest_first) = endless_aliases(aliases)
  if endless.first() is some(alias) {
    entry = entries.get(alias.position) else panic("each alias came from an entry")
    fail refused(:endless, entry)
  }

  Aliases { by_piece: file_by_piece(aliases), listed: proof_only(aliases), heaviest_first }
}

fn file_by_piece(aliases: [Alias]) -> Map<Piece, List<Alias>> {
  claim are_filed(aliases, result)

  var by_piece = Map<Piece, List<Alias>>()
  for at, alias in aliases {
    invariant are_filed(aliases[..at], by_piece)

    piece = alias.needs().last() else panic("an alias that needs no piece replaces none")
    prove alias.requires(piece)
    by_piece.get_or_insert(piece, []).push(alias)
  }

  by_piece
}

// Returns the aliases that might be applied to one tag without end. An alias can't be if it removes
// a piece that no alias adds, and once it has run out, what it adds no longer counts.
//
// For the proof, it also returns the pieces in the order that they were found to run out.
fn endless_aliases(aliases: [Alias]) -> (List<Alias>, ProofOnly<List<Piece>>) {
  claim every alias in result.0 { aliases.has(alias) }
  claim every alias in aliases { result.0.has(alias) or alias.lightens(result.1) }

  var suspects = copy aliases
  spec var spent: [Piece] = []
  loop {
    decreases suspects.size
    invariant every alias in suspects { aliases.has(alias) }
    invariant every alias in suspects { alias.brings_none(spent) }
    invariant every alias in aliases { suspects.has(alias) or alias.lightens(spent) }

    added = Set.of(suspects.flat_map(alias => alias.adds()))
    before = suspects.size
    spec earlier = suspects
    spec run_out = pieces_that_run_out(suspects)
    prove every piece: Piece {
      added.has(piece) == any alias in suspects { alias.brings(piece) }
    }

    suspects.retain(alias => alias.removes().all(piece => added.has(piece)))
    prove every alias in earlier {
      suspects.has(alias) or any piece in run_out { alias.drops(piece) }
    }

    proof more_pieces_run_out(aliases, earlier, suspects, spent, run_out)
    spec spent = spent + run_out
    if suspects.size == before { return (suspects, proof_only(spent)) }
  }
}

// What the aliases make of a tag.
type Settled {
  // The canonical tag.
  tag: Tag,
  // The script that the tag or an alias names, and never a default. It's kept beside the tag,
  // because an alias such as zh-Hant to zh-TW changes how a tag is spelled, and not what its reader
  // can read.
  named_script: Text?,
}

// Applies the best alias, again and again until there's none.
fn Aliases.replace_all(self, tag: Tag) -> Settled {
  claim never panics
  claim terminates
  claim if tag.is_well_formed() { result.tag.is_well_formed() }
  claim result.tag.private_use == tag.private_use and result.tag.extensions == tag.extensions
  claim @best_for(result.tag) is none
  claim @is_canonical(result.tag)
  claim (result.tag.language is none) == (tag.language is none)
  claim if @best_for(tag) is none { result.tag == tag and result.named_script == tag.script }
  claim result == @settled(tag, tag.script)
  claim if tag.script is some(own) and not @overrules(own) { result.named_script == own }
  claim if tag.is_well_formed() and result.named_script is some(script) { is_script(script) }
  claim result.tag.script is none or result.named_script is not none
  claim if @drop_no_script() { result.named_script == result.tag.script }
  claim if result.tag.region is some(region) { tag.region == region or @name_region(region) }

  var current = copy tag, script = copy tag.script
  while @best_for(current) is some(alias) {
    decreases current.weight(@heaviest_first)
    invariant @settled(current, script) == @settled(tag, tag.script)
    invariant if tag.script is some(own) and not @overrules(own) { script == own }

    // An alias replaces a language, but never adds or removes one.
    invariant (current.language is none) == (tag.language is none)

    spec before = current
    current = alias.applied_to(current)
    script = alias.script_after(script)
    proof alias_lightens(alias, before, current, @heaviest_first)
  }

  Settled { tag: current, named_script: script }
}

// Of the aliases that apply, returns the one that names the most pieces, and then the earliest.
fn Aliases.best_for(self, tag: Tag) -> Alias? {
  claim never panics
  claim terminates
  claim if result is some(alias) { @listed.has(alias) and alias.matches(tag) }
  claim if result is some(best) {
    every alias in @listed {
      if alias.matches(tag) {
        (-best.piece_count(), best.position) <= (-alias.piece_count(), alias.position)
      }
    }
  }

  claim if result is none {
    every alias in @listed { not alias.matches(tag) }
  }

  var applicable = List<Alias>()
  pieces = core_pieces(tag)
  for at, piece in pieces {
    invariant every alias in applicable { @listed.has(alias) and alias.matches(tag) }
    invariant every done in pieces[..at] {
      if @by_piece.get(done) is some(filed) {
        every alias in filed { not alias.matches(tag) or applicable.has(alias) }
      }
    }

    if @by_piece.get(piece) is some(filed) {
      applicable.append(filed.filter(alias => alias.applies_to(tag)))
    }
  }

  prove every alias in @listed { not alias.matches(tag) or applicable.has(alias) }
  try applicable.min_by(alias => (-alias.needs().size, alias.position))
}

fn Alias.needs(self) -> List<Piece> {
  claim every piece: Piece { result.has(piece) == @requires(piece) }
  claim result.size == @piece_count()

  core_pieces(@from).filter(((kind, text)) => kind != :language or text != any_language)
}

fn Alias.removes(self) -> List<Piece> { pieces_only_in(@from, @to) }

fn Alias.adds(self) -> List<Piece> { pieces_only_in(@to, @from) }

fn Alias.applies_to(self, tag: Tag) -> Bool {
  claim result == @matches(tag)

  proof matching_parts(self, tag)
  (@from.language == any_language or @from.language == tag.language)
    and (@from.script is none or @from.script == tag.script)
    and (@from.region is none or @from.region == tag.region)
    and @from.variants.all(variant => tag.variants.has(variant))
}

fn Alias.applied_to(self, take tag: Tag) -> Tag {
  proved require @matches(tag)
  claim never panics
  claim terminates
  claim if tag.is_well_formed() { result.is_well_formed() }
  claim result.private_use == tag.private_use and result.extensions == tag.extensions
  claim every piece: Piece {
    result.has_piece(piece) == (@spares(tag, piece) or @gives(tag, piece))
  }

  proof matching_parts(self, tag)

  // New variants go where the first of the old ones was, or else at the front.
  at = tag.variants.find_where(variant => @from.variants.has(variant)) else 0
  later = tag.variants[at..].filter(variant => not @from.variants.has(variant))
  variants = Set.of(tag.variants[..at] + @to.variants + later).keys()
  prove every variant: Text {
    variants.has(variant)
      == (@to.variants.has(variant)
        or (tag.variants.has(variant) and not @from.variants.has(variant)))
  }

  prove if tag.is_well_formed() { tag.has_valid_core() and are_variants(variants) }
  Tag {
    ..tag,
    language: if @from.language == any_language { tag.language } else { @to.language },
    script: if @from.script is none { tag.script else @to.script } else { @to.script },
    region: if @from.region is none { tag.region else @to.region } else { @to.region },
    variants,
  }
}

// The script that a tag is in once the alias has been applied, given the one that it was in.
fn Alias.script_after(self, script: Text?) -> Text? {
  claim result is none or result == script or result == @to.script

  if @from.script != script { return script }
  if @to.script is some(replacement) { return replacement }

  // An alias such as und-Zzzz to und says that a script means nothing in any tag.
  anything = Tag { language: any_language }
  if @from == Tag { ..anything, script } and @to == anything { none } else { script }
}

// The language, script, region and variants, which are all that an alias sees of a tag.
fn core_pieces(tag: Tag) -> List<Piece> {
  claim every piece: Piece { result.has(piece) == tag.has_piece(piece) }
  claim result.size
    == Int(tag.language is not none)
      + Int(tag.script is not none)
      + Int(tag.region is not none)
      + tag.variants.size
  claim if tag.language is some(language) { result.first() == (:language, language) }
  claim every i in 1..result.size { result[i].0 != :language }

  var pieces = List<Piece>()
  if tag.language is some(language) { pieces.push((:language, language)) }
  if tag.script is some(script) { pieces.push((:script, script)) }
  if tag.region is some(region) { pieces.push((:region, region)) }
  for variant in tag.variants { pieces.push((:variant, variant)) }
  pieces
}

fn pieces_only_in(tag: Tag, other: Tag) -> List<Piece> {
  claim every piece: Piece {
    result.has(piece) == (tag.has_piece(piece) and not other.has_piece(piece))
  }

  others = core_pieces(other)
  core_pieces(tag).filter(piece => not others.has(piece))
}
