// Finds and applies aliases. `Tables.new` says what one means.

part of langtag

const any_language = "und"

// The kind is needed because a long language can be spelled like a variant.
type Piece = (Kind, Text)

// `position` is its place in the caller's table.
type Alias { from: Tag, to: Tag, position: Size }

// Each alias is filed under one of the pieces that it needs.
type Aliases { by_piece: Map<Piece, List<Alias>> }

fn Aliases.new(entries: [(Str, Str)]) -> Aliases fails TableError {
  var aliases = List<Alias>(), replacements = Map<Text, Tag>()
  for position, entry in entries {
    alias = Alias { from: read_side(entry.0, entry), to: read_side(entry.1, entry), position }
    if alias.from.language == any_language and alias.to.language != any_language {
      fail refused(:adds_language, entry)
    }

    if alias.removes().is_empty() { fail refused(:replaces_nothing, entry) }
    if replacements.get_or_insert("{alias.from}", alias.to) != alias.to {
      fail refused(:conflict, entry)
    }

    aliases.push(alias)
  }

  if endless_aliases(aliases).first() is some(alias) {
    entry = entries.get(alias.position) else panic("each alias came from an entry")
    fail refused(:endless, entry)
  }

  // The last piece is only und if it's the only one, and such an alias was refused above.
  by_piece = aliases.group_by(alias => core_pieces(alias.from).last() else panic("no language"))
  Aliases { by_piece }
}

// Returns the aliases that might be applied to one tag without end. An alias can't be if it removes
// a piece that no alias adds, and once it has run out, what it adds no longer counts.
fn endless_aliases(aliases: [Alias]) -> List<Alias> {
  var suspects = copy aliases
  loop {
    decreases suspects.size

    added = Set.of(suspects.flat_map(alias => alias.adds()))
    before = suspects.size
    suspects.retain(alias => alias.removes().all(piece => added.has(piece)))
    if suspects.size == before { return suspects }
  }
}

// Of the aliases that apply, returns the one that names the most pieces, and then the earliest.
fn Aliases.best_for(self, tag: Tag) -> Alias? {
  var applicable = List<Alias>()
  for piece in core_pieces(tag) {
    if @by_piece.get(piece) is some(filed) {
      applicable.append(filed.filter(alias => alias.applies_to(tag)))
    }
  }

  try applicable.min_by(alias => (-alias.needs().size, alias.position))
}

fn Alias.needs(self) -> List<Piece> {
  core_pieces(@from).filter(((kind, text)) => kind != :language or text != any_language)
}

fn Alias.removes(self) -> List<Piece> { pieces_only_in(@from, @to) }

fn Alias.adds(self) -> List<Piece> { pieces_only_in(@to, @from) }

fn Alias.applies_to(self, tag: Tag) -> Bool {
  (@from.language == any_language or @from.language == tag.language)
    and (@from.script is none or @from.script == tag.script)
    and (@from.region is none or @from.region == tag.region)
    and @from.variants.all(variant => tag.variants.has(variant))
}

fn Alias.applied_to(self, take tag: Tag) -> Tag {
  // New variants go where the first of the old ones was, or else at the front.
  at = tag.variants.find_where(variant => @from.variants.has(variant)) else 0
  later = tag.variants[at..].filter(variant => not @from.variants.has(variant))
  Tag {
    ..tag,
    language: if @from.language == any_language { tag.language } else { @to.language },
    script: if @from.script is none { tag.script else @to.script } else { @to.script },
    region: if @from.region is none { tag.region else @to.region } else { @to.region },
    variants: Set.of(tag.variants[..at] + @to.variants + later).keys(),
  }
}

// The language, script, region and variants, which are all that an alias sees of a tag.
fn core_pieces(tag: Tag) -> List<Piece> {
  var pieces = List<Piece>()
  if tag.language is some(language) { pieces.push((:language, language)) }
  if tag.script is some(script) { pieces.push((:script, script)) }
  if tag.region is some(region) { pieces.push((:region, region)) }
  for variant in tag.variants { pieces.push((:variant, variant)) }
  pieces
}

fn pieces_only_in(tag: Tag, other: Tag) -> List<Piece> {
  others = core_pieces(other)
  core_pieces(tag).filter(piece => not others.has(piece))
}
