// What the claims mean by an alias that matches a tag, and by what it does to one.

part of langtag

spec fn Tag.has_piece(self, piece: Piece) -> Bool {
  match piece.0 {
    :language => @language == piece.1
    :script => @script == piece.1
    :region => @region == piece.1
    :variant => @variants.has(piece.1)
    :extended_language | :extension => false
  }
}

spec fn Alias.requires(self, piece: Piece) -> Bool {
  @from.has_piece(piece) and piece != (:language, "und")
}

spec fn Alias.piece_count(self) -> Int {
  Int(@from.language != "und")
    + Int(@from.script is not none)
    + Int(@from.region is not none)
    + @from.variants.size
}

spec fn Alias.matches(self, tag: Tag) -> Bool {
  every piece: Piece { not @requires(piece) or tag.has_piece(piece) }
}

spec fn Aliases.is_canonical(self, tag: Tag) -> Bool {
  every alias in @listed { not alias.matches(tag) }
}

// The tag keeps each piece that the alias doesn't name.
spec fn Alias.spares(self, tag: Tag, piece: Piece) -> Bool {
  tag.has_piece(piece) and not @requires(piece)
}

// It gains each piece of the right side, unless it's left with its own language, script or region.
spec fn Alias.gives(self, tag: Tag, piece: Piece) -> Bool {
  @to.has_piece(piece) and match piece.0 {
    :language => @from.language != "und"
    :script => tag.script is none or @from.script is not none
    :region => tag.region is none or @from.region is not none
    else => true
  }
}

// Some alias puts another script in this one's place, or says that it means nothing in any tag.
spec fn Aliases.overrules(self, script: Text) -> Bool {
  any alias in @listed {
    alias.from.script == script
      and if alias.to.script is some(other) {
        other != script
      } else {
        alias.piece_count() == 1 and alias.to == Tag { language: "und" }
      }
  }
}

// No alias takes a script out of a tag without putting another in its place.
spec fn Aliases.drop_no_script(self) -> Bool {
  every alias in @listed { alias.from.script is none or alias.to.script is not none }
}

// The tag after the best alias has been applied, again and again until there's none.
spec fn Aliases.settled(self, tag: Tag, script: Text?) -> Settled {
  require fits(script else "")
  decreases tag.weight(@heaviest_first)

  if @best_for(tag) returns some(alias) and alias.applied_to(tag) returns next {
    proof alias_lightens(alias, tag, next, @heaviest_first)
    return @settled(next, alias.script_after(script))
  }

  Settled { tag, named_script: script }
}

spec fn are_read_from(aliases: [Alias], entries: [(Str, Str)]) -> Bool {
  aliases.size == entries.size and every at, alias in aliases {
    alias.position == at
      and alias.from == tag_named(entries[at].0)
      and alias.to == tag_named(entries[at].1)
  }
}
