// Lemmas for the claims about aliases.

part of langtag

proof fn matching_parts(alias: Alias, tag: Tag) {
  spec from = alias.from
  claim alias.matches(tag)
    == ((from.language == "und" or from.language == tag.language)
      and (from.script is none or from.script == tag.script)
      and (from.region is none or from.region == tag.region)
      and every variant in from.variants { tag.variants.has(variant) })

  prove if from.language is some(text) { text == "und" or alias.requires((:language, text)) }
  prove if from.script is some(text) { alias.requires((:script, text)) }
  prove if from.region is some(text) { alias.requires((:region, text)) }
  prove every text in from.variants { alias.requires((:variant, text)) }
}

spec fn Alias.drops(self, piece: Piece) -> Bool {
  @from.has_piece(piece) and not @to.has_piece(piece)
}

spec fn Alias.brings(self, piece: Piece) -> Bool {
  @to.has_piece(piece) and not @from.has_piece(piece)
}

spec fn Alias.brings_none(self, pieces: [Piece]) -> Bool {
  every piece in pieces { not @brings(piece) }
}

// A tag's weight is a binary number, with a digit for each piece that says whether the tag has it.
spec fn Tag.weight(self, heaviest_first: [Piece]) -> Int {
  claim result >= 0

  last = heaviest_first.last() else return 0
  2 * @weight(heaviest_first[..heaviest_first.size - 1]) + Int(@has_piece(last))
}

// It drops a piece, and brings none that's heavier.
spec fn Alias.lightens(self, heaviest_first: [Piece]) -> Bool {
  any at in 0..heaviest_first.size {
    @drops(heaviest_first[at]) and @brings_none(heaviest_first[..at])
  }
}

spec fn Tag.piece_list(self) -> [Piece] {
  claim every piece: Piece {
    if @has_piece(piece) { result.has(piece) }
  }

  single(:language, @language)
    + single(:script, @script)
    + single(:region, @region)
    + @variants.map(variant => (Kind.variant, variant))
}

spec fn single(kind: Kind, part: Text?) -> [Piece] {
  if part is some(text) { [(kind, text)] } else { [] }
}

// The pieces that some of the aliases name, and none of them brings.
spec fn pieces_that_run_out(aliases: [Alias]) -> [Piece] {
  claim every alias in aliases { alias.brings_none(result) }
  claim every alias in aliases {
    every piece: Piece {
      if alias.drops(piece) {
        result.has(piece) or any other in aliases { other.brings(piece) }
      }
    }
  }

  aliases
    .flat_map(alias => alias.from.piece_list())
    .filter(piece => not aliases.any(alias => alias.brings(piece)))
}

proof fn more_pieces_run_out(
  aliases: [Alias],
  earlier: [Alias],
  left: [Alias],
  spent: [Piece],
  run_out: [Piece],
) {
  require every alias in earlier { alias.brings_none(spent) and alias.brings_none(run_out) }
  require every alias in aliases { earlier.has(alias) or alias.lightens(spent) }
  require every alias in earlier {
    left.has(alias) or any piece in run_out { alias.drops(piece) }
  }

  claim every alias in earlier { alias.brings_none(spent + run_out) }
  claim every alias in aliases { left.has(alias) or alias.lightens(spent + run_out) }
}

proof fn alias_lightens(alias: Alias, before: Tag, after: Tag, pieces: [Piece]) {
  require alias.lightens(pieces), alias.matches(before)
  require every piece: Piece {
    after.has_piece(piece) == (alias.spares(before, piece) or alias.gives(before, piece))
  }

  claim after.weight(pieces) < before.weight(pieces)
}

// Each alias is filed under a piece that it requires, and nothing else is filed.
spec fn are_filed(aliases: [Alias], by_piece: Map<Piece, List<Alias>>) -> Bool {
  (every alias in aliases {
    any piece: Piece {
      alias.requires(piece) and by_piece.get(piece) is some(filed) and filed.has(alias)
    }
  })
    and every _, filed in by_piece {
      every alias in filed { aliases.has(alias) }
    }
}

spec fn Aliases.are_numbered(self) -> Bool {
  every at, alias in @listed { alias.position == at }
}
