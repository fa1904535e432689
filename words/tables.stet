// What the claims mean by an entry of any of the caller's tables.

part of langtag

pub spec fn entries_fit(entries: [(Str, Str)]) -> Bool {
  fits(entries) and every entry in entries { fits(entry.0) and fits(entry.1) }
}

spec fn tag_named(side: Str) -> Tag? {
  if not fits(side) { return none }
  parse(side) catch _ { return none }
}

// What one side of an entry means, once aliases are replaced.
spec fn Aliases.settled_side(self, side: Str) -> Settled? { @replace_all(try tag_named(side)) }
