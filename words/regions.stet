// What the claims mean by a region that the tables name.

part of langtag

spec fn names_region(aliases: [(Str, Str)], default_scripts: [(Str, Str)], region: Text) -> Bool {
  (any entry in aliases {
    region_named(entry.0) == region or region_named(entry.1) == region
  }) or any entry in default_scripts { region_named(entry.0) == region }
}

spec fn region_named(side: Str) -> Text? { tag_named(side)?.region }
