// Checks that a language's default script holds in the regions that the tables never name.

part of langtag

// Checks that each entry for a language alone holds in the region too. It may not if an alias such
// as cnr to sr-ME narrows the language to one region, since cnr-BA becomes sr-BA.
fn Tables.check_in_region(self, entries: [(Str, Str)], region: Text) fails TableError {
  claim if succeeds {
    every entry in entries { @holds_in(entry, region) }
  }

  for entry in entries {
    tag = read_side(entry.0, entry)
    if tag.region is none and @meaning_of(tag).script != @meaning_of(Tag { ..tag, region }).script {
      fail refused(:not_in_every_region, entry)
    }
  }
}

// Returns a region that neither table names, unless they name every one.
fn unnamed_region(aliases: [(Str, Str)], default_scripts: [(Str, Str)]) -> Text? fails TableError {
  claim if succeeds {
    if result is some(region) {
      not names_region(aliases, default_scripts, region)
    } else {
      every region: Text {
        not is_region(region) or names_region(aliases, default_scripts, region)
      }
    }
  }

  var named = Set<Text?>()
  for at, entry in aliases {
    invariant every region: Text { named.has(region) == names_region(aliases[..at], [], region) }

    named.add(read_side(entry.0, entry).region)
    named.add(read_side(entry.1, entry).region)
  }

  for at, entry in default_scripts {
    invariant every region: Text {
      named.has(region) == names_region(aliases, default_scripts[..at], region)
    }

    named.add(read_side(entry.0, entry).region)
  }

  first_region_outside(named)
}

fn first_region_outside(regions: Set<Text?>) -> Text? {
  claim if result is some(region) {
    is_region(region) and not regions.has(region)
  } else {
    every region: Text { not is_region(region) or regions.has(region) }
  }

  for number in 0..1000 {
    invariant every region: Text {
      if region.size == 3 and is_run(region, '0', '9') and value_of_digits(region, 10) < number {
        regions.has(region)
      }
    }

    region = number.zero_pad(3)
    if not regions.has(region) { return region }
  }

  for first in u8('A')..='Z' {
    invariant every region: Text {
      if region.size == 2 and is_region(region) and region[0] < first { regions.has(region) }
    }

    for second in u8('A')..='Z' {
      invariant every region: Text {
        if region.size == 2 and is_region(region) and region[0] == first and region[1] < second {
          regions.has(region)
        }
      }

      region = "{Char(first)}{Char(second)}"
      if not regions.has(region) { return region }
    }
  }

  none
}
