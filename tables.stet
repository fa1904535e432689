// The caller's tables. The package has no language data of its own.

part of langtag

pub type Tables { aliases: Aliases, default_scripts: DefaultScripts, parents: Parents }
  claim every key, script in @default_scripts { key.0 is not none and is_script(script) }
  claim every _, parent in @parents { parent.is_well_formed() }

pub type TableProblem =
  | malformed(ParseError)
  | has_extra_pieces  // It has a kind of piece that its table doesn't take.
  | not_a_script  // It's a default script that isn't four letters, or that an alias removes.
  | adds_language  // It's an alias from und to a particular language.
  | replaces_nothing  // It's an alias that would still apply to its own result.
  | conflict  // Another entry gives the same tag another answer.
  | endless  // It's an alias that may be applied forever, because some replace each other.
  | not_in_every_region  // It's a language's default script, which aliases undo in some regions.
  | needs_language  // It's an entry of the parents that has und on one side.
  | own_parent  // It's an entry of the parents whose sides are the same, once they're canonical.

// The entry that was refused, as it was written.
pub data TableError { problem: TableProblem, entry: (Text, Text) }

TableError is Shown {
  fn text(self) -> Text {
    complaint = match @problem {
      :malformed(error) => "is malformed: {error}"
      :has_extra_pieces => "has a kind of piece that its table doesn't take"
      :not_a_script => "doesn't name a script"
      :adds_language => "can't give every language the same replacement"
      :replaces_nothing => "doesn't replace any piece"
      :conflict => "contradicts another"
      :endless => "might be in a loop, since aliases put back each other's pieces"
      :not_in_every_region => "doesn't hold in every region"
      :needs_language => "needs a language other than und on each side"
      :own_parent => "makes a tag its own parent"
    }

    "the entry from \"{@entry.0}\" to \"{@entry.1}\" {complaint}"
  }
}

// Checks and indexes the tables. Make them once, and keep them.
//
// An alias applies to each tag that has all the pieces of its left side, where the language und
// stands for any. It replaces those pieces, and fills in others that the tag lacks:
//
//     ("iw", "he")           iw-IL becomes he-IL
//     ("sh", "sr-Latn")      sh becomes sr-Latn, but sh-Cyrl becomes sr-Cyrl
//     ("und-BU", "und-MM")   my-BU becomes my-MM
//     ("sgn-BR", "bzs")      sgn-BR becomes bzs
//
// One from an old tag to the modern form that it's read as, such as ("i-klingon", "tlh"), is
// ignored.
//
// A default script is for a language, or for a language in one region:
//
//     ("zh", "Hans"), ("zh-TW", "Hant")
//
// One for a language alone has to hold in each region that those two tables never name.
//
// A parent is where a reader falls back to next. Each side is a language, with or without a region:
//
//     ("es-MX", "es-419"), ("nn", "nb")
pub fn Tables.new(
  aliases: [(Str, Str)] = [],
  default_scripts: [(Str, Str)] = [],
  parents: [(Str, Str)] = [],
) -> Tables fails TableError {
  claim never panics
  claim terminates

  // The aliases are the caller's, in the same order.
  claim if succeeds { are_read_from(result.aliases.listed, kept_aliases(aliases)) }

  // Each entry of default scripts is kept.
  claim if succeeds {
    every entry in default_scripts {
      result.script_of(parse(entry.0)) is some(script)
        and result.aliases.script_named(entry) == script
    }
  }

  // Its script is the very one that was listed, unless an alias overrules that.
  claim if succeeds {
    every entry in default_scripts {
      result.aliases.overrules(title_case(entry.1))
        or result.script_of(parse(entry.0)) == title_case(entry.1)
    }
  }

  // An entry for a language alone holds in each region that the tables never name.
  claim if succeeds {
    every entry in default_scripts {
      every region: Text {
        if parse(entry.0).region is none
            and is_region(region)
            and not names_region(kept_aliases(aliases), default_scripts, region) {
          result.script_of(Tag { ..parse(entry.0), region }) == result.script_of(parse(entry.0))
        }
      }
    }
  }

  // An entry's tag is in the same script whether or not the entry's script is spelled out in it.
  claim if succeeds {
    every entry in default_scripts { result.may_spell_out(parse(entry.0), title_case(entry.1)) }
  }

  // If spelling it out makes another language, the aliases for any language still apply to it.
  claim if succeeds {
    every entry in default_scripts {
      result.canonical(Tag { ..parse(entry.0), script: title_case(entry.1) }).language
          == result.canonical(parse(entry.0)).language
        or result.script_of(parse(entry.0))
          == result.script_of(Tag { language: "und", script: title_case(entry.1) })
    }
  }

  // Every tag has the script that it or the entries give it, and no other.
  claim if succeeds {
    every tag: Tag {
      result.script_of(tag) == result.aliases.listed_script(default_scripts, tag)
    }
  }

  // Each entry of the parents is fit for that table and is kept, and there are no other parents.
  claim if succeeds { result.aliases.give_parents(parents, result.parents) }

  // The parents have no say in the other two tables.
  claim if succeeds {
    identical(result.aliases, Aliases.new(kept_aliases(aliases)))
      and identical(result.default_scripts, read_default_scripts(default_scripts, result.aliases))
  }

  kept = kept_aliases(aliases)
  checked = Aliases.new(kept)
  scripts = read_default_scripts(default_scripts, checked)
  var tables = Tables { aliases: checked, default_scripts: scripts, parents: Map() }

  // The regions that no entry names are all treated alike, so one of them stands for the rest.
  if unnamed_region(kept, default_scripts) is some(region) {
    tables.check_in_region(default_scripts, region)
    proof one_region_stands_for_all(tables, kept, default_scripts, region)
  }

  tables.parents = read_parents(parents, tables.aliases)
  tables
}

// Replaces aliases until none applies.
pub fn Tables.canonical(self, tag: Tag) -> Tag {
  claim never panics
  claim terminates
  claim if tag.is_well_formed() { result.is_well_formed() }
  claim result.private_use == tag.private_use and result.extensions == tag.extensions
  claim @aliases.best_for(result) is none
  claim if @aliases.best_for(tag) is none { result == tag }
  claim result == @aliases.settled(tag, tag.script).tag
  claim every alias in @aliases.listed { not alias.matches(result) }
  claim result == tag or any alias in @aliases.listed { alias.matches(tag) }

  @aliases.replace_all(tag).tag
}

pub proof fn canonical_is_settled(tables: Tables, tag: Tag) {
  claim if tables.canonical(tag) returns once { tables.canonical(once) == once }
}

// Whatever the text and the tables, a canonical tag is written in a way that reads back as itself.
pub proof fn canonical_reads_back(tables: Tables, text: Str) {
  require fits(text)

  claim if parse(text) returns tag { parse("{tables.canonical(tag)}") == tables.canonical(tag) }

  if parse(text) returns tag { tag_reads_back(tables.canonical(tag)) }
}

fn refused(problem: TableProblem, entry: (Str, Str)) -> TableError {
  TableError { problem, entry: (Text(entry.0), Text(entry.1)) }
}

// Reads one side of an entry. Tables have no say over extensions or private use.
fn read_side(side: Str, entry: (Str, Str)) -> Tag fails TableError {
  claim if succeeds {
    parse(side) == result and result.has_valid_core() and result.is_well_formed()
  }

  claim if succeeds {
    result.extensions.is_empty() and result.private_use.is_empty()
  }

  tag = parse(side) catch error { fail refused(:malformed(error), entry) }
  if not tag.extensions.is_empty() or not tag.private_use.is_empty() {
    fail refused(:has_extra_pieces, entry)
  }

  tag
}
