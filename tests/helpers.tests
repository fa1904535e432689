// Short ways to make the calls that several files test.

import langtag { TableProblem, Tables, Tag, parse }

// Reads tags that have spaces between them.
pub fn tags(list: Str) -> List<Tag> { list.words().map(word => parse(word)) }

pub fn written(list: [Tag]) -> Text { list.map(tag => "{tag}").join(" ") }

pub fn chain(tables: Tables, reader: Str) -> Text { written(tables.fallbacks(parse(reader))) }

pub fn chosen(tables: Tables, preferences: Str, available: Str) -> Text? {
  choice = try tables.choose(tags(preferences), tags(available))
  if choice.in_other_language { "{choice.tag}, in another language" } else { "{choice.tag}" }
}

// Why the tables are refused, or none if they're accepted.
pub fn refusal(
  aliases: [(Str, Str)],
  default_scripts: [(Str, Str)] = [],
  parents: [(Str, Str)] = [],
) -> TableProblem? {
  _ = Tables.new(aliases, default_scripts, parents) catch error { return error.problem }
  none
}
