// Reads the list of preferences that a browser sends (RFC 9110, section 12.5.4).

part of langtag

// Weights are in thousandths.
const full_weight = 1000

type Weight = Int where 0 <= it <= full_weight

// A bad weight comes with the whole entry that has it.
pub type HeaderError = bad_tag(ParseError) | bad_weight(Text)

HeaderError is Shown {
  fn text(self) -> Text {
    match self {
      :bad_tag(error) => "{error}"
      :bad_weight(entry) =>
        "the weight in \"{entry}\" isn't from q=0 to q=1, with three decimals at most"
    }
  }
}

type Weighted { tag: Tag, weight: Weight }
  claim @tag.is_well_formed()

// Returns the tags of an Accept-Language header, most wanted first. Equal weights keep their order.
// The wildcard * is left out, since it asks for the caller's default, and so is any tag with q=0.
pub fn parse_accept_language(header: Str) -> List<Tag> fails HeaderError {
  claim never panics
  claim terminates
  claim if succeeds {
    every tag in result { tag.is_well_formed() }
  }

  by_weight(header.split(',').filter_map(entry => read_weighted(entry)))
}

// The same, but skips an entry that's malformed. It suits a server that has to answer in any case.
pub fn parse_accept_language_lossy(header: Str) -> List<Tag> {
  claim never panics
  claim terminates
  claim every tag in result { tag.is_well_formed() }

  by_weight(header.split(',').filter_map(entry => read_weighted(entry) catch _ { none }))
}

fn by_weight(entries: [Weighted]) -> List<Tag> {
  entries.sorted_by(entry => full_weight - entry.weight).map(entry => entry.tag)
}

// Returns none for an entry that asks for no particular language.
fn read_weighted(entry: Str) -> Weighted? fails HeaderError {
  if entry.is_blank() { return none }
  (range, parameter) = entry.cut(';')
  weight = read_weight(parameter else "q=1") else fail HeaderError.bad_weight(entry.trim())
  if range.trim() == "*" { return none }
  tag = parse(range.trim()) catch error { fail HeaderError.bad_tag(error) }
  if weight == 0 { none } else { Weighted { tag, weight } }
}

fn read_weight(parameter: Str) -> Weight? {
  number = try (parameter.trim().strip_prefix("q=") else parameter.trim().strip_prefix("Q="))
  (whole, fraction) = number.cut('.')
  decimals = fraction else ""
  if whole.size != 1 or decimals.size > 3 { return none }
  Weight.of(try "{whole}{decimals.pad_end(3, '0')}".to_u64())
}
