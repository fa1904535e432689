// Reads the list of preferences that a browser sends (RFC 9110, section 12.5.4).

part of langtag

// Weights are in thousandths.
const full_weight = 1000

type Weight = Int where 0 <= it <= full_weight

// A bad weight comes with the whole entry that has it.
pub type HeaderError = bad_tag(ParseError) | bad_weight(Text)

HeaderError is Shown {
  fn text(self) -> Text {
    match self {
      :bad_tag(error) => "{error}"
      :bad_weight(entry) =>
        "the weight in \"{entry}\" isn't from q=0 to q=1, with three decimals at most"
    }
  }
}

type Weighted { tag: Tag, weight: Weight }
  claim @tag.is_well_formed()

// Returns the tags of an Accept-Language header, most wanted first. Equal weights keep their order.
// The wildcard * is left out, since it asks for the caller's default, and so is any tag with q=0.
pub fn parse_accept_language(header: Str) -> List<Tag> fails HeaderError {
  claim never panics
  claim terminates
  claim if succeeds {
    every tag in result { tag.is_well_formed() }
  }

  // The lossy call makes the same of any header that this one accepts.
  claim if succeeds { result == parse_accept_language_lossy(header) }

  entries = header.split(',').list()
  weighted = entries.filter_map(entry => read_weighted(entry, is_strict: true))
  prove weighted == entries.filter_map(read_or_skip)
  by_weight(weighted)
}

// The same, but skips an entry that's malformed. It suits a server that has to answer in any case.
// It also reads a weight that lacks its leading zero or has more than three decimals.
pub fn parse_accept_language_lossy(header: Str) -> List<Tag> {
  claim never panics
  claim terminates
  claim every tag in result { tag.is_well_formed() }

  by_weight(header.split(',').list().filter_map(read_or_skip))
}

fn read_or_skip(entry: Str) -> Weighted? {
  read_weighted(entry, is_strict: false) catch _ { none }
}

fn by_weight(entries: [Weighted]) -> List<Tag> {
  entries.sorted_by(entry => full_weight - entry.weight).map(entry => entry.tag)
}

// Returns none for an entry that asks for no particular language.
fn read_weighted(entry: Str, is_strict: Bool) -> Weighted? fails HeaderError {
  if entry.is_blank() { return none }
  (range, parameter) = entry.cut(';')
  weight =
    read_weight(parameter else "q=1", is_strict) else fail HeaderError.bad_weight(entry.trim())
  if range.trim() == "*" { return none }
  tag = parse(range.trim()) catch error { fail HeaderError.bad_tag(error) }
  if weight == 0 { none } else { Weighted { tag, weight } }
}

fn read_weight(parameter: Str, is_strict: Bool) -> Weight? {
  number = try (parameter.trim().strip_prefix("q=") else parameter.trim().strip_prefix("Q="))
  (whole, fraction) = number.cut('.')
  decimals = fraction else ""
  if whole.size > 1 or (whole.is_empty() and decimals.is_empty()) { return none }
  if is_strict and (whole.is_empty() or decimals.size > 3) { return none }
  kept = decimals.first_bytes(3)
  weight = try Weight.of(try "{whole}{kept.pad_end(3, '0')}".to_u64())

  // Further decimals only matter if they lift a weight above 0, or above 1.
  further = decimals.bytes[kept.size..]
  if further.all(c => c == '0') { return weight }
  if weight == full_weight or not further.all(c => c.is_digit()) { return none }
  max(weight, 1)
}
