// Makes the tables and chooses in a function that has a claim of its own.

import langtag { Tables, Tag, parse }

fn position_for(reader: Tag, available: [Tag]) -> Size? {
  claim if succeeds and result is some(position) { position < available.size }

  Tables.new().choose([reader], available)?.index
}

fn main() {
  available = ["en", "fr"].map(name => parse(name))
  position = position_for(parse("fr-CA"), available) else return
  Console.print("{available[position]}")
}
