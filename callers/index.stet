// Looks up the chosen position with no check of its own.

import langtag { Tables, parse }

must only panic explicitly

fn main() {
  available = ["en", "fr"].map(name => parse(name))
  choice = Tables.new().choose([parse("fr-CA")], available) else return
  Console.print("{available[choice.index]}")
}
