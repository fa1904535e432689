// Parses language tags such as zh-Hant-TW (BCP 47), and chooses among translations by them.

pub module

part accept_language, irregular, locale, parse
part aliases, parents, regions, scripts, tables
part choose, fallbacks
part choose/readers, choose/deciding, choose/ranking, choose/relatives, choose/names

// words/ defines the words that the package's promises use, in a file for each subject.
part words/aliases, words/choose, words/fallbacks, words/grammar, words/locale
part words/parents, words/regions, words/scripts, words/tables

// proofs/ has the lemmas, and the words that only proofs use.
part proofs/aliases, proofs/choose, proofs/fallbacks, proofs/locale, proofs/parents
part proofs/parse, proofs/regions, proofs/scripts, proofs/text

// Tags come from strangers, so a release has to prove each index and sum.
must only panic explicitly

// A well-formed language tag, in canonical spelling. `"{tag}"` writes it out.
pub type Tag {
  // In lower case. An extended language is part of it, as in "zh-yue". A tag that's all private,
  // such as x-pirate, has none.
  pub readonly language: Text? = none,
  // In title case, as in "Hant".
  pub readonly script: Text? = none,
  // In upper case, as in "TW" or "419".
  pub readonly region: Text? = none,
  // In lower case, and in the order that they were written.
  pub readonly variants: List<Text> = [],
  // In lower case, and sorted by key.
  pub readonly extensions: List<Extension> = [],
  // The pieces after the marker x, in lower case.
  pub readonly private_use: List<Text> = [],
}

// In en-u-ca-gregory, the key is "u" and the pieces are "ca" and "gregory".
pub data Extension { key: Text, pieces: List<Text> }

Tag is Equal

Tag is Shown {
  fn text(self) -> Text {
    claim never panics
    claim terminates
    claim result == @written_pieces().join("-")

    var pieces = List<Text>()
    if @language is some(language) { pieces.push(language) }
    if @script is some(script) { pieces.push(script) }
    if @region is some(region) { pieces.push(region) }
    pieces.extend(@variants)
    for extension in @extensions {
      pieces.push(extension.key)
      pieces.extend(extension.pieces)
    }

    if not @private_use.is_empty() { pieces.push(private_marker) }
    pieces.extend(@private_use)
    prove pieces == @written_pieces()
    pieces.join("-")
  }
}

// Writing a tag out and parsing it gives the same tag.
pub proof fn tag_reads_back(tag: Tag) {
  require tag.is_well_formed()

  claim parse("{tag}") == tag

  writing_spells(tag)
}
