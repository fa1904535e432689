// Parses language tags such as zh-Hant-TW (BCP 47), and chooses among translations by them.

pub module

part parse

// Tags come from strangers, so a release has to prove each index and sum.
must only panic explicitly

// A well-formed language tag, in canonical spelling. `"{tag}"` writes it out.
pub type Tag {
  // In lower case. An extended language is part of it, as in "zh-yue".
  pub readonly language: Text,
  // In title case, as in "Hant".
  pub readonly script: Text? = none,
  // In upper case, as in "TW" or "419".
  pub readonly region: Text? = none,
  // In lower case, and in the order that they were written.
  pub readonly variants: List<Text> = [],
}

Tag is Equal

Tag is Shown {
  fn text(self) -> Text {
    var pieces: List<Text> = [@language]
    if @script is some(script) { pieces.push(script) }
    if @region is some(region) { pieces.push(region) }
    pieces.extend(@variants)
    pieces.join("-")
  }
}
