// The tables that several tests share.

import langtag { Tables }

pub fn sample_tables() -> Tables {
  Tables.new(
    aliases: [("iw", "he"), ("sh", "sr-Latn"), ("und-YU", "und-RS"), ("und-Qaai", "und-Zinh")],
    default_scripts: [
      ("en", "Latn"),
      ("iw", "Hebr"),
      ("sr", "Cyrl"),
      ("sr-ME", "Latn"),
      ("sh", "Latn"),
      ("zh", "Hans"),
      ("ZH-tw", "hant"),
      ("zh-HK", "Hant"),
      ("pa-PK", "Arab"),
      ("qaa", "Qaai"),
    ],
  )
}

// The irregular tags, each with its modern form.
pub const old_tags: List<(Str, Str)> = [
  ("en-GB-oed", "en-GB-oxendict"),
  ("i-ami", "ami"),
  ("i-bnn", "bnn"),
  ("i-default", "en-x-i-default"),
  ("i-enochian", "und-x-i-enochian"),
  ("i-hak", "hak"),
  ("I_KLINGON", "tlh"),
  ("i-lux", "lb"),
  ("i-mingo", "see-x-i-mingo"),
  ("i-navajo", "nv"),
  ("i-pwn", "pwn"),
  ("i-tao", "tao"),
  ("i-tay", "tay"),
  ("i-tsu", "tsu"),
  ("sgn-BE-FR", "sfb"),
  ("sgn-BE-NL", "vgt"),
  ("sgn-CH-DE", "sgg"),
  ("zh-min-nan", "nan"),
]
