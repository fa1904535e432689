// The tables that several tests share.

import langtag { Tables }

pub const sample: Tables = Tables.new(
  aliases: [("iw", "he"), ("sh", "sr-Latn"), ("und-YU", "und-RS"), ("und-Qaai", "und-Zinh")],
  default_scripts: [
    ("en", "Latn"),
    ("iw", "Hebr"),
    ("sr", "Cyrl"),
    ("sr-ME", "Latn"),
    ("sh", "Latn"),
    ("zh", "Hans"),
    ("ZH-tw", "hant"),
    ("zh-HK", "Hant"),
    ("pa-PK", "Arab"),
    ("qaa", "Qaai"),
  ],
)
