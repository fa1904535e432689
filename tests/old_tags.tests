// The irregular tags, each with its modern form.
pub const old_tags: List<(Str, Str)> = [
  ("en-GB-oed", "en-GB-oxendict"),
  ("i-ami", "ami"),
  ("i-bnn", "bnn"),
  ("i-default", "en-x-i-default"),
  ("i-enochian", "und-x-i-enochian"),
  ("i-hak", "hak"),
  ("I_KLINGON", "tlh"),
  ("i-lux", "lb"),
  ("i-mingo", "see-x-i-mingo"),
  ("i-navajo", "nv"),
  ("i-pwn", "pwn"),
  ("i-tao", "tao"),
  ("i-tay", "tay"),
  ("i-tsu", "tsu"),
  ("sgn-BE-FR", "sfb"),
  ("sgn-BE-NL", "vgt"),
  ("sgn-CH-DE", "sgg"),
  ("zh-min-nan", "nan"),
]
