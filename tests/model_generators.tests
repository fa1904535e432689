// Makes random tags and tables for model_comparisons.tests.

import random
import ./model { Form, Model }

// With so few pieces, tags and entries often overlap. A choice that's listed twice is likelier.
pub fn pick(edit rng: random.Rng, choices: [Str]) -> Text { choices[rng.below(choices.size)] }

pub fn random_core(edit rng: random.Rng, languages: [Str]) -> Form {
  Form {
    language: pick(edit rng, languages),
    script: pick(edit rng, ["", "", "", "Latn", "Cyrl"]),
    region: pick(edit rng, ["", "", "XX", "YY", "ZZ"]),
    variants: pick(edit rng, ["", "", "", "", "1901", "1996", "1996 1901", "1606 1901 1996"])
      .words()
      .map(word => Text(word)),
  }
}

pub fn random_form(edit rng: random.Rng) -> Form {
  Form {
    ..random_core(edit rng, ["aa", "aa", "aa", "aa", "bb", "bb", "und"]),
    extension: pick(edit rng, ["", "", "", "u-aa", "u-bb"]),
    private: pick(edit rng, ["", "", "", "", "x-aa", "x-latn"]),
  }
}

pub fn random_step(edit rng: random.Rng) -> Form {
  Form {
    language: pick(edit rng, ["aa", "aa", "aa", "bb", "bb", "cc"]),
    region: pick(edit rng, ["", "XX", "YY", "ZZ"]),
  }
}

pub fn random_region(edit rng: random.Rng) -> Form {
  Form { language: "aa", region: pick(edit rng, ["", "VV", "WW", "XX", "YY", "ZZ"]) }
}

pub fn random_regional_form(edit rng: random.Rng) -> Form {
  step = random_region(edit rng)
  if rng.below(3) > 0 { return step }
  Form { ..random_form(edit rng), language: step.language, region: step.region }
}

// Aliases and default scripts that the package accepts, with no parents.
pub fn random_model(edit rng: random.Rng) -> Model {
  var model = Model {}
  for _ in 0..rng.below(10) {
    from = random_core(edit rng, ["aa", "bb", "und"])
    add_if_accepted(edit model, :alias(from, random_core(edit rng, [from.language, "aa", "bb"])))
  }

  for _ in 0..rng.below(6) {
    language = pick(edit rng, ["aa", "aa", "bb"])
    region = pick(edit rng, ["", "XX", "YY"])
    script = pick(edit rng, ["Latn", "Cyrl"])
    add_if_accepted(edit model, :script(Form { language, region }, script))
  }

  model
}

pub fn with_random_parents(take model: Model, edit rng: random.Rng) -> Model {
  for _ in 0..rng.below(16) {
    add_if_accepted(edit model, :parent(random_step(edit rng), random_step(edit rng)))
  }

  model
}

pub type Entry = alias(Form, Form) | script(Form, Text) | parent(Form, Form)

pub fn add_if_accepted(edit model: Model, entry: Entry) {
  var grown = copy model
  match entry {
    :alias(from, to) => grown.aliases.push((from, to))
    :script(form, script) => grown.scripts.push((form, script))
    :parent(child, parent) => grown.parents.push((child, parent))
  }

  if is_accepted(grown) { model = grown }
}

pub fn is_accepted(model: Model) -> Bool {
  _ = model.tables() catch _ { return false }
  true
}
