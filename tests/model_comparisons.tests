// Compares the package with the model, on random tags and tables.

import langtag { TableError }
import random
import ./model { Form, Model }
import ./model_generators {
  add_if_accepted, is_accepted, pick, random_core, random_form, random_model, random_region,
  random_regional_form, random_step, with_random_parents,
}

test "canonical forms and scripts are the model's" (seed: u64) {
  var rng = random.new(seed)
  model = random_model(edit rng)
  tables = model.tables()
  for _ in 0..10 {
    form = random_form(edit rng)
    expect "{tables.canonical(form.tag())}" == model.canonical(form).written()
    expect (tables.script_of(form.tag()) else "") == model.script_of(form)
  }
}

test "tables are refused over regions just when the model can't keep an entry" (seed: u64) {
  var rng = random.new(seed)
  var model = Model {}
  for _ in 0..1 + rng.below(4) {
    from = Form {
      language: pick(edit rng, ["aa", "aa", "bb"]),
      script: pick(edit rng, ["", "", "", "Latn"]),
      region: pick(edit rng, ["", "", "XX"]),
    }

    add_if_accepted(edit model, :alias(from, Form {
      ..random_core(edit rng, ["bb", "cc"]),
      variants: [],
    }))
  }

  for _ in 0..1 + rng.below(4) {
    form = Form {
      language: pick(edit rng, ["aa", "bb", "cc"]),
      region: pick(edit rng, ["", "", "XX"]),
    }

    model.scripts.push((form, pick(edit rng, ["Latn", "Latn", "Cyrl"])))
  }

  _ = model.tables() catch TableError(error) {
    if error.problem is :not_in_every_region { expect model.first_unkept() == error.entry }
    return
  }

  expect model.first_unkept() is none
}

test "parents are refused just when the model finds a bad entry" (seed: u64) {
  var rng = random.new(seed)
  var model = with_random_parents(random_model(edit rng), edit rng)
  for _ in 0..rng.below(3) {
    sides = List.filled_by(2, _ => {
      if rng.below(4) == 0 { random_form(edit rng) } else { random_step(edit rng) }
    })

    model.parents.insert(rng.below(model.parents.size + 1), (sides[0], sides[1]))
  }

  _ = model.tables() catch TableError(error) {
    expect model.first_bad_parent() == error.entry
    return
  }

  expect model.first_bad_parent() is none
}

test "chains of fallbacks are the model's" (seed: u64, allow: Bool) {
  var rng = random.new(seed)
  var model = random_model(edit rng)
  if each(false, true) { model = with_random_parents(model, edit rng) }
  form = random_form(edit rng)
  max_variants = rng.below(4)
  expect model.tables().fallbacks(form.tag(), allow, max_variants).map(tag => "{tag}")
    == model.fallbacks(form, allow, max_variants).map(fallback => fallback.written())
}

test "parents only add to a chain" (seed: u64, allow: Bool) {
  var rng = random.new(seed)
  model = random_model(edit rng)
  tag = random_form(edit rng).tag()
  before = model.tables().fallbacks(tag, allow)
  after = with_random_parents(model, edit rng).tables().fallbacks(tag, allow)
  expect after.filter(fallback => before.has(fallback)) == before
}

// Taking each choice away in turn compares the whole ranking, and not just its top.
fn compare_choices(model: Model, preferences: [Form], take available: List<Form>, allow: Bool) {
  tables = model.tables()
  loop {
    choice =
      tables.choose(preferences.map(form => form.tag()), available.map(form => form.tag()), allow)
    expect choice.map(made => (made.preference, made.index, made.in_other_language))
      == model.choose(preferences, available, allow)

    made = choice else break
    reader = model.in_order(preferences, allow)[made.preference]
    expect Int(made.script_fit) == model.fit(reader, available[made.index])
    available.remove(made.index)
  }
}

test "choices are the model's" (seed: u64, allow: Bool) {
  set_time_limit(120s)
  var rng = random.new(seed)
  var model = random_model(edit rng)
  if each(false, true) { model = with_random_parents(model, edit rng) }
  preferences = List.filled_by(1 + rng.below(3), _ => random_form(edit rng))
  compare_choices(model, preferences, List.filled_by(8, _ => random_form(edit rng)), allow)
}

// Random forms are seldom a language alone.
test "choices for languages alone after other preferences are the model's" (
  seed: u64,
  allow: Bool,
) {
  set_time_limit(120s)
  var rng = random.new(seed)
  var model = random_model(edit rng)
  if each(false, true) { model = with_random_parents(model, edit rng) }
  preferences = List.filled_by(2 + rng.below(3), _ => {
    form = random_form(edit rng)
    if rng.below(2) == 0 { form } else { Form { language: form.language } }
  })

  available = List.filled_by(4, _ => random_core(edit rng, ["aa", "bb", "cc"]))
  compare_choices(model, preferences, available, allow)
}

// Random forms seldom share a canonical tag, so these are the sides of the aliases.
test "choices among old and new names are the model's" (seed: u64, allow: Bool) {
  set_time_limit(120s)
  var rng = random.new(seed)
  model = with_random_parents(random_model(edit rng), edit rng)
  var available = List<Form>()
  for (from, _) in model.aliases.first_items(2) {
    for language in ["aa", "bb"] {
      form = Form { ..from, language }
      for name in [form, model.canonical(form)] {
        available.insert(rng.below(available.size + 1), name)
      }
    }
  }

  reader = rng.choice(available) else return
  compare_choices(model, [reader], available, allow)

  others = List.filled_by(2, _ => random_form(edit rng).tag())
  choice = model.tables().choose([reader.tag()] + others, available.map(form => form.tag()), allow)
  expect choice?.tag == reader.tag()
}

// No translation is written in the readers' language, so most have to go on to another.
test "choices in other languages are the model's" (seed: u64, allow: Bool) {
  set_time_limit(120s)
  var rng = random.new(seed)
  model = with_random_parents(random_model(edit rng), edit rng)
  preferences =
    List.filled_by(1 + rng.below(3), _ => Form { ..random_form(edit rng), language: "aa" })
  available =
    List.filled_by(6, _ => Form { ..random_form(edit rng), language: pick(edit rng, ["bb", "cc"]) })
  compare_choices(model, preferences, available, allow)
}

// Random forms are seldom plain enough to be relatives, and aliases leave few regions to relate.
test "choices among close regions are the model's" (seed: u64, allow: Bool) {
  set_time_limit(120s)
  var rng = random.new(seed)
  var model = Model { scripts: random_model(edit rng).scripts }
  if not is_accepted(model) { model.scripts = [] }
  for _ in 0..2 + rng.below(6) {
    add_if_accepted(edit model, :parent(random_region(edit rng), random_region(edit rng)))
  }

  preferences = List.filled_by(1 + rng.below(2), _ => random_regional_form(edit rng))
  compare_choices(model, preferences, List.filled_by(8, _ => random_regional_form(edit rng)), allow)
}

test "parents never move a reader out of a language that they asked for" (seed: u64, allow: Bool) {
  var rng = random.new(seed)
  model = random_model(edit rng)
  preferences = List.filled_by(1 + rng.below(3), _ => random_form(edit rng).tag())
  available = List.filled_by(4, _ => random_form(edit rng).tag())
  before = model.tables().choose(preferences, available, allow) else return
  tables = with_random_parents(model, edit rng).tables()
  after = tables.choose(preferences, available, allow) else panic("the translation was lost")
  expect after.preference == before.preference and after.script_fit == before.script_fit
  expect tables.canonical(after.tag).language == tables.canonical(before.tag).language
  expect not before.in_other_language and not after.in_other_language
}
