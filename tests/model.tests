// A plain reading of what README.md and NOTES.md say of aliases, default scripts, parents,
// fallbacks and choosing. It shares no code with the package, and model_comparisons.tests compares
// the two.

import langtag { Tables, Tag, parse }

// A tag, where "" stands for a part that's missing.
pub data Form {
  language: Text,
  script: Text = "",
  region: Text = "",
  variants: List<Text> = [],
  extension: Text = "",
  private: Text = "",
  // The script that a preference takes from an earlier one. It's no part of the spelling.
  taken: Text = "",
}

pub fn Form.written(self) -> Text {
  ([@language, @script, @region] + @variants + [@extension, @private])
    .filter(part => part != "")
    .join("-")
}

// The pieces that an alias from this form names. No two kinds are spelled alike in these tests.
fn Form.named(self) -> List<Text> {
  ([@language, @script, @region] + @variants).filter(piece => piece != "" and piece != "und")
}

pub data Model {
  aliases: List<(Form, Form)> = [],
  scripts: List<(Form, Text)> = [],
  parents: List<(Form, Form)> = [],
}

fn Model.next_alias(self, form: Form) -> (Form, Form)? {
  var best: (Form, Form)? = none
  for (from, to) in @aliases {
    if from.named().all(piece => form.named().has(piece))
        and from.named().size > (best?.0.named().size else 0) {
      best = (from, to)
    }
  }

  best
}

fn replaced(form: Form, from: Form, to: Form) -> Form {
  var out = copy form
  if from.language != "und" { out.language = to.language }
  if from.script != "" or form.script == "" { out.script = to.script }
  if from.region != "" or form.region == "" { out.region = to.region }
  out.variants = if from.variants.is_empty() { to.variants } else { [] }
  for variant in form.variants {
    if from.variants.has(variant) {
      for added in to.variants { out.variants.push_unique(added) }
    } else {
      out.variants.push_unique(variant)
    }
  }

  out
}

pub fn Model.canonical(self, form: Form) -> Form {
  var current = Form { ..form, taken: "" }
  for _ in 0..100 {
    (from, to) = @next_alias(current) else return current
    current = replaced(current, from, to)
  }

  panic("a table that loops was accepted")
}

// The script that the form or an alias names, whether or not it's still there at the end.
fn Model.own_script(self, form: Form) -> Text {
  var current = copy form, script = copy form.script
  while @next_alias(current) is some((from, to)) {
    is_meaningless = from.named() == [script] and to.named().is_empty()
    is_replaced = from.script == script and to.script != ""
    if is_meaningless or is_replaced { script = to.script }
    current = replaced(current, from, to)
  }

  script
}

pub fn Model.script_of(self, form: Form) -> Text {
  if form.taken != "" { return form.taken }
  settled = @canonical(form)
  if @own_script(form) != "" { return @own_script(form) }
  for region in [settled.region, ""] {
    for (listed, script) in @scripts {
      if @canonical(listed) == Form { language: settled.language, region } {
        spelled = Form { ..listed, script }
        is_same_language = @canonical(spelled).language == settled.language
        return @own_script(
          if is_same_language { spelled } else { Form { language: "und", script } }
        )
      }
    }
  }

  ""
}

// 0 for the same script, 1 if either is unknown, and 2 for different ones.
pub fn Model.fit(self, a: Form, b: Form) -> Int {
  scripts = [@script_of(a), @script_of(b)]
  if scripts.has("") { 1 } else if scripts[0] == scripts[1] { 0 } else { 2 }
}

fn Model.parent_of(self, step: Form) -> Form? {
  (_, parent) = try @parents.first_where(((child, _)) => @canonical(child) == step)
  @canonical(parent)
}

fn Model.line(self, form: Form) -> List<Form> {
  full = @canonical(form)
  var line: List<Form> = [Form { language: full.language, region: full.region }]
  loop {
    step = copy line[line.size - 1]
    alone = Form { language: step.language }
    next =
      [@parent_of(step) else alone, alone].first_where(next => not line.has(next)) else return line
    if next.language != step.language { line.push_unique(alone) }
    line.push(next)
  }
}

fn Model.languages(self, form: Form) -> List<Text> {
  var languages = List<Text>()
  for step in @line(form) { languages.push_unique(step.language) }
  languages
}

pub fn Model.fallbacks(self, form: Form, allow: Bool, max_variants: Size = 8) -> List<Form> {
  full = @canonical(form)
  var shorter: List<Form> = [full, Form { ..full, private: "" }]
  for kept in reverse 0..=full.variants.size {
    if kept == full.variants.size or kept <= max_variants {
      shorter.push(Form { ..full, variants: full.variants[..kept], extension: "", private: "" })
    }
  }

  var chain = List<Form>()
  for language in @languages(form) {
    for fit in 0..=(if allow { 2 } else { 1 }) {
      for step in @line(form).filter(step => step.language == language) {
        for short in shorter {
          for script in [full.script, @script_of(form), ""] {
            var next = Form { ..short, language, script, region: step.region }
            if language != full.language { next.variants = [] }

            // A script that an alias filled in against the reader's own isn't carried further.
            if next != full and script != "" and script != @script_of(form) { continue }
            if @next_alias(next) is none and @fit(form, next) == fit { chain.push_unique(next) }
          }
        }
      }
    }
  }

  chain
}

// Each rule in turn narrows the translations, unless that would leave none.
fn narrow(edit left: List<Form>, is_better: fn(Form) -> Bool) {
  if left.any(is_better) { left.retain(is_better) }
}

fn Model.is_plain_for(self, preference: Form, listed: Form) -> Bool {
  want = @canonical(preference)
  offer = @canonical(listed)
  offer.variants.all(variant => want.variants.has(variant))
    and (offer.extension == "" or offer.extension == want.extension)
    and (offer.script == "" or offer.script == @script_of(preference))
}

// The usual order, for the first of the preferences.
fn Model.closest(self, preferences: [Form], offers: [Form], allow: Bool) -> Form {
  preference = preferences[0]
  region = @canonical(preference).region
  var left = copy offers
  for fit in [0, 1] { narrow(edit left, offer => @fit(preference, offer) == fit) }
  for later in preferences {
    for fallback in [@canonical(later)] + @fallbacks(later, allow) {
      narrow(edit left, offer => @canonical(offer) == fallback)
    }
  }

  narrow(edit left, offer => region != "" and @canonical(offer).region == region)
  narrow(edit left, offer => @is_plain_for(preference, offer))
  left[0]
}

fn Model.before_language_alone(self, form: Form) -> List<Form> {
  line = @line(form)
  line[..line.find(Form { language: @canonical(form).language }) else panic("no language alone")]
}

fn Model.closest_or_relative(self, preferences: [Form], suiting: [Form], allow: Bool) -> Form {
  preference = preferences[0]
  want = @canonical(preference)
  picked = @closest(preferences, suiting, allow)
  settled = @canonical(picked)
  early = @before_language_alone(preference)
  if (settled == want or @fallbacks(preference, allow).has(settled))
      and early.has(Form { language: settled.language, region: settled.region }) {
    return picked
  }

  for step in early {
    relatives = suiting.filter(
      offer => @fit(preference, offer) <= @fit(preference, picked)
        and @canonical(offer).region != want.region
        and @is_plain_for(preference, offer)
        and @before_language_alone(offer).has(step)
    )

    if not relatives.is_empty() { return @closest(preferences, relatives, allow) }
  }

  picked
}

fn Model.usable(
  self,
  preference: Form,
  language: Text,
  available: [Form],
  allow: Bool,
) -> List<Form> {
  available.filter(
    offer => @canonical(offer).language == language
      and (allow or @fit(preference, offer) != 2)
      and (offer.private == "" or offer.private == preference.private)
  )
}

fn Model.written_most_like(self, preference: Form, picked: Form, available: [Form]) -> Form {
  var left = available.filter(
    offer => @canonical(offer) == @canonical(picked)
      and @fit(preference, offer) == @fit(preference, picked)
  )

  narrow(edit left, offer => offer.written() == preference.written())
  narrow(edit left, offer => offer.language == preference.language)
  left[0]
}

// The preferences, with the scripts that they take.
pub fn Model.in_order(self, preferences: [Form], allow: Bool) -> List<Form> {
  List.filled_by(preferences.size, at => {
    form = preferences[at]
    settled = @canonical(form)
    if allow or [form, settled].any(spelling => spelling.written() != spelling.language) {
      return form
    }

    scripts = preferences[..at]
      .filter(earlier => @canonical(earlier).language == settled.language)
      .map(earlier => @script_of(earlier))
    Form { ..form, taken: scripts.first_where(script => script != "") else "" }
  })
}

// Returns the positions of the preference and of the translation, and whether its language differs.
pub fn Model.choose(self, listed: [Form], available: [Form], allow: Bool) -> (Int, Int, Bool)? {
  preferences = @in_order(listed, allow)
  for at, preference in preferences {
    suiting = @usable(preference, @canonical(preference).language, available, allow)
    if suiting.is_empty() { continue }
    picked = @closest_or_relative(preferences[at..], suiting, allow)
    return (at, try available.find(@written_most_like(preference, picked, available)), false)
  }

  for at, preference in preferences {
    for language in @languages(preference)[1..] {
      usable = @usable(preference, language, available, allow)
      if usable.is_empty() { continue }
      picked = @closest(preferences[at..], usable, allow)
      return (at, try available.find(@written_most_like(preference, picked, available)), true)
    }
  }

  none
}

// The first entry for a language alone that doesn't hold in QQ, which no random table names.
pub fn Model.first_unkept(self) -> (Text, Text)? {
  (form, script) = try @scripts.first_where(
    ((form, _)) => form.region == ""
      and @script_of(Form { ..form, region: "QQ" }) != @script_of(form)
  )
  (form.written(), script)
}

pub fn Model.first_bad_parent(self) -> (Text, Text)? {
  for at, (child, parent) in @parents {
    is_plain = [child, parent, @canonical(child), @canonical(parent)].all(
      side => side.language != "und"
        and side == Form { language: side.language, region: side.region }
    )

    has_another = @parents[..at].any(
      earlier => @canonical(earlier.0) == @canonical(child)
        and @canonical(earlier.1) != @canonical(parent)
    )

    if not is_plain or @canonical(child) == @canonical(parent) or has_another {
      return (child.written(), parent.written())
    }
  }

  none
}

// These two hand the model's values to the package. Nothing above calls them.
pub fn Form.tag(self) -> Tag { parse(@written()) }

pub fn Model.tables(self) -> Tables {
  aliases = @aliases.map(((from, to)) => (from.written(), to.written()))
  scripts = @scripts.map(((form, script)) => (form.written(), script))
  parents = @parents.map(((child, parent)) => (child.written(), parent.written()))
  Tables.new(
    aliases.map(entry => (entry.0[..], entry.1[..])),
    scripts.map(entry => (entry.0[..], entry.1[..])),
    parents.map(entry => (entry.0[..], entry.1[..])),
  )
}
