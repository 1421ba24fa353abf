// What `resolve` makes of a setting, given how the grammar reads its template. The laws about
// escaped text and those about braces both end with one of these.

part of proved

// A setting that was given to `resolve` has the right outcome.
spec fn is_expanded(name: Text, source: Str, answers: Answers, options: Options) -> Bool {
  outcome = answers.outcomes.get(Id { name }) else return false
  pieces = template.parse(source) catch problem { return outcome == :fault(:syntax(problem)) }
  meaning.as_meaning(outcome) == meaning.of_template(
    respelled(pieces, answers.spellings, none),
    none,
    answers.outcomes,
    options,
  )
}

proof fn expands_each(settings: [(Text, Text)], outside: Map<Text, Text>, options: Options) {
  claim if resolve(settings, outside, options) returns resolved {
    (every setting in settings {
      resolved.answers.spellings.standard(setting.0) == setting.0
        and is_expanded(setting.0, setting.1, resolved.answers, options)
    })
      and every name: Text {
        if is_unset(name, settings, outside, options) {
          resolved.answers.spellings.standard(name) == name
            and not resolved.answers.outcomes.has(Id { name })
        }
      }
  }

  if resolve(settings, outside, options) returns resolved {
    written = declaration.parse_all(settings.sorted())
    bodies = respell(written, resolved.answers.spellings)
    prove every setting in settings {
      is_expanded(setting.0, setting.1, resolved.answers, options)
    } by {
      original = written.get(Id { name: setting.0 }) else never
      body = bodies.get(Id { name: setting.0 }) else never
      prove declaration.is_parsed(original, setting.1)
      prove meaning.is_right(Id { name: setting.0 }, body, resolved.answers.outcomes, options)
    }
  }
}

proof fn uses_text(name: Text, source: Text, text: Text, answers: Answers, options: Options) {
  require source.size <= Size.max_items() and is_expanded(name, source, answers, options)
  require grammar.read(source) == :parts(text_parts(text)) and text.size <= options.max_length

  claim answers.outcomes.get(Id { name }) is some(:value(value)) and value.text == text
}

proof fn uses_fallback(
  name: Text,
  source: Text,
  unset: Text,
  text: Text,
  answers: Answers,
  options: Options,
) {
  require source.size <= Size.max_items() and is_expanded(name, source, answers, options)
  require grammar.read(source)
    == :parts([Part.fallback((unset.bytes, text_parts(text).size))] + text_parts(text))
  require answers.spellings.standard(unset) == unset
    and not answers.outcomes.has(Id { name: unset })
    and text.size <= options.max_length
    and options.max_depth >= 1

  claim answers.outcomes.get(Id { name }) is some(:value(value)) and value.text == text
}

proof fn uses_message(
  name: Text,
  source: Text,
  unset: Text,
  text: Text,
  answers: Answers,
  options: Options,
) {
  require source.size <= Size.max_items() and is_expanded(name, source, answers, options)
  require grammar.read(source) == :parts([:required((unset.bytes, text.bytes))])
  require answers.spellings.standard(unset) == unset
    and not answers.outcomes.has(Id { name: unset })

  claim answers.outcomes.get(Id { name }) is some(:fault(:required(requirement)))
    and requirement.id == Id { name: unset }
    and requirement.message == text

  pieces = template.parse(source)
  prove pieces.size == 1 and grammar.as_part(pieces[0]) == :required((unset.bytes, text.bytes))
}

proof fn uses_value(
  name: Text,
  source: Text,
  set: Text,
  value: Text,
  text: [u8],
  answers: Answers,
  options: Options,
) {
  require source.size <= Size.max_items() and is_expanded(name, source, answers, options)
  require grammar.read(source) == :parts([Part.fallback((set.bytes, 1)), Part.text(text)])
    or grammar.read(source) == :parts([:required((set.bytes, text))])
  require answers.spellings.standard(set) == set
    and answers.outcomes.get(Id { name: set }) is some(:value(found))
    and found.text == value
    and found.depth == 0
  require 0 < value.size <= options.max_length and options.max_depth >= 1

  claim answers.outcomes.get(Id { name }) is some(:value(whole)) and whole.text == value

  pieces = template.parse(source)
  prove pieces.size >= 1 and grammar.as_part(pieces[0]) == grammar.as_parts(pieces)[0]
}
