// Why the running total is right, and why it's never too soon to refuse a call once that's over.

part of expansion

// `total` is the sum over the settings, each of which is counted once.
spec fn Resolver.has_counted(self) -> Bool {
  opaque
  @total == meaning.total_length(@outcomes, @settings)
    and @total <= @options.max_total_length
    and @settings.all_distinct(setting => setting.0)
    and every name, _ in @templates {
      any setting in @settings { setting.0 == name }
    }
}

// `ending` keeps the values that there are so far, and has the right outcome for every template.
spec fn Resolver.may_end_in(self, ending: Map<Text, Outcome>) -> Bool {
  opaque
  leads_to(@outcomes, ending) and every name, pieces in @templates {
    ending.get(name) is some(outcome)
      and meaning.as_meaning(outcome) == meaning.of_template(pieces, ending, @options)
  }
}

// The work that has been done since `earlier` has ruled out no ending.
spec fn Resolver.keeps_endings_of(self, earlier: Resolver) -> Bool {
  opaque
  every ending: Map<Text, Outcome> {
    if earlier.may_end_in(ending) { @may_end_in(ending) }
  }
}

spec fn Resolver.must_end_over_total(self) -> Bool {
  opaque
  every ending: Map<Text, Outcome> {
    if @may_end_in(ending) {
      meaning.total_length(ending, @settings) > @options.max_total_length
    }
  }
}

// Whatever happens later, the template resolves to more than `size` bytes.
spec fn stays_longer_than(
  size: Int,
  pieces: [Piece],
  outcomes: Map<Text, Outcome>,
  options: Options,
) -> Bool {
  every later: Map<Text, Outcome> {
    if leads_to(outcomes, later) {
      meaning.of_template(pieces, later, options) is :value(value) and value.text.size > size
    }
  }
}

proof fn starts_from_nothing(
  resolver: Resolver,
  settings: [(Text, Text)],
  outside: Map<Text, Text>,
) {
  require every setting in settings { setting.1.size <= Size.max_items() }
  require resolver.holds(settings, outside, resolver.options) and resolver.is_consistent()
  require resolver.settings == settings and resolver.total == 0
  require settings.all_distinct(setting => setting.0)
  require every setting in settings { not has_value(resolver.outcomes, setting.0) }

  claim resolver.has_counted()
  claim every solution: Map<Text, Outcome> {
    if meaning.is_solution(solution, settings, outside, resolver.options) {
      resolver.may_end_in(solution)
    }
  }
}

// The setting `name` has been given its outcome, and nothing else has changed.
proof fn counts_outcome(first: Resolver, earlier: Resolver, now: Resolver, name: Text) {
  require earlier.has_counted() and earlier.keeps_endings_of(first)
  require identical(now, Resolver { ..earlier, outcomes: now.outcomes, total: now.total })
  require earlier.outcomes.has(name) and not has_value(earlier.outcomes, name)
  require every other: Text {
    other == name or now.outcomes.get(other) == earlier.outcomes.get(other)
  }

  require earlier.templates.get(name) is some(pieces)
    and now.outcomes.get(name) is some(outcome)
    and stays_right(outcome, pieces, earlier.outcomes, earlier.options)
  require now.total == earlier.total + meaning.length_of(now.outcomes, name)
  require if has_value(now.outcomes, name) { now.total <= now.options.max_total_length }

  claim now.has_counted() and now.keeps_endings_of(first)

  at = earlier.settings.find_where(setting => setting.0 == name) else never
  sum_differs_at(
    earlier.settings,
    at,
    setting => meaning.length_of(earlier.outcomes, setting.0),
    setting => meaning.length_of(now.outcomes, setting.0),
  )
}

// Every ending has the texts that have been counted, and the one that doesn't fit beside them.
proof fn ends_over_total(first: Resolver, now: Resolver, name: Text) {
  require now.has_counted() and now.keeps_endings_of(first) and not has_value(now.outcomes, name)
  require first.settings == now.settings and first.options == now.options
  require now.templates.get(name) is some(pieces)
    and stays_longer_than(
      now.options.max_total_length - now.total,
      pieces,
      now.outcomes,
      now.options,
    )

  claim first.must_end_over_total()

  prove every ending: Map<Text, Outcome> {
    if now.may_end_in(ending) {
      meaning.total_length(ending, now.settings) > now.options.max_total_length
    }
  } by {
    grows_by_one(now.outcomes, ending, now.settings, name)
  }
}

proof fn grows_by_one(
  now: Map<Text, Outcome>,
  later: Map<Text, Outcome>,
  settings: [(Text, Text)],
  name: Text,
) {
  require leads_to(now, later) and not has_value(now, name)
  require any setting in settings { setting.0 == name }

  claim meaning.total_length(later, settings)
    >= meaning.total_length(now, settings) + meaning.length_of(later, name)

  at = settings.find_where(setting => setting.0 == name) else never
  sum_le(
    settings.without(at),
    setting => meaning.length_of(now, setting.0),
    setting => meaning.length_of(later, setting.0),
  )
}
