// Why the running total is right, and why it's never too soon to refuse a call once that's over.

part of expansion

// `total` is the sum over the settings, each of which is counted once.
spec fn Resolver.has_counted(self) -> Bool {
  opaque
  @total == meaning.total_length(@outcomes, @bodies) and @total <= @options.max_total_length
}

// `ending` keeps the values that there are so far, and has the right outcome for every template.
spec fn Resolver.may_end_in(self, ending: Outcomes) -> Bool {
  opaque
  leads_to(@outcomes, ending)
    and every id, body in @bodies { meaning.is_right(id, body, ending, @options) }
}

// The work that has been done since `earlier` has ruled out no ending.
spec fn Resolver.keeps_endings_of(self, earlier: Resolver) -> Bool {
  opaque
  every ending: Outcomes {
    if earlier.may_end_in(ending) { @may_end_in(ending) }
  }
}

spec fn Resolver.must_end_over_total(self) -> Bool {
  opaque
  every ending: Outcomes {
    if @may_end_in(ending) {
      meaning.total_length(ending, @bodies) > @options.max_total_length
    }
  }
}

// Whatever happens later, the template resolves to more than `size` bytes.
spec fn stays_longer_than(
  size: Int,
  parsed: Template,
  outcomes: Outcomes,
  options: Options,
) -> Bool {
  every later: Outcomes {
    if leads_to(outcomes, later) {
      meaning.of_template(parsed.pieces, parsed.below, later, options) is :value(value)
        and value.text.size > size
    }
  }
}

proof fn starts_from_nothing(resolver: Resolver, outside: Map<Text, Text>) {
  require meaning.has_ids(resolver.outcomes, resolver.bodies, outside) and resolver.total == 0
  require every id, _ in resolver.bodies { is_unused(resolver.outcomes, id) }

  claim resolver.has_counted() and resolver.is_at_rest()
  claim every solution: Outcomes {
    if meaning.is_solution(solution, resolver.bodies, outside, resolver.options) {
      resolver.may_end_in(solution)
    }
  }
}

// The declaration `id` has been given its outcome, and nothing else has changed but the total.
spec fn Resolver.has_recorded(self, id: Id, earlier: Resolver) -> Bool {
  identical(@bodies, earlier.bodies)
    and @options == earlier.options
    and earlier.outcomes.has(id)
    and not has_value(earlier.outcomes, id)
    and (every other: Id {
      other == id or @outcomes.get(other) == earlier.outcomes.get(other)
    })
    and @bodies.get(id) is some(body)
    and @outcomes.get(id) is some(outcome)
    and outcome is not :unused
    and stays_right(outcome, body, earlier.outcomes, @options)
}

proof fn counts_outcome(first: Resolver, earlier: Resolver, now: Resolver, id: Id) {
  require earlier.has_counted()
    and earlier.keeps_endings_of(first)
    and now.has_recorded(id, earlier)
  require now.total == earlier.total + meaning.length_of(id, now.outcomes, now.bodies)
  require now.total <= now.options.max_total_length

  claim now.has_counted() and now.keeps_endings_of(first)

  at = now.bodies.keys().find(id) else never
  sum_differs_at(
    now.bodies.keys(),
    at,
    each => meaning.length_of(each, earlier.outcomes, now.bodies),
    each => meaning.length_of(each, now.outcomes, now.bodies),
  )
}

// Every ending has the texts that have been counted, and the one that doesn't fit beside them.
proof fn ends_over_total(first: Resolver, now: Resolver, id: Id) {
  require now.has_counted() and now.keeps_endings_of(first) and not has_value(now.outcomes, id)
  require identical(first.bodies, now.bodies) and first.options == now.options
  require now.bodies.get(id) is some(:template(parsed))
    and stays_longer_than(
      now.options.max_total_length - now.total,
      parsed,
      now.outcomes,
      now.options,
    )

  claim first.must_end_over_total()

  prove every ending: Outcomes {
    if now.may_end_in(ending) {
      meaning.total_length(ending, now.bodies) > now.options.max_total_length
    }
  } by {
    grows_by_one(now.outcomes, ending, now.bodies, id)
  }
}

proof fn grows_by_one(now: Outcomes, later: Outcomes, bodies: Map<Id, Body>, id: Id) {
  require leads_to(now, later) and not has_value(now, id) and bodies.has(id)

  claim meaning.total_length(later, bodies)
    >= meaning.total_length(now, bodies) + meaning.length_of(id, later, bodies)

  at = bodies.keys().find(id) else never
  sum_le(
    bodies.keys().without(at),
    each => meaning.length_of(each, now, bodies),
    each => meaning.length_of(each, later, bodies),
  )
}
