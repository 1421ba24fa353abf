// Why the running total is right, and why it's never too soon to refuse a call once that's over.

part of expansion

// `total` is the sum over the settings, each of which is counted once.
spec fn Resolver.has_counted(self) -> Bool {
  opaque
  @total == meaning.total_length(@outcomes, @bodies) and @total <= @options.max_total_length
}

// `ending` keeps the values that there are so far, and has the right outcome for all that it uses.
spec fn Resolver.may_end_in(self, ending: Outcomes) -> Bool {
  opaque
  leads_to(@outcomes, ending) and every id, body in @bodies {
    if meaning.is_used(id, ending, @bodies, @options) {
      meaning.is_right(id, body, ending, @options)
    }
  }
}

// The work that has been done since `earlier` has ruled out no ending.
spec fn Resolver.keeps_endings_of(self, earlier: Resolver) -> Bool {
  opaque
  every ending: Outcomes {
    if earlier.may_end_in(ending) { @may_end_in(ending) }
  }
}

spec fn Resolver.must_end_over_total(self) -> Bool {
  opaque
  every ending: Outcomes {
    if @may_end_in(ending) {
      meaning.total_length(ending, @bodies) > @options.max_total_length
    }
  }
}

// Whatever happens later, the template resolves to more than `size` bytes.
spec fn stays_longer_than(
  size: Int,
  parsed: Template,
  outcomes: Outcomes,
  options: Options,
) -> Bool {
  every later: Outcomes {
    if leads_to(outcomes, later) {
      meaning.of_template(parsed.pieces, parsed.below, later, options) is :value(value)
        and value.text.size > size
    }
  }
}

proof fn starts_from_nothing(resolver: Resolver, outside: Map<Text, Text>) {
  require meaning.has_ids(resolver.outcomes, resolver.bodies, outside) and resolver.total == 0
  require declaration.is_linked(resolver.bodies)
  require every id, _ in resolver.bodies { is_unused(resolver.outcomes, id) }

  claim resolver.has_counted() and resolver.is_at_rest()
  claim every solution: Outcomes {
    if meaning.is_solution(solution, resolver.bodies, outside, resolver.options) {
      resolver.may_end_in(solution)
    }
  }
}

proof fn counts_outcome(earlier: Resolver, now: Resolver, id: Id) {
  require earlier.has_counted() and earlier.stays_used(id) and now.has_recorded(id, earlier)
  require now.total == earlier.total + meaning.length_of(id, now.outcomes, now.bodies)
  require now.total <= now.options.max_total_length

  claim now.has_counted() and now.keeps_endings_of(earlier)

  at = now.bodies.keys().find(id) else never
  sum_differs_at(
    now.bodies.keys(),
    at,
    each => meaning.length_of(each, earlier.outcomes, now.bodies),
    each => meaning.length_of(each, now.outcomes, now.bodies),
  )
}

// Every ending has the texts that have been counted, and the one that doesn't fit beside them.
proof fn ends_over_total(now: Resolver, id: Id) {
  require now.has_counted() and now.stays_used(id) and not has_value(now.outcomes, id)
  require now.bodies.get(id) is some(:template(parsed))
    and stays_longer_than(
      now.options.max_total_length - now.total,
      parsed,
      now.outcomes,
      now.options,
    )

  claim now.must_end_over_total()

  prove every ending: Outcomes {
    if now.may_end_in(ending) {
      meaning.total_length(ending, now.bodies) > now.options.max_total_length
    }
  } by {
    grows_by_one(now.outcomes, ending, now.bodies, id)
  }
}

proof fn grows_by_one(now: Outcomes, later: Outcomes, bodies: Map<Id, Body>, id: Id) {
  require leads_to(now, later) and not has_value(now, id) and bodies.has(id)

  claim meaning.total_length(later, bodies)
    >= meaning.total_length(now, bodies) + meaning.length_of(id, later, bodies)

  at = bodies.keys().find(id) else never
  sum_le(
    bodies.keys().without(at),
    each => meaning.length_of(each, now, bodies),
    each => meaning.length_of(each, later, bodies),
  )
}
