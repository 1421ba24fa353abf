// What holds while settings are being expanded, which is why each ends with the right outcome.

part of expansion

// As the work goes on, the ids stay the same, a value never changes, and nothing becomes unused.
spec fn leads_to(now: Outcomes, later: Outcomes) -> Bool {
  every id: Id {
    now.has(id) == later.has(id)
      and (is_unused(now, id) or not is_unused(later, id))
      and if has_value(now, id) { later.get(id) == now.get(id) }
  }
}

// Whatever happens later, carrying on from here gives the same as starting again.
spec fn Expansion.is_on_track(
  self,
  parsed: Template,
  outcomes: Outcomes,
  options: Options,
) -> Bool {
  @depth <= options.max_depth
    and @text.size == @size <= options.max_length
    and every later: Outcomes {
      if leads_to(outcomes, later) {
        meaning.of_template(parsed.pieces, parsed.below, later, options) == meaning.of_rest(
          parsed.pieces,
          parsed.below,
          @at,
          meaning.Partial { text: @text, depth: @depth },
          later,
          options,
        )
      }
    }
}

// The outcome stays right whatever happens later, unless what blocks it gets a value.
spec fn stays_right(outcome: Outcome, body: Body, outcomes: Outcomes, options: Options) -> Bool {
  every later: Outcomes {
    if leads_to(outcomes, later) and not (outcome is :blocked_by(id) and has_value(later, id)) {
      meaning.of_body(body, later, options) == meaning.as_meaning(outcome)
    }
  }
}

spec fn Resolver.unused_count(self) -> Int {
  @bodies.keys().sum(id => Int(is_unused(@outcomes, id)))
}

// One that has just been put on the stack is still unused, until its first pass.
spec fn Resolver.unstarted_count(self, stack: [Expansion]) -> Int {
  @unused_count() - Int(stack.size > 0 and is_unused(@outcomes, stack[stack.size - 1].id))
}

// A declaration has been expanded as far as it can be.
spec fn Resolver.is_settled(self, id: Id) -> Bool {
  opaque
  @bodies.get(id) is some(body)
    and @outcomes.get(id) is some(outcome)
    and stays_right(outcome, body, @outcomes, @options)
    and @stays_used(id)
}

// Whatever happens later, it was right to start this declaration.
spec fn Resolver.stays_used(self, id: Id) -> Bool {
  opaque
  every later: Outcomes {
    if leads_to(@outcomes, later) { meaning.is_used(id, later, @bodies, @options) }
  }
}

spec fn Resolver.can_resume(self, expansion: Expansion) -> Bool {
  opaque
  not has_value(@outcomes, expansion.id)
    and @stays_used(expansion.id)
    and @bodies.get(expansion.id) is some(body)
    and if body is :template(parsed) { expansion.is_on_track(parsed, @outcomes, @options) }
}

spec fn Expansion.is_new(self) -> Bool {
  @at == 0 and @size == 0 and @depth == 0 and @text.size == 0
}

spec fn is_on_top(id: Id, stack: [Expansion]) -> Bool {
  stack.size > 0 and stack[stack.size - 1].id == id
}

// What blocks it has been started, and is only on the stack if it's just above it. So when the top
// one gets its value, no outcome goes stale except that of the one which is about to carry on.
spec fn waits_in_turn(id: Id, outcomes: Outcomes, stack: [Expansion]) -> Bool {
  if outcomes.get(id) is some(:blocked_by(other)) {
    not has_value(outcomes, other)
      and (not is_unused(outcomes, other) or is_on_top(other, stack))
      and every at in 0..stack.size {
        if stack[at].id == other { at > 0 and stack[at - 1].id == id }
      }
  }
}

// Nothing is on the stack twice, and all but the top one have been started and wait their turn.
spec fn is_in_order(outcomes: Outcomes, stack: [Expansion]) -> Bool {
  opaque
  (every later in 0..stack.size {
    every earlier in 0..later { stack[earlier].id != stack[later].id }
  })
    and (every at in 0..stack.size - 1 { not is_unused(outcomes, stack[at].id) })
    and every id: Id { is_on_top(id, stack) or waits_in_turn(id, outcomes, stack) }
}

spec fn Resolver.is_consistent(self) -> Bool {
  opaque
  declaration.is_linked(@bodies) and every id: Id {
    if @bodies.has(id) { @outcomes.has(id) } else { not is_unused(@outcomes, id) }
  }
}

spec fn Resolver.is_working_on(self, stack: [Expansion]) -> Bool {
  opaque
  @is_consistent()
    and is_in_order(@outcomes, stack)
    and (every each in stack { @can_resume(each) })
    and every id, _ in @bodies {
      is_unused(@outcomes, id) or is_on_top(id, stack) or @is_settled(id)
    }
}

spec fn Resolver.is_at_rest(self) -> Bool { @is_working_on([]) }

// The declaration `id` has been given its outcome, and nothing else has changed but the total.
spec fn Resolver.has_recorded(self, id: Id, earlier: Resolver) -> Bool {
  identical(@bodies, earlier.bodies)
    and @options == earlier.options
    and differs_at(id, earlier.outcomes, @outcomes)
    and @bodies.get(id) is some(body)
    and @outcomes.get(id) is some(outcome)
    and stays_right(outcome, body, earlier.outcomes, @options)
}

spec fn differs_at(id: Id, earlier: Outcomes, now: Outcomes) -> Bool {
  earlier.has(id)
    and not has_value(earlier, id)
    and now.has(id)
    and not is_unused(now, id)
    and (if now.get(id) is some(:blocked_by(other)) { not has_value(earlier, other) })
    and every other: Id { other == id or now.get(other) == earlier.get(other) }
}

proof fn starts_work(resolver: Resolver, first: Expansion) {
  require resolver.is_at_rest() and first.is_new()
  require first.id.rank == 0 and is_unused(resolver.outcomes, first.id)

  claim resolver.is_working_on([first])
}

proof fn can_take_turn(resolver: Resolver, stack: [Expansion]) {
  require resolver.is_working_on(stack) and stack.size > 0

  claim resolver.can_resume(stack[stack.size - 1]) and resolver.unstarted_count(stack) >= 0
  claim not has_value(resolver.outcomes, stack[stack.size - 1].id)
}

// The top of the stack has had a turn, and is now `current`. `next` is the stack for the next turn.
proof fn keeps_working(
  earlier: Resolver,
  now: Resolver,
  stack: [Expansion],
  current: Expansion,
  next: [Expansion],
) {
  require earlier.is_working_on(stack) and is_on_top(current.id, stack)
  require earlier.can_resume(current) and now.has_recorded(current.id, earlier)
  require every at in 0..min(next.size, stack.size - 1) { identical(next[at], stack[at]) }
  require match now.outcomes.get(current.id) {
    some(:value(_)) => next.size == stack.size - 1
    some(:blocked_by(other)) if is_unused(now.outcomes, other) => next.size == stack.size + 1
      and identical(next[stack.size - 1], current)
      and next[stack.size].id == other
      and next[stack.size].is_new()
    else => next.size == 0
  }

  claim now.is_working_on(next)
  claim now.unstarted_count(next) == earlier.unstarted_count(stack) - Int(next.size > stack.size)

  uses_one_more(earlier, now, current.id)
  keeps_progress(earlier, now, current)
  prove every at in 0..min(next.size, stack.size - 1) {
    next[at].id != current.id
      and not is_unused(now.outcomes, next[at].id)
      and now.can_resume(next[at])
  }

  if has_value(now.outcomes, current.id) {
    pops_in_order(earlier.outcomes, now.outcomes, stack, next)
  } else if next.size > 0 {
    blocker_is_used(now, current.id, next[stack.size].id)
    pushes_in_order(earlier.outcomes, now.outcomes, stack, next)
  } else {
    stops_in_order(earlier.outcomes, now.outcomes, stack)
  }

  prove every each in next { now.can_resume(each) }
}

proof fn uses_one_more(earlier: Resolver, now: Resolver, id: Id) {
  require identical(now.bodies, earlier.bodies) and now.bodies.has(id)
  require differs_at(id, earlier.outcomes, now.outcomes)

  claim now.unused_count() == earlier.unused_count() - Int(is_unused(earlier.outcomes, id))

  sum_differs_at(
    now.bodies.keys(),
    now.bodies.keys().find(id) else never,
    each => Int(is_unused(earlier.outcomes, each)),
    each => Int(is_unused(now.outcomes, each)),
  )
}

// What was to hold whatever happened later still does.
proof fn keeps_progress(earlier: Resolver, now: Resolver, current: Expansion) {
  require earlier.can_resume(current) and now.has_recorded(current.id, earlier)

  claim now.is_settled(current.id)
  claim every id: Id {
    if earlier.is_settled(id) { now.is_settled(id) }
  }

  claim every each: Expansion {
    if earlier.can_resume(each)
        and (each.id != current.id or not has_value(now.outcomes, each.id)) {
      now.can_resume(each)
    }
  }

  prove every later: Outcomes {
    if leads_to(now.outcomes, later) { leads_to(earlier.outcomes, later) }
  }

  prove every id: Id {
    if earlier.stays_used(id) { now.stays_used(id) }
  }
}

proof fn pops_in_order(earlier: Outcomes, now: Outcomes, stack: [Expansion], shorter: [Expansion]) {
  require is_in_order(earlier, stack) and shorter.size == stack.size - 1
  require every at in 0..shorter.size { shorter[at].id == stack[at].id }
  require differs_at(stack[stack.size - 1].id, earlier, now)
    and has_value(now, stack[stack.size - 1].id)

  claim is_in_order(now, shorter)
}

proof fn pushes_in_order(
  earlier: Outcomes,
  now: Outcomes,
  stack: [Expansion],
  longer: [Expansion],
) {
  require is_in_order(earlier, stack) and stack.size > 0 and longer.size == stack.size + 1
  require every at in 0..stack.size { longer[at].id == stack[at].id }
  require differs_at(stack[stack.size - 1].id, earlier, now)
  require now.get(stack[stack.size - 1].id) is some(:blocked_by(other))
    and other == longer[stack.size].id
    and is_unused(now, other)

  claim is_in_order(now, longer)
}

proof fn stops_in_order(earlier: Outcomes, now: Outcomes, stack: [Expansion]) {
  require is_in_order(earlier, stack) and stack.size > 0
  require differs_at(stack[stack.size - 1].id, earlier, now)
  require if now.get(stack[stack.size - 1].id) is some(:blocked_by(other)) {
    not is_unused(now, other)
  }

  require not has_value(now, stack[stack.size - 1].id)

  claim is_in_order(now, [])
}

proof fn blocker_is_used(resolver: Resolver, id: Id, other: Id) {
  require resolver.is_consistent() and resolver.is_settled(id)
  require resolver.outcomes.get(id) == :blocked_by(other) and is_unused(resolver.outcomes, other)

  claim resolver.stays_used(other) and resolver.bodies.has(other)

  some(:template(parsed)) = resolver.bodies.get(id) else never
  prove every later: Outcomes {
    if leads_to(resolver.outcomes, later) {
      meaning.is_used(other, later, resolver.bodies, resolver.options)
    }
  } by {
    stays_reached(
      parsed,
      0,
      meaning.Partial { text: [], depth: 0 },
      other,
      resolver.outcomes,
      later,
      resolver.options,
    )
  }
}

// A template that's blocked by a lower declaration has reached it, and that can't be undone.
proof fn stays_reached(
  parsed: Template,
  at: Int,
  done: meaning.Partial,
  other: Id,
  now: Outcomes,
  later: Outcomes,
  options: Options,
) {
  require leads_to(now, later)
  require meaning.of_rest(parsed.pieces, parsed.below, at, done, now, options) == :blocked_by(other)
  decreases max(parsed.pieces.size - at, 0)

  claim other.rank == 0
    or (parsed.below == other and meaning.reaches(parsed.pieces, other, at, done, later, options))

  piece = parsed.pieces[at]
  if not meaning.is_problem(piece, parsed.below, now, options) {
    stays_reached(
      parsed,
      at + meaning.stride(piece, parsed.below, now, options),
      meaning.with_piece(done, piece, parsed.below, now),
      other,
      now,
      later,
      options,
    )
  }
}

proof fn blocks_if_reached(
  pieces: [Piece],
  below: Id,
  at: Int,
  done: meaning.Partial,
  outcomes: Outcomes,
  options: Options,
) {
  require meaning.reaches(pieces, below, at, done, outcomes, options) and is_unused(outcomes, below)
  decreases max(pieces.size - at, 0)

  claim meaning.of_rest(pieces, below, at, done, outcomes, options) == :blocked_by(below)

  piece = pieces[at]
  if not meaning.is_problem(piece, below, outcomes, options) {
    blocks_if_reached(
      pieces,
      below,
      at + meaning.stride(piece, below, outcomes, options),
      meaning.with_piece(done, piece, below, outcomes),
      outcomes,
      options,
    )
  }
}

proof fn ends_right(resolver: Resolver, id: Id) {
  require resolver.is_at_rest() and resolver.bodies.has(id)
  require id.rank > 0 or not is_unused(resolver.outcomes, id)

  claim if meaning.is_used(id, resolver.outcomes, resolver.bodies, resolver.options) {
    meaning.is_right(id, resolver.bodies[id], resolver.outcomes, resolver.options)
  } else {
    is_unused(resolver.outcomes, id)
  }

  if is_unused(resolver.outcomes, id)
      and meaning.is_used(id, resolver.outcomes, resolver.bodies, resolver.options) {
    // The one above would be blocked by it, and so would have started it.
    above = Id { name: id.name, rank: id.rank - 1 }
    some(:template(parsed)) = resolver.bodies.get(above) else never
    blocks_if_reached(
      parsed.pieces,
      id,
      0,
      meaning.Partial { text: [], depth: 0 },
      resolver.outcomes,
      resolver.options,
    )
    prove resolver.is_settled(above)
    prove waits_in_turn(above, resolver.outcomes, [])
  }
}

proof fn ends_in_solution(resolver: Resolver, outside: Map<Text, Text>) {
  require resolver.is_at_rest() and meaning.has_ids(resolver.outcomes, resolver.bodies, outside)
  require every id, _ in resolver.bodies { id.rank > 0 or not is_unused(resolver.outcomes, id) }

  claim meaning.is_solution(resolver.outcomes, resolver.bodies, outside, resolver.options)
  claim failure.can_explain(resolver.outcomes)

  prove every id, body in resolver.bodies {
    if meaning.is_used(id, resolver.outcomes, resolver.bodies, resolver.options) {
      meaning.is_right(id, body, resolver.outcomes, resolver.options)
    } else {
      is_unused(resolver.outcomes, id)
    }
  } by {
    ends_right(resolver, id)
  }
}
