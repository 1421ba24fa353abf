// What holds while settings are being expanded, which is why each ends with the right outcome.

part of expansion

// As the work goes on, the ids stay the same, and a value never changes.
spec fn leads_to(now: Outcomes, later: Outcomes) -> Bool {
  every id: Id {
    now.has(id) == later.has(id) and if has_value(now, id) { later.get(id) == now.get(id) }
  }
}

// Whatever happens later, carrying on from here gives the same as starting again.
spec fn Expansion.is_on_track(
  self,
  parsed: Template,
  outcomes: Outcomes,
  options: Options,
) -> Bool {
  @depth <= options.max_depth
    and @text.size == @size <= options.max_length
    and every later: Outcomes {
      if leads_to(outcomes, later) {
        meaning.of_template(parsed.pieces, parsed.below, later, options) == meaning.of_rest(
          parsed.pieces,
          parsed.below,
          @at,
          meaning.Partial { text: @text, depth: @depth },
          later,
          options,
        )
      }
    }
}

// The outcome stays right whatever happens later, unless what blocks it gets a value.
spec fn stays_right(outcome: Outcome, body: Body, outcomes: Outcomes, options: Options) -> Bool {
  every later: Outcomes {
    if leads_to(outcomes, later) and not (outcome is :blocked_by(id) and has_value(later, id)) {
      meaning.of_body(body, later, options) == meaning.as_meaning(outcome)
    }
  }
}

spec fn Resolver.unused_count(self) -> Int { @bodies.keys().count(id => is_unused(@outcomes, id)) }

// One that has just been put on the stack is still unused, until its first pass.
spec fn Resolver.unstarted_count(self, stack: [Expansion]) -> Int {
  @unused_count() - Int(stack.size > 0 and is_unused(@outcomes, stack[stack.size - 1].id))
}

// A declaration has been expanded as far as it can be.
spec fn Resolver.is_settled(self, id: Id) -> Bool {
  @bodies.get(id) is some(body)
    and @outcomes.get(id) is some(outcome)
    and stays_right(outcome, body, @outcomes, @options)
    and if outcome is :blocked_by(other) { not has_value(@outcomes, other) }
}

spec fn Resolver.is_at_rest(self) -> Bool { @is_working_on([]) }

spec fn Resolver.is_working_on(self, stack: [Expansion]) -> Bool {
  opaque
  stack.all_distinct(each => each.id)
    and (every each in stack { @can_resume(each) })
    and (every at in 0..stack.size - 1 { not is_unused(@outcomes, stack[at].id) })
    and every id, _ in @bodies {
      @outcomes.has(id)
        and (is_unused(@outcomes, id)
          or (stack.size > 0 and stack[stack.size - 1].id == id)
          or (@is_settled(id) and @waits_in_turn(id, stack)))
    }
}

spec fn Resolver.can_resume(self, expansion: Expansion) -> Bool {
  not has_value(@outcomes, expansion.id)
    and @bodies.get(expansion.id) is some(body)
    and if body is :template(parsed) { expansion.is_on_track(parsed, @outcomes, @options) }
}

// What blocks it has been started, and is only on the stack if it's just above it. So when the top
// one gets its value, no outcome goes stale except that of the one which is about to carry on.
spec fn Resolver.waits_in_turn(self, id: Id, stack: [Expansion]) -> Bool {
  if @outcomes.get(id) is some(:blocked_by(other)) {
    (not is_unused(@outcomes, other) or (stack.size > 0 and stack[stack.size - 1].id == other))
      and every at in 0..stack.size {
        if stack[at].id == other { at > 0 and stack[at - 1].id == id }
      }
  }
}
