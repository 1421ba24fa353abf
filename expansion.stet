// Expands every declaration that's used once, each after those that it needs.
//
// For strict importers, some functions here take a Start or a Turn (see proofs/strict.stet).

part proofs/expansion, proofs/strict, proofs/total

import ./declaration { Body, Id, Template }
import ./failure
import ./meaning
import ./options { Options, TotalTooLong }
import ./outcome { Fault, Outcome, OutcomeSlot, Outcomes, Requirement, Value, has_value, is_unused }
import ./template { Piece, Placeholder }

// Every declaration has an outcome from the start. One that's waiting for another counts as
// blocked.
type Resolver {
  options: Options,
  bodies: Map<Id, Body>,
  outcomes: Outcomes,
  total: Size = 0,  // The bytes in the texts that have been built.
}

// A setting whose template has been followed as far as the piece at `at`. Its text is only measured
// on the way, since any number of settings can be waiting at once, and they may all fail.
type Expansion {
  id: ProofOnly<Id>,
  slots: Slots,
  at: Int = 0,
  size: Size = 0,
  depth: Size = 0,
  text: ProofOnly<List<u8>> = proof_only([]),
} where at >= 0

// A setting's positions in the Resolver's maps. It may wait once for each of its placeholders, and
// its name may be long, so that's only looked up when it starts.
type Slots { body: Int, outcome: OutcomeSlot }

// Returns an outcome for each declaration and each outside value. Their names must differ.
// It expands each winner, and a lower declaration only if a placeholder asks for it.
pub fn expand_all(
  take bodies: Map<Id, Body>,
  outside: Map<Text, Text>,
  options: Options,
) -> Outcomes fails TotalTooLong {
  proved require declaration.is_linked(bodies)
  proved require every id, _ in bodies { not outside.has(id.name) }

  claim if succeeds {
    meaning.is_solution(result, bodies, outside, options)
      and meaning.total_length(result, bodies) <= options.max_total_length
  }

  claim if succeeds { failure.can_explain(result) }
  claim if fails refusal {
    refusal.limit == options.max_total_length and meaning.is_over_total(bodies, outside, options)
  }

  // Results are reused. Each setting costs one pass over a template, and at most one more for the
  // setting that had to wait for it, however many others use it. And it costs one text at most.
  claim Expansion.advance.calls.size <= 2 * bodies.size
  claim build_text.calls.size <= bodies.size
  claim bytes_built() <= options.max_total_length
  claim if succeeds { bytes_built() == meaning.total_length(result, bodies) }

  outcomes = first_outcomes(bodies, outside)
  var resolver = Resolver { options, bodies, outcomes }
  proof starts_from_nothing(resolver, outside)
  for slot in 0..resolver.bodies.size {
    invariant identical(resolver.bodies, old bodies) and resolver.options == options
    invariant meaning.has_ids(resolver.outcomes, resolver.bodies, outside) and resolver.is_at_rest()
    invariant every at in 0..slot {
      resolver.bodies.key_at(at).rank > 0
        or not is_unused(resolver.outcomes, resolver.bodies.key_at(at))
    }

    invariant Expansion.advance.calls.size <= 2 * (resolver.bodies.size - resolver.unused_count())
    invariant build_text.calls.size <= resolver.bodies.size - resolver.unused_count()
    invariant resolver.has_counted() and resolver.total == bytes_built()
    invariant every solution: Outcomes {
      if meaning.is_solution(solution, old bodies, outside, options) {
        resolver.may_end_in(solution)
      }
    }

    if resolver.bodies.key_at(slot).rank == 0 {
      resolver.expand(slot, Start { resolver: proof_only(resolver), slot: proof_only(slot) })
    }
  }

  proof ends_in_solution(resolver, outside)
  resolver.outcomes
}

fn first_outcomes(bodies: Map<Id, Body>, outside: Map<Text, Text>) -> Outcomes {
  proved require every id, _ in bodies { not outside.has(id.name) }

  claim meaning.has_ids(result, bodies, outside)
  claim every id, _ in bodies { is_unused(result, id) }

  var outcomes = Outcomes {}
  for name, text in outside {
    invariant every other, _ in outcomes.winners { outside.has(other) }
    invariant every other, given in outside {
      _rest.has(other) or outcomes.winners.get(other) == :value(Value { text: given })
    }

    outcomes.winners[name] = :value(Value { text })
  }

  spec given = outcomes
  for id, _ in bodies {
    invariant every other: Id {
      if bodies.has(other) and not _rest.has(other) {
        is_unused(outcomes, other)
      } else {
        outcomes.get(other) == given.get(other)
      }
    }

    if id.rank == 0 { outcomes.winners[id.name] = :unused } else { outcomes.lower[id] = :unused }
  }

  outcomes
}

// Expands the setting at `slot` of `bodies`, and those that it needs. It keeps its own stack, so a
// chain can be any length.
fn Resolver.expand(edit self, slot: Size, start: Start) fails TotalTooLong {
  proved require identical(start.resolver, self) and start.slot == slot

  claim if succeeds {
    @is_at_rest() and not is_unused(@outcomes, @bodies.key_at(slot)) and @has_counted()
  }

  claim @total == old @total + bytes_built() and @total <= @options.max_total_length
  claim if succeeds { @keeps_endings_of(old self) }
  claim if fails refusal {
    refusal.limit == @options.max_total_length and (old self).must_end_over_total()
  }

  claim Expansion.advance.calls.size
    <= 2 * ((old self).unused_count() - (if succeeds { @unused_count() } else { 0 }))
  claim build_text.calls.size <= (old self).unused_count() - @unused_count()
  claim every other: Id {
    is_unused(old @outcomes, other) or @outcomes.get(other) == (old @outcomes).get(other)
  }

  // Only an unused setting is started, and its first pass makes it used. So that happens once.
  first = @bodies.key_at(slot)
  if @outcomes.find(first) is not some(:unused) { return }

  var stack: List<Expansion> = [@start(first)]
  proof starts_work(self, stack[0])
  while not stack.is_empty() {
    decreases 2 * @unstarted_count(stack) + stack.size
    invariant @is_working_on(stack)
    invariant Expansion.advance.calls.size + stack.size
      <= 2 * ((old self).unused_count() - @unstarted_count(stack))
    invariant build_text.calls.size + stack.size
      <= (old self).unused_count() - @unstarted_count(stack)
    invariant @has_counted() and @keeps_endings_of(old self)
    invariant @total == old @total + bytes_built() and @total <= @options.max_total_length
    invariant not is_unused(@outcomes, @bodies.key_at(slot))
      or is_on_top(@bodies.key_at(slot), stack)
    invariant every other: Id {
      is_unused(old @outcomes, other) or @outcomes.get(other) == (old @outcomes).get(other)
    }

    invariant every each in stack {
      is_unused(old @outcomes, each.id)
        and @bodies.position(each.id) == each.slots.body
        and @outcomes.position(each.id) == each.slots.outcome
    }

    spec earlier = self
    spec waiting = stack
    proof can_take_turn(self, stack)
    edit current = stack[stack.size - 1]
    @take_turn(edit current, Turn { resolver: proof_only(self), current: proof_only(current) })
    spec advanced = current
    match @outcomes.value_at(current.slots.outcome) {
      :value(_) => _ = stack.pop()
      :blocked_by(other) if @outcomes.find(other) is some(:unused) => stack.push(@start(other))
      // It has failed, perhaps because it needs a setting further down the stack, which makes a
      // cycle. Each of those is already recorded as blocked by the next, and stays that way.
      :blocked_by(_) | :fault(_) => stack.clear()
      :unused => never
    }

    proof keeps_working(earlier, self, waiting, advanced, stack)
  }
}

// Takes a declaration as far as it can go, and records its outcome.
fn Resolver.take_turn(edit self, edit current: Expansion, turn: Turn) fails TotalTooLong {
  proved require identical(turn.resolver, self) and identical(turn.current, current)

  claim current.id == old current.id and current.slots == old current.slots
  claim (old self).can_resume(current)
  claim every id: Id { @outcomes.position(id) == (old @outcomes).position(id) }
  claim if succeeds {
    @has_recorded(current.id, old self) and @has_counted() and @keeps_endings_of(old self)
  }

  claim if fails refusal {
    refusal.limit == @options.max_total_length
      and (old self).must_end_over_total()
      and identical(self, old self)
  }

  claim @total == old @total + bytes_built() and @total <= @options.max_total_length
  claim Expansion.advance.calls.size <= 1
  claim build_text.calls.size <= Int(has_value(@outcomes, current.id))

  outcome: Outcome = match @bodies.value_at(current.slots.body) {
    :template(parsed) => current.advance(
      parsed,
      @outcomes,
      @options,
      edit @total,
      turn,
    ) catch refusal {
      proof ends_over_total(old self, current.id)
      fail refusal
    }
    :malformed(problem) => :fault(:syntax(problem))
    :outside(text) => :value(Value { text })
  }

  @outcomes.set_at(current.slots.outcome, outcome)
  proof counts_outcome(old self, self, current.id)
}

fn Resolver.start(self, id: Id) -> Expansion {
  proved require @bodies.has(id) and @outcomes.has(id)

  body_slot = @bodies.position(id) else never
  outcome_slot = @outcomes.position(id) else never
  Expansion { id: proof_only(id), slots: Slots { body: body_slot, outcome: outcome_slot } }
}

// Follows the template as far as it can, and builds the text if that's to the end. If it's blocked,
// it can be called again to carry on from there. A text that's built is added to `total`.
fn Expansion.advance(
  edit self,
  parsed: Template,
  outcomes: Outcomes,
  options: Options,
  edit total: Size,
  turn: Turn,
) -> Outcome fails TotalTooLong {
  proved require identical(turn.current, self)
    and turn.resolver.bodies.get(@id) == :template(parsed)
  proved require identical(turn.resolver.outcomes, outcomes) and turn.resolver.options == options

  claim @id == old @id and @slots == old @slots and @is_on_track(parsed, outcomes, options)
  claim if succeeds {
    result is not :unused and stays_right(result, :template(parsed), outcomes, options)
  }

  claim if succeeds and result is :blocked_by(id) { not has_value(outcomes, id) }
  claim if fails refusal {
    refusal.limit == options.max_total_length
      and stays_longer_than(options.max_total_length - total, parsed, outcomes, options)
  }

  // No text is built for a setting that fails or has to wait.
  claim build_text.calls.size == Int(succeeds and result is :value(_))
  claim total == old total + bytes_built()
  claim if succeeds and result is :value(value) {
    total == old total + value.text.size and total <= options.max_total_length
  } else {
    total == old total
  }

  while @at < parsed.pieces.size {
    invariant @is_on_track(parsed, outcomes, options)

    match step(parsed.pieces[@at], parsed.below, outcomes, options) {
      :blocked_by(id) => return :blocked_by(id)
      :fault(fault) => return :fault(fault)
      :add(Addition { text, depth, skipped }) => {
        if depth > options.max_depth { return :fault(:too_deep(options.max_depth)) }
        if @size + text.size > options.max_length { return :fault(:too_long(options.max_length)) }

        @size += text.size
        @depth = max(@depth, depth)
        @text = proof_only(@text + text.bytes)
        @at += 1 + skipped
      }
    }
  }

  // A text is never taken back, so the total would be over in whatever order the rest were done.
  if total + @size > options.max_total_length {
    fail TotalTooLong { limit: options.max_total_length }
  }

  total += @size
  :value(Value { text: build_text(parsed, outcomes, options, @size), depth: @depth })
}

// Returns the text of a template that's known to resolve, to `size` bytes.
fn build_text(parsed: Template, outcomes: Outcomes, options: Options, size: Size) -> Text {
  proved require meaning.of_template(parsed.pieces, parsed.below, outcomes, options)
      is :value(value)
    and value.text.size == size

  claim result.size == size
  claim meaning.of_template(parsed.pieces, parsed.below, outcomes, options) is :value(value)
    and value.text == result.bytes

  var text = "", at = 0
  text.reserve(size)  // Spare room would be kept for as long as the result is.
  spec var depth = 0
  while at < parsed.pieces.size {
    invariant at >= 0
      and meaning.of_template(parsed.pieces, parsed.below, outcomes, options) == meaning.of_rest(
        parsed.pieces,
        parsed.below,
        at,
        meaning.Partial { text: text.bytes, depth },
        outcomes,
        options,
      )

    :add(addition) = step(parsed.pieces[at], parsed.below, outcomes, options) else never
    text.add(addition.text)
    spec depth = max(depth, addition.depth)
    at += 1 + addition.skipped
  }

  text
}

// The bytes in all of the texts that a call has built.
pub spec fn bytes_built() -> Int { build_text.calls.sum(call => call.result?.size else 0) }

// What a piece adds to its setting, and how many of the pieces after it are passed over.
type Step = add(Addition) | blocked_by(Id) | fault(Fault)
type Addition { text: Str, depth: Int = 0, skipped: Size = 0 }

fn step(piece: Piece, below: Id?, outcomes: Outcomes, options: Options) -> Step {
  Placeholder { name, if_missing } = match piece {
    :text(text) => return :add(Addition { text })
    :placeholder(placeholder) => placeholder
  }

  var text: Str = "", depth = 1, is_missing = true
  if find_target(outcomes, name, below) is some(outcome) {
    // A setting that has failed isn't missing, or a fallback would hide its failure.
    :value(found) = outcome else return :blocked_by(target(name, below))
    text = found.text
    depth += found.depth
    is_missing = options.empty_is_missing and text.is_empty()
  } else if if_missing is :report {
    return :blocked_by(target(name, below))
  }

  match if_missing {
    :required(message) if is_missing =>
      :fault(:required(Requirement { id: target(name, below), message }))
    :fallback(size) if not is_missing => :add(Addition { text, depth, skipped: size })
    else => :add(Addition { text, depth })
  }
}

// Returns the declaration that a placeholder's name means, in a template with this `below`.
fn target(name: Str, below: Id?) -> Id {
  claim result == meaning.meant_by(name, below)

  if below is some(id) and id.name == name { id } else { Id { name } }
}

// This is `outcomes.find(target(name, below))`, without copying the name.
fn find_target(outcomes: Outcomes, name: Str, below: Id?) -> read Outcome? {
  if below is some(id) and id.name == name { outcomes.find(id) } else { outcomes.winners.get(name) }
}
