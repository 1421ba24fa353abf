// Expands every setting once, each after the settings that it needs.

part proofs/expansion, proofs/total

import ./meaning
import ./template { Piece, Placeholder, SyntaxError }

pub data Options {
  // The most placeholders that may be followed in a row, from a setting down to plain text.
  max_depth: Size = 64,
  // The most bytes in one setting's finished text.
  max_length: Size = 1 << 20,
  // The most bytes in the texts of all the settings that resolve, added together.
  max_total_length: Size = 64 << 20,
  // Whether an empty value counts as missing to a placeholder that has a fallback or is required.
  empty_is_missing: Bool = true,
}

// The texts of the settings that resolve would add up to more than this `max_total_length`.
pub data TotalTooLong { limit: Size }

TotalTooLong is Shown {
  fn text(self) -> Text {
    "the texts add up to more than max_total_length ({@limit} bytes)"
  }
}

// `depth` is the longest run of placeholders that was followed to make the text. It's counted up
// from the plain text, so it doesn't depend on which setting asked first.
pub data Value { text: Text, depth: Size = 0 }

// A problem in a setting's own template, as opposed to one in a setting that it refers to.
pub type Fault = syntax(SyntaxError) | required(Requirement) | too_deep(Size) | too_long(Size)

pub data Requirement { name: Text, message: Text }

// A setting that's blocked records just the first name in its template that has no value. A chain
// is found by following these links, so a thousand settings don't each store a thousand names.
pub type Outcome = value(Value) | blocked_by(Text) | fault(Fault)

pub spec fn has_value(outcomes: Map<Text, Outcome>, name: Str) -> Bool {
  outcomes.get(name) is some(:value(_))
}

// Every declared name has an outcome from the start. A setting counts as blocked until it's done.
type Resolver {
  options: Options,
  templates: Map<Text, List<Piece>> = Map(),
  unstarted: Set<Text> = Set(),
  outcomes: Map<Text, Outcome> = Map(),
  total: Size = 0,                          // The bytes in the texts that have been built.
  settings: ProofOnly<List<(Text, Text)>>,  // What `total` is a sum over.
}

// A setting whose template has been followed as far as the piece at `at`. Its text is only measured
// on the way, since any number of settings can be waiting at once, and they may all fail.
type Expansion {
  name: Text,
  slots: Slots,
  at: Int = 0,
  size: Size = 0,
  depth: Size = 0,
  text: ProofOnly<List<u8>> = proof_only([]),
} where at >= 0

// A setting's positions in the Resolver's maps. It may wait once for each of its placeholders, and
// its name may be long, so that's only looked up when it starts.
type Slots { template: Int, outcome: Int }

// Returns an outcome for each setting and each outside value. Their names must all differ.
pub fn expand_all(
  settings: [(Text, Text)],
  outside: Map<Text, Text>,
  options: Options,
) -> Map<Text, Outcome> fails TotalTooLong {
  proved require settings.all_distinct(setting => setting.0)
  proved require every setting in settings { not outside.has(setting.0) }

  claim if succeeds {
    meaning.is_solution(result, settings, outside, options)
      and meaning.total_length(result, settings) <= options.max_total_length
  }

  claim if fails refusal {
    refusal.limit == options.max_total_length and meaning.is_over_total(settings, outside, options)
  }

  // Results are reused. Each setting costs one pass over a template, and at most one more for the
  // setting that had to wait for it, however many others use it. And it costs one text at most.
  claim Expansion.advance.calls.size <= 2 * settings.size
  claim build_text.calls.size <= settings.size
  claim bytes_built() <= options.max_total_length

  var resolver = Resolver { options, settings: proof_only(settings) }
  for name, text in outside {
    invariant every other, _ in resolver.outcomes { outside.has(other) }
    invariant every other, given in outside {
      _rest.has(other) or resolver.outcomes.get(other) == :value(Value { text: given })
    }

    resolver.outcomes[name] = :value(Value { text })
  }

  for at, (name, source) in settings {
    invariant resolver.holds(settings[..at], outside, options) and resolver.is_consistent()
    invariant every other, _ in resolver.templates { resolver.unstarted.has(other) }
    invariant resolver.unstarted.size <= at
    invariant every setting in settings[..at] { not has_value(resolver.outcomes, setting.0) }

    resolver.declare(name, source)
  }

  proof starts_from_nothing(resolver, settings, outside)
  for at, (name, _) in settings {
    invariant resolver.holds(settings, outside, options) and resolver.is_at_rest()
    invariant every setting in settings[..at] { not resolver.unstarted.has(setting.0) }
    invariant Expansion.advance.calls.size <= 2 * (settings.size - resolver.unstarted.size)
    invariant build_text.calls.size <= settings.size - resolver.unstarted.size
    invariant resolver.has_counted() and resolver.total == bytes_built()
    invariant every solution: Map<Text, Outcome> {
      if meaning.is_solution(solution, settings, outside, options) { resolver.may_end_in(solution) }
    }

    resolver.expand(name)
  }

  resolver.outcomes
}

fn Resolver.declare(edit self, name: Str, source: Str) {
  @templates[name] = template.parse(source) catch problem {
    @outcomes[name] = :fault(:syntax(problem))
    return
  }

  @outcomes[name] = :blocked_by(name)
  @unstarted.add(name)
}

// Expands a setting and those that it needs. It keeps its own stack, so a chain can be any length.
fn Resolver.expand(edit self, name: Str) fails TotalTooLong {
  proved require @is_at_rest() and @has_counted()

  claim if succeeds {
    @is_at_rest() and not @unstarted.has(name) and @has_counted()
  }

  claim @total == old @total + bytes_built() and @total <= @options.max_total_length
  claim if succeeds { @keeps_endings_of(old self) }
  claim if fails refusal {
    refusal.limit == @options.max_total_length and (old self).must_end_over_total()
  }

  claim Expansion.advance.calls.size <= 2 * (old @unstarted.size - @unstarted.size)
  claim build_text.calls.size <= old @unstarted.size - @unstarted.size
  claim every other in @unstarted { (old @unstarted).has(other) }
  claim every other: Text {
    (old @unstarted).has(other) or @outcomes.get(other) == (old @outcomes).get(other)
  }

  // Only the call that removes a name from `unstarted` expands it, so that happens once.
  if not @unstarted.swap_remove(name) { return }

  var stack: List<Expansion> = [@start(name)]
  while not stack.is_empty() {
    decreases 2 * @unstarted.size + stack.size
    invariant Expansion.advance.calls.size + stack.size
      <= 2 * (old @unstarted.size - @unstarted.size)
    invariant build_text.calls.size + stack.size <= old @unstarted.size - @unstarted.size
    invariant @is_consistent() and not @unstarted.has(name)
    invariant @has_counted() and @keeps_endings_of(old self)
    invariant @total == old @total + bytes_built() and @total <= @options.max_total_length
    invariant every other in @unstarted { (old @unstarted).has(other) }
    invariant every other: Text {
      (old @unstarted).has(other) or @outcomes.get(other) == (old @outcomes).get(other)
    }

    // The stack holds settings that this call has started, and that have no value yet.
    invariant stack.all_distinct(each => each.name)
    invariant every each in stack {
      (old @unstarted).has(each.name)
        and not @unstarted.has(each.name)
        and not has_value(@outcomes, each.name)
    }

    invariant every each in stack {
      @templates.position(each.name) == each.slots.template
        and @outcomes.position(each.name) == each.slots.outcome
    }

    invariant every each in stack {
      @templates.get(each.name) is some(pieces) and each.is_on_track(pieces, @outcomes, @options)
    }

    invariant every other, _ in @templates {
      @unstarted.has(other) or stack.last()?.name == other or @is_settled(other)
    }

    // Only the setting just below one on the stack is blocked by it. So when the top one gets its
    // value, no outcome goes stale except that of the setting which is about to carry on.
    invariant every at in 0..stack.size {
      every other, _ in @templates {
        if @outcomes.get(other) == :blocked_by(stack[at].name)
            and not @unstarted.has(other)
            and other != stack[stack.size - 1].name {
          at > 0 and other == stack[at - 1].name
        }
      }
    }

    spec earlier = self
    edit current = stack[stack.size - 1]
    pieces = @templates.value_at(current.slots.template)
    outcome = current.advance(pieces, @outcomes, @options, edit @total) catch refusal {
      proof ends_over_total(old self, earlier, current.name)
      fail refusal
    }

    @outcomes.value_at(current.slots.outcome) = outcome
    proof counts_outcome(old self, earlier, self, current.name)
    match @outcomes.value_at(current.slots.outcome) {
      :value(_) => _ = stack.pop()
      :blocked_by(other) if @unstarted.swap_remove(other) => stack.push(@start(other))
      // It has failed, perhaps because it needs a setting further down the stack, which makes a
      // cycle. Each of those is already recorded as blocked by the next, and stays that way.
      :blocked_by(_) | :fault(_) => return
    }
  }
}

fn Resolver.start(self, name: Str) -> Expansion {
  proved require @templates.has(name) and @outcomes.has(name)

  template_slot = @templates.position(name) else never
  outcome_slot = @outcomes.position(name) else never
  Expansion { name, slots: Slots { template: template_slot, outcome: outcome_slot } }
}

// Follows the template as far as it can, and builds the text if that's to the end. If it's blocked,
// it can be called again to carry on from there. A text that's built is added to `total`.
fn Expansion.advance(
  edit self,
  pieces: [Piece],
  outcomes: Map<Text, Outcome>,
  options: Options,
  edit total: Size,
) -> Outcome fails TotalTooLong {
  proved require @is_on_track(pieces, outcomes, options)

  claim @name == old @name and @slots == old @slots and @is_on_track(pieces, outcomes, options)
  claim if succeeds { stays_right(result, pieces, outcomes, options) }
  claim if succeeds and result is :blocked_by(name) { not has_value(outcomes, name) }
  claim if fails refusal {
    refusal.limit == options.max_total_length
      and stays_longer_than(options.max_total_length - total, pieces, outcomes, options)
  }

  // No text is built for a setting that fails or has to wait.
  claim build_text.calls.size == Int(succeeds and result is :value(_))
  claim total == old total + bytes_built()
  claim if succeeds and result is :value(value) {
    total == old total + value.text.size and total <= options.max_total_length
  } else {
    total == old total
  }

  while @at < pieces.size {
    invariant @is_on_track(pieces, outcomes, options)

    match step(pieces[@at], outcomes, options) {
      :blocked_by(name) => return :blocked_by(name)
      :fault(fault) => return :fault(fault)
      :add(Addition { text, depth, skipped }) => {
        if depth > options.max_depth { return :fault(:too_deep(options.max_depth)) }
        if @size + text.size > options.max_length { return :fault(:too_long(options.max_length)) }

        @size += text.size
        @depth = max(@depth, depth)
        @text = proof_only(@text + text.bytes)
        @at += 1 + skipped
      }
    }
  }

  // A text is never taken back, so the total would be over in whatever order the rest were done.
  if total + @size > options.max_total_length {
    fail TotalTooLong { limit: options.max_total_length }
  }

  total += @size
  :value(Value { text: build_text(pieces, outcomes, options, @size), depth: @depth })
}

// Returns the text of a template that's known to resolve, to `size` bytes.
fn build_text(pieces: [Piece], outcomes: Map<Text, Outcome>, options: Options, size: Size) -> Text {
  proved require meaning.of_template(pieces, outcomes, options) is :value(value)
    and value.text.size == size

  claim result.size == size
  claim meaning.of_template(pieces, outcomes, options) is :value(value)
    and value.text == result.bytes

  var text = "", at = 0
  text.reserve(size)  // Spare room would be kept for as long as the result is.
  spec var depth = 0
  while at < pieces.size {
    invariant at >= 0
      and meaning.of_template(pieces, outcomes, options) == meaning.of_rest(
        pieces,
        at,
        meaning.Partial { text: text.bytes, depth },
        outcomes,
        options,
      )

    :add(addition) = step(pieces[at], outcomes, options) else never
    text.add(addition.text)
    spec depth = max(depth, addition.depth)
    at += 1 + addition.skipped
  }

  text
}

// The bytes in all of the texts that a call has built.
pub spec fn bytes_built() -> Int { build_text.calls.sum(call => call.result?.size else 0) }

// What a piece adds to its setting, and how many of the pieces after it are passed over.
type Step = add(Addition) | blocked_by(Text) | fault(Fault)
type Addition { text: Str, depth: Int = 0, skipped: Size = 0 }

fn step(piece: Piece, outcomes: Map<Text, Outcome>, options: Options) -> Step {
  Placeholder { name, if_missing } = match piece {
    :text(text) => return :add(Addition { text })
    :placeholder(placeholder) => placeholder
  }

  var text: Str = "", depth = 1, is_missing = true
  if outcomes.get(name) is some(:value(found)) {
    text = found.text
    depth += found.depth
    is_missing = options.empty_is_missing and text.is_empty()
  } else if outcomes.has(name) or if_missing is :report {
    // A setting that has failed isn't missing, or a fallback would hide its failure.
    return :blocked_by(name)
  }

  match if_missing {
    :required(message) if is_missing => :fault(:required(Requirement { name, message }))
    :fallback(size) if not is_missing => :add(Addition { text, depth, skipped: size })
    else => :add(Addition { text, depth })
  }
}
