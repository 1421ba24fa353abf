// Explains why a name has no value.

import ./declaration { Id }
import ./line
import ./outcome { Outcomes, Requirement, has_value, is_unused }
import ./template { SyntaxError }

// What's wrong with the last name in a failure's chain.
pub type Reason =
  | missing              // It's neither a setting nor an outside value.
  | required(Text)       // It's missing or empty, and was marked as required with this message.
  | cycle                // It's also earlier in the chain.
  | too_deep(Size)       // It goes deeper than this `max_depth`.
  | too_long(Size)       // Its text would be longer than this `max_length`.
  | syntax(SyntaxError)  // Its template is malformed.

// `chain` begins with the name that was asked for, and each name in it refers to the next.
pub data Failure { chain: List<Text>, reason: Reason }

Failure is Shown {
  fn text(self) -> Text {
    claim line.is_one_line(result)

    line.escape_controls("{@chain.join(" -> ")}: {describe(@reason)}")
  }
}

// A name in a chain, and the label of the layer that it came from. A missing name has no label.
pub data Link { name: Text, label: Text? }

Link is Shown {
  fn text(self) -> Text {
    claim line.is_one_line(result)

    line.escape_controls(if @label is some(label) { "{@name} [{label}]" } else { @name })
  }
}

// Like a Failure, but a name can be in its chain once for each layer that declares it.
pub data LayeredFailure { chain: List<Link>, reason: Reason }

LayeredFailure is Shown {
  fn text(self) -> Text {
    claim line.is_one_line(result)

    line.escape_controls("{@chain.map(link => "{link}").join(" -> ")}: {describe(@reason)}")
  }
}

fn describe(reason: Reason) -> Text {
  match reason {
    :missing => "not defined"
    :required(message) => if message.is_empty() { "required" } else { "required: {message}" }
    :cycle => "circular reference"
    :too_deep(limit) => "references go deeper than max_depth ({limit})"
    :too_long(limit) => "the text is longer than max_length ({limit} bytes)"
    :syntax(problem) => "{problem}"
  }
}

// A failure in terms of declarations, before it's put in the caller's terms.
pub data Trace { chain: List<Id>, reason: Reason }

pub fn Trace.by_name(take self) -> Failure {
  claim result.chain == (old @chain).map(id => id.name) and result.reason == old @reason

  Trace { chain, reason } = take self
  var names = List<Text>()
  names.reserve(chain.size)
  for id in take chain { names.push(take id.name) }
  Failure { chain: names, reason }
}

// Follows the links from `first`, which must have no value, until they end or come round again.
pub fn explain(outcomes: Outcomes, first: Id) -> Trace {
  proved require has_failed(outcomes, first) and can_explain(outcomes)

  claim never panics
  claim terminates
  claim explains(result, outcomes, first)

  var chain: List<Id> = [first], seen = Set<Id>(), last: read Id = first
  while not seen.has(last) {
    decreases outcomes.winners.keys().count(name => not seen.has(Id { name }))
      + outcomes.lower.keys().count(id => not seen.has(id))
    invariant is_path(chain, outcomes, first)
      and chain[chain.size - 1] == last
      and has_failed(outcomes, last)
    invariant every other: Id { seen.has(other) == chain[..chain.size - 1].has(other) }
    invariant chain[..chain.size - 1].all_distinct(each => each)

    match outcomes.find(last) else return Trace { chain, reason: :missing } {
      :blocked_by(next) => {
        seen.add(last)
        last = next
      }
      :fault(:too_deep(limit)) => return Trace { chain, reason: :too_deep(limit) }
      :fault(:too_long(limit)) => return Trace { chain, reason: :too_long(limit) }
      :fault(:syntax(problem)) => return Trace { chain, reason: :syntax(problem) }
      :fault(:required(requirement)) => {
        chain.push(requirement.id)
        return Trace { chain, reason: :required(requirement.message) }
      }
      :value(_) | :unused => never
    }

    chain.push(last)
  }

  Trace { chain, reason: :cycle }
}

// The rest of this file defines the terms that the claims use.

pub spec fn has_failed(outcomes: Outcomes, id: Id) -> Bool {
  not has_value(outcomes, id) and not is_unused(outcomes, id)
}

// Every winner is used, and whatever blocks a declaration is missing or has failed too.
pub spec fn can_explain(outcomes: Outcomes) -> Bool {
  every id: Id {
    (id.rank > 0 or not is_unused(outcomes, id))
      and if outcomes.get(id) is some(:blocked_by(other)) { has_failed(outcomes, other) }
  }
}

// The chain begins with `first`, and each link in it is blocked by the next.
spec fn is_path(chain: [Id], outcomes: Outcomes, first: Id) -> Bool {
  chain.size > 0
    and chain[0] == first
    and every at in 1..chain.size { outcomes.get(chain[at - 1]) == :blocked_by(chain[at]) }
}

// The chain leaves out no link, goes round a cycle just once, and ends at the stated cause.
pub spec fn explains(found: Trace, outcomes: Outcomes, first: Id) -> Bool {
  last = found.chain.last() else return false
  earlier = found.chain[..found.chain.size - 1]
  is_whole = is_path(found.chain, outcomes, first)
  earlier.all_distinct(each => each) and match found.reason {
    :missing => is_whole and not outcomes.has(last)
    :cycle => is_whole and earlier.has(last)
    :too_deep(limit) => is_whole and outcomes.get(last) == :fault(:too_deep(limit))
    :too_long(limit) => is_whole and outcomes.get(last) == :fault(:too_long(limit))
    :syntax(problem) => is_whole and outcomes.get(last) == :fault(:syntax(problem))
    :required(message) => is_path(earlier, outcomes, first)
      and outcomes.get(earlier[earlier.size - 1])
        == :fault(:required(Requirement { id: last, message }))
  }
}
