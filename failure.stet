// Explains why a name has no value.

import ./expansion { Outcome, Requirement, has_value }
import ./template { SyntaxError }

// What's wrong with the last name in a failure's chain.
pub type Reason =
  | missing              // It's neither a setting nor an outside value.
  | required(Text)       // It's missing or empty, and was marked as required with this message.
  | cycle                // It's also earlier in the chain.
  | too_deep(Size)       // It goes deeper than this `max_depth`.
  | too_long(Size)       // Its text would be longer than this `max_length`.
  | syntax(SyntaxError)  // Its template is malformed.

// `chain` begins with the name that was asked for, and each name in it refers to the next.
pub data Failure { chain: List<Text>, reason: Reason }

Failure is Shown {
  fn text(self) -> Text { "{@chain.join(" -> ")}: {describe(@reason)}" }
}

fn describe(reason: Reason) -> Text {
  match reason {
    :missing => "not defined"
    :required(message) => if message.is_empty() { "required" } else { "required: {message}" }
    :cycle => "circular reference"
    :too_deep(limit) => "references go deeper than max_depth ({limit})"
    :too_long(limit) => "the text is longer than max_length ({limit} bytes)"
    :syntax(problem) => "{problem}"
  }
}

// Follows the links from `name`, which must have no value, until they end or come round again.
pub fn explain(outcomes: Map<Text, Outcome>, name: Str) -> Failure {
  proved require not has_value(outcomes, name) and blockers_have_no_value(outcomes)

  claim terminates
  claim explains(result, outcomes, name)

  var chain: List<Text> = [name], seen = Set<Text>(), last = name
  while not seen.has(last) {
    decreases outcomes.keys().count(key => not seen.has(key))
    invariant is_path(chain, outcomes, name)
      and chain[chain.size - 1] == last
      and not has_value(outcomes, last)
    invariant every other: Text { seen.has(other) == chain[..chain.size - 1].has(other) }
    invariant chain[..chain.size - 1].all_distinct(each => each)

    seen.add(last)
    match outcomes.get(last) else return Failure { chain, reason: :missing } {
      :blocked_by(next) => last = next
      :fault(:too_deep(limit)) => return Failure { chain, reason: :too_deep(limit) }
      :fault(:too_long(limit)) => return Failure { chain, reason: :too_long(limit) }
      :fault(:syntax(problem)) => return Failure { chain, reason: :syntax(problem) }
      :fault(:required(requirement)) => {
        chain.push(requirement.name)
        return Failure { chain, reason: :required(requirement.message) }
      }
      :value(_) => never
    }

    chain.push(last)
  }

  Failure { chain, reason: :cycle }
}

// The rest of this file defines the terms that the claims use.

pub spec fn blockers_have_no_value(outcomes: Map<Text, Outcome>) -> Bool {
  every _, outcome in outcomes {
    if outcome is :blocked_by(other) { not has_value(outcomes, other) }
  }
}

// The chain begins with `name`, and each name in it is blocked by the next.
spec fn is_path(chain: [Text], outcomes: Map<Text, Outcome>, name: Str) -> Bool {
  chain.size > 0
    and chain[0] == name
    and every at in 1..chain.size { outcomes.get(chain[at - 1]) == :blocked_by(chain[at]) }
}

// The chain leaves out no link, goes round a cycle just once, and ends at the stated cause.
pub spec fn explains(failure: Failure, outcomes: Map<Text, Outcome>, name: Str) -> Bool {
  last = failure.chain.last() else return false
  earlier = failure.chain[..failure.chain.size - 1]
  is_whole = is_path(failure.chain, outcomes, name)
  earlier.all_distinct(each => each) and match failure.reason {
    :missing => is_whole and not outcomes.has(last)
    :cycle => is_whole and earlier.has(last)
    :too_deep(limit) => is_whole and outcomes.get(last) == :fault(:too_deep(limit))
    :too_long(limit) => is_whole and outcomes.get(last) == :fault(:too_long(limit))
    :syntax(problem) => is_whole and outcomes.get(last) == :fault(:syntax(problem))
    :required(message) => is_path(earlier, outcomes, name)
      and outcomes.get(earlier[earlier.size - 1])
        == :fault(:required(Requirement { name: last, message }))
  }
}
