// Explains why a name has no value.

import ./expansion { Outcome }
import ./template { SyntaxError }

// What's wrong with the last name in a failure's chain.
pub type Reason =
  | missing              // It's neither a setting nor an outside value.
  | required(Text)       // It's missing or empty, and was marked as required with this message.
  | cycle                // It's also earlier in the chain.
  | too_deep(Size)       // It goes deeper than this `max_depth`.
  | too_long(Size)       // Its text would be longer than this `max_length`.
  | syntax(SyntaxError)  // Its template is malformed.

// `chain` begins with the name that was asked for, and each name in it refers to the next.
pub data Failure { chain: List<Text>, reason: Reason }

Failure is Shown {
  fn text(self) -> Text { "{@chain.join(" -> ")}: {describe(@reason)}" }
}

fn describe(reason: Reason) -> Text {
  match reason {
    :missing => "not defined"
    :required(message) => if message.is_empty() { "required" } else { "required: {message}" }
    :cycle => "circular reference"
    :too_deep(limit) => "references go deeper than max_depth ({limit})"
    :too_long(limit) => "the text is longer than max_length ({limit} bytes)"
    :syntax(problem) => "{problem}"
  }
}

// Follows the links from `name`, which must have no value, until they end or come round again.
pub fn explain(outcomes: Map<Text, Outcome>, name: Str) -> Failure {
  var chain: List<Text> = [name], seen = Set<Text>(), last = name
  while not seen.has(last) {
    decreases outcomes.keys().count(key => not seen.has(key))

    seen.add(last)
    match outcomes.get(last) else return Failure { chain, reason: :missing } {
      :blocked_by(next) => last = next
      :fault(:too_deep(limit)) => return Failure { chain, reason: :too_deep(limit) }
      :fault(:too_long(limit)) => return Failure { chain, reason: :too_long(limit) }
      :fault(:syntax(problem)) => return Failure { chain, reason: :syntax(problem) }
      :fault(:required(requirement)) => {
        chain.push(requirement.name)
        return Failure { chain, reason: :required(requirement.message) }
      }
      :value(_) => panic("only a name without a value blocks a setting")
    }

    chain.push(last)
  }

  Failure { chain, reason: :cycle }
}
