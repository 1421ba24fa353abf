// What a template means, in the README's terms. Only claims use this file, and none of it runs.

import ./expansion { Fault, Options, Outcome, Requirement }
import ./template { Piece, Placeholder }

pub spec data Partial { text: List<u8>, depth: Int }
pub spec type Meaning = value(Partial) | blocked_by(Text) | fault(Fault)

pub spec fn is_solution(
  outcomes: Map<Text, Outcome>,
  settings: [(Text, Text)],
  outside: Map<Text, Text>,
  options: Options,
) -> Bool {
  has_names(outcomes, settings, outside)
    and every setting in settings { is_right(setting.0, setting.1, outcomes, options) }
}

// Each outside value is there as it was given, and every other name is a setting's.
pub spec fn has_names(
  outcomes: Map<Text, Outcome>,
  settings: [(Text, Text)],
  outside: Map<Text, Text>,
) -> Bool {
  (every name, text in outside {
    outcomes.get(name) is some(:value(value)) and value.text == text and value.depth == 0
  })
    and every name, _ in outcomes {
      outside.has(name) or any setting in settings { setting.0 == name }
    }
}

// The bytes in the texts of all the settings that resolve.
pub spec fn total_length(outcomes: Map<Text, Outcome>, settings: [(Text, Text)]) -> Int {
  settings.sum(setting => length_of(outcomes, setting.0))
}

pub spec fn length_of(outcomes: Map<Text, Outcome>, name: Text) -> Int {
  if outcomes.get(name) is some(:value(value)) { value.text.size } else { 0 }
}

// However the settings are worked out, their texts add up to more than the limit.
pub spec fn is_over_total(
  settings: [(Text, Text)],
  outside: Map<Text, Text>,
  options: Options,
) -> Bool {
  every outcomes: Map<Text, Outcome> {
    if is_solution(outcomes, settings, outside, options) {
      total_length(outcomes, settings) > options.max_total_length
    }
  }
}

// Whether a setting with this template has the right outcome, given all the others' outcomes.
pub spec fn is_right(
  name: Text,
  source: Str,
  outcomes: Map<Text, Outcome>,
  options: Options,
) -> Bool {
  outcome = outcomes.get(name) else return false
  pieces = template.parse(source) catch problem { return outcome == :fault(:syntax(problem)) }
  as_meaning(outcome) == of_template(pieces, outcomes, options)
}

pub spec fn of_template(
  pieces: [Piece],
  outcomes: Map<Text, Outcome>,
  options: Options,
) -> Meaning {
  of_rest(pieces, 0, Partial { text: [], depth: 0 }, outcomes, options)
}

// Reads on from the piece at `at`, to the end or to the first problem.
pub spec fn of_rest(
  pieces: [Piece],
  at: Int,
  done: Partial,
  outcomes: Map<Text, Outcome>,
  options: Options,
) -> Meaning {
  decreases max(pieces.size - at, 0)

  claim if result is :value(value) {
    done.text.size <= value.text.size <= options.max_length
      and done.depth <= value.depth <= options.max_depth
  }

  claim if result is :blocked_by(name) { outcomes.get(name) is not some(:value(_)) }

  if done.depth > options.max_depth { return :fault(:too_deep(options.max_depth)) }
  if done.text.size > options.max_length { return :fault(:too_long(options.max_length)) }
  if not 0 <= at < pieces.size { return :value(done) }

  match pieces[at] {
    :text(text) => of_rest(pieces, at + 1, joined(done, text, 0), outcomes, options)
    :placeholder(Placeholder { name, if_missing }) => match outcomes.get(name) {
      none => match if_missing {
        :report => :blocked_by(name)
        :required(message) => :fault(:required(Requirement { name, message }))
        :fallback(_) => of_rest(pieces, at + 1, joined(done, [], 1), outcomes, options)
      }
      some(:value(found)) => {
        is_missing = options.empty_is_missing and found.text.size == 0
        if is_missing and if_missing is :required(message) {
          return :fault(:required(Requirement { name, message }))
        }

        unused = if not is_missing and if_missing is :fallback(size) { size } else { 0 }
        of_rest(
          pieces,
          at + 1 + unused,
          joined(done, found.text, found.depth + 1),
          outcomes,
          options,
        )
      }
      some(:blocked_by(_) | :fault(_)) => :blocked_by(name)
    }
  }
}

pub spec fn joined(done: Partial, text: [u8], depth: Int) -> Partial {
  Partial { text: done.text + text, depth: max(done.depth, depth) }
}

pub spec fn as_meaning(outcome: Outcome) -> Meaning {
  match outcome {
    :value(value) => :value(Partial { text: value.text.bytes, depth: value.depth })
    :blocked_by(name) => :blocked_by(name)
    :fault(fault) => :fault(fault)
  }
}
