// What the results of `resolve` and `resolve_layers` share: how a name is looked up.

import ./declaration { Id }
import ./failure { Trace }
import ./outcome { Outcomes }
import ./spelling { Spellings }

pub type Answers { pub readonly outcomes: Outcomes, pub readonly spellings: Spellings }
  claim failure.can_explain(@outcomes)

pub fn Answers.new(take outcomes: Outcomes, take spellings: Spellings) -> Answers {
  proved require failure.can_explain(outcomes)

  Answers { outcomes, spellings }
}

// Returns the text of a name's winner, in whichever spelling it's asked for.
// It's inlined so that a caller's `get` costs just one call.
pub inline fn Answers.get(self, name: Str) -> Str fails Trace {
  claim if @text_of(name) is some(text) { succeeds and result == text } else { fails }
  claim if fails trace { trace == failure.explain(@outcomes, @winner_of(name)) }

  standard = @spellings.standardize(name)
  if @outcomes.winners.get(standard) is some(:value(value)) { return value.text }
  fail failure.explain(@outcomes, Id { name: standard })
}

// Returns those of `names` that have no text. They have to be in their standard spellings.
pub fn Answers.failed_among(self, names: [Text]) -> List<Text> {
  names.filter(name => @outcomes.winners.get(name) is not some(:value(_)))
}

// The rest of this file defines the terms that the claims use.

pub spec fn Answers.winner_of(self, name: Str) -> Id { Id { name: @spellings.standard(name) } }

pub spec fn Answers.text_of(self, name: Str) -> Text? {
  if @outcomes.winners.get(@spellings.standard(name)) is some(:value(value)) {
    value.text
  } else {
    none
  }
}
