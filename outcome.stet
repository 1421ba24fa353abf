// What has become of each declaration, and where that's kept.

import ./declaration { Id }
import ./template { SyntaxError }

// `depth` is the longest run of placeholders that was followed to make the text. It's counted up
// from the plain text, so it doesn't depend on which setting asked first.
pub data Value { text: Text, depth: Size = 0 }

// A problem in a setting's own template, as opposed to one in a setting that it refers to.
pub type Fault = syntax(SyntaxError) | required(Requirement) | too_deep(Size) | too_long(Size)

pub data Requirement { id: Id, message: Text }

// A setting that's blocked records just the first name in its template that has no value. A chain
// is found by following these links, so a thousand settings don't each store a thousand names.
pub type Outcome =
  | value(Value)
  | blocked_by(Id)
  | fault(Fault)
  | unused  // Nothing has asked for it, so it hasn't been expanded.

// The winners are kept by name, so that looking one up doesn't copy its name into an Id.
pub data Outcomes { winners: Map<Text, Outcome> = Map(), lower: Map<Id, Outcome> = Map() }

pub fn Outcomes.find(self, id: Id) -> read Outcome? {
  claim result == @get(id)

  if id.rank == 0 { @winners.get(id.name) } else { @lower.get(id) }
}

// Where an outcome is. `find` reads the whole of a name, which may be long, so code that keeps
// coming back to one declaration looks up its `position` once, and then uses that.
pub type OutcomeSlot = winner(Int) | lower(Int)

pub fn Outcomes.position(self, id: Id) -> OutcomeSlot? {
  if id.rank == 0 {
    :winner(try @winners.position(id.name))
  } else {
    :lower(try @lower.position(id))
  }
}

pub fn Outcomes.value_at(self, slot: OutcomeSlot) -> read Outcome {
  proved require @has_slot(slot)

  match slot {
    :winner(at) => @winners.value_at(at)
    :lower(at) => @lower.value_at(at)
  }
}

pub fn Outcomes.set_at(edit self, slot: OutcomeSlot, take outcome: Outcome) {
  proved require @has_slot(slot)

  match slot {
    :winner(at) => @winners.value_at(at) = outcome
    :lower(at) => @lower.value_at(at) = outcome
  }
}

// The rest of this file defines the terms that the claims use.

// For strict importers, this is `find` as a spec function (see proofs/strict.stet).
pub spec fn Outcomes.get(self, id: Id) -> Outcome? {
  if id.rank == 0 { @winners.get(id.name) } else { @lower.get(id) }
}

pub spec fn Outcomes.has(self, id: Id) -> Bool { @get(id) is not none }

pub spec fn has_value(outcomes: Outcomes, id: Id) -> Bool { outcomes.get(id) is some(:value(_)) }

pub spec fn is_unused(outcomes: Outcomes, id: Id) -> Bool { outcomes.get(id) is some(:unused) }

pub spec fn Outcomes.has_slot(self, slot: OutcomeSlot) -> Bool {
  match slot {
    :winner(at) => 0 <= at < @winners.size
    :lower(at) => 0 <= at < @lower.size
  }
}
