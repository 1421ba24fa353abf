// What a template means, in the README's terms. Only claims use this file, and none of it runs.

import ./declaration { Body, Id }
import ./options { Options }
import ./outcome { Fault, Outcome, Outcomes, Requirement, is_unused }
import ./template { Piece, Placeholder }

pub spec data Partial { text: List<u8>, depth: Int }
pub spec type Meaning = value(Partial) | blocked_by(Id) | fault(Fault) | unused

pub spec fn is_solution(
  outcomes: Outcomes,
  bodies: Map<Id, Body>,
  outside: Map<Text, Text>,
  options: Options,
) -> Bool {
  has_ids(outcomes, bodies, outside) and every id, body in bodies {
    if is_used(id, outcomes, bodies, options) {
      is_right(id, body, outcomes, options)
    } else {
      is_unused(outcomes, id)
    }
  }
}

// A winner is used, and so is a declaration that's reached by a used one just above it.
pub spec fn is_used(id: Id, outcomes: Outcomes, bodies: Map<Id, Body>, options: Options) -> Bool {
  if id.rank == 0 { return true }

  above = Id { name: id.name, rank: id.rank - 1 }
  not is_unused(outcomes, above)
    and bodies.get(above) is some(:template(parsed))
    and parsed.below == id
    and reaches(parsed.pieces, id, 0, Partial { text: [], depth: 0 }, outcomes, options)
}

// Each outside value is there as it was given, and every other id is a declaration's.
pub spec fn has_ids(outcomes: Outcomes, bodies: Map<Id, Body>, outside: Map<Text, Text>) -> Bool {
  every id: Id {
    if id.rank == 0 and outside.get(id.name) is some(text) {
      outcomes.get(id) is some(:value(value)) and value.text == text and value.depth == 0
    } else {
      outcomes.has(id) == bodies.has(id)
    }
  }
}

// The bytes in the texts of all the templates that resolve.
pub spec fn total_length(outcomes: Outcomes, bodies: Map<Id, Body>) -> Int {
  bodies.keys().sum(id => length_of(id, outcomes, bodies))
}

pub spec fn length_of(id: Id, outcomes: Outcomes, bodies: Map<Id, Body>) -> Int {
  if bodies.get(id) is some(:template(_)) and outcomes.get(id) is some(:value(value)) {
    value.text.size
  } else {
    0
  }
}

// However the settings are worked out, their texts add up to more than the limit.
pub spec fn is_over_total(
  bodies: Map<Id, Body>,
  outside: Map<Text, Text>,
  options: Options,
) -> Bool {
  every outcomes: Outcomes {
    if is_solution(outcomes, bodies, outside, options) {
      total_length(outcomes, bodies) > options.max_total_length
    }
  }
}

// Whether a declaration with this body has the right outcome, given all the others' outcomes.
pub spec fn is_right(id: Id, body: Body, outcomes: Outcomes, options: Options) -> Bool {
  outcomes.get(id) is some(outcome) and as_meaning(outcome) == of_body(body, outcomes, options)
}

pub spec fn of_body(body: Body, outcomes: Outcomes, options: Options) -> Meaning {
  match body {
    :template(parsed) => of_template(parsed.pieces, parsed.below, outcomes, options)
    :malformed(problem) => :fault(:syntax(problem))
    :outside(text) => :value(Partial { text: text.bytes, depth: 0 })
  }
}

pub spec fn of_template(
  pieces: [Piece],
  below: Id?,
  outcomes: Outcomes,
  options: Options,
) -> Meaning {
  of_rest(pieces, below, 0, Partial { text: [], depth: 0 }, outcomes, options)
}

// Reads on from the piece at `at`, to the end or to the first problem.
pub spec fn of_rest(
  pieces: [Piece],
  below: Id?,
  at: Int,
  done: Partial,
  outcomes: Outcomes,
  options: Options,
) -> Meaning {
  decreases max(pieces.size - at, 0)

  claim if result is :value(value) {
    done.text.size <= value.text.size <= options.max_length
      and done.depth <= value.depth <= options.max_depth
  }

  claim result is not :unused
  claim if result is :blocked_by(id) { outcomes.get(id) is not some(:value(_)) }

  if done.depth > options.max_depth { return :fault(:too_deep(options.max_depth)) }
  if done.text.size > options.max_length { return :fault(:too_long(options.max_length)) }
  if not 0 <= at < pieces.size { return :value(done) }

  Placeholder { name, if_missing } = match pieces[at] {
    :text(text) => return of_rest(pieces, below, at + 1, joined(done, text, 0), outcomes, options)
    :placeholder(placeholder) => placeholder
  }

  id = meant_by(name, below)
  match outcomes.get(id) {
    none => match if_missing {
      :report => :blocked_by(id)
      :required(message) => :fault(:required(Requirement { id, message }))
      :fallback(_) => of_rest(pieces, below, at + 1, joined(done, [], 1), outcomes, options)
    }
    some(:value(found)) => {
      is_missing = options.empty_is_missing and found.text.size == 0
      if is_missing and if_missing is :required(message) {
        return :fault(:required(Requirement { id, message }))
      }

      skipped = if not is_missing and if_missing is :fallback(size) { size } else { 0 }
      of_rest(
        pieces,
        below,
        at + 1 + skipped,
        joined(done, found.text, found.depth + 1),
        outcomes,
        options,
      )
    }
    some(:blocked_by(_) | :fault(_) | :unused) => :blocked_by(id)
  }
}

// A setting's own name means the declaration below it, and any other means its winner.
pub spec fn meant_by(name: Text, below: Id?) -> Id {
  match below {
    some(id) if id.name == name => id
    else => Id { name, rank: 0 }
  }
}

// Reading on from the piece at `at`, the template comes to its own name before any problem.
pub spec fn reaches(
  pieces: [Piece],
  below: Id,
  at: Int,
  done: Partial,
  outcomes: Outcomes,
  options: Options,
) -> Bool {
  decreases max(pieces.size - at, 0)

  if done.depth > options.max_depth or done.text.size > options.max_length { return false }
  if not 0 <= at < pieces.size { return false }

  piece = pieces[at]
  if piece is :placeholder(placeholder) and placeholder.name == below.name { return true }
  if is_problem(piece, below, outcomes, options) { return false }

  reaches(
    pieces,
    below,
    at + stride(piece, below, outcomes, options),
    with_piece(done, piece, below, outcomes),
    outcomes,
    options,
  )
}

// A placeholder is a problem if what it names has failed, or is needed and missing.
pub spec fn is_problem(piece: Piece, below: Id?, outcomes: Outcomes, options: Options) -> Bool {
  :placeholder(placeholder) = piece else return false
  match outcomes.get(meant_by(placeholder.name, below)) {
    none => placeholder.if_missing is not :fallback(_)
    some(:value(found)) =>
      options.empty_is_missing and found.text.size == 0 and placeholder.if_missing is :required(_)
    some(:blocked_by(_) | :fault(_) | :unused) => true
  }
}

// A piece that's no problem adds this to its setting's text,
pub spec fn with_piece(done: Partial, piece: Piece, below: Id?, outcomes: Outcomes) -> Partial {
  match piece {
    :text(text) => joined(done, text, 0)
    :placeholder(placeholder) => if outcomes.get(meant_by(placeholder.name, below))
        is some(:value(found)) {
      joined(done, found.text, found.depth + 1)
    } else {
      joined(done, [], 1)
    }
  }
}

// and the next piece that counts is this far on.
pub spec fn stride(piece: Piece, below: Id?, outcomes: Outcomes, options: Options) -> Int {
  if piece is :placeholder(placeholder)
      and placeholder.if_missing is :fallback(size)
      and outcomes.get(meant_by(placeholder.name, below)) is some(:value(found))
      and not (options.empty_is_missing and found.text.size == 0) {
    1 + size
  } else {
    1
  }
}

pub spec fn joined(done: Partial, text: [u8], depth: Int) -> Partial {
  Partial { text: done.text + text, depth: max(done.depth, depth) }
}

pub spec fn as_meaning(outcome: Outcome) -> Meaning {
  match outcome {
    :value(value) => :value(Partial { text: value.text.bytes, depth: value.depth })
    :blocked_by(id) => :blocked_by(id)
    :fault(fault) => :fault(fault)
    :unused => :unused
  }
}
