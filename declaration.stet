// A declaration is one template or outside value for a name, in the form that's expanded.

import ./spelling { Spellings }
import ./template { Piece, Placeholder, SyntaxError }

// `rank` counts the declarations of the same name that are above this one, so the winner's is 0.
pub data Id { name: Text, rank: Size = 0 }

pub type Body =
  | template(Template)
  | malformed(SyntaxError)
  | outside(Text)  // It's held to no limit, and doesn't count in the total.

// `below` is what a placeholder with the setting's own name means, whether or not it's declared.
// Without layers there's no such thing, and that name means its winner, as any other does.
pub data Template { pieces: List<Piece>, below: Id? = none }

pub fn parse(source: Str, take below: Id? = none) -> Body {
  claim is_parsed(result, source)
  claim if result is :template(parsed) { parsed.below == below }

  pieces = template.parse(source) catch problem { return :malformed(problem) }
  :template(Template { pieces, below })
}

pub fn parse_all(settings: [(Text, Text)]) -> Map<Id, Body> {
  claim result.size <= settings.size
  claim are_parsed(result, settings)

  Map.of(settings, ((name, source)) => (Id { name }, parse(source)))
}

// Gives each placeholder the standard spelling of its name, if what it means is declared. One that
// means nothing keeps its own spelling, which is how it's reported.
pub fn respell(take bodies: Map<Id, Body>, spellings: Spellings) -> Map<Id, Body> {
  claim are_respelled(result, old bodies, spellings)
  claim if is_linked(old bodies) { is_linked(result) }

  if spellings.is_empty() { return bodies }

  for slot in 0..bodies.size {
    invariant every at in 0..slot {
      is_respelled(bodies.value_at(at), (old bodies).value_at(at), old bodies, spellings)
    }

    invariant every at in slot..bodies.size { bodies.value_at(at) == (old bodies).value_at(at) }

    is_lowest = bodies.value_at(slot) is :template(Template { below: some(below), .. })
      and not bodies.has(below)
    if edit bodies.value_at(slot) is :template(parsed) { parsed.respell(spellings, is_lowest) }
  }

  bodies
}

// In a name's lowest declaration, that name means nothing.
fn Template.respell(edit self, spellings: Spellings, is_lowest: Bool) {
  claim @below == old @below
  claim @pieces == respelled(old @pieces, spellings, if is_lowest { @below } else { none })

  for edit piece in @pieces {
    if edit piece is :placeholder(placeholder) {
      standard = spellings.standardize(placeholder.name)
      if is_lowest and @below is some(below) and below.name == standard { continue }
      placeholder.name = standard
    }
  }
}

// The rest of this file defines the terms that the claims use.

pub spec fn is_parsed(body: Body, source: Str) -> Bool {
  opaque
  pieces = template.parse(source) catch problem { return body == :malformed(problem) }
  body is :template(parsed) and parsed.pieces == pieces
}

// There's a body for just these settings. Each is a winner, and extends nothing.
pub spec fn are_parsed(bodies: Map<Id, Body>, settings: [(Text, Text)]) -> Bool {
  (every setting in settings { bodies.has(Id { name: setting.0 }) }) and every id, body in bodies {
    id.rank == 0
      and (if body is :template(parsed) { parsed.below is none })
      and any setting in settings { setting.0 == id.name and is_parsed(body, setting.1) }
  }
}

// A template can only extend the declaration that's just below it.
pub spec fn is_linked(bodies: Map<Id, Body>) -> Bool {
  every id, body in bodies {
    if body is :template(parsed) and parsed.below is some(below) {
      below.name == id.name and below.rank == id.rank + 1
    }
  }
}

pub spec fn are_respelled(
  bodies: Map<Id, Body>,
  written: Map<Id, Body>,
  spellings: Spellings,
) -> Bool {
  every id: Id {
    if written.get(id) is some(original) {
      bodies.get(id) is some(body) and is_respelled(body, original, written, spellings)
    } else {
      not bodies.has(id)
    }
  }
}

// `original` is one of the `written` bodies, and only its placeholders' names have changed.
pub spec fn is_respelled(
  body: Body,
  original: Body,
  written: Map<Id, Body>,
  spellings: Spellings,
) -> Bool {
  :template(before) = original else return body == original
  missing = if before.below is some(below) and not written.has(below) { before.below } else { none }
  body is :template(after)
    and after.below == before.below
    and after.pieces == respelled(before.pieces, spellings, missing)
}

// `missing` is the declaration that the template would extend, if there's no such thing.
pub spec fn respelled(pieces: [Piece], spellings: Spellings, missing: Id?) -> [Piece] {
  pieces.map(piece => respelled_piece(piece, spellings, missing))
}

pub spec fn respelled_piece(piece: Piece, spellings: Spellings, missing: Id?) -> Piece {
  :placeholder(placeholder) = piece else return piece
  name = spellings.standard(placeholder.name)
  if missing is some(id) and id.name == name { return piece }

  :placeholder(Placeholder { ..placeholder, name })
}
