// A declaration is one template or outside value for a name, in the form that's expanded.

import ./template { Piece, SyntaxError }

// `rank` counts the declarations of the same name that are above this one, so the winner's is 0.
pub data Id { name: Text, rank: Size = 0 }

pub type Body =
  | template(Template)
  | malformed(SyntaxError)
  | outside(Text)  // It's held to no limit, and doesn't count in the total.

// `below` is what a placeholder with the setting's own name means, whether or not it's declared.
// Without layers there's no such thing, and that name means its winner, as any other does.
pub data Template { pieces: List<Piece>, below: Id? = none }

pub fn parse(source: Str, take below: Id? = none) -> Body {
  pieces = template.parse(source) catch problem { return :malformed(problem) }
  :template(Template { pieces, below })
}
