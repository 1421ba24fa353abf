// A declaration is one template or outside value for a name, in the form that's expanded.

import ./template { Piece, SyntaxError }

// `rank` counts the declarations of the same name that are above this one, so the winner's is 0.
pub data Id { name: Text, rank: Size = 0 }

pub type Body =
  | template(Template)
  | malformed(SyntaxError)
  | outside(Text)  // It's held to no limit, and doesn't count in the total.

pub data Template { pieces: List<Piece> }

pub fn parse(source: Str) -> Body {
  pieces = template.parse(source) catch problem { return :malformed(problem) }
  :template(Template { pieces })
}
