// Placeholders as the parser gives them.

import ../../template { Piece, Placeholder }

pub fn plain(name: Str) -> Piece { :placeholder(Placeholder { name }) }

pub fn fallback(name: Str, size: Size) -> Piece {
  :placeholder(Placeholder { name, if_missing: :fallback(size) })
}

pub fn required(name: Str, message: Str) -> Piece {
  :placeholder(Placeholder { name, if_missing: :required(message) })
}
