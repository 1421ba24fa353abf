// Random names, templates and settings.

import placeholders { Options }
import random
import ./plain_resolver { World }
import ./plain_syntax { Part }

// There are few names, so that settings often share one, or form a cycle.
pub const names: List<Text> = ["a", "b", "c", "d..x", "d.x", "dx", "é"]
pub const texts: List<Text> = ["", "", "x", "ßy", "$", "}", `{`, `${a}`, ":-"]

pub fn pick(edit rng: random.Rng, choices: [Text]) -> Text { choices[rng.below(choices.size)] }

pub fn random_parts(edit rng: random.Rng, nesting: Int) -> List<Part> {
  var parts = List<Part>()
  for _ in 0..rng.below(3) {
    name = pick(edit rng, names)
    text = pick(edit rng, texts)
    parts.push(match rng.below(8) {
      0 | 1 => :plain(name)
      2 | 3 if nesting > 0 => :fallback((name, random_parts(edit rng, nesting - 1)))
      4 => :required((name, text))
      else => :text(text)
    })
  }

  parts
}

// Returns a random spelling of one of `names`.
pub fn respelled(edit rng: random.Rng, name: Str) -> Text {
  var spelling = ""
  for c in name.chars {
    choices: List<Text> = if c is '.' | '-' | '_' {
      [".", "-", "_"]
    } else {
      ["{c}".lower_ascii(), "{c}".upper_ascii()]
    }

    spelling += pick(edit rng, choices)
  }

  spelling
}

pub fn respelled_parts(edit rng: random.Rng, parts: [Part]) -> List<Part> {
  parts.map(part => match part {
    :text(_) => part
    :plain(name) => Part.plain(respelled(edit rng, name))
    :fallback((name, inner)) =>
      Part.fallback((respelled(edit rng, name), respelled_parts(edit rng, inner)))
    :required((name, message)) => Part.required((respelled(edit rng, name), message))
  })
}

pub fn random_world(edit rng: random.Rng) -> World {
  options = Options {
    max_depth: rng.below(6),
    max_length: rng.below(16),
    empty_is_missing: rng.below(2) == 0,
  }

  var world = World { settings: [], outside: Map(), options }
  for name in names {
    match rng.below(7) {
      0 => {}
      1 => world.outside[name] = pick(edit rng, texts)
      else => world.settings.push((name, random_parts(edit rng, 3)))
    }
  }

  world
}

pub fn shuffled(edit rng: random.Rng, take pairs: List<(Text, Text)>) -> List<(Text, Text)> {
  rng.shuffle(edit pairs)
  pairs
}

// Returns fewer than `limit` declarations of plain text, whose names are in any spelling.
pub fn random_pairs(edit rng: random.Rng, limit: Int) -> List<(Text, Text)> {
  List.filled_by(rng.below(limit), _ => {
    name = pick(edit rng, names)
    (respelled(edit rng, name), "x")
  })
}

// Of the names here, only "a" has a value.
pub const fragments: List<Text> = [
  "$",
  `{`,
  "}",
  ":",
  "-",
  "?",
  "a",
  "é",
  " ",
  "\n",
  "\u{a0}",
  `${`,
  `${a`,
  `${a:-`,
  `${b:-`,
  `${b:?`,
  `{${:}}`,
  `${:}}`,
  `${:(}`,
  `${:)}`,
]

pub fn random_fragments(edit rng: random.Rng, most: Int) -> Text {
  List.filled_by(rng.below(most + 1), _ => pick(edit rng, fragments)).join("")
}
