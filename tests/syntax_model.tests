// Compares how the package reads any text, well formed or not, with the plain version.

import placeholders
import random
import ./support/generators { fragments, pick, random_parts }
import ./support/plain_resolver { plain_answer, real_answer }
import ./support/plain_syntax { write }

fn expect_same_reading(text: Str) {
  outside = Map<Text, Text>.of_pairs([("a", "A")])
  resolved = placeholders.resolve([("it", text)], outside)

  // The text is on both sides so that a failure shows it.
  expect (text, real_answer(resolved, "it")) == (text, plain_answer(text, outside))
}

fn try_every_ending(start: Str, fragments_left: Int) {
  expect_same_reading(start)
  if fragments_left == 0 { return }
  for fragment in fragments { try_every_ending("{start}{fragment}", fragments_left - 1) }
}

test "every short template is read as the plain version reads it, well formed or not" {
  try_every_ending("", 4)
}

test "long templates are read as the plain version reads them, well formed or not" (seed: u32) {
  var rng = random.new(seed)
  for _ in 0..50 {
    // Fragments alone are seldom well formed, so most of these are one slip away from that.
    var chars =
      write(random_parts(edit rng, 3) + random_parts(edit rng, 3)).char_list().map(c => "{c}")
    for _ in 0..rng.below(3) {
      at = rng.below(chars.size + 1)
      if at < chars.size and rng.below(2) == 0 {
        chars.remove(at)
      } else {
        chars.insert(at, pick(edit rng, fragments))
      }
    }

    expect_same_reading(chars.join(""))
  }
}
