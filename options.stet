// What a caller can choose, and the refusal for going over the total that it chose.

pub data Options {
  // The most placeholders that may be followed in a row, from a setting down to plain text.
  max_depth: Size = 64,
  // The most bytes in one setting's finished text.
  max_length: Size = 1 << 20,
  // The most bytes in the texts of all the settings that resolve, added together.
  max_total_length: Size = 64 << 20,
  // Whether an empty value counts as missing to a placeholder that has a fallback or is required.
  empty_is_missing: Bool = true,
  // Whether names match whatever the case of A to Z, and whichever of ".", "-" and "_" they have.
  loose_names: Bool = false,
}

// The texts of the settings that resolve would add up to more than this `max_total_length`.
pub data TotalTooLong { limit: Size }

TotalTooLong is Shown {
  fn text(self) -> Text {
    "the texts add up to more than max_total_length ({@limit} bytes)"
  }
}
