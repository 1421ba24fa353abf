// Finds the names that are declared more than once, for which a whole call is refused.

part proofs/duplicates

import ./layering { Layer }
import ./line
import ./spelling

// The names that were given more than once, each listed once, in sorted order. With `loose_names`,
// such a name is listed in each of the spellings that it was given in.
pub data DuplicateNames { names: List<Text> }

DuplicateNames is Shown {
  fn text(self) -> Text {
    claim line.is_one_line(result)

    line.escape_controls("declared more than once: {@names.join(", ")}")
  }
}

// The lowest layer that gives a name more than once, and those names, as in DuplicateNames.
pub data DuplicatesInLayer { label: Text, names: List<Text> }

DuplicatesInLayer is Shown {
  fn text(self) -> Text {
    claim line.is_one_line(result)

    line.escape_controls("declared more than once in [{@label}]: {@names.join(", ")}")
  }
}

pub fn refuse_duplicates(layers: [Layer], is_loose: Bool) fails DuplicatesInLayer {
  claim fails == layering.has_duplicates(layers, is_loose)
  claim if fails duplicates { duplicates.is_about(layers, is_loose) }

  for layer in layers {
    names = duplicates_in(layer, is_loose)
    if not names.is_empty() { fail DuplicatesInLayer { label: layer.label, names } }
  }
}

fn duplicates_in(layer: Layer, is_loose: Bool) -> List<Text> {
  claim result.is_empty() != layer.has_duplicates(is_loose)
  claim is_ascending(result)
    and every name: Text { result.has(name) == layer.is_duplicate(name, is_loose) }

  names = layer.settings.map(((name, _)) => name).sorted()
  proof gives_same_names(names, layer.settings, layer.outside)

  // For strict importers, whose search would be long without this step (see proofs/strict.stet).
  proof sorts_names(names, layer.settings)
  find_duplicates(names, layer.outside, is_loose)
}

pub fn find_duplicates(
  sorted_names: [Text],
  outside: Map<Text, Text>,
  is_loose: Bool,
) -> List<Text> {
  proved require never_descends(sorted_names)

  spec given = sorted_names + outside.keys()

  claim result.is_empty()
    == (sorted_names.all_distinct(name => name)
      and (every name in sorted_names { not outside.has(name) })
      and not (is_loose and spelling.has_clash(given)))
  claim is_ascending(result)
  claim every name: Text {
    result.has(name)
      == (sorted_names.count_of(name) + Int(outside.has(name)) > 1
        or (is_loose and spelling.is_clashing(name, given)))
  }

  repeats = find_repeats(sorted_names, outside)
  if not is_loose { return repeats }

  var duplicates = spelling.find_clashes(sorted_names + outside.keys())
  duplicates.extend(repeats)
  duplicates.keys().sorted()
}

// Returns the names that are given more than once in the very same spelling.
fn find_repeats(sorted_names: [Text], outside: Map<Text, Text>) -> List<Text> {
  proved require never_descends(sorted_names)

  claim result.is_empty()
    == (sorted_names.all_distinct(name => name)
      and every name in sorted_names { not outside.has(name) })
  claim is_ascending(result)
  claim every name: Text {
    result.has(name) == (sorted_names.count_of(name) + Int(outside.has(name)) > 1)
  }

  var duplicates = List<Text>()
  for at, name in sorted_names {
    // No name still to come sorts before one that's listed, so only the last can be repeated.
    invariant every other in duplicates { at > 0 and other <= sorted_names[at - 1] }

    // The list is in order,
    invariant is_ascending(duplicates)

    // and has just the repeats among the names so far.
    invariant every other: Text {
      duplicates.has(other) == (sorted_names[..at].count_of(other) + Int(outside.has(other)) > 1)
    }

    is_taken = outside.has(name) or (at > 0 and sorted_names[at - 1] == name)
    if is_taken and duplicates.last() != name { duplicates.push(name) }
  }

  duplicates
}

// The rest of this file defines the terms that the claims use.

// It gives the label of the lowest layer that has duplicates, and just that layer's duplicates.
internal spec fn DuplicatesInLayer.is_about(self, layers: [Layer], is_loose: Bool) -> Bool {
  opaque
  at = layers.find_where(layer => layer.has_duplicates(is_loose)) else return false
  @label == layers[at].label
    and is_ascending(@names)
    and every name: Text { @names.has(name) == layers[at].is_duplicate(name, is_loose) }
}

// The names are in sorted order, and none is there twice.
pub spec fn is_ascending(names: [Text]) -> Bool {
  every later in 0..names.size {
    every earlier in 0..later { names[earlier] < names[later] }
  }
}

// For strict importers, this is `is_sorted` as a spec function (see proofs/strict.stet).
spec fn never_descends(names: [Text]) -> Bool {
  every later in 0..names.size {
    every earlier in 0..later { names[earlier] <= names[later] }
  }
}
