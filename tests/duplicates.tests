// Names that are declared more than once.

import placeholders { DuplicateNames, DuplicatesInLayer, Layer, Options, resolve, resolve_layers }
import random
import ./support/generators { names, pick, random_pairs, texts }
import ./support/helpers { layer }
import ./support/plain_resolver { given_twice }

test "duplicate names are refused, even with the same template" {
  expect resolve([
    ("b", "1"),
    ("a", "1"),
    ("c", ""),
    ("b", "2"),
    ("a", "1"),
    ("b", "3"),
  ]) fails DuplicateNames { names: ["a", "b"] }

  expect resolve([("a", "1")], Map.of_pairs([("a", "1")])) fails DuplicateNames { names: ["a"] }
  expect "{DuplicateNames { names: ["a", "b"] }}" == "declared more than once: a, b"
}

test "the lowest layer with duplicates is refused, used or not, and before the total" {
  options = Options { max_total_length: each(0, 100) }
  top = layer("top", [("x", "1"), ("y", "2")], [("y", "3")])
  twice = layer("base", [("x", "a"), ("x", "b")])
  expect resolve_layers([twice, top], options) fails DuplicatesInLayer {
    label: "base",
    names: ["x"],
  }

  once = layer("base", [("x", "a")])
  expect resolve_layers([once, top], options) fails DuplicatesInLayer { label: "top", names: ["y"] }
  expect "{DuplicatesInLayer { label: "base", names: ["a", "b"] }}"
    == "declared more than once in [base]: a, b"
}

test "the duplicates are the names that were given twice, in any order of declaration" (seed: u32) {
  var rng = random.new(seed)
  for _ in 0..50 {
    settings = List.filled_by(rng.below(7), _ => (pick(edit rng, names), pick(edit rng, texts)))
    outside = Map.of_pairs(List.filled_by(rng.below(4), _ => (pick(edit rng, names), Text())))
    twice = given_twice(settings, outside, Options {})
    if twice.is_empty() {
      expect resolve(settings, outside) succeeds
    } else {
      expect resolve(settings, outside) fails DuplicateNames { names: twice }
    }
  }
}

test "the duplicates are all the spellings of the names that were given twice" (seed: u32) {
  var rng = random.new(seed)
  for _ in 0..50 {
    options = Options { loose_names: rng.below(4) > 0 }
    settings = random_pairs(edit rng, 6)
    outside = Map.of_pairs(random_pairs(edit rng, 4))
    twice = given_twice(settings, outside, options)
    if twice.is_empty() {
      expect resolve(settings, outside, options) succeeds
    } else {
      expect resolve(settings, outside, options) fails DuplicateNames { names: twice }
    }
  }
}

test "the duplicates are those of the lowest layer that has any" (seed: u32) {
  var rng = random.new(seed)
  for _ in 0..25 {
    layers = List.filled_by(3, at => Layer {
      label: "layer {at}",
      settings: List.filled_by(rng.below(4), _ => (pick(edit rng, names), pick(edit rng, texts))),
      outside: Map.of_pairs(List.filled_by(rng.below(3), _ => (pick(edit rng, names), Text()))),
    })

    twice = layers.map(layer => given_twice(layer.settings, layer.outside, Options {}))
    if twice.find_where(duplicates => not duplicates.is_empty()) is some(at) {
      expect resolve_layers(layers, Options { max_total_length: 0 }) fails DuplicatesInLayer(
        refusal
      ) and refusal == DuplicatesInLayer { label: "layer {at}", names: twice[at] }
    } else {
      expect resolve_layers(layers) succeeds
    }
  }
}

test "spellings of one name are only duplicates within a layer" (seed: u32) {
  options = Options { loose_names: true }
  var rng = random.new(seed)
  for _ in 0..25 {
    layers = List.filled_by(3, at => Layer {
      label: "layer {at}",
      settings: random_pairs(edit rng, 4),
      outside: Map.of_pairs(random_pairs(edit rng, 3)),
    })

    twice = layers.map(layer => given_twice(layer.settings, layer.outside, options))
    if twice.find_where(duplicates => not duplicates.is_empty()) is some(at) {
      expect resolve_layers(layers, options) fails DuplicatesInLayer(refusal)
        and refusal == DuplicatesInLayer { label: "layer {at}", names: twice[at] }
    } else {
      expect resolve_layers(layers, options) succeeds
    }
  }
}
