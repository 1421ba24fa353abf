// Why the standard spellings depend only on which names are declared, and not on their order.

part of proved

spec fn agree(a: Spellings, b: Spellings) -> Bool {
  every name: Text { a.standard(name) == b.standard(name) }
}

spec fn has_same_spellings(a: Layer, b: Layer) -> Bool {
  every name: Text {
    names_of(a.settings).has(name) == names_of(b.settings).has(name)
      and a.outside.has(name) == b.outside.has(name)
  }
}

spec fn are_spelled_alike(a: [Layer], b: [Layer]) -> Bool {
  a.size == b.size and every at in 0..a.size { has_same_spellings(a[at], b[at]) }
}

proof fn ignores_order(a: [Text], b: [Text]) {
  require every name: Text { a.has(name) == b.has(name) }

  claim every name: Text { is_clashing(name, a) == is_clashing(name, b) }
  claim has_clash(a) == has_clash(b)
  claim every name: Text {
    every is_loose: Bool { has_name(a, name, is_loose) == has_name(b, name, is_loose) }
  }
}

proof fn same_choice(a: Spellings, b: Spellings, names: [Text], is_loose: Bool) {
  require a.is_chosen_from(names, is_loose) and b.is_chosen_from(names, is_loose)
  require not (is_loose and has_clash(names))

  claim agree(a, b) and every name in names { a.standard(name) == name }
}

// `one` and `other` each pair a spelling of the same name with its standard one, in `a` and in `b`.
spec fn are_one_name(one: (Text, Text), other: (Text, Text), a: [Layer], b: [Layer]) -> Bool {
  are_spelled_alike(a, b)
    and not layering.has_duplicates(a, true)
    and is_same(one.0, other.0, true)
    and is_same(one.0, one.1, true)
    and is_same(other.0, other.1, true)
}

proof fn same_highest_outside(
  one: (Text, Text),
  other: (Text, Text),
  a: [Layer],
  b: [Layer],
  count: Int,
) {
  require are_one_name(one, other, a, b) and 0 <= count <= a.size
  require layering.is_highest_outside(one.1, one.0, a, count, true)
    and layering.is_highest_outside(other.1, other.0, b, count, true)
  require one.0 == other.0 or any at in 0..count { has_name(a[at].outside.keys(), one.0, true) }
  decreases count

  claim one.1 == other.1

  if count == 0 { return }

  layer = a[count - 1]
  ignores_order(layer.outside.keys(), b[count - 1].outside.keys())
  if has_name(layer.outside.keys(), one.0, true) {
    prove layer.names().has(one.1) and layer.names().has(other.1)
    prove not is_clashing(one.1, layer.names())
  } else {
    same_highest_outside(one, other, a, b, count - 1)
  }
}

proof fn same_highest(one: (Text, Text), other: (Text, Text), a: [Layer], b: [Layer], count: Int) {
  require are_one_name(one, other, a, b) and 0 <= count <= a.size
  require layering.is_highest(one.1, one.0, a, count, true)
    and layering.is_highest(other.1, other.0, b, count, true)
  require one.0 == other.0
    or (any at in 0..a.size { has_name(a[at].outside.keys(), one.0, true) })
    or any at in 0..count { has_name(names_of(a[at].settings), one.0, true) }
  decreases count

  claim one.1 == other.1

  if count == 0 {
    same_highest_outside(one, other, a, b, a.size)
    return
  }

  layer = a[count - 1]
  if has_name(names_of(layer.settings), one.0, true) {
    prove layer.names().has(one.1) and layer.names().has(other.1)
    prove not is_clashing(one.1, layer.names())
  } else {
    same_highest(one, other, a, b, count - 1)
  }
}

proof fn finds_highest(
  standard: Text,
  name: Text,
  layers: [Layer],
  at: Int,
  count: Int,
  is_loose: Bool,
) {
  require 0 <= at < count <= layers.size and names_of(layers[at].settings).has(name)
  require every higher in at + 1..count {
    not has_name(names_of(layers[higher].settings), name, is_loose)
  }

  require layering.is_highest(standard, name, layers, count, is_loose)
  decreases count

  claim names_of(layers[at].settings).has(standard)

  if at < count - 1 {
    finds_highest(standard, name, layers, at, count - 1, is_loose)
  }
}

proof fn same_standard(
  first: Spellings,
  second: Spellings,
  a: [Layer],
  b: [Layer],
  is_loose: Bool,
) {
  require are_spelled_alike(a, b) and not layering.has_duplicates(a, is_loose)
  require layering.are_standard(first, a, is_loose) and layering.are_standard(second, b, is_loose)

  claim every name: Text { first.standard(name) == second.standard(name) } by {
    if is_loose {
      same_highest((name, first.standard(name)), (name, second.standard(name)), a, b, a.size)
    }
  }
}

// All the spellings of a name that's declared have the same standard one.
proof fn shares_standard(
  spellings: Spellings,
  layers: [Layer],
  at: Int,
  name: Text,
  other: Text,
  is_loose: Bool,
) {
  require layering.are_standard(spellings, layers, is_loose)
    and not layering.has_duplicates(layers, is_loose)
  require 0 <= at < layers.size and layers[at].names().has(name)

  claim is_same(name, other, is_loose) == (spellings.standard(name) == spellings.standard(other))

  if is_loose and is_same(name, other, true) {
    same_highest(
      (name, spellings.standard(name)),
      (other, spellings.standard(other)),
      layers,
      layers,
      layers.size,
    )
  }
}

// So comparing standard spellings finds just the declarations of the same name.
proof fn matches_by_standard(spellings: Spellings, layers: [Layer], name: Text, is_loose: Bool) {
  require layering.are_standard(spellings, layers, is_loose)
    and not layering.has_duplicates(layers, is_loose)

  claim every at, layer in layers {
    layer.declares(spellings.standard(name), spellings) == has_name(layer.names(), name, is_loose)
      and layer.has_template(spellings.standard(name), spellings)
        == has_name(names_of(layer.settings), name, is_loose)
  } by {
    prove every given in layer.names() {
      is_same(given, name, is_loose) == (spellings.standard(given) == spellings.standard(name))
    } by {
      shares_standard(spellings, layers, at, given, name, is_loose)
    }
  }
}

proof fn respells_as_well(
  bodies: Map<Id, Body>,
  written: Map<Id, Body>,
  a: Spellings,
  b: Spellings,
) {
  require agree(a, b) and declaration.are_respelled(bodies, written, a)

  claim declaration.are_respelled(bodies, written, b)
}

proof fn respells_alike(
  one: Map<Id, Body>,
  other: Map<Id, Body>,
  a: Map<Id, Body>,
  b: Map<Id, Body>,
  a_spellings: Spellings,
  b_spellings: Spellings,
) {
  require agree(a_spellings, b_spellings) and every id: Id { a.has(id) == b.has(id) }
  require declaration.are_respelled(one, a, a_spellings)
    and declaration.are_respelled(other, b, b_spellings)

  claim every id: Id {
    one.has(id) == other.has(id) and if a.get(id) == b.get(id) { one.get(id) == other.get(id) }
  }
}
