// With `loose_names`, a name has many spellings. Each name that's declared is given a standard one
// before anything is expanded, so that from then on names can be compared byte for byte.

// The standard spellings, by the key that all the spellings of a name share. Without
// `loose_names` it's empty, and so every spelling stands for itself.
pub type Spellings { by_key: Map<List<u8>, Text> }
  claim every key, name in @by_key { folded(name) == key }

pub fn Spellings.new() -> Spellings { Spellings { by_key: Map() } }

// Without layers a name has just one declaration, whose spelling is the standard one.
pub fn as_declared(names: [Text], outside: Map<Text, Text>, is_loose: Bool) -> Spellings {
  claim result.is_chosen_from(names + outside.keys(), is_loose)

  var spellings = Spellings()
  if is_loose { spellings.prefer(names + outside.keys()) }
  spellings
}

pub fn Spellings.is_empty(self) -> Bool { @by_key.is_empty() }

// Makes each of `names` the standard spelling of its name, in place of any earlier one.
pub fn Spellings.prefer(edit self, names: [Text]) {
  claim every name: Text { @has_preferred(old self, names, name) }
  claim every name in names { @knows(name) }

  for done, name in names {
    invariant every other: Text { @has_preferred(old self, names[..done], other) }
    invariant every other in names[..done] { @knows(other) }

    @by_key[key_of(name)] = name
  }
}

// Returns the standard spelling of `name`, or `name` itself if nobody declared it.
// It's inlined so that it costs just one test when `loose_names` is off.
pub inline fn Spellings.standardize(self, name: Str) -> Str {
  claim result == @standard(name)

  if @is_empty() { name } else { @look_up(name) }
}

fn Spellings.look_up(self, name: Str) -> Str {
  if @by_key.get(key_of(name)) is some(standard) { standard } else { name }
}

fn key_of(name: Str) -> List<u8> {
  claim result == folded(name)

  name.bytes.map(byte => if byte is '.' | '-' { '_' } else { byte.lower_ascii() })
}

// Returns each of `names` that's another spelling of one of the others.
pub fn find_clashes(names: [Text]) -> Set<Text> {
  claim every name: Text { result.has(name) == is_clashing(name, names) }

  var spellings = Spellings(), clashes = Set<Text>()
  spellings.prefer(names)

  // Of two spellings of one name, at least one isn't the standard one that they share.
  prove every a in names {
    every b in names {
      is_same(a, b, true) == (spellings.standard(a) == spellings.standard(b))
    }
  }

  for done, name in names {
    invariant every other in clashes { is_clashing(other, names) }
    invariant every other in names[..done] {
      spellings.standard(other) == other
        or (clashes.has(other) and clashes.has(spellings.standard(other)))
    }

    standard = spellings.standardize(name)
    if standard != name {
      clashes.add(name)
      clashes.add(standard)
    }
  }

  clashes
}

// The rest of this file defines the terms that the claims use.

pub spec fn is_same(a: Text, b: Text, is_loose: Bool) -> Bool {
  a == b or (is_loose and folded(a) == folded(b))
}

pub spec fn folded(name: Text) -> [u8] {
  opaque
  name.bytes.map(byte => folded_byte(byte))
}

pub spec fn folded_byte(byte: u8) -> u8 {
  match byte {
    'A'..='Z' => byte - 'A' + 'a'
    '.' | '-' => '_'
    else => byte
  }
}

pub spec fn has_name(names: [Text], name: Text, is_loose: Bool) -> Bool {
  any other in names { is_same(other, name, is_loose) }
}

pub spec fn is_clashing(name: Text, names: [Text]) -> Bool {
  names.has(name) and any other in names { other != name and is_same(other, name, true) }
}

pub spec fn has_clash(names: [Text]) -> Bool {
  any name: Text { is_clashing(name, names) }
}

pub spec fn Spellings.knows(self, name: Text) -> Bool { @by_key.has(folded(name)) }

pub spec fn Spellings.standard(self, name: Text) -> Text {
  opaque

  claim is_same(result, name, true)

  @by_key.get(folded(name)) else name
}

// `name` stands for one of `names` if it's a spelling of any, and otherwise for what it did before.
pub spec fn Spellings.has_preferred(self, earlier: Spellings, names: [Text], name: Text) -> Bool {
  if has_name(names, name, true) {
    names.has(@standard(name))
  } else {
    @standard(name) == earlier.standard(name)
  }
}

// Each spelling of one of `names` stands for that one, and any other stands for itself.
pub spec fn Spellings.is_chosen_from(self, names: [Text], is_loose: Bool) -> Bool {
  every name: Text {
    standard = @standard(name)
    is_same(standard, name, is_loose)
      and if has_name(names, name, is_loose) { names.has(standard) } else { standard == name }
  }
}

pub proof fn standard_stays(spellings: Spellings) {
  claim every name: Text {
    spellings.standard(spellings.standard(name)) == spellings.standard(name)
  }
}
