// With `loose_names`, a name has many spellings. Each name that's declared is given a standard one
// before anything is expanded, so that from then on names can be compared byte for byte.

// The standard spellings, by the key that all the spellings of a name share. Without
// `loose_names` it's empty, and so every spelling stands for itself.
pub type Spellings { by_key: Map<List<u8>, Text> }

pub fn Spellings.new() -> Spellings { Spellings { by_key: Map() } }

pub fn Spellings.is_empty(self) -> Bool { @by_key.is_empty() }

// Makes each of `names` the standard spelling of its name, in place of any earlier one.
pub fn Spellings.prefer(edit self, names: [Text]) {
  for name in names { @by_key[key_of(name)] = name }
}

// Returns the standard spelling of `name`, or `name` itself if nobody declared it.
// It's inlined so that it costs just one test when `loose_names` is off.
pub inline fn Spellings.standardize(self, name: Str) -> Str {
  if @is_empty() { name } else { @look_up(name) }
}

fn Spellings.look_up(self, name: Str) -> Str {
  if @by_key.get(key_of(name)) is some(standard) { standard } else { name }
}

fn key_of(name: Str) -> List<u8> {
  name.bytes.map(byte => if byte is '.' | '-' { '_' } else { byte.lower_ascii() })
}

// Returns each of `names` that's another spelling of one of the others.
pub fn find_clashes(names: [Text]) -> Set<Text> {
  var spellings = Spellings(), clashes = Set<Text>()
  spellings.prefer(names)
  for name in names {
    standard = spellings.standardize(name)
    if standard != name {
      clashes.add(name)
      clashes.add(standard)
    }
  }

  clashes
}
