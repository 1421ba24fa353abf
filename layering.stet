// Ranks the declarations in a list of layers, so that they can all be expanded together.

import ./declaration { Body, Id, Template }
import ./spelling { Spellings, has_name }

// `label` is only shown, and needn't differ from the other layers' labels.
pub data Layer { label: Text, settings: List<(Text, Text)> = [], outside: Map<Text, Text> = Map() }

// A layer is given by its position, since a long label mustn't be copied for each of its names.
// A name is given in its standard spelling.
pub data Ranking {
  settings: Set<Text>,  // The names for which any layer has a template.
  bodies: Map<Id, Body> = Map(),
  declaring: Map<Text, List<Int>> = Map(),  // The layers that declare each name, highest first.
  other_spellings: Map<Id, Text> = Map(),   // For the declarations that don't use the standard one.
}

// A name's standard spelling is that of its highest template, or else of its highest outside value.
pub fn highest_spellings(layers: [Layer], is_loose: Bool) -> Spellings {
  claim are_standard(result, layers, is_loose)

  var spellings = Spellings()
  if not is_loose { return spellings }

  for done, layer in layers {
    invariant every name: Text {
      is_highest_outside(spellings.standard(name), name, layers, done, true)
    }

    spellings.prefer(layer.outside.keys())
  }

  for done, layer in layers {
    invariant every name: Text {
      is_highest(spellings.standard(name), name, layers, done, true)
    }

    spellings.prefer(layer.settings.map(((name, _)) => name))
  }

  spellings
}

// `layers` is lowest first.
pub fn rank(layers: [Layer], spellings: Spellings) -> Ranking {
  proved require every layer in layers { layer.declares_once(spellings) }

  claim result.has_bodies_of(layers, spellings)
    and lists_declarers(result.declaring, layers, spellings, 0)
  claim declaration.is_linked(result.bodies)

  var ranking = Ranking { settings: setting_names(layers, spellings) }
  for at in reverse 0..layers.size {
    invariant ranking.has_bodies_of(layers, spellings)
      and lists_declarers(ranking.declaring, layers, spellings, at)

    ranking.add_layer(layers, at, spellings)
  }

  ranking
}

fn setting_names(layers: [Layer], spellings: Spellings) -> Set<Text> {
  claim every name: Text { result.has(name) == is_setting(layers, spellings, name) }

  var names = Set<Text>()
  for layer in layers {
    spec lower = names
    for done, (name, _) in layer.settings {
      invariant every other: Text {
        names.has(other)
          == (lower.has(other)
            or layer.settings[..done].any(setting => spellings.standard(setting.0) == other))
      }

      names.add(spellings.standardize(name))
    }
  }

  names
}

fn Ranking.add_layer(edit self, layers: [Layer], at: Size, spellings: Spellings) {
  proved require at < layers.size and layers[at].declares_once(spellings)

  // For strict importers, this is in the claim's `if` and not required (see proofs/strict.stet).
  spec had_right_bodies = (old self).has_bodies_of(layers, spellings)

  claim if had_right_bodies { @has_bodies_of(layers, spellings) }
  claim every name: Text {
    @has_added(old self, name, at, layers[at].declares(name, spellings))
  }

  layer = layers[at]
  for done, (name, source) in layer.settings {
    // Each template that's added has the right body.
    invariant if had_right_bodies { @has_bodies_of(layers, spellings) }
    invariant every other: Text {
      @has_added(
        old self,
        other,
        at,
        layer.settings[..done].any(setting => spellings.standard(setting.0) == other),
      )
    }

    id = @next_id(spellings.standardize(name))
    body = declaration.parse(source, Id { name: id.name, rank: id.rank + 1 })
    @add(id, name, body, at, proof_only(layers), proof_only(spellings))
  }

  for name, text in layer.outside {
    // The bodies stay right, as they did for the templates.
    invariant if had_right_bodies { @has_bodies_of(layers, spellings) }
    invariant every other: Text {
      @has_added(
        old self,
        other,
        at,
        layer.has_template(other, spellings) or any given, _ in layer.outside {
          not _rest.has(given) and spellings.standard(given) == other
        },
      )
    }

    // One that wins for a setting is limited and counted just as a template of plain text is.
    id = @next_id(spellings.standardize(name))
    body: Body = if id.rank == 0 and @settings.has(id.name) {
      :template(Template { pieces: [:text(text)] })
    } else {
      :outside(text)
    }

    @add(id, name, body, at, proof_only(layers), proof_only(spellings))
  }
}

// Returns the id of a declaration of `name` that's just below those that have been added.
fn Ranking.next_id(self, name: Str) -> Id { Id { name, rank: @declaring.get(name)?.size else 0 } }

// `name` is spelled as the layer at `at` spells it.
fn Ranking.add(
  edit self,
  take id: Id,
  name: Text,
  take body: Body,
  at: Int,
  layers: ProofOnly<List<Layer>>,
  spellings: ProofOnly<Spellings>,
) {
  proved require id.rank == listed(@declaring, id.name).size

  // For strict importers, these two conditions aren't required (see proofs/strict.stet).
  claim if (old self).has_bodies_of(layers, spellings)
      and is_body_of(body, id, name, layers, spellings, at) {
    @has_bodies_of(layers, spellings)
  }

  claim every other: Text { @has_added(old self, other, at, other == id.name) }

  @declaring.get_or_insert(id.name, []).push(at)
  if name != id.name { @other_spellings[id] = name }
  @bodies.put(id, body)
}

// The rest of this file defines the terms that the claims use. Layer is exported with its `pub`
// methods, so its terms are only `internal`.

pub spec fn names_of(settings: [(Text, Text)]) -> [Text] {
  claim every name: Text {
    result.has(name) == settings.any(setting => setting.0 == name)
  }

  settings.map(setting => setting.0)
}

// The names of all the declarations, as they're spelled.
pub spec fn given_names(settings: [(Text, Text)], outside: Map<Text, Text>) -> [Text] {
  opaque

  claim every name: Text {
    result.has(name) == (settings.any(setting => setting.0 == name) or outside.has(name))
  }

  names_of(settings) + outside.keys()
}

internal spec fn Layer.names(self) -> [Text] { given_names(@settings, @outside) }

internal spec fn Layer.count_of(self, name: Text) -> Int {
  @settings.count(setting => setting.0 == name) + Int(@outside.has(name))
}

internal spec fn Layer.is_duplicate(self, name: Text, is_loose: Bool) -> Bool {
  @count_of(name) > 1 or (is_loose and spelling.is_clashing(name, @names()))
}

internal spec fn Layer.has_repeats(self) -> Bool {
  not @settings.all_distinct(setting => setting.0)
    or @settings.any(setting => @outside.has(setting.0))
}

internal spec fn Layer.has_duplicates(self, is_loose: Bool) -> Bool {
  @has_repeats() or (is_loose and spelling.has_clash(@names()))
}

pub spec fn has_duplicates(layers: [Layer], is_loose: Bool) -> Bool {
  any layer in layers { layer.has_duplicates(is_loose) }
}

pub spec fn are_standard(spellings: Spellings, layers: [Layer], is_loose: Bool) -> Bool {
  every name: Text {
    spelling.is_same(spellings.standard(name), name, is_loose)
      and is_highest(spellings.standard(name), name, layers, layers.size, is_loose)
  }
}

// `standard` is a template's name in the highest of the first `count` layers with one for `name`.
// If none has, it's up to the outside values.
pub spec fn is_highest(
  standard: Text,
  name: Text,
  layers: [Layer],
  count: Int,
  is_loose: Bool,
) -> Bool {
  decreases max(count, 0)

  if not 0 < count <= layers.size {
    return is_highest_outside(standard, name, layers, layers.size, is_loose)
  }

  names = names_of(layers[count - 1].settings)
  if has_name(names, name, is_loose) { return names.has(standard) }

  is_highest(standard, name, layers, count - 1, is_loose)
}

// The same for outside values. A name that nobody has declared stands for itself.
pub spec fn is_highest_outside(
  standard: Text,
  name: Text,
  layers: [Layer],
  count: Int,
  is_loose: Bool,
) -> Bool {
  decreases max(count, 0)

  if not 0 < count <= layers.size { return standard == name }

  names = layers[count - 1].outside.keys()
  if has_name(names, name, is_loose) { return names.has(standard) }

  is_highest_outside(standard, name, layers, count - 1, is_loose)
}

// From here on, a `name` is a standard spelling unless it says otherwise.

internal spec fn Layer.has_template(self, name: Text, spellings: Spellings) -> Bool {
  @settings.any(setting => spellings.standard(setting.0) == name)
}

internal spec fn Layer.declares(self, name: Text, spellings: Spellings) -> Bool {
  @has_template(name, spellings) or any given, _ in @outside { spellings.standard(given) == name }
}

// It declares a name in exactly this spelling. For strict importers, this is `@names().has(name)`
// without the call of `keys` (see proofs/strict.stet).
internal spec fn Layer.spells(self, name: Text) -> Bool {
  @settings.any(setting => setting.0 == name) or @outside.has(name)
}

// No two of its declarations have the same standard spelling.
internal spec fn Layer.declares_once(self, spellings: Spellings) -> Bool {
  not @has_repeats() and every a: Text, b: Text {
    if @spells(a) and @spells(b) and spellings.standard(a) == spellings.standard(b) { a == b }
  }
}

pub proof fn each_declares_once(layers: [Layer], spellings: Spellings, is_loose: Bool) {
  require are_standard(spellings, layers, is_loose) and not has_duplicates(layers, is_loose)

  claim every layer in layers { layer.declares_once(spellings) } by {
    // `declares_once` speaks of the one, and `has_duplicates` of the other.
    prove every name: Text { layer.spells(name) == layer.names().has(name) }
  }
}

pub spec fn is_setting(layers: [Layer], spellings: Spellings, name: Text) -> Bool {
  any layer in layers { layer.has_template(name, spellings) }
}

// A declaration's own spelling.
pub spec fn spelled(other_spellings: Map<Id, Text>, id: Id) -> Text {
  other_spellings.get(id) else id.name
}

// The positions, from `lowest` up, of the layers that declare `name`. The highest is first.
pub spec fn declarers(layers: [Layer], spellings: Spellings, name: Text, lowest: Int) -> [Int] {
  decreases max(layers.size - lowest, 0)

  claim every at in result {
    0 <= at < layers.size and layers[at].declares(name, spellings)
  }

  if not 0 <= lowest < layers.size { return [] }

  higher = declarers(layers, spellings, name, lowest + 1)
  if layers[lowest].declares(name, spellings) { higher + [lowest] } else { higher }
}

pub spec fn listed(declaring: Map<Text, List<Int>>, name: Text) -> [Int] {
  if declaring.get(name) is some(positions) { positions } else { [] }
}

pub spec fn lists_declarers(
  declaring: Map<Text, List<Int>>,
  layers: [Layer],
  spellings: Spellings,
  lowest: Int,
) -> Bool {
  every name: Text {
    listed(declaring, name) == declarers(layers, spellings, name, lowest)
  }
}

spec fn Ranking.has_added(self, earlier: Ranking, name: Text, at: Int, is_added: Bool) -> Bool {
  before = listed(earlier.declaring, name)
  listed(@declaring, name) == if is_added { before + [at] } else { before }
}

// It knows the settings, and has a body for just the declarations that it lists.
pub spec fn Ranking.has_bodies_of(self, layers: [Layer], spellings: Spellings) -> Bool {
  opaque
  (every name: Text { @settings.has(name) == is_setting(layers, spellings, name) })
    and every id: Id {
      positions = listed(@declaring, id.name)
      if id.rank < positions.size {
        @bodies.get(id) is some(body)
          and is_body_of(
            body,
            id,
            spelled(@other_spellings, id),
            layers,
            spellings,
            positions[id.rank],
          )
      } else {
        not @bodies.has(id) and not @other_spellings.has(id)
      }
    }
}

// `body` is what the layer at `at` declares for `id`, under the spelling `name`.
pub spec fn is_body_of(
  body: Body,
  id: Id,
  name: Text,
  layers: [Layer],
  spellings: Spellings,
  at: Int,
) -> Bool {
  opaque
  layer = layers.get(at) else return false
  if spellings.standard(name) != id.name { return false }
  if layer.outside.get(name) is some(text) {
    if id.rank > 0 or not is_setting(layers, spellings, id.name) {
      return body is :outside(given) and given == text
    }

    return body is :template(plain)
      and plain.below is none
      and plain.pieces is [:text(only)]
      and only == text
  }

  (any setting in layer.settings { setting.0 == name and declaration.is_parsed(body, setting.1) })
    and if body is :template(parsed) {
      parsed.below is some(below) and below.name == id.name and below.rank == id.rank + 1
    }
}
