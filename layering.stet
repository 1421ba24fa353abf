// Ranks the declarations in a list of layers, so that they can all be expanded together.

import ./declaration { Body, Id, Template }
import ./spelling { Spellings }

// `label` is only shown, and needn't differ from the other layers' labels.
pub data Layer { label: Text, settings: List<(Text, Text)> = [], outside: Map<Text, Text> = Map() }

// A layer is given by its position, since a long label mustn't be copied for each of its names.
// A name is given in its standard spelling.
pub data Ranking {
  settings: Set<Text>,  // The names for which any layer has a template.
  bodies: Map<Id, Body> = Map(),
  declaring: Map<Text, List<Int>> = Map(),  // The layers that declare each name, highest first.
  other_spellings: Map<Id, Text> = Map(),   // For the declarations that don't use the standard one.
}

// A name's standard spelling is that of its highest template, or else of its highest outside value.
pub fn choose_spellings(layers: [Layer], is_loose: Bool) -> Spellings {
  var spellings = Spellings()
  if not is_loose { return spellings }

  for layer in layers { spellings.prefer(layer.outside.keys()) }
  for layer in layers { spellings.prefer(layer.settings.map(((name, _)) => name)) }
  spellings
}

// `layers` is lowest first.
pub fn rank(layers: [Layer], spellings: Spellings) -> Ranking {
  proved require not has_duplicates(layers)

  claim result.has_bodies_of(layers) and lists_declarers(result.declaring, layers, 0)
  claim declaration.is_linked(result.bodies)

  var ranking = Ranking { settings: setting_names(layers, spellings) }
  for at in reverse 0..layers.size {
    invariant ranking.has_bodies_of(layers) and lists_declarers(ranking.declaring, layers, at)

    ranking.add_layer(layers, at, spellings)
  }

  ranking
}

fn setting_names(layers: [Layer], spellings: Spellings) -> Set<Text> {
  claim every name: Text { result.has(name) == is_setting(layers, name) }

  var names = Set<Text>()
  for layer in layers {
    spec lower = names
    for done, (name, _) in layer.settings {
      invariant every other: Text {
        names.has(other)
          == (lower.has(other) or layer.settings[..done].any(setting => setting.0 == other))
      }

      names.add(spellings.standardize(name))
    }
  }

  names
}

fn Ranking.add_layer(edit self, layers: [Layer], at: Size, spellings: Spellings) {
  proved require at < layers.size and not layers[at].has_duplicates() and @has_bodies_of(layers)

  claim @has_bodies_of(layers)
  claim every name: Text { @has_added(old self, name, at, layers[at].declares(name)) }

  layer = layers[at]
  for done, (name, source) in layer.settings {
    invariant @has_bodies_of(layers)
    invariant every other: Text {
      @has_added(old self, other, at, layer.settings[..done].any(setting => setting.0 == other))
    }

    id = @next_id(spellings.standardize(name))
    body = declaration.parse(source, Id { name: id.name, rank: id.rank + 1 })
    @add(id, name, body, at, proof_only(layers))
  }

  for name, text in layer.outside {
    invariant @has_bodies_of(layers)
    invariant every other: Text {
      @has_added(
        old self,
        other,
        at,
        layer.has_template(other) or (layer.outside.has(other) and not _rest.has(other)),
      )
    }

    // One that wins for a setting is limited and counted just as a template of plain text is.
    id = @next_id(spellings.standardize(name))
    body: Body = if id.rank == 0 and @settings.has(id.name) {
      :template(Template { pieces: [:text(text)] })
    } else {
      :outside(text)
    }

    @add(id, name, body, at, proof_only(layers))
  }
}

// Returns the id of a declaration of `name` that's just below those that have been added.
fn Ranking.next_id(self, name: Str) -> Id { Id { name, rank: @declaring.get(name)?.size else 0 } }

// `name` is spelled as the layer at `at` spells it.
fn Ranking.add(
  edit self,
  take id: Id,
  name: Text,
  take body: Body,
  at: Int,
  layers: ProofOnly<List<Layer>>,
) {
  proved require @has_bodies_of(layers) and is_body_of(body, id, layers, at)
  proved require id.rank == listed(@declaring, id.name).size

  claim @has_bodies_of(layers)
  claim every other: Text { @has_added(old self, other, at, other == id.name) }

  @declaring.get_or_insert(id.name, []).push(at)
  if name != id.name { @other_spellings[id] = name }
  @bodies.put(id, body)
}

// The rest of this file defines the terms that the claims use.

pub spec fn Layer.has_template(self, name: Text) -> Bool {
  @settings.any(setting => setting.0 == name)
}

pub spec fn Layer.declares(self, name: Text) -> Bool { @has_template(name) or @outside.has(name) }

pub spec fn Layer.count_of(self, name: Text) -> Int {
  @settings.count(setting => setting.0 == name) + Int(@outside.has(name))
}

pub spec fn Layer.has_duplicates(self) -> Bool {
  not @settings.all_distinct(setting => setting.0)
    or @settings.any(setting => @outside.has(setting.0))
}

pub spec fn has_duplicates(layers: [Layer]) -> Bool {
  any layer in layers { layer.has_duplicates() }
}

pub spec fn is_setting(layers: [Layer], name: Text) -> Bool {
  any layer in layers { layer.has_template(name) }
}

// The positions, from `lowest` up, of the layers that declare `name`. The highest is first.
pub spec fn declarers(layers: [Layer], name: Text, lowest: Int) -> [Int] {
  decreases max(layers.size - lowest, 0)

  claim every at in result { 0 <= at < layers.size and layers[at].declares(name) }

  if not 0 <= lowest < layers.size { return [] }

  higher = declarers(layers, name, lowest + 1)
  if layers[lowest].declares(name) { higher + [lowest] } else { higher }
}

pub spec fn listed(declaring: Map<Text, List<Int>>, name: Text) -> [Int] {
  if declaring.get(name) is some(positions) { positions } else { [] }
}

pub spec fn lists_declarers(declaring: Map<Text, List<Int>>, layers: [Layer], lowest: Int) -> Bool {
  every name: Text { listed(declaring, name) == declarers(layers, name, lowest) }
}

spec fn Ranking.has_added(self, earlier: Ranking, name: Text, at: Int, is_added: Bool) -> Bool {
  before = listed(earlier.declaring, name)
  listed(@declaring, name) == if is_added { before + [at] } else { before }
}

// It knows the settings, and has a body for just the declarations that it lists.
pub spec fn Ranking.has_bodies_of(self, layers: [Layer]) -> Bool {
  opaque
  (every name: Text { @settings.has(name) == is_setting(layers, name) }) and every id: Id {
    positions = listed(@declaring, id.name)
    if id.rank < positions.size {
      @bodies.get(id) is some(body) and is_body_of(body, id, layers, positions[id.rank])
    } else {
      not @bodies.has(id)
    }
  }
}

// `body` is what the layer at `at` declares for `id`.
pub spec fn is_body_of(body: Body, id: Id, layers: [Layer], at: Int) -> Bool {
  opaque
  layer = layers.get(at) else return false
  if layer.outside.get(id.name) is some(text) {
    if id.rank > 0 or not is_setting(layers, id.name) {
      return body is :outside(given) and given == text
    }

    return body is :template(plain)
      and plain.below is none
      and plain.pieces is [:text(only)]
      and only == text
  }

  (any setting in layer.settings {
    setting.0 == id.name and declaration.is_parsed(body, setting.1)
  })
    and if body is :template(parsed) {
      parsed.below is some(below) and below.name == id.name and below.rank == id.rank + 1
    }
}
