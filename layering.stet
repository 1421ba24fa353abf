// Ranks the declarations in a list of layers, so that they can all be expanded together.

import ./declaration { Body, Id, Template }

// `label` is only shown, and needn't differ from the other layers' labels.
pub data Layer { label: Text, settings: List<(Text, Text)> = [], outside: Map<Text, Text> = Map() }

// A layer is given by its position, since a long label mustn't be copied for each of its names.
pub data Ranking {
  bodies: Map<Id, Body> = Map(),
  declaring: Map<Text, List<Size>> = Map(),  // The layers that declare each name, highest first.
}

// Returns the names for which any layer has a template.
pub fn setting_names(layers: [Layer]) -> Set<Text> {
  var names = Set<Text>()
  for layer in layers {
    for (name, _) in layer.settings { names.add(name) }
  }

  names
}

// `layers` is lowest first, and none may declare a name twice.
pub fn rank(layers: [Layer], settings: Set<Text>) -> Ranking {
  var ranking = Ranking {}
  for at in reverse 0..layers.size { ranking.add_layer(layers, at, settings) }
  ranking
}

fn Ranking.add_layer(edit self, layers: [Layer], at: Size, settings: Set<Text>) {
  for (name, source) in layers[at].settings {
    id = @add_id(name, at)
    body = declaration.parse(source, Id { name, rank: id.rank + 1 })
    @bodies.put(id, body)
  }

  for name, text in layers[at].outside {
    id = @add_id(name, at)

    // One that wins for a setting is limited and counted just as a template of plain text is.
    is_setting = id.rank == 0 and settings.has(name)
    @bodies.put(
      id,
      if is_setting { :template(Template { pieces: [:text(text)] }) } else { :outside(text) },
    )
  }
}

// Ranks a layer's declaration of `name` below those that have been added.
fn Ranking.add_id(edit self, name: Str, layer: Size) -> Id {
  edit declaring = @declaring.get_or_insert(name, [])
  declaring.push(layer)
  Id { name, rank: declaring.size - 1 }
}
