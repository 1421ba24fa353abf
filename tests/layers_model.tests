// Compares `resolve_layers` with a slow, plain version, which searches the layers at each
// placeholder and reuses nothing.

import placeholders {
  Layer, LayeredFailure, Link, Options, Origin, Reason, SyntaxError, TotalTooLong, resolve_layers,
}
import random
import ./support/generators {
  names, pick, random_parts, respelled, respelled_parts, shuffled, texts,
}
import ./support/plain_resolver { in_capitals, is_same }
import ./support/plain_syntax { Part, write }

// A malformed template is written as its parts and then "${".
type Declared = template(List<Part>) | malformed(List<Part>) | outside(Text)

type Stack { labels: List<Text>, layers: List<Map<Text, Declared>>, options: Options }
type Place { name: Text, layer: Int? }  // `name` is spelled as it's declared there.
type Found { text: Text = "", depth: Int = 0 }

// All that a caller can learn from one call.
type Answer = text(Text) | failure(LayeredFailure)

type Report {
  answers: List<Answer>,
  origins: List<List<Origin>>,
  settings: List<Text>,
  failed: List<Text>,
}

type Verdict = resolved(Report) | over_total(Size)

// Each name is asked for in these spellings.
const asked = names + names.map(name => name.upper_ascii().replace(".", "-"))

fn Stack.find(self, name: Text, below: Int) -> Place {
  for at in reverse 0..below {
    for other, _ in @layers[at] {
      if is_same(other, name, @options) { return Place { name: other, layer: at } }
    }
  }

  Place { name, layer: none }
}

// Each is spelled as in the highest layer that has a template for it.
fn Stack.settings(self) -> List<Text> {
  var settings = List<Text>()
  for layer in reverse @layers {
    for name, declared in layer {
      if declared is not :outside(_) and not settings.any(other => is_same(other, name, @options)) {
        settings.push(name)
      }
    }
  }

  settings.sorted()
}

fn Stack.is_setting(self, name: Text) -> Bool {
  @layers.any(
    layer => layer.any(
      (other, declared) => declared is not :outside(_) and is_same(other, name, @options)
    )
  )
}

fn Stack.is_counted(self, place: Place) -> Bool {
  at = place.layer else return false
  @layers[at][place.name] is not :outside(_)
    or (@is_setting(place.name) and place == @find(place.name, @layers.size))
}

fn Stack.failure(self, path: [Place], reason: Reason) -> LayeredFailure {
  chain = path.map(place => Link { name: place.name, label: place.layer.map(at => @labels[at]) })
  LayeredFailure { chain, reason }
}

// Returns none for a missing name. `earlier` is the declarations that led here.
fn Stack.look_up(self, place: Place, earlier: List<Place>, edit used: List<Place>) -> Found?
    fails LayeredFailure {
  at = try place.layer
  path = earlier + [place]
  if earlier.has(place) { fail @failure(path, :cycle) }

  used.push_unique(place)
  var found = Found {}
  match @layers[at][place.name] {
    :outside(text) if @is_counted(place) => @add(text, 0, path, edit found)
    :outside(text) => found.text = text
    :template(parts) => @expand(parts, path, edit found, edit used)
    :malformed(parts) =>
      fail @failure(path, :syntax(SyntaxError { mistake: :unclosed, offset: write(parts).size }))
  }

  found
}

fn Stack.expand(self, parts: [Part], path: List<Place>, edit out: Found, edit used: List<Place>)
    fails LayeredFailure {
  own = path[path.size - 1]
  for part in parts {
    name = match part {
      :text(text) => {
        @add(text, 0, path, edit out)
        continue
      }
      :plain(other) | :fallback((other, _)) | :required((other, _)) => other
    }

    place = @find(
      name,
      if is_same(name, own.name, @options) { own.layer else never } else { @layers.size },
    )
    found = @look_up(place, path, edit used)
    is_missing = found is none or (@options.empty_is_missing and found?.text == "")
    match part {
      :fallback((_, inner)) if is_missing => {
        @add("", 1 + (found?.depth else 0), path, edit out)
        @expand(inner, path, edit out, edit used)
      }
      :required((_, message)) if is_missing => fail @failure(path + [place], :required(message))
      else => {
        value = found else fail @failure(path + [place], :missing)
        @add(value.text, 1 + value.depth, path, edit out)
      }
    }
  }
}

fn Stack.add(self, text: Str, depth: Int, path: [Place], edit out: Found) fails LayeredFailure {
  out = Found { text: out.text + text, depth: max(out.depth, depth) }
  if out.depth > @options.max_depth { fail @failure(path, :too_deep(@options.max_depth)) }
  if out.text.size > @options.max_length { fail @failure(path, :too_long(@options.max_length)) }
}

fn Stack.answer(self, place: Place) -> Answer {
  var used = List<Place>()
  found = @look_up(place, [], edit used) catch problem { return :failure(problem) }
  if found is some(value) { :text(value.text) } else { :failure(@failure([place], :missing)) }
}

fn Stack.used(self) -> List<Place> {
  var used = List<Place>()
  for name in @layers.flat_map(layer => layer.keys()) {
    _ = @look_up(@find(name, @layers.size), [], edit used) catch _ {}
  }

  used
}

fn Stack.total_length(self) -> Int {
  @used()
    .sum(place => if @is_counted(place) and @answer(place) is :text(text) { text.size } else { 0 })
}

fn Stack.origins(self, name: Text, used: [Place]) -> List<Origin> {
  var origins = List<Origin>()
  for at, layer in reverse @layers {
    if layer.keys().first_where(other => is_same(other, name, @options)) is some(declared) {
      origins.push(Origin {
        label: @labels[at],
        is_used: used.has(Place { name: declared, layer: at }),
      })
    }
  }

  origins
}

fn Stack.plain_verdict(self) -> Verdict {
  if @total_length() > @options.max_total_length { return :over_total(@options.max_total_length) }

  used = @used()
  settings = @settings()
  :resolved(Report {
    answers: asked.map(name => @answer(@find(name, @layers.size))),
    origins: asked.map(name => @origins(name, used)),
    settings,
    failed: settings.filter(name => @answer(@find(name, @layers.size)) is :failure(_)),
  })
}

// Each layer's names come out in a random order.
fn Stack.written(self, edit rng: random.Rng) -> List<Layer> {
  var layers = List<Layer>()
  for at, layer in @layers {
    var settings = List<(Text, Text)>(), outside = List<(Text, Text)>()
    for name, declared in layer {
      match declared {
        :template(parts) => settings.push((name, write(parts)))
        :malformed(parts) => settings.push((name, write(parts) + `${`))
        :outside(text) => outside.push((name, text))
      }
    }

    layers.push(Layer {
      label: @labels[at],
      settings: shuffled(edit rng, settings),
      outside: Map.of_pairs(shuffled(edit rng, outside)),
    })
  }

  layers
}

fn answer(resolved: placeholders.ResolvedLayers, name: Str) -> Answer {
  :text(resolved.get(name) catch problem { return :failure(problem) })
}

fn Stack.real_verdict(self, edit rng: random.Rng) -> Verdict {
  resolved = resolve_layers(@written(edit rng), @options) catch TotalTooLong(refusal) {
    return :over_total(refusal.limit)
  }

  :resolved(Report {
    answers: asked.map(name => answer(resolved, name)),
    origins: asked.map(name => resolved.origins(name)),
    settings: resolved.names,
    failed: resolved.failed_names(),
  })
}

// Many of these name their own setting, which random parts alone would seldom do.
fn random_declared(edit rng: random.Rng, name: Text) -> Declared {
  own: Part = match rng.below(5) {
    0 => :required((name, "set it"))
    1 => :plain(name)
    2 => :fallback((pick(edit rng, names), [:plain(name)]))
    else => :fallback((name, random_parts(edit rng, 1)))
  }

  match rng.below(12) {
    0 => :malformed([own])
    1..=3 => :outside(pick(edit rng, texts))
    4..=6 => :template(random_parts(edit rng, 2))
    7 | 8 => :template([own, :text(pick(edit rng, texts))])
    else => :template(random_parts(edit rng, 1) + [own] + random_parts(edit rng, 1))
  }
}

fn random_stack(edit rng: random.Rng, height: Int) -> Stack {
  options = Options {
    max_depth: rng.below(8),
    max_length: rng.below(16),
    empty_is_missing: rng.below(2) == 0,
  }

  var stack = Stack { labels: [], layers: [], options }
  for at in 0..height {
    var layer = Map<Text, Declared>()
    for name in names {
      if rng.below(3) > 0 { layer[name] = random_declared(edit rng, name) }
    }

    stack.layers.push(layer)
    stack.labels.push(if rng.below(4) == 0 { "same" } else { "layer {at}" })
  }

  stack.limit_total(edit rng)
  stack
}

// The limit is often just enough, or just too little.
fn Stack.limit_total(edit self, edit rng: random.Rng) {
  total = @total_length()
  @options.max_total_length =
    [total, total, max(total - 1, 0), rng.below(2 * total + 1)][rng.below(4)]
}

fn Stack.respell_placeholders(edit self, edit rng: random.Rng) {
  for edit layer in @layers {
    for _, edit declared in layer {
      if edit declared is :template(parts) { parts = respelled_parts(edit rng, parts) }
      if edit declared is :malformed(parts) { parts = respelled_parts(edit rng, parts) }
    }
  }
}

// Every declaration and placeholder in it has a spelling of its own.
fn random_respelled_stack(edit rng: random.Rng, height: Int, loose_names: Bool) -> Stack {
  var stack = random_stack(edit rng, height)
  stack.options.loose_names = loose_names
  for edit layer in stack.layers {
    layer = Map.of_pairs(layer.map((name, declared) => (respelled(edit rng, name), declared)))
  }

  stack.respell_placeholders(edit rng)
  stack.limit_total(edit rng)
  stack
}

test "all that a caller is told matches the plain version, in any order within a layer" (
  seed: u32,
) {
  var rng = random.new(seed)
  for _ in 0..25 {
    height = rng.below(6)
    stack = random_stack(edit rng, height)
    expect stack.real_verdict(edit rng) == stack.plain_verdict()
  }
}

test "names in any spelling match the plain version, with loose_names on or off" (seed: u32) {
  var rng = random.new(seed)
  for round in 0..16 {
    height = rng.below(6)
    stack = random_respelled_stack(edit rng, height, loose_names: round % 4 > 0)
    expect stack.real_verdict(edit rng) == stack.plain_verdict()
  }
}

// Only a missing name has no label.
fn with_missing_names_alike(take verdict: Verdict) -> Verdict {
  if edit verdict is :resolved(report) {
    for edit each_answer in report.answers {
      if edit each_answer is :failure(problem) {
        edit link = problem.chain[problem.chain.size - 1]
        if link.label is none { link.name = in_capitals(link.name) }
      }
    }
  }

  verdict
}

test "a placeholder's spelling changes nothing but how a missing name is spelled" (seed: u32) {
  var rng = random.new(seed)
  for _ in 0..10 {
    height = rng.below(6)
    stack = random_respelled_stack(edit rng, height, loose_names: true)
    var changed = copy stack
    changed.respell_placeholders(edit rng)
    expect with_missing_names_alike(changed.real_verdict(edit rng))
      == with_missing_names_alike(stack.real_verdict(edit rng))
  }
}

test "the text of a declaration that isn't used never matters" (seed: u32) {
  var rng = random.new(seed)
  for _ in 0..10 {
    stack = random_stack(edit rng, 4)
    used = stack.used()
    var changed = copy stack
    for at, layer in stack.layers {
      for name, declared in layer {
        if used.has(Place { name, layer: at }) { continue }
        changed.layers[at][name] = match declared {
          :outside(_) => :outside(pick(edit rng, texts).repeat(rng.below(20)))
          _ if rng.below(4) == 0 => :malformed([])
          else => :template(random_parts(edit rng, 2))
        }
      }
    }

    expect changed.real_verdict(edit rng) == stack.real_verdict(edit rng)
  }
}

fn mentions(parts: [Part], name: Text) -> Bool {
  parts.any(part => match part {
    :text(_) => false
    :plain(other) | :required((other, _)) => other == name
    :fallback((other, inner)) => other == name or mentions(inner, name)
  })
}

fn expect_same_as_resolve(layer: Layer, options: Options) {
  plain = placeholders.resolve(layer.settings, layer.outside, options) catch TotalTooLong(refusal) {
    expect resolve_layers([layer], options) fails TotalTooLong(same) and same == refusal
    return
  }

  layered = resolve_layers([layer], options)
  expect layered.names == plain.names and layered.failed_names() == plain.failed_names()
  for name in names {
    match answer(layered, name) {
      :text(text) => { expect plain.get(name) == text }
      :failure(LayeredFailure { chain, reason }) => {
        unlabeled = chain.map(link => link.name)
        expect plain.get(name) fails placeholders.Failure { chain: unlabeled, reason }
      }
    }
  }
}

test "one layer gives what resolve does, unless a template names its own setting" (seed: u32) {
  var rng = random.new(seed)
  for _ in 0..25 {
    var stack = random_stack(edit rng, 1)
    stack.layers[0].retain(
      (name, declared) => not (declared is :template(parts) and mentions(parts, name))
    )
    expect_same_as_resolve(stack.written(edit rng)[0], stack.options)
  }
}
