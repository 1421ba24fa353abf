// How much memory a call takes.

import placeholders { TotalTooLong, resolve, resolve_layers }
import random
import sim
import ./support/generators { random_world }
import ./support/helpers { copies_of_a_megabyte, layer }
import ./support/plain_resolver { World }
import ./support/plain_syntax { write }

// Each of these has a megabyte in hand when it meets its problem, and so do those waiting for it.
test "settings that fail don't use up memory with text that nobody will get" {
  var settings = List.filled_by(100, n => ("s{n}", "$\{big}$\{s{n + 1}}"))
  settings.push(("s100", each("too long", `${s0}`, `${gone}`)))
  outside = Map<Text, Text>.of_pairs([("big", "x".repeat(1 << 20))])
  used = sim.bytes_allocated(() => { expect resolve(settings, outside).get("s0") fails _ })
  expect used < 5 << 20
}

test "a finished text takes little more memory than its length" {
  outside = Map<Text, Text>.of_pairs([("part", "x".repeat(100_000))])
  settings = List<(Text, Text)>.filled_by(10, n => ("s{n}", `${part}${part}!`))
  expect sim.bytes_allocated(() => { _ = resolve(settings, outside) }) < 2_200_000
}

test "a few kilobytes of valid settings can't fill the memory" {
  settings = copies_of_a_megabyte(2000)
  used = sim.bytes_allocated(() => {
    expect resolve(settings) fails TotalTooLong { limit: 67_108_864 }
  })

  // It may build 64 MiB of text, and it needs a little for its own records.
  expect used < 66 << 20
}

test "no text is built for a declaration that isn't used" {
  var layers = List.filled(100, layer("lower", [("a", `${big}`)]))
  layers.push(layer("top", [("a", "x")], [("big", "x".repeat(1 << 20))]))
  expect sim.bytes_allocated(() => { expect resolve_layers(layers).get("a") == "x" }) < 3 << 20
}

test "a long label isn't copied for each of its names" {
  layers = [layer("x".repeat(1 << 20), List.filled_by(100, n => ("s{n}", "$\{gone{n}}")))]
  expect sim.bytes_allocated(() => { _ = resolve_layers(layers) }) < 2 << 20
}

fn bytes_allocated(world: World, settings: [(Text, Text)]) -> Int {
  sim.bytes_allocated(() => {
    _ = resolve(settings, world.outside, world.options) catch _ {}
  })
}

// Nothing that resolves needs a setting that fails, so leaving those out shows what they cost.
test "a setting that fails, for whatever reason, costs nothing for the texts that it names" (
  seed: u32,
) {
  long = 100_000
  var rng = random.new(seed)
  for _ in 0..50 {
    var world = random_world(edit rng)
    world.settings.retain(setting => setting.0 != "a")
    world.outside["a"] = "x".repeat(long)
    world.options.max_length += long * rng.below(3)

    settings = world.settings.map(((name, parts)) => (name, write(parts)))
    resolving = settings.filter(setting => world.answer(setting.0) is :text(_))
    expect bytes_allocated(world, settings) - bytes_allocated(world, resolving) < long / 2
  }
}

// The outside value is copied once, as any input may be.
test "no more text is built than the total limit, whether or not the call is refused" (seed: u32) {
  long = 100_000
  var rng = random.new(seed)
  for _ in 0..50 {
    var world = random_world(edit rng)
    world.settings.retain(setting => setting.0 != "a")
    world.outside["a"] = "x".repeat(long)
    world.options.max_length += long * 4
    world.options.max_total_length = long * rng.below(4) + rng.below(16)

    settings = world.settings.map(((name, parts)) => (name, write(parts)))
    expect bytes_allocated(world, settings) - long < world.options.max_total_length + long / 2
  }
}
