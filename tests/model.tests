// Compares `resolve` with the plain version, on random settings that are well formed.

import placeholders { Options, TotalTooLong }
import random
import ./support/generators { names, random_world, respelled, respelled_parts, shuffled }
import ./support/plain_resolver { World, real_answer }
import ./support/plain_syntax { write }

test "values and failures match the plain version, in any order of declaration" (seed: u32) {
  var rng = random.new(seed)
  for _ in 0..50 {
    world = random_world(edit rng)
    settings = shuffled(edit rng, world.settings.map(((name, parts)) => (name, write(parts))))
    outside = Map.of_pairs(shuffled(edit rng, world.outside.map((name, text) => (name, text))))
    resolved = placeholders.resolve(settings, outside, world.options)
    for name in names { expect real_answer(resolved, name) == world.answer(name) }

    declared = names.filter(name => settings.any(setting => setting.0 == name))
    expect resolved.names == declared
    expect resolved.failed_names() == declared.filter(name => world.answer(name) is :failure(_))
  }
}

test "names in any spelling match the plain version, with loose_names on or off" (seed: u32) {
  var rng = random.new(seed)
  for _ in 0..25 {
    plain = random_world(edit rng)
    world = World {
      settings: plain.settings.map(
        ((name, parts)) => (respelled(edit rng, name), respelled_parts(edit rng, parts))
      ),
      outside: Map.of_pairs(plain.outside.map((name, text) => (respelled(edit rng, name), text))),
      options: Options { ..plain.options, loose_names: rng.below(4) > 0 },
    }

    settings = shuffled(edit rng, world.settings.map(((name, parts)) => (name, write(parts))))
    resolved = placeholders.resolve(settings, world.outside, world.options)
    for name in names {
      asked = respelled(edit rng, name)
      expect real_answer(resolved, asked) == world.answer(asked)
    }

    declared = settings.map(setting => setting.0).sorted()
    expect resolved.names == declared
    expect resolved.failed_names() == declared.filter(name => world.answer(name) is :failure(_))

    var tight = Options { ..world.options, max_total_length: world.total_length() }
    expect placeholders.resolve(settings, world.outside, tight) succeeds
    if tight.max_total_length > 0 {
      tight.max_total_length -= 1
      expect placeholders.resolve(settings, world.outside, tight) fails TotalTooLong(_)
    }
  }
}

test "a call is refused just when the texts that resolve add up to too much, in any order" (
  seed: u32,
) {
  var rng = random.new(seed)
  for _ in 0..50 {
    var world = random_world(edit rng)
    total = world.total_length()
    limit = [total, max(total - 1, 0), rng.below(2 * total + 1)][rng.below(3)]
    world.options.max_total_length = limit

    settings = shuffled(edit rng, world.settings.map(((name, parts)) => (name, write(parts))))
    if total > limit {
      expect placeholders.resolve(settings, world.outside, world.options) fails TotalTooLong {
        limit,
      }
    } else {
      resolved = placeholders.resolve(settings, world.outside, world.options)
      for name in names { expect real_answer(resolved, name) == world.answer(name) }
    }
  }
}
