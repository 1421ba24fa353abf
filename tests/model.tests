// Compares `resolve` with the plain version, on random settings that are well formed.

import placeholders { DuplicateNames, Failure, Options, SyntaxError, TotalTooLong }
import random
import ./support/generators {
  names, pick, random_fragments, random_pairs, random_world, respelled, respelled_parts, shuffled,
  texts,
}
import ./support/plain_resolver { Answer, World, given_twice, plain_answer, real_answer }
import ./support/plain_syntax { write }

test "values and failures match the plain version, in any order of declaration" (seed: u32) {
  var rng = random.new(seed)
  for _ in 0..50 {
    world = random_world(edit rng)
    settings = shuffled(edit rng, world.settings.map(((name, parts)) => (name, write(parts))))
    outside = Map.of_pairs(shuffled(edit rng, world.outside.map((name, text) => (name, text))))
    resolved = placeholders.resolve(settings, outside, world.options)
    for name in names { expect real_answer(resolved, name) == world.answer(name) }

    declared = names.filter(name => settings.any(setting => setting.0 == name))
    expect resolved.names == declared
    expect resolved.failed_names() == declared.filter(name => world.answer(name) is :failure(_))
  }
}

test "names in any spelling match the plain version, with loose_names on or off" (seed: u32) {
  var rng = random.new(seed)
  for _ in 0..25 {
    plain = random_world(edit rng)
    world = World {
      settings: plain.settings.map(
        ((name, parts)) => (respelled(edit rng, name), respelled_parts(edit rng, parts))
      ),
      outside: Map.of_pairs(plain.outside.map((name, text) => (respelled(edit rng, name), text))),
      options: Options { ..plain.options, loose_names: rng.below(4) > 0 },
    }

    settings = shuffled(edit rng, world.settings.map(((name, parts)) => (name, write(parts))))
    resolved = placeholders.resolve(settings, world.outside, world.options)
    for name in names {
      asked = respelled(edit rng, name)
      expect real_answer(resolved, asked) == world.answer(asked)
    }

    declared = settings.map(setting => setting.0).sorted()
    expect resolved.names == declared
    expect resolved.failed_names() == declared.filter(name => world.answer(name) is :failure(_))

    var tight = Options { ..world.options, max_total_length: world.total_length() }
    expect placeholders.resolve(settings, world.outside, tight) succeeds
    if tight.max_total_length > 0 {
      tight.max_total_length -= 1
      expect placeholders.resolve(settings, world.outside, tight) fails TotalTooLong(_)
    }
  }
}

test "a call is refused just when the texts that resolve add up to too much, in any order" (
  seed: u32,
) {
  var rng = random.new(seed)
  for _ in 0..50 {
    var world = random_world(edit rng)
    total = world.total_length()
    limit = [total, max(total - 1, 0), rng.below(2 * total + 1)][rng.below(3)]
    world.options.max_total_length = limit

    settings = shuffled(edit rng, world.settings.map(((name, parts)) => (name, write(parts))))
    if total > limit {
      expect placeholders.resolve(settings, world.outside, world.options) fails TotalTooLong {
        limit,
      }
    } else {
      resolved = placeholders.resolve(settings, world.outside, world.options)
      for name in names { expect real_answer(resolved, name) == world.answer(name) }
    }
  }
}

test "the duplicates are the names that were given twice, in any order of declaration" (seed: u32) {
  var rng = random.new(seed)
  for _ in 0..50 {
    settings = List.filled_by(rng.below(7), _ => (pick(edit rng, names), pick(edit rng, texts)))
    outside = Map.of_pairs(List.filled_by(rng.below(4), _ => (pick(edit rng, names), Text())))
    given = settings.map(setting => setting.0) + outside.keys()
    twice = names.filter(name => given.count(other => other == name) > 1)
    if twice.is_empty() {
      expect placeholders.resolve(settings, outside) succeeds
    } else {
      expect placeholders.resolve(settings, outside) fails DuplicateNames { names: twice }
    }
  }
}

test "the duplicates are all the spellings of the names that were given twice" (seed: u32) {
  var rng = random.new(seed)
  for _ in 0..50 {
    options = Options { loose_names: rng.below(4) > 0 }
    settings = random_pairs(edit rng, 6)
    outside = Map.of_pairs(random_pairs(edit rng, 4))
    twice = given_twice(settings, outside, options)
    if twice.is_empty() {
      expect placeholders.resolve(settings, outside, options) succeeds
    } else {
      expect placeholders.resolve(settings, outside, options) fails DuplicateNames { names: twice }
    }
  }
}

// A tab is plain text that no fragment holds, and it can't be part of a name. So it shows whether
// text may come after `before`, and what should become of any text that's put there.
fn expect_only_text(before: Str, text: Str, after: Str) {
  outside = Map<Text, Text>.of_pairs([("a", "A")])
  if plain_answer("{before}\t", outside) is :failure(Failure { reason: :syntax(problem), .. })
      and problem.mistake is not :unclosed {
    return
  }

  escaped = placeholders.escape(text)
  expected: Answer = match plain_answer("{before}\t{after}", outside) {
    :text(whole) => :text(whole.replace("\t", text))
    :failure(Failure { chain, reason }) => :failure(Failure {
      chain,
      reason: match reason {
        :required(message) => :required(message.replace("\t", text))
        :syntax(problem) if problem.offset > before.size =>
          :syntax(SyntaxError { ..problem, offset: problem.offset - 1 + escaped.size })
        else => reason
      },
    })
  }

  resolved = placeholders.resolve([("it", "{before}{escaped}{after}")], outside)
  expect (before, text, after, real_answer(resolved, "it")) == (before, text, after, expected)
}

test "escaped text is only text, whatever comes before and after it" (seed: u32) {
  var rng = random.new(seed)
  for _ in 0..200 {
    before = random_fragments(edit rng, 3)
    text = random_fragments(edit rng, 3)
    after = random_fragments(edit rng, 3)
    expect_only_text(before, text, after + "}".repeat(rng.below(3)))
  }
}
