// Compares the package with a slow, plain version, which recurses over trees and reuses nothing.

import placeholders { DuplicateNames, Failure, Options, SyntaxError, TotalTooLong }
import random
import sim

pub type Part = text(Text) | plain(Text) | fallback((Text, List<Part>)) | required((Text, Text))

type World { settings: List<(Text, List<Part>)>, outside: Map<Text, Text>, options: Options }
type Found { text: Text, depth: Int }

fn write_text(text: Str) -> Text {
  text.char_list()
    .map(c => match c {
      '$' | '}' => "${c}"
      '{' => `${:(}`
      else => "{c}"
    })
    .join("")
}

pub fn write(parts: [Part]) -> Text {
  var source = ""
  for part in parts {
    source += match part {
      :text(text) => write_text(text)
      :plain(name) => `${` + name + "}"
      :fallback((name, inner)) => `${` + name + ":-" + write(inner) + "}"
      :required((name, message)) => `${` + name + ":?" + write_text(message) + "}"
    }
  }

  source
}

pub fn in_capitals(name: Str) -> Text { name.upper_ascii().replace("-", ".").replace("_", ".") }

pub fn is_same(a: Str, b: Str, options: Options) -> Bool {
  a == b or (options.loose_names and a.size == b.size and in_capitals(a) == in_capitals(b))
}

// Returns `name` as its declaration spells it, if it has one.
fn World.as_declared(self, name: Text) -> Text {
  declared = @settings.map(setting => setting.0) + @outside.keys()
  declared.first_where(other => is_same(other, name, @options)) else name
}

// Returns none if nothing has this name. `path` is the settings that led here.
fn World.look_up(self, name: Text, path: List<Text>) -> Found? fails Failure {
  if path.has(name) { fail Failure { chain: path + [name], reason: :cycle } }
  if @outside.get(name) is some(text) { return Found { text, depth: 0 } }

  setting = try @settings.first_where(setting => setting.0 == name)
  var found = Found { text: "", depth: 0 }
  @expand(setting.1, path + [name], edit found)
  found
}

fn World.expand(self, parts: [Part], path: List<Text>, edit out: Found) fails Failure {
  for part in parts {
    name = match part {
      :text(text) => {
        @add(text, 0, path, edit out)
        continue
      }
      :plain(other) | :fallback((other, _)) | :required((other, _)) => @as_declared(other)
    }

    found = @look_up(name, path)
    is_missing = found is none or (@options.empty_is_missing and found?.text == "")
    match part {
      :fallback((_, inner)) if is_missing => {
        @add("", 1 + (found?.depth else 0), path, edit out)
        @expand(inner, path, edit out)
      }
      :required((_, message)) if is_missing => {
        fail Failure { chain: path + [name], reason: :required(message) }
      }
      else => {
        value = found else fail Failure { chain: path + [name], reason: :missing }
        @add(value.text, 1 + value.depth, path, edit out)
      }
    }
  }
}

fn World.add(self, text: Str, depth: Int, path: List<Text>, edit out: Found) fails Failure {
  out = Found { text: out.text + text, depth: max(out.depth, depth) }
  if out.depth > @options.max_depth {
    fail Failure { chain: path, reason: :too_deep(@options.max_depth) }
  }

  if out.text.size > @options.max_length {
    fail Failure { chain: path, reason: :too_long(@options.max_length) }
  }
}

type Answer = text(Text) | failure(Failure)

fn World.answer(self, name: Text) -> Answer {
  found = @look_up(@as_declared(name), []) catch problem { return :failure(problem) }
  if found is some(value) {
    :text(value.text)
  } else {
    :failure(Failure { chain: [name], reason: :missing })
  }
}

fn answer(resolved: placeholders.Resolved, name: Str) -> Answer {
  :text(resolved.get(name) catch problem { return :failure(problem) })
}

// There are few names, so that settings often share one, or form a cycle.
pub const names: List<Text> = ["a", "b", "c", "d..x", "d.x", "dx", "é"]
pub const texts: List<Text> = ["", "", "x", "ßy", "$", "}", `{`, `${a}`, ":-"]

pub fn pick(edit rng: random.Rng, choices: [Text]) -> Text { choices[rng.below(choices.size)] }

pub fn random_parts(edit rng: random.Rng, nesting: Int) -> List<Part> {
  var parts = List<Part>()
  for _ in 0..rng.below(3) {
    name = pick(edit rng, names)
    text = pick(edit rng, texts)
    parts.push(match rng.below(8) {
      0 | 1 => :plain(name)
      2 | 3 if nesting > 0 => :fallback((name, random_parts(edit rng, nesting - 1)))
      4 => :required((name, text))
      else => :text(text)
    })
  }

  parts
}

// Returns a random spelling of one of `names`.
pub fn respelled(edit rng: random.Rng, name: Str) -> Text {
  var spelling = ""
  for c in name.chars {
    choices: List<Text> = if c is '.' | '-' | '_' {
      [".", "-", "_"]
    } else {
      ["{c}".lower_ascii(), "{c}".upper_ascii()]
    }

    spelling += pick(edit rng, choices)
  }

  spelling
}

pub fn respelled_parts(edit rng: random.Rng, parts: [Part]) -> List<Part> {
  parts.map(part => match part {
    :text(_) => part
    :plain(name) => Part.plain(respelled(edit rng, name))
    :fallback((name, inner)) =>
      Part.fallback((respelled(edit rng, name), respelled_parts(edit rng, inner)))
    :required((name, message)) => Part.required((respelled(edit rng, name), message))
  })
}

fn random_world(edit rng: random.Rng) -> World {
  options = Options {
    max_depth: rng.below(6),
    max_length: rng.below(16),
    empty_is_missing: rng.below(2) == 0,
  }

  var world = World { settings: [], outside: Map(), options }
  for name in names {
    match rng.below(7) {
      0 => {}
      1 => world.outside[name] = pick(edit rng, texts)
      else => world.settings.push((name, random_parts(edit rng, 3)))
    }
  }

  world
}

pub fn shuffled(edit rng: random.Rng, take pairs: List<(Text, Text)>) -> List<(Text, Text)> {
  rng.shuffle(edit pairs)
  pairs
}

test "values and failures match the plain version, in any order of declaration" (seed: u32) {
  var rng = random.new(seed)
  for _ in 0..50 {
    world = random_world(edit rng)
    settings = shuffled(edit rng, world.settings.map(((name, parts)) => (name, write(parts))))
    outside = Map.of_pairs(shuffled(edit rng, world.outside.map((name, text) => (name, text))))
    resolved = placeholders.resolve(settings, outside, world.options)
    for name in names { expect answer(resolved, name) == world.answer(name) }

    declared = names.filter(name => settings.any(setting => setting.0 == name))
    expect resolved.names == declared
    expect resolved.failed_names() == declared.filter(name => world.answer(name) is :failure(_))
  }
}

test "names in any spelling match the plain version, with loose_names on or off" (seed: u32) {
  var rng = random.new(seed)
  for _ in 0..25 {
    plain = random_world(edit rng)
    world = World {
      settings: plain.settings.map(
        ((name, parts)) => (respelled(edit rng, name), respelled_parts(edit rng, parts))
      ),
      outside: Map.of_pairs(plain.outside.map((name, text) => (respelled(edit rng, name), text))),
      options: Options { ..plain.options, loose_names: rng.below(4) > 0 },
    }

    settings = shuffled(edit rng, world.settings.map(((name, parts)) => (name, write(parts))))
    resolved = placeholders.resolve(settings, world.outside, world.options)
    for name in names {
      asked = respelled(edit rng, name)
      expect answer(resolved, asked) == world.answer(asked)
    }

    declared = settings.map(setting => setting.0).sorted()
    expect resolved.names == declared
    expect resolved.failed_names() == declared.filter(name => world.answer(name) is :failure(_))

    var tight = Options { ..world.options, max_total_length: world.total_length() }
    expect placeholders.resolve(settings, world.outside, tight) succeeds
    if tight.max_total_length > 0 {
      tight.max_total_length -= 1
      expect placeholders.resolve(settings, world.outside, tight) fails TotalTooLong(_)
    }
  }
}

fn World.bytes_allocated(self, settings: [(Text, Text)]) -> Int {
  sim.bytes_allocated(() => {
    _ = placeholders.resolve(settings, @outside, @options) catch _ {}
  })
}

// Nothing that resolves needs a setting that fails, so leaving those out shows what they cost.
test "a setting that fails, for whatever reason, costs nothing for the texts that it names" (
  seed: u32,
) {
  long = 100_000
  var rng = random.new(seed)
  for _ in 0..50 {
    var world = random_world(edit rng)
    world.settings.retain(setting => setting.0 != "a")
    world.outside["a"] = "x".repeat(long)
    world.options.max_length += long * rng.below(3)

    settings = world.settings.map(((name, parts)) => (name, write(parts)))
    resolving = settings.filter(setting => world.answer(setting.0) is :text(_))
    expect world.bytes_allocated(settings) - world.bytes_allocated(resolving) < long / 2
  }
}

fn World.total_length(self) -> Int {
  @settings.sum(setting => if @answer(setting.0) is :text(text) { text.size } else { 0 })
}

test "a call is refused just when the texts that resolve add up to too much, in any order" (
  seed: u32,
) {
  var rng = random.new(seed)
  for _ in 0..50 {
    var world = random_world(edit rng)
    total = world.total_length()
    limit = [total, max(total - 1, 0), rng.below(2 * total + 1)][rng.below(3)]
    world.options.max_total_length = limit

    settings = shuffled(edit rng, world.settings.map(((name, parts)) => (name, write(parts))))
    if total > limit {
      expect placeholders.resolve(settings, world.outside, world.options) fails TotalTooLong {
        limit,
      }
    } else {
      resolved = placeholders.resolve(settings, world.outside, world.options)
      for name in names { expect answer(resolved, name) == world.answer(name) }
    }
  }
}

// The outside value is copied once, as any input may be.
test "no more text is built than the total limit, whether or not the call is refused" (seed: u32) {
  long = 100_000
  var rng = random.new(seed)
  for _ in 0..50 {
    var world = random_world(edit rng)
    world.settings.retain(setting => setting.0 != "a")
    world.outside["a"] = "x".repeat(long)
    world.options.max_length += long * 4
    world.options.max_total_length = long * rng.below(4) + rng.below(16)

    settings = world.settings.map(((name, parts)) => (name, write(parts)))
    expect world.bytes_allocated(settings) - long < world.options.max_total_length + long / 2
  }
}

test "the duplicates are the names that were given twice, in any order of declaration" (seed: u32) {
  var rng = random.new(seed)
  for _ in 0..50 {
    settings = List.filled_by(rng.below(7), _ => (pick(edit rng, names), pick(edit rng, texts)))
    outside = Map.of_pairs(List.filled_by(rng.below(4), _ => (pick(edit rng, names), Text())))
    given = settings.map(setting => setting.0) + outside.keys()
    twice = names.filter(name => given.count(other => other == name) > 1)
    if twice.is_empty() {
      expect placeholders.resolve(settings, outside) succeeds
    } else {
      expect placeholders.resolve(settings, outside) fails DuplicateNames { names: twice }
    }
  }
}

pub fn given_twice(
  settings: [(Text, Text)],
  outside: Map<Text, Text>,
  options: Options,
) -> List<Text> {
  given = settings.map(setting => setting.0) + outside.keys()
  twice = given.filter(name => given.count(other => is_same(other, name, options)) > 1)
  Set.of(twice).keys().sorted()
}

// Returns fewer than `limit` declarations of plain text, whose names are in any spelling.
pub fn random_pairs(edit rng: random.Rng, limit: Int) -> List<(Text, Text)> {
  List.filled_by(rng.below(limit), _ => {
    name = pick(edit rng, names)
    (respelled(edit rng, name), "x")
  })
}

test "the duplicates are all the spellings of the names that were given twice" (seed: u32) {
  var rng = random.new(seed)
  for _ in 0..50 {
    options = Options { loose_names: rng.below(4) > 0 }
    settings = random_pairs(edit rng, 6)
    outside = Map.of_pairs(random_pairs(edit rng, 4))
    twice = given_twice(settings, outside, options)
    if twice.is_empty() {
      expect placeholders.resolve(settings, outside, options) succeeds
    } else {
      expect placeholders.resolve(settings, outside, options) fails DuplicateNames { names: twice }
    }
  }
}

// The tests above write only well-formed templates, with every "$" and brace escaped. Those below
// take any text as a template, and read it by recursive descent.
type Source { text: Text, at: Size = 0 }

fn Source.sees(self, prefix: Str) -> Bool { @text.bytes[@at..].starts_with(prefix) }

fn Source.eat(edit self, prefix: Str) -> Bool {
  if not @sees(prefix) { return false }
  @at += prefix.size
  true
}

fn Source.next(self) -> Char? { @text[@at..].chars.first() }

const separator = `{${:}}`

fn Source.sees_placeholder(self) -> Bool {
  @sees(`${`) and not (@sees("${separator}") or @sees(`${:(}`) or @sees(`${:)}`))
}

fn Source.read_char(edit self) -> Text {
  if @eat(separator) { return "" }
  if @eat("$$") { return "$" }
  if @eat("$}") or @eat(`${:)}`) { return "}" }
  if @eat(`${:(}`) { return `{` }

  c = @next() else never
  @at += c.utf8_size()
  "{c}"
}

// Reads a whole template, in which braces are just text.
fn Source.read_parts(edit self) -> List<Part> fails SyntaxError {
  var parts = List<Part>()
  while @next() is not none {
    parts.push(if @sees_placeholder() { @read_placeholder() } else { :text(@read_char()) })
  }

  parts
}

type Inside = fallback | message

// Reads past the "}" of the placeholder that begins at `opened`. With `is_pair`, it only reads past
// the "}" or "$}" that pairs with a "{" in that placeholder.
fn Source.read_inside(edit self, opened: Size, inside: Inside, is_pair: Bool = false) -> List<Part>
    fails SyntaxError {
  var parts = List<Part>()
  while not (@eat("}") or (is_pair and @eat("$}"))) {
    if @next() is none { fail SyntaxError { mistake: :unclosed, offset: opened } }

    if @sees_placeholder() {
      if inside is :message { fail SyntaxError { mistake: :in_message, offset: @at } }
      parts.push(@read_placeholder())
    } else if not @sees(separator) and @eat(`{`) {
      parts.push(:text(`{`))
      parts.append(@read_inside(opened, inside, is_pair: true))
      parts.push(:text("}"))
    } else {
      parts.push(:text(@read_char()))
    }
  }

  parts
}

pub fn ends_name(c: Char) -> Bool {
  blanks = "\u{a0}\u{1680}\u{2028}\u{2029}\u{202f}\u{205f}\u{3000}\u{200b}\u{2060}\u{feff}"
  c is '\0'..=' ' | '$' | '{' | '}' | ':' | '\u{7f}'..='\u{9f}' | '\u{2000}'..='\u{200a}'
    or blanks.contains("{c}")
}

fn Source.read_placeholder(edit self) -> Part fails SyntaxError {
  unclosed = SyntaxError { mistake: :unclosed, offset: @at }
  @at += 2

  var name = ""
  while not ends_name(@next() else fail unclosed) { name += @read_char() }

  if name.is_empty() { fail SyntaxError { mistake: :no_name, offset: @at } }
  if @eat("}") { return :plain(name) }
  if @eat(":-") {
    return :fallback((name, @read_inside(unclosed.offset, :fallback)))
  }

  if not @eat(":?") { fail SyntaxError { mistake: :after_name, offset: @at } }

  message = @read_inside(unclosed.offset, :message).map(part => {
    :text(text) = part else never
    text
  })

  :required((name, message.join("")))
}

// Returns what the plain version makes of `text` as the setting "it".
fn plain_answer(text: Str, outside: Map<Text, Text>) -> Answer {
  var source = Source { text }
  parts = source.read_parts() catch problem {
    return :failure(Failure { chain: ["it"], reason: :syntax(problem) })
  }

  World { settings: [("it", parts)], outside, options: Options {} }.answer("it")
}

fn expect_same_reading(text: Str) {
  outside = Map<Text, Text>.of_pairs([("a", "A")])
  resolved = placeholders.resolve([("it", text)], outside)

  // The text is on both sides so that a failure shows it.
  expect (text, answer(resolved, "it")) == (text, plain_answer(text, outside))
}

// Of the names here, only "a" has a value.
const fragments: List<Text> = [
  "$",
  `{`,
  "}",
  ":",
  "-",
  "?",
  "a",
  "é",
  " ",
  "\n",
  "\u{a0}",
  `${`,
  `${a`,
  `${a:-`,
  `${b:-`,
  `${b:?`,
  `{${:}}`,
  `${:}}`,
  `${:(}`,
  `${:)}`,
]

fn try_every_ending(start: Str, fragments_left: Int) {
  expect_same_reading(start)
  if fragments_left == 0 { return }
  for fragment in fragments { try_every_ending("{start}{fragment}", fragments_left - 1) }
}

test "every short template is read as the plain version reads it, well formed or not" {
  try_every_ending("", 4)
}

test "long templates are read as the plain version reads them, well formed or not" (seed: u32) {
  var rng = random.new(seed)
  for _ in 0..50 {
    // Fragments alone are seldom well formed, so most of these are one slip away from that.
    var chars =
      write(random_parts(edit rng, 3) + random_parts(edit rng, 3)).char_list().map(c => "{c}")
    for _ in 0..rng.below(3) {
      at = rng.below(chars.size + 1)
      if at < chars.size and rng.below(2) == 0 {
        chars.remove(at)
      } else {
        chars.insert(at, pick(edit rng, fragments))
      }
    }

    expect_same_reading(chars.join(""))
  }
}

fn random_fragments(edit rng: random.Rng, most: Int) -> Text {
  List.filled_by(rng.below(most + 1), _ => pick(edit rng, fragments)).join("")
}

// A tab is plain text that no fragment holds, and it can't be part of a name. So it shows whether
// text may come after `before`, and what should become of any text that's put there.
fn expect_only_text(before: Str, text: Str, after: Str) {
  outside = Map<Text, Text>.of_pairs([("a", "A")])
  if plain_answer("{before}\t", outside) is :failure(Failure { reason: :syntax(problem), .. })
      and problem.mistake is not :unclosed {
    return
  }

  escaped = placeholders.escape(text)
  expected: Answer = match plain_answer("{before}\t{after}", outside) {
    :text(whole) => :text(whole.replace("\t", text))
    :failure(Failure { chain, reason }) => :failure(Failure {
      chain,
      reason: match reason {
        :required(message) => :required(message.replace("\t", text))
        :syntax(problem) if problem.offset > before.size =>
          :syntax(SyntaxError { ..problem, offset: problem.offset - 1 + escaped.size })
        else => reason
      },
    })
  }

  resolved = placeholders.resolve([("it", "{before}{escaped}{after}")], outside)
  expect (before, text, after, answer(resolved, "it")) == (before, text, after, expected)
}

test "escaped text is only text, whatever comes before and after it" (seed: u32) {
  var rng = random.new(seed)
  for _ in 0..200 {
    before = random_fragments(edit rng, 3)
    text = random_fragments(edit rng, 3)
    after = random_fragments(edit rng, 3)
    expect_only_text(before, text, after + "}".repeat(rng.below(3)))
  }
}
