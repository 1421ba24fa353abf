// A slow, plain version of `resolve`, which recurses over trees and reuses nothing.

import placeholders { Failure, Options }
import ./plain_syntax { Part }

pub data World { settings: List<(Text, List<Part>)>, outside: Map<Text, Text>, options: Options }
type Found { text: Text, depth: Int }

pub fn in_capitals(name: Str) -> Text { name.upper_ascii().replace("-", ".").replace("_", ".") }

pub fn is_same(a: Str, b: Str, options: Options) -> Bool {
  a == b or (options.loose_names and a.size == b.size and in_capitals(a) == in_capitals(b))
}

// Returns `name` as its declaration spells it, if it has one.
fn World.as_declared(self, name: Text) -> Text {
  declared = @settings.map(setting => setting.0) + @outside.keys()
  declared.first_where(other => is_same(other, name, @options)) else name
}

// Returns none if nothing has this name. `path` is the settings that led here.
fn World.look_up(self, name: Text, path: List<Text>) -> Found? fails Failure {
  if path.has(name) { fail Failure { chain: path + [name], reason: :cycle } }
  if @outside.get(name) is some(text) { return Found { text, depth: 0 } }

  setting = try @settings.first_where(setting => setting.0 == name)
  var found = Found { text: "", depth: 0 }
  @expand(setting.1, path + [name], edit found)
  found
}

fn World.expand(self, parts: [Part], path: List<Text>, edit out: Found) fails Failure {
  for part in parts {
    name = match part {
      :text(text) => {
        @add(text, 0, path, edit out)
        continue
      }
      :plain(other) | :fallback((other, _)) | :required((other, _)) => @as_declared(other)
    }

    found = @look_up(name, path)
    is_missing = found is none or (@options.empty_is_missing and found?.text == "")
    match part {
      :fallback((_, inner)) if is_missing => {
        @add("", 1 + (found?.depth else 0), path, edit out)
        @expand(inner, path, edit out)
      }
      :required((_, message)) if is_missing => {
        fail Failure { chain: path + [name], reason: :required(message) }
      }
      else => {
        value = found else fail Failure { chain: path + [name], reason: :missing }
        @add(value.text, 1 + value.depth, path, edit out)
      }
    }
  }
}

fn World.add(self, text: Str, depth: Int, path: List<Text>, edit out: Found) fails Failure {
  out = Found { text: out.text + text, depth: max(out.depth, depth) }
  if out.depth > @options.max_depth {
    fail Failure { chain: path, reason: :too_deep(@options.max_depth) }
  }

  if out.text.size > @options.max_length {
    fail Failure { chain: path, reason: :too_long(@options.max_length) }
  }
}

pub type Answer = text(Text) | failure(Failure)

pub fn World.answer(self, name: Text) -> Answer {
  found = @look_up(@as_declared(name), []) catch problem { return :failure(problem) }
  if found is some(value) {
    :text(value.text)
  } else {
    :failure(Failure { chain: [name], reason: :missing })
  }
}

pub fn World.total_length(self) -> Int {
  @settings.sum(setting => if @answer(setting.0) is :text(text) { text.size } else { 0 })
}

pub fn given_twice(
  settings: [(Text, Text)],
  outside: Map<Text, Text>,
  options: Options,
) -> List<Text> {
  given = settings.map(setting => setting.0) + outside.keys()
  twice = given.filter(name => given.count(other => is_same(other, name, options)) > 1)
  Set.of(twice).keys().sorted()
}

// Returns what the plain version makes of `text` as the setting "it".
pub fn plain_answer(text: Str, outside: Map<Text, Text>) -> Answer {
  parts = plain_syntax.read(text) catch problem {
    return :failure(Failure { chain: ["it"], reason: :syntax(problem) })
  }

  World { settings: [("it", parts)], outside, options: Options {} }.answer("it")
}

// Returns the package's own answer, in the form that's compared.
pub fn real_answer(resolved: placeholders.Resolved, name: Str) -> Answer {
  :text(resolved.get(name) catch problem { return :failure(problem) })
}
