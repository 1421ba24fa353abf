// Laws about several calls. This file is only here for its proofs, and users can't import it.
import ./placeholders { Options, resolve }
import ./template

// The whole result is the same, so every value and every failure that's read from it is too.
pub proof fn order_is_ignored(
  a: [(Text, Text)],
  b: [(Text, Text)],
  outside: Map<Text, Text>,
  options: Options,
) {
  require is_permutation(a, b)

  claim if resolve(a, outside, options) returns first {
    resolve(b, outside, options) returns second and identical(first, second)
  }

  claim if resolve(a, outside, options) fails first {
    resolve(b, outside, options) fails second and first == second
  }

  prove identical(a.sorted(), b.sorted())
}

pub proof fn escaped_text_reads_back(text: Str) {
  claim template.is_just(template.parse(placeholders.escape(text)), text)

  template.escaped_is_literal(text)
}

// Whatever the other settings hold, and whether or not they fail.
pub proof fn escaped_text_resolves_to_itself(
  settings: [(Text, Text)],
  outside: Map<Text, Text>,
  options: Options,
  name: Text,
  text: Text,
) {
  require text.size <= options.max_length

  claim if placeholders.escape(text) returns source
      and settings.has((name, source))
      and resolve(settings, outside, options) returns resolved {
    resolved.get(name) == text
  }

  template.escaped_is_literal(text)
}

pub proof fn no_text_is_too_long(
  settings: [(Text, Text)],
  outside: Map<Text, Text>,
  options: Options,
  name: Text,
) {
  require not outside.has(name)

  claim if resolve(settings, outside, options) returns resolved
      and resolved.get(name) returns text {
    text.size <= options.max_length
  }
}

// A tool that goes ahead when `failed_names()` is empty gets a text for every setting. And it's
// only held up by a name that's one of its settings, and really has no text.
pub proof fn failed_names_can_be_trusted(
  settings: [(Text, Text)],
  outside: Map<Text, Text>,
  options: Options,
  name: Text,
) {
  claim if resolve(settings, outside, options) returns resolved
      and resolved.failed_names() returns failed {
    is_setting = settings.any(setting => setting.0 == name)
    (if is_setting and failed.is_empty() { resolved.get(name) succeeds })
      and if failed.has(name) { is_setting and resolved.get(name) fails _ }
  }
}
