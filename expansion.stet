// Expands every setting once, each after the settings that it needs.

import ./template { Piece, Placeholder, SyntaxError }

pub data Options {
  // The most placeholders that may be followed in a row, from a setting down to plain text.
  max_depth: Size = 64,
  // The most bytes in one setting's finished text.
  max_length: Size = 1 << 20,
  // Whether an empty value counts as missing to a placeholder that has a fallback or is required.
  empty_is_missing: Bool = true,
}

// `depth` is the longest run of placeholders that was followed to make the text. It's counted up
// from the plain text, so it doesn't depend on which setting asked first.
pub data Value { text: Text, depth: Size = 0 }

// A problem in a setting's own template, as opposed to one in a setting that it refers to.
pub type Fault = syntax(SyntaxError) | required(Requirement) | too_deep(Size) | too_long(Size)

pub data Requirement { name: Text, message: Text }

// A setting that's blocked records just the first name in its template that has no value. A chain
// is found by following these links, so a thousand settings don't each store a thousand names.
pub type Outcome = value(Value) | blocked_by(Text) | fault(Fault)

// Each declared name is in just one of these maps.
type Resolver {
  options: Options,
  unstarted: Map<Text, List<Piece>> = Map(),
  outcomes: Map<Text, Outcome> = Map(),
}

// A template that's been expanded as far as the piece at `at`.
type Expansion { name: Text, pieces: List<Piece>, at: Int = 0, value: Value = Value { text: "" } }
  where at >= 0

// Returns an outcome for each setting and each outside value. Their names must all differ.
pub fn expand_all(
  settings: [(Text, Text)],
  outside: Map<Text, Text>,
  options: Options,
) -> Map<Text, Outcome> {
  var resolver = Resolver { options }
  for name, text in outside { resolver.outcomes[name] = :value(Value { text }) }
  for (name, source) in settings {
    resolver.unstarted[name] = template.parse(source) catch problem {
      resolver.outcomes[name] = :fault(:syntax(problem))
      continue
    }
  }

  for (name, _) in settings { resolver.expand(name) }

  resolver.outcomes
}

// Expands a setting and those that it needs. It keeps its own stack, so a chain can be any length.
fn Resolver.expand(edit self, name: Str) {
  var stack: List<Expansion> = [@start(name) else return]
  while stack.pop() is some(top) {
    var current = top
    outcome = current.advance(self)
    needed = if outcome is :blocked_by(other) { @start(other) } else { none }

    // A setting that waits on the stack counts as blocked. If it's needed in the meantime, there's
    // a cycle, and each setting on it ends up blocked by the next.
    @outcomes[current.name] = outcome
    if needed is some(next) {
      stack.push(current)
      stack.push(next)
    }
  }
}

// Takes a setting's template out of `unstarted`, so that it can't be expanded a second time.
fn Resolver.start(edit self, name: Str) -> Expansion? {
  pieces = try @unstarted.swap_remove(name)
  @outcomes[name] = :blocked_by(name)  // It has no value yet, which matters if it names itself.
  Expansion { name, pieces }
}

// What a piece adds to its setting, and how many of the pieces after it are passed over.
type Step = add(Addition) | blocked_by(Text) | fault(Fault)
type Addition { text: Str = "", depth: Int = 0, skipped: Size = 0 }

fn Resolver.step(self, piece: Piece) -> Step {
  Placeholder { name, if_missing } = match piece {
    :text(text) => return :add(Addition { text })
    :placeholder(placeholder) => placeholder
  }

  var text: Str = "", depth = 1, is_missing = true
  if @outcomes.get(name) is some(:value(found)) {
    text = found.text
    depth += found.depth
    is_missing = @options.empty_is_missing and text.is_empty()
  } else if @outcomes.has(name) or @unstarted.has(name) or if_missing is :report {
    // A setting that has failed isn't missing, or a fallback would hide its failure.
    return :blocked_by(name)
  }

  match if_missing {
    :required(message) if is_missing => :fault(:required(Requirement { name, message }))
    :fallback(size) if not is_missing => :add(Addition { text, depth, skipped: size })
    else => :add(Addition { text, depth })
  }
}

// Expands as much as it can. If it's blocked, it can be called again to carry on from there.
fn Expansion.advance(edit self, resolver: Resolver) -> Outcome {
  while @at < @pieces.size {
    match resolver.step(@pieces[@at]) {
      :blocked_by(name) => return :blocked_by(name)
      :fault(fault) => return :fault(fault)
      :add(Addition { text, depth, skipped }) => {
        if @value.append(text, depth, resolver.options) is some(fault) { return :fault(fault) }
        @at += 1 + skipped
      }
    }
  }

  :value(@value)
}

// Adds text that was found `depth` placeholders down, or returns the limit that this would break.
fn Value.append(edit self, text: Str, depth: Int, options: Options) -> Fault? {
  if depth > options.max_depth { return :too_deep(options.max_depth) }
  if @text.size + text.size > options.max_length { return :too_long(options.max_length) }

  @text.add(text)
  @depth = max(@depth, depth)
  none
}
