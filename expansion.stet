// Expands every setting once, each after the settings that it needs.

import ./template { Piece, SyntaxError }

pub data Value { text: Text }

// A problem in a setting's own template, as opposed to one in a setting that it refers to.
pub type Fault = syntax(SyntaxError)

// A setting that's blocked records just the first name in its template that has no value. A chain
// is found by following these links, so a thousand settings don't each store a thousand names.
pub type Outcome = value(Value) | blocked_by(Text) | fault(Fault)

// A template that's been expanded as far as the piece at `at`.
type Expansion { name: Text, pieces: List<Piece>, at: Size = 0, value: Value = Value { text: "" } }

// Returns an outcome for each setting and each outside value. Their names must all differ.
pub fn expand_all(settings: [(Text, Text)], outside: Map<Text, Text>) -> Map<Text, Outcome> {
  var outcomes = Map<Text, Outcome>(), unstarted = Map<Text, List<Piece>>()
  for name, text in outside { outcomes[name] = :value(Value { text }) }
  for (name, source) in settings {
    unstarted[name] = template.parse(source) catch problem {
      outcomes[name] = :fault(:syntax(problem))
      continue
    }
  }

  for (name, _) in settings { expand(name, edit unstarted, edit outcomes) }

  outcomes
}

// Expands a setting and those that it needs. It keeps its own stack, so a chain can be any length.
fn expand(name: Str, edit unstarted: Map<Text, List<Piece>>, edit outcomes: Map<Text, Outcome>) {
  var stack: List<Expansion> = [start(name, edit unstarted) else return]
  while stack.pop() is some(top) {
    var current = top
    outcome = current.advance(outcomes)
    needed = if outcome is :blocked_by(other) { start(other, edit unstarted) } else { none }

    // A setting that waits on the stack counts as blocked. If it's needed in the meantime, there's
    // a cycle, and each setting on it ends up blocked by the next.
    outcomes[current.name] = outcome
    if needed is some(next) {
      stack.push(current)
      stack.push(next)
    }
  }
}

// Takes a setting's template out of `unstarted`, so that it can't be expanded a second time.
fn start(name: Str, edit unstarted: Map<Text, List<Piece>>) -> Expansion? {
  Expansion { name, pieces: try unstarted.swap_remove(name) }
}

// Expands as much as it can. If it's blocked, it can be called again to carry on from there.
fn Expansion.advance(edit self, outcomes: Map<Text, Outcome>) -> Outcome {
  while @at < @pieces.size {
    match @pieces[@at] {
      :text(text) => @value.text.add(text)
      :placeholder(placeholder) => {
        some(:value(found)) =
          outcomes.get(placeholder.name) else return :blocked_by(placeholder.name)
        @value.text.add(found.text)
      }
    }

    @at += 1
  }

  :value(@value)
}
