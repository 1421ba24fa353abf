// What holds while settings are being expanded, which is why each ends with the right outcome.

part of expansion

// As the work goes on, the names stay the same, and a value never changes.
spec fn leads_to(now: Map<Text, Outcome>, later: Map<Text, Outcome>) -> Bool {
  every name: Text {
    now.has(name) == later.has(name)
      and if has_value(now, name) { later.get(name) == now.get(name) }
  }
}

// Whatever happens later, carrying on from here gives the same as starting again.
spec fn Expansion.is_on_track(
  self,
  pieces: [Piece],
  outcomes: Map<Text, Outcome>,
  options: Options,
) -> Bool {
  @depth <= options.max_depth
    and @text.size == @size <= options.max_length
    and every later: Map<Text, Outcome> {
      if leads_to(outcomes, later) {
        meaning.of_template(pieces, later, options) == meaning.of_rest(
          pieces,
          @at,
          meaning.Partial { text: @text, depth: @depth },
          later,
          options,
        )
      }
    }
}

// The outcome stays right whatever happens later, unless what blocks it gets a value.
spec fn stays_right(
  outcome: Outcome,
  pieces: [Piece],
  outcomes: Map<Text, Outcome>,
  options: Options,
) -> Bool {
  every later: Map<Text, Outcome> {
    if leads_to(outcomes, later) and not (outcome is :blocked_by(name) and has_value(later, name)) {
      meaning.of_template(pieces, later, options) == meaning.as_meaning(outcome)
    }
  }
}

spec fn Resolver.is_consistent(self) -> Bool {
  (every name, _ in @templates { @outcomes.has(name) })
    and every name in @unstarted { @templates.has(name) and not has_value(@outcomes, name) }
}

// A setting has been expanded as far as it can be, and what blocks it, if anything, has been
// started.
spec fn Resolver.is_settled(self, name: Text) -> Bool {
  @templates.get(name) is some(pieces)
    and @outcomes.get(name) is some(outcome)
    and stays_right(outcome, pieces, @outcomes, @options)
    and if outcome is :blocked_by(other) {
      not has_value(@outcomes, other) and not @unstarted.has(other)
    }
}

spec fn Resolver.is_at_rest(self) -> Bool {
  @is_consistent() and every name, _ in @templates { @unstarted.has(name) or @is_settled(name) }
}

// It has just these names, and each setting's parsed template or else its syntax error.
spec fn Resolver.holds(
  self,
  settings: [(Text, Text)],
  outside: Map<Text, Text>,
  options: Options,
) -> Bool {
  @options == options
    and meaning.has_names(@outcomes, settings, outside)
    and (every name, _ in outside { not @templates.has(name) })
    and every setting in settings { @has_parsed(setting.0, setting.1) }
}

spec fn Resolver.has_parsed(self, name: Text, source: Str) -> Bool {
  pieces = template.parse(source) catch problem {
    return @outcomes.get(name) == :fault(:syntax(problem)) and not @templates.has(name)
  }

  @templates.get(name) == pieces
}
