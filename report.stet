// What a caller can learn from a result, so that the laws can compare two of them.

part of proved

// The two lists, and then what `get` and `origins` say of one name.
data Report {
  names: List<Text>,
  failed: List<Text>,
  text: Text? = none,
  reason: Reason? = none,
  chain: List<Text> = [],
  labels: List<Text?> = [],  // Only layers have these two.
  origins: List<Origin> = [],
}

// These two aren't spec functions, since a claim only supposes that its own calls return.
fn report(resolved: Resolved, name: Text) -> Report {
  lists = Report { names: resolved.names, failed: resolved.failed_names() }
  text = resolved.get(name) catch problem {
    return Report { ..lists, reason: problem.reason, chain: problem.chain }
  }

  Report { ..lists, text }
}

fn layered_report(resolved: ResolvedLayers, name: Text) -> Report {
  lists = Report {
    names: resolved.names,
    failed: resolved.failed_names(),
    origins: resolved.origins(name),
  }

  text = resolved.get(name) catch problem {
    return Report {
      ..lists,
      reason: problem.reason,
      chain: problem.chain.map(link => link.name),
      labels: problem.chain.map(link => link.label),
    }
  }

  Report { ..lists, text }
}

spec fn Report.without_layers(self) -> Report { Report { ..self, labels: [], origins: [] } }

// They differ at most in how their chains spell the names at which `may_differ` is true.
spec fn Report.is_like(self, other: Report, may_differ: [Bool]) -> Bool {
  Report { ..self, chain: other.chain } == other
    and @chain.size == other.chain.size == may_differ.size
    and every at, name in @chain { is_same(name, other.chain[at], may_differ[at]) }
}

spec fn Report.is_like_where_declared(self, other: Report, declared: [Text]) -> Bool {
  @is_like(other, @chain.map(name => not declared.has(name)))
}

// Only a missing name has no label.
spec fn Report.is_like_where_labeled(self, other: Report) -> Bool {
  @is_like(other, @labels.map(label => label is none))
}

// How a whole call ends. Only a refusal for a layer's duplicates has a label.
type Verdict = resolved(Report) | duplicates((List<Text>, Text?)) | over_total(Size)

fn verdict(
  settings: [(Text, Text)],
  outside: Map<Text, Text>,
  options: Options,
  name: Text,
) -> Verdict {
  resolved = resolve(settings, outside, options) catch refusal {
    return match refusal {
      DuplicateNames(repeated) => :duplicates((repeated.names, none))
      TotalTooLong(total) => :over_total(total.limit)
    }
  }

  :resolved(report(resolved, name))
}

fn layered_verdict(layers: [Layer], options: Options, name: Text) -> Verdict {
  resolved = resolve_layers(layers, options) catch refusal {
    return match refusal {
      DuplicatesInLayer(repeated) => :duplicates((repeated.names, repeated.label))
      TotalTooLong(total) => :over_total(total.limit)
    }
  }

  :resolved(layered_report(resolved, name))
}

spec fn Verdict.without_layers(self) -> Verdict {
  match self {
    :resolved(told) => :resolved(told.without_layers())
    :duplicates((names, _)) => :duplicates((names, none))
    :over_total(_) => self
  }
}
