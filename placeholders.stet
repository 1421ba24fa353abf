// Resolves settings that are written in terms of one another, such as "https://${host}/api".
//
// Call `resolve` once with all of the settings, and then `get` each one's text from its result.
// If some settings override others, call `resolve_layers` instead.

pub module

// A program that imports this package can say the same. proofs/strict.stet lists what that takes.
must not panic
must terminate

import ./answers { Answers }
import ./declaration { Id }
import ./duplicates { find_duplicates, is_ascending, refuse_duplicates }
import ./expansion
import ./failure { Trace }
import ./layering
import ./meaning
import ./options
import ./outcome { is_unused }
import ./spelling
import ./template

pub type Options = options.Options
pub type DuplicateNames = duplicates.DuplicateNames
pub type DuplicatesInLayer = duplicates.DuplicatesInLayer
pub type TotalTooLong = options.TotalTooLong
pub type Failure = failure.Failure
pub type Layer = layering.Layer
pub type LayeredFailure = failure.LayeredFailure
pub type Link = failure.Link
pub type Reason = failure.Reason
pub type SyntaxError = template.SyntaxError
pub type Mistake = template.Mistake

// What became of each setting. `names` lists the settings in sorted order.
pub type Resolved { pub readonly names: List<Text>, internal readonly answers: Answers }
  claim is_ascending(@names) and every name in @names { @answers.spellings.standard(name) == name }

// Expands each `(name, template)` in `settings`. A placeholder may name another setting, or one of
// the `outside` values, which are used as they are and never read as templates.
//
// This fails if a name is declared twice, or is both a setting and an outside value. Otherwise it
// only fails if the settings' texts would add up to more than `max_total_length`. Any other problem
// belongs to the settings that it affects, and `get` reports it.
pub fn resolve(
  settings: [(Text, Text)],
  outside: Map<Text, Text> = Map(),
  options: Options = Options {},
) -> Resolved fails DuplicateNames | TotalTooLong {
  spec given = layering.given_names(settings, outside)
  spec chosen =
    spelling.as_declared(layering.names_of(settings.sorted()), outside, options.loose_names)
  spec bodies = declaration.respell(declaration.parse_all(settings.sorted()), chosen)

  claim (fails DuplicateNames(_))
    == (not settings.all_distinct(setting => setting.0)
      or settings.any(setting => outside.has(setting.0))
      or (options.loose_names and spelling.has_clash(given)))
  claim if succeeds {
    identical(result.answers.spellings, chosen)
      and chosen.is_chosen_from(given, options.loose_names)
  }

  claim if succeeds {
    meaning.is_solution(result.answers.outcomes, bodies, outside, options)
      and meaning.total_length(result.answers.outcomes, bodies) <= options.max_total_length
  }

  claim if fails TotalTooLong(refusal) {
    refusal.limit == options.max_total_length and meaning.is_over_total(bodies, outside, options)
  }

  claim if succeeds {
    every name: Text {
      result.names.has(name) == settings.any(setting => setting.0 == name)
    }
  }

  claim if fails DuplicateNames(refusal) {
    is_ascending(refusal.names) and every name: Text {
      refusal.names.has(name)
        == (settings.count(setting => setting.0 == name) + Int(outside.has(name)) > 1
          or (options.loose_names and spelling.is_clashing(name, given)))
    }
  }

  // The limits on the work are those of one `expand_all`.
  claim expansion.expand_all.calls.size <= 1
  claim expansion.bytes_built() <= options.max_total_length

  // Nothing below sees the order in which the settings were declared.
  sorted = settings.sorted()
  names = sorted.map(((name, _)) => name)
  proof duplicates.gives_same_names(names, settings, outside)
  repeated = find_duplicates(names, outside, options.loose_names)
  if not repeated.is_empty() { fail DuplicateNames { names: repeated } }

  spellings = spelling.as_declared(names, outside, options.loose_names)
  respelled = declaration.respell(declaration.parse_all(sorted), spellings)
  outcomes = expansion.expand_all(respelled, outside, options)
  Resolved { names, answers: Answers(outcomes, spellings) }
}

// Returns the finished text of a setting or an outside value, or fails with why it has none.
pub fn Resolved.get(self, name: Str) -> Str fails Failure {
  claim if @answers.text_of(name) is some(text) { succeeds and result == text } else { fails }
  claim if fails problem {
    problem == failure.explain(@answers.outcomes, @answers.winner_of(name)).by_name()
  }

  @answers.get(name) catch trace { fail trace.by_name() }
}

// Returns the settings for which `get` fails, in sorted order.
pub fn Resolved.failed_names(self) -> List<Text> {
  claim is_ascending(result)
  claim every name: Text {
    result.has(name) == (@names.has(name) and @answers.text_of(name) is none)
  }

  @answers.failed_among(@names)
}

// What became of each setting in some layers. `names` lists the settings in sorted order.
pub type ResolvedLayers {
  pub readonly names: List<Text>,
  internal readonly answers: Answers,
  internal readonly labels: List<Text>,
  internal readonly declaring: Map<Text, List<Int>>,  // Positions in `labels`, highest first.
  internal readonly other_spellings: Map<Id, Text>,
}
  claim is_ascending(@names) and every name in @names { @answers.spellings.standard(name) == name }
  claim every _, positions in @declaring {
    every at in positions { 0 <= at < @labels.size }
  }

// A layer that declares a name, and whether that declaration was used.
pub data Origin { label: Text, is_used: Bool }

// Like `resolve`, for `layers` that are given lowest first. A placeholder in any layer gets the
// highest declaration of its name. But a template's own name means the nearest declaration below
// it.
//
// This fails if one layer declares a name twice, and otherwise only for `max_total_length`.
pub fn resolve_layers(layers: [Layer], options: Options = Options {}) -> ResolvedLayers
    fails DuplicatesInLayer | TotalTooLong {
  spec chosen = layering.highest_spellings(layers, options.loose_names)

  claim (fails DuplicatesInLayer(_)) == layering.has_duplicates(layers, options.loose_names)
  claim if fails DuplicatesInLayer(refusal) { refusal.is_about(layers, options.loose_names) }
  claim if succeeds {
    bodies = declaration.respell(layering.rank(layers, chosen).bodies, chosen)
    meaning.is_solution(result.answers.outcomes, bodies, Map(), options)
      and meaning.total_length(result.answers.outcomes, bodies) <= options.max_total_length
  }

  claim if fails TotalTooLong(refusal) {
    refusal.limit == options.max_total_length
      and meaning.is_over_total(
        declaration.respell(layering.rank(layers, chosen).bodies, chosen),
        Map(),
        options,
      )
  }

  claim if succeeds {
    result.labels == layers.map(layer => layer.label)
      and identical(result.answers.spellings, chosen)
      and identical(result.other_spellings, layering.rank(layers, chosen).other_spellings)
      and layering.lists_declarers(result.declaring, layers, chosen, 0)
      and every name: Text {
        result.names.has(name) == layering.is_setting(layers, chosen, name)
      }
  }

  // The limits on the work are those of one `expand_all`.
  claim expansion.expand_all.calls.size <= 1
  claim expansion.bytes_built() <= options.max_total_length

  // No text is built for a declaration that isn't used, since that counts for nothing in the total.
  claim if succeeds {
    expansion.bytes_built() == meaning.total_length(
      result.answers.outcomes,
      declaration.respell(layering.rank(layers, chosen).bodies, chosen),
    )
  }

  refuse_duplicates(layers, options.loose_names)
  spellings = layering.highest_spellings(layers, options.loose_names)
  proof spelling.standard_stays(spellings)

  // For strict importers, which can't find the proof without this step (see proofs/strict.stet).
  proof layering.each_declares_once(layers, spellings, options.loose_names)
  layering.Ranking { settings, bodies, declaring, other_spellings } =
    layering.rank(layers, spellings)
  outcomes = expansion.expand_all(declaration.respell(bodies, spellings), Map(), options)
  ResolvedLayers {
    names: settings.keys().sorted(),
    answers: Answers(outcomes, spellings),
    labels: layers.map(layer => layer.label),
    declaring,
    other_spellings,
  }
}

// Returns the finished text of a name's highest declaration, or fails with why it has none.
pub fn ResolvedLayers.get(self, name: Str) -> Str fails LayeredFailure {
  claim if @answers.text_of(name) is some(text) { succeeds and result == text } else { fails }
  claim if fails problem {
    explained = failure.explain(@answers.outcomes, @answers.winner_of(name))
    problem.reason == explained.reason and @are_links_to(problem.chain, explained.chain)
  }

  @answers.get(name) catch trace { fail @with_labels(trace) }
}

// Returns the settings for which `get` fails, in sorted order.
pub fn ResolvedLayers.failed_names(self) -> List<Text> {
  claim is_ascending(result)
  claim every name: Text {
    result.has(name) == (@names.has(name) and @answers.text_of(name) is none)
  }

  @answers.failed_among(@names)
}

// Returns the layers that declare `name`, highest first.
pub fn ResolvedLayers.origins(self, name: Str) -> List<Origin> {
  spec positions = layering.listed(@declaring, @answers.spellings.standard(name))

  claim result.size == positions.size and every rank, origin in result {
    @labels.get(positions[rank]) == origin.label
      and origin.is_used
        != is_unused(@answers.outcomes, Id { name: @answers.spellings.standard(name), rank })
  }

  standard = @answers.spellings.standardize(name)
  layers = @declaring.get(standard) else return []
  List.filled_by(layers.size, rank => Origin {
    label: @labels[layers[rank]],
    is_used: @answers.outcomes.find(Id { name: standard, rank }) is not some(:unused),
  })
}

// Returns a template that resolves to exactly `text`. It can also go in a fallback or a message, or
// beside other text and placeholders, even straight after a lone "$".
pub fn escape(text: Str) -> Text { template.escape(text) }

// The rest of this file puts a layered failure in the caller's terms.

fn ResolvedLayers.with_labels(self, take trace: Trace) -> LayeredFailure {
  claim result.reason == old trace.reason and @are_links_to(result.chain, old trace.chain)

  Trace { chain, reason } = take trace
  var links = List<Link>()
  links.reserve(chain.size)
  for id in take chain { links.push(@link_to(id)) }
  LayeredFailure { chain: links, reason }
}

fn ResolvedLayers.link_to(self, take id: Id) -> Link {
  claim @is_link_to(result, old id)

  if @declaring.get(id.name) is some(layers) and layers.get(id.rank) is some(layer) {
    if @other_spellings.get(id) is some(name) { return Link { name, label: @labels[layer] } }
    return Link { name: id.name, label: @labels[layer] }
  }

  Link { name: id.name, label: none }
}

spec fn ResolvedLayers.are_links_to(self, links: [Link], ids: [Id]) -> Bool {
  links.size == ids.size and every at, link in links { @is_link_to(link, ids[at]) }
}

// A link has its declaration's spelling and label, or no label if there's no such declaration.
spec fn ResolvedLayers.is_link_to(self, link: Link, id: Id) -> Bool {
  positions = layering.listed(@declaring, id.name)
  if id.rank >= positions.size { return link.name == id.name and link.label is none }

  link.name == layering.spelled(@other_spellings, id)
    and link.label is some(label)
    and @labels.get(positions[id.rank]) == label
}
