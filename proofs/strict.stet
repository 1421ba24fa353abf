// All that's only here for a strict importer, which is a program that says `must not panic` or
// `must terminate`. `stet prove` can pass without any of it, so run slow/strict.sh after a change.
// Each place that's listed here has a comment that begins "For strict importers".
//
// Such a program proves the package's guards and loops again. It won't rely on a `proved require`
// that calls ordinary code, even std's `keys` or `is_sorted`, or that has an `every` over a type
// with a Map in it. So each such condition is stated in one of three other ways:
// - As the claim of a type: Start and Turn, below.
// - In the `if` of a claim: `Ranking.add_layer` and `Ranking.add`, in layering.stet.
// - By a spec function that repeats the code: `Outcomes.get` in outcome.stet, `Layer.spells` in
//   layering.stet, and `never_descends` in duplicates.stet.
//
// It also has none of the proofs in proofs/found/, so it needs two steps that `stet prove` doesn't:
// `each_declares_once` in `resolve_layers`, and `sorts_names` in `duplicates_in`.

part of expansion

// For strict importers, this is what `expand` requires. It holds nothing at run time.
type Start { resolver: ProofOnly<Resolver>, slot: ProofOnly<Size> }
  claim @slot < @resolver.bodies.size and @resolver.bodies.entry_list()[@slot].key.rank == 0
  claim @resolver.is_at_rest() and @resolver.has_counted()

// For strict importers, this is what `take_turn` and `advance` require. It holds nothing either.
type Turn { resolver: ProofOnly<Resolver>, current: ProofOnly<Expansion> }
  claim @resolver.can_resume(@current) and @resolver.has_counted()
  claim @resolver.bodies.position(@current.id) == @current.slots.body
    and @resolver.outcomes.position(@current.id) == @current.slots.outcome
