// Checks the tracer's answer against the rules, in a few scans of the links. The tracer is written
// for speed and isn't proved, but this is, and no plan is made without it.
import bitset { BitSet }
import parallel
import ./consequences
import ./graph { Graph }
import ./names { Id }
import ./reasons
import ./routes
import ./rules {
  has_true_reasons, is_just_what_goes, keeps_shared, lists, strands_nothing, takes_nothing_kept,
}
import ./survivors
import ./tracing { Trace }

// Nothing in the trace is trusted. Its findings and groups only save marking the whole graph.
pub fn passes(graph: Graph, requested: [Id], kept: BitSet, traced: Trace) -> Bool {
  claim if result {
    lists(traced.losses, traced.goes) and has_true_reasons(graph, requested, kept, traced.losses)
  }

  claim if result { is_just_what_goes(graph, requested, kept, traced.goes) }
  claim if result { keeps_shared(graph, requested, kept, traced.goes) }
  claim if result { strands_nothing(graph, kept, traced.goes) }
  claim if result { takes_nothing_kept(kept, traced.goes) }

  (may_stay, are_true) = parallel.both_complete(
    () => survivors.may_stay(graph, requested, kept, traced.goes, spared => {
      routes.to(spared, graph, kept, traced.sources, traced.goes).links
    }),
    () => reasons.are_true(graph, requested, kept, traced),
  )

  if not (may_stay and are_true) { return false }

  proof {
    consequences.nothing_needless_goes(graph, requested, kept, traced.losses, traced.goes)
    consequences.shared_records_stay(graph, requested, kept, traced.losses, traced.goes)
    consequences.nothing_is_stranded(graph, requested, kept, traced.goes)
  }

  true
}
