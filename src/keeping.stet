// Works out which records are kept, along with the losses, since each depends on the other.
import bitset { BitSet }
import ./audit
import ./flags { set_of }
import ./graph { Graph }
import ./names { Id }
import ./rules { is_just_what_goes, keeps_fewest_protected }
import ./tracing { Trace }

// A kept record, and the survivor that protects it unless it was named.
pub data Keep { record: Id, protector: Id? }

// The trace has passed the audit.
pub spec fn is_sound(graph: Graph, requested: [Id], kept: BitSet, traced: Trace) -> Bool {
  rules.lists(traced.losses, traced.goes)
    and rules.has_true_reasons(graph, requested, kept, traced.losses)
    and is_just_what_goes(graph, requested, kept, traced.goes)
    and rules.keeps_shared(graph, requested, kept, traced.goes)
    and rules.strands_nothing(graph, kept, traced.goes)
    and rules.takes_nothing_kept(kept, traced.goes)
}

pub fn trace(graph: Graph, requested: [Id], kept: BitSet) -> Trace {
  claim is_sound(graph, requested, kept, result)

  traced = tracing.trace_losses(graph, requested, kept)
  if not audit.passes(graph, requested, kept, traced) { panic("the traced losses break the rules") }
  traced
}

// Also keeps what survivors protect, and returns all that's kept. Keeping a record can save another
// protector, so the losses are traced again until that stops.
pub fn trace_keeping_protected(graph: Graph, requested: [Id], named: BitSet) -> (BitSet, Trace) {
  claim is_sound(graph, requested, result.0, result.1)
  claim keeps_fewest_protected(graph, requested, named, result.0, result.1.goes)
  claim rules.only_requests_are_protected(graph, requested, result.1.goes)

  var kept = copy named, traced = trace(graph, requested, named)
  var at_risk = copy traced.goes
  at_risk.remove_all(set_of(requested, graph.record_count()))
  loop {
    saving = graph.links_with(:target, at_risk, link => {
      link.protects() & (not traced.goes.has(link.source()))
    })

    if saving.is_empty() { return (kept, traced) }
    for link in saving { kept.add(link.target()) }
    at_risk.remove_all(kept)
    traced = trace(graph, requested, kept)
  }
}

// Says why each record is kept, in the order in which the graph declares them.
pub fn explain(graph: Graph, named: BitSet, kept: BitSet, goes: BitSet) -> List<Keep> {
  var unnamed = copy kept, protectors = Map<Id, Id>()
  unnamed.remove_all(named)
  if not unnamed.is_empty() {
    for link in graph.links_with(
      :target,
      unnamed,
      link => link.protects() & (not goes.has(link.source())),
    ) {
      if not protectors.has(link.target()) { protectors[link.target()] = link.source() }
    }
  }

  graph.in_order_of_declaration(kept)
    .map(record => Keep { record, protector: protectors.get(record) })
}
