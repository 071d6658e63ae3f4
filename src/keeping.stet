// Works out which records are kept, along with the losses, since each depends on the other.
import bitset { BitSet }
import ./audit
import ./consequences
import ./graph { Graph, Link }
import ./id_sets { set_of }
import ./names { Id }
import ./rules { is_just_what_goes, keeps_fewest_protected }
import ./tracing { Trace }

// A kept record, and the survivor that protects it unless --keep asked for it.
pub data Keep { record: Id, protector: Id? }

// The trace has passed the audit.
pub spec fn is_sound(graph: Graph, requested: [Id], kept: BitSet, traced: Trace) -> Bool {
  rules.lists(traced.losses, traced.goes)
    and rules.has_true_reasons(graph, requested, kept, traced.losses)
    and is_just_what_goes(graph, requested, kept, traced.goes)
    and rules.keeps_shared(graph, requested, kept, traced.goes)
    and rules.strands_nothing(graph, kept, traced.goes)
    and rules.takes_nothing_kept(kept, traced.goes)
}

pub fn trace(graph: Graph, requested: [Id], kept: BitSet) -> Trace {
  claim is_sound(graph, requested, kept, result)

  traced = tracing.trace_losses(graph, requested, kept)
  if not audit.passes(graph, requested, kept, traced) { panic("the traced losses break the rules") }
  traced
}

// Also keeps what survivors protect, and returns all that's kept. Keeping a record can save another
// protector, so the losses are traced again until that stops.
pub fn trace_keeping_protected(graph: Graph, requested: [Id], to_keep: BitSet) -> (BitSet, Trace) {
  claim is_sound(graph, requested, result.0, result.1)
  claim keeps_fewest_protected(graph, requested, to_keep, result.0, result.1.goes)
  claim rules.only_requests_are_protected(graph, requested, result.1.goes)

  var kept = copy to_keep, traced = trace(graph, requested, to_keep)
  spec would_go = traced.goes
  var at_risk = copy traced.goes
  at_risk.remove_all(set_of(requested, graph.record_count()))
  loop {
    invariant kept.has_all(to_keep) and would_go.has_all(traced.goes)
    invariant every id: Id {
      at_risk.has(id) == (would_go.has(id) and not requested.has(id) and not kept.has(id))
    }

    invariant rules.keeps_no_more(graph, requested, to_keep, would_go, kept)

    saving = protections_of(at_risk, graph, traced.goes)
    if saving.is_empty() {
      prove rules.keeps_enough(graph, requested, to_keep, would_go, kept, traced.goes)
      return (kept, traced)
    }

    spec before = kept
    kept.add_all(set_of(saving.map(link => link.target()), graph.record_count()))

    // However else enough is kept, these protectors stay, so what they protect has to be kept.
    prove every other: BitSet {
      every other_goes: BitSet {
        if is_just_what_goes(graph, requested, other, other_goes)
            and rules.keeps_enough(graph, requested, to_keep, would_go, other, other_goes) {
          other.has_all(kept)
        }
      }
    } by {
      consequences.keeping_more_loses_less(graph, requested, before, traced.goes, other, other_goes)
      prove every link in saving { other.has(link.target()) }
    }

    at_risk.remove_all(kept)
    traced = trace(graph, requested, kept)
    proof consequences.keeping_more_loses_less(
      graph, requested, to_keep, would_go, kept, traced.goes,
    )
  }
}

// Returns the links by which survivors protect these records, in the file's order.
fn protections_of(records: BitSet, graph: Graph, goes: BitSet) -> List<Link> {
  graph.links_with(:target, records, link => link.protects() & (not goes.has(link.source())))
}

// Says why each record is kept, in the order in which the graph declares them.
pub fn explain(graph: Graph, to_keep: BitSet, kept: BitSet, goes: BitSet) -> List<Keep> {
  claim every id: Id {
    kept.has(id) == any keep in result { keep.record == id }
  }

  var protected = copy kept, protectors = Map<Id, Id>()
  protected.remove_all(to_keep)
  if not protected.is_empty() {
    for link in protections_of(protected, graph, goes) {
      if not protectors.has(link.target()) { protectors[link.target()] = link.source() }
    }
  }

  graph.in_order_of_declaration(kept)
    .map(record => Keep { record, protector: protectors.get(record) })
}
