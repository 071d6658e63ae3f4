// A deletion plan, and the rules that refuse one.
import bitset { BitSet }
import ./audit
import ./flags { set_of }
import ./graph { Graph, Link }
import ./names { Id }
import ./rules
import ./tracing { Loss, Trace }

// A reason to refuse a plan. It's either a survivor's protecting link, or a permanent record that
// would go without having been requested.
pub type Obstacle = protection(Link) | permanent(Id)

pub type Plan {
  pub readonly losses: List<Loss>,
  pub readonly goes: BitSet,
  pub readonly cut: List<Link>,  // those from a record that stays to one that goes
  pub readonly obstacles: List<Obstacle>,
}

pub fn Plan.is_refused(self) -> Bool { not @obstacles.is_empty() }

pub fn Plan.new(graph: Graph, requested: [Id]) -> Plan {
  claim result.is_refused()
    == not (keeps_protected(graph, result.goes) and keeps_permanent(graph, requested, result.goes))
  claim rules.lists(result.losses, result.goes)
  claim rules.has_true_reasons(graph, requested, BitSet.new(), result.losses)
  claim rules.is_just_what_goes(graph, requested, BitSet.new(), result.goes)
  claim rules.keeps_shared(graph, requested, BitSet.new(), result.goes)
  claim rules.strands_nothing(graph, BitSet.new(), result.goes)

  // It shows just the links that survivors would lose.
  claim every link: Link {
    result.cut.has(link)
      == (graph.links().has(link)
        and result.goes.has(link.target())
        and not result.goes.has(link.source()))
  }

  kept = BitSet.new()
  traced = tracing.trace_losses(graph, requested, kept)
  if not audit.passes(graph, requested, kept, traced) { panic("the traced losses break the rules") }

  Trace { losses, goes, .. } = take traced
  cut = graph.links_with(:target, goes, link => not goes.has(link.source()))
  obstacles = protections(cut) + permanent_losses(graph, requested, goes)
  Plan { losses, goes, cut, obstacles }
}

// Whatever a surviving record protects survives too.
pub spec fn keeps_protected(graph: Graph, goes: BitSet) -> Bool {
  every link in graph.links() {
    if link.kind() is :protects and not goes.has(link.source()) { not goes.has(link.target()) }
  }
}

// A permanent record only goes if it was requested.
pub spec fn keeps_permanent(graph: Graph, requested: [Id], goes: BitSet) -> Bool {
  every id: Id {
    if graph.permanent.has(id) and goes.has(id) { requested.has(id) }
  }
}

fn protections(cut: [Link]) -> List<Obstacle> {
  claim result.is_empty() == every link in cut { link.kind() is not :protects }

  cut.filter(link => link.protects()).map(link => Obstacle.protection(link))
}

fn permanent_losses(graph: Graph, requested: [Id], goes: BitSet) -> List<Obstacle> {
  claim result.is_empty() == keeps_permanent(graph, requested, goes)

  var lost = copy graph.permanent
  lost.retain_all(goes)
  lost.remove_all(set_of(requested, graph.record_count()))
  graph.in_order_of_appearance(lost).map(id => Obstacle.permanent(id))
}
