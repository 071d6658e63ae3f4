// A deletion plan, and the rules that refuse one.
import ./audit
import ./flags { flags_for, is_set }
import ./graph { Graph, Link }
import ./names { Id }
import ./tracing { Loss }

// A reason to refuse a plan. It's either a survivor's protecting link, or a permanent record that
// would go without having been requested.
pub type Obstacle = protection(Link) | permanent(Id)

pub type Plan {
  pub readonly losses: List<Loss>,
  pub readonly goes: List<Bool>,  // by id
  pub readonly obstacles: List<Obstacle>,
}

pub fn Plan.is_refused(self) -> Bool { not @obstacles.is_empty() }

pub fn Plan.new(graph: Graph, requested: [Id]) -> Plan {
  tested claim result.is_refused()
    == not (keeps_protected(graph, result.goes) and keeps_permanent(graph, requested, result.goes))
  tested claim audit.cascades(graph, requested, result.goes)
  tested claim audit.keeps_shared(graph, requested, result.goes)

  traced = tracing.trace_losses(graph, requested)
  if not audit.passes(graph, requested, traced.goes, traced.in_reach) {
    panic("the traced losses break the rules")
  }

  obstacles = protections(graph, traced.goes) + permanent_losses(graph, requested, traced.goes)
  Plan { losses: traced.losses, goes: traced.goes, obstacles }
}

// Whatever a surviving record protects survives too.
pub spec fn keeps_protected(graph: Graph, goes: [Bool]) -> Bool {
  every link in graph.links() {
    if link.kind is :protects and not is_set(goes, link.source) { not is_set(goes, link.target) }
  }
}

// A permanent record only goes if it was requested.
pub spec fn keeps_permanent(graph: Graph, requested: [Id], goes: [Bool]) -> Bool {
  every id in 0..graph.is_permanent.size {
    if graph.is_permanent[id] and is_set(goes, id) {
      any named in requested { named == id }
    }
  }
}

fn protections(graph: Graph, goes: [Bool]) -> List<Obstacle> {
  tested claim result.is_empty() == keeps_protected(graph, goes)

  graph
    .links_where(link => link.kind is :protects and goes[link.target] and not goes[link.source])
    .map(link => Obstacle.protection(link))
}

fn permanent_losses(graph: Graph, requested: [Id], goes: [Bool]) -> List<Obstacle> {
  tested claim result.is_empty() == keeps_permanent(graph, requested, goes)

  is_requested = flags_for(requested, graph.record_count())
  var found = List<Id>()
  for id, is_permanent in graph.is_permanent {
    if is_permanent and goes[id] and not is_requested[id] { found.push(Id(id)) }
  }

  graph.in_order_of_appearance(found).map(id => Obstacle.permanent(id))
}
