// A deletion plan, and what's in its way. rules.stet has the rules that it keeps to.
import bitset { BitSet }
import ./graph { Graph, Link }
import ./homes { Housing }
import ./id_sets { set_of }
import ./keeping { Keep }
import ./names { Id }
import ./request { Request }
import ./rules
import ./tracing { Loss, Trace }

pub data RequestedAndKept { name: Text }

pub RequestedAndKept is Shown {
  fn text(self) -> Text { "{@name} can't be both requested and kept" }
}

// A reason to refuse a plan.
pub type Obstacle =
  | protection(Link)  // a survivor's
  | permanent(Id)     // it would go without having been named
  | homeless(Id)      // it's kept, and can't get the link that it needs

pub type Plan {
  pub readonly losses: List<Loss>,
  pub readonly goes: BitSet,
  pub readonly kept: BitSet,
  pub readonly keeps: List<Keep>,
  pub readonly cut: List<Link>,    // those from a record that stays to one that goes
  pub readonly added: List<Link>,  // from the home to kept records
  pub readonly obstacles: List<Obstacle>,
}

pub fn Plan.is_refused(self) -> Bool { not @obstacles.is_empty() }

pub fn Plan.new(graph: Graph, request: Request) -> Plan {
  claim fails == any id in request.requested() { request.to_keep.has(id) }
  claim if succeeds {
    result.is_refused()
      == not rules.is_allowed(graph, request.named, result.kept, request.home, result.goes)
  }

  claim if succeeds {
    if request.keep_protected {
      rules.keeps_fewest_protected(
        graph,
        request.requested(),
        request.to_keep,
        result.kept,
        result.goes,
      ) and rules.only_requests_are_protected(graph, request.requested(), result.goes)
    } else {
      identical(result.kept, request.to_keep)
    }
  }

  claim if succeeds {
    rules.lists(result.losses, result.goes)
      and rules.has_true_reasons(graph, request.requested(), result.kept, result.losses)
      and rules.is_just_what_goes(graph, request.requested(), result.kept, result.goes)
      and rules.keeps_shared(graph, request.requested(), result.kept, result.goes)
      and rules.strands_nothing(graph, result.kept, result.goes)
  }

  claim if succeeds and not result.is_refused() {
    rules.are_the_new_links(graph, result.kept, request.home, result.goes, result.added)
      and rules.loses_nothing_kept(graph, result.kept, result.goes, result.added)
  }

  // It shows just the records that it keeps.
  claim if succeeds {
    every id: Id {
      result.kept.has(id) == any keep in result.keeps { keep.record == id }
    }
  }

  // It shows just the links that survivors would lose.
  claim if succeeds {
    every link: Link {
      result.cut.has(link)
        == (graph.links().has(link)
          and result.goes.has(link.target())
          and not result.goes.has(link.source()))
    }
  }

  Request { to_keep, keep_protected, home, .. } = request
  requested = request.requested()
  if requested.first_where(id => to_keep.has(id)) is some(id) {
    fail RequestedAndKept { name: graph.name(id) }
  }

  (kept, traced) = if keep_protected {
    keeping.trace_keeping_protected(graph, requested, to_keep)
  } else {
    (copy to_keep, keeping.trace(graph, requested, to_keep))
  }

  Trace { losses, goes, .. } = take traced
  keeps = keeping.explain(graph, to_keep, kept, goes)
  cut = graph.links_with(:target, goes, link => not goes.has(link.source()))
  Housing { links: added, homeless } = homes.house(graph, kept, home, goes)
  obstacles = protections(cut)
    + permanent_losses(graph, request.named, goes)
    + homeless.map(id => Obstacle.homeless(id))
  Plan { losses, goes, kept, keeps, cut, added, obstacles }
}

fn protections(cut: [Link]) -> List<Obstacle> {
  claim result.is_empty() == every link in cut { link.kind() is not :protects }

  cut.filter(link => link.protects()).map(link => Obstacle.protection(link))
}

fn permanent_losses(graph: Graph, named: [Id], goes: BitSet) -> List<Obstacle> {
  claim result.is_empty() == rules.keeps_permanent(graph, named, goes)

  var lost = copy graph.permanent
  lost.retain_all(goes)
  lost.remove_all(set_of(named, graph.record_count()))
  graph.in_order_of_appearance(lost).map(id => Obstacle.permanent(id))
}
