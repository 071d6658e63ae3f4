// The part of the audit that checks the reason for each loss.
import bitset { BitSet }
import parallel
import ./graph { Graph, Link }
import ./id_sets { set_of }
import ./names { Id }
import ./rules {
  Route, has_link, has_true_reasons, is_among, is_cut_off, is_root, lists, takes_nothing_kept,
}
import ./tracing { Finding, Loss, Trace }

pub fn are_true(graph: Graph, requested: [Id], kept: BitSet, traced: Trace) -> Bool {
  claim if result { lists(traced.losses, traced.goes) }
  claim if result { has_true_reasons(graph, requested, kept, traced.losses) }
  claim if result { takes_nothing_kept(kept, traced.goes) }

  (has_links, is_timely) = parallel.both_complete(
    () => cited_links(graph, requested, traced.losses, traced.goes) is some(links)
      and graph.has_holds(links),
    () => were_cut_off(graph, kept, traced.losses, traced.findings),
  )

  has_links and is_timely and not kept.has_any(traced.goes)
}

// The reason names a request or an earlier loss, and its link is one of these.
spec fn is_cited(requested: [Id], losses: [Loss], at: Int, links: [Link]) -> Bool {
  require 0 <= at < losses.size

  record = losses[at].record
  match losses[at].reason {
    :requested => requested.has(record)
    :owned_by(owner) => is_among(losses, at, owner) and any link in links {
      link.source() == owner and link.kind() is :owns and link.target() == record
    }
    :shared_by(sharer) => is_among(losses, at, sharer) and any link in links {
      link.source() == sharer and link.kind() is :shares and link.target() == record
    }
  }
}

// Returns the links that the reasons rely on, unless the losses are wrong whatever the graph says.
fn cited_links(graph: Graph, requested: [Id], losses: [Loss], goes: BitSet) -> List<Link>? {
  claim if result is some(links) {
    lists(losses, goes) and every at in 0..losses.size { is_cited(requested, losses, at, links) }
  }

  is_requested = set_of(requested, graph.record_count())
  var gone = set_of([], graph.record_count()), links = List<Link>()
  links.reserve(losses.size)
  for done, loss in losses {
    invariant every id: Int { gone.has(id) == is_among(losses, done, id) }
    invariant every at in 0..done { not is_among(losses, at, losses[at].record) }

    match loss.reason {
      :requested => if not is_requested.has(loss.record) { return none }
      :owned_by(cause) | :shared_by(cause) => {
        if not gone.has(cause) { return none }
        links.push(
          Link(cause, if loss.reason is :owned_by(_) { :owns } else { :shares }, loss.record)
        )
      }
    }

    if not gone.add(loss.record) { return none }
  }

  if gone.has_all(goes) and goes.has_all(gone) { links } else { none }
}

// When each record fell out of reach, according to the tracer.
type Timeline {
  fallen: BitSet,
  stranded: BitSet,  // those that didn't fall just by being lost
  since: List<u32>,  // for each of the fallen, how many losses it took
}

spec fn Timeline.has_fallen(self, record: Id, count: Int) -> Bool {
  @fallen.has(record) and record < @since.size and @since[record] <= count
}

// A record that has fallen is either stranded or lost by then.
spec fn Timeline.follows(self, losses: [Loss]) -> Bool {
  every id: Id {
    if @fallen.has(id) {
      id < @since.size and (@stranded.has(id) or is_among(losses, @since[id], id))
    }
  }
}

// A stranded record isn't a root, and each of its holders has fallen by the time that it does.
spec fn Timeline.agrees_with(self, graph: Graph, kept: BitSet) -> Bool {
  (every id: Id { not (@stranded.has(id) and is_root(graph, kept, id)) })
    and every link in graph.links() {
      if link.kind() is :owns | :shares and @stranded.has(link.target()) {
        link.target() < @since.size and @has_fallen(link.source(), @since[link.target()])
      }
    }
}

// It takes one scan, where marking before each loss would be quadratic.
fn were_cut_off(graph: Graph, kept: BitSet, losses: [Loss], findings: [Finding]) -> Bool {
  claim if result {
    every at, loss in losses {
      if loss.reason is :shared_by(_) { is_cut_off(graph, kept, losses, at, loss.record) }
    }
  }

  timeline = Timeline.of(losses, findings, graph.record_count()) else return false
  if not timeline.is_true_of(graph, kept) { return false }

  prove every at, loss in losses {
    if loss.reason is :shared_by(_) { is_cut_off(graph, kept, losses, at, loss.record) }
  } by {
    fallen_is_cut_off(graph, kept, losses, timeline, at, loss.record)
  }

  true
}

// Returns none if a shared record is lost before it's said to have fallen.
fn Timeline.of(losses: [Loss], findings: [Finding], record_count: Size) -> Timeline? {
  claim if result is some(timeline) {
    timeline.follows(losses)
      and (every id: Id {
        if timeline.stranded.has(id) { timeline.fallen.has(id) }
      })
      and every at, loss in losses {
        if loss.reason is :shared_by(_) { timeline.has_fallen(loss.record, at) }
      }
  }

  var stranded = set_of([], record_count), since = List.filled(record_count, u32(0))
  for finding in findings {
    invariant every id: Id {
      if stranded.has(id) { id < since.size }
    }

    stranded.add(finding.record)
    since[finding.record] = finding.loss_count
  }

  var timeline = Timeline { fallen: copy stranded, stranded, since }
  for done, loss in losses {
    // The prover finds this by itself. It's here for the reader.
    invariant every at in 0..done {
      if losses[at].reason is :shared_by(_) { timeline.has_fallen(losses[at].record, at) }
    }

    is_shared = loss.reason is :shared_by(_)
    if timeline.fallen.add(loss.record) {
      timeline.since[loss.record] = u32(done + Int(not is_shared))
      if is_shared { timeline.stranded.add(loss.record) }
    } else if is_shared and timeline.since[loss.record] > done {
      return none
    }
  }

  timeline
}

fn Timeline.is_true_of(self, graph: Graph, kept: BitSet) -> Bool {
  proved require every id: Id {
    if @fallen.has(id) or @stranded.has(id) { id < @since.size }
  }

  claim if result { @agrees_with(graph, kept) }

  late = graph.holds_to(@stranded, link => {
    not @fallen.has(link.source()) or @since[link.source()] > @since[link.target()]
  })

  late.is_empty() and not @stranded.has_any(graph.permanent) and not @stranded.has_any(kept)
}

proof fn fallen_is_cut_off(
  graph: Graph,
  kept: BitSet,
  losses: [Loss],
  timeline: Timeline,
  count: Int,
  record: Id,
) {
  require timeline.follows(losses),
    timeline.agrees_with(graph, kept),
    timeline.has_fallen(record, count)
  claim is_cut_off(graph, kept, losses, count, record)

  prove every route: Route {
    if route.leads_to(graph, kept, record) {
      any id in route.records { is_among(losses, count, id) }
    }
  } by {
    meets_a_loss(graph, kept, losses, timeline, count, route, record, route.records.size - 1)
  }
}

// Going back along a route from a record that has fallen, each has fallen too until one was lost.
proof fn meets_a_loss(
  graph: Graph,
  kept: BitSet,
  losses: [Loss],
  timeline: Timeline,
  count: Int,
  route: Route,
  record: Id,
  step: Int,
) {
  require timeline.follows(losses),
    timeline.agrees_with(graph, kept),
    route.leads_to(graph, kept, record)
  require 0 <= step < route.records.size, timeline.has_fallen(route.records[step], count)
  claim any id in route.records { is_among(losses, count, id) }

  if timeline.stranded.has(route.records[step]) {
    meets_a_loss(graph, kept, losses, timeline, count, route, record, step - 1)
  }
}
