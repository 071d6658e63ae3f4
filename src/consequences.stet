// What follows from the rules, and above all from true reasons and leaving nothing behind. None of
// this runs.
import bitset { BitSet }
import ./graph { Graph }
import ./names { Id }
import ./rules {
  Route, has_true_reasons, holds, is_in_reach, is_just_what_goes, keeps_shared,
  leaves_nothing_behind, lists, strands_nothing,
}
import ./tracing { Loss }

pub proof fn permanent_is_in_reach(graph: Graph, goes: BitSet, record: Id) {
  require graph.permanent.has(record), not goes.has(record)
  claim is_in_reach(graph, goes, record)

  route = Route { records: [record] }
  prove route.leads_to(graph, record) and route.avoids(goes)
}

pub proof fn reach_spreads(graph: Graph, goes: BitSet, holder: Id, record: Id) {
  require is_in_reach(graph, goes, holder), holds(graph, holder, record), not goes.has(record)
  claim is_in_reach(graph, goes, record)

  prove every route: Route {
    if route.leads_to(graph, holder) and route.avoids(goes) { is_in_reach(graph, goes, record) }
  } by {
    longer = Route { records: route.records + [record] }
    prove longer.leads_to(graph, record) and longer.avoids(goes)
  }
}

pub proof fn nothing_needless_goes(graph: Graph, requested: [Id], losses: [Loss], goes: BitSet) {
  require lists(losses, goes), has_true_reasons(graph, requested, losses)
  require leaves_nothing_behind(graph, requested, goes)
  claim is_just_what_goes(graph, requested, goes)

  prove every other: BitSet {
    if leaves_nothing_behind(graph, requested, other) { other.has_all(goes) }
  } by {
    first_losses_are_forced(graph, requested, losses, losses.size, other)
  }
}

proof fn first_losses_are_forced(
  graph: Graph,
  requested: [Id],
  losses: [Loss],
  count: Int,
  other: BitSet,
) {
  require has_true_reasons(graph, requested, losses), leaves_nothing_behind(graph, requested, other)
  require 0 <= count <= losses.size
  claim every at in 0..count { other.has(losses[at].record) }

  if count > 0 {
    first_losses_are_forced(graph, requested, losses, count - 1, other)
  }
}

pub proof fn shared_records_stay(graph: Graph, requested: [Id], losses: [Loss], goes: BitSet) {
  require lists(losses, goes), has_true_reasons(graph, requested, losses)
  claim keeps_shared(graph, requested, goes)

  // A route to the sharer would go on to the record, and meet no earlier loss.
  prove every loss in losses {
    every sharer: Id {
      every route: Route {
        if route.leads_to(graph, sharer)
            and route.avoids(goes)
            and holds(graph, sharer, loss.record) {
          loss.reason is not :shared_by(_)
        }
      }
    }
  } by {
    longer = Route { records: route.records + [loss.record] }
    prove longer.leads_to(graph, loss.record)
  }
}

pub proof fn nothing_is_stranded(graph: Graph, requested: [Id], goes: BitSet) {
  require leaves_nothing_behind(graph, requested, goes)
  claim strands_nothing(graph, goes)

  prove every record: Id {
    every route: Route {
      if route.leads_to(graph, record) { goes.has(record) or is_in_reach(graph, goes, record) }
    }
  } by {
    goes_or_is_in_reach(graph, requested, goes, route, record, route.records.size - 1)
  }
}

// Along a route that the graph had, each survivor is in reach through the record before it, or else
// has lost that one and been looked at.
proof fn goes_or_is_in_reach(
  graph: Graph,
  requested: [Id],
  goes: BitSet,
  route: Route,
  end: Id,
  step: Int,
) {
  require leaves_nothing_behind(graph, requested, goes)
  require route.leads_to(graph, end), 0 <= step < route.records.size
  claim goes.has(route.records[step]) or is_in_reach(graph, goes, route.records[step])

  record = route.records[step]
  if goes.has(record) { return }
  if step == 0 {
    permanent_is_in_reach(graph, goes, record)
  } else if not goes.has(route.records[step - 1]) {
    goes_or_is_in_reach(graph, requested, goes, route, end, step - 1)
    reach_spreads(graph, goes, route.records[step - 1], record)
  }
}
