// What follows from the rules, and above all from true reasons and leaving nothing behind. None of
// this runs.
import bitset { BitSet }
import ./graph { Graph, Link }
import ./names { Id }
import ./rules {
  Route, are_the_new_links, has_each_once, stays_in_reach, has_true_reasons, holds, is_in_reach,
  is_just_what_goes, is_root, keeps_shared, leaves_nothing_behind, lists, strands_nothing,
}
import ./tracing { Loss }

pub proof fn root_is_in_reach(graph: Graph, kept: BitSet, goes: BitSet, record: Id) {
  require is_root(graph, kept, record), not goes.has(record)
  claim is_in_reach(graph, kept, goes, record)

  route = Route { records: [record] }
  prove route.leads_to(graph, kept, record) and route.avoids(goes)
}

pub proof fn reach_spreads(graph: Graph, kept: BitSet, goes: BitSet, holder: Id, record: Id) {
  require is_in_reach(graph, kept, goes, holder), holds(graph, holder, record), not goes.has(record)
  claim is_in_reach(graph, kept, goes, record)

  prove every route: Route {
    if route.leads_to(graph, kept, holder) and route.avoids(goes) {
      is_in_reach(graph, kept, goes, record)
    }
  } by {
    longer = Route { records: route.records + [record] }
    prove longer.leads_to(graph, kept, record) and longer.avoids(goes)
  }
}

pub proof fn nothing_needless_goes(
  graph: Graph,
  requested: [Id],
  kept: BitSet,
  losses: [Loss],
  goes: BitSet,
) {
  require lists(losses, goes), has_true_reasons(graph, requested, kept, losses)
  require leaves_nothing_behind(graph, requested, kept, goes)
  claim is_just_what_goes(graph, requested, kept, goes)

  prove every other: BitSet {
    if leaves_nothing_behind(graph, requested, kept, other) { other.has_all(goes) }
  } by {
    first_losses_are_forced(graph, requested, kept, losses, losses.size, other)
  }
}

proof fn first_losses_are_forced(
  graph: Graph,
  requested: [Id],
  kept: BitSet,
  losses: [Loss],
  count: Int,
  other: BitSet,
) {
  require has_true_reasons(graph, requested, kept, losses),
    leaves_nothing_behind(graph, requested, kept, other)
  require 0 <= count <= losses.size
  claim every at in 0..count { other.has(losses[at].record) }

  if count > 0 {
    first_losses_are_forced(graph, requested, kept, losses, count - 1, other)
  }
}

pub proof fn shared_records_stay(
  graph: Graph,
  requested: [Id],
  kept: BitSet,
  losses: [Loss],
  goes: BitSet,
) {
  require lists(losses, goes), has_true_reasons(graph, requested, kept, losses)
  claim keeps_shared(graph, requested, kept, goes)

  // A route to the sharer would go on to the record, and meet no earlier loss.
  prove every loss in losses {
    every sharer: Id {
      every route: Route {
        if route.leads_to(graph, kept, sharer)
            and route.avoids(goes)
            and holds(graph, sharer, loss.record) {
          loss.reason is not :shared_by(_)
        }
      }
    }
  } by {
    longer = Route { records: route.records + [loss.record] }
    prove longer.leads_to(graph, kept, loss.record)
  }
}

pub proof fn nothing_is_stranded(graph: Graph, requested: [Id], kept: BitSet, goes: BitSet) {
  require leaves_nothing_behind(graph, requested, kept, goes)
  claim strands_nothing(graph, kept, goes)

  prove every record: Id {
    every route: Route {
      if route.leads_to(graph, kept, record) {
        goes.has(record) or is_in_reach(graph, kept, goes, record)
      }
    }
  } by {
    goes_or_is_in_reach(graph, requested, kept, goes, route, record, route.records.size - 1)
  }
}

// Along a route that the graph had, each survivor is in reach through the record before it, or else
// has lost that one and been looked at.
proof fn goes_or_is_in_reach(
  graph: Graph,
  requested: [Id],
  kept: BitSet,
  goes: BitSet,
  route: Route,
  end: Id,
  step: Int,
) {
  require leaves_nothing_behind(graph, requested, kept, goes)
  require route.leads_to(graph, kept, end), 0 <= step < route.records.size
  claim goes.has(route.records[step]) or is_in_reach(graph, kept, goes, route.records[step])

  record = route.records[step]
  if goes.has(record) { return }
  if step == 0 {
    root_is_in_reach(graph, kept, goes, record)
  } else if not goes.has(route.records[step - 1]) {
    goes_or_is_in_reach(graph, requested, kept, goes, route, end, step - 1)
    reach_spreads(graph, kept, goes, route.records[step - 1], record)
  }
}

// Keeping more never makes anything else go.
pub proof fn keeping_more_loses_less(
  graph: Graph,
  requested: [Id],
  kept: BitSet,
  goes: BitSet,
  more: BitSet,
  then_goes: BitSet,
) {
  require more.has_all(kept), leaves_nothing_behind(graph, requested, kept, goes)
  require is_just_what_goes(graph, requested, more, then_goes)
  claim goes.has_all(then_goes)

  // The prover finds this by itself. It's here for the reader.
  prove leaves_nothing_behind(graph, requested, more, goes)
}

pub proof fn same_losses_need_same_links(
  graph: Graph,
  kept: BitSet,
  home: Id?,
  goes: BitSet,
  same: BitSet,
  links: [Link],
) {
  require goes.has_all(same), same.has_all(goes), are_the_new_links(graph, kept, home, goes, links)
  claim are_the_new_links(graph, kept, home, same, links)
  claim every record: Id {
    stays_in_reach(graph, goes, record) == stays_in_reach(graph, same, record)
  }
}

pub proof fn same_losses_are_allowed_alike(
  graph: Graph,
  named: [Id],
  kept: BitSet,
  home: Id?,
  goes: BitSet,
  same: BitSet,
) {
  require goes.has_all(same), same.has_all(goes)
  claim rules.is_allowed(graph, named, kept, home, goes)
    == rules.is_allowed(graph, named, kept, home, same)
}

// The new links can only differ in their order.
pub proof fn new_links_are_unique(
  graph: Graph,
  kept: BitSet,
  home: Id?,
  goes: BitSet,
  links: [Link],
  listed: [Link],
) {
  require are_the_new_links(graph, kept, home, goes, links)
  claim are_the_new_links(graph, kept, home, goes, listed) == has_each_once(listed, links)

  if are_the_new_links(graph, kept, home, goes, listed) {
    prove every link in listed { rules.is_linked(links, links.size, link.target()) }
    prove every link in links { rules.is_linked(listed, listed.size, link.target()) }
  }
}

// A pattern for exhibitions can't pick their labels, however many stars it has.
pub proof fn pattern_fits_at_one_depth(pattern: [u8], name: [u8]) {
  require rules.fits(pattern, name)
  claim name.count(byte => byte == '/') == pattern.count(byte => byte == '/')

  rest_fits_closely(pattern, 0, name, 0)
}

// A pattern with no star picks at most the record of that name.
pub proof fn starless_pattern_is_a_name(pattern: [u8], name: [u8]) {
  require rules.fits(pattern, name), not pattern.has('*')
  claim name == pattern

  rest_fits_closely(pattern, 0, name, 0)
}

proof fn rest_fits_closely(pattern: [u8], in_pattern: Int, name: [u8], in_name: Int) {
  require rules.rest_fits(pattern, in_pattern, name, in_name)
  claim name[in_name..].count(byte => byte == '/')
    == pattern[in_pattern..].count(byte => byte == '/')
  claim pattern.has('*') or name[in_name..] == pattern[in_pattern..]
  decreases pattern.size - in_pattern + name.size - in_name

  if in_pattern == pattern.size { return }
  if pattern[in_pattern] != '*' {
    rest_fits_closely(pattern, in_pattern + 1, name, in_name + 1)
  } else if rules.rest_fits(pattern, in_pattern + 1, name, in_name) {
    rest_fits_closely(pattern, in_pattern + 1, name, in_name)
  } else {
    rest_fits_closely(pattern, in_pattern, name, in_name + 1)
  }
}
